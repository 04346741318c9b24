// Rooms for the tests to dance in, and lines that are danced there.
import random
import ./dance { Dance }
import ./easel { Picture }
import ./geometry { Point }
import ./ribbon { Ribbon }
import ./room { Piece, Place, Room }
import ./vector { Vector }
import ./wayfinding

pub const usual_ways = wayfinding.through(room.usual)

pub fn place(x: Int, y: Int, is_turned: Bool = false) -> Place {
  Place { corner: Point { x, y }, is_turned }
}

pub fn picture_of(lines: [Frozen<Ribbon>], plan: Room = room.usual) -> Picture {
  Picture.of(plan, lines) else panic("the furniture can't stand there")
}

// Most of these are close to the narrowest way through.
const gaps = [0, 1, 2, 30, 100, 220, 221, 225, 230, 230, 240, 250, 280, 300, 340, 425, 600]

// Where something of a given length starts, if it stands by or in line with a stretch.
fn beside(edit dice: random.Rng, low: Int, high: Int, length: Int) -> Int {
  gap = gaps[dice.below(gaps.size)]
  along = low - length + dice.below(high - low + length)
  [low - gap - length, high + gap, low + gap, high - gap - length, along][dice.below(5)]
}

// The pieces huddle by each other and the walls, which makes nooks and slits. Floor may be shut
// off.
pub fn huddled_room(edit dice: random.Rng) -> Room {
  var plan = Room([none; 5])
  for _ in 0..60 {
    piece = Piece.all[dice.below(5)]
    if plan.place_of(piece) is not none { continue }
    is_turned = piece is :middle_bench | :other_bench and dice.below(2) == 0
    size = piece.area_at(place(0, 0, is_turned: is_turned))
    near = plan.furniture.get(dice.below(plan.furniture.size + 1)) else room.floor
    x = beside(edit dice, near.left, near.right, size.width())
    y = beside(edit dice, near.top, near.bottom, size.height())
    next = plan.moving(piece, place(x, y, is_turned: is_turned))
    if next.is_on_floor() and not next.has_overlap() { plan = next }
  }

  plan
}

// A huddled room that someone could make.
pub fn awkward_room(edit dice: random.Rng) -> Room {
  loop {
    plan = huddled_room(edit dice)
    if not wayfinding.shuts_off_floor(plan) { return plan }
  }
}

// A spot on a piece, or within 30 cm of it.
pub fn by_furniture(edit dice: random.Rng, plan: Room) -> Vector {
  area = plan.furniture[dice.below(plan.furniture.size)]
  Vector {
    x: F64(area.left - 300) + F64(area.width() + 600) * dice.float(),
    y: F64(area.top - 300) + F64(area.height() + 600) * dice.float(),
  }
}

// A dot, a dash or a long curve, which may cross the furniture and leave the partner behind.
pub fn random_line(edit dice: random.Rng, plan: Room) -> Frozen<Ribbon> {
  var at = Vector { x: 9600.0 * dice.float(), y: 900.0 + 5500.0 * dice.float() }
  var couple = Dance(wayfinding.through(plan), at.point()), drawn = Ribbon()
  speed = [0.0, 40.0, 600.0][dice.below(3)]
  for tick in 0..[1, 10, 150][dice.below(3)] {
    at += Vector.polar(speed, F64(tick) / 9.0)
    couple.tick(at.point(), true)
    drawn.record(couple)
  }

  drawn.let_dry()
  Frozen.of(drawn)
}

pub fn random_room(edit dice: random.Rng) -> Room {
  if dice.below(2) == 0 { room.usual } else { awkward_room(edit dice) }
}

import math { tau }
import random
import ./dance { Dance }
import ./pictures { Spot, read_poster, spots_of }
import ./ribbon { Ribbon }
import ./rooms { awkward_room, picture_of, place }
import ./vector { Vector }
import ./wayfinding

// Where the leader is at each tick of some pauses, curves and dashes, which ignore the furniture.
fn doodle(seed: u32) -> List<Vector> {
  var dice = random.new(seed), spots = List<Vector>()
  var at = Vector { x: 9600.0 * dice.float(), y: 900.0 + 5500.0 * dice.float() }
  for _ in 0..10 {
    speed = [0.0, 30.0, 80.0, 80.0, 200.0, 700.0][dice.below(6)] * dice.float()
    (heading, bend) = (tau * dice.float(), 0.3 * (dice.float() - 0.5))
    for tick in 0..10 + dice.below(60) {
      at += Vector.polar(speed, heading + bend * F64(tick))
      at = Vector { x: at.x.clamp(0.0, 9600.0), y: at.y.clamp(900.0, 6400.0) }
      spots.push(at)
    }
  }

  spots
}

test "a saved doodle keeps the rules, and has every step that was danced" (seed: u32) {
  var dice = random.new(seed)
  (path, plan) =
    (doodle(seed), if each(false, true) { awkward_room(edit dice) } else { room.usual })
  var couple = Dance(wayfinding.through(plan), path[0].point())
  var drawn = Ribbon()
  var danced = List<(Spot, Spot)>()
  for spot in path {
    couple.tick(spot.point(), true)
    drawn.record(couple)
    (leader, partner) = (spot.point(), couple.partner.at)
    pair = (Spot { x: leader.x, y: leader.y }, Spot { x: partner.x, y: partner.y })
    if danced.last() != pair { danced.push(pair) }
  }

  drawn.let_dry()
  var saved = List<(Spot, Spot)>()
  for swatch in read_poster(draw(picture_of([Frozen.of(drawn)], plan: plan), Inks.all[0])) {
    expect swatch.fault(plan: plan) == none
    (led, followed) = (spots_of(swatch.leader), spots_of(swatch.partner))

    // Each swatch starts with the pair of spots that ended the last.
    if saved.pop() is some(end) { expect end == (led[0], followed[0]) }
    for i, leader in led { saved.push((leader, followed[i])) }
  }

  expect saved == danced
}

test "the saved furniture stands where the rules have it" {
  svg = draw(Picture(), Inks.all[0])
  expect svg.split_text("<rect x=").list().size - 1 == 7
  expect svg.contains(`<rect x="2000" y="3500" width="1500" height="480"`)
  expect svg.contains(`<rect x="6880" y="900" width="2720" height="340"`)
}

test "a piece is saved where it's been put, and not at all if it's put away" {
  plan = room.usual.moving(:island, none).moving(:middle_bench, place(2510, 3990, is_turned: true))
  svg = draw(picture_of([], plan: plan), Inks.all[0])
  expect svg.split_text("<rect x=").list().size - 1 == 6 and not svg.contains(`width="1360"`)
  expect svg.contains(`<rect x="2510" y="3990" width="480" height="1500"`)
}

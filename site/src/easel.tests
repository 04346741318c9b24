import random
import ./geometry { Coordinate }
import ./pictures { Spot, hits_furniture }
import ./ribbon { Pattern }
import ./rooms { awkward_room, place }

// The partner takes one step, with the leader 90 cm further up the page.
fn step(from: Spot, to: Spot) -> Frozen<Ribbon> {
  columns = [from, to].map(spot => Coordinate(spot.x))
  pattern = Pattern {
    figure: none,
    leader_x: columns,
    leader_y: [from, to].map(spot => Coordinate(spot.y - 900)),
    partner_x: columns,
    partner_y: [from, to].map(spot => Coordinate(spot.y)),
  }

  Frozen.of(Ribbon.from_patterns([Frozen.of(pattern)], []) else panic("that isn't a step"))
}

// The basket is 580 by 500.
fn refusal_of_basket(x: Int, y: Int) -> Refusal? {
  var picture = Picture()
  picture.add(step(Spot { x: 4500, y: 3200 }, Spot { x: 4700, y: 3000 }))
  picture.refusal(room.usual.moving(:basket, place(x, y)))
}

test refusal_of_basket {
  0, 2000    => none
  -1, 2000   => :off_floor
  9021, 2000 => :off_floor
  5000, 899  => :off_floor
  5000, 5901 => :off_floor
  1000, 1240 => none
  1000, 1239 => :overlap
  5420, 3300 => none
  5421, 3300 => :overlap
  4700, 2800 => :on_trail
  4600, 3100 => :on_trail  // Its corner is on the line, between the two steps.
  4601, 3100 => none
  4300, 2050 => none  // It's on the leader's trail and a lace.
}

// The plant has the corner to itself, so there's no open floor there until it goes.
const fenced_plant =
  room.usual.moving(:middle_bench, place(0, 5200)).moving(:basket, place(600, 5800))

test "a piece can't be put away if the floor under it is shut in" {
  var picture = Picture()
  picture.arrange(fenced_plant)
  expect picture.arrange(fenced_plant.moving(:plant, none)) fails :shuts_off
}

test "making way for a line that's shut in puts away one more piece" {
  var kept = Picture()
  kept.arrange(fenced_plant)
  plan = kept.making_way_for([step(Spot { x: 200, y: 6000 }, Spot { x: 300, y: 6000 })]).plan
  expect Piece.all.filter(piece => plan.place_of(piece) is none) == [:basket, :plant]
}

test "a room is refused for a trail just when it's on it, and then makes way" (seed: u32) {
  var dice = random.new(seed), kept = Picture()
  plan = awkward_room(edit dice)
  kept.arrange(plan)
  for area in plan.furniture[2..] {
    corner = ([area.left, area.right][dice.below(2)], [area.top, area.bottom][dice.below(2)])
    ends = List.filled_by(2, _ => Spot {
      x: (corner.0 - 150 + dice.below(300)).clamp(0, 9600),
      y: (corner.1 - 150 + dice.below(300)).clamp(1241, 6400),
    })

    line = step(ends[0], ends[1])
    is_hit = hits_furniture(plan, ends[0], ends[1])
    bare = Picture.of(Room([none; 5]), [line]) else panic("the floor is bare")
    expect bare.refusal(plan) == if is_hit { :on_trail } else { none }

    merged = kept.making_way_for([line]).plan
    expect not hits_furniture(merged, ends[0], ends[1]) and (merged == kept.plan) == not is_hit
    expect merged.furniture.all(standing => plan.furniture.has(standing))
  }
}

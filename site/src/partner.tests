import math { tau }
import random
import ./vector { Vector }

const usual_room = Frozen.of(room.usual)

fn spot(x: Int, y: Int) -> Point { Point { x, y } }

// The partner is just above the bench in the middle of the floor.
fn by_the_bench() -> Partner { Partner(usual_room, spot(2700, 3400), spot(2700, 3000)) }

test "arm's length is exactly a meter" {
  expect in_reach(spot(0, 0), spot(600, 800))
  expect not in_reach(spot(0, 0), spot(600, 801))
}

test "the partner passes over steps that are blocked, too long or out of reach" {
  var partner = by_the_bench()
  (on_bench, too_long, out_of_reach) = (spot(2900, 3500), spot(3200, 3400), spot(2400, 3400))
  partner.follow(spot(3400, 3000), [on_bench, too_long, out_of_reach, spot(2800, 3300)])
  expect partner.at == spot(2800, 3300) and partner.is_holding
}

test "a partner that can't follow lets go, and waits until the leader is back in reach" {
  var partner = by_the_bench()
  partner.follow(spot(2700, 4500), [spot(2700, 3600)])
  expect partner.at == spot(2700, 3400) and not partner.is_holding

  // One step would be enough to catch up here, but a partner that's waiting doesn't chase.
  partner.follow(spot(3800, 3400), [spot(2900, 3400)])
  expect partner.at == spot(2700, 3400) and not partner.is_holding

  partner.follow(spot(3700, 3400), [spot(2900, 3400)])
  expect partner.at == spot(2900, 3400) and partner.is_holding
}

// Tries every point, and shares only the floor plan with the rules. The result is a squared length.
fn shortest_by_trying_all(from: Point, leader: Point) -> Int? {
  var shortest: Int? = none
  for x in max(from.x - 420, 0)..=min(from.x + 420, 9600) {
    for y in max(from.y - 420, 900)..=min(from.y + 420, 6400) {
      stride = (x - from.x) * (x - from.x) + (y - from.y) * (y - from.y)
      arm = (x - leader.x) * (x - leader.x) + (y - leader.y) * (y - leader.y)
      if stride > (shortest else (420 * 420)) or arm > 1000 * 1000 { continue }
      is_clear = room.usual.furniture.all(
        area => max(x, from.x) < area.left
          or min(x, from.x) > area.right
          or max(y, from.y) < area.top
          or min(y, from.y) > area.bottom
      )
      if is_clear { shortest = stride }
    }
  }

  shortest
}

test "with nothing suggested, the partner takes the shortest step that there is" (seed: u32) {
  // The partner is by a corner of the furniture, and the leader has pulled a little out of reach.
  var dice = random.new(seed), from = spot(0, 0)
  while not room.usual.is_free(from) {
    area = room.usual.furniture[dice.below(room.usual.furniture.size)]
    corner = spot([area.left, area.right][dice.below(2)], [area.top, area.bottom][dice.below(2)])
    from = spot(corner.x + dice.below(301) - 150, corner.y + dice.below(301) - 150)
  }

  pull = Vector.polar(1000.0 + 450.0 * dice.float(), tau * dice.float())
  leader = (Vector.at(from) + pull).point()
  var partner = Partner(usual_room, from, from)
  partner.follow(leader, [])
  shortest = shortest_by_trying_all(from, leader)
  expect partner.is_holding == (shortest is not none)
  expect partner.at.squared_distance(from) == (shortest else 0)
}

test "a full stride keeps hold, and a millimeter more is too far" {
  (x, y) = each((1, 0), (-1, 0), (0, 1), (0, -1))
  from = spot(4800, 3000)
  for (pull, stride) in [(1420, 420), (1421, 0)] {
    var partner = Partner(usual_room, from, from)
    partner.follow(spot(4800 + pull * x, 3000 + pull * y), [])
    expect partner.at == spot(4800 + stride * x, 3000 + stride * y)
    expect partner.is_holding == (stride > 0)
  }
}

fn small_twirl() -> List<Point> { [spot(2800, 3300), spot(2600, 3300), spot(2700, 3450)] }

test "a twirl is refused if only its last step is blocked, or out of reach" {
  var partner = by_the_bench()
  expect not partner.begin_twirl(small_twirl() + [spot(2700, 3500)])
  expect not partner.begin_twirl([spot(3000, 3400), spot(3350, 3400), spot(3700, 3400)])
  expect partner.twirl.is_empty()
  expect partner.begin_twirl(small_twirl())
}

test "a twirl travels with the leader, but not into the bench" {
  var partner = by_the_bench()
  expect partner.begin_twirl(small_twirl())
  expect partner.twirl_on(spot(2750, 3000)) and partner.at == spot(2850, 3300)

  // The next step would still be clear 100 further down, but the last one wouldn't.
  expect partner.twirl_on(spot(2750, 3100)) and partner.at == spot(2650, 3300)
  expect partner.twirl_on(spot(2750, 3200)) and partner.at == spot(2750, 3450)
  expect partner.twirl.is_empty()
}

test "a leader who dashes off breaks the twirl" {
  var partner = by_the_bench()
  expect partner.begin_twirl(small_twirl())
  expect not partner.twirl_on(spot(5000, 3000))
  expect partner.at == spot(2700, 3400)
}

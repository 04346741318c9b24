import random
import ./geometry { furthest }
import ./rooms { awkward_room, by_furniture, usual_ways }
import ./vector { distance }

const open_spot = Point { x: 4800, y: 2300 }

// Leads for some ticks at a steady velocity, and returns the figures that began.
fn lead(edit dance: Dance, ticks: Int, x: Int = 0, y: Int = 0) -> List<Figure> {
  var begun = List<Figure>()
  for _ in 0..ticks {
    dance.tick(Point { x: dance.partner.leader.x + x, y: dance.partner.leader.y + y }, true)
    if dance.count.figure() is some(figure) and dance.count.ticks_danced() == 0 {
      begun.push(figure)
    }
  }

  begun
}

test "a dance begins hand in hand, wherever in the room it's asked for" {
  for x in 0..=room.width by 50 {
    for y in 0..=room.height by 50 {
      spot = Point { x, y }
      expect Dance(usual_ways, usual_ways.nearest_open(Vector.at(spot)).point()).partner.is_holding
      if room.floor.has(spot) { expect Dance(usual_ways, spot).partner.is_holding }
    }
  }
}

test "in any room, a dance begins hand in hand, with nothing between the two" (seed: u32) {
  var dice = random.new(seed)
  ways = wayfinding.through(awkward_room(edit dice))
  for _ in 0..50 {
    start = ways.nearest_open(by_furniture(edit dice, ways.plan)).point()
    dancer = Dance(ways, start).partner
    expect dancer.is_holding and ways.is_open(Vector.at(dancer.at))
    expect ways.open_share(Vector.at(start), Vector.at(dancer.at)) == 1.0
  }
}

test "a dance that begins just above a bench has the partner above it too" {
  expect Dance(usual_ways, Point { x: 2800, y: 3300 }).partner.at == Point { x: 2800, y: 2820 }
}

test "a straight line gets side steps, and a pause in the open gets a twirl" {
  var dance = Dance(usual_ways, Point { x: 600, y: 2300 })
  expect lead(edit dance, 110, x: 40) == [:side_step, :side_step]
  expect lead(edit dance, 60) == [:twirl]
}

test "a twirl is danced to its end, just as it was planned" {
  var dance = Dance(usual_ways, open_spot)
  expect lead(edit dance, 32) == [:twirl]
  plan = copy dance.partner.twirl
  expect plan.size == 96
  for step in plan {
    dance.tick(open_spot, false)
    expect dance.partner.at == step
  }

  expect dance.count.figure() is none
}

test "the partner takes a beat to find the leader again after a twirl" {
  var dance = Dance(usual_ways, open_spot)
  expect lead(edit dance, 32 + 96 + 31) == [:twirl]
  expect lead(edit dance, 1) == [:twirl]
}

test "a leader who leaps as far as can be in the middle of a twirl leaves the partner waiting" {
  var dance = Dance(usual_ways, open_spot)
  expect lead(edit dance, 33) == [:twirl]
  left_at = dance.partner.at
  dance.tick(Point { x: each(-furthest, furthest), y: each(-furthest, furthest) }, true)
  expect dance.partner.at == left_at and not dance.partner.is_holding
}

test "beside a bench or a wall, a pause gets a sway" {
  var dance = Dance(usual_ways, each(Point { x: 2700, y: 3000 }, Point { x: 400, y: 3000 }))
  expect lead(edit dance, 100) == [:sway, :sway]
}

test "a partner who's tucked into a corner turns to the open floor to sway" {
  corner = each(Point { x: 9490, y: 5789 }, Point { x: 110, y: 5600 }, Point { x: 7472, y: 3800 })
  var dance = Dance(usual_ways, corner)
  for _ in 0..128 { dance.tick(corner, false) }

  expect lead(edit dance, 64) == [:sway] and distance(dance.partner.at, corner) > 300.0
}

// How far it is to the nearest wall or piece of furniture.
fn clearance(spot: Point) -> F64 {
  floor = room.floor
  to_side_wall = min(spot.x - floor.left, floor.right - spot.x)
  var least = F64(min(to_side_wall, min(spot.y - floor.top, floor.bottom - spot.y)))
  for area in room.usual.furniture {
    edge = Point { x: spot.x.clamp(area.left, area.right), y: spot.y.clamp(area.top, area.bottom) }
    least = min(least, distance(spot, edge))
  }

  least
}

// The claims would still hold of a plan that never fitted. Between these two distances, it depends
// on which way the petals point.
test "a pause gets a twirl wherever there's 77 cm of room, and a sway where there's under 15" {
  for x in 100..room.width by 300 {
    for y in 1000..room.height by 300 {
      spot = Point { x, y }
      var dance = Dance(usual_ways, spot)
      begun = lead(edit dance, 32)
      if clearance(spot) >= 770.0 { expect begun == [:twirl] }
      if clearance(spot) < 150.0 { expect begun == [:sway] }
    }
  }
}

test "no figure begins while the pen is up" {
  var dance = Dance(usual_ways, open_spot)
  for _ in 0..100 {
    dance.tick(open_spot, false)
    expect dance.count.figure() is none
  }
}

test "a couple at rest stand side by side" {
  var dance = Dance(usual_ways, open_spot)
  for _ in 0..120 { dance.tick(open_spot, false) }

  expect (dance.partner.at.x - open_spot.x).abs() > 450
}

test "a leader who crosses the washers leaves the partner waiting, until they come back" {
  var dance = Dance(usual_ways, Point { x: 6680, y: 1800 })
  _ = lead(edit dance, 30, y: 130)
  expect not dance.partner.is_holding
  left_at = dance.partner.at
  expect lead(edit dance, 100).is_empty() and dance.partner.at == left_at
  _ = lead(edit dance, 60, y: -50)
  expect dance.partner.is_holding
}

// A leader who walks off round a corner in the middle of a twirl can rightly lose the partner, so
// this one lets each twirl finish.
fn keeps_up(stops: [(u8, u8)], haste: u8) -> Bool {
  var dance = Dance(usual_ways, open_spot)
  for (across, down) in stops {
    goal = Vector { x: F64(across) * 37.0, y: F64(down) * 25.0 }
    for _ in 0..90 {
      at = Vector.at(dance.partner.leader)
      step = (usual_ways.waypoint(at, goal) - at).at_most(20.0 + F64(haste) / 2.0)
      dance.tick((at + step).point(), true)
      while not dance.partner.twirl.is_empty() { dance.tick((at + step).point(), false) }
      if not dance.partner.is_holding { return false }
    }
  }

  true
}

test "the partner keeps up with a leader who goes round things" (stops: [(u8, u8)], haste: u8) {
  expect keeps_up(stops[..min(stops.size, 6)], haste)
}

test "at full stretch by a bench's corner, the partner lunges rather than let go" {
  dancer = Partner(usual_ways.plan, Point { x: 3538, y: 3475 }, Point { x: 2808, y: 2825 })
  var dance = Dance { count: Count(), footwork: Footwork(usual_ways, dancer), partner: dancer }
  dance.tick(Point { x: 2722, y: 2778 }, true)
  expect dance.partner.is_holding
}

test "across the washers, the partner finds a step that lies between its lunges" {
  dancer = Partner(usual_ways.plan, Point { x: 6940, y: 4103 }, Point { x: 6875, y: 3126 })
  var dance = Dance { count: Count(), footwork: Footwork(usual_ways, dancer), partner: dancer }
  dance.tick(Point { x: 6922, y: 3061 }, true)
  expect dance.partner.is_holding and dance.partner.at == Point { x: 6940, y: 4060 }
}

data Scribble { x: i8, y: i8, ticks: u8, is_dash: Bool, is_drawing: Bool }

// This measures in floats, and shares no code with the rules.
fn crosses_furniture(from: Point, to: Point) -> Bool {
  for part in 0..=10 {
    spot = Vector.at(from).toward(Vector.at(to), F64(part) / 10.0)
    for area in room.usual.furniture {
      is_across = F64(area.left) <= spot.x <= F64(area.right)
      if is_across and F64(area.top) <= spot.y <= F64(area.bottom) { return true }
    }
  }

  false
}

test "no scribble stretches an arm, or drags the partner through anything" (scribbles: [Scribble]) {
  var dance = Dance(usual_ways, open_spot), leader = open_spot
  for scribble in scribbles[..min(scribbles.size, 12)] {
    haste = if scribble.is_dash { 9 } else { 1 }
    for _ in 0..scribble.ticks {
      leader.x = (leader.x + haste * scribble.x).clamp(-500, 10_000)
      leader.y = (leader.y + haste * scribble.y).clamp(-500, 7000)
      was_at = dance.partner.at
      dance.tick(leader, scribble.is_drawing)
      expect not crosses_furniture(was_at, dance.partner.at)
      expect dance.partner.is_holding == (distance(dance.partner.at, leader) <= 1000.0)
      expect dance.partner.is_holding or dance.partner.at == was_at
    }
  }
}

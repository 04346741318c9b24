import random
import ./rooms { awkward_room, by_furniture, huddled_room, place, usual_ways }

// Any spot in the room or a little outside it, on furniture or not.
fn anywhere(across: u8, down: u8) -> Vector {
  Vector { x: F64(across) * 39.3 - 200.0, y: F64(down) * 26.7 - 200.0 }
}

test "every spot has open floor near it" {
  for across in 0..=255 by 3 {
    for down in 0..=255 by 3 {
      spot = anywhere(u8(across), u8(down))
      expect usual_ways.is_open(usual_ways.nearest_open(spot))
      if room.usual.is_free(spot.point()) {
        expect (usual_ways.nearest_open(spot) - spot).length() < 200.0
        expect usual_ways.is_by_open_floor(spot.point())
      }

      if usual_ways.is_open(spot) { expect (usual_ways.nearest_open(spot) - spot).length() < 1.0 }
    }
  }
}

// So no real spot is sent to the middle of the room for want of anywhere better.
test "every spot on the furniture has a short way out" {
  for piece in room.usual.furniture {
    for x in piece.left..=piece.right by 20 {
      for y in max(piece.top, room.floor.top)..=piece.bottom by 20 {
        spot = Vector { x: F64(x), y: F64(y) }
        expect (usual_ways.nearest_open(spot) - spot).length() < 700.0
      }
    }
  }
}

test "a spot that isn't a number gets the middle of the room" {
  nowhere = Vector {} * F64.infinity()
  expect usual_ways.nearest_open(nowhere) == Vector { x: 4800.0, y: 3200.0 }
    and usual_ways.is_open(usual_ways.nearest_open(nowhere))
}

test "the way out of the nook between the bench and the basket is straight up" {
  expect usual_ways.nearest_open(Vector { x: 8959.0, y: 5846.0 }) == Vector { x: 8959.0, y: 5788.0 }
}

test "a line is open until it's an elbow from the bench or the wall" {
  start = Vector { x: 2700.0, y: 2890.0 }
  expect usual_ways.open_share(start, Vector { x: 2700.0, y: 3890.0 }) == 0.5
  expect usual_ways.open_share(start, Vector { x: -2480.0, y: 2890.0 }) == 0.5
  expect usual_ways.open_share(start, Vector { x: 5000.0, y: 3300.0 }) == 1.0
}

test "the way round a bench is by its nearer end" {
  goal = Vector { x: 3200.0, y: 4500.0 }
  expect usual_ways.waypoint(Vector { x: 3200.0, y: 3000.0 }, goal)
    == Vector { x: 3670.0, y: 3330.0 }
}

test "waypoints lead from anywhere to anywhere over clear floor" (a: u8, b: u8, c: u8, d: u8) {
  var at = usual_ways.nearest_open(anywhere(a, b))
  goal = anywhere(c, d)
  for _ in 0..150 {
    next = at + (usual_ways.waypoint(at, goal) - at).at_most(100.0)
    expect room.usual.is_clear(at.point(), next.point())
    at = next
  }

  expect (at - usual_ways.nearest_open(goal)).length() < 1.0
}

// Two benches fence in the plant's corner. The first ends at (1500, 4900), less the gap down.
fn is_corner_shut(gap_across: Int, gap_down: Int) -> Bool {
  shuts_off_floor(
    room.usual
      .moving(:plant, none)
      .moving(:middle_bench, place(0, 4420 - gap_down))
      .moving(:other_bench, place(1500 + gap_across, 4900, is_turned: true))
  )
}

test is_corner_shut {
  50, 0    => true
  220, 0   => true
  220, 220 => true
  230, 0   => false
  0, 230   => false
  424, 424 => false
  600, 0   => false
}

expect not shuts_off_floor(room.usual) and not shuts_off_floor(Room([none; 5]))

test "the nearest open floor may be in the crook of two pieces" {
  ways = through(room.usual.moving(:other_bench, place(1520, 3500, is_turned: true)))
  expect ways.nearest_open(Vector { x: 2000.0, y: 3980.0 }) == Vector { x: 2112.0, y: 4092.0 }
}

fn walks_to(ways: Ways, from: Vector, goal: Vector) -> Bool {
  var at = from
  for _ in 0..300 {
    next = at + (ways.waypoint(at, goal) - at).at_most(100.0)
    expect ways.plan.is_clear(at.point(), next.point())
    if (next - goal).length() < 1.0 { return true }
    at = next
  }

  false
}

test "floor counts as shut off exactly when the waypoints can't lead there" (seed: u32) {
  var dice = random.new(seed)
  plan = huddled_room(edit dice)
  ways = through(plan)

  // Each patch of open floor has a top left corner, which is one of these.
  columns = ways.obstacles.map(area => area.right + 1) + [110]
  rows = ways.obstacles.map(area => area.bottom + 1) + [1010]
  spots = columns
    .flat_map(x => rows.map(y => Vector { x: F64(x), y: F64(y) }))
    .filter(spot => ways.is_open(spot))
  start = ways.nearest_open(by_furniture(edit dice, plan))
  expect spots.all(spot => walks_to(ways, start, spot)) == not shuts_off_floor(plan)
}

test "in any room, no open floor is nearer than the nearest" (seed: u32) {
  var dice = random.new(seed)
  ways = through(awkward_room(edit dice))
  asked = by_furniture(edit dice, ways.plan)
  spot = Vector { x: asked.x.clamp(110.0, 9490.0), y: asked.y.clamp(1010.0, 6290.0) }
  nearest = ways.nearest_open(spot)
  expect ways.is_open(nearest)
  for _ in 0..500 {
    nearer = spot + Vector.polar((nearest - spot).length() * dice.float(), 6.3 * dice.float())

    // The way out keeps 2 mm from the edge.
    around = [-3.0, 3.0].flat_map(x => [-3.0, 3.0].map(y => nearer + Vector { x, y }))
    expect nearest == spot or not around.all(it => ways.is_open(it))
  }
}

test "no line slips between two obstacles that meet at a corner" {
  ways = through(room.usual.moving(:basket, place(3720, 4200)))
  expect not ways.is_in_sight(Vector { x: 3550.0, y: 4150.0 }, Vector { x: 3670.0, y: 4030.0 })
}

import ./rooms { usual_ways }

// Any spot in the room or a little outside it, on furniture or not.
fn anywhere(across: u8, down: u8) -> Vector {
  Vector { x: F64(across) * 39.3 - 200.0, y: F64(down) * 26.7 - 200.0 }
}

test "every spot has open floor near it" {
  for across in 0..=255 by 3 {
    for down in 0..=255 by 3 {
      spot = anywhere(u8(across), u8(down))
      expect usual_ways.is_open(usual_ways.nearest_open(spot))
      if room.usual.is_free(spot.point()) {
        expect (usual_ways.nearest_open(spot) - spot).length() < 200.0
      }

      if usual_ways.is_open(spot) { expect (usual_ways.nearest_open(spot) - spot).length() < 1.0 }
    }
  }
}

// So no real spot is sent to the middle of the room for want of anywhere better.
test "every spot on the furniture has a short way out" {
  for piece in room.usual.furniture {
    for x in piece.left..=piece.right by 20 {
      for y in max(piece.top, room.floor.top)..=piece.bottom by 20 {
        spot = Vector { x: F64(x), y: F64(y) }
        expect (usual_ways.nearest_open(spot) - spot).length() < 700.0
      }
    }
  }
}

test "a spot that isn't a number gets the middle of the room" {
  nowhere = Vector {} * F64.infinity()
  expect usual_ways.nearest_open(nowhere) == Vector { x: 4800.0, y: 3200.0 }
    and usual_ways.is_open(usual_ways.nearest_open(nowhere))
}

test "the way out of the nook between the bench and the basket is straight up" {
  expect usual_ways.nearest_open(Vector { x: 8959.0, y: 5846.0 }) == Vector { x: 8959.0, y: 5788.0 }
}

test "a line is open until it's an elbow from the bench or the wall" {
  start = Vector { x: 2700.0, y: 2890.0 }
  expect usual_ways.open_share(start, Vector { x: 2700.0, y: 3890.0 }) == 0.5
  expect usual_ways.open_share(start, Vector { x: -2480.0, y: 2890.0 }) == 0.5
  expect usual_ways.open_share(start, Vector { x: 5000.0, y: 3300.0 }) == 1.0
}

test "the way round a bench is by its nearer end" {
  goal = Vector { x: 3200.0, y: 4500.0 }
  expect usual_ways.waypoint(Vector { x: 3200.0, y: 3000.0 }, goal)
    == Vector { x: 3670.0, y: 3330.0 }
}

test "waypoints lead from anywhere to anywhere over clear floor" (a: u8, b: u8, c: u8, d: u8) {
  var at = usual_ways.nearest_open(anywhere(a, b))
  goal = anywhere(c, d)
  for _ in 0..150 {
    next = at + (usual_ways.waypoint(at, goal) - at).at_most(100.0)
    expect room.usual.is_clear(at.point(), next.point())
    at = next
  }

  expect (at - usual_ways.nearest_open(goal)).length() < 1.0
}

// The leader is heading to the right of the page, with the partner below.
const opening = Stance { leader: Vector {}, offset: Vector { y: 480.0 }, heading: 0.0 }

fn offsets(figure: Figure) -> List<Vector> {
  ticks = figure.ticks()
  List.filled_by(ticks + 1, tick => offset(figure, F64(tick) / F64(ticks), opening, opening))
}

// How many times the partner goes out past a distance from the leader.
fn outings(path: [Vector], distance: F64) -> Int {
  var count = 0
  for i in 1..path.size {
    if path[i - 1].length() <= distance < path[i].length() { count += 1 }
  }

  count
}

test "every figure begins where the partner is, and flows on within arm's length" {
  for figure in Figure.all {
    path = offsets(figure)
    expect path[0] == opening.offset
    for i in 1..path.size {
      expect path[i].length() < 1000.0 and (path[i] - path[i - 1]).length() < 160.0
    }
  }
}

test "a side step goes straight out once for each beat" {
  expect outings(offsets(:side_step), 700.0) == 2
  expect offsets(:side_step).all(step => step.x.abs() < 1.0 and step.y > 0.0)
}

test "an orbit passes in front, on the far side and behind" {
  path = offsets(:orbit)
  expect path[60].x > 600.0 and path[72].y < -600.0 and path[84].x < -600.0 and path[96].y > 600.0
}

test "a twirl comes in under the arm and out again five times" {
  expect outings(offsets(:twirl), 300.0) == 5
}

test "passing under the arm changes sides" {
  path = offsets(:under_arm)
  expect path[16].length() < 100.0 and path[32].y < -500.0
}

test "a mirror answers each move with the opposite one" {
  for y in [-200.0, 0.0, 150.0] {
    now = Stance { ..opening, leader: Vector { x: 900.0, y } }
    partner = now.leader + offset(:mirror, 0.5, opening, now)
    expect (partner - Vector { x: 900.0, y: 540.0 - y }).length() < 0.01
  }
}

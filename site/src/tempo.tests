// The ticks that a pulse would have after each of these lags, of which only the first may follow a
// walk.
fn tempos(lags: [F64], is_partway: Bool, has_walked: Bool) -> List<Int> {
  var tempo = Tempo(), found = List<Int>()
  for i, lag in lags {
    tempo.follow(lag, is_partway, has_walked and i == 0)
    var ticks = 1
    while tempo.needs_tick(ticks, lag) { ticks += 1 }

    found.push(ticks)
  }

  found
}

test "a hurry begins after a beat's lag, and lasts until the pen has caught up" {
  expect tempos([32.0, 33.0, 3.0, 2.0, 32.0], false, false) == [1, 4, 4, 1, 1]
}

test "partway along a line, a small lag doubles the tempo, even in a hurry" {
  expect tempos([3.0, 4.0, 33.0, 2.0, 1.0, 3.0], true, false) == [1, 2, 8, 2, 1, 1]
}

test "a lag that would pass for a wobble is made up if it came from a walk" {
  expect tempos([2.0, 2.0, 1.0], true, true) == [2, 2, 1]
  expect tempos([2.0], true, false) == [1] and tempos([2.0], false, true) == [1]
}

test "a pulse goes on for as long as the lag is three quarters of a second" {
  expect Tempo().needs_tick(100, 45.0) and not Tempo().needs_tick(100, 44.0)
}

fn spot(x: Int, y: Int) -> Point { Point { x, y } }

// The partner is just above the bench in the middle of the floor.
fn by_the_bench() -> Partner { Partner(spot(2700, 3400), spot(2700, 3000)) }

test "arm's length is exactly a meter" {
  expect in_reach(spot(0, 0), spot(600, 800))
  expect not in_reach(spot(0, 0), spot(600, 801))
}

test "the partner passes over steps that are blocked, too long or out of reach" {
  var partner = by_the_bench()
  (on_bench, too_long, out_of_reach) = (spot(2900, 3500), spot(3200, 3400), spot(2400, 3400))
  partner.follow(spot(3400, 3000), [on_bench, too_long, out_of_reach, spot(2800, 3300)])
  expect partner.at == spot(2800, 3300) and partner.is_holding
}

test "a partner that can't follow lets go, and waits until the leader is back in reach" {
  var partner = by_the_bench()
  partner.follow(spot(2700, 4500), [spot(2700, 3600)])
  expect partner.at == spot(2700, 3400) and not partner.is_holding

  // One step would be enough to catch up here, but a partner that's waiting doesn't chase.
  partner.follow(spot(3800, 3400), [spot(2900, 3400)])
  expect partner.at == spot(2700, 3400) and not partner.is_holding

  partner.follow(spot(3700, 3400), [spot(2900, 3400)])
  expect partner.at == spot(2900, 3400) and partner.is_holding
}

fn small_twirl() -> List<Point> { [spot(2800, 3300), spot(2600, 3300), spot(2700, 3450)] }

test "a twirl is refused if only its last step is blocked, or out of reach" {
  var partner = by_the_bench()
  expect not partner.begin_twirl(small_twirl() + [spot(2700, 3500)])
  expect not partner.begin_twirl([spot(3000, 3400), spot(3350, 3400), spot(3700, 3400)])
  expect partner.twirl.is_empty()
  expect partner.begin_twirl(small_twirl())
}

test "a twirl travels with the leader, but not into the bench" {
  var partner = by_the_bench()
  expect partner.begin_twirl(small_twirl())
  expect partner.twirl_on(spot(2750, 3000)) and partner.at == spot(2850, 3300)

  // The next step would still be clear 100 further down, but the last one wouldn't.
  expect partner.twirl_on(spot(2750, 3100)) and partner.at == spot(2650, 3300)
  expect partner.twirl_on(spot(2750, 3200)) and partner.at == spot(2750, 3450)
  expect partner.twirl.is_empty()
}

test "a leader who dashes off breaks the twirl" {
  var partner = by_the_bench()
  expect partner.begin_twirl(small_twirl())
  expect not partner.twirl_on(spot(5000, 3000))
  expect partner.at == spot(2700, 3400)
}

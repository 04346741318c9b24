fn spot(x: Int, y: Int) -> Point { Point { x, y } }

// The partner is just above the bench in the middle of the floor.
fn by_the_bench() -> Partner { Partner(spot(2700, 3400), spot(2700, 3000)) }

test "arm's length is exactly a meter" {
  expect in_reach(spot(0, 0), spot(600, 800))
  expect not in_reach(spot(0, 0), spot(600, 801))
}

test "the partner passes over steps that are blocked, too long or out of reach" {
  var partner = by_the_bench()
  (on_bench, too_long, out_of_reach) = (spot(2900, 3500), spot(3200, 3400), spot(2400, 3400))
  partner.follow(spot(3400, 3000), [on_bench, too_long, out_of_reach, spot(2800, 3300)])
  expect partner.at == spot(2800, 3300) and partner.is_holding
}

test "a partner that can't follow lets go, and waits until the leader is back in reach" {
  var partner = by_the_bench()
  partner.follow(spot(2700, 4500), [spot(2700, 3600)])
  expect partner.at == spot(2700, 3400) and not partner.is_holding

  // One step would be enough to catch up here, but a partner that's waiting doesn't chase.
  partner.follow(spot(3800, 3400), [spot(2900, 3400)])
  expect partner.at == spot(2700, 3400) and not partner.is_holding

  partner.follow(spot(3700, 3400), [spot(2900, 3400)])
  expect partner.at == spot(2900, 3400) and partner.is_holding
}

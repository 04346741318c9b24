test "a figure holds the floor for its beats, and the next can begin straight after" {
  (figure, ticks) = each((Figure.under_arm, 32), (Figure.side_step, 64), (Figure.twirl, 96))
  var count = Count()
  count.begin(figure)
  for danced in 0..ticks {
    expect count.figure() == figure and count.ticks_danced() == danced and not count.can_begin()
    count.advance()
  }

  expect count.figure() is none and count.can_begin()
}

test "no figure begins between beats" {
  var count = Count()
  for tick in 0..70 {
    expect count.can_begin() == [0, 32, 64].has(tick)
    count.advance()
  }
}

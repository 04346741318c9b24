import ./dance { Dance }

type Couple { pen: Leader, dancing: Dance, drawn: List<Vector> = [] }

fn Couple.new(x: F64, y: F64) -> Couple {
  Couple { pen: Leader(Vector { x, y }), dancing: Dance(Vector { x, y }.point()) }
}

fn Couple.run(edit self, ticks: Int) {
  for _ in 0..ticks {
    @pen.tick(@dancing.partner)
    @dancing.tick(@pen.at.point(), @pen.is_down)
    if @pen.is_down { @drawn.push(@pen.at) }
  }
}

test "a quick line on the far side of the room is drawn whole once the pens get there" {
  var couple = Couple(1000.0, 5000.0)
  couple.pen.aim(Vector { x: 8000.0, y: 2000.0 })
  couple.pen.press()
  couple.pen.aim(Vector { x: 8600.0, y: 2000.0 })
  couple.pen.release()
  couple.run(60)
  expect couple.drawn[0] == Vector { x: 8000.0, y: 2000.0 }
  expect couple.drawn.all(spot => spot.y == 2000.0) and couple.drawn.any(spot => spot.x >= 8595.0)
  expect not couple.pen.is_down and couple.dancing.partner.is_holding
}

test "the pen stays on the floor when the pointer leaves it" {
  var couple = Couple(5000.0, 2000.0)
  couple.pen.press()
  couple.pen.aim(Vector { x: 5000.0, y: -4000.0 })
  couple.run(60)
  expect couple.pen.at.point().y == 900
}

test "stopping forgets a line that wasn't drawn yet" {
  var couple = Couple(1000.0, 5000.0)
  couple.pen.aim(Vector { x: 8000.0, y: 2000.0 })
  couple.pen.press()
  couple.run(3)
  couple.pen.stop()
  couple.run(60)
  expect couple.drawn.is_empty()
}

test "wherever a line ends, the next one starts hand in hand" (spots: [(u8, u8)], pause: u8) {
  var couple = Couple(5000.0, 2000.0)
  for i, (across, down) in spots[..min(spots.size, 10)] {
    couple.pen.aim(Vector { x: F64(across) * 37.6, y: F64(down) * 25.1 })
    if i % 2 == 1 {
      couple.pen.release()
      while couple.pen.is_down { couple.run(1) }
      continue
    }

    couple.pen.press()
    for _ in 0..longest_walk {
      if not couple.pen.is_down { couple.run(1) }
    }

    expect couple.pen.is_down and couple.dancing.partner.is_holding
    couple.run(pause)
  }
}

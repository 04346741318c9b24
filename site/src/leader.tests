import random
import ./dance { Dance }
import ./rooms { awkward_room, by_furniture, place, random_room, usual_ways }
import ./wayfinding

type Couple {
  pen: Leader,
  dancing: Dance,
  drawn: List<Vector> = [],
  followed: List<Vector> = [],
  line_ends: List<Vector> = [],
  ticks_to_lines: Int = 0,
}

fn Couple.new(x: F64, y: F64) -> Couple {
  Couple { pen: Leader(Vector { x, y }), dancing: Dance(usual_ways, Vector { x, y }.point()) }
}

fn Couple.tick(edit self) {
  was_down = @pen.is_down
  @pen.tick(@dancing)
  @dancing.tick(@pen.at.point(), @pen.is_down)
  if @pen.is_down {
    @drawn.push(@pen.at)
    @followed.push(Vector.at(@dancing.partner.at))
  } else if was_down {
    @line_ends.push(@pen.at)
  } else if @pen.is_busy() {
    @ticks_to_lines += 1
  }
}

// This never hurries.
fn Couple.run(edit self, ticks: Int) {
  for _ in 0..ticks {
    @pen.pass_time(1.0)
    @pen.follow_hand()
    @tick()
  }
}

fn Couple.keep_up(edit self, pulses: Int) {
  for _ in 0..pulses {
    began = @dancing.count.tick
    @run(1)
    while @pen.needs_tick(@dancing.count.tick - began) { @tick() }
  }
}

test "a quick line on the far side of the room is drawn whole once the pens get there" {
  var couple = Couple(1000.0, 5000.0)
  couple.pen.aim(Vector { x: 8000.0, y: 2000.0 })
  couple.pen.press()
  couple.pen.aim(Vector { x: 8600.0, y: 2000.0 })
  couple.pen.release()
  couple.run(60)
  expect couple.drawn[0] == Vector { x: 8000.0, y: 2000.0 }
  expect couple.drawn.all(spot => spot.y == 2000.0) and couple.drawn.any(spot => spot.x >= 8595.0)
  expect not couple.pen.is_down and couple.dancing.partner.is_holding
}

test "the pen stays on the floor when the pointer leaves it" {
  var couple = Couple(5000.0, 2000.0)
  couple.pen.press()
  couple.pen.aim(Vector { x: 5000.0, y: -4000.0 })
  couple.run(60)
  expect couple.pen.at.point().y == 900
}

test "stopping forgets a line that wasn't drawn yet" {
  var couple = Couple(1000.0, 5000.0)
  couple.pen.aim(Vector { x: 8000.0, y: 2000.0 })
  couple.pen.press()
  couple.run(3)
  couple.pen.stop()
  couple.run(60)
  expect couple.drawn.is_empty()
}

test "wherever a line ends, the next one starts hand in hand" (spots: [(u8, u8)], pause: u8) {
  var couple = Couple(5000.0, 2000.0)
  for i, (across, down) in spots[..min(spots.size, 10)] {
    couple.pen.aim(Vector { x: F64(across) * 37.6, y: F64(down) * 25.1 })
    if i % 2 == 1 {
      couple.pen.release()
      while couple.pen.is_down { couple.run(1) }
      continue
    }

    couple.pen.press()
    for _ in 0..120 {
      if not couple.pen.is_down { couple.run(1) }
    }

    expect couple.pen.is_down and couple.dancing.partner.is_holding
    couple.run(pause)
  }
}

fn anywhere(edit dice: random.Rng) -> Vector {
  Vector { x: 9600.0 * dice.float(), y: 900.0 + 5500.0 * dice.float() }
}

test "however wild the strokes, each is inked to its end, in order, within a second" (seed: u32) {
  var dice = random.new(seed), couple = Couple(5000.0, 2000.0), lifts = List<(Int, Vector)>()
  if each(false, true) { couple = Couple.at(awkward_room(edit dice), couple.pen.at) }
  odds_of_change = 1 + dice.below(20)
  for pulse in 0..300 {
    is_drawing = pulse < 240
    if is_drawing and dice.below(4) == 0 { couple.pen.aim(anywhere(edit dice)) }
    if dice.below(odds_of_change) == 0 or not is_drawing {
      if couple.pen.is_pressed {
        lifts.push((pulse, couple.pen.pointer))
        couple.pen.release()
      } else if is_drawing {
        couple.pen.press()
      }
    }

    couple.keep_up(1)
    expect couple.line_ends.size >= lifts.count(((lifted_at, _)) => lifted_at <= pulse - 45)
  }

  expect couple.line_ends.size == lifts.size and not couple.pen.is_hurrying
  for i, (_, spot) in lifts { expect (couple.line_ends[i] - spot).length() <= 5.0 }
}

test "wherever the pens were, a trail has one step for each pulse of the hand" (seed: u32) {
  var dice = random.new(seed)
  var couple = Couple.at(random_room(edit dice), anywhere(edit dice))
  couple.pen.aim(anywhere(edit dice))
  couple.pen.press()
  var at = couple.dancing.ways().nearest_open(couple.pen.pointer), steps: List<Vector> = [at]
  (speed, bend) = ([0.0, 15.0, 80.0, 400.0][dice.below(4)], dice.float() - 0.5)
  for pulse in 0..dice.below(120) {
    couple.pen.aim(couple.pen.pointer + Vector.polar(speed, bend * F64(pulse)))
    couple.keep_up(1)
    at = at.toward(couple.pen.pointer, 0.3)
    steps.push(at)
  }

  couple.pen.release()
  couple.keep_up(45)
  loop {
    at = at.toward(couple.pen.pointer, 0.3)
    steps.push(at)
    if (couple.pen.pointer - at).length() <= 5.0 { break }
  }

  expect couple.drawn == steps
}

test "the pen catches up in as long as it spent walking, or sooner in a hurry" (seed: u32) {
  var dice = random.new(seed), walked = 0
  var couple = Couple.at(random_room(edit dice), anywhere(edit dice))
  couple.pen.aim(anywhere(edit dice))
  couple.pen.press()
  for pulse in 1..=90 {
    couple.pen.aim(couple.pen.pointer + Vector { x: 15.0 })
    couple.keep_up(1)
    if not couple.pen.is_down { walked = pulse }

    // The pen eases toward the hand, which takes a few pulses more, and leaves it 35 mm behind.
    if pulse >= walked + (if walked > ticks_per_beat { 7 } else { walked }) + 10 {
      expect (couple.pen.pointer - couple.pen.at).length() < 70.0
    }
  }
}

test "a hurried dance has the very same steps as a slow one" (seed: u32) {
  var dice = random.new(seed), slow = Couple(5000.0, 2000.0)
  for _ in 0..6 {
    slow.pen.aim(anywhere(edit dice))
    slow.pen.press()
    stride = Vector.polar(300.0 * dice.float(), 6.3 * dice.float())
    for _ in 0..6 + dice.below(30) {
      slow.pen.aim(slow.pen.pointer + stride)
      slow.pen.pass_time(1.0)
      slow.pen.follow_hand()
    }

    slow.pen.release()
  }

  var hurried = copy slow
  hurried.keep_up(45)
  while slow.pen.is_busy() { slow.run(1) }

  expect slow.dancing.count.tick > 45
  expect hurried.drawn == slow.drawn and hurried.followed == slow.followed
}

test "strokes that the pens can keep up with are only hurried to make up for the walk" {
  var couple = Couple(1000.0, 1500.0)
  (pulses, is_hovering) = (each(12, 60, 240), each(false, true))
  for stroke in 0..5 {
    couple.pen.aim(Vector { x: 1000.0, y: 1500.0 + 50.0 * F64(stroke) })
    if is_hovering { couple.keep_up(40) }
    couple.pen.press()
    for _ in 0..pulses {
      couple.pen.aim(couple.pen.pointer + Vector { x: 4000.0 / F64(pulses) })
      couple.keep_up(1)
    }

    couple.pen.release()
    couple.keep_up(40)
  }

  expect couple.line_ends.size == 5
  if is_hovering {
    expect couple.dancing.count.tick == 5 * (40 + pulses + 40)
  } else {
    expect 0 <= couple.dancing.count.tick - 5 * (pulses + 40) <= couple.ticks_to_lines
  }
}

fn Couple.at(plan: room.Room, spot: Vector) -> Couple {
  ways = wayfinding.through(plan)
  start = ways.nearest_open(spot)
  Couple { pen: Leader(start), dancing: Dance(ways, start.point()) }
}

fn walk_to_lines(seed: u32) {
  var dice = random.new(seed)
  plan = awkward_room(edit dice)
  var couple = Couple.at(plan, by_furniture(edit dice, plan))
  for _ in 0..15 {
    couple.pen.aim(by_furniture(edit dice, plan))
    couple.pen.press()
    for _ in 0..120 {
      if not couple.pen.is_down { couple.run(1) }
    }

    expect couple.pen.is_down and couple.dancing.partner.is_holding
    expect (couple.pen.at - couple.dancing.ways().nearest_open(couple.pen.pointer)).length() < 1.0
    if dice.below(2) == 0 { couple.pen.aim(by_furniture(edit dice, plan)) }
    couple.run(dice.below(60))
    couple.pen.release()
    while couple.pen.is_down { couple.run(1) }
  }
}

test "in any room, the pens walk to each line and start it hand in hand" (seed: u32) {
  walk_to_lines(seed)
}

test "a partner who's left in a crack, or right against a piece, is brought along" {
  walk_to_lines(each(604, 1540, 2088, 2982, 3130, 3818, 5129, 5652))
}

test "a line that the pens can't walk to is inked all the same, in a new dance" {
  shut = room.usual
    .moving(:middle_bench, place(0, 4420))
    .moving(:other_bench, place(1550, 4900, is_turned: true))
  var couple = Couple.at(shut, Vector { x: 5000.0, y: 2000.0 })
  couple.pen.aim(Vector { x: 1000.0, y: 5600.0 })
  couple.pen.press()
  couple.pen.release()
  for tick in 0..couple.pen.most_ticks_to_finish() {
    couple.pen.leap_if_lost(edit couple.dancing)
    couple.tick()
    expect couple.drawn.is_empty() == (tick < 240)
  }

  expect couple.line_ends == [Vector { x: 1000.0, y: 5600.0 }]
  expect couple.followed.all(spot => spot.x < 1550.0 and spot.y > 4900.0)
}

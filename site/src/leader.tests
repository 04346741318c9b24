import random
import ./figures { ticks_per_beat }
import ./rehearsal { Rehearsal, Start }
import ./rooms { awkward_room, by_furniture, place, random_room, usual_ways }
import ./wayfinding

fn in_usual_room(x: F64, y: F64) -> Rehearsal { Rehearsal(usual_ways, Vector { x, y }) }

fn in_room(plan: room.Room, spot: Vector) -> Rehearsal { Rehearsal(wayfinding.through(plan), spot) }

// Presses, and waits until the pens have walked there and begun the line hand in hand.
fn walk_to_line(edit run: Rehearsal) -> Start {
  run.duet.pen.press()
  while not run.duet.pen.is_down { run.pulses(1) }

  start = run.notes.line_starts.last() else panic("no line has begun")
  expect start.ticks_walked < 120 and start.is_holding
  start
}

test "a quick line on the far side of the room is drawn whole once the pens get there" {
  var run = in_usual_room(1000.0, 5000.0)
  run.duet.pen.aim(Vector { x: 8000.0, y: 2000.0 })
  run.duet.pen.press()
  run.duet.pen.aim(Vector { x: 8600.0, y: 2000.0 })
  run.duet.pen.release()
  while run.duet.pen.is_busy() { run.pulses(1) }

  expect run.notes.ticks <= 60 and run.notes.drawn[0] == Vector { x: 8000.0, y: 2000.0 }
  expect run.notes.drawn.all(spot => spot.y == 2000.0)
    and run.notes.drawn.any(spot => spot.x >= 8595.0)
  expect not run.duet.pen.is_down and run.duet.couple.partner.is_holding
}

test "the pen stays on the floor when the pointer leaves it" {
  var run = in_usual_room(5000.0, 2000.0)
  run.duet.pen.press()
  run.duet.pen.aim(Vector { x: 5000.0, y: -4000.0 })
  run.pulses(60)
  expect run.duet.pen.at.point().y == 900
}

test "stopping forgets a line that wasn't drawn yet" {
  var run = in_usual_room(1000.0, 5000.0)
  run.duet.pen.aim(Vector { x: 8000.0, y: 2000.0 })
  run.duet.pen.press()
  run.pulses(3)
  run.duet.pen.stop()
  run.pulses(60)
  expect run.notes.drawn.is_empty()
}

test "wherever a line ends, the next one starts hand in hand" (spots: [(u8, u8)], pause: u8) {
  var run = in_usual_room(5000.0, 2000.0)
  for i, (across, down) in spots[..min(spots.size, 10)] {
    run.duet.pen.aim(Vector { x: F64(across) * 37.6, y: F64(down) * 25.1 })
    if i % 2 == 1 {
      run.duet.pen.release()
      while run.duet.pen.is_down { run.pulses(1) }
      continue
    }

    _ = walk_to_line(edit run)
    run.pulses(pause)
  }
}

fn anywhere(edit dice: random.Rng) -> Vector {
  Vector { x: 9600.0 * dice.float(), y: 900.0 + 5500.0 * dice.float() }
}

test "however wild the strokes, each is inked to its end, in order, within a second" (seed: u32) {
  var dice = random.new(seed), run = in_usual_room(5000.0, 2000.0), lifts = List<(Int, Vector)>()
  if each(false, true) { run = in_room(awkward_room(edit dice), run.duet.pen.at) }
  odds_of_change = 1 + dice.below(20)
  for pulse in 0..300 {
    is_drawing = pulse < 240
    if is_drawing and dice.below(4) == 0 { run.duet.pen.aim(anywhere(edit dice)) }
    if dice.below(odds_of_change) == 0 or not is_drawing {
      if run.duet.pen.is_pressed {
        lifts.push((pulse, run.duet.pen.pointer))
        run.duet.pen.release()
      } else if is_drawing {
        run.duet.pen.press()
      }
    }

    run.pulses(1)
    expect run.notes.line_ends.size >= lifts.count(((lifted_at, _)) => lifted_at <= pulse - 45)
  }

  expect run.notes.line_ends.size == lifts.size and not run.duet.tempo.is_hurrying
  for i, (_, spot) in lifts { expect (run.notes.line_ends[i] - spot).length() <= 5.0 }
}

test "wherever the pens were, a trail has one step for each pulse of the hand" (seed: u32) {
  var dice = random.new(seed)
  var run = in_room(random_room(edit dice), anywhere(edit dice))
  run.duet.pen.aim(anywhere(edit dice))
  run.duet.pen.press()
  var at = run.duet.couple.ways().nearest_open(run.duet.pen.pointer), steps: List<Vector> = [at]
  (speed, bend) = ([0.0, 15.0, 80.0, 400.0][dice.below(4)], dice.float() - 0.5)
  for pulse in 0..dice.below(120) {
    run.duet.pen.aim(run.duet.pen.pointer + Vector.polar(speed, bend * F64(pulse)))
    run.pulses(1)
    at = at.toward(run.duet.pen.pointer, 0.3)
    steps.push(at)
  }

  run.duet.pen.release()
  run.pulses(45)
  loop {
    at = at.toward(run.duet.pen.pointer, 0.3)
    steps.push(at)
    if (run.duet.pen.pointer - at).length() <= 5.0 { break }
  }

  expect run.notes.drawn == steps
}

test "the pen catches up in as long as it spent walking, or sooner in a hurry" (seed: u32) {
  var dice = random.new(seed), walked = 0
  var run = in_room(random_room(edit dice), anywhere(edit dice))
  run.duet.pen.aim(anywhere(edit dice))
  run.duet.pen.press()
  for pulse in 1..=90 {
    run.duet.pen.aim(run.duet.pen.pointer + Vector { x: 15.0 })
    run.pulses(1)
    if not run.duet.pen.is_down { walked = pulse }

    // The pen eases toward the hand, which takes a few pulses more, and leaves it 35 mm behind.
    if pulse >= walked + (if walked > ticks_per_beat { 7 } else { walked }) + 10 {
      expect (run.duet.pen.pointer - run.duet.pen.at).length() < 70.0
    }
  }
}

test "a hurried dance has the very same steps as a slow one" (seed: u32) {
  var dice = random.new(seed), slow = in_usual_room(5000.0, 2000.0)
  for _ in 0..6 {
    slow.duet.pen.aim(anywhere(edit dice))
    slow.duet.pen.press()
    stride = Vector.polar(300.0 * dice.float(), 6.3 * dice.float())
    for _ in 0..6 + dice.below(30) {
      slow.duet.pen.aim(slow.duet.pen.pointer + stride)
      slow.duet.pen.pass_time(1.0)
      slow.duet.pen.follow_hand()
    }

    slow.duet.pen.release()
  }

  var hurried = copy slow
  hurried.pulses(45)
  while slow.duet.pen.is_busy() { slow.tick() }

  expect slow.notes.ticks > 45
  expect hurried.notes.drawn == slow.notes.drawn and hurried.notes.followed == slow.notes.followed
}

test "strokes that the pens can keep up with are only hurried to make up for the walk" {
  var run = in_usual_room(1000.0, 1500.0)
  (pulses, is_hovering) = (each(12, 60, 240), each(false, true))
  for stroke in 0..5 {
    run.duet.pen.aim(Vector { x: 1000.0, y: 1500.0 + 50.0 * F64(stroke) })
    if is_hovering { run.pulses(40) }
    run.duet.pen.press()
    for _ in 0..pulses {
      run.duet.pen.aim(run.duet.pen.pointer + Vector { x: 4000.0 / F64(pulses) })
      run.pulses(1)
    }

    run.duet.pen.release()
    run.pulses(40)
  }

  expect run.notes.line_ends.size == 5
  if is_hovering {
    expect run.notes.ticks == 5 * (40 + pulses + 40)
  } else {
    walks = run.notes.line_starts.sum(start => start.ticks_walked)
    expect 0 <= run.notes.ticks - 5 * (pulses + 40) <= walks
  }
}

fn walk_to_lines(seed: u32) {
  var dice = random.new(seed)
  plan = awkward_room(edit dice)
  var run = in_room(plan, by_furniture(edit dice, plan))
  for _ in 0..15 {
    run.duet.pen.aim(by_furniture(edit dice, plan))
    start = walk_to_line(edit run)
    expect (start.at - run.duet.couple.ways().nearest_open(run.duet.pen.pointer)).length() < 1.0
    if dice.below(2) == 0 { run.duet.pen.aim(by_furniture(edit dice, plan)) }
    run.pulses(dice.below(60))
    run.duet.pen.release()
    while run.duet.pen.is_down { run.pulses(1) }
  }
}

test "in any room, the pens walk to each line and start it hand in hand" (seed: u32) {
  walk_to_lines(seed)
}

test "a partner who's left in a crack, or right against a piece, is brought along" {
  walk_to_lines(each(169, 604, 1540, 2088, 2982, 3006, 3130, 3818, 4196, 5129, 5652, 5939))
}

test "a line that the pens can't walk to is inked all the same, in a new dance" {
  shut = room.usual
    .moving(:middle_bench, place(0, 4420))
    .moving(:other_bench, place(1550, 4900, is_turned: true))
  var run = in_room(shut, Vector { x: 5000.0, y: 2000.0 })
  run.duet.pen.aim(Vector { x: 1000.0, y: 5600.0 })
  run.duet.pen.press()
  run.duet.pen.release()
  for tick in 0..run.duet.pen.most_ticks_to_finish() {
    run.tick()
    expect run.notes.drawn.is_empty() == (tick < 240)
  }

  expect run.notes.line_ends == [Vector { x: 1000.0, y: 5600.0 }]
  expect run.notes.followed.all(spot => spot.x < 1550.0 and spot.y > 4900.0)
}

import random
import test_tabs { BrowserTab, open_tab, wait }
import ./helpers { floor, is_near, ribbon_count, spot_of, trail_of, width_and_height }
import ./rehearsal { Notes, Rehearsal }
import ./rooms { usual_ways }

const start = Vector { x: 4800.0, y: 2200.0 }

// The first report is the press, and the last is the lift.
data Report { spot: Vector, time: F64 }

fn hear(edit session: Rehearsal, reports: [Report], i: Int) {
  (spot, time) = (reports[i].spot, reports[i].time)
  if i == 0 { return session.duet.press(spot, time) }
  session.duet.aim(spot, time)
  if i == reports.size - 1 { session.duet.release(time) }
}

// Runs frames until three quarters of a second after the lift was heard. Before each, the page
// hears the reports up to the time that `heard_by` gives for the times of that frame and the
// earlier.
fn play(reports: [Report], frames: [F64], heard_by: fn([F64]) -> F64) -> Notes {
  var session = Rehearsal(usual_ways, start), heard = 0, times: List<F64> = [0.0]
  while heard < reports.size {
    length = frames[times.size % frames.size]
    times.push(session.now + length)
    while heard < reports.size and reports[heard].time <= heard_by(times) {
      hear(edit session, reports, heard)
      heard += 1
    }

    session.frame(length)
  }

  for _ in 0..46 { session.frame(milliseconds_per_pulse) }

  expect not session.duet.pen.is_busy()
  session.notes
}

// Where a hand is at each sixtieth of a second. It stops now and then.
fn random_path(edit dice: random.Rng) -> List<Vector> {
  var path: List<Vector> = [start], at = start
  for _ in 0..=dice.below(6) {
    goal = start + Vector.polar(900.0 * dice.float(), 6.3 * dice.float())
    for _ in 0..[0, 0, 3, 40][dice.below(4)] { path.push(at) }

    (from, pulses) = (copy at, 2 + dice.below(30))
    for pulse in 1..=pulses { path.push(from.toward(goal, F64(pulse) / F64(pulses))) }

    at = path[path.size - 1]
  }

  path
}

// Nothing is reported in the middle of a rest. Each report is a hair after its pulse, so that
// rounding can't put it before.
fn reports_of(path: [Vector], pressed_at: F64) -> List<Report> {
  var reports = List<Report>()
  for i, spot in path {
    is_resting = 0 < i < path.size - 1 and path[i - 1] == spot and path[i + 1] == spot
    time = pressed_at + F64(i) * milliseconds_per_pulse + (if i == 0 { 0.0 } else { 0.0001 })
    if not is_resting { reports.push(Report { spot, time }) }
  }

  reports
}

fn eased(path: [Vector]) -> List<Vector> {
  var trail: List<Vector> = [path[0]]
  for spot in path[1..] { trail.push(trail[trail.size - 1].toward(spot, 0.3)) }

  trail
}

fn draw_on_busy_page(seed: u32) {
  var dice = random.new(seed)
  path = random_path(edit dice)
  frames = List.filled_by(20, _ => [4.0, 16.0, 17.0, 17.0, 90.0, 300.0, 1500.0][dice.below(7)])

  // After a long frame, the browser may run a few more before it hands over the reports.
  frames_first = each(0, 1, 3)
  notes = play(reports_of(path, 200.0 * dice.float()), frames, times => {
    for i in max(times.size - frames_first, 1)..times.size {
      if times[i] - times[i - 1] > 200.0 { return times[i - 1] }
    }

    times[times.size - 1]
  })

  for i, step in eased(path) { expect (notes.drawn[i] - step).length() < 0.1 }

  expect notes.drawn[path.size..].all(step => {
    (step - path[path.size - 1]).length()
      <= (notes.drawn[path.size - 1] - path[path.size - 1]).length()
  })
}

test "however long the frames, a trail is the hand's path at the hand's pace" (seed: u32) {
  draw_on_busy_page(seed)
}

test "a hand that's between two reports as a long frame begins isn't taken to be resting" {
  draw_on_busy_page(3789724330)
}

test "reports that come late while frames go on cost a pause, and none of the line" {
  path = List.filled_by(91, i => start + Vector { x: 15.0 * F64(i) })
  (delay, delayed_from) = (each(50.0, 200.0, 1500.0), each(0.0, 500.0))
  notes = play(reports_of(path, 100.0), [milliseconds_per_pulse], times => {
    now = times[times.size - 1]
    if now < delayed_from { now } else { max(now - delay, delayed_from) }
  })

  trail = notes.drawn
  for i in 1..trail.size { expect 0.0 <= trail[i].x - trail[i - 1].x < 15.1 }

  expect 97 <= trail.size <= 98 + (delay / milliseconds_per_pulse).to_int_clamped(0, 100)
}

test "on a free page, a hand that stops and starts never hurries the music" (seed: u32) {
  var dice = random.new(seed)
  frame = 1000.0 / each(30.0, 60.0, 75.0, 120.0, 144.0)
  reports = reports_of(random_path(edit dice), 200.0 * dice.float())
  expect not play(reports, [frame], times => times[times.size - 1] - 3.0).has_hurried
}

test "a line that's in hand while the device sleeps doesn't make up for the time" {
  var session = Rehearsal(usual_ways, start)
  session.duet.press(start, 0.0)
  for length in [16.0, 8.0 * 3600.0 * 1000.0] + List.filled(10, 16.0) { session.frame(length) }

  expect session.duet.pen.is_down and 1 < session.notes.drawn.size < 20
}

// A page with one frame a second stands in for a busy one. A test's page also has a frame after
// each wait, which is too often for a pointer's moves to pile up, so test/freeze.py tries those.
fn open_busy_page() -> BrowserTab {
  tab = open_tab("/")
  tab.click("My turn")
  tab.set_frame_rate(1)
  wait(1s)
  tab
}

test "a line that the keys draw between two frames is as long as any other" with test_tabs {
  tab = open_busy_page()
  for arrow in ["left", "up"] {
    tab.press_in(floor(), "space")
    tab.key_down(arrow)
    wait(400ms)
    tab.key_up(arrow)
    tab.press("space")
  }

  wait(2s)
  expect ribbon_count(tab) == 2

  // That's 24 pulses at 45 mm, less about 9 in which the glide gathers speed.
  (first, second) = (trail_of(tab, 1), trail_of(tab, 2))
  expect 650.0 < width_and_height(first).0 < 750.0 and 650.0 < width_and_height(second).1 < 750.0
  expect is_near(first[first.size - 1], second[0].x, second[0].y)
}

test "whatever the keys draw, a busy page has the same trail as a free one" with test_tabs {
  set_time_limit(120s)
  var dice = random.new(u32(each(0..6)))
  tabs = [open_tab("/", browser: "free"), open_tab("/", browser: "busy")]
  tabs[1].set_frame_rate(1 + dice.below(5))
  for tab in tabs { tab.press_in(floor(), "space") }

  for _ in 0..5 {
    arrow = ["left", "right", "up", "down"][dice.below(4)]
    for tab in tabs { tab.key_down(arrow) }

    wait(1ms * (1 + dice.below(700)))
    for tab in tabs { tab.key_up(arrow) }
  }

  for tab in tabs { tab.press("space") }

  wait(2s)
  expect trail_of(tabs[1], 1) == trail_of(tabs[0], 1)
}

test "the time that a tab is hidden is no part of a line" with test_tabs {
  tab = open_tab("/")
  tab.press_in(floor(), "space")
  tab.key_down("left")
  wait(200ms)
  left_at = spot_of(tab, "leader")
  tab.hide()
  wait(10s)
  tab.show()
  wait(200ms)
  expect 200.0 < left_at.x - spot_of(tab, "leader").x < 12.0 * 45.0
}

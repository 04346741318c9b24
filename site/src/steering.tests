import test_tabs { BrowserTab, css, open_tab, wait }
import ./helpers {
  draw_by_keys, floor, open_empty_floor, points_of, ribbon_count, spot_of, trail_of,
}
import ./vector { Vector }

with test_tabs

test "the arrow keys lead, Shift hurries, and Space lowers and lifts the pen" {
  tab = open_tab("/")
  tab.press_in(floor(), "space")
  start = spot_of(tab, "leader")
  tab.key_down("left")
  wait(1s)
  expect tab.texts(css(".current strong")) == ["Side step"]
  tab.key_up("left")
  wait(1s)
  stop = spot_of(tab, "leader")
  expect (start.x - stop.x - 60.0 * 45.0).abs() < 150.0 and stop.y == start.y

  tab.press("space")
  tab.key_down("shift")
  tab.key_down("right")
  wait(500ms)
  tab.key_up("right")
  wait(1s)
  expect (spot_of(tab, "leader").x - stop.x - 30.0 * 140.0).abs() < 300.0
  expect ribbon_count(tab) == 1 and tab.count(css(".lifted")) == 1
}

test "two arrows lead as fast as one, and opposite ones cancel" {
  set_time_limit(120s)
  (arrows, end, leeway) = each(
    ("left up", Vector { x: 3290.0, y: 2890.0 }, 150.0),
    ("left", Vector { x: 2500.0, y: 4800.0 }, 150.0),
    ("left right", Vector { x: 5200.0, y: 4800.0 }, 20.0),
  )
  tab = open_empty_floor()
  tab.point_at(floor(), 5200.0, 4800.0)
  wait(2s)
  tab.press_in(floor(), "space")
  for arrow in arrows.words() { tab.key_down(arrow) }

  wait(1s)
  for arrow in arrows.words() { tab.key_up(arrow) }

  wait(1s)
  tab.press("space")
  wait(500ms)
  trail = trail_of(tab, 1)
  expect (trail[trail.size - 1] - end).length() < leeway
  if arrows == "left right" { expect trail.all(spot => spot == trail[0]) }
}

test "holding Space down doesn't make the pen stutter" {
  tab = open_tab("/")
  tab.focus(floor())
  tab.key_down("space")
  wait(200ms)
  tab.key_repeat("space")
  wait(500ms)
  expect tab.count(css(".lifted")) == 0
}

test "leaving the floor with a key held stops the pen and lifts it" {
  tab = open_tab("/")
  tab.press_in(floor(), "space")
  tab.key_down("left")
  wait(200ms)
  tab.fire_event(floor(), "blur")
  wait(2s)
  stop = spot_of(tab, "leader")
  wait(500ms)
  expect stop.x > 3000.0 and spot_of(tab, "leader") == stop and tab.count(css(".lifted")) == 1
}

test "Command lets go of every arrow, and leaves the pen down" {
  tab = open_tab("/")
  tab.press_in(floor(), "space")
  tab.key_down("left")
  if each(false, true) { tab.key_down("up") }
  wait(300ms)
  from = spot_of(tab, "leader")
  tab.key_down("meta")
  if each(false, true) { tab.key_up("meta") }
  wait(2s)
  stop = spot_of(tab, "leader")
  wait(500ms)
  expect 0.0 < (stop - from).length() < 1000.0 and spot_of(tab, "leader") == stop
  expect tab.count(css(".lifted")) == 0
}

test "with Ctrl held, a mouse starts no line, but a finger does" {
  set_time_limit(120s)
  tab = open_tab("/")
  draw_by_keys(tab, "left")
  tab.key_down("ctrl")
  tab.point_at(floor(), 4800.0, 2200.0)
  tab.pointer_down()
  tab.pointer_up()
  wait(1s)
  expect ribbon_count(tab) == 1
  tab.finger_down(floor(), 4800.0, 2200.0)
  tab.finger_up()
  wait(1s)
  expect ribbon_count(tab) == 2
}

test "a right click draws nothing" {
  tab = open_tab("/")
  tab.right_click(floor())
  expect tab.is_visible("Press and draw anywhere on the floor to take the lead.")
}

test "a mouse that's nudged doesn't move a line that the keys are drawing" {
  set_time_limit(120s)
  tab = open_tab("/")
  tab.press_in(floor(), "space")
  start = spot_of(tab, "leader")
  tab.point_at(floor(), 1000.0, 5000.0)
  wait(300ms)
  expect spot_of(tab, "leader") == start and tab.count(css(".lifted")) == 0
}

type Input = space | hover | mouse | finger | other_finger

fn use_input(tab: BrowserTab, input: Input) {
  match input {
    :space => tab.press_in(floor(), "space")
    :hover | :mouse => tab.point_at(floor(), 1000.0, 5000.0)
    :finger => tab.finger_down(floor(), 4800.0, 2200.0)
    :other_finger => tab.finger_down(floor(), 1000.0, 2200.0, finger: 2)
  }

  if input == :mouse { tab.pointer_down() }
}

test "no pointer adds to a line that it didn't begin" {
  set_time_limit(120s)
  first = each(Input.space, :mouse, :finger)
  second = Input.all[each(0..Input.all.size)]
  if first == second { return }
  tab = open_tab("/")
  use_input(tab, first)
  wait(100ms)
  start = spot_of(tab, "leader")
  use_input(tab, second)
  wait(100ms)

  // Undo and Redo end the line, which puts all its ink in one place.
  tab.press("ctrl+z")
  tab.press("ctrl+shift+z")
  expect points_of(tab, ".ribbon:first-of-type > :last-child .leader-trail")
    .all(spot => spot == start)
}

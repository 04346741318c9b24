import math { tau }
import test_tabs { BrowserTab, css, open_tab, wait }
import ./helpers {
  draw_line, end_line, figures_counted, floor, glide, is_near, lace_color, open_empty_floor,
  open_page, points_of, ribbon_count, spot_of, start_line, swatches_of, times_danced, trail_of,
  width_and_height,
}
import ./vector { Vector }

with test_tabs

test "a line is drawn where the pointer went, and is laced to the partner's trail" {
  set_time_limit(120s)
  tab = open_tab("/")
  draw_line(tab, 2200.0)
  expect ribbon_count(tab) == 1
  expect is_near(points_of(tab, ".ribbon > :first-child .leader-trail")[0], 1000.0, 2200.0)

  led = points_of(tab, ".ribbon > :last-child .leader-trail")
  followed = points_of(tab, ".ribbon > :last-child .partner-trail")
  laces = points_of(tab, ".ribbon > :last-child .laces")
  expect is_near(led[led.size - 1], 4000.0, 2200.0) and laces.size > 20
  for lace in laces.chunks(2) {
    expect led.has(lace[0]) and followed.has(lace[1])
    expect 200.0 < (lace[0] - lace[1]).length() <= 1000.0
  }
}

test "a line has the same steps and figures, however often the mouse is reported" {
  set_time_limit(240s)
  tab = open_empty_floor()
  (from, to) = (Vector { x: 1000.0, y: 2300.0 }, Vector { x: 5000.0, y: 2300.0 })
  start_line(tab, from.x, from.y)
  glide(tab, from, to, 2s, 2 * each(15, 125))
  end_line(tab)
  trail = trail_of(tab, 1)
  expect is_near(trail[0], from.x, from.y) and is_near(trail[trail.size - 1], to.x, to.y)
  expect 125 <= trail.size <= 140 and figures_counted(tab) == ["Side step 2"]
}

test "a line that's dragged off the top of the room runs along the wall, and comes back" {
  set_time_limit(120s)
  tab = open_empty_floor()
  corners = [(5000.0, 2300.0), (5000.0, -500.0), (5600.0, -500.0), (5600.0, 2300.0)].map(
    ((x, y)) => Vector { x, y }
  )
  start_line(tab, 5000.0, 2300.0)
  for i, time in [500ms, 250ms, 500ms] { glide(tab, corners[i], corners[i + 1], time, 15) }

  end_line(tab)
  trail = trail_of(tab, 1)
  expect ribbon_count(tab) == 1 and trail.map(spot => spot.y).min() == 900.0
  expect is_near(trail[trail.size - 1], 5600.0, 2300.0)
}

test "moving without pressing walks the couple along, and leaves no ink" {
  set_time_limit(120s)
  tab = open_tab("/")
  draw_line(tab, 2200.0)
  tab.point_at(floor(), 8500.0, 4800.0)
  wait(2s)
  expect is_near(spot_of(tab, "leader"), 8500.0, 4800.0)
  expect (spot_of(tab, "partner") - spot_of(tab, "leader")).length() <= 1000.0
  expect ribbon_count(tab) == 1
}

fn are_hands_joined(tab: BrowserTab) -> Bool {
  tab.attribute(css(".leader .glove"), "cx") == tab.attribute(css(".partner .glove"), "cx")
}

test "a partner that's left behind waits in its circle, and is fetched when the pen lifts" {
  set_time_limit(120s)
  tab = open_tab("/")
  start_line(tab, 1000.0, 2200.0)
  wait(200ms)
  expect tab.count(css(".reach")) == 0 and are_hands_joined(tab)
  tab.point_at(floor(), 8500.0, 4800.0)
  wait(200ms)
  left_at = spot_of(tab, "partner")
  wait(2s)
  expect left_at.x < 2000.0 and spot_of(tab, "partner") == left_at
  expect tab.attribute(css(".reach"), "r") == "1000" and not are_hands_joined(tab)
  expect tab.count(css(".reach[cx='{left_at.x}'][cy='{left_at.y}']")) == 1

  tab.pointer_up()
  wait(2s)
  expect tab.count(css(".reach")) == 0 and spot_of(tab, "partner").x > 7500.0
}

test "a second finger neither moves the pen nor lifts it, and an interrupted touch ends the line" {
  set_time_limit(120s)
  tab = open_tab("/")
  tab.finger_down(floor(), 4800.0, 2200.0)
  wait(1s)
  tab.finger_down(floor(), 1000.0, 5000.0, finger: 2)
  tab.finger_move(floor(), 1500.0, 5000.0, finger: 2)
  tab.finger_up(finger: 2)
  wait(1s)
  expect is_near(spot_of(tab, "leader"), 4800.0, 2200.0)
  expect tab.count(css(".couple.lifted")) == 0

  tab.cancel_touch()
  wait(500ms)
  expect tab.count(css(".couple.lifted")) == 1 and ribbon_count(tab) == 1
}

test "each pen stands at the wet end of its own trail" {
  tab = open_tab("/")
  wait(300ms)
  for who in ["leader", "partner"] {
    spot = spot_of(tab, who)
    expect points_of(tab, "svg > .swatch .{who}-trail").last() == spot
    expect tab.count(css(".{who} > [transform^='translate({spot.x} {spot.y})']")) == 1
  }
}

test "the dance waits while the tab is hidden" {
  tab = open_tab("/")
  wait(100ms)
  left_at = spot_of(tab, "leader")
  tab.hide()
  wait(1m)
  tab.show()
  wait(50ms)
  expect 0.0 < (spot_of(tab, "leader") - left_at).length() < 500.0
}

fn open_with_dot(x: F64, y: F64) -> BrowserTab {
  tab = open_tab("/", browser: "dot at {x}")
  tab.click("My turn")
  tab.finger_down(floor(), x, y)
  tab.finger_up()
  wait(2s)
  tab
}

test "a slow finger gets every step and an orbit, and the pen catches up from afar" {
  set_time_limit(240s)
  (dot_x, dot_y) = each((9000.0, 5000.0), (1500.0, 2300.0))
  tab = open_with_dot(dot_x, dot_y)
  tab.finger_down(floor(), 1500.0, 2300.0)
  for report in 1..=120 {
    wait(1s / 60)
    x = 1500.0 + 15.0 * F64(report)
    tab.finger_move(floor(), x, 2300.0)
    if report == 75 {
      expect (spot_of(tab, "leader") - Vector { x, y: 2300.0 }).length() < 150.0
    }
  }

  tab.finger_up()
  wait(1s)
  expect 120 <= trail_of(tab, 2).size <= 140
  expect times_danced(tab, "Orbit") > 0 and times_danced(tab, "Side step") == 0
}

fn size_of_loops(tab: BrowserTab) -> (F64, F64) {
  tab.finger_down(floor(), 1750.0, 2400.0)
  for report in 1..=40 {
    wait(1s / 60)
    spot = Vector { x: 1500.0, y: 2400.0 } + Vector.polar(250.0, tau * F64(report) / 20.0)
    tab.finger_move(floor(), spot.x, spot.y)
  }

  tab.finger_up()
  wait(1s)
  size = width_and_height(trail_of(tab, 2))
  tab.close()
  size
}

test "small loops are as large when the pens come from afar" {
  set_time_limit(240s)
  (width, height) = size_of_loops(open_with_dot(1750.0, 2400.0))
  (far_width, far_height) = size_of_loops(open_with_dot(9000.0, 5000.0))
  expect height > 360.0
    and (far_height - height).abs() <= 20.0
    and (far_width - width).abs() <= 20.0
}

fn row_of(stroke: Int) -> F64 { 1500.0 + 50.0 * F64(stroke) }

// Each stroke takes 0.2 seconds, with 0.1 between them.
fn hatch(tab: BrowserTab, strokes: Int) {
  for stroke in 0..strokes {
    if stroke > 0 { wait(100ms) }
    tab.finger_down(floor(), 1000.0, row_of(stroke))
    for x in [3000.0, 5000.0] {
      wait(100ms)
      tab.finger_move(floor(), x, row_of(stroke))
    }

    tab.finger_up()
  }
}

test "a second after hatching, every stroke is inked in order and kept, even if frames are slow" {
  set_time_limit(240s)
  (strokes, frame_rate) = each((30, 60), (8, 4))
  tab = open_page(frame_rate: frame_rate)
  hatch(tab, strokes)
  wait(1s)
  expect ribbon_count(tab) == strokes and tab.count(css(".lifted")) == 1
  for stroke in 0..strokes {
    line = ".ribbon:nth-of-type({stroke + 1})"
    start = points_of(tab, "{line} > :first-child .leader-trail")
    end = points_of(tab, "{line} > :last-child .leader-trail")
    expect is_near(start[0], 1000.0, row_of(stroke))
    expect is_near(end[end.size - 1], 5000.0, row_of(stroke))
  }

  tab.reload()
  expect ribbon_count(tab) == strokes and tab.browser_messages() == []
}

test "a finger held still after hatching gets a whole twirl, and the usual tempo again" {
  set_time_limit(240s)
  tab = open_tab("/")
  hatch(tab, 30)
  tab.finger_down(floor(), 4800.0, 2400.0)
  wait(3s)

  // While twirls follow each other, the card's lights change at every beat.
  var lit = tab.count(css(".lit")), changes = List<Duration>()
  for sample in 1..=60 {
    wait(50ms)
    if replace(edit lit, tab.count(css(".lit"))) != lit { changes.push(50ms * sample) }
  }

  expect changes.size is 5 | 6
  for i in 1..changes.size { expect 500ms <= changes[i] - changes[i - 1] <= 550ms }

  // A twirl has 96 steps, and this tint.
  twirl = swatches_of(tab, 31).last_where(swatch => lace_color(tab, swatch) == "#e8438b")
    else panic("there's no twirl")
  expect points_of(tab, "{twirl} .partner-trail").size == 1 + 96
  expect points_of(tab, "{twirl} .leader-trail").all(spot => is_near(spot, 4800.0, 2400.0))
}

test "a large picture is split into a few layers, with its newest lines on top" {
  expect List.filled_by(1101, i => i).filter(i => ends_layer(i, 1101)) == [1023, 1087, 1095]
  tab = open_tab("/")
  tab.focus(floor())
  for _ in 0..2 * 9 { tab.press("space") }

  wait(1s)
  expect ribbon_count(tab) == 9 and tab.count(css(".ribbon[style*='will-change']")) == 1
}

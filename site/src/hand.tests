// A page with one frame a second stands in for a busy one. A test's page also has a frame after
// each wait, which is too often for a pointer's moves to pile up, so test/freeze.py tries those.
import random
import test_tabs { BrowserTab, open_tab, wait }
import ./helpers { floor, is_near, ribbon_count, trail_of, width_and_height }

fn open_busy_page() -> BrowserTab {
  tab = open_tab("/")
  tab.click("My turn")
  tab.set_frame_rate(1)
  wait(1s)
  tab
}

test "a line that the keys draw between two frames is as long as any other" with test_tabs {
  tab = open_busy_page()
  for arrow in ["left", "up"] {
    tab.press_in(floor(), "space")
    tab.key_down(arrow)
    wait(400ms)
    tab.key_up(arrow)
    tab.press("space")
  }

  wait(2s)
  expect ribbon_count(tab) == 2

  // That's 24 pulses at 45 mm, less about 9 in which the glide gathers speed.
  (first, second) = (trail_of(tab, 1), trail_of(tab, 2))
  expect 650.0 < width_and_height(first).0 < 750.0 and 650.0 < width_and_height(second).1 < 750.0
  expect is_near(first[first.size - 1], second[0].x, second[0].y)
}

test "whatever the keys draw, a busy page has the same trail as a free one" with test_tabs {
  set_time_limit(120s)
  var dice = random.new(u32(each(0..6)))
  tabs = [open_tab("/", browser: "free"), open_tab("/", browser: "busy")]
  tabs[1].set_frame_rate(1 + dice.below(5))
  for tab in tabs { tab.press_in(floor(), "space") }

  for _ in 0..5 {
    arrow = ["left", "right", "up", "down"][dice.below(4)]
    for tab in tabs { tab.key_down(arrow) }

    wait(1ms * (1 + dice.below(700)))
    for tab in tabs { tab.key_up(arrow) }
  }

  for tab in tabs { tab.press("space") }

  wait(2s)
  expect trail_of(tabs[1], 1) == trail_of(tabs[0], 1)
}

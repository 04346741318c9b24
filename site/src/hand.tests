// A page with one frame a second stands in for a busy one. A test's page also has a frame after
// each wait, which is too often for a pointer's moves to pile up, so test/freeze.py tries those.
import test_tabs { BrowserTab, open_tab, wait }
import ./helpers { floor, is_near, ribbon_count, trail_of, width_and_height }

fn open_busy_page() -> BrowserTab {
  tab = open_tab("/")
  tab.click("My turn")
  tab.set_frame_rate(1)
  wait(1s)
  tab
}

test "a line that the keys draw between two frames is as long as any other" with test_tabs {
  tab = open_busy_page()
  for arrow in ["left", "up"] {
    tab.press_in(floor(), "space")
    tab.key_down(arrow)
    wait(400ms)
    tab.key_up(arrow)
    tab.press("space")
  }

  wait(2s)
  expect ribbon_count(tab) == 2

  // That's 24 pulses at 45 mm, less about 9 in which the glide gathers speed.
  (first, second) = (trail_of(tab, 1), trail_of(tab, 2))
  expect 650.0 < width_and_height(first).0 < 750.0 and 650.0 < width_and_height(second).1 < 750.0
  expect is_near(first[first.size - 1], second[0].x, second[0].y)
}

import crc
import test_tabs { css, open_tab, wait }
import ./helpers {
  end_line, figures_counted, floor, glide, is_near, lines_of, open_empty_floor, opening_checksum,
  reload_asks, ribbon_count, spot_of, start_line, swatches_of, times_danced, trail_of,
}
import ./vector { Vector }

with test_tabs

test "the furniture is drawn where the rules have it" {
  tab = open_tab("/")
  expect tab.count(css(".washers .drum")) == 7 and tab.count(css(".dryers .drum")) == 4
  expect tab.count(css(".bench[transform='translate(2000 3500)'] .slat[width='1500']")) == 3
}

test "the page opens on a dance, which a hover leaves alone and a press takes over" {
  set_time_limit(120s)
  tab = open_tab("/")
  expect ribbon_count(tab) == 1 and tab.count(css(".swatch")) >= 4
  tab.point_at(floor(), 1000.0, 5000.0)
  wait(1s)
  expect spot_of(tab, "leader").x > 5000.0
  tab.pointer_down()
  expect tab.count(css(".swatch")) == 0
  wait(1s)
  expect is_near(spot_of(tab, "leader"), 1000.0, 5000.0) and ribbon_count(tab) == 1
}

test "README.md's first picture has a flower, and is saved and kept" {
  set_time_limit(120s)
  tab = open_empty_floor()
  (left, middle) = (Vector { x: 1500.0, y: 2400.0 }, Vector { x: 4800.0, y: 2400.0 })
  start_line(tab, left.x, left.y)
  glide(tab, left, middle, 1s, 15)
  wait(4s)
  end_line(tab)
  tab.click("Save")
  expect tab.downloads() is [file] and file.name == "ribbon.svg" and file.text().contains("Twirl")
  expect not reload_asks(tab) and ribbon_count(tab) == 1 and times_danced(tab, "Twirl") > 0
}

test "someone who wants less motion gets the opening dance already finished" {
  set_time_limit(120s)
  tab = open_tab("/")
  tab.set_reduced_motion(true)
  tab.reload()
  ended_at = spot_of(tab, "leader")
  wait(1s)
  expect tab.count(css(".swatch")) > 10 and spot_of(tab, "leader") == ended_at
}

test "the finished opening dance has its figures, and every step that it has always had" {
  set_time_limit(120s)
  tab = open_tab("/")
  tab.set_reduced_motion(true)
  tab.reload()
  expect ribbon_count(tab) == 1 and swatches_of(tab, 1).size == 13
  trail = trail_of(tab, 1)
  expect trail[0] == Vector { x: 1050.0, y: 2400.0 }
  expect trail.last() == Vector { x: 1243.0, y: 5591.0 }
  expect figures_counted(tab)
    == ["Side step 2", "Orbit 2", "Twirl 2", "Mirror 2", "Under the arm 1", "Swing out 2"]
  expect crc.crc32(0, lines_of(tab)[0]) == opening_checksum
}

test "the whole floor fits the window, on a phone or a laptop" {
  set_time_limit(120s)
  tab = open_tab("/")
  for (width, height) in [(360, 740), (844, 390), (820, 1180), (1366, 620), (1920, 1080)] {
    tab.resize(width, height)
    box = tab.bounding_box(floor())
    expect not tab.overflows_horizontally(css("html")) and box.y + box.height <= F64(height)
    expect (box.width / box.height).is_near(1.5, 0.01)
  }
}

test "clicking about at random breaks nothing" {
  set_time_limit(240s)
  open_tab("/").run_random_steps(25)
}

import test_tabs { css, open_tab, wait }
import ./helpers { floor, is_near, ribbon_count, spot_of }

with test_tabs

test "the furniture is drawn where the rules have it" {
  tab = open_tab("/")
  expect tab.count(css(".washers .drum")) == 7 and tab.count(css(".dryers .drum")) == 4
  expect tab.count(css(".bench[transform='translate(2000 3500)'] .slat[width='1500']")) == 3
}

test "the page opens on a dance, which a hover leaves alone and a press takes over" {
  tab = open_tab("/")
  expect ribbon_count(tab) == 1 and tab.count(css(".swatch")) >= 4
  tab.point_at(floor(), 1000.0, 5000.0)
  wait(1s)
  expect spot_of(tab, "leader").x > 5000.0
  tab.pointer_down()
  expect tab.count(css(".swatch")) == 0
  wait(1s)
  expect is_near(spot_of(tab, "leader"), 1000.0, 5000.0) and ribbon_count(tab) == 1
}

test "someone who wants less motion gets the opening dance already finished" {
  tab = open_tab("/")
  tab.set_reduced_motion(true)
  tab.reload()
  ended_at = spot_of(tab, "leader")
  wait(1s)
  expect tab.count(css(".swatch")) > 10 and spot_of(tab, "leader") == ended_at
}

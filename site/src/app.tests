import test_tabs { css, open_tab }

with test_tabs

test "the furniture is drawn where the rules have it" {
  tab = open_tab("/")
  expect tab.count(css(".washers .drum")) == 7 and tab.count(css(".dryers .drum")) == 4
  expect tab.count(css(".bench[transform='translate(2000 3500)'] .slat[width='1500']")) == 3
}

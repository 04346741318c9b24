import test_tabs { css, open_tab, wait }

test "choosing inks recolors what's already drawn" with test_tabs {
  tab = open_tab("/")
  wait(100ms)

  // The showpiece opens with a twirl.
  twirl = ".ribbon > :first-child"
  expect tab.attribute(css("{twirl} .laces"), "stroke") == "#e8438b"
  tab.click("Darks")
  expect tab.is_checked("Darks") and not tab.is_checked("Brights")
  expect tab.attribute(css("{twirl} .laces"), "stroke") == "#ff5fb0"
  expect tab.attribute(css("{twirl} .leader-trail"), "stroke") == "#8fd8ff"
  expect tab.attribute(css("{twirl} .partner-trail"), "stroke") == "#ffa9c9"
  expect tab.texts(css("li[style*='#ff5fb0'] strong")) == ["Twirl"]
}

import test_tabs { BrowserTab, css, open_tab, wait }
import ./helpers {
  carry_by_keys, draw_by_keys, floor, handle, move_by_keys, open_empty_floor, open_page, place_of,
  ribbon_count, room_of, says, spot_of,
}
import ./rooms { place }

with test_tabs

test "Arrange ends the opening dance, finishes every line, and takes the pens away until Done" {
  tab = open_page()
  tab.click("Arrange")
  expect ribbon_count(tab) == 0 and tab.is_visible("Show me")
  tab.click("Done")
  for _ in 0..5 { tab.press_in(floor(), "space") }

  tab.click("Arrange")
  expect ribbon_count(tab) == 3 and tab.count(css(".couple")) == 0 and tab.count(floor()) == 0
  wait(1s)
  tab.click("Done")
  wait(1s)
  expect ribbon_count(tab) == 3 and tab.count(css(".couple.lifted")) == 1
}

test "the keys move and turn a bench, each is one step, and a refusal leaves Redo alone" {
  tab = open_tab("/")
  tab.press_in("Arrange", "enter")
  for _ in 0..3 { tab.press("tab") }

  expect tab.is_focused(handle(:middle_bench))
  move_by_keys(tab, :middle_bench, 0, 10)
  expect place_of(tab, :middle_bench) == place(2000, 4500)
  tab.press("r")
  expect place_of(tab, :middle_bench) == place(2510, 3990, is_turned: true)
  expect tab.count(css(".handle[x='2510'][y='3990'][width='480'][height='1500']")) == 1
  tab.press("ctrl+z")
  expect place_of(tab, :middle_bench) == place(2000, 4500)
  tab.press("ctrl+z")
  expect room_of(tab) == room.usual and tab.is_disabled("Undo")

  move_by_keys(tab, :plant, 64, -24)
  expect says(tab, "Nothing moved: that would overlap another piece.")
    and room_of(tab) == room.usual
  tab.press("ctrl+shift+z")
  expect place_of(tab, :middle_bench) == place(2000, 4500) and says(tab, "Drag the furniture")
}

test "Enter carries and Backspace puts away, and a bench comes back out unturned" {
  tab = open_empty_floor()
  tab.press_in("Arrange", "enter")
  while not tab.is_focused(handle(:middle_bench)) { tab.press("tab") }

  (moved, turned) = (place(2000, 3400), place(2510, 2890, is_turned: true))
  steps: List<(Str, Place?)> = [
    ("enter up enter", moved),
    ("r", turned),
    ("backspace", none),
    ("enter enter", place(2000, 3500)),
    ("ctrl+z", none),
    ("ctrl+z", turned),
    ("ctrl+z", moved),
    ("ctrl+z", place(2000, 3500)),
  ]
  for (keys, expected) in steps {
    for key in keys.words() { tab.press(key) }

    expect room_of(tab) == room.usual.moving(:middle_bench, expected)
  }

  expect tab.is_disabled("Undo")
}

test "a carried piece stays on the floor, and shows whether it may stand" {
  tab = open_page()
  tab.click("Arrange")
  carry_by_keys(tab, :plant, -3, -44)
  expect tab.attribute(css("#carried .plant"), "transform") == "translate(0 1320)"
  expect says(tab, "The plant may stand here.") and tab.count(css(".tick")) == 1
  for _ in 0..9 { tab.press("up") }

  expect tab.attribute(css("#carried .plant"), "transform") == "translate(0 900)"
  expect says(tab, "Not here: that would overlap") and tab.count(css(".refused .cross")) == 1
}

test "a piece that's put back, or set down where it was, is no change" {
  tab = open_page()
  tab.click("Arrange")
  move_by_keys(tab, :plant, 1, 0)
  tab.click("Undo")
  carry_by_keys(tab, :middle_bench, 1, 0)
  for key in each("escape", "tab", "r escape", "left space", "r left r space").words() {
    tab.press(key)
  }

  expect tab.count(css("#carried")) == 0 and room_of(tab) == room.usual
  expect tab.is_disabled("Undo") and tab.is_enabled("Redo")
}

test "a bench by the wall can only be turned while it's carried, and nothing else turns" {
  tab = open_page()
  tab.click("Arrange")
  tab.press_in(handle(:island), "r")
  tab.press_in(handle(:other_bench), "r")
  expect says(tab, "partly off the floor") and room_of(tab) == room.usual
  for key in ["space", "r", "space"] { tab.press(key) }

  expect place_of(tab, :other_bench) == place(8029, 4900, is_turned: true)
}

test "Undo takes a piece out of my hands" {
  tab = open_page()
  tab.click("Arrange")
  move_by_keys(tab, :plant, 1, 0)
  carry_by_keys(tab, :plant, 1, 0)
  tab.press("ctrl+z")
  expect tab.count(css("#carried")) == 0 and room_of(tab) == room.usual
}

test "changes of the room are undone in order with lines and moppings" {
  tab = open_page()
  tab.click("Arrange")
  move_by_keys(tab, :plant, 0, -1)
  tab.click("Done")
  draw_by_keys(tab, "right")
  tab.click("Mop")
  for lines in [0, 1, 0] {
    expect ribbon_count(tab) == lines and place_of(tab, :plant) == place(0, 5620)
    tab.click("Undo")
  }

  expect room_of(tab) == room.usual and tab.is_disabled("Undo")
}

test "My turn brings my room back, with the pens beside what they were dancing over" {
  tab = open_page()
  tab.click("Arrange")
  move_by_keys(tab, :island, -53, -12)
  tab.click("Show me")
  wait(1s)
  if each(false, true) { tab.click("My turn") } else { tab.press_in(floor(), "up") }
  expect place_of(tab, :island) == place(700, 2000)
  expect spot_of(tab, "leader") == Vector { x: 588.0, y: 2400.0 }
  expect spot_of(tab, "partner") == Vector { x: 588.0, y: 2880.0 }
}

import test_tabs { BrowserTab, css, open_tab, wait }
import ./helpers {
  handle, hold_still, move_by_keys, open_page, place_of, room_of, says, times_danced,
}
import ./room
import ./rooms { place }

with test_tabs

fn stored(tab: BrowserTab) -> List<Text> { tab.texts(css(".stored")) }

test "the keys put each piece away and carry it out again" {
  piece = Piece.all[each(0..5)]
  tab = open_tab("/")
  tab.click("Arrange")
  tab.press_in(handle(piece), "delete")
  expect stored(tab) == [piece.title] and room_of(tab) == room.usual.moving(piece, none)
  expect tab.is_focused(handle(piece)) and tab.is_visible("1 of 5 put away")
  for key in ["space", "escape"] { tab.press(key) }

  expect stored(tab) == [piece.title]
  for key in ["space", "up", "space"] { tab.press(key) }

  expect stored(tab) == [] and place_of(tab, piece) == place(piece.usual_x, piece.usual_y - 100)
  expect tab.is_focused(handle(piece))
}

test "the buttons act on the piece that was touched last, and Usual room is one step" {
  tab = open_tab("/")
  for button in ["Arrange", "Usual room"] { tab.click(button) }

  expect tab.is_disabled("Undo")
  tab.click("Turn")
  move_by_keys(tab, :island, 0, 0)
  expect tab.is_disabled("Turn")
  tab.click("Put away")
  arranged =
    room.usual.moving(:island, none).moving(:middle_bench, place(2510, 2990, is_turned: true))
  expect room_of(tab) == arranged and tab.is_disabled("Put away")
  tab.click("Usual room")
  expect room_of(tab) == room.usual and stored(tab) == []
  tab.click("Undo")
  expect room_of(tab) == arranged
}

test "putting the bench away makes room for a twirl, whose trail then keeps it away" {
  set_time_limit(120s)
  tab = open_page()
  hold_still(tab, 2750.0, 3200.0, 4s)
  expect times_danced(tab, "Twirl") == 0 and times_danced(tab, "Sway") == 4
  for button in ["Mop", "Arrange", "Put away", "Done"] { tab.click(button) }

  hold_still(tab, 2750.0, 3200.0, 4s)
  expect times_danced(tab, "Twirl") == 2 and times_danced(tab, "Sway") == 0
  tab.click("Save")
  expect tab.downloads()[0].text().split_text("<rect x=").list().size - 1 == 6

  tab.click("Arrange")
  move_by_keys(tab, :plant, 1, 0)
  tab.click("Usual room")
  expect says(tab, "Nothing moved: that would cover your partner's trail.")
  expect stored(tab) == ["Middle bench"] and place_of(tab, :plant) == place(100, 5720)
}

test "the floor, the storeroom and Done are in the window together, on a phone or a laptop" {
  set_time_limit(120s)
  tab = open_tab("/")
  for button in ["Arrange", "Put away"] { tab.click(button) }

  for (width, height) in [
    (360, 740), (390, 700), (844, 390), (820, 1180), (1366, 620), (1920, 1080),
  ] {
    tab.resize(width, height)
    expect not tab.overflows_horizontally(css("html, #storeroom, #storeroom button"))
    for box in tab.bounding_boxes(css("#handles, #storeroom, .done")) {
      expect box.y >= 0.0 and box.y + box.height <= F64(height)
    }
  }
}

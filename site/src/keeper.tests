// Reopening a picture, on a device that works. The other keeper_ files have the harder cases.
import crc
import test_tabs { css, wait }
import ./dance { Dance }
import ./helpers {
  draw_by_keys, floor, is_showing, lines_of, open_page, reload_asks, ribbon_count, room_of, says,
}
import ./lockers { dot, file_of, notices, trails_of_dot }
import ./poster
import ./ribbon { Ribbon }
import ./room
import ./rooms { picture_of, place, usual_ways }
import ./vector { Vector }

with test_tabs

test "the picture comes back in its inks, with its counts, and its lines can be undone" {
  tab = open_page()
  for arrow in ["left", "up", "right"] { draw_by_keys(tab, arrow) }

  for button in ["Darks", "Undo", "Save"] { tab.click(button) }

  (lines, times) = (lines_of(tab), tab.texts(css(".times")))
  wait(1s)
  expect not reload_asks(tab) and not is_showing(tab)
  expect lines.size == 2 and lines_of(tab) == lines and tab.texts(css(".times")) == times
  expect tab.is_checked("Darks") and tab.is_disabled("Redo")
  tab.click("Save")
  expect tab.downloads() is [before, after] and before == after

  tab.click("Undo")
  expect lines_of(tab) == lines[..1]
  wait(1s)
  expect not reload_asks(tab) and lines_of(tab) == lines[..1]
}

test "the opening dance isn't kept, but a mopping is, and can't then be undone" {
  tab = open_page()
  draw_by_keys(tab, "left")
  lines = lines_of(tab)
  tab.click("Show me")
  wait(each(2s, 16s))
  expect not reload_asks(tab) and not is_showing(tab) and lines_of(tab) == lines

  tab.click("Mop")
  wait(1s)
  expect not reload_asks(tab) and is_showing(tab)
  tab.click("My turn")
  expect ribbon_count(tab) == 0 and tab.is_disabled("Undo")
}

test "a redone line is kept, and the browser asks about one that's still being drawn" {
  tab = open_page()
  draw_by_keys(tab, "left")
  lines = lines_of(tab)
  tab.click("Undo")
  tab.click("Redo")
  tab.press_in(floor(), "space")
  wait(1s)
  expect reload_asks(tab) and lines_of(tab) == lines
}

test "lines that the pens hadn't reached are kept within a second, even if the tab is hidden" {
  tab = open_page()
  tab.focus(floor())
  for _ in 0..8 { tab.press("space") }

  if each(false, true) { tab.hide() }
  wait(1s)
  expect ribbon_count(open_page()) == 4
}

test "inks are kept before there's any line" {
  tab = open_page()
  tab.click("Denim")
  wait(1s)
  expect not reload_asks(tab) and is_showing(tab) and tab.is_checked("Denim")
}

test "Undo takes back the newest 200 kept lines" {
  set_time_limit(120s)
  tab = open_page()
  tab.store_file(picture_key, file_of(List.filled_by(202, dot)))
  tab.reload()
  for _ in 0..200 { tab.press("ctrl+z") }

  expect lines_of(tab) == [trails_of_dot(0), trails_of_dot(1)]
  expect tab.is_disabled("Undo")
}

// This file and its poster's checksum come from the version in which the furniture couldn't move.
const early_picture: [u8] = embed "golden/before-arranging.picture"

test "a picture from before rooms were arranged opens in the usual room, and saves as it did" {
  tab = open_page()
  tab.store_file(picture_key, early_picture)
  tab.reload()
  expect ribbon_count(tab) == 3 and tab.count(css(".stage .furniture")) == 7
  tab.click("Save")
  expect crc.crc32(0, tab.downloads()[0].body) == 4214747175
  wait(1s)
  expect tab.stored_file(picture_key)?.body == early_picture.list()
}

// An earlier version kept these, and gave this checksum. The inks were chosen after the last line,
// so they have a file of their own.
const arranged_picture: [u8] = embed "golden/arranged.picture"
const arranged_inks: [u8] = embed "golden/arranged.inks"

test "a picture that an earlier version kept has its room and inks, and saves as it did" {
  tab = open_page()
  tab.store_file(picture_key, arranged_picture)
  tab.store_file(inks_key, arranged_inks)
  tab.reload()
  arranged =
    room.usual.moving(:plant, none).moving(:middle_bench, place(2510, 2990, is_turned: true))
  expect ribbon_count(tab) == 2 and room_of(tab) == arranged
  expect tab.is_checked("Darks") and notices(tab) == []
  tab.click("Save")
  expect crc.crc32(0, tab.downloads()[0].body) == 3973849110
}

fn five_second_line(number: Int) -> Frozen<Ribbon> {
  middle = Vector { x: 4000.0 + F64(number), y: 2300.0 }
  var couple = Dance(usual_ways, middle.point()), drawn = Ribbon()
  for tick in 0..300 {
    couple.tick((middle + Vector.polar(600.0, F64(tick) / 12.0)).point(), true)
    drawn.record(couple)
  }

  drawn.let_dry()
  Frozen.of(drawn)
}

test "half an hour of drawing comes back exactly, and can be added to" {
  set_time_limit(240s)
  picture = List.filled_by(360, five_second_line)
  tab = open_page()
  tab.store_file(picture_key, file_of(picture))
  tab.reload()
  draw_by_keys(tab, "right")
  expect not reload_asks(tab) and ribbon_count(tab) == 361
  tab.click("Undo")
  tab.click("Save")
  saved = tab.downloads()[0].text()
  is_exact = saved == poster.draw(picture_of(picture), :denim)
  expect saved.size > 9_000_000 and is_exact
}

test "half an hour of drawing is searched for a reflection, right back to its first line" {
  set_time_limit(240s)
  picture = [Frozen.of(dot(1).reflection())] + List.filled_by(360, five_second_line)
  tab = open_page()
  tab.store_file(picture_key, file_of(picture + [dot(2), dot(1)]))
  tab.reload()
  tab.click("Reflect")
  expect ribbon_count(tab) == 363 and says(tab, "already there")
  for button in ["Undo", "Reflect"] { tab.click(button) }

  expect ribbon_count(tab) == 363 and not says(tab, "already there")
}

// A kept picture that only opens after the person has begun to draw or arrange.
import test_tabs { css, wait }
import ./dance { Dance }
import ./geometry { Point }
import ./helpers {
  draw_by_keys, end_line, floor, hold_still, lines_of, mirror_image, open_page, reload_asks,
  ribbon_count, room_of, start_line,
}
import ./locker { Locker }
import ./lockers { FakeLocker, dot, file_of, notices, picture_key, trails_of_dot }
import ./ribbon { Ribbon }
import ./room
import ./rooms { place }
import ./wayfinding

with test_tabs

test "all that's done before the kept picture opens goes on top of it"
    with Locker = FakeLocker { is_stuck: true } {
  kept = file_of([dot(1), dot(2)])
  Locker.files[picture_key] = kept
  tab = open_page()
  expect tab.has_text(css("#notice"), "couldn't be read, so your picture isn't being kept")
  tab.click("Darks")
  for arrow in ["left", "up"] { draw_by_keys(tab, arrow) }

  all = [1, 2].map(trails_of_dot) + lines_of(tab)
  expect all.size == 4 and Locker.files[picture_key] == kept

  Locker.is_stuck = false
  tab.click("Undo")
  expect lines_of(tab) == all[..3] and notices(tab) == []
  other = open_page()
  expect lines_of(other) == all[..3] and other.is_checked("Darks")
  tab.click("Redo")
  for size in reverse 1..=4 {
    expect lines_of(tab) == all[..size]
    tab.click("Undo")
  }

  expect ribbon_count(tab) == 0 and tab.is_disabled("Undo")
}

test "the kept room wins, except for a piece on a trail that was drawn before it opened"
    with Locker = FakeLocker { is_stuck: true } {
  set_time_limit(120s)
  kept = room.usual.moving(:island, place(4120, 1980)).moving(:plant, place(8000, 3000))
  var couple = Dance(wayfinding.through(kept), Point { x: 1000, y: 5200 }), line = Ribbon()
  for x in 1000..=4000 by 50 {
    couple.tick(Point { x, y: 5200 }, true)
    line.record(couple)
  }

  line.let_dry()
  Locker.files[picture_key] = file_of([Frozen.of(line)], plan: kept)
  tab = open_page()
  hold_still(tab, 4800.0, 2400.0, 4s)
  expect room_of(tab) == room.usual
  Locker.is_stuck = false
  start_line(tab, 1500.0, 2300.0)
  end_line(tab)
  (lines, merged) = (lines_of(tab), kept.moving(:island, none))
  expect lines.size == 3 and room_of(tab) == merged
  wait(1s)
  expect not reload_asks(tab) and lines_of(tab) == lines and room_of(tab) == merged
}

test "a line from before the kept room opened never comes back under its furniture"
    with Locker = FakeLocker { is_stuck: true } {
  set_time_limit(120s)
  kept = room.usual.moving(:island, place(4120, 1980))
  Locker.files[picture_key] = file_of([dot(1)], plan: kept)
  tab = open_page()
  start_line(tab, 4800.0, 2200.0)
  end_line(tab)
  Locker.is_stuck = false
  (away, back) = each(("Undo", "Redo"), ("Mop", "Undo"))
  tab.click(away)
  expect ribbon_count(tab) == 1 and room_of(tab) == kept
  tab.click(back)
  expect ribbon_count(tab) == 2 and room_of(tab) == kept.moving(:island, none)
}

test "a reflection from before the kept room opened has its furniture put away too"
    with Locker = FakeLocker { is_stuck: true } {
  set_time_limit(120s)
  kept = room.usual.moving(:island, place(7000, 1980))
  Locker.files[picture_key] = file_of([dot(1)], plan: kept)
  tab = open_page()
  start_line(tab, 1900.0, 2200.0)
  end_line(tab)
  line = lines_of(tab)[0]
  Locker.is_stuck = false
  tab.click("Reflect")
  expect lines_of(tab) == [trails_of_dot(1), line, mirror_image(line)]
  expect room_of(tab) == kept.moving(:island, none)
}

test "a kept picture with another room waits for the line that's in hand"
    with Locker = FakeLocker { is_stuck: true } {
  kept = room.usual.moving(:plant, none)
  Locker.files[picture_key] = file_of([dot(1)], plan: kept)
  tab = open_page()
  Locker.is_stuck = false
  for _ in 0..3 { tab.press_in(floor(), "space") }

  wait(1s)
  expect ribbon_count(tab) == 2 and tab.count(css(".lifted")) == 0 and room_of(tab) == room.usual
  tab.press("space")
  wait(1s)
  expect ribbon_count(tab) == 3 and room_of(tab) == kept and ribbon_count(open_page()) == 3
}

test "a room that's arranged before the opening gives way to a kept one, if there is one"
    with Locker = FakeLocker { is_stuck: true } {
  (is_any_kept, kept) = (each(false, true), room.usual.moving(:plant, none))
  if is_any_kept { Locker.files[picture_key] = file_of([], plan: kept) }
  tab = open_page()
  for button in ["Arrange", "Turn"] { tab.click(button) }

  Locker.is_stuck = false
  tab.click("Put away")
  expect room_of(tab) == if is_any_kept { kept } else { room.usual.moving(:middle_bench, none) }
  expect tab.is_disabled("Undo") == is_any_kept and room_of(open_page()) == room_of(tab)
}

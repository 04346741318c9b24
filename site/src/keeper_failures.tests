// Keeping a picture on a device that's full, or that can't read what it has.
import test_tabs { css, wait }
import ./helpers {
  draw_by_keys, end_line, floor, is_near, is_showing, lines_of, open_page, reload_asks,
  ribbon_count, start_line, trail_of,
}
import ./locker { Locker }
import ./lockers {
  FakeLocker, Mishap, dot, file_of, lines_in, not_kept, notices, picture_key, trails_of_dot,
  unreadable,
}

with test_tabs

test "a full device is owned up to, and the next line keeps everything once there's room" {
  tab = open_page()
  draw_by_keys(tab, "left")
  expect notices(tab) == []
  tab.set_storage_full(true)
  draw_by_keys(tab, "up")
  expect ribbon_count(tab) == 2 and notices(tab) == [not_kept]
  if each("leave", "go on") == "leave" {
    expect reload_asks(tab) and ribbon_count(tab) == 1
    return
  }

  tab.set_storage_full(false)
  draw_by_keys(tab, "right")
  lines = lines_of(tab)
  expect notices(tab) == [] and lines.size == 3
  expect not reload_asks(tab) and lines_of(tab) == lines
}

test "nonsense gives a notice and a first visit, and is left alone until a line is drawn" {
  tab = open_page()
  nonsense: List<u8> = each(concat(["nonsense"]), [], file_of([dot(1), dot(2)])[..90].list())
  tab.store_file(picture_key, nonsense)
  tab.reload()
  wait(1s)
  expect notices(tab) == [unreadable]
  expect is_showing(tab) and tab.is_checked("Brights")
  expect tab.stored_file(picture_key)?.body == nonsense

  draw_by_keys(tab, "left")
  lines = lines_of(tab)
  expect notices(tab) == [] and lines.size == 1
  expect not reload_asks(tab) and lines_of(tab) == lines and notices(tab) == []
}

test "a picture that read as damaged is tried again, and only replaced if it still does"
    with Locker = FakeLocker {} {
  set_time_limit(120s)
  (file, is_whole) = (file_of([1, 2, 3].map(dot)), each(true, false))
  Locker.files[picture_key] = if is_whole { file } else { file[..file.size - 9].list() }
  Locker.mishaps = if is_whole { [:damaged] } else { [] }
  tab = open_page()
  wait(1s)
  warning = notices(tab)
  tab.click("My turn")
  start_line(tab, 4200.0, 5100.0)
  end_line(tab)
  wait(1s)
  lines = lines_of(tab)
  expect lines[..lines.size - 1] == if is_whole { [1, 2, 3].map(trails_of_dot) } else { [] }
  expect trail_of(tab, lines.size).all(spot => is_near(spot, 4200.0, 5100.0))
  expect warning == [unreadable] and notices(tab) == []
  expect not reload_asks(tab) and lines_of(tab) == lines and notices(tab) == []
}

test "inks are kept beside a damaged picture, and leave its notice up" {
  tab = open_page()
  tab.store_file(picture_key, "nonsense")
  tab.reload()
  tab.click("Darks")
  wait(1s)
  expect notices(tab) == [unreadable]
  tab.reload()
  expect notices(tab) == [unreadable] and tab.is_checked("Darks")
}

test "a picture that a full device wouldn't replace is tried again too"
    with Locker = FakeLocker {} {
  Locker.files[picture_key] = file_of([dot(1)])
  Locker.mishaps = [:damaged, :damaged]
  Locker.is_full = true
  tab = open_page()
  draw_by_keys(tab, "left")
  expect notices(tab) == [not_kept, unreadable]
  Locker.is_full = false
  draw_by_keys(tab, "up")
  expect notices(tab) == [] and ribbon_count(tab) == 3
  expect lines_in(Locker.files[picture_key]) == lines_of(tab)
}

test "however its opening fails, a picture is only replaced after a warning and another try"
    with Locker = FakeLocker {} {
  Locker.files[picture_key] = file_of([dot(1), dot(2)])
  mishaps = List.filled_by(each(1..=3), _ => each(Mishap.damaged, :failed))
  Locker.mishaps = mishaps.reversed()
  tab = open_page()
  has_chosen_inks = each(false, true)
  if has_chosen_inks { tab.click("Darks") }
  wait(1s)

  // The opening has the first mishap, and each dot has the next.
  for tries in 1..=mishaps.size {
    is_warned = tab.has_text(css("#notice"), "The picture that was kept couldn't be read.")
    expect is_warned == (mishaps[tries - 1] == :damaged)
    Locker.mishaps = mishaps[tries..].reversed()
    tab.press_in(floor(), "space")
    tab.press("space")
    wait(1s)
    in_file = lines_in(Locker.files[picture_key])
    if is_warned and mishaps.get(tries) == :damaged {
      expect in_file == lines_of(tab) and in_file.size == tries and notices(tab) == []
      return
    }

    expect in_file.starts_with([1, 2].map(trails_of_dot))
  }

  expect ribbon_count(tab) == 2 + mishaps.size and notices(tab) == []
  expect lines_in(Locker.files[picture_key]) == lines_of(tab)
  expect tab.is_checked(if has_chosen_inks { "Darks" } else { "Denim" })
}

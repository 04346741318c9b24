// Two tabs that keep their pictures on one device.
import random
import test_tabs { wait }
import ./helpers {
  draw_by_keys, handle, is_showing, lines_of, open_page, reload_asks, ribbon_count, room_of,
}
import ./locker { Locker }
import ./lockers {
  FakeLocker, Mishap, dot, file_of, lines_in, newer, not_kept, notices, picture_key,
}
import ./room { Piece }

with test_tabs

test "each tab shows its own picture, and the one whose lines changed last is kept" {
  draw_by_keys(open_page(), "left")
  (first, second) = (open_page(), open_page())
  for arrow in ["right", "down"] { draw_by_keys(first, arrow) }

  is_hidden = each(false, true)
  if is_hidden { first.hide() }
  draw_by_keys(second, "up")
  expect ribbon_count(first) == 3 and ribbon_count(second) == 2
  (lines, file) = (lines_of(second), second.stored_file(picture_key))
  third = open_page()
  expect lines_of(third) == lines and lines != lines_of(first)[..2]
  third.close()
  expect reload_asks(first) and not reload_asks(second)
  wait(1s)
  expect second.stored_file(picture_key) == file
}

test "the tab that arranged last is kept, and one with no lines never makes the browser ask" {
  (first, second) = (open_page(), open_page())
  has_line = each(false, true)
  if has_line { draw_by_keys(first, "right") }
  for (tab, piece) in [(first, Piece.plant), (second, Piece.island)] {
    tab.click("Arrange")
    tab.press_in(handle(piece), "delete")
    wait(1s)
  }

  expect reload_asks(first) == has_line
  expect ribbon_count(first) == 0 and room_of(first) == room.usual.moving(:island, none)
}

test "an old tab says that a newer picture is kept, until it's reloaded or replaces that" {
  first = open_page()
  draw_by_keys(first, "left")
  (line, is_hidden) = (lines_of(first), each(false, true))
  if is_hidden { first.hide() }
  second = open_page()
  for arrow in ["up", "right", "down", "left", "up"] { draw_by_keys(second, arrow) }

  second.close()
  if is_hidden { first.show() }
  wait(1s)
  expect notices(first) == [newer] and lines_of(first) == line
  if each("reload", "dot") == "reload" {
    expect reload_asks(first) and ribbon_count(first) == 6 and notices(first) == []
    return
  }

  for _ in 0..2 { first.press("space") }

  wait(1s)
  expect notices(first) == [] and not reload_asks(first) and ribbon_count(first) == 2
}

test "another room is a newer picture, but other inks aren't, and nor is a look" {
  first = open_page()
  draw_by_keys(first, "left")
  second = open_page()
  wait(1s)
  second.click("Darks")
  wait(1s)
  expect notices(first) == []
  second.click("Arrange")
  second.press_in(handle(:plant), "delete")
  wait(1s)
  expect notices(first) == [newer] and notices(second) == []
  second.click("Undo")
  wait(1s)
  expect notices(first) == [] and notices(second) == []
}

test "trouble with storage comes first, but doesn't hide a picture that's newer than it" {
  (first, second) = (open_page(), open_page())
  draw_by_keys(second, "up")
  first.set_storage_full(true)
  draw_by_keys(first, "left")
  expect notices(first) == [not_kept]
  first.set_storage_full(false)
  draw_by_keys(second, "left")
  expect notices(first) == [not_kept, newer]
}

test "a tab that can't check what's kept says so, and inks don't replace it"
    with Locker = FakeLocker {} {
  (first, second) = (open_page(), open_page())
  draw_by_keys(first, "left")
  first.hide()
  draw_by_keys(second, "up")
  Locker.mishaps = List.filled(2, each(Mishap.damaged, :failed))
  first.show()
  wait(1s)
  first.click("Darks")
  expect notices(first) is [notice] and notice.contains("couldn't be checked, and may be newer")
  expect lines_in(Locker.files[picture_key]) == lines_of(second)
  draw_by_keys(first, "up")
  expect notices(first) == [] and lines_in(Locker.files[picture_key]) == lines_of(first)
}

test "choosing inks in a tab whose picture was replaced leaves the kept one as it is" {
  (first, second) = (open_page(), open_page())
  draw_by_keys(first, "left")
  draw_by_keys(second, "up")
  second.click("Denim")
  first.click("Darks")
  wait(1s)
  third = open_page()
  expect lines_of(third) == lines_of(second) and third.is_checked("Denim")
  draw_by_keys(first, "up")
  third.reload()
  expect lines_of(third) == lines_of(first) and third.is_checked("Darks")
}

test "choosing inks keeps lines that were refused, unless another tab has drawn since" {
  (first, second) = (open_page(), open_page())
  first.set_storage_full(true)
  draw_by_keys(first, "left")
  first.set_storage_full(false)
  has_second_drawn = each(false, true)
  if has_second_drawn { draw_by_keys(second, "up") }
  first.click("Darks")
  third = open_page()
  expect lines_of(third) == lines_of(if has_second_drawn { second } else { first })
  expect third.is_checked(if has_second_drawn { "Brights" } else { "Darks" })
}

test "when two tabs finish a line at the same moment, one whole picture is kept, and the other asks" {
  tabs = [open_page(), open_page()]
  draw_by_keys(tabs[0], "left")
  draw_by_keys(tabs[1], "up")
  for _ in 0..2 {
    for tab in tabs { tab.press("space") }

    wait(1s)
  }

  kept = lines_of(open_page())
  are_kept = tabs.map(tab => lines_of(tab) == kept)
  expect kept.size == 2 and are_kept.count(it => it) == 1
  for i, tab in tabs { expect reload_asks(tab) == not are_kept[i] }
}

data Sight { lines: List<Text> = [], inks: Text = "Brights" }

test "whatever two tabs do, a reload gives what a plain model does" {
  set_time_limit(240s)
  tabs = [open_page(), open_page()]
  var dice = random.new(u32(each(0..20))), kept = Sight {}, shown = [Sight {}, Sight {}]
  for tab in tabs { tab.click("My turn") }

  for _ in 0..16 {
    which = dice.below(2)
    tab = tabs[which]
    step =
      ["draw", "draw", "reload", "reload", "Undo", "Redo", "Mop", "Darks", "Denim"][dice.below(9)]
    match step {
      "reload" => {
        has_something_to_lose = shown[which].lines != [] and shown[which].lines != kept.lines
        expect reload_asks(tab) == has_something_to_lose
        expect is_showing(tab) == kept.lines.is_empty()
        if is_showing(tab) { tab.click("My turn") }
        expect lines_of(tab) == kept.lines and tab.is_checked(kept.inks)
        shown[which] = kept
      }
      "Darks" | "Denim" => if shown[which].inks != step {
        tab.click(step)
        shown[which].inks = step
        if shown[which].lines == kept.lines { kept.inks = step }
      }
      "draw" => draw_by_keys(tab, ["left", "right", "up", "down"][dice.below(4)])
      else => if tab.is_enabled(step) { tab.click(step) }
    }

    if lines_of(tab) != shown[which].lines {
      expect step is "draw" | "Undo" | "Redo" | "Mop"
      shown[which].lines = lines_of(tab)
      kept = shown[which]
    }

    expect lines_of(tabs[1 - which]) == shown[1 - which].lines
    for i, other in tabs {
      expect notices(other) == if shown[i].lines == kept.lines { [] } else { [newer] }
    }
  }
}

fn random_mishaps(edit dice: random.Rng) -> List<Mishap> {
  List.filled_by([0, 0, 1, 2, 3][dice.below(5)], _ => Mishap.all[dice.below(2)])
}

test "however reads fail, a tab only replaces a picture that it has shown or warned of"
    with Locker = FakeLocker {} {
  set_time_limit(240s)
  Locker.files[picture_key] = file_of([dot(1)])
  tabs = [open_page(), open_page()]
  var dice = random.new(u32(each(0..12)))
  for _ in 0..14 {
    tab = tabs[dice.below(2)]
    for other in tabs { other.hide() }

    Locker.mishaps = random_mishaps(edit dice)
    tab.show()
    wait(1s)
    if is_showing(tab) { tab.click("My turn") }
    kept = lines_in(Locker.files[picture_key])
    (is_shown, is_warned) =
      (lines_of(tab) == kept, notices(tab).any(it => it.contains("will replace")))
    step = ["draw", "draw", "Undo", "Darks", "Denim"][dice.below(5)]
    if step == "draw" {
      draw_by_keys(tab, ["left", "right", "up", "down"][dice.below(4)])
    } else if tab.is_enabled(step) {
      tab.click(step)
      wait(1s)
    }

    is_replaced = not lines_in(Locker.files[picture_key]).starts_with(kept)
    if is_replaced { expect (is_shown or is_warned) and step is "draw" | "Undo" }
  }
}

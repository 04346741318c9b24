import crc
import random
import test_tabs { BrowserTab, css, open_tab, wait }
import ./dance { Dance }
import ./geometry { Point }
import ./helpers {
  draw_by_keys, end_line, floor, handle, hold_still, is_near, lines_of, move_by_keys, open_page,
  ribbon_count, room_of, says, spot_of, start_line, trail_of,
}
import ./pictures { hits_furniture, spots_of }
import ./poster
import ./ribbon { Ribbon }
import ./room { Piece, Room }
import ./rooms { picture_of, place, usual_ways }
import ./vector { Vector }
import ./wayfinding

with test_tabs

fn is_showing(tab: BrowserTab) -> Bool { tab.is_visible("My turn") }

fn reload_asks(tab: BrowserTab) -> Bool {
  asked = tab.browser_messages().size
  tab.reload()
  tab.browser_messages()[asked..] == ["Leave site?"]
}

test "the picture comes back in its inks, with its counts, and its lines can be undone" {
  tab = open_page()
  for arrow in ["left", "up", "right"] { draw_by_keys(tab, arrow) }

  for button in ["Darks", "Undo", "Save"] { tab.click(button) }

  (lines, times) = (lines_of(tab), tab.texts(css(".times")))
  wait(1s)
  expect not reload_asks(tab) and not is_showing(tab)
  expect lines.size == 2 and lines_of(tab) == lines and tab.texts(css(".times")) == times
  expect tab.is_checked("Darks") and tab.is_disabled("Redo")
  tab.click("Save")
  expect tab.downloads() is [before, after] and before == after

  tab.click("Undo")
  expect lines_of(tab) == lines[..1]
  wait(1s)
  expect not reload_asks(tab) and lines_of(tab) == lines[..1]
}

test "the opening dance isn't kept, but a mopping is, and can't then be undone" {
  tab = open_page()
  draw_by_keys(tab, "left")
  lines = lines_of(tab)
  tab.click("Show me")
  wait(each(2s, 16s))
  expect not reload_asks(tab) and not is_showing(tab) and lines_of(tab) == lines

  tab.click("Mop")
  wait(1s)
  expect not reload_asks(tab) and is_showing(tab)
  tab.click("My turn")
  expect ribbon_count(tab) == 0 and tab.is_disabled("Undo")
}

test "a redone line is kept, and the browser asks about one that's still being drawn" {
  tab = open_page()
  draw_by_keys(tab, "left")
  lines = lines_of(tab)
  tab.click("Undo")
  tab.click("Redo")
  tab.press_in(floor(), "space")
  wait(1s)
  expect reload_asks(tab) and lines_of(tab) == lines
}

test "lines that the pens hadn't reached are kept within a second, even if the tab is hidden" {
  tab = open_page()
  tab.focus(floor())
  for _ in 0..8 { tab.press("space") }

  if each(false, true) { tab.hide() }
  wait(1s)
  expect ribbon_count(open_page()) == 4
}

test "inks are kept before there's any line" {
  tab = open_page()
  tab.click("Denim")
  wait(1s)
  expect not reload_asks(tab) and is_showing(tab) and tab.is_checked("Denim")
}

fn dot(number: Int) -> Frozen<Ribbon> {
  var drawn = Ribbon()
  drawn.record(Dance(usual_ways, Point { x: 1000 + number, y: 2200 }))
  drawn.let_dry()
  Frozen.of(drawn)
}

fn trails_of_dot(number: Int) -> Text {
  x = 1000 + number
  "M{x},2200 {x},2200M{x},2680 {x},2680"
}

fn file_of(lines: [Frozen<Ribbon>], plan: Room = room.usual) -> List<u8> {
  var packed = Bundle()
  packed.pack(picture_of(lines, plan: plan))
  packed.keepsake("first", :denim).file()
}

test "Undo takes back the newest 200 kept lines" {
  set_time_limit(120s)
  tab = open_page()
  tab.store_file(picture_key, file_of(List.filled_by(202, dot)))
  tab.reload()
  for _ in 0..200 { tab.press("ctrl+z") }

  expect lines_of(tab) == [trails_of_dot(0), trails_of_dot(1)]
  expect tab.is_disabled("Undo")
}

// This file and its poster's checksum come from the version in which the furniture couldn't move.
const early_picture: [u8] = embed "golden/before-arranging.picture"

test "a picture from before rooms were arranged opens in the usual room, and saves as it did" {
  tab = open_page()
  tab.store_file(picture_key, early_picture)
  tab.reload()
  expect ribbon_count(tab) == 3 and tab.count(css(".stage .furniture")) == 7
  tab.click("Save")
  expect crc.crc32(0, tab.downloads()[0].body) == 4214747175
  wait(1s)
  expect tab.stored_file(picture_key)?.body == early_picture.list()
}

fn five_second_line(number: Int) -> Frozen<Ribbon> {
  middle = Vector { x: 4000.0 + F64(number), y: 2300.0 }
  var couple = Dance(usual_ways, middle.point()), drawn = Ribbon()
  for tick in 0..300 {
    couple.tick((middle + Vector.polar(600.0, F64(tick) / 12.0)).point(), true)
    drawn.record(couple)
  }

  drawn.let_dry()
  Frozen.of(drawn)
}

test "half an hour of drawing comes back exactly, and can be added to" {
  set_time_limit(240s)
  picture = List.filled_by(360, five_second_line)
  tab = open_page()
  tab.store_file(picture_key, file_of(picture))
  tab.reload()
  draw_by_keys(tab, "right")
  expect not reload_asks(tab) and ribbon_count(tab) == 361
  tab.click("Undo")
  tab.click("Save")
  saved = tab.downloads()[0].text()
  is_exact = saved == poster.draw(picture_of(picture), :denim)
  expect saved.size > 9_000_000 and is_exact
}

test "half an hour of drawing is searched for a reflection, right back to its first line" {
  set_time_limit(240s)
  picture = [Frozen.of(dot(1).reflection())] + List.filled_by(360, five_second_line)
  tab = open_page()
  tab.store_file(picture_key, file_of(picture + [dot(2), dot(1)]))
  tab.reload()
  tab.click("Reflect")
  expect ribbon_count(tab) == 363 and says(tab, "already there")
  for button in ["Undo", "Reflect"] { tab.click(button) }

  expect ribbon_count(tab) == 363 and not says(tab, "already there")
}

fn notices(tab: BrowserTab) -> List<Text> { tab.texts(css("#notice p")) }

const not_kept = "Your picture isn't being kept on this device. Use Save to download it."

test "a full device is owned up to, and the next line keeps everything once there's room" {
  tab = open_page()
  draw_by_keys(tab, "left")
  expect notices(tab) == []
  tab.set_storage_full(true)
  draw_by_keys(tab, "up")
  expect ribbon_count(tab) == 2 and notices(tab) == [not_kept]
  if each("leave", "go on") == "leave" {
    expect reload_asks(tab) and ribbon_count(tab) == 1
    return
  }

  tab.set_storage_full(false)
  draw_by_keys(tab, "right")
  lines = lines_of(tab)
  expect notices(tab) == [] and lines.size == 3
  expect not reload_asks(tab) and lines_of(tab) == lines
}

const unreadable = "The picture that was kept couldn't be read. Drawing or arranging will replace it if it still can't be read."

test "a picture that read as damaged is tried again, and only replaced if it still does"
    with Locker = FlakyLocker {} {
  set_time_limit(120s)
  (file, is_whole) = (file_of([1, 2, 3].map(dot)), each(true, false))
  Locker.files[picture_key] = if is_whole { file } else { file[..file.size - 9].list() }
  Locker.mishaps = if is_whole { [:damaged] } else { [] }
  tab = open_page()
  wait(1s)
  warning = notices(tab)
  tab.click("My turn")
  start_line(tab, 4200.0, 5100.0)
  end_line(tab)
  wait(1s)
  lines = lines_of(tab)
  expect lines[..lines.size - 1] == if is_whole { [1, 2, 3].map(trails_of_dot) } else { [] }
  expect trail_of(tab, lines.size).all(spot => is_near(spot, 4200.0, 5100.0))
  expect warning == [unreadable] and notices(tab) == []
  expect not reload_asks(tab) and lines_of(tab) == lines and notices(tab) == []
}

test "inks are kept beside a damaged picture, and leave its notice up" {
  tab = open_page()
  tab.store_file(picture_key, "nonsense")
  tab.reload()
  tab.click("Darks")
  wait(1s)
  expect notices(tab) == [unreadable]
  tab.reload()
  expect notices(tab) == [unreadable] and tab.is_checked("Darks")
}

test "a picture that a full device wouldn't replace is tried again too"
    with Locker = FlakyLocker {} {
  Locker.files[picture_key] = file_of([dot(1)])
  Locker.mishaps = [:damaged, :damaged]
  Locker.is_full = true
  tab = open_page()
  draw_by_keys(tab, "left")
  expect notices(tab) == [not_kept, unreadable]
  Locker.is_full = false
  draw_by_keys(tab, "up")
  expect notices(tab) == [] and ribbon_count(tab) == 3
  expect lines_in(Locker.files[picture_key]) == lines_of(tab)
}

test "nonsense gives a notice and a first visit, and is left alone until a line is drawn" {
  tab = open_page()
  nonsense: List<u8> = each(concat(["nonsense"]), [], file_of([dot(1), dot(2)])[..90].list())
  tab.store_file(picture_key, nonsense)
  tab.reload()
  wait(1s)
  expect notices(tab) == [unreadable]
  expect is_showing(tab) and tab.is_checked("Brights")
  expect tab.stored_file(picture_key)?.body == nonsense

  draw_by_keys(tab, "left")
  lines = lines_of(tab)
  expect notices(tab) == [] and lines.size == 1
  expect not reload_asks(tab) and lines_of(tab) == lines and notices(tab) == []
}

type StuckLocker { files: Map<Text, List<u8>> = Map(), is_stuck: Bool = true }

StuckLocker is Locker {
  fn read(self, key: Str) -> Locker.read {
    if @is_stuck { :failed } else { :found(@files.get(key) else return :missing) }
  }

  fn write(edit self, key: Str, contents: [u8]) -> Locker.write {
    @files[key] = contents
    :written
  }
}

test "all that's done before the kept picture opens goes on top of it"
    with Locker = StuckLocker {} {
  kept = file_of([dot(1), dot(2)])
  Locker.files[picture_key] = kept
  tab = open_page()
  expect tab.has_text(css("#notice"), "couldn't be read, so your picture isn't being kept")
  tab.click("Darks")
  for arrow in ["left", "up"] { draw_by_keys(tab, arrow) }

  all = [1, 2].map(trails_of_dot) + lines_of(tab)
  expect all.size == 4 and Locker.files[picture_key] == kept

  Locker.is_stuck = false
  tab.click("Undo")
  expect lines_of(tab) == all[..3] and notices(tab) == []
  other = open_page()
  expect lines_of(other) == all[..3] and other.is_checked("Darks")
  tab.click("Redo")
  for size in reverse 1..=4 {
    expect lines_of(tab) == all[..size]
    tab.click("Undo")
  }

  expect ribbon_count(tab) == 0 and tab.is_disabled("Undo")
}

test "the kept room wins, except for a piece on a trail that was drawn before it opened"
    with Locker = StuckLocker {} {
  set_time_limit(120s)
  kept = room.usual.moving(:island, place(4120, 1980)).moving(:plant, place(8000, 3000))
  var couple = Dance(wayfinding.through(kept), Point { x: 1000, y: 5200 }), line = Ribbon()
  for x in 1000..=4000 by 50 {
    couple.tick(Point { x, y: 5200 }, true)
    line.record(couple)
  }

  line.let_dry()
  Locker.files[picture_key] = file_of([Frozen.of(line)], plan: kept)
  tab = open_page()
  hold_still(tab, 4800.0, 2400.0, 4s)
  expect room_of(tab) == room.usual
  Locker.is_stuck = false
  start_line(tab, 1500.0, 2300.0)
  end_line(tab)
  (lines, merged) = (lines_of(tab), kept.moving(:island, none))
  expect lines.size == 3 and room_of(tab) == merged
  wait(1s)
  expect not reload_asks(tab) and lines_of(tab) == lines and room_of(tab) == merged
}

test "a line from before the kept room opened never comes back under its furniture"
    with Locker = StuckLocker {} {
  set_time_limit(120s)
  kept = room.usual.moving(:island, place(4120, 1980))
  Locker.files[picture_key] = file_of([dot(1)], plan: kept)
  tab = open_page()
  start_line(tab, 4800.0, 2200.0)
  end_line(tab)
  Locker.is_stuck = false
  (away, back) = each(("Undo", "Redo"), ("Mop", "Undo"))
  tab.click(away)
  expect ribbon_count(tab) == 1 and room_of(tab) == kept
  tab.click(back)
  expect ribbon_count(tab) == 2 and room_of(tab) == kept.moving(:island, none)
}

test "a reflection from before the kept room opened has its furniture put away too"
    with Locker = StuckLocker {} {
  set_time_limit(120s)
  kept = room.usual.moving(:island, place(7000, 1980))
  Locker.files[picture_key] = file_of([dot(1)], plan: kept)
  tab = open_page()
  start_line(tab, 1900.0, 2200.0)
  end_line(tab)
  line = lines_of(tab)[0]
  Locker.is_stuck = false
  tab.click("Reflect")
  expect lines_of(tab) == [trails_of_dot(1), line, mirror_image(line)]
  expect room_of(tab) == kept.moving(:island, none)
}

test "a kept picture with another room waits for the line that's in hand"
    with Locker = StuckLocker {} {
  kept = room.usual.moving(:plant, none)
  Locker.files[picture_key] = file_of([dot(1)], plan: kept)
  tab = open_page()
  Locker.is_stuck = false
  for _ in 0..3 { tab.press_in(floor(), "space") }

  wait(1s)
  expect ribbon_count(tab) == 2 and tab.count(css(".lifted")) == 0 and room_of(tab) == room.usual
  tab.press("space")
  wait(1s)
  expect ribbon_count(tab) == 3 and room_of(tab) == kept and ribbon_count(open_page()) == 3
}

test "a room that's arranged before the opening gives way to a kept one, if there is one"
    with Locker = StuckLocker {} {
  (is_any_kept, kept) = (each(false, true), room.usual.moving(:plant, none))
  if is_any_kept { Locker.files[picture_key] = file_of([], plan: kept) }
  tab = open_page()
  for button in ["Arrange", "Turn"] { tab.click(button) }

  Locker.is_stuck = false
  tab.click("Put away")
  expect room_of(tab) == if is_any_kept { kept } else { room.usual.moving(:middle_bench, none) }
  expect tab.is_disabled("Undo") == is_any_kept and room_of(open_page()) == room_of(tab)
}

test "the tab that arranged last is kept, and one with no lines never makes the browser ask" {
  (first, second) = (open_page(), open_page())
  has_line = each(false, true)
  if has_line { draw_by_keys(first, "right") }
  for (tab, piece) in [(first, Piece.plant), (second, Piece.island)] {
    tab.click("Arrange")
    tab.press_in(handle(piece), "delete")
    wait(1s)
  }

  expect reload_asks(first) == has_line
  expect ribbon_count(first) == 0 and room_of(first) == room.usual.moving(:island, none)
}

test "each tab shows its own picture, and the one whose lines changed last is kept" {
  draw_by_keys(open_page(), "left")
  (first, second) = (open_page(), open_page())
  for arrow in ["right", "down"] { draw_by_keys(first, arrow) }

  is_hidden = each(false, true)
  if is_hidden { first.hide() }
  draw_by_keys(second, "up")
  expect ribbon_count(first) == 3 and ribbon_count(second) == 2
  (lines, file) = (lines_of(second), second.stored_file(picture_key))
  third = open_page()
  expect lines_of(third) == lines and lines != lines_of(first)[..2]
  third.close()
  expect reload_asks(first) and not reload_asks(second)
  wait(1s)
  expect second.stored_file(picture_key) == file
}

const newer = "A newer picture is kept from another tab. Drawing or arranging here will replace it, and reloading opens it."

test "an old tab says that a newer picture is kept, until it's reloaded or replaces that" {
  first = open_page()
  draw_by_keys(first, "left")
  (line, is_hidden) = (lines_of(first), each(false, true))
  if is_hidden { first.hide() }
  second = open_page()
  for arrow in ["up", "right", "down", "left", "up"] { draw_by_keys(second, arrow) }

  second.close()
  if is_hidden { first.show() }
  wait(1s)
  expect notices(first) == [newer] and lines_of(first) == line
  if each("reload", "dot") == "reload" {
    expect reload_asks(first) and ribbon_count(first) == 6 and notices(first) == []
    return
  }

  for _ in 0..2 { first.press("space") }

  wait(1s)
  expect notices(first) == [] and not reload_asks(first) and ribbon_count(first) == 2
}

test "another room is a newer picture, but other inks aren't, and nor is a look" {
  first = open_page()
  draw_by_keys(first, "left")
  second = open_page()
  wait(1s)
  second.click("Darks")
  wait(1s)
  expect notices(first) == []
  second.click("Arrange")
  second.press_in(handle(:plant), "delete")
  wait(1s)
  expect notices(first) == [newer] and notices(second) == []
  second.click("Undo")
  wait(1s)
  expect notices(first) == [] and notices(second) == []
}

test "trouble with storage comes first, but doesn't hide a picture that's newer than it" {
  (first, second) = (open_page(), open_page())
  draw_by_keys(second, "up")
  first.set_storage_full(true)
  draw_by_keys(first, "left")
  expect notices(first) == [not_kept]
  first.set_storage_full(false)
  draw_by_keys(second, "left")
  expect notices(first) == [not_kept, newer]
}

test "a tab that can't check what's kept says so, and inks don't replace it"
    with Locker = FlakyLocker {} {
  (first, second) = (open_page(), open_page())
  draw_by_keys(first, "left")
  first.hide()
  draw_by_keys(second, "up")
  Locker.mishaps = List.filled(2, each(Mishap.damaged, :failed))
  first.show()
  wait(1s)
  first.click("Darks")
  expect notices(first) is [notice] and notice.contains("couldn't be checked, and may be newer")
  expect lines_in(Locker.files[picture_key]) == lines_of(second)
  draw_by_keys(first, "up")
  expect notices(first) == [] and lines_in(Locker.files[picture_key]) == lines_of(first)
}

test "choosing inks in a tab whose picture was replaced leaves the kept one as it is" {
  (first, second) = (open_page(), open_page())
  draw_by_keys(first, "left")
  draw_by_keys(second, "up")
  second.click("Denim")
  first.click("Darks")
  wait(1s)
  third = open_page()
  expect lines_of(third) == lines_of(second) and third.is_checked("Denim")
  draw_by_keys(first, "up")
  third.reload()
  expect lines_of(third) == lines_of(first) and third.is_checked("Darks")
}

test "choosing inks keeps lines that were refused, unless another tab has drawn since" {
  (first, second) = (open_page(), open_page())
  first.set_storage_full(true)
  draw_by_keys(first, "left")
  first.set_storage_full(false)
  has_second_drawn = each(false, true)
  if has_second_drawn { draw_by_keys(second, "up") }
  first.click("Darks")
  third = open_page()
  expect lines_of(third) == lines_of(if has_second_drawn { second } else { first })
  expect third.is_checked(if has_second_drawn { "Brights" } else { "Darks" })
}

test "when two tabs finish a line at the same moment, one whole picture is kept, and the other asks" {
  tabs = [open_page(), open_page()]
  draw_by_keys(tabs[0], "left")
  draw_by_keys(tabs[1], "up")
  for _ in 0..2 {
    for tab in tabs { tab.press("space") }

    wait(1s)
  }

  kept = lines_of(open_page())
  are_kept = tabs.map(tab => lines_of(tab) == kept)
  expect kept.size == 2 and are_kept.count(it => it) == 1
  for i, tab in tabs { expect reload_asks(tab) == not are_kept[i] }
}

data Sight { lines: List<Text> = [], inks: Text = "Brights" }

test "whatever two tabs do, a reload gives what a plain model does" {
  set_time_limit(240s)
  tabs = [open_page(), open_page()]
  var dice = random.new(u32(each(0..20))), kept = Sight {}, shown = [Sight {}, Sight {}]
  for tab in tabs { tab.click("My turn") }

  for _ in 0..16 {
    which = dice.below(2)
    tab = tabs[which]
    step =
      ["draw", "draw", "reload", "reload", "Undo", "Redo", "Mop", "Darks", "Denim"][dice.below(9)]
    match step {
      "reload" => {
        has_something_to_lose = shown[which].lines != [] and shown[which].lines != kept.lines
        expect reload_asks(tab) == has_something_to_lose
        expect is_showing(tab) == kept.lines.is_empty()
        if is_showing(tab) { tab.click("My turn") }
        expect lines_of(tab) == kept.lines and tab.is_checked(kept.inks)
        shown[which] = kept
      }
      "Darks" | "Denim" => if shown[which].inks != step {
        tab.click(step)
        shown[which].inks = step
        if shown[which].lines == kept.lines { kept.inks = step }
      }
      "draw" => draw_by_keys(tab, ["left", "right", "up", "down"][dice.below(4)])
      else => if tab.is_enabled(step) { tab.click(step) }
    }

    if lines_of(tab) != shown[which].lines {
      expect step is "draw" | "Undo" | "Redo" | "Mop"
      shown[which].lines = lines_of(tab)
      kept = shown[which]
    }

    expect lines_of(tabs[1 - which]) == shown[1 - which].lines
    for i, other in tabs {
      expect notices(other) == if shown[i].lines == kept.lines { [] } else { [newer] }
    }
  }
}

type Mishap = damaged | failed

// The picture's file is whole, but its next few reads go wrong.
type FlakyLocker {
  files: Map<Text, List<u8>> = Map(),
  mishaps: List<Mishap> = [],
  is_full: Bool = false,
}

FlakyLocker is Locker {
  fn read(edit self, key: Str) -> Locker.read {
    match if key == picture_key { @mishaps.pop() } else { none } {
      some(:damaged) => :damaged
      some(:failed) => :failed
      none => :found(@files.get(key) else return :missing)
    }
  }

  fn write(edit self, key: Str, contents: [u8]) -> Locker.write {
    if @is_full { return :failed }
    @files[key] = contents
    :written
  }
}

fn lines_in(file: [u8]) -> List<Text> {
  kept = Keepsake.read(file) else panic("the file is damaged")
  found = Bundle.unpack(kept) else panic("the picture is damaged")
  found.picture.lines.map(line => line.dry.map(it => it.leader_trail + it.partner_trail).join(""))
}

fn random_mishaps(edit dice: random.Rng) -> List<Mishap> {
  List.filled_by([0, 0, 1, 2, 3][dice.below(5)], _ => Mishap.all[dice.below(2)])
}

test "however reads fail, a tab only replaces a picture that it has shown or warned of"
    with Locker = FlakyLocker {} {
  set_time_limit(240s)
  Locker.files[picture_key] = file_of([dot(1)])
  tabs = [open_page(), open_page()]
  var dice = random.new(u32(each(0..12)))
  for _ in 0..14 {
    tab = tabs[dice.below(2)]
    for other in tabs { other.hide() }

    Locker.mishaps = random_mishaps(edit dice)
    tab.show()
    wait(1s)
    if is_showing(tab) { tab.click("My turn") }
    kept = lines_in(Locker.files[picture_key])
    (is_shown, is_warned) =
      (lines_of(tab) == kept, notices(tab).any(it => it.contains("will replace")))
    step = ["draw", "draw", "Undo", "Darks", "Denim"][dice.below(5)]
    if step == "draw" {
      draw_by_keys(tab, ["left", "right", "up", "down"][dice.below(4)])
    } else if tab.is_enabled(step) {
      tab.click(step)
      wait(1s)
    }

    is_replaced = not lines_in(Locker.files[picture_key]).starts_with(kept)
    if is_replaced { expect (is_shown or is_warned) and step is "draw" | "Undo" }
  }
}

test "however its opening fails, a picture is only replaced after a warning and another try"
    with Locker = FlakyLocker {} {
  Locker.files[picture_key] = file_of([dot(1), dot(2)])
  mishaps = List.filled_by(each(1..=3), _ => each(Mishap.damaged, :failed))
  Locker.mishaps = mishaps.reversed()
  tab = open_page()
  has_chosen_inks = each(false, true)
  if has_chosen_inks { tab.click("Darks") }
  wait(1s)

  // The opening has the first mishap, and each dot has the next.
  for tries in 1..=mishaps.size {
    is_warned = tab.has_text(css("#notice"), "The picture that was kept couldn't be read.")
    expect is_warned == (mishaps[tries - 1] == :damaged)
    Locker.mishaps = mishaps[tries..].reversed()
    tab.press_in(floor(), "space")
    tab.press("space")
    wait(1s)
    in_file = lines_in(Locker.files[picture_key])
    if is_warned and mishaps.get(tries) == :damaged {
      expect in_file == lines_of(tab) and in_file.size == tries and notices(tab) == []
      return
    }

    expect in_file.starts_with([1, 2].map(trails_of_dot))
  }

  expect ribbon_count(tab) == 2 + mishaps.size and notices(tab) == []
  expect lines_in(Locker.files[picture_key]) == lines_of(tab)
  expect tab.is_checked(if has_chosen_inks { "Darks" } else { "Denim" })
}

data Scene { lines: List<Text>, plan: Room }

fn scene_of(tab: BrowserTab) -> Scene { Scene { lines: lines_of(tab), plan: room_of(tab) } }

// Every second stroke of a line is the partner's.
fn Scene.covers_trail(self) -> Bool {
  for line in @lines {
    strokes = line.split('M').list()
    for i in 2..strokes.size by 2 {
      spots = spots_of(strokes[i])
      for j in 1..spots.size {
        if hits_furniture(@plan, spots[j - 1], spots[j]) { return true }
      }
    }
  }

  false
}

fn mirror_image(line: Str) -> Text {
  strokes = line.split('M').list()[1..].map(spots_of)
  strokes.map(spots => "M" + spots.map(spot => "{9600 - spot.x},{spot.y}").join(" ")).join("")
}

// Brings a piece to the pen, or near it, and returns the room that's asked for.
fn bring_piece(tab: BrowserTab, piece: Piece, edit dice: random.Rng) -> Room {
  before = room_of(tab)
  goal = (spot_of(tab, "leader") + Vector.polar(1500.0 * dice.float(), 6.3 * dice.float())).point()
  from = (before.place_of(piece) else piece.usual_place()).corner
  right = (goal.x.clamp(100, 8000) - from.x) / 100
  down = (goal.y.clamp(1000, 5400) - from.y) / 100
  tab.click("Arrange")
  move_by_keys(tab, piece, right, down)
  before.moving(piece, place(from.x + 100 * right, from.y + 100 * down))
}

test "whatever is moved, undone or reopened, it's as a plain model has it, and no trail is covered" {
  set_time_limit(240s)
  tab = open_page()
  tab.click("My turn")
  var dice = random.new(u32(each(0..10))), now = scene_of(tab)
  var past = List<Scene>(), future = List<Scene>()
  steps = [
    "draw", "draw", "move", "move", "store", "reload", "Undo", "Undo", "Redo", "Mop", "Reflect",
    "Reflect",
  ]
  for _ in 0..30 {
    (step, piece) = (steps[dice.below(steps.size)], Piece.all[dice.below(5)])
    before = copy now
    match step {
      "draw" => {
        draw_by_keys(tab, ["left", "right", "up", "down"][dice.below(4)])
        now.lines.push(lines_of(tab)[now.lines.size])
      }
      "move" => {
        asked = Scene { ..now, plan: bring_piece(tab, piece, edit dice) }
        if says(tab, "trail") { expect asked.covers_trail() }
        if not says(tab, "Nothing moved") { now = asked }
      }
      "store" => {
        tab.click("Arrange")
        tab.press_in(handle(piece), "delete")
        if not says(tab, "shut") { now.plan = now.plan.moving(piece, none) }
      }
      "Reflect" => if now.lines.last() is some(newest) {
        tab.click(step)
        asked = Scene { ..now, lines: now.lines + [mirror_image(newest)] }
        if not now.lines.has(mirror_image(newest)) and not asked.covers_trail() { now = asked }
      }
      "reload" => {
        expect not reload_asks(tab)
        expect is_showing(tab) == (now.lines == [] and now.plan == room.usual)
        past = List.filled_by(now.lines.size, size => Scene { ..now, lines: now.lines[..size] })
        future.clear()
      }
      "Undo" => if past.pop() is some(earlier) { future.push(replace(edit now, earlier)) }
      "Redo" => if future.pop() is some(later) { past.push(replace(edit now, later)) }
      else => now.lines.clear()
    }

    if step is "Undo" | "Redo" | "Mop" and now != before { tab.click(step) }
    if step is not "Undo" | "Redo" and now != before {
      past.push(before)
      future.clear()
    }

    if step is "move" | "store" { tab.click("Done") }
    if is_showing(tab) { tab.click("My turn") }
    expect scene_of(tab) == now and not now.covers_trail()
    expect tab.is_enabled("Undo") == (past != []) and tab.is_enabled("Redo") == (future != [])
  }
}

import test_tabs { BrowserTab, css, open_tab, wait }
import ./dance { Dance }
import ./geometry { Point }
import ./helpers { draw_by_keys, floor, ribbon_count }
import ./ribbon { Ribbon }

with test_tabs

fn open_page() -> BrowserTab {
  tab = open_tab("/")
  tab.set_frame_rate(10)
  tab
}

fn is_showing(tab: BrowserTab) -> Bool { tab.is_visible("My turn") }

// How each line on the floor begins.
fn lines_of(tab: BrowserTab) -> List<Text?> {
  List.filled_by(ribbon_count(tab), i => {
    tab.attribute(css(".ribbon:nth-of-type({i + 1}) > :first-child .leader-trail"), "d")
  })
}

fn reload_asks(tab: BrowserTab) -> Bool {
  asked = tab.browser_messages().size
  tab.reload()
  tab.browser_messages()[asked..] == ["Leave site?"]
}

test "the picture comes back in its inks, with its counts, and its lines can be undone" {
  tab = open_page()
  for arrow in ["left", "up", "right"] { draw_by_keys(tab, arrow) }

  for button in ["Darks", "Undo", "Save"] { tab.click(button) }

  (lines, times) = (lines_of(tab), tab.texts(css(".times")))
  wait(1s)
  expect not reload_asks(tab) and not is_showing(tab)
  expect lines.size == 2 and lines_of(tab) == lines and tab.texts(css(".times")) == times
  expect tab.is_checked("Darks") and tab.is_disabled("Redo")
  tab.click("Save")
  expect tab.downloads() is [before, after] and before == after

  tab.click("Undo")
  expect lines_of(tab) == lines[..1]
  wait(1s)
  expect not reload_asks(tab) and lines_of(tab) == lines[..1]
}

test "the opening dance isn't kept, but a mopping is, and can't then be undone" {
  tab = open_page()
  draw_by_keys(tab, "left")
  lines = lines_of(tab)
  tab.click("Show me")
  wait(each(2s, 16s))
  expect not reload_asks(tab) and not is_showing(tab) and lines_of(tab) == lines

  tab.click("Mop")
  wait(1s)
  expect not reload_asks(tab) and is_showing(tab)
  tab.click("My turn")
  expect ribbon_count(tab) == 0 and tab.is_disabled("Undo")
}

test "a redone line is kept, and the browser asks about one that's still being drawn" {
  tab = open_page()
  draw_by_keys(tab, "left")
  lines = lines_of(tab)
  tab.click("Undo")
  tab.click("Redo")
  tab.press_in(floor(), "space")
  wait(1s)
  expect reload_asks(tab) and lines_of(tab) == lines
}

test "inks are kept before there's any line" {
  tab = open_page()
  tab.click("Denim")
  wait(1s)
  expect not reload_asks(tab) and is_showing(tab) and tab.is_checked("Denim")
}

fn dot(number: Int) -> Frozen<Ribbon> {
  var drawn = Ribbon()
  drawn.record(Dance(Point { x: 1000 + number, y: 2200 }))
  drawn.let_dry()
  Frozen.of(drawn)
}

fn file_of(picture: [Frozen<Ribbon>]) -> List<u8> {
  var packed = Bundle()
  packed.pack(picture)
  bytes.encode(Keepsake { edition: "first", inks: :denim, lines: packed.lines })
}

test "Undo takes back the newest 200 kept lines" {
  set_time_limit(120s)
  tab = open_page()
  tab.store_file(picture_key, file_of(List.filled_by(202, dot)))
  tab.reload()
  for _ in 0..200 { tab.press("ctrl+z") }

  expect lines_of(tab) == ["M1000,2200 1000,2200", "M1001,2200 1001,2200"]
  expect tab.is_disabled("Undo")
}

fn notices(tab: BrowserTab) -> List<Text> { tab.texts(css("#notice p")) }

const not_kept = "Your picture isn't being kept on this device. Use Save to download it."

test "a full device is owned up to, and the next line keeps everything once there's room" {
  tab = open_page()
  draw_by_keys(tab, "left")
  expect notices(tab) == []
  tab.set_storage_full(true)
  draw_by_keys(tab, "up")
  expect ribbon_count(tab) == 2 and notices(tab) == [not_kept]
  if each("leave", "go on") == "leave" {
    expect reload_asks(tab) and ribbon_count(tab) == 1
    return
  }

  tab.set_storage_full(false)
  draw_by_keys(tab, "right")
  lines = lines_of(tab)
  expect notices(tab) == [] and lines.size == 3
  expect not reload_asks(tab) and lines_of(tab) == lines
}

test "nonsense gives a notice and a first visit, and is left alone until a line is drawn" {
  tab = open_page()
  nonsense: List<u8> = each(concat(["nonsense"]), [], file_of([dot(1), dot(2)])[..90].list())
  tab.store_file(picture_key, nonsense)
  tab.reload()
  wait(1s)
  expect notices(tab) == ["The picture that was kept couldn't be read."]
  expect is_showing(tab) and tab.is_checked("Brights")
  expect tab.stored_file(picture_key)?.body == nonsense

  draw_by_keys(tab, "left")
  lines = lines_of(tab)
  expect notices(tab) == [] and lines.size == 1
  expect not reload_asks(tab) and lines_of(tab) == lines and notices(tab) == []
}

type StuckLocker { files: Map<Text, List<u8>> = Map(), is_stuck: Bool = true }

StuckLocker is Locker {
  fn read(self, key: Str) -> Locker.read {
    if @is_stuck { :failed } else { :found(@files.get(key) else return :missing) }
  }

  fn write(edit self, key: Str, contents: [u8]) -> Locker.write {
    @files[key] = contents
    :written
  }
}

test "all that's done before the kept picture opens goes on top of it"
    with Locker = StuckLocker {} {
  kept = file_of([dot(1), dot(2)])
  Locker.files[picture_key] = kept
  tab = open_page()
  expect tab.has_text(css("#notice"), "couldn't be read, so your picture isn't being kept")
  tab.click("Darks")
  for arrow in ["left", "up"] { draw_by_keys(tab, arrow) }

  all: List<Text?> = [some("M1001,2200 1001,2200"), some("M1002,2200 1002,2200")] + lines_of(tab)
  expect all.size == 4 and Locker.files[picture_key] == kept

  Locker.is_stuck = false
  tab.click("Undo")
  expect lines_of(tab) == all[..3] and notices(tab) == []
  other = open_page()
  expect lines_of(other) == all[..3] and other.is_checked("Darks")
  tab.click("Redo")
  for size in reverse 1..=4 {
    expect lines_of(tab) == all[..size]
    tab.click("Undo")
  }

  expect ribbon_count(tab) == 0 and tab.is_disabled("Undo")
}

// What the tests of keeping share: a fake device, pictures to put on it, and the page's notices.
import test_tabs { BrowserTab, css }
import ./dance { Dance }
import ./easel { Picture }
import ./geometry { Point }
import ./keepsake { Bundle, Keepsake }
import ./locker { Locker }
import ./ribbon { Ribbon }
import ./room { Room }
import ./rooms { picture_of, usual_ways }

// Pictures are already kept under this name, so the tests don't take it from the page.
pub const picture_key = "picture"

pub type Mishap = damaged | failed

// A device that works until a test says otherwise. Its files stay whole, whatever a read says.
pub data FakeLocker {
  files: Map<Text, List<u8>> = Map(),
  // Every read fails.
  is_stuck: Bool = false,
  // How the picture's next few reads go wrong, from the end of the list.
  mishaps: List<Mishap> = [],
  // Every write fails.
  is_full: Bool = false,
}

pub FakeLocker is Locker {
  fn read(edit self, key: Str) -> Locker.read {
    if @is_stuck { return :failed }
    match if key == picture_key { @mishaps.pop() } else { none } {
      some(:damaged) => :damaged
      some(:failed) => :failed
      none => :found(@files.get(key) else return :missing)
    }
  }

  fn write(edit self, key: Str, contents: [u8]) -> Locker.write {
    if @is_full { return :failed }
    @files[key] = contents
    :written
  }
}

pub fn dot(number: Int) -> Frozen<Ribbon> {
  var drawn = Ribbon()
  drawn.record(Dance(usual_ways, Point { x: 1000 + number, y: 2200 }))
  drawn.let_dry()
  Frozen.of(drawn)
}

pub fn dots(numbers: [Int]) -> Picture { picture_of(numbers.map(dot)) }

pub fn trails_of_dot(number: Int) -> Text {
  x = 1000 + number
  "M{x},2200 {x},2200M{x},2680 {x},2680"
}

pub fn file_of(lines: [Frozen<Ribbon>], plan: Room = room.usual) -> List<u8> {
  var packed = Bundle()
  packed.pack(picture_of(lines, plan: plan))
  packed.keepsake("first", :denim).file()
}

pub fn lines_in(file: [u8]) -> List<Text> {
  kept = Keepsake.read(file) else panic("the file is damaged")
  found = Bundle.unpack(kept) else panic("the picture is damaged")
  found.picture.lines.map(line => line.dry.map(it => it.leader_trail + it.partner_trail).join(""))
}

pub fn notices(tab: BrowserTab) -> List<Text> { tab.texts(css("#notice p")) }

pub const not_kept = "Your picture isn't being kept on this device. Use Save to download it."
pub const unreadable = "The picture that was kept couldn't be read. Drawing or arranging will replace it if it still can't be read."
pub const newer = "A newer picture is kept from another tab. Drawing or arranging here will replace it, and reloading opens it."

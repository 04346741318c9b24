// The states that keeping can be in, and what each allows. keeper.stet does the reading and
// writing, and tells the ledger how each went.
import ./easel { Picture }
import ./inks { Inks }
import ./keepsake { Bundle, Keepsake }

pub table State | has_opened: Bool | on_change: OnChange | on_inks: OnInks   | notice: Notice? {
  // The device hasn't answered yet.
  opening       | false            | :open               | :hold             | none
  // The storage couldn't be read.
  unreachable   | false            | :open               | :write_if_damaged | :unreachable
  // The picture's file read as damaged, though it may yet be whole.
  unreadable    | false            | :open_or_replace    | :write_if_damaged | :unreadable
  // The device has this tab's picture.
  kept          | true             | :write              | :write_inks       | none
  // This tab changed its picture last, but the write is under way, or was refused or lost.
  unwritten     | true             | :write              | :write_picture    | none
  // The device has another tab's picture.
  superseded    | true             | :write              | :hold             | :newer
  // The device has lost a picture that this tab didn't change last.
  erased        | true             | :write              | :hold             | none
  // The last look at the device failed, so what it has may be another tab's.
  unchecked     | true             | :write              | :hold             | :unchecked
}

// What's done when the lines or the room change.
pub type OnChange =
  | open             // Try the kept picture again, and write nothing unless it opens.
  | open_or_replace  // Try it again, and replace it if it's still damaged, as the notice said.
  | write

// What's done when inks are chosen. They belong to this tab's picture, and mustn't go on another's.
pub type OnInks =
  | hold  // They'll be written with the next change.
  | write_inks
  | write_if_damaged  // Beside a damaged picture, they're kept as on a first visit.
  | write_picture     // The device may have room for it by now.

pub table Notice | words: Str {
  refused        | "Your picture isn't being kept on this device. Use Save to download it."
  unreachable    | "This device's storage couldn't be read, so your picture isn't being kept. Use Save."
  unreadable     | "The picture that was kept couldn't be read. Drawing or arranging will replace it if it still can't be read."
  newer          | "A newer picture is kept from another tab. Drawing or arranging here will replace it, and reloading opens it."
  unchecked      | "The picture that's kept couldn't be checked, and may be newer. Drawing or arranging here will replace it."
}

pub type ReadFailure = damaged | out_of_reach

data Scene { picture: Picture, inks: Inks }

pub type Ledger {
  pub readonly state: State = :opening,
  // This tab's picture, as it was last opened or packed, and the inks that went with it.
  bundle: Bundle = Bundle(),
  pub readonly inks: Inks,
  // What the device was last seen to have.
  pub readonly on_device: Keepsake? = none,
  // Whether no other tab has been seen to write a picture since this one tried to.
  is_latest_writer: Bool = false,
  // Whether the last write failed, which can happen in any state.
  is_refused: Bool = false,
  // What the page showed after the last try at opening. Only a change from this calls for another.
  last_try: Scene,
}

pub fn Ledger.new(colors: Inks) -> Ledger {
  Ledger { inks: colors, last_try: Scene { picture: Picture(), inks: colors } }
}

// Trouble with storage comes first.
pub fn Ledger.notices(self) -> List<Notice> {
  var found = List<Notice>()
  if @is_refused { found.push(:refused) }
  if @state.notice is some(notice) { found.push(notice) }
  found
}

pub fn Ledger.keeps(self, picture: Picture) -> Bool {
  @state == :kept and picture == @bundle.picture
}

// Whether this tab already knows that what's kept may not be its own.
pub fn Ledger.has_lost_place(self) -> Bool {
  @state.has_opened and @state != :kept and not @is_latest_writer
}

pub fn Ledger.is_new_picture(self, picture: Picture) -> Bool {
  if @state.has_opened { picture != @bundle.picture } else { picture != @last_try.picture }
}

pub fn Ledger.are_new_inks(self, colors: Inks) -> Bool {
  colors != if @state.has_opened { @inks } else { @last_try.inks }
}

// Before the opening this leaves `inks` alone, so that the choice still wins over the kept inks.
pub fn Ledger.note_chosen_inks(edit self, colors: Inks) {
  if @state.has_opened { @inks = colors } else { @last_try.inks = colors }
}

pub fn Ledger.note_kept_inks(edit self, colors: Inks) { @inks = colors }

pub fn Ledger.note_opened(edit self, found: Keepsake, take unpacked: Bundle) {
  @bundle = unpacked
  @compare_with(found)
}

pub fn Ledger.note_nothing_to_open(edit self) { @compare_with(none) }

pub fn Ledger.note_failure_to_open(edit self, failure: ReadFailure) {
  @state = if failure == :damaged { :unreadable } else { :unreachable }
}

pub fn Ledger.end_try(edit self, picture: Picture, colors: Inks) {
  @last_try = Scene { picture, inks: colors }
}

pub fn Ledger.note_look(edit self, found: Keepsake?) {
  if found is some(kept) and kept.edition != @on_device?.edition { @is_latest_writer = false }
  @compare_with(found)
}

pub fn Ledger.note_failed_look(edit self) { @state = :unchecked }

// Packs the picture, and returns what's to be written.
pub fn Ledger.begin_write(edit self, picture: Picture, colors: Inks, edition: Str) -> Keepsake {
  @bundle.pack(picture)
  @inks = colors
  @is_latest_writer = true

  // If what's on the device isn't known, it stays so until a write or a read works.
  if @state is not :unreadable | :unchecked { @state = @comparison() }
  @bundle.keepsake(edition, colors)
}

pub fn Ledger.note_picture_write(edit self, kept: Keepsake, is_written: Bool) {
  @is_refused = not is_written
  if is_written { @compare_with(kept) }
}

pub fn Ledger.note_inks_write(edit self, is_written: Bool) { @is_refused = not is_written }

fn Ledger.compare_with(edit self, take found: Keepsake?) {
  @on_device = found
  @state = @comparison()
}

// A device with no picture counts as having an empty one, in the usual room.
fn Ledger.comparison(self) -> State {
  if @bundle.lines == (@on_device?.lines else []) and @bundle.plan == @on_device?.plan {
    :kept
  } else if @is_latest_writer {
    :unwritten
  } else if @on_device is none {
    :erased
  } else {
    :superseded
  }
}

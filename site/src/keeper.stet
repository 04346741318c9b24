// Keeps the picture on the device. Its lines and room are one file, which is replaced whole or not
// at all.
import bytes
import page
import storage
import ./inkwell
import ./keepsake { Bundle, InkChoice, Keepsake }
import ./locker { Locker }
import ./studio

const picture_key = "picture"
const inks_key = "inks"

table Trouble | notice: Str {
  unreadable  | "The picture that was kept couldn't be read. Drawing or arranging will replace it if it still can't be read."
  unreachable | "This device's storage couldn't be read, so your picture isn't being kept. Use Save."
}

const refusal = "Your picture isn't being kept on this device. Use Save to download it."

table Risk  | notice: Str {
  newer     | "A newer picture is kept from another tab. Drawing or arranging here will replace it, and reloading opens it."
  unchecked | "The picture that's kept couldn't be checked, and may be newer. Drawing or arranging here will replace it."
}

// Why the kept picture hasn't opened.
var trouble: Trouble? = none
var is_refused = false

// This tab's picture, as it was last read or packed, and what the device was last seen to have.
var bundle = Bundle()
var on_device: Keepsake? = none

// Whether this is the tab that changed its lines or its room last.
var changed_last = false

// A picture that can't be read back doesn't count as kept, and may be another tab's.
var has_look_failed = false

live is_bundle_kept = not @has_look_failed
  and @bundle.lines == (@on_device?.lines else [])
  and @bundle.plan == @on_device?.plan

live is_superseded = @on_device is not none and not @changed_last and not @is_bundle_kept

// What the next change would write over, if that isn't this tab's own picture.
live risk: Risk? = if @has_look_failed {
  :unchecked
} else if @is_superseded {
  :newer
} else {
  none
}

live has_changed = studio.picture != @bundle.picture
pub live is_kept = @is_bundle_kept and not @has_changed

var inks_dealt_with = inkwell.chosen
live has_new_inks = inkwell.chosen != @inks_dealt_with

var must_look = false
live other_tabs = storage.watch(picture_key, on.outside_change: hear_other_tab())

// Tabs may share a thread, so a hidden one stops looking once its own picture has been replaced.
fn hear_other_tab() {
  if @is_bundle_kept or @changed_last or Window.is_visible() { @must_look = true }
}

// A tab hears nothing while the browser has it frozen.
task look_on_return {
  loop {
    await Window.wait_for(["visibilitychange"])
    if Window.is_visible() { @must_look = true }
  }
}

// This does all the reading and writing, so none of it overlaps.
task keep_picture {
  await open()
  studio.greet()

  // A picture that didn't open may still be whole, so each change tries it again. It's only
  // replaced by a change that was made after the notice said so.
  while @trouble is not none {
    is_warned = @trouble == :unreadable
    await next_change()
    await open()
    if is_warned and @trouble == :unreadable { await write_picture() }
  }

  loop {
    await until @has_changed or @has_new_inks or @must_look
    if @has_changed {
      await write_picture()
    } else if @has_new_inks {
      await write_inks()
    } else {
      await look()
    }
  }
}

// Waits for the lines or the room to change. Inks that are chosen meanwhile are kept by themselves,
// as on a first visit, but they stay new so as to win over those of a picture that opens.
fn next_change() {
  before = studio.picture
  var colors = inkwell.chosen
  loop {
    await until studio.picture != before or inkwell.chosen != colors
    if studio.picture != before { return }
    colors = inkwell.chosen
    _ = await read_picture() catch problem {
      if problem == :unreadable { await write_ink_choice() }
      none
    }
  }
}

fn open() {
  claim never uses Locker.write

  choice = await read_ink_choice()
  await open_lines() catch problem { @trouble = problem }
  if not @has_new_inks and keepsake.latest_inks(@on_device, choice) is some(colors) {
    inkwell.choose(colors)
    @inks_dealt_with = colors
  }
}

fn open_lines() {
  found = await read_picture()
  if found is some(kept) {
    opened = Bundle.unpack(kept) else fail Trouble.unreadable

    // A line is finished in the room that it began in.
    await until not studio.is_mid_line or studio.picture.plan == opened.picture.plan
    studio.lay_beneath(opened.picture)
    @bundle = opened
  }

  @on_device = found
  @trouble = none
}

fn look() {
  claim never uses Locker.write

  @must_look = false
  found = await read_picture() catch _ {
    @has_look_failed = true
    return
  }

  @has_look_failed = false
  if found is some(kept) and kept.edition != @on_device?.edition { @changed_last = false }
  @on_device = found
}

fn read_ink_choice() -> InkChoice? {
  :found(file) = await Locker.read(inks_key) else return none
  bytes.try_decode<InkChoice>(file)
}

fn read_picture() -> Keepsake? {
  match await Locker.read(picture_key) {
    :found(file) => Keepsake.read(file) else fail Trouble.unreadable
    :missing => none
    :damaged => fail Trouble.unreadable
    else => fail Trouble.unreachable
  }
}

// The inks belong to this tab's picture, so they aren't put on another tab's.
fn write_inks() {
  await look()
  @inks_dealt_with = inkwell.chosen
  if @is_bundle_kept {
    await write_ink_choice()
  } else if @changed_last and not @has_look_failed {
    await write_picture()  // The device refused these lines, and may have room by now.
  }
}

fn write_ink_choice() {
  choice = InkChoice { edition: @on_device?.edition, inks: inkwell.chosen }
  _ = await write(inks_key, bytes.encode(choice))
}

fn write_picture() {
  @inks_dealt_with = inkwell.chosen
  @changed_last = true
  @bundle.pack(studio.picture)
  kept = @bundle.keepsake(page.uuid(), inkwell.chosen)
  if await write(picture_key, kept.file()) {
    @on_device = kept
    @has_look_failed = false
    @trouble = none
  }
}

fn write(key: Str, contents: [u8]) -> Bool {
  is_written = await Locker.write(key, contents) is :written
  @is_refused = not is_written
  is_written
}

// This lies over the back wall, since moving the floor would bend a line that's being drawn.
pub view Notice() {
  <div id="notice" role="alert">
    if @is_refused { <p class="alert warning">{refusal}</p> }
    if @trouble is some(trouble) { <p class="alert warning">{trouble.notice}</p> }
    if @risk is some(risk) { <p class="alert warning">{risk.notice}</p> }
  </div>
}

// Keeps the picture on the device. Its lines and room are one file, which is replaced whole or not
// at all. The table of states in ledger.stet says when anything is written.
import bytes
import page
import storage
import ./inkwell
import ./keepsake { Bundle, InkChoice, Keepsake }
import ./ledger { Ledger, ReadFailure }
import ./locker { Locker }
import ./studio

const picture_key = "picture"
const inks_key = "inks"

var ledger = Ledger(inkwell.chosen)
pub live is_kept = @ledger.keeps(studio.picture)

// Whether another tab may have written since this one last looked.
var must_look = false
live other_tabs = storage.watch(picture_key, on.outside_change: hear_other_tab())

// Tabs may share a thread, so a hidden one stops looking once its own picture has been replaced.
fn hear_other_tab() {
  if Window.is_visible() or not @ledger.has_lost_place() { @must_look = true }
}

// A tab hears nothing while the browser has it frozen.
task look_on_return {
  loop {
    await Window.wait_for(["visibilitychange"])
    if Window.is_visible() { @must_look = true }
  }
}

type Job = keep_change | keep_inks | look

live next_job: Job? = if @ledger.is_new_picture(studio.picture) {
  :keep_change
} else if @ledger.are_new_inks(inkwell.chosen) {
  :keep_inks
} else if @must_look and @ledger.state.has_opened {
  :look
} else {
  none
}

// This does all the reading and writing, so none of it overlaps.
task keep_picture {
  await try_opening()
  studio.greet()
  loop {
    await until @next_job is not none
    match @next_job else continue {
      :keep_change => await keep_change()
      :keep_inks => await keep_inks()
      :look => await look()
    }
  }
}

fn keep_change() {
  match @ledger.state.on_change {
    :open => await try_opening()
    :open_or_replace => await try_opening(may_replace: true)
    :write => await write_picture()
  }
}

fn keep_inks() {
  if @ledger.state.has_opened { await look() }  // Another tab may just have replaced the picture.
  @ledger.note_chosen_inks(inkwell.chosen)
  match @ledger.state.on_inks {
    :hold => {}
    :write_inks => await write_inks()
    :write_if_damaged => if await is_picture_damaged() { await write_inks() }
    :write_picture => await write_picture()
  }
}

fn try_opening(may_replace: Bool = false) {
  await open()
  if may_replace and @ledger.state == :unreadable { await write_picture() }
  @ledger.end_try(studio.picture, inkwell.chosen)
}

fn open() {
  claim never uses Locker.write

  choice = await read_inks()
  await open_lines() catch failure { @ledger.note_failure_to_open(failure) }

  // Inks that the person has chosen meanwhile win over those that were kept.
  if inkwell.chosen != @ledger.inks { return }
  colors = keepsake.latest_inks(@ledger.on_device, choice) else return
  inkwell.choose(colors)
  @ledger.note_kept_inks(colors)
}

fn open_lines() {
  found = await read_picture() else return @ledger.note_nothing_to_open()
  unpacked = Bundle.unpack(found) else fail ReadFailure.damaged

  // A line is finished in the room that it began in.
  await until not studio.is_mid_line or studio.picture.plan == unpacked.picture.plan
  studio.lay_beneath(unpacked.picture)
  @ledger.note_opened(found, unpacked)
}

fn look() {
  claim never uses Locker.write

  @must_look = false
  found = await read_picture() catch _ { return @ledger.note_failed_look() }
  @ledger.note_look(found)
}

fn read_inks() -> InkChoice? {
  :found(file) = await Locker.read(inks_key) else return none
  bytes.try_decode<InkChoice>(file)
}

fn read_picture() -> Keepsake? {
  match await Locker.read(picture_key) {
    :found(file) => Keepsake.read(file) else fail ReadFailure.damaged
    :missing => none
    :damaged => fail ReadFailure.damaged
    else => fail ReadFailure.out_of_reach
  }
}

fn is_picture_damaged() -> Bool {
  _ = await read_picture() catch failure { return failure == :damaged }
  false
}

fn write_inks() {
  choice = InkChoice { edition: @ledger.on_device?.edition, inks: inkwell.chosen }
  is_written = await Locker.write(inks_key, bytes.encode(choice)) is :written
  @ledger.note_inks_write(is_written)
}

fn write_picture() {
  kept = @ledger.begin_write(studio.picture, inkwell.chosen, page.uuid())
  is_written = await Locker.write(picture_key, kept.file()) is :written
  @ledger.note_picture_write(kept, is_written)
}

// This lies over the back wall, since moving the floor would bend a line that's being drawn.
pub view Notices() {
  <div id="notice" role="alert">
    for notice in @ledger.notices() { <p class="alert warning">{notice.words}</p> }
  </div>
}

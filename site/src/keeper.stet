// Keeps the picture on the device. It's one file, which is replaced whole or not at all.
import bytes
import page
import ./inkwell
import ./keepsake { Bundle, Keepsake }
import ./locker { Locker }
import ./studio

const picture_key = "picture"

table Trouble | notice: Str {
  unreadable  | "The picture that was kept couldn't be read."
  unreachable | "This device's storage couldn't be read, so your picture isn't being kept. Use Save."
  refused     | "Your picture isn't being kept on this device. Use Save to download it."
}

var trouble: Trouble? = none

// This tab's picture, as it was last read or packed, and what the device was last seen to have.
var bundle = Bundle()
var on_device: Keepsake? = none

live is_bundle_kept = @bundle.lines == (@on_device?.lines else [])
pub live is_kept = @is_bundle_kept and studio.picture == @bundle.picture

task keep_picture {
  var colors = inkwell.chosen
  await open()
  studio.greet()

  // A picture that's out of reach may still be there, so nothing is written until it has opened.
  while @trouble == :unreachable {
    tried_with = studio.picture
    await until studio.picture != tried_with
    await open()
  }

  if inkwell.chosen == colors and @on_device is some(kept) {
    colors = kept.inks
    inkwell.choose(colors)
  }

  loop {
    await until studio.picture != @bundle.picture or inkwell.chosen != colors
    colors = inkwell.chosen
    await write_picture()
  }
}

fn open() {
  {
    found = await read_picture()
    @bundle = Bundle.unpack(found?.lines else []) else fail Trouble.unreadable
    @on_device = found
    @trouble = none
    studio.lay_beneath(@bundle.picture)
  } catch problem {
    @trouble = problem
  }
}

fn read_picture() -> Keepsake? {
  match await Locker.read(picture_key) {
    :found(file) => Keepsake.read(file) else fail Trouble.unreadable
    :missing => none
    :damaged => fail Trouble.unreadable
    else => fail Trouble.unreachable
  }
}

fn write_picture() {
  @bundle.pack(studio.picture)
  kept = Keepsake { edition: page.uuid(), inks: inkwell.chosen, lines: @bundle.lines }
  if await write(picture_key, bytes.encode(kept)) { @on_device = kept }
}

fn write(key: Str, contents: [u8]) -> Bool {
  is_written = await Locker.write(key, contents) is :written
  @trouble = if is_written { none } else { :refused }
  is_written
}

// This lies over the back wall, since moving the floor would bend a line that's being drawn.
pub view Notice() {
  <div id="notice" role="alert">
    if @trouble is some(trouble) { <p class="alert warning">{trouble.notice}</p> }
  </div>
}

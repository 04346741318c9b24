// Keeps the picture on the device. It's one file, which is replaced whole or not at all.
import bytes
import page
import ./inkwell
import ./keepsake { Bundle, Keepsake }
import ./studio

const picture_key = "picture"

// This tab's picture, as it was last read or packed, and what the device was last seen to have.
var bundle = Bundle()
var on_device: Keepsake? = none

pub live is_kept =
  studio.picture == @bundle.picture and @bundle.lines == (@on_device?.lines else [])

task keep_picture {
  var colors = inkwell.chosen
  await open()
  if inkwell.chosen == colors and @on_device is some(kept) {
    colors = kept.inks
    inkwell.choose(colors)
  }

  studio.greet()
  loop {
    await until studio.picture != @bundle.picture or inkwell.chosen != colors
    colors = inkwell.chosen
    await write_picture()
  }
}

fn open() {
  :found(file) = await Storage.get_file(picture_key) else return
  @on_device = Keepsake.read(await Files.read_bytes(file) else return)
  @bundle = Bundle.unpack(@on_device?.lines else return) else return
  studio.lay_beneath(@bundle.picture)
}

fn write_picture() {
  @bundle.pack(studio.picture)
  kept = Keepsake { edition: page.uuid(), inks: inkwell.chosen, lines: @bundle.lines }
  if await write(picture_key, bytes.encode(kept)) { @on_device = kept }
}

fn write(key: Str, contents: [u8]) -> Bool {
  await Storage.set_file(key, Files.from_bytes(key, "application/octet-stream", contents))
}

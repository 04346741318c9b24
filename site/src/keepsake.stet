// A picture as the device keeps it.
import bytes { Bytes }
import crc
import ./easel { Picture }
import ./figures { Figure }
import ./inks { Inks }
import ./ribbon { Pattern, Ribbon }
import ./room { Places, Room }

data Line is Bytes { patterns: List<Frozen<Pattern>>, figures: List<Figure> }
pub data PackedLine { contents: List<u8>, checksum: u32 }

// The page and the poster show only a ribbon's swatches and its figures.
spec fn PackedLine.gives(self, drawn: Ribbon) -> Bool {
  if @unpack() returns found {
    found is some(again) and again.dry == drawn.dry and again.figures == drawn.figures
  }
}

fn pack_line(drawn: Ribbon) -> PackedLine {
  claim result.is_intact() and result.gives(drawn)

  contents = bytes.encode(Line { patterns: drawn.patterns, figures: drawn.figures })
  PackedLine { checksum: crc.crc32(0, contents), contents }
}

fn PackedLine.is_intact(self) -> Bool { crc.crc32(0, @contents) == @checksum }

fn PackedLine.unpack(self) -> Ribbon? {
  line = try bytes.try_decode<Line>(@contents)
  Ribbon.from_patterns(line.patterns, line.figures)
}

data Layout is Bytes { places: Places }

// The usual room is kept as none, which is what a picture from before rooms were arranged has.
pub data PackedRoom { contents: List<u8>, checksum: u32 }

fn pack_room(places: Places) -> PackedRoom? {
  claim unpack_room(result) == places

  if places == room.usual.places { return none }
  contents = bytes.encode(Layout { places })
  PackedRoom { checksum: crc.crc32(0, contents), contents }
}

fn unpack_room(packed: PackedRoom?) -> Places? {
  found = packed else return room.usual.places
  if crc.crc32(0, found.contents) != found.checksum { return none }
  bytes.try_decode<Layout>(found.contents)?.places
}

// The edition is different each time that a picture is kept.
pub data Keepsake is Bytes {
  edition: Text,
  inks: Inks,
  lines: List<Frozen<PackedLine>>,
  plan: PackedRoom? = none,
}

pub fn Keepsake.file(self) -> List<u8> {
  claim if @lines.all(line => line.is_intact()) { Keepsake.read(result) == self }

  bytes.encode(self)
}

pub fn Keepsake.read(file: [u8]) -> Keepsake? {
  found = try bytes.try_decode<Keepsake>(file)
  if found.lines.all(line => line.is_intact()) { found } else { none }
}

// Inks that were chosen after an edition was kept, or before any was. They're kept apart, so that
// choosing them can't write over the lines that another tab has just kept.
pub data InkChoice is Bytes { edition: Text?, inks: Inks }

pub fn latest_inks(kept: Keepsake?, choice: InkChoice?) -> Inks? {
  if choice is some(later) and later.edition == kept?.edition { later.inks } else { kept?.inks }
}

// A picture with each line packed once, so that keeping a long one doesn't hold up the pens.
pub type Bundle {
  pub readonly picture: Picture,
  pub readonly lines: List<Frozen<PackedLine>> = [],
  pub readonly plan: PackedRoom? = none,
}
  claim @picture.lines.size == @lines.size
  claim every i in 0..@lines.size { @lines[i].gives(@picture.lines[i]) }

pub fn Bundle.new() -> Bundle { Bundle { picture: Picture() } }

pub fn Bundle.unpack(kept: Keepsake) -> Bundle? {
  claim if result is some(bundle) { unpack_room(kept.plan) == bundle.picture.plan.places }

  var drawn = List<Frozen<Ribbon>>()
  for line in kept.lines { drawn.push(Frozen.of(try line.unpack())) }

  picture = try Picture.of(Room(try unpack_room(kept.plan)), drawn)
  Bundle { picture, lines: kept.lines, plan: kept.plan }
}

pub fn Bundle.pack(edit self, picture: Picture) {
  claim @picture == picture and unpack_room(@plan) == picture.plan.places

  shared = @picture.lines_shared_with(picture.lines)
  @lines.truncate(shared)
  for drawn in picture.lines[shared..] { @lines.push(Frozen.of(pack_line(drawn))) }

  @plan = pack_room(picture.plan.places)
  @picture = picture
}

pub fn Bundle.keepsake(self, edition: Str, colors: Inks) -> Keepsake {
  Keepsake { edition, inks: colors, lines: @lines, plan: @plan }
}

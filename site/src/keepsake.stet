// A picture as the device keeps it.
import bytes { Bytes }
import crc
import ./easel { Picture }
import ./figures { Figure }
import ./inks { Inks }
import ./ribbon { Pattern, Ribbon }
import ./room

data Line is Bytes { patterns: List<Frozen<Pattern>>, figures: List<Figure> }
pub data PackedLine { contents: List<u8>, checksum: u32 }

// The page and the poster show only a ribbon's swatches and its figures.
spec fn PackedLine.gives(self, drawn: Ribbon) -> Bool {
  if @unpack() returns found {
    found is some(again) and again.dry == drawn.dry and again.figures == drawn.figures
  }
}

fn pack_line(drawn: Ribbon) -> PackedLine {
  claim result.is_intact() and result.gives(drawn)

  contents = bytes.encode(Line { patterns: drawn.patterns, figures: drawn.figures })
  PackedLine { checksum: crc.crc32(0, contents), contents }
}

fn PackedLine.is_intact(self) -> Bool { crc.crc32(0, @contents) == @checksum }

fn PackedLine.unpack(self) -> Ribbon? {
  line = try bytes.try_decode<Line>(@contents)
  Ribbon.from_patterns(line.patterns, line.figures)
}

// The edition is different each time that a picture is kept.
pub data Keepsake is Bytes { edition: Text, inks: Inks, lines: List<Frozen<PackedLine>> }

pub fn Keepsake.file(self) -> List<u8> {
  claim if @lines.all(line => line.is_intact()) { Keepsake.read(result) == self }

  bytes.encode(self)
}

pub fn Keepsake.read(file: [u8]) -> Keepsake? {
  found = try bytes.try_decode<Keepsake>(file)
  if found.lines.all(line => line.is_intact()) { found } else { none }
}

// Inks that were chosen after an edition was kept, or before any was. They're kept apart, so that
// choosing them can't write over the lines that another tab has just kept.
pub data InkChoice is Bytes { edition: Text?, inks: Inks }

pub fn latest_inks(kept: Keepsake?, choice: InkChoice?) -> Inks? {
  if choice is some(later) and later.edition == kept?.edition { later.inks } else { kept?.inks }
}

// A picture with each line packed once, so that keeping a long one doesn't hold up the pens.
pub type Bundle {
  pub readonly picture: List<Frozen<Ribbon>> = [],
  pub readonly lines: List<Frozen<PackedLine>> = [],
}
  claim @picture.size == @lines.size
  claim every i in 0..@lines.size { @lines[i].gives(@picture[i]) }

pub fn Bundle.new() -> Bundle { Bundle {} }

pub fn Bundle.unpack(lines: [Frozen<PackedLine>]) -> Bundle? {
  var picture = List<Frozen<Ribbon>>()
  for line in lines { picture.push(Frozen.of(try line.unpack())) }

  _ = try Picture.of(room.usual, picture)
  Bundle { picture, lines }
}

pub fn Bundle.pack(edit self, picture: [Frozen<Ribbon>]) {
  claim @picture == picture

  var shared = 0
  while shared < min(picture.size, @picture.size) and picture[shared] == @picture[shared] {
    shared += 1
  }

  @lines.truncate(shared)
  for drawn in picture[shared..] { @lines.push(Frozen.of(pack_line(drawn))) }

  @picture = picture
}

import random
import ./geometry { Coordinate }
import ./poster
import ./rooms { picture_of, place, random_line, random_room }

fn file_of(bundle: Bundle) -> List<u8> { bundle.keepsake("first", :darks).file() }

fn poster_from(file: [u8]) -> Text? {
  found = try Keepsake.read(file)
  poster.draw((try Bundle.unpack(found)).picture, found.inks)
}

test "however a picture changes, what's kept gives the same poster" (seed: u32) {
  var dice = random.new(seed), bundle = Bundle(), picture = List<Frozen<Ribbon>>()
  var plan = random_room(edit dice)
  for _ in 0..4 {
    picture.truncate(dice.below(picture.size + 1))
    other = random_room(edit dice)
    if Picture.of(other, picture) is not none { plan = other }
    for _ in 0..dice.below(3) {
      picture.insert(dice.below(picture.size + 1), random_line(edit dice, plan))
    }

    bundle.pack(picture_of(picture, plan: plan))
    expect poster_from(file_of(bundle)) == poster.draw(picture_of(picture, plan: plan), :darks)
  }
}

test "a file that's cut short or damaged never gives another picture" (seed: u32) {
  var dice = random.new(seed), bundle = Bundle()
  plan = random_room(edit dice)
  bundle.pack(picture_of([random_line(edit dice, plan), random_line(edit dice, plan)], plan: plan))
  var file = file_of(bundle)
  at = dice.below(file.size)
  expect poster_from(file[..at]) == none
  file[at] ^= u8(1 + dice.below(255))
  if poster_from(file) is some(svg) { expect svg == poster.draw(bundle.picture, :darks) }
}

test "no cut or changed byte gives a picture another room" {
  var bundle = Bundle()
  bundle.pack(picture_of([], plan: room.usual.moving(:island, place(4000, 4400))))
  file = file_of(bundle)
  for at in 0..file.size {
    expect poster_from(file[..at]) == none
    for bits in 1..=255 {
      var damaged = copy file
      damaged[at] ^= u8(bits)
      opened = Bundle.unpack(Keepsake.read(damaged) else continue) else continue
      expect opened.picture == bundle.picture
    }
  }
}

test "a kept room that nobody could have arranged isn't opened" {
  plan = room.usual.moving(:island, each(place(2000, 3200), place(9000, 3200)))
  kept = Keepsake { edition: "first", inks: :darks, lines: [], plan: pack_room(plan.places) }
  expect Bundle.unpack(kept) is none
}

// The bench's left edge is at x = 2000.
fn is_woven(leader_x: List<Int>, partner_x: List<Int>) -> Bool {
  pattern = Pattern {
    figure: none,
    leader_x: leader_x.map(x => Coordinate(x)),
    leader_y: [3700, 3700],
    partner_x: partner_x.map(x => Coordinate(x)),
    partner_y: [3700, 3700],
  }

  Ribbon.from_patterns([Frozen.of(pattern)], []) is some(line)
    and Picture.of(room.usual, [Frozen.of(line)]) is not none
}

test is_woven {
  [1500, 1500], [1800, 1999] => true
  [1500, 1500], [1800, 2000] => false
  [1500, 1500], [2000, 2000] => false
  [1500, 500], [1800, 1800]  => true
  [1500, 500], [1800, 1700]  => false
  [1500, 1500], [1800]       => false
}

import crc
import ./dance { Dance }
import ./figures { Figure }
import ./leader { Leader }
import ./poster
import ./ribbon { Ribbon }
import ./rooms { picture_of, usual_ways }

test "the showpiece keeps hold of the partner, and shows most of the figures" {
  var pen = Leader(start), couple = Dance(usual_ways, start.point()), drawn = Ribbon()
  pen.press()
  for spot in path() {
    pen.aim(spot)
    pen.tick(couple)
    couple.tick(pen.at.point(), pen.is_down)
    drawn.record(couple)
    expect couple.partner.is_holding
  }

  expect Figure.all.filter(figure => not drawn.figures.has(figure)) == [:promenade, :sway]
  expect drawn.figures.last() == :twirl and couple.partner.twirl.is_empty()

  // This pins every step, so that a change to the footwork can't alter the dance unnoticed.
  drawn.let_dry()
  expect crc.crc32(0, poster.draw(picture_of([Frozen.of(drawn)]), :brights)) == 364819610
}

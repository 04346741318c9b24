import crc
import ./duet { Duet }
import ./figures { Figure }
import ./helpers { opening_checksum }
import ./poster
import ./ribbon { Ribbon }
import ./rooms { picture_of, usual_ways }

test "the showpiece keeps hold of the partner, and shows most of the figures" {
  var duet = Duet(usual_ways, start, 0.0), drawn = Ribbon()
  duet.begin_showpiece()
  while duet.pen.is_busy() {
    duet.pulse(danced => {
      expect danced.couple.partner.is_holding
      if danced.pen.is_down { drawn.record(danced.couple) }
    })
  }

  expect Figure.all.filter(figure => not drawn.figures.has(figure)) == [:promenade, :sway]
  expect drawn.figures.last() == :twirl and duet.couple.partner.twirl.is_empty()

  // These pin every step, so that a change to the footwork can't alter the dance unnoticed.
  drawn.let_dry()
  trails = drawn.dry.map(swatch => swatch.leader_trail + swatch.partner_trail).join("")
  expect crc.crc32(0, trails) == opening_checksum
  expect crc.crc32(0, poster.draw(picture_of([Frozen.of(drawn)]), :brights)) == 2917519131
}

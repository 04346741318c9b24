// Turns the two pens' trails into a ribbon, as SVG paths.
import ./dance { Dance }
import ./figures { Figure, Turn }
import ./geometry { Point }
import ./vector { Vector, distance }

// A lace is threaded whenever either pen has gone this far since the last.
const lace_spacing = 48.0

// The wet end of a ribbon is redrawn at every frame, so it's kept short.
const longest_swatch = 130

// Where the two pens were at one tick.
pub data Rung { leader: Point, partner: Point, is_joined: Bool }

// A length of ribbon in one color. Where the ribbon twists, it shows its darker back.
pub data Swatch {
  figure: Figure?,
  leader_trail: Text,
  partner_trail: Text,
  laces: Text,
  front: Text,
  back: Text,
}

// All that's drawn between putting the pen down and lifting it.
pub type Ribbon {
  pub readonly dry: List<Frozen<Swatch>> = [],
  // The figures that began while it was being drawn.
  pub readonly figures: List<Figure> = [],
  wet: List<Rung> = [],
  turn: Turn? = none,
}

pub fn Ribbon.new() -> Ribbon { Ribbon {} }

pub fn Ribbon.record(edit self, now: Dance) {
  claim never panics
  claim terminates

  rung = Rung {
    leader: now.partner.leader,
    partner: now.partner.at,
    is_joined: now.partner.is_holding,
  }

  if @wet.last() != rung { @wet.push(rung) }
  if now.count.figure() is some(figure) and now.count.ticks_danced() == 0 { @figures.push(figure) }
  if now.count.turn != @turn or @wet.size >= longest_swatch {
    @let_dry()
    @turn = now.count.turn
  }
}

// The last rung is kept to start the next swatch, so that there's no gap between the two.
pub fn Ribbon.let_dry(edit self) {
  swatch = @wet_swatch() else return
  @dry.push(Frozen.of(swatch))
  @wet.remove_range(0, @wet.size - 1)
}

pub fn Ribbon.wet_swatch(self) -> Swatch? {
  if @wet.size < 2 { none } else { weave(@wet, @turn?.figure) }
}

pub fn weave(rungs: [Rung], figure: Figure?) -> Swatch {
  (front, back) = faces(rungs)
  Swatch {
    figure,
    leader_trail: line(rungs.map(rung => rung.leader)),
    partner_trail: line(rungs.map(rung => rung.partner)),
    laces: laces(rungs),
    front,
    back,
  }
}

fn line(points: [Point]) -> Text { "M" + points.map(point => "{point.x},{point.y}").join(" ") }

// The floor that the joined hands swept over, divided by which way they swept it.
fn faces(rungs: [Rung]) -> (Text, Text) {
  var front = "", back = ""
  for i in 1..rungs.size {
    (a, b) = (rungs[i - 1], rungs[i])
    if not (a.is_joined and b.is_joined) { continue }
    patch = line([a.leader, b.leader, b.partner, a.partner])
    twist = Vector.between(a.leader, b.partner).cross(Vector.between(b.leader, a.partner))
    if twist >= 0.0 { front.add(patch) } else { back.add(patch) }
  }

  (front, back)
}

fn laces(rungs: [Rung]) -> Text {
  var path = ""
  var last = rungs.first() else return path
  for rung in rungs {
    moved = max(distance(last.leader, rung.leader), distance(last.partner, rung.partner))
    if not rung.is_joined or moved < lace_spacing { continue }
    path.add(line([rung.leader, rung.partner]))
    last = rung
  }

  path
}

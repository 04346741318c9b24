// Turns the two pens' trails into a ribbon, as SVG paths.
import ./dance { Dance }
import ./figures { Figure, Turn }
import ./geometry { Area, Coordinate, Point, furthest }
import ./partner { can_step, in_reach }
import ./room { Room }
import ./vector { Vector, distance }

// A lace is threaded whenever either pen has gone this far since the last.
const lace_spacing = 48.0

// The wet end of a ribbon is redrawn at every frame, so it's kept short.
const longest_swatch = 130

// Where the two pens were at one tick.
pub data Rung { leader: Point, partner: Point, is_joined: Bool }

fn Rung.leads_to(self, next: Rung, plan: Room) -> Bool {
  next.partner == @partner or can_step(plan, @partner, next.partner, next.leader)
}

// The partner's rules, as they show in a picture in any room. `avoids` is about the furniture.
spec fn keeps_rules(rungs: [Rung]) -> Bool {
  stands_well = every rung in rungs {
    room.floor.has(rung.partner) and rung.is_joined == in_reach(rung.partner, rung.leader)
  }

  steps_well = every i in 1..rungs.size {
    (from, to) = (rungs[i - 1].partner, rungs[i].partner)
    from == to or rungs[i].is_joined
  }

  stands_well and steps_well
}

// A length of ribbon in one color. Where the ribbon twists, it shows its darker back.
pub data Swatch {
  figure: Figure?,
  leader_trail: Text,
  partner_trail: Text,
  laces: Text,
  front: Text,
  back: Text,
}

// The rungs that a swatch was woven from, which take a tenth of the room to keep.
pub data Pattern {
  figure: Figure?,
  leader_x: List<Coordinate>,
  leader_y: List<Coordinate>,
  partner_x: List<Coordinate>,
  partner_y: List<Coordinate>,
}

fn Pattern.new(rungs: [Rung], figure: Figure?) -> Pattern {
  proved require keeps_rules(rungs)

  // Whatever was woven is accepted again, step for step.
  claim result.rungs() is some(again) and again == rungs and result.figure == figure

  Pattern {
    figure,
    leader_x: rungs.map(rung => rung.leader.x),
    leader_y: rungs.map(rung => rung.leader.y),
    partner_x: rungs.map(rung => rung.partner.x),
    partner_y: rungs.map(rung => rung.partner.y),
  }
}

// A pattern comes back from the device, so this is none unless its steps keep the rules.
fn Pattern.rungs(self) -> List<Rung>? {
  claim if result is some(rungs) { keeps_rules(rungs) }

  size = @leader_x.size
  if @leader_y.size != size or @partner_x.size != size or @partner_y.size != size { return none }
  rungs = List.filled_by(size, i => {
    leader = Point { x: @leader_x[i], y: @leader_y[i] }
    dancer = Point { x: @partner_x[i], y: @partner_y[i] }
    Rung { leader, partner: dancer, is_joined: in_reach(dancer, leader) }
  })

  if are_fair(rungs) { rungs } else { none }
}

fn Pattern.partner_at(self, i: Int) -> Point { Point { x: @partner_x[i], y: @partner_y[i] } }

fn Pattern.crosses(self, area: Area) -> Bool {
  for i in 0..min(@partner_x.size, @partner_y.size) {
    if area.meets_line(@partner_at(max(i - 1, 0)), @partner_at(i)) { return true }
  }

  false
}

// A leader's pen stays on the floor, but a pattern's type would let it be too far off to reflect.
fn Pattern.can_reflect(self) -> Bool { @leader_x.all(x => room.width - x <= furthest) }

fn Pattern.reflection(self) -> Pattern {
  require @can_reflect()
  proved require @rungs() is not none
  claim never panics
  claim terminates
  claim result.rungs() is not none and result.mirrors(self)

  Pattern {
    ..self,
    leader_x: @leader_x.map(x => Coordinate(room.width - x)),
    partner_x: @partner_x.map(x => Coordinate(room.width - x)),
  }
}

// Every step is there, at the same height and as far from the other wall, in the same color.
spec fn Pattern.mirrors(self, other: Pattern) -> Bool {
  @figure == other.figure
    and are_opposite(@leader_x, other.leader_x)
    and are_opposite(@partner_x, other.partner_x)
    and @leader_y == other.leader_y
    and @partner_y == other.partner_y
}

spec fn are_opposite(these: [Coordinate], those: [Coordinate]) -> Bool {
  these.size == those.size and every i in 0..these.size { these[i] == 9600 - those[i] }
}

fn are_fair(rungs: [Rung]) -> Bool {
  proved require every rung in rungs { rung.is_joined == in_reach(rung.partner, rung.leader) }
  claim result == keeps_rules(rungs)

  for i in 1..rungs.size {
    (from, to) = (rungs[i - 1].partner, rungs[i].partner)
    if from != to and not rungs[i].is_joined { return false }
  }

  rungs.all(rung => room.floor.has(rung.partner))
}

// All that's drawn between putting the pen down and lifting it.
pub type Ribbon {
  pub readonly dry: List<Frozen<Swatch>> = [],
  pub readonly patterns: List<Frozen<Pattern>> = [],
  // The figures that began while it was being drawn.
  pub readonly figures: List<Figure> = [],
  wet: List<Rung> = [],
  turn: Turn? = none,
}
  claim keeps_rules(@wet)
  // Each swatch can be woven again from its pattern.
  claim @dry.size == @patterns.size
  claim every i in 0..@dry.size { @patterns[i].gives(@dry[i]) }

spec fn Pattern.gives(self, swatch: Swatch) -> Bool {
  if @rungs() returns found {
    found is some(rungs)
      and keeps_rules(rungs)
      and if weave(rungs, @figure) returns woven { woven == swatch }
  }
}

pub fn Ribbon.new() -> Ribbon { Ribbon {} }

// Whether the partner's trail goes through an area, as far as it has dried.
pub fn Ribbon.crosses(self, area: Area) -> Bool { @patterns.any(pattern => pattern.crosses(area)) }

// None of the partner's trail is in the area, wet or dry.
pub spec fn Ribbon.avoids(self, area: Area) -> Bool {
  not @crosses(area) and every i in 0..@wet.size {
    not area.meets_line(@wet[max(i - 1, 0)].partner, @wet[i].partner)
  }
}

// Weaves a finished ribbon again.
pub fn Ribbon.from_patterns(patterns: [Frozen<Pattern>], danced: [Figure]) -> Ribbon? {
  claim never panics
  claim terminates

  var dry = List<Frozen<Swatch>>()
  for pattern in patterns {
    dry.push(Frozen.of(weave(try pattern.rungs(), pattern.figure)))
  }

  Ribbon { dry, patterns, figures: danced }
}

// A finished ribbon's mirror image, left to right about the middle of the floor.
pub fn Ribbon.reflection(self) -> Ribbon {
  require @patterns.all(pattern => pattern.can_reflect())
  claim never panics
  claim terminates
  claim result.mirrors(self)

  Ribbon.from_patterns(@patterns.map(pattern => Frozen.of(pattern.reflection())), @figures)
    else never
}

pub spec fn Ribbon.mirrors(self, other: Ribbon) -> Bool {
  @figures == other.figures
    and @patterns.size == other.patterns.size
    and every i in 0..@patterns.size { @patterns[i].mirrors(other.patterns[i]) }
}

// The points that the leader and the partner went through, however they were timed or colored.
pub fn Ribbon.trails(self) -> (List<Point>, List<Point>) {
  var led = @patterns.flat_map(pattern => points(pattern.leader_x, pattern.leader_y))
  var followed = @patterns.flat_map(pattern => points(pattern.partner_x, pattern.partner_y))
  led.dedup()
  followed.dedup()
  (led, followed)
}

fn points(xs: [Coordinate], ys: [Coordinate]) -> List<Point> {
  List.filled_by(xs.size, i => Point { x: xs[i], y: ys[i] })
}

pub fn Ribbon.record(edit self, now: Dance) {
  claim never panics
  claim terminates
  claim @wet.last() is some(last)
    and last.leader == now.partner.leader
    and last.partner == now.partner.at

  claim every area in now.partner.plan.furniture {
    if (old self).avoids(area) { @avoids(area) }
  }

  // However little the pens move, a line that has begun has ink to show.
  claim if @wet_swatch() returns wet_end { wet_end is not none or not @dry.is_empty() }

  rung = Rung {
    leader: now.partner.leader,
    partner: now.partner.at,
    is_joined: now.partner.is_holding,
  }

  // If ticks were missed or a new dance has begun, joining up would draw a step that wasn't taken.
  if @wet.last() is some(last) and not last.leads_to(rung, now.partner.plan) {
    @let_dry()
    @wet.clear()
  }

  if @wet.last() != rung { @wet.push(rung) }
  if now.count.figure() is some(figure) and now.count.ticks_danced() == 0 { @figures.push(figure) }
  if now.count.turn != @turn or @wet.size >= longest_swatch {
    if @wet.size > 1 { @let_dry() }  // A dot stays wet, since it may yet grow into a line.
    @turn = now.count.turn
  }
}

// The last rung is kept to start the next swatch, so that there's no gap between the two.
pub fn Ribbon.let_dry(edit self) {
  claim every area: Area {
    if (old self).avoids(area) { @avoids(area) }
  }

  rungs = @rungs_to_weave() else return
  @dry.push(Frozen.of(weave(rungs, @turn?.figure)))
  @patterns.push(Frozen.of(Pattern(rungs, @turn?.figure)))
  @wet.remove_range(0, @wet.size - 1)
}

pub fn Ribbon.wet_swatch(self) -> Swatch? { weave(try @rungs_to_weave(), @turn?.figure) }

fn Ribbon.rungs_to_weave(self) -> List<Rung>? {
  match @wet {
    [only] if @dry.is_empty() => [only, only]  // Each pen leaves a dot.
    [] | [_] => none
    else => @wet
  }
}

fn weave(rungs: [Rung], figure: Figure?) -> Swatch {
  proved require keeps_rules(rungs)

  (front, back) = faces(rungs)
  Swatch {
    figure,
    leader_trail: line(rungs.map(rung => rung.leader)),
    partner_trail: line(rungs.map(rung => rung.partner)),
    laces: laced(rungs).map(rung => line([rung.leader, rung.partner])).join(""),
    front,
    back,
  }
}

fn line(points: [Point]) -> Text { "M" + points.map(point => "{point.x},{point.y}").join(" ") }

// The floor that the joined hands swept over, divided by which way they swept it.
fn faces(rungs: [Rung]) -> (Text, Text) {
  var front = "", back = ""
  for i in 1..rungs.size {
    (a, b) = (rungs[i - 1], rungs[i])
    if not (a.is_joined and b.is_joined) { continue }
    patch = line([a.leader, b.leader, b.partner, a.partner])
    twist = Vector.between(a.leader, b.partner).cross(Vector.between(b.leader, a.partner))
    if twist >= 0.0 { front.add(patch) } else { back.add(patch) }
  }

  (front, back)
}

// The rungs that get a lace.
fn laced(rungs: [Rung]) -> List<Rung> {
  proved require keeps_rules(rungs)
  claim every rung in result { rungs.has(rung) and in_reach(rung.partner, rung.leader) }

  var chosen = List<Rung>()
  var last = rungs.first() else return chosen
  for rung in rungs {
    moved = max(distance(last.leader, rung.leader), distance(last.partner, rung.partner))
    if not rung.is_joined or moved < lace_spacing { continue }
    chosen.push(rung)
    last = rung
  }

  chosen
}

// Turns a figure's shape into steps to suggest, on a floor that has furniture. Nothing here has to
// be right for the rules to hold, since the partner refuses any step that would break one.
import math { tau }
import ./choreography { Stance }
import ./figures { Count, Figure, ticks_per_beat }
import ./geometry { Point }
import ./partner { Partner, arms_length, is_stride, longest_stride }
import ./reading
import ./vector { Vector }
import ./wayfinding { Ways }

// The "last moment" of drawing, in ticks.
const moment = ticks_per_beat * 5 / 4

// These leave a little in hand for rounding.
const full_stretch = F64(arms_length - 20)
const full_speed = F64(longest_stride - 5)

// If it can't head for its goal or the leader, the partner tries all round it, with short steps
// first.
const lunges: List<Vector> = [0.25, 0.5, 1.0].flat_map(
  share => List.filled_by(16, i => Vector.polar(share * full_speed, F64(i) * tau / 16.0))
)

pub type Footwork {
  pub readonly ways: Frozen<Ways>,
  // Where the leader has drawn in the last moment. It's empty while the pen is up.
  trail: List<Point> = [],
  velocity: Vector = Vector {},
  now: Stance,
  opening: Stance,
  // How fast the partner is swinging about the leader, which gives its movements some weight.
  swing: Vector = Vector {},
  // Where the partner last stood by open floor, and then its steps from there into a crack.
  way_in: List<Point>,
}

pub fn Footwork.new(ways: Frozen<Ways>, dancer: Partner) -> Footwork {
  offset = Vector.between(dancer.leader, dancer.at)
  stance = Stance { leader: Vector.at(dancer.leader), offset, heading: 0.0 }
  Footwork { ways, now: stance, opening: stance, way_in: [dancer.at] }
}

// Takes in the leader's newest move, before the partner has answered it.
pub fn Footwork.watch(edit self, dancer: Partner, leader: Point, is_drawing: Bool) {
  // A twirling partner can't see the leader, so it takes a beat to look again afterward.
  if is_drawing and dancer.twirl.is_empty() { @trail.push(leader) } else { @trail.clear() }
  if @trail.size > moment { _ = @trail.remove(0) }
  @velocity = Vector.between(dancer.leader, leader)
  offset = Vector.between(dancer.leader, dancer.at)
  @now = Stance { leader: Vector.at(leader), offset, heading: @now.heading + @veer(is_drawing) }
}

// Keeping hold can pull the partner into a crack between two pieces, where no waypoint leads.
pub fn Footwork.note_step(edit self, to: Point) {
  ways = @ways
  if ways.is_by_open_floor(to) { @way_in.clear() }
  if @way_in.find_where(from => is_stride(ways.plan, from, to)) is some(earliest) {
    @way_in.truncate(earliest + 1)
  }

  if @way_in.last() != to { @way_in.push(to) }
}

// The partner's next step back out of a crack, or none if it isn't in one.
pub fn Footwork.way_out(self) -> Point? {
  if @way_in.size < 2 { none } else { @way_in[@way_in.size - 2] }
}

// The heading turns with the distance traveled, so a trembling hand doesn't spin the couple round.
// At rest they turn to face up or down the page, where neither pen hides the other.
fn Footwork.veer(self, is_drawing: Bool) -> F64 {
  facing = Vector.polar(1.0, @now.heading)
  if not is_drawing and @velocity.length() < 1.0 {
    return facing.angle_to(Vector { y: if facing.y < 0.0 { -1.0 } else { 1.0 } }) * 0.06
  }

  facing.angle_to(@velocity) * min(@velocity.length() / 300.0, 0.25)
}

// This is none until there's enough of a line to read.
pub fn Footwork.choice(self) -> Figure? {
  if @trail.size < ticks_per_beat / 2 { return none }
  seen = reading.read_trail(@trail, @now.side())
  reading.choose(seen.pace, seen.curve)
}

pub fn Footwork.open(edit self, figure: Figure, dancer: Partner) {
  @opening = Stance { ..@now, offset: Vector.between(dancer.leader, dancer.at) }

  // A wiggle points every way in turn, so a mirror is lined up with the line through its middle.
  if figure == :mirror {
    @opening.leader = reading.middle(@trail)
    @opening.heading = reading.course(@trail)
  }

  // A partner who's tucked right in may be facing a wall, where it couldn't even sway.
  if figure == :twirl and @opening.offset.length() < 30.0 {
    @opening.offset = @roomiest_way(@now.leader).at_most(30.0)
  }
}

fn Footwork.roomiest_way(self, from: Vector) -> Vector {
  reaches = List.filled_by(8, i => Vector.polar(full_stretch, (F64(i) + 0.5) * tau / 8.0))
  reaches.max_by(way => @ways.open_share(from, from + way)) else never
}

// Every step of a twirl round the spot where the leader stood as the figure opened.
pub fn Footwork.twirl_steps(self) -> List<Point> {
  claim result.size == Figure.twirl.ticks()

  List.filled_by(Figure.twirl.ticks(), tick => (@opening.leader + @offset(:twirl, tick)).point())
}

fn Footwork.offset(self, figure: Figure, tick: Int) -> Vector {
  choreography.offset(figure, F64(tick + 1) / F64(figure.ticks()), @opening, @now)
}

// The figure's own step comes first, except in a crack. The others just try to keep hold.
pub fn Footwork.suggest(edit self, from: Point, count: Count) -> List<Point> {
  ideal = match count.figure() {
    // A twirl has its steps planned, so it only gets here if the leader has broken it.
    none | some(:twirl) => choreography.walking_offset(@now)
    some(figure) => @offset(figure, count.ticks_danced())
  }

  @swing = @swing * 0.45 + (@tucked_in(ideal) - @now.offset) * 0.14
  swung_to = @now.leader + (@now.offset + @swing).at_most(full_stretch)

  // Staying in the leader's sight stops the two from going opposite ways round a bench.
  goal = @now.leader.toward(swung_to, @ways.open_share(@now.leader, swung_to))
  pace = min(@velocity.length() * 1.5 + 110.0, full_speed)
  var steps: List<Point> = [@step_toward(from, goal, pace), @step_toward(from, @now.leader, pace)]
  if @way_out() is some(step) { steps.insert(0, step) }

  // Right against a piece, every slanting step is refused, which could hold up the walk to a line.
  if @trail.is_empty() { steps.push(@ways.nearest_open(Vector.at(from)).point()) }
  steps.push(from)
  for lunge in lunges { steps.push((Vector.at(from) + lunge).point()) }

  steps
}

// The partner draws in close to pass furniture, and looks a little ahead to do so in good time.
fn Footwork.tucked_in(self, offset: Vector) -> Vector {
  here = @ways.open_share(@now.leader, @now.leader + offset)
  soon = @now.leader + (@velocity * 6.0).at_most(500.0)
  ahead = @ways.open_share(soon, soon + offset)
  offset * min(here, max(ahead, 0.3))
}

fn Footwork.step_toward(self, from: Point, goal: Vector, pace: F64) -> Point {
  start = Vector.at(from)
  (start + (@ways.waypoint(start, goal) - start).at_most(pace)).point()
}

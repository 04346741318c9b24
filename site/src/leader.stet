// The person's own pen. While it's down it goes wherever they draw, even across the furniture.
// While it's up it walks the partner over to the pointer, so that a line can start anywhere.
import ./dance { Dance }
import ./room
import ./vector { Vector }

// This is in millimeters a tick, and is a little less than the partner can manage.
const walking_speed = 300.0

// The share of the way to the pointer that the pen covers in a tick, which steadies the line.
const eagerness = 0.3

// This is in ticks, and is about three times the longest that it takes to walk to a line.
const longest_walk = 240

type Move = draw(Vector) | lift
data Cue { move: Move, given_at: F64 }

pub type Leader {
  pub readonly at: Vector,
  pub readonly is_down: Bool = false,
  pub readonly pointer: Vector,
  pub readonly is_pressed: Bool = false,
  // What the person has drawn and the pen hasn't yet, as when it's still walking to a touch.
  backlog: List<Cue> = [],
  // The page's time, in pulses. A pulse is as long as a tick that isn't hurried.
  pub readonly clock: F64 = 0.0,
  is_fetching: Bool = false,
  is_rescuing: Bool = false,
  // How long the pen has been walking to its next line.
  ticks_walked: Int = 0,
  // The arrow keys set a course, and the pointer's glide eases toward it, which rounds the corners.
  pub course: Vector = Vector {},
  glide: Vector = Vector {},
}

pub fn Leader.new(at: Vector) -> Leader { Leader { at, pointer: at } }

pub fn Leader.aim(edit self, spot: Vector) {
  @pointer = Vector {
    x: spot.x.clamp(F64(room.floor.left), F64(room.floor.right)),
    y: spot.y.clamp(F64(room.floor.top), F64(room.floor.bottom)),
  }
}

fn Leader.cue(edit self, move: Move, after: F64 = 0.0) {
  @backlog.push(Cue { move, given_at: @clock + after })
}

pub fn Leader.press(edit self) {
  @is_pressed = true
  @cue(:draw(@pointer))
}

pub fn Leader.release(edit self) {
  if not @is_pressed { return }
  @is_pressed = false
  @cue(:draw(@pointer))
  @cue(:lift)
}

// Whether the pen is drawing a line, or has one still to draw.
pub fn Leader.is_busy(self) -> Bool { @is_down or not @backlog.is_empty() }

// Whether it has drawn all that's known of the line so far.
pub fn Leader.is_waiting(self) -> Bool { @is_down and @backlog.is_empty() }

// Whether the hand has finished a line that the pen hasn't.
pub fn Leader.owes_line(self) -> Bool { @backlog.any(cue => cue.move is :lift) }

pub fn Leader.most_ticks_to_finish(self) -> Int { @backlog.size * longest_walk }

// Lifts the pen at once, and forgets what it had left to draw.
pub fn Leader.stop(edit self) { self = Leader(@at) }

// Takes in one pulse of the hand's movement, which may have come before or after the clock's time.
pub fn Leader.follow_hand(edit self, after: F64 = 0.0) {
  claim never panics
  claim terminates

  @glide = @glide.toward(@course, 0.1)
  @aim(@pointer + @glide)
  if @is_pressed { @cue(:draw(@pointer), after: after) }
}

pub fn Leader.pass_time(edit self, pulses: F64) { @clock += pulses }

// How many pulses the pen is behind the hand.
pub fn Leader.lag(self) -> F64 {
  claim never panics
  claim terminates

  @clock - (@backlog.first()?.given_at else @clock)
}

// Whether it's drawing, and isn't yet easing into the line's end.
pub fn Leader.is_partway(self) -> Bool { @is_down and not @is_ending_line() }

// Whether it has had to walk to its next line. Even a pen that was hovering there takes one step.
pub fn Leader.has_walked(self) -> Bool { @ticks_walked > 1 }

// Takes one step toward the hand's next move, or toward the pointer if there's none.
pub fn Leader.tick(edit self, couple: Dance) {
  claim never panics
  claim terminates

  // What the hand did is taken in order, and no two of its moves share a tick of the dance.
  claim identical(@backlog, old @backlog) or identical(@backlog[..], (old @backlog)[1..])

  match @backlog.first()?.move {
    none => @walk(@pointer, eagerness, couple)
    some(:draw(spot)) if @is_down => @draw(spot)
    some(:draw(spot)) => @approach_line(spot, couple)
    some(:lift) => {
      @is_down = false
      _ = @backlog.remove(0)
    }
  }
}

// Walks toward the start of a line, or begins the line if the pens are there and hand in hand.
fn Leader.approach_line(edit self, spot: Vector, couple: Dance) {
  proved require not @backlog.is_empty()

  start = couple.ways().nearest_open(spot)
  if (start - @at).length() < 1.0 and couple.partner.is_holding {
    @at = start
    _ = @backlog.remove(0)
    @is_down = true
    @is_rescuing = false
    @ticks_walked = 0
  } else {
    @walk(spot, 1.0, couple)
    if @ticks_walked < longest_walk { @ticks_walked += 1 }
  }
}

fn Leader.is_ending_line(self) -> Bool {
  @backlog[..min(@backlog.size, 2)].any(cue => cue.move is :lift)
}

// It's only tested that the pens find their way, and a line that they never reached would hold up
// every later one. So as a last resort, a new dance begins at its start.
pub fn Leader.leap_if_lost(edit self, edit couple: Dance) {
  claim never panics
  claim terminates

  if @ticks_walked < longest_walk { return }
  some(:draw(spot)) = @backlog.first()?.move else return
  @at = couple.ways().nearest_open(spot)
  @ticks_walked = 0
  couple = Dance(couple.ways(), @at.point())
}

fn Leader.draw(edit self, spot: Vector) {
  proved require not @backlog.is_empty()

  @at = @at.toward(spot, eagerness)

  // The pen finishes its line before it lifts.
  if @is_ending_line() and (spot - @at).length() > 5.0 { return }
  _ = @backlog.remove(0)
}

// If the partner was left waiting, the pen goes back for it first.
fn Leader.walk(edit self, goal: Vector, share: F64, couple: Dance) {
  if @is_rescuing or couple.way_out_of_crack() is not none { return @rescue(couple) }
  (ways, dancer) = (couple.ways(), couple.partner)
  partner_at = Vector.at(dancer.at)
  @is_fetching = not dancer.is_holding or (@is_fetching and not ways.is_in_sight(@at, partner_at))
  end = if @is_fetching { partner_at } else { ways.nearest_open(goal) }
  speed = min((end - @at).length() * share, walking_speed)
  @at += (ways.waypoint(@at, end) - @at).at_most(speed)
}

// The pen goes over the furniture to a partner who's in a crack, and leads it out to open floor.
fn Leader.rescue(edit self, couple: Dance) {
  way_out = couple.way_out_of_crack().map(Vector.at)
  gap = (way_out else couple.ways().nearest_open(Vector.at(couple.partner.at))) - @at
  @at += gap.at_most(walking_speed)
  @is_rescuing = way_out is not none or gap.length() > walking_speed
}

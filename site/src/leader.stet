// The person's own pen. While it's down it goes wherever they draw, even across the furniture.
// While it's up it walks the partner over to the pointer, so that a line can start anywhere.
import ./partner { Partner }
import ./room
import ./vector { Vector }
import ./wayfinding

// This is in millimeters a tick, and is a little less than the partner can manage.
const walking_speed = 300.0

// The share of the way to the pointer that the pen covers in a tick, which steadies the line.
const eagerness = 0.3

// This is in ticks, and is about three times the longest that it takes to walk to a line.
const longest_walk = 120

type Cue = draw(Vector) | lift

pub type Leader {
  pub readonly at: Vector,
  pub readonly is_down: Bool = false,
  pub readonly pointer: Vector,
  pub readonly is_pressed: Bool = false,
  // What the person has drawn and the pen hasn't yet, as when it's still walking to a touch.
  backlog: List<Cue> = [],
  is_fetching: Bool = false,
  // The arrow keys set a course, and the pointer's glide eases toward it, which rounds the corners.
  pub course: Vector = Vector {},
  glide: Vector = Vector {},
}

pub fn Leader.new(at: Vector) -> Leader { Leader { at, pointer: at } }

pub fn Leader.aim(edit self, spot: Vector) {
  @pointer = Vector {
    x: spot.x.clamp(F64(room.floor.left), F64(room.floor.right)),
    y: spot.y.clamp(F64(room.floor.top), F64(room.floor.bottom)),
  }
}

pub fn Leader.press(edit self) {
  @is_pressed = true
  @backlog.push(:draw(@pointer))
}

pub fn Leader.release(edit self) {
  if not @is_pressed { return }
  @is_pressed = false
  @backlog.push(:draw(@pointer))
  @backlog.push(:lift)
}

// Whether the pen is drawing a line, or has one still to draw.
pub fn Leader.is_busy(self) -> Bool { @is_down or not @backlog.is_empty() }

pub fn Leader.most_ticks_to_finish(self) -> Int { @backlog.size * longest_walk }

// Lifts the pen at once, and forgets what it had left to draw.
pub fn Leader.stop(edit self) { self = Leader(@at) }

pub fn Leader.tick(edit self, dancer: Partner) {
  claim never panics
  claim terminates

  @glide = @glide.toward(@course, 0.1)
  @aim(@pointer + @glide)
  if @is_pressed { @backlog.push(:draw(@pointer)) }
  match @backlog.first() {
    none => @walk(@pointer, eagerness, dancer)
    some(:draw(spot)) if @is_down => @draw(spot)
    some(:draw(spot)) => {
      has_arrived = (wayfinding.nearest_open(spot) - @at).length() < 1.0
      if has_arrived and dancer.is_holding { @is_down = true } else { @walk(spot, 1.0, dancer) }
    }
    some(:lift) => {
      @is_down = false
      _ = @backlog.remove(0)
    }
  }
}

fn Leader.draw(edit self, spot: Vector) {
  @at = @at.toward(spot, eagerness)
  gap = (spot - @at).length()
  cues_done = match @backlog {
    [_, :lift, ..] if gap > 5.0 => 0                 // The pen finishes its line before it lifts.
    [_, :draw(_), :draw(_), ..] if gap < 250.0 => 2  // It catches up where the line is slow.
    else => 1
  }

  @backlog.remove_range(0, cues_done)
}

// If the partner was left waiting, the pen goes back for it first.
fn Leader.walk(edit self, goal: Vector, share: F64, dancer: Partner) {
  partner_at = Vector.at(dancer.at)
  @is_fetching =
    not dancer.is_holding or (@is_fetching and not wayfinding.is_in_sight(@at, partner_at))
  end = if @is_fetching { partner_at } else { wayfinding.nearest_open(goal) }
  speed = min((end - @at).length() * share, walking_speed)
  @at += (wayfinding.waypoint(@at, end) - @at).at_most(speed)
}

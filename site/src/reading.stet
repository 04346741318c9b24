// The partner reads the last moment of drawing, and chooses a figure to suit it.
import ./figures { Figure }
import ./geometry { Point }
import ./vector { Vector }

pub type Pace = still | slow | steady | quick
pub type Curve = straight | wavy | looping | toward_partner | away_from_partner
pub data Reading { pace: Pace, curve: Curve }

// Which side of the leader the partner is on, as they face the way that they're going.
pub table Side | sign: F64 {
  left         | -1.0
  right        | 1.0
}

// A hand trembles, so movement is only counted once it adds up to this many millimeters.
const shortest_leg = 70.0

// The trail has the leader's position at each tick.
pub fn read_trail(trail: [Point], partner_side: Side) -> Reading {
  legs = legs_of(trail)
  speed = legs.sum(leg => leg.length()) / F64(max(trail.size - 1, 1))
  Reading { pace: pace_of(speed), curve: curve_of(legs, partner_side) }
}

pub fn middle(trail: [Point]) -> Vector {
  var total = Vector {}
  for point in trail { total += Vector.at(point) }

  total / F64(max(trail.size, 1))
}

// The angle at which the trail is going overall.
pub fn course(trail: [Point]) -> F64 {
  half = trail.size / 2
  (middle(trail[half..]) - middle(trail[..half])).angle()
}

fn legs_of(trail: [Point]) -> List<Vector> {
  var legs = List<Vector>()
  var from = trail.first() else return legs
  for point in trail {
    leg = Vector.between(from, point)
    if leg.length() < shortest_leg { continue }
    legs.push(leg)
    from = point
  }

  legs
}

// The speed is in millimeters a tick.
fn pace_of(speed: F64) -> Pace {
  if speed < 5.0 { return :still }
  if speed < 22.0 { return :slow }
  if speed < 110.0 { :steady } else { :quick }
}

fn curve_of(legs: [Vector], partner_side: Side) -> Curve {
  // The bend is in radians toward the partner. A wiggle is told by the widest swing each way, since
  // adding up every turn would make one out of a shaky line.
  var bend = 0.0, least = 0.0, most = 0.0, swing_toward = 0.0, swing_away = 0.0
  for i in 1..legs.size {
    turn = legs[i - 1].angle_to(legs[i])

    // A line that doubles straight back has turned neither left nor right, and isn't a loop.
    if turn.abs() > 2.8 { return :wavy }
    bend += turn * partner_side.sign
    least = min(least, bend)
    most = max(most, bend)
    swing_toward = max(swing_toward, bend - least)
    swing_away = max(swing_away, most - bend)
  }

  // A wiggle can end up facing as much as half a turn from how it began.
  if bend.abs() > 3.2 { return :looping }
  if min(swing_toward, swing_away) > 0.9 { return :wavy }
  if bend.abs() < 0.5 { return :straight }
  if bend > 0.0 { :toward_partner } else { :away_from_partner }
}

// A sway isn't here, because it's what the partner does when there's no room for a twirl.
pub table choose(pace: Pace, curve: Curve) -> Figure {
  :still  | _                  => :twirl
  _       | :wavy              => :mirror
  _       | :looping           => :orbit
  :quick  | _                  => :promenade
  _       | :toward_partner    => :under_arm
  _       | :away_from_partner => :swing_out
  :slow   | :straight          => :orbit
  :steady | :straight          => :side_step
}

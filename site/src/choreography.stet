// The shape of each figure. An offset says where the partner would like to be, measured from the
// leader, on a floor with no furniture.
import math { pi, tau }
import ./figures { Figure }
import ./reading { Side }
import ./vector { Vector }

pub const walking_gap = 480.0

const gap_to_mirror = 270.0

// Twice this is nearly arm's length.
const furthest_from_mirror = 470.0

// How the couple are standing. The heading is the angle at which the leader has been traveling.
pub data Stance { leader: Vector, offset: Vector, heading: F64 }

pub fn Stance.side(self) -> Side {
  if Vector.polar(1.0, @heading).cross(@offset) > 0.0 { :right } else { :left }
}

// Between figures, the two walk side by side.
pub fn walking_offset(now: Stance) -> Vector {
  Vector.polar(walking_gap, now.heading + now.side().sign * pi / 2.0)
}

// `opening` is the stance in which the figure began, and `progress` runs from 0 to 1.
pub fn offset(figure: Figure, progress: F64, opening: Stance, now: Stance) -> Vector {
  sign = opening.side().sign
  beside = now.heading + sign * pi / 2.0
  (half_turn, whole_turn) = (pi * progress, tau * progress)
  shape = match figure {
    :side_step => Vector.polar(560.0 + 290.0 * (2.5 * (2.0 * whole_turn).sin()).tanh(), beside)
    :orbit => Vector.polar(640.0, opening.offset.angle() - sign * 2.0 * whole_turn)
    :twirl => rosette(opening.offset.angle(), sign * whole_turn)
    :mirror => mirrored_offset(opening, now.leader)
    :under_arm => Vector.polar(560.0 * half_turn.cos(), beside)
      + Vector.polar(90.0 * half_turn.sin(), now.heading)
    :swing_out =>
      Vector.polar(400.0 + 550.0 * half_turn.sin(), beside + sign * 0.4 * whole_turn.sin())
    :promenade => Vector.polar(340.0, beside + sign * 0.6)
    :sway => Vector.polar(560.0, opening.offset.angle() + 0.7 * whole_turn.sin())
  }

  // Each figure grows out of the last, over half a beat.
  opening.offset.toward(shape, eased(progress * F64(figure.beats) * 2.0))
}

fn eased(share: F64) -> F64 { (1.0 - (pi * min(share, 1.0)).cos()) / 2.0 }

// Spinning one way while circling the other draws five petals. The flower also turns by half a
// petal as it's drawn. That doesn't carry over to the next twirl, which mostly retraces this one.
fn rosette(start: F64, turned: F64) -> Vector {
  facing = start + turned / 10.0
  Vector.polar(430.0, facing + turned) + Vector.polar(330.0, facing - 4.0 * turned)
}

// The mirror stands beside the line along which the leader was traveling when the figure began.
fn mirrored_offset(opening: Stance, leader: Vector) -> Vector {
  across = Vector.polar(1.0, opening.heading + opening.side().sign * pi / 2.0)
  to_mirror = gap_to_mirror - (leader - opening.leader).dot(across)
  across * (2.0 * to_mirror.clamp(-furthest_from_mirror, furthest_from_mirror))
}

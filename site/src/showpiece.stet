// A dance that the page leads by itself, to show what to do. Only the leader's line is written
// here, and the partner answers it as it would anyone's.
import math { pi, tau }
import ./figures { ticks_per_beat }
import ./vector { Vector }

// An arc that turns right by some half turns, and may wiggle on the way.
data Passage { beats: Int, length: F64 = 0.0, turn: F64 = 0.0, wiggles: F64 = 0.0 }

pub const start = Vector { x: 1050.0, y: 2400.0 }

const passages: List<Passage> = [
  Passage { beats: 4 },
  Passage { beats: 2, length: 2000.0, turn: 0.12 },
  Passage { beats: 4, length: 3500.0, turn: -0.09, wiggles: 5.0 },
  Passage { beats: 5, length: 5300.0, turn: 1.13 },
  Passage { beats: 5, length: 3100.0, turn: -0.2 },
  Passage { beats: 2, length: 2100.0, turn: 0.16 },
  Passage { beats: 5 },
]

// Where the pointer is at each tick.
pub fn path() -> List<Vector> {
  var spots = List<Vector>(), at = start, heading = -0.25
  for passage in passages {
    ticks = passage.beats * ticks_per_beat
    for tick in 1..=ticks {
      heading += pi * passage.turn / F64(ticks)
      at += Vector.polar(passage.length / F64(ticks), heading)
      wiggle = 210.0 * (tau * passage.wiggles * F64(tick) / F64(ticks)).sin()
      spots.push(at + Vector.polar(wiggle, heading + pi / 2.0))
    }
  }

  spots
}

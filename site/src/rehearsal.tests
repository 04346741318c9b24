// Drives the page's own loop without a page, and takes notes on each tick.
import ./duet { Duet }
import ./vector { Vector }
import ./wayfinding { Ways }

// The first tick of a line, and how many the pens spent walking to it.
pub data Start { at: Vector, is_holding: Bool, ticks_walked: Int }

pub data Notes {
  ticks: Int = 0,
  // Where the leader and the partner were, at each tick with the pen down.
  drawn: List<Vector> = [],
  followed: List<Vector> = [],
  line_starts: List<Start> = [],
  line_ends: List<Vector> = [],
  ticks_walked: Int = 0,
  // Whether any pulse has had more than one tick.
  has_hurried: Bool = false,
  last_tick_at: F64? = none,
}

fn Notes.add(edit self, danced: Duet) {
  (at, dancer) = (danced.pen.at, danced.couple.partner)
  was_down = @line_starts.size > @line_ends.size
  if danced.pen.is_down {
    if not was_down {
      ticks_walked = replace(edit @ticks_walked, 0)
      @line_starts.push(Start { at, is_holding: dancer.is_holding, ticks_walked })
    }

    @drawn.push(at)
    @followed.push(Vector.at(dancer.at))
  } else if was_down {
    @line_ends.push(at)
  } else if danced.pen.is_busy() {
    @ticks_walked += 1
  }

  @ticks += 1
  if @last_tick_at == danced.pen.clock { @has_hurried = true }
  @last_tick_at = danced.pen.clock
}

pub data Rehearsal { duet: Duet, now: F64 = 0.0, notes: Notes = Notes {} }

pub fn Rehearsal.new(ways: Frozen<Ways>, spot: Vector) -> Rehearsal {
  Rehearsal { duet: Duet(ways, spot, 0.0) }
}

pub fn Rehearsal.frame(edit self, length: F64) {
  @now += length
  @duet.frame(@now, length, danced => @notes.add(danced))
  @expect_same_dance()
}

// This is for a test that aims the pen itself, as a hand would that's heard from at every pulse.
pub fn Rehearsal.pulses(edit self, count: Int) {
  for _ in 0..count {
    @duet.pen.follow_hand(after: 1.0)
    @duet.pulse(danced => @notes.add(danced))
  }

  @expect_same_dance()
}

pub fn Rehearsal.tick(edit self) { @duet.tick(danced => @notes.add(danced)) }

// Pens that get lost leap to their line in a new dance, which mustn't pass for finding the way.
fn Rehearsal.expect_same_dance(self) { expect @duet.couple.count.tick == @notes.ticks }

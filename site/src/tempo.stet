// How many ticks the dance has in a pulse. That's one, unless the pen has to catch up with the
// hand. A lag says how far behind it is, in pulses.
import ./figures { ticks_per_beat }

// A spurt multiplies the tempo. It ends at a smaller lag than it begins at, so it doesn't flicker.
table Spurt | speedup: Int | begins_over: F64    | ends_at: F64 {
  // Walking to a touch and easing into a line's end take a while even at leisure, so this only
  // begins after a whole beat.
  hurry     | 4            | F64(ticks_per_beat) | 2.0
  // Partway along a line, a much smaller lag shows. A hand's reports wobble by a little less.
  chase     | 2            | 3.0                 | 1.0
}

fn Spurt.is_due(self, is_under_way: Bool, lag: F64) -> Bool {
  lag > if is_under_way { @ends_at } else { @begins_over }
}

fn Spurt.factor(self, is_under_way: Bool) -> Int {
  if is_under_way { @speedup } else { 1 }
}

// However many ticks it takes, the lag is kept under this. That leaves a quarter of a second in
// which to show a stroke and keep it.
const longest_lag = 45.0

// Which spurts are under way. Both can be at once.
pub type Tempo { pub readonly is_hurrying: Bool = false, is_chasing: Bool = false }

pub fn Tempo.new() -> Tempo { Tempo {} }

// Sets the tempo after a tick. A walk is no wobble, so even a short one begins a chase.
pub fn Tempo.follow(edit self, lag: F64, is_partway: Bool, is_after_walk: Bool) {
  claim never panics
  claim terminates

  @is_hurrying = Spurt.hurry.is_due(@is_hurrying, lag)
  @is_chasing = is_partway and Spurt.chase.is_due(@is_chasing or is_after_walk, lag)
}

// Whether a pulse needs another tick, after those that it has had.
pub fn Tempo.needs_tick(self, ticks_so_far: Int, lag: F64) -> Bool {
  ticks = Spurt.hurry.factor(@is_hurrying) * Spurt.chase.factor(@is_chasing)
  ticks_so_far < ticks or lag >= longest_lag
}

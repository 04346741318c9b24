// Turns the browser's reports of the hand into the pen's pulses. Each report says when it happened,
// so a line keeps its shape and its pace however late the page hears of it.
import ./leader { Leader }
import ./vector { Vector }

pub const milliseconds_per_pulse = 1000.0 / 60.0

// A still hand isn't reported. So one that has been silent for longer than this was resting.
const patience = 2.0 * milliseconds_per_pulse

// The reports that pile up during a long frame may only be handed over a few frames later.
const long_frame = 110.0
const frames_to_hand_over = 5

// After this long with no frame and no report, the device was asleep and not just busy.
const longest_silence = 60_000.0

// The times are in milliseconds, on the clock that frames and events share.
pub type Hand {
  // The pen has been told all that the hand did up to this time.
  followed_to: F64,
  next_pulse: F64,
  last_move: F64,
  // The times of the last few frames, oldest first.
  frames: List<F64> where not it.is_empty(),
  // The time of the last frame before the pointer was last heard from.
  heard_after: F64,
}

pub fn Hand.new(now: F64) -> Hand {
  Hand {
    followed_to: now,
    next_pulse: now + milliseconds_per_pulse,
    last_move: now,
    frames: [now],
    heard_after: now,
  }
}

fn Hand.last_frame(self) -> F64 { @frames[@frames.size - 1] }

pub fn Hand.begin_frame(edit self, edit pen: Leader, now: F64) {
  times = @frames[max(@frames.size - frames_to_hand_over, 0)..] + [now]
  var rested_to = min(@last_frame(), now - patience)
  for i in 1..times.size {
    if times[i] - times[i - 1] > long_frame { rested_to = min(rested_to, times[i - 1] - patience) }
  }

  // While reports keep coming, more are on their way, however late they run.
  if now - @heard_after > patience + milliseconds_per_pulse / 2.0 { @rest(edit pen, rested_to) }
  @frames = times
}

// Brings the pen up to the time of a report, such as a key's, in which the pointer didn't move.
pub fn Hand.catch_up(edit self, edit pen: Leader, time: F64) {
  @go_back_to(time)
  @rest(edit pen, time)
}

// The pointer glides evenly to each report, from the one before or from where it was resting.
pub fn Hand.move(edit self, edit pen: Leader, spot: Vector, time: F64) {
  was_resting = time - @last_move > patience
  @go_back_to(if was_resting { time } else { min(@last_move, time) })
  @rest(edit pen, max(@followed_to, time - patience))
  from = copy pen.pointer
  while @next_pulse <= time {
    pen.aim(from.toward(spot, (@next_pulse - @followed_to) / (time - @followed_to)))
    @pulse(edit pen)
  }

  pen.aim(spot)
  @followed_to = time
  @last_move = time
  @heard_after = @last_frame()
}

// A line's pulses are counted from its press.
pub fn Hand.press(edit self, edit pen: Leader, spot: Vector, time: F64) {
  @release(edit pen, time)  // The keys or a finger may have left a line in hand.
  self = Hand { ..Hand(time), frames: @frames, heard_after: @last_frame() }
  pen.aim(spot)
  pen.press()
}

pub fn Hand.release(edit self, edit pen: Leader, time: F64) {
  @catch_up(edit pen, time)
  pen.release()
}

// If the hand was wrongly taken to be resting, its line goes on after that pause and loses nothing.
fn Hand.go_back_to(edit self, time: F64) {
  if time >= @followed_to { return }
  pulses_since = ((@next_pulse - time) / milliseconds_per_pulse).ceil() - 1.0
  @next_pulse -= pulses_since * milliseconds_per_pulse
  @followed_to = time
}

fn Hand.rest(edit self, edit pen: Leader, end: F64) {
  if end - @followed_to > longest_silence { @next_pulse = end }
  while @next_pulse <= end { @pulse(edit pen) }

  @followed_to = max(@followed_to, end)
}

fn Hand.pulse(edit self, edit pen: Leader) {
  pen.follow_hand(after: (@next_pulse - @last_frame()) / milliseconds_per_pulse)
  @next_pulse += milliseconds_per_pulse
}

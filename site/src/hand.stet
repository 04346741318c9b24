// Turns the browser's reports of the hand into the pen's pulses. Each report says when it happened,
// so a line keeps its shape and its pace however late the page hears of it.
import ./leader { Leader }
import ./vector { Vector }

pub const milliseconds_per_pulse = 1000.0 / 60.0

// A still hand isn't reported. So one that has been silent for longer than this was resting.
const patience = 2.0 * milliseconds_per_pulse

// The same wait, for when it's measured from frame to frame. At 60 Hz, `patience` is exactly two
// frames, and their wobble would decide. Half a pulse more is safely between two frames and three.
const patience_by_frames = patience + milliseconds_per_pulse / 2.0

// The reports that pile up during a long frame may only be handed over a few frames later.
const long_frame = 110.0
const frames_to_hand_over = 5

// After this long with no frame and no report, the device was asleep and not just busy.
const longest_silence = 60_000.0

// The times are in milliseconds, on the clock that frames and events share.
pub type Hand {
  // The pen has been told all that the hand did up to this time.
  followed_to: F64,
  next_pulse: F64,
  last_move: F64,
  // The times of the last few frames, oldest first.
  frames: List<F64> where not it.is_empty(),
  // The frame that the page was in when the pointer's last report reached it. The report's own
  // time is `last_move`, which is much earlier if it came late.
  last_heard: F64,
}

pub fn Hand.new(now: F64) -> Hand {
  Hand {
    followed_to: now,
    next_pulse: now + milliseconds_per_pulse,
    last_move: now,
    frames: [now],
    last_heard: now,
  }
}

fn Hand.last_frame(self) -> F64 { @frames[@frames.size - 1] }

// A still hand sends no reports, but its line has to go on, as it does in a twirl. So each frame
// takes silence to mean rest, as far as it can be sure that no report is still on its way.
pub fn Hand.begin_frame(edit self, edit pen: Leader, now: F64) {
  recent = @frames[max(@frames.size - frames_to_hand_over, 0)..] + [now]

  // While reports keep coming, more are on their way, however late they run.
  is_silent = now - @last_heard > patience_by_frames
  if is_silent { @rest(edit pen, all_reported_to(recent)) }
  @frames = recent
}

// The time up to which every move has been reported, given the last few frames and this one.
fn all_reported_to(frames: [F64]) -> F64 {
  // A move may wait for the next frame, and a moving hand may be between two reports.
  var time = min(frames[frames.size - 2], frames[frames.size - 1] - patience)

  // A long frame may still be holding its moves back, and the hand may have been between two
  // reports as it began.
  for i in 1..frames.size {
    if frames[i] - frames[i - 1] > long_frame { time = min(time, frames[i - 1] - patience) }
  }

  time
}

// Brings the pen up to the time of a report, such as a key's, in which the pointer didn't move.
pub fn Hand.stay_until(edit self, edit pen: Leader, time: F64) {
  @go_back_to(time)
  @rest(edit pen, time)
}

// The pointer glides evenly to each report, from the one before or from where it was resting.
pub fn Hand.move(edit self, edit pen: Leader, spot: Vector, time: F64) {
  was_resting = time - @last_move > patience
  @go_back_to(if was_resting { time } else { min(@last_move, time) })
  @rest(edit pen, max(@followed_to, time - patience))
  from = copy pen.pointer
  while @next_pulse <= time {
    pen.aim(from.toward(spot, (@next_pulse - @followed_to) / (time - @followed_to)))
    @pulse(edit pen)
  }

  pen.aim(spot)
  @followed_to = time
  @last_move = time
  @last_heard = @last_frame()
}

// A line's pulses are counted from its press.
pub fn Hand.press(edit self, edit pen: Leader, spot: Vector, time: F64) {
  @release(edit pen, time)  // The keys or a finger may have left a line in hand.
  self = Hand { ..Hand(time), frames: @frames, last_heard: @last_frame() }
  pen.aim(spot)
  pen.press()
}

pub fn Hand.release(edit self, edit pen: Leader, time: F64) {
  @stay_until(edit pen, time)
  pen.release()
}

// If the hand was wrongly taken to be resting, its line goes on after that pause and loses nothing.
fn Hand.go_back_to(edit self, time: F64) {
  if time >= @followed_to { return }
  pulses_since = ((@next_pulse - time) / milliseconds_per_pulse).ceil() - 1.0
  @next_pulse -= pulses_since * milliseconds_per_pulse
  @followed_to = time
}

fn Hand.rest(edit self, edit pen: Leader, end: F64) {
  if end - @followed_to > longest_silence { @next_pulse = end }
  while @next_pulse <= end { @pulse(edit pen) }

  @followed_to = max(@followed_to, end)
}

fn Hand.pulse(edit self, edit pen: Leader) {
  pen.follow_hand(after: (@next_pulse - @last_frame()) / milliseconds_per_pulse)
  @next_pulse += milliseconds_per_pulse
}

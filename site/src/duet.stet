// The two pens, and the one loop that runs their dance, for the page and for the tests alike.
//
// A *frame* is one of the screen's, of any length. It has a *pulse* for each sixtieth of a second.
// A pulse has one *tick*, which is a step of the dance, or several if the pens are behind.
import ./dance { Dance }
import ./hand { Hand, milliseconds_per_pulse }
import ./leader { Leader }
import ./room
import ./score { Metronome }
import ./showpiece
import ./tempo { Tempo }
import ./vector { Vector }
import ./wayfinding { Ways }

// A hidden tab gets no frames, and the dance shouldn't race to make up for them. The rest of a
// longer frame only counts toward how long the person's lines have been waiting.
const longest_frame = 100.0

// Who leads. Nobody does while the pens are off the floor, though the beat goes on.
type Lead = person | showpiece(path_left: List<Vector>) | nobody

pub type Duet {
  pub pen: Leader,
  pub readonly couple: Dance,
  pub readonly metronome: Metronome = Metronome(),
  pub readonly tempo: Tempo = Tempo(),
  hand: Hand,
  lead: Lead = :person,
  pulses_owed: F64 = 0.0,
}

// The pens begin hand in hand, on the open floor that's nearest to the spot.
pub fn Duet.new(ways: Frozen<Ways>, spot: Vector, now: F64) -> Duet {
  start = ways.nearest_open(spot)
  Duet { pen: Leader(start), couple: Dance(ways, start.point()), hand: Hand(now) }
}

pub fn Duet.is_showing(self) -> Bool { @lead is :showpiece(_) }
pub fn Duet.is_off_floor(self) -> Bool { @lead is :nobody }

// Runs the frame that ends now. The times are in milliseconds.
pub fn Duet.frame(edit self, now: F64, length: F64, after_tick: fn(Duet)) {
  if @is_showing() { @follow_hand_from(now) } else { @hand.begin_frame(edit @pen, now) }
  @pulses_owed += min(length, longest_frame) / milliseconds_per_pulse
  @pen.pass_time(max(length - longest_frame, 0.0) / milliseconds_per_pulse)

  // Rounding gives a 60 Hz screen one pulse in every frame, even though its timing wobbles.
  while @pulses_owed >= 0.5 {
    @pulse(after_tick)
    @pulses_owed -= 1.0
  }
}

pub fn Duet.pulse(edit self, after_tick: fn(Duet)) {
  @pen.pass_time(1.0)
  @follow_showpiece()
  @metronome.pulse()
  if @pen.is_waiting() { return }  // A step that the hand didn't lead would change the line's pace.
  @tick(after_tick)
  for ticks_so_far in 1..=@pen.most_ticks_to_finish() {
    if not @tempo.needs_tick(ticks_so_far, @pen.lag()) { return }
    @tick(after_tick)
  }
}

pub fn Duet.tick(edit self, after_tick: fn(Duet)) {
  @pen.leap_if_lost(edit @couple)
  if not @is_off_floor() {
    had_walked = @pen.has_walked()
    @pen.tick(@couple)
    @tempo.follow(@pen.lag(), @pen.is_partway(), had_walked)
  }

  @couple.tick(@pen.at.point(), @pen.is_down)
  @metronome.follow(@couple.count)
  after_tick(self)
}

// Dances at once through each line that the hand has finished.
pub fn Duet.finish_lifted_lines(edit self, after_tick: fn(Duet)) {
  // It's only tested that the pen always arrives, and a hang here would cost the whole picture.
  for _ in 0..@pen.most_ticks_to_finish() {
    if not @pen.owes_line() { return }
    @tick(after_tick)
  }
}

pub fn Duet.begin_new_dance(edit self, ways: Frozen<Ways>, spot: Vector) {
  @pen = Leader(ways.nearest_open(spot))
  @couple = Dance(ways, @pen.at.point())
  @metronome = Metronome()
  @tempo = Tempo()
}

pub fn Duet.leave_floor(edit self) { @lead = :nobody }
pub fn Duet.return_to_floor(edit self) { @lead = :person }

pub fn Duet.begin_showpiece(edit self) {
  @lead = :showpiece(path_left: showpiece.path().reversed())
  @begin_new_dance(wayfinding.through(room.usual), showpiece.start)
  @pen.press()
}

pub fn Duet.end_showpiece(edit self) {
  @lead = :person
  @pen.stop()
  @tempo = Tempo()
}

fn Duet.follow_showpiece(edit self) {
  if @pen.is_pressed and edit @lead is :showpiece(path_left) {
    if path_left.pop() is some(spot) { @pen.aim(spot) } else { @pen.release() }
    @pen.follow_hand()
  }
}

// Forgets the time before this, so that it's no part of a line.
pub fn Duet.follow_hand_from(edit self, now: F64) { @hand = Hand(now) }

// These four are the browser's reports of the hand. It can't disturb the showpiece, so end that
// before a press.
pub fn Duet.aim(edit self, spot: Vector, time: F64) {
  if not @is_showing() { @hand.move(edit @pen, spot, time) }
}

pub fn Duet.press(edit self, spot: Vector, time: F64) { @hand.press(edit @pen, spot, time) }

pub fn Duet.release(edit self, time: F64) {
  if not @is_showing() { @hand.release(edit @pen, time) }
}

pub fn Duet.steer(edit self, course: Vector, time: F64) {
  if course != @pen.course and not @is_showing() { @hand.stay_until(edit @pen, time) }
  @pen.course = course
}

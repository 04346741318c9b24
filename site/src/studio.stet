// The page's state: the two pens, and the picture that they've drawn.
import browser
import extra/undo
import ./dance { Dance }
import ./easel { Picture }
import ./figures { ticks_per_beat }
import ./hand { Hand, milliseconds_per_pulse }
import ./leader { Leader }
import ./ribbon { Ribbon }
import ./room { Room }
import ./score { Metronome }
import ./showpiece
import ./vector { Vector }
import ./wayfinding

// A hidden tab gets no frames, and the dance shouldn't race to make up for them. The rest of a
// longer frame only counts toward how long the person's lines have been waiting.
const longest_frame = 100.0

// The page opens partway through the showpiece, so that there's a ribbon to see at once.
const head_start = 13 * ticks_per_beat

pub var pen = Leader(showpiece.start)
var reports = Hand(time_now())
pub var couple = Dance(wayfinding.through(room.usual), showpiece.start.point())
pub var metronome = Metronome()
pub var picture = Picture()
pub var unfinished: Ribbon? = none
pub var is_arranging = false
var history = undo.History<Picture>.new(max_steps: 200)

// While the showpiece is on the floor, it's shown in place of the person's own picture.
data Show { path_left: List<Vector>, ribbons: List<Frozen<Ribbon>> = [] }
var show: Show? = none

pub live is_showing = @show is not none
pub live is_drawing = not @is_showing and @pen.is_busy()
pub live is_mid_line = not @is_showing and @pen.is_pressed
pub live ribbons = if @show is some(show) { show.ribbons } else { @picture.lines }
pub live plan = if @is_showing { Frozen.of(room.usual) } else { @picture.plan }
pub live figures_danced = @ribbons.flat_map(drawn => drawn.figures) + (@unfinished?.figures else [])

// The person's picture can't be changed while the showpiece hides it.
pub live has_picture = not @is_showing and (not @picture.lines.is_empty() or @is_drawing)
pub live can_reflect = @has_picture and not @is_arranging
pub live can_undo = not @is_showing and (@history.can_undo() or @is_drawing)
pub live can_redo = not @is_showing and @history.can_redo() and not @is_drawing

// Plays the opening dance, unless there's a picture or the person has already begun.
pub fn greet() {
  if @is_showing or @is_arranging or @can_undo or @can_redo or @picture != Picture() { return }
  start_show()
  is_calm = Window.matches_media("(prefers-reduced-motion: reduce)")
  for _ in 0..if is_calm { showpiece.path().size + 6 * ticks_per_beat } else { head_start } {
    pulse()
  }
}

pub fn time_now() -> F64 { window.performance.now() }

task keep_time {
  var last_frame = await Window.next_frame(), owed = 0.0
  loop {
    now = await Window.next_frame()
    if @is_showing { @reports = Hand(now) } else { @reports.begin_frame(edit @pen, now) }
    owed += min(now - last_frame, longest_frame) / milliseconds_per_pulse
    @pen.pass_time(max(now - last_frame - longest_frame, 0.0) / milliseconds_per_pulse)
    last_frame = now

    // Rounding gives a 60 Hz screen one pulse in every frame, even though its timing wobbles.
    while owed >= 0.5 {
      pulse()
      owed -= 1.0
    }
  }
}

// A sixtieth of a second, which has one tick of the dance, or several if the pens are behind.
fn pulse() {
  @pen.pass_time(1.0)
  if @is_showing and @pen.is_pressed { lead_show() }
  @metronome.pulse()
  if @pen.is_waiting() { return }  // A step that the hand didn't lead would change the line's pace.
  tick()
  for ticks_so_far in 1..=@pen.most_ticks_to_finish() {
    if not @pen.needs_tick(ticks_so_far) { return }
    tick()
  }
}

fn tick() {
  @pen.leap_if_lost(edit @couple)
  if not @is_arranging { @pen.tick(@couple) }  // The beat goes on while the pens are away.
  @couple.tick(@pen.at.point(), @pen.is_down)
  @metronome.follow(@couple.count)
  if not @pen.is_down { return finish_ribbon() }
  if @unfinished is none { @unfinished = Ribbon() }
  if edit @unfinished is some(unfinished) { unfinished.record(@couple) }
}

fn finish_ribbon() {
  // Taking counts as a write, which would wake the var's readers at every idle tick.
  if @unfinished is none { return }
  var finished = @unfinished.take() else return
  finished.let_dry()
  if edit @show is some(show) { return show.ribbons.push(Frozen.of(finished)) }
  @history.record(@picture)
  @picture.add(Frozen.of(finished))
}

// Lifts the pen, and dances at once through whatever it has left to draw.
pub fn put_pen_aside() {
  @reports.release(edit @pen, time_now())
  finish_lifted_lines()
}

task notice_hiding {
  loop {
    await Window.wait_for(["visibilitychange"])
    @reports = Hand(time_now())  // The time that a tab is hidden is no part of a line.
    finish_if_hidden()
  }
}

// A phone may close a hidden tab before it has another frame, and only inked lines are kept.
fn finish_if_hidden() {
  if not Window.is_visible() { finish_lifted_lines() }
}

fn finish_lifted_lines() {
  // It's only tested that the pen always arrives, and a hang here would cost the whole picture.
  for _ in 0..@pen.most_ticks_to_finish() {
    if not @pen.owes_line() { return }
    tick()
  }
}

fn begin_dance_at(spot: Vector) {
  ways = wayfinding.through(@plan)
  @pen = Leader(ways.nearest_open(spot))
  @couple = Dance(ways, @pen.at.point())
  @metronome = Metronome()
}

// A dance belongs to one room.
fn follow_room() {
  if @couple.partner.plan != @plan and not @is_arranging { begin_dance_at(@pen.at) }
}

pub fn start_show() {
  put_pen_aside()
  @is_arranging = false
  @show = Show { path_left: showpiece.path().reversed() }
  begin_dance_at(showpiece.start)
  @pen.press()
}

fn lead_show() {
  edit playing = @show else return
  if playing.path_left.pop() is some(spot) { @pen.aim(spot) } else { @pen.release() }
  @pen.follow_hand()
}

pub fn end_show() {
  if not @is_showing { return }
  @pen.stop()
  @unfinished = none
  @show = none
  follow_room()
}

pub fn start_arranging() {
  end_show()
  put_pen_aside()
  @is_arranging = true
}

pub fn end_arranging() {
  @is_arranging = false
  begin_dance_at(@pen.at)
}

pub fn arrange(changed: Room) {
  @history.change(edit @picture, it => it.arrange(changed))
  follow_room()
}

pub fn aim(spot: Vector, time: F64) {
  if not @is_showing { @reports.move(edit @pen, spot, time) }
}

pub fn press(spot: Vector, time: F64) {
  if @is_showing {
    end_show()
    begin_dance_at(spot)
  }

  @reports.press(edit @pen, spot, time)
}

pub fn release(time: F64) {
  if not @is_showing { @reports.release(edit @pen, time) }
  finish_if_hidden()
}

// While the pen has a line still to ink, it isn't yet where the keys have led.
pub fn toggle_pen(time: F64) {
  if @is_mid_line { return release(time) }
  press(if @is_drawing { @pen.pointer } else { @pen.at }, time)
}

pub fn steer(course: Vector, time: F64) {
  if course != @pen.course and not @is_showing { @reports.catch_up(edit @pen, time) }
  @pen.course = course
}

// A line that's still being drawn counts as the last one.
pub fn go_back() {
  if not @can_undo { return }
  put_pen_aside()
  @history.undo(edit @picture)
  follow_room()
}

pub fn go_forward() {
  if @can_redo { @history.redo(edit @picture) }
  follow_room()
}

pub fn reflect() {
  put_pen_aside()
  @history.change(edit @picture, it => it.reflect())
}

pub fn mop() {
  put_pen_aside()
  @history.change(edit @picture, it => it.mop())
}

// Puts the kept lines first, as if they'd been drawn before all that was done while they opened.
// The kept room takes the place of any that was arranged meanwhile.
pub fn lay_beneath(kept: Picture) {
  if @is_drawing and kept.plan != @picture.plan { put_pen_aside() }
  var later = List<List<Frozen<Ribbon>>>(), earlier = List<List<Frozen<Ribbon>>>()
  while @history.redo(edit @picture) { later.push(kept.lines + @picture.lines) }

  for _ in later { @history.undo(edit @picture) }

  merged = kept.making_way_for(kept.lines + @picture.lines)
  while @history.undo(edit @picture) { earlier.push(kept.lines + @picture.lines) }

  size = kept.lines.size
  for undone in 1..=min(size, @history.max_steps) { earlier.push(kept.lines[..size - undone]) }

  @history.clear()
  for version in reverse versions(merged, earlier) { @history.record(version) }

  to_redo = versions(merged, later)
  @picture = merged
  for version in to_redo { @history.record(replace(edit @picture, version)) }

  for _ in to_redo { @history.undo(edit @picture) }

  follow_room()
}

// What a picture becomes as it's given each set of lines in turn.
fn versions(start: Picture, steps: [List<Frozen<Ribbon>>]) -> List<Picture> {
  var found = List<Picture>()
  for lines in steps {
    latest = found.last() else start
    if lines != latest.lines { found.push(latest.making_way_for(lines)) }
  }

  found
}

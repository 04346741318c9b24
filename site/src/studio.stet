// The page's state: the two pens, and the picture that they've drawn.
import browser
import extra/undo
import ./backdating
import ./duet { Duet }
import ./easel { Picture }
import ./figures { ticks_per_beat }
import ./ribbon { Ribbon }
import ./room { Room }
import ./showpiece
import ./vector { Vector }
import ./wayfinding

// The page opens partway through the showpiece, so that there's a ribbon to see at once.
const head_start = 13 * ticks_per_beat

var duet = Duet(wayfinding.through(room.usual), showpiece.start, time_now())
pub var picture = Picture()
var history = undo.History<Picture>.new(max_steps: 200)

// The duet changes at every frame, so the ink is kept apart from it.
pub var unfinished: Ribbon? = none

// While the showpiece is on the floor, its ink is shown in place of the person's own picture.
var show_ribbons = List<Frozen<Ribbon>>()

// Views read these and not the duet, so that each is drawn again only when its own part changes.
pub live couple = @duet.couple
pub live beat = @duet.metronome.beat
pub live is_inking = @duet.pen.is_down
pub live is_arranging = @duet.is_off_floor()
pub live is_showing = @duet.is_showing()
pub live is_pressed = @duet.pen.is_pressed
pub live is_drawing = not @is_showing and @duet.pen.is_busy()
pub live is_mid_line = not @is_showing and @is_pressed
pub live ribbons = if @is_showing { @show_ribbons } else { @picture.lines }
pub live plan = if @is_showing { Frozen.of(room.usual) } else { @picture.plan }
pub live figures_danced = @ribbons.flat_map(drawn => drawn.figures) + (@unfinished?.figures else [])

// The person's picture can't be changed while the showpiece hides it.
pub live has_picture = not @is_showing and (not @picture.lines.is_empty() or @is_drawing)
pub live can_reflect = @has_picture and not @is_arranging
pub live can_undo = not @is_showing and (@history.can_undo() or @is_drawing)
pub live can_redo = not @is_showing and @history.can_redo() and not @is_drawing

// Plays the opening dance, unless there's a picture or the person has already begun.
pub fn greet() {
  if @is_showing or @is_arranging or @can_undo or @can_redo or @picture != Picture() { return }
  start_show()
  is_calm = Window.matches_media("(prefers-reduced-motion: reduce)")
  for _ in 0..if is_calm { showpiece.path().size + 6 * ticks_per_beat } else { head_start } {
    @duet.pulse(ink)
  }
}

pub fn time_now() -> F64 { window.performance.now() }

task keep_time {
  var last_frame = await Window.next_frame()
  loop {
    now = await Window.next_frame()
    @duet.frame(now, now - last_frame, ink)
    last_frame = now
  }
}

// Puts the tick that has just been danced on the floor.
fn ink(danced: Duet) {
  if not danced.pen.is_down { return finish_ribbon(danced.is_showing()) }
  if @unfinished is none { @unfinished = Ribbon() }
  if edit @unfinished is some(unfinished) { unfinished.record(danced.couple) }
}

fn finish_ribbon(is_showpiece: Bool) {
  // Taking counts as a write, which would wake the var's readers at every idle tick.
  if @unfinished is none { return }
  var finished = @unfinished.take() else return
  finished.let_dry()
  if is_showpiece { return @show_ribbons.push(Frozen.of(finished)) }
  @history.record(@picture)
  @picture.add(Frozen.of(finished))
}

// Lifts the pen, and dances at once through whatever it has left to draw.
pub fn put_pen_aside() {
  @duet.release(time_now())
  @duet.finish_lifted_lines(ink)
}

task notice_hiding {
  loop {
    await Window.wait_for(["visibilitychange"])
    @duet.follow_hand_from(time_now())  // The time that a tab is hidden is no part of a line.
    finish_if_hidden()
  }
}

// A phone may close a hidden tab before it has another frame, and only inked lines are kept.
fn finish_if_hidden() {
  if not Window.is_visible() { @duet.finish_lifted_lines(ink) }
}

fn begin_dance_at(spot: Vector) { @duet.begin_new_dance(wayfinding.through(@plan), spot) }

// A dance belongs to one room.
fn follow_room() {
  if @couple.partner.plan != @plan and not @is_arranging { begin_dance_at(@duet.pen.at) }
}

pub fn start_show() {
  put_pen_aside()
  @duet.begin_showpiece()
}

pub fn end_show() {
  if not @is_showing { return }
  @duet.end_showpiece()
  @unfinished = none
  @show_ribbons.clear()
  follow_room()
}

pub fn start_arranging() {
  end_show()
  put_pen_aside()
  @duet.leave_floor()
}

pub fn end_arranging() {
  @duet.return_to_floor()
  begin_dance_at(@duet.pen.at)
}

pub fn arrange(changed: Room) {
  @history.change(edit @picture, it => it.arrange(changed))
  follow_room()
}

pub fn aim(spot: Vector, time: F64) { @duet.aim(spot, time) }

pub fn press(spot: Vector, time: F64) {
  if @is_showing {
    end_show()
    begin_dance_at(spot)
  }

  @duet.press(spot, time)
}

pub fn release(time: F64) {
  @duet.release(time)
  finish_if_hidden()
}

// While the pen has a line still to ink, it isn't yet where the keys have led.
pub fn toggle_pen(time: F64) {
  if @is_mid_line { return release(time) }
  press(if @is_drawing { @duet.pen.pointer } else { @duet.pen.at }, time)
}

pub fn steer(course: Vector, time: F64) { @duet.steer(course, time) }

// A line that's still being drawn counts as the last one.
pub fn go_back() {
  if not @can_undo { return }
  put_pen_aside()
  @history.undo(edit @picture)
  follow_room()
}

pub fn go_forward() {
  if @can_redo { @history.redo(edit @picture) }
  follow_room()
}

pub fn reflect() {
  put_pen_aside()
  @history.change(edit @picture, it => it.reflect())
}

pub fn mop() {
  put_pen_aside()
  @history.change(edit @picture, it => it.mop())
}

// Opens the kept picture under all that was done meanwhile. Its room takes the place of this one,
// so the lines that were begun here are finished first.
pub fn lay_beneath(kept: Picture) {
  if @is_drawing and kept.plan != @picture.plan { put_pen_aside() }
  backdating.lay_beneath(kept, edit @picture, edit @history)
  follow_room()
}

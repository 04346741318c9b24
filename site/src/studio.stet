// The page's state: the two pens, and the picture that they've drawn.
import ./dance { Dance }
import ./leader { Leader }
import ./ribbon { Ribbon }
import ./vector { Vector }

const milliseconds_per_tick = 1000.0 / 60.0

// A hidden tab gets no frames, and the dance shouldn't race to make up for them.
const longest_frame = 100.0

const starting_spot = Vector { x: 4800.0, y: 2400.0 }

pub var pen = Leader(starting_spot)
pub var couple = Dance(starting_spot.point())
pub var picture: List<Frozen<Ribbon>> = []
pub var unfinished: Ribbon? = none

task keep_time {
  var last_frame = await Window.next_frame(), owed = 0.0
  loop {
    now = await Window.next_frame()
    owed += min(now - last_frame, longest_frame) / milliseconds_per_tick
    last_frame = now

    // Rounding gives a 60 Hz screen one tick in every frame, even though its timing wobbles.
    while owed >= 0.5 {
      tick()
      owed -= 1.0
    }
  }
}

fn tick() {
  @pen.tick(@couple.partner)
  @couple.tick(@pen.at.point(), @pen.is_down)
  if not @pen.is_down { return finish_ribbon() }
  if @unfinished is none { @unfinished = Ribbon() }
  if edit @unfinished is some(unfinished) { unfinished.record(@couple) }
}

fn finish_ribbon() {
  if @unfinished is none { return }
  var finished = @unfinished.take() else return
  finished.let_dry()
  if not finished.dry.is_empty() { @picture.push(Frozen.of(finished)) }
}

pub fn aim(spot: Vector) { @pen.aim(spot) }
pub fn press() { @pen.press() }
pub fn release() { @pen.release() }

// The figures of the dance, and the count that times them.

// The dance moves on in ticks. There are 60 a second on any screen, and more while it catches up.
pub const ticks_per_beat = 32

// A figure's cue tells the person how to lead it.
pub table Figure | title: Str      | beats: Int | cue: Str {
  side_step      | "Side step"     | 2          | "Draw straight"
  orbit          | "Orbit"         | 3          | "Draw slowly, or in small loops"
  twirl          | "Twirl"         | 3          | "Hold still in the open"
  mirror         | "Mirror"        | 2          | "Wiggle from side to side"
  under_arm      | "Under the arm" | 1          | "Curve toward your partner"
  swing_out      | "Swing out"     | 2          | "Curve away from your partner"
  promenade      | "Promenade"     | 1          | "Draw quickly"
  sway           | "Sway"          | 2          | "Hold still in a tight spot"
}

pub fn Figure.ticks(self) -> Int { @beats * ticks_per_beat }

// A figure that's being danced, and the tick at which it began.
pub data Turn { figure: Figure, began: Int }

pub type Count { pub readonly tick: Int = 0, pub readonly turn: Turn? = none }
  claim @tick >= 0
  claim if @turn is some(turn) {
    turn.began % ticks_per_beat == 0 and 0 <= turn.began <= @tick < turn.began + turn.figure.ticks()
  }

pub fn Count.new() -> Count { Count {} }

pub fn Count.figure(self) -> Figure? { @turn?.figure }
pub fn Count.beat(self) -> Int { @tick / ticks_per_beat }
pub fn Count.is_on_beat(self) -> Bool { @tick % ticks_per_beat == 0 }
pub fn Count.can_begin(self) -> Bool { @turn is none and @is_on_beat() }

// How many ticks of the figure have been danced, or 0 between figures.
pub fn Count.ticks_danced(self) -> Int { @tick - (@turn?.began else @tick) }

pub fn Count.begin(edit self, figure: Figure) {
  proved require @can_begin()
  claim @turn == Turn { figure, began: @tick } and @tick == old @tick

  @turn = Turn { figure, began: @tick }
}

// This is the only way for a figure to end, so nothing can cut one short or draw it out.
pub fn Count.advance(edit self) {
  claim @tick == old @tick + 1
  claim if old @turn is none { @turn is none }
  claim if old @turn is some(turn) {
    if @tick - turn.began == turn.figure.beats * ticks_per_beat {
      @turn is none and @is_on_beat()
    } else {
      @turn == turn
    }
  }

  is_over = @turn is some(turn) and @tick + 1 == turn.began + turn.figure.ticks()
  @tick += 1
  if is_over { @turn = none }
}

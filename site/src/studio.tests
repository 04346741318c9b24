// Mixes drawing with the toolbar, and compares the page with a plain model after each step.
import random
import test_tabs { BrowserTab, becomes_true, css, open_tab, wait }
import ./helpers { floor, ink_of, open_page, ribbon_count }
import ./pictures { Paths, Spot, are_mirror_images, image_hits_furniture, read_poster, spots_of }

with test_tabs

type Line = List<Paths>
type Ink = List<Line>

fn is_pen_down(tab: BrowserTab) -> Bool { tab.count(css(".couple.lifted")) == 0 }

data Move { arrow: Text, time: Duration, is_hurried: Bool = false }
type Step = draw(List<Move>) | lift | undo | redo | reflect | mop | save | show_or_my_turn

// The model's pictures hold positions in `lines`.
type Model {
  lines: List<Line> = [],
  // A button finishes the line in hand, and may hide it before its end has been seen.
  unseen_ends: Set<Int> = Set(),
  picture: List<Int> = [],
  unfinished: Line? = none,
  past: List<List<Int>> = [],
  future: List<List<Int>> = [],
  is_showing: Bool = true,
  // Words of the caption, while it says why a reflection wasn't added.
  excuse: Text? = none,
}

fn Model.is_drawing(self) -> Bool { @unfinished is not none }
fn Model.has_picture(self) -> Bool { not @is_showing and (@is_drawing() or @picture.size > 0) }
fn Model.can_undo(self) -> Bool { not @is_showing and (@is_drawing() or @past.size > 0) }
fn Model.can_redo(self) -> Bool { not @is_showing and not @is_drawing() and @future.size > 0 }

fn Model.ink(self) -> Ink {
  finished = @picture.map(number => @lines[number])
  if @unfinished is some(line) { finished + [line] } else { finished }
}

fn Model.change_to(edit self, take changed: List<Int>) {
  if changed == @picture { return }
  @past.push(replace(edit @picture, changed))
  @future.clear()
  @excuse = none
}

fn Model.finish_line(edit self) {
  line = @unfinished.take() else return
  number = @lines.size
  @lines.push(line)
  @unseen_ends.add(number)
  @change_to(@picture + [number])
}

// A dot is its one spot written twice.
fn goes_on(begun: Str, whole: Str) -> Bool {
  spots = spots_of(begun)
  whole.starts_with(begun) or (spots == [spots[0], spots[0]] and spots_of(whole)[0] == spots[0])
}

// When a finished line is first seen, it has to go on from the ink that it had.
fn Model.read_ends(edit self, tab: BrowserTab) {
  for place, number in @picture {
    if not @unseen_ends.has(number) { continue }
    (begun, whole) = (@lines[number], ink_of(tab)[place])
    wet = begun.size - 1
    expect whole[..wet] == begun[..wet]
    expect goes_on(begun[wet].leader, whole[wet].leader)
    expect goes_on(begun[wet].partner, whole[wet].partner)
    expect whole[wet].laces.starts_with(begun[wet].laces)
    @lines[number] = whole
    @unseen_ends.swap_remove(number)
  }
}

// Starts a line, or goes on with one. The model takes that line from the page, but nothing else.
fn Model.draw(edit self, tab: BrowserTab, moves: [Move]) {
  if not @is_drawing() {
    tab.press_in(floor(), "space")
    expect becomes_true(5s, () => is_pen_down(tab))
  }

  for move in moves {
    if move.is_hurried { tab.key_down("shift") }
    tab.key_down(move.arrow)
    wait(move.time)
    tab.key_up(move.arrow)
    if move.is_hurried { tab.key_up("shift") }
  }

  @is_showing = false
  @excuse = none
  @unfinished = ink_of(tab).get(@picture.size) else panic("the line has no ink")
}

// The leader's trail and the partner's, with each x changed.
fn trails(line: Line, new_x: fn(Int) -> Int) -> List<List<Spot>> {
  [line.map(swatch => swatch.leader), line.map(swatch => swatch.partner)].map(paths => {
    var spots = spots_of(paths.join("")).map(spot => Spot { x: new_x(spot.x), y: spot.y })
    spots.dedup()
    spots
  })
}

fn Model.reflect(edit self, tab: BrowserTab) {
  newest = @ink().last() else panic("there's no line")
  mirrored = trails(newest, x => 9600 - x)
  if @ink().any(line => trails(line, x => x) == mirrored) {
    @excuse = "already there"
  } else if image_hits_furniture(room.usual, newest) {
    @excuse = "furniture"
  } else {
    image = ink_of(tab).get(@picture.size) else panic("nothing was added")
    expect are_mirror_images(newest, image)
    @lines.push(image)
    @change_to(@picture + [@lines.size - 1])
  }
}

// Undo and Redo go by their keys, which can be pressed even while their buttons are disabled.
fn Model.step(edit self, tab: BrowserTab, step: Step) {
  match step {
    :draw(moves) => @draw(tab, moves)
    :lift => if @is_drawing() {
      tab.press_in(floor(), "space")
      expect becomes_true(5s, () => not is_pen_down(tab))
      @draw(tab, [])
      @finish_line()
    }
    :undo => {
      tab.press_in(floor(), "ctrl+z")
      @finish_line()
      if @can_undo() and @past.pop() is some(before) {
        @future.push(replace(edit @picture, before))
        @excuse = none
      }
    }
    :redo => {
      tab.press_in(floor(), "ctrl+shift+z")
      if @can_redo() and @future.pop() is some(after) {
        @past.push(replace(edit @picture, after))
        @excuse = none
      }
    }
    :reflect => if @has_picture() {
      tab.click("Reflect")
      @finish_line()
      @read_ends(tab)
      @reflect(tab)
    }
    :mop => if @has_picture() {
      tab.click("Mop")
      @finish_line()
      @change_to([])
    }
    :save => if @has_picture() {
      tab.click("Save")
      @finish_line()
      @read_ends(tab)
      file = tab.downloads().last() else panic("nothing was saved")
      expect read_poster(file.text()) == @ink().flat_map(line => line)
    }
    :show_or_my_turn => {
      tab.click(if @is_showing { "My turn" } else { "Show me" })
      @finish_line()
      @is_showing = not @is_showing
    }
  }

  // No more ink may come once a line has ended.
  if not @is_showing { @read_ends(tab) }
  if not @is_drawing() { wait(300ms) }
}

// Returns whether the partner was ever left waiting.
fn play(steps: [Step]) -> Bool {
  tab = open_page()
  var model = Model {}, has_waited = false
  for step in steps {
    model.step(tab, step)
    seen = ink_of(tab)
    if model.is_showing {
      expect seen.size == 1 and seen[0][0].leader.starts_with("M1050,2400 ")
    } else {
      expect seen == model.ink() and is_pen_down(tab) == model.is_drawing()
    }

    expect tab.is_enabled("Undo") == model.can_undo() and tab.is_enabled("Redo") == model.can_redo()
    expect ["Reflect", "Mop", "Save"].all(button => tab.is_enabled(button) == model.has_picture())
    caption = tab.texts(css("#caption"))[0]
    for excuse in ["already there", "furniture"] {
      expect caption.contains(excuse) == (model.excuse == excuse and not model.is_showing)
    }

    for line in seen {
      for i, swatch in line {
        expect swatch.fault() == none
        if i > 0 {
          expect spots_of(line[i - 1].partner).last() == spots_of(swatch.partner)[0]
        }
      }
    }

    has_waited = has_waited or tab.count(css(".reach")) == 1
  }

  has_waited
}

test "a line that leaves the partner behind the washers survives every button" {
  set_time_limit(120s)
  over_washers = Step.draw([
    Move { arrow: "left", time: 600ms },
    Move { arrow: "up", time: 500ms, is_hurried: true },
  ])
  along = Step.draw([Move { arrow: "right", time: 500ms }])
  editing: List<Step> = [over_washers, :save, along, :undo, :redo, :save, along, :mop, :undo, :save]
  showing: List<Step> = [along, :show_or_my_turn, :undo, along, :lift, :undo, :show_or_my_turn]
  expect play(editing + showing + [:redo, :show_or_my_turn, :redo, :save])
}

fn random_move(edit dice: random.Rng) -> Move {
  Move {
    arrow: ["left", "right", "up", "down"][dice.below(4)],
    time: 100ms * (1 + dice.below(10)),
    is_hurried: dice.below(2) == 0,
  }
}

// Steps are drawn from a seed, since a generated list would seldom have a line in it to undo.
test "any mix of drawing and buttons gives the picture that a plain model does" (seed: u32) {
  set_time_limit(240s)
  others = [
    Step.lift,
    :undo,
    :undo,
    :redo,
    :redo,
    :reflect,
    :reflect,
    :mop,
    :save,
    :show_or_my_turn,
  ]
  var dice = random.new(seed), steps = List<Step>()
  for _ in 0..6 {
    steps.push(:draw(List.filled_by(dice.below(4), _ => random_move(edit dice))))
    for _ in 0..dice.below(5) { steps.push(others[dice.below(others.size)]) }
  }

  _ = play(steps + [Step.save])
}

// Leaves the pen down, and doesn't wait for it between lines.
fn draw_dashes(tabs: [BrowserTab], moves: [Move]) {
  for i, move in moves {
    for tab in tabs {
      if i > 0 { tab.press("space") }
      tab.press_in(floor(), "space")
      tab.key_down(move.arrow)
    }

    wait(move.time / 3)
    for tab in tabs { tab.key_up(move.arrow) }
  }
}

test "pressing a button at once gives the same picture as waiting for the pens first" {
  set_time_limit(120s)
  buttons = each("Save", "Undo, Redo, Save", "Mop, Undo, Save", "Show me, My turn, Save")
  dashes = each(1..=6)
  var dice = random.new(u32(dashes))

  // Tabs of one browser would share their downloads.
  (hasty, patient) = (open_tab("/", browser: "hasty"), open_tab("/", browser: "patient"))
  for tab in [hasty, patient] { tab.set_frame_rate(10) }

  draw_dashes([hasty, patient], List.filled_by(dashes, _ => random_move(edit dice)))
  patient.press("space")
  for tab in [hasty, patient] {
    for button in buttons.split_text(", ") { tab.click(button) }

    wait(3s)
    expect ribbon_count(tab) == dashes
  }

  expect hasty.downloads() == patient.downloads()
}

// Steps and questions that the page tests share.
import test_tabs { BrowserTab, css, open_tab, wait }
import ./pictures { Paths, spots_of }
import ./room { Piece, Place, Room }
import ./vector { Vector }

// Both trails of the opening dance give this, whether they're read from a page or not.
pub const opening_checksum: u32 = 2426726183

// A test is quicker with fewer frames. Below ten a second, the dance would slow down.
pub fn open_page(frame_rate: Int = 10) -> BrowserTab {
  tab = open_tab("/")
  tab.set_frame_rate(frame_rate)
  tab
}

// The opening dance has ended, and the pens have come to rest.
pub fn open_empty_floor() -> BrowserTab {
  tab = open_tab("/")
  tab.click("My turn")
  wait(2s)
  tab
}

pub fn floor() -> Text { css("#floor") }

// Moves to a spot, gives the pens time to walk there, and presses.
pub fn start_line(tab: BrowserTab, x: F64, y: F64) {
  tab.point_at(floor(), x, y)
  wait(1s)
  tab.pointer_down()
}

// Follows a path for some ticks. The path gives the pointer's position at each.
pub fn trace_path(tab: BrowserTab, ticks: Int, path: fn(F64) -> Vector) {
  for tick in 3..=ticks by 3 {
    spot = path(F64(tick))
    tab.point_at(floor(), spot.x, spot.y)
    wait(50ms)
  }
}

// Moves the pointer in a straight line, with reports that are evenly spaced in time.
pub fn glide(tab: BrowserTab, from: Vector, to: Vector, time: Duration, reports: Int) {
  for report in 1..=reports {
    wait(time / reports)
    spot = from.toward(to, F64(report) / F64(reports))
    tab.point_at(floor(), spot.x, spot.y)
  }
}

pub fn end_line(tab: BrowserTab) {
  tab.pointer_up()
  wait(500ms)
}

// Draws a line that doesn't move. Four seconds is time for two twirls.
pub fn hold_still(tab: BrowserTab, x: F64, y: F64, time: Duration) {
  start_line(tab, x, y)
  wait(time)
  end_line(tab)
}

// Draws from x = 1000 to x = 4000, in a second.
pub fn draw_line(tab: BrowserTab, y: F64) {
  start_line(tab, 1000.0, y)
  trace_path(tab, 60, tick => Vector { x: 1000.0 + 50.0 * tick, y })
  end_line(tab)
}

// Where the "leader" or the "partner" is drawn.
pub fn spot_of(tab: BrowserTab, who: Str) -> Vector {
  shadow = css("#{who}-spot")
  Vector { x: number(tab.attribute(shadow, "cx")), y: number(tab.attribute(shadow, "cy")) }
}

fn number(text: Str?) -> F64 { text?.to_float() else panic("that isn't a number") }

// The points of a path that's drawn on the page.
pub fn points_of(tab: BrowserTab, selector: Str) -> List<Vector> {
  path = tab.attribute(css(selector), "d") else panic("that isn't a path")
  spaced = path.replace("M", " ")
  var points = List<Vector>()
  for pair in spaced.words() {
    (x, y) = pair.cut(',')
    points.push(Vector { x: number(x), y: number(y) })
  }

  points
}

// A selector for each swatch of a line, in order. The first line is number 1.
pub fn swatches_of(tab: BrowserTab, number: Int) -> List<Text> {
  line = ".ribbon:nth-of-type({number})"
  List.filled_by(tab.count(css("{line} > .swatch")), i => "{line} > :nth-child({i + 1})")
}

// The leader's trail in a finished line.
pub fn trail_of(tab: BrowserTab, number: Int) -> List<Vector> {
  swatches_of(tab, number).flat_map(swatch => points_of(tab, "{swatch} > .leader-trail"))
}

// Each line on the floor as one path, in which the leader's trail and the partner's take turns.
pub fn lines_of(tab: BrowserTab) -> List<Text> {
  List.filled_by(ribbon_count(tab), i => {
    swatches_of(tab, i + 1)
      .map(swatch => path_of(tab, swatch, "leader-trail") + path_of(tab, swatch, "partner-trail"))
      .join("")
  })
}

// One of those paths, flipped from left to right.
pub fn mirror_image(line: Str) -> Text {
  strokes = line.split('M').list()[1..].map(spots_of)
  strokes.map(spots => "M" + spots.map(spot => "{9600 - spot.x},{spot.y}").join(" ")).join("")
}

pub fn lace_color(tab: BrowserTab, swatch: Str) -> Text {
  tab.attribute(css("{swatch} > .laces"), "stroke") else panic("the laces have no color")
}

pub fn width_and_height(trail: [Vector]) -> (F64, F64) {
  (spread(trail.map(spot => spot.x)), spread(trail.map(spot => spot.y)))
}

fn spread(numbers: [F64]) -> F64 {
  (numbers.max() else panic("there's no trail")) - (numbers.min() else panic("there's no trail"))
}

// A pointer is only placed to the nearest pixel, which is about 10 mm.
pub fn is_near(spot: Vector, x: F64, y: F64) -> Bool { (spot - Vector { x, y }).length() < 20.0 }

pub fn ribbon_count(tab: BrowserTab) -> Int { tab.count(css(".stage .ribbon")) }

fn path_of(tab: BrowserTab, swatch: Str, part: Str) -> Text {
  tab.attribute(css("{swatch} > .{part}"), "d") else panic("no {part}")
}

fn paths_at(tab: BrowserTab, swatch: Str) -> Paths {
  parts = ["leader-trail", "partner-trail", "laces", "front", "back"]
  paths = parts.map(part => path_of(tab, swatch, part))
  Paths { leader: paths[0], partner: paths[1], laces: paths[2], faces: paths[3] + paths[4] }
}

// All the ink on the floor, including the wet end of a line that's still being drawn.
pub fn ink_of(tab: BrowserTab) -> List<List<Paths>> {
  var lines = List.filled_by(ribbon_count(tab), i => {
    swatches_of(tab, i + 1).map(swatch => paths_at(tab, swatch))
  })

  if tab.count(css("svg > .swatch")) == 1 {
    lines[lines.size - 1].push(paths_at(tab, "svg > .swatch"))
  }

  lines
}

// What the dance card counts for a figure.
pub fn times_danced(tab: BrowserTab, figure: Str) -> Int {
  row = tab.texts(css(".dance-card strong")).find(figure) else panic("the card has no {figure}")
  tab.texts(css(".times"))[row].to_int() else panic("that isn't a count")
}

// Each figure that the card counts, in its order, as in "Orbit 2".
pub fn figures_counted(tab: BrowserTab) -> List<Text> {
  tab.texts(css(".dance-card strong"))
    .filter(figure => times_danced(tab, figure) > 0)
    .map(figure => "{figure} {times_danced(tab, figure)}")
}

// This needs no layout, so it runs in the quick, simulated browser.
pub fn draw_by_keys(tab: BrowserTab, arrow: Str) {
  tab.press_in(floor(), "space")
  tab.key_down(arrow)
  wait(1s)
  tab.key_up(arrow)
  tab.press("space")
  wait(2s)
}

// Where a piece is drawn on the floor, unless it's put away.
pub fn place_of(tab: BrowserTab, piece: Piece) -> Place? {
  drawing = "#furnishings [data-piece='{piece.name}']"
  if tab.count(css(drawing)) == 0 { return none }
  transform = tab.attribute(css(drawing), "transform") else panic("it has no place")
  (x, y) = transform["translate(".size..transform.size - 1].cut(' ')
  corner = Vector { x: number(x), y: number(y) }.point()
  Place { corner, is_turned: tab.count(css("{drawing} > [transform^='matrix']")) == 1 }
}

pub fn room_of(tab: BrowserTab) -> Room {
  var plan = copy room.usual
  for piece in Piece.all { plan = plan.moving(piece, place_of(tab, piece)) }

  plan
}

// Picks a piece up and presses the arrows, each of which is 10 cm. It doesn't set it down.
pub fn carry_by_keys(tab: BrowserTab, piece: Piece, right: Int, down: Int) {
  tab.press_in(handle(piece), "space")
  for _ in 0..right.abs() {
    tab.press(if right > 0 { "right" } else { "left" })
  }

  for _ in 0..down.abs() {
    tab.press(if down > 0 { "down" } else { "up" })
  }
}

pub fn move_by_keys(tab: BrowserTab, piece: Piece, right: Int, down: Int) {
  carry_by_keys(tab, piece, right, down)
  tab.press("space")
}

pub fn handle(piece: Piece) -> Text { css("#handle-{piece.name}") }
pub fn says(tab: BrowserTab, words: Str) -> Bool { tab.has_text(css("#caption"), words) }

pub fn is_showing(tab: BrowserTab) -> Bool { tab.is_visible("My turn") }

pub fn reload_asks(tab: BrowserTab) -> Bool {
  asked = tab.browser_messages().size
  tab.reload()
  tab.browser_messages()[asked..] == ["Leave site?"]
}

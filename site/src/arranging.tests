// Arranging by pointer, and how the room goes with the rest of the page.
import random
import test_tabs { BrowserTab, css, open_tab, wait }
import ./helpers {
  draw_by_keys, end_line, floor, handle, hold_still, is_near, is_showing, lines_of, mirror_image,
  move_by_keys, open_page, place_of, points_of, reload_asks, ribbon_count, room_of, says, spot_of,
}
import ./pictures { hits_furniture, spots_of }
import ./room { Room }
import ./rooms { place }
import ./vector { Vector }

with test_tabs

fn handles() -> Text { css("#handles") }

// Holds a piece just inside its top left corner, and takes that corner to a place.
fn carry(tab: BrowserTab, piece: Piece, x: F64, y: F64) {
  corner = Vector.at(place_of(tab, piece)?.corner else panic("it's put away"))
  tab.point_at(handles(), corner.x + 100.0, corner.y + 100.0)
  tab.pointer_down()
  tab.point_at(handles(), x + 100.0, y + 100.0)
}

fn stands_at(tab: BrowserTab, piece: Piece, x: F64, y: F64) -> Bool {
  place_of(tab, piece) is some(found) and is_near(Vector.at(found.corner), x, y)
}

// Returns whether the piece then stands there.
fn drags(tab: BrowserTab, piece: Piece, x: F64, y: F64) -> Bool {
  carry(tab, piece, x, y)
  tab.pointer_up()
  stands_at(tab, piece, x, y)
}

test "the island can't be dragged onto a flower until that's mopped" {
  set_time_limit(120s)
  tab = open_page(frame_rate: 20)
  hold_still(tab, 4800.0, 2400.0, 4s)
  tab.click("Arrange")
  expect not drags(tab, :island, 4120.0, 1980.0) and says(tab, "cover your partner's trail")
  tab.click("Mop")
  expect drags(tab, :island, 4120.0, 1980.0)
  for lines in [0, 1] {
    tab.click("Undo")
    expect room_of(tab) == room.usual and ribbon_count(tab) == lines
  }
}

test "a corner can't be shut off, and with a way in, quick strokes on both sides are all inked" {
  set_time_limit(120s)
  tab = open_tab("/")
  tab.click("Arrange")
  tab.drag(handle(:plant), css("#storeroom"))
  expect place_of(tab, :plant) == none and drags(tab, :middle_bench, 0.0, 4420.0)
  expect drags(tab, :other_bench, 4000.0, 4500.0)
  tab.click("Turn")
  expect not drags(tab, :other_bench, 1550.0, 4900.0) and says(tab, "shut the pens out")
  expect drags(tab, :other_bench, 2200.0, 4900.0)
  tab.click("Done")
  starts = List.filled_by(10, i => [(700.0, 5600.0), (8500.0, 2400.0)][i % 2])
  for (x, y) in starts {
    tab.finger_down(floor(), x, y)
    wait(100ms)
    tab.finger_move(floor(), x + 600.0, y)
    tab.finger_up()
  }

  wait(1s)
  expect ribbon_count(tab) == 10 and tab.count(css(".lifted")) == 1
  for i, (x, y) in starts {
    swatch = ".ribbon:nth-of-type({i + 1}) > :first-child"
    leader = points_of(tab, "{swatch} .leader-trail")[0]
    expect is_near(leader, x, y)
    expect (points_of(tab, "{swatch} .partner-trail")[0] - leader).length() <= 1000.0
  }
}

test "undoing the island back onto the pens begins a new dance beside it" {
  set_time_limit(120s)
  tab = open_page(frame_rate: 20)
  tab.click("Arrange")
  tab.press_in(handle(:island), "delete")
  tab.click("Done")
  tab.point_at(floor(), 6680.0, 3620.0)
  wait(2s)
  expect is_near(spot_of(tab, "leader"), 6680.0, 3620.0)
  tab.press("ctrl+z")
  for _ in 0..2 {
    (leader, partner) = (spot_of(tab, "leader"), spot_of(tab, "partner"))
    expect is_near(leader, 6680.0, 3088.0) or is_near(leader, 6680.0, 4152.0)
    expect room.usual.is_clear(leader.point(), partner.point())
      and (partner - leader).length() <= 1000.0
    expect room_of(tab) == room.usual and tab.count(css(".swatch")) == 0
    wait(1s)
  }
}

test "the room and the storeroom are kept, and after reopening Undo takes back only lines" {
  set_time_limit(120s)
  tab = open_page(frame_rate: 20)
  for button in ["Arrange", "Put away"] { tab.click(button) }

  expect drags(tab, :island, 4000.0, 4400.0)
  tab.click("Done")
  hold_still(tab, 2750.0, 3740.0, 4s)
  tab.click("Save")
  arranged = room_of(tab)
  wait(1s)
  tab.reload()
  for button in ["Save", "Arrange"] { tab.click(button) }

  expect room_of(tab) == arranged and tab.texts(css(".stored")) == ["Middle bench"]
  expect tab.downloads() is [before, after] and before == after and after.text().contains("Twirl")
  tab.click("Undo")
  expect ribbon_count(tab) == 0 and tab.is_disabled("Undo")
  wait(1s)
  tab.reload()
  expect room_of(tab) == arranged and tab.is_visible("Show me") and tab.browser_messages() == []
}

test "Show me plays in the usual room, and mine returns when I take the lead" {
  set_time_limit(120s)
  (tab, plain) = (open_page(frame_rate: 20), open_tab("/", browser: "plain"))
  plain.set_frame_rate(20)
  for button in ["My turn", "Show me"] { plain.click(button) }

  tab.click("Arrange")
  expect drags(tab, :island, 700.0, 2000.0)
  tab.click("Show me")
  wait(4s)
  expect room_of(tab) == room.usual and tab.is_visible("Arrange")
  flower = ".ribbon > :nth-child(2) .partner-trail"
  expect points_of(tab, flower) == points_of(plain, flower)

  tab.point_at(floor(), 1050.0, 2400.0)
  tab.pointer_down()
  end_line(tab)
  expect stands_at(tab, :island, 700.0, 2000.0)
  expect is_near(points_of(tab, ".ribbon > :first-child .leader-trail")[0], 588.0, 2400.0)
}

test "a drag that's escaped, or that ends where it began, changes nothing" {
  set_time_limit(120s)
  tab = open_page(frame_rate: 20)
  tab.click("Arrange")
  carry(tab, :island, 4000.0, 2000.0)
  expect tab.count(css("#carried .tick")) == 1
  if each(false, true) { tab.press("escape") } else { tab.point_at(handles(), 6100.0, 3300.0) }
  tab.pointer_up()
  expect room_of(tab) == room.usual and tab.count(css("#carried")) == 0 and tab.is_disabled("Undo")
}

test "on a phone, one finger carries a piece to the storeroom and out, unless it's interrupted" {
  set_time_limit(120s)
  tab = open_page(frame_rate: 20)
  tab.resize(390, 800)
  tab.click("Arrange")

  // This just misses the plant, and then trembles.
  tab.finger_down(handles(), 700.0, 6000.0)
  tab.finger_move(handles(), 750.0, 6000.0)
  tab.finger_up()
  expect tab.texts(css("#chosen")) == ["Plant"] and tab.is_disabled("Undo")

  tab.finger_down(handles(), 300.0, 6000.0)
  tab.finger_move(handles(), 4800.0, 2400.0)
  tab.finger_down(handles(), 6600.0, 3600.0, finger: 2)
  tab.finger_up(finger: 2)
  expect says(tab, "The plant may stand here.")
  tab.cancel_touch()
  expect room_of(tab) == room.usual and tab.count(css("#carried")) == 0

  tab.finger_down(handles(), 300.0, 6000.0)
  tab.finger_move(css("#storeroom"), 100.0, 80.0)
  tab.finger_up()
  expect tab.texts(css(".stored")) == ["Plant"]
  tab.finger_down(handle(:plant), 20.0, 20.0)
  tab.finger_move(handles(), 4800.0, 2400.0)
  tab.finger_up()
  expect stands_at(tab, :plant, 4520.0, 2060.0)
}

data Scene { lines: List<Text>, plan: Room }

fn scene_of(tab: BrowserTab) -> Scene { Scene { lines: lines_of(tab), plan: room_of(tab) } }

// Every second stroke of a line is the partner's.
fn Scene.covers_trail(self) -> Bool {
  for line in @lines {
    strokes = line.split('M').list()
    for i in 2..strokes.size by 2 {
      spots = spots_of(strokes[i])
      for j in 1..spots.size {
        if hits_furniture(@plan, spots[j - 1], spots[j]) { return true }
      }
    }
  }

  false
}

// Brings a piece to the pen, or near it, and returns the room that's asked for.
fn bring_piece(tab: BrowserTab, piece: Piece, edit dice: random.Rng) -> Room {
  before = room_of(tab)
  goal = (spot_of(tab, "leader") + Vector.polar(1500.0 * dice.float(), 6.3 * dice.float())).point()
  from = (before.place_of(piece) else piece.usual_place()).corner
  right = (goal.x.clamp(100, 8000) - from.x) / 100
  down = (goal.y.clamp(1000, 5400) - from.y) / 100
  tab.click("Arrange")
  move_by_keys(tab, piece, right, down)
  before.moving(piece, place(from.x + 100 * right, from.y + 100 * down))
}

test "whatever is moved, undone or reopened, it's as a plain model has it, and no trail is covered" {
  set_time_limit(240s)
  tab = open_page()
  tab.click("My turn")
  var dice = random.new(u32(each(0..10))), now = scene_of(tab)
  var past = List<Scene>(), future = List<Scene>()
  steps = [
    "draw", "draw", "move", "move", "store", "reload", "Undo", "Undo", "Redo", "Mop", "Reflect",
    "Reflect",
  ]
  for _ in 0..30 {
    (step, piece) = (steps[dice.below(steps.size)], Piece.all[dice.below(5)])
    before = copy now
    match step {
      "draw" => {
        draw_by_keys(tab, ["left", "right", "up", "down"][dice.below(4)])
        now.lines.push(lines_of(tab)[now.lines.size])
      }
      "move" => {
        asked = Scene { ..now, plan: bring_piece(tab, piece, edit dice) }
        if says(tab, "trail") { expect asked.covers_trail() }
        if not says(tab, "Nothing moved") { now = asked }
      }
      "store" => {
        tab.click("Arrange")
        tab.press_in(handle(piece), "delete")
        if not says(tab, "shut") { now.plan = now.plan.moving(piece, none) }
      }
      "Reflect" => if now.lines.last() is some(newest) {
        tab.click(step)
        asked = Scene { ..now, lines: now.lines + [mirror_image(newest)] }
        if not now.lines.has(mirror_image(newest)) and not asked.covers_trail() { now = asked }
      }
      "reload" => {
        expect not reload_asks(tab)
        expect is_showing(tab) == (now.lines == [] and now.plan == room.usual)
        past = List.filled_by(now.lines.size, size => Scene { ..now, lines: now.lines[..size] })
        future.clear()
      }
      "Undo" => if past.pop() is some(earlier) { future.push(replace(edit now, earlier)) }
      "Redo" => if future.pop() is some(later) { past.push(replace(edit now, later)) }
      else => now.lines.clear()
    }

    if step is "Undo" | "Redo" | "Mop" and now != before { tab.click(step) }
    if step is not "Undo" | "Redo" and now != before {
      past.push(before)
      future.clear()
    }

    if step is "move" | "store" { tab.click("Done") }
    if is_showing(tab) { tab.click("My turn") }
    expect scene_of(tab) == now and not now.covers_trail()
    expect tab.is_enabled("Undo") == (past != []) and tab.is_enabled("Redo") == (future != [])
  }
}

import test_tabs { BrowserTab, css, open_tab, wait }
import ./helpers {
  draw_by_keys, draw_line, end_line, floor, handle, hold_still, ink_of, is_near, lace_color,
  open_page, ribbon_count, room_of, says, start_line, swatches_of, times_danced, trace_path,
}
import ./pictures { Paths, Spot, are_mirror_images, read_poster, spots_of }
import ./room { Piece }
import ./vector { Vector }

with test_tabs

const already_there = "That line's reflection is already there."
const in_the_way = "Not reflected: your partner's trail would cross the furniture."
const as_usual = "Press and draw to lead. Hold still for a twirl."

fn caption(tab: BrowserTab) -> Text { tab.texts(css("#caption"))[0] }

fn saved(tab: BrowserTab) -> Text {
  tab.click("Save")
  tab.downloads().last()?.text() else panic("nothing was saved")
}

// Whether the leader's trail has these two ends.
fn runs(line: [Paths], from: (F64, F64), to: (F64, F64)) -> Bool {
  trail = line.flat_map(swatch => spots_of(swatch.leader)).map(as_vector)
  is_near(trail[0], from.0, from.1) and is_near(trail[trail.size - 1], to.0, to.1)
}

fn as_vector(spot: Spot) -> Vector { Vector { x: F64(spot.x), y: F64(spot.y) } }

fn lace_colors(tab: BrowserTab, line: Int) -> List<Text> {
  swatches_of(tab, line).map(swatch => lace_color(tab, swatch))
}

test "the reflection is the line's exact mirror image, on the page and in Save" {
  set_time_limit(120s)
  tab = open_page(frame_rate: 20)
  draw_line(tab, 2150.0)
  before = ink_of(tab)
  tab.click("Reflect")
  [line, image] = ink_of(tab) else panic("there should be two lines")
  expect before == [line] and are_mirror_images(line, image)
  expect runs(image, (8600.0, 2150.0), (5600.0, 2150.0))
  expect lace_colors(tab, 1) == lace_colors(tab, 2)
  expect read_poster(saved(tab)) == line + image
  expect room_of(tab) == room.usual and tab.is_checked("Brights") and caption(tab) == as_usual
}

test "a reflected flower counts again, and is one step for Undo and Redo" {
  set_time_limit(120s)
  tab = open_page(frame_rate: 20)
  hold_still(tab, 4200.0, 5100.0, 4s)
  expect times_danced(tab, "Twirl") == 2
  tab.click("Reflect")
  both = ink_of(tab)
  expect both.size == 2 and runs(both[1], (5400.0, 5100.0), (5400.0, 5100.0))
  expect times_danced(tab, "Twirl") == 4 and saved(tab).contains("Twirl × 4")
  tab.click("Undo")
  expect ink_of(tab) == both[..1] and times_danced(tab, "Twirl") == 2
  tab.click("Redo")
  expect ink_of(tab) == both and times_danced(tab, "Twirl") == 4
}

test "only the newest line is reflected, which after an Undo is an earlier one" {
  set_time_limit(120s)
  tab = open_page(frame_rate: 20)
  draw_line(tab, 2150.0)
  hold_still(tab, 4200.0, 5100.0, 0s)
  tab.click("Reflect")
  [line, dot, image] = ink_of(tab) else panic("there should be three lines")
  expect are_mirror_images(dot, image) and runs(image, (5400.0, 5100.0), (5400.0, 5100.0))
  for button in ["Undo", "Undo", "Reflect"] { tab.click(button) }

  expect ink_of(tab) is [first, second] and first == line and are_mirror_images(line, second)
  expect tab.is_disabled("Redo")
}

test "a reflection that's already there isn't added, and Redo is left alone" {
  set_time_limit(120s)
  tab = open_page(frame_rate: 20)
  draw_line(tab, 2150.0)
  tab.click("Reflect")
  hold_still(tab, 4200.0, 5100.0, 0s)
  all = ink_of(tab)
  for button in ["Undo", "Reflect"] { tab.click(button) }

  expect all.size == 3 and ink_of(tab) == all[..2] and caption(tab) == already_there
  expect tab.texts(css("#caption [role='status']")) == [already_there]
  tab.click("Redo")
  expect ink_of(tab) == all and caption(tab) == as_usual
  tab.click("Undo")
  expect caption(tab) == as_usual
}

test "a reflection is kept, and after reopening it's a line like any other" {
  set_time_limit(120s)
  tab = open_page(frame_rate: 20)
  draw_line(tab, 2150.0)
  tab.click("Reflect")
  (both, svg) = (ink_of(tab), saved(tab))
  wait(1s)
  tab.reload()
  expect saved(tab) == svg
  tab.click("Reflect")
  expect ink_of(tab) == both and caption(tab) == already_there
  tab.click("Undo")
  expect ink_of(tab) == both[..1]
  tab.click("Reflect")
  expect saved(tab) == svg
}

test "a stroke that the pens haven't caught up with is finished first" {
  set_time_limit(120s)
  tab = open_page(frame_rate: 20)
  tab.finger_down(floor(), 1000.0, 2150.0)
  for x in [2500.0, 4000.0] {
    wait(100ms)
    tab.finger_move(floor(), x, 2150.0)
  }

  tab.finger_up()
  expect tab.count(css(".lifted")) == 0
  tab.click("Reflect")
  wait(1s)
  [line, image] = ink_of(tab) else panic("there should be two lines")
  expect runs(line, (1000.0, 2150.0), (4000.0, 2150.0)) and are_mirror_images(line, image)
}

test "on a bare floor a reflection crosses its line, and both are mopped together" {
  set_time_limit(120s)
  tab = open_page(frame_rate: 20)
  tab.click("Arrange")
  for piece in Piece.all { tab.press_in(handle(piece), "delete") }

  tab.click("Done")
  start_line(tab, 8000.0, 2600.0)
  trace_path(tab, 120, tick => Vector {
    x: 8000.0 - 5000.0 * tick / 120.0,
    y: 2600.0 + 20.0 * tick,
  })

  end_line(tab)
  tab.click("Reflect")
  both = ink_of(tab)
  expect both.size == 2 and runs(both[1], (1600.0, 2600.0), (6600.0, 5000.0))
  for button in ["Arrange", "Mop"] { tab.click(button) }

  expect tab.count(css(".stored")) == 5 and ribbon_count(tab) == 0
  tab.click("Undo")
  expect ink_of(tab) == both
}

test "Reflect needs a line, and waits for arranging and the opening dance" {
  set_time_limit(120s)
  tab = open_page(frame_rate: 20)
  expect tab.is_disabled("Reflect")
  tab.click("My turn")
  expect tab.is_disabled("Reflect")
  start_line(tab, 1000.0, 2150.0)
  expect tab.is_enabled("Reflect")
  end_line(tab)
  for button in ["Arrange", "Done", "Show me", "My turn", "Mop"] {
    tab.click(button)
    expect tab.is_enabled("Reflect") == (button is "Done" | "My turn")
  }
}

test "every button is wholly in view, in no more rows than the window has room for" {
  set_time_limit(120s)
  tab = open_page(frame_rate: 20)
  for (width, height, rows) in [(390, 800, 2), (360, 740, 2), (844, 390, 3), (1366, 620, 1)] {
    tab.resize(width, height)
    expect tab.count(css(".tools button")) == 8
    boxes = List.filled_by(8, i => tab.bounding_box(css(".tools > :nth-child({i + 1})")))
    expect boxes.all(box => box.x >= 0.0 and box.x + box.width <= F64(width))
    expect tab.bounding_box(css(".tools")).height < 40.0 * F64(rows)
    expect not tab.overflows_horizontally("Reflect")
  }

  // On a laptop, the buttons stay beside the title.
  expect tab.bounding_box(css("header:has(h1)")).height < 60.0
}

test "a reflection that would cross the island is refused, until that's put away" {
  set_time_limit(120s)
  tab = open_page(frame_rate: 20)
  start_line(tab, 3000.0, 2900.0)
  trace_path(tab, 60, tick => Vector { x: 3000.0 + 15.0 * tick, y: 2900.0 + 15.0 * tick })
  end_line(tab)
  hold_still(tab, 4200.0, 5100.0, 0s)
  both = ink_of(tab)
  for button in ["Undo", "Reflect"] { tab.click(button) }

  expect ink_of(tab) == both[..1] and room_of(tab) == room.usual and caption(tab) == in_the_way
  tab.click("Redo")
  expect ink_of(tab) == both
  for button in ["Undo", "Reflect", "Arrange"] { tab.click(button) }

  tab.press_in(handle(:island), "delete")
  tab.click("Done")
  expect caption(tab) == as_usual
  tab.click("Reflect")
  expect ink_of(tab) is [line, image] and are_mirror_images(line, image)

  // The reflection is now in the island's way, as any line would be.
  for button in ["Arrange", "Usual room"] { tab.click(button) }

  expect says(tab, "cover your partner's trail")
}

test "a line that's finished by Reflect stays if its reflection is refused, and the caption says so" {
  set_time_limit(120s)
  tab = open_page(frame_rate: 20)
  start_line(tab, 3000.0, 3200.0)
  wait(2s)
  tab.press_in("Reflect", "enter")
  wait(1s)
  expect ribbon_count(tab) == 1 and caption(tab) == in_the_way
}

test "by keyboard too, the caption says why until I draw or change the picture" {
  set_time_limit(120s)
  tab = open_page(frame_rate: 20)
  draw_by_keys(tab, "up")
  tab.focus("Undo")
  for key in ["tab", "enter", "space"] { tab.press(key) }

  // None of this changes the picture.
  tab.press("ctrl+shift+z")
  for button in ["Save", "Arrange", "Done", "Show me"] { tab.click(button) }

  expect says(tab, "take the lead") and not says(tab, already_there)
  tab.click("My turn")
  wait(5s)
  expect ribbon_count(tab) == 2 and caption(tab) == already_there
  step = each("draw", "Undo", "Mop", "Darks")
  if step == "draw" { tab.press_in(floor(), "space") } else { tab.click(step) }
  expect not says(tab, already_there)
}

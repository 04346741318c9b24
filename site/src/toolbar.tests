import test_tabs { BrowserTab, css, open_tab, wait }
import ./helpers { draw_by_keys, floor, open_page, reload_asks, ribbon_count }
import ./pictures { read_poster }

with test_tabs

fn first_laces(tab: BrowserTab) -> Text? {
  tab.attribute(css(".ribbon:first-of-type > :first-child .laces"), "d")
}

test "lines are undone newest first, and redone until another is drawn" {
  tab = open_tab("/")
  expect tab.is_disabled("Undo") and tab.is_disabled("Redo") and tab.is_disabled("Mop")
  draw_by_keys(tab, "left")
  (laces, times) = (first_laces(tab), tab.texts(css(".times")))
  draw_by_keys(tab, "right")
  expect ribbon_count(tab) == 2 and tab.texts(css(".times")) != times

  tab.click("Undo")
  expect ribbon_count(tab) == 1 and first_laces(tab) == laces and tab.texts(css(".times")) == times
  tab.click("Redo")
  expect ribbon_count(tab) == 2
  tab.press("ctrl+z")
  tab.press("ctrl+z")
  tab.press("ctrl+shift+z")
  expect ribbon_count(tab) == 1
  draw_by_keys(tab, "left")
  expect ribbon_count(tab) == 2 and tab.is_disabled("Redo")
}

test "undoing in the middle of a line takes back just that line" {
  tab = open_tab("/")
  draw_by_keys(tab, "left")
  tab.press("space")
  wait(1s)
  expect ribbon_count(tab) == 2
  tab.press("ctrl+z")
  wait(1s)
  expect ribbon_count(tab) == 1
}

test "a press that doesn't move leaves a dot, and Undo takes back just that" {
  tab = open_page()
  draw_by_keys(tab, "left")
  laces = first_laces(tab)
  wait(4s)  // The partner comes to rest.
  tab.press("space")
  wait(200ms)
  is_lifted = each(false, true)
  if is_lifted {
    tab.press("space")
    wait(1s)
  }

  expect ribbon_count(tab) == 2
  tab.press("ctrl+z")
  expect ribbon_count(tab) == 1 and first_laces(tab) == laces
}

test "mopping clears the floor and the card, and can be undone" {
  tab = open_tab("/")
  draw_by_keys(tab, "left")
  tab.click("Mop")
  expect tab.count(css(".swatch")) == 0
    and tab.is_visible("0 of 8 danced")
    and tab.is_disabled("Mop")
  tab.click("Undo")
  expect ribbon_count(tab) == 1
}

test "the showpiece never touches the person's picture" {
  tab = open_tab("/")
  draw_by_keys(tab, "left")
  laces = first_laces(tab)
  tab.click("Show me")
  tab.set_frame_rate(10)
  wait(each(3s, 16s))
  expect first_laces(tab) != laces
  tab.press("ctrl+z")
  tab.click("My turn")
  expect ribbon_count(tab) == 1 and first_laces(tab) == laces
}

test "the saved picture has what's on the floor, in the chosen inks" {
  tab = open_tab("/")
  expect tab.is_disabled("Save")
  draw_by_keys(tab, "left")
  draw_by_keys(tab, "right")
  tab.click("Undo")
  tab.click("Darks")
  tab.click("Save")
  [file] = tab.downloads() else panic("there should be one download")
  svg = file.text()
  expect file.name == "ribbon.svg"
    and svg.contains(`fill="#131c33"`)
    and svg.contains("Side step × 1")
  expect svg.split_text(`class="swatch"`).list().size - 1 == tab.count(css(".swatch"))
  for part in ["front", "back", "laces", "partner-trail", "leader-trail"] {
    paint = if part is "front" | "back" { "fill" } else { "stroke" }
    shown = css(".ribbon > :last-child .{part}")
    (color, path) = (tab.attribute(shown, paint) else "?", tab.attribute(shown, "d") else "?")
    expect svg.contains("class=\"{part}\" {paint}=\"{color}\" d=\"{path}\"")
  }
}

test "saving at once keeps the quick strokes that the pens haven't got to yet" {
  set_time_limit(120s)
  tab = open_tab("/")
  for y in [2000.0, 2500.0, 3000.0, 4500.0] {
    tab.finger_down(floor(), 1000.0, y)
    tab.finger_move(floor(), 5000.0, y)
    wait(100ms)
    tab.finger_up()
  }

  tab.click("Save")
  wait(2s)
  expect ribbon_count(tab) == 4
  expect read_poster(tab.downloads()[0].text()).size == tab.count(css(".swatch"))
}

// The device is full, so only Save can make a picture safe. keeper.tests has pictures that are
// kept.
fn asks_before_reload(steps: Str) -> Bool {
  tab = open_page()
  tab.set_storage_full(true)
  for step in steps.split_text(", ") {
    match step {
      "draw" => draw_by_keys(tab, "left")
      "press" => tab.press_in(floor(), "space")
      else => tab.click(step)
    }
  }

  reload_asks(tab)
}

test "the browser asks before a picture that's neither kept nor saved is lost" {
  set_time_limit(120s)
  expect asks_before_reload(
    each(
      "draw",
      "press",
      "draw, Show me",
      "draw, Mop, Undo",
      "draw, Save, press",
      "draw, draw, Undo, Save, Redo",
    )
  )
}

test "it doesn't ask when there's nothing to lose" {
  set_time_limit(120s)
  expect not asks_before_reload(
    each(
      "Darks",
      "My turn",
      "draw, Mop",
      "press, Save",
      "draw, Save, Show me",
      "draw, Save, draw, Undo",
    )
  )
}

test "the music is off until it's asked for" {
  tab = open_tab("/")
  expect tab.attribute("Music", "aria-pressed") == "false"

  // Pointing moves this test to Chromium, so that the notes go to real Web Audio.
  tab.point_at(floor(), 4800.0, 2200.0)
  tab.click("Music")
  wait(2s)
  expect tab.attribute("Music", "aria-pressed") == "true"
  tab.click("Music")
  expect tab.attribute("Music", "aria-pressed") == "false"
}

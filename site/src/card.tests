import test_tabs { BrowserTab, becomes_true, css, open_tab, wait }
import ./helpers { end_line, floor, start_line, trace_path }
import ./vector { Vector }

with test_tabs

fn current(tab: BrowserTab) -> List<Text> { tab.texts(css(".current strong")) }

test "holding still twirls in the open and sways by a bench, and the card counts both" {
  set_time_limit(120s)
  tab = open_tab("/")
  start_line(tab, 4800.0, 2200.0)
  expect tab.texts(css("#found")) == ["0 of 8 danced"]
  expect becomes_true(1s, () => current(tab) == ["Twirl"])
  expect tab.is_visible("Twirl! Keep still and it makes a flower.")

  // A twirl has three beats, and the next one comes after a beat's rest.
  wait(200ms)
  for lit in [1, 2, 3, 0, 1] {
    expect tab.count(css(".lit")) == lit
    wait(533ms)
  }

  end_line(tab)
  start_line(tab, 2700.0, 3100.0)
  expect becomes_true(1s, () => current(tab) == ["Sway"])
  expect tab.is_visible("There's no room to twirl here, so you sway.")
  expect tab.texts(css(".times")) == ["0", "0", "2", "0", "0", "0", "0", "1"]
  expect tab.texts(css("#found")) == ["2 of 8 danced"]
}

fn path_for(title: Str, tick: F64) -> Vector {
  match title {
    "Orbit" => Vector { x: 600.0 + 12.0 * tick, y: 2200.0 }
    "Side step" => Vector { x: 600.0 + 50.0 * tick, y: 2200.0 }
    "Promenade" => Vector { x: 600.0 + 160.0 * tick, y: 2200.0 }
    else => Vector { x: 600.0 + 30.0 * tick, y: 2200.0 + 250.0 * (tick / 3.0).sin() }
  }
}

test "doing what a cue says leads its figure" {
  set_time_limit(120s)
  title = each("Orbit", "Side step", "Promenade", "Mirror")
  tab = open_tab("/")
  start_line(tab, 600.0, 2200.0)
  end_line(tab)
  wait(2s)
  tab.pointer_down()
  trace_path(tab, 54, tick => path_for(title, tick))
  expect current(tab) == [title]
}

test "the caption says when the partner is waiting" {
  set_time_limit(120s)
  tab = open_tab("/")
  expect tab.is_visible("Press and draw anywhere on the floor to take the lead.")
  start_line(tab, 4800.0, 2200.0)
  wait(500ms)
  tab.point_at(floor(), 900.0, 5000.0)
  wait(500ms)
  expect tab.is_visible("Your partner is waiting. Come back within reach, or lift your pen.")
  end_line(tab)
  expect tab.is_visible("Press and draw to lead. Hold still for a twirl.")
}

test "a twirl that the leader pulls out of still counts out its beats" {
  set_time_limit(120s)
  tab = open_tab("/")
  start_line(tab, 4800.0, 2200.0)
  expect becomes_true(1s, () => current(tab) == ["Twirl"])
  tab.point_at(floor(), 900.0, 2200.0)
  wait(200ms)
  tab.point_at(floor(), 4800.0, 2200.0)
  wait(1100ms)
  expect tab.is_visible("You pulled out of the twirl.")
  expect current(tab) == ["Twirl"] and tab.count(css(".lit")) == 3
}

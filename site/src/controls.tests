import test_tabs { BrowserTab, css, wait }
import ./visit { number_in, open_sewer, pixel_of }

with test_tabs

test "G shuts the gate straight after a street is chosen" {
  set_time_limit(10m)
  tab = open_sewer()
  tab.type("Street", "Lard Street")
  tab.press("g")
  wait(100ms)
  expect tab.is_visible("Flush!")
}

test "holding G doesn't open the gate again" {
  set_time_limit(10m)
  tab = open_sewer()
  tab.key_down("g")
  tab.key_repeat("g")
  wait(100ms)
  expect tab.is_visible("Flush!")
}

// The key is held for long enough to repeat, and then let go.
fn lean_on(tab: BrowserTab, key: Str) {
  tab.key_down(key)
  for _ in 0..3 { tab.key_repeat(key) }
  tab.key_up(key)
  wait(67ms)
}

fn is_pressed(tab: BrowserTab, button: Str) -> Bool {
  tab.attribute(button, "aria-pressed") == "true"
}

test "each shortcut acts once for each press, whichever control has the focus" {
  set_time_limit(10m)
  tab = open_sewer()
  for control in ["Pick", "Jet", "Crew", "Shut the gate", "Start again", "How to play", "Street"] {
    tab.focus(control)
    for key in ["2", "g"] { lean_on(tab, key) }
    expect is_pressed(tab, "Jet") and tab.is_visible("Flush!")

    for key in ["1", "g", "c"] { lean_on(tab, key) }
    expect is_pressed(tab, "Pick") and tab.is_visible("Shut the gate") and is_pressed(tab, "Crew")

    lean_on(tab, "c")
    expect not is_pressed(tab, "Crew")
  }
}

test "a pinch that starts on the fatberg doesn't cut it" {
  set_time_limit(10m)
  tab = open_sewer()
  (x, y) = pixel_of(tab, 72.0, 33.0)
  tab.finger_down(css("canvas"), x, y)
  tab.finger_down(css("canvas"), x + 20.0, y, finger: 2)
  tab.finger_move(css("canvas"), x + 200.0, y, finger: 2)
  wait(800ms)
  expect number_in(tab, ".hauled dd") == 0
}

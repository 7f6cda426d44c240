import test_tabs { BrowserTab, css, wait }
import ./visit { look, number_in, open_sewer, pixel_of, row_has }

with test_tabs

test "G shuts the gate straight after a street is chosen" {
  set_time_limit(10m)
  tab = open_sewer()
  tab.type("Street", "Lard Street")
  tab.press("g")
  wait(100ms)
  expect tab.is_visible("Flush!")
}

test "holding G doesn't open the gate again" {
  set_time_limit(10m)
  tab = open_sewer()
  tab.key_down("g")
  tab.key_repeat("g")
  wait(100ms)
  expect tab.is_visible("Flush!")
}

// The key is held for long enough to repeat, and then let go.
fn lean_on(tab: BrowserTab, key: Str) {
  tab.key_down(key)
  for _ in 0..3 { tab.key_repeat(key) }
  tab.key_up(key)
  wait(67ms)
}

fn is_pressed(tab: BrowserTab, button: Str) -> Bool {
  tab.attribute(button, "aria-pressed") == "true"
}

test "each shortcut acts once for each press, whichever control has the focus" {
  set_time_limit(10m)
  tab = open_sewer()
  for control in [
    "Pick", "Jet", "Crew", "Shut the gate", "Winch", "Plan", "Undo", "Start again", "How to play",
    "Street",
  ] {
    tab.focus(control)
    for key in ["2", "g"] { lean_on(tab, key) }
    expect is_pressed(tab, "Jet") and tab.is_visible("Flush!")

    for key in ["1", "g", "c"] { lean_on(tab, key) }
    expect is_pressed(tab, "Pick") and tab.is_visible("Shut the gate") and is_pressed(tab, "Crew")

    lean_on(tab, "c")
    expect not is_pressed(tab, "Crew")

    for is_planning in [true, false] {
      lean_on(tab, "p")
      expect is_pressed(tab, "Plan") == is_planning
    }
  }
}

test "a pinch that starts on the fatberg doesn't cut it" {
  set_time_limit(10m)
  tab = open_sewer()
  (x, y) = pixel_of(tab, 72.0, 33.0)
  tab.finger_down(css("canvas"), x, y)
  tab.finger_down(css("canvas"), x + 20.0, y, finger: 2)
  tab.finger_move(css("canvas"), x + 200.0, y, finger: 2)
  wait(800ms)
  expect number_in(tab, ".hauled dd") == 0
}

// Two fingers come down on the fatberg one after the other, wobble, and lift.
fn touch_with_two(tab: BrowserTab, gap: Duration, first_up: Int) {
  (x, y) = pixel_of(tab, 72.0, 33.0)
  tab.finger_down(css("canvas"), x, y)
  tab.finger_move(css("canvas"), x - 15.0, y)
  wait(gap)
  tab.finger_down(css("canvas"), x + 20.0, y, finger: 2)
  wait(200ms)
  tab.finger_up(finger: first_up)
  tab.finger_move(css("canvas"), x, y + 10.0, finger: 3 - first_up)
  wait(200ms)
  tab.finger_up(finger: 3 - first_up)
}

test "two fingers use no tool and leave the crew at work, however they land and lift" {
  set_time_limit(10m)
  tab = open_sewer()
  for button in ["Pick", "Jet", "Crew"] {
    tab.click(button)
    stuck = number_in(tab, ".stuck dd")
    for gap in [0ms, 60ms, 120ms] {
      for first_up in [1, 2] { touch_with_two(tab, gap, first_up) }
    }

    expect is_pressed(tab, button)
    expect button == "Crew" or number_in(tab, ".stuck dd") >= stuck
    expect button == "Crew" or number_in(tab, ".hauled dd") == 0
  }
}

test "one finger cuts with a tap or a quick stroke, and sprays while it's held" {
  set_time_limit(10m)
  tab = open_sewer()
  (x, y) = pixel_of(tab, 72.0, 33.0)
  tab.finger_down(css("canvas"), x, y)
  tab.finger_up()
  wait(800ms)
  one_cell = number_in(tab, ".hauled dd")
  expect 0 < one_cell <= 12

  tab.finger_down(css("canvas"), x + 21.0, y - 35.0)
  tab.finger_move(css("canvas"), x + 21.0, y + 35.0)
  tab.finger_up()
  wait(1500ms)
  expect number_in(tab, ".hauled dd") > one_cell + 12

  tab.click("Jet")
  stuck = number_in(tab, ".stuck dd")
  tab.finger_down(css("canvas"), x + 56.0, y)
  wait(2s)
  expect number_in(tab, ".stuck dd") < stuck - 15
}

// The tool starts in the channel, in the middle of the fatberg.
test "the keyboard cuts a line while Space is held, and not otherwise" {
  set_time_limit(10m)
  tab = open_sewer()
  tab.focus(css("canvas"))
  for _ in 0..6 { tab.press("up") }
  wait(600ms)
  expect number_in(tab, ".hauled dd") == 0

  tab.key_down("space")
  for _ in 0..4 { tab.press("left") }
  tab.key_up("space")
  for _ in 0..12 { tab.press("left") }
  wait(2s)
  expect 12 < number_in(tab, ".hauled dd") <= 5 * 12
}

test "the keyboard can also take over from the crew, spray, zoom and look around" {
  set_time_limit(10m)
  tab = open_sewer()
  tab.focus(css("canvas"))
  for key in ["c", "2", "space"] { tab.press(key) }
  wait(100ms)
  expect not is_pressed(tab, "Crew")

  for _ in 0..4 { tab.press("up") }
  stuck = number_in(tab, ".stuck dd")
  tab.key_down("space")
  wait(1500ms)
  expect number_in(tab, ".stuck dd") < stuck - 15

  // The jet stops if the focus leaves while Space is down.
  tab.focus("Jet")
  wait(400ms)
  sprayed = number_in(tab, ".stuck dd")
  wait(1s)
  expect number_in(tab, ".stuck dd") >= sprayed - 2
  tab.key_up("space")

  // The sky goes out of sight, and comes back as the tool goes up to it.
  tab.focus(css("canvas"))
  for _ in 0..5 { tab.press("+") }
  look(tab)
  expect not row_has(tab, :blue, 12, 30, 2.0)
  for _ in 0..30 { tab.press("up") }
  look(tab)
  expect row_has(tab, :blue, 12, 120, 2.0)
}

import test_tabs { BrowserTab, css, open_blank_tab, wait }
import ./visit { drag, hue_at, is_near, look, number_in, open_sewer, pixel_of, point, row_has }

with test_tabs

test "the first screen has the street, the sewer, the water and the fatberg" {
  set_time_limit(10m)
  tab = open_sewer()
  point(tab, 120.0, 66.0)
  look(tab)
  expect row_has(tab, :blue, 12, 30, 2.0)  // The sky.
  expect hue_at(tab, 36.0, 11.5) == :blue  // The chip shop's board, and then its sign.
  expect row_has(tab, :white, 39, 47, 11.1) or row_has(tab, :cream, 39, 47, 11.1)
  expect hue_at(tab, 15.0, 17.0) == :yellow  // The skip.
  expect hue_at(tab, 53.0, 24.0) == :dark    // The soil.
  expect row_has(tab, :orange, 5, 9, 42.5)   // The brickwork.
  expect hue_at(tab, 35.0, 39.0) == :teal and hue_at(tab, 60.0, 55.0) == :dark
  expect hue_at(tab, 18.0, 70.0) == :teal  // The river.
  expect row_has(tab, :cream, 70, 74, 32.5)
  expect row_has(tab, :yellow, 35, 39, 35.2)                      // The duck.
  expect any y in 31..35 { row_has(tab, :blue, 56, 80, F64(y)) }  // A rag in the fat.
  expect hue_at(tab, 26.0, 15.7) is :red | :orange                // The worker's jacket.
  expect row_has(tab, :orange, 117, 119, 64.3)                    // The pick's handle.

  expect tab.texts(css(".fat-left")) == ["100% goal 20%"]
  expect tab.texts(css(".clock")) == ["Day 1, 10:00"]
  expect tab.texts(css(".headroom")) == ["3.4 m down"]
  expect number_in(tab, ".stuck dd") > 1500 and number_in(tab, ".hauled dd") == 0
  expect tab.has_text(css(".advice"), "Drag to chalk a cut.")
}

test "the pick follows the chalk, and a slab that's too big comes free in red" {
  set_time_limit(10m)
  tab = open_sewer()
  drag(tab, [(62.0, 29.6), (84.0, 30.5)])
  wait(100ms)
  look(tab)
  expect hue_at(tab, 76.5, 31.5) == :red or hue_at(tab, 76.5, 30.5) == :red
  expect not row_has(tab, :red, 66, 80, 35.0)

  wait(6s)
  expect tab.has_text(css(".advice.urgent"), "That red chunk is too big")
  look(tab)
  expect row_has(tab, :red, 66, 84, 35.0)
  expect number_in(tab, ".hauled dd") > 50 and number_in(tab, ".floating dd") > 200
}

test "chalk shows at the end of a long drag as at its start, until 1 rubs it out" {
  set_time_limit(10m)
  tab = open_sewer()
  tab.type("Street", "Lard Street")
  drag(tab, [(40.0, 29.5), (70.0, 28.5), (112.0, 31.5), (112.0, 44.8), (70.0, 43.8), (40.0, 42.5)])
  look(tab)
  expect hue_at(tab, 58.5, 29.5) == :red and hue_at(tab, 58.5, 42.5) == :red

  tab.press("1")
  look(tab)
  expect hue_at(tab, 58.5, 29.5) != :red and hue_at(tab, 58.5, 42.5) != :red
}

test "a plan shows each chunk, and where one would jam, as the line is drawn" {
  set_time_limit(10m)
  tab = open_sewer()
  tab.press("p")
  drag(tab, [(50.0, 29.0), (62.0, 29.5)])
  wait(34ms)
  expect tab.has_text(css(".forecast"), "0 can get away, 1 blocked, 0 too big.")

  // This stroke isn't over yet.
  point(tab, 58.5, 29.0)
  tab.pointer_down()
  wait(34ms)
  point(tab, 58.5, 36.5)
  wait(34ms)
  expect tab.has_text(css(".forecast"), "1 can get away, 1 blocked, 0 too big. At best, ")
  tab.pointer_up()
  point(tab, 120.0, 66.0)
  look(tab)
  expect is_near(tab, :green, 56.5, 32.5) and is_near(tab, :blue, 60.5, 33.5)  // The badges.
  expect is_near(tab, :white, 55.0, 32.0)                                      // A dashed edge.
  expect is_near(tab, :blue, 63.5, 38.0)                                       // The outline.

  // The forecast stays while the pick works, but not its outline.
  tab.press("p")
  look(tab)
  expect is_near(tab, :green, 56.5, 32.5) and not is_near(tab, :blue, 63.5, 38.0)

  tab.press("z")
  wait(5s)
  expect tab.count(css(".forecast")) == 0 and tab.has_text(css(".advice"), "Clear its way")
}

// The gate has yellow stripes along its bottom edge.
fn has_stripes_above(tab: BrowserTab, bottom: F64) -> Bool {
  any k in 1..7 { hue_at(tab, 23.0, bottom - F64(k) * 0.2) == :yellow }
}

test "the gate comes down, and the cistern fills behind it" {
  set_time_limit(40m)
  tab = open_sewer()
  look(tab)
  expect hue_at(tab, 23.0, 38.0) == :teal and not row_has(tab, :teal, 16, 19, 29.0)
  expect has_stripes_above(tab, 35.0) and not has_stripes_above(tab, 42.0)

  tab.click("Shut the gate")
  wait(9s)
  expect tab.is_visible("The cistern is full. Flush!")
  look(tab)
  expect hue_at(tab, 23.0, 38.0) != :teal and row_has(tab, :teal, 16, 19, 29.0)
  expect has_stripes_above(tab, 42.0) and not has_stripes_above(tab, 35.0)
  expect row_has(tab, :orange, 42, 44, 24.0)  // Hot grease is in the chip shop's drain.

  tab.press("g")
  wait(100ms)
  expect tab.is_visible("Shut the gate")
}

test "the jet sprays where it's held, and washes fat into the water" {
  set_time_limit(10m)
  tab = open_sewer()
  tab.press("2")
  point(tab, 60.0, 55.0)
  tab.pointer_down()
  wait(100ms)
  look(tab)
  expect row_has(tab, :white, 61, 65, 55.0)
  expect tab.attribute("Jet", "aria-pressed") == "true"

  stuck = number_in(tab, ".stuck dd")
  point(tab, 80.0, 33.0)
  wait(2s)
  expect number_in(tab, ".stuck dd") < stuck - 15 and number_in(tab, ".hauled dd") == 0
}

// How much blue there is along a row, just before the chip shop's drain.
fn blue_along(tab: BrowserTab, y: F64) -> Int {
  [38.5, 39.0, 39.5, 40.0, 40.5].sum(x => {
    (left, top) = pixel_of(tab, x, y)
    tab.color_at(css("canvas"), left, top).b
  })
}

test "the jet's spray isn't drawn on the bricks that it hits" {
  set_time_limit(10m)
  tab = open_sewer()
  tab.press("2")
  point(tab, 40.5, 27.0)
  look(tab)
  (on_bricks, under_them) = (blue_along(tab, 28.6), blue_along(tab, 29.8))
  tab.pointer_down()
  wait(100ms)
  look(tab)
  expect (blue_along(tab, 28.6) - on_bricks).abs() < 15 and blue_along(tab, 29.8) > under_them + 150
}

test "two fingers zoom in, and cut nothing" {
  set_time_limit(10m)
  tab = open_sewer()
  (x, y) = pixel_of(tab, 60.0, 55.0)
  tab.finger_down(css("canvas"), x - 20.0, y)
  tab.finger_down(css("canvas"), x + 20.0, y, finger: 2)
  tab.finger_move(css("canvas"), x + 300.0, y - 150.0, finger: 2)
  wait(500ms)
  look(tab)
  expect not row_has(tab, :blue, 12, 16, 2.0) and number_in(tab, ".hauled dd") == 0
}

test "another street has its own tunnel, and the help opens and closes" {
  set_time_limit(10m)
  tab = open_sewer()
  tab.type("Street", "Lard Street")
  wait(100ms)
  look(tab)
  expect row_has(tab, :orange, 57, 61, 56.0)  // The roof comes down here.

  tab.click("How to play")
  expect tab.has_text(css("dialog"), "Get the fatberg down to 20% of its size.")
  expect tab.has_text(css("dialog"), "Choosing a tool, even the one in hand, rubs out the chalk.")
  expect tab.has_text(css("dialog"), "It ignores the water and the other chunks")
  tab.click("Back to work")
  expect tab.count(css("dialog")) == 0
}

test "the work goes on from where it was after the GPU is lost" {
  set_time_limit(10m)
  tab = open_sewer()
  tab.click("Shut the gate")
  wait(100ms)
  tab.lose_gpu(missing_for: 1s)
  wait(3s)
  look(tab)
  expect tab.is_visible("Flush!") and hue_at(tab, 35.0, 40.0) == :teal
  expect row_has(tab, :orange, 5, 9, 42.5)
}

test "the picture comes back after the GPU is lost and found while the tab is hidden" {
  set_time_limit(10m)
  tab = open_sewer()
  tab.hide()
  tab.lose_gpu(missing_for: 1s)
  wait(5s)
  tab.show()
  wait(100ms)
  look(tab)
  expect row_has(tab, :orange, 5, 9, 42.5)
}

// Each mishap takes long enough for the page to find the GPU again.
type Mishap = hide | show | lose_gpu

test "the work goes on, in whatever order the tab is hidden and the GPU is lost" {
  set_time_limit(10m)
  tab = open_sewer()
  tab.click("Crew")
  tab.set_frame_rate(2)

  // Every pair of mishaps comes up in this, one straight after the other.
  for mishap in [
    Mishap.lose_gpu,
    :lose_gpu,
    :hide,
    :hide,
    :lose_gpu,
    :show,
    :show,
    :hide,
    :show,
    :lose_gpu,
  ] {
    match mishap {
      :hide => tab.hide()
      :show => tab.show()
      :lose_gpu => tab.lose_gpu(missing_for: 1s)
    }

    wait(3s)
  }

  tab.set_frame_rate(30)
  wait(500ms)
  look(tab)
  expect row_has(tab, :orange, 5, 9, 42.5) and tab.attribute("Crew", "aria-pressed") == "true"
}

test "left alone, the street is flooded on a stormy night" {
  set_time_limit(80m)
  tab = open_sewer()
  tab.type("Street", "Lard Street")
  wait(103s)
  look(tab)
  expect tab.texts(css(".headroom")) == ["In the street!"]
  expect tab.has_text(css(".advice"), "The street is flooding!")
  expect tab.has_text(css(".clock"), "Day 2, 03:")
  expect hue_at(tab, 30.0, 17.0) is :teal | :blue
  expect not row_has(tab, :white, 12, 30, 2.0) and row_has(tab, :dark, 12, 30, 2.0)
}

test "the crew clears the street, and the player is offered the next" {
  set_time_limit(80m)
  tab = open_sewer()
  tab.click("Crew")
  for _ in 0..24 {
    if not tab.is_visible("Dripping Lane is clear!") { wait(5s) }
  }

  expect tab.has_text(css(".cleared"), "chunks got away.") and number_in(tab, ".gone dd") > 500
  expect tab.count(css(".advice")) == 0
  tab.click("On to Lard Street")
  wait(100ms)
  expect tab.count(css(".cleared")) == 0 and number_in(tab, ".gone dd") == 0
}

// How many cells of fat show in a row of the river, beyond the left of the grid.
fn fat_downriver(tab: BrowserTab) -> Int {
  List.filled_by(28, k => F64(k - 30)).count(x => hue_at(tab, x, 67.0) == :cream)
}

test "in a wide window, a chunk keeps its size as it floats off down the river" {
  set_time_limit(80m)
  tab = open_sewer()
  tab.resize(1100, 480)
  tab.click("Crew")
  wait(24s)
  for _ in 0..30 {
    look(tab)
    if fat_downriver(tab) > 0 { break }
    wait(400ms)
  }

  expect 0 < fat_downriver(tab) < 10
}

test "a browser with no GPU is told so" {
  tab = open_blank_tab()
  tab.visit("/")
  wait(100ms)
  expect tab.is_visible("This page needs WebGPU.")
}

import test_tabs { BrowserTab, becomes_true, css, wait }
import ./play/player { sliced_nose }
import ./visit { ends_of, number_in, open_on_phone }

with test_tabs

// A tall window starts zoomed in, on column 76 of row 36.
fn pixel_of(tab: BrowserTab, x: F64, y: F64) -> (F64, F64) {
  box = tab.bounding_box(css("canvas"))
  scale = box.width / 128.0 * 2.4
  (box.width / 2.0 + (x - 76.0) * scale, box.height / 2.0 + (y - 36.0) * scale)
}

fn swipe(tab: BrowserTab, from: (F64, F64), to: (F64, F64)) {
  (start, end) = (pixel_of(tab, from.0, from.1), pixel_of(tab, to.0, to.1))
  tab.finger_down(css("canvas"), start.0, start.1)
  tab.finger_move(css("canvas"), end.0, end.1)
  tab.finger_up()
  wait(34ms)
}

test "on a phone I can plan, chalk, read the forecast, undo and start work, by touch alone" {
  set_time_limit(10m)
  tab = open_on_phone(390, 640)
  tab.tap("Plan")
  swipe(tab, (62.0, 29.6), (84.0, 30.5))
  swipe(tab, (50.0, 29.0), (62.0, 29.5))
  expect tab.texts(css(".plan p")) == [
    "Planning. The sewer is waiting.",
    "Once cut: 0 can get away, 1 blocked, 1 too big. 90% would be left.",
  ]

  // The upper gallery is in rows 29 to 45.
  (plan, advice) = (tab.bounding_box(css(".plan")), tab.bounding_box(css(".advice")))
  expect plan.y + plan.height < pixel_of(tab, 0.0, 29.0).1 and advice.y > pixel_of(tab, 0.0, 46.0).1

  tab.tap("Undo")
  wait(34ms)
  expect tab.has_text(css(".forecast"), "0 can get away, 0 blocked, 1 too big.")
  expect number_in(tab, ".hauled dd") == 0

  tab.tap("Plan")
  wait(1s)
  expect number_in(tab, ".hauled dd") > 0 and tab.count(css(".waiting")) == 0
}

test "every control fits an upright phone, and the help opens at its title" {
  set_time_limit(10m)
  (width, height) = each((390, 640), (320, 568))
  tab = open_on_phone(width, height)
  for control in ["Pick", "Jet", "Shut the gate", "Winch", "Crew", "Plan", "Undo", "How to play"] {
    box = tab.bounding_box(control)
    expect box.x >= 0 and box.x + box.width <= F64(width) and box.y + box.height <= F64(height)
    expect box.width >= 40
  }

  tab.tap("How to play")
  wait(300ms)
  expect 0 < tab.bounding_box(css("dialog h1")).y < 100
  expect tab.bounding_box("Back to work").y > F64(height)
  expect ["Undo", "Plan", "The forecast", "A loose chunk", "The winch"].all(
    topic => tab.texts(css(".help b")).has(topic)
  )
}

test "on a phone, a tap on Winch lifts a chunk, and the button counts down in its place" {
  set_time_limit(10m)
  tab = open_on_phone(390, 640)
  tab.tap("Plan")
  for ends in sliced_nose.map(ends_of) { swipe(tab, ends[0], ends[1]) }
  tab.tap("Plan")
  wait(34ms)
  expect becomes_true(10s, () => tab.count(css(".forecast")) == 0)
  (hauled, box) = (number_in(tab, ".hauled dd"), tab.bounding_box("Winch"))
  tab.tap("Winch")
  wait(34ms)
  expect number_in(tab, ".hauled dd") > hauled + 20
  expect tab.texts(css(".dial")) == ["10"] and tab.bounding_box("Winch") == box
}

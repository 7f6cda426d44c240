import test_tabs { BrowserTab, css, wait }
import ./visit { drag, ends_of, number_in, open_sewer }

with test_tabs

// The clock, both gauges and the four figures of fat.
fn figures(tab: BrowserTab) -> List<Text> { tab.texts(css(".clock, .gauges dd, .ledger dd")) }

fn read_help(tab: BrowserTab, time: Duration) {
  tab.click("How to play")
  at_first = figures(tab)
  wait(time)
  expect at_first.size == 7 and figures(tab) == at_first
}

test "the clock, the gate and the pick wait for the help, and go on from where they were" {
  set_time_limit(10m)
  tab = open_sewer()
  tab.type("Street", "Lard Street")
  drag(tab, [(50.0, 31.5), (66.0, 31.5)])
  tab.click("Shut the gate")
  wait(500ms)
  read_help(tab, 75s)
  expect tab.texts(css(".clock")) == ["Day 1, 10:00"]
  hauled = number_in(tab, ".hauled dd")

  // The pick gets through some 40 units in a second, and the line has over 100.
  tab.click("Back to work")
  wait(1s)
  expect tab.texts(css(".clock")) == ["Day 1, 10:10"] and tab.is_visible("Flush!")
  expect 15 < number_in(tab, ".hauled dd") - hauled < 60
}

test "the crew waits for the help, and carries on after Escape" {
  set_time_limit(10m)
  tab = open_sewer()
  tab.click("Crew")
  wait(1s)
  read_help(tab, 30s)
  hauled = number_in(tab, ".hauled dd")

  tab.press("escape")
  wait(2s)
  expect tab.count(css("dialog")) == 0 and tab.attribute("Crew", "aria-pressed") == "true"
  expect 0 < number_in(tab, ".hauled dd") - hauled < 110
}

type Exit = button | escape | click_outside

test "however the help is closed the game goes on, and no key has worked behind it" {
  set_time_limit(10m)
  tab = open_sewer()
  for exit in Exit.all {
    tab.click("Start again")
    wait(100ms)
    read_help(tab, 1s)
    for key in ["2", "g", "c"] { tab.press(key) }
    wait(1s)
    match exit {
      :button => tab.click("Back to work")
      :escape => tab.press("escape")
      :click_outside => {
        tab.point_at(css("dialog"), -20.0, 100.0)
        tab.pointer_down()
        tab.pointer_up()
      }
    }

    wait(1300ms)
    expect tab.count(css("dialog")) == 0 and tab.texts(css(".clock")) == ["Day 1, 10:10"]
    expect tab.texts(css("[aria-pressed=true]")) == ["Pick"] and tab.is_visible("Shut the gate")
  }
}

test "a plan waits through keys and the help, and then the game goes on without catching up" {
  set_time_limit(10m)
  tab = open_sewer()
  tab.click("Start again")
  tab.press("p")
  drag(tab, ends_of(:above_tail))
  wait(100ms)
  at_first = figures(tab)
  tab.set_frame_rate(2)
  wait(75s)
  tab.set_frame_rate(30)
  for key in ["2", "g", "w", "c"] { tab.press(key) }
  read_help(tab, 1s)
  tab.click("Back to work")
  wait(1s)
  expect tab.is_visible("Planning. The sewer is waiting.") and figures(tab) == at_first
  expect tab.texts(css("[aria-pressed=true]")) == ["Pick", "Plan"]
  expect tab.texts(css("[aria-disabled=true]")) == ["Jet", "Shut the gate", "Winch", "Crew"]

  tab.press("p")
  wait(1300ms)
  expect tab.texts(css(".clock")) == ["Day 1, 10:10"] and 15 < number_in(tab, ".hauled dd") < 70
  expect tab.count(css(".waiting")) == 0
}

import test_tabs { wait }
import ./visit { open_sewer }

with test_tabs

test "G shuts the gate straight after a street is chosen" {
  set_time_limit(10m)
  tab = open_sewer()
  tab.type("Street", "Lard Street")
  tab.press("g")
  wait(100ms)
  expect tab.is_visible("Flush!")
}

test "holding G doesn't open the gate again" {
  set_time_limit(10m)
  tab = open_sewer()
  tab.key_down("g")
  tab.key_repeat("g")
  wait(100ms)
  expect tab.is_visible("Flush!")
}

import test_tabs { becomes_true, css, wait }
import ./game { Game }
import ./play/player { carry_out, loose_chunks, planned, sliced_nose }
import ./sewer/sewer { steps_per_second }
import ./visit { drag, ends_of, look, number_in, open_sewer, row_has }

with test_tabs

// A test's tab draws the same random numbers on every run, and this is its first below 1000.
const seed_in_tab = 721

fn lines_for(tally: Tally) -> List<Text> {
  [
    "Floating {tally.floating.with_commas()}",
    "Stuck {tally.stuck.with_commas()}",
    "Hauled out {tally.hauled.with_commas()}",
    "Past the outlet {tally.past_outlet.with_commas()}",
  ]
}

test "the page's figures are the ledger's, as the same game played outside the page has them" {
  set_time_limit(40m)
  tab = open_sewer()
  tab.type("Street", "Lard Street")
  tab.click("Crew")
  wait(22s)

  // The page reports five times a second, so its figures may be a few steps old.
  var twin = Game(:dripping_lane, seed_in_tab), recent = List<(Tally, Int)>()
  twin.obey(:begin(:lard_street))
  twin.obey(:call_crew)
  for step in 1..=22 * steps_per_second {
    twin.step()
    if step >= 22 * steps_per_second - 15 {
      recent.push((twin.sewer.sewage.muck.tally(), twin.report().fat_left))
    }
  }

  shown = tab.texts(css(".ledger dl div"))
  expect recent.map(((tally, _)) => lines_for(tally)).has(shown)
  (tally, fat_left) =
    recent.first_where(((tally, _)) => lines_for(tally) == shown) else panic("it's among them")
  expect tab.texts(css(".fat-left")) == ["{fat_left}% goal 20%"]

  shares = [
    ("floating", tally.floating),
    ("stuck", tally.stuck),
    ("hauled", tally.hauled),
    ("gone", tally.past_outlet),
  ]

  for (name, units) in shares {
    expect tab.attribute(css(".shares .{name}"), "style") == "flex-grow: {units};"

    // Otherwise a figure in the wrong place might not show.
    expect units > 0 and shares.count(((_, other)) => other == units) == 1
  }
}

test "W lifts a chunk out of the manhole or says why not, and its button counts down" {
  set_time_limit(20m)
  tab = open_sewer()
  tab.press("w")
  wait(34ms)
  expect tab.texts(css(".advice")) == ["The winch found nothing loose to lift."]
  expect tab.attribute("Winch", "aria-disabled") == "false"

  // The same cuts, made outside the page, show which chunks come free. The winch takes the fatter.
  chunks = loose_chunks(carry_out(planned(sliced_nose, seed: seed_in_tab)))
  (_, fattest) = chunks[1]
  expect chunks == [(6, 50), (14, 126)]

  for stroke in sliced_nose { drag(tab, ends_of(stroke)) }
  wait(34ms)
  expect becomes_true(10s, () => tab.count(css(".forecast")) == 0)
  hauled = number_in(tab, ".hauled dd")
  tab.press("w")
  wait(34ms)
  expect number_in(tab, ".hauled dd") == hauled + fattest
    and not tab.has_text(css(".advice"), "winch")
  expect tab.texts(css(".dial")) == ["10"] and tab.attribute("Winch", "aria-disabled") == "true"

  wait(366ms)
  look(tab)
  expect row_has(tab, :cream, 29, 31, 19.0)
  wait(800ms)
  look(tab)
  expect not row_has(tab, :cream, 29, 31, 19.0)

  wait(8s)
  expect tab.texts(css(".dial")) == ["1"] and tab.attribute("Winch", "aria-disabled") == "true"
  expect tab.attribute("Winch", "style")?.starts_with("background-size: 9") == true
  wait(1s)
  expect tab.texts(css(".dial")) == [""] and tab.attribute("Winch", "aria-disabled") == "false"
}

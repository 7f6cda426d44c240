// What the player is told that the chalk would free.
import ../advice { forecast_text }
import ../game { Game }
import ../rules/grid { Cell, column_of, row_of }
import ./player { chalk, clear_the_channel, forecast_of, planned }

// The cells of each outline.
fn jams_in(game: Game) -> List<List<Cell>> {
  game.sewer.jams(game.sewer.forecast() else panic("chalk is waiting")).map(jam => jam.cells)
}

test "the forecast follows each stroke, while the gauge stays as it was" {
  var game = planned([:above_tail])
  expect forecast_of(game) == (10, [], 97)
  chalk(edit game, [:last_link_of_tail])
  expect forecast_of(game) == (11, [(42, :too_big)], 96)
  expect jams_in(game) is [jam] and jam.size == 42
  expect jams_in(game)[0].all(cell => column_of(cell) > 106 and 36 < row_of(cell) < 52)
  chalk(edit game, [:through_tail])
  expect forecast_of(game) == (15, [(23, :gets_away), (15, :gets_away)], 81)
  expect jams_in(game).is_empty()
  expect game.report().fat_left == 100 and game.report().tally.hauled == 0
}

test "a chunk that would be blocked can get away once its way is chalked too" {
  var game = planned([:above_nose])
  expect forecast_of(game) == (10, [(22, :blocked)], 97)
  walled_in = game.sewer.forecast()?.chunks[0].cells else panic("chalk is waiting")
  expect jams_in(game) is [jam] and 0 <= column_of(jam[0]) - column_of(walled_in[0]) <= 8

  clear_the_channel(edit game)
  expect forecast_of(game) == (54, [(22, :gets_away)], 74)
  expect game.sewer.forecast()?.chunks[0].cells == walled_in
}

test "the forecast gives its figure as the best case, once a chunk can get away" {
  var game = Game(:dripping_lane, 1)
  game.obey(:plan)
  chalk(edit game, [:through_nose])
  expect game.report().outlook.map(outlook => forecast_text(outlook))
    == "Once cut: nothing would come free. 99% would be left."

  chalk(edit game, [:above_nose])
  expect game.report().outlook.map(outlook => forecast_text(outlook))
    == "Once cut: 1 can get away, 1 blocked, 0 too big. At best, 94% would be left."
}

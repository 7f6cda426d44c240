// Cuts that are laid out at the start of Dripping Lane, and what comes of them.
import ./advice { advice, forecast_text }
import ./game { Game, Order }
import ./play/player {
  Stroke, carry_out, chalk, clear_the_channel, drag, loose_chunks, planned, run, sliced_nose,
  sliced_tail, whole_tail,
}
import ./rules/grid { Cell, cell_at, column_of, row_of }
import ./rules/muck { Tally }
import ./sewer/escape { Prospect }
import ./sewer/layout { middle_of }

// The kinds that the painter is given.
fn loose_kinds(game: Game) -> List<Prospect> {
  seen = game.sewer.chunks.sightings(game.sewer.sewage.muck.berg)
  Prospect.all.filter(kind => seen.any(piece => piece.prospect == kind))
}

// The number of marks, the size and kind of each chunk in the forecast, and what would be left.
fn plan_of(game: Game) -> (Int, List<(Int, Prospect)>, Int?) {
  chunks = game.sewer.forecast()?.chunks else []
  (
    game.sewer.chalked().size,
    chunks.map(chunk => (Int(chunk.cells.size), chunk.prospect)),
    game.report().outlook?.fat_left,
  )
}

// The cells of each outline.
fn jams_in(game: Game) -> List<List<Cell>> {
  game.sewer.jams(game.sewer.forecast() else panic("chalk is waiting")).map(jam => jam.cells)
}

// The cells that the marks on loose muck were made in.
fn riders(game: Game) -> List<Cell> {
  loose = game.sewer.sewage.muck.berg.loose
  game.sewer.chalked().filter_map(cell => loose.first_where(piece => piece.cell == cell)?.home)
}

test "a lump that's cut off the wall first falls with its slice chalked on it, and is sliced" {
  var game = carry_out(planned(sliced_tail), marks_left: 4)
  slice = List.filled_by(4, k => cell_at(89, 32 + k))
  expect game.sewer.sewage.muck.berg.loose.size == 42 and riders(game) == slice

  while game.sewer.chalked().size > 1 { game.step() }
  expect riders(game) == slice[3..] and game.sewer.chalked() != slice[3..]

  while game.sewer.seconds() < 6 { game.step() }
  expect game.sewer.chalked().is_empty() and not game.report().is_jammed
  berg = game.sewer.sewage.muck.berg
  expect game.sewer.chunks.by_number.keys().map(chunk => berg.cells_of(chunk).size).sorted()
    == [15, 23]
}

test "undo rubs out a stroke at a time, and a mark belongs to the first stroke that made it" {
  var game = planned(sliced_tail)
  expect game.sewer.chalked().size == 15
  game.obey(:undo)
  expect game.sewer.chalked().size == 11 and game.sewer.chalked().has(cell_at(89, 31))
  expect plan_of(game) == (11, [(42, :too_big)], 96)
  for left in [10, 0, 0] {
    game.obey(:undo)
    expect game.sewer.chalked().size == left and game.report().can_undo == (left > 0)
    expect (game.report().outlook is none) == (left == 0)
  }
}

test "undo passes over strokes that have no marks, and takes all of one that has turned a corner" {
  var game = Game(:dripping_lane, 1)
  chalk(edit game, [:above_nose])
  bent = [Stroke.above_tail.from, Stroke.through_tail.from, Stroke.through_tail.to]
  drag(edit game, bent.map(middle_of))
  chalk(edit game, [:through_tail])
  drag(edit game, [cell_at(60, 57), cell_at(70, 57)].map(middle_of))
  game.obey(:undo)
  expect game.sewer.chalked() == List.filled_by(10, k => cell_at(52 + k, 30))
}

test "undo stops a cut that has begun, and puts no fat back" {
  var game = Game(:dripping_lane, 1)
  chalk(edit game, [:above_tail])
  run(edit game, 1)
  tally = game.report().tally
  expect tally.hauled > 0 and not game.sewer.chalked().is_empty()
  game.obey(:undo)
  expect game.sewer.chalked().is_empty() and game.report().tally == tally
}

test "undo leaves the crew's chalk, even when a stroke went on after the crew was called" {
  var game = Game(:dripping_lane, 1)
  for order in [Order.press(middle_of(Stroke.above_nose.from)), :call_crew] { game.obey(order) }
  game.step()
  crews = game.sewer.chalked()
  game.obey(:point(middle_of(Stroke.above_nose.to)))
  expect crews.size > 0 and game.sewer.chalked().size == crews.size + 10
  for _ in 0..2 {
    game.obey(:undo)
    expect game.sewer.chalked() == crews
  }
}

test "while I plan, time, the jet, the gate, the crew and the help change nothing" {
  var game = planned([:above_tail])
  before = copy game
  run(edit game, 75)
  for order in [Order.choose(:jet), :swing_gate, :call_crew, :pause, :plan, :resume] {
    game.obey(order)
    game.step()
  }

  expect game == before and game.is_planning and game.sewer.chalked().size == 10

  game.obey(:plan)
  run(edit game, 1)
  expect (game.report().day.hours * 60 - (10 * 60 + 10)).abs() < 0.1
  expect game.report().tally.hauled > 0 and not game.sewer.chalked().has(Stroke.above_tail.from)
}

test "a chunk that's walled in is blocked until its way is cleared" {
  var game = planned([:above_nose])
  game.obey(:plan)
  run(edit game, 3)
  expect loose_kinds(game) == [:blocked] and advice(game.report()).contains("Clear its way")

  before = copy game
  game.obey(:undo)
  expect game == before

  clear_the_channel(edit game)
  while loose_kinds(game) == [:blocked] { game.step() }
  expect loose_kinds(game) == [:gets_away] and not game.report().is_blocked
}

test "the forecast follows each stroke, while the gauge stays as it was" {
  var game = planned([:above_tail])
  expect plan_of(game) == (10, [], 97)
  chalk(edit game, [:last_link_of_tail])
  expect plan_of(game) == (11, [(42, :too_big)], 96)
  expect jams_in(game) is [jam] and jam.size == 42
  expect jams_in(game)[0].all(cell => column_of(cell) > 106 and 36 < row_of(cell) < 52)
  chalk(edit game, [:through_tail])
  expect plan_of(game) == (15, [(23, :gets_away), (15, :gets_away)], 81)
  expect jams_in(game).is_empty()
  expect game.report().fat_left == 100 and game.report().tally.hauled == 0
}

test "a chunk that would be blocked can get away once its way is chalked too" {
  var game = planned([:above_nose])
  expect plan_of(game) == (10, [(22, :blocked)], 97)
  walled_in = game.sewer.forecast()?.chunks[0].cells else panic("chalk is waiting")
  expect jams_in(game) is [jam] and 0 <= column_of(jam[0]) - column_of(walled_in[0]) <= 8

  clear_the_channel(edit game)
  expect plan_of(game) == (54, [(22, :gets_away)], 74)
  expect game.sewer.forecast()?.chunks[0].cells == walled_in
}

// ## The winch

fn figures(game: Game) -> (Tally, Int) { (game.report().tally, game.report().fat_left) }

const before_lift = (Tally { floating: 167, stuck: 1910, hauled: 83, past_outlet: 0 }, 97)
const after_lift = (Tally { floating: 111, stuck: 1910, hauled: 139, past_outlet: 0 }, 94)

test "the winch lifts the fatter of two chunks at once, and it hasn't got away" {
  var game = carry_out(planned(sliced_nose))
  expect loose_chunks(game) == [(7, 48), (12, 56)] and figures(game) == before_lift
  for order in [Order.choose(:jet), :winch] { game.obey(order) }
  expect loose_chunks(game) == [(7, 48)] and figures(game) == after_lift and game.tool == :jet

  game.step()
  expect game.sewer.chunks.escaped == 0 and game.sewer.chunks.by_number.size == 1
}

test "the winch takes 10 seconds of play to wind back, and does nothing meanwhile" {
  var game = carry_out(planned(sliced_nose))
  game.obey(:winch)
  lifted = copy game
  game.obey(:winch)
  expect game == lifted

  for (stop, start) in [(Order.plan, Order.plan), (:pause, :resume)] {
    game.obey(stop)
    run(edit game, 60)
    game.obey(start)
  }

  run(edit game, 9)
  expect game.report().winch_seconds == 1 and not game.sewer.winch.is_ready()
  run(edit game, 2)
  expect game.report().winch_seconds == 0 and game.sewer.winch.is_ready()
}

test "a lifted chunk takes its own chalk, and the rest can still be undone" {
  var game = carry_out(planned(sliced_nose + [Stroke.above_tail, :dot_on_nose]), marks_left: 11)
  expect riders(game) == [Stroke.dot_on_nose.from]
  game.obey(:winch)
  expect loose_chunks(game) == [(7, 48)]
  expect game.sewer.chalked() == List.filled_by(10, k => cell_at(84 + k, 31))
  game.obey(:undo)
  expect game.sewer.chalked().is_empty()
}

test "a chunk of 42 cells is too heavy, as the advice says for a few seconds" {
  var game = carry_out(planned(whole_tail))
  before = copy game.sewer
  game.obey(:winch)
  expect game.sewer == before and loose_chunks(game) is [(42, _)]
  expect game.report().tally.hauled == 88 and game.sewer.winch.is_ready()
  for _ in 0..4 {
    expect advice(game.report()).contains("too heavy")
    run(edit game, 1)
  }

  run(edit game, 1)
  expect advice(game.report()).starts_with("That red chunk")
}

test "a chunk that's light enough, but too wide for the manhole, stays where it is" {
  var game = carry_out(planned([:above_nose]))
  before = copy game.sewer
  game.obey(:winch)
  expect game.sewer == before and loose_chunks(game) is [(22, _)]
  expect advice(game.report()).contains("the manhole")
}

test "the winch waits while I plan or read the help, and is ready in a new street" {
  var game = carry_out(planned(sliced_nose))
  for (stop, start) in [(Order.plan, Order.plan), (:pause, :resume)] {
    for order in [stop, :winch, start] { game.obey(order) }
    expect figures(game) == before_lift and game.report().snag is none
  }

  game.obey(:winch)
  expect figures(game) == after_lift
  game.obey(:begin(:lard_street))
  expect game.sewer.winch.is_ready()
}

test "a lift or a plan ends the advice on why the winch lifted nothing" {
  var game = carry_out(planned(sliced_nose), marks_left: 8)
  game.obey(:winch)
  while not game.sewer.chalked().is_empty() { game.step() }
  expect game.report().snag == :nothing_loose
  game.obey(each(Order.winch, :plan))
  expect game.report().snag is none
}

test "the forecast gives its figure as the best case, once a chunk can get away" {
  var game = Game(:dripping_lane, 1)
  game.obey(:plan)
  chalk(edit game, [:through_nose])
  expect game.report().outlook.map(outlook => forecast_text(outlook))
    == "Once cut: nothing would come free. 99% would be left."

  chalk(edit game, [:above_nose])
  expect game.report().outlook.map(outlook => forecast_text(outlook))
    == "Once cut: 1 can get away, 1 blocked, 0 too big. At best, 94% would be left."
}

// What a press of the winch lifts, and what the player is told if it lifts nothing.
import ../advice { words_for }
import ../game { Game, Order }
import ../rules/berg { Berg }
import ../rules/grid { cell_at }
import ../rules/muck { Tally }
import ../rules/pieces { Piece }
import ../sewer/dice { Dice }
import ../sewer/street { Street }
import ./drifting { Watch }
import ./player {
  Stroke, carry_out, chalk, left_alone, loose_chunks, planned, riders, run, sliced_nose,
  stroke_at_random, whole_tail,
}

fn figures(game: Game) -> (Tally, Int) { (game.report().tally, game.report().fat_left) }

const before_lift = (Tally { floating: 167, stuck: 1910, hauled: 83, past_outlet: 0 }, 97)
const after_lift = (Tally { floating: 111, stuck: 1910, hauled: 139, past_outlet: 0 }, 94)

test "the winch lifts the fatter of two chunks at once, and it hasn't got away" {
  var game = carry_out(planned(sliced_nose))
  expect loose_chunks(game) == [(7, 48), (12, 56)] and figures(game) == before_lift
  for order in [Order.choose(:jet), :winch] { game.obey(order) }
  expect loose_chunks(game) == [(7, 48)] and figures(game) == after_lift and game.tool == :jet

  game.step()
  expect game.sewer.chunks.escaped == 0 and game.sewer.chunks.by_number.size == 1
}

test "the winch takes 10 seconds of play to wind back, and does nothing meanwhile" {
  var game = carry_out(planned(sliced_nose))
  game.obey(:winch)
  lifted = copy game
  game.obey(:winch)
  expect game == lifted

  for (stop, start) in [(Order.plan, Order.plan), (:pause, :resume)] {
    game.obey(stop)
    run(edit game, 60)
    game.obey(start)
  }

  run(edit game, 9)
  expect game.report().winch_seconds == 1 and not game.sewer.winch.is_ready()
  run(edit game, 2)
  expect game.report().winch_seconds == 0 and game.sewer.winch.is_ready()
}

test "a lifted chunk takes its own chalk, and the rest can still be undone" {
  var game = carry_out(planned(sliced_nose + [Stroke.above_tail, :dot_on_nose]), marks_left: 11)
  expect riders(game) == [Stroke.dot_on_nose.from]
  game.obey(:winch)
  expect loose_chunks(game) == [(7, 48)]
  expect game.sewer.chalked() == List.filled_by(10, k => cell_at(84 + k, 31))
  game.obey(:undo)
  expect game.sewer.chalked().is_empty()
}

test "with nothing loose the winch says so, and it doesn't send the crew away" {
  var game = Game(:lard_street, 1)
  before = copy game.sewer
  game.obey(:winch)
  expect game.sewer == before and words_for(game.report()).contains("nothing loose")

  game.obey(:call_crew)
  while game.sewer.chalked().is_empty() { game.step() }
  crews = game.sewer.chalked()
  game.obey(:winch)
  expect game.report().has_crew and game.sewer.chalked() == crews
}

test "a chunk of 42 cells is too heavy, as the advice says for a few seconds" {
  var game = carry_out(planned(whole_tail))
  before = copy game.sewer
  game.obey(:winch)
  expect game.sewer == before and loose_chunks(game) is [(42, _)]
  expect game.report().tally.hauled == 88 and game.sewer.winch.is_ready()
  for _ in 0..4 {
    expect words_for(game.report()).contains("too heavy")
    run(edit game, 1)
  }

  run(edit game, 1)
  expect words_for(game.report()).starts_with("That red chunk")
}

test "a chunk that's light enough, but too wide for the manhole, stays where it is" {
  var game = carry_out(planned([:above_nose]))
  before = copy game.sewer
  game.obey(:winch)
  expect game.sewer == before and loose_chunks(game) is [(22, _)]
  expect words_for(game.report()).contains("the manhole")
}

test "after 20 seconds, new fat keeps the winch from the chunk that it would have lifted" {
  var game = left_alone(:dripping_lane, 1, 20)
  game.obey(:plan)
  chalk(edit game, sliced_nose)
  game = carry_out(game)
  expect loose_chunks(game) is [(13, _), (25, _)] and game.report().tally.hauled == 84

  game.obey(:winch)
  expect game.report().tally.hauled == 84 and game.sewer.winch.is_ready()
  expect words_for(game.report())
    == "No chunk that was light enough had room to get to the manhole and up it. It's 4 cells wide."
}

test "the winch waits while I plan or read the help, and is ready in a new street" {
  var game = carry_out(planned(sliced_nose))
  for (stop, start) in [(Order.plan, Order.plan), (:pause, :resume)] {
    for order in [stop, :winch, start] { game.obey(order) }
    expect figures(game) == before_lift and game.report().snag is none
  }

  game.obey(:winch)
  expect figures(game) == after_lift
  game.obey(:begin(:lard_street))
  expect game.sewer.winch.is_ready()
}

test "a lift or a plan ends the advice on why the winch lifted nothing" {
  var game = carry_out(planned(sliced_nose), marks_left: 8)
  game.obey(:winch)
  while not game.sewer.chalked().is_empty() { game.step() }
  expect game.report().snag == :nothing_loose
  game.obey(each(Order.winch, :plan))
  expect game.report().snag is none
}

// ## Against a slow model

// Whether the pieces could slide until all are above the street, keeping out of the walls, the gate
// and all other muck.
fn can_rise(berg: Berg, pieces: [Piece]) -> Bool {
  others = Set.of(berg.loose.filter(piece => not pieces.has(piece)).map(piece => Int(piece.cell)))
  var tried = Set.of([0]), waiting: List<Int> = [0]
  while waiting.pop() is some(shift) {
    cells = pieces.map(piece => piece.cell + shift)
    is_stopped = cells.any(cell => {
      is_gate = cell % 128 is 22 | 23 and 35 <= cell / 128 < 42
      berg.plan[cell] == :wall or is_gate or berg.is_stuck(cell) or others.has(cell)
    })

    if is_stopped { continue }
    if cells.all(cell => cell / 128 < 18) { return true }
    for way in [1, 128, -1, -128] {
      if not tried.has(shift + way) { waiting.push(shift + way) }
      tried.add(shift + way)
    }
  }

  false
}

fn fat_of(pieces: [Piece]) -> Int { pieces.sum(piece => piece.load.fat) }

test "in drawn play, the winch takes all of the fattest chunk that it can lift, or nothing" {
  set_time_limit(10m)
  var lifts = 0, passed_over = 0
  for street in Street.all {
    var game = Game(street, 3), dice = Dice(Int(street) + 99), watch = Watch {}
    for step in 0..40 * 60 {
      if step % 240 == 0 { stroke_at_random(edit game, edit dice) }
      game.step()
      before = game.sewer.sewage.muck
      watch.look(before.berg)
      if step % 20 != 0 { continue }

      chunks = watch.chunks.values().map(chunk => chunk.pieces)
      light = chunks.filter(pieces => pieces.size <= 30)
      most =
        light.filter(pieces => can_rise(before.berg, pieces)).map(pieces => fat_of(pieces)).max()
      var twin = copy game
      twin.obey(:winch)
      after = twin.sewer.sewage.muck
      gone = before.berg.loose.filter(piece => not after.berg.loose.has(piece))
      if most is some(fat) {
        expect light.has(gone) and can_rise(before.berg, gone) and fat_of(gone) == fat
        expect after.hauled == before.hauled + fat and after.berg.stuck == before.berg.stuck
        twin.step()
        lifts += 1
      } else {
        expect twin.sewer == game.sewer and twin.report().snag is not none
      }

      if light.any(pieces => fat_of(pieces) > (most else -1)) { passed_over += 1 }
    }
  }

  // Both cases came up.
  expect lifts >= 20 and passed_over >= 20
}

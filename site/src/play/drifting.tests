// What becomes of a loose chunk, until it sets or leaves.
import shading { Vec2, vec2 }
import ../advice { words_for }
import ../game { Game }
import ../rules/berg { Berg }
import ../rules/pieces { Piece }
import ../sewer/dice { Dice }
import ../sewer/escape { Prospect }
import ../sewer/layout { middle_of, outfall }
import ../sewer/street { Street }
import ./player { clear_the_channel, drag, left_alone, planned, run, stroke_at_random }

// The kebab shop's door is over column 89, and the laundry's drain is at 103.
test "README.md's first chunk has a tick, and soon floats out to the river" {
  set_time_limit(5m)
  var game = left_alone(:dripping_lane, each(0..12), 5)
  game.obey(:plan)
  drag(edit game, [vec2(89.4, 30), vec2(89.4, 38)])
  drag(edit game, [vec2(89.4, 30.6), vec2(103, 31.2)])
  expect game.report().outlook?.chunks == [Prospect.gets_away]

  game.obey(:plan)
  while game.sewer.chunks.escaped == 0 and game.sewer.seconds() < 5 + 20 { game.step() }
  expect game.sewer.chunks.runaways is [runaway] and runaway.pieces.size >= 4
}

// The kinds that the painter is given.
fn loose_kinds(game: Game) -> List<Prospect> {
  seen = game.sewer.chunks.sightings(game.sewer.sewage.muck.berg)
  Prospect.all.filter(kind => seen.any(piece => piece.prospect == kind))
}

test "a chunk that's walled in is blocked until its way is cleared" {
  var game = planned([:above_nose])
  game.obey(:plan)
  run(edit game, 3)
  expect loose_kinds(game) == [:blocked] and words_for(game.report()).contains("Clear its way")

  before = copy game
  game.obey(:undo)
  expect game == before

  clear_the_channel(edit game)
  while loose_kinds(game) == [:blocked] { game.step() }
  expect loose_kinds(game) == [:gets_away] and not game.report().loose.has(:blocked)
}

// ## Watching every chunk, through cuts, sprays and flushes that are drawn at random

const setting_steps = 14 * 60

// A chunk has got somewhere once it's more than two and a half cells from its `anchor`.
pub data Watched { pieces: List<Piece>, anchor: Vec2, idle_steps: Int = 0, could_set: Bool = false }

// `set` counts the chunks that set, and `adrift` the steps that any spent waiting for a hold.
pub data Watch { chunks: Map<Int, Watched> = Map(), set: Int = 0, adrift: Int = 0 }

fn travel(piece: Piece) -> Vec2 { middle_of(piece.cell) - middle_of(piece.home) }

fn can_set(berg: Berg, pieces: [Piece]) -> Bool {
  pieces.all(piece => berg.plan[piece.cell] == :tunnel) and any piece in pieces {
    any way in [-1, 1, -128, 128] {
      berg.plan[piece.cell + way] == :wall or berg.is_stuck(piece.cell + way)
    }
  }
}

pub fn Watch.look(edit self, berg: Berg) {
  var now = Map<Int, Watched>()
  for piece in berg.loose {
    fresh = Watched { pieces: [], anchor: travel(piece) }
    now.get_or_insert(piece.chunk, fresh).pieces.push(piece)
  }

  for number, before in @chunks {
    if edit now.get(number) is some(chunk) {
      if (chunk.anchor - before.anchor).length() > 2.5 { continue }
      (chunk.anchor, chunk.idle_steps) = (before.anchor, before.idle_steps + 1)
      if chunk.idle_steps <= setting_steps { continue }

      // What it's touching may only just have set, so it has one more step.
      chunk.could_set = can_set(berg, chunk.pieces)
      expect not (before.could_set and chunk.could_set)
      @adrift += 1
    } else if before.pieces.size > 1 and before.pieces.all(piece => berg.is_stuck(piece.cell)) {
      expect before.idle_steps >= setting_steps - 2
      @set += 1
    }
  }

  // A part that's cut from a moving chunk may have moved on before it's first seen.
  earlier = @chunks.values().flat_map(chunk => chunk.pieces)
  for number in now.keys() {
    if @chunks.has(number) { continue }
    piece = now[number].pieces[0]
    was = earlier.first_where(
      other => other.home == piece.home and (travel(other) - travel(piece)).length() < 2
    )
    if was is some(before) { now[number].anchor = travel(before) }
  }

  @chunks = now
}

test "in drawn play, a chunk sets after 14 idle seconds unless it has nothing to stick to" {
  set_time_limit(10m)
  var set = 0, adrift = 0
  for seed in 0..6 {
    var game = Game(Street.all[seed % 3], seed), dice = Dice(seed + 77), watch = Watch {}
    for step in 0..80 * 60 {
      if step % 240 == 0 and step < 60 * 60 { stroke_at_random(edit game, edit dice) }
      game.step()
      sewage = game.sewer.sewage
      watch.look(sewage.muck.berg)
      expect sewage.water.drops.size == sewage.muck.afloat.size

      // A chunk that has left stays in the outfall or on the river, give or take its bobbing.
      gone = game.sewer.chunks.sightings(sewage.muck.berg)[sewage.muck.berg.loose.size..]
      expect gone.all(seen => outfall.clearance(seen.at) > -2)
    }

    set += watch.set
    adrift += watch.adrift
  }

  // Both cases came up.
  expect set >= 10 and adrift >= 60
}

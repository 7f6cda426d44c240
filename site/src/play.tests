// Plays each street with cuts, sprays and flushes that are drawn at random, and watches every
// chunk.
import shading { Vec2, vec2 }
import ./crew/crew { is_rescued }
import ./game { Game }
import ./rules/berg { Berg }
import ./rules/grid { Cell, cell_count }
import ./rules/pieces { Piece }
import ./sewer/dice { Dice }
import ./sewer/layout { middle_of, outfall }
import ./sewer/street { Street }

const setting_steps = 14 * 60

// A chunk has got somewhere once it's more than two and a half cells from its `anchor`.
data Watched { pieces: List<Piece>, anchor: Vec2, idle_steps: Int = 0, could_set: Bool = false }

// `set` counts the chunks that set, and `adrift` the steps that any spent waiting for a hold.
data Watch { chunks: Map<Int, Watched> = Map(), set: Int = 0, adrift: Int = 0 }

fn travel(piece: Piece) -> Vec2 { middle_of(piece.cell) - middle_of(piece.home) }

fn can_set(berg: Berg, pieces: [Piece]) -> Bool {
  pieces.all(piece => berg.plan[piece.cell] == :tunnel) and any piece in pieces {
    any way in [-1, 1, -128, 128] {
      berg.plan[piece.cell + way] == :wall or berg.is_stuck(piece.cell + way)
    }
  }
}

fn Watch.look(edit self, berg: Berg) {
  var now = Map<Int, Watched>()
  for piece in berg.loose {
    fresh = Watched { pieces: [], anchor: travel(piece) }
    now.get_or_insert(piece.chunk, fresh).pieces.push(piece)
  }

  for number, before in @chunks {
    if edit now.get(number) is some(chunk) {
      if (chunk.anchor - before.anchor).length() > 2.5 { continue }
      (chunk.anchor, chunk.idle_steps) = (before.anchor, before.idle_steps + 1)
      if chunk.idle_steps <= setting_steps { continue }

      // What it's touching may only just have set, so it has one more step.
      chunk.could_set = can_set(berg, chunk.pieces)
      expect not (before.could_set and chunk.could_set)
      @adrift += 1
    } else if before.pieces.size > 1 and before.pieces.all(piece => berg.is_stuck(piece.cell)) {
      expect before.idle_steps >= setting_steps - 2
      @set += 1
    }
  }

  // A part that's cut from a moving chunk may have moved on before it's first seen.
  earlier = @chunks.values().flat_map(chunk => chunk.pieces)
  for number in now.keys() {
    if @chunks.has(number) { continue }
    piece = now[number].pieces[0]
    was = earlier.first_where(
      other => other.home == piece.home and (travel(other) - travel(piece)).length() < 2
    )
    if was is some(before) { now[number].anchor = travel(before) }
  }

  @chunks = now
}

// Drags a tool across some stuck muck, and keeps it pressed until the next stroke.
fn stroke(edit game: Game, edit dice: Dice) {
  berg = game.sewer.sewage.muck.berg
  stuck = List.filled_by(cell_count, cell => Cell(cell)).filter(cell => berg.is_stuck(cell))
  middle = middle_of(stuck[(dice.roll() * F32(stuck.size)).to_int_clamped(0, stuck.size - 1)])
  reach = dice.scatter(10)
  if dice.chance(0.15) { game.obey(:swing_gate) }
  game.obey(:choose(if dice.chance(0.2) { :jet } else { :pick }))
  game.obey(:press(middle - reach))
  game.obey(:point(middle + reach))
}

test "in drawn play, a chunk sets after 14 idle seconds unless it has nothing to stick to" {
  set_time_limit(10m)
  var set = 0, adrift = 0
  for seed in 0..6 {
    var game = Game(Street.all[seed % 3], seed), dice = Dice(seed + 77), watch = Watch {}
    for step in 0..80 * 60 {
      if step % 240 == 0 and step < 60 * 60 { stroke(edit game, edit dice) }
      game.step()
      sewage = game.sewer.sewage
      watch.look(sewage.muck.berg)
      expect sewage.water.drops.size == sewage.muck.afloat.size

      // A chunk that has left stays in the outfall or on the river, give or take its bobbing.
      gone = game.sewer.chunks.sightings(sewage.muck.berg)[sewage.muck.berg.loose.size..]
      expect gone.all(seen => outfall.clearance(seen.at) > -2)
    }

    set += watch.set
    adrift += watch.adrift
  }

  // Both cases came up.
  expect set >= 10 and adrift >= 60
}

test "the crew rescues any street from whatever two minutes of drawn play have left" {
  set_time_limit(20m)
  street = each(Street.all)
  var game = Game(street, Int(street) + 4), dice = Dice(Int(street) + 88)
  for step in 0..120 * 60 {
    if step % (20 * 60) == 0 { stroke(edit game, edit dice) }
    game.step()
  }

  game.obey(:release)
  expect is_rescued(game)
}

// ## The winch, against a slow model

// Whether the pieces could slide until all are above the street, keeping out of the walls, the gate
// and all other muck.
fn can_rise(berg: Berg, pieces: [Piece]) -> Bool {
  others = Set.of(berg.loose.filter(piece => not pieces.has(piece)).map(piece => Int(piece.cell)))
  var tried = Set.of([0]), waiting: List<Int> = [0]
  while waiting.pop() is some(shift) {
    cells = pieces.map(piece => piece.cell + shift)
    is_stopped = cells.any(cell => {
      is_gate = cell % 128 is 22 | 23 and 35 <= cell / 128 < 42
      berg.plan[cell] == :wall or is_gate or berg.is_stuck(cell) or others.has(cell)
    })

    if is_stopped { continue }
    if cells.all(cell => cell / 128 < 18) { return true }
    for way in [1, 128, -1, -128] {
      if not tried.has(shift + way) { waiting.push(shift + way) }
      tried.add(shift + way)
    }
  }

  false
}

fn fat_of(pieces: [Piece]) -> Int { pieces.sum(piece => piece.load.fat) }

test "in drawn play, the winch takes all of the fattest chunk that it can lift, or nothing" {
  set_time_limit(10m)
  var lifts = 0, passed_over = 0
  for street in Street.all {
    var game = Game(street, 3), dice = Dice(Int(street) + 99), watch = Watch {}
    for step in 0..40 * 60 {
      if step % 240 == 0 { stroke(edit game, edit dice) }
      game.step()
      before = game.sewer.sewage.muck
      watch.look(before.berg)
      if step % 20 != 0 { continue }

      chunks = watch.chunks.values().map(chunk => chunk.pieces)
      light = chunks.filter(pieces => pieces.size <= 30)
      most =
        light.filter(pieces => can_rise(before.berg, pieces)).map(pieces => fat_of(pieces)).max()
      var twin = copy game
      twin.obey(:winch)
      after = twin.sewer.sewage.muck
      gone = before.berg.loose.filter(piece => not after.berg.loose.has(piece))
      if most is some(fat) {
        expect light.has(gone) and can_rise(before.berg, gone) and fat_of(gone) == fat
        expect after.hauled == before.hauled + fat and after.berg.stuck == before.berg.stuck
        twin.step()
        lifts += 1
      } else {
        expect twin.sewer == game.sewer and twin.report().snag is not none
      }

      if light.any(pieces => fat_of(pieces) > (most else -1)) { passed_over += 1 }
    }
  }

  // Both cases came up.
  expect lifts >= 20 and passed_over >= 20
}

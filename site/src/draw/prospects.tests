import ../game { Order }
import ../rules/grid { cell_at }

// The first street, with a cut chalked that would free a chunk that's walled in.
fn planning_a_cut() -> Game {
  var game = Game(:dripping_lane, 1)
  for order in [Order.plan, :press(vec2(52.5, 30.5)), :point(vec2(61.5, 30.5)), :release] {
    game.obey(order)
  }

  game
}

test "a shape's edge goes round its outside, and not between its cells" {
  sides = sides_of([cell_at(5, 5), cell_at(6, 5)])
  expect sides.filter(side => side.half.x == 0).map(side => side.at) == [vec2(5, 5.5), vec2(7, 5.5)]
  expect sides.size == 6
}

test "the forecast is drawn whenever chalk is waiting, and its outlines only while I plan" {
  var game = planning_a_cut()
  planned = overlay_of(game)
  expect planned.badges.map(badge => badge.prospect) == [:blocked]
  expect planned.edges.all(side => side.is_dashed) and planned.outlines.size == planned.edges.size

  game.obey(:plan)
  expect overlay_of(game) == Overlay { ..planned, outlines: [] }
  game.obey(:undo)
  expect overlay_of(game) == Overlay {}
}

test "a loose chunk shows how it stands now, and its forecast how it will" {
  var game = planning_a_cut()
  game.obey(:plan)
  for _ in 0..180 { game.step() }
  for y in [F32(39.5), 40.5, 41.5] {
    for order in [Order.press(vec2(50.5, y)), :point(vec2(95.5, y))] { game.obey(order) }
  }

  signs = signs_on(game.sewer.chunks.sightings(game.sewer.sewage.muck.berg))
  expect signs.size == 22 and signs.all(sign => sign.prospect == :blocked)

  overlay = overlay_of(game)
  expect overlay.badges is [badge] and badge.prospect == :gets_away
  expect signs.all(sign => sign.at.y > overlay.badges[0].at.y + 1)
  expect overlay.edges.all(side => not side.is_dashed)
}

test "no two kinds of sign have the same shape" {
  spots = List.filled_by(25, k => vec2(F32(k % 5 - 2), F32(k / 5 - 2)) * 0.3)
  shapes = Prospect.all.map(prospect => {
    spots.map(at => Sign { at: Vec2.zero(), prospect, size: 1 }.distance(at) < 0)
  })

  expect Set.of(shapes).size == 3
}

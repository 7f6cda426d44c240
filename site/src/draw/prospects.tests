import ../play/player { clear_the_channel, planned, run }
import ../rules/grid { cell_at }

test "a shape's edge goes round its outside, and not between its cells" {
  sides = sides_of([cell_at(5, 5), cell_at(6, 5)])
  expect sides.filter(side => side.half.x == 0).map(side => side.at) == [vec2(5, 5.5), vec2(7, 5.5)]
  expect sides.size == 6
}

test "the forecast is drawn whenever chalk is waiting, and its outlines only while I plan" {
  var game = planned([:above_nose])
  drawn = overlay_of(game)
  expect drawn.badges.map(badge => badge.prospect) == [:blocked]
  expect drawn.edges.all(side => side.is_dashed) and drawn.outlines.size == drawn.edges.size

  game.obey(:plan)
  expect overlay_of(game) == Overlay { ..drawn, outlines: [] }
  game.obey(:undo)
  expect overlay_of(game) == Overlay {}
}

test "a loose chunk shows how it stands now, and its forecast how it will" {
  var game = planned([:above_nose])
  game.obey(:plan)
  run(edit game, 3)
  clear_the_channel(edit game)

  symbols = symbols_on(game.sewer.chunks.sightings(game.sewer.sewage.muck.berg))
  expect symbols.size == 22 and symbols.all(symbol => symbol.prospect == :blocked)

  overlay = overlay_of(game)
  expect overlay.badges is [badge] and badge.prospect == :gets_away
  expect symbols.all(symbol => symbol.at.y > overlay.badges[0].at.y + 1)
  expect overlay.edges.all(side => not side.is_dashed)
}

test "no two kinds of symbol have the same shape" {
  spots = List.filled_by(25, k => vec2(F32(k % 5 - 2), F32(k / 5 - 2)) * 0.3)
  shapes = Prospect.all.map(prospect => {
    spots.map(at => Symbol { at: Vec2.zero(), prospect, size: 1 }.distance(at) < 0)
  })

  expect Set.of(shapes).size == 3
}

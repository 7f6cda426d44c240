// Shows which chunks can get away, by shapes as well as by colors. A chunk that's really loose has
// a small symbol on each piece. One that's forecast has one symbol on a badge, and an edge, which
// is dashed unless the chunk is loose already just as it will be.
import gpu
import graphics as g
import shading { Quad, Rgb, Vec2, abs, rgb, transparent, vec2, white }
import ../game { Game }
import ../rules/grid { Cell, columns }
import ../sewer/chunks { Sighting }
import ../sewer/escape { Prospect }
import ../sewer/forecast { Foreseen }
import ../sewer/layout { middle_of }
import ./paint { box, disc, ink, layer, stroke }
import ./stage { Stage }

table color_of(prospect: Prospect) -> Rgb {
  :gets_away => rgb(0.15, 0.9, 0.3)
  :blocked   => rgb(0.55, 0.35, 1)
  :too_big   => rgb(1, 0.1, 0.1)
}

// A tick, a bar or a cross, which reaches `size` cells from its middle.
pub data Symbol { at: Vec2, prospect: Prospect, size: F32 }

fn Symbol.distance(self, at: Vec2) -> F32 {
  from_middle = (at - @at) / @size
  line = match @prospect {
    :gets_away => min(
      stroke(from_middle, vec2(-0.8, 0.1), vec2(-0.25, 0.65), 0.22),
      stroke(from_middle, vec2(-0.25, 0.65), vec2(0.8, -0.6), 0.22),
    )
    :blocked => stroke(from_middle, vec2(-0.9, 0), vec2(0.9, 0), 0.3)
    :too_big => stroke(from_middle.abs(), Vec2.zero(), vec2(0.65, 0.65), 0.22)
  }

  line * @size
}

// Each piece of a loose chunk has a bar or a cross on it, unless the chunk can get away.
pub fn symbols_on(pieces: [Sighting]) -> List<Symbol> {
  pieces
    .filter(seen => seen.prospect != :gets_away)
    .map(seen => Symbol { at: seen.at, prospect: seen.prospect, size: 0.42 })
}

pub fn draw_loose(edit pass: g.RenderPass, stage: Stage, pieces: [Sighting]) {
  symbols = symbols_on(pieces)
  if symbols.is_empty() { return }
  pass.draw_quads(
    gpu.Buffer.of(symbols),
    :alpha,
    symbol => Quad.square(symbol.at, 0.6),
    (pixel, symbol) => ink.with_alpha(stage.cover(symbol.distance(pixel.position_2d()))),
  )
}

// One side of a cell, on the edge of a shape. `half` is half of its width and its height.
data Side { at: Vec2, half: Vec2, color: Rgb = white, is_dashed: Bool = false }

fn sides_of(cells: [Cell]) -> List<Side> {
  inside = Set.of(cells.map(cell => Int(cell)))
  var sides = List<Side>()
  for cell in cells {
    for (across, down) in [(-1, 0), (1, 0), (0, -1), (0, 1)] {
      if inside.has(cell + across + down * columns) { continue }
      outward = vec2(F32(across), F32(down)) / 2
      sides.push(Side { at: middle_of(cell) + outward, half: outward.perpendicular().abs() })
    }
  }

  sides
}

// A badge goes on the cell that's nearest the middle, or above muck that's loose and so has symbols
// of its own. It's smaller on a crumb.
fn badge_on(chunk: Foreseen, is_loose: Bool) -> Symbol {
  places = chunk.cells.map(middle_of)
  var middle = Vec2.zero()
  for at in places { middle += at / F32(places.size) }
  goal = if is_loose { middle - vec2(0, 99) } else { middle }
  at = places.min_by(at => (at - goal).length_squared()) else panic("a chunk has a cell")
  size = min(0.2 + F32(places.size).sqrt() * 0.15, 0.7)
  Symbol { at: at - vec2(0, if is_loose { 0.5 + size } else { 0 }), prospect: chunk.prospect, size }
}

// All that's drawn of a forecast. `outlines` are where its chunks would jam.
data Overlay { edges: List<Side> = [], badges: List<Symbol> = [], outlines: List<Side> = [] }

fn overlay_of(game: Game) -> Overlay {
  forecast = game.sewer.forecast() else return Overlay {}
  berg = game.sewer.sewage.muck.berg
  firsts = forecast.chunks.map(chunk => chunk.cells[0])
  places = game.sewer.chunks.places_of(berg, firsts)
  var overlay = Overlay {}
  for k, chunk in forecast.chunks {
    lean = places[k] - middle_of(firsts[k])
    source = berg.loose.first_where(piece => piece.cell == firsts[k])?.chunk
    is_dashed = berg.loose.count(piece => piece.chunk == source) != chunk.cells.size
    for side in sides_of(chunk.cells) {
      overlay.edges.push(Side { ..side, at: side.at + lean, is_dashed })
    }

    badge = badge_on(chunk, source is not none)
    overlay.badges.push(Symbol { ..badge, at: badge.at + lean })
  }

  if not game.is_planning { return overlay }
  for jam in game.sewer.jams(forecast) {
    for side in sides_of(jam.cells) {
      overlay.outlines.push(Side { ..side, color: color_of(jam.prospect) })
    }
  }

  overlay
}

pub fn draw_forecast(edit pass: g.RenderPass, stage: Stage, game: Game) {
  overlay = overlay_of(game)
  if overlay.badges.is_empty() { return }
  pass.draw_quads(
    gpu.Buffer.of(overlay.outlines),
    :alpha,
    side => Quad.square(side.at, 0.9),
    (pixel, side) => side.color.with_alpha(
      stage.cover(box(pixel.position_2d(), side.at, side.half + 0.16))
    ),
  )
  pass.draw_quads(
    gpu.Buffer.of(overlay.edges),
    :alpha,
    side => Quad.square(side.at, 0.9),
    (pixel, side) => {
      at = pixel.position_2d()
      dash = stage.cover(
        box(at, side.at, side.half * (if side.is_dashed { F32(0.35) } else { 1 }) + 0.09)
      )
      ink.mix(side.color, dash).with_alpha(stage.cover(box(at, side.at, side.half + 0.13)))
    },
  )
  pass.draw_quads(
    gpu.Buffer.of(overlay.badges),
    :premultiplied,
    badge => Quad.square(badge.at, 1.8),
    (pixel, badge) => {
      at = pixel.position_2d()
      rim = disc(at, badge.at, badge.size * 1.35)
      var color = layer(transparent, ink, stage.cover(rim - 0.14))
      color = layer(color, color_of(badge.prospect).mix(white, 0.25), stage.cover(rim))
      layer(color, ink, stage.cover(badge.distance(at)))
    },
  )
}

// Draws the player's tools, and what they throw up.
import gpu
import graphics as g
import math { pi }
import shading { Quad, Rgba, Vec2, abs, direction, noise, rgb, sin, smoothstep, transparent, vec2 }
import ../game { Game }
import ../sewer/layout { street_level }
import ../sewer/pick { Chip, flight_seconds }
import ./fixtures { skip_at }
import ./paint { box, disc, draw_one, ink, layer, stroke }
import ./stage { Stage }

const steel = rgb(0.55, 0.62, 0.7)
const wood = rgb(0.6, 0.24, 0.06)
const brass = rgb(0.9, 0.55, 0.1)
const chalk = rgb(0.9, 0.02, 0.12)

pub fn draw(edit pass: g.RenderPass, stage: Stage, game: Game) {
  (pick, jet) = (game.sewer.pick, game.sewer.jet)
  marks = game.sewer.chunks.places_of(game.sewer.sewage.muck.berg, game.sewer.chalked())
  draw_marks(edit pass, stage, marks)
  draw_chips(edit pass, stage, pick.chips)
  if game.is_planning {
    // Neither tool is at work, and someone at the keyboard has to see where they're chalking.
    draw_pick(edit pass, stage, game.workplace(), 0)
  } else if jet.is_spraying {
    draw_jet(edit pass, stage, jet.nozzle, jet.heading)
  } else if marks.first() is some(oldest) {
    draw_pick(edit pass, stage, oldest, pick.swing)
  } else if game.tool == :pick {
    draw_pick(edit pass, stage, game.workplace(), 0)
  } else {
    draw_jet(edit pass, stage, game.workplace() - vec2(1, 0), vec2(1, 0))
  }
}

fn draw_marks(edit pass: g.RenderPass, stage: Stage, marks: [Vec2]) {
  pass.draw_quads(
    gpu.Buffer.of(marks),
    :alpha,
    middle => Quad.square(middle, 0.5),
    (pixel, middle) => chalk.with_alpha(stage.cover(disc(pixel.position_2d(), middle, 0.3))),
  )
}

// Each chip is thrown in an arc, up to the skip on the street.
fn draw_chips(edit pass: g.RenderPass, stage: Stage, chips: [Chip]) {
  pass.draw_quads(
    gpu.Buffer.of(chips),
    :alpha,
    chip => {
      along = chip.age / flight_seconds
      landing = skip_at + vec2(sin(chip.from.x * 7 + chip.from.y * 3) * 2, -1)
      at = chip.from.mix(landing, along)
        - vec2(0, sin(along * pi) * (chip.from.y - street_level) * 0.7)
      Quad.rectangle(at, vec2(1, 0.75), along * 14)
    },
    (pixel, _) => {
      edge = box(pixel.uv, vec2(0.5, 0.5), vec2(0.4, 0.4), 0.2)
      rgb(0.95, 0.8, 0.45)
        .mix(rgb(0.4, 0.2, 0.05), smoothstep(-0.2, 0, edge))
        .with_alpha(stage.cover(edge))
    },
  )
}

// The pick's point is at `tip`. It's drawn back and then brought down, as `swing` goes from 0 to 1.
fn draw_pick(edit pass: g.RenderPass, stage: Stage, tip: Vec2, swing: F32) {
  grip = vec2(-4.1, -1.7)
  turn = direction(sin(swing * swing * pi) * 0.8)
  draw_one(edit pass, tip, vec2(7, 7), from_tip => {
    at = (from_tip - grip).rotate(turn)
    handle = stroke(at, vec2(-0.3, 0), vec2(4.4, -0.35), 0.22)

    // The head is the sliver of one disc that another leaves uncovered.
    head = max(disc(at, vec2(1.8, -0.15), 2.95), -disc(at, vec2(0.35, -0.03), 3.8))
    var color = layer(transparent, ink, stage.cover(min(handle, head) - 0.12))
    color = layer(color, wood * (1 - at.y * 0.8), stage.cover(handle))
    layer(color, steel * (0.5 + smoothstep(-0.25, 0, head)), stage.cover(head))
  })
}

fn draw_jet(edit pass: g.RenderPass, stage: Stage, nozzle: Vec2, heading: Vec2) {
  draw_one(edit pass, nozzle, vec2(4, 4), from_nozzle => {
    at = seen_from(heading, from_nozzle)
    lance = min(
      stroke(at, vec2(-2.2, 0), vec2(-0.2, 0), 0.2),
      box(at, vec2(-0.3, 0), vec2(0.35, 0.33), 0.1),
    )
    grip = min(
      stroke(at, vec2(-3, 0), vec2(-2, 0), 0.36),
      stroke(at, vec2(-2.9, 0), vec2(-3.3, 1.1), 0.26),
    )
    var color = layer(transparent, ink, stage.cover(min(lance, grip) - 0.12))
    color = layer(color, brass * (0.9 - at.y * 1.8), stage.cover(lance))
    layer(color, rgb(0.85, 0.08, 0.04), stage.cover(grip))
  })
}

// It's wider than its line, so it has to go behind the ground, or it would show on the bricks.
pub fn draw_spray(edit pass: g.RenderPass, stage: Stage, game: Game) {
  if game.is_planning or not game.sewer.jet.is_spraying { return }
  (nozzle, heading, reach) = (game.sewer.jet.nozzle, game.sewer.jet.heading, game.sewer.jet.reach)
  draw_one(
    edit pass,
    nozzle,
    vec2(18, 18),
    from_nozzle => spray(stage, seen_from(heading, from_nozzle), reach),
  )
}

// How far an offset goes along a heading, and how far to its side.
fn seen_from(heading: Vec2, offset: Vec2) -> Vec2 {
  vec2(offset.dot(heading), heading.cross(offset))
}

// A streaky cone, with a cloud of mist where it lands.
fn spray(stage: Stage, at: Vec2, reach: F32) -> Rgba {
  if reach == 0 { return transparent }
  width = 0.16 + max(at.x, 0) * 0.11
  streaks = noise(vec2(at.x * 0.7 - stage.time * 40, at.y / width * 2.5))
  cone = smoothstep(width, width * 0.3, abs(at.y)) * smoothstep(0, 0.2, at.x)
    * smoothstep(reach + 0.5, reach - 1, at.x)
  mist =
    smoothstep(2.4, 0, (at - vec2(reach, 0)).length()) * noise(at * 2 + sin(stage.time * 90) * 50)
  rgb(0.75, 0.95, 1).opaque() * min(cone * (0.35 + streaks * 0.7) + mist * 0.8, 1)
}

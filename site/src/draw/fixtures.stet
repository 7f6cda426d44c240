// Draws the ironwork: the gate, the ladder, the inlet, and the skip that hauled fat ends up in.
import graphics as g
import shading {
  Rgb, Rgba, Vec2, abs, direction, fract, noise, rgb, sin, smoothstep, transparent, vec2,
}
import ../sewer/gate { Gate }
import ../sewer/inflow { inlet }
import ../sewer/layout { manhole, street_level }
import ./paint { box, disc, draw_one, layer, mottle, over, stroke }
import ./stage { Stage }

pub const skip_at = vec2(15, street_level - 1.6)

const iron = rgb(0.06, 0.075, 0.085)
const rust = rgb(0.2, 0.07, 0.025)
const warning_yellow = rgb(0.95, 0.6, 0.03)
const wheel_red = rgb(0.75, 0.05, 0.03)

// These are behind the ground's cut face.
pub fn draw_underground(edit pass: g.RenderPass, stage: Stage) {
  draw_one(edit pass, vec2((manhole.left + manhole.right) / 2, 29.5), vec2(1.5, 12), at => {
    rails = abs(abs(at.x) - 0.9) - 0.1
    rungs = max(abs(fract(at.y / 1.3) - 0.5) * 1.3 - 0.08, abs(at.x) - 0.9)
    layer(transparent, rust, stage.cover(min(rails, rungs)) * 0.85)
  })

  draw_one(edit pass, inlet - vec2(1.6, 0), vec2(2, 3), at => {
    pipe = min(box(at, Vec2.zero(), vec2(1.5, 1.7)), box(at, vec2(1.4, 0), vec2(0.35, 2.1), 0.1))
    layer(transparent, weathered(at) * (1.8 - abs(at.y + 0.6) * 0.6), stage.cover(pipe))
  })
}

fn weathered(at: Vec2) -> Rgb { iron.mix(rust, smoothstep(0.45, 0.8, mottle(at * 1.2))) }

// The gate hangs on a screw from a wheel on the street.
pub fn draw_gate(edit pass: g.RenderPass, stage: Stage, gate: Gate) {
  (x, bottom, turn) =
    ((layout.gate.left + layout.gate.right) / 2, gate.bottom_edge(), gate.lift * 7)
  draw_one(edit pass, vec2(x, 27), vec2(2.5, 16), from_middle => {
    at = vec2(from_middle.x, from_middle.y + 27)
    screw =
      box(at, vec2(0, (street_level + bottom - 9) / 2), vec2(0.2, (bottom - street_level - 5) / 2))
    thread = 2.4 + sin(at.y * 12 + at.x * 6 + turn * 4)
    color = layer(transparent, iron * thread, stage.cover(screw))
    over(
      wheel(stage, at - vec2(0, street_level - 2.8), turn),
      over(leaf(stage, at - vec2(0, bottom - 3.7)), color),
    )
  })
}

// A riveted plate, with stripes along its bottom edge.
fn leaf(stage: Stage, at: Vec2) -> Rgba {
  plate = box(at, Vec2.zero(), vec2(1.1, 3.7), 0.15)
  rivet = disc(vec2(abs(at.x), fract(at.y)), vec2(0.7, 0.5), 0.13)
  stripes = warning_yellow.mix(iron * 0.3, smoothstep(-0.2, 0.2, sin((at.x + at.y) * 5)))
  face = (weathered(at) * (2.2 + stage.cover(rivet) * 2.5)).mix(stripes, stage.cover(2.2 - at.y))
  layer(transparent, face * (0.35 + 0.65 * smoothstep(0, -0.2, plate)), stage.cover(plate))
}

fn wheel(stage: Stage, at: Vec2, turn: F32) -> Rgba {
  light = stage.streetlight()
  stand = layer(
    transparent,
    iron * light * 1.5,
    stage.cover(box(at, vec2(0, 1.5), vec2(0.25 + at.y * 0.15, 1.4))),
  )
  spun = at.rotate(direction(turn)).abs()
  spokes = max(min(spun.x, spun.y) - 0.09, disc(at, Vec2.zero(), 1.3))
  layer(stand, wheel_red * light, stage.cover(min(abs(disc(at, Vec2.zero(), 1.3)) - 0.17, spokes)))
}

// The heap in the skip grows with the fat that's been hauled out.
pub fn draw_skip(edit pass: g.RenderPass, stage: Stage, hauled: Int) {
  heap_height = min(F32(hauled).sqrt() / 16, 4)
  draw_one(edit pass, skip_at, vec2(5, 6), at => {
    light = stage.streetlight()
    lumps = noise(at * 1.7)
    heap = max(
      -at.y - 1.3 - heap_height * (1 - at.x * at.x / 14) * (0.8 + lumps * 0.35),
      max(at.y, abs(at.x) - 3.7),
    )
    color =
      layer(transparent, rgb(0.85, 0.68, 0.34) * (0.6 + lumps * 0.6) * light, stage.cover(heap))
    bin = max(abs(at.y) - 1.6, abs(at.x) - 3.5 + at.y * 0.45)
    rib = min(stroke(vec2(abs(at.x), at.y), vec2(1.5, -1.4), vec2(1.2, 1.5), 0.1), at.y + 1.25)
    paint =
      warning_yellow.mix(rust, smoothstep(0.6, 0.9, mottle(at))) * (1 - stage.cover(rib) * 0.45)
    layer(color, paint * light, stage.cover(bin))
  })
}

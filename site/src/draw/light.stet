// The light underground, which is worked out once a frame for everything that's down there.
import gpu
import graphics as g
import shading { Quad, Rgb, Rgba, Vec2, abs, exp, noise, rgb, smoothstep, vec2 }
import ../sewer/layout { manhole, street_level }
import ./paint { box, disc, layer }
import ./stage { Stage }

const lamplight = rgb(1, 0.72, 0.38)
const gloom = rgb(0.3, 0.38, 0.5)

const lamps: [Vec2; _] = [
  vec2(12, 23.2),
  vec2(53, 32.6),
  vec2(73, 33.4),
  vec2(93, 34.6),
  vec2(114, 39),
  vec2(100, 55.6),
  vec2(80, 57.4),
  vec2(42, 56.8),
]

pub fn light_at(stage: Stage, at: Vec2) -> Rgb {
  var light = gloom
  for lamp in lamps { light += lamplight * glow(at - lamp, 9) }
  light += rgb(1, 0.95, 0.85) * (glow(at - stage.headlamp, 10) * 0.6)
  light + stage.skylight() * (sunbeam(stage, at) + 1.5 * glow(at - vec2(-4, 62), 22))
}

fn glow(offset: Vec2, reach: F32) -> F32 {
  1 / (1 + offset.length_squared() / (reach * reach)).powi(2)
}

// Daylight slants down the manhole, and fans out in the gallery.
fn sunbeam(stage: Stage, at: Vec2) -> F32 {
  depth = max(at.y - street_level, 0)
  across = (at.x - (manhole.left + manhole.right) / 2 - depth * 0.08) / (2 + depth * 0.12)
  rays = 0.6 + 0.8 * noise(vec2(across * 3, stage.time * 0.3))
  smoothstep(1.3, 0.4, abs(across)) * rays * exp(-depth / 14) * 2.2
}

pub fn draw_lamps(edit pass: g.RenderPass, stage: Stage) {
  pass.draw_quads(
    gpu.Buffer.of(lamps),
    :premultiplied,
    lamp => Quad.square(lamp, 4),
    (pixel, lamp) => lamp_color(stage, pixel.position_2d() - lamp),
  )
}

// A bulb in an iron cage, with a halo.
fn lamp_color(stage: Stage, at: Vec2) -> Rgba {
  halo = lamplight * (smoothstep(4, 0, at.length()).powi(4) * 0.35)
  case = box(at, Vec2.zero(), vec2(0.85, 0.55), 0.5)
  bars = min(abs(abs(at.x) - 0.25), abs(at.y)) - 0.04
  caged = layer(halo.with_alpha(0), rgb(0.03, 0.025, 0.02), stage.cover(case))
  layer(caged, rgb(1.6, 1.2, 0.6), stage.cover(max(case + 0.14, -bars)))
}

// Draws the water. Each drop adds a soft blob to a texture, and the water is wherever the blobs add
// up to enough.
import gpu
import graphics as g
import shading { Quad, Rgb, Rgba, Vec2, abs, noise, rgb, rgba, saturate, sin, smoothstep, vec2 }
import ../sewer/layout { outfall, river_level }
import ../sewer/water { Drop }
import ./stage { Field, Stage }

const blob_radius: F32 = 1.25
const surface_density: F32 = 0.5

const cold = rgb(0.012, 0.15, 0.15)
const warm = rgb(0.6, 0.24, 0.04)
const froth = rgb(0.62, 0.8, 0.72)

// Red is the density. Green is warmth, blue is foam and alpha is speed, each scaled by the density.
pub fn draw_field(edit pass: g.RenderPass, drops: [Drop]) {
  pass.draw_quads(
    gpu.Buffer.of(drops),
    :sum,
    drop => blob(drop),
    (pixel, drop) => {
      density = saturate(1 - (pixel.uv * 2 - 1).length_squared()).powi(2) * 0.62
      rgba(1, drop.warmth, drop.foam, drop.velocity.length() / 30) * density
    },
  )
}

// A quick drop is drawn out along its path, so that a fall looks like a stream.
fn blob(drop: Drop) -> Quad {
  stretch = 1 + saturate(drop.velocity.length() / 35) * 0.7
  heading = (drop.velocity + vec2(0.001, 0)).normalize_or_zero() * blob_radius
  Quad { center: drop.at, across: heading * stretch, down: heading.perpendicular() / stretch }
}

// `coverage` is how much of a pixel is water. `bend` is how far the water shifts what's behind it.
pub data Sample { coverage: F32, bend: Vec2, field: Rgba }

pub fn sample(stage: Stage, water: Field, at: Vec2) -> Sample {
  field = field_at(stage, water, at)
  slope = vec2(
    field_at(stage, water, at + vec2(0.4, 0)).r,
    field_at(stage, water, at + vec2(0, 0.4)).r,
  ) - field.r
  coverage = stage.cover((surface_density - field.r) * 0.7)
  Sample { coverage, bend: slope * (0.5 * coverage), field }
}

// The river has no drops, so it's added here.
fn field_at(stage: Stage, water: Field, at: Vec2) -> Rgba {
  swell = sin(at.x * 0.6 + stage.time * 2) * 0.16 + sin(at.x * 1.3 - stage.time * 1.3) * 0.08
  river = saturate((at.y - river_level + 0.8 + swell) / 2) * smoothstep(1, 0, at.x - outfall.right)
  churn = smoothstep(9, 0, (at - vec2(outfall.right - 5, river_level)).length() * 1.5)
  water.at(at) + rgba(1, 0, churn * 0.7, 0) * (river * 3)
}

// The color of the water, with `behind` showing through it.
pub fn shade(stage: Stage, water: Field, here: Sample, at: Vec2, behind: Rgb, light: Rgb) -> Rgb {
  mean = here.field / max(here.field.r, 0.01)
  depth = depth_at(stage, water, at)
  tint = cold.mix(warm, smoothstep(0.03, 0.7, mean.g)) * (1.55 - depth * 1.15 + mean.a * 0.7)
  body = behind * rgb(0.35, 0.7, 0.7) + tint * (light * 0.7 + 0.3)

  shimmer = ripples(stage, at + here.bend * 2) * (1.1 - depth) * 0.07
  bubbles = smoothstep(0.25, 0.75, mean.b * (0.4 + noise(at * 2.6 + stage.time * 3)))
  skin = smoothstep(surface_density + 0.55, surface_density + 0.1, here.field.r) * 0.45
  body.mix(froth * (light * 0.5 + 0.3), saturate(shimmer + bubbles * 0.75 + skin))
}

// From 0 at the surface to 1 far beneath it.
fn depth_at(stage: Stage, water: Field, at: Vec2) -> F32 {
  var wet: F32 = 0
  for k in 1..7 {
    wet += saturate(field_at(stage, water, at - vec2(0, F32(k) * 0.8)).r * 0.6)
  }

  wet / 6
}

// The net of bright lines that waves cast.
fn ripples(stage: Stage, at: Vec2) -> F32 {
  drift = vec2(0.7, 0.25) * stage.time
  (1 - abs(noise(at * 0.55 - drift) - noise(at * 0.7 + drift))).powi(10)
}

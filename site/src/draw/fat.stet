// Draws solid fat. Each cell of it adds a soft lump to a texture, and the sum is lit as a surface.
import gpu
import graphics as g
import shading {
  Quad, Rgb, Rgba, Vec2, mix, noise, random, rgb, saturate, smoothstep, transparent, vec2, vec3,
}
import ../rules/berg { Berg }
import ../rules/grid { Cell }
import ../rules/load { Load }
import ../sewer/chunks { Sighting }
import ../sewer/grease { full_lump }
import ../sewer/layout { middle_of }
import ./stage { Stage, read }

// With these two, cells that are side by side merge, and a cut that's one cell wide stays open.
const lump_radius: F32 = 1.4
const surface_density: F32 = 0.8

const fresh = rgb(0.95, 0.62, 0.1)
const aged = rgb(0.8, 0.7, 0.46)
const grime = rgb(0.36, 0.24, 0.1)

pub data Lump { at: Vec2, color: Rgb, weight: F32 }

// A lump's looks come from its home cell, so it keeps them when it floats away.
pub fn Lump.new(at: Vec2, home: Cell, load: Load) -> Lump {
  hardness = saturate(F32(load.fat) / F32(full_lump))
  stain = smoothstep(0.5, 0.85, noise(middle_of(home) * vec2(0.3, 0.6))) * hardness
  color = fresh.mix(aged, smoothstep(0.15, 0.7, hardness)).mix(grime, stain * 0.8)
  swell = 0.72 + noise(middle_of(home) * 0.55) * 0.3 + random(home * 3 + 2) * 0.08
  Lump {
    at: at + (vec2(random(home * 3), random(home * 3 + 1)) - 0.5) * 0.3,
    color: color * swell,
    weight: mix(1, 1.1, saturate(hardness * 3)),
  }
}

pub fn stuck_lumps(berg: Berg) -> List<Lump> {
  var lumps = List<Lump>()
  for cell, load in berg.stuck {
    if load.fat > 0 { lumps.push(Lump(middle_of(cell), cell, load)) }
  }

  lumps
}

// A loose chunk is whiter than stuck fat, or red if it's too big to get away.
pub fn loose_lumps(pieces: [Sighting]) -> List<Lump> {
  pieces.filter(seen => seen.piece.load.fat > 0).map(seen => {
    lump = Lump(seen.at, seen.piece.home, seen.piece.load)
    tint = if seen.will_fit { rgb(1.12, 1.25, 1.45) } else { rgb(1.15, 0.45, 0.42) }
    Lump { ..lump, color: lump.color * tint }
  })
}

// Alpha is the density, and the color is scaled by it.
pub fn draw_field(edit pass: g.RenderPass, lumps: [Lump]) {
  pass.draw_quads(
    gpu.Buffer.of(lumps),
    :sum,
    lump => Quad.square(lump.at, lump_radius),
    (pixel, lump) => {
      lump.color.opaque()
        * (saturate(1 - (pixel.uv * 2 - 1).length_squared()).powi(2) * lump.weight)
    },
  )
}

// The fat at a place, or else the shadow that it casts there. `spread` widens it, to meet a wall.
pub fn shade(stage: Stage, fat: g.Texture, at: Vec2, light: Rgb, spread: F32 = 1) -> Rgba {
  field = read(fat, at)
  shadow = saturate(read(fat, at - vec2(0.25, 0.45)).a) * 0.45
  density = field.a * spread
  coverage = stage.cover((surface_density - density) * 0.6)
  if coverage == 0 { return transparent.mix(rgb(0, 0, 0).opaque(), shadow) }

  (across, down) = (vec2(0.25, 0), vec2(0, 0.25))
  slope = vec2(height(fat, at + across), height(fat, at + down))
    - vec2(height(fat, at - across), height(fat, at - down))
  normal = vec3(-slope.x, -slope.y, 0.45).normalize_or_zero()
  facing = saturate(normal.dot(vec3(-0.3, -0.62, 0.72)))
  gloss = saturate(normal.dot(vec3(-0.2, -0.42, 0.885))).powi(70) * 0.4

  // Light soaks into wax, so its shadows are amber and not gray. An underside gets less of it.
  underside = saturate(1.7 - read(fat, at + vec2(0.3, 1.3)).a)
  tone = rgb(0.42, 0.2, 0.06).mix(rgb(1.15, 1.1, 1), facing * (1 - underside * 0.35))
  outline = 0.4 + 0.6 * smoothstep(surface_density, surface_density + 0.3, density)
  color = (field.rgb() / field.a * tone * outline + gloss) * (light * 0.55 + 0.42)
  rgb(0, 0, 0).with_alpha(shadow).mix(color.opaque(), coverage)
}

// Fat is rounded off at its edge, and bulges where it's pale.
fn height(fat: g.Texture, at: Vec2) -> F32 {
  field = read(fat, at)
  smoothstep(0.2, 2, field.a) * (0.1 + field.r / max(field.a, 0.01) * 1.3)
}

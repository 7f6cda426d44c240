// Draws solid fat. Each cell of it adds a soft lump to a texture, and the sum is lit as a surface.
import gpu
import graphics as g
import shading {
  Quad, Rgb, Rgba, Vec2, mix, noise, random, rgb, saturate, smoothstep, transparent, vec2, vec3,
  white,
}
import ../rules/berg { Berg }
import ../rules/grid { Cell }
import ../rules/load { Load }
import ../sewer/chunks { Sighting }
import ../sewer/escape { Prospect }
import ../sewer/grease { full_lump }
import ../sewer/layout { middle_of }
import ./paint { mottle }
import ./stage { Field, Stage }

// With these two, cells that are side by side merge, and a cut that's one cell wide stays open.
const lump_radius: F32 = 1.4
const surface_density: F32 = 0.8

const fresh = rgb(0.95, 0.62, 0.1)
const aged = rgb(0.8, 0.7, 0.46)
const grime = rgb(0.36, 0.24, 0.1)

// A lump's grain comes from its `home`, so it keeps its looks when it floats away.
pub data Lump { at: Vec2, home: Vec2, hardness: F32, tint: Rgb = white }

pub fn Lump.new(at: Vec2, home: Cell, load: Load) -> Lump {
  Lump { at, home: middle_of(home), hardness: saturate(F32(load.fat) / F32(full_lump)) }
}

// Fresh fat is yellow. Old fat is pale, stained and flecked with grit.
fn Lump.color_at(self, at: Vec2) -> Rgba {
  grain = @home + at - @at
  curds = noise(grain.rotate(vec2(0.75, 0.4))) * 0.7 + noise(grain.rotate(vec2(1.1, -1.7))) * 0.3
  stain = smoothstep(0.45, 0.8, mottle(grain * vec2(0.25, 0.6))) * @hardness
  grit = smoothstep(0.82, 0.9, noise(grain.rotate(vec2(2.3, 1.2)))) * @hardness
  wax = fresh.mix(aged, smoothstep(0.15, 0.7, @hardness)).mix(grime, saturate(stain * 0.8 + grit))
  density = saturate(1 - (at - @at).length_squared() / (lump_radius * lump_radius)).powi(2)
  (wax * @tint * (0.72 + curds * 0.4)).opaque() * (density * (0.85 + curds * 0.45))
}

pub fn stuck_lumps(berg: Berg) -> List<Lump> {
  var lumps = List<Lump>()
  for cell, load in berg.stuck {
    if load.fat > 0 { lumps.push(Lump(middle_of(cell), cell, load)) }
  }

  lumps
}

table tint_for(prospect: Prospect) -> Rgb {
  :gets_away => rgb(1.12, 1.3, 1.75)
  :blocked   => rgb(0.55, 0.5, 3.2)
  :too_big   => rgb(1.05, 0.2, 0.26)
}

// A loose chunk is whiter than stuck fat, or violet if it's blocked, or red if it's too big. It
// flashes as it comes free.
pub fn loose_lumps(pieces: [Sighting]) -> List<Lump> {
  pieces.filter(seen => seen.piece.load.fat > 0).map(seen => {
    lump = Lump(seen.at, seen.piece.home, seen.piece.load)
    tint = tint_for(seen.prospect)
    Lump { ..lump, tint: if seen.is_new { tint * 1.7 } else { tint } }
  })
}

// Alpha is the density, and the color is scaled by it.
pub fn draw_field(edit pass: g.RenderPass, lumps: [Lump]) {
  pass.draw_quads(
    gpu.Buffer.of(lumps),
    :sum,
    lump => Quad.square(lump.at, lump_radius),
    (pixel, lump) => lump.color_at(pixel.position_2d()),
  )
}

// The fat at a place, or else the shadow that it casts there. `spread` widens it, to meet a wall.
pub fn shade(stage: Stage, fat: Field, at: Vec2, light: Rgb, spread: F32 = 1) -> Rgba {
  field = fat.at(at)
  shadow = saturate(fat.at(at - vec2(0.25, 0.45)).a) * 0.45
  density = field.a * spread
  coverage = stage.cover((surface_density - density) * 0.6)
  if coverage == 0 { return transparent.mix(rgb(0, 0, 0).opaque(), shadow) }

  (across, down) = (vec2(0.16, 0), vec2(0, 0.16))
  slope = vec2(height(fat, at + across), height(fat, at + down))
    - vec2(height(fat, at - across), height(fat, at - down))
  normal = vec3(-slope.x, -slope.y, 0.3).normalize_or_zero()
  facing = saturate(normal.dot(vec3(-0.3, -0.62, 0.72)))
  gloss = saturate(normal.dot(vec3(-0.2, -0.42, 0.885))).powi(70) * 0.4

  // Light soaks into wax, so its shadows are amber and not gray. An underside gets less of it.
  underside = saturate(1.7 - fat.at(at + vec2(0.3, 1.3)).a)
  tone = rgb(0.42, 0.2, 0.06).mix(rgb(1.15, 1.1, 1), facing * (1 - underside * 0.35))
  outline = 0.4 + 0.6 * smoothstep(surface_density, surface_density + 0.3, density)
  color = (field.rgb() / field.a * tone * outline + gloss) * (light * 0.55 + 0.42)
  rgb(0, 0, 0).with_alpha(shadow).mix(color.opaque(), coverage)
}

// Fat is rounded off at its edge, and bulges where it's pale.
fn height(fat: Field, at: Vec2) -> F32 {
  field = fat.at(at)
  smoothstep(0.2, 2, field.a) * (0.1 + field.r / max(field.a, 0.01) * 1.3)
}

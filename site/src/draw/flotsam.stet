// Draws the small things in the water: globs of floating fat, and rags.
import gpu
import graphics as g
import shading {
  Quad, Rgb, Rgba, Vec2, abs, direction, fract, random, rgb, saturate, sin, smoothstep, vec2,
}
import ../rules/grid { Cell }
import ../sewer/chunks { Sighting }
import ../sewer/escape { Prospect }
import ../sewer/grease { melting_warmth }
import ../sewer/layout { middle_of }
import ../sewer/sewage { Sewage }
import ./paint { disc }
import ./stage { Stage, read }

data Glob { at: Vec2, radius: F32, warmth: F32 }

// `span` goes from the rag's root to its tip. `flutter` is how much it waves, from 0 to 1. It's red
// if it's in a chunk whose `prospect` is too big.
pub data Rag { root: Vec2, span: Vec2, luck: F32, flutter: F32, prospect: Prospect = :gets_away }

pub fn draw_globs(edit pass: g.RenderPass, stage: Stage, light: g.Texture, sewage: Sewage) {
  var globs = List<Glob>()
  for index, drop in sewage.water.drops {
    fat = sewage.muck.afloat[index].fat
    if fat == 0 { continue }
    globs.push(Glob { at: drop.at, radius: 0.2 * F32(min(fat, 6)).sqrt(), warmth: drop.warmth })
  }

  pass.draw_quads(
    gpu.Buffer.of(globs),
    :alpha,
    glob => Quad.square(glob.at, glob.radius + 0.2),
    (pixel, glob) => glob.color_at(stage, pixel.position_2d(), read(light, glob.at).rgb()),
  )
}

// A glob is golden oil while it's warm, and turns to pale wax as it cools.
fn Glob.color_at(self, stage: Stage, at: Vec2, light: Rgb) -> Rgba {
  wax = rgb(0.95, 0.8, 0.4).mix(rgb(1.2, 0.55, 0.03), smoothstep(0.05, melting_warmth, @warmth))
  glint = smoothstep(1.4, 0, ((at - @at) / @radius + 0.4).length())
  (wax * (0.55 + glint * 0.7) * (light * 0.4 + 0.6)).with_alpha(stage.cover(disc(at, @at, @radius)))
}

// A rag that's set in fat lies still.
fn buried_rag(at: Vec2, home: Cell) -> Rag {
  span = direction(random(home + 7) * 1.8 - 0.9) * 1.7
  Rag { root: at - span / 2, span, luck: random(home), flutter: 0 }
}

pub fn rags_in_chunks(pieces: [Sighting]) -> List<Rag> {
  pieces
    .filter(seen => seen.piece.load.fiber > 0)
    .map(seen => Rag { ..buried_rag(seen.at, seen.piece.home), prospect: seen.prospect })
}

// The rags that are adrift or stuck. One that has snagged streams in the current, or hangs if
// there's none.
pub fn rags_in(sewage: Sewage) -> List<Rag> {
  var rags = List<Rag>()
  for index, drop in sewage.water.drops {
    if sewage.muck.afloat[index].fiber == 0 { continue }
    span = (drop.velocity * 0.3 + direction(drop.luck * 40)).normalize_or_zero() * 1.6
    rags.push(Rag { root: drop.at - span / 2, span, luck: drop.luck, flutter: 0.8 })
  }

  flow = sewage.water.flow
  for cell, load in sewage.muck.berg.stuck {
    if load.fiber == 0 { continue }
    if load.fat > 0 {
      rags.push(buried_rag(middle_of(cell), cell))
      continue
    }

    current = flow.velocity_in(cell) * saturate(flow.fullness(cell))
    heading = (current + vec2(0.3, 1.2)).normalize_or_zero()
    flutter = 0.2 + saturate(current.length() / 4) * 0.8
    rags.push(Rag {
      root: middle_of(cell) - heading * 0.7,
      span: heading * 2.3,
      luck: random(cell),
      flutter,
    })
  }

  rags
}

pub fn draw_rags(edit pass: g.RenderPass, stage: Stage, light: g.Texture, rags: [Rag]) {
  pass.draw_quads(
    gpu.Buffer.of(rags),
    :alpha,
    rag => Quad {
      center: rag.root + rag.span / 2,
      across: rag.span / 2,
      down: rag.span.normalize_or_zero().perpendicular() * 0.7,
    },
    (pixel, rag) => rag.color_at(stage, pixel.uv, read(light, rag.root).rgb()),
  )
}

fn Rag.color_at(self, stage: Stage, uv: Vec2, light: Rgb) -> Rgba {
  phase = uv.x * 7 - stage.time * 9 * smoothstep(0.1, 0.9, @flutter).round() + @luck * 90
  across = (uv.y - 0.5) * 1.4 - sin(phase) * (0.1 + uv.x * @flutter * 0.22)
  half_width = (0.24 + sin(phase * 0.7 + 2) * 0.07) * smoothstep(-0.1, 0.2, uv.x)
  frayed_end = uv.x - 0.9 - sin(across * 40) * 0.08
  dye = fract(@luck * 7)
  cloth = if @prospect == :too_big {
    rgb(1, 0.08, 0.08)
  } else if dye < 0.45 {
    rgb(0.8, 0.85, 0.9)
  } else if dye < 0.8 {
    rgb(0.3, 0.55, 0.85)
  } else {
    rgb(0.85, 0.35, 0.5)
  }

  folds =
    (0.75 + 0.25 * sin(phase + 1.2)) * (0.5 + 0.5 * smoothstep(0, 0.12, half_width - abs(across)))
  (cloth * folds * (light * 0.5 + 0.45)).with_alpha(
    stage.cover(max(abs(across) - half_width, frayed_end))
  )
}

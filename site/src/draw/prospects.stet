// Shows which chunks can get away, by shapes as well as by colors.
import gpu
import graphics as g
import shading { Quad, Vec2, rgb, vec2 }
import ../sewer/chunks { Sighting }
import ../sewer/escape { Prospect }
import ./paint { stroke }
import ./stage { Stage }

const ink = rgb(0.01, 0.008, 0.008)

// A tick, a bar or a cross, which reaches `size` cells from its middle.
pub data Sign { at: Vec2, prospect: Prospect, size: F32 }

fn Sign.distance(self, at: Vec2) -> F32 {
  from_middle = (at - @at) / @size
  line = match @prospect {
    :gets_away => min(
      stroke(from_middle, vec2(-0.8, 0.1), vec2(-0.25, 0.65), 0.22),
      stroke(from_middle, vec2(-0.25, 0.65), vec2(0.8, -0.6), 0.22),
    )
    :blocked => stroke(from_middle, vec2(-0.9, 0), vec2(0.9, 0), 0.3)
    :too_big => stroke(from_middle.abs(), Vec2.zero(), vec2(0.65, 0.65), 0.22)
  }

  line * @size
}

// Each piece of a loose chunk has a bar or a cross on it, unless the chunk can get away.
pub fn signs_on(pieces: [Sighting]) -> List<Sign> {
  pieces
    .filter(seen => seen.prospect != :gets_away)
    .map(seen => Sign { at: seen.at, prospect: seen.prospect, size: 0.42 })
}

pub fn draw_loose(edit pass: g.RenderPass, stage: Stage, pieces: [Sighting]) {
  pass.draw_quads(
    gpu.Buffer.of(signs_on(pieces)),
    :alpha,
    sign => Quad.square(sign.at, 0.6),
    (pixel, sign) => ink.with_alpha(stage.cover(sign.distance(pixel.position_2d()))),
  )
}

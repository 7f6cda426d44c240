// The shops' signs, in letters that are three bulbs wide and five high.
import gpu
import graphics as g
import shading { Quad, Vec2, rgb, smoothstep, vec2 }
import ../sewer/layout { Building, street_level }
import ./paint { box }
import ./stage { Stage }

const bulb_spacing: F32 = 0.34

const bulbs =
  bulbs_of("CHIPS", :chip_shop) + bulbs_of("KEBAB", :kebab_shop) + bulbs_of("LAUNDRY", :laundry)

table glyph(letter: u8) -> Str {
  'A'  => ".#. #.# ### #.# #.#"
  'B'  => "##. #.# ##. #.# ##."
  'C'  => ".## #.. #.. #.. .##"
  'D'  => "##. #.# #.# #.# ##."
  'E'  => "### #.. ##. #.. ###"
  'H'  => "#.# #.# ### #.# #.#"
  'I'  => "### .#. .#. .#. ###"
  'K'  => "#.# #.# ##. #.# #.#"
  'L'  => "#.. #.. #.. #.. ###"
  'N'  => "### #.# #.# #.# #.#"
  'P'  => "##. #.# ##. #.. #.."
  'R'  => "##. #.# ##. #.# #.#"
  'S'  => ".## #.. .#. ..# ##."
  'U'  => "#.# #.# #.# #.# ###"
  'Y'  => "#.# #.# .#. .#. .#."
  else => ""
}

fn bulbs_of(word: Str, building: Building) -> List<Vec2> {
  top_left = vec2(building.drain - F32(word.size * 5 - 3) * bulb_spacing / 2, street_level - 6.9)
  var places = List<Vec2>()
  for position, letter in word.bytes {
    for k, mark in glyph(letter).bytes {
      if mark == '#' {
        places.push(top_left + vec2(F32(position * 5 + k % 4), F32(k / 4)) * bulb_spacing)
      }
    }
  }

  places
}

pub fn draw(edit pass: g.RenderPass, stage: Stage) {
  pass.draw_quads(
    gpu.Buffer.of(bulbs),
    :premultiplied,
    bulb => Quad.square(bulb, 0.9),
    (pixel, bulb) => {
      at = pixel.position_2d()
      halo = smoothstep(0.9, 0, (at - bulb).length()) * (1 - stage.daylight) * 0.04
      color = rgb(1.1, 0.95, 0.6)
      color.opaque() * stage.cover(box(at, bulb, vec2(0.19, 0.19), 0.05))
        + (color * halo).with_alpha(0)
    },
  )
}

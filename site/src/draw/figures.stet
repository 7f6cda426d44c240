// Draws the people on the street, and the duck.
import gpu
import graphics as g
import shading {
  Quad, Rgb, Rgba, Vec2, abs, clamp, direction, fract, mix, random, rgb, sign, sin, smoothstep,
  transparent, vec2,
}
import ../sewer/duck { Duck }
import ../sewer/layout { manhole, street_level }
import ./paint { box, disc, draw_one, layer, stroke }
import ./stage { Stage }

const walker_count = 7
const far_end: F32 = 150

const coats: [Rgb; _] = [
  rgb(0.6, 0.06, 0.05), rgb(0.03, 0.25, 0.3), rgb(0.7, 0.5, 0.08), rgb(0.1, 0.1, 0.35),
  rgb(0.5, 0.2, 0.35),
]

const dark_cloth = rgb(0.02, 0.025, 0.04)

// `facing` is 1 for right and -1 for left. `stride` goes from -1 to 1 as the legs swing.
data Person { x: F32, facing: F32, stride: F32, coat: Rgb, skin: Rgb, is_worker: Bool = false }

// The passers-by have no state, since the time says where each one is. They turn back at the
// manhole, and sooner if it's about to overflow.
pub fn draw_people(edit pass: g.RenderPass, stage: Stage, water_level: F32) {
  near_end = manhole.right + mix(4, 30, smoothstep(street_level + 5, street_level - 2, water_level))
  var people = List.filled_by(walker_count, k => walker(k, stage.time, near_end))
  people.push(Person {
    x: manhole.left - 2,
    facing: 1,
    stride: 0.4,
    coat: rgb(1, 0.25, 0.01),
    skin: skin(0.6),
    is_worker: true,
  })

  pass.draw_quads(
    gpu.Buffer.of(people),
    :premultiplied,
    person => Quad.rectangle(vec2(person.x, street_level - 2.7), vec2(4, 5.4), 0),
    (pixel, person) => {
      at = pixel.position_2d()
      person.color_at(stage, vec2((at.x - person.x) * person.facing, street_level - at.y))
    },
  )
}

fn walker(k: Int, time: F32, near_end: F32) -> Person {
  pace = 2 + random(k) * 1.5
  lap = fract(time * pace / (far_end - manhole.right) / 2 + F32(k) * 0.382) * 2 - 1
  Person {
    x: mix(near_end, far_end, abs(lap)),
    facing: sign(lap),
    stride: sin(time * pace * 2.4 + F32(k)),
    coat: coats[k % coats.size],
    skin: skin(random(k + 50)),
  }
}

fn skin(tone: F32) -> Rgb { rgb(0.8, 0.5, 0.36).mix(rgb(0.16, 0.07, 0.03), tone) }

// x is forward from the feet, and y is up.
fn Person.color_at(self, stage: Stage, at: Vec2) -> Rgba {
  legs = min(
    stroke(at, vec2(0, 1.4), vec2(@stride * 0.5, 0.15), 0.17),
    stroke(at, vec2(0, 1.4), vec2(@stride * -0.5, 0.15), 0.17),
  )
  var color = layer(transparent, dark_cloth, stage.cover(legs))
  stripe = if @is_worker { stage.cover(abs(at.y - 1.8) - 0.1) } else { 0 }
  color = layer(
    color,
    @coat.mix(rgb(1, 1, 1), stripe),
    stage.cover(box(at, vec2(0, 2), vec2(0.42, 0.8), 0.3)),
  )
  color = layer(
    color,
    @coat * 0.55,
    stage.cover(stroke(at, vec2(0, 2.45), vec2(@stride * -0.4, 1.6), 0.13)),
  )
  color = layer(color, @skin, stage.cover(disc(at, vec2(0.05, 3.15), 0.36)))

  hat = max(
    disc(at, vec2(0, 3.22), 0.43),
    3.25 - at.y + (if @is_worker { F32(0) } else { at.x * 0.5 }),
  )
  color = layer(color, if @is_worker { rgb(1, 0.8, 0.05) } else { dark_cloth }, stage.cover(hat))
  if stage.rain > 0.2 and not @is_worker {
    umbrella =
      min(max(disc(at, vec2(0.3, 3.4), 1.35), 3.9 - at.y), box(at, vec2(0.5, 3.1), vec2(0.04, 0.9)))
    color = layer(color, @coat, stage.cover(umbrella))
  }

  (color.rgb() * stage.streetlight()).with_alpha(color.a)
}

pub fn draw_duck(edit pass: g.RenderPass, stage: Stage, duck: Duck) {
  (velocity, facing) = (duck.body.velocity, layout.downstream(duck.body.at).x)
  tilt = direction(clamp(velocity.y * -0.05, -0.6, 0.6))
  draw_one(edit pass, duck.body.at, vec2(2.2, 2.2), from_middle => {
    at = vec2(from_middle.x * facing, from_middle.y).rotate(tilt)
    body = min(
      box(at, vec2(0, -0.1), vec2(0.95, 0.55), 0.52),
      stroke(at, vec2(-0.6, -0.2), vec2(-1.05, -0.65), 0.18),
    )
    shape = min(body, disc(at, vec2(0.5, -0.95), 0.47))
    var color = layer(transparent, rgb(0.2, 0.08, 0), stage.cover(shape - 0.08))
    color = layer(
      color,
      rgb(1, 0.2, 0.01),
      stage.cover(stroke(at, vec2(0.8, -0.85), vec2(1.2, -0.83), 0.14)),
    )
    color = layer(color, rgb(1, 0.75, 0.01) * (0.85 - at.y * 0.2), stage.cover(shape))
    layer(color, dark_cloth, stage.cover(disc(at, vec2(0.65, -1.05), 0.08)))
  })
}

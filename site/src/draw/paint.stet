// Shapes and patterns that the shaders share. A shape is its distance, which is negative inside.
import gpu
import graphics as g
import shading { Quad, Rgb, Rgba, Vec2, abs, floor, fract, noise, random, rgb, saturate, vec2 }

// For outlines, and for symbols.
pub const ink = rgb(0.01, 0.008, 0.008)

pub fn disc(at: Vec2, center: Vec2, radius: F32) -> F32 { (at - center).length() - radius }

pub fn box(at: Vec2, center: Vec2, half: Vec2, rounding: F32 = 0) -> F32 {
  beyond = (at - center).abs() - half + rounding
  beyond.max(Vec2.zero()).length() + min(max(beyond.x, beyond.y), 0) - rounding
}

pub fn stroke(at: Vec2, from: Vec2, to: Vec2, radius: F32) -> F32 {
  along = saturate((at - from).dot(to - from) / max((to - from).length_squared(), 0.0001))
  disc(at, from.mix(to, along), radius)
}

// How much of a pixel a shape covers.
pub fn cover(distance: F32, pixel_size: F32) -> F32 { saturate(0.5 - distance / pixel_size) }

// Paints over a premultiplied color.
pub fn layer(under: Rgba, color: Rgb, coverage: F32) -> Rgba { under.mix(color.opaque(), coverage) }

// Puts one premultiplied color in front of another.
pub fn over(top: Rgba, under: Rgba) -> Rgba { top + under * (1 - top.a) }

// A number from 0 to 1 that's the same all over each unit square.
pub fn tile_random(at: Vec2) -> F32 {
  random(floor(at.x).to_int_clamped(-9999, 9999) * 7919 + floor(at.y).to_int_clamped(-9999, 9999))
}

// Noise with finer noise on top of it.
pub fn mottle(at: Vec2) -> F32 { noise(at) * 0.65 + noise(at.rotate(vec2(2.3, 1.4))) * 0.35 }

// `shade` is different for each brick. `inset` is how far this place is from the mortar.
pub data Brick { shade: F32, inset: F32 }

pub fn brick_at(at: Vec2, size: Vec2) -> Brick {
  course = at.y / size.y
  place = vec2(at.x / size.x + floor(course) * 0.5, course)
  inset =
    min((0.5 - abs(fract(place.x) - 0.5)) * size.x, (0.5 - abs(fract(place.y) - 0.5)) * size.y)
  Brick { shade: tile_random(place), inset }
}

// Draws one thing that's within `reach` of its center. `color` is given a place from that center,
// and returns a premultiplied color.
pub inline fn draw_one(
  edit pass: g.RenderPass,
  center: Vec2,
  reach: Vec2,
  color: pure fn(Vec2) -> Rgba,
) {
  pass.draw_quads(
    gpu.Buffer.of([center]),
    :premultiplied,
    middle => Quad.rectangle(middle, reach * 2, 0),
    (pixel, middle) => color(pixel.position_2d() - middle),
  )
}

// Which part of the world the canvas shows. Sizes and positions on the canvas are in CSS pixels.
import shading { Camera2d, Vec2, clamp, vec2 }
import ./sewer/layout { world_size }

const most_zoom: F32 = 5

// At a `zoom` of 1 the whole world just fits. Until it's chosen, a tall window zooms in on the
// fatberg.
pub type Viewport { center: Vec2 = vec2(76, 36), zoom: F32? = none }

pub fn Viewport.new() -> Viewport { Viewport {} }

fn Viewport.zoom_on(self, canvas: Vec2) -> F32 {
  @zoom else if canvas.y > canvas.x { 2.4 } else { 1 }
}

pub fn Viewport.camera(self, canvas: Vec2) -> Camera2d {
  size = canvas * (max(world_size.x / canvas.x, world_size.y / canvas.y) / @zoom_on(canvas))
  center =
    vec2(keep_inside(@center.x, size.x, world_size.x), keep_inside(@center.y, size.y, world_size.y))
  Camera2d { top_left: center - size / 2, size }
}

// A view that's larger than the world is centered on it.
fn keep_inside(center: F32, shown: F32, whole: F32) -> F32 {
  if shown >= whole { whole / 2 } else { clamp(center, shown / 2, whole - shown / 2) }
}

pub fn Viewport.place_under(self, canvas: Vec2, pixel: Vec2) -> Vec2 {
  camera = @camera(canvas)
  camera.top_left + pixel / canvas * camera.size
}

// Zooms, and moves what was under the pixel `from` to the pixel `to`.
pub fn Viewport.follow(edit self, canvas: Vec2, from: Vec2, to: Vec2, scale: F32) {
  held = @place_under(canvas, from)
  @zoom = clamp(@zoom_on(canvas) * scale, 1, most_zoom)
  size = @camera(canvas).size
  @center = held - to / canvas * size + size / 2
}

// Zooms, and brings a place as near to the middle as it can come.
pub fn Viewport.center_on(edit self, canvas: Vec2, place: Vec2, scale: F32) {
  @zoom = clamp(@zoom_on(canvas) * scale, 1, most_zoom)
  @center = place
}

// What every shader needs to know about the frame that's being drawn.
import gpu
import graphics as g
import shading { Camera2d, Rgb, Rgba, Vec2, rgb, rgba, transparent, vec2 }
import ../rules/grid { cell_count, columns, rows }
import ../sewer/layout { Ring, middle_of, river_end, world_size }
import ./paint

// A camera for the textures that cover just the grid.
pub const whole_world = Camera2d { top_left: vec2(0, 0), size: world_size }

// The same, with as much of the river as a chunk floats down.
pub const world_and_river = Camera2d {
  top_left: vec2(river_end, 0),
  size: world_size - vec2(river_end, 0),
}

// `pixel_size` is in cells. `daylight` and `rain` go from 0 to 1. `headlamp` is where the player
// is working.
pub data Stage { time: F32, pixel_size: F32, hour: F32, daylight: F32, rain: F32, headlamp: Vec2 }

pub fn Stage.cover(self, distance: F32) -> F32 { paint.cover(distance, @pixel_size) }

// The light that falls on the street.
pub fn Stage.skylight(self) -> Rgb {
  dusk = @daylight * (1 - @daylight) * 4
  day = rgb(1, 0.97, 0.9).mix(rgb(0.5, 0.56, 0.66), @rain)
  rgb(0.13, 0.16, 0.3).mix(day, @daylight) + rgb(0.2, 0.03, -0.04) * dusk
}

// The same, with what the lamps and the shop windows add after dark.
pub fn Stage.streetlight(self) -> Rgb { @skylight() + rgb(0.3, 0.2, 0.08) * (1 - @daylight) }

// Reads a texture that covers the grid. Its edges go on for ever.
pub fn read(texture: g.Texture, at: Vec2) -> Rgba { texture.sample(at / world_size) }

// A picture of the things that are in an area, which has nothing outside it.
pub type Field { texture: g.Texture, area: Camera2d }

pub fn Field.new(texture: g.Texture, area: Camera2d) -> Field { Field { texture, area } }

pub fn Field.at(self, place: Vec2) -> Rgba {
  uv = (place - @area.top_left) / @area.size
  if 0 <= uv.x <= 1 and 0 <= uv.y <= 1 { @texture.sample(uv) } else { transparent }
}

// A map of the hollows. Red is how far a place is inside the masonry, and green is the same for the
// drains.
pub fn survey(rings: [Ring]) -> g.Texture {
  clearances = gpu.Buffer.of(List.filled_by(cell_count, cell => {
    at = middle_of(cell)
    masonry = max(layout.tunnel_clearance(rings, at), layout.chamber_clearance(at))
    rgba(masonry, layout.drain_clearance(at), 0, 1)
  }))

  map = g.create_writable_texture(columns, rows)
  map.fill((column, row) => clearances.items().get(row * columns + column))
  map
}

// Reads the map, which has solid ground beneath it.
pub fn hollows_at(map: g.Texture, at: Vec2) -> Rgba {
  read(map, at) - max(at.y - world_size.y + 0.5, 0)
}

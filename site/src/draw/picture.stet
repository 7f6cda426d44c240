// Puts a frame together, from the back of the scene to the front.
import browser
import graphics as g
import shading { Camera2d, Rgb, Vec2, black, rgb, smoothstep, transparent, vec2 }
import ../game { Game }
import ../sewer/chunks { Sighting }
import ../sewer/layout { river_level, street_level }
import ../sewer/sewer { Sewer }
import ../sewer/street { Street }
import ./earth
import ./fat
import ./figures
import ./fixtures
import ./flotsam
import ./haul
import ./light
import ./liquid
import ./paint { over }
import ./prospects
import ./shop_signs
import ./sky
import ./stage { Field, Stage, hollows_at, read, survey, whole_world, world_and_river }
import ./tools
import ./town

// The textures that the last pass reads.
data Layers { map: g.Texture, light: g.Texture, water: Field, stuck: Field, loose: Field }

// Keeps the map of a street from frame to frame. It's no use once the GPU has been lost.
pub type Painter { surveyed: (Street, g.Texture)? = none }

pub fn Painter.new() -> Painter { Painter {} }

fn Painter.map_of(edit self, street: Street) -> g.Texture {
  if @surveyed is some((known, map)) and known == street { return map }
  map = survey(street.rings())
  @surveyed = (street, map)
  map
}

pub fn Painter.draw(edit self, canvas: HTMLCanvasElement, camera: Camera2d, game: Game) {
  day = game.sewer.day()
  stage = Stage {
    time: game.sewer.seconds(),
    pixel_size: camera.size.y / F32(canvas.height),
    hour: day.hour(),
    daylight: day.daylight(),
    rain: day.rain(),
    headlamp: game.workplace(),
  }

  draw_frame(canvas, camera, stage, @map_of(game.sewer.street), game)
}

fn draw_frame(
  canvas: HTMLCanvasElement,
  camera: Camera2d,
  stage: Stage,
  map: g.Texture,
  game: Game,
) {
  sewer = game.sewer
  var frame = g.Frame.new(canvas)
  berg = sewer.sewage.muck.berg
  pieces = sewer.chunks.sightings(berg) + haul.sightings(sewer.winch)
  layers = Layers {
    map,
    light: layer(
      edit frame,
      whole_world,
      2,
      (edit pass) => pass.fill(pixel => light.light_at(stage, pixel.position_2d())),
    ),
    water: field(
      edit frame,
      whole_world,
      6,
      (edit pass) => liquid.draw_field(edit pass, sewer.sewage.water.drops),
    ),
    stuck: field(
      edit frame,
      whole_world,
      12,
      (edit pass) => fat.draw_field(edit pass, fat.stuck_lumps(berg)),
    ),
    loose: field(
      edit frame,
      world_and_river,
      12,
      (edit pass) => fat.draw_field(edit pass, fat.loose_lumps(pieces)),
    ),
  }

  frame.render_to_screen(black, (edit pass) => {
    pass.camera = camera
    pass.fill(pixel => backdrop(stage, layers, pixel.position_2d()))
    shop_signs.draw(edit pass, stage)
    light.draw_lamps(edit pass, stage)
    fixtures.draw_underground(edit pass, stage)
    figures.draw_people(edit pass, stage, sewer.gauges.manhole_level)
    draw_muck(edit pass, stage, layers, sewer, pieces)
    fixtures.draw_skip(edit pass, stage, sewer.sewage.muck.hauled)
    figures.draw_duck(edit pass, stage, sewer.duck)
    tools.draw_spray(edit pass, stage, game)
    pass.fill_with_alpha(
      :alpha,
      pixel => earth.cutaway(stage, map, layers.light, pixel.position_2d()),
    )
    fixtures.draw_gate(edit pass, stage, sewer.gate)
    if stage.rain > 0 {
      pass.fill_with_alpha(:alpha, pixel => sky.rain_at(stage, pixel.position_2d()))
    }

    prospects.draw_forecast(edit pass, stage, game)
    tools.draw(edit pass, stage, game)
  })
}

fn layer(
  edit frame: g.Frame,
  area: Camera2d,
  pixels_per_cell: F32,
  paint: fn(edit g.RenderPass),
) -> g.Texture {
  pixels = area.size * pixels_per_cell
  frame.render_to_texture(
    pixels.x.to_int_clamped(),
    pixels.y.to_int_clamped(),
    transparent,
    (edit pass) => {
      pass.camera = area
      paint(edit pass)
    },
  )
}

fn field(
  edit frame: g.Frame,
  area: Camera2d,
  pixels_per_cell: F32,
  paint: fn(edit g.RenderPass),
) -> Field {
  Field(layer(edit frame, area, pixels_per_cell, paint), area)
}

// The far wall, and the water in front of it.
fn backdrop(stage: Stage, layers: Layers, at: Vec2) -> Rgb {
  (wet, lit) = (liquid.sample(stage, layers.water, at), read(layers.light, at).rgb())
  behind = scenery(stage, layers.map, at + wet.bend, lit)
  if wet.coverage == 0 { return behind }
  behind.mix(liquid.shade(stage, layers.water, wet, at, behind, lit), wet.coverage)
}

fn scenery(stage: Stage, map: g.Texture, at: Vec2, light: Rgb) -> Rgb {
  if at.y < street_level {
    return over(town.color_at(stage, at), sky.color_at(stage, at).opaque()).rgb()
  }

  wall = earth.back_wall(stage, map, at) * light
  arch = sky.arch_at(at)
  if arch > 1 { return wall }
  view = sky.color_at(stage, vec2(at.x * 2 + 200, street_level - (at.y - river_level).abs() * 1.6))
  (wall * 1.7).mix(view, stage.cover(arch))
}

fn draw_muck(
  edit pass: g.RenderPass,
  stage: Stage,
  layers: Layers,
  sewer: Sewer,
  pieces: [Sighting],
) {
  flotsam.draw_globs(edit pass, stage, layers.light, sewer.sewage)
  pass.fill_with_alpha(:premultiplied, pixel => {
    at = pixel.position_2d()
    lit = read(layers.light, at).rgb()
    spread = 1 + smoothstep(0.8, 0, hollows_at(layers.map, at).r) * 1.5
    loose = fat.shade(stage, layers.loose, at, lit)
    over(loose, fat.shade(stage, layers.stuck, at, lit, spread: spread))
  })

  rags = flotsam.rags_in(sewer.sewage) + flotsam.rags_in_chunks(pieces)
  flotsam.draw_rags(edit pass, stage, layers.light, rags)
  prospects.draw_loose(edit pass, stage, pieces)
}

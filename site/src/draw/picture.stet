// Puts a frame together, from the back of the scene to the front.
import browser
import graphics as g
import shading { Camera2d, black, rgb, transparent }
import ../rules/grid { columns, rows }
import ../sewer/layout { street_level }
import ../sewer/sewer { Sewer }
import ./earth
import ./light
import ./liquid
import ./stage { Stage, read, whole_world }

pub fn draw(
  canvas: HTMLCanvasElement,
  camera: Camera2d,
  stage: Stage,
  map: g.Texture,
  sewer: Sewer,
) {
  var frame = g.Frame.new(canvas)
  lighting = frame.render_to_texture(columns * 2, rows * 2, transparent, (edit pass) => {
    pass.camera = whole_world
    pass.fill(pixel => light.light_at(stage, pixel.position_2d()))
  })

  water = frame.render_to_texture(columns * 6, rows * 6, transparent, (edit pass) => {
    pass.camera = whole_world
    liquid.draw_field(edit pass, sewer.sewage.water.drops)
  })

  frame.render_to_screen(black, (edit pass) => {
    pass.camera = camera
    pass.fill(pixel => {
      at = pixel.position_2d()
      (wet, lit) = (liquid.sample(stage, water, at), read(lighting, at).rgb())
      behind = if at.y < street_level {
        rgb(0.4, 0.6, 0.8)
      } else {
        earth.back_wall(stage, map, at + wet.bend) * lit
      }

      if wet.coverage == 0 { return behind }
      behind.mix(liquid.shade(stage, water, wet, at, behind, lit), wet.coverage)
    })

    light.draw_lamps(edit pass, stage)
    pass.fill_with_alpha(:alpha, pixel => earth.cutaway(stage, map, lighting, pixel.position_2d()))
  })
}

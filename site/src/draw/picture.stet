// Puts a frame together, from the back of the scene to the front.
import browser
import graphics as g
import shading { Camera2d, black, rgb, transparent }
import ../rules/grid { columns, rows }
import ../sewer/layout { street_level }
import ./earth
import ./light
import ./stage { Stage, read, whole_world }

pub fn draw(canvas: HTMLCanvasElement, camera: Camera2d, stage: Stage, map: g.Texture) {
  var frame = g.Frame.new(canvas)
  lighting = frame.render_to_texture(columns * 2, rows * 2, transparent, (edit pass) => {
    pass.camera = whole_world
    pass.fill(pixel => light.light_at(stage, pixel.position_2d()))
  })

  frame.render_to_screen(black, (edit pass) => {
    pass.camera = camera
    pass.fill(pixel => {
      at = pixel.position_2d()
      if at.y < street_level { return rgb(0.4, 0.6, 0.8) }
      earth.back_wall(stage, map, at) * read(lighting, at).rgb()
    })

    light.draw_lamps(edit pass, stage)
    pass.fill_with_alpha(:alpha, pixel => earth.cutaway(stage, map, lighting, pixel.position_2d()))
  })
}

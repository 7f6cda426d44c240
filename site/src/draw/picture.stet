// Puts a frame together, from the back of the scene to the front.
import browser
import graphics as g
import shading { Camera2d, black, rgb, smoothstep, transparent }
import ../rules/grid { columns, rows }
import ../sewer/layout { street_level }
import ../sewer/sewer { Sewer }
import ./earth
import ./fat
import ./flotsam
import ./light
import ./liquid
import ./stage { Stage, hollows_at, read, whole_world }

pub fn draw(
  canvas: HTMLCanvasElement,
  camera: Camera2d,
  stage: Stage,
  map: g.Texture,
  sewer: Sewer,
) {
  var frame = g.Frame.new(canvas)
  lighting = frame.render_to_texture(columns * 2, rows * 2, transparent, (edit pass) => {
    pass.camera = whole_world
    pass.fill(pixel => light.light_at(stage, pixel.position_2d()))
  })

  water = frame.render_to_texture(columns * 6, rows * 6, transparent, (edit pass) => {
    pass.camera = whole_world
    liquid.draw_field(edit pass, sewer.sewage.water.drops)
  })

  stuck = frame.render_to_texture(columns * 8, rows * 8, transparent, (edit pass) => {
    pass.camera = whole_world
    fat.draw_field(edit pass, fat.stuck_lumps(sewer.sewage.muck.berg))
  })

  frame.render_to_screen(black, (edit pass) => {
    pass.camera = camera
    pass.fill(pixel => {
      at = pixel.position_2d()
      (wet, lit) = (liquid.sample(stage, water, at), read(lighting, at).rgb())
      behind = if at.y < street_level {
        rgb(0.4, 0.6, 0.8)
      } else {
        earth.back_wall(stage, map, at + wet.bend) * lit
      }

      if wet.coverage == 0 { return behind }
      behind.mix(liquid.shade(stage, water, wet, at, behind, lit), wet.coverage)
    })

    light.draw_lamps(edit pass, stage)
    flotsam.draw_globs(edit pass, stage, lighting, sewer.sewage)
    pass.fill_with_alpha(:premultiplied, pixel => {
      at = pixel.position_2d()
      spread = 1 + smoothstep(0.8, 0, hollows_at(map, at).r) * 1.5
      fat.shade(stage, stuck, at, read(lighting, at).rgb(), spread: spread)
    })

    flotsam.draw_rags(edit pass, stage, lighting, flotsam.rags_in(sewer.sewage))
    pass.fill_with_alpha(:alpha, pixel => earth.cutaway(stage, map, lighting, pixel.position_2d()))
  })
}

// The page: it finds a GPU, and draws the sewer on each frame.
import browser
import gpu
import graphics
import shading { Camera2d, vec2 }
import ./draw/picture
import ./draw/stage { Stage, world_size }
import ./sewer/street { Street }

var screen: HTMLCanvasElement? = none
var has_gpu: Bool? = none

// A browser may take its GPU away, as after a long sleep, and then have none for a while.
task find_gpu {
  loop {
    @has_gpu = await gpu.start()
    if @has_gpu == true {
      await gpu.lost()
      @has_gpu = none
    }

    await sleep(2s)
  }
}

task play {
  run while @has_gpu == true and @screen is some(canvas)

  map = stage.survey(Street.dripping_lane.rings())
  loop {
    _ = await Window.next_frame()
    graphics.resize_to_display(canvas)
    pixel_size = max(world_size.x / F32(canvas.width), world_size.y / F32(canvas.height))
    size = vec2(F32(canvas.width), F32(canvas.height)) * pixel_size
    camera = Camera2d { top_left: (world_size - size) / 2, size }
    picture.draw(
      canvas,
      camera,
      Stage { time: 0, pixel_size, daylight: 1, rain: 0, headlamp: vec2(0, 0) },
      map,
    )
  }
}

view Page() {
  <main>
    <canvas
      role="img"
      aria-label="A cutaway of a sewer under a street."
      on.mount={@screen = element}
    ></canvas>
    if @has_gpu == false { <p>"This page needs WebGPU."</p> }
  </main>
}

// The page: it finds a GPU, and draws the sewer on each frame.
import browser
import gpu
import graphics
import shading { Camera2d, vec2 }
import ./draw/picture
import ./draw/stage { Stage, world_size }
import ./sewer/sewer { Sewer, step_seconds }

var screen: HTMLCanvasElement? = none
var has_gpu: Bool? = none

// A browser may take its GPU away, as after a long sleep, and then have none for a while.
task find_gpu {
  loop {
    @has_gpu = await gpu.start()
    if @has_gpu == true {
      await gpu.lost()
      @has_gpu = none
    }

    await sleep(2s)
  }
}

task play {
  run while @has_gpu == true and @screen is some(canvas)

  var scene = Sewer(:dripping_lane, 1)
  map = stage.survey(scene.street.rings())
  var last_frame = await Window.next_frame(), unspent = step_seconds / 4
  loop {
    now = await Window.next_frame()

    // Steps are all the same length. A hidden tab gets no frames, so the gap is limited.
    unspent = min(unspent + F32(now - last_frame) / 1000, 3.25 * step_seconds)
    last_frame = now
    while unspent >= step_seconds {
      scene.step()
      unspent -= step_seconds
    }

    graphics.resize_to_display(canvas)
    pixel_size = max(world_size.x / F32(canvas.width), world_size.y / F32(canvas.height))
    size = vec2(F32(canvas.width), F32(canvas.height)) * pixel_size
    camera = Camera2d { top_left: (world_size - size) / 2, size }
    picture.draw(
      canvas,
      camera,
      Stage { time: scene.seconds(), pixel_size, daylight: 1, rain: 0, headlamp: vec2(0, 0) },
      map,
      scene,
    )
  }
}

view Page() {
  <main>
    <canvas
      role="img"
      aria-label="A cutaway of a sewer under a street."
      on.mount={@screen = element}
    ></canvas>
    if @has_gpu == false { <p>"This page needs WebGPU."</p> }
  </main>
}

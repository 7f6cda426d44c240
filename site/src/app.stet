// The page: it passes orders to the game, steps it 60 times a second, and draws it on each frame.
import browser
import gpu
import graphics
import shading { Vec2, vec2 }
import widgets/tooltips
import ./controls
import ./draw/picture { Painter }
import ./game { Game }
import ./notices { Notices }
import ./panel { Panel }
import ./rules/muck { Muck }
import ./sewer/grease
import ./sewer/jet { Jet }
import ./sewer/opening
import ./sewer/pick { Pick }
import ./sewer/sewage { Sewage }
import ./sewer/sewer { step_seconds }
import ./sewer/winch { Winch }

// Nothing on the page has another way to put fat in the sewer, or to take it out.
claim never uses Muck.lay except [opening.fill]
claim never uses Muck.pour except [Sewage.pour]
claim never uses Muck.drain except [Sewage.drain]
claim never uses Muck.chip except [Pick.step]
claim never uses Muck.hoist except [Winch.lift]

// The crew never uses the winch.
claim never uses Winch.lift except [Game.obey]

// Apart from the pick, only the jet and the water's wear can cut.
claim never uses Muck.scour except [Jet.step, grease.step]

// Chalk that's still on its muck goes only at the player's order.
claim never uses Muck.rub_out except [Game.obey]
claim never uses Muck.rub_out_by except [Game.obey]

// The gauges are easier to read if they don't change on every frame.
const report_milliseconds = 200.0

var screen: HTMLCanvasElement? = none
var has_gpu: Bool? = none
var painter = Painter()

// A browser may take its GPU away, as after a long sleep, and then have none for a while.
task find_gpu {
  loop {
    @has_gpu = await gpu.start()
    if @has_gpu == true {
      await gpu.lost()
      (@has_gpu, @painter) = (none, Painter())
    }

    await sleep(2s)
  }
}

// The game waits while there's no GPU, and goes on from where it was when there is one again.
task play {
  var game = Game(:dripping_lane, Random.below(1000))
  var last_frame = await Window.next_frame(), last_report = -report_milliseconds
  var unspent = step_seconds / 4
  loop {
    now = await Window.next_frame()
    elapsed = F32(now - replace(edit last_frame, now)) / 1000
    orders = controls.take_orders()
    for order in orders { game.obey(order) }
    canvas = (if @has_gpu == true { @screen } else { none }) else continue

    // Steps are all the same length. A slow machine gets slow motion, and not ever longer frames.
    unspent = min(unspent + elapsed, 3.25 * step_seconds)
    while unspent >= step_seconds {
      game.step()
      unspent -= step_seconds
    }

    // A plan's forecast keeps up with the hand. Behind the help, the figures stay just as they were
    // when it opened.
    is_due = now - last_report >= report_milliseconds
      or orders.any(order => game.is_planning or order is not :point(_))
    if is_due and not game.is_paused {
      controls.publish(game.report())
      last_report = now
    }

    graphics.resize_to_display(canvas, most_pixels: 2_600_000)
    @painter.draw(canvas, controls.viewport.camera(size_of(canvas)), game)
  }
}

fn size_of(canvas: HTMLCanvasElement) -> Vec2 { vec2(F32(canvas.width), F32(canvas.height)) }

view Page() {
  <main class="dark" on.keydown={controls.press_key(event)}>
    <div class="scene" class.planning={controls.report?.is_planning == true}>
      <canvas
        role="application"
        tabindex="0"
        aria-label="A cutaway of a street and its sewer, which a fatberg is blocking. The arrow keys move the tool, and Space uses it."
        on.mount={@screen = element}
        on.keydown={if @screen is some(canvas) { controls.steer(event, size_of(canvas)) }}
        on.keyup={if event.key == " " { controls.send(:release) }}
        on.blur={controls.send(:release)}
        on.pointerdown={controls.press(event)}
        on.pointermove={controls.move(event)}
        on.pointerup={controls.lift(event)}
        on.pointercancel={controls.lift(event)}
        on.wheel={controls.turn_wheel(event)}
        on.contextmenu={event.prevent_default()}
      ></canvas>
      if controls.report is some(report) { <Notices report={report}/> }
      if @has_gpu == false { <p class="no-gpu">"This page needs WebGPU."</p> }
    </div>
    if controls.report is some(report) { <Panel report={report}/> }
    <tooltips.Tooltips/>
  </main>
}

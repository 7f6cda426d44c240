// A rubber duck, which shows how the water is moving. It gets in nobody's way.
import shading { saturate, vec2 }
import ./flow { Flow, gravity }
import ./inflow { inlet }
import ./layout { cell_under, outfall, river_level }
import ./water { Drop }

pub type Duck { pub readonly body: Drop = Drop { at: vec2(37, 34), velocity: vec2(0, 0) } }

pub fn Duck.new() -> Duck { Duck {} }

// Once it has gone down the river, another comes in at the inlet.
pub fn Duck.step(edit self, flow: Flow, openness: [F32], seconds: F32) {
  cell = cell_under(@body.at)
  is_on_river = @body.at.y > river_level and @body.at.x < outfall.right
  (wet, current) = if is_on_river {
    (F32(1), vec2(-9, 0))
  } else {
    (saturate(flow.fullness(cell)), flow.velocity_in(cell))
  }

  @body.velocity += ((current - @body.velocity) * (wet * 7) + vec2(0, gravity * (1 - wet * 1.5)))
    * seconds
  @body.slide(@body.velocity * seconds, openness)
  if @body.at.x < 1.5 { @body = Drop { at: inlet, velocity: vec2(11, 0) } }
}

// How loose chunks float, fall and stop. This only proposes moves, and the berg decides which fit.
import shading { Vec2, abs, mix, saturate, sign, vec2 }
import ../rules/grid { Cell, Direction }
import ../rules/muck { Muck }
import ./flow { Flow, gravity }

// A chunk that gets nowhere for this long sticks to whatever it's touching.
pub const setting_seconds: F32 = 14

// A chunk floats with this share of it under water.
const draft: F32 = 0.4
const water_drag: F32 = 9
const floor_friction: F32 = 0.2
const top_speed: F32 = 28

// `offset` is how far the chunk has got toward the next cell. `progress` is how far it has gone
// since `idle_seconds` last started again.
pub type Motion {
  pub readonly offset: Vec2 = Vec2.zero(),
  pub velocity: Vec2 = Vec2.zero(),
  progress: Vec2 = Vec2.zero(),
  pub readonly idle_seconds: F32 = 0,
}
  claim -0.5 <= @offset.x <= 0.5 and -0.5 <= @offset.y <= 0.5

pub fn Motion.new() -> Motion { Motion {} }

// The motion of a part that's cut from this chunk. Its time to set starts again.
pub fn Motion.carried_on(self) -> Motion { Motion { offset: @offset, velocity: @velocity } }

// Water goes freely through a chunk that moves with it, but only seeps through one that's idle.
pub fn Motion.openness(self) -> F32 { mix(1, 0.6, saturate(@idle_seconds - 0.8)) }

pub fn Motion.step(
  edit self,
  edit muck: Muck,
  flow: Flow,
  chunk: Int,
  cells: [Cell],
  seconds: F32,
) {
  is_grounded = not muck.berg.fits(chunk, Direction.down.offset)
  @feel_water(flow, cells, is_grounded, seconds)
  @advance(edit muck, chunk, vec2(1, 0), seconds)
  @advance(edit muck, chunk, vec2(0, 1), seconds)

  @idle_seconds += seconds
  if @progress.length() > 2.5 { (@progress, @idle_seconds) = (Vec2.zero(), 0) }
}

fn Motion.feel_water(edit self, flow: Flow, cells: [Cell], is_grounded: Bool, seconds: F32) {
  var wet: F32 = 0, pull = Vec2.zero()
  for cell in cells {
    share = saturate(flow.fullness(cell)) / F32(cells.size)
    wet += share

    // Water that's only seeping through is pushing harder than its speed suggests.
    pull += (flow.velocity_in(cell) / @openness().powi(2) - @velocity) * share
  }

  weight = gravity * max(1 - wet / draft, -0.6)
  @velocity += (pull * water_drag + vec2(0, weight)) * seconds
  if is_grounded and weight > 0 {
    @velocity.x -= sign(@velocity.x) * min(abs(@velocity.x), weight * floor_friction * seconds)
  }

  @velocity *= top_speed / max(@velocity.length(), top_speed)
}

// Moves along one axis, which is (1, 0) or (0, 1).
fn Motion.advance(edit self, edit muck: Muck, chunk: Int, axis: Vec2, seconds: F32) {
  speed = @velocity.dot(axis)
  lean = if axis.x == 0 { @offset.y } else { @offset.x }
  reached = lean + stride(speed, seconds)
  heading = axis * sign(reached)
  if reached == 0 { return }
  if not muck.berg.fits(chunk, direction_of(heading).offset) {
    @set_offset(axis, lean - lean * 0.3)
    if speed * reached > 0 { @glance_off(muck, chunk, heading) }
    return
  }

  if abs(reached) > 0.5 and muck.move_chunk(chunk, direction_of(heading)) {
    @set_offset(axis, reached - sign(reached))
    @progress += heading
  } else {
    @set_offset(axis, reached)
  }
}

// A chunk moves a cell at a time, so however long a step is, it gets no further than that.
fn stride(speed: F32, seconds: F32) -> F32 {
  claim -1 <= result <= 1

  (speed * seconds).max_ignoring_nan(-1).min_ignoring_nan(1)
}

fn Motion.set_offset(edit self, axis: Vec2, lean: F32) {
  proved require -0.5 <= lean <= 0.5

  if axis.x == 0 { @offset.y = lean } else { @offset.x = lean }
}

// A chunk that runs into a slope or a corner slides to one side, if there's a way past.
fn Motion.glance_off(edit self, muck: Muck, chunk: Int, heading: Vec2) {
  speed = @velocity.dot(heading)
  side = way_past(muck, chunk, heading, @velocity)
  if side is some(toward) { @velocity += toward * max(speed - @velocity.dot(toward), 0) }

  @velocity -= heading * (speed * (if side is none { F32(0.5) } else { 0.05 }))
}

// The side on which the nearest opening is. The chunk won't turn back against its own motion.
fn way_past(muck: Muck, chunk: Int, heading: Vec2, velocity: Vec2) -> Vec2? {
  ahead = direction_of(heading).offset
  for distance in 1..=2 {
    for side in [heading.perpendicular(), heading.perpendicular() * -1] {
      is_against_motion = side.y == 0 and velocity.dot(side) < -0.5
      aside = direction_of(side).offset * distance
      if not is_against_motion
          and muck.berg.fits(chunk, aside + ahead)
          and muck.berg.fits(chunk, aside) {
        return side
      }
    }
  }

  none
}

fn direction_of(heading: Vec2) -> Direction {
  if heading.x != 0 {
    return if heading.x > 0 { :right } else { :left }
  }

  if heading.y > 0 { :down } else { :up }
}

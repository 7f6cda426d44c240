// Keeps water from being squashed. The drops lend their velocities to a grid, the grid finds the
// pressure that makes as much leave each cell as enters it, and the drops take the change back.
// This is the FLIP method, from Zhu and Bridson's "Animating Sand as a Fluid".
import shading { Vec2, clamp, mix, vec2 }
import ../rules/grid { Cell, cell_count, columns, rows }

// In cells a second, each second.
pub const gravity: F32 = 45

// How many drops fill a cell.
pub const drops_per_cell: F32 = 3

// Each step starts from the last one's pressures, so a few rounds are enough.
const solver_rounds = 16
const over_relaxation: F32 = 1.6

// That's more than the deepest water needs. An overfull pocket that's sealed in fat would otherwise
// gain pressure for ever, and explode when it was cut open.
const most_pressure: F32 = 80

// How quickly drops that are too crowded or too sparse are brought back to their usual spacing.
const stiffness: F32 = 5

// The share of its own velocity that a drop keeps. The rest comes from its neighbors, which calms
// the water.
const liveliness: F32 = 0.93

// Where a place falls among four samples: the one at its top left, and how far on it is from that.
data Among { corner: Int, across: F32, down: F32 }

inline fn among(x: F32, y: F32) -> Among {
  (column, row) = (x.to_int_clamped(0, columns - 2), y.to_int_clamped(0, rows - 2))
  Among { corner: row * columns + column, across: x - F32(column), down: y - F32(row) }
}

inline fn scatter(edit samples: List<F32>, place: Among, amount: F32) {
  (above, below) = (amount * (1 - place.down), amount * place.down)
  samples[place.corner] += above * (1 - place.across)
  samples[place.corner + 1] += above * place.across
  samples[place.corner + columns] += below * (1 - place.across)
  samples[place.corner + columns + 1] += below * place.across
}

inline fn gather(samples: [F32], place: Among) -> F32 {
  above = mix(samples[place.corner], samples[place.corner + 1], place.across)
  below = mix(samples[place.corner + columns], samples[place.corner + columns + 1], place.across)
  mix(above, below, place.down)
}

fn zeros() -> List<F32> { List.filled(cell_count, F32(0)) }

// The flow through one side of every cell: the left or the top. `step` leads from the cell on the
// other side to this one. `lent` is the speed that the drops brought, and `weight` is how many did.
type Faces {
  step: Int,
  speed: List<F32> = zeros(),
  lent: List<F32> = zeros(),
  weight: List<F32> = zeros(),
  openness: List<F32> = zeros(),
}

fn Faces.clear(edit self) {
  @lent.fill(0)
  @weight.fill(0)
}

inline fn Faces.lend(edit self, place: Among, speed: F32) {
  scatter(edit @lent, place, speed)
  scatter(edit @weight, place, 1)
}

fn Faces.push(edit self, openness: [F32], gain: F32) {
  for cell in columns..cell_count {
    (before, after) = (openness[cell - @step], openness[cell])
    if @weight[cell] > 0 { @lent[cell] /= @weight[cell] }
    @openness[cell] = min(before, after)

    // A face that's buried in a wall keeps what it was lent, so that water slides along the wall.
    is_buried = before == 0 and after == 0
    @speed[cell] = if is_buried { @lent[cell] } else { (@lent[cell] + gain) * @openness[cell] }
  }
}

fn Faces.apply_pressure(edit self, pressure: [F32]) {
  for cell in columns..cell_count {
    @speed[cell] -= (pressure[cell] - pressure[cell - @step]) * @openness[cell]
  }
}

inline fn Faces.give_back(self, place: Among, speed: F32) -> F32 {
  gather(@speed, place) + (speed - gather(@lent, place)) * liveliness
}

// `crowd` is the number of drops around the middle of each cell.
pub type Flow {
  across: Faces = Faces { step: 1 },
  down: Faces = Faces { step: columns },
  crowd: List<F32> = zeros(),
  pressure: List<F32> = zeros(),
}

pub fn Flow.new() -> Flow { Flow {} }

pub fn Flow.clear(edit self) {
  @across.clear()
  @down.clear()
  @crowd.fill(0)
}

pub inline fn Flow.lend(edit self, at: Vec2, velocity: Vec2) {
  @across.lend(among(at.x, at.y - 0.5), velocity.x)
  @down.lend(among(at.x - 0.5, at.y), velocity.y)
  scatter(edit @crowd, among(at.x - 0.5, at.y - 0.5), 1)
}

// The new velocity of a drop that lent this one.
pub inline fn Flow.give_back(self, at: Vec2, velocity: Vec2) -> Vec2 {
  vec2(
    @across.give_back(among(at.x, at.y - 0.5), velocity.x),
    @down.give_back(among(at.x - 0.5, at.y), velocity.y),
  )
}

// It's about 1 in a cell that's under water.
pub fn Flow.fullness(self, cell: Cell) -> F32 { @crowd[cell] / drops_per_cell }

pub fn Flow.is_wet(self, cell: Cell) -> Bool { @fullness(cell) > 0.3 }

// The cell mustn't be on the grid's rim.
pub fn Flow.velocity_in(self, cell: Cell) -> Vec2 {
  vec2(
    @across.speed[cell] + @across.speed[cell + 1],
    @down.speed[cell] + @down.speed[cell + columns],
  ) / 2
}

// `openness` is 0 for a solid cell and 1 for a clear one. In between, a cell drags on the water.
// The grid's rim has to be solid.
pub fn Flow.solve(edit self, openness: [F32], seconds: F32) {
  @across.push(openness, 0)
  @down.push(openness, gravity * seconds)

  var equations = List<Equation>()
  for cell in 0..cell_count {
    equation = if openness[cell] > 0 and @is_wet(cell) {
      @equation_for(cell, openness)
    } else {
      none
    }

    if equation is some(found) { equations.push(found) } else { @pressure[cell] = 0 }
  }

  for _ in 0..solver_rounds { relax(edit @pressure, equations) }
  @across.apply_pressure(@pressure)
  @down.apply_pressure(@pressure)
}

// A wet cell's pressure is `rise` above a weighted average of its neighbors'.
data Equation { cell: Cell, left: F32, right: F32, up: F32, down: F32, rise: F32 }

// It's none for a cell that's sealed on all sides.
fn Flow.equation_for(self, cell: Cell, openness: [F32]) -> Equation? {
  (left, right) = (@across.openness[cell], @across.openness[cell + 1])
  (up, down) = (@down.openness[cell], @down.openness[cell + columns])
  total = left + right + up + down
  if total == 0 { return none }

  inflow =
    @across.speed[cell] - @across.speed[cell + 1] + @down.speed[cell] - @down.speed[cell + columns]
  rise = (inflow + @overfill(cell, openness) * stiffness) / total
  Equation {
    cell,
    left: left / total,
    right: right / total,
    up: up / total,
    down: down / total,
    rise,
  }
}

// How much too full a cell is. One at the surface is never too empty, since part of it is air.
fn Flow.overfill(self, cell: Cell, openness: [F32]) -> F32 {
  var excess = @fullness(cell) - 1, is_submerged = true
  for neighbor in [cell - 1, cell + 1, cell - columns, cell + columns] {
    // An eighth of a cell's crowd comes from each side, and a wall has no drops to give.
    if openness[neighbor] == 0 {
      excess += 0.125
    } else if not @is_wet(neighbor) {
      is_submerged = false
    }
  }

  if is_submerged { excess } else { max(excess, 0) }
}

fn relax(edit pressure: List<F32>, equations: [Equation]) {
  for it in equations {
    wanted = it.rise
      + it.left * pressure[it.cell - 1]
      + it.right * pressure[it.cell + 1]
      + it.up * pressure[it.cell - columns]
      + it.down * pressure[it.cell + columns]

    // Water can't pull, or it would hang from the roof.
    pressure[it.cell] = clamp(mix(pressure[it.cell], wanted, over_relaxation), 0, most_pressure)
  }
}

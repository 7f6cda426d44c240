// The shape of a sewer. Places are measured in cells from the top left of the grid.
//
// Water comes into a cistern on the left, and goes through the gate and along the upper gallery.
// The tunnel then doubles back beneath itself, and ends at the river.
import shading { Vec2, mix, saturate, vec2 }
import ../rules/grid { Cell, cell_at, cell_count, column_of, columns, row_of, rows }
import ../rules/ground { Ground, Plan, takes_chunks }

pub const world_size = vec2(F32(columns), F32(rows))

pub const street_level: F32 = 18
pub const river_level: F32 = 67.5

// The river runs on to the left of the grid, and a chunk is followed down it as far as this.
pub const river_end: F32 = -44

pub data Room { left: F32, top: F32, right: F32, bottom: F32 }

pub const cistern = Room { left: 3, top: 21, right: 21, bottom: 42 }
pub const gate = Room { left: 22, top: 35, right: 24, bottom: 42 }
pub const manhole = Room { left: 28, top: 10, right: 32, bottom: 36 }
pub const outfall = Room { left: -99, top: 48, right: 27, bottom: 72 }

pub const manhole_width = (manhole.right - manhole.left).to_int_clamped()

// A full cistern spills over this into the manhole, so water gets past a shut gate.
pub const weir = Room { left: 18, top: 21, right: 30, bottom: 25 }
const sluice = Room { left: 18, top: gate.top, right: 35, bottom: gate.bottom }

// Each building has a drain, which runs straight down to the upper gallery.
pub table Building | drain: F32 {
  chip_shop        | 43
  flats            | 63
  kebab_shop       | 83
  laundry          | 103
}

// A point on the middle line of the tunnel, and the tunnel's radius there.
pub data Ring { x: F32, y: F32, radius: F32 }

pub fn middle_of(cell: Cell) -> Vec2 { vec2(F32(column_of(cell)) + 0.5, F32(row_of(cell)) + 0.5) }

// The cell that has this place in it, or else the nearest one.
pub fn cell_under(at: Vec2) -> Cell {
  cell_at(at.x.to_int_clamped(0, columns - 1), at.y.to_int_clamped(0, rows - 1))
}

// The cells that a straight line passes over. It takes no diagonal steps, so a cut along it leaves
// a gap that can be seen, and it can't slip past the corner of a brick.
pub fn line(from: Vec2, to: Vec2) -> List<Cell> {
  var here = cell_under(from), cells = List<Cell>()
  goal = cell_under(to)
  loop {
    cells.push(here)
    if here == goal { return cells }
    across =
      cell_at(column_of(here) + (column_of(goal) - column_of(here)).clamp(-1, 1), row_of(here))
    down = cell_at(column_of(here), row_of(here) + (row_of(goal) - row_of(here)).clamp(-1, 1))
    is_across_better = stray(across, from, to) < stray(down, from, to)
    here = if down == here or (across != here and is_across_better) { across } else { down }
  }
}

// How far a cell is from the line, on some scale.
fn stray(cell: Cell, from: Vec2, to: Vec2) -> F32 {
  (middle_of(cell) - from).cross(to - from).abs()
}

// Roughly which way the water runs.
pub fn downstream(at: Vec2) -> Vec2 {
  vec2(if at.y < outfall.top { F32(1) } else { -1 }, 0)
}

// How far inside the room a place is. It's negative outside.
pub fn Room.clearance(self, at: Vec2) -> F32 {
  min(min(at.x - @left, @right - at.x), min(at.y - @top, @bottom - at.y))
}

pub fn tunnel_clearance(rings: [Ring], at: Vec2) -> F32 {
  var most: F32 = -99
  for k in 1..rings.size {
    (from, to) = (vec2(rings[k - 1].x, rings[k - 1].y), vec2(rings[k].x, rings[k].y))
    along = saturate((at - from).dot(to - from) / (to - from).length_squared())
    radius = mix(rings[k - 1].radius, rings[k].radius, along)
    most = max(most, radius - (at - from.mix(to, along)).length())
  }

  most
}

// How far along the tunnel each cell is, by the nearest point on its middle line, in hundredths of
// a cell. It's 0 where no chunk can go.
pub fn distances_along(rings: [Ring], plan: Plan) -> List<Int> {
  List.filled_by(cell_count, cell => {
    if not takes_chunks(plan, cell) { return 0 }
    (distance_along(rings, middle_of(cell)) * 100).to_int_clamped()
  })
}

fn distance_along(rings: [Ring], at: Vec2) -> F32 {
  var passed: F32 = 0, nearest: F32 = 999, distance: F32 = 0
  for k in 1..rings.size {
    (from, to) = (vec2(rings[k - 1].x, rings[k - 1].y), vec2(rings[k].x, rings[k].y))
    along = saturate((at - from).dot(to - from) / (to - from).length_squared())
    away = (at - from.mix(to, along)).length()
    if away < nearest {
      (nearest, distance) = (away, passed + (to - from).length() * along)
    }

    passed += (to - from).length()
  }

  distance
}

pub fn chamber_clearance(at: Vec2) -> F32 {
  var most: F32 = -99
  for room in [cistern, sluice, weir, manhole, outfall] { most = max(most, room.clearance(at)) }
  most
}

pub fn drain_clearance(at: Vec2) -> F32 {
  var most: F32 = -99
  for building in Building.all {
    pipe = Room { left: building.drain - 1, top: 19, right: building.drain + 1, bottom: 36 }
    most = max(most, pipe.clearance(at))
  }

  most
}

pub fn plan(rings: [Ring]) -> Plan {
  // There's a wall down both sides, so the end of one row is never joined to the start of the next.
  claim every cell in 0..cell_count {
    if cell % columns == 0 or cell % columns == columns - 1 { result[cell] == :wall }
  }

  List.filled_by(cell_count, cell => ground_at(rings, cell))
}

fn ground_at(rings: [Ring], cell: Cell) -> Ground {
  at = middle_of(cell)
  is_on_rim = not (0 < column_of(cell) < columns - 1 and 0 < row_of(cell) < rows - 1)
  if is_on_rim { return :wall }
  if outfall.clearance(at) > 0 { return :outlet }
  if tunnel_clearance(rings, at) > 0 { return :tunnel }
  is_hollow = at.y < street_level or chamber_clearance(at) > 0 or drain_clearance(at) > 0
  if is_hollow { :waterway } else { :wall }
}

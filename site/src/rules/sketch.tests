// Lets a test draw a small berg, and read one back, as rows of characters:
//   #  wall     .  tunnel     >  outlet     |  waterway
//   o  four units of stuck fat     ~  a stuck rag     a, b, c  loose chunks
// Everything outside the sketch is wall.
import ./berg { Berg }
import ./grid { Cell, cell_at, cell_count }
import ./ground { Ground, Plan }
import ./load { Load }
import ./muck { Muck }

pub const lump = Load { fat: 4 }
pub const everything = Load { fat: 99, fiber: 99 }

pub fn plan_of(sketch: Str) -> Plan {
  var plan = List.filled(cell_count, Ground.wall)
  for row, line in sketch.lines() {
    for column, mark in line.bytes {
      plan[cell_at(column, row)] = match mark {
        '#' => :wall
        '>' => :outlet
        '|' => :waterway
        else => :tunnel
      }
    }
  }

  plan
}

pub fn berg_of(sketch: Str) -> Berg { muck_of(sketch).berg }

pub fn muck_of(sketch: Str) -> Muck {
  var muck = Muck(plan_of(sketch)), waiting = List<(Cell, Load)>()
  for row, line in sketch.lines() {
    for column, mark in line.bytes {
      if mark == 'o' { waiting.push((cell_at(column, row), lump)) }
      if mark == '~' { waiting.push((cell_at(column, row), Load { fiber: 1 })) }
    }
  }

  // Muck only sticks to what's already there, so it's built outward from the walls.
  for _ in 0..waiting.size {
    waiting = waiting.filter(((cell, load)) => not muck.lay(cell, load))
  }

  expect waiting.is_empty()
  muck
}

pub fn chalked(muck: Muck) -> List<Cell> { muck.marks.map(mark => mark.cell) }

// The chunks are lettered in the order that a reader comes to them.
pub fn sketch_of(berg: Berg, width: Int, height: Int) -> Text {
  var lines = List<Text>(), seen = List<Int>()
  for row in 0..height {
    var line = ""
    for column in 0..width { line.add(mark_at(berg, cell_at(column, row), edit seen)) }
    lines.push(line)
  }

  lines.join("\n")
}

fn mark_at(berg: Berg, cell: Cell, edit seen: List<Int>) -> Text {
  if berg.loose.first_where(piece => piece.cell == cell) is some(piece) {
    if not seen.has(piece.chunk) { seen.push(piece.chunk) }
    letter = seen.find(piece.chunk) else panic("it was just added")
    return "abcdefgh"[letter..letter + 1]
  }

  if berg.stuck[cell].fat > 0 { return "o" }
  if berg.is_stuck(cell) { return "~" }
  match berg.plan[cell] {
    :wall => "#"
    :outlet => ">"
    :waterway => "|"
    :tunnel => "."
  }
}

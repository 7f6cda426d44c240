import ./grid { cell_at }
import ./sketch { berg_of, everything, lump, sketch_of }

const pillar = """
  #######
  #..~..#
  #.ooo.#
  #.ooo.#
  #..o..#
  #######
  """

test "muck sticks to a wall or to other muck, and not in open water" {
  var berg = berg_of("#####\n#...#\n#...#\n#...#\n#####")
  expect not berg.stick(cell_at(2, 2), lump)
  expect not berg.stick(cell_at(0, 2), lump)
  expect berg.stick(cell_at(2, 3), lump) and berg.stick(cell_at(2, 2), lump)
}

test "a chunk hangs by its last rag, and comes free when that is cut" {
  var berg = berg_of(pillar)
  expect berg.cut(cell_at(3, 4), everything) == lump
  expect berg.loose.is_empty()

  expect berg.cut(cell_at(3, 1), everything) == Load { fiber: 1 }
  expect sketch_of(berg, 7, 6) == """
    #######
    #.....#
    #.aaa.#
    #.aaa.#
    #.....#
    #######
    """
}

test "a cut that doesn't go right through frees nothing" {
  var berg = berg_of(pillar)
  _ = berg.cut(cell_at(3, 1), everything)
  expect berg.cut(cell_at(3, 4), Load { fat: 3 }) == Load { fat: 3 }
  expect berg.loose.is_empty()
}

test "one cut can free several chunks, and a corner is no connection" {
  var berg = berg_of("#######\n#..o..#\n#.ooo.#\n#..o..#\n#.....#\n#######")
  _ = berg.cut(cell_at(3, 2), everything)
  expect sketch_of(berg, 7, 6) == """
    #######
    #..o..#
    #.a.b.#
    #..c..#
    #.....#
    #######
    """
  expect not berg.stick(cell_at(3, 2) - 1, lump)
}

// Cuts the rags that a sketch's chunks hang by.
fn freed(drawing: Str) -> Berg {
  var berg = berg_of(drawing)
  for cell in 0..cell_count {
    if berg.stuck[cell].fiber > 0 { _ = berg.cut(cell, everything) }
  }

  berg
}

fn chunk_at(berg: Berg, column: Int, row: Int) -> Int {
  berg.loose.first_where(piece => piece.cell == cell_at(column, row))?.chunk
    else panic("no chunk is there")
}

fn push(edit berg: Berg, chunk: Int, direction: Direction) {
  while berg.move_chunk(chunk, direction) {}
}

const throat = """
  ###########
  #.~...#.>>#
  #.oo....>>#
  #.oo....>>#
  #.oo..#.>>#
  #.....#.>>#
  ###########
  """

test "a chunk jams at a gap that's too low, and gets through once it's trimmed" {
  var berg = freed(throat)
  push(edit berg, chunk_at(berg, 2, 2), :right)
  expect berg.discharge(chunk_at(berg, 4, 2)).is_empty()
  expect sketch_of(berg, 11, 7) == """
    ###########
    #.....#.>>#
    #...aa..>>#
    #...aa..>>#
    #...aa#.>>#
    #.....#.>>#
    ###########
    """

  _ = berg.cut(cell_at(4, 4), everything)
  _ = berg.cut(cell_at(5, 4), everything)
  chunk = chunk_at(berg, 4, 2)
  for _ in 0..3 { expect berg.move_chunk(chunk, :right) }
  expect berg.discharge(chunk).is_empty()  // Its tail is still in the tunnel.
  expect berg.move_chunk(chunk, :right)
  expect berg.discharge(chunk).size == 4 and berg.loose.is_empty()
}

test "a chunk that's cut through falls into two, which get in each other's way" {
  var berg = freed("########\n#..~...#\n#.ooo..#\n#......#\n########")
  _ = berg.cut(cell_at(3, 2), everything)
  push(edit berg, chunk_at(berg, 2, 2), :right)
  expect sketch_of(berg, 8, 5) == "########\n#......#\n#..ab..#\n#......#\n########"
}

test "a chunk can set against a wall, but not in open water" {
  var berg = freed(throat)
  chunk = chunk_at(berg, 2, 2)
  expect not berg.set_chunk(chunk)
  push(edit berg, chunk, :right)
  expect berg.set_chunk(chunk)
  expect berg.loose.is_empty() and berg.stuck[cell_at(4, 2)] == lump
}

// ## Against a slow model
// It has its own idea of what touches what, so it would notice a slip in the claims' one.

type Column = Int where 1 <= it <= 7
type Row = Int where 1 <= it <= 5
type Act = lay(Column, Row) | cut(Column, Row) | shove(Column, Row, Direction) | set(Column, Row)

const cave = """
  #########
  #..o....#
  #.ooooo.#
  #.o~ooo.#
  #.ooo.o.#
  #.......#
  #########
  """

// Adds neighbors to a group until there are no more.
fn grown(take group: List<Int>, among: [Int]) -> List<Int> {
  while among.first_where(cell => not group.has(cell) and group.any(other => touch(cell, other)))
      is some(cell) {
    group.push(cell)
  }

  group.sorted()
}

fn touch(a: Int, b: Int) -> Bool { (a % 128 - b % 128).abs() + (a / 128 - b / 128).abs() == 1 }

fn perform(edit berg: Berg, act: Act) {
  match act {
    :lay(column, row) => _ = berg.stick(cell_at(column, row), lump)
    :cut(column, row) => _ = berg.cut(cell_at(column, row), everything)
    :shove(column, row, way) => _ = berg.move_chunk(chunk_near(berg, column, row), way)
    :set(column, row) => _ = berg.set_chunk(chunk_near(berg, column, row))
  }
}

fn chunk_near(berg: Berg, column: Int, row: Int) -> Int {
  berg.loose.min_by(piece => (piece.cell - cell_at(column, row)).abs())?.chunk else -1
}

test "whatever is done, stuck muck has a hold and each chunk is in one piece" (
  acts: [Act; 12],
  starts_loose: Bool,
) {
  var berg = berg_of(cave)
  if starts_loose { perform(edit berg, :cut(3, 1)) }
  for act in acts {
    perform(edit berg, act)
    stuck = List.filled_by(cell_at(0, 7), cell => cell).filter(cell => berg.is_stuck(cell))
    on_wall = stuck.filter(cell => cell % 128 is 1 | 7 or cell / 128 is 1 | 5)
    expect grown(on_wall, stuck) == stuck

    for piece in berg.loose {
      cells = berg.loose.filter(other => other.chunk == piece.chunk).map(other => Int(other.cell))
      expect grown([piece.cell], cells) == cells.sorted()
    }
  }
}

import ./grid { cell_at }
import ./sketch { berg_of, everything, lump, sketch_of }

const pillar = """
  #######
  #..~..#
  #.ooo.#
  #.ooo.#
  #..o..#
  #######
  """

test "muck sticks to a wall or to other muck, and not in open water" {
  var berg = berg_of("#####\n#...#\n#...#\n#...#\n#####")
  expect not berg.stick(cell_at(2, 2), lump)
  expect not berg.stick(cell_at(0, 2), lump)
  expect berg.stick(cell_at(2, 3), lump) and berg.stick(cell_at(2, 2), lump)
}

test "a chunk hangs by its last rag, and comes free when that is cut" {
  var berg = berg_of(pillar)
  expect berg.cut_stuck(cell_at(3, 4), everything) == lump
  expect berg.loose.is_empty()

  expect berg.cut_stuck(cell_at(3, 1), everything) == Load { fiber: 1 }
  expect sketch_of(berg, 7, 6) == """
    #######
    #.....#
    #.aaa.#
    #.aaa.#
    #.....#
    #######
    """
}

test "a cut that doesn't go right through frees nothing" {
  var berg = berg_of(pillar)
  _ = berg.cut_stuck(cell_at(3, 1), everything)
  expect berg.cut_stuck(cell_at(3, 4), Load { fat: 3 }) == Load { fat: 3 }
  expect berg.loose.is_empty()
}

test "one cut can free several chunks, and a corner is no connection" {
  var berg = berg_of("#######\n#..o..#\n#.ooo.#\n#..o..#\n#.....#\n#######")
  _ = berg.cut_stuck(cell_at(3, 2), everything)
  expect sketch_of(berg, 7, 6) == """
    #######
    #..o..#
    #.a.b.#
    #..c..#
    #.....#
    #######
    """
  expect not berg.stick(cell_at(3, 2) - 1, lump)
}

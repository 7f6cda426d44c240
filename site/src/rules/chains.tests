import ./grid { cell_at }

fn set_of(cells: [Cell]) -> List<Bool> { List.filled_by(cell_count, cell => cells.has(cell)) }

test "a chain turns corners, but doesn't cross a gap or a diagonal" {
  chain = [cell_at(5, 5), cell_at(6, 5), cell_at(6, 6), cell_at(6, 7), cell_at(5, 7)]
  strays = [cell_at(7, 8), cell_at(8, 5)]
  expect joined(set_of(chain[..] + strays), set_of([cell_at(5, 7)])) == set_of(chain)
}

test "a root that isn't a member holds nothing" {
  expect joined(set_of([cell_at(6, 5)]), set_of([cell_at(5, 5)])) == set_of([])
}

test "the first and last cells can be members" {
  ends = set_of([0, cell_count - 1])
  expect joined(ends, ends) == ends
}

import ../rules/chains
import ./street { Street }

test "water can get from the cistern to every hollow, and never to the grid's rim" {
  for street in Street.all {
    ground = plan(street.rings())
    hollow = ground.map(kind => kind != :wall)
    source = List.filled_by(cell_count, cell => cistern.clearance(middle_of(cell)) > 0)
    expect chains.joined(hollow, source) == hollow
    for row in 0..rows {
      expect not hollow[cell_at(0, row)] and not hollow[cell_at(columns - 1, row)]
    }
  }
}

test "no muck can stick in the gate" {
  for street in Street.all {
    for cell, kind in plan(street.rings()) {
      if gate.clearance(middle_of(cell)) > 0 { expect kind == :waterway }
    }
  }
}

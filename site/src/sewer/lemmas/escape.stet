// Why the search finds a way out just when there is one.
part of escape

// A chunk has the same way out from every place that it can reach. That also holds if some of the
// obstacles are taken away, and only `fewer` are left.
proof fn way_is_shared(plan: Plan, obstacles: [Bool], fewer: [Bool], shape: [Int], start: Cell) {
  require obstacles.size == cell_count and fewer.size == cell_count
  require every cell in 0..cell_count { obstacles[cell] or not fewer[cell] }
  claim every place in 0..cell_count {
    if can_reach(plan, obstacles, shape, start, place) {
      has_way_out(plan, fewer, shape, place) == has_way_out(plan, fewer, shape, start)
    }
  }

  chains.joined_are_alike(
    places_with_room(plan, obstacles, shape),
    only(start),
    places_with_room(plan, fewer, shape),
    places_in_outlet(plan, shape),
    start,
  )
}

// A search that has been to these places, and has found no room around them, is over.
proof fn search_is_over(members: [Bool], outs: [Bool], start: Cell, places: [Cell]) {
  require members.size == cell_count and outs.size == cell_count
  require places.has(start) or not members[start]
  require every place in places {
    members[place] and not outs[place] and every next in 0..cell_count {
      if are_neighbors(place, next) and members[next] { places.has(next) }
    }
  }

  claim not is_joined(members, outs, start)
  claim every place in 0..cell_count {
    if is_joined(members, only(start), place) { places.has(place) }
  }

  // No chain leaves the places that were searched, and so none comes into them from the outlet.
  spec inside = List.filled_by(cell_count, place => places.has(place))
  spec outside = List.filled_by(cell_count, place => members[place] and not inside[place])
  chains.joined_is_reached(members, only(start), inside)
  chains.joined_is_reached(members, outs, outside)
}

// A chunk is too big just when the walls alone would stop it.
pub proof fn walls_come_first(plan: Plan, stuck: [Bool], shape: [Int], place: Cell) {
  require stuck.size == cell_count
  claim (prospect_at(plan, stuck, shape, place) == :too_big)
    == not has_way_out(plan, nothing_stuck, shape, place)

  chains.stays_joined(
    places_with_room(plan, stuck, shape),
    places_with_room(plan, nothing_stuck, shape),
    places_in_outlet(plan, shape),
  )
}

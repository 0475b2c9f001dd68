// The sides of a levee are the ones that a person would see.
//
// If `side_of` were the same everywhere, the rule in levee.stet would be true and say nothing.
part of survey

// Whether the line runs between these two rows, in either direction.
spec fn joins_rows(route: [Cell], a: Int, b: Int) -> Bool {
  (some(first), some(last)) = (route.first(), route.last()) else return false
  (first.row == a and last.row == b) or (first.row == b and last.row == a)
}

spec fn joins_columns(route: [Cell], a: Int, b: Int) -> Bool {
  (some(first), some(last)) = (route.first(), route.last()) else return false
  (first.column == a and last.column == b) or (first.column == b and last.column == a)
}

pub proof fn a_north_south_levee_parts_west_from_east(
  ground: Grid<Level>,
  route: [Cell],
  west: Cell,
  east: Cell,
) {
  require joins_rows(route, 0, ground.rows - 1), ground.rows > 1, ground.has(west), ground.has(east)
  require every waypoint in route { west.column < waypoint.column < east.column }

  claim divides_the_map(ground, route)
    and side_of(ground, route, west) != side_of(ground, route, east)

  // No leg passes west of `west`.
  turns_outside_the_route(route, route.size - 1, west)

  // The legs that pass west of `east` add up to one crossing, with the way around the outside.
  turns_outside_the_route(route, route.size - 1, east)
}

pub proof fn a_west_east_levee_parts_north_from_south(
  ground: Grid<Level>,
  route: [Cell],
  north: Cell,
  south: Cell,
) {
  require joins_columns(route, 0, ground.columns - 1),
    ground.columns > 1,
    ground.has(north),
    ground.has(south)
  require every waypoint in route { north.row < waypoint.row < south.row }

  claim divides_the_map(ground, route)
    and side_of(ground, route, north) != side_of(ground, route, south)
}

// Whether every waypoint is on one side of the cell: to its west, east, north or south.
spec fn is_beyond(route: [Cell], cell: Cell) -> Bool {
  (every waypoint in route { waypoint.column < cell.column })
    or (every waypoint in route { waypoint.column > cell.column })
    or (every waypoint in route { waypoint.row < cell.row })
    or (every waypoint in route { waypoint.row > cell.row })
}

// Whether the line reaches both north and south of the cell, and keeps it on the same hand all the
// way. That's so of any cell inside a convex shape.
spec fn circles(route: [Cell], cell: Cell) -> Bool {
  (any waypoint in route { waypoint.row < cell.row })
    and (any waypoint in route { waypoint.row > cell.row })
    and (keeps_to_one_hand(route, cell, 1) or keeps_to_one_hand(route, cell, -1))
}

// `hand` is 1 for the left, and -1 for the right.
spec fn keeps_to_one_hand(route: [Cell], cell: Cell, hand: Int) -> Bool {
  every i in 1..route.size { line.offset(route[i - 1], route[i], cell).sign() == hand }
}

pub proof fn a_closed_levee_parts_inside_from_outside(
  ground: Grid<Level>,
  route: [Cell],
  inside: Cell,
  outside: Cell,
) {
  require route.size > 0 and route[0] == route[route.size - 1]
  require circles(route, inside), is_beyond(route, outside)

  claim divides_the_map(ground, route)
    and side_of(ground, route, inside) != side_of(ground, route, outside)

  turns_outside_the_route(route, route.size - 1, outside)
  turns_one_way(
    route,
    route.size - 1,
    inside,
    if keeps_to_one_hand(route, inside, 1) { 1 } else { -1 },
  )
}

spec fn count_if_south(waypoint: Cell, cell: Cell) -> Int {
  if waypoint.row > cell.row { 1 } else { 0 }
}

proof fn turns_outside_the_route(route: [Cell], last: Int, cell: Cell) {
  require 0 <= last < route.size, is_beyond(route, cell)

  claim legs_around(route, last, cell)
    == if route[0].column < cell.column {
      count_if_south(route[last], cell) - count_if_south(route[0], cell)
    } else {
      0
    }

  if last > 0 { turns_outside_the_route(route, last - 1, cell) }
}

// The crossings can't cancel, so the count is 0 only if no leg has crossed that way yet.
proof fn turns_one_way(route: [Cell], last: Int, cell: Cell, hand: Int) {
  require 0 <= last < route.size, hand == 1 or hand == -1, keeps_to_one_hand(route, cell, hand)

  claim hand * legs_around(route, last, cell) >= 0
  claim if legs_around(route, last, cell) == 0 {
    every i in 0..=last {
      hand * count_if_south(route[0], cell) >= hand * count_if_south(route[i], cell)
        and hand * count_if_south(route[i], cell) >= hand * count_if_south(route[last], cell)
    }
  }

  if last > 0 { turns_one_way(route, last - 1, cell, hand) }
}

// The sides of a levee are the ones that a person would see.
//
// If `side_of` were the same everywhere, the rule in levee.stet would be true and say nothing.
part of survey

// Whether the line runs between these two rows, in either direction.
spec fn joins_rows(points: [Cell], a: Int, b: Int) -> Bool {
  (some(first), some(last)) = (points.first(), points.last()) else return false
  (first.row == a and last.row == b) or (first.row == b and last.row == a)
}

spec fn joins_columns(points: [Cell], a: Int, b: Int) -> Bool {
  (some(first), some(last)) = (points.first(), points.last()) else return false
  (first.column == a and last.column == b) or (first.column == b and last.column == a)
}

pub proof fn a_north_south_levee_parts_west_from_east(
  ground: Grid<Level>,
  points: [Cell],
  west: Cell,
  east: Cell,
) {
  require joins_rows(points, 0, ground.rows - 1),
    ground.rows > 1,
    ground.has(west),
    ground.has(east)
  require every point in points { west.column < point.column < east.column }

  claim divides_the_map(ground, points)
    and side_of(ground, points, west) != side_of(ground, points, east)

  // No leg passes west of `west`.
  turns_outside_the_points(points, points.size - 1, west)

  // The legs that pass west of `east` add up to one crossing, with the way around the outside.
  turns_outside_the_points(points, points.size - 1, east)
}

pub proof fn a_west_east_levee_parts_north_from_south(
  ground: Grid<Level>,
  points: [Cell],
  north: Cell,
  south: Cell,
) {
  require joins_columns(points, 0, ground.columns - 1),
    ground.columns > 1,
    ground.has(north),
    ground.has(south)
  require every point in points { north.row < point.row < south.row }

  claim divides_the_map(ground, points)
    and side_of(ground, points, north) != side_of(ground, points, south)
}

// Whether every point is on one side of the cell: to its west, east, north or south.
spec fn is_beyond(points: [Cell], cell: Cell) -> Bool {
  (every point in points { point.column < cell.column })
    or (every point in points { point.column > cell.column })
    or (every point in points { point.row < cell.row })
    or (every point in points { point.row > cell.row })
}

// Whether the line reaches both north and south of the cell, and keeps it on the same hand all the
// way. That's so of any cell inside a convex shape.
spec fn circles(points: [Cell], cell: Cell) -> Bool {
  (any point in points { point.row < cell.row })
    and (any point in points { point.row > cell.row })
    and (keeps_to_one_hand(points, cell, 1) or keeps_to_one_hand(points, cell, -1))
}

// `hand` is 1 for the left, and -1 for the right.
spec fn keeps_to_one_hand(points: [Cell], cell: Cell, hand: Int) -> Bool {
  every i in 1..points.size { line.offset(points[i - 1], points[i], cell).sign() == hand }
}

pub proof fn a_closed_levee_parts_inside_from_outside(
  ground: Grid<Level>,
  points: [Cell],
  inside: Cell,
  outside: Cell,
) {
  require points.size > 0 and points[0] == points[points.size - 1]
  require circles(points, inside), is_beyond(points, outside)

  claim divides_the_map(ground, points)
    and side_of(ground, points, inside) != side_of(ground, points, outside)

  turns_outside_the_points(points, points.size - 1, outside)
  turns_one_way(
    points,
    points.size - 1,
    inside,
    if keeps_to_one_hand(points, inside, 1) { 1 } else { -1 },
  )
}

spec fn count_if_south(point: Cell, cell: Cell) -> Int {
  if point.row > cell.row { 1 } else { 0 }
}

proof fn turns_outside_the_points(points: [Cell], last: Int, cell: Cell) {
  require 0 <= last < points.size, is_beyond(points, cell)

  claim legs_around(points, last, cell)
    == if points[0].column < cell.column {
      count_if_south(points[last], cell) - count_if_south(points[0], cell)
    } else {
      0
    }

  if last > 0 { turns_outside_the_points(points, last - 1, cell) }
}

// The crossings can't cancel, so the count is 0 only if no leg has crossed that way yet.
proof fn turns_one_way(points: [Cell], last: Int, cell: Cell, hand: Int) {
  require 0 <= last < points.size, hand == 1 or hand == -1, keeps_to_one_hand(points, cell, hand)

  claim hand * legs_around(points, last, cell) >= 0
  claim if legs_around(points, last, cell) == 0 {
    every i in 0..=last {
      hand * count_if_south(points[0], cell) >= hand * count_if_south(points[i], cell)
        and hand * count_if_south(points[i], cell) >= hand * count_if_south(points[last], cell)
    }
  }

  if last > 0 { turns_one_way(points, last - 1, cell, hand) }
}

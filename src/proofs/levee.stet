// A levee as it's drawn, closed or from edge to edge, keeps out a sea that's below its crests.
//
// The rule speaks only of the route and the crest heights that were given. Its proof shows that
// the levee's cells go around each other cell as often as the straight legs of its route do.
part of survey

// Counts 1 if the leg from `a` to `b` passes west of the cell going south, or -1 going north, by
// the time that it gets to `row`.
spec fn leg_crossing(a: Cell, b: Cell, row: Int, cell: Cell) -> Int {
  if a.row <= cell.row < row and line.offset(a, b, cell) > 0 { return 1 }
  if row <= cell.row < a.row and line.offset(a, b, cell) < 0 { return -1 }
  0
}

// The winding number of the straight legs, as far as the waypoint at `last`.
spec fn legs_around(route: [Cell], last: Int, cell: Cell) -> Int {
  if last <= 0 or last >= route.size { return 0 }
  legs_around(route, last - 1, cell)
    + leg_crossing(route[last - 1], route[last], route[last].row, cell)
}

spec fn is_on_edge(ground: Grid<Level>, cell: Cell) -> Bool {
  cell.column == 0
    or cell.row == 0
    or cell.column == ground.columns - 1
    or cell.row == ground.rows - 1
}

// Counts the crossings of a line that leaves the map at `end`, and goes around the outside to the
// northeast corner. From the north and east edges there are none.
spec fn crossing_outside(ground: Grid<Level>, end: Cell, cell: Cell) -> Int {
  if end.column == 0 {
    return if cell.row >= end.row { 1 } else { 0 }
  }

  if end.row == ground.rows - 1 { count_if_west(end, cell) } else { 0 }
}

// Two cells are on different sides of a levee if this number differs.
spec fn side_of(ground: Grid<Level>, route: [Cell], cell: Cell) -> Int {
  (some(first), some(last)) = (route.first(), route.last()) else return 0
  legs_around(route, route.size - 1, cell)
    + crossing_outside(ground, last, cell)
    - crossing_outside(ground, first, cell)
}

spec fn divides_the_map(ground: Grid<Level>, route: [Cell]) -> Bool {
  (some(first), some(last)) = (route.first(), route.last()) else return false
  first == last or (is_on_edge(ground, first) and is_on_edge(ground, last))
}

// Whether the sketch has this levee or road, each of its crest heights is above the sea, and no
// culvert that the sea could fill passes under it.
spec fn Survey.is_held_by(self, wall: Barrier, sea_level: Level) -> Bool {
  @sketch.barriers.has(wall)
    and (every point in wall.points { point.crest > sea_level })
    and every pipe in @sketch.culverts {
      pipe.invert > sea_level
        or side_of(@map.ground, wall.route(), pipe.from)
          == side_of(@map.ground, wall.route(), pipe.to)
    }
}

// Whatever is on the other side of such a levee from the sea stays dry.
pub proof fn a_drawn_levee_keeps_the_sea_out(
  survey: Survey,
  wall: Barrier,
  cell: Cell,
  sea_level: Level,
) {
  require survey.is_held_by(wall, sea_level), divides_the_map(survey.map.ground, wall.route())
  require every sea in survey.sketch.sea {
    side_of(survey.map.ground, wall.route(), sea) != side_of(survey.map.ground, wall.route(), cell)
  }

  // `way_in` is proved to end, so this only supposes that the way fits in a list.
  require survey.flood.way_in(cell) returns _

  claim not survey.flood.is_wet(cell, sea_level)

  if survey.flood.is_wet(cell, sea_level) {
    no_way_changes_sides(survey, wall, survey.flood.way_in(cell), sea_level)
  }
}

proof fn no_way_changes_sides(survey: Survey, wall: Barrier, way: [Cell], sea_level: Level) {
  require survey.is_held_by(wall, sea_level), divides_the_map(survey.map.ground, wall.route())
  require survey.flood.terrain.is_open_way(way, sea_level)

  claim side_of(survey.map.ground, wall.route(), way[0])
    == side_of(survey.map.ground, wall.route(), way[way.size - 1])

  if way.size == 1 { return }
  no_way_changes_sides(survey, wall, way[..way.size - 1], sea_level)
  (a, b) = (way[way.size - 2], way[way.size - 1])
  if shares_side(a, b) {
    // Neither cell is on the levee, so the step doesn't cross it.
    the_crest_is_dry(survey, wall, a, sea_level)
    the_crest_is_dry(survey, wall, b, sea_level)
    neighbors_share_a_side(survey.map.ground, wall, a, b)
  }
}

proof fn the_crest_is_dry(survey: Survey, wall: Barrier, cell: Cell, sea_level: Level) {
  require survey.is_held_by(wall, sea_level), survey.flood.terrain.is_under(cell, sea_level)

  claim not wall.cells.has(cell)

  prove sketch.stands_in(wall, survey.flood.terrain.surface)
}

proof fn neighbors_share_a_side(ground: Grid<Level>, wall: Barrier, a: Cell, b: Cell) {
  require divides_the_map(ground, wall.route()), ground.has(a), ground.has(b), shares_side(a, b)
  require not wall.cells.has(a), not wall.cells.has(b)

  claim side_of(ground, wall.route(), a) == side_of(ground, wall.route(), b)

  // For both neighbors, count the turns of the levee's cells in place of those of its legs.
  (cells, route) = (wall.cells.value, wall.route())
  cells_turn_as_legs_do(cells, route, route.size - 1, a)
  cells_turn_as_legs_do(cells, route, route.size - 1, b)
  if a.row < b.row { same_in_a_column(cells, a, b) }
  if a.row > b.row { same_in_a_column(cells, b, a) }
  if a.row == b.row { same_in_a_row(cells, a, b) }
}

proof fn same_in_a_row(wall: [Cell], a: Cell, b: Cell) {
  require not wall.has(a), not wall.has(b), shares_side(a, b), a.row == b.row

  claim turns_around(wall, a) == turns_around(wall, b)

  if wall.size > 1 { same_in_a_row(wall[..wall.size - 1], a, b) }
}

// The line goes around the cell as often as the legs do, as far as the waypoint at `last`.
proof fn cells_turn_as_legs_do(cells: [Cell], route: [Cell], last: Int, cell: Cell) {
  require line.joins(cells, route), line.is_straight(cells, route)
  require 0 <= last < route.size, not cells.has(cell)

  claim turns_around(cells[..line.steps_to(route, last) + 1], cell)
    == legs_around(route, last, cell)

  if last == 0 { return }
  cells_turn_as_legs_do(cells, route, last - 1, cell)
  (first, end) = (line.steps_to(route, last - 1), line.steps_to(route, last))
  turns_along_a_leg(cells, first, end, route[last - 1], route[last], cell)
}

proof fn turns_along_a_leg(cells: [Cell], first: Int, last: Int, a: Cell, b: Cell, cell: Cell) {
  require line.is_unbroken(cells), line.follows(cells, first, last, a, b)
  require not cells.has(cell), not line.cuts(a, b, cell)

  claim turns_around(cells[..last + 1], cell)
    == turns_around(cells[..first + 1], cell) + leg_crossing(a, b, cells[last].row, cell)

  if last == first { return }
  turns_along_a_leg(cells, first, last - 1, a, b, cell)
  a_step_crosses_as_its_leg_does(a, b, cells[last - 1], cells[last], cell)
}

proof fn a_step_crosses_as_its_leg_does(a: Cell, b: Cell, from: Cell, to: Cell, cell: Cell) {
  require line.meets(a, b, from), line.meets(a, b, to), shares_side(from, to)
  require not line.cuts(a, b, cell), cell != from, cell != to

  claim crossing(from, to, cell)
    == leg_crossing(a, b, to.row, cell) - leg_crossing(a, b, from.row, cell)

  if from.row == cell.row and to.row > cell.row { east_of_a_leg(a, b, from, cell) }

  // Going north, it's the step's second cell that's in the cell's row.
  if to.row == cell.row and from.row > cell.row { east_of_a_leg(a, b, to, cell) }
}

// In a row, a cell that a leg doesn't cut is on the same side of the leg as of any cell that it
// meets.
proof fn east_of_a_leg(a: Cell, b: Cell, met: Cell, cell: Cell) {
  require line.meets(a, b, met), not line.cuts(a, b, cell)
  require cell.row == met.row, cell != met, a.row != b.row

  claim (met.column < cell.column)
    == if a.row < b.row { line.offset(a, b, cell) > 0 } else { line.offset(a, b, cell) < 0 }

  prove line.offset(a, b, cell) - line.offset(a, b, met)
    == (Int(cell.column) - met.column) * (Int(b.row) - a.row)
}

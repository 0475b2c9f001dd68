// Levees and road embankments. Water treats the two alike.
part proofs/barrier

import ./grid { Cell, Grid, Outline }
import ./heights { Height, Level, Meters }
import ./line

pub type Kind = levee | road

// A place on a barrier that has a crest height. It's a cell of the route that was drawn, unless it
// was added afterward.
pub data Point { position: Size, crest: Height, is_added: Bool = false }

// The crest slopes evenly from each point to the next. A position is an index in `cells`.
pub type Barrier {
  pub readonly kind: Kind,
  // The map that it's on, since a crest is held down along that map's edge.
  pub readonly outline: Outline,
  // Every version that undo keeps shares these, or each edit would copy every cell of every
  // barrier.
  pub readonly cells: Frozen<List<Cell>>,
  pub readonly points: List<Point>,
}
  claim @points.size > 0
    and @points[0].position == 0
    and @points[@points.size - 1].position == @cells.size - 1
  claim every j in 0..@points.size, i in 0..j { @points[i].position <= @points[j].position }
  claim line.joins(@cells, @route()) and line.is_straight(@cells, @route())

// The cells of the points that were drawn. They alone decide which cells the barrier has.
pub spec fn Barrier.route(self) -> [Cell] { route_of(@points, @cells) }

spec fn route_of(points: [Point], cells: [Cell]) -> [Cell] {
  last = points.last() else return []
  earlier = route_of(points[..points.size - 1], cells)
  if not last.is_added and cells.get(last.position) is some(cell) {
    earlier + [cell]
  } else {
    earlier
  }
}

pub fn Barrier.new(kind: Kind, route: [Cell], crests: [Height], outline: Outline) -> Barrier {
  require route.size > 0, crests.size == route.size

  claim result.kind == kind and result.outline == outline and result.crests() == crests
  claim result.route() == route and result.point_cells() == route
  claim every i, point in result.points { point.position == line.steps_to(route, i) }

  positions = line.positions_of(route)
  points = List.filled_by(route.size, i => Point { position: positions[i], crest: crests[i] })
  cells = line.through(route)
  proof drawn_points_are_the_route(points, cells, route)
  Barrier { kind, outline, cells: Frozen.of(cells), points }
}

pub fn Barrier.point_cells(self) -> List<Cell> { @points.map(point => @cells[point.position]) }

pub fn Barrier.crests(self) -> List<Height> { @points.map(point => point.crest) }

pub fn Barrier.with_crests(self, crests: [Height]) -> Barrier {
  require crests.size == @points.size

  claim result.has_same_line(self) and result.has_same_positions(self) and result.crests() == crests

  points = List.filled_by(crests.size, i => Point { ..@points[i], crest: crests[i] })
  Barrier { ..self, points }
}

pub spec fn Barrier.has_same_line(self, other: Barrier) -> Bool {
  @kind == other.kind
    and @outline == other.outline
    and @route() == other.route()
    and @cells == other.cells
}

pub spec fn Barrier.has_same_positions(self, other: Barrier) -> Bool {
  @points.size == other.points.size
    and every i, point in @points { point.position == other.points[i].position }
}

pub spec fn Barrier.has_point_at(self, position: Int) -> Bool {
  any point in @points { point.position == position }
}

// Whether `position` is at or beyond one of the points on either side of `changed`.
pub spec fn Barrier.is_beyond(self, position: Int, changed: Int) -> Bool {
  any point in @points {
    position <= point.position < changed or changed < point.position <= position
  }
}

// Gives the crest this height at a position, and adds a point if there's none there.
pub fn Barrier.set_point(edit self, position: Size, crest: Height) {
  require position < @cells.size

  claim @has_same_line(old self)
  claim @crest_at(position) == crest
  claim every other: Size {
    @has_point_at(other) == (other == position or (old self).has_point_at(other))
  }

  claim every other in 0..@cells.size {
    if (old self).is_beyond(other, position) { @crest_at(other) == (old self).crest_at(other) }
  }

  at = @next_point(position)
  if @points[at].position == position {
    // A route may repeat a cell, so several points can be there.
    @points = @points.map(point => if point.position == position {
      Point { ..point, crest }
    } else {
      point
    })

    proof crests_leave_the_route(old @points, @points, @cells)
  } else {
    @points.insert(at, Point { position, crest, is_added: true })
    proof an_added_point_leaves_the_route(old @points, @points, at, @cells)
  }

  prove every other in 0..@cells.size {
    if (old self).is_beyond(other, position) { @crest_at(other) == (old self).crest_at(other) }
  }
}

// Whether the barrier has a point of this height at each pass over the cell in its first `count`
// positions, and is otherwise as it was, from the points on either side of those onward.
pub spec fn Barrier.is_set_in(
  self,
  before: Barrier,
  cell: Cell,
  crest: Height,
  count: Int,
) -> Bool {
  @has_same_line(before)
    and (every i, passed in @cells {
      is_pass = i < count and passed == cell
      @has_point_at(i) == (is_pass or before.has_point_at(i))
        and if is_pass { @crest_at(i) == crest }
    })
    and every i in 0..@cells.size {
      @crest_at(i) == before.crest_at(i)
        or any pass, passed in @cells { passed == cell and not before.is_beyond(i, pass) }
    }
}

// Gives the crest this height wherever it passes the cell.
pub fn Barrier.set_crest_in(edit self, cell: Cell, crest: Height) {
  claim @is_set_in(old self, cell, crest, @cells.size)

  for position in 0..@cells.size {
    if @cells[position] != cell { continue }

    spec before = self
    prove every point in old @points { before.has_point_at(point.position) }

    @set_point(position, crest)
    prove every i in 0..@cells.size {
      if (old self).is_beyond(i, position) { before.is_beyond(i, position) }
    }
  }
}

// Finds the first point that's at or after a position.
fn Barrier.next_point(self, position: Size) -> Size {
  require position < @cells.size

  claim result < @points.size
  claim every i, point in @points { (i < result) == (point.position < position) }

  @points.partition_point(point => point.position < position)
}

pub fn Barrier.crest_at(self, position: Size) -> Height {
  require position < @cells.size

  spec next = @points[@next_point(position)]
  spec previous = @points[max(@next_point(position) - 1, 0)]

  // The crest doesn't sag or bulge between two points.
  claim min(previous.crest, next.crest) <= result <= max(previous.crest, next.crest)

  // It's the even slope between them, rounded down to the millimeter. But a cell that's next to a
  // corner or an end, and isn't itself a point, is no higher than that corner or end. Nor is a cell
  // higher than a point that it runs from along the map's edge, if the other point is off that
  // edge.
  spec first = previous.crest.units
  spec last = next.crest.units
  spec steps_done = position - previous.position
  spec steps_left = next.position - position
  spec here = @cells[position]
  spec behind = @cells[previous.position]
  spec ahead = @cells[next.position]
  spec is_held_by_first = (steps_done == 1 and line.turns_or_ends(@cells, position - 1))
    or @outline.is_on_way_off_edge(here, behind, ahead)
  spec is_held_by_last = (steps_left == 1 and line.turns_or_ends(@cells, position + 1))
    or @outline.is_on_way_off_edge(here, ahead, behind)
  claim result.units
    == if steps_left == 0 {
      last
    } else if is_held_by_first and first < last {
      first
    } else if is_held_by_last and last < first {
      last
    } else {
      first + ((last - first) * steps_done).floor_div(steps_done + steps_left)
    }

  at = @next_point(position)
  if @points[at].position == position { return @points[at].crest }

  (start, end) = (@points[at - 1], @points[at])
  (low, high) = if start.crest <= end.crest { (start, end) } else { (end, start) }
  if @is_held_down(position, low.position, high.position) { return low.crest }

  between(start.crest, end.crest, position - start.position, end.position - position)
}

// Whether water that gets over the low end of a slope may need this cell of it to cross the line.
// Sloping such a cell would hide the low point. All three arguments are positions.
fn Barrier.is_held_down(self, position: Size, low: Size, high: Size) -> Bool {
  // A corner's two free sides face the same way, so water crosses by the cell next to it. An end
  // counts too, since it may make a corner with another barrier or the map's edge.
  is_next_to_corner = (position - low).abs() == 1 and not line.runs_straight(@cells, low)

  // Cells on the map's edge have only one free side, so water follows them all to where the line
  // leaves the edge.
  is_next_to_corner or @outline.is_on_way_off_edge(@cells[position], @cells[low], @cells[high])
}

// Returns the crest of the highest pass over the cell, or `bottomless` if there's none.
pub fn Barrier.crest_in(self, cell: Cell) -> Level {
  claim every i, passed in @cells { passed != cell or @crest_at(i) <= result }
  claim result == heights.bottomless
    or any i, passed in @cells { passed == cell and @crest_at(i) == result }

  var top = heights.bottomless
  for i, passed in @cells {
    if passed == cell { top = max(top, @crest_at(i)) }
  }

  top
}

// Finds a cell where the crest is lower than it was in `before`, which has the same cells.
pub fn Barrier.first_lowered_cell(self, before: Barrier) -> Cell? {
  for i, passed in @cells {
    if @crest_at(i) < before.crest_at(i) { return passed }
  }

  none
}

// Whether any of the crest is higher than the ground under it.
pub fn Barrier.rises_above(self, ground: Grid<Level>) -> Bool {
  for i, passed in @cells {
    if @crest_at(i) > ground.at(passed) { return true }
  }

  false
}

type Steps = Size where it >= 1

// This rounds down, so that it never adds to a barrier's height.
fn between(start: Height, end: Height, done: Steps, left: Steps) -> Height {
  claim result.units == start.units + ((end.units - start.units) * done).floor_div(done + left)

  weighted = i128(start.units) * left + i128(end.units) * done
  Meters.units(Int(weighted.floor_div(done + left)))
}

// Whether `high` follows the same line as `low`, with no crest height that's lower.
pub spec fn is_raised(low: Barrier, high: Barrier) -> Bool {
  high.has_same_line(low)
    and high.has_same_positions(low)
    and every i, point in low.points { point.crest <= high.points[i].crest }
}

// Raising some of the points doesn't lower the crest anywhere between them.
pub proof fn raising_lowers_no_crest(low: Barrier, high: Barrier, position: Size) {
  require is_raised(low, high), position < low.cells.size

  claim low.crest_at(position) <= high.crest_at(position)

  at = low.next_point(position)
  if low.points[at].position == position { return }
  between_rises(
    low.points[at - 1].crest,
    low.points[at].crest,
    high.points[at - 1].crest,
    high.points[at].crest,
    position - low.points[at - 1].position,
    low.points[at].position - position,
  )
}

test "the crest slopes from each point to the next" {
  route = [Cell { column: 0, row: 0 }, Cell { column: 3, row: 0 }, Cell { column: 5, row: 0 }]
  barrier = Barrier.new(:levee, route, [0, -1, 3], Outline { columns: 9, rows: 9 })
  expect List.filled_by(6, index => barrier.crest_at(index)) == [0, -0.334, -0.667, -1, 1, 3]
}

test "the cells next to a corner or an end are no higher than it" {
  route = [Cell { column: 0, row: 0 }, Cell { column: 3, row: 0 }, Cell { column: 3, row: 2 }]
  barrier = Barrier.new(:levee, route, [-1, 0, 3], Outline { columns: 9, rows: 9 })
  expect List.filled_by(6, index => barrier.crest_at(index)) == [-1, -1, -0.334, 0, 0, 3]
}

test "a point that's added to a slant doesn't move the line, as a drawn one would" {
  (start, end) = (Cell { column: 0, row: 0 }, Cell { column: 6, row: 2 })
  drawn = Barrier.new(:levee, [start, end], [1, 1], Outline { columns: 9, rows: 9 })
  var barrier = copy drawn
  barrier.set_point(2, 3)
  expect barrier.point_cells() == [start, Cell { column: 2, row: 0 }, end]
  expect barrier.crests() == [1, 3, 1] and barrier.cells == drawn.cells
  expect line.through(barrier.point_cells()) != drawn.cells.value
}

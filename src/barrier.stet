// Levees and road embankments. Water treats the two alike.
import ./grid { Cell, Grid, Outline }
import ./heights { Height, Level, Meters }
import ./line { Station }

pub type Kind = levee | road

// Each point has a crest height, and the crest slopes evenly from one point to the next.
pub type Barrier {
  pub readonly kind: Kind,
  // The map that it's on, since a crest is held down along that map's edge.
  pub readonly outline: Outline,
  // The points that were drawn. They alone decide which cells the barrier has.
  pub readonly route: List<Cell>,
  // Every version that undo keeps shares these, or each edit would copy every cell of every
  // barrier.
  pub readonly stations: Frozen<List<Station>>,
  // The position in `stations` of each point, whether it was drawn or added later.
  pub readonly stops: List<Size>,
  pub readonly crests: List<Height>,
}
  claim @crests.size == @stops.size
  claim line.joins(@stations, @route) and line.is_straight(@stations, @route)
  claim @stops.size > 0 and @stops[0] == 0 and @stops[@stops.size - 1] == @stations.size - 1
  claim @stops.is_sorted()

pub fn Barrier.new(
  kind: Kind,
  take points: List<Cell>,
  take crests: List<Height>,
  outline: Outline,
) -> Barrier {
  require points.size > 0, crests.size == points.size

  claim result.kind == kind and result.route == points and result.crests == crests
  claim result.outline == outline
  claim result.points() == points
  claim every i, stop in result.stops { stop == line.steps_to(points, i) }

  stations = Frozen.of(line.through(points))
  Barrier { kind, outline, stations, stops: line.positions_of(points), route: points, crests }
}

pub fn Barrier.points(self) -> List<Cell> { @stops.map(stop => @stations[stop].cell) }

pub fn Barrier.with_crests(self, take crests: List<Height>) -> Barrier {
  require crests.size == @crests.size

  claim result.has_same_line(self) and result.stops == @stops and result.crests == crests

  Barrier { ..self, crests }
}

pub spec fn Barrier.has_same_line(self, other: Barrier) -> Bool {
  @kind == other.kind
    and @outline == other.outline
    and @route == other.route
    and @stations == other.stations
}

// Whether a position in `stations` is at or beyond one of the points on either side of `spot`.
pub spec fn Barrier.is_beyond(self, index: Int, spot: Int) -> Bool {
  any stop in @stops { index <= stop < spot or spot < stop <= index }
}

// Gives the crest this height at a position in `stations`, and adds a point if there's none there.
pub fn Barrier.set_point(edit self, index: Size, crest: Height) {
  require index < @stations.size

  claim @has_same_line(old self)
  claim @crest_at(index) == crest
  claim every stop: Size {
    @stops.has(stop) == (stop == index or (old @stops).has(stop))
  }

  claim every other in 0..@stations.size {
    if (old self).is_beyond(other, index) { @crest_at(other) == (old self).crest_at(other) }
  }

  at = @next_point(index)
  if @stops[at] == index {
    // A route may repeat a point.
    @crests = List.filled_by(@stops.size, i => if @stops[i] == index { crest } else { @crests[i] })
  } else {
    @stops.insert(at, index)
    @crests.insert(at, crest)
  }

  prove every other in 0..@stations.size {
    if (old self).is_beyond(other, index) { @crest_at(other) == (old self).crest_at(other) }
  } by {
    if (old self).is_beyond(other, index) { a_point_is_local(old self, self, index, other) }
  }
}

// Whether the barrier has a point of this height at each pass over the cell in its first `count`
// stations, and is otherwise as it was, from the points on either side of those onward.
pub spec fn Barrier.is_set_in(
  self,
  before: Barrier,
  cell: Cell,
  crest: Height,
  count: Int,
) -> Bool {
  @has_same_line(before)
    and (every i, station in @stations {
      is_pass = i < count and station.cell == cell
      @stops.has(i) == (is_pass or before.stops.has(i)) and if is_pass { @crest_at(i) == crest }
    })
    and every i in 0..@stations.size {
      @crest_at(i) == before.crest_at(i)
        or any spot, station in @stations { station.cell == cell and not before.is_beyond(i, spot) }
    }
}

// Gives the crest this height wherever it passes the cell.
pub fn Barrier.set_crest_in(edit self, cell: Cell, crest: Height) {
  claim @is_set_in(old self, cell, crest, @stations.size)

  for index in 0..@stations.size {
    invariant @is_set_in(old self, cell, crest, index)

    if @stations[index].cell != cell { continue }

    spec before = self
    prove every stop in old @stops { before.stops.has(stop) }

    @set_point(index, crest)
    prove every i in 0..@stations.size {
      if (old self).is_beyond(i, index) { before.is_beyond(i, index) }
    }
  }
}

// Finds the first point that's at or after a position in `stations`.
fn Barrier.next_point(self, index: Size) -> Size {
  require index < @stations.size

  claim result < @stops.size
  claim every i, stop in @stops { (i < result) == (stop < index) }

  @stops.partition_point(stop => stop < index)
}

// Returns the height of the crest at a position in `stations`.
pub fn Barrier.crest_at(self, index: Size) -> Height {
  require index < @stations.size

  spec next = @next_point(index)
  spec previous = max(next - 1, 0)

  // The crest doesn't sag or bulge between two points.
  claim min(@crests[previous], @crests[next]) <= result <= max(@crests[previous], @crests[next])

  // It's the even slope between them, rounded down to the millimeter. But a cell that's next to a
  // corner or an end, and isn't itself a point, is no higher than that corner or end. Nor is a cell
  // higher than a point that it runs from along the map's edge, if the other point is off that
  // edge.
  spec first = @crests[previous].units
  spec last = @crests[next].units
  spec steps_done = index - @stops[previous]
  spec steps_left = @stops[next] - index
  spec here = @stations[index].cell
  spec behind = @stations[@stops[previous]].cell
  spec ahead = @stations[@stops[next]].cell
  spec is_held_by_first = (steps_done == 1 and line.turns_or_ends(@stations, index - 1))
    or @outline.is_on_way_off_edge(here, behind, ahead)
  spec is_held_by_last = (steps_left == 1 and line.turns_or_ends(@stations, index + 1))
    or @outline.is_on_way_off_edge(here, ahead, behind)
  claim result.units
    == if steps_left == 0 {
      last
    } else if is_held_by_first and first < last {
      first
    } else if is_held_by_last and last < first {
      last
    } else {
      first + ((last - first) * steps_done).floor_div(steps_done + steps_left)
    }

  to = @next_point(index)
  if @stops[to] == index { return @crests[to] }

  (low, high) = if @crests[to - 1] <= @crests[to] { (to - 1, to) } else { (to, to - 1) }
  if @is_held_down(index, @stops[low], @stops[high]) { return @crests[low] }
  between(@crests[to - 1], @crests[to], index - @stops[to - 1], @stops[to] - index)
}

// Whether water that gets over the low end of a slope may need this cell of it to cross the line.
// Sloping such a cell would hide the low point. All three are positions in `stations`.
fn Barrier.is_held_down(self, index: Size, low: Size, high: Size) -> Bool {
  // A corner's two free sides face the same way, so water crosses by the cell next to it. An end
  // counts too, since it may make a corner with another barrier or the map's edge.
  is_next_to_corner = (index - low).abs() == 1 and not line.runs_straight(@stations, low)

  // Cells on the map's edge have only one free side, so water follows them all to where the line
  // leaves the edge.
  is_next_to_corner
    or @outline.is_on_way_off_edge(@stations[index].cell, @stations[low].cell, @stations[high].cell)
}

// Returns the crest of the highest pass over the cell, or `bottomless` if there's none.
pub fn Barrier.crest_in(self, cell: Cell) -> Level {
  claim every i, station in @stations { station.cell != cell or @crest_at(i) <= result }
  claim result == heights.bottomless
    or any i, station in @stations { station.cell == cell and @crest_at(i) == result }

  var top = heights.bottomless
  for i, station in @stations {
    if station.cell == cell { top = max(top, @crest_at(i)) }
  }

  top
}

// Finds a cell where the crest is lower than it was in `before`, which has the same cells.
pub fn Barrier.first_lowered_cell(self, before: Barrier) -> Cell? {
  for i, station in @stations {
    if @crest_at(i) < before.crest_at(i) { return station.cell }
  }

  none
}

// Whether any of the crest is higher than the ground under it.
pub fn Barrier.rises_above(self, ground: Grid<Level>) -> Bool {
  for i, station in @stations {
    if @crest_at(i) > ground.at(station.cell) { return true }
  }

  false
}

type Steps = Size where it >= 1

// This rounds down, so that it never adds to a barrier's height.
fn between(start: Height, end: Height, done: Steps, left: Steps) -> Height {
  weighted = i128(start.units) * left + i128(end.units) * done
  Meters.units(Int(weighted.floor_div(done + left)))
}

// Adding or changing the point at `index` does nothing beyond the points on either side.
proof fn a_point_is_local(before: Barrier, after: Barrier, index: Size, other: Size) {
  require after.has_same_line(before), max(index, other) < before.stations.size
  require before.is_beyond(other, index)

  spec at = before.next_point(index)
  spec added = if before.stops[at] == index { 0 } else { 1 }

  require after.stops.size == before.stops.size + added, after.stops[at] == index
  require every i, stop in before.stops {
    now = if i < at { i } else { i + added }
    after.stops[now] == stop and (stop == index or after.crests[now] == before.crests[i])
  }

  claim after.crest_at(other) == before.crest_at(other)

  next = before.next_point(other)
  prove every i, stop in before.stops {
    (i < next) == (stop < other)
      and (i < at) == (stop < index)
      and (i < at or before.stops[at] <= stop)
  }

  if other > index {
    prove before.stops[next] == other or (next > at and before.stops[next - 1] > index)
  }
}

// Whether `high` follows the same line as `low`, with no crest height that's lower.
pub spec fn is_raised(low: Barrier, high: Barrier) -> Bool {
  high.has_same_line(low)
    and high.stops == low.stops
    and every i in 0..low.crests.size { low.crests[i] <= high.crests[i] }
}

// Raising some of the points doesn't lower the crest anywhere between them.
pub proof fn raising_lowers_no_crest(low: Barrier, high: Barrier, index: Size) {
  require is_raised(low, high), index < low.stations.size

  claim low.crest_at(index) <= high.crest_at(index)

  to = low.next_point(index)
  if low.stops[to] == index { return }
  between_rises(
    low.crests[to - 1],
    low.crests[to],
    high.crests[to - 1],
    high.crests[to],
    index - low.stops[to - 1],
    low.stops[to] - index,
  )
}

proof fn between_rises(
  start: Height,
  end: Height,
  new_start: Height,
  new_end: Height,
  done: Steps,
  left: Steps,
) {
  require start <= new_start, end <= new_end

  claim between(start, end, done, left) <= between(new_start, new_end, done, left)

  // It's a weighted average, and neither of its terms falls.
  prove start.units * left <= new_start.units * left
  prove end.units * done <= new_end.units * done
}

test "the crest slopes from each point to the next" {
  points = [Cell { column: 0, row: 0 }, Cell { column: 3, row: 0 }, Cell { column: 5, row: 0 }]
  barrier = Barrier.new(:levee, points, [0, -1, 3], Outline { columns: 9, rows: 9 })
  expect List.filled_by(6, index => barrier.crest_at(index)) == [0, -0.334, -0.667, -1, 1, 3]
}

test "the cells next to a corner or an end are no higher than it" {
  points = [Cell { column: 0, row: 0 }, Cell { column: 3, row: 0 }, Cell { column: 3, row: 2 }]
  barrier = Barrier.new(:levee, points, [-1, 0, 3], Outline { columns: 9, rows: 9 })
  expect List.filled_by(6, index => barrier.crest_at(index)) == [-1, -1, -0.334, 0, 0, 3]
}

test "a point that's added to a slant doesn't move the line, as a drawn one would" {
  (start, end) = (Cell { column: 0, row: 0 }, Cell { column: 6, row: 2 })
  drawn = Barrier.new(:levee, [start, end], [1, 1], Outline { columns: 9, rows: 9 })
  var barrier = copy drawn
  barrier.set_point(2, 3)
  expect barrier.points() == [start, Cell { column: 2, row: 0 }, end]
  expect barrier.crests == [1, 3, 1] and barrier.stations == drawn.stations
  expect line.through(barrier.points()).map(station => station.cell)
    != drawn.stations.map(station => station.cell)
}

// Levees and road embankments. Water treats the two alike.
import ./grid { Cell, Grid }
import ./heights { Height, Level, Meters }
import ./line { Station }

pub type Kind = levee | road

// Each point has a crest height, and the crest slopes evenly from one point to the next.
pub type Barrier {
  pub readonly kind: Kind,
  // The points that were drawn. They alone decide which cells the barrier has.
  pub readonly route: List<Cell>,
  // Every version that undo keeps shares these, or each edit would copy every cell of every
  // barrier.
  pub readonly stations: Frozen<List<Station>>,
  // The position in `stations` of each point, whether it was drawn or added later.
  pub readonly stops: List<Size>,
  pub readonly crests: List<Height>,
}
  claim @crests.size == @stops.size
  claim line.joins(@stations, @route) and line.is_straight(@stations, @route)
  claim @stops.size > 0 and @stops[0] == 0 and @stops[@stops.size - 1] == @stations.size - 1
  claim @stops.is_sorted()

pub fn Barrier.new(kind: Kind, take points: List<Cell>, take crests: List<Height>) -> Barrier {
  require points.size > 0, crests.size == points.size

  claim result.kind == kind and result.route == points and result.crests == crests
  claim result.points() == points
  claim every i, stop in result.stops { stop == line.steps_to(points, i) }

  stations = Frozen.of(line.through(points))
  Barrier { kind, stations, stops: line.positions_of(points), route: points, crests }
}

pub fn Barrier.points(self) -> List<Cell> { @stops.map(stop => @stations[stop].cell) }

pub fn Barrier.with_crests(self, take crests: List<Height>) -> Barrier {
  require crests.size == @crests.size

  claim result.kind == @kind and result.route == @route and result.stations == @stations
  claim result.stops == @stops and result.crests == crests

  Barrier { ..self, crests }
}

// Gives the crest this height at a position in `stations`, and adds a point if there's none there.
pub fn Barrier.set_point(edit self, index: Size, crest: Height) {
  require index < @stations.size

  at = @next_point(index)
  if @stops[at] != index {
    @stops.insert(at, index)
    @crests.insert(at, crest)
    return
  }

  // A route may repeat a point.
  @crests = List.filled_by(@stops.size, i => if @stops[i] == index { crest } else { @crests[i] })
}

// Gives the crest this height wherever it passes the cell.
pub fn Barrier.set_crest_in(edit self, cell: Cell, crest: Height) {
  for index in 0..@stations.size {
    if @stations[index].cell == cell { @set_point(index, crest) }
  }
}

// Finds the first point that's at or after a position in `stations`.
fn Barrier.next_point(self, index: Size) -> Size {
  require index < @stations.size

  claim result < @stops.size and index <= @stops[result]
  claim result == 0 or @stops[result - 1] < index

  @stops.partition_point(stop => stop < index)
}

// Returns the height of the crest at a position in `stations`.
pub fn Barrier.crest_at(self, index: Size) -> Height {
  require index < @stations.size

  spec next = @next_point(index)
  spec previous = max(next - 1, 0)

  // The crest doesn't sag or bulge between two points.
  claim min(@crests[previous], @crests[next]) <= result <= max(@crests[previous], @crests[next])

  // It's the even slope between them, rounded down to the millimeter. But a cell that's next to a
  // corner or an end, and isn't itself a point, is no higher than that corner or end.
  spec first = @crests[previous].units
  spec last = @crests[next].units
  spec steps_done = index - @stops[previous]
  spec steps_left = @stops[next] - index
  claim result.units
    == if steps_left == 0 {
      last
    } else if steps_done == 1 and line.turns_or_ends(@stations, index - 1) and first < last {
      first
    } else if steps_left == 1 and line.turns_or_ends(@stations, index + 1) and last < first {
      last
    } else {
      first + ((last - first) * steps_done).floor_div(steps_done + steps_left)
    }

  to = @next_point(index)
  if @stops[to] == index { return @crests[to] }

  (start, end) = (@crests[to - 1], @crests[to])
  (done, left) = (index - @stops[to - 1], @stops[to] - index)

  // Water can't cross the line by a corner's cell alone, since both its free sides face the same
  // way. So the cells next to a corner are no higher than it is, or they'd hide a low point there.
  // An end counts too, since it may make a corner with another barrier or the map's edge.
  var crest = between(start, end, done, left)
  prove crest.units == first + ((last - first) * done).floor_div(done + left)
  if done == 1 and not line.runs_straight(@stations, index - 1) { crest = min(crest, start) }
  if left == 1 and not line.runs_straight(@stations, index + 1) { crest = min(crest, end) }

  crest
}

// Returns the crest of the highest pass over the cell, or `bottomless` if there's none.
pub fn Barrier.crest_in(self, cell: Cell) -> Level {
  var top = heights.bottomless
  for i, station in @stations {
    if station.cell == cell { top = max(top, @crest_at(i)) }
  }

  top
}

// Finds a cell where the crest is lower than it was in `before`, which has the same cells.
pub fn Barrier.first_lowered_cell(self, before: Barrier) -> Cell? {
  for i, station in @stations {
    if @crest_at(i) < before.crest_at(i) { return station.cell }
  }

  none
}

// Whether any of the crest is higher than the ground under it.
pub fn Barrier.rises_above(self, ground: Grid<Level>) -> Bool {
  for i, station in @stations {
    if @crest_at(i) > ground.at(station.cell) { return true }
  }

  false
}

type Steps = Size where it >= 1

// This rounds down, so that it never adds to a barrier's height.
fn between(start: Height, end: Height, done: Steps, left: Steps) -> Height {
  weighted = i128(start.units) * left + i128(end.units) * done
  Meters.units(Int(weighted.floor_div(done + left)))
}

// Whether `high` follows the same line as `low`, with no crest height that's lower.
pub spec fn is_raised(low: Barrier, high: Barrier) -> Bool {
  high.stations == low.stations
    and high.stops == low.stops
    and every i in 0..low.crests.size { low.crests[i] <= high.crests[i] }
}

// Raising some of the points doesn't lower the crest anywhere between them.
pub proof fn raising_lowers_no_crest(low: Barrier, high: Barrier, index: Size) {
  require is_raised(low, high), index < low.stations.size

  claim low.crest_at(index) <= high.crest_at(index)

  to = low.next_point(index)
  if low.stops[to] == index { return }
  between_rises(
    low.crests[to - 1],
    low.crests[to],
    high.crests[to - 1],
    high.crests[to],
    index - low.stops[to - 1],
    low.stops[to] - index,
  )
}

proof fn between_rises(
  start: Height,
  end: Height,
  new_start: Height,
  new_end: Height,
  done: Steps,
  left: Steps,
) {
  require start <= new_start, end <= new_end

  claim between(start, end, done, left) <= between(new_start, new_end, done, left)

  prove start.units * left <= new_start.units * left
  prove end.units * done <= new_end.units * done
}

test "the crest slopes from each point to the next" {
  points = [Cell { column: 0, row: 0 }, Cell { column: 3, row: 0 }, Cell { column: 5, row: 0 }]
  barrier = Barrier.new(:levee, points, [0, -1, 3])
  expect List.filled_by(6, index => barrier.crest_at(index)) == [0, -0.334, -0.667, -1, 1, 3]
}

test "the cells next to a corner or an end are no higher than it" {
  points = [Cell { column: 0, row: 0 }, Cell { column: 3, row: 0 }, Cell { column: 3, row: 2 }]
  barrier = Barrier.new(:levee, points, [-1, 0, 3])
  expect List.filled_by(6, index => barrier.crest_at(index)) == [-1, -1, -0.334, 0, 0, 3]
}

test "a point that's added to a slant doesn't move the line, as a drawn one would" {
  (start, end) = (Cell { column: 0, row: 0 }, Cell { column: 6, row: 2 })
  drawn = Barrier.new(:levee, [start, end], [1, 1])
  var barrier = copy drawn
  barrier.set_point(2, 3)
  expect barrier.points() == [start, Cell { column: 2, row: 0 }, end]
  expect barrier.crests == [1, 3, 1] and barrier.stations == drawn.stations
  expect line.through(barrier.points()).map(station => station.cell)
    != drawn.stations.map(station => station.cell)
}

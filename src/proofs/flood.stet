// What the search keeps true. The proof doesn't depend on the order of the queue.
part of flood

spec fn found(arrivals: Grid<Arrival?>, cell: Cell) -> Arrival? {
  if arrivals.has(cell) { arrivals.at(cell) } else { none }
}

spec fn reaches(arrivals: Grid<Arrival?>, cell: Cell, level: Level) -> Bool {
  found(arrivals, cell) is some(arrival) and arrival.level <= level
}

// Whether a step has nothing in it that's as high as `level`.
spec fn is_step_below(terrain: Terrain, a: Cell, b: Cell, level: Level) -> Bool {
  terrain.surface.has(b)
    and terrain.surface.at(b) < level
    and (shares_side(a, b)
      or any pipe in terrain.culverts { pipe.joins(a, b) and pipe.invert < level })
}

// The water at this cell comes from the sea, or from a cell that it reached earlier. It's earlier
// by its level and then by its steps, so following `from` can't go in a circle.
spec fn is_fed(terrain: Terrain, arrivals: Grid<Arrival?>, cell: Cell, arrival: Arrival) -> Bool {
  if not terrain.is_under(cell, arrival.level) { return false }
  if not terrain.stands_at(arrival.low_spot, arrival.level) { return false }
  if arrival.from == cell { return terrain.sea.has(cell) and arrival.low_spot == cell }

  source = found(arrivals, arrival.from) else return false
  is_earlier =
    source.level < arrival.level or (source.level == arrival.level and source.steps < arrival.steps)
  is_low_spot = arrival.low_spot == cell and terrain.is_step_at(arrival.from, cell, arrival.level)
  shares_low_spot = is_step_below(terrain, arrival.from, cell, arrival.level)
    and (source.level < arrival.level or source.low_spot == arrival.low_spot)
  terrain.passes(arrival.from, cell, arrival.level)
    and is_earlier
    and (is_low_spot or shares_low_spot)
}

// A number that falls with each step back toward the sea.
pub spec fn Flood.order_of(self, cell: Cell) -> Int {
  arrival = found(@arrivals, cell) else return 0
  (arrival.level.units - bottomless.units) * (1 << 32) + arrival.steps
}

spec fn is_sound(terrain: Terrain, arrivals: Grid<Arrival?>) -> Bool {
  arrivals.columns == terrain.surface.columns
    and arrivals.rows == terrain.surface.rows
    and every cell: Cell {
      if found(arrivals, cell) is some(arrival) { is_fed(terrain, arrivals, cell, arrival) }
    }
}

// Whether the cell floods no later than it would if water stood beside it at `level`.
spec fn is_offered(terrain: Terrain, arrivals: Grid<Arrival?>, cell: Cell, level: Level) -> Bool {
  not terrain.surface.has(cell)
    or (found(arrivals, cell) is some(arrival)
      and (arrival.level <= level or arrival.level <= terrain.surface.at(cell)))
}

spec fn has_started(terrain: Terrain, arrivals: Grid<Arrival?>) -> Bool {
  every cell in terrain.sea { is_offered(terrain, arrivals, cell, bottomless) }
}

spec fn has_spread_over_land(
  terrain: Terrain,
  arrivals: Grid<Arrival?>,
  cell: Cell,
  level: Level,
) -> Bool {
  every to: Cell {
    if shares_side(cell, to) { is_offered(terrain, arrivals, to, level) }
  }
}

spec fn has_spread_through(
  terrain: Terrain,
  arrivals: Grid<Arrival?>,
  pipe: Culvert,
  cell: Cell,
  level: Level,
) -> Bool {
  (pipe.from != cell or is_offered(terrain, arrivals, pipe.to, max(level, pipe.invert)))
    and (pipe.to != cell or is_offered(terrain, arrivals, pipe.from, max(level, pipe.invert)))
}

spec fn has_spread(terrain: Terrain, arrivals: Grid<Arrival?>, cell: Cell) -> Bool {
  arrival = found(arrivals, cell) else return true
  has_spread_over_land(terrain, arrivals, cell, arrival.level) and every pipe in terrain.culverts {
    has_spread_through(terrain, arrivals, pipe, cell, arrival.level)
  }
}

spec fn Search.is_waiting(self, cell: Cell) -> Bool {
  any waiting in @queue.items() { waiting.cell == cell }
}

// How many millimeters the cell's level could still fall. One with no level yet counts as 20 km
// high.
spec fn room_at(arrivals: Grid<Arrival?>, column: Int, row: Int) -> Int {
  claim result >= 0

  (some(x), some(y)) = (i32.of(column), i32.of(row)) else return 0
  arrival = found(arrivals, Cell { column: x, row: y }) else return 40_000_000
  arrival.level.units - bottomless.units
}

spec fn room_in_row(arrivals: Grid<Arrival?>, row: Int) -> Int {
  claim result >= 0

  range_list(0, arrivals.columns).sum(column => room_at(arrivals, column, row))
}

spec fn room(arrivals: Grid<Arrival?>) -> Int {
  claim result >= 0

  range_list(0, arrivals.rows).sum(row => room_in_row(arrivals, row))
}

// A cell joins the queue only when its level falls, so this never grows, and the search ends.
spec fn Search.work_left(self) -> Int { room(@arrivals) + @queue.size }

proof fn a_lower_level_leaves_less_room(before: Grid<Arrival?>, after: Grid<Arrival?>, cell: Cell) {
  require after.columns == before.columns, after.rows == before.rows, before.has(cell)
  require every other: Cell { other == cell or found(after, other) == found(before, other) }
  require room_at(after, cell.column, cell.row) < room_at(before, cell.column, cell.row)

  claim room(after) < room(before)

  prove every row in 0..before.rows {
    if row != cell.row { room_in_row(after, row) == room_in_row(before, row) }
  } by {
    sum_same(
      range_list(0, before.columns),
      column => room_at(after, column, row),
      column => room_at(before, column, row),
    )
  }

  sum_differs_at(
    range_list(0, before.columns),
    cell.column,
    column => room_at(after, column, cell.row),
    column => room_at(before, column, cell.row),
  )
  sum_differs_at(
    range_list(0, before.rows),
    cell.row,
    row => room_in_row(after, row),
    row => room_in_row(before, row),
  )
}

// Levels only fall, a cell whose level has fallen is in the queue, and none leaves the queue.
spec fn is_progress(before: Search, after: Search) -> Bool {
  after.work_left() <= before.work_left()
    and (every cell: Cell {
      if before.is_waiting(cell) { after.is_waiting(cell) }
    })
    and (every cell: Cell {
      found(after.arrivals, cell) == found(before.arrivals, cell) or after.is_waiting(cell)
    })
    and every cell: Cell {
      if found(before.arrivals, cell) is some(arrival) {
        reaches(after.arrivals, cell, arrival.level)
      }
    }
}

// What the search keeps true. The proof doesn't depend on the order of the queue.
part of flood

spec fn found(arrivals: Grid<Arrival?>, cell: Cell) -> Arrival? {
  if arrivals.has(cell) { arrivals.at(cell) } else { none }
}

spec fn reaches(arrivals: Grid<Arrival?>, cell: Cell, level: Level) -> Bool {
  found(arrivals, cell) is some(arrival) and arrival.level <= level
}

// Whether a step has nothing in it that's as high as `level`.
spec fn is_step_below(terrain: Terrain, a: Cell, b: Cell, level: Level) -> Bool {
  terrain.surface.has(b)
    and terrain.surface.at(b) < level
    and (shares_side(a, b)
      or any pipe in terrain.culverts { pipe.joins(a, b) and pipe.invert < level })
}

// The water at this cell comes from the sea, or from a cell that it reached earlier. It's earlier
// by its level and then by its steps, so following `from` can't go in a circle.
spec fn is_fed(terrain: Terrain, arrivals: Grid<Arrival?>, cell: Cell, arrival: Arrival) -> Bool {
  if not terrain.is_under(cell, arrival.level) { return false }
  if not terrain.stands_at(arrival.low_spot, arrival.level) { return false }
  if arrival.from == cell { return terrain.sea.has(cell) and arrival.low_spot == cell }

  source = found(arrivals, arrival.from) else return false
  is_earlier =
    source.level < arrival.level or (source.level == arrival.level and source.steps < arrival.steps)
  shares_low_spot = is_step_below(terrain, arrival.from, cell, arrival.level)
    and (source.level < arrival.level or source.low_spot == arrival.low_spot)
  terrain.passes(arrival.from, cell, arrival.level)
    and is_earlier
    and (arrival.low_spot == cell or shares_low_spot)
}

// A number that falls with each step back toward the sea.
spec fn Flood.order_of(self, cell: Cell) -> Int {
  arrival = found(@arrivals, cell) else return 0
  (arrival.level.units - bottomless.units) * (1 << 32) + arrival.steps
}

spec fn is_sound(terrain: Terrain, arrivals: Grid<Arrival?>) -> Bool {
  arrivals.columns == terrain.surface.columns
    and arrivals.rows == terrain.surface.rows
    and every cell: Cell {
      if found(arrivals, cell) is some(arrival) { is_fed(terrain, arrivals, cell, arrival) }
    }
}

// Whether the cell floods no later than it would if water stood beside it at `level`.
spec fn is_offered(terrain: Terrain, arrivals: Grid<Arrival?>, cell: Cell, level: Level) -> Bool {
  not terrain.surface.has(cell)
    or (found(arrivals, cell) is some(arrival)
      and (arrival.level <= level or arrival.level <= terrain.surface.at(cell)))
}

spec fn has_started(terrain: Terrain, arrivals: Grid<Arrival?>) -> Bool {
  every cell in terrain.sea { is_offered(terrain, arrivals, cell, bottomless) }
}

spec fn has_spread_over_land(
  terrain: Terrain,
  arrivals: Grid<Arrival?>,
  cell: Cell,
  level: Level,
) -> Bool {
  every to: Cell {
    if shares_side(cell, to) { is_offered(terrain, arrivals, to, level) }
  }
}

spec fn has_spread_through(
  terrain: Terrain,
  arrivals: Grid<Arrival?>,
  pipe: Culvert,
  cell: Cell,
  level: Level,
) -> Bool {
  (pipe.from != cell or is_offered(terrain, arrivals, pipe.to, max(level, pipe.invert)))
    and (pipe.to != cell or is_offered(terrain, arrivals, pipe.from, max(level, pipe.invert)))
}

spec fn has_spread(terrain: Terrain, arrivals: Grid<Arrival?>, cell: Cell) -> Bool {
  arrival = found(arrivals, cell) else return true
  has_spread_over_land(terrain, arrivals, cell, arrival.level) and every pipe in terrain.culverts {
    has_spread_through(terrain, arrivals, pipe, cell, arrival.level)
  }
}

spec fn Search.is_waiting(self, cell: Cell) -> Bool {
  any waiting in @queue.items() { waiting.cell == cell }
}

// Levels only fall, a cell whose level has fallen is in the queue, and none leaves the queue.
spec fn is_progress(before: Search, after: Search) -> Bool {
  (every cell: Cell {
    if before.is_waiting(cell) { after.is_waiting(cell) }
  })
    and (every cell: Cell {
      found(after.arrivals, cell) == found(before.arrivals, cell) or after.is_waiting(cell)
    })
    and every cell: Cell {
      if found(before.arrivals, cell) is some(arrival) {
        reaches(after.arrivals, cell, arrival.level)
      }
    }
}

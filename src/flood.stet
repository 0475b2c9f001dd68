// Finds the lowest still sea level that reaches each cell, and the water's way there.
//
// Water moves between cells that share a side, and through culverts. It never moves across a
// corner. The search is a priority flood: it spreads from the sea, lowest water first.
part proofs/flood

import ./basins
import ./grid { Cell, Grid, shares_side }
import ./heights { Height, Level, bottomless }

// A pipe between two cells, which carries water either way. `invert` is the height of its floor.
pub data Culvert { from: Cell, to: Cell, invert: Height }

// `surface` is the ground with the barriers on it. `sea` has the cells where the water starts,
// which have to be on the map.
pub data Terrain { surface: Grid<Level>, sea: List<Cell>, culverts: List<Culvert> }

pub spec fn Culvert.joins(self, a: Cell, b: Cell) -> Bool {
  (@from == a and @to == b) or (@from == b and @to == a)
}

pub spec fn Terrain.is_under(self, cell: Cell, level: Level) -> Bool {
  @surface.has(cell) and @surface.at(cell) <= level
}

// Whether water that stands at `level` in `a` runs on into `b`.
pub spec fn Terrain.passes(self, a: Cell, b: Cell, level: Level) -> Bool {
  @is_under(b, level)
    and (shares_side(a, b) or any pipe in @culverts { pipe.joins(a, b) and pipe.invert <= level })
}

// Whether a sea at `level` can run along these cells.
pub spec fn Terrain.is_open_way(self, way: [Cell], level: Level) -> Bool {
  way.size > 0
    and @sea.has(way[0])
    and @is_under(way[0], level)
    and every i in 1..way.size { @passes(way[i - 1], way[i], level) }
}

// Whether the cell's surface, or a culvert that opens there, is exactly as high as `level`.
pub spec fn Terrain.stands_at(self, cell: Cell, level: Level) -> Bool {
  @surface.has(cell)
    and (@surface.at(cell) == level or any pipe in @culverts {
      (pipe.from == cell or pipe.to == cell) and pipe.invert == level
    })
}

// Whether the surface of `b`, or a culvert to it from another cell `a`, is exactly as high as
// `level`.
pub spec fn Terrain.is_step_at(self, a: Cell, b: Cell, level: Level) -> Bool {
  @surface.has(b)
    and (@surface.at(b) == level
      or (a != b and any pipe in @culverts { pipe.joins(a, b) and pipe.invert == level }))
}

// How the water first gets to a cell.
pub data Arrival {
  level: Level,
  // The cell before this one. Where the water starts, it's the cell itself.
  from: Cell,
  // The number of steps from the sea.
  steps: u32,
  // The last cell on the way whose surface, or whose culvert, is as high as `level`.
  low_spot: Cell,
}

pub type Flood { pub readonly terrain: Terrain, arrivals: Grid<Arrival?> }
  claim is_sound(@terrain, @arrivals)
  claim has_started(@terrain, @arrivals)
  claim every cell: Cell { has_spread(@terrain, @arrivals, cell) }

// Returns none if the sea never gets to the cell.
pub fn Flood.at(self, cell: Cell) -> Arrival? {
  if @arrivals.has(cell) { @arrivals.at(cell) } else { none }
}

pub fn Flood.is_wet(self, cell: Cell, sea_level: Level) -> Bool {
  @at(cell) is some(arrival) and arrival.level <= sea_level
}

// No flooding is missed: wherever there's a way for the sea to get to, is wet.
pub proof fn every_open_way_floods(flood: Flood, way: [Cell], sea_level: Level) {
  require flood.terrain.is_open_way(way, sea_level)

  claim flood.is_wet(way[way.size - 1], sea_level)

  if way.size > 1 {
    every_open_way_floods(flood, way[..way.size - 1], sea_level)
    prove has_spread(flood.terrain, flood.arrivals, way[way.size - 2])
  }
}

// Once the sea is marked, every cell has a flooding level, which an export relies on.
pub proof fn a_high_enough_sea_reaches(flood: Flood, sea: Cell, cell: Cell) {
  require flood.terrain.sea.has(sea), flood.terrain.surface.has(sea)
  require flood.terrain.surface.has(cell)
  decreases (Int(cell.column) - sea.column).abs() + (Int(cell.row) - sea.row).abs()

  claim flood.at(cell) is not none

  if cell == sea { return }
  nearer = if cell.row == sea.row {
    Cell {
      ..cell,
      column: if cell.column < sea.column { cell.column + 1 } else { cell.column - 1 },
    }
  } else {
    Cell { ..cell, row: if cell.row < sea.row { cell.row + 1 } else { cell.row - 1 } }
  }

  a_high_enough_sea_reaches(flood, sea, nearer)
}

// A cell's low spot floods at the same level as the cell does, so no spot has two levels.
pub proof fn a_low_spot_has_its_level(flood: Flood, cell: Cell) {
  decreases flood.order_of(cell)

  claim if flood.at(cell) is some(arrival) { flood.at(arrival.low_spot)?.level == arrival.level }

  arrival = flood.at(cell) else return
  if arrival.low_spot != cell { a_low_spot_has_its_level(flood, arrival.from) }
}

// What's as high as the level at a low spot is its surface, or the culvert that brings the water.
pub proof fn a_low_spot_is_entered_at_its_level(flood: Flood, cell: Cell) {
  decreases flood.order_of(cell)

  claim if flood.at(cell) is some(arrival) {
    flood.at(arrival.low_spot) is some(spot)
      and flood.terrain.is_under(arrival.low_spot, arrival.level)
      and flood.terrain.is_step_at(spot.from, arrival.low_spot, arrival.level)
  }

  arrival = flood.at(cell) else return
  if arrival.from != cell { a_low_spot_is_entered_at_its_level(flood, arrival.from) }
}

// Whether `high` has the same culverts as `low`, with no floor that's lower.
pub spec fn has_raised_floors(low: [Culvert], high: [Culvert]) -> Bool {
  high.size == low.size and every i in 0..low.size {
    high[i].from == low[i].from and high[i].to == low[i].to and low[i].invert <= high[i].invert
  }
}

// Whether `high` is the same coast as `low`, with a surface and culverts that are nowhere lower.
pub spec fn is_raised(low: Terrain, high: Terrain) -> Bool {
  high.sea == low.sea
    and has_raised_floors(low.culverts, high.culverts)
    and high.surface.columns == low.surface.columns
    and high.surface.rows == low.surface.rows
    and every cell: Cell {
      if low.surface.has(cell) { low.surface.at(cell) <= high.surface.at(cell) }
    }
}

// Whatever floods on the higher surface also flooded on the lower one.
pub proof fn raising_floods_nothing_new(low: Flood, high: Flood, cell: Cell, sea_level: Level) {
  require is_raised(low.terrain, high.terrain), high.is_wet(cell, sea_level)
  decreases high.order_of(cell)

  claim low.is_wet(cell, sea_level)

  arrival = high.at(cell) else return
  if arrival.from != cell {
    raising_floods_nothing_new(low, high, arrival.from, sea_level)
  }
}

// Returns the cells that the water passes, from the sea to this one, or none of them if it never
// gets there.
pub fn Flood.way_in(self, cell: Cell) -> List<Cell> {
  // Ground floods only when it's connected to the sea.
  claim if @at(cell) is some(arrival) {
    @terrain.is_open_way(result, arrival.level) and result[result.size - 1] == cell
  } else {
    result.is_empty()
  }

  claim if @at(cell) is some(arrival) {
    result.has(arrival.low_spot) and @terrain.stands_at(arrival.low_spot, arrival.level)
  }

  claim every i, passed in result { @at(passed)?.from == result[max(i - 1, 0)] }
  claim terminates

  last = @at(cell) else return []
  var back: List<Cell> = [cell], here = cell, arrival = last
  while arrival.from != here {
    decreases @order_of(here)
    invariant back.size > 0 and back[0] == cell and back[back.size - 1] == here
    invariant @at(here) == arrival and arrival.level <= last.level
    invariant every i in 1..back.size { @terrain.passes(back[i], back[i - 1], last.level) }
    invariant every i in 1..back.size { @at(back[i - 1])?.from == back[i] }
    invariant back.has(last.low_spot)
      or (arrival.low_spot == last.low_spot and arrival.level == last.level)

    prove is_fed(@terrain, @arrivals, here, arrival)
    prove has_spread(@terrain, @arrivals, arrival.from)
    here = arrival.from
    arrival = @at(here) else panic("water comes from a cell that it has reached")
    back.push(here)
  }

  prove is_fed(@terrain, @arrivals, here, arrival)
  back.reversed()
}

// Returns the cells that come before and after the low spot, on the way to this cell. Where the way
// starts or ends at the spot, it's the spot itself.
pub fn Flood.beside_low_spot(self, cell: Cell) -> (Cell, Cell) {
  claim @at(cell) is some(arrival)
    and @at(arrival.low_spot)?.from == result.0
    and (result.1 == arrival.low_spot or @at(result.1)?.from == arrival.low_spot)
  claim @way_in(cell).has(result.1)

  last = @at(cell) else panic("only a cell that floods has a low spot")
  var after = cell, here = cell, arrival = last
  while here != last.low_spot {
    invariant @at(here) == arrival and (after == here or @at(after)?.from == here)

    (after, here) = (here, arrival.from)
    arrival = @at(here) else panic("water comes from a cell that it has reached")
  }

  (arrival.from, after)
}

// A cell whose water has yet to spread.
data Waiting { cell: Cell, level: Level, is_low_spot: Bool, steps: u32 }

// Any order gives the same levels. Lowest first visits each cell about once. Filling a basin before
// trying the next low spot at that level gives it one low spot, even behind a level crest. Fewest
// steps first keeps the ways short.
fn goes_before(a: Waiting, b: Waiting) -> Bool {
  if a.level != b.level { return a.level < b.level }
  if a.is_low_spot != b.is_low_spot { return b.is_low_spot }
  a.steps < b.steps
}

type Search { arrivals: Grid<Arrival?>, queue: Heap<Waiting> }

pub fn Flood.of(take terrain: Terrain) -> Flood {
  claim identical(result.terrain, terrain)
  claim terminates

  first = Flood.search(terrain)

  // A culvert across a basin lets nothing in. But if its floor is at the basin's level, its water
  // outruns the water on the ground, and it's taken for the low spot. The basins aren't known until
  // the levels are, so the ways are then found again without it.
  culverts = basins.culverts_that_matter(first)
  if culverts.size == first.terrain.culverts.size { return first }

  second = Flood.search(Terrain { ..first.terrain, culverts })
  Flood { terrain: take first.terrain, arrivals: take second.arrivals }
}

fn Flood.search(take terrain: Terrain) -> Flood {
  claim identical(result.terrain, terrain)
  claim terminates

  var search = Search.from_sea(terrain)
  mouths = mouths_of(terrain.culverts)
  loop {
    decreases search.work_left()
    invariant every cell: Cell {
      has_spread(terrain, search.arrivals, cell) or search.is_waiting(cell)
    }

    cell = search.next() else break
    search.spread(terrain, mouths, cell)
  }

  Flood { terrain, arrivals: take search.arrivals }
}

fn mouths_of(culverts: [Culvert]) -> Set<Cell> {
  claim every pipe in culverts { result.has(pipe.from) and result.has(pipe.to) }

  var mouths = Set<Cell>()
  for pipe in culverts { mouths.extend([pipe.from, pipe.to]) }
  mouths
}

fn Search.from_sea(terrain: Terrain) -> Search {
  claim is_sound(terrain, result.arrivals) and has_started(terrain, result.arrivals)
  claim every cell: Cell {
    if found(result.arrivals, cell) is not none { result.is_waiting(cell) }
  }

  surface = terrain.surface
  var search = Search {
    arrivals: Grid<Arrival?>.filled(surface.columns, surface.rows, none),
    queue: Heap(),
  }

  for cell in terrain.sea {
    search.offer(terrain, cell, Arrival {
      level: surface.at(cell),
      from: cell,
      steps: 0,
      low_spot: cell,
    })
  }

  search
}

fn Search.next(edit self) -> Cell? {
  claim identical(@arrivals, old @arrivals)
  claim every cell: Cell {
    if (old self).is_waiting(cell) { @is_waiting(cell) or result == cell }
  }

  claim if result is none { @queue.is_empty() } else { @work_left() < (old self).work_left() }

  (try @queue.pop(goes_before)).cell
}

fn Search.spread(edit self, terrain: Terrain, mouths: Set<Cell>, cell: Cell) {
  proved require is_sound(terrain, @arrivals)
  proved require every pipe in terrain.culverts { mouths.has(pipe.from) and mouths.has(pipe.to) }

  claim is_sound(terrain, @arrivals) and is_progress(old self, self)
  claim has_spread(terrain, @arrivals, cell) or @is_waiting(cell)

  spec source = found(@arrivals, cell)
  @step(terrain, cell, Cell { ..cell, column: cell.column - 1 }, none)
  @step(terrain, cell, Cell { ..cell, column: cell.column + 1 }, none)
  @step(terrain, cell, Cell { ..cell, row: cell.row - 1 }, none)
  @step(terrain, cell, Cell { ..cell, row: cell.row + 1 }, none)
  if not mouths.has(cell) { return }

  for done, pipe in terrain.culverts {
    invariant is_sound(terrain, @arrivals) and is_progress(old self, self)
    invariant source is some(first) and has_spread_over_land(terrain, @arrivals, cell, first.level)
    invariant source is some(first) and every i in 0..done {
      has_spread_through(terrain, @arrivals, terrain.culverts[i], cell, first.level)
    }

    if pipe.from == cell { @step(terrain, cell, pipe.to, pipe) }
    if pipe.to == cell { @step(terrain, cell, pipe.from, pipe) }
  }
}

// Offers `to` the water of `from`, over land or else through a culvert.
fn Search.step(edit self, terrain: Terrain, from: Cell, to: Cell, culvert: Culvert?) {
  proved require is_sound(terrain, @arrivals)
  proved require if culvert is some(pipe) {
    terrain.culverts.has(pipe) and pipe.joins(from, to)
  } else {
    shares_side(from, to)
  }

  claim is_sound(terrain, @arrivals) and is_progress(old self, self)
  claim found(old @arrivals, from) is some(source)
    and is_offered(terrain, @arrivals, to, max(source.level, culvert?.invert else bottomless))

  source = @arrivals.at(from) else panic("water only spreads from a cell that it has reached")
  if not terrain.surface.has(to) { return }
  obstacle = max(terrain.surface.at(to), culvert?.invert else bottomless)
  @offer(terrain, to, Arrival {
    level: max(source.level, obstacle),
    from,
    steps: source.steps + 1,
    low_spot: if obstacle >= source.level { to } else { source.low_spot },
  })
}

// Keeps the arrival if it's lower than any that's known for the cell.
fn Search.offer(edit self, terrain: Terrain, cell: Cell, arrival: Arrival) {
  proved require is_sound(terrain, @arrivals)
  proved require reaches(@arrivals, cell, arrival.level)
    or is_fed(terrain, @arrivals, cell, arrival)

  claim is_sound(terrain, @arrivals) and is_progress(old self, self)
  claim reaches(@arrivals, cell, arrival.level)

  if @arrivals.at(cell) is some(known) and known.level <= arrival.level { return }
  @arrivals.set(cell, arrival)
  proof a_lower_level_leaves_less_room(old @arrivals, @arrivals, cell)
  is_low_spot = arrival.low_spot == cell
  @queue.push(
    Waiting { cell, level: arrival.level, is_low_spot, steps: arrival.steps },
    goes_before,
  )
}

// Finds the lowest still sea level that reaches each cell, and the water's way there.
//
// Water moves between cells that share a side, and through culverts. It never moves across a
// corner. The search is a priority flood: it spreads from the sea, lowest water first.
import ./grid { Cell, Grid }
import ./heights { Height, Level }

// A pipe between two cells, which carries water either way. `invert` is the height of its floor.
pub data Culvert { from: Cell, to: Cell, invert: Height }

// `surface` is the ground with the barriers on it. `sea` has the cells where the water starts.
pub data Terrain { surface: Grid<Level>, sea: List<Cell>, culverts: List<Culvert> }

// How the water first gets to a cell.
pub data Arrival {
  level: Level,
  // The cell before this one. Where the water starts, it's the cell itself.
  from: Cell,
  // The number of steps from the sea.
  steps: u32,
  // The last cell on the way whose surface, or whose culvert, is as high as `level`.
  low_spot: Cell,
}

pub type Flood { arrivals: Grid<Arrival?> }

// Returns none if the sea never gets to the cell.
pub fn Flood.at(self, cell: Cell) -> Arrival? {
  if @arrivals.has(cell) { @arrivals.at(cell) } else { none }
}

// Returns the cells that the water passes, from the sea to this one, or none of them if it never
// gets there.
pub fn Flood.way_in(self, cell: Cell) -> List<Cell> {
  var way = List<Cell>(), here = cell
  while @at(here) is some(arrival) {
    way.push(here)
    if arrival.from == here { break }
    here = arrival.from
  }

  way.reversed()
}

// A cell whose water has yet to spread.
data Waiting { cell: Cell, level: Level, is_low_spot: Bool, steps: u32 }

// Any order gives the same levels. Lowest first visits each cell about once. Filling a basin before
// trying the next low spot at that level gives it one low spot, even behind a level crest. Fewest
// steps first keeps the ways short.
fn goes_before(a: Waiting, b: Waiting) -> Bool {
  if a.level != b.level { return a.level < b.level }
  if a.is_low_spot != b.is_low_spot { return b.is_low_spot }
  a.steps < b.steps
}

type Search { arrivals: Grid<Arrival?>, queue: Heap<Waiting> }

pub fn Flood.of(terrain: Terrain) -> Flood {
  surface = terrain.surface
  var search = Search {
    arrivals: Grid<Arrival?>.filled(surface.columns, surface.rows, none),
    queue: Heap(),
  }

  for cell in terrain.sea {
    if not surface.has(cell) { continue }
    search.offer(cell, Arrival { level: surface.at(cell), from: cell, steps: 0, low_spot: cell })
  }

  mouths = Set.of(terrain.culverts.flat_map(culvert => [culvert.from, culvert.to]))
  while search.queue.pop(goes_before) is some(waiting) {
    search.spread_over_land(surface, waiting.cell)
    if mouths.has(waiting.cell) { search.spread_through_culverts(terrain, waiting.cell) }
  }

  Flood { arrivals: take search.arrivals }
}

fn Search.spread_over_land(edit self, surface: Grid<Level>, cell: Cell) {
  @step(surface, cell, Cell { ..cell, column: cell.column - 1 }, heights.bottomless)
  @step(surface, cell, Cell { ..cell, column: cell.column + 1 }, heights.bottomless)
  @step(surface, cell, Cell { ..cell, row: cell.row - 1 }, heights.bottomless)
  @step(surface, cell, Cell { ..cell, row: cell.row + 1 }, heights.bottomless)
}

fn Search.spread_through_culverts(edit self, terrain: Terrain, cell: Cell) {
  for culvert in terrain.culverts {
    if culvert.from == cell { @step(terrain.surface, cell, culvert.to, culvert.invert) }
    if culvert.to == cell { @step(terrain.surface, cell, culvert.from, culvert.invert) }
  }
}

// Offers `to` the water of `from`, which has to get over `sill` on the way.
fn Search.step(edit self, surface: Grid<Level>, from: Cell, to: Cell, sill: Level) {
  if not surface.has(to) { return }
  source = @arrivals.at(from) else panic("water only spreads from a cell that it has reached")
  obstacle = max(sill, surface.at(to))
  @offer(to, Arrival {
    level: max(source.level, obstacle),
    from,
    steps: source.steps + 1,
    low_spot: if obstacle >= source.level { to } else { source.low_spot },
  })
}

// Keeps the arrival if it's lower than any that's known for the cell.
fn Search.offer(edit self, cell: Cell, arrival: Arrival) {
  if @arrivals.at(cell) is some(known) and known.level <= arrival.level { return }
  @arrivals.set(cell, arrival)
  is_low_spot = arrival.low_spot == cell
  @queue.push(
    Waiting { cell, level: arrival.level, is_low_spot, steps: arrival.steps },
    goes_before,
  )
}

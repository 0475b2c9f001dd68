// Finds where the sea gets past the divide, which is the highest line between it and a
// neighborhood.
//
// All cells start closed, and are opened from the lowest up. One that would join the sea to the
// neighborhood stays closed, and those are the divide. Then the culverts are opened likewise.
import graph { UnionFind }
import ./flood { Culvert, Terrain }
import ./grid { Area, Cell, Grid }
import ./heights { Level }

// A culvert that leaks, by its position in the terrain's list, and its mouth on the neighborhood's
// side.
pub data Inlet { culvert: Size, mouth: Cell }

// What has to be closed to keep the neighborhood dry.
pub data Openings { cells: List<Cell>, inlets: List<Inlet> }

pub fn openings(terrain: Terrain, neighborhood: Area, sea_level: Level) -> Openings {
  marks = Set.of(terrain.sea)
  order = lowest_first(terrain.surface, marks, neighborhood)
  under = order.partition_point(cell => terrain.surface.at(cell) <= sea_level)
  var pools = Pools.new(terrain.surface), cells = List<Cell>()
  for cell in order[..under] {
    if not pools.try_to_open(cell, marks, neighborhood) { cells.push(cell) }
  }

  if terrain.culverts.is_empty() { return Openings { cells, inlets: [] } }

  // A culvert may pass under a part of the divide that's above the sea.
  var sides = copy pools
  for cell in order[under..] { _ = sides.try_to_open(cell, marks, neighborhood) }

  Openings { cells, inlets: inlets(pools, sides, terrain.culverts, sea_level) }
}

// Of culverts in a row, the last to be opened is the one that leaks. That's to be the first that
// takes the water off the sea's side of the divide, which is the sea's pool in `sides`.
fn inlets(
  take pools: Pools,
  take sides: Pools,
  culverts: [Culvert],
  sea_level: Level,
) -> List<Inlet> {
  for pipe in culverts {
    if sides.pool_of(pipe.from) == sea_pool and sides.pool_of(pipe.to) == sea_pool {
      _ = pools.try_to_connect(pipe, sea_level)
    }
  }

  for pipe in culverts {
    if pools.pool_of(pipe.from) != sea_pool and pools.pool_of(pipe.to) != sea_pool {
      _ = pools.try_to_connect(pipe, sea_level)
    }
  }

  var found = List<Inlet>()
  for culvert, pipe in culverts {
    if pools.try_to_connect(pipe, sea_level) is some(mouth) { found.push(Inlet { culvert, mouth }) }
  }

  found
}

// Of equal heights, the cells that come last are the ones that leak. So the sea marks and the
// neighborhood's own cells come first, and then the most open ground. That puts the divide across
// a gap in a dike, even if the gap is level with the land on both sides.
fn lowest_first(surface: Grid<Level>, marks: Set<Cell>, neighborhood: Area) -> List<Cell> {
  var cells = List<Cell>()
  for row in 0..surface.rows {
    for column in 0..surface.columns { cells.push(Cell { column, row }) }
  }

  (clearance, count) = (clearances(surface, cells), cells.size)
  cells.sort_by_int(cell => {
    if marks.has(cell) or neighborhood.has(cell) { -count } else { -Int(clearance.at(cell)) }
  })

  cells.sort_by_int(cell => surface.at(cell).units)
  cells
}

// Counts the steps over level ground from each cell to a higher one. It's 0 if there's no such way.
fn clearances(surface: Grid<Level>, cells: [Cell]) -> Grid<u32> {
  var steps = Grid<u32>.filled(surface.columns, surface.rows, 0), queue = Deque<Cell>()
  for cell in cells {
    if beside(cell).any(next => surface.has(next) and surface.at(next) > surface.at(cell)) {
      steps.set(cell, 1)
      queue.push_back(cell)
    }
  }

  while queue.pop_front() is some(cell) {
    for next in beside(cell) {
      if surface.has(next) and surface.at(next) == surface.at(cell) and steps.at(next) == 0 {
        steps.set(next, steps.at(cell) + 1)
        queue.push_back(next)
      }
    }
  }

  steps
}

fn beside(cell: Cell) -> [Cell; 4] {
  [
    Cell { ..cell, column: cell.column - 1 },
    Cell { ..cell, column: cell.column + 1 },
    Cell { ..cell, row: cell.row - 1 },
    Cell { ..cell, row: cell.row + 1 },
  ]
}

// A pool is a set of open cells that water can move between.
type Pools { is_open: Grid<Bool>, sets: UnionFind }

// The sea's pool has the open sea marks, and the neighborhood's has its own open cells. A set is
// known by its smallest number, so these two keep theirs as they grow.
const sea_pool = 0
const neighborhood_pool = 1

fn Pools.new(surface: Grid<Level>) -> Pools {
  Pools { is_open: Grid.filled(surface.columns, surface.rows, false), sets: UnionFind.new() }
}

fn Pools.number(self, cell: Cell) -> Int { 2 + Int(cell.row) * @is_open.columns + cell.column }

// Returns none if the cell is closed, or is off the map.
fn Pools.pool_of(edit self, cell: Cell) -> Size? {
  if @is_open.has(cell) and @is_open.at(cell) { @sets.find(@number(cell)) } else { none }
}

// Returns false, and leaves the cell closed, if it would let the sea into the neighborhood.
fn Pools.try_to_open(edit self, cell: Cell, marks: Set<Cell>, neighborhood: Area) -> Bool {
  touched: [Size?; 6] = [
    @pool_of(Cell { ..cell, column: cell.column - 1 }),
    @pool_of(Cell { ..cell, column: cell.column + 1 }),
    @pool_of(Cell { ..cell, row: cell.row - 1 }),
    @pool_of(Cell { ..cell, row: cell.row + 1 }),
    if marks.has(cell) { sea_pool } else { none },
    if neighborhood.has(cell) { neighborhood_pool } else { none },
  ]
  if touched.has(sea_pool) and touched.has(neighborhood_pool) { return false }

  @is_open.set(cell, true)
  for pool in touched {
    if pool is some(other) { _ = @sets.union(@number(cell), other) }
  }

  true
}

// Joins the pools at a culvert's mouths, if the sea could fill it. But if that would let the sea
// into the neighborhood, it leaves them apart, and returns the mouth on the neighborhood's side.
fn Pools.try_to_connect(edit self, pipe: Culvert, sea_level: Level) -> Cell? {
  if pipe.invert > sea_level { return none }
  (from, to) = (try @pool_of(pipe.from), try @pool_of(pipe.to))
  if (from, to) == (sea_pool, neighborhood_pool) { return pipe.to }
  if (to, from) == (sea_pool, neighborhood_pool) { return pipe.from }

  _ = @sets.union(from, to)
  none
}

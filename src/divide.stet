// Finds where the sea gets past the divide, which is the highest line between it and a
// neighborhood.
//
// All cells start closed, and are opened from the lowest up. One that would join the sea to the
// neighborhood stays closed, and those are the divide.
import graph { UnionFind }
import ./flood { Terrain }
import ./grid { Area, Cell, Grid }
import ./heights { Level }

// What has to be closed to keep the neighborhood dry.
pub data Openings { cells: List<Cell> }

pub fn openings(terrain: Terrain, neighborhood: Area, sea_level: Level) -> Openings {
  marks = Set.of(terrain.sea)
  order = lowest_first(terrain.surface)
  under = order.partition_point(cell => terrain.surface.at(cell) <= sea_level)
  var pools = Pools.new(terrain.surface), cells = List<Cell>()
  for cell in order[..under] {
    if not pools.try_to_open(cell, marks, neighborhood) { cells.push(cell) }
  }

  Openings { cells }
}

fn lowest_first(surface: Grid<Level>) -> List<Cell> {
  var cells = List<Cell>()
  for row in 0..surface.rows {
    for column in 0..surface.columns { cells.push(Cell { column, row }) }
  }

  cells.sort_by_int(cell => surface.at(cell).units)
  cells
}

// A pool is a set of open cells that water can move between.
type Pools { is_open: Grid<Bool>, sets: UnionFind }

// The sea's pool has the open sea marks, and the neighborhood's has its own open cells. A set is
// known by its smallest number, so these two keep theirs as they grow.
const sea_pool = 0
const neighborhood_pool = 1

fn Pools.new(surface: Grid<Level>) -> Pools {
  Pools { is_open: Grid.filled(surface.columns, surface.rows, false), sets: UnionFind.new() }
}

fn Pools.number(self, cell: Cell) -> Int { 2 + Int(cell.row) * @is_open.columns + cell.column }

// Returns none if the cell is closed, or is off the map.
fn Pools.pool_of(edit self, cell: Cell) -> Size? {
  if @is_open.has(cell) and @is_open.at(cell) { @sets.find(@number(cell)) } else { none }
}

// Returns false, and leaves the cell closed, if it would let the sea into the neighborhood.
fn Pools.try_to_open(edit self, cell: Cell, marks: Set<Cell>, neighborhood: Area) -> Bool {
  touched: [Size?; 6] = [
    @pool_of(Cell { ..cell, column: cell.column - 1 }),
    @pool_of(Cell { ..cell, column: cell.column + 1 }),
    @pool_of(Cell { ..cell, row: cell.row - 1 }),
    @pool_of(Cell { ..cell, row: cell.row + 1 }),
    if marks.has(cell) { sea_pool } else { none },
    if neighborhood.has(cell) { neighborhood_pool } else { none },
  ]
  if touched.has(sea_pool) and touched.has(neighborhood_pool) { return false }

  @is_open.set(cell, true)
  for pool in touched {
    if pool is some(other) { _ = @sets.union(@number(cell), other) }
  }

  true
}

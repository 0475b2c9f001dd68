// Finds where the sea gets past the divide, which is the highest line between it and a
// neighborhood.
//
// All cells start closed, and are opened from the lowest up. One that would join the sea to the
// neighborhood stays closed, and those are the divide. Then the culverts are opened likewise.
part proofs/divide

import graph { UnionFind }
import ./flood { Culvert, Flood, Terrain }
import ./grid { Area, Cell, Grid, shares_side }
import ./heights { Level }

// A culvert that leaks, by its position in the terrain's list, and its mouth on the neighborhood's
// side.
pub data Inlet { culvert: Size, mouth: Cell }

// What has to be closed to keep the neighborhood dry.
pub data Openings { cells: List<Cell>, inlets: List<Inlet> }

pub spec fn floods(water: Flood, neighborhood: Area, level: Level) -> Bool {
  any cell: Cell { neighborhood.has(cell) and water.is_wet(cell, level) }
}

pub spec fn has_culvert(inlets: [Inlet], index: Int) -> Bool {
  any inlet in inlets { inlet.culvert == index }
}

// Whether `patched` has all of these closed to a sea at `level`, and nothing open that's new.
pub spec fn Openings.are_closed(self, terrain: Terrain, patched: Terrain, level: Level) -> Bool {
  patched.sea == terrain.sea
    and (every cell: Cell {
      if patched.is_under(cell, level) { terrain.is_under(cell, level) and not @cells.has(cell) }
    })
    and every pipe in patched.culverts {
      any index in 0..terrain.culverts.size {
        terrain.culverts[index] == pipe and not has_culvert(@inlets, index)
      }
    }
}

// Whether `patched` has no cell but these closed to a sea at `level`.
pub spec fn spares_all_but(
  cells: [Cell],
  terrain: Terrain,
  patched: Terrain,
  level: Level,
) -> Bool {
  patched.sea == terrain.sea and every cell: Cell {
    if terrain.is_under(cell, level) and not cells.has(cell) { patched.is_under(cell, level) }
  }
}

// Whether `patched` has the inlet's culvert, and all those that don't leak.
pub spec fn leaves_open(
  inlet: Inlet,
  inlets: [Inlet],
  culverts: [Culvert],
  patched: Terrain,
) -> Bool {
  every index, pipe in culverts {
    if index == inlet.culvert or not has_culvert(inlets, index) { patched.culverts.has(pipe) }
  }
}

pub fn openings(terrain: Terrain, neighborhood: Area, sea_level: Level) -> Openings {
  // Closing all of them keeps the neighborhood dry.
  claim every patched: Flood {
    if result.are_closed(terrain, patched.terrain, sea_level) {
      not floods(patched, neighborhood, sea_level)
    }
  }

  // If one cell is left open, a sea that's just as high floods it, with or without any culverts.
  claim every cell in result.cells {
    terrain.is_under(cell, sea_level) and every patched: Flood {
      height = terrain.surface.at(cell)
      if spares_all_but(result.cells, terrain, patched.terrain, height)
          and patched.terrain.is_under(cell, height) {
        floods(patched, neighborhood, height)
      }
    }
  }

  // If one culvert is left open, it floods.
  claim every inlet in result.inlets {
    inlet.culvert < terrain.culverts.size and every patched: Flood {
      if spares_all_but(result.cells, terrain, patched.terrain, sea_level)
          and leaves_open(inlet, result.inlets, terrain.culverts, patched.terrain) {
        floods(patched, neighborhood, sea_level)
      }
    }
  }

  var pools = Pools.new(terrain, neighborhood)
  order = lowest_first(terrain.surface, pools.marks, neighborhood)
  under = order.partition_point(cell => terrain.surface.at(cell) <= sea_level)
  prove every cell: Cell {
    order[..under].has(cell) == terrain.is_under(cell, sea_level)
  }

  cells = pools.open_cells(terrain.surface, order[..under])

  var inlets = List<Inlet>()
  if not terrain.culverts.is_empty() {
    // A culvert may pass under a part of the divide that's above the sea.
    var sides = copy pools
    for cell in order[under..] { _ = sides.try_to_open(cell) }
    inlets = pools.open_culverts(terrain.culverts, sea_level, sides)
  }

  found = Openings { cells, inlets }
  prove every patched: Flood, cell: Cell {
    if found.are_closed(terrain, patched.terrain, sea_level) and patched.is_wet(cell, sea_level) {
      pools.is_in(cell, sea_pool)
    }
  } by {
    stays_in_the_sea_pool(pools, found, terrain, patched, cell, sea_level)
  }

  prove every inlet in found.inlets {
    every patched: Flood {
      if spares_all_but(found.cells, terrain, patched.terrain, sea_level)
          and leaves_open(inlet, found.inlets, terrain.culverts, patched.terrain) {
        floods(patched, neighborhood, sea_level)
      }
    }
  } by {
    an_inlet_floods(pools, found, terrain, inlet, sea_level)
  }

  found
}

// Of equal heights, the cells that come last are the ones that leak. So the sea marks and the
// neighborhood's own cells come first, and then the most open ground. That puts the divide across
// a gap in a dike, even if the gap is level with the land on both sides.
fn lowest_first(surface: Grid<Level>, marks: Set<Cell>, neighborhood: Area) -> List<Cell> {
  claim lists_each_cell(surface, result) and is_rising(surface, result)

  var cells = cells_of(surface)
  (clearance, count) = (clearances(surface, cells), cells.size)
  cells.sort_by_int(cell => {
    if marks.has(cell) or neighborhood.has(cell) { -count } else { -Int(clearance.at(cell)) }
  })

  cells.sort_by_int(cell => surface.at(cell).units)
  cells
}

fn cells_of(surface: Grid<Level>) -> List<Cell> {
  claim lists_each_cell(surface, result)

  var cells = List<Cell>()
  for row in 0..surface.rows {
    for column in 0..surface.columns {
      invariant every cell: Cell {
        cells.has(cell)
          == (surface.has(cell) and (cell.row < row or (cell.row == row and cell.column < column)))
      }

      cells.push(Cell { column, row })
    }
  }

  cells
}

// Counts the steps over level ground from each cell to a higher one. It's 0 if there's no such way.
fn clearances(surface: Grid<Level>, cells: [Cell]) -> Grid<u32> {
  var steps = Grid<u32>.filled(surface.columns, surface.rows, 0), queue = Deque<Cell>()
  for cell in cells {
    if beside(cell).any(next => surface.has(next) and surface.at(next) > surface.at(cell)) {
      steps.set(cell, 1)
      queue.push_back(cell)
    }
  }

  while queue.pop_front() is some(cell) {
    for next in beside(cell) {
      if surface.has(next) and surface.at(next) == surface.at(cell) and steps.at(next) == 0 {
        steps.set(next, steps.at(cell) + 1)
        queue.push_back(next)
      }
    }
  }

  steps
}

fn beside(cell: Cell) -> [Cell; 4] {
  [
    Cell { ..cell, column: cell.column - 1 },
    Cell { ..cell, column: cell.column + 1 },
    Cell { ..cell, row: cell.row - 1 },
    Cell { ..cell, row: cell.row + 1 },
  ]
}

// A pool is a set of open cells that water can move between.
type Pools { marks: Set<Cell>, neighborhood: Area, is_open: Grid<Bool>, sets: UnionFind }
  claim @is_numbered() and @is_sealed()

// The sea's pool has the open sea marks, and the neighborhood's has its own open cells. A set is
// known by its smallest number, so these two keep theirs as they grow.
const sea_pool = 0
const neighborhood_pool = 1

fn Pools.new(terrain: Terrain, neighborhood: Area) -> Pools {
  Pools {
    marks: Set.of(terrain.sea),
    neighborhood,
    is_open: Grid.filled(terrain.surface.columns, terrain.surface.rows, false),
    sets: UnionFind.new(),
  }
}

fn Pools.number(self, cell: Cell) -> Int { 2 + Int(cell.row) * @is_open.columns + cell.column }

// Returns none if the cell is closed, or is off the map.
fn Pools.pool_of(edit self, cell: Cell) -> Size? {
  claim @is_like(old self)
  claim if result is some(pool) { @is_in(cell, pool) } else { not @has(cell) }

  if @is_open.has(cell) and @is_open.at(cell) { @sets.find(@number(cell)) } else { none }
}

// Opens the cells in turn, and returns those that stay closed.
fn Pools.open_cells(edit self, surface: Grid<Level>, order: [Cell]) -> List<Cell> {
  proved require every cell: Cell { not @has(cell) }
  proved require is_rising(surface, order) and has_no_repeats(order)

  claim @has_ends_of(old self) and @is_sound()
  claim every cell: Cell { @has(cell) == (order.has(cell) and not result.has(cell)) }
  claim every cell in result { order.has(cell) and @needs(surface, cell) }

  var closed = List<Cell>()
  for done, next in order {
    invariant @has_ends_of(old self) and @is_sound()
    invariant every cell: Cell {
      @has(cell) == (order[..done].has(cell) and not closed.has(cell))
    }

    invariant every cell in closed { order[..done].has(cell) and @needs(surface, cell) }

    prove every cell: Cell {
      if @has(cell) { surface.has(cell) and surface.at(cell) <= surface.at(next) }
    }

    if not @try_to_open(next) {
      prove @needs(surface, next)
      closed.push(next)
    }
  }

  closed
}

// Returns false, and leaves the cell closed, if it would let the sea into the neighborhood.
fn Pools.try_to_open(edit self, cell: Cell) -> Bool {
  require @is_open.has(cell) and not @is_open.at(cell)

  claim @has_ends_of(old self)
  claim every other: Cell {
    @has(other) == ((old self).has(other) or (result and other == cell))
  }

  claim if (old self).is_sound() { @is_sound() and (result or @is_breached_by(cell)) }

  touched: [Size?; 6] = [
    @pool_of(Cell { ..cell, column: cell.column - 1 }),
    @pool_of(Cell { ..cell, column: cell.column + 1 }),
    @pool_of(Cell { ..cell, row: cell.row - 1 }),
    @pool_of(Cell { ..cell, row: cell.row + 1 }),
    if @marks.has(cell) { sea_pool } else { none },
    if @neighborhood.has(cell) { neighborhood_pool } else { none },
  ]
  spec before = self
  prove before.is_like(old self)
  prove every pool: Size { touched.has(pool) == before.touches(cell, pool) }
  if touched.has(sea_pool) and touched.has(neighborhood_pool) {
    proof if before.is_sound() { touching_both_breaches(before, cell) }
    return false
  }

  own = @number(cell)
  @is_open.set(cell, true)
  merge(edit @sets, own, touched)
  proof numbers_differ(before, cell)
  prove @has_opened(before, cell)
  proof if before.is_sound() { opening_is_sound(before, self, cell) }
  true
}

fn merge(edit sets: UnionFind, own: Size, pools: [Size?]) {
  proved require sets.smallest_in_set(own) == own
  proved require every pool: Size {
    if pools.has(pool) { sets.smallest_in_set(pool) == pool }
  }

  claim has_merged(old sets, sets, own, pools)

  for done, pool in pools {
    invariant has_merged(old sets, sets, own, pools[..done])

    if pool is some(other) { _ = sets.union(own, other) }
  }
}

// Of culverts in a row, the last to be opened is the one that leaks. That's to be the first that
// takes the water off the sea's side of the divide, which is the sea's pool in `sides`.
fn Pools.open_culverts(
  edit self,
  culverts: [Culvert],
  sea_level: Level,
  take sides: Pools,
) -> List<Inlet> {
  proved require @is_sound_with(culverts, sea_level)

  claim @has_grown_from(old self) and @is_sound_with(culverts, sea_level)
  claim @has_settled(culverts, culverts.size, result, sea_level)

  for pipe in culverts {
    if sides.pool_of(pipe.from) == sea_pool and sides.pool_of(pipe.to) == sea_pool {
      _ = @try_to_connect(pipe, sea_level)
    }
  }

  for pipe in culverts {
    invariant @has_grown_from(old self) and @is_sound_with(culverts, sea_level)

    spec before = self
    is_inland = @pool_of(pipe.from) != sea_pool and @pool_of(pipe.to) != sea_pool
    proof like_pools_are_as_sound(before, self)
    if is_inland { _ = @try_to_connect(pipe, sea_level) }
  }

  var inlets = List<Inlet>()
  for culvert, pipe in culverts {
    invariant @has_settled(culverts, culvert, inlets, sea_level)

    if @try_to_connect(pipe, sea_level) is some(mouth) { inlets.push(Inlet { culvert, mouth }) }
  }

  inlets
}

// Joins the pools at a culvert's mouths, if the sea could fill it. But if that would let the sea
// into the neighborhood, it leaves them apart, and returns the mouth on the neighborhood's side.
fn Pools.try_to_connect(edit self, pipe: Culvert, sea_level: Level) -> Cell? {
  claim @has_grown_from(old self)
  claim if result is some(mouth) {
    @is_crossed_by(pipe, mouth, sea_level)
  } else {
    @is_settled(pipe, sea_level)
  }

  claim every culverts: List<Culvert> {
    if culverts.has(pipe) and (old self).is_sound_with(culverts, sea_level) {
      @is_sound_with(culverts, sea_level)
    }
  }

  if pipe.invert > sea_level { return none }
  mouths = (@pool_of(pipe.from), @pool_of(pipe.to))
  proof like_pools_are_as_sound(old self, self)
  (some(from), some(to)) = mouths else return none
  if (from, to) == (sea_pool, neighborhood_pool) { return pipe.to }
  if (to, from) == (sea_pool, neighborhood_pool) { return pipe.from }

  spec before = self
  _ = @sets.union(from, to)
  prove every culverts: List<Culvert> {
    if culverts.has(pipe) and before.is_sound_with(culverts, sea_level) {
      @is_sound_with(culverts, sea_level)
    }
  } by {
    connecting_is_sound(before, self, culverts, pipe, sea_level)
  }

  none
}

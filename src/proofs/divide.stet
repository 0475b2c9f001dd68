// Why closing the openings keeps the neighborhood dry, and why each of them is needed.
//
// The pools are sealed, so the sea can't leave its own. They're also sound: as long as the
// neighborhood is dry, each pool is either all wet or all dry.
part of divide

spec fn has_no_repeats(cells: [Cell]) -> Bool {
  every i in 0..cells.size, j in 0..cells.size { i == j or cells[i] != cells[j] }
}

spec fn lists_each_cell(surface: Grid<Level>, cells: [Cell]) -> Bool {
  has_no_repeats(cells) and every cell: Cell { cells.has(cell) == surface.has(cell) }
}

spec fn is_rising(surface: Grid<Level>, cells: [Cell]) -> Bool {
  (every cell in cells { surface.has(cell) }) and every i in 0..cells.size, j in 0..cells.size {
    if i < j { surface.at(cells[i]) <= surface.at(cells[j]) }
  }
}

// Whether the cell is open.
spec fn Pools.has(self, cell: Cell) -> Bool { @is_open.has(cell) and @is_open.at(cell) }

spec fn Pools.pool(self, cell: Cell) -> Int { @sets.smallest_in_set(@number(cell)) }

spec fn Pools.is_in(self, cell: Cell, pool: Int) -> Bool { @has(cell) and @pool(cell) == pool }

spec fn Pools.are_joined(self, a: Cell, b: Cell) -> Bool { @has(a) and @is_in(b, @pool(a)) }

// The sea and the neighborhood are apart, and each closed cell is in a set by itself.
spec fn Pools.is_numbered(self) -> Bool {
  @sets.smallest_in_set(sea_pool) == sea_pool
    and @sets.smallest_in_set(neighborhood_pool) == neighborhood_pool
    and (every cell: Cell {
      if @has(cell) {
        @pool(cell) >= 0 and @sets.smallest_in_set(@pool(cell)) == @pool(cell)
      }
    })
    and (every cell: Cell {
      if @is_open.has(cell) and not @has(cell) { @pool(cell) == @number(cell) }
    })
    and every cell: Cell, other: Cell {
      if @is_open.has(cell) and not @has(cell) { not @is_in(other, @number(cell)) }
    }
}

// No water gets out of a pool over land.
spec fn Pools.is_sealed(self) -> Bool {
  (every a: Cell, b: Cell {
    if @has(a) and @has(b) and shares_side(a, b) { @are_joined(a, b) }
  })
    and (every cell: Cell {
      if @has(cell) and @marks.has(cell) { @is_in(cell, sea_pool) }
    })
    and every cell: Cell {
      if @has(cell) and @neighborhood.has(cell) { @is_in(cell, neighborhood_pool) }
    }
}

spec fn Pools.has_ends_of(self, other: Pools) -> Bool {
  identical(@marks, other.marks)
    and @neighborhood == other.neighborhood
    and @is_open.columns == other.is_open.columns
    and @is_open.rows == other.is_open.rows
}

spec fn Pools.is_like(self, other: Pools) -> Bool {
  @has_ends_of(other)
    and identical(@is_open, other.is_open)
    and every k: Int { @sets.smallest_in_set(k) == other.sets.smallest_in_set(k) }
}

// The same cells are open, and no pool has lost any.
spec fn Pools.has_grown_from(self, before: Pools) -> Bool {
  @has_ends_of(before)
    and identical(@is_open, before.is_open)
    and (every a: Cell, b: Cell {
      if before.are_joined(a, b) { @are_joined(a, b) }
    })
    and (every cell: Cell {
      if before.is_in(cell, sea_pool) { @is_in(cell, sea_pool) }
    })
    and every cell: Cell {
      if before.is_in(cell, neighborhood_pool) { @is_in(cell, neighborhood_pool) }
    }
}

spec fn Pools.is_open_but_for(self, closed: [Cell], terrain: Terrain, level: Level) -> Bool {
  (every cell: Cell { @marks.has(cell) == terrain.sea.has(cell) }) and every cell: Cell {
    @has(cell) == (terrain.is_under(cell, level) and not closed.has(cell))
  }
}

// Whether `water` has every sea mark, and every open cell is under its sea.
spec fn Pools.is_open_in(self, water: Flood, level: Level) -> Bool {
  (every cell: Cell {
    if @marks.has(cell) { water.terrain.sea.has(cell) }
  })
    and every cell: Cell {
      if @has(cell) { water.terrain.is_under(cell, level) }
    }
}

spec fn Pools.agrees_with(self, water: Flood, level: Level) -> Bool {
  (every a: Cell, b: Cell {
    if @are_joined(a, b) { water.is_wet(a, level) == water.is_wet(b, level) }
  })
    and (every cell: Cell {
      if @is_in(cell, sea_pool) { water.is_wet(cell, level) }
    })
    and every cell: Cell {
      if @is_in(cell, neighborhood_pool) { not water.is_wet(cell, level) }
    }
}

spec fn Pools.is_sound(self) -> Bool {
  every water: Flood, level: Level {
    if @is_open_in(water, level) and not floods(water, @neighborhood, level) {
      @agrees_with(water, level)
    }
  }
}

// Whether `water` has each of the culverts that its sea could fill within one pool.
spec fn Pools.is_piped_in(self, culverts: [Culvert], water: Flood, level: Level) -> Bool {
  every pipe in culverts {
    if pipe.invert <= level and @are_joined(pipe.from, pipe.to) { water.terrain.culverts.has(pipe) }
  }
}

spec fn Pools.is_sound_with(self, culverts: [Culvert], level: Level) -> Bool {
  every water: Flood {
    if @is_open_in(water, level)
        and @is_piped_in(culverts, water, level)
        and not floods(water, @neighborhood, level) {
      @agrees_with(water, level)
    }
  }
}

proof fn like_pools_are_as_sound(before: Pools, after: Pools) {
  require after.is_like(before)

  claim if before.is_sound() { after.is_sound() }
  claim every culverts: List<Culvert>, level: Level {
    if before.is_sound_with(culverts, level) { after.is_sound_with(culverts, level) }
  }
}

spec fn Pools.touches(self, cell: Cell, pool: Int) -> Bool {
  (pool == sea_pool and @marks.has(cell))
    or (pool == neighborhood_pool and @neighborhood.has(cell))
    or any next: Cell { shares_side(cell, next) and @is_in(next, pool) }
}

// Whether opening this cell as well would flood the neighborhood.
spec fn Pools.is_breached_by(self, cell: Cell) -> Bool {
  every water: Flood, level: Level {
    if @is_open_in(water, level) and water.terrain.is_under(cell, level) {
      floods(water, @neighborhood, level)
    }
  }
}

// Whether it would do so at its own height.
spec fn Pools.needs(self, surface: Grid<Level>, cell: Cell) -> Bool {
  surface.has(cell) and every water: Flood {
    height = surface.at(cell)
    is_open = (every mark: Cell {
      if @marks.has(mark) { water.terrain.sea.has(mark) }
    })
      and every other: Cell {
        if @has(other) and surface.has(other) and surface.at(other) <= height {
          water.terrain.is_under(other, height)
        }
      }

    if is_open and water.terrain.is_under(cell, height) { floods(water, @neighborhood, height) }
  }
}

// While the neighborhood is dry, a cell is as wet as each pool that it touches.
proof fn touching_shares_water(pools: Pools, cell: Cell, water: Flood, level: Level) {
  require pools.is_open_in(water, level), water.terrain.is_under(cell, level)
  require pools.agrees_with(water, level), not floods(water, pools.neighborhood, level)

  claim if pools.touches(cell, sea_pool) { water.is_wet(cell, level) }
  claim if pools.touches(cell, neighborhood_pool) { not water.is_wet(cell, level) }
  claim every other: Cell {
    if pools.has(other) and pools.touches(cell, pools.pool(other)) {
      water.is_wet(other, level) == water.is_wet(cell, level)
    }
  }

  prove every next: Cell {
    if shares_side(cell, next) and pools.has(next) {
      water.is_wet(next, level) == water.is_wet(cell, level)
    }
  }
}

proof fn touching_both_breaches(pools: Pools, cell: Cell) {
  require pools.is_sound(), pools.touches(cell, sea_pool), pools.touches(cell, neighborhood_pool)

  claim pools.is_breached_by(cell)
}

spec fn is_among(pools: [Size?], number: Int) -> Bool {
  any pool in pools { pool is some(other) and other == number }
}

// Whether `own` and the pools have become one set, and the other sets are as they were.
spec fn has_merged(before: UnionFind, after: UnionFind, own: Size, pools: [Size?]) -> Bool {
  least = after.smallest_in_set(own)
  (least == own or is_among(pools, least))
    and least <= own
    and (every pool in pools {
      if pool is some(other) { least <= other }
    })
    and every k: Int {
      was = before.smallest_in_set(k)
      after.smallest_in_set(k) == if was == own or is_among(pools, was) { least } else { was }
    }
}

proof fn numbers_differ(pools: Pools, cell: Cell) {
  require pools.is_open.has(cell)

  claim every other: Cell {
    if pools.is_open.has(other) and other != cell { pools.number(other) != pools.number(cell) }
  }
}

// Whether the cell has been opened, and has joined all the pools that it touched.
spec fn Pools.has_opened(self, before: Pools, cell: Cell) -> Bool {
  @has_ends_of(before)
    and (every other: Cell { @has(other) == (before.has(other) or other == cell) })
    and @is_in(cell, sea_pool) == before.touches(cell, sea_pool)
    and @is_in(cell, neighborhood_pool) == before.touches(cell, neighborhood_pool)
    and every other: Cell {
      if before.has(other) {
        if before.touches(cell, before.pool(other)) {
          @pool(other) == @pool(cell)
        } else {
          @pool(other) == before.pool(other) and @pool(other) != @pool(cell)
        }
      }
    }
}

proof fn opening_is_sound(before: Pools, after: Pools, cell: Cell) {
  require before.is_sound(), after.has_opened(before, cell)

  claim after.is_sound()

  prove every water: Flood, level: Level {
    if after.is_open_in(water, level) and not floods(water, after.neighborhood, level) {
      after.agrees_with(water, level)
    }
  } by {
    touching_shares_water(before, cell, water, level)
  }
}

// Whether the sea could fill the culvert, which runs from its pool to `mouth` in the
// neighborhood's.
spec fn Pools.is_crossed_by(self, pipe: Culvert, mouth: Cell, level: Level) -> Bool {
  pipe.invert <= level
    and @is_in(mouth, neighborhood_pool)
    and ((mouth == pipe.to and @is_in(pipe.from, sea_pool))
      or (mouth == pipe.from and @is_in(pipe.to, sea_pool)))
}

// Whether the culvert takes no water out of a pool.
spec fn Pools.is_settled(self, pipe: Culvert, level: Level) -> Bool {
  if pipe.invert <= level and @has(pipe.from) and @has(pipe.to) { @are_joined(pipe.from, pipe.to) }
}

spec fn Pools.has_settled(
  self,
  culverts: [Culvert],
  count: Size,
  inlets: [Inlet],
  level: Level,
) -> Bool {
  count <= culverts.size
    and (every inlet in inlets {
      inlet.culvert < count and @is_crossed_by(culverts[inlet.culvert], inlet.mouth, level)
    })
    and every index in 0..count {
      has_culvert(inlets, index) or @is_settled(culverts[index], level)
    }
}

proof fn a_culvert_shares_water(water: Flood, pipe: Culvert, level: Level) {
  require water.terrain.culverts.has(pipe), pipe.invert <= level
  require water.terrain.is_under(pipe.from, level), water.terrain.is_under(pipe.to, level)

  claim water.is_wet(pipe.from, level) == water.is_wet(pipe.to, level)
}

proof fn connecting_is_sound(
  before: Pools,
  after: Pools,
  culverts: [Culvert],
  pipe: Culvert,
  level: Level,
) {
  require before.is_sound_with(culverts, level), culverts.has(pipe), pipe.invert <= level
  require after.has_grown_from(before), after.are_joined(pipe.from, pipe.to)
  require every cell: Cell {
    (from, to) = (before.pool(pipe.from), before.pool(pipe.to))
    if before.has(cell) {
      was = before.pool(cell)
      after.pool(cell) == if was == from or was == to { min(from, to) } else { was }
    }
  }

  claim after.is_sound_with(culverts, level)

  prove every water: Flood {
    if after.is_open_in(water, level)
        and after.is_piped_in(culverts, water, level)
        and not floods(water, after.neighborhood, level) {
      after.agrees_with(water, level)
    }
  } by {
    prove before.is_open_in(water, level) and before.is_piped_in(culverts, water, level)
    prove before.agrees_with(water, level)
    a_culvert_shares_water(water, pipe, level)
  }
}

proof fn stays_in_the_sea_pool(
  pools: Pools,
  found: Openings,
  terrain: Terrain,
  patched: Flood,
  cell: Cell,
  level: Level,
) {
  require pools.is_open_but_for(found.cells, terrain, level)
  require pools.has_settled(terrain.culverts, terrain.culverts.size, found.inlets, level)
  require found.are_closed(terrain, patched.terrain, level), patched.is_wet(cell, level)
  decreases patched.order_of(cell)

  claim pools.is_in(cell, sea_pool)

  arrival = patched.at(cell) else return
  prove pools.has(cell)
  prove every pipe in patched.terrain.culverts { pools.is_settled(pipe, level) }
  if arrival.from != cell {
    stays_in_the_sea_pool(pools, found, terrain, patched, arrival.from, level)
  }
}

proof fn an_inlet_floods(
  pools: Pools,
  found: Openings,
  terrain: Terrain,
  inlet: Inlet,
  level: Level,
) {
  require pools.is_open_but_for(found.cells, terrain, level)
  require pools.has_settled(terrain.culverts, terrain.culverts.size, found.inlets, level)
  require pools.is_sound_with(terrain.culverts, level), found.inlets.has(inlet)

  claim every patched: Flood {
    if spares_all_but(found.cells, terrain, patched.terrain, level)
        and leaves_open(inlet, found.inlets, terrain.culverts, patched.terrain) {
      floods(patched, pools.neighborhood, level)
    }
  } by {
    prove pools.is_open_in(patched, level) and pools.is_piped_in(terrain.culverts, patched, level)
    a_culvert_shares_water(patched, terrain.culverts[inlet.culvert], level)
  }
}

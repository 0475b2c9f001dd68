// A basin is a set of cells that are lower than the level that floods them, and are joined by their
// sides or by culverts with floors below that level.
part proofs/basins

import graph { UnionFind }
import ./flood { Culvert, Flood }
import ./grid { Cell, Extent, shares_side }
import ./heights { Level }

pub type Basins { columns: Extent, numbers: List<Size> }

pub fn Basins.of(water: Flood) -> Basins {
  claim result.is_sound(water)

  surface = water.terrain.surface
  var sets = UnionFind.new()
  for row in 0..surface.rows {
    // Cells share a set only if they flood together.
    invariant has_sound_sets(sets, water)

    for column in 0..surface.columns {
      cell = Cell { column, row }
      for next in [Cell { column: column + 1, row }, Cell { column, row: row + 1 }] {
        if level_over(water, cell, next) is not none { join(edit sets, water, cell, next) }
      }
    }
  }

  for pipe in water.terrain.culverts {
    if level_over(water, pipe.from, pipe.to) is some(level) and pipe.invert < level {
      join(edit sets, water, pipe.from, pipe.to)
    }
  }

  Basins { columns: surface.columns, numbers: sets.labels(Int(surface.columns) * surface.rows) }
}

// The cells of a basin share a number. Any other cell of the map has one of its own.
pub fn Basins.number(self, cell: Cell) -> Size { @numbers[position(@columns, cell)] }

fn position(columns: Extent, cell: Cell) -> Int { Int(cell.row) * columns + cell.column }

// Returns the level that floods two cells, if it's the same for both and they're both lower.
fn level_over(water: Flood, a: Cell, b: Cell) -> Level? {
  (level, surface) = (try water.at(a)?.level, water.terrain.surface)
  if water.at(b)?.level == level and max(surface.at(a), surface.at(b)) < level {
    level
  } else {
    none
  }
}

fn join(edit sets: UnionFind, water: Flood, a: Cell, b: Cell) {
  proved require has_sound_sets(sets, water), are_linked(water, a, b)

  claim has_sound_sets(sets, water)

  prove flood_together(water, a, b)
  columns = water.terrain.surface.columns
  _ = sets.union(position(columns, a), position(columns, b))
}

// Leaves out each culvert that has both mouths in one basin, and its floor at that basin's level.
pub fn culverts_that_matter(water: Flood) -> List<Culvert> {
  claim every pipe in result { water.terrain.culverts.has(pipe) }
  claim every pipe in water.terrain.culverts {
    result.has(pipe) or (is_at_level(water, pipe) and flood_together(water, pipe.from, pipe.to))
  }

  // Finding the basins takes a pass over the map, which most sketches don't need.
  culverts = water.terrain.culverts
  if not culverts.any(pipe => is_at_level(water, pipe)) { return culverts }

  basins = Basins.of(water)
  culverts.filter(
    pipe => not (is_at_level(water, pipe) and basins.number(pipe.from) == basins.number(pipe.to))
  )
}

fn is_at_level(water: Flood, pipe: Culvert) -> Bool {
  level_over(water, pipe.from, pipe.to) == pipe.invert
}

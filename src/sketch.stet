// What the forecaster has drawn, and the terrain that it makes of the ground.
part features

import ./barrier { Barrier }
import ./flood { Culvert, Terrain }
import ./grid { Area, Cell, Grid }
import ./heights { Height, Level }

pub data Sketch { sea: List<Cell> = [], barriers: List<Barrier> = [], culverts: List<Culvert> = [] }

// Whether the barrier was laid on a map of this size, and no cell of it is lower than its crest.
pub spec fn stands_in(wall: Barrier, surface: Grid<Level>) -> Bool {
  wall.outline == surface.outline()
    and every i, cell in wall.cells { surface.has(cell) and wall.crest_at(i) <= surface.at(cell) }
}

pub spec fn has_crest(wall: Barrier, cell: Cell, level: Level) -> Bool {
  any i in 0..wall.cells.size { wall.cells[i] == cell and wall.crest_at(i) == level }
}

// Whether each cell of `surface` is the highest of the ground and the crests that are there.
pub spec fn is_surface(ground: Grid<Level>, barriers: [Barrier], surface: Grid<Level>) -> Bool {
  surface.columns == ground.columns
    and surface.rows == ground.rows
    and (every wall in barriers { stands_in(wall, surface) })
    and every cell: Cell {
      if ground.has(cell) {
        surface.at(cell) == ground.at(cell)
          or (surface.at(cell) > ground.at(cell)
            and any wall in barriers { has_crest(wall, cell, surface.at(cell)) })
      }
    }
}

pub spec fn Sketch.makes(self, ground: Grid<Level>, terrain: Terrain) -> Bool {
  terrain.sea == @sea
    and terrain.culverts == @culverts
    and is_surface(ground, @barriers, terrain.surface)
}

// The sketch has to be for this map, and all on it.
pub fn Sketch.terrain(self, ground: Grid<Level>) -> Terrain {
  claim @makes(ground, result)

  var surface = copy ground
  for wall in @barriers { build(edit surface, wall) }

  Terrain { surface, sea: @sea, culverts: @culverts }
}

// A barrier only adds height. It never cuts through higher ground or another barrier.
fn build(edit surface: Grid<Level>, wall: Barrier) {
  require wall.outline == surface.outline()

  claim is_surface(old surface, [wall], surface)

  for done, cell in wall.cells {
    invariant every i in 0..done {
      surface.has(wall.cells[i]) and wall.crest_at(i) <= surface.at(wall.cells[i])
    }

    surface.set(cell, max(surface.at(cell), wall.crest_at(done)))
  }
}

// Whether `high` is `low` with some crests or culverts raised, or with more barriers, or both.
pub spec fn is_raised(low: Sketch, high: Sketch) -> Bool {
  high.sea == low.sea
    and flood.has_raised_floors(low.culverts, high.culverts)
    and high.barriers.size >= low.barriers.size
    and every i in 0..low.barriers.size { barrier.is_raised(low.barriers[i], high.barriers[i]) }
}

pub proof fn raising_lowers_no_surface(
  ground: Grid<Level>,
  low: Sketch,
  high: Sketch,
  before: Terrain,
  after: Terrain,
) {
  require is_raised(low, high), low.makes(ground, before), high.makes(ground, after)

  claim flood.is_raised(before, after)

  prove every i in 0..low.barriers.size { stands_in(low.barriers[i], after.surface) } by {
    prove every j in 0..low.barriers[i].cells.size {
      low.barriers[i].crest_at(j) <= high.barriers[i].crest_at(j)
    } by {
      barrier.raising_lowers_no_crest(low.barriers[i], high.barriers[i], j)
    }
  }
}

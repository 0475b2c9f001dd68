// A map, a sketch on it, and the flooding that follows from the two.
part proofs/ring, proofs/levee, proofs/sides

import ./ascii_grid { HeightMap }
import ./barrier { Barrier }
import ./flood { Flood, Terrain }
import ./grid { Area, Cell, Grid, shares_side }
import ./heights { Level }
import ./line
import ./sketch { Sketch }

pub type Survey {
  pub readonly map: Frozen<HeightMap>,
  pub readonly sketch: Frozen<Sketch>,
  pub readonly flood: Flood,
}
  // The flooding is never left over from an earlier sketch.
  claim @sketch.value.makes(@map.ground, @flood.terrain)

pub fn Survey.new(take map: Frozen<HeightMap>, take drawn: Frozen<Sketch>) -> Survey {
  claim identical(result.map, map) and identical(result.sketch, drawn)

  Survey { flood: Flood.of(drawn.value.terrain(map.ground)), map, sketch: drawn }
}

// Whether a barrier makes the cell higher than its ground.
pub fn Survey.is_raised_at(self, cell: Cell) -> Bool {
  @flood.terrain.surface.at(cell) > @map.ground.at(cell)
}

// Finds the highest barrier on each of the area's cells that any raises. Of two that tie, it's the
// later one. This looks at all of every barrier, so ask about many cells in one call.
pub fn Survey.raising_barriers(self, area: Area) -> Map<Cell, Size> {
  claim every cell, index in result { @is_raised_by(index, cell) }
  claim every cell: Cell {
    if area.has(cell) and @map.ground.has(cell) and @is_raised_at(cell) { result.has(cell) }
  }

  var walls = Map<Cell, Size>()
  for index, wall in @sketch.barriers {
    for position, cell in wall.cells {
      invariant every earlier in @sketch.barriers[..index] {
        @has_noted(walls, area, earlier, earlier.cells.size)
      }

      invariant @has_noted(walls, area, wall, position)

      if area.has(cell)
          and @is_raised_at(cell)
          and wall.crest_at(position) == @flood.terrain.surface.at(cell) {
        walls[cell] = index
      }
    }
  }

  walls
}

// Whether the barrier's crest is the cell's surface, and is above its ground.
pub spec fn Survey.is_raised_by(self, index: Int, cell: Cell) -> Bool {
  0 <= index < @sketch.barriers.size
    and @map.ground.has(cell)
    and @is_raised_at(cell)
    and sketch.has_crest(@sketch.barriers[index], cell, @flood.terrain.surface.at(cell))
}

// Whether `walls` has each of the barrier's first `count` cells that it raises in the area.
spec fn Survey.has_noted(
  self,
  walls: Map<Cell, Size>,
  area: Area,
  wall: Barrier,
  count: Int,
) -> Bool {
  every position, cell in wall.cells {
    if position < count and area.has(cell) and @map.ground.has(cell) and @is_raised_at(cell) {
      walls.has(cell) or wall.crest_at(position) != @flood.terrain.surface.at(cell)
    }
  }
}

// Names a culvert that a barrier stands on, which is probably a slip in the drawing. Water has to
// get over the crest to use it.
pub fn Survey.blocked_culvert(self) -> Text? {
  index = try @sketch.culverts.find_where(pipe => [pipe.from, pipe.to].any(mouth => {
    @flood.terrain.surface.at(mouth) > max(@map.ground.at(mouth), pipe.invert)
  }))

  @sketch.value.name(:culvert(index))
}

// Either of these hides the flooding. A barrier on a mark walls in its whole sea, up to the crest.
pub type SeaProblem = unmarked | covered(mark_name: Text)

// Returns none if the sea is open.
pub fn Survey.sea_problem(self) -> SeaProblem? {
  claim (result is none) == @has_open_sea()

  if @sketch.sea.is_empty() { return :unmarked }
  index = try @sketch.sea.find_where(mark => @is_raised_at(mark))
  :covered(@sketch.value.name(:sea(index)))
}

// Names the first sea mark whose ground is above this sea level, and gives that ground's height. No
// water starts from there until the sea is as high.
pub fn Survey.dry_sea_mark(self, sea_level: Level) -> (Text, Level)? {
  index = try @sketch.sea.find_where(mark => @map.ground.at(mark) > sea_level)
  (@sketch.value.name(:sea(index)), @map.ground.at(@sketch.sea[index]))
}

// Whether there's a sea, and nothing that's drawn keeps it from any of its marks.
pub spec fn Survey.has_open_sea(self) -> Bool {
  not @sketch.sea.is_empty() and every mark in @sketch.sea {
    if @map.ground.has(mark) { @flood.is_wet(mark, @map.ground.at(mark)) }
  }
}

// Whether whatever floods at some sea level in `after` also flooded at that level in `before`.
pub spec fn no_level_is_lower(before: Survey, after: Survey) -> Bool {
  every cell: Cell, sea_level: Level {
    if after.flood.is_wet(cell, sea_level) { before.flood.is_wet(cell, sea_level) }
  }
}

// Finds a cell that floods at a lower level in `after` than in `before`.
pub fn first_lower_level(before: Survey, after: Survey) -> Cell? {
  claim (result is none) == no_level_is_lower(before, after)

  surface = after.flood.terrain.surface
  for row in 0..surface.rows {
    for column in 0..surface.columns {
      invariant every done: Cell, sea_level: Level {
        if (done.row, done.column) < (row, column) and after.flood.is_wet(done, sea_level) {
          before.flood.is_wet(done, sea_level)
        }
      }

      cell = Cell { column, row }
      if after.flood.at(cell) is some(arrival) and not before.flood.is_wet(cell, arrival.level) {
        return cell
      }
    }
  }

  none
}

// Raising a barrier or a culvert, or adding a barrier, never lowers the flooding level of any cell.
pub proof fn raising_lowers_no_level(before: Survey, after: Survey) {
  require identical(before.map, after.map),
    sketch.is_raised(before.sketch.value, after.sketch.value)

  claim no_level_is_lower(before, after)

  sketch.raising_lowers_no_surface(
    before.map.ground, before.sketch.value, after.sketch.value, before.flood.terrain,
    after.flood.terrain,
  )
  prove every cell: Cell, sea_level: Level {
    if after.flood.is_wet(cell, sea_level) { before.flood.is_wet(cell, sea_level) }
  } by {
    flood.raising_floods_nothing_new(before.flood, after.flood, cell, sea_level)
  }
}

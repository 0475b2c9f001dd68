// The low spots that control the flooding, and the water's way into a neighborhood.
import ./basins { Basins }
import ./flood { Arrival, Flood }
import ./grid { Area, Cell }
import ./heights { Level, bottomless }
import ./sketch { Feature }
import ./survey { Survey }

// A low spot, and a basin that it spills into. All of that floods when the sea gets to `level`.
pub data LowSpot {
  cell: Cell,
  level: Level,
  // These two are of the whole basin, even if other spots spill into it too.
  cells_behind: Size,
  lowest_ground: Level,
  // The deepest of the basin's cells whose traced way comes in at this spot.
  deepest: Cell,
}

// Whether the cell is lower than the spot, and gets its water from there.
pub spec fn LowSpot.holds_back(self, water: Flood, cell: Cell) -> Bool {
  water.at(cell) is some(arrival)
    and arrival.low_spot == @cell
    and arrival.level == @level
    and water.terrain.surface.has(cell)
    and water.terrain.surface.at(cell) < @level
}

// Whether the cell is lower than the level that floods it.
pub spec fn is_hollow(water: Flood, cell: Cell) -> Bool {
  water.terrain.surface.has(cell)
    and water.at(cell) is some(arrival)
    and water.terrain.surface.at(cell) < arrival.level
}

// Whether the spot holds water back from the cell, and its deepest cell and its lowest ground are
// at least as low.
pub spec fn LowSpot.covers(self, water: Flood, cell: Cell) -> Bool {
  @holds_back(water, cell)
    and water.terrain.surface.has(@deepest)
    and water.terrain.surface.at(@deepest) <= water.terrain.surface.at(cell)
    and @lowest_ground <= water.terrain.surface.at(cell)
}

spec fn is_listed(shares: Map<Spill, LowSpot>, water: Flood, cell: Cell) -> Bool {
  any _, share in shares { share.covers(water, cell) }
}

// Lists every low spot that holds water back, once for each basin that it spills into. Those with
// the most cells behind them come first.
pub fn list(survey: Survey) -> List<LowSpot> {
  claim every spot in result { spot.holds_back(survey.flood, spot.deepest) }
  claim every cell: Cell {
    if is_hollow(survey.flood, cell) {
      any spot in result { spot.covers(survey.flood, cell) }
    }
  }

  shares = shares_of(survey.flood)
  var wholes = Map<Size, (Size, Level)>()
  for spill, share in shares {
    invariant every done, other in shares {
      _rest.has(done)
        or (wholes.get(done.basin) is some((_, lowest)) and lowest <= other.lowest_ground)
    }

    (count, lowest) = wholes.get(spill.basin) else (0, share.lowest_ground)
    wholes[spill.basin] = (count + share.cells_behind, min(lowest, share.lowest_ground))
  }

  var spots = List<LowSpot>()
  for spill, share in shares {
    invariant every spot in spots { spot.holds_back(survey.flood, spot.deepest) }
    invariant every done, other in shares {
      _rest.has(done) or any spot in spots {
        spot.cell == other.cell
          and spot.level == other.level
          and spot.deepest == other.deepest
          and spot.lowest_ground <= other.lowest_ground
      }
    }

    (cells_behind, lowest_ground) = wholes[spill.basin]
    spots.push(LowSpot { ..share, cells_behind, lowest_ground })
  }

  spots.sort_by(spot => (-spot.cells_behind, spot.level))
  spots
}

data Spill { low_spot: Cell, basin: Size }

// Divides each basin among its low spots. A share has just the cells whose way comes in there.
fn shares_of(water: Flood) -> Map<Spill, LowSpot> {
  claim every _, share in result { share.holds_back(water, share.deepest) }
  claim every cell: Cell {
    if is_hollow(water, cell) { is_listed(result, water, cell) }
  }

  surface = water.terrain.surface
  basins = Basins.of(water)
  var shares = Map<Spill, LowSpot>()
  for row in 0..surface.rows {
    invariant every spill, share in shares {
      share.cell == spill.low_spot and share.covers(water, share.deepest)
    }

    invariant every cell: Cell {
      if is_hollow(water, cell) and cell.row < row { is_listed(shares, water, cell) }
    }

    for column in 0..surface.columns {
      invariant every spill, share in shares {
        share.cell == spill.low_spot and share.covers(water, share.deepest)
      }

      invariant every cell: Cell {
        if is_hollow(water, cell)
            and (cell.row < row or (cell.row == row and cell.column < column)) {
          is_listed(shares, water, cell)
        }
      }

      cell = Cell { column, row }
      arrival = water.at(cell) else continue
      ground = surface.at(cell)
      if ground == arrival.level { continue }

      spill = Spill { low_spot: arrival.low_spot, basin: basins.number(cell) }
      proof flood.a_low_spot_has_its_level(water, cell)
      proof if shares.get(spill) is some(known) {
        flood.a_low_spot_has_its_level(water, known.deepest)
      }

      edit share = shares.get_or_insert(spill, LowSpot {
        cell: arrival.low_spot,
        level: arrival.level,
        cells_behind: 0,
        lowest_ground: ground,
        deepest: cell,
      })

      share.cells_behind += 1
      share.lowest_ground = min(share.lowest_ground, ground)
      if ground < surface.at(share.deepest) { share.deepest = cell }
    }
  }

  shares
}

// Says what the way to a cell gets over or through at its low spot, such as "levee 2" or "ground".
// Ways that share a low spot may leave it differently, so the spot alone doesn't decide that.
pub fn describe(survey: Survey, reached: Cell) -> Text {
  survey.sketch.value.name_or_ground(feature_at(survey, reached))
}

// Returns none if the low spot is natural ground.
fn feature_at(survey: Survey, reached: Cell) -> Feature? {
  // What's named is exactly as high as the level. A culvert is as high as its floor or its mouth.
  claim survey.flood.at(reached) is some(found) and match result {
    none => survey.map.ground.at(found.low_spot) == found.level
    some(:barrier(index)) =>
      sketch.has_crest(survey.sketch.barriers[index], found.low_spot, found.level)
    some(:culvert(index)) => {
      pipe = survey.sketch.culverts[index]
      (pipe.from == found.low_spot or pipe.to == found.low_spot)
        and max(pipe.invert, survey.flood.terrain.surface.at(found.low_spot)) == found.level
    }
    some(:sea(_)) => false
  }

  // A culvert that's named is on the way.
  claim if result is some(:culvert(index)) {
    way = survey.flood.way_in(reached)
    any i in 1..way.size { survey.sketch.culverts[index].joins(way[i - 1], way[i]) }
  }

  arrival = survey.flood.at(reached) else panic("only a cell that floods has a low spot")
  (cell, level) = (arrival.low_spot, arrival.level)
  proof flood.a_low_spot_is_entered_at_its_level(survey.flood, reached)

  drawn = survey.sketch.value
  is_surface_at_level = survey.flood.terrain.surface.at(cell) == level
  if is_surface_at_level and survey.is_raised_at(cell) {
    return :barrier(survey.raising_barriers(Area.of(cell))[cell])
  }

  // Few spots are at a mouth, and the rest needn't wait for a long way to be followed.
  if not drawn.culverts.any(pipe => pipe.from == cell or pipe.to == cell) { return none }

  // If the mouth is lower than the level, it has to be the pipe's floor that holds the water back.
  min_floor = if is_surface_at_level { bottomless } else { level }

  // The way may come by one culvert and go on by another. The one that brings the water comes
  // first.
  (before, after) = survey.flood.beside_low_spot(reached)
  for other in [before, after] {
    if other == cell { continue }
    if drawn.open_culvert(cell, other, level, min_floor) is some(index) { return :culvert(index) }
  }

  none
}

// How the water gets into a neighborhood.
pub data Trace {
  // The first of its cells to flood.
  entry: Cell,
  arrival: Arrival,
  // The cells from the sea to `entry`.
  way: List<Cell>,
}

// Returns none if the sea doesn't reach the neighborhood at any level.
pub fn trace_into(water: Flood, neighborhood: Area) -> Trace? {
  claim (result is none)
    == every cell: Cell { not neighborhood.has(cell) or water.at(cell) is none }
  claim if result is some(found) {
    neighborhood.has(found.entry)
      and water.at(found.entry) == found.arrival
      and found.way == water.way_in(found.entry)
      and floods_no_earlier(water, neighborhood, found.arrival.level)
  }

  (entry, arrival) = try first_to_flood(water, neighborhood)
  Trace { entry, arrival, way: water.way_in(entry) }
}

pub spec fn floods_no_earlier(water: Flood, area: Area, level: Level) -> Bool {
  every cell: Cell {
    if area.has(cell) and water.at(cell) is some(arrival) { level <= arrival.level }
  }
}

// Of cells that flood together, this returns the one that's nearest the sea by the water's way.
fn first_to_flood(water: Flood, area: Area) -> (Cell, Arrival)? {
  claim if result is some((cell, arrival)) { area.has(cell) and water.at(cell) == arrival }
  claim every cell: Cell {
    if area.has(cell) { is_no_later(result, water.at(cell)) }
  }

  var first: (Cell, Arrival)? = none
  for row in area.northwest.row..area.southeast.row + 1 {
    invariant if first is some((cell, arrival)) { area.has(cell) and water.at(cell) == arrival }

    for column in area.northwest.column..area.southeast.column + 1 {
      invariant every cell: Cell {
        if area.has(cell) and (cell.row < row or (cell.row == row and cell.column < column)) {
          is_no_later(first, water.at(cell))
        }
      }

      arrival = water.at(Cell { column, row }) else continue
      if first is some((_, best)) and (best.level, best.steps) <= (arrival.level, arrival.steps) {
        continue
      }

      first = (Cell { column, row }, arrival)
    }
  }

  first
}

spec fn is_no_later(first: (Cell, Arrival)?, other: Arrival?) -> Bool {
  arrival = other else return true
  first is some((_, best)) and best.level <= arrival.level
}

// Returns the cells of the way that have no data and no barrier on them, in order.
pub fn missing_data_on(survey: Survey, found: Trace) -> List<Cell> {
  claim every cell: Cell {
    result.has(cell) == (found.way.has(cell) and is_hole(survey, cell))
  }

  found.way.filter(cell => survey.flood.terrain.surface.at(cell) == bottomless)
}

spec fn is_hole(survey: Survey, cell: Cell) -> Bool {
  survey.map.ground.has(cell)
    and survey.map.ground.at(cell) == bottomless
    and every wall in survey.sketch.barriers { not wall.cells.has(cell) }
}

// Names the culverts that the way goes through, in order.
pub fn culverts_on(survey: Survey, found: Trace) -> List<Text> {
  var names = List<Text>()
  for i in 1..found.way.size {
    used = survey.sketch.value.open_culvert(found.way[i - 1], found.way[i], found.arrival.level)
    if used is some(index) { names.push(survey.sketch.value.name(:culvert(index))) }
  }

  names
}

// The low spots that control the flooding, and the water's way into a neighborhood.
import ./flood { Arrival, Culvert, Flood }
import ./grid { Area, Cell }
import ./heights { Level }
import ./sketch { Feature }
import ./survey { Survey }

// A low spot, and the ground behind it that's lower. All of that floods when the sea gets to
// `level`.
pub data LowSpot { cell: Cell, level: Level, cells_behind: Size, deepest: Cell }

// Whether the cell is lower than the spot, and gets its water from there.
pub spec fn LowSpot.holds_back(self, water: Flood, cell: Cell) -> Bool {
  water.at(cell) is some(arrival)
    and arrival.low_spot == @cell
    and arrival.level == @level
    and water.terrain.surface.has(cell)
    and water.terrain.surface.at(cell) < @level
}

// Whether the cell is lower than the level that floods it.
pub spec fn is_hollow(water: Flood, cell: Cell) -> Bool {
  water.terrain.surface.has(cell)
    and water.at(cell) is some(arrival)
    and water.terrain.surface.at(cell) < arrival.level
}

// Whether the spot holds water back from the cell, and its deepest cell is at least as low.
pub spec fn LowSpot.covers(self, water: Flood, cell: Cell) -> Bool {
  @holds_back(water, cell)
    and water.terrain.surface.has(@deepest)
    and water.terrain.surface.at(@deepest) <= water.terrain.surface.at(cell)
}

spec fn is_listed(spots: Map<Cell, LowSpot>, water: Flood, cell: Cell) -> Bool {
  water.at(cell) is some(arrival)
    and spots.get(arrival.low_spot) is some(spot)
    and spot.covers(water, cell)
}

// Lists every low spot that holds water back, those with the most cells behind them first.
pub fn list(survey: Survey) -> List<LowSpot> {
  claim every spot in result { spot.holds_back(survey.flood, spot.deepest) }
  claim every cell: Cell {
    if is_hollow(survey.flood, cell) {
      any spot in result { spot.covers(survey.flood, cell) }
    }
  }

  surface = survey.flood.terrain.surface
  var spots = Map<Cell, LowSpot>()
  for row in 0..surface.rows {
    invariant every key, spot in spots {
      spot.cell == key and spot.holds_back(survey.flood, spot.deepest)
    }

    invariant every cell: Cell {
      if is_hollow(survey.flood, cell) and cell.row < row { is_listed(spots, survey.flood, cell) }
    }

    for column in 0..surface.columns {
      invariant every key, spot in spots {
        spot.cell == key and spot.holds_back(survey.flood, spot.deepest)
      }

      invariant every cell: Cell {
        if is_hollow(survey.flood, cell)
            and (cell.row < row or (cell.row == row and cell.column < column)) {
          is_listed(spots, survey.flood, cell)
        }
      }

      cell = Cell { column, row }
      arrival = survey.flood.at(cell) else continue
      if surface.at(cell) == arrival.level { continue }

      proof flood.a_low_spot_has_its_level(survey.flood, cell)
      proof if spots.get(arrival.low_spot) is some(known) {
        flood.a_low_spot_has_its_level(survey.flood, known.deepest)
      }

      edit spot = spots.get_or_insert(arrival.low_spot, LowSpot {
        cell: arrival.low_spot,
        level: arrival.level,
        cells_behind: 0,
        deepest: cell,
      })

      spot.cells_behind += 1
      if surface.at(cell) < surface.at(spot.deepest) { spot.deepest = cell }
    }
  }

  var sorted = spots.values()
  sorted.sort_by(spot => (-spot.cells_behind, spot.level))
  sorted
}

// Says what the water gets over or through at a low spot, such as "levee 2" or "ground".
pub fn describe(survey: Survey, cell: Cell, level: Level) -> Text {
  feature = feature_at(survey, cell, level) else return "ground"
  survey.sketch.value.name(feature)
}

// Returns none if the low spot is natural ground.
fn feature_at(survey: Survey, cell: Cell, level: Level) -> Feature? {
  // What's named is exactly as high as the level. A culvert is as high as its floor or its mouth.
  claim if survey.flood.terrain.is_under(cell, level)
      and survey.flood.terrain.stands_at(cell, level) {
    match result {
      none => survey.map.ground.at(cell) == level
      some(:barrier(index)) => sketch.has_crest(survey.sketch.barriers[index], cell, level)
      some(:culvert(index)) => {
        pipe = survey.sketch.culverts[index]
        (pipe.from == cell or pipe.to == cell)
          and max(pipe.invert, survey.flood.terrain.surface.at(cell)) == level
      }
      some(:sea(_)) => false
    }
  }

  drawn = survey.sketch.value
  surface = survey.flood.terrain.surface.at(cell)
  if surface == level and surface > survey.map.ground.at(cell) {
    wall = drawn.highest_barrier_in(Area.of(cell)) else panic("only a barrier raises the ground")
    return :barrier(wall)
  }

  // Several culverts may share the mouth, so the one that brings the water comes first.
  source = survey.flood.at(cell)?.from else cell
  inlet = drawn.culverts.find_where(
    pipe => runs_between(pipe, source, cell) and max(pipe.invert, surface) == level
  )
  :culvert(
    try (inlet else drawn.culverts.find_where(
      pipe => (pipe.from == cell or pipe.to == cell) and max(pipe.invert, surface) == level
    ))
  )
}

fn runs_between(pipe: Culvert, a: Cell, b: Cell) -> Bool {
  (pipe.from, pipe.to) == (a, b) or (pipe.from, pipe.to) == (b, a)
}

// How the water gets into a neighborhood.
pub data Trace {
  // The first of its cells to flood.
  entry: Cell,
  arrival: Arrival,
  // The cells from the sea to `entry`.
  way: List<Cell>,
}

// Returns none if the sea doesn't reach the neighborhood at any level.
pub fn trace_into(water: Flood, neighborhood: Area) -> Trace? {
  claim (result is none)
    == every cell: Cell { not neighborhood.has(cell) or water.at(cell) is none }
  claim if result is some(found) {
    neighborhood.has(found.entry)
      and water.at(found.entry) == found.arrival
      and found.way == water.way_in(found.entry)
      and floods_no_earlier(water, neighborhood, found.arrival.level)
  }

  (entry, arrival) = try first_to_flood(water, neighborhood)
  Trace { entry, arrival, way: water.way_in(entry) }
}

pub spec fn floods_no_earlier(water: Flood, area: Area, level: Level) -> Bool {
  every cell: Cell {
    if area.has(cell) and water.at(cell) is some(arrival) { level <= arrival.level }
  }
}

// Of cells that flood together, this returns the one that's nearest the sea by the water's way.
fn first_to_flood(water: Flood, area: Area) -> (Cell, Arrival)? {
  claim if result is some((cell, arrival)) { area.has(cell) and water.at(cell) == arrival }
  claim every cell: Cell {
    if area.has(cell) { is_no_later(result, water.at(cell)) }
  }

  var first: (Cell, Arrival)? = none
  for row in area.northwest.row..area.southeast.row + 1 {
    invariant if first is some((cell, arrival)) { area.has(cell) and water.at(cell) == arrival }

    for column in area.northwest.column..area.southeast.column + 1 {
      invariant every cell: Cell {
        if area.has(cell) and (cell.row < row or (cell.row == row and cell.column < column)) {
          is_no_later(first, water.at(cell))
        }
      }

      arrival = water.at(Cell { column, row }) else continue
      if first is some((_, best)) and (best.level, best.steps) <= (arrival.level, arrival.steps) {
        continue
      }

      first = (Cell { column, row }, arrival)
    }
  }

  first
}

spec fn is_no_later(first: (Cell, Arrival)?, other: Arrival?) -> Bool {
  arrival = other else return true
  first is some((_, best)) and best.level <= arrival.level
}

// Names the culverts that the way goes through, in order.
pub fn culverts_on(survey: Survey, found: Trace) -> List<Text> {
  var names = List<Text>()
  for i in 1..found.way.size {
    used = open_culvert(survey.sketch.culverts, found.way[i - 1], found.way[i], found.arrival.level)
    if used is some(index) { names.push(survey.sketch.value.name(:culvert(index))) }
  }

  names
}

// Finds a culvert that carries water at `level` between the two cells.
fn open_culvert(culverts: [Culvert], a: Cell, b: Cell, level: Level) -> Size? {
  claim if result is some(index) {
    culverts[index].joins(a, b) and culverts[index].invert <= level
  } else {
    not any pipe in culverts { pipe.joins(a, b) and pipe.invert <= level }
  }

  culverts.find_where(pipe => runs_between(pipe, a, b) and pipe.invert <= level)
}

// The water's way into a neighborhood, and what's on that way.
import ./flood { Arrival, Flood }
import ./grid { Area, Cell }
import ./heights { Level, bottomless }
import ./survey { Survey }

// How the water gets into a neighborhood.
pub data Trace {
  // The first of its cells to flood.
  entry: Cell,
  arrival: Arrival,
  // The cells from the sea to `entry`.
  way: List<Cell>,
}

// Returns none if the sea doesn't reach the neighborhood at any level.
pub fn trace_into(water: Flood, neighborhood: Area) -> Trace? {
  claim (result is none)
    == every cell: Cell { not neighborhood.has(cell) or water.at(cell) is none }
  claim if result is some(found) {
    neighborhood.has(found.entry)
      and water.at(found.entry) == found.arrival
      and found.way == water.way_in(found.entry)
      and floods_no_earlier(water, neighborhood, found.arrival.level)
  }

  (entry, arrival) = try first_to_flood(water, neighborhood)
  Trace { entry, arrival, way: water.way_in(entry) }
}

pub spec fn floods_no_earlier(water: Flood, area: Area, level: Level) -> Bool {
  every cell: Cell {
    if area.has(cell) and water.at(cell) is some(arrival) { level <= arrival.level }
  }
}

// Of cells that flood together, this returns the one that's nearest the sea by the water's way.
fn first_to_flood(water: Flood, area: Area) -> (Cell, Arrival)? {
  claim if result is some((cell, arrival)) { area.has(cell) and water.at(cell) == arrival }
  claim every cell: Cell {
    if area.has(cell) { is_no_later(result, water.at(cell)) }
  }

  var first: (Cell, Arrival)? = none
  for row in area.northwest.row..area.southeast.row + 1 {
    invariant if first is some((cell, arrival)) { area.has(cell) and water.at(cell) == arrival }

    for column in area.northwest.column..area.southeast.column + 1 {
      invariant every cell: Cell {
        if area.has(cell) and (cell.row < row or (cell.row == row and cell.column < column)) {
          is_no_later(first, water.at(cell))
        }
      }

      arrival = water.at(Cell { column, row }) else continue
      if first is some((_, best)) and (best.level, best.steps) <= (arrival.level, arrival.steps) {
        continue
      }

      first = (Cell { column, row }, arrival)
    }
  }

  first
}

spec fn is_no_later(first: (Cell, Arrival)?, other: Arrival?) -> Bool {
  arrival = other else return true
  first is some((_, best)) and best.level <= arrival.level
}

// Returns the cells of the way that have no data and no barrier on them, in order.
pub fn missing_data_on(survey: Survey, found: Trace) -> List<Cell> {
  claim every cell: Cell {
    result.has(cell) == (found.way.has(cell) and is_hole(survey, cell))
  }

  found.way.filter(cell => survey.flood.terrain.surface.at(cell) == bottomless)
}

spec fn is_hole(survey: Survey, cell: Cell) -> Bool {
  survey.map.ground.has(cell)
    and survey.map.ground.at(cell) == bottomless
    and every wall in survey.sketch.barriers { not wall.cells.has(cell) }
}

// Names the culverts that the way goes through, in order.
pub fn culverts_on(survey: Survey, found: Trace) -> List<Text> {
  var names = List<Text>()
  for i in 1..found.way.size {
    used = survey.sketch.value.open_culvert(found.way[i - 1], found.way[i], found.arrival.level)
    if used is some(index) { names.push(survey.sketch.value.name(:culvert(index))) }
  }

  names
}

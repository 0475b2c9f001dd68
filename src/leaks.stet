// The leaks into a neighborhood, as they're listed, marked and exported.
import graph
import ./divide { Inlet }
import ./grid { Area, Cell }
import ./heights { Level, bottomless }
import ./low_spots
import ./survey { Survey }

// A cell that leaks, or a culvert's place, and the sea level at which it opens.
pub data Spot { cell: Cell, height: Level }

// One culvert, or a stretch of cells. Its spots are in order by row and then column, and the leak
// is at the first of the lowest.
pub data Leak { name: Text, spots: List<Spot>, lowest: Spot }

// Why the leaks are unknown.
pub table Doubt   | reason: Str {
  no_open_sea     | "the sea isn't marked or a barrier covers a mark"
  no_neighborhood | "no neighborhood is selected"
  holds_sea_mark  | "the neighborhood holds a sea mark"
  always_floods   | "the neighborhood floods at any level"
}

pub type Finding = known(List<Leak>) | unknown(Doubt)

// The lowest leak comes first. Ties go north, then west, then to the earlier culvert.
pub fn find(survey: Survey, neighborhood: Area?, sea_level: Level) -> Finding {
  if survey.blocked_sea_mark() is not none { return :unknown(:no_open_sea) }
  if survey.sketch.sea.is_empty() { return :unknown(:no_open_sea) }
  area = neighborhood else return :unknown(:no_neighborhood)
  if survey.sketch.sea.any(mark => area.has(mark)) { return :unknown(:holds_sea_mark) }
  if low_spots.trace_into(survey.flood, area)?.arrival.level == bottomless {
    return :unknown(:always_floods)
  }

  openings = divide.openings(survey.flood.terrain, area, sea_level)
  var leaks = stretches(survey, openings.cells)
  for inlet in openings.inlets { leaks.push(culvert_leak(survey, inlet)) }
  leaks.sort_by(leak => (leak.lowest.height, leak.lowest.cell.row, leak.lowest.cell.column))
  :known(leaks)
}

fn culvert_leak(survey: Survey, inlet: Inlet) -> Leak {
  (pipe, surface) = (survey.sketch.culverts[inlet.culvert], survey.flood.terrain.surface)
  height = max(pipe.invert, max(surface.at(pipe.from), surface.at(pipe.to)))
  spot = Spot { cell: inlet.mouth, height }
  Leak { name: survey.sketch.value.name(:culvert(inlet.culvert)), spots: [spot], lowest: spot }
}

// Groups the cells that touch by sides or corners, and have one name.
fn stretches(survey: Survey, cells: [Cell]) -> List<Leak> {
  walls = raising_barriers(survey)
  var leaks = List<Leak>(), left = Set.of(cells)
  for first in cells {
    if not left.has(first) { continue }

    wall = walls.get(first)
    stretch = graph.reachable([first], cell => {
      around(cell).filter(next => left.has(next) and walls.get(next) == wall)
    })

    for cell in stretch { _ = left.swap_remove(cell) }
    spots = stretch.keys()
      .sorted_by(cell => (cell.row, cell.column))
      .map(cell => Spot { cell, height: survey.flood.terrain.surface.at(cell) })
    leaks.push(Leak {
      name: if wall is some(index) { survey.sketch.value.name(:barrier(index)) } else { "ground" },
      lowest: spots.min_by(spot => spot.height) else panic("a stretch has its first cell"),
      spots,
    })
  }

  leaks
}

fn around(cell: Cell) -> List<Cell> {
  var cells = List<Cell>()
  for row in cell.row - 1..=cell.row + 1 {
    for column in cell.column - 1..=cell.column + 1 { cells.push(Cell { column, row }) }
  }

  cells
}

// Finds the highest barrier on each cell that any raises. Of two that tie, it's the later one, as
// for a low spot.
fn raising_barriers(survey: Survey) -> Map<Cell, Size> {
  var walls = Map<Cell, Size>()
  for index, wall in survey.sketch.barriers {
    for i, station in wall.stations {
      (cell, crest) = (station.cell, wall.crest_at(i))
      if crest == survey.flood.terrain.surface.at(cell) and crest > survey.map.ground.at(cell) {
        walls[cell] = index
      }
    }
  }

  walls
}

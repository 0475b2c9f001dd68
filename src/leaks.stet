// The leaks into a neighborhood, as they're listed, marked and exported.
import graph
import ./divide { Inlet }
import ./grid { Area, Cell }
import ./heights { Level, bottomless }
import ./sketch { Feature }
import ./survey { Survey }
import ./tracing

// A cell that leaks, or a culvert's place, and the sea level at which it opens.
pub data Opening { cell: Cell, height: Level }

// One culvert, or a stretch of cells. Its openings are in order by row and then column, and the
// leak is at the first of the lowest.
pub data Leak { name: Text, openings: List<Opening>, lowest: Opening }

// Why the leaks are unknown.
pub table Doubt   | reason: Str {
  no_open_sea     | "the sea isn't marked or a barrier covers a mark"
  no_neighborhood | "no neighborhood is selected"
  holds_sea_mark  | "the neighborhood holds a sea mark"
  always_floods   | "the neighborhood floods at any level"
}

pub type Finding = known(List<Leak>) | unknown(Doubt)

pub spec fn has_opening(leaks: [Leak], cell: Cell) -> Bool {
  any leak in leaks {
    any opening in leak.openings { opening.cell == cell }
  }
}

// The lowest leak comes first. Ties go north, then west, then to the earlier culvert.
pub fn find(survey: Survey, neighborhood: Area?, sea_level: Level) -> Finding {
  // Its openings are exactly the cells that have to be closed, and the mouths of the culverts that
  // do.
  claim if result is :known(found) {
    neighborhood is some(area) and every cell: Cell {
      all = divide.openings(survey.flood.terrain, area, sea_level)
      has_opening(found, cell)
        == (all.cells.has(cell) or any inlet in all.inlets { inlet.mouth == cell })
    }
  }

  // A sea that's walled in at its mark never looks like good news.
  claim if result is :known(_) { survey.has_open_sea() }

  if survey.sea_problem() is not none { return :unknown(:no_open_sea) }
  area = neighborhood else return :unknown(:no_neighborhood)
  if survey.sketch.sea.any(mark => area.has(mark)) { return :unknown(:holds_sea_mark) }
  if tracing.trace_into(survey.flood, area)?.arrival.level == bottomless {
    return :unknown(:always_floods)
  }

  to_close = divide.openings(survey.flood.terrain, area, sea_level)
  var leaks = stretches(survey, to_close.cells)
  for done, inlet in to_close.inlets {
    invariant every cell: Cell {
      has_opening(leaks, cell)
        == (to_close.cells.has(cell) or any i in 0..done { to_close.inlets[i].mouth == cell })
    }

    leaks.push(culvert_leak(survey, inlet))
  }

  leaks.sort_by(leak => (leak.lowest.height, leak.lowest.cell.row, leak.lowest.cell.column))
  :known(leaks)
}

fn culvert_leak(survey: Survey, inlet: Inlet) -> Leak {
  (pipe, surface) = (survey.sketch.culverts[inlet.culvert], survey.flood.terrain.surface)
  height = max(pipe.invert, max(surface.at(pipe.from), surface.at(pipe.to)))
  opening = Opening { cell: inlet.mouth, height }
  Leak {
    name: survey.sketch.value.name(:culvert(inlet.culvert)),
    openings: [opening],
    lowest: opening,
  }
}

// Groups the cells that touch by sides or corners, and have one name.
fn stretches(survey: Survey, cells: [Cell]) -> List<Leak> {
  claim every cell: Cell { has_opening(result, cell) == cells.has(cell) }

  walls = survey.raising_barriers(survey.map.ground.area())
  var leaks = List<Leak>(), left = Set.of(cells)
  for done, first in cells {
    invariant every cell: Cell {
      cells.has(cell) == (left.has(cell) or has_opening(leaks, cell))
    }

    invariant every i in 0..done { not left.has(cells[i]) }

    if not left.has(first) { continue }

    wall = walls.get(first)
    stretch = graph.reachable([first], cell => {
      around(cell).filter(next => left.has(next) and walls.get(next) == wall)
    })

    prove every cell in stretch { left.has(cell) }
    spec before = left
    for taken in stretch {
      invariant every cell: Cell {
        left.has(cell) == (before.has(cell) and (_rest.has(cell) or not stretch.has(cell)))
      }

      _ = left.swap_remove(taken)
    }

    openings = stretch.keys()
      .sorted_by(cell => (cell.row, cell.column))
      .map(cell => Opening { cell, height: survey.flood.terrain.surface.at(cell) })
    prove every cell: Cell {
      stretch.has(cell) == any opening in openings { opening.cell == cell }
    }

    leaks.push(Leak {
      name: survey.sketch.value.name_or_ground(wall.map(index => Feature.barrier(index))),
      lowest: openings.min_by(opening => opening.height) else panic("a stretch has its first cell"),
      openings,
    })
  }

  leaks
}

fn around(cell: Cell) -> List<Cell> {
  var cells = List<Cell>()
  for row in cell.row - 1..=cell.row + 1 {
    for column in cell.column - 1..=cell.column + 1 { cells.push(Cell { column, row }) }
  }

  cells
}

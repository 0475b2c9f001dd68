// The files that an export writes.
import csv
import ./ascii_grid
import ./grid { Area, Cell }
import ./heights { Level, bottomless }
import ./leaks
import ./low_spot_names
import ./low_spots
import ./survey { Survey }

// A grid has no way to hold a pipe, so the culverts have a file of their own.
pub table Report | file_name: Str {
  edited_map     | "edited.asc"
  flood_levels   | "flood-levels.asc"
  low_spots      | "low-spots.csv"
  culverts       | "culverts.csv"
  leaks          | "leaks.csv"
}

// The sea has to be marked, or some cells would have no flooding level. Only the leaks depend on
// the neighborhood and the sea level.
pub fn Report.text(self, survey: Survey, neighborhood: Area?, sea_level: Level) -> Text {
  require not survey.sketch.sea.is_empty()

  match self {
    :edited_map => ascii_grid.write(survey.map.value, cell => survey.flood.terrain.surface.at(cell))
    :flood_levels => ascii_grid.write(survey.map.value, cell => {
      survey.flood.at(cell)?.level else panic("a high enough sea reaches every cell")
    })
    :low_spots => low_spot_table(survey)
    :culverts => culvert_table(survey)
    :leaks => leak_table(survey, neighborhood, sea_level)
  }
}

fn low_spot_table(survey: Survey) -> Text {
  var rows = csv.Writer.for_programs(',', line_ending: :lf)
  rows.write_row(["low_spot", "level", "column", "row", "x", "y", "cells_behind", "lowest_ground"])
  for spot in low_spots.list(survey) {
    rows.write_cell(low_spot_names.name_on_way_to(survey, spot.deepest))
    rows.write_cell("{spot.level}")
    write_place(edit rows, survey, spot.cell)
    rows.write_cell("{spot.cells_behind}")
    rows.write_cell(if spot.lowest_ground == bottomless { "" } else { "{spot.lowest_ground}" })
    rows.end_row()
  }

  rows.take_text()
}

fn culvert_table(survey: Survey) -> Text {
  var rows = csv.Writer.for_programs(',', line_ending: :lf)
  rows.write_row(
    "culvert invert column_1 row_1 x_1 y_1 column_2 row_2 x_2 y_2".words().map(name => "{name}")
  )
  for index, pipe in survey.sketch.culverts {
    rows.write_cell(survey.sketch.value.name(:culvert(index)))
    rows.write_cell("{pipe.invert}")
    write_place(edit rows, survey, pipe.from)
    write_place(edit rows, survey, pipe.to)
    rows.end_row()
  }

  rows.take_text()
}

fn leak_table(survey: Survey, neighborhood: Area?, sea_level: Level) -> Text {
  found = match leaks.find(survey, neighborhood, sea_level) {
    :known(list) => list
    :unknown(doubt) => return "The leaks are unknown: {doubt.reason}.\n"
  }

  var rows = csv.Writer.for_programs(',', line_ending: :lf)
  rows.write_row(["leak", "what", "height", "column", "row", "x", "y", "sea_level"])
  for index, leak in found {
    for opening in leak.openings {
      for text in ["{index + 1}", leak.name, "{opening.height}"] { rows.write_cell(text) }
      write_place(edit rows, survey, opening.cell)
      rows.write_cell("{sea_level}")
      rows.end_row()
    }
  }

  rows.take_text()
}

fn write_place(edit rows: csv.Writer, survey: Survey, cell: Cell) {
  (x, y) = survey.map.value.center_of(cell)
  for text in ["{cell.column}", "{cell.row}", "{x}", "{y}"] { rows.write_cell(text) }
}

import ./helpers { Place, Step, cell, meters, survey_from }
import ./scenes { Model, Scene }
import ./sketch { Sketch }

// The sea is marked in the northwest corner.
fn leaking_cells(rows: [Str], neighborhood: Area, sea_level: Level) -> List<Cell> {
  terrain = survey_from(rows, Sketch { sea: [cell(0, 0)] }).flood.terrain
  openings(terrain, neighborhood, sea_level).cells.sorted_by(place => (place.row, place.column))
}

test "of two lines, the higher one leaks" {
  town = Area.between(cell(4, 0), cell(4, 1))
  expect leaking_cells(["-1 2 0 3 0", "-1 2 0 3 0"], town, 3) == [cell(3, 0), cell(3, 1)]
  expect leaking_cells(["-1 2 0 3 0", "-1 2 0 1 0"], town, 3) == [cell(1, 0), cell(1, 1)]
  expect leaking_cells(["-1 2 0 3 0", "-1 2 0 3 0"], town, 2.999).is_empty()
}

test "a neighborhood's own edge leaks if the ground rises all the way to it" {
  expect leaking_cells(["-1 0 1 2 3"], Area.between(cell(3, 0), cell(4, 0)), 3) == [cell(3, 0)]
}

test "a sea mark leaks if the ground falls all the way from it" {
  expect leaking_cells(["2 1 0"], Area.of(cell(2, 0)), 3) == [cell(0, 0)]
}

test "with no culverts, closing the cells keeps it dry, and each floods it at its own height" (
  scene: Scene,
  corners: (Place, Place),
  step: Step,
) {
  survey = scene.survey()
  (town, sea_level) = (Area.between(corners.0.cell(), corners.1.cell()), meters(step))
  model = Model { ..Model.of(survey), culverts: [] }
  cells = openings(survey.flood.terrain, town, sea_level).cells
  expect not model.floods(town, sea_level, cells)
  for place in cells {
    expect model.surface[place] <= sea_level
    expect model.floods(town, model.surface[place], cells.filter(other => other != place))
  }
}

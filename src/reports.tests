import ./flood { Culvert }
import ./helpers { cell, dipped_dike, levee, piped_dike, survey_of, twin_pipes }
import ./scenes { Model, Scene }

// Exports a file that depends on neither the neighborhood nor the sea level.
pub fn exported(report: Report, survey: Survey) -> Text { report.text(survey, none, 0) }

pub fn low_spot_rows(survey: Survey) -> List<Text> {
  exported(:low_spots, survey).lines()[1..].map(line => "{line}")
}

// Writes a cell of a generated map, which is 5 rows of 10 m from x 1000 and y 2000.
fn place_text(place: Cell) -> Text {
  "{place.column},{place.row},{1005 + 10 * place.column},{2045 - 10 * place.row}"
}

// A levee closes the coast, and a culvert under it lets the sea into the nearer of two basins.
fn harbor() -> Survey {
  pipe = Culvert { from: cell(0, 1), to: cell(2, 1), invert: 0.75 }
  survey_of(["-1 0 0 2 1", "-1 0 0 3 0"], [levee([cell(1, 0), cell(1, 1)], 2.5)], [pipe])
}

const header = "ncols 5\nnrows 2\nxllcorner 1000\nyllcorner 2000\ncellsize 10\nNODATA_value -9999\n"
const leak_header = "leak,what,height,column,row,x,y,sea_level\n"

expect exported(:edited_map, harbor()) == "{header}-1 2.5 0 2 1\n-1 2.5 0 3 0\n"
expect exported(:flood_levels, harbor()) == "{header}-1 2.5 0.75 2 2\n-1 2.5 0.75 3 2\n"

expect exported(:low_spots, harbor()) == """
  low_spot,level,column,row,x,y,cells_behind,lowest_ground
  culvert 1,0.750,2,1,1025,2005,2,0.000
  ground,2.000,3,0,1035,2015,2,0.000

  """

expect exported(:culverts, harbor()) == """
  culvert,invert,column_1,row_1,x_1,y_1,column_2,row_2,x_2,y_2
  culvert 1,0.750,0,1,1005,2005,2,1,1025,2005

  """

test "the lowest ground behind a spot counts the barriers that are on it" {
  survey = survey_of(["-1 5 0 2"], [levee([cell(2, 0)], 1.5)])
  expect low_spot_rows(survey) == ["ground,5.000,1,0,1015,2005,2,1.500"]
}

test "a culvert inside a basin has no row" {
  pipe = Culvert { from: cell(3, 0), to: cell(7, 0), invert: 2 }
  survey = survey_of(["-1 0 2 0 0 0 0 0"], culverts: [pipe])
  expect low_spot_rows(survey) == ["ground,2.000,2,0,1025,2005,5,0.000"]
}

test "each of twin pipes has the whole basin's count and lowest ground" {
  expect low_spot_rows(twin_pipes())
    == ["culvert 1,1.000,3,2,1035,2025,25,-0.500", "culvert 2,1.000,3,3,1035,2015,25,-0.500"]
}

test "a dip that spills into two basins has a row for each" {
  survey = survey_of(["9 9 1 9", "-1 0 2 9", "9 9 0 -1"], sea: [cell(0, 1)])
  expect low_spot_rows(survey)
    == ["ground,2.000,2,1,1025,2015,2,-1.000", "ground,2.000,2,1,1025,2015,1,1.000"]
}

test "a cell with no data stays so, and has no lowest ground" {
  survey = survey_of([". -1 2 ."])
  expect low_spot_rows(survey) == ["ground,2.000,2,0,1025,2005,1,"]
  expect exported(:edited_map, survey).ends_with("-9999\n-9999 -1 2 -9999\n")
  expect exported(:flood_levels, survey).ends_with("-9999\n-9999 -1 2 2\n")
}

test "the exported grids match a slow model" (scene: Scene) {
  survey = scene.survey()
  model = Model.of(survey)
  edited = ascii_grid.parse(exported(:edited_map, survey))
  levels = ascii_grid.parse(exported(:flood_levels, survey))
  expect edited.placement == survey.map.placement and levels.placement == survey.map.placement
  for place in model.cells {
    expect edited.ground.at(place) == model.surface[place]
    expect levels.ground.at(place) == model.levels[place]
  }
}

test "the table of low spots has each row's whole basin, as the model has it" (scene: Scene) {
  survey = scene.survey()
  model = Model.of(survey)
  expect low_spot_rows(survey) == low_spots.list(survey).map(spot => {
    behind = model.basin_of(spot.deepest)
    lowest = behind.map(place => model.surface[place]).min() else panic("it holds water back")
    level = model.levels[spot.cell]
    name = low_spot_names.name_on_way_to(survey, spot.deepest)
    depth = if lowest == bottomless { "" } else { "{lowest}" }
    "{name},{level},{place_text(spot.cell)},{behind.size},{depth}"
  })
}

test "the table of culverts has a row for each" (scene: Scene) {
  survey = scene.survey()
  rows = exported(:culverts, survey).lines()[1..].map(line => "{line}")
  expect rows.size == survey.sketch.culverts.size
  for i, pipe in survey.sketch.culverts {
    expect rows[i] == "culvert {i + 1},{pipe.invert},{place_text(pipe.from)},{place_text(pipe.to)}"
  }
}

test "the table of leaks has a row for each cell, with its own height" {
  expect Report.leaks.text(dipped_dike(), Area.of(cell(4, 2)), 1.999) == leak_header
  expect Report.leaks.text(dipped_dike(), Area.of(cell(4, 2)), 3) == """
    leak,what,height,column,row,x,y,sea_level
    1,ground,2.500,2,0,1025,2045,3.000
    1,ground,2.000,2,1,1025,2035,3.000
    2,ground,3.000,2,3,1025,2015,3.000

    """
}

test "a leaking culvert has one row, at its mouth on the neighborhood's side" {
  expect Report.leaks.text(piped_dike(), Area.of(cell(7, 2)), 2)
    == "{leak_header}1,culvert 1,0.500,3,1,1035,2035,2.000\n2,culvert 2,0.500,3,3,1035,2015,2.000\n"
}

test "if the leaks are unknown, their table is one line that says why" {
  survey = survey_of([". . 1"])
  (neighborhood, reason): (Area?, Str) = each(
    (none, "no neighborhood is selected"),
    (Area.of(cell(0, 0)), "the neighborhood holds a sea mark"),
    (Area.of(cell(1, 0)), "the neighborhood floods at any level"),
  )
  expect Report.leaks.text(survey, neighborhood, 3) == "The leaks are unknown: {reason}.\n"
}

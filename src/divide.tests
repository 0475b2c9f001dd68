import ./heights { Height }
import ./helpers { Place, cell, meters, survey_of }
import ./scenes { Model, Scene }

fn leaking_cells(rows: [Str], neighborhood: Area, sea_level: Level) -> List<Cell> {
  terrain = survey_of(rows).flood.terrain
  openings(terrain, neighborhood, sea_level).cells.sorted_by(place => (place.row, place.column))
}

test "of two lines, the higher one leaks" {
  town = Area.between(cell(4, 0), cell(4, 1))
  expect leaking_cells(["-1 2 0 3 0", "-1 2 0 3 0"], town, 3) == [cell(3, 0), cell(3, 1)]
  expect leaking_cells(["-1 2 0 3 0", "-1 2 0 1 0"], town, 3) == [cell(1, 0), cell(1, 1)]
  expect leaking_cells(["-1 2 0 3 0", "-1 2 0 3 0"], town, 2.999).is_empty()
}

test "a neighborhood's own edge leaks if the ground rises all the way to it" {
  expect leaking_cells(["-1 0 1 2 3"], Area.between(cell(3, 0), cell(4, 0)), 3) == [cell(3, 0)]
}

test "a sea mark leaks if the ground falls all the way from it" {
  expect leaking_cells(["2 1 0"], Area.of(cell(2, 0)), 3) == [cell(0, 0)]
}

test "on level ground, it's the gaps in a dike that leak" {
  (wall, gap) = ("-1 0 0 0 0 9 0 0 0 0 0", "-1 0 0 0 0 0 0 0 0 0 0")
  rows: [Str] = [wall, gap, wall, wall, gap, gap, gap, wall, gap]
  expect leaking_cells(rows, Area.of(cell(10, 3)), 3)
    == [i32(1), 4, 5, 6, 8].map(row => cell(5, row))
}

test "on level ground, neither a sea mark nor the neighborhood's own cell leaks" {
  expect leaking_cells(["0 0 0", "9 9 9"], Area.of(cell(2, 0)), 3) == [cell(1, 0)]
}

// The sea is marked at the west end of the row, and the neighborhood is the cell at its east end.
// Each culvert is given as the columns of its mouths, and its floor.
fn inlets_along(row: Str, pipes: [(i32, i32, Height)]) -> List<Inlet> {
  culverts =
    pipes.map(((from, to, invert)) => Culvert { from: cell(from, 0), to: cell(to, 0), invert })
  terrain = survey_of([row], culverts: culverts).flood.terrain
  openings(terrain, Area.of(cell(terrain.surface.columns - 1, 0)), 3).inlets
}

test "of culverts in a row, the one under the highest line leaks, whichever has the higher floor" {
  (outer, inner): (Height, Height) = each((1, 2), (2, 1), (1, 1))
  pipes: [(i32, i32, Height)] = [(0, 2, outer), (4, 2, inner)]
  expect inlets_along("0 5 0 4 0", pipes) == [Inlet { culvert: 0, mouth: cell(2, 0) }]
  expect inlets_along("0 4 0 5 0", pipes) == [Inlet { culvert: 1, mouth: cell(4, 0) }]
}

test "where culverts cross the line back and forth, the first to cross it leaks" {
  expect inlets_along("0 4 0 9 0 4 0", [(2, 6, 1), (4, 2, 2), (0, 4, 0)])
    == [Inlet { culvert: 2, mouth: cell(4, 0) }]
}

test "a culvert doesn't leak if it's too high, leads nowhere, or opens on a leaking cell" {
  expect inlets_along("0 5 0", [(0, 2, 3.001)]).is_empty()
  expect inlets_along("0 5 0 4 0", [(0, 2, 0)]).is_empty()
  expect inlets_along("0 0 2 0", [(0, 2, 0)]).is_empty()
}

fn box(corners: (Place, Place)) -> Area { Area.between(corners.0.cell(), corners.1.cell()) }

fn without(model: Model, inlets: [Inlet]) -> Model {
  var culverts = List<Culvert>()
  for index, pipe in model.culverts {
    if not inlets.any(inlet => inlet.culvert == index) { culverts.push(pipe) }
  }

  Model { ..model, culverts }
}

test "closing every opening keeps it dry, and leaving any one of them floods it" (
  scene: Scene,
  corners: (Place, Place),
) {
  survey = scene.survey()
  (model, town) = (Model.of(survey), box(corners))
  for sea_level in [0, 1, 2, 3, 5].map(whole => meters(whole)) {
    Openings { cells, inlets } = openings(survey.flood.terrain, town, sea_level)
    expect not without(model, inlets).floods(town, sea_level, cells)
    for inlet in inlets {
      expect without(model, inlets.filter(other => other != inlet)).floods(town, sea_level, cells)
    }

    // A cell needs no culvert to flood it, and no sea that's higher than itself.
    overland = Model { ..model, culverts: [] }
    for place in cells {
      expect model.surface[place] <= sea_level
      expect overland.floods(town, model.surface[place], cells.filter(other => other != place))
    }
  }
}

test "a leaking culvert runs from the sea's side of the divide, which no sea level moves" (
  scene: Scene,
  corners: (Place, Place),
) {
  survey = scene.survey()
  (model, town) = (Model.of(survey), box(corners))
  line = openings(survey.flood.terrain, town, 99).cells
  sea_side = Model { ..model, culverts: [] }.reached(99, line)
  for sea_level in [0, 1, 2, 3, 5].map(whole => meters(whole)) {
    Openings { cells, inlets } = openings(survey.flood.terrain, town, sea_level)
    expect cells == line.filter(place => model.surface[place] <= sea_level)
    for inlet in inlets {
      pipe = model.culverts[inlet.culvert]
      expect [pipe.from, pipe.to].filter(mouth => not sea_side.has(mouth)) == [inlet.mouth]
    }
  }
}

test "the neighborhood's own cell leaks only where the sea gets to it over lower ground" (
  scene: Scene,
  corners: (Place, Place),
) {
  survey = scene.survey()
  (model, town) = (Model { ..Model.of(survey), culverts: [] }, box(corners))
  if model.sea.any(mark => town.has(mark)) { return }

  for place in openings(survey.flood.terrain, town, 99).cells.filter(place => town.has(place)) {
    higher = model.cells.filter(other => {
      other != place and not model.sea.has(other) and model.surface[other] >= model.surface[place]
    })

    expect model.floods(Area.of(place), model.surface[place], higher)
  }
}

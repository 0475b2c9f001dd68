import ./flood { Culvert }
import ./heights { Height }
import ./helpers { Place, Step, Wall, cell, dipped_dike, levee, meters, piped_dike, survey_of }
import ./scenes { Model, Scene, crests_in }

// Gives each leak as its name, opening height, count of cells and place.
fn listed(survey: Survey, neighborhood: Area, sea_level: Level) -> List<Text> {
  :known(leaks) = find(survey, neighborhood, sea_level) else panic("the leaks are unknown")
  leaks.map(leak => {
    Opening { cell: place, height } = leak.lowest
    "{leak.name}, {heights.text(height)}, {leak.openings.size}, {place.column} {place.row}"
  })
}

fn only(column: i32, row: i32) -> Area { Area.of(cell(column, row)) }

test "a dike's dips leak as the sea gets to them" {
  expect listed(dipped_dike(), only(4, 2), 1.999).is_empty()
  expect listed(dipped_dike(), only(4, 2), 2) == ["ground, 2.00 m, 1, 2 1"]
  expect listed(dipped_dike(), only(4, 2), 3)
    == ["ground, 2.00 m, 2, 2 1", "ground, 3.00 m, 1, 2 3"]
}

test "a level stretch is at its northern cell, on the higher of two lines" {
  town = Area.between(cell(4, 0), cell(4, 1))
  expect listed(survey_of(["-1 2 0 3 0", "-1 2 0 3 0"]), town, 3) == ["ground, 3.00 m, 2, 3 0"]
  expect listed(survey_of(["-1 2 0 3 0", "-1 2 0 1 0"]), town, 3) == ["ground, 2.00 m, 2, 1 0"]
}

test "each pipe under the dike is a leak, and one behind it isn't" {
  expect listed(piped_dike(), only(7, 2), 0.999).is_empty()
  expect listed(piped_dike(), only(7, 2), 2)
    == ["culvert 1, 0.50 m, 1, 3 1", "culvert 2, 0.50 m, 1, 3 3"]
}

test "pipes that share a mouth are in the order they were drawn" {
  pipes = [i32(1), 0].map(row => Culvert { from: cell(0, row), to: cell(2, 0), invert: 0 })
  expect listed(survey_of(["-1 5 1", "-1 5 1"], culverts: pipes), only(2, 1), 2)
    == ["culvert 1, 1.00 m, 1, 2 0", "culvert 2, 1.00 m, 1, 2 0"]
}

test "cells that touch by corners are one stretch, until a road gives one another name" {
  rows: [Str] = ["-1 0 2", "0 1 0", "3 0 0"]
  expect listed(survey_of(rows), only(2, 2), 3) == ["ground, 1.00 m, 3, 1 1"]
  expect listed(survey_of(rows, [Wall(:road, [cell(2, 0)], [2.5])]), only(2, 2), 3)
    == ["ground, 1.00 m, 2, 1 1", "road 1, 2.50 m, 1, 2 0"]
}

test "a cell is named for the highest barrier that raises it, and the later of two that tie" {
  (crests, name): ([Height], Str) =
    each(([1, 2], "ground"), ([3, 2.5], "levee 1"), ([2.5, 3], "levee 2"), ([3, 3], "levee 2"))
  survey = survey_of(["-1 2 0"], crests.map(crest => levee([cell(1, 0)], crest)))
  expect listed(survey, only(2, 0), 3) is [leak] and leak.starts_with("{name},")
}

test "a neighborhood's own cell can leak" {
  expect listed(survey_of(["-1 0 1 2 3"]), Area.between(cell(3, 0), cell(4, 0)), 3)
    == ["ground, 2.00 m, 1, 3 0"]

  rows: [Str] = [". . . . . .", "-2 0 3 0 -1 4", "9 9 9 9 9 9"]
  expect listed(survey_of(rows, sea: [cell(0, 1)]), only(4, 1), 0) == ["ground, -1.00 m, 1, 4 1"]
}

test "the leaks are unknown without an open sea, and a neighborhood that could be kept dry" {
  expect find(survey_of(["0 1"], sea: []), only(1, 0), 3) == :unknown(:no_open_sea)
  expect find(survey_of(["0 1"], [levee([cell(0, 0)], 5)]), only(1, 0), 3) == :unknown(:no_open_sea)
  expect find(survey_of(["0 1"]), none, 3) == :unknown(:no_neighborhood)
  expect find(survey_of(["0 1"]), Area.between(cell(0, 0), cell(1, 0)), 3)
    == :unknown(:holds_sea_mark)
  expect find(survey_of([". . 1"]), Area.between(cell(1, 0), cell(2, 0)), 3)
    == :unknown(:always_floods)
}

fn name_of(survey: Survey, model: Model, place: Cell) -> Text {
  if model.surface[place] == survey.map.ground.at(place) { return "ground" }
  index = survey.sketch.barriers.find_last_where(
    wall => crests_in(wall, place).any(crest => crest == model.surface[place])
  )
  survey.sketch.value.name(:barrier(index else panic("only a barrier raises the ground")))
}

// Returns the stretch that has this cell, by row and then column.
fn stretch_of(survey: Survey, model: Model, leaking: [Cell], start: Cell) -> List<Cell> {
  alike = leaking.filter(place => name_of(survey, model, place) == name_of(survey, model, start))
  var stretch: List<Cell> = [start]
  for _ in alike {
    stretch = model.cells.filter(
      a => alike.has(a) and stretch.any(b => {
        (a.column - b.column).abs() <= 1 and (a.row - b.row).abs() <= 1
      })
    )
  }

  stretch
}

test "the openings are grouped, named and ordered as a slow model has them" (
  scene: Scene,
  corners: (Place, Place),
  step: Step,
) {
  survey = scene.survey()
  (model, town) = (Model.of(survey), Area.between(corners.0.cell(), corners.1.cell()))
  is_known = model.sea.all(mark => model.surface[mark] == survey.map.ground.at(mark))
    and not model.sea.any(mark => town.has(mark))
    and not model.floods(town, bottomless, [])
  found = find(survey, town, meters(step))
  expect (found is :known(_)) == is_known
  :known(leaks) = found else return

  // Listing them by place, and each place's culverts in turn, settles the ties.
  to_close = divide.openings(survey.flood.terrain, town, meters(step))
  var expected = List<Leak>()
  for place in model.cells {
    if to_close.cells.has(place) {
      openings = stretch_of(survey, model, to_close.cells, place)
        .map(other => Opening { cell: other, height: model.surface[other] })
      lowest = openings.sorted_by(opening => opening.height)[0]
      if lowest.cell == place {
        expected.push(Leak { name: name_of(survey, model, place), openings, lowest })
      }
    }

    for culvert, pipe in model.culverts {
      if not to_close.inlets.has(Inlet { culvert, mouth: place }) { continue }
      height = max(max(model.surface[pipe.from], model.surface[pipe.to]), pipe.invert)
      lowest = Opening { cell: place, height }
      expected.push(Leak { name: "culvert {culvert + 1}", openings: [lowest], lowest })
    }
  }

  expect leaks == expected.sorted_by(leak => leak.lowest.height)
}

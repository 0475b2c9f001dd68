import ./flood { Culvert }
import ./grid { Area }
import ./heights { Height }
import ./helpers { Step, cell, cells_of, generated_ground, map_of, survey_of }
import ./low_spot_names { name_on_way_to }
import ./scenes { Model, Scene }
import ./sketch { Sketch }
import ./tracing { culverts_on, trace_into }

// Gives each row of the list as its name, level and count of cells.
pub fn summary(survey: Survey) -> List<Text> {
  list(survey)
    .map(spot => "{name_on_way_to(survey, spot.deepest)} at {spot.level}: {spot.cells_behind}")
}

// Returns the cells that water would fill from `start`, while it stayed just below `level`.
fn filled_from(model: Model, start: Cell, level: Level) -> List<Cell> {
  var basin: List<Cell> = [start]
  loop {
    next = model.cells.first_where(place => {
      model.surface[place] < level
        and model.levels[place] == level
        and not basin.has(place)
        and basin.any(inside => model.links(inside, place, level))
    })

    basin.push(next else return basin)
  }
}

fn low_spot_of(survey: Survey, place: Cell) -> Cell? { survey.flood.at(place)?.low_spot }

fn is_inside_a_basin(model: Model, pipe: Culvert) -> Bool { model.basin_of(pipe.from).has(pipe.to) }

test "each basin is listed with its low spot, the largest first" {
  survey = survey_of(["-1 5 1 4 1 0 0", "-1 2 0 4 1 0 0", "-1 5 1 3 1 0 0"])
  expect list(survey) == [
    LowSpot { cell: cell(3, 2), level: 3, cells_behind: 9, lowest_ground: 0, deepest: cell(5, 0) },
    LowSpot { cell: cell(1, 1), level: 2, cells_behind: 3, lowest_ground: 0, deepest: cell(2, 1) },
  ]
}

test "a slope holds no water back" { expect list(survey_of(["-1 0 1 2 3"])).is_empty() }

test "a culvert with both mouths behind the dune isn't blamed" {
  (from, to) = each((cell(3, 0), cell(7, 0)), (cell(7, 0), cell(3, 0)))
  survey = survey_of(["-1 0 2 0 0 0 0 0"], culverts: [Culvert { from, to, invert: 2 }])

  found = trace_into(survey.flood, Area.of(cell(7, 0))) else panic("it floods")
  expect found.arrival.level == 2 and found.arrival.low_spot == cell(2, 0)
  expect culverts_on(survey, found).is_empty() and summary(survey) == ["ground at 2.000: 5"]
}

test "a culvert from one basin to another is the second one's low spot" {
  survey = survey_of(["-1 5 0 0 5 0 0 0"], culverts: [
    Culvert { from: cell(0, 0), to: cell(2, 0), invert: 1 },
    Culvert { from: cell(3, 0), to: cell(5, 0), invert: 1 },
  ])

  expect summary(survey) == ["culvert 2 at 1.000: 3", "culvert 1 at 1.000: 2"]
  expect list(survey).map(spot => spot.cell) == [cell(5, 0), cell(2, 0)]
}

test "with no culverts, the rows add up to the cells that are lower than their levels" (
  steps: [Step; 30],
) {
  ground = generated_ground(steps)
  survey = Survey.new(map_of(ground), Frozen.of(Sketch { sea: [cell(0, 0)] }))
  arrivals = cells_of(ground).filter_map(place => {
    arrival = try survey.flood.at(place)
    if ground.at(place) < arrival.level { arrival } else { none }
  })

  spots = list(survey)
  expect spots.sum(spot => spot.cells_behind) == arrivals.size
  for spot in spots {
    expect ground.at(spot.cell) == spot.level
    expect arrivals.count(arrival => arrival.low_spot == spot.cell)
      == spots.filter(row => row.cell == spot.cell).sum(row => row.cells_behind)
  }
}

test "twin culverts are both listed, each with all of the basin's cells" {
  pipes = [i32(0), 1].map(row => Culvert { from: cell(0, row), to: cell(2, row), invert: 1 })
  expect summary(survey_of(["-1 5 0 0", "-1 5 0 0"], culverts: pipes))
    == ["culvert 1 at 1.000: 4", "culvert 2 at 1.000: 4"]
}

test "every basin has one row for each spot that spills into it, with all its cells" (
  scene: Scene,
) {
  survey = scene.survey()
  model = Model.of(survey)
  hollows = model.cells.filter(place => model.is_hollow(place))
  spots = list(survey)
  expect spots.map(spot => (-spot.cells_behind, spot.level)).is_sorted()
  for place in hollows {
    basin = model.basin_of(place)
    expect spots.count(spot => spot.cell == low_spot_of(survey, place) and basin.has(spot.deepest))
      == 1
  }

  for spot in spots {
    basin = model.basin_of(spot.deepest)
    filled = filled_from(model, spot.cell, spot.level)
    expect model.levels[spot.cell] == spot.level and basin.all(place => filled.has(place))
    expect spot.cells_behind == basin.size

    fed = basin.filter(place => low_spot_of(survey, place) == spot.cell)
    expect fed.has(spot.deepest)
    expect fed.all(place => model.surface[spot.deepest] <= model.surface[place])
  }
}

// Such a culvert's mouth is a low spot of its own, and may split the basin.
test "a basin has one low spot, except across a culvert that enters at its level" (scene: Scene) {
  survey = scene.survey()
  model = Model.of(survey)
  hollows = model.cells.filter(place => model.is_hollow(place))
  for a in hollows {
    level = model.levels[a]
    mouths = survey.sketch.culverts
      .filter(pipe => pipe.invert == level and not is_inside_a_basin(model, pipe))
      .flat_map(pipe => [pipe.from, pipe.to])
    for b in hollows.filter(b => model.levels[b] == level and model.links(a, b, level)) {
      expect low_spot_of(survey, a) == low_spot_of(survey, b) or mouths.has(a) or mouths.has(b)
    }
  }
}

test "no trace or row blames a culvert with both mouths in one basin" (scene: Scene) {
  survey = scene.survey()
  model = Model.of(survey)
  blamed = model.cells.map(place => name_on_way_to(survey, place))
    + list(survey).map(spot => name_on_way_to(survey, spot.deepest))
  for index, pipe in survey.sketch.culverts {
    expect not (is_inside_a_basin(model, pipe) and blamed.has("culvert {index + 1}"))
  }
}

test "a culvert across a basin, at its level, changes no way in and no row" (
  scene: Scene,
  choices: (u8, u8),
) {
  before = scene.survey()
  model = Model.of(before)
  hollows = model.cells.filter(place => model.is_hollow(place))
  if hollows.is_empty() { return }

  from = hollows[choices.0 % hollows.size]
  basin = model.basin_of(from)
  pipe = Culvert { from, to: basin[choices.1 % basin.size], invert: Height(model.levels[from]) }
  drawn = Sketch { ..before.sketch.value, culverts: before.sketch.culverts + [pipe] }
  after = Survey.new(before.map, Frozen.of(drawn))
  expect model.cells.all(place => after.flood.at(place) == before.flood.at(place))
  expect list(after) == list(before)
}

test "a pipe from lower water into a basin, at its level, has a row at its mouth" (scene: Scene) {
  survey = scene.survey()
  model = Model.of(survey)
  spots = list(survey)
  for pipe in survey.sketch.culverts {
    for (outer, inner) in [(pipe.from, pipe.to), (pipe.to, pipe.from)] {
      if model.is_hollow(inner)
          and model.levels[outer] < pipe.invert
          and model.levels[inner] == pipe.invert {
        expect spots.any(spot => spot.cell == inner)
      }
    }
  }
}

import ./barrier { Barrier }
import ./flood { Culvert }
import ./heights { Height }
import ./helpers { Step, cell, cells_of, generated_ground, levee, map_of, survey_of }
import ./sketch { Sketch }

fn summary(survey: Survey) -> List<Text> {
  list(survey)
    .map(spot => "{describe(survey, spot.cell, spot.level)} at {spot.level}: {spot.cells_behind}")
}

test "each basin is listed with its low spot, the largest first" {
  survey = survey_of(["~514100", "~204100", "~513100"], [])
  expect list(survey) == [
    LowSpot { cell: cell(3, 2), level: 3, cells_behind: 9, deepest: cell(5, 0) },
    LowSpot { cell: cell(1, 1), level: 2, cells_behind: 3, deepest: cell(2, 1) },
  ]
}

test "a slope holds no water back" { expect list(survey_of(["~0123"], [])).is_empty() }

test "a low spot is named for what controls it" {
  coast: [Str] = ["~0000", "~0000", "~0000"]
  sagging = Barrier.new(:road, [cell(2, 0), cell(2, 1), cell(2, 2)], [3, 2.4, 3])
  expect summary(survey_of(coast, [sagging])) == ["road 1 at 2.400: 6"]

  pipe = Culvert { from: cell(1, 0), to: cell(3, 0), invert: 0.5 }
  expect summary(survey_of(coast, [sagging], [pipe])) == ["culvert 1 at 0.500: 6"]
  expect summary(survey_of(coast, [sagging], [Culvert { ..pipe, invert: 2.5 }]))
    == ["road 1 at 2.400: 6"]
  expect summary(survey_of(["~20"], [levee([cell(1, 0)], 1)])) == ["ground at 2.000: 1"]
}

test "of the culverts that share a mouth, the one that lets the water in is named" {
  onward = Culvert { from: cell(2, 0), to: cell(4, 0), invert: each(Height(0), 1) }
  inlet = Culvert { from: cell(0, 0), to: cell(2, 0), invert: 1 }
  expect summary(survey_of(["~5050"], [], [onward, inlet]))[0].starts_with("culvert 2 at 1.000")
}

test "of two pipes between the same mouths, the way goes through the one that's under water" {
  high = Culvert { from: cell(0, 0), to: cell(2, 0), invert: 1.001 }
  low = Culvert { from: cell(2, 0), to: cell(0, 0), invert: 1 }
  (pipes, name) = each(([high, low], "culvert 2"), ([low, high], "culvert 1"))
  survey = survey_of(["~50"], [], pipes)
  found = trace_into(survey.flood, Area.of(cell(2, 0))) else panic("it floods")
  expect culverts_on(survey, found) == [name] and summary(survey) == ["{name} at 1.000: 1"]
}

test "a neighborhood is traced to the first of its cells to flood" {
  wall = levee([cell(2, 0), cell(2, 1)], 5)
  survey =
    survey_of(["~1003", "~9023"], [wall], [Culvert { from: cell(3, 0), to: cell(1, 0), invert: 0 }])
  found = trace_into(survey.flood, Area.between(cell(4, 1), cell(3, 0))) else panic("it floods")
  expect found.way == [cell(0, 0), cell(1, 0), cell(3, 0)] and found.arrival.level == 1
  expect describe(survey, found.arrival.low_spot, found.arrival.level) == "culvert 1"
  expect culverts_on(survey, found) == ["culvert 1"]
}

test "the list accounts for every cell that's lower than its level" (steps: [Step; 30]) {
  ground = generated_ground(steps)
  survey = Survey.new(map_of(ground), Frozen.of(Sketch { sea: [cell(0, 0)] }))
  arrivals = cells_of(ground).filter_map(place => {
    arrival = try survey.flood.at(place)
    if ground.at(place) < arrival.level { arrival } else { none }
  })

  spots = list(survey)
  expect spots.sum(spot => spot.cells_behind) == arrivals.size
  for spot in spots {
    expect ground.at(spot.cell) == spot.level
    expect arrivals.count(arrival => arrival.low_spot == spot.cell) == spot.cells_behind
  }
}

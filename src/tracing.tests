import ./flood { Culvert }
import ./helpers { cell, cells_of, levee, survey_of }
import ./low_spot_names { name_on_way_to }
import ./low_spots { summary }
import ./scenes { Scene, are_side_by_side, has_mouths }

test "a neighborhood is traced to the first of its cells to flood" {
  wall = levee([cell(2, 0), cell(2, 1)], 5)
  survey = survey_of(
    ["-1 1 0 0 3", "-1 9 0 2 3"],
    [wall],
    [Culvert { from: cell(3, 0), to: cell(1, 0), invert: 0 }],
  )
  found = trace_into(survey.flood, Area.between(cell(4, 1), cell(3, 0))) else panic("it floods")
  expect found.way == [cell(0, 0), cell(1, 0), cell(3, 0)] and found.arrival.level == 1
  expect name_on_way_to(survey, found.entry) == "culvert 1"
  expect culverts_on(survey, found) == ["culvert 1"]
}

test "of two pipes between the same mouths, the way goes through the one that's under water" {
  high = Culvert { from: cell(0, 0), to: cell(2, 0), invert: 1.001 }
  low = Culvert { from: cell(2, 0), to: cell(0, 0), invert: 1 }
  (pipes, name) = each(([high, low], "culvert 2"), ([low, high], "culvert 1"))
  survey = survey_of(["-1 5 0"], culverts: pipes)
  found = trace_into(survey.flood, Area.of(cell(2, 0))) else panic("it floods")
  expect culverts_on(survey, found) == [name] and summary(survey) == ["{name} at 1.000: 1"]
}

test "a way names a culvert under water for each jump that it makes, in order" (scene: Scene) {
  survey = scene.survey()
  for place in cells_of(survey.map.ground) {
    found = trace_into(survey.flood, Area.of(place)) else panic("it floods")
    var expected = List<Text>()
    for i in 1..found.way.size {
      (a, b) = (found.way[i - 1], found.way[i])
      used = survey.sketch.culverts.find_where(
        pipe => has_mouths(pipe, a, b) and pipe.invert <= found.arrival.level
      )
      expect used is not none or are_side_by_side(a, b)
      if used is some(index) { expected.push("culvert {index + 1}") }
    }

    expect culverts_on(survey, found) == expected
  }
}

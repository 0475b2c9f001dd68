import ./flood { Culvert }
import ./heights { Height }
import ./helpers { Wall, cell, cells_of, levee, survey_of }
import ./low_spots { summary }
import ./scenes { Scene, crests_in, has_mouths }
import ./tracing { Trace, trace_into }

// Returns every name that would be right for the low spot of a way, by the rules in NOTES.md.
fn right_names(survey: Survey, found: Trace) -> List<Text> {
  (spot, level) = (found.arrival.low_spot, found.arrival.level)
  var names = List<Text>(), drawn_so_far = Map<Text, Int>()
  for wall in survey.sketch.barriers {
    drawn_so_far.increment(wall.kind.name)
    if level > survey.map.ground.at(spot) and crests_in(wall, spot).has(level) {
      names.push("{wall.kind.name} {drawn_so_far[wall.kind.name]}")
    }
  }

  if not names.is_empty() { return names }

  at = found.way.find(spot) else panic("the low spot is on the way")
  for other in [at - 1, at + 1].filter_map(i => found.way.get(i)) {
    used = survey.sketch.culverts.find_where(
      pipe => has_mouths(pipe, spot, other) and pipe.invert <= level
    )
    if used is some(index) { return ["culvert {index + 1}"] }
  }

  if survey.map.ground.at(spot) == level { ["ground"] } else { [] }
}

test "a low spot is named for what controls it" {
  coast: [Str] = ["-1 0 0 0 0", "-1 0 0 0 0", "-1 0 0 0 0"]
  sagging = Wall(:road, [cell(2, 0), cell(2, 1), cell(2, 2)], [3, 2.4, 3])
  expect summary(survey_of(coast, [sagging])) == ["road 1 at 2.400: 6"]

  pipe = Culvert { from: cell(1, 0), to: cell(3, 0), invert: 0.5 }
  expect summary(survey_of(coast, [sagging], [pipe])) == ["culvert 1 at 0.500: 6"]
  expect summary(survey_of(coast, [sagging], [Culvert { ..pipe, invert: 2.5 }]))
    == ["road 1 at 2.400: 6"]
  expect summary(survey_of(["-1 2 0"], [levee([cell(1, 0)], 1)])) == ["ground at 2.000: 1"]
}

test "of the culverts that share a mouth, the one that lets the water in is named" {
  onward = Culvert { from: cell(2, 0), to: cell(4, 0), invert: each(Height(0), 1) }
  inlet = Culvert { from: cell(0, 0), to: cell(2, 0), invert: 1 }
  expect summary(survey_of(["-1 5 0 5 0"], culverts: [onward, inlet]))[0]
    .starts_with("culvert 2 at 1.000")
}

test "each cell's low spot is named for what its way gets over or through" (scene: Scene) {
  survey = scene.survey()
  for place in cells_of(survey.map.ground) {
    found = trace_into(survey.flood, Area.of(place)) else panic("it floods")
    expect right_names(survey, found).has(name_on_way_to(survey, found.entry))
  }
}

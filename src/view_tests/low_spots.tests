// The list of low spots, and their names.
import ../grid { Area }
import ../helpers { cell, survey_of, twin_pipes }
import ../reports { low_spot_rows }
import ../scenes { Scene }
import ../survey
import ../tracing
import ../view { Run, after, down, left, up, with_levee }

// Draws each culvert, which is given as its two mouths and its floor.
fn with_culverts(rows: [Str], pipes: [(Str, Str, Str)]) -> Run {
  var run = Run.of(survey_of(rows))
  for (from, to, floor) in pipes { run.press("g{from}\rcg{to}\r\r{floor}\r") }
  run
}

fn Run.low_spot_for(edit self, place: Str) -> Text? {
  @press("g{place}\r\r")
  @panel().cut_text("Low spot ").1
}

// Seven cells are east of the levee, and three are shut in between it and the dune.
test "the list shows each spot, and goes to the one that's chosen" {
  var run = after("{with_levee}o")
  expect run.listed() == ["7 3.00 m levee 1 3 0", "3 3.00 m levee 1 3 1"]
  run.press("{down}\r")
  expect run.state.cursor == cell(3, 1) and run.state.neighborhood == Area.of(cell(3, 2))
}

test "choosing a low spot from the list goes there and traces it" {
  var run = after("{with_levee}o")
  expect run.screen.lines().any(line => line.contains("3.00 m") and line.contains("levee 1"))
  run.press("{down}\r")
  expect run.state.listing is none and run.state.trace()?.arrival.low_spot == run.state.cursor
}

test "the second of twin pipes shows the whole basin, and choosing it traces through it" {
  var run = Run.of(twin_pipes())
  run.press("o")
  expect run.listed() == ["25 1.00 m culvert 1 3 2", "25 1.00 m culvert 2 3 3"]
  run.press("{down}\r")
  expect run.state.cursor == cell(3, 3) and run.screen.contains("culvert 2  at 3 3")
}

test "a coast that only slopes up has no low spots" {
  var run = Run.of(survey_of(["-1 0 1 2"], sea: []))
  run.press("so")
  expect run.screen.contains("No low spot")
}

test "nothing can be edited under the list of low spots" {
  run = after("{with_levee}o{each("+", "-", "x", "u", "s", "h4\r", "l{left}\r4\r")}")
  expect run.state.survey().sketch == after(with_levee).state.survey().sketch
}

test "of two barriers that tie, the later names the low spot and the leak, if they raise it" {
  (row, name) = each(("-1 0 0", "road 1"), ("-1 2 0", "ground"))
  var run = Run.of(survey_of([row]))
  run.press("g1 0\rl\r2\rr\r2\r")
  expect run.low_spot_for("2 0") == "{name} at 1 0"
  run.press("w2\rk")
  expect run.listed() == ["1 {name} 2.00 m 1 1 0"]
}

test "a culvert whose mouths are side by side is on the way, but isn't a leak" {
  var run = with_culverts(["-1 0 2 0 0"], [("2 0", "3 0", "0")])
  expect run.low_spot_for("4 0") == "culvert 1 at 2 0" and run.panel().contains("Through culvert 1")
  run.press("w3\rk")
  expect run.listed() == ["1 ground 2.00 m 1 2 0"]
}

test "of two culverts that share their outer mouth, the one on the way is the low spot" {
  var run = with_culverts(
    ["-1 1 5 0 0", "-1 5 5 5 5", "-1 5 5 0 0"],
    [("1 0", "3 2", "0"), ("1 0", "3 0", "0")],
  )
  expect run.low_spot_for("4 0") == "culvert 2 at 1 0"
  expect run.low_spot_for("4 2") == "culvert 1 at 1 0"
  expect low_spot_rows(run.state.survey()).sorted()
    == ["culvert 1,1.000,1,0,1015,2025,2,0.000", "culvert 2,1.000,1,0,1015,2025,2,0.000"]
}

test "a culvert isn't blamed for a dip at its mouth when the water goes on over land" {
  var run = with_culverts(["-1 1 0 0 0", "-1 5 5 5 5", "-1 5 5 0 5"], [("1 0", "3 2", "1")])
  expect run.low_spot_for("4 0") == "ground at 1 0"
  expect low_spot_rows(run.state.survey())
    == ["ground,1.000,1,0,1015,2025,3,0.000", "culvert 1,1.000,3,2,1035,2005,1,0.000"]

  run = with_culverts(["-1 0 2 0 0 0"], [("2 0", "5 0", "2")])
  expect run.low_spot_for("3 0") == "ground at 2 0"
  expect run.low_spot_for("5 0") == "culvert 1 at 5 0"
}

test "a culvert that the panel gives as the low spot is one that the way goes through" (
  scene: Scene,
) {
  survey = scene.survey()
  var run = Run.of(survey)
  for pipe in survey.sketch.culverts {
    for place in [pipe.from, pipe.to].flat_map(mouth => [
      mouth,
      cell((mouth.column + 1) % 6, mouth.row),
    ]) {
      spot = run.low_spot_for("{place.column} {place.row}") else panic("it floods")
      name = spot.cut_text(" at ").0
      found = run.state.trace() else panic("it floods")
      if name.starts_with("culvert") { expect tracing.culverts_on(survey, found).has(name) }
    }
  }
}

test "each row of the list and the export has the name that choosing it shows" (scene: Scene) {
  survey = scene.survey()
  if survey.sea_problem() is not none { return }
  var run = Run.of(survey)
  for row, line in low_spot_rows(run.state.survey()) {
    name = line.cut(',').0
    run.press("o{down.repeat(row)}")
    expect run.highlighted.contains(" {name} ")
    run.press("\r")
    expect run.panel()
      .contains("Low spot {name} at {run.state.cursor.column} {run.state.cursor.row}")
  }
}

// The water's way into a neighborhood, and the missing data on it.
import ../flood { Culvert }
import ../heights
import ../helpers { Place, cell, survey_of }
import ../scenes { Scene }
import ../survey
import ../view { Run, after, down, with_levee }

test "a cell is traced from the sea, over its low spot" {
  run = after("sg5 1\r\r{down}{down}")
  expect run.map()[..2] == ["SS     . . . .  |", " > >!! > >oo .  |"]
  expect run.screen.contains("ground     at 2 1")
  expect not after("sg5 1\r\r\x1b").screen.contains("!!")
}

test "a neighborhood's trace follows each edit" {
  var run = after("{with_levee}g7 3\rng6 1\r\r")
  expect run.screen.contains("levee 1    at") and run.state.trace()?.arrival.level == 3
  run.press("g1 2\rcg6 2\r\r\r")
  expect run.screen.contains("Through culvert 1") and run.screen.contains("First at   6 2")
  expect run.state.trace()?.arrival.level == 1
  run.press("u")
  expect not run.screen.contains("Through") and run.state.trace()?.arrival.level == 3
}

test "the panel keeps the trace's level apart from the cursor's, and the ground from the crest" {
  screen = after("{with_levee}g6 1\r\rg1 1\r").screen
  expect screen.lines().filter_map(line => line.cut_text("Floods at").1?.trim())
    == ["1.00 m", "3.00 m"]
  expect after(with_levee).screen.contains("Ground     0.00 m")
}

test "a way around by a blank margin is pointed out, until a levee closes it" {
  rows: [Str] = [". . . . . .", "-2 0 3 0 -1 4", "9 9 9 9 9 9"]
  var run = Run.of(survey_of(rows, sea: [cell(0, 1)]))
  run.press("g4 1\r\r")
  expect run.panel().contains("-1.00 m First at 4 1 Crosses 5 cells with no data, last at 4 0")
  run.press("{each("g2 0\rl\r5\r", "g2 1\rlg2 0\r\r3\r")}g4 1\r")
  expect run.state.trace()?.arrival.level == 3 and not run.screen.contains("no data")
}

test "the sea mark's cell and the way's last cell count as missing data" {
  (column, level, warning): (Int, Str, Str) = each(
    (4, "3.00 m", "2 cells with no data, last at 1 0"),
    (1, "any level", "2 cells with no data, last at 1 0"),
    (0, "any level", "1 cell with no data, last at 0 0"),
  )
  var run = Run.of(survey_of([". . 0 3 -1"]))
  run.press("g{column} 0\r\r")
  expect run.panel().contains("Floods at {level} First at {column} 0 Crosses {warning}")
}

test "the panel has the missing data and the low spot, however many culverts the way takes" {
  count = each(i32(0), 1, 8, 9, 12, 13, 40)
  culverts = List.filled_by(count, i => {
    Culvert { from: cell(2 * i32(i), 0), to: cell(2 * i32(i) + 2, 0), invert: 1 }
  })

  var run = Run.of(survey_of([".{" 9 0".repeat(count)} 2"], culverts: culverts))
  run.press("g{2 * count + 1} 0\r\r")
  if each(false, true) {
    run.press("w2\rk\x1b")
    expect run.panel().contains("XX marks 1 leak ")
  }

  expect run.panel().contains("Crosses 1 cell with no data, last at 0 0")
  expect run.panel().contains("Low spot ground at {2 * count + 1} 0")
  expect run.panel().contains("Through culvert 1") == (count > 0)
}

test "a traced way says so exactly when it crosses missing data" (scene: Scene, place: Place) {
  survey = scene.survey()
  var run = Run.of(survey)
  run.press("g{place.column} {place.row}\r\r")
  built = survey.sketch.barriers.flat_map(wall => wall.cells.value)
  holes = survey.flood.way_in(place.cell())
    .filter(passed => survey.map.ground.at(passed) == heights.bottomless and not built.has(passed))
  if holes.last() is some(last) {
    expect run.panel().contains(
      "Crosses {holes.size.with_noun("cell")} with no data, last at {last.column} {last.row} "
    )
  } else {
    expect not run.screen.contains("Crosses")
  }
}

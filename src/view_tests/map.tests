// The map, its layers and the cursor.
import ../grid { Cell }
import ../heights
import ../helpers { Step, cell, meters }
import ../scenes { Model, Scene }
import ../side_panel
import ../survey
import ../view { Run, after, down, left, on_the_coast, right, up, with_levee }

test "nothing floods until the sea is marked" {
  expect after("").screen.contains("press s") and after("").screen.contains("no sea yet")
  expect not after("s").screen.contains("press s")
}

test "low ground is shown as cut off until the sea tops the dune" {
  expect after("s{down}}").map() == [
    "SS ~   . . . .  |",
    "[] ~   . . . .  |",
    " ~ ~   . . . .  |",
    " ~ ~   . . . .  |",
  ]
  expect after("s}}[").map()[1] == " ~ ~   . . . .  |"
  expect after("s}}[]").map()[1] == " ~ ~ ~ ~ ~ ~ ~  |"
  expect after("s}}\{[").screen.contains("Sea level 0.90 m")
}

test "the other layers show the flooding levels and the ground" {
  expect after("sv").map()[2] == " 0 1 4 2 2 2 2 5|"
  expect after("svv").map()[2] == " 0 1 4 0 0 0 0 5|"
  expect after("sz").screen.contains(" -1.00  1.00  4.00  2.00  2.00")
  expect after("szvv").screen.contains(" -1.00  1.00  4.00  0.00  0.00")
}

test "zoomed in, the ground layer has the barriers on it" {
  expect after("{with_levee}zvv").screen.contains(" -1.00  1.00  2.00  3.00  3.00  0.00")
}

test "the panel describes the cursor's cell" {
  screen = after("s{right.repeat(4)}{down}{down}{up}{left}").screen
  expect screen.contains("Cell 3 1") and screen.contains("x 1035 y 2025")
  expect screen.contains("Ground     0.00 m") and screen.contains("Floods at  2.00 m")
}

test "the cursor stops at the map's edge" {
  expect after("{up}{left}").state.cursor == cell(0, 0)
  expect after("\x1b[1;2C\x1b[1;2B").state.cursor == cell(7, 3)
}

test "a screen of any size can be drawn" (columns: u8, rows: u8) {
  var run = on_the_coast((Int(columns), Int(rows)))
  run.press("s{right}")
  run.press("zzz{down}")
}

test "the water on the screen is where a slow model has it" (scene: Scene, sea_level: Step) {
  survey = scene.survey()
  model = Model.of(survey)
  var run = Run.of(survey)
  run.press("w{sea_level - 1}\r")
  for place in model.cells {
    tile = run.screen.lines()[place.row].pad_end(12)[2 * place.column..2 * place.column + 2]
    if ["[]", "SS", "()", "::"].has(tile) { continue }

    is_wet = model.levels[place] <= meters(sea_level - 1)
    expect tile.ends_with("~") == is_wet
    expect (tile == "//") == (model.surface[place] == heights.bottomless and not is_wet)
  }
}

test "zoomed out, a levee's overtopped cell isn't hidden by a dry one in its tile" {
  var run = on_the_coast((side_panel.width + 8, 24))
  run.press("sg4 0\rlg4 1\r g4 3\r\r2 5 5\rw2\rg7 3\r")
  expect run.screen.contains("1 tile = 2x2") and run.screen.lines()[0][4..6] == "#~"
}

test "at any zoom, a barrier's tile is overtopped if any of its cells is" (
  scene: Scene,
  sea_level: Step,
) {
  survey = scene.survey()
  model = Model.of(survey)
  (width, scale) = each((12, 1), (6, 2), (4, 3))
  var run = Run.of(survey, (side_panel.width + width, 24))
  run.press("w{sea_level - 1}\r")
  built = survey.sketch.barriers.flat_map(wall => wall.cells.value)
  for place in built {
    (x, y) = (place.column / scale, place.row / scale)
    tile = run.screen.lines()[y][2 * x..2 * x + 2]
    if ["[]", "SS", "()"].has(tile) { continue }

    is_overtopped = built.any(other => {
      (other.column / scale, other.row / scale) == (x, y)
        and model.levels[other] <= meters(sea_level - 1)
    })

    expect (if is_overtopped { ["#~", "=~"] } else { ["##", "=="] }).has(tile)
  }
}

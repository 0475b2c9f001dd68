// The list of leaks, and their marks on the map.
import ../grid { Area, Cell }
import ../helpers { Place, Step, cell, dipped_dike, meters, piped_dike, survey_of }
import ../leaks
import ../low_spots
import ../scenes { Model, Scene }
import ../side_panel
import ../survey
import ../view { Run, after, down, right }

// Selects the town behind the dike, and sets the sea level.
fn behind_the_dike(sea_level: Str = "3") -> Run {
  var run = Run.of(dipped_dike())
  run.press("g4 2\r\rw{sea_level}\r")
  run
}

// Returns the column and row of each small tile that's marked as leaking.
fn Run.marked(self) -> List<Cell> {
  var tiles = List<Cell>()
  for y, line in @screen.lines()[..5] {
    for x in 0..min(line.size / 2, 6) {
      if line[2 * x] == 'X' { tiles.push(cell(i32(x), i32(y))) }
    }
  }

  tiles
}

test "with no leaks, the status line says that the neighborhood stays dry" {
  var run = behind_the_dike("1.999")
  run.press("k")
  expect run.status_line() == "The neighborhood stays dry at 1.999 m" and run.listed().is_empty()
}

test "the leaks are listed, and choosing one moves the cursor and keeps the neighborhood" {
  var run = behind_the_dike()
  run.press("k")
  expect run.listed() == ["1 ground 2.00 m 2 2 1", "2 ground 3.00 m 1 2 3"]
  run.press("{down}\r")
  expect run.state.cursor == cell(2, 3) and run.state.neighborhood == Area.of(cell(4, 2))
  expect run.listed().is_empty()

  run.press("g2 0\rlg2 1\r\r3\rk")
  expect run.listed() == ["1 levee 1 3.00 m 2 2 0", "2 ground 3.00 m 1 2 3"]
  run.press("{down}\x1b")
  expect run.state.cursor == cell(2, 1) and run.state.neighborhood == Area.of(cell(4, 2))
  expect run.listed().is_empty()
}

test "a leak's count of cells is set apart from its place" {
  var run = behind_the_dike()
  run.press("k")
  expect run.screen.contains("Cells    Place") and run.screen.contains("2    2 1")
}

test "leaking culverts are listed, and the trace stays as it was" {
  var run = Run.of(piped_dike())
  run.press("g7 2\r\rw2\rk")
  expect run.listed() == ["1 culvert 1 0.50 m 1 3 1", "2 culvert 2 0.50 m 1 3 3"]
  run.press("\r")
  expect run.state.cursor == cell(3, 1) and run.panel().contains("Neighborhood Floods at 1.00 m")
}

test "a long list of leaks scrolls to its last row" {
  rows = List.filled_by(39, row => if row % 2 == 0 { "-1 2 0" } else { "-1 9 0" })
  var run = Run.of(survey_of(rows))
  run.press("g2 0\r\rw3\rk{down.repeat(19)}")
  expect run.listed().last() == "20 ground 2.00 m 1 1 38 ┃"
  run.press("\r")
  expect run.state.cursor == cell(1, 38)
}

test "the list of leaks is refused with the reason" {
  (keys, reason) = each(
    ("g3 0\r\r", "Mark the sea with s before you list the leaks"),
    ("sl\r5\rg3 0\r\r", "A barrier covers sea mark 1. Erase that mark before you list the leaks"),
    ("s", "Can't list the leaks: no neighborhood is selected"),
    ("sng3 0\r\r", "Can't list the leaks: the neighborhood holds a sea mark"),
    ("sg1 0\r\r", "Can't list the leaks: the neighborhood floods at any level"),
  )
  var run = Run.of(survey_of([". . 0 -1"], sea: []))
  run.press("{keys}k")
  expect run.status_line() == reason
  expect run.state.listing is none and run.state.shown_leaks is none
}

test "nothing can be changed under the list of leaks" {
  var run = behind_the_dike()
  run.press("k{each("s", "l\r4\r", "[", "w1\r", "o")}")
  expect run.state.survey().sketch == dipped_dike().sketch and run.state.sea_level == 3
  expect run.state.listing?.rows is none | some(:leaks)
}

test "the leaks are marked in every view, from k until the trace is cleared" {
  var run = behind_the_dike()
  run.press(each("", "v", "vv"))
  expect run.marked().is_empty() and not run.panel().contains("leak")
  run.press("k\x1b")
  expect run.marked() == [cell(2, 0), cell(2, 1), cell(2, 3)]
  expect run.panel().contains("XX marks 2 leaks")
  run.press("\x1b")
  expect run.marked().is_empty() and not run.panel().contains("leak")
  run.press("\r")
  expect run.marked().is_empty() and not run.panel().contains("leak")
}

test "a low spot that leaks has both marks, on the map and in the panel" {
  var run = behind_the_dike()
  run.press("k\x1b")
  expect run.screen.lines()[..2].map(line => line[4..6]) == ["XX", "X!"]
  expect run.panel().contains("X! Low spot ground at 2 1")
  run.press("z")
  expect run.screen.lines()[1][12..18] == "XXXXXX" and run.screen.lines()[3][12..18] == "X!X!X!"
  run.press("Zw1\r")
  expect run.screen.lines()[1][4..6] == "!!" and run.panel().contains("!! Low spot ground at 2 1")
}

test "the marks and the count follow each edit, undo and change of sea level" {
  var run = behind_the_dike()
  run.press("k{down}\rg2 0\rlg2 1\r\r3\r")
  expect run.panel().contains("marks 2 leaks")
  run.press("+")
  expect run.panel().contains("marks 1 leak ") and run.marked() == [cell(2, 3)]
  run.press("u{right}")
  expect run.panel().contains("marks 2 leaks")
  expect run.marked() == [cell(2, 0), cell(2, 1), cell(2, 3)]
  run.press("[")
  expect run.panel().contains("marks 0 leaks") and run.marked().is_empty()
}

test "the marks follow a new neighborhood, and the sea after k has found it dry" {
  var run = Run.of(survey_of(["-1 2 0 3 0 0"]))
  run.press("g5 0\r\rkw3\r")
  expect run.marked() == [cell(3, 0)]
  run.press("g2 0\r\r")
  expect run.marked() == [cell(1, 0)]
  run.press("ng0 0\r\r")
  expect run.marked().is_empty() and run.panel().contains("The leaks are unknown")
}

test "each list opens at its first row, and the leaks follow a low spot that's chosen" {
  var run = Run.of(survey_of(["-1 2 0 3 0 0"]))
  run.press("g5 0\r\rw3\rk")
  expect run.listed() == ["1 ground 3.00 m 1 3 0"]
  run.press("\x1bo")
  expect run.listed() == ["2 3.00 m ground 3 0", "1 2.00 m ground 1 0"]
  run.press("{down}\x1bo")
  expect run.highlighted.contains("3.00 m") and not run.highlighted.contains("2.00 m")
  run.press("{down}\r")
  expect run.panel().contains("marks 1 leak oo Neighborhood Floods at 2.00 m First at 2 0")
  expect run.panel().contains("X! Low spot ground at 1 0")
}

test "the marks go while the leaks are unknown, and come back after an undo" {
  (keys, refusal) = each(("l\r5\r", "A barrier covers sea mark 1"), ("x", "Mark the sea with s"))
  var run = behind_the_dike()
  run.press("k\x1bg0 2\r{keys}")
  expect run.marked().is_empty() and run.panel().contains("The leaks are unknown")
  run.press("k")
  expect run.status_line().starts_with(refusal) and run.status_line().ends_with("list the leaks")
  run.press("u")
  expect run.marked() == [cell(2, 0), cell(2, 1), cell(2, 3)]
  expect run.panel().contains("marks 2 leaks")

  run.press(each("\x1bk", "g0 0\rng4 4\r\rk"))
  expect run.status_line().starts_with("Can't list the leaks") and run.marked().is_empty()
}

test "the panel has room for the leaks, the missing data and the low spot" {
  rows: [Str] = [". . . . . .", "-2 0 3 0 -1 4", "9 9 9 9 9 9"]
  var run = Run.of(survey_of(rows, sea: [cell(0, 1)]))
  run.press("g4 1\r\rk\r")
  expect run.panel().contains("XX marks 1 leak ") and run.panel().contains("Low spot ground at 4 1")
  expect run.panel().contains("Crosses 5 cells with no data, last at 4 0")
}

test "at any zoom, a tile is marked if any of its cells leaks, and looking changes nothing" (
  scene: Scene,
  place: Place,
  sea_level: Step,
) {
  survey = scene.survey()
  (width, scale) = each((12, 1), (6, 2), (4, 3))
  var run = Run.of(survey, (side_panel.width + width, 24))
  run.press("g{place.column} {place.row}\r\rg0 0\rw{sea_level}\r")
  traced = run.state.trace()
  run.press("k")
  if run.state.listing is not none { run.press("\x1b") }
  expect run.state.survey().sketch == survey.sketch and run.state.trace() == traced
  expect low_spots.list(run.state.survey()) == low_spots.list(survey)

  :known(found) = leaks.find(survey, Area.of(place.cell()), meters(sea_level)) else return
  tiles = found
    .flat_map(leak => leak.openings)
    .map(opening => cell(i32(opening.cell.column / scale), i32(opening.cell.row / scale)))
  under_cursor = cell(0, 0)
  for tile in Model.of(survey).cells
      .filter(tile => 2 * tile.column < width and tile != under_cursor) {
    expect (run.screen.lines()[tile.row].get(2 * tile.column) == 'X') == tiles.has(tile)
  }
}

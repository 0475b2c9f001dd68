// Drawing features, changing them and undoing that.
import ../grid { Cell }
import ../heights { Height, Level }
import ../helpers { cell, survey_of }
import ../reports { exported }
import ../side_panel
import ../view { Run, after, down, on_a_plain, on_the_coast, right, sea_after, up, with_levee }

fn level_after(keys: Str, place: Cell = cell(6, 1)) -> Level? {
  after(keys).state.survey().flood.at(place)?.level
}

test "a levee that's drawn holds the water back" {
  expect after("{with_levee}w2.5\r").map() == [
    "SS ~  ## . . .  |",
    " ~ ~ ~#### . .  |",
    " ~ ~   .#### .  |",
    " ~ ~   . .[] .  |",
  ]
  expect level_after(with_levee) == 3 and after(with_levee).screen.contains("levee 1    3.00 m")
  expect after("{with_levee}w3\r").map()[1] == " ~ ~ ~#~#~ ~ ~  |"
}

test "a road may bend, with a height for each point" {
  run = after("sg4 0\rr{down} {right} {down}\x7f{down}\r3 2.5 4\r")
  road = run.state.survey().sketch.barriers[0]
  expect road.point_cells() == [cell(4, 0), cell(4, 1), cell(5, 3)] and road.crests() == [3, 2.5, 4]
  expect run.screen.contains("road 1     2.50 to 4.00 m") and run.map()[0].contains("==")
}

test "a levee can be closed by ending it where it began" {
  keys = "sg3 0\rlg5 0\r g5 3\r g3 3\r g3 0\r\r3\r"
  expect level_after(keys, cell(4, 1)) == 3 and level_after(keys, cell(4, 2)) == 3
  expect after(keys).state.survey().sketch.barriers[0].point_cells()
    == [cell(3, 0), cell(5, 0), cell(5, 3), cell(3, 3), cell(3, 0)]
}

test "a levee that leaves the map's edge at a shallow angle floods at its low end" {
  var run = Run.of(survey_of(List.filled(3, "-1{" 0".repeat(13)}"), sea: [cell(0, 1)]))
  run.press("{each("g1 0\rlg12 2\r\r2 5\r", "g12 2\rlg1 0\r\r5 2\r")}g13 0\r\r")
  expect run.panel().contains("Neighborhood Floods at 2.00 m")

  rows = exported(:edited_map, run.state.survey()).lines().last_items(3).map(row => "{row}")
  expect rows[0].starts_with("-1 2 2 2 2 0 ") and rows[1].starts_with("-1 0 0 0 2.923 3.153 ")

  run.press("w1.9\rk")
  expect run.status_line() == "The neighborhood stays dry at 1.90 m"
  run.press("w2.4\rk")
  expect run.listed() is [leak] and leak.starts_with("1 levee 1 2.00 m")
}

test "a levee that stays on the map's edge, or meets it squarely, keeps its slope" {
  var run = Run.of(survey_of(List.filled(3, "-1{" 0".repeat(13)}"), sea: [cell(0, 1)]))
  run.press("g1 0\rlg5 0\r\r2 6\r")
  expect exported(:edited_map, run.state.survey()).contains("\n-1 2 2 4 5 6 0 ")
  expect on_a_plain("g2 0\rlg2 8\r\r2 10\r").column(2) == [2, 2, 4, 5, 6, 7, 8, 9, 10]
}

test "Esc goes back from the question to the drawing, and then cancels it" {
  expect after("l{right}{right}\r\x1b").map()[0].starts_with("++++[]")
  run = after(each("l{right}\r\x1b\x1b", "l{right}\x7f"))
  expect run.state.draft is none and run.state.survey().sketch.barriers.is_empty()
}

test "a culvert lets the water under, and its floor starts at its higher mouth" {
  keys = "{with_levee}g1 2\rcg6 2\r\r"
  expect after(keys).state.prompt?.offer == "1" and level_after("{keys}\r") == 1
  expect after("{keys}\r{up}").map()[2] == " ~()::::####()  |"
  expect level_after("{keys}\r++") == 1.2 and level_after("{keys}\rx") == 3
}

test "a culvert's floor is what was typed, whichever mouth is the higher" {
  keys = each("sg1 2\rcg6 2\r\r", "sg6 2\rcg1 2\r\r")
  expect after(keys).state.prompt?.offer == "1"
  expect after("{keys}\x15-0.5\r").state.survey().sketch.culverts[0].invert == -0.5
}

test "a crest can be raised, lowered, retyped and erased" {
  expect level_after("{with_levee}++-") == 3.1 and level_after("{with_levee}h\x154.5\r") == 4.5
  expect level_after("{with_levee}x") == 2 and level_after("{with_levee}xu") == 3
}

test "a key moves each point of an uneven crest from its own height" {
  (key, crests): (Str, List<Height>) = each(
    ("+", [2.1, 3.1, 2.1]),
    ("=", [2.1, 3.1, 2.1]),
    ("-", [1.9, 2.9, 1.9]),
    ("h\r", [2, 3, 2]),
    ("h\x152 3 4\r", [2, 3, 4]),
  )
  run = after("sg4 0\rl{down} {down}{down}\r2 3 2\r{key}")
  expect run.state.survey().sketch.barriers.map(wall => wall.crests()) == [crests]
}

test "a crest that can't all be raised stays as it is" {
  run = after("l{down}\r1 19999.95\r+")
  expect run.state.survey().sketch.barriers[0].crests() == [1, 19_999.95]
}

test "zoomed out, the keys change what's anywhere in the cursor's tile" {
  var run = on_the_coast((side_panel.width + 8, 24))
  run.press("sg4 0\rl\r3\rg5 1\r+")
  expect run.screen.contains("1 tile = 2x2") and run.screen.contains("levee 1    3.10 m")
}

test "edits can be undone and redone, until there's a new one" {
  expect sea_after("s{down}su") == [cell(0, 0)] and sea_after("ssu").is_empty()
  expect sea_after("s{down}suuUU") == [cell(0, 0), cell(0, 1)]
  expect sea_after("s{down}suUu") == [cell(0, 0)]
  expect sea_after("su{down}sU") == [cell(0, 1)]
  expect after("u").screen.contains("nothing to undo")
    and after("sU").screen.contains("nothing to redo")
}

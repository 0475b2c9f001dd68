// Typing an answer, and the answers that are offered.
import extra/term_ui as ui
import ../heights { Height }
import ../helpers { cell, meters, survey_of }
import ../view { Run, after, down, left, on_a_plain, right, up }

const to_the_floor = "g4 0\r\rg1 0\rcg3 0\r\r"

const sloping_levee = "g2 0\rlg2 8\r\r2 4\r"

// The floor of a culvert under this dike is offered as 1.
fn at_a_dike(keys: Str) -> Run {
  var run = Run.of(survey_of(List.filled(3, "-1 1 5 0 0")))
  run.press(keys)
  run
}

const typing: List<Text> = ["3", ".", "-", " ", "x", "\x1b[200~0.5\x1b[201~"]

// The arrows, Backspace, Delete, Home, End and readline's keys.
const editing: List<Text> = [
  left,
  right,
  up,
  down,
  "\x7f",
  "\x1b[3~",
  "\x1b[H",
  "\x1b[F",
  "\x1b[1;5D",
] + "\x01\x02\x05\x06\x08\x0b\x15\x17".char_list().map(key => "{key}")

// Tab, Page Up, F1 and Ctrl-L.
const idle: List<Text> = ["\t", "\x1b[5~", "\x1bOP", "\x0c"]

// Returns what an ordinary field holds after the keys.
fn field_after(start: Str, keys: Str) -> Text {
  var session = ui.Session.new((80, 24)), value: Text = start
  session.send_keys(keys, uses_alt: false)
  _ = session.render((edit provider) => with ui.View = edit provider {
    _ = ui.text_input("field", edit value)
  })

  value
}

test "a sea level or a cell can be typed" {
  run = after("w1.25\rg6 2\r")
  expect run.state.sea_level == 1.25 and run.state.cursor == cell(6, 2)
  expect after("w3\x1b").state.sea_level == 0 and after("w3\x1b").state.prompt is none
}

test "an answer that's refused can be corrected" {
  var run = after("g8 2\r")
  expect run.screen.contains("Type a column from 0 to 7 and a row from 0 to 3")
  run.press("\x157 2")
  expect not run.screen.contains("Type a column")
  run.press("\r")
  expect run.state.cursor == cell(7, 2)
}

test "a typed floor replaces the one that's offered, and Enter alone accepts that" {
  (typed, floor): (Str, Height) = each(("", 1), ("0.5", 0.5))
  run = at_a_dike("{to_the_floor}{typed}\r")
  expect run.state.survey().sketch.culverts.map(pipe => pipe.invert) == [floor]
  expect run.panel().contains("Neighborhood Floods at 1.00 m")
}

test "typed crests replace those that are offered, unless the line was edited first" {
  (keys, crests): (Text, List<Height>) =
    each(("3", [3, 3]), ("\x7f3", [2, 3]), ("{left}{left}.5", [2.5, 4]))
  run = on_a_plain("{sloping_levee}h{keys}\r")
  expect run.state.survey().sketch.barriers.map(wall => wall.crests()) == [crests]
}

test "an offer is highlighted for as long as typing would replace it" {
  var run = on_a_plain("{sloping_levee}h{each("", "\t")}")
  expect run.prompt() == "Height of levee 1 in meters: 2 4" and run.highlighted.trim() == "2 4"
  expect run.status_line() == "Enter accepts, typing replaces it, and Esc cancels"
  run.press(each("3", "{left}", "\x7f", "\x1bw"))
  expect run.highlighted.is_empty() and run.status_line() == "Enter accepts, and Esc cancels"
}

test "a culvert with no data at its mouths is offered no floor" {
  var run = Run.of(survey_of([". 5 ."], sea: []))
  run.press("g0 0\rcg2 0\r\r")
  expect run.prompt() == "Height of the pipe's floor in meters:"
  expect run.status_line() == "Enter accepts, and Esc cancels"
  run.press("\r")
  expect run.status_line() == "Type one height in meters"
}

test "a refused answer stays to be edited, and the offer comes back only with a new question" {
  var run = Run.of(survey_of([". 5 ."], sea: []))
  run.press("g0 0\rcg2 0\r\r\r1\rhx\r")
  expect run.status_line() == "x isn't a height, such as 2.5"
  run.press("2")
  expect run.prompt().ends_with("meters: x2") and run.highlighted.is_empty()
  run.press("\x1bh")
  expect run.prompt().ends_with("meters: 1") and run.highlighted.trim() == "1"
}

test "an offer that's too long for the screen can be accepted, edited or replaced" {
  (keys, last): (Str, Height) = each(("", 3.125), ("\x7f", 3.12), ("4", 4))
  bends = "{down} {up} ".repeat(10)
  var run = on_a_plain("g2 0\rl{bends}\r{"2.125 ".repeat(20)}3.125\rh")
  expect run.highlighted.contains("2.125 2.125")
  run.press("{keys}\r")
  expect run.state.prompt is none and run.state.survey().sketch.barriers[0].crests().last() == last
}

test "an offer is part of the answer only if it was edited before anything was typed" (
  choices: [u8; 5],
  is_typed_ahead: Bool,
) {
  (asking, offer) = each(
    (to_the_floor, "1"),
    ("{to_the_floor}\rh", "1"),
    ("g2 0\rlg2 2\r\r6.5\rh", "6.5"),
    ("g2 0\rlg2 2\r\r6 7\rh", "6 7"),
    ("g2 0\rlg2 2\r\r6 7\rh{left}{left}\x1bh", "6 7"),
    ("{to_the_floor}\x1b\x1bw", ""),
  )
  all_keys = typing + typing + editing + idle
  keys = choices.map(choice => all_keys[choice % all_keys.size])
  var run = at_a_dike("")
  for piece in if is_typed_ahead { ["{asking}{keys.join("")}"] } else { ["{asking}"] + keys } {
    run.press(piece)
  }

  is_replaced = keys.first_where(key => not idle.has(key)) is some(first) and typing.has(first)
  expected = field_after(if is_replaced { "" } else { offer }, keys.join(""))
  expect run.prompt().cut(':').1?.trim() == expected.trim()
}

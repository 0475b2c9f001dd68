// The status line's warnings, and what a sea that isn't open refuses.
import ../helpers { cell, survey_of }
import ../scenes { Model, Scene }
import ../sketch { Sketch }
import ../survey { Survey }
import ../view { Run, after, down, right, with_levee }

// The sea is marked on the hill.
fn on_a_hill() -> Run { Run.of(survey_of(["-1 0 2 0 0 4"], sea: [cell(5, 0)])) }

test "likely slips are pointed out" {
  (keys, warning) = each(
    ("sg7 0\rl{down}\r2\r", "nowhere above the ground"),
    ("sg7 0\rl{down}\r5\r", "nowhere above the ground"),
    ("{with_levee}cg1 1\r\r\r", "A barrier covers a mouth of culvert 1"),
    ("c\r", "other end first"),
    ("+", "Nothing is drawn"),
    ("sh", "has no height"),
    ("l\r19999.95\r+", "out of range"),
  )
  expect after(keys).screen.contains(warning)
}

test "with no sea, the list of low spots asks for one" {
  expect after("o").screen.contains("Mark the sea with s")
  expect not after("o").screen.contains("No low spot")
}

test "a barrier on a sea mark is pointed out, and stops the list and the export" {
  run = after("sl{right}\r4\r{each("", "o", "e")}")
  expect run.screen.contains("A barrier covers sea mark 1")
  expect run.state.listing is none and not run.state.export.is_wanted
}

test "low spots and exports are given exactly when the sea is open" (scene: Scene, has_sea: Bool) {
  survey = scene.survey()
  model = Model.of(survey)
  drawn = Sketch { ..survey.sketch.value, sea: if has_sea { survey.sketch.sea } else { [] } }
  is_open = has_sea and drawn.sea.all(mark => model.levels[mark] == survey.map.ground.at(mark))
  var run = Run.of(Survey.new(survey.map, Frozen.of(drawn)))
  run.press("eo")
  expect run.state.export.is_wanted == is_open
  expect (run.state.listing is not none or run.screen.contains("No low spot")) == is_open
}

test "a sea mark above the sea is pointed out, and stops neither the list nor the export" {
  var run = on_a_hill()
  run.press(each("", "w3.999\r"))
  expect run.status_line() == "Flooding may be hidden: sea mark 1 is at 4.00 m, above the sea"
  run.press("eo")
  expect run.state.export.is_wanted and run.state.listing is not none
  run.press("\x1b")
  run.press("w4\r")
  expect run.status_line() == ""
}

test "the first mark that's above the sea is named, and one with no data never is" {
  (sea_level, warning) = each(
    ("-19999", "sea mark 2 is at 1.00 m"),
    ("0.999", "sea mark 2 is at 1.00 m"),
    ("1", "sea mark 3 is at 2.125 m"),
  )
  sea = [cell(0, 0), cell(1, 0), cell(2, 0), cell(3, 0)]
  var run = Run.of(survey_of([". 1 2.125 2"], sea: sea))
  run.press("w{sea_level}\r")
  expect run.status_line().ends_with("{warning}, above the sea")
}

test "every other message and warning comes before that of a mark above the sea" {
  (keys, shown) = each(
    ("u", "There's nothing to undo"),
    ("w", "Enter accepts"),
    ("l", "Move along the levee"),
    ("g5 0\rl\r5\r", "A barrier covers sea mark 1"),
    ("l\r5\rc{right}\r\r", "A barrier covers a mouth of culvert 1"),
  )
  var run = on_a_hill()
  run.press(keys)
  expect run.status_line().starts_with(shown)

  run = on_a_hill()
  run.state.save_failure = "the disk is full"
  run.press("")
  expect run.status_line() == "Not saved: the disk is full"
}

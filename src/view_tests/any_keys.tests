// What holds whatever is typed.
import ../heights
import ../leaks
import ../low_spots
import ../scenes { Model }
import ../sketch_file
import ../survey
import ../view { after, down, left, on_the_coast, right, up, with_levee }

const any_keys: List<Text> = "slrcnokhpx+-uUgwzZv}? 2\r\r\x1b\x7f".char_list().map(key => "{key}")
  + ["2\r", "p4\r", up, down, left, right, right, with_levee]

test "no keys crash the view or move the cursor off the map" (choices: [u8; 40], is_small: Bool) {
  var run = on_the_coast(if is_small { (36, 5) } else { (50, 12) })
  for choice in choices {
    run.press(any_keys[choice % any_keys.size])
    expect run.state.survey().map.ground.has(run.state.cursor)
  }
}

test "after any keys, what's shown is for a sketch that could be saved" (choices: [u8; 20]) {
  var run = after("{with_levee}{each("", "g6 1\r\rw3\rk")}")
  for choice in choices {
    run.press(any_keys[choice % any_keys.size])
    (survey, map) = (run.state.survey(), run.state.survey().map.value)
    expect sketch_file.read(sketch_file.write(survey.sketch.value, map), map) == survey.sketch.value
    if run.state.shown_leaks is some(search) {
      expect search.finding.value == leaks.find(survey, run.state.neighborhood, run.state.sea_level)
    }

    if run.state.listing?.rows is some(:low_spots(spots)) {
      expect spots.value == low_spots.list(survey)
    } else if run.state.listing is not none {
      expect run.screen.contains("Leaks at {heights.text(run.state.sea_level)}")
    } else if not run.state.is_helping {
      level = Model.of(survey).levels.get(run.state.cursor)
      expect run.screen.contains(
        "Floods at  {level.map(found => heights.text(found)) else "no sea"}"
      )
    }
  }
}

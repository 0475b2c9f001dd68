// The helpers that the tests of the screen share. Those are in view_tests/, by subject.
import ./grid { Cell }
import ./heights { Level }
import ./helpers { cell, survey_of }
import ./survey { Survey }

pub const up = "\x1b[A"
pub const down = "\x1b[B"
pub const right = "\x1b[C"
pub const left = "\x1b[D"

// Runs the view with no terminal.
pub data Run { state: App, session: ui.Session, screen: Text = "", highlighted: Text = "" }

// The size is the terminal's, in columns and rows.
pub fn Run.of(survey: Survey, size: (Int, Int) = (80, 24)) -> Run {
  Run { state: App.new(survey.map.value, survey.sketch.value), session: ui.Session.new(size) }
}

pub fn Run.press(edit self, keys: Str) {
  @session.send_keys(keys, uses_alt: false)
  frame = @session.render((edit provider) => with ui.View = edit provider { show(edit @state) })
  (@screen, @highlighted) = (frame.text(), ui.highlighted_text(frame))
}

// Returns the map's part of the screen, with a bar after each row.
pub fn Run.map(self) -> List<Text> {
  @screen.lines()[..coast.size].map(line => "{line.pad_end(16)[..16]}|")
}

// Returns the words of the side panel on an 80 by 24 screen, as one line.
pub fn Run.panel(self) -> Text {
  @screen.lines()[..24 - footer_rows]
    .flat_map(line => line.pad_end(80)[80 - side_panel.width..].words().map(word => "{word}"))
    .join(" ")
}

pub fn Run.status_line(self) -> Text { @screen.lines()[24 - footer_rows].trim() }

pub fn Run.prompt(self) -> Text { @screen.lines()[23].trim() }

// Returns the rows of the list that's open, with one space between words.
pub fn Run.listed(self) -> List<Text> {
  @screen.lines()
    .filter(line => line.contains("│") and line.split_text("│").list()[1].contains("0 m"))
    .map(line => line.split_text("│").list()[1].words().map(word => "{word}").join(" "))
}

// Returns the height of each cell in a column of the plain.
pub fn Run.column(self, column: i32) -> List<Level> {
  List.filled_by(9, row => @state.survey().flood.terrain.surface.at(cell(column, i32(row))))
}

// The sea is in the west. A dune with a dip of 2 m shelters the low ground behind it.
const coast: [Str] = [
  "-1 1 4 0 0 0 0 5", "-1 1 2 0 0 0 0 5", "-1 1 4 0 0 0 0 5", "-1 1 4 0 0 0 0 5",
]

// Nothing is drawn yet, and the sea isn't marked.
pub fn on_the_coast(size: (Int, Int) = (80, 24)) -> Run { Run.of(survey_of(coast, sea: []), size) }

pub fn after(keys: Str) -> Run {
  var run = on_the_coast()
  run.press(keys)
  run
}

pub fn sea_after(keys: Str) -> List<Cell> { after(keys).state.survey().sketch.sea }

// Marks the sea, and draws a levee of 3 m from the north edge to the south, on a slant.
pub const with_levee = "sg3 0\rlg5 3\r\r3\r"

// The sea is west of a plain, and the neighborhood is in the middle of its east edge.
pub fn on_a_plain(keys: Str) -> Run {
  var run = Run.of(survey_of(List.filled(9, "-1 0 0 0 0"), sea: [cell(0, 4)]))
  run.press("g4 4\r\r{keys}")
  run
}

// Draws a levee of 2 m across the plain.
pub const straight_levee = "g2 0\rlg2 8\r\r2\r"

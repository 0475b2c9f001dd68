// The state of the interface, and what the user can do to it. There are no ports here.
part drawing, patching

import ./answers { Refusal }
import ./ascii_grid { HeightMap }
import ./barrier { Barrier }
import ./export_status { ExportStatus }
import ./flood { Culvert }
import ./grid { Area, Cell, Grid }
import ./heights { Height, Level, Meters }
import ./history { History }
import ./leaks { Finding, Leak }
import ./low_spot_names
import ./low_spots { LowSpot }
import ./reports { Report }
import ./sketch { Feature, Sketch }
import ./survey { Survey }
import ./tracing { Trace }
import ./viewport { Zoom }

pub table Layer | title: Str     | next: Layer {
  water         | "Water"        | :levels
  levels        | "Flood levels" | :ground
  ground        | "Ground"       | :water
}

pub type Question =
  | sea_level
  | cell
  | new_barrier(barrier.Kind, List<Cell>)
  | new_culvert(Cell, Cell)
  | heights(Feature)
  | raise_point(wall: Size, Cell)

// A question that's open.
pub data Prompt {
  question: Question,
  // What's offered is kept out of the answer until it's taken, so that typing can't add to it.
  offer: Text?,
  answer: Text = "",
}

pub fn Prompt.take_offer(edit self) {
  if @offer.take() is some(offered) { @answer = offered }
}

// A list that's open. Nothing can be edited meanwhile.
pub data Listing { rows: Rows, selected: Size = 0 }

// The leaks outlast their list, so its rows are `App.leaks`.
pub type Rows = low_spots(Frozen<List<LowSpot>>) | leaks

// The event loop copies this for every key, so whatever is large is Frozen.
pub data App {
  history: History,
  cursor: Cell,
  zoom: Zoom = :whole_map,
  layer: Layer = :water,
  sea_level: Height = 0,
  neighborhood: Area? = none,
  draft: Draft? = none,
  prompt: Prompt? = none,
  listing: Listing? = none,
  // The leaks are shown from when they're first listed until the trace is cleared.
  shown_leaks: LeakSearch? = none,
  is_helping: Bool = false,
  // This is shown until the next key.
  message: Text = "",
  // Why a save failed, until one succeeds.
  save_failure: Text? = none,
  export: ExportStatus = ExportStatus.new(),
}

pub fn App.new(take map: HeightMap, take drawn: Sketch) -> App {
  cursor = lowest_edge_cell(map.ground)
  App { history: History.new(Survey.new(Frozen.of(map), Frozen.of(drawn))), cursor }
}

// This is usually in the sea, so the cursor starts there.
fn lowest_edge_cell(ground: Grid<Level>) -> Cell {
  var edge = List<Cell>()
  for row in 0..ground.rows {
    edge.extend([Cell { column: 0, row }, Cell { column: ground.columns - 1, row }])
  }

  for column in 0..ground.columns {
    edge.extend([Cell { column, row: 0 }, Cell { column, row: ground.rows - 1 }])
  }

  edge.min_by(cell => ground.at(cell)) else panic("a grid has at least one cell")
}

pub fn App.survey(self) -> read Survey { @history.survey.value }

// This is worked out whenever it's shown, so it follows each edit.
pub fn App.trace(self) -> Trace? { tracing.trace_into(@survey().flood, try @neighborhood) }

// Says why an action has to wait. With no sea, or one that's walled in at its mark, the low spots
// and the leaks would look like good news.
fn App.sea_refusal(self, action: Str) -> Text? {
  match try @survey().sea_problem() {
    :unmarked => "Mark the sea with s before you {action}"
    :covered(name) => "A barrier covers {name}. Erase that mark before you {action}"
  }
}

pub fn App.list_low_spots(edit self) {
  claim if @listing != old @listing { @survey().has_open_sea() }

  if @sea_refusal("list the low spots") is some(reason) {
    @message = reason
    return
  }

  spots = low_spots.list(@survey())
  if spots.is_empty() {
    @message = "No low spot holds any water back"
  } else {
    @listing = Listing { rows: :low_spots(Frozen.of(spots)) }
  }
}

// Closes the list, and goes to what's in this row.
pub fn App.visit(edit self, row: Size) {
  claim if (old @listing)?.rows == :leaks { @has_only_looked(old self) }

  listing = @listing.take() else return
  match listing.rows {
    :low_spots(spots) => @visit_low_spot(spots.value[row])
    :leaks => @visit_leak(row)
  }
}

// Moves to the low spot, and traces the way to the deepest cell that gets its water from there.
fn App.visit_low_spot(edit self, spot: LowSpot) {
  (@cursor, @neighborhood) = (spot.cell, Area.of(spot.deepest))
}

pub fn App.mark_sea(edit self) {
  cell = @cursor
  @history.change((edit drawn) => _ = drawn.sea.push_unique(cell))
}

pub fn App.ask_for_export(edit self) {
  claim @export.is_wanted == (old @export.is_wanted or @survey().has_open_sea())

  if @sea_refusal("export") is some(reason) {
    @export.refuse(reason)
    @message = reason
  } else {
    @export.request()
  }
}

// Main calls this once it has tried to write the files. `failure` is none if it wrote them all.
pub fn App.finish_export(edit self, take failure: Text?) {
  if failure is none {
    @message = "Exported {Report.all.map(report => report.file_name).join(", ")}"
  }

  @export.finish(failure)
}

pub fn App.undo(edit self) {
  if not @history.undo() { @message = "There's nothing to undo" }
}

pub fn App.redo(edit self) {
  if not @history.redo() { @message = "There's nothing to redo" }
}

pub fn App.ask(edit self, take question: Question, take offer: Text? = none) {
  @prompt = Prompt { question, offer }
}

// If the answer is refused, the question stays open.
pub fn App.submit_answer(edit self) {
  prompt = @prompt else return
  @act_on(prompt.question, prompt.answer) catch refusal {
    @message = refusal.reason
    return
  }

  @prompt = none
}

fn App.act_on(edit self, question: Question, answer: Str) {
  match question {
    :sea_level => @sea_level = answers.read_heights(answer, 1)[0]
    :cell => @cursor = answers.read_cell(answer, @survey().map.ground)
    :new_barrier(kind, route) => @add_barrier(kind, route, answer)
    :new_culvert(from, to) => @add_culvert(from, to, answer)
    :heights(feature) => @change_heights(feature, answer)
    :raise_point(index, cell) => @raise_point(index, cell, answer)
  }
}

pub fn App.shift_sea(edit self, amount: Meters) {
  if Height.of(@sea_level + amount) is some(level) { @sea_level = level }
}

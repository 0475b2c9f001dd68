// levee MAP FOLDER
//
// Loads the ground heights and any earlier sketch, runs the sketchpad on the terminal, and saves
// the sketch as it changes.
import cli
import io
import screen_io { ScreenIo }
import system
import tasks
import terminal
import extra/term_ui as ui
import ./app { App }
import ./folder { Custody, Failure }
import ./sketch { Sketch }
import ./sketch_file
import ./view

// Draw barriers on a coastal height map, and see the sea level at which each place floods.
data Options {
  map: cli.File,   // ground heights in meters, as an Esri ASCII grid
  work: cli.File,  // where the sketch is kept, and the exports go
}

Options is cli.Cli { map as "MAP", work as "FOLDER" }

// Nothing is written until this run has the folder to itself, has read the sketch that's there, and
// knows that no export is the map.
claim before folder.save_sketch(work, _, _, _) {
  folder.open(work) returned _ and folder.load_sketch(work, _) returned _
}

claim before folder.export(work, _, _, _, _) {
  folder.open(work) returned _
    and any folder.load_map(map) returned _ { folder.check_map_is_apart(map, work) returned _ }
}

claim never uses files except [files.read, folder.open, folder.save_sketch, folder.export]

// How long the program has to finish after a signal such as SIGTERM.
const time_to_stop = 5s

// An edit is to be saved in a quarter of a second, and the disk needs some of that.
const save_delay = 200ms

// `saved` is the sketch that was last read or saved.
type State { app: App, saved: Frozen<Sketch>, custody: Custody }

// After a save has failed, the folder may hold either version.
fn State.needs_saving(self) -> Bool {
  @app.survey().sketch != @saved or @app.save_failure is not none
}

fn State.save(edit self, work: Path) {
  folder.save_sketch(work, edit @custody, @app.survey().sketch.value, @app.survey().map.value)
  @saved = @app.survey().sketch
  @app.save_failure = none
}

// A save that fails is tried again, and the warning stays until the folder is up to date.
fn autosave(edit state: State, work: Path) {
  // No timer runs while the program is suspended, so Ctrl-Z saves first.
  var is_suspending = false
  ui.intercept_keys(event => {
    is_suspending = event is :key(:char('z'), :ctrl)
    false
  })

  if state.needs_saving() and (ui.every("save", save_delay) or is_suspending) {
    state.save(work) catch e { state.app.save_failure = "{e}" }
  }
}

fn export_if_asked(edit state: App, work: Path, custody: Custody) {
  if not state.export.is_wanted { return }

  // A panic would otherwise put the state back to before the key, with no record of this export.
  tasks.isolated(() => {
    folder.export(work, custody, state.survey(), state.neighborhood, state.sea_level)
  }) catch e {
    return state.finish_export(failure: "{e}")
  }

  state.finish_export(failure: none)
}

fn run_on_screen(edit state: State, work: Path) -> ui.Ending {
  claim before folder.save_sketch(saved_in, _, _, _) { saved_in == work }
  claim before folder.export(saved_in, _, _, _, _) { saved_in == work }

  (ending, received) = terminal.full_screen(time_to_stop, screen => with ScreenIo = screen.io() {
    ui.run(
      edit state,
      // Keys queue up while a large map floods, and an Esc among them mustn't be taken for Alt.
      ui.Options { uses_mouse: false, uses_alt: false },
      (edit draft, edit provider) => with ui.View = edit provider {
        view.show(edit draft.app)
        autosave(edit draft, work)
        export_if_asked(edit draft.app, work, draft.custody)
      },
    )
  }) catch e {
    fail Failure { message: "can't use the terminal: {e}" }
  }

  // If a signal stopped the program, it exits by that signal once main has returned.
  if received is some(signal) { Signals.exit_with_signal(signal) }
  ending
}

fn save_or_print(edit state: State, work: Path) {
  if not state.needs_saving() { return }
  state.save(work) catch e {
    Console.print(sketch_file.write(state.app.survey().sketch.value, state.app.survey().map.value))
    fail Failure { message: "can't save the sketch, so it's printed above: {e}" }
  }
}

// The keys that follow an export may have left no time to see what became of it.
fn check_last_export(state: App) {
  complaint = state.export.complaint() else return
  fail Failure { message: system.unquoted_line(complaint) }
}

fn report_failure(failure: Failure) -> u8 { io.report(1, "levee: {failure.message}") }

// Returns the exit code.
fn run(map_file: Path, work: Path) -> u8 {
  map = folder.load_map(map_file)
  _lock = folder.open(work)
  folder.check_map_is_apart(map_file, work)
  (drawn, custody) = folder.load_sketch(work, map)
  var state = State { saved: Frozen.of(drawn), app: App.new(map, drawn), custody }
  var exit_code: u8 = match run_on_screen(edit state, work) {
    :quit => 0
    :interrupted => 130  // as a shell reports Ctrl-C
  }

  save_or_print(edit state, work) catch failure { exit_code = report_failure(failure) }
  check_last_export(state.app) catch failure { exit_code = report_failure(failure) }
  exit_code
}

fn main() -> u8 {
  options = cli.read<Options>("levee") catch e { return cli.report(e) }
  run(options.map.path(), options.work.path()) catch failure { report_failure(failure) }
}

// levee MAP
//
// Loads the ground heights, and runs the sketchpad on the terminal.
import cli
import io
import screen_io { ScreenIo }
import terminal
import extra/term_ui as ui
import ./app { App }
import ./ascii_grid { HeightMap }
import ./sketch { Sketch }
import ./view

// Draw barriers on a coastal height map, and see the sea level at which each place floods.
data Options {
  map: cli.File,  // ground heights in meters, as an Esri ASCII grid
}

Options is cli.Cli { map as "MAP" }

// How long the program has to finish after a signal such as SIGTERM.
const time_to_stop = 5s

type Failure { message: LogLine }

fn load_map(path: Path) -> HeightMap {
  ascii_grid.parse(io.read_text(path)) catch e {
    reason: LogLine = match e {
      io.Error(error) => "{error}"
      ascii_grid.Problem(problem) => "{problem}"
    }

    fail Failure { message: "can't read the map: {reason}" }
  }
}

fn run_on_screen(edit state: App) -> ui.Ending {
  (ending, received) = terminal.full_screen(time_to_stop, screen => with ScreenIo = screen.io() {
    ui.run(
      edit state,
      ui.Options { uses_mouse: false },
      (edit draft, edit provider) => with ui.View = edit provider { view.show(edit draft) },
    )
  }) catch e {
    fail Failure { message: "can't use the terminal: {e}" }
  }

  // If a signal stopped the program, it exits by that signal once main has returned.
  if received is some(signal) { Signals.exit_with_signal(signal) }
  ending
}

fn run(options: Options) -> ui.Ending {
  var state = App.new(load_map(options.map.path()), Sketch {})
  run_on_screen(edit state)
}

fn main() -> u8 {
  options = cli.read<Options>("levee") catch e { return cli.report(e) }
  ending = run(options) catch failure { return io.report(1, "levee: {failure.message}") }
  match ending {
    :quit => 0
    :interrupted => 130  // as a shell reports Ctrl-C
  }
}

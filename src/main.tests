// Helpers that run the real main on a simulated machine. The tests are in main_tests/, by subject.
import io
import tasks
import extra/tui
import server/scenarios { HostProcess, becomes_true, start_command }
import ./reports { Report }

// The sea is in the west, and a dune with a dip of 1.5 m stands between it and a polder.
pub const coast = """
  ncols 5
  nrows 3
  xllcorner 1000
  yllcorner 2000
  cellsize 10
  -2 0.5 3 -1 2
  -3 0.5 1.5 -1 2
  -2 0.5 3 -1 2
  """

// Marks the sea, and closes the dip in the dune with a levee.
pub const close_the_dip = "sg2 0\rlg2 2\r\r2.75\rg3 1\r"

pub fn on_machine(scene: fn()) {
  scenarios.run(main, autostart: false, files: [("coast.asc", coast)], scene)
}

pub fn start() -> HostProcess { start_command("coast.asc work", has_terminal: true) }

pub fn screen(program: HostProcess) -> Text {
  var pane = tui.Pane.new(80, 24, 0)
  _ = pane.push(program.terminal_output().bytes)
  pane.frame(0).text()
}

pub fn status_line(program: HostProcess) -> Text { screen(program).lines()[22].trim() }

// Types the keys, and waits for the screen to show the text.
pub fn press(program: HostProcess, keys: Str, expected: Str) {
  program.type_text(keys)
  expect becomes_true(5s, () => screen(program).contains(expected))
}

pub fn wait_for_autosave() { _ = tasks.sleep(2 * save_delay) }

// Returns the exit code, and what was printed after the screen was closed.
pub fn ending_of(program: HostProcess) -> (Int?, Text) {
  exit_code = program.wait_for_exit(5s)
  (exit_code, program.terminal_output().cut_text("\x1b[?1049l").1?.trim() else "")
}

pub fn saved_sketch() -> Text { scenarios.read_file("work/sketch.json") else "" }

pub fn exports() -> List<Text?> {
  Report.all.map(report => scenarios.read_file("work/{report.file_name}"))
}

pub fn set_free_bytes(count: Size) {
  scenarios.main_host().edit_disk(disk => disk.free_bytes = count)
}

pub fn make_folder(path: Path) {
  scenarios.main_host().run_function(() => io.make_folders(path) catch e { panic("{e}") })
}

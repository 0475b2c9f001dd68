// These tests run the real main on a simulated machine.
import extra/tui
import server/scenarios { CommandResult, HostProcess, becomes_true, run_command, start_command }

// The sea is in the west, and a dune with a dip of 1.5 m stands between it and a polder.
const coast = """
  ncols 5
  nrows 3
  xllcorner 1000
  yllcorner 2000
  cellsize 10
  -2 0.5 3 -1 2
  -3 0.5 1.5 -1 2
  -2 0.5 3 -1 2
  """

fn on_machine(scene: fn()) {
  scenarios.run(main, autostart: false, files: [("coast.asc", coast)], scene)
}

fn screen(program: HostProcess) -> Text {
  var pane = tui.Pane.new(80, 24, 0)
  _ = pane.push(program.terminal_output().bytes)
  pane.frame(0).text()
}

// Types the keys, and waits for the screen to show the text.
fn press(program: HostProcess, keys: Str, expected: Str) {
  program.type_text(keys)
  expect becomes_true(5s, () => screen(program).contains(expected))
}

test "it shows the map until it's told to quit" with scenarios {
  (key, exit_code) = each(("q", 0), ("\x03", 130))
  on_machine(() => {
    program = start_command("coast.asc", has_terminal: true)
    press(program, "", "press s")
    program.type_text(key)
    expect program.wait_for_exit(5s) == exit_code
  })
}

test "it says why it can't start" with scenarios {
  on_machine(() => {
    scenarios.write_file("short.asc", coast.trim_suffix("2"))
    expect run_command("short.asc") == CommandResult {
      exit_code: 1,
      stderr: "levee: can't read the map: the header calls for 15 heights, but it has 14\n",
    }

    expect run_command("missing.asc").stderr.contains("no such file")
    expect run_command("coast.asc").stderr.contains("can't use the terminal")
  })
}

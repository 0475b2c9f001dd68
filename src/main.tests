// Helpers that run the real main on a simulated machine. The tests are in main_tests/, by subject.
import io
import sim
import tasks
import extra/tui
import server/scenarios { HostProcess, becomes_true, run_command, start_command }

// The sea is in the west, and a dune with a dip of 1.5 m stands between it and a polder.
pub const coast = """
  ncols 5
  nrows 3
  xllcorner 1000
  yllcorner 2000
  cellsize 10
  -2 0.5 3 -1 2
  -3 0.5 1.5 -1 2
  -2 0.5 3 -1 2
  """

// Marks the sea, and closes the dip in the dune with a levee.
pub const close_the_dip = "sg2 0\rlg2 2\r\r2.75\rg3 1\r"

pub fn on_machine(scene: fn()) {
  scenarios.run(main, autostart: false, files: [("coast.asc", coast)], scene)
}

pub fn start() -> HostProcess { start_command("coast.asc work", has_terminal: true) }

pub fn screen(program: HostProcess) -> Text {
  var pane = tui.Pane.new(80, 24, 0)
  _ = pane.push(program.terminal_output().bytes)
  pane.frame(0).text()
}

pub fn status_line(program: HostProcess) -> Text { screen(program).lines()[22].trim() }

// Types the keys, and waits for the screen to show the text.
pub fn press(program: HostProcess, keys: Str, expected: Str) {
  program.type_text(keys)
  expect becomes_true(5s, () => screen(program).contains(expected))
}

pub fn wait_for_autosave() { _ = tasks.sleep(2 * save_delay) }

// Returns the exit code, and what was printed after the screen was closed.
pub fn ending_of(program: HostProcess) -> (Int?, Text) {
  exit_code = program.wait_for_exit(5s)
  (exit_code, program.terminal_output().cut_text("\x1b[?1049l").1?.trim() else "")
}

pub fn saved_sketch() -> Text { scenarios.read_file("work/sketch.json") else "" }

pub fn exports() -> List<Text?> {
  Report.all.map(report => scenarios.read_file("work/{report.file_name}"))
}

pub fn set_free_bytes(count: Size) {
  scenarios.main_host().edit_disk(disk => disk.free_bytes = count)
}

pub fn make_folder(path: Path) {
  scenarios.main_host().run_function(() => io.make_folders(path) catch e { panic("{e}") })
}

test "a second sketchpad can't open the same folder" with scenarios {
  on_machine(() => {
    first = start()
    press(first, close_the_dip, "Floods at  2.75 m")
    expect run_command("coast.asc work").stderr == "levee: another sketchpad has that folder open\n"
    first.type_text("q")
    expect first.wait_for_exit(5s) == 0 and saved_sketch().contains("2.750")
  })
}

test "an export is of the sketch as it was at that key" with scenarios {
  on_machine(() => {
    program = start()
    press(program, "e", "Mark the sea with s")
    expect scenarios.read_file("work/low-spots.csv") is none

    press(program, "{close_the_dip}e", "Exported edited.asc")
    program.type_text("g2 1\r+euq")
    expect program.wait_for_exit(5s) == 0 and scenarios.read_file("coast.asc") == coast
    expect scenarios.read_file("work/edited.asc") is some(edited)
      and edited.contains("\n-3 0.5 2.85 -1 2\n")
    expect scenarios.read_file("work/low-spots.csv")?.lines()
      is some([_, "levee 1,2.850,2,1,1025,2015,6,-1.000"])
  })
}

test "the exported leaks are for the neighborhood and the sea level at that key" with scenarios {
  others = ["edited.asc", "flood-levels.asc", "low-spots.csv", "culverts.csv"]
  on_machine(() => {
    program = start()
    press(program, "{close_the_dip}\rw2.8\re", "culverts.csv, leaks.csv")
    program.type_text("w2.9\re}g4 1\r\r")
    _ = tasks.sleep(1s)
    expect scenarios.read_file("work/leaks.csv")?.lines()
      is some([_, "1,levee 1,2.750,2,1,1025,2015,2.900"])

    before = others.map(name => scenarios.read_file("work/{name}"))
    program.type_text("\x1beq")
    expect program.wait_for_exit(5s) == 0
    expect scenarios.read_file("work/leaks.csv")
      == "The leaks are unknown: no neighborhood is selected.\n"
    expect others.map(name => scenarios.read_file("work/{name}")) == before
  })
}

test "whatever fails, an export that's reported is whole, and no two exports are mixed"
    with scenarios {
  names = ["edited.asc", "flood-levels.asc", "low-spots.csv", "culverts.csv", "leaks.csv"]
  on_machine(() => {
    first = start()
    first.type_text("{close_the_dip}cg1 1\r\r\req")
    expect first.wait_for_exit(5s) == 0
    whole = names.map(name => scenarios.read_file("work/{name}") else panic("{name} is missing"))
    for name in names { scenarios.write_file("work/{name}", "old") }

    simulate(() => {
      second = start()
      second.type_text("e")
      is_reported = becomes_true(10s, () => screen(second).contains("Exported edited.asc"))
      second.type_text("q")
      _ = second.wait_for_exit(10m)
      texts = names.map(name => scenarios.read_file("work/{name}") else panic("{name} is missing"))
      for i, text in texts {
        expect text == whole[i]
          or (not is_reported and (text == "old" or text == folder.unfinished_export))
      }

      expect not (texts.has("old") and texts.any(text => whole.has(text)))
    })

    expect scenarios.read_file("coast.asc") == coast
  })
}

test "an export that fails says so" with scenarios {
  on_machine(() => {
    program = start()
    press(program, "s", "Floods at  -3.00 m")
    set_free_bytes(0)
    press(program, "e", "The export failed")
  })
}

test "an export that stops partway doesn't pair the new map with the old low spots" with scenarios {
  on_machine(() => {
    program = start()
    press(program, "se", "Exported edited.asc")
    scenarios.main_host().edit_disk(disk => disk.denied = ["work/low-spots.csv"])
    press(program, "{close_the_dip.trim_prefix("s")}e", "The export failed")
    expect scenarios.read_file("work/edited.asc") is some(edited) and not edited.contains("2.75")
  })
}

fn move_folder(from: Path, to: Path) {
  scenarios.main_host().run_function(() => io.rename(from, to) catch e { panic("{e}") })
}

test "a run whose folder was moved aside leaves a new sketch under the old name alone"
    with scenarios {
  on_machine(() => {
    first = start()
    press(first, "s", "Floods at  -3.00 m")
    expect becomes_true(5s, () => saved_sketch() != "")
    move_folder("work", "work.old")

    second = start()
    second.type_text("g2 0\rlg2 2\r\r3.5\rq")
    expect second.wait_for_exit(5s) == 0
    theirs = saved_sketch()

    press(first, "g0 2\rs", "Not saved: another sketch has been put in the folder")
    press(first, "e", "has been put in the folder. The export failed too")
    first.type_text("q")
    (exit_code, printed) = ending_of(first)
    expect exit_code == 1 and printed.count(`"column": 0`) == 2
    expect printed.contains("printed above: another sketch")
    expect printed.contains("the export failed: another sketch")
    expect theirs.contains("3.500") and saved_sketch() == theirs
    expect exports().all(text => text is none)
  })
}

type Happening =
  | draws
  | exports
  | folder_is_set_aside
  | another_run
  | sketch_is_copied_in
  | sketch_is_deleted

test "a run writes in its folder exactly when no one else's sketch is there" (
  happenings: [Happening; 6],
) with scenarios {
  on_machine(() => {
    program = start()
    press(program, "sg2 0\r", "Cell 2 0")
    var theirs: Text? = none
    for i, happening in happenings {
      _ = tasks.sleep(1s)
      for report in Report.all { scenarios.write_file("work/{report.file_name}", "old") }
      match happening {
        :draws => {
          program.type_text("l\r{10 + i}\r")
          _ = tasks.sleep(1s)
          expect saved_sketch().contains("{10 + i}.000") == (theirs is none)
          expect screen(program).contains("Not saved") == (theirs is not none)
        }
        :exports => {
          program.type_text("e")
          _ = tasks.sleep(1s)
          expect exports().all(text => (text == "old") == (theirs is not none))
          expect screen(program).contains("Exported") == (theirs is none)
        }
        :folder_is_set_aside => {
          move_folder("work", "work.{i}")
          make_folder("work")
          theirs = none
        }
        :another_run => {
          other = start()
          other.type_text("l\r{20 + i}\rq")
          if other.wait_for_exit(5s) == 0 { theirs = saved_sketch() }
        }
        :sketch_is_copied_in => {
          other = start_command("coast.asc elsewhere", has_terminal: true)
          other.type_text("l\r{30 + i}\rq")
          expect other.wait_for_exit(5s) == 0
          theirs = scenarios.read_file("elsewhere/sketch.json")
          scenarios.write_file("work/sketch.json", theirs else panic("it was saved"))
        }
        :sketch_is_deleted => {
          scenarios.remove_file("work/sketch.json")
          theirs = none
        }
      }

      expect theirs is none or saved_sketch() == theirs
    }

    program.type_text("l\r40\rq")
    expect program.wait_for_exit(5s) is not none
    expect if theirs is none { saved_sketch().contains("40.000") } else { saved_sketch() == theirs }
  })
}

test "a run leaves a folder that has taken its name to the run that has it open" with scenarios {
  on_machine(() => {
    first = start()
    press(first, "", "press s")
    move_folder("work", "work.old")
    second = start()
    press(second, "", "press s")

    press(first, "s", "Not saved: another sketchpad has that folder open")
    first.type_text("e")
    second.type_text("{close_the_dip}q")
    expect second.wait_for_exit(5s) == 0 and saved_sketch().contains("2.750")
    press(first, "v", "Not saved: another sketch has been put in the folder")
    expect exports().all(text => text is none)

    move_folder("work", "work.new")
    move_folder("work.old", "work")
    first.type_text("eq")
    expect first.wait_for_exit(5s) == 0 and saved_sketch().contains(`"barriers": []`)
  })
}

test "a sketch that a failed save left behind is still the run's own" with scenarios {
  change = each(0..8)
  on_machine(() => {
    program = start()
    press(program, "", "press s")
    scenarios.main_host().edit_disk(disk => disk.failing_changes = [change])
    program.type_text("s")
    _ = tasks.sleep(1s)
    scenarios.main_host().edit_disk(disk => disk.failing_changes = [])
    program.type_text("{close_the_dip}q")
    expect program.wait_for_exit(5s) == 0 and saved_sketch().contains("2.750")
  })
}

test "a signal in the middle of a save doesn't make the run disown its sketch" with scenarios {
  operation = each(1..=30)
  on_machine(() => {
    program = start()
    press(program, "", "press s")
    (_, signaled) = sim.pause_at_file_operation(
      operation,
      1m,
      () => {
        program.type_text("s")
        _ = tasks.sleep(1s)
      },
      _ => program.signal(:term),
    )

    if operation == 30 { expect signaled is none }  // So no operation was left out.
    if signaled is none { return }

    expect program.wait_for_exit(10s) is not none and saved_sketch().contains(`"row": 1`)
    expect not program.terminal_output().contains(`"sea"`)
  })
}

test "whenever the folder is replaced, the new sketch is kept and no split export is reported"
    with scenarios {
  has_sketch = each(false, true)
  operation = each(1..=200)
  on_machine(() => {
    program = start()
    press(program, "s", "Floods at  -3.00 m")
    _ = tasks.sleep(1s)
    (_, replaced) = sim.pause_at_file_operation(
      operation,
      1m,
      () => {
        program.type_text("{close_the_dip}e")
        _ = tasks.sleep(1s)
      },
      _ => {
        move_folder("work", "work.old")
        make_folder("work")
        if has_sketch { scenarios.write_file("work/sketch.json", "theirs") }
      },
    )

    if operation == 200 { expect replaced is none }  // So no operation was left out.
    if replaced is none { return }

    expect not has_sketch or (saved_sketch() == "theirs" and exports().all(text => text is none))
    expect not screen(program).contains("Exported")
      or ["work", "work.old"].any(work => Report.all.all(report => {
        scenarios.read_file("{work}/{report.file_name}") is some(text)
          and text != folder.unfinished_export
      }))
  })
}

const blocker = "work/low-spots.csv"
const blocked = `"work/low-spots.csv": it's a folder`

test "an export that fails just before q is printed, and the exit code is 1" with scenarios {
  on_machine(() => {
    make_folder(blocker)
    program = start()
    program.type_text("se{each("q", "\x03")}")
    expect ending_of(program) == (1, "levee: the export failed: {blocked}")
    expect saved_sketch().contains(`"row": 1`)
  })
}

test "an export that fails stays on the status line until the next one" with scenarios {
  on_machine(() => {
    make_folder(blocker)
    program = start()
    press(program, "se\x1b[C", "Cell 1 1")
    expect status_line(program) == "The export failed: {blocked}"
    scenarios.main_host().run_function(() => io.remove(blocker) catch e { panic("{e}") })
    program.type_text("eq")
    expect ending_of(program) == (0, "")
  })
}

test "a failed export gives way only to a newer message, and comes after a failed save"
    with scenarios {
  on_machine(() => {
    make_folder(blocker)
    program = start()
    press(program, "se", "The export failed")
    for keys in ["w", "\x1bl", "\r9\r"] {
      program.type_text(keys)
      _ = tasks.sleep(1s)
      expect status_line(program) == "The export failed: {blocked}"
    }

    press(program, "e", "Erase that mark before you export")
    press(program, "v", "The export failed: {blocked}")
    set_free_bytes(0)
    press(program, "u", "Not saved")
    expect status_line(program).starts_with("Not saved")
    set_free_bytes(1 << 20)
    press(program, "", "The export failed: {blocked}")
  })
}

test "an export that was refused is printed at the end, and the exit code is 1" with scenarios {
  (keys, exit_code, printed) = each(
    ("eq", 1, "levee: the export was refused: Mark the sea with s before you export"),
    ("esq", 1, "levee: the export was refused: Mark the sea with s before you export"),
    ("eseq", 0, ""),
    ("q", 0, ""),
  )
  on_machine(() => {
    program = start()
    program.type_text(keys)
    expect ending_of(program) == (exit_code, printed)
  })
}

// Keys that leave no question, drawing or list open. Some of them make an export be refused.
const whole_commands: List<Text> = [
  "s", "s", "x", "u", "l\r9\r", "\x1b[C", "v", "w\x1b", "?v", "l\x1b",
]

test "a run exits with 0 exactly when its last export is whole, and otherwise says why" (
  rounds: [([u8; 2], Bool, [u8; 2]); 3],
) with scenarios {
  on_machine(() => {
    program = start()
    press(program, "", "press s")
    for (before, is_blocked, later) in rounds {
      _ = tasks.sleep(1s)
      scenarios.main_host().edit_disk(disk => disk.denied = [])
      for report in Report.all { scenarios.write_file("work/{report.file_name}", "old") }
      if is_blocked {
        scenarios.main_host().edit_disk(disk => disk.denied = [blocker])
      }

      program.type_text("{commands(before)}e{commands(later)}")
    }

    program.type_text("q")
    (exit_code, printed) = ending_of(program)
    scenarios.main_host().edit_disk(disk => disk.denied = [])
    if exports().all(text => text != "old" and text != folder.unfinished_export) {
      expect exit_code == 0 and printed == ""
    } else {
      expect exit_code == 1 and printed.starts_with("levee: the export")
    }
  })
}

fn commands(choices: [u8]) -> Text {
  choices.map(choice => whole_commands[choice % whole_commands.size]).join("")
}

test "whatever fails, a run that exits with 0 has written its export whole" with scenarios {
  on_machine(() => {
    first = start()
    first.type_text("{close_the_dip}eq")
    expect first.wait_for_exit(5s) == 0
    whole = exports()
    for report in Report.all { scenarios.write_file("work/{report.file_name}", "old") }

    simulate(() => {
      second = start()
      second.type_text("eq")
      if second.wait_for_exit(10m) == 0 { expect exports() == whole }
    })
  })
}

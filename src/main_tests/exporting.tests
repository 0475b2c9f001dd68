// What an export writes, and how one that fails or is refused is reported.
import io
import tasks
import server/scenarios { becomes_true }
import ../folder
import ../main {
  close_the_dip, coast, ending_of, exports, make_folder, on_machine, press, saved_sketch, screen,
  set_free_bytes, start, status_line,
}
import ../reports { Report }

const harbor: [u8] = embed "../../samples/harbor.asc"

const blocker = "work/low-spots.csv"
const blocked = `"work/low-spots.csv": it's a folder`

// Keys that leave no question, drawing or list open. Some of them make an export be refused.
const whole_commands: List<Text> = [
  "s", "s", "x", "u", "l\r9\r", "\x1b[C", "v", "w\x1b", "?v", "l\x1b",
]

fn commands(choices: [u8]) -> Text {
  choices.map(choice => whole_commands[choice % whole_commands.size]).join("")
}

test "an export is of the sketch as it was at that key" with scenarios {
  on_machine(() => {
    program = start()
    press(program, "e", "Mark the sea with s")
    expect scenarios.read_file("work/low-spots.csv") is none

    press(program, "{close_the_dip}e", "Exported edited.asc")
    program.type_text("g2 1\r+euq")
    expect program.wait_for_exit(5s) == 0 and scenarios.read_file("coast.asc") == coast
    expect scenarios.read_file("work/edited.asc") is some(edited)
      and edited.contains("\n-3 0.5 2.85 -1 2\n")
    expect scenarios.read_file("work/low-spots.csv")?.lines()
      is some([_, "levee 1,2.850,2,1,1025,2015,6,-1.000"])
  })
}

test "the exported leaks are for the neighborhood and the sea level at that key" with scenarios {
  others = ["edited.asc", "flood-levels.asc", "low-spots.csv", "culverts.csv"]
  on_machine(() => {
    program = start()
    press(program, "{close_the_dip}\rw2.8\re", "culverts.csv, leaks.csv")
    program.type_text("w2.9\re}g4 1\r\r")
    _ = tasks.sleep(1s)
    expect scenarios.read_file("work/leaks.csv")?.lines()
      is some([_, "1,levee 1,2.750,2,1,1025,2015,2.900"])

    before = others.map(name => scenarios.read_file("work/{name}"))
    program.type_text("\x1beq")
    expect program.wait_for_exit(5s) == 0
    expect scenarios.read_file("work/leaks.csv")
      == "The leaks are unknown: no neighborhood is selected.\n"
    expect others.map(name => scenarios.read_file("work/{name}")) == before
  })
}

test "an export that stops partway doesn't pair the new map with the old low spots" with scenarios {
  on_machine(() => {
    program = start()
    press(program, "se", "Exported edited.asc")
    scenarios.main_host().edit_disk(disk => disk.denied = ["work/low-spots.csv"])
    press(program, "{close_the_dip.trim_prefix("s")}e", "The export failed")
    expect scenarios.read_file("work/edited.asc") is some(edited) and not edited.contains("2.75")
  })
}

test "whatever fails, an export that's reported is whole, and no two exports are mixed"
    with scenarios {
  names = ["edited.asc", "flood-levels.asc", "low-spots.csv", "culverts.csv", "leaks.csv"]
  on_machine(() => {
    first = start()
    first.type_text("{close_the_dip}cg1 1\r\r\req")
    expect first.wait_for_exit(5s) == 0
    whole = names.map(name => scenarios.read_file("work/{name}") else panic("{name} is missing"))
    for name in names { scenarios.write_file("work/{name}", "old") }

    simulate(() => {
      second = start()
      second.type_text("e")
      is_reported = becomes_true(10s, () => screen(second).contains("Exported edited.asc"))
      second.type_text("q")
      _ = second.wait_for_exit(10m)
      texts = names.map(name => scenarios.read_file("work/{name}") else panic("{name} is missing"))
      for i, text in texts {
        expect text == whole[i]
          or (not is_reported and (text == "old" or text == folder.unfinished_export))
      }

      expect not (texts.has("old") and texts.any(text => whole.has(text)))
    })

    expect scenarios.read_file("coast.asc") == coast
  })
}

test "an export that fails just before q is printed, and the exit code is 1" with scenarios {
  on_machine(() => {
    make_folder(blocker)
    program = start()
    program.type_text("se{each("q", "\x03")}")
    expect ending_of(program) == (1, "levee: the export failed: {blocked}")
    expect saved_sketch().contains(`"row": 1`)
  })
}

test "an export that fails stays on the status line until the next one" with scenarios {
  on_machine(() => {
    make_folder(blocker)
    program = start()
    press(program, "se\x1b[C", "Cell 1 1")
    expect status_line(program) == "The export failed: {blocked}"
    scenarios.main_host().run_function(() => io.remove(blocker) catch e { panic("{e}") })
    program.type_text("eq")
    expect ending_of(program) == (0, "")
  })
}

test "a failed export gives way only to a newer message, and comes after a failed save"
    with scenarios {
  on_machine(() => {
    make_folder(blocker)
    program = start()
    press(program, "se", "The export failed")
    for keys in ["w", "\x1bl", "\r9\r"] {
      program.type_text(keys)
      _ = tasks.sleep(1s)
      expect status_line(program) == "The export failed: {blocked}"
    }

    press(program, "e", "Erase that mark before you export")
    press(program, "v", "The export failed: {blocked}")
    set_free_bytes(0)
    press(program, "u", "Not saved")
    expect status_line(program).starts_with("Not saved")
    set_free_bytes(1 << 20)
    press(program, "", "The export failed: {blocked}")
  })
}

test "an export that was refused is printed at the end, and the exit code is 1" with scenarios {
  (keys, exit_code, printed) = each(
    ("eq", 1, "levee: the export was refused: Mark the sea with s before you export"),
    ("esq", 1, "levee: the export was refused: Mark the sea with s before you export"),
    ("eseq", 0, ""),
    ("q", 0, ""),
  )
  on_machine(() => {
    program = start()
    program.type_text(keys)
    expect ending_of(program) == (exit_code, printed)
  })
}

test "a refusal after a failed export is the one that's printed" with scenarios {
  on_machine(() => {
    scenarios.write_file("coast.asc", harbor)
    make_folder(blocker)
    program = start()
    press(program, "seue", "Mark the sea with s before you export")
    press(program, "\x1b[C", "The export failed: {blocked}")
    program.type_text("q")
    expect ending_of(program)
      == (1, "levee: the export was refused: Mark the sea with s before you export")
  })
}

test "a run exits with 0 exactly when its last export is whole, and otherwise says why" (
  rounds: [([u8; 2], Bool, [u8; 2]); 3],
) with scenarios {
  on_machine(() => {
    program = start()
    press(program, "", "press s")
    for (before, is_blocked, later) in rounds {
      _ = tasks.sleep(1s)
      scenarios.main_host().edit_disk(disk => disk.denied = [])
      for report in Report.all { scenarios.write_file("work/{report.file_name}", "old") }
      if is_blocked {
        scenarios.main_host().edit_disk(disk => disk.denied = [blocker])
      }

      program.type_text("{commands(before)}e{commands(later)}")
    }

    program.type_text("q")
    (exit_code, printed) = ending_of(program)
    scenarios.main_host().edit_disk(disk => disk.denied = [])
    if exports().all(text => text != "old" and text != folder.unfinished_export) {
      expect exit_code == 0 and printed == ""
    } else {
      expect exit_code == 1 and printed.starts_with("levee: the export")
    }
  })
}

test "whatever fails, a run that exits with 0 has written its export whole" with scenarios {
  on_machine(() => {
    first = start()
    first.type_text("{close_the_dip}eq")
    expect first.wait_for_exit(5s) == 0
    whole = exports()
    for report in Report.all { scenarios.write_file("work/{report.file_name}", "old") }

    simulate(() => {
      second = start()
      second.type_text("eq")
      if second.wait_for_exit(10m) == 0 { expect exports() == whole }
    })
  })
}

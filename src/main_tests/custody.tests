// A folder that's shared, moved or given another sketch during a run.
import io
import sim
import tasks
import server/scenarios { becomes_true, run_command, start_command }
import ../folder
import ../main {
  close_the_dip, coast, ending_of, exports, make_folder, on_machine, press, saved_sketch, screen,
  start, status_line, wait_for_autosave,
}
import ../reports { Report }

type Happening =
  | draws
  | exports
  | folder_is_set_aside
  | another_run
  | sketch_is_copied_in
  | sketch_is_deleted

fn move_folder(from: Path, to: Path) {
  scenarios.main_host().run_function(() => io.rename(from, to) catch e { panic("{e}") })
}

test "a second sketchpad can't open the same folder" with scenarios {
  on_machine(() => {
    first = start()
    press(first, close_the_dip, "Floods at  2.75 m")
    expect run_command("coast.asc work").stderr == "levee: another sketchpad has that folder open\n"
    first.type_text("q")
    expect first.wait_for_exit(5s) == 0 and saved_sketch().contains("2.750")
  })
}

test "a run whose folder was moved aside leaves a new sketch under the old name alone"
    with scenarios {
  on_machine(() => {
    first = start()
    press(first, "s", "Floods at  -3.00 m")
    expect becomes_true(5s, () => saved_sketch() != "")
    move_folder("work", "work.old")

    second = start()
    second.type_text("g2 0\rlg2 2\r\r3.5\rq")
    expect second.wait_for_exit(5s) == 0
    theirs = saved_sketch()

    press(first, "g0 2\rs", "Not saved: another sketch has been put in the folder")
    press(first, "e", "has been put in the folder. The export failed too")
    first.type_text("q")
    (exit_code, printed) = ending_of(first)
    expect exit_code == 1 and printed.count(`"column": 0`) == 2
    expect printed.contains("printed above: another sketch")
    expect printed.contains("the export failed: another sketch")
    expect theirs.contains("3.500") and saved_sketch() == theirs
    expect exports().all(text => text is none)
  })
}

test "a run leaves a folder that has taken its name to the run that has it open" with scenarios {
  on_machine(() => {
    first = start()
    press(first, "", "press s")
    move_folder("work", "work.old")
    second = start()
    press(second, "", "press s")

    press(first, "s", "Not saved: another sketchpad has that folder open")
    first.type_text("e")
    second.type_text("{close_the_dip}q")
    expect second.wait_for_exit(5s) == 0 and saved_sketch().contains("2.750")
    press(first, "v", "Not saved: another sketch has been put in the folder")
    expect exports().all(text => text is none)

    move_folder("work", "work.new")
    move_folder("work.old", "work")
    first.type_text("eq")
    expect first.wait_for_exit(5s) == 0 and saved_sketch().contains(`"barriers": []`)
  })
}

test "a run writes in its folder exactly when no one else's sketch is there" (
  happenings: [Happening; 6],
) with scenarios {
  on_machine(() => {
    program = start()
    press(program, "sg2 0\r", "Cell 2 0")
    var theirs: Text? = none
    for i, happening in happenings {
      _ = tasks.sleep(1s)
      for report in Report.all { scenarios.write_file("work/{report.file_name}", "old") }
      match happening {
        :draws => {
          program.type_text("l\r{10 + i}\r")
          _ = tasks.sleep(1s)
          expect saved_sketch().contains("{10 + i}.000") == (theirs is none)
          expect screen(program).contains("Not saved") == (theirs is not none)
        }
        :exports => {
          program.type_text("e")
          _ = tasks.sleep(1s)
          expect exports().all(text => (text == "old") == (theirs is not none))
          expect screen(program).contains("Exported") == (theirs is none)
        }
        :folder_is_set_aside => {
          move_folder("work", "work.{i}")
          make_folder("work")
          theirs = none
        }
        :another_run => {
          other = start()
          other.type_text("l\r{20 + i}\rq")
          if other.wait_for_exit(5s) == 0 { theirs = saved_sketch() }
        }
        :sketch_is_copied_in => {
          other = start_command("coast.asc elsewhere", has_terminal: true)
          other.type_text("l\r{30 + i}\rq")
          expect other.wait_for_exit(5s) == 0
          theirs = scenarios.read_file("elsewhere/sketch.json")
          scenarios.write_file("work/sketch.json", theirs else panic("it was saved"))
        }
        :sketch_is_deleted => {
          scenarios.remove_file("work/sketch.json")
          theirs = none
        }
      }

      expect theirs is none or saved_sketch() == theirs
    }

    program.type_text("l\r40\rq")
    expect program.wait_for_exit(5s) is not none
    expect if theirs is none { saved_sketch().contains("40.000") } else { saved_sketch() == theirs }
  })
}

test "whenever the folder is replaced, the new sketch is kept and no split export is reported"
    with scenarios {
  has_sketch = each(false, true)
  operation = each(1..=200)
  on_machine(() => {
    program = start()
    press(program, "s", "Floods at  -3.00 m")
    _ = tasks.sleep(1s)
    (_, replaced) = sim.pause_at_file_operation(
      operation,
      1m,
      () => {
        program.type_text("{close_the_dip}e")
        _ = tasks.sleep(1s)
      },
      _ => {
        move_folder("work", "work.old")
        make_folder("work")
        if has_sketch { scenarios.write_file("work/sketch.json", "theirs") }
      },
    )

    if operation == 200 { expect replaced is none }  // So no operation was left out.
    if replaced is none { return }

    expect not has_sketch or (saved_sketch() == "theirs" and exports().all(text => text is none))
    expect not screen(program).contains("Exported")
      or ["work", "work.old"].any(work => Report.all.all(report => {
        scenarios.read_file("{work}/{report.file_name}") is some(text)
          and text != folder.unfinished_export
      }))
  })
}

test "a sketch that's copied in partway through an export stops it" with scenarios {
  on_machine(() => {
    program = start()
    press(program, "s", "Floods at  -3.00 m")
    wait_for_autosave()

    // Each export is paused one step later, until that finds all of its files voided.
    for operation in 1..=200 {
      (_, was_copied) = sim.pause_at_file_operation(
        operation,
        1m,
        () => {
          program.type_text("e")
          _ = tasks.sleep(1s)
        },
        _ => {
          is_voided = exports().all(text => text == folder.unfinished_export)
          if is_voided { scenarios.write_file("work/sketch.json", "theirs") }
          is_voided
        },
      )

      if was_copied == true { break }
    }

    expect status_line(program) == "The export failed: another sketch has been put in the folder"
    expect scenarios.read_file("work/leaks.csv") == folder.unfinished_export
    program.type_text("q")
    expect program.wait_for_exit(5s) == 1 and saved_sketch() == "theirs"
  })
}

test "a sketch that a failed save left behind is still the run's own" with scenarios {
  change = each(0..8)
  on_machine(() => {
    program = start()
    press(program, "", "press s")
    scenarios.main_host().edit_disk(disk => disk.failing_changes = [change])
    program.type_text("s")
    _ = tasks.sleep(1s)
    scenarios.main_host().edit_disk(disk => disk.failing_changes = [])
    program.type_text("{close_the_dip}q")
    expect program.wait_for_exit(5s) == 0 and saved_sketch().contains("2.750")
  })
}

test "a signal in the middle of a save doesn't make the run disown its sketch" with scenarios {
  operation = each(1..=30)
  on_machine(() => {
    program = start()
    press(program, "", "press s")
    (_, signaled) = sim.pause_at_file_operation(
      operation,
      1m,
      () => {
        program.type_text("s")
        _ = tasks.sleep(1s)
      },
      _ => program.signal(:term),
    )

    if operation == 30 { expect signaled is none }  // So no operation was left out.
    if signaled is none { return }

    expect program.wait_for_exit(10s) is not none and saved_sketch().contains(`"row": 1`)
    expect not program.terminal_output().contains(`"sea"`)
  })
}

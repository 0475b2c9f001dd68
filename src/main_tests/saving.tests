// When the sketch is saved, and what happens if that fails.
import tasks
import server/scenarios { becomes_true }
import ../main {
  close_the_dip, coast, on_machine, press, saved_sketch, screen, set_free_bytes, start,
  wait_for_autosave,
}

// Replaces the coast with these rows of heights.
fn write_map(rows: [Str]) {
  header =
    "ncols {rows[0].words().count()}\nnrows {rows.size}\nxllcorner 0\nyllcorner 0\ncellsize 1"
  scenarios.write_file("coast.asc", "{header}\n{rows.join("\n")}\n")
}

fn without_spaces(text: Str) -> Text { text.replace(" ", "").replace("\n", "") }

test "the sketch is there next time, however the program was stopped" with scenarios {
  ending = each("q", "\x03", "term", "hangup", "kill")
  on_machine(() => {
    first = start()
    press(first, close_the_dip, "Floods at  2.75 m")
    match ending {
      "term" => first.signal(:term)
      "hangup" => first.signal(:hup)
      "kill" => {
        wait_for_autosave()
        first.signal(:kill)
      }
      else => first.type_text(ending)
    }

    _ = first.wait_for_exit(10s)
    press(start(), "g3 1\r", "Floods at  2.75 m")
  })
}

test "a raised point is there next time, on the same cells" with scenarios {
  (end, column): (Str, List<Text>) = each(
    ("2 8", ["2", "2", "3", "3.5", "4", "3.5", "3", "2", "2"]),
    ("3 8", ["2", "2", "3", "3.5", "4", "0", "0", "0", "0"]),
  )
  on_machine(() => {
    write_map(List.filled(9, "-1 0 0 0 0"))
    first = start()
    first.type_text("g0 4\rsg2 0\rlg{end}\r\r2\rg2 4\rp4\req")
    expect first.wait_for_exit(5s) == 0
    edited = scenarios.read_file("work/edited.asc") else panic("it was exported")
    expect edited.lines().last_items(9).map(row => "{row.words().list()[2]}") == column

    scenarios.write_file("work/edited.asc", "old")
    second = start()
    press(second, "e", "Exported edited.asc")
    expect scenarios.read_file("work/edited.asc") == edited
    press(second, "g2 0\rh", "meters: 2 4 2")
    press(second, "\r+h", "meters: 2.1 4.1 2.1")
  })
}

test "a point that's raised on a levee's way off the map's edge is there next time" with scenarios {
  on_machine(() => {
    write_map(List.filled(3, "-1{" 0".repeat(13)}"))
    first = start()
    first.type_text("g0 1\rsg1 0\rlg12 2\r\r2 5\rg3 0\rp2.5\rq")
    expect first.wait_for_exit(5s) == 0

    second = start()
    press(second, "g1 0\rh", "meters: 2 2.5 5")
    press(second, "\x1bg13 0\r", "Floods at  2.50 m")
    press(second, "e", "Exported edited.asc")
    edited = scenarios.read_file("work/edited.asc") else panic("it was exported")
    rows = edited.lines().last_items(3).map(row => "{row}")
    expect rows[0].starts_with("-1 2 2 2.5 2.5 0 ") and rows[1].starts_with("-1 0 0 0 2.954 3.181 ")
  })
}

test "a point that p added is saved as added, and a drawn one that it raised isn't" with scenarios {
  points = """
    \{"cell":\{"column":2,"row":0},"crest":2.000},
    \{"cell":\{"column":2,"row":2},"crest":4.000},
    \{"cell":\{"column":2,"row":5},"crest":3.000,"is_added":true},
    \{"cell":\{"column":2,"row":8},"crest":2.000}
    """
  on_machine(() => {
    write_map(List.filled(9, "-1 0 0 0 0"))
    program = start()
    program.type_text("g2 0\rlg2 2\r g2 8\r\r2\rg2 5\rp3\rg2 2\rp4\rq")
    expect program.wait_for_exit(5s) == 0
    expect without_spaces(saved_sketch()).contains("\"points\":[{without_spaces(points)}]")
  })
}

test "an edit is saved if the program is stopped before the next autosave" with scenarios {
  ending = each("q", "\x03", "term", "hangup")
  on_machine(() => {
    program = start()
    press(program, "", "press s")
    program.type_text(close_the_dip)
    _ = tasks.sleep(20ms)
    expect saved_sketch() == ""
    match ending {
      "term" => program.signal(:term)
      "hangup" => program.signal(:hup)
      else => program.type_text(ending)
    }

    expect program.wait_for_exit(10s) is not none and saved_sketch().contains("2.750")
  })
}

test "an edit is saved though the program is suspended right after it" with scenarios {
  on_machine(() => {
    program = start()
    press(program, "", "press s")
    program.type_text(close_the_dip)
    _ = tasks.sleep(20ms)
    expect screen(program).contains("Floods at  2.75 m")
    program.type_text("\x1a")
    _ = tasks.sleep(1s)
    expect saved_sketch().contains("2.750")
  })
}

test "an edit is saved in a quarter of a second, even while keys keep coming" with scenarios {
  on_machine(() => {
    program = start()
    press(program, close_the_dip, "Floods at  2.75 m")
    for (keys, crest) in [("g2 1\r+", "2.850"), ("u", "2.750"), ("U", "2.850")] {
      program.type_text(keys)
      for _ in 0..5 {
        _ = tasks.sleep(50ms)
        program.type_text("v")
      }

      expect saved_sketch().contains(crest)
    }
  })
}

test "an edit is saved in a quarter of a second, whatever key follows it" with scenarios {
  opened = each("", "l", "w", "o", "?")
  key = each("v", "\x1b", "\r", "\x03", "\x04", "\x0c", "\x13", "\x1a")
  on_machine(() => {
    program = start()
    press(program, "", "press s")
    program.type_text("{close_the_dip}{opened}{key}")
    _ = tasks.sleep(250ms)
    expect saved_sketch().contains("2.750")
  })
}

test "a sketch that's saved isn't written again" with scenarios {
  on_machine(() => {
    program = start()
    press(program, close_the_dip, "Floods at  2.75 m")
    _ = tasks.sleep(1s)
    set_free_bytes(0)
    program.type_text("vq")
    expect program.wait_for_exit(5s) == 0
  })
}

test "on a full disk it warns, and saves when there's room" with scenarios {
  on_machine(() => {
    program = start()
    press(program, "", "press s")
    set_free_bytes(0)
    press(program, close_the_dip, "Not saved")
    set_free_bytes(1 << 20)
    expect becomes_true(5s, () => not screen(program).contains("Not saved"))
    expect saved_sketch().contains("2.750")
  })
}

// The failed save may have replaced the file, so undoing the edit isn't enough.
test "after a failed save it saves again, even if the edit is undone" with scenarios {
  on_machine(() => {
    program = start()
    press(program, "", "press s")
    set_free_bytes(0)
    press(program, "s", "Not saved")
    press(program, "u", "no sea yet")
    set_free_bytes(1 << 20)
    press(program, "", "press s")
    expect saved_sketch().contains(`"sea": []`)
  })
}

test "a sketch that still can't be saved at the end is printed" with scenarios {
  on_machine(() => {
    program = start()
    press(program, "", "press s")
    set_free_bytes(0)
    program.type_text("{close_the_dip}q")
    expect program.wait_for_exit(5s) == 1 and program.terminal_output().contains(`"crest": 2.750`)
  })
}

test "whatever fails during a save, the sketch is the old one or the new one" with scenarios {
  on_machine(() => {
    first = start()
    first.type_text("{close_the_dip}q")
    expect first.wait_for_exit(5s) == 0
    before = saved_sketch()

    simulate(() => {
      second = start()
      second.type_text("g2 1\r+q")
      if second.wait_for_exit(10m) == 0 { expect saved_sketch() != before }
    })

    expect [before, before.replace("2.750", "2.850")].has(saved_sketch())
  })
}

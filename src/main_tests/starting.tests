// Opening a map and a folder, and quitting.
import server/scenarios { CommandResult, run_command }
import ../main { close_the_dip, coast, on_machine, press, saved_sketch, start }

test "it shows the map until it's told to quit" with scenarios {
  (key, exit_code) = each(("q", 0), ("\x03", 130))
  on_machine(() => {
    program = start()
    press(program, "", "press s")
    program.type_text(key)
    expect program.wait_for_exit(5s) == exit_code
  })
}

test "it says why it can't start" with scenarios {
  on_machine(() => {
    scenarios.write_file("short.asc", coast.trim_suffix("2"))
    expect run_command("short.asc work") == CommandResult {
      exit_code: 1,
      stderr: "levee: can't read the map: the header calls for 15 heights, but it has 14\n",
    }

    expect run_command("missing.asc work").stderr.contains("no such file")
    expect run_command("coast.asc work").stderr.contains("can't use the terminal")
  })
}

test "it won't open a map that its own export would overwrite" with scenarios {
  name = each("edited.asc", "flood-levels.asc", "low-spots.csv", "culverts.csv", "leaks.csv")
  on_machine(() => {
    scenarios.write_file("work/{name}", coast)
    expect run_command("work/{name} ./work").stderr.contains("would overwrite the map")
  })
}

test "it won't open a map that a save would overwrite" with scenarios {
  on_machine(() => {
    scenarios.write_file("work/sketch.json", coast)
    expect run_command("work/sketch.json work").stderr.contains("can't read sketch.json")
    expect saved_sketch() == coast
  })
}

test "a sketch that can't be read is left alone" with scenarios {
  on_machine(() => {
    scenarios.write_file("work/sketch.json", "shopping list")
    expect run_command("coast.asc work").stderr.contains("can't read sketch.json")
    expect saved_sketch() == "shopping list"
  })
}

test "a sketch that doesn't fit the map is left alone" with scenarios {
  on_machine(() => {
    first = start()
    first.type_text("{close_the_dip}q")
    expect first.wait_for_exit(5s) == 0
    before = saved_sketch()

    scenarios.write_file("moved.asc", coast.replace("xllcorner 1000", "xllcorner 1010"))
    expect run_command("moved.asc work") == CommandResult {
      exit_code: 1,
      stderr: "levee: can't read sketch.json: it was drawn on a map of another size or place\n",
    }

    expect saved_sketch() == before
  })
}

test "a sketch that the disk won't give up isn't taken for an empty one" with scenarios {
  on_machine(() => {
    scenarios.write_file("work/sketch.json", "")
    scenarios.main_host().edit_disk(disk => disk.denied = ["work/sketch.json"])
    expect run_command("coast.asc work").stderr.contains("can't read sketch.json")
  })
}

test "the ground heights can be revised under a saved sketch" with scenarios {
  on_machine(() => {
    first = start()
    first.type_text("{close_the_dip}q")
    expect first.wait_for_exit(5s) == 0
    scenarios.write_file("coast.asc", coast.replace("1.5", "2.9"))
    press(start(), "g3 1\r", "Floods at  2.90 m")
  })
}

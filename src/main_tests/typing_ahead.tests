// Keys that arrive together, as they do during a long flood.
import tasks
import server/scenarios { start_command }
import ../main { coast, on_machine, press, screen, start }

const some_keys: List<Text> =
  "slcngwokpev?+u2\r\x1b\x1b".char_list().map(key => "{key}") + ["\x1b[C"]

// Returns the screen after the pieces have been typed, with a pause after each.
fn screen_after(pieces: [Text], work: Str) -> Text {
  program = start_command("coast.asc {work}", has_terminal: true)
  press(program, "", "press s")
  for piece in pieces {
    program.type_text(piece)
    _ = tasks.sleep(1s)
  }

  screen(program)
}

test "Esc and a key that's typed right behind it are two keys" with scenarios {
  on_machine(() => {
    program = start()
    press(program, "", "press s")
    program.type_text("sl\x1bq")
    expect program.wait_for_exit(5s) == 0
  })
}

test "keys that are typed ahead do what they'd do one at a time" (choices: [u8; 6]) with scenarios {
  keys = choices.map(choice => some_keys[choice % some_keys.size])
  on_machine(() => {
    expect screen_after([keys.join("")], "ahead") == screen_after(keys, "slowly")
  })
}

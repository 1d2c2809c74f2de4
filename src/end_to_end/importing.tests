// The import command.
import server/scenarios { CommandResult, check_all_or_nothing, run_command, start_command }
import ../main { contents, failed, file_names, night_cast, printed, warned, with_tool }
import ../model
import ./casts { cast_of, night_and, output_at, run_import, with_made }

test "keystrokes aren't stored" with scenarios {
  with_tool(() => { expect not contents("night").contains("typed unseen") })
}

test "an event of an unknown kind shows nothing, but the session lasts until it" with scenarios {
  with_made(night_and([`[8, "z", {"a": 1}]`]), () => {
    expect run_command("show made 8") == printed("Gi0/2 is d\nr1#\n")
  })
}

test "a session with no events and no clock, from standard input" with scenarios {
  with_made(`{"version": 2, "width": 5, "height": 1}`, () => {
    expect run_command("show made end") == printed("\n")
    expect run_command("log made") == printed("")
    for command in ["show made 2027-01-07T02:00:05Z", "find made a --clock", "log made --clock"] {
      expect run_command(command)
        == failed(2, "the recording doesn't say at what date and time it began")
    }
  })
}

test "a failed import leaves the output and the input as they were" with scenarios {
  with_tool(() => {
    before = contents("night")
    expect run_command("import - -o night", input: night_and([output_at(6, "late")]))
      == failed(2, "line 9: the time is earlier than the one before it")
    expect run_command("import - -o night")
      == failed(2, "line 1: expected the header of an asciicast, version 2 or 3")
    expect run_command("import cast -o cast") == failed(2, "the output would overwrite the input")
    expect contents("night") == before and contents("cast") == night_cast.bytes
  })
}

test "an import that succeeds warns once of the controls that it skipped" with scenarios {
  cast = cast_of(20, 2, [
    output_at(0.5, "\x1b[1mone\x1b[m\r\ntwo"),
    output_at(1, "\x1b[H\x1b["),
    output_at(2, "M"),
    output_at(3, "\x1bD"),
  ])
  with_tool(() => {
    expect run_import(cast) == warned("0:00:02.000")
    expect run_command("show made end") == printed("one\ntwo\n")
    expect run_import(cast + "\n" + output_at(0.5, "late"))
      == failed(2, "line 6: the time is earlier than the one before it")
  })
}

test "each control that could leave a wrong screen is warned of" with scenarios {
  with_tool(() => {
    for control in model.Skipped.all {
      expect run_import(night_and([output_at(8, control.text)])) == warned("0:00:08.000")
    }
  })
}

test "other skipped sequences are silent" with scenarios {
  with_tool(() => {
    for sequence in [
      "[4l", "[?4h", "[14h", "[h", "[4m", "[?1r", "[?2S", "[>1T", "[$r", "(M", "]M",
    ] {
      expect run_import(night_and([output_at(8, "\x1b{sequence}")])) == CommandResult {}
    }
  })
}

test "an import is all or nothing" with scenarios {
  with_tool(() => check_all_or_nothing("import cast -o night", reads: ["info night"]))
}

test "Ctrl-C during an import leaves no half-written recording" with scenarios {
  with_tool(() => {
    (names, before) = (file_names(), contents("night"))
    process = start_command("import - -o night")
    process.type_text(night_cast + "\n")
    expect scenarios.becomes_true(1s, () => file_names() != names)
    process.signal(:int)
    expect process.wait_for_exit(1m) == 130
    expect file_names() == names and contents("night") == before
  })
}

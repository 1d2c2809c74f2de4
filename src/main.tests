// These tests run the real main on a simulated machine.
import server/scenarios {
  CommandResult, check_all_or_nothing, read_file_bytes, run_command, write_file,
}
import ./sessions { Session }

// A password scrolls away at 0:02. The erase at 0:04 and the word "down" both arrive in two pieces.
const cast = """
  \{"version": 2, "width": 20, "height": 3, "timestamp": 1799287200}
  [1, "o", "secret hunter2\\r\\nr1#show int\\r\\n"]
  [2, "o", "Gi0/1 is up\\r\\n--More--"]
  [3, "o", "\\r\\u001b["]
  [4, "o", "KGi0/2 is do"]
  [5, "o", "wn\\r\\nr1#"]
  [6, "r", "10x2"]
  [7, "i", "typed unseen"]
  """

// Runs a test's commands on a machine where `night` has a snapshot before each event.
fn with_tool(scene: fn()) {
  scenarios.run(main, autostart: false, files: [("cast", cast)], () => {
    expect run_command("import cast -o night --snapshot-every 0") == CommandResult {}
    scene()
  })
}

fn printed(stdout: Str) -> CommandResult { CommandResult { stdout } }

fn failed(exit_code: u8, message: Str) -> CommandResult {
  CommandResult { exit_code, stderr: "conrec: {message}\n" }
}

fn contents(path: Str) -> List<u8> { read_file_bytes(path) else panic("{path} is missing") }

test "show prints the screen at a time, after all that arrived by then" with scenarios {
  with_tool(() => {
    expect run_command("show night start") == printed("\n\n\n")
    expect run_command("show night 1.999999") == printed("secret hunter2\nr1#show int\n\n")
    expect run_command("show night 2") == printed("r1#show int\nGi0/1 is up\n--More--\n")
    expect run_command("show night 0:04") == printed("r1#show int\nGi0/1 is up\nGi0/2 is do\n")
    expect run_command("show night 2027-01-07T02:00:05Z")
      == printed("Gi0/1 is up\nGi0/2 is down\nr1#\n")
    expect run_command("show night end") == printed("Gi0/2 is d\nr1#\n")
  })
}

test "info prints the span of a recording" with scenarios {
  with_tool(() => {
    expect run_command("info night") == printed(
      "start: 0:00:00.000 (2027-01-07T02:00:00.000Z)\n"
        + "end: 0:00:07.000 (2027-01-07T02:00:07.000Z)\nsnapshots: 7\n"
    )
  })
}

test "keystrokes aren't stored" with scenarios {
  with_tool(() => { expect not contents("night").contains("typed unseen") })
}

test "a session with no events and no clock, from standard input" with scenarios {
  with_tool(() => {
    header = `{"version": 2, "width": 5, "height": 1}`
    expect run_command("import - -o empty", input: header) == CommandResult {}
    expect run_command("show empty end") == printed("\n")
    expect run_command("show empty 2027-01-07T02:00:05Z")
      == failed(2, "the recording doesn't say at what date and time it began")
  })
}

test "a bad time or file is refused" with scenarios {
  with_tool(() => {
    outside = failed(2, "the recording only covers 0:00:00.000 to 0:00:07.000")
    expect run_command("show night 7.000001") == outside
    expect run_command("show night 2027-01-07T01:59:59Z") == outside
    expect run_command("show night noon")
      == failed(2, "\"noon\" isn't a time. Write one such as 90, 1:02:03.5 or end")
    expect run_command("show x 0") == failed(2, "\"x\": no such file or folder")
    expect run_command("show cast 0")
      == failed(3, "the file isn't a recording that this version can read")
  })
}

test "a failed import leaves the output and the input as they were" with scenarios {
  with_tool(() => {
    before = contents("night")
    expect run_command("import - -o night", input: cast + "\n[6, \"o\", \"late\"]")
      == failed(2, "line 9: the time is earlier than the one before it")
    expect run_command("import - -o night")
      == failed(2, "line 1: expected the header of an asciicast, version 2 or 3")
    expect run_command("import cast -o cast") == failed(2, "the output would overwrite the input")
    expect contents("night") == before and contents("cast") == cast.bytes
  })
}

test "a jump reads only its own block, and a damaged one is reported" with scenarios {
  with_tool(() => {
    write_file("night", contents("night").replace("hunter2\r", "hunter3\r"))
    damaged = failed(3, "the recording is damaged from 0:00:01.000 to 0:00:01.999999")
    expect run_command("show night 1") == damaged
    expect run_command("show night 6 --replay") == damaged
    expect run_command("show night 6") == printed("Gi0/2 is d\nr1#\n")
  })
}

test "an import is all or nothing" with scenarios {
  with_tool(() => check_all_or_nothing("import cast -o night", reads: ["info night"]))
}

test "jumping and replaying both show what the model does" (session: Session, pick: u16)
    with scenarios {
  screens = session.expected_screens()
  at = pick % screens.size
  with_tool(() => {
    import_command = "import - -o made --snapshot-every {session.spacing}"
    expect run_command(import_command, input: session.cast()) == CommandResult {}
    expect run_command("show made {times.format(at)}") == printed(screens[at])
    expect run_command("show made {times.format(at)} --replay") == printed(screens[at])
  })
}

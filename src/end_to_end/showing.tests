// The show and info commands.
import server/scenarios { CommandResult, run_command, write_file }
import ../main { contents, failed, printed, warned, with_tool }
import ../sessions { Session }
import ../times
import ./casts { run_import }

test "show prints the screen at a time, after all that arrived by then" with scenarios {
  with_tool(() => {
    expect run_command("show night start") == printed("\n\n\n")
    expect run_command("show night 1.999999") == printed("secret hunter2\nr1#show int\n\n")
    expect run_command("show night 2") == printed("r1#show int\nGi0/1 is up\n--More--\n")
    expect run_command("show night 0:04") == printed("r1#show int\nGi0/1 is up\nGi0/2 is do\n")
    expect run_command("show night 2027-01-07T02:00:05Z")
      == printed("Gi0/1 is up\nGi0/2 is down\nr1#\n")
    expect run_command("show night end") == printed("Gi0/2 is d\nr1#\n")
  })
}

test "info prints the span of a recording" with scenarios {
  with_tool(() => {
    expect run_command("info night") == printed(
      "start: 0:00:00.000 (2027-01-07T02:00:00.000Z)\n"
        + "end: 0:00:07.000 (2027-01-07T02:00:07.000Z)\nsnapshots: 7\n"
    )
  })
}

test "jumping and replaying both show what the model does" (session: Session, pick: u16)
    with scenarios {
  screens = session.expected_screens()
  at = pick % screens.size
  with_tool(() => {
    outcome = session.first_skip().map(time => warned(times.format(time))) else CommandResult {}
    expect run_import(session.cast(), session.spacing) == outcome
    expect run_command("show made {times.format(at)}") == printed(screens[at])
    expect run_command("show made {times.format(at)} --replay") == printed(screens[at])
  })
}

test "a bad time or file is refused" with scenarios {
  with_tool(() => {
    outside = failed(2, "the recording only covers 0:00:00.000 to 0:00:07.000")
    expect run_command("show night 7.000001") == outside
    expect run_command("show night 2027-01-07T01:59:59Z") == outside
    expect run_command("show night noon")
      == failed(2, "\"noon\" isn't a time. Write one such as 90, 1:02:03.5 or end")
    expect run_command("show x 0") == failed(2, "\"x\": no such file or folder")
    expect run_command("show cast 0")
      == failed(3, "the file isn't a recording that this version can read")
  })
}

test "a jump reads only its own block, and a damaged one is reported" with scenarios {
  with_tool(() => {
    write_file("night", contents("night").replace("hunter2\r", "hunter3\r"))
    damaged = failed(3, "the recording is damaged from 0:00:01.000 to 0:00:01.999999")
    expect run_command("show night 1") == damaged
    expect run_command("show night 6 --replay") == damaged
    expect run_command("show night 6") == printed("Gi0/2 is d\nr1#\n")
  })
}

test "a size that's past the end of the file is reported as damage" with scenarios {
  sizes: List<u64> = [5, 1 << 40, 1 << 56, u64.max_value()]
  with_tool(
    () => for size in sizes {
      write_file("huge", concat(["CONREC\x00\x01H", size.le_bytes(), "xxxxxxxx"]))
      expect run_command("info huge") == failed(3, "the recording's header is damaged")
    }
  )
}

// The find command.
import server/scenarios { CommandResult, run_command }
import ../main { failed, printed, with_tool }
import ./casts { cast_of, night_and, output_at, with_made }

test "find prints when a phrase was on the screen" with scenarios {
  with_tool(() => {
    expect run_command("find night down") == printed("0:00:05.000 until 0:00:06.000\n")
    expect run_command("find night -- --More--") == printed("0:00:02.000 until 0:00:04.000\n")
    expect run_command("find night Gi0/2 --clock")
      == printed("2027-01-07T02:00:04.000Z until the end\n")
    expect run_command("find night DOWN") == CommandResult { exit_code: 1 }
    expect run_command("find night ' '")
      == failed(2, "a phrase must be printable text on one line, and not only spaces")
  })
}

test "find reports a phrase that scrolled past in one piece" with scenarios {
  with_made(night_and([output_at(8, "\r\nerror\r\n\n")]), () => {
    expect run_command("find made error") == printed("0:00:08.000 in passing\n")
  })
}

test "the dates that find prints are exact, so show has the phrase at them" with scenarios {
  cast = night_and([
    output_at(8.000123, "\r\nerror"),
    output_at(8.000456, "\r\x1b[K"),
    output_at(9.000789, "error\r\x1b[K"),
  ])
  with_made(cast, () => {
    expect run_command("find made error --clock") == printed(
      "2027-01-07T02:00:08.000123Z until 2027-01-07T02:00:08.000456Z\n"
        + "2027-01-07T02:00:09.000789Z in passing\n"
    )
    expect run_command("show made 2027-01-07T02:00:08.000123Z") == printed("r1#\nerror\n")
    expect run_command("show made 2027-01-07T02:00:08.000456Z") == printed("r1#\n\n")
  })
}

test "find doesn't join a new line to a row that once wrapped" with scenarios {
  cast = cast_of(5, 3, [
    output_at(1, "abcdefgh"),
    output_at(2, "\r\x1b[2K"),
    output_at(3, "\x1b[H\r\nXYZ"),
  ])
  with_made(cast, () => {
    expect run_command("find made defg") == printed("0:00:01.000 until 0:00:02.000\n")
    expect run_command("find made deXY") == CommandResult { exit_code: 1 }
  })
}

// The output is bash's, as a typo just past the right edge is deleted. It draws the line again, and
// then clears the row that the line runs on to.
test "find follows a command that was corrected at the right edge" with scenarios {
  cast = cast_of(20, 6, [
    output_at(1, "\x1b[?2004hr1#: link Gi0/1 is d \rx"),
    output_at(2, "\x08 \x08\x1b[Ar1#: link Gi0/1 is d \r\x1b[K"),
    output_at(3, "own"),
  ])
  with_made(cast, () => {
    expect run_command("show made 3") == printed("r1#: link Gi0/1 is d\nown\n\n\n\n\n")
    expect run_command("find made 'is down'") == printed("0:00:03.000 until the end\n")
  })
}

test "find sees an excerpt's first screen, and nothing before it" with scenarios {
  with_tool(() => {
    expect run_command("cut night 2.5 4.5 -o part") == CommandResult {}
    expect run_command("find part More") == printed("0:00:02.500 until 0:00:04.000\n")
    expect run_command("find part hunter2") == CommandResult { exit_code: 1 }
  })
}

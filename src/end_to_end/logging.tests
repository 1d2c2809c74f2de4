// The log command.
import server/scenarios { CommandResult, check_all_or_nothing, run_command, write_file }
import ../main { contents, failed, file_names, printed, with_tool }
import ./casts { cast_of, night_and, output_at, resize_at, run_import, with_made }

const work_events: List<Text> = [
  output_at(1, "r1#show rnu"),
  output_at(2, "\x08\x08\x1b[Kun"),
  output_at(3, "\r\nsecret hunter2\r\n\r\nvlan 10\r\n description uplink to core-2\r\n --More-- "),
  output_at(4, "\r\x1b[Kend\r\nr1#"),
  output_at(4.5, "\rr1#"),
  output_at(5, "\x1b[?1049h\x1b[Hpage one"),
  output_at(7, "\x1b[?1049l"),
  output_at(8, "clear"),
  output_at(9, "\r\n\x1b[H\x1b[Jr1#ping 10.0.0.1\r\n"),
  resize_at(10, 8, 3),
  output_at(11, "\x1b[1m!!!!!"),
]

const work_log = """
  0:00:02.000 r1#show run
  0:00:03.000 secret hunter2
  0:00:03.000 vlan 10
  0:00:03.000  description uplink to core-2
  0:00:04.000 end
  0:00:04.000 r1#
  0:00:05.000 page one
  0:00:08.000 r1#clear
  0:00:09.000 r1#ping 10.0.0.1
  0:00:11.000 !!!!!

  """

// Like `with_tool`, where `made` has those events, and a snapshot before each.
fn with_work(scene: fn()) {
  with_tool(() => {
    expect run_import(cast_of(20, 3, work_events), spacing: 0) == CommandResult {}
    scene()
  })
}

test "log prints each line of a session as it last stood" with scenarios {
  with_work(() => { expect run_command("log made") == printed(work_log) })
}

test "a log has dates, or no times at all, but not both" with scenarios {
  with_made(cast_of(20, 3, work_events[..2]), () => {
    expect run_command("log made --clock") == printed("2027-01-07T02:00:02.000Z r1#show run\n")
    expect run_command("log made --plain") == printed("r1#show run\n")
    refused = run_command("log made --clock --plain")
    expect refused.exit_code == 2 and refused.stdout == ""
    expect refused.stderr.contains("--clock and --plain can't be used together")
  })
}

test "a log holds no control character" with scenarios {
  cast = night_and([output_at(8, "\x1bc\x1b]0;title\x07a\u{9b}\u{202e}\x07\x7f\tb")])
  with_made(cast, () => {
    expect run_command("log made --plain").stdout.ends_with("\nr1#\na       b\n")
  })
}

test "a log ends with the screen at its last time" with scenarios {
  with_work(() => {
    expect run_command("log made --to 3 --plain")
      == printed("r1#show run\nsecret hunter2\nvlan 10\n description uplink to core-2\n --More--\n")
  })
}

test "the log of a span has a hidden main screen only if that comes back" with scenarios {
  with_work(() => {
    expect run_command("log made --from 5 --to 6 --clock")
      == printed("2027-01-07T02:00:05.000Z page one\n")
    returned =
      "0:00:06.000 page one\n0:00:06.000 to core-2\n0:00:06.000 end\n0:00:08.000 r1#clear\n"
    expect run_command("log made --from 6 --to 8") == printed(returned)
    expect run_command("cut made 6 8 -o part") == CommandResult {}
    expect run_command("log part") == printed(returned)
  })
}

test "what scrolled by at time 0 is logged only without --from" with scenarios {
  with_made(cast_of(20, 3, [output_at(0, "banner\r\n\n\nr1#")]), () => {
    expect run_command("log made --plain") == printed("banner\nr1#\n")
    expect run_command("log made --plain --to 0") == printed("banner\nr1#\n")
    expect run_command("log made --plain --from start") == printed("r1#\n")
  })
}

test "log refuses the times that cut does" with scenarios {
  with_work(() => {
    expect run_command("log made --from 12")
      == failed(2, "the recording only covers 0:00:00.000 to 0:00:11.000")
    expect run_command("log made --from 2 --to 1")
      == failed(2, "the log would end before it starts")
    for (from, to) in [("1", "12"), ("noon", "end"), ("start", "noon")] {
      refused = run_command("log made --from {from} --to {to}")
      expect refused.exit_code == 2 and refused == run_command("cut made {from} {to} -o part")
    }
  })
}

test "damage stops a log after whole lines, and only where it would stop a cut" with scenarios {
  with_work(() => {
    write_file("broken", contents("made").replace("\r\x1b[Kend", "\r\x1b[Kand"))
    expect run_command("log broken --plain") == CommandResult {
      ..failed(3, "the recording is damaged from 0:00:04.000 to 0:00:04.499999"),
      stdout: "r1#show run\nsecret hunter2\nvlan 10\n",
    }

    for span in ["--to 4", "--from 4.499999"] {
      expect run_command("log broken {span}").exit_code == 3
    }

    for span in ["--to 3.999999", "--from 4.5"] {
      expect run_command("log broken {span}") == printed(run_command("log made {span}").stdout)
    }
  })
}

test "log -o saves the log, and prints nothing" with scenarios {
  with_work(() => {
    expect run_command("log made -o text") == CommandResult {}
    expect contents("text") == work_log.bytes
    expect run_command("log made --to 0 -o text") == CommandResult {}
    expect contents("text").is_empty()
  })
}

test "a failed log leaves the output and the input as they were" with scenarios {
  with_work(() => {
    before = contents("made")
    write_file("broken", before.replace("!!!!!", "....."))
    write_file("text", "old")
    names = file_names()
    expect run_command("log made -o made") == failed(2, "the output would overwrite the input")
    expect run_command("log made --from 5 --to 4 -o text").exit_code == 2
    expect run_command("log broken -o text")
      == failed(3, "the recording is damaged from 0:00:11.000 to 0:00:11.000")
    expect file_names() == names and contents("made") == before and contents("text") == "old".bytes
  })
}

test "saving a log is all or nothing" with scenarios {
  with_tool(() => check_all_or_nothing("log night -o text"))
}

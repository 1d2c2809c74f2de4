// These tests run the real main on a simulated machine.
import json
import server/scenarios {
  CommandResult, check_all_or_nothing, check_concurrent, read_file_bytes, run_command,
  start_command, write_file,
}
import unix
import ./model
import ./sessions { Session }

// A password scrolls away at 0:02. The erase at 0:04 and the word "down" both arrive in two pieces.
const cast = """
  \{"version": 2, "width": 20, "height": 3, "timestamp": 1799287200}
  [1, "o", "secret hunter2\\r\\nr1#show int\\r\\n"]
  [2, "o", "Gi0/1 is up\\r\\n--More--"]
  [3, "o", "\\r\\u001b["]
  [4, "o", "KGi0/2 is do"]
  [5, "o", "wn\\r\\nr1#"]
  [6, "r", "10x2"]
  [7, "i", "typed unseen"]
  """

// Runs a test's commands on a machine where `night` has a snapshot before each event.
pub fn with_tool(scene: fn()) {
  scenarios.run(main, autostart: false, files: [("cast", cast)], () => {
    expect run_command("import cast -o night --snapshot-every 0") == CommandResult {}
    scene()
  })
}

pub fn printed(stdout: Str) -> CommandResult { CommandResult { stdout } }

pub fn failed(exit_code: u8, message: Str) -> CommandResult {
  CommandResult { exit_code, stderr: "conrec: {message}\n" }
}

pub fn contents(path: Str) -> List<u8> { read_file_bytes(path) else panic("{path} is missing") }

test "show prints the screen at a time, after all that arrived by then" with scenarios {
  with_tool(() => {
    expect run_command("show night start") == printed("\n\n\n")
    expect run_command("show night 1.999999") == printed("secret hunter2\nr1#show int\n\n")
    expect run_command("show night 2") == printed("r1#show int\nGi0/1 is up\n--More--\n")
    expect run_command("show night 0:04") == printed("r1#show int\nGi0/1 is up\nGi0/2 is do\n")
    expect run_command("show night 2027-01-07T02:00:05Z")
      == printed("Gi0/1 is up\nGi0/2 is down\nr1#\n")
    expect run_command("show night end") == printed("Gi0/2 is d\nr1#\n")
  })
}

test "info prints the span of a recording" with scenarios {
  with_tool(() => {
    expect run_command("info night") == printed(
      "start: 0:00:00.000 (2027-01-07T02:00:00.000Z)\n"
        + "end: 0:00:07.000 (2027-01-07T02:00:07.000Z)\nsnapshots: 7\n"
    )
  })
}

test "keystrokes aren't stored" with scenarios {
  with_tool(() => { expect not contents("night").contains("typed unseen") })
}

test "a session with no events and no clock, from standard input" with scenarios {
  with_tool(() => {
    header = `{"version": 2, "width": 5, "height": 1}`
    expect run_command("import - -o empty", input: header) == CommandResult {}
    expect run_command("show empty end") == printed("\n")
    expect run_command("log empty") == printed("")
    expect run_command(
      each("show empty 2027-01-07T02:00:05Z", "find empty a --clock", "log empty --clock")
    ) == failed(2, "the recording doesn't say at what date and time it began")
  })
}

test "a bad time or file is refused" with scenarios {
  with_tool(() => {
    outside = failed(2, "the recording only covers 0:00:00.000 to 0:00:07.000")
    expect run_command("show night 7.000001") == outside
    expect run_command("show night 2027-01-07T01:59:59Z") == outside
    expect run_command("show night noon")
      == failed(2, "\"noon\" isn't a time. Write one such as 90, 1:02:03.5 or end")
    expect run_command("show x 0") == failed(2, "\"x\": no such file or folder")
    expect run_command("show cast 0")
      == failed(3, "the file isn't a recording that this version can read")
  })
}

test "a failed import leaves the output and the input as they were" with scenarios {
  with_tool(() => {
    before = contents("night")
    expect run_command("import - -o night", input: cast + "\n[6, \"o\", \"late\"]")
      == failed(2, "line 9: the time is earlier than the one before it")
    expect run_command("import - -o night")
      == failed(2, "line 1: expected the header of an asciicast, version 2 or 3")
    expect run_command("import cast -o cast") == failed(2, "the output would overwrite the input")
    expect contents("night") == before and contents("cast") == cast.bytes
  })
}

fn warned(time: Str) -> CommandResult {
  CommandResult {
    stderr: "conrec: screens may be wrong from {time}, where a control was skipped\n",
  }
}

test "an import that succeeds warns once of the controls that it skipped" with scenarios {
  lines: List<Text> = [
    `{"version": 2, "width": 20, "height": 2}`,
    `[0.5, "o", "\u001b[1mone\u001b[m\r\ntwo"]`,
    `[1, "o", "\u001b[H\u001b["]`,
    `[2, "o", "M"]`,
    `[3, "o", "\u001bD"]`,
  ]
  with_tool(() => {
    expect run_command("import - -o made", input: lines.join("\n")) == warned("0:00:02.000")
    expect run_command("show made end") == printed("one\ntwo\n")
    expect run_command("import - -o made", input: lines.join("\n") + "\n" + lines[1])
      == failed(2, "line 6: the time is earlier than the one before it")
  })
}

fn import_output(output: Str) -> CommandResult {
  run_command("import - -o made", input: "{cast}\n[8, \"o\", {json.quote(output)}]")
}

test "each control that could leave a wrong screen is warned of" with scenarios {
  with_tool(() => {
    for control in model.Skipped.all { expect import_output(control.text) == warned("0:00:08.000") }
  })
}

test "other skipped sequences are silent" with scenarios {
  with_tool(() => {
    for sequence in [
      "[4l", "[?4h", "[14h", "[h", "[4m", "[?1r", "[?2S", "[>1T", "[$r", "(M", "]M",
    ] {
      expect import_output("\x1b{sequence}") == CommandResult {}
    }
  })
}

test "a jump reads only its own block, and a damaged one is reported" with scenarios {
  with_tool(() => {
    write_file("night", contents("night").replace("hunter2\r", "hunter3\r"))
    damaged = failed(3, "the recording is damaged from 0:00:01.000 to 0:00:01.999999")
    expect run_command("show night 1") == damaged
    expect run_command("show night 6 --replay") == damaged
    expect run_command("show night 6") == printed("Gi0/2 is d\nr1#\n")
  })
}

test "a size that's past the end of the file is reported as damage" with scenarios {
  sizes: List<u64> = [5, 1 << 40, 1 << 56, u64.max_value()]
  with_tool(
    () => for size in sizes {
      write_file("huge", concat(["CONREC\x00\x01H", size.le_bytes(), "xxxxxxxx"]))
      expect run_command("info huge") == failed(3, "the recording's header is damaged")
    }
  )
}

test "an import is all or nothing" with scenarios {
  with_tool(() => check_all_or_nothing("import cast -o night", reads: ["info night"]))
}

// Includes the hidden file that a save is writing.
fn file_names() -> List<Text> {
  scenarios.main_host().edit_disk(disk => disk.files.keys()).sorted()
}

test "Ctrl-C during an import leaves no half-written recording" with scenarios {
  with_tool(() => {
    (names, before) = (file_names(), contents("night"))
    process = start_command("import - -o night")
    process.type_text(cast + "\n")
    expect scenarios.becomes_true(1s, () => file_names() != names)
    process.signal(:int)
    expect process.wait_for_exit(1m) == 130
    expect file_names() == names and contents("night") == before
  })
}

test "a save that's asked to stop leaves the old file or the new one, and no other" with scenarios {
  arguments =
    each("import cast -o out", "cut night 2 5 -o out", "reindex night -o out", "log night -o out")
  (signal, exit_code) = each((unix.SignalKind.int, 130), (:term, 143), (:hup, 129))
  with_tool(() => {
    expect run_command(arguments) == CommandResult {}
    saved = contents("out")
    write_file("out", "old")
    names = file_names()
    scenarios.set_disk_fault(:slow(1s))
    process = start_command(arguments)
    expect scenarios.becomes_true(1s, () => file_names() != names)
    process.signal(signal)
    expect process.wait_for_exit(1m) == exit_code and process.stderr() == ""
    expect file_names() == names
    expect contents("out") == "old".bytes or contents("out") == saved
  })
}

test "jumping and replaying both show what the model does" (session: Session, pick: u16)
    with scenarios {
  screens = session.expected_screens()
  at = pick % screens.size
  with_tool(() => {
    import_command = "import - -o made --snapshot-every {session.spacing}"
    outcome = session.first_skip().map(time => warned(times.format(time))) else CommandResult {}
    expect run_command(import_command, input: session.cast()) == outcome
    expect run_command("show made {times.format(at)}") == printed(screens[at])
    expect run_command("show made {times.format(at)} --replay") == printed(screens[at])
  })
}

test "an excerpt stands alone, even if it begins inside a control sequence" with scenarios {
  with_tool(() => {
    expect run_command("cut night 3 5.5 -o part") == CommandResult {}
    for at in ["3", "4", "2027-01-07T02:00:05Z", "5.5"] {
      expect run_command("show part {at}") == run_command("show night {at}")
    }

    expect run_command("show part 2.9")
      == failed(2, "the recording only covers 0:00:03.000 to 0:00:05.500")
    expect run_command("cut part 4 4 -o moment") == CommandResult {}
    expect run_command("show moment end") == run_command("show night 4")
  })
}

// The output around a secret, for each way that it can leave the screen or never reach it.
table Exit  | before: Str | after: Str {
  scrolled  | ""          | "\r\n\n\n"
  erased    | ""          | "\x1b[2J\x1b[H"
  blanked   | ""          | "\r            "
  deleted   | ""          | "\r\x1b[11P"
  pushed    | ""          | "\r\x1b[20@"
  narrowed  | "  "        | "\r\x1b[8;3;2t\x1b[8;3;20t"
  shortened | "\n"        | "\x1b[H\x1b[8;1;20t\x1b[8;3;20t"
  reset     | ""          | "\x1bc"
  dropped   | "\n\n"      | "\x1b[H\x1bM"
  wrapped   | "\x1b[11G"  | "\x1b[2H\x1b[K\x1b[H" + " ".repeat(20)
  paged     | "\x1b[?47h" | "\x1b[?47l"
  title     | "\x1b]0;"   | ""
}

test "an excerpt is the same, byte for byte, whatever was outside it" with scenarios {
  exit = each(Exit.all)
  spacing = each(0, 9999)
  from = each(2, 3)  // The secret leaves at exactly 2.
  with_tool(() => {
    for number, secret in ["hunter2", "swordfish99"] {
      lines: List<Text> = [
        `{"version": 2, "width": 20, "height": 3}`,
        "[1, \"o\", {json.quote(exit.before + secret)}]",
        "[2, \"o\", {json.quote(exit.after)}]",
        `[4, "o", "\u0007r1#"]`,
        "[5.000001, \"o\", \"{secret}\"]",
      ]
      import_command = "import - -o whole --snapshot-every {spacing}"
      expect run_command(import_command, input: lines.join("\n")) == CommandResult {}
      expect run_command("cut whole {from} 5 -o part{number}") == CommandResult {}
      expect run_command("cut whole 1 end -o wider") == CommandResult {}
      expect run_command("cut wider {from} 5 -o again") == CommandResult {}
      expect contents("again") == contents("part{number}")
    }

    expect contents("part0") == contents("part1")
  })
}

test "a word that the shell deleted isn't in a later excerpt" with scenarios {
  lines: List<Text> = [
    `{"version": 2, "width": 30, "height": 1}`,
    `[1, "o", "login hunter2 admin"]`,
    `[2, "o", "\b\b\b\b\b\b\b\b\b\b\b\b\b\u001b[8P"]`,
  ]
  with_tool(() => {
    expect run_command("import - -o made", input: lines.join("\n")) == CommandResult {}
    expect run_command("cut made 2 end -o part") == CommandResult {}
    expect run_command("show part start") == printed("login admin\n")
    expect not contents("part").contains("hunter2")
  })
}

// A pager is open from 0:02 to 0:04.
const pager_cast = """
  \{"version": 2, "width": 30, "height": 1}
  [1, "o", "login hunter2"]
  [2, "o", "\\u001b[?1049h\\renable secret s3cret"]
  [3, "o", "!"]
  [4, "o", "\\u001b[?1049l"]
  """

test "a closed pager's screen isn't in a later excerpt" with scenarios {
  with_tool(() => {
    expect run_command("import - -o made", input: pager_cast) == CommandResult {}
    expect run_command("cut made 4 end -o part") == CommandResult {}
    expect run_command("show part start") == printed("login hunter2\n")
    expect not contents("part").contains("s3cret")
  })
}

test "an excerpt of a pager holds the screen behind it only if that comes back" with scenarios {
  with_tool(() => {
    expect run_command("import - -o made --snapshot-every 0", input: pager_cast) == CommandResult {}
    expect run_command("cut made 2 3.999999 -o part") == CommandResult {}
    expect not contents("part").contains("hunter2")
    expect run_command("cut made 2 4 -o part") == CommandResult {}
    expect run_command("show part end") == printed("login hunter2\n")
  })
}

// The output around a secret that's behind the alternate screen as an excerpt begins, and what
// then keeps it from coming back.
table Loss | before: Str | after: Str  | later: Str {
  hidden   | ""          | ""          | "more"
  reset    | ""          | ""          | "\x1bc\x1b[?47l"
  narrowed | "r1#"       | ""          | "\x1b[8;3;3t\x1b[8;3;20t\x1b[?47l"
  below    | "r1#\r\n"   | "\x1b[H"    | "\x1b[8;1;20t\x1b[8;3;20t\x1b[?47l"
  above    | ""          | "\r\n\nr1#" | "\x1b[8;2;20t\x1b[?47l\x1b[?47h"
}

test "an excerpt is the same, whatever never comes back from the main screen" with scenarios {
  loss = each(Loss.all)
  spacing = each(0, 9999)
  with_tool(() => {
    for number, secret in ["hunter2", "swordfish99"] {
      lines: List<Text> = [
        `{"version": 2, "width": 20, "height": 3}`,
        "[1, \"o\", {json.quote(loss.before + secret + loss.after)}]",
        `[2, "o", "\u001b[?47h\u001b[H"]`,
        `[3, "o", "pager"]`,
        "[4, \"o\", {json.quote(loss.later)}]",
        `[5, "o", "!"]`,
        `[5.000001, "o", "\u001b[?47l"]`,
      ]
      import_command = "import - -o whole --snapshot-every {spacing}"
      expect run_command(import_command, input: lines.join("\n")) == CommandResult {}
      expect run_command("cut whole 2 5 -o part{number}") == CommandResult {}
      expect run_command("show part{number} 5") == run_command("show whole 5")
    }

    expect contents("part0") == contents("part1")
  })
}

test "a night with deletions, insertions and a pager" with scenarios {
  lines: List<Text> = [
    `{"version": 2, "width": 30, "height": 3}`,
    `[1, "o", "login hunter2 admin"]`,
    `[2, "o", "\b\b\b\b\b\b\b\b\b\b\b\b\b\u001b[8P"]`,
    `[3, "o", "\r\nvlan 10\b\b\u001b[@2"]`,
    `[4, "o", "\r\n\u001b[?10"]`,
    `[5, "o", "49h\u001b[Henable secret s3cret"]`,
    `[7, "o", "\u001b[?1049lcore-1#"]`,
    `[9, "o", "\u001b[H\u001b[25@\u001b[25P"]`,
  ]
  with_tool(() => {
    write_file("lines", lines.join("\n"))
    expect run_command("import lines -o made --snapshot-every 0") == CommandResult {}
    expect run_command("find made 'vlan 210'")
      == printed("0:00:03.000 until 0:00:05.000\n0:00:07.000 until the end\n")
    expect run_command("show made end") == printed("login\nvlan 210\ncore-1#\n")
    expect run_command("cut made 6 8 -o part") == CommandResult {}
    expect run_command("show part end") == printed("login admin\nvlan 210\ncore-1#\n")
    expect run_command("find part s3cret") == printed("0:00:06.000 until 0:00:07.000\n")
  })
}

test "a pager that scrolls back, on both screens" with scenarios {
  lines: List<Text> = [
    `{"version": 2, "width": 12, "height": 4}`,
    `[1, "o", "vlan 30\r\nname uplink to core\r\n:"]`,
    `[2, "o", "\r\u001b[K\u001b[H\u001b"]`,
    `[3, "o", "Mvlan 20"]`,
    `[4, "o", "\r\u001bMvlan 10"]`,
    `[5, "o", "\u001b[?1049h\u001b[Hpage two\r\u001bMpage one"]`,
    `[6, "o", "\u001b[?1049l\u001b[4;1H\nend"]`,
  ]
  with_tool(() => {
    expect run_command("import - -o made --snapshot-every 0", input: lines.join("\n"))
      == CommandResult {}
    expect run_command("show made 3") == printed("vlan 20\nvlan 30\nname uplink\nto core\n")
    expect run_command("find made 'uplink to'") == printed("0:00:01.000 until 0:00:04.000\n")
    expect run_command("show made 5") == printed("page one\npage two\n\n\n")
    expect run_command("show made end --replay") == printed("vlan 20\nvlan 30\nname uplink\nend\n")

    // The row that dropped off is in the log, but not in a later excerpt.
    expect run_command("log made --plain")
      == printed("vlan 30\nname uplink to core\nvlan 20\nvlan 10\npage two\npage one\nend\n")
    expect run_command("cut made 4 end -o part") == CommandResult {}
    expect not contents("part").contains("core")
  })
}

test "paging back loses no line from the log, and makes none up" with scenarios {
  lines: List<Text> = [
    `{"version": 2, "width": 12, "height": 3}`,
    `[1, "o", "\u001b[?1049hone\r\ntwo\r\n:"]`,
    `[2, "o", "\r\u001b[Kthree\r\nfour\r\n:"]`,
    `[3, "o", "\r\u001b[K\u001b[H\u001bMtwo\r\n\u001b[H\u001bMone\r\n\u001b[3;1H\r\u001b[K:"]`,
    `[4, "o", "\r\u001b[K\u001b[?1049l"]`,
    `[5, "o", "deny ip host 10.0.0.1\r\nend\r\n:"]`,
    `[6, "o", "\r\u001b[K\u001b[H\u001bMdeny ip host"]`,
    `[6, "o", "\u001b[H\u001bMacl 1\r\n\u001b[3;1H\r\u001b[K:"]`,
    `[7, "o", "\r\u001b[Kr1#reload"]`,
  ]
  with_tool(() => {
    expect run_command("import - -o made --snapshot-every 0", input: lines.join("\n"))
      == CommandResult {}
    expect run_command("log made") == printed("""
      0:00:01.000 one
      0:00:01.000 two
      0:00:02.000 three
      0:00:02.000 four
      0:00:03.000 two
      0:00:03.000 one
      0:00:05.000 deny ip host 10.0.0.1
      0:00:05.000 end
      0:00:06.000 deny ip host
      0:00:06.000 acl 1
      0:00:07.000 r1#reload

      """)
  })
}

test "ESC M cancels a pending wrap, keeps a line's time, and isn't warned of" with scenarios {
  lines: List<Text> = [
    `{"version": 2, "width": 10, "height": 5}`,
    `[1, "o", "one\r\ntwo\r\n0123456789"]`,
    `[2, "o", "\u001bM!"]`,
    `[3, "o", "\u001b[1;3H\u001bMtop"]`,
    `[4, "o", "\u001b[r"]`,
  ]
  with_tool(() => {
    expect run_command("import - -o made", input: lines.join("\n")) == warned("0:00:04.000")
    expect run_command("show made 2") == printed("one\ntwo      !\n0123456789\n\n\n")
    expect run_command("log made") == printed(
      "0:00:01.000 one\n0:00:02.000 two      !\n0:00:01.000 0123456789\n0:00:03.000   top\n"
    )
  })
}

test "a colored match keeps its last character at the right edge" with scenarios {
  lines: List<Text> = [
    `{"version": 2, "width": 20, "height": 3}`,
    `[2, "o", "deny ip to \u001b[01;31m\u001b[K10.0.0.15\u001b[m"]`,
    `[3, "o", "\u001b[K eq 22\r\n"]`,
  ]
  with_tool(() => {
    expect run_command("import - -o made --snapshot-every 0", input: lines.join("\n"))
      == CommandResult {}
    expect run_command("show made 3") == printed("deny ip to 10.0.0.15\n eq 22\n\n")
    expect run_command("log made") == printed("0:00:03.000 deny ip to 10.0.0.15 eq 22\n")
    expect run_command("find made '15 eq'") == printed("0:00:03.000 until the end\n")
  })
}

test "narrowing the window in mid-line doesn't make up a command" with scenarios {
  lines: List<Text> = [
    `{"version": 2, "width": 20, "height": 3}`,
    `[4, "o", "r1#ping 10.20.30.4"]`,
    `[5, "r", "13x3"]`,
    each("", `[5.5, "r", "20x3"]`),
    `[6, "o", "0\r\nr1#"]`,
  ]
  with_tool(() => {
    expect run_command("import - -o made --snapshot-every 0", input: lines.join("\n"))
      == CommandResult {}
    expect run_command("log made")
      == printed("0:00:04.000 r1#ping 10.20.30.4\n0:00:06.000 0\n0:00:06.000 r1#\n")
    expect run_command("cut made 5.7 end -o part") == CommandResult {}
    for file in ["made", "part"] {
      expect run_command("show {file} 6") == printed("r1#ping 10.20\n0\nr1#\n")
      expect run_command("find {file} 'ping 10.200'") == CommandResult { exit_code: 1 }
    }
  })
}

test "a night in tmux, with a title, a colored match and a narrowed window" with scenarios {
  lines: List<Text> = [
    `{"version": 2, "width": 20, "height": 4}`,
    `[1, "o", "\u001bkgr"]`,
    `[2, "o", "ep\u001b\\deny ip to \u001b[01;31m\u001b[K10.0.0.15\u001b[m"]`,
    `[3, "o", "\u001b[K eq 22\r\n"]`,
    `[4, "o", "r1#ping 10.20.30.4"]`,
    `[5, "r", "13x4"]`,
    `[6, "o", "0\r\nr1#"]`,
    `[7, "z", {"a": 1}]`,
  ]
  with_tool(() => {
    expect run_command("import - -o made --snapshot-every 0", input: lines.join("\n"))
      == CommandResult {}
    expect run_command("show made 4")
      == printed("deny ip to 10.0.0.15\n eq 22\nr1#ping 10.20.30.4\n\n")
    expect run_command("show made 7") == printed(" eq 22\nr1#ping 10.20\n0\nr1#\n")
    expect run_command("find made grep") == CommandResult { exit_code: 1 }
    expect run_command("log made") == printed("""
      0:00:03.000 deny ip to 10.0.0.15 eq 22
      0:00:04.000 r1#ping 10.20.30.4
      0:00:06.000 0
      0:00:06.000 r1#

      """)
  })
}

test "a bad cut is refused" with scenarios {
  with_tool(() => {
    expect run_command("cut night 5 4 -o part")
      == failed(2, "the excerpt would end before it starts")
    expect run_command("cut night 1 2 -o night")
      == failed(2, "the output would overwrite the input")
    expect read_file_bytes("part") is none
  })
}

test "a cut is all or nothing" with scenarios {
  with_tool(() => check_all_or_nothing("cut night 2 5 -o part", reads: ["info part"]))
}

test "find prints when a phrase was on the screen" with scenarios {
  with_tool(() => {
    expect run_command("find night down") == printed("0:00:05.000 until 0:00:06.000\n")
    expect run_command("find night -- --More--") == printed("0:00:02.000 until 0:00:04.000\n")
    expect run_command("find night Gi0/2 --clock")
      == printed("2027-01-07T02:00:04.000Z until the end\n")
    expect run_command("find night DOWN") == CommandResult { exit_code: 1 }
    expect run_command("find night ' '")
      == failed(2, "a phrase must be printable text on one line, and not only spaces")
  })
}

test "find reports a phrase that scrolled past in one piece" with scenarios {
  with_tool(() => {
    input = cast + "\n" + `[8, "o", "\r\nerror\r\n\n"]`
    expect run_command("import - -o burst", input: input) == CommandResult {}
    expect run_command("find burst error") == printed("0:00:08.000 in passing\n")
  })
}

test "the dates that find prints are exact, so show has the phrase at them" with scenarios {
  lines: List<Text> = [
    cast,
    `[8.000123, "o", "\r\nerror"]`,
    `[8.000456, "o", "\r\u001b[K"]`,
    `[9.000789, "o", "error\r\u001b[K"]`,
  ]
  with_tool(() => {
    expect run_command("import - -o made", input: lines.join("\n")) == CommandResult {}
    expect run_command("find made error --clock") == printed(
      "2027-01-07T02:00:08.000123Z until 2027-01-07T02:00:08.000456Z\n"
        + "2027-01-07T02:00:09.000789Z in passing\n"
    )
    expect run_command("show made 2027-01-07T02:00:08.000123Z") == printed("r1#\nerror\n")
    expect run_command("show made 2027-01-07T02:00:08.000456Z") == printed("r1#\n\n")
  })
}

test "find doesn't join a new line to a row that once wrapped" with scenarios {
  lines: List<Text> = [
    `{"version": 2, "width": 5, "height": 3}`,
    `[1, "o", "abcdefgh"]`,
    `[2, "o", "\r\u001b[2K"]`,
    `[3, "o", "\u001b[H\r\nXYZ"]`,
  ]
  with_tool(() => {
    expect run_command("import - -o made", input: lines.join("\n")) == CommandResult {}
    expect run_command("find made defg") == printed("0:00:01.000 until 0:00:02.000\n")
    expect run_command("find made deXY") == CommandResult { exit_code: 1 }
  })
}

// The output is bash's, as a typo just past the right edge is deleted. It draws the line again, and
// then clears the row that the line runs on to.
test "find follows a command that was corrected at the right edge" with scenarios {
  lines: List<Text> = [
    `{"version": 2, "width": 20, "height": 6}`,
    `[1, "o", "\u001b[?2004hr1#: link Gi0/1 is d \rx"]`,
    `[2, "o", "\b \b\u001b[Ar1#: link Gi0/1 is d \r\u001b[K"]`,
    `[3, "o", "own"]`,
  ]
  with_tool(() => {
    expect run_command("import - -o made", input: lines.join("\n")) == CommandResult {}
    expect run_command("show made 3") == printed("r1#: link Gi0/1 is d\nown\n\n\n\n\n")
    expect run_command("find made 'is down'") == printed("0:00:03.000 until the end\n")
  })
}

test "find sees an excerpt's first screen, and nothing before it" with scenarios {
  with_tool(() => {
    expect run_command("cut night 2.5 4.5 -o part") == CommandResult {}
    expect run_command("find part More") == printed("0:00:02.500 until 0:00:04.000\n")
    expect run_command("find part hunter2") == CommandResult { exit_code: 1 }
  })
}

const work_lines: List<Text> = [
  `{"version": 2, "width": 20, "height": 3, "timestamp": 1799287200}`,
  `[1, "o", "r1#show rnu"]`,
  `[2, "o", "\b\b\u001b[Kun"]`,
  `[3, "o", "\r\nsecret hunter2\r\n\r\nvlan 10\r\n description uplink to core-2\r\n --More-- "]`,
  `[4, "o", "\r\u001b[Kend\r\nr1#"]`,
  `[4.5, "o", "\rr1#"]`,
  `[5, "o", "\u001b[?1049h\u001b[Hpage one"]`,
  `[7, "o", "\u001b[?1049l"]`,
  `[8, "o", "clear"]`,
  `[9, "o", "\r\n\u001b[H\u001b[Jr1#ping 10.0.0.1\r\n"]`,
  `[10, "r", "8x3"]`,
  `[11, "o", "\u001b[1m!!!!!"]`,
]

const work_log = """
  0:00:02.000 r1#show run
  0:00:03.000 secret hunter2
  0:00:03.000 vlan 10
  0:00:03.000  description uplink to core-2
  0:00:04.000 end
  0:00:04.000 r1#
  0:00:05.000 page one
  0:00:08.000 r1#clear
  0:00:09.000 r1#ping 10.0.0.1
  0:00:11.000 !!!!!

  """

// Like `with_tool`, with the recording `work` as well.
fn with_work(scene: fn()) {
  with_tool(() => {
    expect run_command("import - -o work --snapshot-every 0", input: work_lines.join("\n"))
      == CommandResult {}
    scene()
  })
}

test "log prints each line of a session as it last stood" with scenarios {
  with_work(() => { expect run_command("log work") == printed(work_log) })
}

test "a log has dates, or no times at all, but not both" with scenarios {
  with_tool(() => {
    expect run_command("import - -o made", input: work_lines[..3].join("\n")) == CommandResult {}
    expect run_command("log made --clock") == printed("2027-01-07T02:00:02.000Z r1#show run\n")
    expect run_command("log made --plain") == printed("r1#show run\n")
    refused = run_command("log made --clock --plain")
    expect refused.exit_code == 2 and refused.stdout == ""
    expect refused.stderr.contains("--clock and --plain can't be used together")
  })
}

test "a log ends with the screen at its last time" with scenarios {
  with_work(() => {
    expect run_command("log work --to 3 --plain")
      == printed("r1#show run\nsecret hunter2\nvlan 10\n description uplink to core-2\n --More--\n")
  })
}

test "the log of a span has a hidden main screen only if that comes back" with scenarios {
  with_work(() => {
    expect run_command("log work --from 5 --to 6 --clock")
      == printed("2027-01-07T02:00:05.000Z page one\n")
    returned =
      "0:00:06.000 page one\n0:00:06.000 to core-2\n0:00:06.000 end\n0:00:08.000 r1#clear\n"
    expect run_command("log work --from 6 --to 8") == printed(returned)
    expect run_command("cut work 6 8 -o part") == CommandResult {}
    expect run_command("log part") == printed(returned)
  })
}

test "what scrolled by at time 0 is logged only without --from" with scenarios {
  input = work_lines[0] + "\n" + `[0, "o", "banner\r\n\n\nr1#"]`
  with_tool(() => {
    expect run_command("import - -o made", input: input) == CommandResult {}
    expect run_command("log made --plain{each("", " --to 0")}") == printed("banner\nr1#\n")
    expect run_command("log made --plain --from start") == printed("r1#\n")
  })
}

test "log refuses the times that cut does" with scenarios {
  with_work(() => {
    expect run_command("log work --from 12")
      == failed(2, "the recording only covers 0:00:00.000 to 0:00:11.000")
    expect run_command("log work --from 2 --to 1")
      == failed(2, "the log would end before it starts")
    for (from, to) in [("1", "12"), ("noon", "end"), ("start", "noon")] {
      refused = run_command("log work --from {from} --to {to}")
      expect refused.exit_code == 2 and refused == run_command("cut work {from} {to} -o part")
    }
  })
}

test "damage stops a log after whole lines, and only where it would stop a cut" with scenarios {
  with_work(() => {
    write_file("broken", contents("work").replace("\r\x1b[Kend", "\r\x1b[Kand"))
    expect run_command("log broken --plain") == CommandResult {
      ..failed(3, "the recording is damaged from 0:00:04.000 to 0:00:04.499999"),
      stdout: "r1#show run\nsecret hunter2\nvlan 10\n",
    }

    for span in ["--to 4", "--from 4.499999"] {
      expect run_command("log broken {span}").exit_code == 3
    }

    for span in ["--to 3.999999", "--from 4.5"] {
      expect run_command("log broken {span}") == printed(run_command("log work {span}").stdout)
    }
  })
}

test "log -o saves the log, and prints nothing" with scenarios {
  with_work(() => {
    expect run_command("log work -o text") == CommandResult {}
    expect contents("text") == work_log.bytes
    expect run_command("log work --to 0 -o text") == CommandResult {}
    expect contents("text").is_empty()
  })
}

test "a failed log leaves the output and the input as they were" with scenarios {
  with_work(() => {
    before = contents("work")
    write_file("broken", before.replace("!!!!!", "....."))
    write_file("text", "old")
    names = file_names()
    expect run_command("log work -o work") == failed(2, "the output would overwrite the input")
    expect run_command("log work --from 5 --to 4 -o text").exit_code == 2
    expect run_command("log broken -o text")
      == failed(3, "the recording is damaged from 0:00:11.000 to 0:00:11.000")
    expect file_names() == names and contents("work") == before and contents("text") == "old".bytes
  })
}

test "saving a log is all or nothing" with scenarios {
  with_tool(() => check_all_or_nothing("log night -o text"))
}

test "a log holds no control character" with scenarios {
  with_tool(() => {
    expect import_output("\x1bc\x1b]0;title\x07a\u{9b}\u{202e}\x07\x7f\tb") == CommandResult {}
    expect run_command("log made --plain").stdout.ends_with("\nr1#\na       b\n")
  })
}

// Drops the footer and the last of the index.
fn lose_index() {
  whole = contents("night")
  write_file("night", whole[..whole.size - 20])
}

test "reindex restores a missing index" with scenarios {
  with_tool(() => {
    whole = contents("night")
    lose_index()
    expect run_command("show night 2")
      == failed(3, "the recording's index is missing or damaged. Run conrec reindex on it")
    expect run_command("reindex night -o copy") == CommandResult {}
    expect run_command("reindex night") == CommandResult {}
    expect contents("night") == whole and contents("copy") == whole
  })
}

test "reindex saves the start of a damaged recording, but only to another file" with scenarios {
  with_tool(() => {
    damaged = contents("night").replace("KGi0/2", "KGi0/3")
    write_file("night", damaged)
    expect run_command("reindex night") == failed(
      3,
      "the recording is cut short or damaged after 0:00:03.999999. Add --out to save the start",
    )
    expect run_command("reindex night -o night")
      == failed(2, "the output would overwrite the input")
    expect run_command("reindex night -o start")
      == failed(4, "saved up to 0:00:03.999999, and the rest is lost")
    expect run_command("show start end") == printed("r1#show int\nGi0/1 is up\n--More--\n")
    expect contents("night") == damaged
  })
}

test "reindex says when there's nothing to save" with scenarios {
  (size, message) = each(
    (12, "the recording's header is damaged"),
    (60, "the recording is cut short or damaged before its first screen"),
  )
  with_tool(() => {
    write_file("night", contents("night")[..size])
    expect run_command("reindex night -o start") == failed(3, message)
    expect read_file_bytes("start") is none
  })
}

test "reindex doesn't drop a second recording that was appended" with scenarios {
  with_tool(() => {
    both = contents("night") + contents("night")
    write_file("both", both)
    expect run_command("reindex both")
      == failed(3, "other data follows the recording. Add --out to save a copy without it")
    expect contents("both") == both
  })
}

test "reindex doesn't write a lost index over a shorter recording that follows" with scenarios {
  var long_cast: Text = cast
  for time in 8..100 { long_cast.add("\n[{time}, \"o\", \"!\"]") }
  with_tool(() => {
    expect run_command("import - -o long --snapshot-every 0", input: long_cast) == CommandResult {}
    expect run_command("cut night 2 2 -o part") == CommandResult {}
    long = contents("long")
    both = concat([long[..long.size - 500], contents("part")])
    write_file("both", both)
    expect run_command("reindex both")
      == failed(3, "other data follows the recording. Add --out to save a copy without it")
    expect contents("both") == both
  })
}

const reindex_reads: List<Text> = ["info night", "show night end"]

// If the sync fails and so does taking the index off again, the next run sees a healthy file, and a
// power cut may then lose the index once more. The next two tests check that it lasts in other
// cases.
test "a reindex is all or nothing" with scenarios {
  with_tool(() => {
    lose_index()
    check_all_or_nothing("reindex night", reads: reindex_reads, second_run_lasts: false)
  })
}

test "a reindex to another file is all or nothing" with scenarios {
  with_tool(() => {
    lose_index()
    check_all_or_nothing("reindex night -o copy", reads: ["info copy"])
  })
}

test "a second reindex lasts, after a kill or a power cut" with scenarios {
  with_tool(() => {
    lose_index()
    check_all_or_nothing("reindex night", reads: reindex_reads, except: [:error])
  })
}

test "a second reindex lasts, after a failed sync" with scenarios {
  faults = "error(Disk.sync_yielding, 1, failed(other)), late_power_loss(after_failed_sync, 1)"
  with_tool(() => {
    lose_index()
    check_all_or_nothing("reindex night", reads: reindex_reads, replay: faults)
  })
}

table Concurrent | arguments: Str {
  import_cast    | "import cast -o night"
  show           | "show night 4"
  cut            | "cut night 2 5 -o part"
  log            | "log night -o text"
  reindex        | "reindex night"
}

test "two commands at once act as if one ran after the other" with scenarios {
  first = each(Concurrent.all)
  second = each(Concurrent.all)
  has_index = each(true, false)
  with_tool(() => {
    if not has_index { lose_index() }

    // A reindex gives way if an import replaces the file under it.
    check_concurrent(first.arguments, second.arguments, busy: ["changed"])
  })
}

test "a reader that goes away ends the command quietly" with scenarios {
  with_tool(() => {
    process = start_command(each("show night 2", "log night"))
    process.close_output()
    expect process.wait_for_exit(1m) == 141
  })
}

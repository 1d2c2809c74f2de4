// What editing, pagers, the right edge and resizes do, as several commands see it.
import server/scenarios { CommandResult, run_command, write_file }
import ../main { contents, printed, warned, with_tool }

test "a night with deletions, insertions and a pager" with scenarios {
  lines: List<Text> = [
    `{"version": 2, "width": 30, "height": 3}`,
    `[1, "o", "login hunter2 admin"]`,
    `[2, "o", "\b\b\b\b\b\b\b\b\b\b\b\b\b\u001b[8P"]`,
    `[3, "o", "\r\nvlan 10\b\b\u001b[@2"]`,
    `[4, "o", "\r\n\u001b[?10"]`,
    `[5, "o", "49h\u001b[Henable secret s3cret"]`,
    `[7, "o", "\u001b[?1049lcore-1#"]`,
    `[9, "o", "\u001b[H\u001b[25@\u001b[25P"]`,
  ]
  with_tool(() => {
    write_file("lines", lines.join("\n"))
    expect run_command("import lines -o made --snapshot-every 0") == CommandResult {}
    expect run_command("find made 'vlan 210'")
      == printed("0:00:03.000 until 0:00:05.000\n0:00:07.000 until the end\n")
    expect run_command("show made end") == printed("login\nvlan 210\ncore-1#\n")
    expect run_command("cut made 6 8 -o part") == CommandResult {}
    expect run_command("show part end") == printed("login admin\nvlan 210\ncore-1#\n")
    expect run_command("find part s3cret") == printed("0:00:06.000 until 0:00:07.000\n")
  })
}

test "a pager that scrolls back, on both screens" with scenarios {
  lines: List<Text> = [
    `{"version": 2, "width": 12, "height": 4}`,
    `[1, "o", "vlan 30\r\nname uplink to core\r\n:"]`,
    `[2, "o", "\r\u001b[K\u001b[H\u001b"]`,
    `[3, "o", "Mvlan 20"]`,
    `[4, "o", "\r\u001bMvlan 10"]`,
    `[5, "o", "\u001b[?1049h\u001b[Hpage two\r\u001bMpage one"]`,
    `[6, "o", "\u001b[?1049l\u001b[4;1H\nend"]`,
  ]
  with_tool(() => {
    expect run_command("import - -o made --snapshot-every 0", input: lines.join("\n"))
      == CommandResult {}
    expect run_command("show made 3") == printed("vlan 20\nvlan 30\nname uplink\nto core\n")
    expect run_command("find made 'uplink to'") == printed("0:00:01.000 until 0:00:04.000\n")
    expect run_command("show made 5") == printed("page one\npage two\n\n\n")
    expect run_command("show made end --replay") == printed("vlan 20\nvlan 30\nname uplink\nend\n")

    // The row that dropped off is in the log, but not in a later excerpt.
    expect run_command("log made --plain")
      == printed("vlan 30\nname uplink to core\nvlan 20\nvlan 10\npage two\npage one\nend\n")
    expect run_command("cut made 4 end -o part") == CommandResult {}
    expect not contents("part").contains("core")
  })
}

test "paging back loses no line from the log, and makes none up" with scenarios {
  lines: List<Text> = [
    `{"version": 2, "width": 12, "height": 3}`,
    `[1, "o", "\u001b[?1049hone\r\ntwo\r\n:"]`,
    `[2, "o", "\r\u001b[Kthree\r\nfour\r\n:"]`,
    `[3, "o", "\r\u001b[K\u001b[H\u001bMtwo\r\n\u001b[H\u001bMone\r\n\u001b[3;1H\r\u001b[K:"]`,
    `[4, "o", "\r\u001b[K\u001b[?1049l"]`,
    `[5, "o", "deny ip host 10.0.0.1\r\nend\r\n:"]`,
    `[6, "o", "\r\u001b[K\u001b[H\u001bMdeny ip host"]`,
    `[6, "o", "\u001b[H\u001bMacl 1\r\n\u001b[3;1H\r\u001b[K:"]`,
    `[7, "o", "\r\u001b[Kr1#reload"]`,
  ]
  with_tool(() => {
    expect run_command("import - -o made --snapshot-every 0", input: lines.join("\n"))
      == CommandResult {}
    expect run_command("log made") == printed("""
      0:00:01.000 one
      0:00:01.000 two
      0:00:02.000 three
      0:00:02.000 four
      0:00:03.000 two
      0:00:03.000 one
      0:00:05.000 deny ip host 10.0.0.1
      0:00:05.000 end
      0:00:06.000 deny ip host
      0:00:06.000 acl 1
      0:00:07.000 r1#reload

      """)
  })
}

test "ESC M cancels a pending wrap, keeps a line's time, and isn't warned of" with scenarios {
  lines: List<Text> = [
    `{"version": 2, "width": 10, "height": 5}`,
    `[1, "o", "one\r\ntwo\r\n0123456789"]`,
    `[2, "o", "\u001bM!"]`,
    `[3, "o", "\u001b[1;3H\u001bMtop"]`,
    `[4, "o", "\u001b[r"]`,
  ]
  with_tool(() => {
    expect run_command("import - -o made", input: lines.join("\n")) == warned("0:00:04.000")
    expect run_command("show made 2") == printed("one\ntwo      !\n0123456789\n\n\n")
    expect run_command("log made") == printed(
      "0:00:01.000 one\n0:00:02.000 two      !\n0:00:01.000 0123456789\n0:00:03.000   top\n"
    )
  })
}

test "a colored match keeps its last character at the right edge" with scenarios {
  lines: List<Text> = [
    `{"version": 2, "width": 20, "height": 3}`,
    `[2, "o", "deny ip to \u001b[01;31m\u001b[K10.0.0.15\u001b[m"]`,
    `[3, "o", "\u001b[K eq 22\r\n"]`,
  ]
  with_tool(() => {
    expect run_command("import - -o made --snapshot-every 0", input: lines.join("\n"))
      == CommandResult {}
    expect run_command("show made 3") == printed("deny ip to 10.0.0.15\n eq 22\n\n")
    expect run_command("log made") == printed("0:00:03.000 deny ip to 10.0.0.15 eq 22\n")
    expect run_command("find made '15 eq'") == printed("0:00:03.000 until the end\n")
  })
}

test "narrowing the window in mid-line doesn't make up a command" with scenarios {
  lines: List<Text> = [
    `{"version": 2, "width": 20, "height": 3}`,
    `[4, "o", "r1#ping 10.20.30.4"]`,
    `[5, "r", "13x3"]`,
    each("", `[5.5, "r", "20x3"]`),
    `[6, "o", "0\r\nr1#"]`,
  ]
  with_tool(() => {
    expect run_command("import - -o made --snapshot-every 0", input: lines.join("\n"))
      == CommandResult {}
    expect run_command("log made")
      == printed("0:00:04.000 r1#ping 10.20.30.4\n0:00:06.000 0\n0:00:06.000 r1#\n")
    expect run_command("cut made 5.7 end -o part") == CommandResult {}
    for file in ["made", "part"] {
      expect run_command("show {file} 6") == printed("r1#ping 10.20\n0\nr1#\n")
      expect run_command("find {file} 'ping 10.200'") == CommandResult { exit_code: 1 }
    }
  })
}

test "a night in tmux, with a title, a colored match and a narrowed window" with scenarios {
  lines: List<Text> = [
    `{"version": 2, "width": 20, "height": 4}`,
    `[1, "o", "\u001bkgr"]`,
    `[2, "o", "ep\u001b\\deny ip to \u001b[01;31m\u001b[K10.0.0.15\u001b[m"]`,
    `[3, "o", "\u001b[K eq 22\r\n"]`,
    `[4, "o", "r1#ping 10.20.30.4"]`,
    `[5, "r", "13x4"]`,
    `[6, "o", "0\r\nr1#"]`,
    `[7, "z", {"a": 1}]`,
  ]
  with_tool(() => {
    expect run_command("import - -o made --snapshot-every 0", input: lines.join("\n"))
      == CommandResult {}
    expect run_command("show made 4")
      == printed("deny ip to 10.0.0.15\n eq 22\nr1#ping 10.20.30.4\n\n")
    expect run_command("show made 7") == printed(" eq 22\nr1#ping 10.20\n0\nr1#\n")
    expect run_command("find made grep") == CommandResult { exit_code: 1 }
    expect run_command("log made") == printed("""
      0:00:03.000 deny ip to 10.0.0.15 eq 22
      0:00:04.000 r1#ping 10.20.30.4
      0:00:06.000 0
      0:00:06.000 r1#

      """)
  })
}

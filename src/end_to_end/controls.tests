// What editing, pagers, the right edge and resizes do, as several commands see it.
import server/scenarios { CommandResult, run_command }
import ../main { contents, printed, warned, with_tool }
import ./casts { cast_of, output_at, resize_at, run_import, with_made }

test "a night with deletions, insertions and a pager" with scenarios {
  cast = cast_of(30, 3, [
    output_at(1, "login hunter2 admin"),
    output_at(2, "\x08".repeat(13) + "\x1b[8P"),
    output_at(3, "\r\nvlan 10\x08\x08\x1b[@2"),
    output_at(4, "\r\n\x1b[?10"),
    output_at(5, "49h\x1b[Henable secret s3cret"),
    output_at(7, "\x1b[?1049lcore-1#"),
    output_at(9, "\x1b[H\x1b[25@\x1b[25P"),
  ])
  with_made(cast, () => {
    expect run_command("find made 'vlan 210'")
      == printed("0:00:03.000 until 0:00:05.000\n0:00:07.000 until the end\n")
    expect run_command("show made end") == printed("login\nvlan 210\ncore-1#\n")
    expect run_command("cut made 6 8 -o part") == CommandResult {}
    expect run_command("show part end") == printed("login admin\nvlan 210\ncore-1#\n")
    expect run_command("find part s3cret") == printed("0:00:06.000 until 0:00:07.000\n")
  })
}

test "a pager that scrolls back, on both screens" with scenarios {
  cast = cast_of(12, 4, [
    output_at(1, "vlan 30\r\nname uplink to core\r\n:"),
    output_at(2, "\r\x1b[K\x1b[H\x1b"),
    output_at(3, "Mvlan 20"),
    output_at(4, "\r\x1bMvlan 10"),
    output_at(5, "\x1b[?1049h\x1b[Hpage two\r\x1bMpage one"),
    output_at(6, "\x1b[?1049l\x1b[4;1H\nend"),
  ])
  with_made(cast, () => {
    expect run_command("show made 3") == printed("vlan 20\nvlan 30\nname uplink\nto core\n")
    expect run_command("find made 'uplink to'") == printed("0:00:01.000 until 0:00:04.000\n")
    expect run_command("show made 5") == printed("page one\npage two\n\n\n")
    expect run_command("show made end --replay") == printed("vlan 20\nvlan 30\nname uplink\nend\n")

    // The row that dropped off is in the log, but not in a later excerpt.
    expect run_command("log made --plain")
      == printed("vlan 30\nname uplink to core\nvlan 20\nvlan 10\npage two\npage one\nend\n")
    expect run_command("cut made 4 end -o part") == CommandResult {}
    expect not contents("part").contains("core")
  })
}

test "paging back loses no line from the log, and makes none up" with scenarios {
  cast = cast_of(12, 3, [
    output_at(1, "\x1b[?1049hone\r\ntwo\r\n:"),
    output_at(2, "\r\x1b[Kthree\r\nfour\r\n:"),
    output_at(3, "\r\x1b[K\x1b[H\x1bMtwo\r\n\x1b[H\x1bMone\r\n\x1b[3;1H\r\x1b[K:"),
    output_at(4, "\r\x1b[K\x1b[?1049l"),
    output_at(5, "deny ip host 10.0.0.1\r\nend\r\n:"),
    output_at(6, "\r\x1b[K\x1b[H\x1bMdeny ip host"),
    output_at(6, "\x1b[H\x1bMacl 1\r\n\x1b[3;1H\r\x1b[K:"),
    output_at(7, "\r\x1b[Kr1#reload"),
  ])
  with_made(cast, () => {
    expect run_command("log made") == printed("""
      0:00:01.000 one
      0:00:01.000 two
      0:00:02.000 three
      0:00:02.000 four
      0:00:03.000 two
      0:00:03.000 one
      0:00:05.000 deny ip host 10.0.0.1
      0:00:05.000 end
      0:00:06.000 deny ip host
      0:00:06.000 acl 1
      0:00:07.000 r1#reload

      """)
  })
}

test "ESC M cancels a pending wrap, keeps a line's time, and isn't warned of" with scenarios {
  cast = cast_of(10, 5, [
    output_at(1, "one\r\ntwo\r\n0123456789"),
    output_at(2, "\x1bM!"),
    output_at(3, "\x1b[1;3H\x1bMtop"),
    output_at(4, "\x1b[r"),
  ])
  with_tool(() => {
    expect run_import(cast) == warned("0:00:04.000")
    expect run_command("show made 2") == printed("one\ntwo      !\n0123456789\n\n\n")
    expect run_command("log made") == printed(
      "0:00:01.000 one\n0:00:02.000 two      !\n0:00:01.000 0123456789\n0:00:03.000   top\n"
    )
  })
}

test "a colored match keeps its last character at the right edge" with scenarios {
  cast = cast_of(20, 3, [
    output_at(2, "deny ip to \x1b[01;31m\x1b[K10.0.0.15\x1b[m"),
    output_at(3, "\x1b[K eq 22\r\n"),
  ])
  with_made(cast, () => {
    expect run_command("show made 3") == printed("deny ip to 10.0.0.15\n eq 22\n\n")
    expect run_command("log made") == printed("0:00:03.000 deny ip to 10.0.0.15 eq 22\n")
    expect run_command("find made '15 eq'") == printed("0:00:03.000 until the end\n")
  })
}

test "narrowing the window in mid-line doesn't make up a command" with scenarios {
  cast = cast_of(20, 3, [
    output_at(4, "r1#ping 10.20.30.4"),
    resize_at(5, 13, 3),
    each("", resize_at(5.5, 20, 3)),
    output_at(6, "0\r\nr1#"),
  ])
  with_made(cast, () => {
    expect run_command("log made")
      == printed("0:00:04.000 r1#ping 10.20.30.4\n0:00:06.000 0\n0:00:06.000 r1#\n")
    expect run_command("cut made 5.7 end -o part") == CommandResult {}
    for file in ["made", "part"] {
      expect run_command("show {file} 6") == printed("r1#ping 10.20\n0\nr1#\n")
      expect run_command("find {file} 'ping 10.200'") == CommandResult { exit_code: 1 }
    }
  })
}

test "a title for tmux is hidden, even if it arrives in two pieces" with scenarios {
  cast = cast_of(20, 1, [output_at(1, "\x1bkgr"), output_at(2, "ep\x1b\\deny ip")])
  with_made(cast, () => {
    expect run_command("show made 2") == printed("deny ip\n")
    expect run_command("find made grep") == CommandResult { exit_code: 1 }
    expect run_command("log made") == printed("0:00:02.000 deny ip\n")
  })
}

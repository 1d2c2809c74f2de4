// Recordings that earlier builds wrote, in the order of their formats. Never regenerate them.
import server/scenarios { CommandResult, run_command, write_file }
import ../main { contents, failed, printed, with_tool }
import ./casts { run_import }

// Calls `check` with the name of an old recording, of its mended copy and of its excerpt, after
// seeing that each has these screens at times 1, 2 and so on.
fn with_copies(recording: [u8], screens: [Str], check: fn(Str)) {
  with_tool(() => {
    write_file("old", recording)
    write_file("mended", recording[..recording.size - 20])
    for command in ["reindex mended -o copy", "reindex mended", "cut old 1 end -o part"] {
      expect run_command(command) == CommandResult {}
    }

    expect contents("mended") == recording
    for file in ["old", "copy", "part"] {
      for at, expected in screens {
        expect run_command("show {file} {at + 1}") == printed(expected)
        expect run_command("show {file} {at + 1} --replay") == printed(expected)
      }

      check(file)
    }
  })
}

// The first build made this. Its snapshot at 2 has a wrap, a saved cursor and half of a sequence.
const format_1_mid_sequence: [u8] = embed "../golden/format_1_mid_sequence.rec"

test "a recording in format 1 still reads" with scenarios {
  with_tool(() => {
    write_file("old", format_1_mid_sequence)
    expect run_command("show old 2027-01-07T02:00:02Z") == printed("abcdé\nfgh\n x\n")
    expect run_command("find old défgh") == printed("0:00:02.000 until 0:00:03.000\n")
  })
}

// A build of format 1 made this, with a snapshot before each of these, at times 1 to 5:
//
//     "abcd\r\e[2"  "P\e[@\r\n\e[?10"  "49hpager\e["  "?1049l!"  "\ecreset\r\e[P\e[?47h"
const format_1_skipping: [u8] = embed "../golden/format_1_skipping.rec"

test "a recording in format 1 and its copies go on skipping what its import did" with scenarios {
  screens = ["abcd\n\n", "abcd\n\n", "abcd\npager\n", "abcd\npager!\n", "reset\n\n"]
  with_copies(format_1_skipping, screens, file => {
    expect run_command("find {file} abcd") == printed("0:00:01.000 until 0:00:05.000\n")
  })
}

test "a recording in format 1 is logged by its own controls" with scenarios {
  with_tool(() => {
    write_file("old", format_1_skipping)
    expect run_command("log old")
      == printed("0:00:01.000 abcd\n0:00:04.000 pager!\n0:00:05.000 reset\n")
  })
}

// A build of format 2 made this, with a snapshot before each of these, at times 1 to 5:
//
//     "one\r\ntwo\e[H\e"  "Mup"  "\e[P!"  "\ecreset\r\eM"  "R"
const format_2_paging: [u8] = embed "../golden/format_2_paging.rec"

test "a recording in format 2 and its copies go on skipping ESC M" with scenarios {
  screens = ["one\ntwo\n", "upe\ntwo\n", "up!\ntwo\n", "reset\n\n", "Reset\n\n"]
  with_copies(format_2_paging, screens, file => {
    expect run_command("find {file} two") == printed("0:00:01.000 until 0:00:04.000\n")
    expect run_command("log {file}")
      == printed("0:00:03.000 up!\n0:00:01.000 two\n0:00:05.000 Reset\n")
  })
}

// A build of format 3 made this, with a snapshot before each of these, at times 1 to 6:
//
//     "\ekt\e\\abcde\e["  "K!"  "\e[J\r\n12345\e[8;;3t"  "678\e[8;;2t\e[8;;6t"  "9"  "\e[H\eMup"
const format_3_edges: [u8] = embed "../golden/format_3_edges.rec"

test "a recording in format 3 and its copies keep the screens that they had" with scenarios {
  screens = [
    "tabcde\n\n\n", "tabcd!\n\n\n", "tab\n123\n\n", "ta\n12\n67\n", "ta\n12\n679\n", "up\nta\n12\n",
  ]
  with_copies(format_3_edges, screens, file => {
    expect run_command("find {file} 36") == printed("0:00:04.000 in passing\n")
  })
}

// A build of format 3 made this, on a screen of 3 rows:
//
//     "one\r\ntwo\r\n"  "\e[H\eMzero\e[3H\e[K"
const format_3_scrolling: [u8] = embed "../golden/format_3_scrolling.rec"

test "a recording in format 3 is logged before it scrolls down" with scenarios {
  with_copies(format_3_scrolling, ["one\ntwo\n\n", "zero\none\n\n"], file => {
    expect run_command("log {file} --plain") == printed("one\ntwo\nzero\n")
  })
}

// A cast of version 3, whose times are intervals. The window is narrowed in mid-command twice. The
// first command simply carries on, and the second is corrected.
const narrowing_cast = """
  \{"version": 3, "term": \{"cols": 20, "rows": 3}, "timestamp": 1799287200}
  # core-1
  [1, "o", "%LINK down\\r\\u001b[K --More-- "]
  [0.5, "i", " "]
  [0.500123, "o", "\\r\\u001b[Kr1#ping 10.20.30.4"]
  [1, "r", "13x3"]
  [1, "r", "20x3"]
  [1, "o", "\\t0\\r\\n"]
  [1, "o", "r1#ping 10.20.30.4"]
  [1, "r", "13x3"]
  [1, "o", "\\b \\b5"]
  [1, "x", "0"]
  """

// A build of format 4 made this from that cast, with a snapshot before each event.
const format_4_narrowing: [u8] = embed "../golden/format_4_narrowing.rec"

test "an import still writes format 4, byte for byte" with scenarios {
  with_tool(() => {
    expect run_import(narrowing_cast, spacing: 0) == CommandResult {}
    expect contents("made") == format_4_narrowing
  })
}

test "each command reads a recording in format 4" with scenarios {
  with_tool(() => {
    write_file("old", format_4_narrowing)
    expect run_command("info old") == printed(
      "start: 0:00:00.000 (2027-01-07T02:00:00.000Z)\n"
        + "end: 0:00:09.000123 (2027-01-07T02:00:09.000123Z)\nsnapshots: 9\n"
    )
    expect run_command("find old '%LINK down' --clock")
      == printed("2027-01-07T02:00:01.000Z in passing\n")
    expect run_command("find old -- --More--") == printed("0:00:01.000 until 0:00:02.000123\n")
    expect run_command("log old") == printed("""
      0:00:02.000123 r1#ping 10.20.30.4
      0:00:05.000123 0
      0:00:06.000123 r1#ping 10.20.30.4
      0:00:08.000123 r1#ping 10.50

      """)
    expect run_command("reindex old -o copy") == CommandResult {}
    expect run_command("show copy 2027-01-07T03:00:05.000123+01:00")
      == printed("r1#ping 10.20\n0\n\n")
    expect run_command("cut old 5 4 -o part") == failed(2, "the excerpt would end before it starts")
  })
}

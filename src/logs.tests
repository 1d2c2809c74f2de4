import ./log_model { expected_log }
import ./model { Side, Step }
import ./pagers { Pager }
import ./sessions { Session, Visit }

fn lines_from(state: Terminal, events: [Event]) -> List<(Int, Text)> {
  var logger = Logger(state, 0), lines = List<(Int, Text)>()
  for event in events {
    logger.add(event, line => lines.push((line.time, line.text)))
  }

  logger.finish(line => lines.push((line.time, line.text)))
  lines
}

fn texts_logged(state: Terminal, output: Str) -> List<Text> {
  lines_from(state, [Event { time: 1, change: :output(output) }]).map(((_, text)) => text)
}

// Logs these pieces of output, which come at times 1, 2 and so on. Each line is "TIME TEXT|".
fn log_from(state: Terminal, pieces: [Text]) -> Text {
  events = List.filled_by(pieces.size, at => Event { time: at + 1, change: :output(pieces[at]) })
  lines_from(state, events).map(((time, text)) => "{time} {text}|").join("")
}

// The same, on a blank screen of 4 by 2.
fn logged(pieces: [Text]) -> Text { log_from(Terminal(4, 2), pieces) }

test "lines are logged as they scroll off and at the end, apart from blank ones" {
  expect logged(["a\r\n\n b \r\nc\r\n", "d"]) == "1 a|1  b|1 c|2 d|"
  expect logged(["\n\n", " ".repeat(20)]) == ""
}

test "a line is logged as it last stood, with the time of its last change" {
  expect logged(["rnu", "\x08\x08\x1b[Kun", "\r\nmore", "\r\x1b[K"]) == "2 run|"
  expect logged(["abc", "\x08\x1b[{each("K", "J", "X", "P", "2@")}", "\x1b[J"]) == "2 ab|"
  expect logged(["ab", "\rab ", "\n\n\n"]) == "1 ab|"
  expect logged(["a\r\nb", "\x1b[Hc"]) == "2 c|1 b|"
}

test "a line has all the rows that it wraps on to, even more than fit the screen" {
  rows = each(1, 2, 9)
  expect log_from(Terminal(4, rows), ["abcdef      gh", "ijk\r\nl"]) == "2 abcdef      ghijk|2 l|"
  expect log_from(Terminal(4, rows), ["abcd", " ".repeat(9)]) == "1 abcd|"
}

test "a change to any row of a line gives it a new time" {
  expect logged(["abcdef", "\x1b[Hx", "\x1b[2H\n\n"]) == "2 xbcdef|"
}

test "a line that has partly scrolled off stays joined to the top row until it's logged" {
  expect logged(["abcdefghi", "\x1b[H\x1b[Kx"]) == "2 abcdx|1 i|"
  expect logged(["abcdefghi", "\x1b[H\x1b[K"]) == "2 abcd|1 i|"
  expect logged(["abcde\n\x1b[H\x1b[K", "\x1b[Jx"]) == "1 abcd|2 x|"
  expect logged(["abcdefghi", "\x1b[?47h\x1b[?47lj"]) == "1 abcdefghi|2 efghij|"
}

// Scrolls the screen down, and leaves the cursor at the top left.
const back = "\x1b[H\x1bM"

test "a line that moves down keeps its time, and isn't logged again" {
  expect logged(["a", back, "b"]) == "1 a|3 b|"
  expect logged(["a", back, "\n\n", back]) == "1 a|"
  expect logged(["a\x1b[?47h\x1b[?47l", back, "b"]) == "1 a|3 b|"
}

test "the whole screen is logged before it scrolls down" {
  expect logged(["a\r\nb", back, "c", back]) == "1 a|1 b|3 c|"
  expect logged(["\x1b[?47h\na", back]) == "1 a|"
  expect log_from(Terminal(4, 1), ["abcdef", back, "g"]) == "1 abcdef|3 g|"
}

test "an ESC M that only moves the cursor logs nothing" {
  expect logged(["a\r\nb", "\x1bMc"]) == "2 ac|1 b|"
}

test "a line that loses its last row is logged whole, and the rest only if it changes" {
  expect logged(["abcde", "f", back, each("", back, "\n\n\n")]) == "2 abcdef|"
  expect logged(["abcdef", back, "\nx"]) == "1 abcdef|3 xbcd|"
  expect logged(["abcdefghi", back, "x"]) == "1 abcdefghi|3 x|"
}

test "rows that were logged apart as the screen scrolled down aren't changed by a wrap" {
  expect log_from(Terminal(4, 4), ["abcd\r\n", "efghijklm", back, "\x1b[2;4Hde"])
    == "1 abcd|2 efghijklm|"
}

// The same, on a screen of 4 by 4 that has only "ef", of the line "abcdef", at time 1.
fn logged_after_head(pieces: [Text]) -> Text { log_from(Terminal(4, 4), ["abcdef\n\n\n"] + pieces) }

test "a line that has partly scrolled off is logged whole, and its start is joined to no other" {
  expect logged_after_head([back, "x"]) == "1 abcdef|3 x|"
  expect logged_after_head([back, "x", "\n\n\n\n\x1b[1;3Hg"]) == "1 abcdef|3 x|4 efg|"
  expect logged_after_head([back.repeat(4), "x"]) == "1 abcdef|3 x|"
  expect logged_after_head([back.repeat(2), "ghijk\n\n\n", back, "x"]) == "1 abcdef|3 ghijk|5 x|"
  expect logged_after_head([back, "ghijk", each("", "\n".repeat(9), back.repeat(4))])
    == "1 abcdef|3 ghijkf|"
}

test "the log of any pager has all that was read, and only what's in the file" (pager: Pager) {
  reading = pager.run()
  var lines = texts_logged(Terminal(pager.columns, pager.page + 1), reading.output + "#")
  expect lines.pop() == "#"
  for line in lines { expect pager.file().any(original => original.contains(line)) }
  for text in reading.read { expect lines.any(line => line.contains(text)) }
}

test "a screen is logged before it's cleared, but not before part of it is erased" {
  expect logged(["a\r\nb", each("\x1bc", "\x1b[2J", "\x1b[1J", "\x1b[H\x1b[J"), "\ra"])
    == "1 a|1 b|3 a|"
  expect logged(["a\r\nb", "\r\x1b[Jc"]) == "1 a|2 c|"
}

test "a main screen that comes back is logged again only where it changes" {
  expect logged(["a\r\nb", "\x1b[?47h\rp", "\x1b[?47l", "c\n\n"]) == "1 a|1 b|2 p|4 bc|"
}

test "a screen is logged before its size changes, and being cut isn't a change" {
  expect logged(["abc\r\ndef", "\x1b[8;1;2t"]) == "1 abc|1 def|"
  expect logged(["abc\r\ndef", "\x1b[8;1;2t", "\rx"]) == "1 abc|1 def|3 xe|"
  expect logged(["a", "\x1b[8;2;4t", "b"]) == "3 ab|"
}

const narrow = "\x1b[8;;2t"
const widen = "\x1b[8;;9t"

test "text that carries on after narrowing is a line of its own, if a column before it went" {
  state = Terminal(4, each(1, 2))
  between = each("", widen, "\t\x1b[K", "{widen}\t\x1b[J", "\x1b[?47h\x1b[?47l")
  expect log_from(state, ["abc", narrow + between, "xy"]) == "1 abc|3 xy|"
  expect log_from(state, ["abcd", narrow + between, "xy"]) == "1 abcd|3 xy|"
  expect log_from(state, ["ab ", narrow + between, "xy"]) == "1 ab|3 xy|"
}

test "an edit that leaves the cursor where it is doesn't join them either" {
  expect logged(["abc", narrow + widen, "\x1b[{each("X", "P", "@")}x"]) == "1 abc|3 x|"
}

test "text still carries on if every column before the cursor stays, or the cursor is moved" {
  resized = each(narrow, narrow + widen)
  expect logged(["ab", resized, "x"]) == "1 ab|3 abx|"
  expect logged(["abc", resized, "\rxyz"]) == "1 abc|3 xyz|"
}

// What can come between two characters of text that simply carries on.
type Interruption =
  | nothing
  | tab
  | noise(model.Noise)
  | erase_row
  | erase_screen
  | resize(columns: Side, rows: Side)
  | resize_in_pager(columns: Side, rows: Side)

fn Interruption.steps(self) -> List<Step> {
  match self {
    :nothing => []
    :tab => [:tab]
    :noise(noise) => [:noise(noise)]
    :erase_row => [:erase_row(0)]
    :erase_screen => [:erase_screen(0)]
    :resize(columns, rows) => [:resize(columns, rows)]
    :resize_in_pager(columns, rows) => [
      :to_alternate(:usual),
      :resize(columns, rows),
      :to_main(:usual),
    ]
  }
}

test "however typing is resized, the log has all of it, and joins only what was side by side" (
  columns: Side,
  rows: Side,
  bursts: List<(model.Small, [Interruption; 3])>,
) {
  var typed = "", output = ""
  for (count, interruptions) in bursts {
    for _ in 0..count {
      char = Char.of(u32(0x4e00 + typed.char_count())) else panic("it's a letter")  // a new one
      typed.push_char(char)
      output.push_char(char)
    }

    for step in interruptions.flat_map(one => one.steps()) { output.add(step.output()) }
  }

  lines = texts_logged(Terminal(columns, rows), output)
  for line in lines { expect typed.contains(line.replace(" ", "")) }
  for char in typed.chars { expect lines.any(line => line.contains("{char}")) }
}

test "a main screen that's hidden at the start is logged once, and only as it comes back" {
  var paging = Terminal(4, 2)
  _ = paging.write("main\x1b[?47h\rp")
  expect log_from(paging, [each("", "\x1bc\x1b[?47l")]) == "0 p|"
  expect log_from(paging, ["\x1b[?47l\x1b[?47h", "\x1b[?47l"]) == "0 p|0 main|"
  expect log_from(paging, [back, "\x1b[?47l", back]) == "0 p|0 main|"
  expect log_from(paging, ["\x1b[8;2;2t", "\x1b[?47l"]) == "0 p|0 ma|"
}

test "the log matches the model, however the output is split" (drawn: Session, visit: Visit) {
  plain = [drawn, drawn.crowded(), visit.session(), visit.session().crowded()]
  for session in plain.flat_map(session => [session, session.paged()])
      + [drawn.crowded().narrowed()] {
    expect lines_from(session.initial(), session.events())
      == expected_log(session, none, session.end())
  }
}

import bytes
import ./model { Model, Side, Step }

// Returns a screen of 20 by 3 after this output.
fn shown(output: Str) -> Text {
  var terminal = Terminal.new(20, 3)
  _ = terminal.write(output)
  terminal.screen.text()
}

test "a pager's prompt is erased as routers do it" {
  expect shown(" --More-- " + "\x08".repeat(10) + " ".repeat(10) + "\x08".repeat(10) + "end")
    == "end\n\n\n"
  expect shown("---(more)---\r\x1b[Kend") == "end\n\n\n"
}

test "the cursor controls that the model leaves out" {
  expect shown("a\tb\tc\td") == "a       b       c  d\n\n\n"
  expect shown("ab\x1b[2Ec\x1b[Fd") == "ab\nd\nc\n"
  expect shown("\x1b[3Ga\x1b[2db\x1b[3;2fc") == "  a\n   b\n c\n"
  expect shown("a\x1b[s\r\nb\x1b[uc") == "ac\nb\n\n"
  expect shown("a\x0bb\x0cc") == "a\n b\n  c\n"
}

test "while a wrap is pending, erasing ahead takes only the rows below" {
  pending = "a\r\n\nb\x1b[2;20Hc"
  edge = " ".repeat(19)
  expect shown(pending + "\x1b[K") == "a\n{edge}c\nb\n"
  expect shown(pending + "\x1b[J") == "a\n{edge}c\n\n"
  expect shown(pending + "\x1b[{each("1K", "2K", "X")}d") == "a\n{edge}d\nb\n"
}

test "erasing ahead takes the last column if the cursor was moved there" {
  expect shown("\x1b[20Ga\x1b[20G\x1b[{each("K", "J")}") == "\n\n\n"
}

test "characters are deleted and blanks inserted at the cursor" {
  expect shown("abcd\x1b[2G\x1b[Px") == "axd\n\n\n"
  expect shown("abcd\x1b[2G\x1b[@x") == "axbcd\n\n\n"
  expect shown("abcd\x1b[2G\x1b[99999{each("P", "@")}x") == "ax\n\n\n"
  expect shown("abcd\r\x1b[18@\x1b[18P") == "ab\n\n\n"
  expect shown("\x1b[19Gab\x1b[{each("P", "@")}c") == " ".repeat(18) + "ac\n\n\n"
}

test "ESC M moves up, or scrolls down the screen that's showing" {
  expect shown("a\r\nbc\x1bMd") == "a d\nbc\n\n"
  expect shown("a\r\nb\r\nc\x1b[H\x1bMd") == "d\na\nb\n"
  expect shown("a\r\nb\r\nc\x1b[H\x1bM\n\n\n") == "a\nb\n\n"
  expect shown("\x1b[20Ga\x1bMb") == "{" ".repeat(19)}b\n{" ".repeat(19)}a\n\n"
  expect shown("a\x1b[?47hb\x1bMc") == "  c\n b\n\n"
  expect shown("a\x1b[?47hb\x1bM\x1b[?47lc") == "ac\n\n\n"
  expect shown("\x1bca\x1bM") == "\na\n\n"
}

test "the alternate screen starts blank, and the main one comes back with its cursor" {
  expect shown("ab\x1b[?1049hc") == "  c\n\n\n"
  expect shown("ab\x1b[?1049h\r\nc\x1b[?47ld") == "abd\n\n\n"
  expect shown("\x1b[?47ha\x1b[?47l\x1b[?47h") == "\n\n\n"
  expect shown("\x1b[20Ga\x1b[?47hb") == "\nb\n\n"
}

test "switching to the screen that's showing does nothing" {
  expect shown("a\x1b[?1049lb") == "ab\n\n\n"
  expect shown("a\x1b[?1049hb\x1b[?1049hc") == " bc\n\n\n"
  expect shown("a\x1b[?1049hb\x1b[?1049h\x1b[?1049lc") == "ac\n\n\n"
}

test "a switch leaves the saved cursor alone, and a reset drops both screens" {
  expect shown("a\x1b7bc\x1b[?1049h\x1b[?1049l\x1b8d") == "adc\n\n\n"
  expect shown("a\x1b[?1049h\n\x1b7\x1b[?1049l\x1b8b") == "a\n b\n\n"
  expect shown("ab\x1b[?1049hc\x1bcd\x1b[?1049l") == "d\n\n\n"
}

test "a resize applies to each screen by its own cursor" {
  shrunk = "a\r\nb\r\nc\x1b[?1049h\x1b[Hd\x1b[8;1;20t"
  expect shown(shrunk) == "d\n"
  expect shown(shrunk + "\x1b[8;2;20t\x1b[?1049l") == "c\n\n"
}

test "text that carries on after narrowing scrolls off a row that once wrapped" {
  expect shown("deny ip to 10.0.0.15 eq 22\r\nr1#ping 10.20.30.4\x1b[8;4;13t0\r\nr1#")
    == " eq 22\nr1#ping 10.20\n0\nr1#\n"
}

test "a sequence that only looks like a switch is skipped" {
  sequence = each("47h", "0?47h", ";?47h", "??47h", ">47h", "?470h", "?65583h", "?47$h", "?47s")
  expect shown("abc\x1b[{sequence}d") == "abcd\n\n\n"
}

test "missing, huge and surplus parameters" {
  expect shown("ab\x1b[Hc\x1b[;4Hd") == "cb d\n\n\n"
  expect shown("\x1b[99999999999999999999999Ba") == "\n\na\n"
  expect shown("\x1b[2;2;7;7;7;7Ha") == "\n a\n\n"
}

test "a control character takes effect inside a sequence, and ESC starts another" {
  expect shown("abc\x1b[\r1Cx") == "axc\n\n\n"
  expect shown("abc\x1b[2\x1b[Dx") == "abx\n\n\n"
}

test "every kind of string is hidden, until it ends or is abandoned" (drawn: List<Char>) {
  text = drawn
    .filter(char => char is not '\x07' | '\x18' | '\x1a' | '\x1b')
    .map(char => "{char}")
    .join("")
  opening = each("]", "P", "X", "^", "_", "k")
  ending = each("\x07", "\x1b\\", "\x18", "\x1a")
  expect shown("a\x1b{opening}hidden\r\n{text}{ending}b") == "ab\n\n\n"
}

test "a sequence that only looks like a supported one is skipped" {
  sequence = each("?2J", "?1u", ">2D", "2 D", "1:2H", "4;1;1t", "9;1;1t", "22;1;1t", "3J", "3K")
  expect shown("abc\x1b[{sequence}d") == "abcd\n\n\n"
}

test "a resize keeps a size that's 0, and is ignored if it's too large" {
  expect shown("abc\x1b[8;0;2t") == "ab\n\n\n"
  expect shown("abc\x1b[8;1t") == "abc\n"
  expect shown("abc\x1b[8;1;1001t") == "abc\n\n\n"
  expect shown("abc\x1b[8;1001;1t") == "abc\n\n\n"
}

test "characters that could control the reader's terminal are dropped" {
  expect shown("a\u{9b}2J\u{202e}b\x07") == "a2Jb\n\n\n"
}

test "the screen matches the model" (columns: Side, rows: Side, steps: List<Step>) {
  var terminal = Terminal.new(columns, rows), expected = Model(columns, rows)
  for step in steps {
    _ = terminal.write(step.output())
    expected.apply(step)
    expect terminal.screen.text() == expected.text()
  }
}

test "erasing ahead after each character makes no difference to any text" (
  columns: Side,
  rows: Side,
  words: List<model.Word>,
) {
  erase = "\x1b[{each("", "0")}{each("K", "J")}"
  var plain = Terminal.new(columns, rows), erasing = Terminal.new(columns, rows)
  for char in words.map(word => word.text).join("").chars {
    _ = plain.feed(char)
    _ = erasing.write("{char}{erase}")
    expect erasing == plain
  }
}

test "an old format skips the controls that came later" (
  columns: Side,
  rows: Side,
  steps: List<Step>,
) {
  controls = each(Controls.format_1, :format_2, :format_3)
  var terminal = Terminal { screen: Screen(columns, rows), controls }
  var expected = Model(columns, rows, is_old: true)
  for step in steps {
    _ = terminal.write(step.output())
    is_from_2 = step is :delete_cells(_) | :insert_blanks(_) | :to_alternate(_) | :to_main(_)
    is_later = (step is :reverse_line_feed and controls != :format_3)
      or (is_from_2 and controls == :format_1)
    if not is_later { expected.apply(step) }
    expect terminal.screen.text() == expected.text()
  }
}

test "saving and loading after every character changes nothing" (steps: List<Step>, junk: Text) {
  output = junk + steps.map(step => step.output()).join("")
  var direct = Terminal.new(4, 3), reloaded = Terminal.new(4, 3)
  _ = direct.write(output)
  for char in output.chars {
    _ = reloaded.feed(char)
    reloaded = bytes.try_decode<Terminal>(bytes.encode(reloaded)) else panic("it was just saved")
  }

  expect reloaded == direct
}

// The forecast for the last character of this output, on a screen of 3 by 2.
fn last_forecast(output: Str) -> Forecast {
  var terminal = Terminal.new(3, 2)
  _ = terminal.write(output[..output.size - 1])
  terminal.forecast(Char(output[output.size - 1]))
}

test "a character changes its row, unless it's there already" {
  expect last_forecast("a\rb") == :changes(0)
  expect last_forecast("abcd") == :changes(1)
  expect last_forecast(each("a\ra", "a ", "abc ", "\x1b]a", "\x1b[m")) == :stays
}

test "a scroll is foreseen, with whether the row that leaves runs on" {
  expect last_forecast(each("a\n\n", "a\n\x0b", "a\n\x1b[1\x0c", "\nabcd")) == :scrolls(false)
  expect last_forecast(each("abcd\n", "abcdefg", "\x1b[8;1tabcd")) == :scrolls(true)
  expect last_forecast(each("a\n", "a\n\x1b]\n")) == :stays
}

test "a scroll down is foreseen" {
  expect last_forecast("a\x1bM") == :scrolls_down
  expect last_forecast(each("a\n\x1bM", "a\x1b[M", "a\x1b(M")) == :stays
}

test "an erase ends a screen only if it leaves it blank" {
  expect last_forecast(each("\x1b[J", "a\x1b[2J", "\n a\x08\x1b[J", "a\r\nb\r\x1b[1J")) == :ends
  expect last_forecast(each("a\r\n\x1b[J", "\na\x1b[J", "\na\x1b[2K")) == :may_change(1, 2)
  expect last_forecast(each("ab\r\x1b[1J", "\na\x1b[H\x1b[1J")) == :may_change(0, 1)
  expect last_forecast("abc\x1b[J") == :may_change(1, 2)
  expect last_forecast("\na\x1b[H   \x1b[J") == :ends
  expect last_forecast(each("\x1b[3J", "\x1b[?2J")) == :stays
}

test "a reset ends a screen, and so does a switch or a resize that has an effect" {
  expect last_forecast(each("\x1bc", "\x1b[?47h", "\x1b[?47h\x1b[?47l", "\x1b[8;;4t")) == :ends
  expect last_forecast(each("\x1b[?47l", "\x1b[?47h\x1b[?47h", "\x1b[?25h")) == :stays
  expect last_forecast(each("\x1b[8;2;3t", "\x1b[8t", "\x1b[8;1001t", "\x1b[4;1;1t")) == :stays
}

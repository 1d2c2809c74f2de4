// Returns a screen of 3 by 3, after the text is written from its top left.
fn filled(text: Str) -> Screen {
  var screen = Screen.new(3, 3)
  for cell in text.chars { _ = screen.put(cell) }
  screen
}

test "text wraps only when another character follows, and scrolls off the top" {
  expect filled("abcdefghi").text() == "abc\ndef\nghi\n"
  expect filled("abcdefghij").text() == "def\nghi\nj\n"
  expect filled("abcd").rows.map(row => row.wraps) == [true, false, false]
}

test "the cursor stops at the edges" {
  var screen = filled("")
  screen.move_to(-5, 99)
  expect screen.cursor == Position { row: 0, column: 2 }
}

test "a reverse line feed below the top row only moves the cursor, and cancels a pending wrap" {
  var screen = filled("abcdefghi")
  screen.reverse_line_feed()
  expect screen.rows == filled("abcdefghi").rows
  expect screen.cursor == Position { row: 1, column: 2 }
}

test "a reverse line feed in the top row moves the rows down, with their wraps" {
  var screen = filled("abcdefghi")
  screen.move_to(0, 1)
  screen.reverse_line_feed()
  expect screen.text() == "\nabc\ndef\n"
  expect screen.rows.map(row => row.wraps) == [false, true, false]
  expect screen.cursor == Position { row: 0, column: 1 }
}

test "a reverse line feed leaves a screen of one row blank" {
  var screen = Screen.new(1, 1)
  _ = screen.put('a')
  screen.reverse_line_feed()
  expect screen == Screen.new(1, 1)
}

test "erasing includes the cell under the cursor" {
  (part, in_row, in_screen) = each(
    (Part.to_end(1), "abc\nd\nghi\n", "abc\nd\n\n"),
    (Part.from_start, "abc\n  f\nghi\n", "\n  f\nghi\n"),
    (Part.whole, "abc\n\nghi\n", "\n\n\n"),
  )
  var screen = filled("abcdefghi")
  screen.move_to(1, 1)
  screen.erase_in_row(part)
  expect screen.text() == in_row
  screen.erase(part)
  expect screen.text() == in_screen
}

test "erasing from past the edge leaves the cursor's row, and its pending wrap" {
  var screen = filled("abcdefghi")
  screen.move_to(1, 2)
  _ = screen.put('x')
  before = copy screen
  screen.erase_in_row(:to_end(3))
  expect screen == before
  screen.erase(:to_end(3))
  expect screen == filled("abcdex")
}

test "text that's overwritten with blanks leaves no trace" {
  var screen = filled("abc")
  screen.move_to(0, 0)
  for _ in 0..3 { _ = screen.put(' ') }
  expect screen == filled("   ")
}

test "what a smaller screen dropped doesn't come back" {
  var screen = filled("abcdefghi")
  screen.move_to(1, 0)
  screen.resize(2, 1)
  screen.resize(3, 3)
  expect screen.text() == "de\n\n\n"
}

test "a wider screen cancels a pending wrap" {
  var screen = filled("abc")
  screen.resize(4, 1)
  _ = screen.put('d')
  expect screen.text() == "abcd\n"
}

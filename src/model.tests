// Console output for generated tests, and a slow, plain model of what it should display. The model
// works on whole steps and a full grid, and shares no code with the program.

pub type Small = Int where 0 <= it <= 5
pub type Side = Int where 1 <= it <= 5
pub type Mode = Int where 0 <= it <= 3

pub table Word | text: Str {
  a            | "a"
  b            | "b"
  blank        | " "
  accented     | "é"
  long         | "abab ab"
}

// Output that displays nothing.
pub table Noise | text: Str {
  color         | "\x1b[1;31;4;7m"
  hide_cursor   | "\x1b[?25l"
  charset       | "\x1b(B"
  title         | "\x1b]0;a\nb\x07"
  tmux_title    | "\x1bka\nb\x1b\\"
  device        | "\x1bPab\x1b\\"
  canceled      | "\x1b[2\x18"
  padding       | "\x00\x7f"
}

// Controls that would change a console's screen, and are skipped with a warning.
pub table Skipped | text: Str {
  index           | "\x1bD"
  next_line       | "\x1bE"
  insert_mode     | "\x1b[4h"
  insert_lines    | "\x1b[L"
  delete_lines    | "\x1b[2M"
  scroll_up       | "\x1b[0S"
  scroll_down     | "\x1b[T"
  repeat          | "\x1b[3b"
  scroll_region   | "\x1b[1;2r"
}

// The ways to name the alternate screen.
pub table Switch | modes: Str {
  usual          | "1049"
  older          | "1047"
  oldest         | "47"
  first_of_two   | "47;1"
  last_of_many   | "1;7;;25;1049"
}

pub type Step =
  | print(Word)
  | noise(Noise)
  | skipped(Skipped)
  | carriage_return
  | line_feed
  | reverse_line_feed
  | backspace
  | tab
  | up(Small)
  | down(Small)
  | right(Small)
  | left(Small)
  | go_to(row: Small, column: Small)
  | save
  | restore
  | erase_row(Mode)
  | erase_screen(Mode)
  | erase_cells(Small)
  | delete_cells(Small)
  | insert_blanks(Small)
  | resize(columns: Side, rows: Side)
  | to_alternate(Switch)
  | to_main(Switch)
  | reset

pub fn Step.output(self) -> Text {
  match self {
    :print(word) => word.text
    :noise(noise) => noise.text
    :skipped(control) => control.text
    :carriage_return => "\r"
    :line_feed => "\n"
    :reverse_line_feed => "\x1bM"
    :backspace => "\x08"
    :tab => "\t"
    :up(n) => "\x1b[{n}A"
    :down(n) => "\x1b[{n}B"
    :right(n) => "\x1b[{n}C"
    :left(n) => "\x1b[{n}D"
    :go_to(row, column) => "\x1b[{row};{column}H"
    :save => "\x1b7"
    :restore => "\x1b8"
    :erase_row(mode) => "\x1b[{mode}K"
    :erase_screen(mode) => "\x1b[{mode}J"
    :erase_cells(n) => "\x1b[{n}X"
    :delete_cells(n) => "\x1b[{n}P"
    :insert_blanks(n) => "\x1b[{n}@"
    :resize(columns, rows) => "\x1b[8;{rows};{columns}t"
    :to_alternate(switch) => "\x1b[?{switch.modes}h"
    :to_main(switch) => "\x1b[?{switch.modes}l"
    :reset => "\x1bc"
  }
}

// `grid` has the characters by (row, column), and `wrapped` has the rows that run on to the next.
// While the alternate screen is showing, `aside` has one item, which is the main screen.
pub type Model {
  pub readonly columns: Int,
  pub readonly rows: Int,
  grid: Map<(Int, Int), Char> = Map(),
  pub readonly wrapped: Set<Int> = Set(),
  pub readonly scroll_count: Int = 0,  // up, less down
  row: Int = 0,
  column: Int = 0,
  is_wrap_pending: Bool = false,
  is_break_pending: Bool = false,  // since a column before the cursor was dropped
  saved: (Int, Int) = (0, 0),
  aside: List<Model> = [],
  is_old: Bool,  // for a recording from before format 4
}

pub fn Model.new(columns: Int, rows: Int, is_old: Bool = false) -> Model {
  Model { columns, rows, is_old }
}

pub fn Model.is_alternate(self) -> Bool { not @aside.is_empty() }

fn Model.go(edit self, row: Int, column: Int) {
  @row = row.clamp(0, @rows - 1)
  @column = column.clamp(0, @columns - 1)
  @is_wrap_pending = false
  @is_break_pending = false
}

fn Model.cancel_wrap(edit self) {
  if @is_wrap_pending { @go(@row, @column) }
}

fn Model.next_column(self) -> Int {
  if @is_wrap_pending { @column + 1 } else { @column }
}

fn Model.scroll(edit self) {
  @grid = Map.of_pairs(@grid.map(((row, column), char) => ((row - 1, column), char)))
  @wrapped = Set.of(@wrapped.map(row => row - 1))
  @scroll_count += 1
}

fn Model.scroll_down(edit self) {
  @grid.retain(((row, _), _) => 0 <= row < @rows - 1)
  @grid = Map.of_pairs(@grid.map(((row, column), char) => ((row + 1, column), char)))
  @wrapped = Set.of(@wrapped.map(row => row + 1))
  @wrapped.retain(row => 0 < row < @rows - 1)
  @scroll_count -= 1
}

fn Model.next_row(edit self, column: Int) {
  if @row == @rows - 1 { @scroll() }
  @go(@row + 1, column)
}

fn Model.is_blank(self, row: Int) -> Bool { @full_row(row).is_blank() }

fn Model.end_wrap(edit self, row: Int) { @wrapped.retain(other => other != row) }

pub fn Model.print(edit self, char: Char) {
  if @is_break_pending {
    @next_row(0)
  } else if @is_wrap_pending {
    @wrapped.add(@row)
    @next_row(0)
  }

  @grid[(@row, @column)] = char
  if @is_blank(@row) { @end_wrap(@row) }
  if @column == @columns - 1 { @is_wrap_pending = true } else { @column += 1 }
}

// Erases from one cell to another, inclusive, in reading order.
fn Model.erase(edit self, first: (Int, Int), last: (Int, Int)) {
  right = @columns - 1
  had_text = List.filled_by(@rows, row => not @is_blank(row))
  @grid.retain((place, _) => not (first <= place <= last))
  @wrapped.retain(row => (row, right) < first or (row, right) > last)
  for row in first.0..=last.0 {
    if not @is_blank(row) { continue }
    @end_wrap(row)
    if had_text[row] and first <= (row, 0) { @end_wrap(row - 1) }
  }

  if first <= (@row, @column) { @cancel_wrap() }
}

fn Model.erase_within(edit self, mode: Mode, first: (Int, Int), last: (Int, Int)) {
  ahead = if @is_wrap_pending and not @is_old { (@row + 1, 0) } else { (@row, @column) }
  if mode == 0 { @erase(ahead, last) }
  if mode == 1 { @erase(first, (@row, @column)) }
  if mode == 2 { @erase(first, last) }
}

// Moves the cells from the cursor on to the right, or to the left if `distance` is negative.
fn Model.shift(edit self, distance: Int) {
  had_text = not @is_blank(@row)
  before = @full_row(@row).char_list()
  for column in @column..@columns {
    source = column - distance
    @grid[(@row, column)] = if @column <= source < @columns { before[source] } else { ' ' }
  }

  if had_text and @is_blank(@row) {
    @end_wrap(@row - 1)
    @end_wrap(@row)
  }

  @cancel_wrap()
}

fn Model.resize(edit self, columns: Int, rows: Int) {
  for edit main in @aside { main.resize(columns, rows) }
  while @row >= rows {
    @scroll()
    @row -= 1
  }

  @grid.retain(((row, column), _) => row < rows and column < columns)
  is_same_width = columns == @columns
  @wrapped.retain(row => is_same_width and row < rows - 1)
  next_column = @next_column()
  breaks = @is_break_pending or (next_column > columns and not @is_old)
  @columns = columns
  @rows = rows
  @go(@row, next_column)
  @is_wrap_pending = next_column >= columns
  @is_break_pending = breaks
}

pub fn Model.apply(edit self, step: Step) {
  right = @columns - 1
  match step {
    :print(word) => for char in word.text.chars { @print(char) }
    :noise(:tmux_title) if @is_old => {
      for shown in [Step.print(:a), :line_feed, :print(:b)] { @apply(shown) }
    }
    :noise(_) | :skipped(_) => {}
    :carriage_return => @go(@row, 0)
    :line_feed => {
      @end_wrap(@row)
      @next_row(@column)
    }
    :reverse_line_feed => {
      if @row == 0 { @scroll_down() }
      @go(@row - 1, @column)
    }
    :backspace => @go(@row, @column - 1)
    :tab => if not @is_wrap_pending and not @is_break_pending { @go(@row, @column / 8 * 8 + 8) }
    :up(n) => @go(@row - max(n, 1), @column)
    :down(n) => @go(@row + max(n, 1), @column)
    :right(n) => @go(@row, @column + max(n, 1))
    :left(n) => @go(@row, @column - max(n, 1))
    :go_to(row, column) => @go(row - 1, column - 1)
    :save => @saved = (@row, @next_column())
    :restore => @go(@saved.0, @saved.1)
    :erase_row(mode) => @erase_within(mode, (@row, 0), (@row, right))
    :erase_screen(mode) => @erase_within(mode, (0, 0), (@rows - 1, right))
    :erase_cells(n) => @erase((@row, @column), (@row, @column + max(n, 1) - 1))
    :delete_cells(n) => @shift(-max(n, 1))
    :insert_blanks(n) => @shift(max(n, 1))
    :resize(columns, rows) => @resize(columns, rows)
    :to_alternate(_) => if not @is_alternate() {
      self = Model { ..self, grid: Map(), wrapped: Set(), aside: [self] }
    }
    :to_main(_) => if @aside.pop() is some(main) { self = Model { ..main, saved: @saved } }
    :reset => self = Model.new(@columns, @rows, @is_old)
  }
}

pub fn Model.full_row(self, row: Int) -> Text {
  var text = ""
  for column in 0..@columns { text.push_char(@grid.get((row, column)) else ' ') }
  text
}

pub fn Model.text(self) -> Text {
  var text = ""
  for row in 0..@rows { text.add("{@full_row(row).trim_end()}\n") }
  text
}

pub fn Model.shows(self, phrase: Str) -> Bool {
  var text = ""
  for row in 0..@rows {
    text.add(@full_row(row))
    if not @wrapped.has(row) { text.push('\n') }
  }

  text.contains(phrase)
}

// Output that draws this screen on a blank one.
fn Model.drawing(self) -> Text {
  var text = "\x1b[H\x1b[8;{@rows};{@columns}t"
  for row in 0..@rows {
    if row > 0 and not @wrapped.has(row - 1) { text.add("\r\n") }
    text.add(@full_row(row))
  }

  text.add("\x1b[{@row + 1};{@column + 1}H")
  if @is_wrap_pending { text.push_char(@grid.get((@row, @column)) else ' ') }
  if @is_break_pending {
    text.add("\x1b[8;;9t\x1b[9G\x1b[8;;{@next_column()}t\x1b[8;;{@columns}t")
  }

  text
}

// Output that takes a new terminal to this state, with no trace of how the model got there. If
// the alternate screen is showing, `main` is drawn behind it, in place of the model's own.
pub fn Model.redraw(self, main: Model) -> Text {
  // The saved cursor can be beyond the edge of a screen that has shrunk.
  var text = "\x1b[8;9;9t\x1b[{@saved.0 + 1};{@saved.1 + 1}H\x1b7"
  if @is_alternate() { text.add("{main.drawing()}\x1b[?1049h") }
  text + @drawing()
}

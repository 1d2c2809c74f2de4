// A grid of characters with a cursor. It has no scrollback, and keeps nothing outside its edges, so
// a snapshot of it can't give away text that has left the screen.
import bytes { Bytes }
import ./effects { Forecast }

part proofs/erasing, proofs/resizing

pub const max_extent = 1000

// A number of columns or rows.
pub type Extent = Int where 1 <= it <= max_extent

// A number of cells to erase, delete or insert, which may reach past the edge.
pub type Count = u16 where it > 0

// A character that can be printed without controlling the reader's terminal.
pub type Cell = Char where not it.is_unsafe_to_print() and it >= ' '

// Both count from 0. After a character is written in the last column, `column` is one past it, and
// the next character wraps.
pub data Position { row: Int, column: Int } where 0 <= row < max_extent, 0 <= column <= max_extent

pub const home = Position { row: 0, column: 0 }

// Which part of the row or the screen to erase. `from_start` includes the cell under the cursor.
// `to_end` begins at a column of the cursor's row, and has none of that row if it's past the edge.
pub type Part = to_end(column: Size) | from_start | whole

// `wraps` is true if text ran over the right edge, so that the next row continues this one. That
// ends if either row's text is wiped, the edge is erased, or a line feed comes between them.
pub type Row { pub readonly cells: List<Cell> = [], pub readonly wraps: Bool = false }
  // Trailing blanks aren't stored, since they'd show how long some erased text was.
  claim @cells.last() != ' '

// `is_cut_off` is true if narrowing has dropped a column before the cursor, which hasn't moved
// since. Text that carries on then begins a new line, since it never followed what's left of the
// row.
pub type Screen {
  pub readonly columns: Extent,
  pub readonly rows: List<Row>,
  pub readonly cursor: Position,
  pub readonly is_cut_off: Bool = false,
}
  claim 1 <= @rows.size <= max_extent
  claim @cursor.row < @rows.size and @cursor.column <= @columns
  // No text is kept beyond the right edge.
  claim every row in @rows { row.cells.size <= @columns }
  // No text runs on to a row that isn't there.
  claim not @rows[@rows.size - 1].wraps

pub Row is Bytes
pub Screen is Bytes

pub fn Row.cell(self, column: Size) -> Cell {
  if column < @cells.size { @cells[column] } else { ' ' }
}

// A row stores nothing but what it displays, and whether it runs on to the next.
pub proof fn rows_hide_nothing(a: Row, b: Row, columns: Extent) {
  require a.cells.size <= columns and b.cells.size <= columns
  require every column in 0..columns { a.cell(column) == b.cell(column) }
  claim a.cells == b.cells
  claim if a.wraps == b.wraps { a == b }
}

fn drop_trailing_blanks(edit cells: List<Cell>) {
  while cells.last() == ' ' { _ = cells.pop() }
}

fn Row.put(edit self, column: Size, cell: Cell) {
  // A row that's overwritten with blanks is as good as new.
  claim if @cells.is_empty() { self == Row {} }
  claim (@cells == old @cells) == ((old self).cell(column) == cell)

  if cell == ' ' { return @blank_out(column, column + 1) }
  if column < @cells.size {
    @cells[column] = cell
  } else {
    @cells.grow_to(column, ' ')
    @cells.push(cell)
  }
}

fn Row.blank_out(edit self, from: Size, to: Size) {
  require from <= to

  if to < @cells.size {
    @cells[from..to].fill(' ')
  } else {
    @cells.truncate(from)
    drop_trailing_blanks(edit @cells)
    if @cells.is_empty() { @wraps = false }
  }
}

// Erases from a column to the right edge, after which the row no longer runs on to the next.
fn Row.erase_from(edit self, column: Size) {
  @cells.truncate(column)
  drop_trailing_blanks(edit @cells)
  @wraps = false
}

fn Row.delete(edit self, column: Size, count: Size) {
  if column >= @cells.size { return }
  @cells.remove_range(column, min(column + count, @cells.size))
  drop_trailing_blanks(edit @cells)
}

// What's pushed past `columns` is gone for good.
fn Row.insert_blanks(edit self, column: Size, count: Size, columns: Extent) {
  if column >= @cells.size { return }
  moved = @cells.split_off(column)
  @cells.grow_to(min(column + count, columns), ' ')
  @cells.append(moved)
  @cells.truncate(columns)
  drop_trailing_blanks(edit @cells)
}

pub fn Screen.new(columns: Extent, rows: Extent) -> Screen {
  Screen { columns, rows: List.filled(rows, Row {}), cursor: home }
}

// A blank screen with the same size and cursor.
pub fn Screen.blank(self) -> Screen {
  Screen {
    columns: @columns,
    rows: List.filled(@rows.size, Row {}),
    cursor: @cursor,
    is_cut_off: @is_cut_off,
  }
}

// The column that the cursor is drawn in, which is the last one while a wrap is pending.
pub fn Screen.column(self) -> Int { min(@cursor.column, @columns - 1) }

// Whether the cursor is past the right edge.
fn Screen.is_wrap_pending(self) -> Bool { @cursor.column == @columns }

// Whether the next character goes at the start of the next row, by a wrap or as a new line.
pub fn Screen.is_row_finished(self) -> Bool { @is_wrap_pending() or @is_cut_off }

// Whether a row carries on the text of the one above it.
pub spec fn Screen.is_continuation(self, row: Int) -> Bool {
  @rows.get(row - 1) is some(above) and above.wraps
}

// Some of the cells in one row.
pub spec data Stretch { row: Int, from: Int, to: Int }

pub spec fn Stretch.has(self, row: Int, column: Int) -> Bool {
  row == @row and @from <= column < @to
}

// Whether this is the screen `before`, moved up by `scrolled` rows, apart from the cells in
// `changed`. Wraps may have ended, but a new one has to lead into those cells.
pub spec fn Screen.is_scrolled_from(self, before: Screen, scrolled: Int, changed: Stretch) -> Bool {
  @columns == before.columns and @rows.size == before.rows.size and every at, row in @rows {
    earlier = before.rows.get(at + scrolled) else Row {}
    (not row.wraps or earlier.wraps or changed.has(at + 1, 0)) and every column in 0..@columns {
      changed.has(at, column) or row.cell(column) == earlier.cell(column)
    }
  }
}

pub spec fn Screen.is_new_only_in(self, changed: Stretch, before: Screen) -> Bool {
  @is_scrolled_from(before, 0, changed) or @is_scrolled_from(before, 1, changed)
}

pub spec fn no_cells() -> Stretch { Stretch { row: 0, from: 0, to: 0 } }

pub spec fn one_cell(place: Position) -> Stretch {
  Stretch { row: place.row, from: place.column, to: place.column + 1 }
}

pub spec fn whole_row(row: Int) -> Stretch { Stretch { row, from: 0, to: max_extent } }

// Sets whether the cursor's row carries on the text of the one above it.
fn Screen.set_continuation(edit self, continues: Bool) {
  if @cursor.row > 0 { @rows[@cursor.row - 1].wraps = continues }
}

// Moves the cursor, which stops at the edges.
pub fn Screen.move_to(edit self, row: Int, column: Int) {
  @cursor = Position { row: row.clamp(0, @rows.size - 1), column: column.clamp(0, @columns - 1) }
  @is_cut_off = false
}

// Brings a cursor that's past the right edge back to the last column.
fn Screen.cancel_wrap(edit self) {
  if @is_wrap_pending() { @move_to(@cursor.row, @column()) }
}

// Moves the cursor down. In the last row, the screen scrolls, and its first row is gone for good.
pub fn Screen.line_feed(edit self) {
  // What follows a line break is never joined to what came before it.
  claim not @is_continuation(@cursor.row)
  claim @is_new_only_in(no_cells(), old self)

  if @cursor.row == @rows.size - 1 {
    _ = @rows.remove(0)
    @rows.push(Row {})
  }

  @move_to(@cursor.row + 1, @cursor.column)
  @set_continuation(false)
}

// Moves the cursor up. In the top row, the screen scrolls down, and its last row is gone for good.
pub fn Screen.reverse_line_feed(edit self) {
  claim @cursor == Position { row: max(old @cursor.row - 1, 0), column: (old self).column() }
  claim if old @cursor.row > 0 { @rows == old @rows } else { @is_moved_down_from(old self) }

  if @cursor.row == 0 {
    _ = @rows.pop()
    @rows.insert(0, Row {})
    @rows[@rows.size - 1].wraps = false  // Any row that it ran on to has been dropped.
  }

  @move_to(@cursor.row - 1, @cursor.column)
}

// Whether this is the screen `before` below a new blank row, and without its last one. Each row has
// the same text, and the same wrap unless it's now at the bottom.
pub spec fn Screen.is_moved_down_from(self, before: Screen) -> Bool {
  @columns == before.columns
    and @rows.size == before.rows.size
    and @rows[0] == Row {}
    and every at in 1..@rows.size {
      @rows[at].cells == before.rows[at - 1].cells
        and @rows[at].wraps == (before.rows[at - 1].wraps and at < @rows.size - 1)
    }
}

// Writes a character at the cursor, and returns where it went.
pub fn Screen.put(edit self, cell: Cell) -> Position {
  claim result.row < @rows.size and result.column < @columns
  claim @is_new_only_in(one_cell(result), old self)
  claim (old self).forecast_put(cell).comes_true(old self, self)
  claim if old @is_cut_off { @cursor.column == 1 and not @is_continuation(@cursor.row) }

  if @is_row_finished() {
    continues = not @is_cut_off
    @line_feed()
    @set_continuation(continues)
    @cursor.column = 0
  }

  place = copy @cursor
  @rows[place.row].put(place.column, cell)
  @cursor.column += 1
  place
}

// The cells from `first` to `last` in reading order, where each is a row and a column.
spec data Region { first: (Int, Int), last: (Int, Int) }

// Whether it has any of the columns `from..=to` in a row.
spec fn Region.meets(self, row: Int, from: Int, to: Int) -> Bool {
  (@first.0 < row or (@first.0 == row and @first.1 <= to))
    and (row < @last.0 or (row == @last.0 and from <= @last.1))
}

spec fn Region.has(self, row: Int, column: Int) -> Bool { @meets(row, column, column) }

// A part of the rows `top..=bottom`.
spec fn Screen.region(self, part: Part, top: Int, bottom: Int) -> Region {
  (start, end) = ((top, 0), (bottom, @columns - 1))
  match part {
    :to_end(column) => Region { first: (@cursor.row, column), last: end }
    :from_start => Region { first: start, last: (@cursor.row, @column()) }
    :whole => Region { first: start, last: end }
  }
}

// The rule of every erase: whether this is the screen `before` with a region erased.
spec fn Screen.is_erased_from(self, before: Screen, region: Region) -> Bool {
  edge = before.columns - 1
  cancels_wrap = before.is_wrap_pending() and region.meets(before.cursor.row, 0, edge)
  @columns == before.columns
    and @rows.size == before.rows.size
    and @cursor
      == (if cancels_wrap { Position { ..before.cursor, column: edge } } else { before.cursor })
    and @is_cut_off == (before.is_cut_off and not cancels_wrap)
    and every at, row in @rows {
      row.wraps == (before.rows[at].wraps and not @has_ended_wrap(at, before, region))
        and every column in 0..=edge {
          row.cell(column)
            == if region.has(at, column) { ' ' } else { before.rows[at].cell(column) }
        }
    }
}

// An erase ends the wrap out of a row if it takes that row's edge or leaves the row blank, or if it
// takes all of the next row's text from its start. A next row that was already blank keeps the
// wrap, since a line editor clears the row that it has just wrapped on to, and then carries on.
spec fn Screen.has_ended_wrap(self, row: Int, before: Screen, region: Region) -> Bool {
  edge = before.columns - 1
  region.has(row, edge)
    or (region.meets(row, 0, edge) and not @has_text_in(row))
    or (region.has(row + 1, 0) and before.has_text_in(row + 1) and not @has_text_in(row + 1))
}

spec fn Screen.has_text_in(self, row: Int) -> Bool {
  @rows.get(row) is some(found) and not found.cells.is_empty()
}

// Erases some cells of the cursor's row, and cancels a pending wrap.
fn Screen.erase_columns(edit self, from: Size, to: Size) {
  require from < to and from < @columns
  claim @is_scrolled_from(old self, 0, whole_row(old @cursor.row))
  claim @rows[@cursor.row].cells.is_empty()
    == every at, cell in (old @rows)[@cursor.row].cells { cell == ' ' or from <= at < to }

  edit row = @rows[@cursor.row]
  had_text = not row.cells.is_empty()
  if to >= @columns { row.erase_from(from) } else { row.blank_out(from, to) }
  if had_text and from == 0 and row.cells.is_empty() { @set_continuation(false) }
  @cancel_wrap()
}

// Erases whole rows, and leaves the cursor alone.
fn Screen.erase_rows(edit self, from: Size, to: Size) {
  require from <= to <= @rows.size

  if 0 < from < to and not @rows[from].cells.is_empty() { @rows[from - 1].wraps = false }
  for at in from..to { @rows[at] = Row {} }
}

pub fn Screen.erase_cells(edit self, count: Count) {
  spec first = (old @cursor.row, (old self).column())
  claim @is_erased_from(old self, Region { first, last: (first.0, first.1 + count - 1) })

  @erase_columns(@column(), @column() + count)
}

pub fn Screen.erase_in_row(edit self, part: Part) {
  claim @is_erased_from(old self, (old self).region(part, @cursor.row, @cursor.row))

  match part {
    :to_end(column) => if column < @columns { @erase_columns(column, @columns) }
    :from_start => @erase_columns(0, @column() + 1)
    :whole => @erase_columns(0, @columns)
  }
}

pub fn Screen.erase(edit self, part: Part) {
  claim @is_erased_from(old self, (old self).region(part, 0, @rows.size - 1))

  // The log is told of it rightly.
  claim (old self).forecast_erase(part).comes_true(old self, self)
  claim ((old self).forecast_erase(part) is :ends) == @is_blank()

  @erase_in_row(part)
  match part {
    :to_end(_) => @erase_rows(@cursor.row + 1, @rows.size)
    :from_start => @erase_rows(0, @cursor.row)
    :whole => @erase_rows(0, @rows.size)
  }
}

// Whether the cursor is as it was, and so is all that's before it in its row.
pub spec fn Screen.keeps_up_to_cursor(self, before: Screen) -> Bool {
  @cursor == before.cursor
    and @is_cut_off == before.is_cut_off
    and every column in 0..@cursor.column {
      @rows[@cursor.row].cell(column) == before.rows[@cursor.row].cell(column)
    }
}

// Which way the rest of a row moves: left as cells are deleted, or right as blanks are inserted.
pub type Shift = left | right

// Deletes cells or inserts blanks at the cursor, and cancels a pending wrap.
pub fn Screen.shift_cells(edit self, shift: Shift, count: Count) {
  claim @is_scrolled_from(old self, 0, whole_row(old @cursor.row))
  claim @cursor == Position { row: old @cursor.row, column: (old self).column() }

  // Wraps stay, but for those into and out of a row that has lost all its text.
  claim every at, row in @rows {
    is_emptied = @rows[@cursor.row].cells.is_empty() and not old @rows[@cursor.row].cells.is_empty()
    row.wraps
      == ((old @rows)[at].wraps and not (is_emptied and @cursor.row - 1 <= at <= @cursor.row))
  }

  @cancel_wrap()
  edit row = @rows[@cursor.row]
  if row.cells.is_empty() { return }
  match shift {
    :left => row.delete(@cursor.column, count)
    :right => row.insert_blanks(@cursor.column, count, @columns)
  }

  if row.cells.is_empty() {
    row.wraps = false
    @set_continuation(false)
  }
}

// Rows go from the bottom, and then from the top if that's what keeps the cursor on the screen.
fn Screen.set_height(edit self, rows: Extent) {
  scrolled = max(@cursor.row + 1 - rows, 0)
  @rows.remove_range(0, scrolled)
  @rows.truncate(rows)
  @rows[@rows.size - 1].wraps = false  // Any row that it ran on to has been dropped.
  @rows.grow_to(rows, Row {})
  @cursor.row -= scrolled
}

fn Screen.set_width(edit self, columns: Extent) {
  if columns == @columns { return }
  for edit row in @rows { row.erase_from(columns) }
  @columns = columns
  @cursor.column = min(@cursor.column, columns)
}

// Drops whatever no longer fits, without reflowing it.
pub fn Screen.resize(edit self, columns: Extent, rows: Extent) {
  @set_height(rows)
  @set_width(columns)
}

// Has the next character begin a new line, unless the cursor is moved first.
pub fn Screen.cut_off(edit self) { @is_cut_off = true }

pub spec fn Screen.is_blank(self) -> Bool {
  every row in @rows { row.cells.is_empty() }
}

pub fn Screen.forecast_line_feed(self) -> Forecast {
  if @cursor.row == @rows.size - 1 { :scrolls(@rows[0].wraps) } else { :stays }
}

pub fn Screen.forecast_reverse_line_feed(self) -> Forecast {
  if @cursor.row == 0 { :scrolls_down } else { :stays }
}

pub fn Screen.forecast_put(self, cell: Cell) -> Forecast {
  (row, column) = if @is_row_finished() {
    (@cursor.row + 1, 0)
  } else {
    (@cursor.row, @cursor.column)
  }

  // A screen's only row leaves just as it wraps, so it never stores that it does.
  if row == @rows.size {
    return :scrolls((@rows.size == 1 and not @is_cut_off) or @rows[0].wraps)
  }

  if @rows[row].cell(column) == cell { :stays } else { :changes(row) }
}

fn are_blank(rows: [Row]) -> Bool { rows.all(row => row.cells.is_empty()) }

pub fn Screen.forecast_erase(self, part: Part) -> Forecast {
  row = @cursor.row
  cells = @rows[row].cells
  match part {
    :to_end(column) => {
      clears = are_blank(@rows[..row]) and cells.first_items(column).all(cell => cell == ' ')
      first = if column < @columns { row } else { row + 1 }
      if clears { :ends } else { :may_change(first, @rows.size) }
    }
    :from_start => {
      clears = are_blank(@rows[row + 1..]) and cells.size <= @column() + 1
      if clears { :ends } else { :may_change(0, row + 1) }
    }
    :whole => :ends
  }
}

pub fn Screen.forecast_resize(self, columns: Extent, rows: Extent) -> Forecast {
  if columns == @columns and rows == @rows.size { :stays } else { :ends }
}

// Returns a line for each row.
pub fn Screen.text(self) -> Text {
  // Nothing in it can start a control sequence, or move the reader's cursor other than to a new
  // line.
  claim every byte in result.bytes { byte == '\n' or (byte >= ' ' and byte != 0x7f) }
  claim every char in result.char_list() { char == '\n' or not char.is_unsafe_to_print() }

  var text = ""
  for row in @rows {
    for cell in row.cells { text.push_char(cell) }
    text.push('\n')
  }

  text
}

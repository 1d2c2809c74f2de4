// Interprets a console's output, one character at a time. A Terminal holds everything that later
// output depends on, including a half-read control sequence, so a copy of it is a full snapshot.
import bytes { Bytes }
import ./effects { Effect, Forecast }
import ./formats { Controls }
import ./screen { Cell, Extent, Part, Position, Screen }

part proofs/controls, proofs/forecasts, proofs/settling, proofs/splitting

const tab_width = 8

// The first three parameters of a CSI sequence, which are all that any supported one has, apart
// from a list of modes. `at` is the one being read. A missing parameter is 0.
pub data Parameters { values: [u16; 3] = [0; 3], at: Int = 0 } where 0 <= at <= 3

// A list of private modes, of any length, as in ESC [ ? 1 ; 47 h. `last` is the one being read, and
// `had_alternate` is true if one before it named the alternate screen.
pub data Modes { last: u16 = 0, had_alternate: Bool = false }

// How far into a control sequence the output is. No case holds text, so a snapshot can't carry
// something that was never shown, such as a window title.
pub type Parser =
  | ground
  | after_escape
  | in_other_escape  // after ESC and an intermediate, as in ESC ( B
  | after_bracket    // where a ? begins a list of modes. Format 1 never gets here.
  | in_csi(Parameters)
  | in_modes(Modes)
  | in_other_csi  // another private sequence or a malformed one, as in ESC [ > c
  | in_string     // an OSC, DCS, SOS, PM or APC string, or a title for screen or tmux

// The main screen, while the alternate one is showing. An excerpt stores it `is_settled`, just as
// it'll come back, so the resizes until then have already been applied.
data Aside { screen: Screen, is_settled: Bool }

// What an excerpt stores in place of a main screen that never comes back.
pub const no_screen = Screen(1, 1)

pub type Terminal {
  pub readonly screen: Screen,  // the one that's showing
  aside: Aside? = none,
  saved_cursor: Position = screen.home,
  parser: Parser = :ground,
  controls: Controls = :format_1,  // The snapshots of format 1 don't have this field.
}

pub Terminal is Bytes

pub fn Terminal.new(columns: Extent, rows: Extent) -> Terminal {
  claim result.controls == formats.newest

  Terminal { screen: Screen.new(columns, rows), controls: formats.newest }
}

fn resize_screen(edit view: Screen, columns: Extent, rows: Extent, controls: Controls) {
  claim view.is_cut_off
    == (old view.is_cut_off or (controls.has(:cutting_off) and columns < old view.cursor.column))

  loses_a_column = columns < view.cursor.column
  view.resize(columns, rows)
  if loses_a_column and controls.has(:cutting_off) { view.cut_off() }
}

pub fn Terminal.resize(edit self, columns: Extent, rows: Extent) {
  resize_screen(edit @screen, columns, rows, @controls)
  if edit @aside is some(aside) and not aside.is_settled {
    resize_screen(edit aside.screen, columns, rows, @controls)
  }
}

pub fn Terminal.is_alternate(self) -> Bool { @aside is not none }

// Returns none while the alternate screen is showing.
pub fn Terminal.main_screen(self) -> Screen? {
  if @is_alternate() { none } else { @screen }
}

// Forgets any main screen that's set aside, and has this one come back in its place.
pub fn Terminal.settled(take self, main: Screen) -> Terminal {
  claim result.screen == old @screen
  claim if result.aside is some(aside) { aside.screen == main }

  if @is_alternate() { @aside = Aside { screen: main, is_settled: true } }
  self
}

// `resize` and `feed`, in a form that a claim can call.
pub fn Terminal.resized(take self, columns: Extent, rows: Extent) -> Terminal {
  @resize(columns, rows)
  self
}

pub fn Terminal.fed(take self, char: Char) -> Terminal {
  _ = @feed(char)
  self
}

// The terminal after these characters have arrived, one at a time.
pub spec fn Terminal.after(self, chars: [Char]) -> Terminal {
  last = chars.last() else return self
  @after(chars[..chars.size - 1]).fed(last)
}

// Returns whether any character's effect was `skipped`.
pub fn Terminal.write(edit self, text: Str) -> Bool {
  claim self == (old self).after(text.char_list())

  var has_skipped = false
  spec var done: [Char] = []
  for char in text.chars {
    invariant done + _rest.char_list() == text.char_list()
    invariant self == (old self).after(done)  // This is why `done` is kept.

    if @feed(char) is :skipped { has_skipped = true }
    spec done = done + [char]
  }

  has_skipped
}

// The first main screen that's showing, now or after any of these characters.
pub spec fn Terminal.first_main_screen(self, chars: [Char]) -> Screen? {
  claim if result is none { @after(chars).is_alternate() }

  if chars.is_empty() { return @main_screen() }
  @first_main_screen(chars[..chars.size - 1]) else @after(chars).main_screen()
}

// Like `write`, but stops as soon as the main screen is showing.
pub fn Terminal.write_while_alternate(edit self, text: Str) {
  claim @main_screen() == (old self).first_main_screen(text.char_list())
  claim if @is_alternate() { self == (old self).after(text.char_list()) }

  spec var done: [Char] = []
  for char in text.chars {
    invariant done + _rest.char_list() == text.char_list()
    invariant @main_screen() == (old self).first_main_screen(done)
    invariant if @is_alternate() { self == (old self).after(done) }

    if @is_alternate() { _ = @feed(char) }
    spec done = done + [char]
  }
}

pub fn Terminal.feed(edit self, char: Char) -> Effect {
  claim result.accounts_for(old @screen, @screen)

  if char < ' ' or char == '\x7f' {
    @run_control(char)
    return :nothing
  }

  match @parser {
    :ground => if Cell.of(char) is some(cell) { return :wrote(@screen.put(cell)) }
    :after_escape => return @run_escape(char)
    :in_other_escape => if char > '/' { @parser = :ground }
    :after_bracket if char == '?' => @parser = :in_modes(Modes {})
    :after_bracket => return @continue_csi(Parameters {}, char)
    :in_csi(parameters) => return @continue_csi(parameters, char)
    :in_modes(modes) => return @continue_modes(modes, char)
    :in_other_csi => if char > '?' { @parser = :ground }
    :in_string => {}
  }

  :nothing
}

// As on a VT100, a control character takes effect even in the middle of an ESC or CSI sequence.
fn Terminal.run_control(edit self, char: Char) {
  row = @screen.cursor.row
  column = @screen.column()
  match char {
    '\x1b' => @parser = :after_escape
    '\x18' | '\x1a' => @parser = :ground  // CAN and SUB abandon a sequence.
    _ if @parser is :in_string => if char == '\x07' { @parser = :ground }  // BEL ends a string.
    '\x08' => @screen.move_to(row, column - 1)  // backspace
    '\t' => if not @screen.is_row_finished() {
      @screen.move_to(row, (column + 1).round_up(tab_width))
    }
    '\n' | '\x0b' | '\x0c' => @screen.line_feed()
    '\r' => @screen.move_to(row, 0)
    else => {}
  }
}

fn Terminal.run_escape(edit self, char: Char) -> Effect {
  @parser = :ground
  match char {
    '[' if @controls.has(:alternate_screen) => @parser = :after_bracket
    '[' => @parser = :in_csi(Parameters {})
    ']' | 'P' | 'X' | '^' | '_' => @parser = :in_string
    'k' if @controls.has(:tmux_titles) => @parser = :in_string
    ' '..='/' => @parser = :in_other_escape
    '7' => @saved_cursor = @screen.cursor
    '8' => @restore_cursor()
    'M' if @controls.has(:reverse_line_feed) => {
      is_at_top = @screen.cursor.row == 0
      @screen.reverse_line_feed()
      if is_at_top { return :scrolled_down }
    }
    'D' | 'E' | 'M' => return :skipped
    'c' => {
      self = Terminal {
        screen: Screen.new(@screen.columns, @screen.rows.size),
        aside: none,
        controls: @controls,
      }

      return :reshaped
    }
    else => {}
  }

  :nothing
}

fn Terminal.restore_cursor(edit self) { @screen.move_to(@saved_cursor.row, @saved_cursor.column) }

// A parameter stops growing at 65,535, as in xterm. That's past the edge of any screen.
fn with_digit(parameter: u16, digit: Char) -> u16 {
  require digit is '0'..='9'

  u16(min(Int(parameter) * 10 + Int(digit) - Int('0'), 65_535))
}

fn Parameters.add_digit(edit self, digit: Char) {
  require digit is '0'..='9'

  if @at < @values.size { @values[@at] = with_digit(@values[@at], digit) }
}

fn Modes.has_alternate(self) -> Bool { @had_alternate or @last is 47 | 1047 | 1049 }

fn Terminal.continue_modes(edit self, modes: Modes, char: Char) -> Effect {
  @parser = match char {
    '0'..='9' => :in_modes(Modes { ..modes, last: with_digit(modes.last, char) })
    ';' => :in_modes(Modes { had_alternate: modes.has_alternate() })
    ' '..='?' => :in_other_csi
    else => :ground
  }

  match char {
    'h' if modes.has_alternate() => @show_alternate()
    'l' if modes.has_alternate() => @show_main()
    else => :nothing
  }
}

fn Terminal.show_alternate(edit self) -> Effect {
  if @is_alternate() { return :nothing }
  blank = @screen.blank()
  @aside = Aside { screen: replace(edit @screen, blank), is_settled: false }
  :reshaped
}

fn Terminal.show_main(edit self) -> Effect {
  aside = @aside.take() else return :nothing
  @screen = aside.screen
  :reshaped
}

fn Terminal.continue_csi(edit self, take parameters: Parameters, char: Char) -> Effect {
  match char {
    '0'..='9' => parameters.add_digit(char)
    ';' => if parameters.at < parameters.values.size { parameters.at += 1 }
    ' '..='?' => {
      @parser = :in_other_csi
      return :nothing
    }
    else => {
      @parser = :ground
      return @run_csi(parameters.values, char)
    }
  }

  @parser = :in_csi(parameters)
  :nothing
}

fn Terminal.erased_part(self, parameter: u16) -> Part? {
  match parameter {
    0 if @controls.has(:sparing_the_edge) => :to_end(@screen.cursor.column)
    0 => :to_end(@screen.column())
    1 => :from_start
    2 => :whole
    else => none
  }
}

fn Terminal.run_csi(edit self, values: [u16; 3], final: Char) -> Effect {
  count = max(values[0], 1)
  row = @screen.cursor.row
  column = @screen.column()
  match final {
    'A' => @screen.move_to(row - count, column)
    'B' => @screen.move_to(row + count, column)
    'C' => @screen.move_to(row, column + count)
    'D' => @screen.move_to(row, column - count)
    'E' => @screen.move_to(row + count, 0)
    'F' => @screen.move_to(row - count, 0)
    'G' => @screen.move_to(row, count - 1)
    'd' => @screen.move_to(count - 1, column)
    'H' | 'f' => @screen.move_to(count - 1, max(values[1], 1) - 1)
    's' => @saved_cursor = @screen.cursor
    'u' => @restore_cursor()
    'J' => if @erased_part(values[0]) is some(part) { @screen.erase(part) }
    'K' => if @erased_part(values[0]) is some(part) { @screen.erase_in_row(part) }
    'X' => @screen.erase_cells(count)
    'P' => if @controls.has(:shifting_cells) { @screen.shift_cells(:left, count) }
    '@' => if @controls.has(:shifting_cells) { @screen.shift_cells(:right, count) }
    't' => if @requested_size(values) is some((columns, rows)) { @resize(columns, rows) }
    else => {}
  }

  match final {
    'K' | 'X' | 'P' | '@' => :edited_in(row)
    'J' | 't' => :reshaped
    'L' | 'M' | 'S' | 'T' | 'b' | 'r' => :skipped
    'h' if values == [4, 0, 0] => :skipped  // insert mode
    else => :nothing
  }
}

// A 0 keeps the current size. A terminal may refuse the request, and this one does if it's too big.
fn Terminal.requested_size(self, values: [u16; 3]) -> (Extent, Extent)? {
  [8, rows, columns] = values else return none
  new_columns = try Extent.of(if columns == 0 { @screen.columns } else { Int(columns) })
  new_rows = try Extent.of(if rows == 0 { @screen.rows.size } else { Int(rows) })
  (new_columns, new_rows)
}

// What feeding this character would do to the text on the screen.
pub fn Terminal.forecast(self, char: Char) -> Forecast {
  match @parser {
    :in_string => :stays
    _ if char is '\n' | '\x0b' | '\x0c' => @screen.forecast_line_feed()
    :ground if Cell.of(char) is some(cell) => @screen.forecast_put(cell)
    :after_escape if char == 'c' => :ends
    :after_escape if char == 'M' and @controls.has(:reverse_line_feed) =>
      @screen.forecast_reverse_line_feed()
    :after_bracket => @forecast_csi([0; 3], char)
    :in_csi(parameters) => @forecast_csi(parameters.values, char)
    :in_modes(modes) if modes.has_alternate() => {
      switch = if @is_alternate() { 'l' } else { 'h' }
      if char == switch { :ends } else { :stays }
    }
    else => :stays
  }
}

fn Terminal.forecast_csi(self, values: [u16; 3], final: Char) -> Forecast {
  match final {
    'J' if @erased_part(values[0]) is some(part) => @screen.forecast_erase(part)
    'K' | 'X' | 'P' | '@' => :may_change(@screen.cursor.row, @screen.cursor.row + 1)
    't' if @requested_size(values) is some((columns, rows)) =>
      @screen.forecast_resize(columns, rows)
    else => :stays
  }
}

// Reads a console's output, one character at a time, and says what each asks of the terminal. It
// knows nothing of the screen.
import ./formats { Controls }
import ./screen { Cell, Count, Extent, Shift }

// Where the cursor goes along one axis.
pub type Move = by(i32) | to(i32)

pub fn Move.from(self, now: Int) -> Int {
  match self {
    :by(distance) => now + distance
    :to(place) => place
  }
}

// How much of a row or a screen an erase asks for.
pub type Reach = ahead | behind | whole

// Text is a case apart, so that it doesn't pay for choosing among the controls.
pub type Instruction = print(Cell) | control(Control)

pub type Control =
  | nothing  // also what a sequence asks for until it's complete
  | skipped  // one that would change a console's screen, and isn't understood
  | move(row: Move, column: Move)
  | carriage_return
  | tab
  | line_feed
  | reverse_line_feed
  | save_cursor
  | restore_cursor
  | erase_screen(Reach)
  | erase_row(Reach)
  | erase_cells(Count)
  | shift_cells(Shift, Count)
  | resize(columns: Extent?, rows: Extent?)  // A size that's none stays as it is.
  | show_alternate
  | show_main
  | reset

// The first three parameters of a CSI sequence, which are all that any supported one has, apart
// from a list of modes. `at` is the one being read. A missing parameter is 0.
pub data Parameters { values: [u16; 3] = [0; 3], at: Int = 0 } where 0 <= at <= 3

// A list of private modes, of any length, as in ESC [ ? 1 ; 47 h. `last` is the one being read, and
// `had_alternate` is true if one before it named the alternate screen.
pub data Modes { last: u16 = 0, had_alternate: Bool = false }

// How far into a control sequence the output is. No case holds text, so a snapshot can't carry
// something that was never shown, such as a window title.
pub type Parser =
  | ground
  | after_escape
  | in_other_escape  // after ESC and an intermediate, as in ESC ( B
  | after_bracket    // where a ? begins a list of modes. Format 1 never gets here.
  | in_csi(Parameters)
  | in_modes(Modes)
  | in_other_csi  // another private sequence or a malformed one, as in ESC [ > c
  | in_string     // an OSC, DCS, SOS, PM or APC string, or a title for screen or tmux

// This is called for every character of a session, which is why it and its helpers are inline.
pub inline fn Parser.read(edit self, char: Char, controls: Controls) -> Instruction {
  if self is :ground and Cell.of(char) is some(cell) { return :print(cell) }
  :control(@read_control(char, controls))
}

inline fn Parser.read_control(edit self, char: Char, controls: Controls) -> Control {
  if char < ' ' or char == '\x7f' { return @read_control_char(char) }
  match self {
    :ground | :in_string => {}
    :after_escape => return @read_escape(char, controls)
    :in_other_escape => if char > '/' { self = :ground }
    :after_bracket if char == '?' => self = :in_modes(Modes {})
    :after_bracket => return @read_csi(Parameters {}, char, controls)
    :in_csi(parameters) => return @read_csi(parameters, char, controls)
    :in_modes(modes) => return @read_modes(modes, char)
    :in_other_csi => if char > '?' { self = :ground }
  }

  :nothing
}

// As on a VT100, a control character takes effect even in the middle of an ESC or CSI sequence.
inline fn Parser.read_control_char(edit self, char: Char) -> Control {
  match char {
    '\x1b' => self = :after_escape
    '\x18' | '\x1a' => self = :ground  // CAN and SUB abandon a sequence.
    _ if self is :in_string => if char == '\x07' { self = :ground }  // BEL ends a string.
    '\x08' => return :move(:by(0), :by(-1))  // backspace
    '\t' => return :tab
    '\n' | '\x0b' | '\x0c' => return :line_feed
    '\r' => return :carriage_return
    else => {}
  }

  :nothing
}

inline fn Parser.read_escape(edit self, char: Char, controls: Controls) -> Control {
  self = :ground
  match char {
    '[' if controls.has(:alternate_screen) => self = :after_bracket
    '[' => self = :in_csi(Parameters {})
    ']' | 'P' | 'X' | '^' | '_' => self = :in_string
    'k' if controls.has(:tmux_titles) => self = :in_string
    ' '..='/' => self = :in_other_escape
    '7' => return :save_cursor
    '8' => return :restore_cursor
    'M' if controls.has(:reverse_line_feed) => return :reverse_line_feed
    'D' | 'E' | 'M' => return :skipped
    'c' => return :reset
    else => {}
  }

  :nothing
}

// A parameter stops growing at 65,535, as in xterm. That's past the edge of any screen.
fn with_digit(parameter: u16, digit: Char) -> u16 {
  require digit is '0'..='9'

  u16(min(Int(parameter) * 10 + Int(digit) - Int('0'), 65_535))
}

fn Parameters.add_digit(edit self, digit: Char) {
  require digit is '0'..='9'

  if @at < @values.size { @values[@at] = with_digit(@values[@at], digit) }
}

fn Modes.has_alternate(self) -> Bool { @had_alternate or @last is 47 | 1047 | 1049 }

inline fn Parser.read_modes(edit self, modes: Modes, char: Char) -> Control {
  self = match char {
    '0'..='9' => :in_modes(Modes { ..modes, last: with_digit(modes.last, char) })
    ';' => :in_modes(Modes { had_alternate: modes.has_alternate() })
    ' '..='?' => :in_other_csi
    else => :ground
  }

  match char {
    'h' if modes.has_alternate() => :show_alternate
    'l' if modes.has_alternate() => :show_main
    else => :nothing
  }
}

inline fn Parser.read_csi(
  edit self,
  take parameters: Parameters,
  char: Char,
  controls: Controls,
) -> Control {
  match char {
    '0'..='9' => parameters.add_digit(char)
    ';' => if parameters.at < parameters.values.size { parameters.at += 1 }
    ' '..='?' => {
      self = :in_other_csi
      return :nothing
    }
    else => {
      self = :ground
      return csi_control(parameters.values, char, controls)
    }
  }

  self = :in_csi(parameters)
  :nothing
}

inline fn csi_control(values: [u16; 3], final: Char, controls: Controls) -> Control {
  count = max(values[0], 1)
  distance = i32(count)
  match final {
    'A' => :move(:by(-distance), :by(0))
    'B' => :move(:by(distance), :by(0))
    'C' => :move(:by(0), :by(distance))
    'D' => :move(:by(0), :by(-distance))
    'E' => :move(:by(distance), :to(0))
    'F' => :move(:by(-distance), :to(0))
    'G' => :move(:by(0), :to(distance - 1))
    'd' => :move(:to(distance - 1), :by(0))
    'H' | 'f' => :move(:to(distance - 1), :to(i32(max(values[1], 1)) - 1))
    's' => :save_cursor
    'u' => :restore_cursor
    'J' if reach_of(values[0]) is some(reach) => :erase_screen(reach)
    'K' if reach_of(values[0]) is some(reach) => :erase_row(reach)
    'X' => :erase_cells(count)
    'P' if controls.has(:shifting_cells) => :shift_cells(:left, count)
    '@' if controls.has(:shifting_cells) => :shift_cells(:right, count)
    't' if values[0] == 8 => resize_request(columns: values[2], rows: values[1])
    'L' | 'M' | 'S' | 'T' | 'b' | 'r' => :skipped
    'h' if values == [4, 0, 0] => :skipped  // insert mode
    else => :nothing
  }
}

table reach_of(parameter: u16) -> Reach? {
  0    => :ahead
  1    => :behind
  2    => :whole
  else => none
}

// A 0 keeps the current size. A terminal may refuse the request, and this one does if it's too big.
fn resize_request(columns: u16, rows: u16) -> Control {
  if max(columns, rows) > screen.max_extent { return :nothing }
  :resize(Extent.of(columns), Extent.of(rows))
}

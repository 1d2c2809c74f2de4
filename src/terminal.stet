// Carries out what a console's output asks for. A Terminal holds everything that later output
// depends on, including a half-read control sequence, so a copy of it is a full snapshot.
import bytes { Bytes }
import ./effects { Effect, Forecast }
import ./formats { Controls }
import ./screen { Cell, Extent, Part, Position, Screen }
import ./sequences { Control, Instruction, Parser, Reach }

part proofs/controls, proofs/forecasts, proofs/settling, proofs/splitting

const tab_width = 8

// The main screen, while the alternate one is showing. An excerpt stores it `is_settled`, just as
// it'll come back, so the resizes until then have already been applied.
data Aside { screen: Screen, is_settled: Bool }

// What an excerpt stores in place of a main screen that never comes back.
pub const no_screen = Screen(1, 1)

pub type Terminal {
  pub readonly screen: Screen,  // the one that's showing
  aside: Aside? = none,
  saved_cursor: Position = screen.home,
  parser: Parser = :ground,
  controls: Controls = :format_1,  // The snapshots of format 1 don't have this field.
}

pub Terminal is Bytes

pub fn Terminal.new(columns: Extent, rows: Extent) -> Terminal {
  claim result.controls == formats.newest

  Terminal { screen: Screen.new(columns, rows), controls: formats.newest }
}

fn resize_screen(edit view: Screen, columns: Extent, rows: Extent, controls: Controls) {
  claim view.is_cut_off
    == (old view.is_cut_off or (controls.has(:cutting_off) and columns < old view.cursor.column))

  loses_a_column = columns < view.cursor.column
  view.resize(columns, rows)
  if loses_a_column and controls.has(:cutting_off) { view.cut_off() }
}

pub fn Terminal.resize(edit self, columns: Extent, rows: Extent) {
  resize_screen(edit @screen, columns, rows, @controls)
  if edit @aside is some(aside) and not aside.is_settled {
    resize_screen(edit aside.screen, columns, rows, @controls)
  }
}

pub fn Terminal.is_alternate(self) -> Bool { @aside is not none }

// Returns none while the alternate screen is showing.
pub fn Terminal.main_screen(self) -> Screen? {
  if @is_alternate() { none } else { @screen }
}

// Forgets any main screen that's set aside, and has this one come back in its place.
pub fn Terminal.settled(take self, main: Screen) -> Terminal {
  claim result.screen == old @screen
  claim if result.aside is some(aside) { aside.screen == main }

  if @is_alternate() { @aside = Aside { screen: main, is_settled: true } }
  self
}

// `resize`, `feed` and `run`, in a form that a claim can call.
pub fn Terminal.resized(take self, columns: Extent, rows: Extent) -> Terminal {
  @resize(columns, rows)
  self
}

pub fn Terminal.fed(take self, char: Char) -> Terminal {
  _ = @feed(char)
  self
}

pub fn Terminal.ran(take self, instruction: Instruction) -> Terminal {
  _ = @run(instruction)
  self
}

// The terminal after these characters have arrived, one at a time.
pub spec fn Terminal.after(self, chars: [Char]) -> Terminal {
  last = chars.last() else return self
  @after(chars[..chars.size - 1]).fed(last)
}

// Returns whether any character's effect was `skipped`.
pub fn Terminal.write(edit self, text: Str) -> Bool {
  claim self == (old self).after(text.char_list())

  var has_skipped = false
  spec var done: [Char] = []
  for char in text.chars {
    invariant done + _rest.char_list() == text.char_list()
    invariant self == (old self).after(done)  // This is why `done` is kept.

    if @feed(char) is :skipped { has_skipped = true }
    spec done = done + [char]
  }

  has_skipped
}

// The first main screen that's showing, now or after any of these characters.
pub spec fn Terminal.first_main_screen(self, chars: [Char]) -> Screen? {
  claim if result is none { @after(chars).is_alternate() }

  if chars.is_empty() { return @main_screen() }
  @first_main_screen(chars[..chars.size - 1]) else @after(chars).main_screen()
}

// Like `write`, but stops as soon as the main screen is showing.
pub fn Terminal.write_while_alternate(edit self, text: Str) {
  claim @main_screen() == (old self).first_main_screen(text.char_list())
  claim if @is_alternate() { self == (old self).after(text.char_list()) }

  spec var done: [Char] = []
  for char in text.chars {
    invariant done + _rest.char_list() == text.char_list()
    invariant @main_screen() == (old self).first_main_screen(done)
    invariant if @is_alternate() { self == (old self).after(done) }

    if @is_alternate() { _ = @feed(char) }
    spec done = done + [char]
  }
}

// This and its halves are inline, so that an instruction never has to be stored.
pub inline fn Terminal.feed(edit self, char: Char) -> Effect {
  claim result.accounts_for(old @screen, @screen)

  instruction = @read(char)
  @run(instruction)
}

// The first half of `feed`, for a caller that wants a forecast before the instruction is run.
pub inline fn Terminal.read(edit self, char: Char) -> Instruction { @parser.read(char, @controls) }

pub inline fn Terminal.run(edit self, instruction: Instruction) -> Effect {
  claim result.accounts_for(old @screen, @screen)

  match instruction {
    :print(cell) => :wrote(@screen.put(cell))
    :control(control) => @run_control(control)
  }
}

inline fn Terminal.run_control(edit self, control: Control) -> Effect {
  row = @screen.cursor.row
  match control {
    :nothing => {}
    :skipped => return :skipped
    :move(down, across) => @screen.move_to(down.from(row), across.from(@screen.column()))
    :carriage_return => @screen.move_to(row, 0)
    :tab => if not @screen.is_row_finished() {
      @screen.move_to(row, (@screen.column() + 1).round_up(tab_width))
    }
    :line_feed => @screen.line_feed()
    :reverse_line_feed => {
      @screen.reverse_line_feed()
      if row == 0 { return :scrolled_down }
    }
    :save_cursor => @saved_cursor = @screen.cursor
    :restore_cursor => @screen.move_to(@saved_cursor.row, @saved_cursor.column)
    :erase_screen(reach) => {
      @screen.erase(@erased_part(reach))
      return :reshaped
    }
    :erase_row(reach) => {
      @screen.erase_in_row(@erased_part(reach))
      return :edited_in(row)
    }
    :erase_cells(count) => {
      @screen.erase_cells(count)
      return :edited_in(row)
    }
    :shift_cells(shift, count) => {
      @screen.shift_cells(shift, count)
      return :edited_in(row)
    }
    :resize(columns, rows) => {
      @resize(columns else @screen.columns, rows else @screen.rows.size)
      return :reshaped
    }
    :show_alternate => return @show_alternate()
    :show_main => return @show_main()
    :reset => return @reset()
  }

  :nothing
}

fn Terminal.erased_part(self, reach: Reach) -> Part {
  match reach {
    :ahead if @controls.has(:sparing_the_edge) => :to_end(@screen.cursor.column)
    :ahead => :to_end(@screen.column())
    :behind => :from_start
    :whole => :whole
  }
}

fn Terminal.show_alternate(edit self) -> Effect {
  if @is_alternate() { return :nothing }
  blank = @screen.blank()
  @aside = Aside { screen: replace(edit @screen, blank), is_settled: false }
  :reshaped
}

fn Terminal.show_main(edit self) -> Effect {
  aside = @aside.take() else return :nothing
  @screen = aside.screen
  :reshaped
}

fn Terminal.reset(edit self) -> Effect {
  self = Terminal {
    screen: Screen.new(@screen.columns, @screen.rows.size),
    aside: none,
    controls: @controls,
  }

  :reshaped
}

// What running this instruction would do to the text on the screen.
pub inline fn Terminal.forecast_run(self, instruction: Instruction) -> Forecast {
  match instruction {
    :print(cell) => @screen.forecast_put(cell)
    :control(control) => @forecast_control(control)
  }
}

inline fn Terminal.forecast_control(self, control: Control) -> Forecast {
  row = @screen.cursor.row
  match control {
    :nothing | :skipped => :stays
    :move(_, _) | :carriage_return | :tab | :save_cursor | :restore_cursor => :stays
    :line_feed => @screen.forecast_line_feed()
    :reverse_line_feed => @screen.forecast_reverse_line_feed()
    :erase_screen(reach) => @screen.forecast_erase(@erased_part(reach))
    :erase_row(_) | :erase_cells(_) | :shift_cells(_, _) => :may_change(row, row + 1)
    :resize(columns, rows) =>
      @screen.forecast_resize(columns else @screen.columns, rows else @screen.rows.size)
    :show_alternate => if @is_alternate() { :stays } else { :ends }
    :show_main => if @is_alternate() { :ends } else { :stays }
    :reset => :ends
  }
}

// The same, for feeding a character.
pub fn Terminal.forecast(self, char: Char) -> Forecast {
  var parser = copy @parser
  @forecast_run(parser.read(char, @controls))
}

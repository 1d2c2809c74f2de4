// A main screen that's set aside affects nothing until it comes back.
part of terminal

// To compare two replays, a proof has to know that each step of both returns.
proof fn resizing_both_screens_returns(state: Terminal, columns: Extent, rows: Extent) {
  claim state.resized(columns, rows) returns _

  screen.resizing_returns(state.screen, columns, rows)
  if state.aside is some(aside) { screen.resizing_returns(aside.screen, columns, rows) }
}

proof fn running_returns(state: Terminal, instruction: Instruction) {
  claim state.ran(instruction) returns _

  if instruction is :control(:resize(columns, rows)) {
    resizing_both_screens_returns(
      state,
      columns else state.screen.columns,
      rows else state.screen.rows.size,
    )
  }
}

// `read`, in a form that a proof can call.
fn Terminal.after_reading(take self, char: Char) -> (Terminal, Instruction) {
  instruction = @read(char)
  (self, instruction)
}

pub proof fn feeding_returns(state: Terminal, char: Char) {
  claim state.fed(char) returns _

  (reader, instruction) = state.after_reading(char)
  running_returns(reader, instruction)
}

pub proof fn resizing_settled(state: Terminal, main: Screen, columns: Extent, rows: Extent) {
  claim state.resized(columns, rows) returns _
  claim state.settled(main).resized(columns, rows) returns _
  claim state.settled(main).resized(columns, rows) == state.resized(columns, rows).settled(main)

  resizing_both_screens_returns(state, columns, rows)
}

proof fn running_settled(state: Terminal, main: Screen, instruction: Instruction) {
  require state.is_alternate()
  claim if state.ran(instruction).is_alternate() or state.ran(instruction).screen == main {
    state.settled(main).ran(instruction) == state.ran(instruction).settled(main)
  }
}

proof fn feeding_settled(state: Terminal, main: Screen, char: Char) {
  require state.is_alternate()
  claim if state.fed(char).is_alternate() or state.fed(char).screen == main {
    state.settled(main).fed(char) == state.fed(char).settled(main)
  }

  // These split the work, which keeps the proof quick.
  (reader, instruction) = state.after_reading(char)
  running_returns(reader, instruction)
  running_returns(reader.settled(main), instruction)
  running_settled(reader, main, instruction)
}

pub proof fn writing_settled(state: Terminal, main: Screen, chars: [Char]) {
  require (state.first_main_screen(chars) else main) == main
  claim state.settled(main).first_main_screen(chars) == state.first_main_screen(chars)
  claim state.settled(main).after(chars)
    == if state.first_main_screen(chars) is none {
      state.after(chars).settled(main)
    } else {
      state.after(chars)
    }

  if chars.last() is some(last) {
    earlier = chars[..chars.size - 1]
    writing_settled(state, main, earlier)
    feeding_returns(state.after(earlier), last)
    feeding_returns(state.settled(main).after(earlier), last)
    if state.first_main_screen(earlier) is none {
      feeding_settled(state.after(earlier), main, last)
    }
  }
}

pub proof fn forecasting_settled(state: Terminal, main: Screen, char: Char) {
  claim state.forecast(char) returns _
  claim state.settled(main).forecast(char) returns _
  claim state.settled(main).forecast(char) == state.forecast(char)
}

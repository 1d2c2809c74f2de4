// A forecast tells the log the truth about each character.
part of terminal

// No text changes or leaves the screen unforeseen.
pub proof fn a_forecast_comes_true(state: Terminal, char: Char) {
  claim state.forecast(char).comes_true(state.screen, state.fed(char).screen)
}

// Nor does it for any instruction, such as the one that stands for a resize of the window.
pub proof fn a_forecast_of_a_run_comes_true(state: Terminal, instruction: Instruction) {
  claim state.forecast_run(instruction).comes_true(state.screen, state.ran(instruction).screen)
}

// The log is told of each ESC M that scrolls, and not of one that only moves the cursor.
pub proof fn when_a_screen_scrolls_down(state: Terminal, char: Char) {
  claim (state.forecast(char) is :scrolls_down)
    == (state.parser is :after_escape
      and char == 'M'
      and state.screen.cursor.row == 0
      and state.controls is not :format_1 | :format_2)
}

spec fn Terminal.completes_a_clearing(self, char: Char) -> Bool {
  match @parser {
    :after_escape => char == 'c'
    :after_bracket => char == 'J'
    :in_csi(parameters) => char == 'J' and parameters.values[0] <= 2
    else => false
  }
}

// A screen ends exactly when it's cleared, switched or given another size.
pub proof fn when_a_screen_ends(state: Terminal, char: Char, next: Terminal) {
  require next == state.fed(char)
  claim (state.forecast(char) is :ends)
    == ((state.completes_a_clearing(char) and next.screen.is_blank())
      or next.is_alternate() != state.is_alternate()
      or next.screen.columns != state.screen.columns
      or next.screen.rows.size != state.screen.rows.size)
}

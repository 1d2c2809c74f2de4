// What users rely on when they narrow the window, erase ahead or scroll back.
part of terminal

// In a new import, once narrowing has dropped a column before the cursor, the next character begins
// a line of its own, whatever size the screen has been given since.
pub proof fn narrowing_joins_nothing(
  state: Terminal,
  narrow: (Extent, Extent),
  since: (Extent, Extent),
  cell: Cell,
) {
  require state.controls == formats.newest, state.parser is :ground
  require narrow.0 < state.screen.cursor.column

  spec resized = state.resized(narrow.0, narrow.1).resized(since.0, since.1)
  spec next = resized.fed(cell).screen
  claim next.cursor.column == 1 and not next.is_continuation(next.cursor.row)

  // A screen of one row stores no wrap, so the log has only the forecast to go by.
  claim if resized.screen.rows.size == 1 { resized.forecast(cell) == :scrolls(false) }
}

// In a new import, ESC [ K and ESC [ J never take text from before the cursor, or change where the
// next character goes. While a wrap is pending, that's the whole row.
pub proof fn erasing_ahead_loses_nothing(state: Terminal, char: Char, next: Screen) {
  require state.parser is :after_bracket
    or (state.parser is :in_csi(parameters) and parameters.values[0] == 0)
  require state.controls == formats.newest
  require char is 'K' | 'J', next == state.fed(char).screen

  spec before = state.screen
  claim next.keeps_up_to_cursor(before)
  claim if char == 'K' and before.cursor.column == before.columns { next == before }
  claim if char == 'J' {
    every below in next.rows[before.cursor.row + 1..] { below.cells.is_empty() }
  }
}

// ESC M never changes the text within a row, or the order of the rows that stay on the screen. It
// leaves a hidden main screen alone, and an older recording's terminal skips it. The formats are
// named here, so that a slip in the table of features can't change the claim too.
pub proof fn what_esc_m_does(state: Terminal, next: Terminal) {
  require state.parser is :after_escape, next == state.fed('M')
  claim next == Terminal { ..state, screen: next.screen, parser: :ground }
  claim if state.controls is :format_1 | :format_2 {
    next.screen == state.screen
  } else if state.screen.cursor.row > 0 {
    next.screen.rows == state.screen.rows
  } else {
    next.screen.is_moved_down_from(state.screen)
  }
}

// What follows from the rule of an erase, in words that don't restate it.
part of screen

// A row that's erased whole leaves no trace, and if it had text, nor does the wrap that led to it.
pub proof fn an_erased_row_leaves_no_trace(before: Screen, view: Screen, region: Region, row: Int) {
  require view.is_erased_from(before, region), 0 <= row < view.rows.size
  require region.has(row, 0), region.has(row, view.columns - 1)
  claim view.rows[row] == Row {}
  claim if before.has_text_in(row) or region.has(row - 1, view.columns - 1) {
    not view.is_continuation(row)
  }
}

// An erase that begins in a blank row mustn't cut that row off from the one above.
pub proof fn a_blank_row_stays_joined(before: Screen, view: Screen, region: Region) {
  spec row = region.first.0

  require view.is_erased_from(before, region), not before.has_text_in(row)

  claim view.is_continuation(row) == before.is_continuation(row)
}

// Erasing from the cursor on takes nothing that's before it, and doesn't move it.
pub proof fn the_text_behind_stays(before: Screen, view: Screen, last: (Int, Int)) {
  spec first = (before.cursor.row, before.cursor.column)

  require view.is_erased_from(before, Region { first, last })

  claim view.keeps_up_to_cursor(before)
}

// Two accounts of what one character does to the screen, for readers that need different things.
//
// The log has to read text before it goes, so it asks beforehand for a `Forecast` of which rows
// will change or leave. That can mean looking at the whole screen, which no other command should
// pay for. The search only has to know where to look for new text, so it's told afterward of an
// `Effect`, which costs nothing to work out.
import ./screen { Position, Screen }

// What's about to happen to a screen's text.
pub type Forecast =
  | stays
  | changes(row: Size)
  | may_change(from: Size, to: Size)  // the rows in `from..to`
  | scrolls(wraps: Bool)              // whether the row that leaves runs on to the next
  | scrolls_down
  | ends  // The screen is cleared, reset, switched or given another size.

// Whether a forecast tells the truth about the change from `before` to `view`.
pub spec fn Forecast.comes_true(self, before: Screen, view: Screen) -> Bool {
  size = before.rows.size
  if view.columns != before.columns or view.rows.size != size { return self is :ends }
  match self {
    :stays => every at in 0..size { view.rows[at].cells == before.rows[at].cells }
    :changes(row) => row < size and every at in 0..size {
      (view.rows[at].cells != before.rows[at].cells) == (at == row)
    }
    :may_change(from, to) => from <= to <= size and every at in 0..size {
      from <= at < to or view.rows[at].cells == before.rows[at].cells
    }
    :scrolls(wraps) => (size == 1 or wraps == before.rows[0].wraps)
      and every at in 1..size { view.rows[at - 1].cells == before.rows[at].cells }
    :scrolls_down => view.is_moved_down_from(before)
    :ends => true
  }
}

// What has just happened to a screen, as far as it could bring a phrase into view or calls for a
// warning.
pub type Effect =
  | nothing               // No text is new, though the rows may have scrolled up.
  | skipped               // No text is new, but a console's screen would have changed.
  | scrolled_down         // No text is new, and every row is one lower.
  | wrote(Position)       // Only this cell is new.
  | edited_in(row: Size)  // Only this row has new text.
  | reshaped              // Any of the text may be new.

// Whether an effect points to everything that's new on the screen.
pub spec fn Effect.accounts_for(self, before: Screen, view: Screen) -> Bool {
  match self {
    :nothing | :skipped => view.is_new_only_in(screen.no_cells(), before)
    :scrolled_down => view.is_scrolled_from(before, -1, screen.no_cells())
    :wrote(place) => place.row < view.rows.size
      and place.column < view.columns
      and view.is_new_only_in(screen.one_cell(place), before)
    :edited_in(row) => view.is_new_only_in(screen.whole_row(row), before)
    :reshaped => true
  }
}

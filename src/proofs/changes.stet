// A phrase that has just appeared includes a cell that changed, so it's enough to look near those.
part of search

spec fn lands_in(view: Screen, row: Int, column: Int, changed: screen.Stretch) -> Bool {
  place_of(view, row, column) is some(place) and changed.has(place.0, place.1)
}

// A run of cells that avoids the change was joined in the same way before it.
proof fn was_joined(
  before: Screen,
  view: Screen,
  scrolled: Int,
  changed: screen.Stretch,
  row: Int,
  column: Int,
  length: Int,
) {
  require view.is_scrolled_from(before, scrolled, changed)
  require 0 <= row < view.rows.size,
    0 <= row + scrolled < view.rows.size,
    0 <= column < view.columns
  require 0 <= length
  require every at in 0..=length {
    place_of(view, row, column + at) is not none and not lands_in(view, row, column + at, changed)
  }

  decreases length
  claim place_of(view, row, column + length) is some(place)
    and place_of(before, row + scrolled, column + length) == (place.0 + scrolled, place.1)

  if length > 0 {
    was_joined(before, view, scrolled, changed, row, column, length - 1)
    counts_on(view, row, column + length - 1, 1)
    counts_on(before, row + scrolled, column + length - 1, 1)
  }
}

// A match that avoids the change was there before it.
proof fn was_shown(
  phrase: Phrase,
  before: Screen,
  view: Screen,
  scrolled: Int,
  changed: screen.Stretch,
  row: Int,
  column: Int,
) {
  require view.is_scrolled_from(before, scrolled, changed)
  require 0 <= scrolled <= 1 or (scrolled == -1 and changed == screen.no_cells())
  require 0 <= row < view.rows.size, 0 <= column < view.columns, phrase.starts_at(view, row, column)
  require every at in 0..phrase.cells.size { not lands_in(view, row, column + at, changed) }
  claim phrase.is_shown(before)

  // The anchor isn't a blank, so the match doesn't start in a row that has just scrolled in.
  prove cell_at(view, row, column + phrase.anchor) == phrase.cells[phrase.anchor]

  prove every at in 0..phrase.cells.size {
    cell_at(before, row + scrolled, column + at) == phrase.cells[at]
  } by {
    was_joined(before, view, scrolled, changed, row, column, at)
  }

  match_is_shown(phrase, before, row + scrolled, column)
}

// Whether some match includes this cell.
spec fn Phrase.covers(self, view: Screen, row: Int, column: Int) -> Bool {
  any offset in 0..@cells.size { @starts_at(view, row, column - offset) }
}

proof fn covers_a_change(phrase: Phrase, before: Screen, view: Screen, changed: screen.Stretch) {
  require view.is_new_only_in(changed, before)
    or (changed == screen.no_cells() and view.is_scrolled_from(before, -1, changed))
  require not phrase.is_shown(before), phrase.is_shown(view)
  claim any column in 0..view.columns {
    changed.has(changed.row, column) and phrase.covers(view, changed.row, column)
  }

  other_way = if view.is_scrolled_from(before, 1, changed) { 1 } else { -1 }
  scrolled = if view.is_scrolled_from(before, 0, changed) { 0 } else { other_way }
  prove every row in 0..view.rows.size {
    every start in 0..view.columns {
      if phrase.starts_at(view, row, start) {
        any column in 0..view.columns {
          changed.has(changed.row, column) and phrase.covers(view, changed.row, column)
        }
      }
    }
  } by {
    offsets = range_list(0, phrase.cells.size)
    if offsets.first_where(at => lands_in(view, row, start + at, changed)) is some(offset) {
      matches_from(phrase, view, row, start, offset)
    } else {
      was_shown(phrase, before, view, scrolled, changed, row, start)
    }
  }
}

// A column that's within `reach` widths of a row is within `reach` rows of it.
proof fn stays_near(view: Screen, row: Int, column: Int, reach: Int) {
  require 0 <= reach, -reach * view.columns <= column < (reach + 1) * view.columns
  decreases reach
  claim if place_of(view, row, column) is some(place) { row - reach <= place.0 <= row + reach }

  if column < 0 { stays_near(view, row - 1, column + view.columns, reach - 1) }
  if column >= view.columns { stays_near(view, row + 1, column - view.columns, reach - 1) }
}

proof fn anchor_is_near(phrase: Phrase, view: Screen, row: Int, column: Int, reach: Int) {
  require 0 <= column < view.columns, reach * view.columns >= phrase.cells.size
  claim every offset in 0..phrase.cells.size {
    if phrase.starts_at(view, row, column - offset) {
      any near in max(row - reach, 0)..min(row + reach + 1, view.rows.size) {
        phrase.has_anchor_in(view, near)
      }
    }
  } by {
    matches_from(phrase, view, row, column - offset, phrase.anchor)
    stays_near(view, row, column - offset + phrase.anchor, reach)
  }
}

proof fn effect_is_enough(phrase: Phrase, before: Screen, view: Screen, effect: Effect) {
  require effect.accounts_for(before, view), not phrase.is_shown(before)
  claim if effect is :nothing | :skipped | :scrolled_down { not phrase.is_shown(view) }
  claim if effect is :wrote(place) {
    phrase.is_shown(view) == phrase.covers(view, place.row, place.column)
  }

  claim if effect is :edited_in(row) {
    reach = phrase.cells.size.ceil_div(view.columns)
    phrase.is_shown(view) == any near in max(row - reach, 0)..min(row + reach + 1, view.rows.size) {
      phrase.has_anchor_in(view, near)
    }
  }

  match effect {
    :nothing | :skipped | :scrolled_down => if phrase.is_shown(view) {
      covers_a_change(phrase, before, view, screen.no_cells())
    }
    :wrote(place) => {
      if phrase.is_shown(view) {
        covers_a_change(phrase, before, view, screen.one_cell(place))
      }

      prove every offset in 0..phrase.cells.size {
        if phrase.starts_at(view, place.row, place.column - offset) { phrase.is_shown(view) }
      } by {
        match_is_shown(phrase, view, place.row, place.column - offset)
      }
    }
    :edited_in(row) => {
      if phrase.is_shown(view) { covers_a_change(phrase, before, view, screen.whole_row(row)) }
      reach = phrase.cells.size.ceil_div(view.columns)
      prove every column in 0..view.columns {
        if phrase.covers(view, row, column) {
          any near in max(row - reach, 0)..min(row + reach + 1, view.rows.size) {
            phrase.has_anchor_in(view, near)
          }
        }
      } by {
        anchor_is_near(phrase, view, row, column, reach)
      }
    }
    :reshaped => {}
  }
}

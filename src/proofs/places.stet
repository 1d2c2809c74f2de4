// A match can be counted from any of its characters, so looking for the anchor finds every one.
part of search

// Counting on from a place comes to the same cell, whichever row the place is named from.
proof fn counts_on(view: Screen, row: Int, column: Int, distance: Int) {
  decreases if column < 0 { view.columns - column } else { column }
  claim if place_of(view, row, column) is some(place) {
    place_of(view, row, column + distance) == place_of(view, place.0, place.1 + distance)
  }

  if column < 0 { counts_on(view, row - 1, column + view.columns, distance) }
  if column >= view.columns { counts_on(view, row + 1, column - view.columns, distance) }
}

// A match is also one when it's counted from the place of its character number `offset`.
proof fn matches_from(phrase: Phrase, view: Screen, row: Int, column: Int, offset: Int) {
  require phrase.starts_at(view, row, column), 0 <= offset < phrase.cells.size
  claim place_of(view, row, column + offset) is some(place)
    and phrase.starts_at(view, place.0, place.1 - offset)

  if place_of(view, row, column + offset) is some(place) {
    prove every at in 0..phrase.cells.size {
      cell_at(view, place.0, place.1 - offset + at) == phrase.cells[at]
    } by {
      counts_on(view, row, column + offset, at - offset)
    }
  }
}

proof fn match_is_shown(phrase: Phrase, view: Screen, row: Int, column: Int) {
  claim if phrase.starts_at(view, row, column) { phrase.is_shown(view) }

  if phrase.starts_at(view, row, column) { matches_from(phrase, view, row, column, 0) }
}

proof fn anchor_is_enough(phrase: Phrase, view: Screen) {
  claim if phrase.is_shown(view) {
    any row in 0..view.rows.size { phrase.has_anchor_in(view, row) }
  }

  claim every row: Int {
    if phrase.has_anchor_in(view, row) { phrase.is_shown(view) }
  }

  prove every row in 0..view.rows.size {
    every column in 0..view.columns {
      if phrase.starts_at(view, row, column) {
        any other in 0..view.rows.size { phrase.has_anchor_in(view, other) }
      }
    }
  } by {
    matches_from(phrase, view, row, column, phrase.anchor)
  }

  prove every row: Int {
    every column in 0..view.columns {
      if phrase.starts_at(view, row, column - phrase.anchor) { phrase.is_shown(view) }
    }
  } by {
    match_is_shown(phrase, view, row, column - phrase.anchor)
  }
}

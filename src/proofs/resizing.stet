// A resize always returns. The prover needs its two halves apart, in a form that a claim can call.
part of screen

fn Screen.with_height(take self, rows: Extent) -> Screen {
  @set_height(rows)
  self
}

fn Screen.with_width(take self, columns: Extent, cuts_off: Bool) -> Screen {
  @set_width(columns, cuts_off)
  self
}

pub fn Screen.resized(take self, columns: Extent, rows: Extent, cuts_off: Bool) -> Screen {
  @resize(columns, rows, cuts_off)
  self
}

proof fn halves_return(view: Screen, extent: Extent, cuts_off: Bool) {
  claim view.with_height(extent) returns _
  claim view.with_width(extent, cuts_off) returns _
}

pub proof fn resizing_returns(view: Screen, columns: Extent, rows: Extent, cuts_off: Bool) {
  claim view.resized(columns, rows, cuts_off) returns _

  halves_return(view, rows, cuts_off)
  halves_return(view.with_height(rows), columns, cuts_off)  // The width is set second.
}

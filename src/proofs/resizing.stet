// A resize always returns. The prover needs its two halves apart, in a form that a claim can call.
part of screen

fn Screen.with_height(take self, rows: Extent) -> Screen {
  @set_height(rows)
  self
}

fn Screen.with_width(take self, columns: Extent) -> Screen {
  @set_width(columns)
  self
}

pub fn Screen.resized(take self, columns: Extent, rows: Extent) -> Screen {
  @resize(columns, rows)
  self
}

proof fn halves_return(view: Screen, extent: Extent) {
  claim view.with_height(extent) returns _
  claim view.with_width(extent) returns _
}

pub proof fn resizing_returns(view: Screen, columns: Extent, rows: Extent) {
  claim view.resized(columns, rows) returns _

  halves_return(view, rows)                       // The height is set first.
  halves_return(view.with_height(rows), columns)  // The width is set second.
}

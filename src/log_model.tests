// A slow, plain model of a log. It compares the model's whole screen before and after each action,
// and shares no code with the program.
import ./model { Model }
import ./sessions { Action, Session }

// `text` goes right to the edge, and `time` is when it last changed.
data NotedRow { text: Text, time: Int, is_logged: Bool }

// `gone` has the rows of the top line that have scrolled off, and `hidden` those of the main screen
// as it was set aside.
type LogModel {
  view: Model,
  rows: List<NotedRow>,
  gone: List<NotedRow> = [],
  hidden: List<NotedRow>? = none,
  hidden_scroll_count: Int = 0,
  start: Int,
  lines: List<(Int, Text)> = [],
}

fn noted_rows(view: Model, time: Int, is_logged: Bool) -> List<NotedRow> {
  List.filled_by(view.rows, row => NotedRow { text: view.full_row(row), time, is_logged })
}

fn LogModel.new(view: Model, start: Int) -> LogModel {
  LogModel { view, rows: noted_rows(view, start, false), start }
}

fn LogModel.log_row(edit self, row: NotedRow, wraps: Bool) {
  @gone.push(row)
  if wraps { return }
  text = @gone.map(part => part.text).join("")
  if not text.is_blank() and @gone.any(part => not part.is_logged) {
    @lines.push((@gone.map(part => part.time).max() else panic("it has a row"), text.trim_end()))
  }

  @gone.clear()
}

fn LogModel.log_screen(edit self) {
  for at in 0..@rows.size {
    @log_row(@rows[at], @view.wrapped.has(at))
    @rows[at].is_logged = true
  }
}

// The rows of `view`, with what was noted of them before they moved up by `distance`.
fn carried_over(view: Model, earlier: [NotedRow], distance: Int) -> List<NotedRow> {
  var rows = noted_rows(view, 0, true)
  for at, edit row in rows {
    if earlier.get(at + distance) is some(noted) { row = NotedRow { ..noted, text: row.text } }
  }

  rows
}

fn LogModel.act(edit self, action: Action, now: Int) {
  var next = copy @view
  action.apply_to(edit next)
  distance = next.scroll_count - @view.scroll_count
  if action is :apply(:reset)
      or (action is :apply(:erase_screen(0..=2)) and next.text().is_blank()) {
    @log_screen()
    @rows = noted_rows(next, 0, true)
  } else if next.is_alternate() and not @view.is_alternate() {
    @log_screen()
    @hidden = replace(edit @rows, noted_rows(next, 0, true))
    @hidden_scroll_count = @view.scroll_count
  } else if @view.is_alternate() and not next.is_alternate() {
    @log_screen()
    @rows = match @hidden {
      some(rows) => carried_over(next, rows, next.scroll_count - @hidden_scroll_count)
      none => noted_rows(next, @start, false)
    }
  } else if (next.columns, next.rows) != (@view.columns, @view.rows) or distance == -1 {
    @log_screen()
    @rows = carried_over(next, @rows, distance)
  } else {
    if distance == 1 {
      top = @rows.remove(0)
      @log_row(top, next.wrapped.has(-1))
      @rows.push(NotedRow { text: " ".repeat(next.columns), time: 0, is_logged: true })
    }

    for at, edit row in @rows {
      text = next.full_row(at)
      if text != row.text { row = NotedRow { text, time: now, is_logged: false } }
    }
  }

  @view = next
}

// The times and texts that a session's log should have.
pub fn expected_log(session: Session, from: Int?, to: Int) -> List<(Int, Text)> {
  var view = Model(session.columns, session.rows)
  for (time, action) in session.actions() {
    if time <= (from else -1) { action.apply_to(edit view) }
  }

  var log = LogModel(view, from else 0)
  for (time, action) in session.actions() {
    if (from else -1) < time <= to { log.act(action, time) }
  }

  log.log_screen()
  log.lines
}

// These tests compare the files that commands write, on generated sessions.
import system { FakeDisk }
import ./blocks { output }
import ./log_model { expected_log }
import ./model { Model }
import ./sessions { Session, Visit }

with Fs, Disk, FileInfo, FileControl = FakeDisk.new()

fn save(path: Path, recorded: [Block]) {
  recordings.save(path, Header { began: none }, add => for block in recorded { add(block) })
}

// Cuts a file in place, and returns what it then holds.
fn cut_down(path: Path, from: Time, to: Time) -> List<u8> {
  cut(recordings.open(path), from, to, path)
  io.read(path)
}

fn excerpt_of(recorded: [Block], from: Time, to: Time) -> List<u8> {
  save("night", recorded)
  cut_down("night", from, to)
}

fn pick(number: u16, low: Int, high: Int) -> Time { low + number % (high - low + 1) }

// An event that takes as much room as this one, and does nothing.
fn padding_for(event: Event) -> Event {
  output(event.time, "\x00".repeat(if event.change is :output(text) { text.size } else { 4 }))
}

// The first main screen that the model shows once the steps in `past` are done, and by `to`.
fn next_main_screen(session: Session, past: Session, to: Time) -> Model? {
  var past_count = 0, seen = List<(Int, Model)>()
  past.watch((_, _) => { past_count += 1 })
  session.watch((time, expected) => seen.push((time, expected)))
  for (time, expected) in seen[past_count - 1..] {
    if time <= to and not expected.is_alternate() { return expected }
  }

  none
}

// The twin session skips the steps in `past`, and just draws the screen that they left, and as much
// of a hidden main screen as comes back. It also has other output after the excerpt.
fn check_against_twin(session: Session, past: Session, a: u16, b: u16) {
  from = pick(a % 4, past.end(), session.end())
  to = pick(b, from, session.end())
  var left = Model(session.columns, session.rows)
  for timed in past.steps { left.apply(timed.step) }

  drawing = output(0, left.redraw(next_main_screen(session, past, to) else Model(1, 1)))
  rest = session.events()[past.events().size..].map(event => {
    if event.time <= to { event } else { output(event.time, "other") }
  })

  for spacing in [0, 1_000_000] {
    expect excerpt_of(session.blocks_with([drawing] + rest, spacing), from, to)
      == excerpt_of(session.blocks_with(session.events(), spacing), from, to)
  }

  // At other spacings, the snapshots fall at the same times only if as many bytes came before.
  twin = [drawing] + past.events().map(padding_for) + rest
  padded = [padding_for(drawing)] + session.events()
  expect excerpt_of(session.blocks_with(twin, session.spacing), from, to)
    == excerpt_of(session.blocks_with(padded, session.spacing), from, to)
}

test "any excerpt is the same, byte for byte, as one that had no past" (
  drawn: Session,
  skipped: u16,
  a: u16,
  b: u16,
) {
  session = each(drawn, drawn.crowded().narrowed())
  past = Session { ..session, steps: session.steps[..pick(skipped, 0, session.steps.size)] }
  check_against_twin(session, past, a, b)
}

test "so is one that begins on the alternate screen" (visit: Visit, a: u16, b: u16) {
  check_against_twin(visit.session(), visit.opened(), a, b)
}

test "an excerpt of an excerpt is the same, byte for byte, as one of the original" (
  drawn: Session,
  visit: Visit,
  picks: [u16; 4],
) {
  session = each(drawn, visit.session())
  [start, from, to, end] =
    picks.map(number => pick(number, 0, session.end())).sorted() else panic("there are four")
  direct = excerpt_of(session.blocks(), from, to)
  _ = excerpt_of(session.blocks(), start, end)
  expect cut_down("night", from, to) == direct

  excerpt = recordings.open("night")
  expect excerpt.start() == from and excerpt.end() == to
  screens = session.expected_screens()
  for at in from..=to {
    expect show(excerpt, at, false) == screens[at] and show(excerpt, at, true) == screens[at]
  }
}

fn log_of(path: Path, from: Time?, to: Time) -> List<(Int, Text)> {
  var lines = List<(Int, Text)>()
  add_log(recordings.open(path), from, to, line => lines.push((line.time, line.text)))
  lines
}

test "the log of a span is the model's, and that of its excerpt" (
  drawn: Session,
  visit: Visit,
  a: u16,
  b: u16,
) {
  session = each(drawn.crowded(), visit.session().crowded(), visit.session().crowded().paged())
  from = pick(a, 0, session.end())
  to = pick(b, from, session.end())
  save("night", session.blocks())
  expect log_of("night", none, to) == expected_log(session, none, to)

  expected = expected_log(session, from, to)
  expect log_of("night", from, to) == expected
  _ = cut_down("night", from, to)
  expect log_of("night", none, to) == expected
}

import ./sessions { Session, Visit }

pub fn output(time: Time, text: Str) -> Event { Event { time, change: :output(text) } }

test "a snapshot can fall inside a control sequence" {
  var recorder = Recorder.new(Terminal.new(9, 2), 1)
  expect recorder.add(output(0, "abc\x1b[2;")) is none
  expect recorder.add(output(5, "4Hd")) is some(first) and first.end == 4
  last = recorder.finish(9)
  expect last.snapshot.screen.text() == "abc\n\n"
  expect last.state_at(5).screen.text() == "abc\n   d\n"
}

test "events with the same time stay in one block" {
  var recorder = Recorder.new(Terminal.new(9, 2), 1)
  for _ in 0..3 { expect recorder.add(output(0, "a")) is none }
}

test "by default, a screen of 80 by 24 has a snapshot for every 15 KB" {
  var recorder = Recorder.new(Terminal.new(80, 24), none)
  for time in 0..40 {
    closed = recorder.add(output(time, "x".repeat(1016)))
    expect (closed is not none) == (time is 15 | 30)
  }
}

test "blocks cover every time once, and show what the model does" (drawn: Session, visit: Visit) {
  session = each(drawn, visit.session(), drawn.crowded().paged(), drawn.crowded().narrowed())
  var screens = List<Text>()
  for block in session.blocks() {
    expect block.start == screens.size
    for time in block.start..=block.end { screens.push(block.state_at(time).screen.text()) }
  }

  expect screens == session.expected_screens()
}

test "an excerpt shows what the model does at every time" (session: Session, a: u16, b: u16) {
  expected = session.expected_screens()
  from = min(a % expected.size, b % expected.size)
  to = max(a % expected.size, b % expected.size)
  var screens = List<Text>()
  for block in session.blocks() {
    if block.end < from or block.start > to { continue }
    part = block.clipped(from, to)
    for time in part.start..=part.end { screens.push(part.state_at(time).screen.text()) }
  }

  expect screens == expected[from..to + 1]
}

const version_2 = `{"version": 2, "width": 80, "height": 24, "title": "core-1"}`
const version_3 = `{"version": 3, "term": {"cols": 40, "rows": 10}, "timestamp": 1700000000}`

test "version 2 has times since the start, rounded to a microsecond" {
  var parser = Parser(version_2)
  expect parser.columns == 80 and parser.rows == 24 and parser.began is none
  expect parser.read(`[0.30000000000000004, "o", "a\u001b["]`)
    == Event { time: 300_000, change: :output("a\x1b[") }
  expect parser.read(`[2, "r", "100x30"]`) == Event { time: 2_000_000, change: :resize(100, 30) }
}

test "version 3 has intervals, and skipped events count toward them" {
  var parser = Parser(version_3)
  expect parser.columns == 40 and parser.rows == 10
  expect parser.began == Moment.from_seconds(1_700_000_000)
  for line in ["# a comment", "", `[1.5, "i", "hunter2"]`, `[1, "m", "marker"]`] {
    expect parser.read(line) is none
  }

  expect parser.read(`[1e-6, "o", "a"]`) == Event { time: 2_500_001, change: :output("a") }
}

test "an event of another kind is ignored whatever its data is, but its time counts" {
  deep = "[".repeat(20_000) + "]".repeat(20_000)
  content = each(`{"a": 1}`, `{"a": 1, "a": 2}`, "null", "true", "0", "1e999", `"\ud800"`, deep[..])
  var parser = Parser(each(version_2, version_3))
  expect parser.read("[7, \"{each("z", "i", "x", "")}\", {content}]") is none
  expect parser.now == 7_000_000
}

test "half a surrogate pair in the output is read as U+FFFD" {
  var parser = Parser(version_2)
  expect parser.read(`[0, "o", "a\ud800"]`) == Event { time: 0, change: :output("a\u{fffd}") }
}

test "a bad header is refused" {
  expect Parser(each("", "[]", `{"version": 1, "width": 80, "height": 24}`)) fails :bad_header
  expect Parser(version_2.replace("80", each("0", "1001", "null", "1.5"))) fails :bad_size
  expect Parser(version_3.replace("1700000000", each("-1", "1e300", "true"))) fails :bad_timestamp
}

test "a bad event is refused" {
  (line, problem) = each(
    (`[1, "o"]`, Problem.bad_event),
    (`[1, "o", "cut sho`, Problem.bad_event),
    (`[1, "o", {"a": 1}]`, Problem.bad_event),
    (`[1, "r", null]`, Problem.bad_event),
    (`[1, "z"]`, Problem.bad_event),
    (`[1, "z", {"a"}]`, Problem.bad_event),
    (`[1, "z", 1, 2]`, Problem.bad_event),
    (`[-1, "z", {}]`, Problem.bad_time),
    (`[0.5, "z", {}]`, Problem.out_of_order),
    (`[-1, "o", "a"]`, Problem.bad_time),
    (`[1e300, "o", "a"]`, Problem.bad_time),
    (`[0.5, "o", "a"]`, Problem.out_of_order),
    (`[1, "r", "80"]`, Problem.bad_size),
    (`[1, "r", "80x0"]`, Problem.bad_size),
  )
  var parser = Parser(version_2)
  _ = parser.read(`[1, "o", "a"]`)
  expect parser.read(line) fails (problem)
}

test "intervals can't add up to more than the longest session" {
  var parser = Parser(version_3)
  expect parser.read(`[3153600000, "o", "a"]`)?.time == times.max_time
  expect parser.read(`[1e-6, "o", "a"]`) fails :bad_time
}

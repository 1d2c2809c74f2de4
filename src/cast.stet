// Reads asciicast, versions 2 and 3: a JSON header, and then a line of [time, code, data] for each
// event.
import json
import ./blocks { Change, Event }
import ./screen { Extent }
import ./times { Time }

pub table Problem | message: LogLine {
  bad_header      | "expected the header of an asciicast, version 2 or 3"
  bad_timestamp   | "the timestamp must be a number of seconds from 1970 to the year 9000"
  bad_size        | "a screen must have 1 to 1000 columns and 1 to 1000 rows"
  bad_event       | "expected an event such as [1.5, \"o\", \"text\"]"
  bad_time        | "the time must be from 0 seconds to 100 years"
  out_of_order    | "the time is earlier than the one before it"
}

// The start of the year 9000, which leaves room for the longest session in a four-digit year.
const max_timestamp = 221_845_392_000

// `began` is the time on the wall clock at which the session began, if the input says.
pub type Parser {
  pub readonly columns: Extent,
  pub readonly rows: Extent,
  pub readonly began: Moment?,
  pub readonly now: Time = 0,
  has_intervals: Bool,  // Version 3 gives the time since the last event.
}

fn extent(number: Int?) -> Extent {
  Extent.of(number else fail Problem.bad_size) else fail Problem.bad_size
}

fn parse_timestamp(node: json.Node) -> Moment? {
  if not node.has_value() { return none }
  seconds = node.as_float() else fail Problem.bad_timestamp
  micros = (seconds * F64(times.second)).round().to_int(0, max_timestamp * times.second)
  Moment.checked_from_micros(micros else fail Problem.bad_timestamp)
}

fn to_micros(seconds: F64) -> Time {
  if seconds < 0.0 { fail Problem.bad_time }
  (seconds * F64(times.second)).round().to_int(0, times.max_time) else fail Problem.bad_time
}

// Takes the input's first line.
pub fn Parser.new(line: [u8]) -> Parser {
  header = json.parse(line) catch _ { fail Problem.bad_header }
  (columns, rows, has_intervals) = match header.at("version").as_int() {
    some(2) => (header.at("width"), header.at("height"), false)
    some(3) => (header.at("term").at("cols"), header.at("term").at("rows"), true)
    else => fail Problem.bad_header
  }

  Parser {
    columns: extent(columns.as_int()),
    rows: extent(rows.as_int()),
    began: parse_timestamp(header.at("timestamp")),
    has_intervals,
  }
}

// Returns an event's time, its code, and its data if that's a string. Nearly all are, and it's
// quicker to read them as that at once.
fn decode_event(line: [u8]) -> (F64, Text, Text?) {
  json.decode<(F64, Text, Text?)>(line) catch _ {
    (seconds, code, _) = json.decode<(F64, Text, json.RawJson)>(line)
    (seconds, code, none)
  }
}

// Takes each later line. Returns none for one that doesn't affect the screen, such as a keystroke,
// which may be part of a password.
pub fn Parser.read(edit self, line: [u8]) -> Event? {
  if line.trim().is_empty() or line.starts_with("#") { return none }
  (seconds, code, content) = decode_event(line) catch _ { fail Problem.bad_event }
  if code is "o" | "r" and content is none { fail Problem.bad_event }
  micros = to_micros(seconds)
  time = if @has_intervals { Time.of(@now + micros) else fail Problem.bad_time } else { micros }
  if time < @now { fail Problem.out_of_order }
  @now = time

  match (code, content) {
    ("o", some(text)) => Event { time, change: :output(text) }
    ("r", some(text)) => Event { time, change: parse_resize(text) }
    else => none
  }
}

// Reads a size such as "80x24".
fn parse_resize(text: Str) -> Change {
  (columns, rows) = text.cut('x')
  :resize(extent(columns.parse_digits(10)), extent(rows?.parse_digits(10)))
}

// Times within a session, and how they're written on the command line.
import time

pub const second = 1_000_000

// A century, which is about as far as the input's floating-point seconds can count microseconds.
pub const max_time = 100 * 365 * 24 * 3600 * second

// Microseconds since the session began.
pub type Time = Int where 0 <= it <= max_time

// A time as the user names it.
pub type When = start | end | elapsed(Time) | clock(Moment)

// Reads "start", "end", an RFC 3339 timestamp, or [[HOURS:]MINUTES:]SECONDS[.FRACTION].
pub fn parse(text: Str) -> When? {
  if text == "start" { return :start }
  if text == "end" { return :end }
  if time.parse(text) is some(moment) { return :clock(moment) }
  :elapsed(try parse_elapsed(text))
}

fn parse_elapsed(text: Str) -> Time? {
  (whole, fraction) = text.cut('.')
  fields = whole.split(':').list()
  if fields.size > 3 { return none }

  var seconds: Time = 0
  for at, field in fields {
    number = try Time.of(try field.parse_digits(10))
    if at > 0 and number >= 60 { return none }
    seconds = try Time.of(seconds * 60 + number)
  }

  micros = if fraction is some(digits) { try parse_fraction(digits) } else { 0 }
  Time.of(try (try seconds.checked_mul(second)).checked_add(micros))
}

fn parse_fraction(digits: Str) -> Time? {
  if not (1 <= digits.size <= 6) { return none }
  Time.of(try digits.pad_end(6, '0').parse_digits(10))
}

// Nothing is rounded, so `parse` gives back the same time.
pub fn format(elapsed: Time) -> Text {
  seconds = elapsed / second
  micros = elapsed % second
  fraction = if micros % 1000 == 0 { (micros / 1000).zero_pad(3) } else { micros.zero_pad(6) }
  "{seconds / 3600}:{(seconds / 60 % 60).zero_pad(2)}:{(seconds % 60).zero_pad(2)}.{fraction}"
}

test "each way to write a time" {
  expect parse("90") == :elapsed(90_000_000)
  expect parse("1:30.5") == :elapsed(90_500_000)
  expect parse("100:00:00.000001") == :elapsed(360_000_000_001)
  expect parse("start") == :start and parse("end") == :end
  expect parse("1970-01-01T02:00:05+02:00") == :clock(Moment.from_seconds(5))
}

test "malformed times are refused" {
  text = each("", "-1", "1:60", "1:2:3:4", "1.", ".5", "1.1234567", "1e3", "1::2", "1.-5", "1.é")
  expect parse(text) is none
}

test "the largest time is accepted, and nothing later" {
  expect parse("876000:00:00") == :elapsed(max_time)
  expect parse(each("876000:00:00.000001", "3153600000000000", "99999999999999999999")) is none
}

test "a time is printed with as many places as it needs" {
  expect format(3_723_500_000) == "1:02:03.500"
  expect format(1) == "0:00:00.000001"
}

test "a printed time reads back exactly" (elapsed: Time) {
  expect parse(format(elapsed)) == :elapsed(elapsed)
}

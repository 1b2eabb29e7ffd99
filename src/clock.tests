fn shown(text: Str) -> Text? {
  (at, notation) = try parse(text)
  notation.exact(at)
}

test "seconds are read to the microsecond" {
  expect shown("12") == "12.000s"
  expect shown("0.25") == "0.250s"
  expect shown("1799330400.123456789") == "1799330400.123456s"
}

test "a timestamp is shown on the clock that wrote it" {
  expect shown("2027-01-07T14:00:01.5{each("", "Z", " UTC", "+05:30", "-08")}")
    == "2027-01-07 14:00:01.500"
  expect shown("1969-12-31 23:59:59.000001") == "1969-12-31 23:59:59.000001"
  expect shown("9999-12-31 23:59:59") == "9999-12-31 23:59:59.000"
  expect parse("1970-01-01 01:00:00+01") == some((0, :timestamps(60)))
}

test "anything else isn't a time" {
  expect parse(each("", ".", "1.", ".5", "-1", "1.1234567x", "1e3", "14:00:01")) is none
  expect parse(each("999999999999999999", "2027-02-30 00:00:00", "2027-01-07 14:00:01 CET")) is none
}

test "an exact time reads back as itself" (micros: u32) {
  expect parse(Notation.timestamps(0).exact(micros)) == some((Instant(micros), :timestamps(0)))
}

// Each is three seconds in a row, and how their clock's offset is written.
const midnights: [([Str; 3], Str)] = [
  (["1969-12-31 23:59:58", "1969-12-31 23:59:59", "1970-01-01 00:00:00"], "Z"),
  (["2016-12-31 23:59:59", "2016-12-31 23:59:60", "2017-01-01 00:00:00"], ""),
  (["2015-06-30T23:59:59", "2015-06-30T23:59:60", "2015-07-01T00:00:00"], " UTC"),
  (["2017-01-01 05:29:59", "2017-01-01 05:29:60", "2017-01-01 05:30:00"], "+05:30"),
]

test "times that are in order stay in order" (fractions: [u32; 4]) {
  (seconds, offset) = each(midnights)
  digits = fractions.map(fraction => "{fraction}").sorted()
  written = seconds.flat_map(whole => digits.map(fraction => "{whole}.{fraction}{offset}"))
  expect written.map(text => (parse(text) else panic("it's a time")).0).is_sorted()
}

test "durations" {
  expect [0, 999, 1000, 1_250_000, 59_999_999, 245 * second, 3 * hour + minute].map(
    n => duration(n)
  ) == ["0s", "999µs", "1ms", "1.2s", "59.9s", "4m05s", "3h01m"]
  expect [second, minute, hour - 1, hour].map(n => duration(n))
    == ["1.0s", "1m00s", "59m59s", "1h00m"]
}

pub fn at(text: Str) -> Utc { Utc.read(text) else panic("that's a time") }

test "a leap second is written as 23:59:60 on its own day" {
  expect "{Utc { day: 17_166, nanos: ordinary_day - 1 }}" == "2016-12-31T23:59:59.999999999Z"
  expect "{Utc { day: 17_166, nanos: ordinary_day }}" == "2016-12-31T23:59:60.000000000Z"
  expect "{Utc { day: 17_166, nanos: ordinary_day + 25 }}" == "2016-12-31T23:59:60.000000025Z"
  expect "{Utc { day: 17_167, nanos: 0 }}" == "2017-01-01T00:00:00.000000000Z"
}

test "a fraction may be short or absent" {
  expect at("1972-01-01T01:02:03Z") == Utc { day: first_day, nanos: 3_723 * second }
  expect at("2199-12-31T23:59:60.25Z") == Utc { day: last_day, nanos: ordinary_day + 250_000_000 }
}

test "anything else is refused" {
  text = each(
    "",
    "2016-12-31",
    "2016-12-31T12:00Z",
    "2016-12-31T12:00:00",
    "2016-12-31T12:00:00+01:00",
    "2016-12-31T12:00:00.Z",
    "2016-12-31T12:00:00.+5Z",
    "2016-12-31T12:00:00.1234567891Z",
    "2016-12-31T12:00:60Z",
    "2016-12-31T23:59:61Z",
    "2016-12-31T24:00:00Z",
    "2016-02-30T00:00:00Z",
    "1971-12-31T23:59:59Z",
    "2200-01-01T00:00:00Z",
  )

  expect Utc.read(text) is none
}

test "a time reads back" (utc: Utc) { expect Utc.read("{utc}") == utc }

test "an ordinary time is written as the standard library writes it" (utc: Utc) {
  if utc.is_leap_second() { return }
  expect "{utc}" == time.Timestamp.from_nanos(utc.day * ordinary_day + utc.nanos).format_fixed(9)
}

test "a time with fewer decimals is written as the standard library writes it" (
  utc: Utc,
  digits: Digits,
) {
  if utc.is_leap_second() { return }
  expect utc.text_with(digits)
    == time.Timestamp.from_nanos(utc.day * ordinary_day + utc.nanos).format_fixed(digits)
}

test "times sort as their text does" (a: Utc, b: Utc) { expect a.is_before(b) == ("{a}" < "{b}") }

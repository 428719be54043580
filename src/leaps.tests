import ./utc { at }

fn table_of(days: [Day]) -> LeapTable { LeapTable.of(copy days) else panic("those are in order") }

fn two_leaps() -> LeapTable {
  table_of([at("2015-06-30T00:00:00Z").day, at("2016-12-31T00:00:00Z").day])
}

fn later(leaps: LeapTable, from: Str, nanos: Int) -> Text {
  "{leaps.to_utc(leaps.to_elapsed(at(from)) + nanos)}"
}

test "time runs through a leap second" {
  (leaps, from) = (two_leaps(), "2016-12-31T23:59:59Z")
  expect later(leaps, from, second - 1) == "2016-12-31T23:59:59.999999999Z"
  expect later(leaps, from, second) == "2016-12-31T23:59:60.000000000Z"
  expect later(leaps, from, 2 * second - 1) == "2016-12-31T23:59:60.999999999Z"
  expect later(leaps, from, 2 * second) == "2017-01-01T00:00:00.000000000Z"
}

test "other days have none" {
  expect later(two_leaps(), "2015-12-31T23:59:59Z", second) == "2016-01-01T00:00:00.000000000Z"
  expect later(table_of([]), "2016-12-31T23:59:59Z", second) == "2017-01-01T00:00:00.000000000Z"
  expect not two_leaps().has(at("2015-12-31T23:59:60Z"))
}

test "a long span counts each leap second in it" {
  span = 551 * ordinary_day
  expect later(two_leaps(), "2015-06-30T12:00:00Z", span) == "2017-01-01T11:59:58.000000000Z"
}

test "the first and last days may have one" {
  leaps = table_of([first_day, last_day])
  expect "{leaps.to_utc(first_day * ordinary_day)}" == "1972-01-01T00:00:00.000000000Z"
  expect "{leaps.to_utc(leaps.end() - 1)}" == "2199-12-31T23:59:60.999999999Z"
}

fn rounded(leaps: LeapTable, time: Str, digits: Digits) -> Text {
  leaps.round(at(time), digits).text_with(digits)
}

test "a time is rounded to the nearest, and a tie goes to the later one" {
  leaps = two_leaps()
  expect rounded(leaps, "2026-03-01T00:00:10.123499999Z", 3) == "2026-03-01T00:00:10.123Z"
  expect rounded(leaps, "2026-03-01T00:00:10.1235Z", 3) == "2026-03-01T00:00:10.124Z"
  expect rounded(leaps, "2026-03-01T00:00:10.1245Z", 3) == "2026-03-01T00:00:10.125Z"
  expect rounded(leaps, "2026-03-01T00:00:10.000000005Z", 8) == "2026-03-01T00:00:10.00000001Z"
  expect rounded(leaps, "2026-03-01T00:00:10.999999999Z", 9) == "2026-03-01T00:00:10.999999999Z"
  expect rounded(leaps, "1972-01-01T00:00:00.04Z", 1) == "1972-01-01T00:00:00.0Z"
}

test "rounding up carries into the date, or into a leap second if the day has one" {
  leaps = two_leaps()
  expect rounded(leaps, "2028-02-28T23:59:59.95Z", 1) == "2028-02-29T00:00:00.0Z"
  expect rounded(leaps, "2015-12-31T23:59:59.9995Z", 3) == "2016-01-01T00:00:00.000Z"
  expect rounded(leaps, "2016-12-31T23:59:59.9994Z", 3) == "2016-12-31T23:59:59.999Z"
  expect rounded(leaps, "2016-12-31T23:59:59.9995Z", 3) == "2016-12-31T23:59:60.000Z"
}

test "a time is rounded within its leap second, and never out of it" {
  digits = Digits(each(1..=9))
  expect rounded(two_leaps(), "2016-12-31T23:59:60.999999999Z", digits)
    == "2016-12-31T23:59:60.{"9".repeat(digits)}Z"
  expect rounded(two_leaps(), "2016-12-31T23:59:60.2495Z", 3) == "2016-12-31T23:59:60.250Z"
}

test "a time is never rounded past the end of 2199, with or without a leap second there" {
  expect rounded(two_leaps(), "2199-12-31T23:59:59.9996Z", 3) == "2199-12-31T23:59:59.999Z"
  expect rounded(two_leaps(), "2199-12-31T23:59:58.9996Z", 3) == "2199-12-31T23:59:59.000Z"

  leaps = table_of([last_day])
  expect rounded(leaps, "2199-12-31T23:59:59.9996Z", 3) == "2199-12-31T23:59:60.000Z"
  expect rounded(leaps, "2199-12-31T23:59:60.9996Z", 3) == "2199-12-31T23:59:60.999Z"
}

test "a table's days have to be in order, with no repeats" {
  expect LeapTable.of([1_000, 1_000]) is none
  expect LeapTable.of([1_000, 3_000, 2_000]) is none
}

test "only a month's last day may have a leap second" {
  expect may_have_leap_second(at("2016-12-31T00:00:00Z").day)
  expect may_have_leap_second(at("2028-02-29T00:00:00Z").day)
  expect not may_have_leap_second(at("2028-02-28T00:00:00Z").day)
  expect not may_have_leap_second(at("2017-01-01T00:00:00Z").day)
}

test "a table may have a leap second in every month" {
  var days = List<Day>()
  for day in first_day..=last_day {
    if may_have_leap_second(day) { days.push(day) }
  }

  expect table_of(days).days.size == max_leap_seconds
}

test "the announced table takes TAI - UTC from 10 s in 1972 to 37 s in 2017" {
  leaps = table_of(announced_days)
  expected = [("1972-06-30", 10), ("1980-01-06", 19), ("2000-01-01", 32), ("2017-01-01", 37)]
  for (date, offset) in expected {
    midnight = at("{date}T00:00:00Z")
    expect leaps.to_elapsed(midnight) - midnight.day * ordinary_day == (offset - 10) * second
  }
}

// The moments at which TAI - UTC rose by a second, from the IERS's leap-seconds.list. Each is the
// midnight after a leap second, in seconds since 1900.
const iers_steps: List<Int> = [
  2_287_785_600, 2_303_683_200, 2_335_219_200, 2_366_755_200, 2_398_291_200, 2_429_913_600,
  2_461_449_600, 2_492_985_600, 2_524_521_600, 2_571_782_400, 2_603_318_400, 2_634_854_400,
  2_698_012_800, 2_776_982_400, 2_840_140_800, 2_871_676_800, 2_918_937_600, 2_950_473_600,
  2_982_009_600, 3_029_443_200, 3_076_704_000, 3_124_137_600, 3_345_062_400, 3_439_756_800,
  3_550_089_600, 3_644_697_600, 3_692_217_600,
]

test "each announced leap second is on the day that the IERS gives" {
  seconds_from_1900_to_1970 = 2_208_988_800
  midnights = announced_days.map(day => (day + 1) * 86_400 + seconds_from_1900_to_1970)
  expect midnights == iers_steps
}

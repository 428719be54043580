// The leap second table, which maps UTC to and from *elapsed* time: nanoseconds since 1970, with
// every inserted second counted. An onboard clock ticks through a leap second like any other, so
// all arithmetic is done on elapsed time.
import time
import ./utc { Day, Digits, first_day, last_day, ordinary_day, second, Utc }

// At most one for each month from 1972 to 2199.
const max_leap_seconds = 12 * 228

// The days that end with an inserted second, earliest first.
pub type LeapTable { pub readonly days: List<Day> }
  claim @days.size <= max_leap_seconds and is_rising(@days)

spec fn is_rising(days: [Day]) -> Bool {
  every j in 0..days.size {
    every i in 0..j { days[i] < days[j] }
  }
}

// Returns none unless `days` are in order, with no repeats.
pub fn LeapTable.of(take days: List<Day>) -> LeapTable? {
  claim never panics
  claim (result is not none) == ((old days).size <= max_leap_seconds and is_rising(old days))
  claim if result is some(made) { made.days == old days }

  if days.size > max_leap_seconds { return none }
  for next in 1..days.size {
    if days[next - 1] >= days[next] { return none }
  }

  LeapTable { days }
}

// The leap seconds that the IERS has announced, by the year and month that each one ended.
const announced: List<(Int, Int)> = [
  (1972, 6),
  (1972, 12),
  (1973, 12),
  (1974, 12),
  (1975, 12),
  (1976, 12),
  (1977, 12),
  (1978, 12),
  (1979, 12),
  (1981, 6),
  (1982, 6),
  (1983, 6),
  (1985, 6),
  (1987, 12),
  (1989, 12),
  (1990, 12),
  (1992, 6),
  (1993, 6),
  (1994, 6),
  (1995, 12),
  (1997, 6),
  (1998, 12),
  (2005, 12),
  (2008, 12),
  (2012, 6),
  (2015, 6),
  (2016, 12),
]

pub const announced_days: List<Day> =
  announced.map(((year, month)) => Day(time.YearMonth { year, month }.last_day().day_number()))

// UTC only inserts a second at the end of a month.
pub fn may_have_leap_second(day: Day) -> Bool {
  date = utc.date_of(day)
  date == date.year_month().last_day()
}

// Whether this time happened, which a 23:59:60 only did on the table's days.
pub fn LeapTable.has(self, instant: Utc) -> Bool {
  not instant.is_leap_second() or @days.has(instant.day)
}

// What elapsed time means: a second for each leap second of an earlier day, on top of the calendar.
pub spec fn LeapTable.elapsed_at(self, instant: Utc) -> Int {
  instant.day * ordinary_day + instant.nanos + @days.count(day => day < instant.day) * second
}

// The first elapsed time that a Utc can't hold.
pub fn LeapTable.end(self) -> Int { (last_day + 1) * ordinary_day + @days.size * second }

pub fn LeapTable.to_elapsed(self, instant: Utc) -> Int {
  claim result == @elapsed_at(instant)

  earlier = @days.partition_point(day => day < instant.day)
  instant.day * ordinary_day + instant.nanos + earlier * second
}

pub fn LeapTable.to_utc(self, elapsed: Int) -> Utc {
  require first_day * ordinary_day <= elapsed < @end()
  claim @has(result) and @elapsed_at(result) == elapsed

  // The number of leap seconds that have begun, by a binary search.
  var begun = 0, limit = @days.size
  while begun < limit {
    invariant begun == 0 or @start_of(begun - 1) <= elapsed
    invariant limit == @days.size or elapsed < @start_of(limit)

    middle = (begun + limit) / 2
    if @start_of(middle) <= elapsed { begun = middle + 1 } else { limit = middle }
  }

  if begun > 0 and elapsed - @start_of(begun - 1) < second {
    return Utc { day: @days[begun - 1], nanos: ordinary_day + (elapsed - @start_of(begun - 1)) }
  }

  calendar = elapsed - begun * second
  Utc { day: calendar / ordinary_day, nanos: calendar % ordinary_day }
}

// The nearest time that has only this many decimals, or the later of two that are as near. But a
// time is never rounded up out of its leap second, or past the end of 2199.
pub fn LeapTable.round(self, instant: Utc, digits: Digits) -> Utc {
  require @has(instant)
  claim never panics
  claim @has(result) and @is_rounding(result, instant, 10.power(9 - digits))
  claim if digits == 9 { result == instant }

  step = utc.last_place(digits)
  excess = instant.nanos % step
  earlier = Utc { day: instant.day, nanos: instant.nanos - excess }
  if 2 * excess < step { return earlier }

  elapsed = @to_elapsed(earlier) + step
  if elapsed >= @end() { return earlier }

  later = @to_utc(elapsed)
  if instant.is_leap_second() and not later.is_leap_second() { earlier } else { later }
}

// What it means to round a time to a multiple of `step` nanoseconds.
spec fn LeapTable.is_rounding(self, rounded: Utc, instant: Utc, step: Int) -> Bool {
  moved = @elapsed_at(rounded) - @elapsed_at(instant)
  ends_leap_second = instant.nanos >= 86_401 * second - step
  ends_2199 = @elapsed_at(instant) >= @end() - step
  step > 0
    and rounded.nanos % step == 0
    and if ends_leap_second or ends_2199 { -step < moved <= 0 } else { -step < 2 * moved <= step }
}

// The elapsed time at which the table's leap second number `index` begins.
fn LeapTable.start_of(self, index: Int) -> Int {
  require 0 <= index < @days.size

  (@days[index] + 1) * ordinary_day + index * second
}

// Elapsed time runs in the same order as UTC, so each has exactly one value for the other.
pub proof fn order_is_kept(leaps: LeapTable, a: Utc, b: Utc) {
  require leaps.has(a), leaps.has(b)
  claim a.is_before(b) == (leaps.elapsed_at(a) < leaps.elapsed_at(b))
}

// No time that a Utc can hold is at or after `end`, so none is ever called out of range.
pub proof fn every_time_is_in_range(leaps: LeapTable, instant: Utc) {
  require leaps.has(instant)
  claim first_day * ordinary_day <= leaps.elapsed_at(instant) < leaps.end()
}

// Every instant of an inserted second reads 23:59:60 on its own day, and keeps its fraction.
pub proof fn leap_second_reads_60(leaps: LeapTable, day: Day, fraction: Int, instant: Utc) {
  require leaps.days.has(day), 0 <= fraction < second
  require leaps.has(instant)
  require leaps.elapsed_at(instant)
    == leaps.elapsed_at(Utc { day, nanos: 0 }) + ordinary_day + fraction
  claim instant.day == day
  claim instant.time_of_day() == utc.TimeOfDay { hour: 23, minute: 59, second: 60, nanos: fraction }
}

// With any number of decimals, a time inside a leap second still reads 23:59:60 on its own day.
pub proof fn rounding_keeps_leap_second(leaps: LeapTable, instant: Utc, digits: Digits) {
  require leaps.days.has(instant.day), instant.nanos >= 86_400 * second
  claim leaps.round(instant, digits)
    .written(digits)
    .starts_with(utc.written_date(instant.day) + "T23:59:60.")

  rounded = leaps.round(instant, digits)
  prove rounded.day == instant.day and rounded.nanos >= ordinary_day
  utc.leap_second_is_written_60(rounded, digits)
}

// Rounding may make two times equal, but never puts them in the other order.
pub proof fn rounding_keeps_order(leaps: LeapTable, a: Utc, b: Utc, digits: Digits) {
  require leaps.has(a), leaps.has(b), not b.is_before(a)
  claim not leaps.round(b, digits).is_before(leaps.round(a, digits))
}

import ./utc { at }

pub fn point(coarse: u32, fine: u32, time: Str) -> Point {
  Point { reading: Reading { coarse, fine }, utc: at(time) }
}

fn leap_in_2016() -> LeapTable {
  LeapTable.of([at("2016-12-31T00:00:00Z").day]) else panic("that's a table")
}

fn correlation_of(modulus: Modulus, points: [Point], span: u32 = 0) -> Correlation {
  Correlation.of(modulus, span, leap_in_2016(), copy points) else panic("those are in order")
}

fn Correlation.show(self, coarse: u32, fine: u32) -> Text {
  match @convert(Reading { coarse, fine }) {
    :timed(point, time) => "{time} by {point.reading.coarse}"
    :invalid => "invalid"
    :no_point => "no point"
    :out_of_range(point) => "out of range by {point.reading.coarse}"
  }
}

// It takes this clock 1,001 seconds to count its first 1,000, and 999 to count the next.
fn drifting() -> Correlation {
  correlation_of(1_000, [
    point(1_000, 0, "2020-01-01T00:00:00Z"),
    point(2_000, 0, "2020-01-01T00:16:41Z"),
    point(3_000, 0, "2020-01-01T00:33:20Z"),
  ])
}

test "the first segment runs at the nominal rate, whatever follows it" {
  expect drifting().show(1_000, 0) == "2020-01-01T00:00:00.000000000Z by 1000"
  expect drifting().show(1_999, 999) == "2020-01-01T00:16:39.999000000Z by 1000"
}

test "a later segment runs at the rate that was measured up to its point" {
  expect drifting().show(2_000, 0) == "2020-01-01T00:16:41.000000000Z by 2000"
  expect drifting().show(2_100, 500) == "2020-01-01T00:18:21.600500000Z by 2000"
  expect drifting().show(3_100, 0) == "2020-01-01T00:34:59.900000000Z by 3000"
}

test "time steps back at a point that the segment before it overshot" {
  expect drifting().show(2_999, 0) == "2020-01-01T00:33:20.999000000Z by 2000"
  expect drifting().show(3_000, 0) == "2020-01-01T00:33:20.000000000Z by 3000"
}

test "a point that's exactly the span back gives the rate, and one tick less doesn't" {
  first = point(0, 500, "2026-03-01T00:00:00Z")
  expect correlation_of(1_000, [first, point(3_600, 500, "2026-03-01T01:00:00.036Z")], span: 3_600)
      .show(7_200, 500)
    == "2026-03-01T02:00:00.072000000Z by 3600"
  expect correlation_of(1_000, [first, point(3_600, 499, "2026-03-01T01:00:00.036Z")], span: 3_600)
      .show(7_200, 499)
    == "2026-03-01T02:00:00.036000000Z by 3600"
}

test "the largest span is met only from one end of the coarse counter to the other" {
  // Over its whole range, this clock runs at half a second for each count.
  last = point(0xffff_ffff, 0, "2068-01-19T03:14:06.5Z")
  points = [point(0, 0, "2000-01-01T00:00:00Z"), point(1, 0, "2000-01-01T00:00:01Z"), last]
  expect correlation_of(10, points, span: 0xffff_ffff).show(0xffff_ffff, 8)
    == "2068-01-19T03:14:06.900000000Z by 4294967295"
  expect correlation_of(10, points[1..], span: 0xffff_ffff).show(0xffff_ffff, 8)
    == "2068-01-19T03:14:07.300000000Z by 4294967295"
}

test "a reading before every point gets no time" {
  expect drifting().show(999, 999) == "no point"
  expect correlation_of(1_000, []).show(5, 0) == "no point"
  expect correlation_of(1_000, [point(5, 2, "2020-01-01T00:00:00Z")]).show(5, 1) == "no point"
}

test "a fine counter at or above the modulus is invalid, with or without a point" {
  expect drifting().show(each(0, 1_999), each(1_000, 1_001, 0xffff_ffff)) == "invalid"
}

test "a packet inside a leap second reads 23:59:60" {
  correlation = correlation_of(4, [point(10, 0, "2016-12-31T23:59:59Z")])
  expect correlation.show(10, 3) == "2016-12-31T23:59:59.750000000Z by 10"
  expect correlation.show(11, 0) == "2016-12-31T23:59:60.000000000Z by 10"
  expect correlation.show(11, 3) == "2016-12-31T23:59:60.750000000Z by 10"
  expect correlation.show(12, 0) == "2017-01-01T00:00:00.000000000Z by 10"
}

test "a leap second between two points isn't taken for drift" {
  correlation =
    correlation_of(4, [point(0, 0, "2016-12-31T23:59:50Z"), point(21, 0, "2017-01-01T00:00:10Z")])
  expect correlation.show(31, 0) == "2017-01-01T00:00:20.000000000Z by 21"
}

test "a rate that's measured over the span carries a packet into a leap second" {
  points = [
    point(0, 0, "2016-12-31T21:59:58Z"),
    point(7_199, 0, "2016-12-31T23:59:57.070Z"),
    point(7_200, 0, "2016-12-31T23:59:58.072Z"),
  ]

  expect correlation_of(1_000, points, span: 3_600).show(7_202, 0)
    == "2016-12-31T23:59:60.072020000Z by 7200"
}

test "a point may be inside a leap second" {
  correlation = correlation_of(4, [point(10, 0, "2016-12-31T23:59:60.5Z")])
  expect correlation.show(10, 1) == "2016-12-31T23:59:60.750000000Z by 10"
  expect correlation.show(10, 2) == "2017-01-01T00:00:00.000000000Z by 10"
}

test "a leap second's last tick isn't rounded into the next day" {
  correlation = correlation_of(1 << 32, [point(0, 0, "2016-12-31T23:59:60Z")])
  expect correlation.show(0, 0xffff_ffff) == "2016-12-31T23:59:60.999999999Z by 0"
}

test "the wildest rate is out of range, and doesn't overflow" {
  points = [point(0, 0, "1972-01-01T00:00:00Z"), point(0, 1, "2199-12-31T23:59:59Z")]
  expect correlation_of(1 << 32, points).show(0xffff_ffff, 0xffff_ffff) == "out of range by 0"
}

test "points that are impossible, tied or out of order are refused" {
  first = point(10, 0, "2020-01-01T00:00:00Z")
  next = each(
    point(20, 4, "2020-01-01T00:00:10Z"),
    point(20, 0, "2020-01-01T23:59:60Z"),
    point(10, 0, "2020-01-01T00:00:10Z"),
    point(20, 0, "2020-01-01T00:00:00Z"),
    point(9, 0, "2020-01-01T00:00:10Z"),
    point(20, 0, "2019-01-01T00:00:00Z"),
  )

  expect Correlation.of(4, 0, leap_in_2016(), [first, next]) is none
}

// A plain model, which walks a wall clock forward one second at a time. It starts 20 seconds before
// the end of 2016, which had a leap second.
fn wall_clock(nanos_since_start: Int) -> Text {
  var date = "2016-12-31", hour = 23, minute = 59, seconds = 40
  for _ in 0..nanos_since_start / 1_000_000_000 {
    seconds += 1
    if seconds < (if date == "2016-12-31" { 61 } else { 60 }) { continue }
    seconds = 0
    minute = (minute + 1) % 60
    if minute == 0 { hour = (hour + 1) % 24 }
    date = "2017-01-01"
  }

  fraction = (nanos_since_start % 1_000_000_000).zero_pad(9)
  "{date}T{hour.zero_pad(2)}:{minute.zero_pad(2)}:{seconds.zero_pad(2)}.{fraction}Z"
}

type Ticks = Int where 1 <= it <= 40
type Tenths = Int where 1 <= it <= 100
type SmallModulus = Int where 1 <= it <= 7
type SmallSpan = u32 where it <= 30
type Gaps = List<(Ticks, Tenths)> where it.size <= 5

test "every reading around a leap second matches a plain model" (
  modulus: SmallModulus,
  gaps: Gaps,
  some_span: SmallSpan,
) {
  span = each(0, some_span)
  var measured = List<(Int, Int)>(), ticks = 0, nanos = 0
  for (more_ticks, more_tenths) in gaps {
    ticks += more_ticks
    nanos += more_tenths * 100_000_000
    measured.push((ticks, nanos))
  }

  points = measured.map(((t, n)) => point(u32(t / modulus), u32(t % modulus), wall_clock(n)))
  correlation = correlation_of(modulus, points, span)
  for now in 0..ticks + 40 {
    shown = correlation.show(u32(now / modulus), u32(now % modulus))
    expected = match measured.filter(((t, _)) => t <= now).reversed() {
      [] => "no point"
      [(t, n), ..] => {
        since = match measured.last_where(((t0, _)) => t0 < t and t - t0 >= span * modulus) {
          some((t0, n0)) => (now - t) * (n - n0) / (t - t0)
          none => (now - t) * 1_000_000_000 / modulus
        }

        "{wall_clock(n + since)} by {t / modulus}"
      }
    }

    expect shown == expected
  }
}

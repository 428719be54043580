import ./correlation { Correlation, point }
import ./counters { Modulus }
import ./leaps { LeapTable }

// The last three cells of a point's row, on a clock with no span and a tolerance of 0.
fn cells(shown: Point, in_use: [Point], modulus: Modulus = 1_000) -> Text {
  leaps = LeapTable.of([]) else panic("that's a table")
  correlation = Correlation.of(modulus, 0, leaps, copy in_use) else panic("those are in order")
  row_for(shown, Calibration(correlation, 0))[3..].join(",")
}

test "a drift is rounded toward zero, and has a sign only if it's still below zero" {
  (time, expected) = each(
    ("00:00:09.999999991", "unjudged,-0.000000009,0.000"),
    ("00:00:09.99999999", "unjudged,-0.000000010,-0.001"),
    ("00:00:09.999999981", "unjudged,-0.000000019,-0.001"),
    ("00:00:10.000000019", "unjudged,0.000000019,0.001"),
  )

  points = [point(0, 0, "2026-03-01T00:00:00Z"), point(10, 0, "2026-03-01T{time}Z")]
  expect cells(points[1], points) == expected
}

test "a point has no step if no point in use is before it" {
  first = point(5, 0, "2026-03-01T00:00:00Z")
  expect cells(first, []) == "set_aside,,"
  expect cells(first, [point(5, 1, "2020-01-01T00:00:00Z")]) == "set_aside,,"
  expect cells(first, [first]) == "unjudged,,"
}

test "the wildest drift is written whole, and the points after it have no step" {
  points = [
    point(0, 0, "1972-01-01T00:00:00Z"),
    point(0, 1, "2199-12-31T23:59:58Z"),
    point(0, 2, "2199-12-31T23:59:59Z"),
  ]

  expect cells(points[1], points, 1 << 32)
    == "unjudged,7195046398.000000000,30902488972612599807000000.000"
  expect cells(points[2], points, 1 << 32) == "suspect,,4294967295000000.000"
  expect cells(points[2], points[..2], 1 << 32) == "set_aside,,"
}

test "a point that's set aside may step back by the whole range of times" {
  last = point(0, 0, "2199-12-31T23:59:58Z")
  expect cells(point(1, 0, "1972-01-01T00:00:00Z"), [last]) == "set_aside,-7195046399.000000000,"
}

// Converts a clock reading to UTC.
//
// Each point begins a *segment*, which lasts until the next point's reading. A segment's time
// starts at its point, and runs at the rate that the clock kept between that point and its
// *baseline*: the latest earlier point that's at least `min_drift_span` coarse counts before it. A
// point that has no baseline, such as the first, runs at one second for each coarse count.
import ./counters { Modulus, Reading }
import ./leaps { LeapTable }
import ./utc { Day, second, Utc }

// A clock reading, and the UTC time that was measured for it on the ground.
pub data Point { reading: Reading, utc: Utc }

// Between two points, both the clock and UTC have to advance.
pub fn Point.precedes(self, other: Point) -> Bool {
  @reading.is_before(other.reading) and @utc.is_before(other.utc)
}

// Everything that a conversion depends on.
pub type Correlation {
  pub readonly modulus: Modulus,
  pub readonly min_drift_span: u32,
  pub readonly leaps: LeapTable,
  pub readonly points: List<Point>,
}
  claim are_sound(@points, @modulus, @leaps.days)

// Every point is a valid reading at a time that happened, and they advance in both.
pub spec fn are_sound(points: [Point], modulus: Int, leap_days: [Day]) -> Bool {
  (every point in points { point.is_possible(modulus, leap_days) }) and every j in 0..points.size {
    every i in 0..j { points[j].is_later_than(points[i]) }
  }
}

pub spec fn Point.is_possible(self, modulus: Int, leap_days: [Day]) -> Bool {
  @reading.fine < modulus and (@utc.nanos < 86_400 * second or leap_days.has(@utc.day))
}

pub spec fn Point.is_later_than(self, other: Point) -> Bool {
  (@reading.coarse, @reading.fine) > (other.reading.coarse, other.reading.fine)
    and (@utc.day, @utc.nanos) > (other.utc.day, other.utc.nanos)
}

// Returns none unless every point is possible, and each precedes the next.
pub fn Correlation.of(
  modulus: Modulus,
  min_drift_span: u32,
  take leaps: LeapTable,
  take points: List<Point>,
) -> Correlation? {
  claim never panics
  claim (result is not none) == are_sound(old points, modulus, (old leaps).days)
  claim if result is some(made) {
    made.modulus == modulus
      and made.min_drift_span == min_drift_span
      and made.leaps.days == (old leaps).days
      and made.points == old points
  }

  if not points.all(point => point.reading.is_valid(modulus) and leaps.has(point.utc)) {
    return none
  }

  for next in 1..points.size {
    if not points[next - 1].precedes(points[next]) { return none }
  }

  Correlation { modulus, min_drift_span, leaps, points }
}

pub type Conversion =
  | timed(Point, Utc)
  | invalid              // The fine counter is at or above the modulus.
  | no_point             // Every point is later than the reading.
  | out_of_range(Point)  // The time would be after the year 2199.

pub fn Correlation.convert(self, reading: Reading) -> Conversion {
  claim never panics
  claim (result is :invalid) == (reading.fine >= @modulus)
  claim (result is :no_point)
    == (reading.fine < @modulus and every point in @points { reading.is_before(point.reading) })
  claim every index in 0..@points.size {
    if reading.fine < @modulus and @is_latest_point(index, reading) {
      @is_right(result, index, reading)
    }
  }

  claim result is :invalid | :no_point
    or any index in 0..@points.size { @is_latest_point(index, reading) }

  if not reading.is_valid(@modulus) { return :invalid }
  index = @find_segment(reading) else return :no_point

  point = @points[index]
  elapsed = @extrapolate(index, reading)
  if elapsed >= @leaps.end() { return :out_of_range(point) }
  :timed(point, @leaps.to_utc(Int(elapsed)))
}

// The number of the latest point at or before the reading.
pub fn Correlation.find_segment(self, reading: Reading) -> Int? {
  reached = @points.partition_point(point => not reading.is_before(point.reading))
  if reached == 0 { none } else { reached - 1 }
}

// A point's *step*: its time, minus the time that the segment of point number `index` would give
// its reading, in nanoseconds. Returns none if that time would be out of range.
pub fn Correlation.step_from(self, index: Int, point: Point) -> Int? {
  require 0 <= index < @points.size, not point.reading.is_before(@points[index].reading)
  require point.reading.fine < @modulus
  claim result == @step_in_segment(index, point)

  expected = @extrapolate(index, point.reading)
  if expected >= @leaps.end() { return none }
  @leaps.to_elapsed(point.utc) - Int(expected)
}

// How much longer than a second a count lasts in the segment of point number `index`, in parts per
// billion, rounded toward zero. Returns none if the segment's rate isn't measured.
pub fn Correlation.drift_ppb(self, index: Int) -> i128? {
  require 0 <= index < @points.size
  claim result == @drift_in_segment(index)

  (point, baseline) = (@points[index], @points[try @find_baseline(index)])
  nanos = @leaps.to_elapsed(point.utc) - @leaps.to_elapsed(baseline.utc)
  ticks = point.reading.ticks(@modulus) - baseline.reading.ticks(@modulus)
  (i128(nanos) * @modulus - ticks * second) / ticks
}

// The elapsed time of a reading in the segment of point number `index`. It's rounded down to the
// nanosecond, so that a packet is never moved into a second that it hadn't reached.
fn Correlation.extrapolate(self, index: Int, reading: Reading) -> i128 {
  require 0 <= index < @points.size, not reading.is_before(@points[index].reading)
  require reading.fine < @modulus
  claim result == @elapsed_in_segment(index, reading)
  claim result >= @leaps.elapsed_at(@points[index].utc)

  point = @points[index]
  (start, start_ticks) = (@leaps.to_elapsed(point.utc), point.reading.ticks(@modulus))
  ticks = reading.ticks(@modulus) - start_ticks
  earlier = @find_baseline(index) else return start + ticks * second / @modulus

  baseline = @points[earlier]
  proof leaps.order_is_kept(@leaps, baseline.utc, point.utc)
  measured_nanos = start - @leaps.to_elapsed(baseline.utc)
  measured_ticks = start_ticks - baseline.reading.ticks(@modulus)
  start + ticks * measured_nanos / measured_ticks
}

// This runs for each packet, and all of a clock's points may be within the span, so it's a binary
// search.
pub fn Correlation.find_baseline(self, index: Int) -> Int? {
  require 0 <= index < @points.size
  claim result == @baseline_of(index)

  reading = @points[index].reading
  coarse = try u32.of(Int(reading.coarse) - @min_drift_span)
  latest = Reading { coarse, fine: reading.fine }

  // With a span of 0, it's always the point just before, which saves the search.
  if index > 0 and not latest.is_before(@points[index - 1].reading) { return index - 1 }

  far_enough = @points[..index].partition_point(point => not latest.is_before(point.reading))
  if far_enough == 0 { none } else { far_enough - 1 }
}

// The rest of this file says what a conversion has to be. None of it runs.

// Whether this is the latest point at or before the reading.
pub spec fn Correlation.is_latest_point(self, index: Int, reading: Reading) -> Bool {
  0 <= index < @points.size
    and not reading.is_before(@points[index].reading)
    and every later in index + 1..@points.size { reading.is_before(@points[later].reading) }
}

spec fn Correlation.ticks_between(self, from: Reading, to: Reading) -> Int {
  (Int(to.coarse) - from.coarse) * @modulus + (Int(to.fine) - from.fine)
}

// The latest of the points before number `index` that's at least the span before it.
pub spec fn Correlation.baseline_of(self, index: Int) -> Int? {
  @points[..index].find_last_where(earlier => {
    @ticks_between(earlier.reading, @points[index].reading) >= @min_drift_span * @modulus
  })
}

pub spec fn Correlation.elapsed_in_segment(self, index: Int, reading: Reading) -> Int {
  point = @points[index]
  start = @leaps.elapsed_at(point.utc)
  ticks = @ticks_between(point.reading, reading)
  earlier = @baseline_of(index) else return start + ticks * second / @modulus

  baseline = @points[earlier]
  start
    + ticks * (start - @leaps.elapsed_at(baseline.utc))
      / @ticks_between(baseline.reading, point.reading)
}

pub spec fn Correlation.step_in_segment(self, index: Int, point: Point) -> Int? {
  expected = @elapsed_in_segment(index, point.reading)
  if expected < @leaps.end() { @leaps.elapsed_at(point.utc) - expected } else { none }
}

pub spec fn Correlation.drift_in_segment(self, index: Int) -> Int? {
  (point, baseline) = (@points[index], @points[try @baseline_of(index)])
  ticks = @ticks_between(baseline.reading, point.reading)
  ((@leaps.elapsed_at(point.utc) - @leaps.elapsed_at(baseline.utc)) * @modulus - ticks * second)
    / ticks
}

// Whether two correlations differ only in the points after their first `shared`.
pub spec fn Correlation.starts_like(self, other: Correlation, shared: Int) -> Bool {
  @modulus == other.modulus
    and @min_drift_span == other.min_drift_span
    and @leaps.days == other.leaps.days
    and 0 <= shared <= @points.size
    and shared <= other.points.size
    and every i in 0..shared { @points[i] == other.points[i] }
}

spec fn Correlation.is_right(self, conversion: Conversion, index: Int, reading: Reading) -> Bool {
  elapsed = @elapsed_in_segment(index, reading)
  match conversion {
    :timed(point, time) =>
      point == @points[index] and @leaps.has(time) and @leaps.elapsed_at(time) == elapsed
    :out_of_range(point) => point == @points[index] and elapsed >= @leaps.end()
    :invalid | :no_point => false
  }
}

// The harms that must never happen, each stated without the formula above.

// Within one segment, a larger clock reading never gives an earlier time.
pub proof fn time_never_runs_back(correlation: Correlation, smaller: Reading, larger: Reading) {
  require correlation.ticks_between(smaller, larger) >= 0
  claim if correlation.convert(smaller) is :timed(point, first)
      and correlation.convert(larger) is :timed(same, next) {
    point != same or not next.is_before(first)
  }

  if correlation.convert(smaller) is :timed(point, first)
      and correlation.convert(larger) is :timed(same, next)
      and point == same {
    index = correlation.points.partition_point(each => not smaller.is_before(each.reading)) - 1
    elapsed_never_falls(correlation, index, smaller, larger)
    leaps.order_is_kept(correlation.leaps, next, first)
  }
}

proof fn elapsed_never_falls(
  correlation: Correlation,
  index: Int,
  smaller: Reading,
  larger: Reading,
) {
  require 0 <= index < correlation.points.size
  require correlation.ticks_between(correlation.points[index].reading, smaller) >= 0
  require correlation.ticks_between(smaller, larger) >= 0
  claim correlation.elapsed_in_segment(index, smaller)
    <= correlation.elapsed_in_segment(index, larger)

  // The rate is positive, since UTC advances from each point to the next.
  if correlation.baseline_of(index) is some(baseline) {
    leaps.order_is_kept(
      correlation.leaps,
      correlation.points[baseline].utc,
      correlation.points[index].utc,
    )
  }
}

// Adding, correcting or removing points that are later than a reading never changes its conversion.
pub proof fn later_points_have_no_effect(
  a: Correlation,
  b: Correlation,
  shared: Int,
  reading: Reading,
) {
  require a.starts_like(b, shared)
  require every i in shared..a.points.size { a.ticks_between(reading, a.points[i].reading) > 0 }
  require every i in shared..b.points.size { b.ticks_between(reading, b.points[i].reading) > 0 }
  claim a.convert(reading) == b.convert(reading)

  index = a.points.partition_point(each => not reading.is_before(each.reading)) - 1
  if a.convert(reading) is :timed(_, _) | :out_of_range(_) {
    prove a.is_latest_point(index, reading) and index < shared
    prove b.is_latest_point(index, reading)
    segments_agree(a, b, shared, index, reading)
  }
}

// A segment depends only on its own point and the earlier ones.
pub proof fn segments_agree(
  a: Correlation,
  b: Correlation,
  shared: Int,
  index: Int,
  reading: Reading,
) {
  require a.starts_like(b, shared), 0 <= index < shared
  claim a.baseline_of(index) == b.baseline_of(index)
  claim a.elapsed_in_segment(index, reading) == b.elapsed_in_segment(index, reading)
}

// A point's step is how far it is from the time that a packet at its reading would get, if there
// were only the earlier points.
pub proof fn step_is_from_earlier_points(
  correlation: Correlation,
  earlier: Correlation,
  point: Point,
) {
  spec count = earlier.points.size

  require correlation.starts_like(earlier, count), count > 0
  require point.reading.fine < correlation.modulus,
    correlation.points[count - 1].reading.is_before(point.reading)

  claim correlation.step_in_segment(count - 1, point) == match earlier.convert(point.reading) {
    :timed(_, time) =>
      some(correlation.leaps.elapsed_at(point.utc) - correlation.leaps.elapsed_at(time))
    else => none
  }

  segments_agree(correlation, earlier, count, count - 1, point.reading)
}

// A packet that was sent at a point's own reading gets the time that was measured for it.
pub proof fn points_are_exact(correlation: Correlation, index: Int) {
  require 0 <= index < correlation.points.size
  claim correlation.convert(correlation.points[index].reading)
    == :timed(correlation.points[index], correlation.points[index].utc)
}

// A packet that was sent during an inserted second gets 23:59:60 on that day, with its fraction.
pub proof fn leap_second_is_kept(
  correlation: Correlation,
  index: Int,
  reading: Reading,
  day: Day,
  fraction: Int,
) {
  require reading.fine < correlation.modulus, correlation.is_latest_point(index, reading)
  require correlation.leaps.days.has(day), 0 <= fraction < second
  require correlation.elapsed_in_segment(index, reading)
    == correlation.leaps.elapsed_at(Utc { day, nanos: 0 }) + 86_400 * second + fraction
  claim correlation.convert(reading) is :timed(_, time)
    and time.written(9) == utc.written_date(day) + "T23:59:60." + zero_padded(fraction, 9) + "Z"

  if correlation.convert(reading) is :timed(_, time) {
    leaps.leap_second_reads_60(correlation.leaps, day, fraction, time)
    utc.leap_second_is_written_60(time, 9)
  }
}

// Judges a clock's points in use against its tolerance, `max_step_us`.
//
// A point is *suspect* if it's further than that from where the points before it would put it. So
// is each segment whose rate is measured across such a point. A Correlation knows nothing of the
// tolerance, which therefore can't change a time.
import ./correlation { Correlation }
import ./counters { Reading }

const microsecond = 1_000

// What gives a clock's readings their times and statuses, with or without a tolerance.
pub type Calibration {
  pub readonly correlation: Correlation,
  pub readonly max_step_us: u32?,

  // Whether each point's segment is suspect, so that a packet needn't look through the span.
  suspect_segments: List<Bool>,
}
  claim @suspect_segments.size == @correlation.points.size
  claim every index in 0..@suspect_segments.size {
    @suspect_segments[index] == has_suspect_rate(@correlation, @max_step_us, index)
  }

pub fn Calibration.new(take correlation: Correlation, max_step_us: u32?) -> Calibration {
  claim never panics
  claim identical(result.correlation, old correlation) and result.max_step_us == max_step_us

  var suspect_segments = List<Bool>(), latest_suspect: Int? = none
  for index in 0..correlation.points.size {
    invariant if latest_suspect is some(suspect) {
      0 <= suspect < index and is_out_of_tolerance(correlation, max_step_us, suspect)
    }

    invariant every done in 0..index {
      if is_out_of_tolerance(correlation, max_step_us, done) {
        latest_suspect is some(suspect) and done <= suspect
      }
    }

    if is_suspect_point(correlation, max_step_us, index) { latest_suspect = index }
    suspect_segments.push(
      latest_suspect is some(suspect)
        and correlation.find_baseline(index) is some(baseline)
        and baseline < suspect
    )
  }

  Calibration { correlation, max_step_us, suspect_segments }
}

// Until a rate has been measured, a step is mostly the clock's own drift, so it isn't judged.
pub fn can_judge(correlation: Correlation, index: Int) -> Bool {
  require 0 <= index < correlation.points.size

  index > 0 and correlation.find_baseline(index - 1) is not none
}

pub fn is_suspect_point(correlation: Correlation, max_step_us: u32?, index: Int) -> Bool {
  require 0 <= index < correlation.points.size
  claim result == is_out_of_tolerance(correlation, max_step_us, index)

  limit = max_step_us else return false
  if not can_judge(correlation, index) { return false }

  step = correlation.step_from(index - 1, correlation.points[index]) else return true
  step.abs() > Int(limit) * microsecond
}

// Whether a packet with this reading is suspect, if it gets a time.
pub fn Calibration.is_suspect(self, reading: Reading) -> Bool {
  claim never panics
  claim result == any index in 0..@correlation.points.size {
    @correlation.is_latest_point(index, reading)
      and has_suspect_rate(@correlation, @max_step_us, index)
  }

  if @max_step_us is none { return false }
  @correlation.find_segment(reading) is some(index) and @suspect_segments[index]
}

// The rest of this file says what's suspect. None of it runs.

pub spec fn is_out_of_tolerance(correlation: Correlation, max_step_us: u32?, index: Int) -> Bool {
  limit = max_step_us else return false
  1 <= index < correlation.points.size
    and correlation.baseline_of(index - 1) is not none
    and match correlation.step_in_segment(index - 1, correlation.points[index]) {
      some(nanos) => nanos > limit * 1_000 or nanos < limit * -1_000
      none => true
    }
}

// Whether a point after this one's baseline, up to and including itself, is suspect.
spec fn has_suspect_rate(correlation: Correlation, max_step_us: u32?, index: Int) -> Bool {
  0 <= index < correlation.points.size
    and correlation.baseline_of(index) is some(baseline)
    and any across in baseline + 1..index + 1 {
      is_out_of_tolerance(correlation, max_step_us, across)
    }
}

// Adding, correcting or removing points that are later than a reading never makes it suspect, or
// clears it.
pub proof fn later_points_change_no_status(
  a: Calibration,
  b: Calibration,
  shared: Int,
  reading: Reading,
) {
  require a.max_step_us == b.max_step_us, a.correlation.starts_like(b.correlation, shared)
  require every i in shared..a.correlation.points.size {
    reading.is_before(a.correlation.points[i].reading)
  }

  require every i in shared..b.correlation.points.size {
    reading.is_before(b.correlation.points[i].reading)
  }

  claim a.is_suspect(reading) == b.is_suspect(reading)

  prove every i in 0..shared {
    a.correlation.baseline_of(i) == b.correlation.baseline_of(i)
      and is_out_of_tolerance(a.correlation, a.max_step_us, i)
        == is_out_of_tolerance(b.correlation, b.max_step_us, i)
  } by {
    correlation.segments_agree(a.correlation, b.correlation, shared, i, reading)
    if i > 0 {
      correlation.segments_agree(
        a.correlation,
        b.correlation,
        shared,
        i - 1,
        a.correlation.points[i].reading,
      )
    }
  }
}

// A packet that goes through a suspect point is never passed as `ok`.
pub proof fn suspect_point_taints_its_packets(
  calibration: Calibration,
  index: Int,
  reading: Reading,
) {
  require calibration.correlation.is_latest_point(index, reading)
  require is_out_of_tolerance(calibration.correlation, calibration.max_step_us, index)
  claim calibration.is_suspect(reading)
}

import ./correlation { Point }
import ./leaps { LeapTable }
import ./utc { Utc }

// A clock with no fine ticks. Each point is its count, and its nanoseconds into 2026.
fn calibration_of(points: [(Int, Int)], span: u32, max_step_us: u32?) -> Calibration {
  leaps = LeapTable.of([]) else panic("that's a table")
  new_year = leaps.to_elapsed(Utc { day: 20_454, nanos: 0 })
  made = points.map(((count, nanos)) => Point {
    reading: whole_count(count),
    utc: leaps.to_utc(new_year + nanos),
  })

  Calibration(Correlation.of(1, span, leaps, made) else panic("those are in order"), max_step_us)
}

fn whole_count(count: Int) -> Reading { Reading { coarse: u32(count), fine: 0 } }

test "a step of exactly the tolerance isn't suspect, and a nanosecond more is, either way" {
  (limit, sign, excess) = (each(0, 2_000, 0xffff_ffff), each(1, -1), each(0, 1))
  step = sign * (limit * 1_000 + excess)
  points = [(0, 0), (10_000, 10_000 * utc.second), (20_000, 20_000 * utc.second + step)]
  expect calibration_of(points, 0, u32(limit)).is_suspect(whole_count(20_000)) == (excess == 1)
  expect not calibration_of(points, 0, u32(limit)).is_suspect(whole_count(19_999))
  expect not calibration_of(points, 0, none).is_suspect(whole_count(20_000))
}

test "a point isn't judged until the one before it has a measured rate" {
  points = [(0, 0), (10, 99 * utc.second), (20, 100 * utc.second), (30, 900 * utc.second)]
  (span, first_judged) = each((0, 20), (10, 20), (11, 30), (20, 30), (21, 99))
  calibration = calibration_of(points, u32(span), 0)
  for (count, _) in points {
    expect calibration.is_suspect(whole_count(count)) == (count >= first_judged)
  }
}

test "a point is suspect under any tolerance if a packet there would be out of range" {
  century = 36_524 * utc.ordinary_day
  calibration = calibration_of([(0, 0), (1, century), (2, century + utc.second)], 0, 0xffff_ffff)
  expect calibration.correlation.step_from(1, calibration.correlation.points[2]) is none
  expect calibration.is_suspect(whole_count(2))
}

type Counts = Int where 1 <= it <= 6
type Jitter = Int where -2 <= it <= 2
type SmallSpan = u32 where it <= 12
type SmallLimit = u32 where it <= 4
type Gaps = List<(Counts, Jitter)> where it.size <= 9

// The model is written from README.md, and keeps nothing from one point to the next.
test "every reading's status matches a plain model" (
  gaps: Gaps,
  span: SmallSpan,
  limit: SmallLimit,
) {
  var points = List<(Int, Int)>(), count = 0
  for (more, jitter) in gaps {
    count += more
    points.push((count, count * utc.second + (jitter + 2) * 1_000))
  }

  calibration = calibration_of(points, span, limit)
  for now in 0..count + 2 {
    expected = points.last_where(point => point.0 <= now) is some(own)
      and model_baseline(points, span, own) is some(baseline)
      and points.any(point => {
        baseline.0 < point.0 <= own.0 and model_is_suspect(points, span, limit, point)
      })

    expect calibration.is_suspect(whole_count(now)) == expected
  }
}

fn model_baseline(points: [(Int, Int)], span: Int, own: (Int, Int)) -> (Int, Int)? {
  points.last_where(point => point.0 < own.0 and own.0 - point.0 >= span)
}

fn model_is_suspect(points: [(Int, Int)], span: Int, limit: Int, own: (Int, Int)) -> Bool {
  previous = points.last_where(point => point.0 < own.0) else return false
  baseline = model_baseline(points, span, previous) else return false
  since = (own.0 - previous.0) * (previous.1 - baseline.1) / (previous.0 - baseline.0)
  (own.1 - previous.1 - since).abs() > limit * 1_000
}

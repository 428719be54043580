// The download of a clock's points, with each one's status, step and drift.
import csv
import decimal
import server/http { Request, SignedIn }
import server/verbs { Verbs }
import ./access
import ./correlation { Point }
import ./downloads
import ./route_options
import ./stored_points
import ./tolerance { Calibration }

pub fn add_routes(edit router: http.Router<Text>) {
  router.with(route_options.heavy, group => {
    group.stream("GET /clocks/:clock/points.csv", download)
  })
}

const headings: List<Text> = ["coarse", "fine", "utc", "status", "step_s", "drift_ppm"]

const rows_per_batch = 1_000

fn download(caller: SignedIn<Text>, edit out: http.Stream, request: Request, clock: Str) {
  // It sends all of the points of the clock that was asked for, judged by that clock's own
  // settings.
  claim before send_rows(_, _, sent, used) {
    stored_points.all_points(_, _, clock) returned sent
      and stored_points.calibration(_, _, clock) returned used
  }

  // The sheet is only taken as written if its rows were sent to the end.
  claim downloads.write_sheet never returned _ or send_rows returned _

  viewer = access.viewer_for(caller)
  downloads.send(
    caller,
    edit out,
    request,
    "points.csv",
    headings,
    state => (
      stored_points.all_points(state, viewer, clock),
      stored_points.calibration(state, viewer, clock),
    ),
    ((points, calibration), to, sheet) => send_rows(edit to, edit sheet, points, calibration),
  )
}

fn send_rows(
  edit to: http.BodyWriter,
  edit sheet: csv.Writer,
  points: [Point],
  calibration: Calibration,
) {
  // Each point gets one row, in order.
  claim if succeeds {
    row_for.calls.size == points.size and downloads.send_batch never failed
  }

  claim before row_for(point, used) {
    row_for.calls.size < points.size
      and point == points[row_for.calls.size]
      and identical(used, calibration)
  }

  // With no points there's still one batch, which sends the headings.
  for first in 0..max(points.size, 1) by rows_per_batch {
    invariant row_for.calls.size == min(first, points.size)

    for point in points[first..].first_items(rows_per_batch) {
      sheet.write_row(row_for(point, calibration))
    }

    downloads.send_batch(edit to, edit sheet)
  }
}

fn row_for(point: Point, calibration: Calibration) -> List<Text> {
  (status, step, drift) = findings(point, calibration)
  step_s: Text = if step is some(nanos) { decimal.text(nanos, 9) } else { "" }
  drift_ppm: Text = if drift is some(per_billion) { decimal.text(per_billion, 3) } else { "" }
  ["{point.reading.coarse}", "{point.reading.fine}", "{point.utc}", "{status}", step_s, drift_ppm]
}

type Status = ok | suspect | unjudged | set_aside

// A stored point's status, its step in nanoseconds, and its drift in parts per billion.
fn findings(point: Point, calibration: Calibration) -> (Status, Int?, i128?) {
  claim are_right(result.0, result.1, result.2, point, calibration)

  // With a tolerance, an `ok` point has a step within it, and the point before has a measured rate.
  claim if result.0 is :ok and calibration.max_step_us is some(limit) {
    result.1 is some(nanos)
      and limit * -1_000 <= nanos <= limit * 1_000
      and any own in 1..calibration.correlation.points.size {
        calibration.correlation.points[own] == point
          and calibration.correlation.drift_in_segment(own - 1) is not none
      }
  }

  correlation = calibration.correlation

  // A point that's in use begins its own segment, so any other is set aside.
  index = correlation.find_segment(point.reading) else return (:set_aside, none, none)
  if correlation.points[index] != point {
    return (:set_aside, correlation.step_from(index, point), none)
  }

  status: Status = if tolerance.is_suspect_point(correlation, calibration.max_step_us, index) {
    :suspect
  } else if calibration.max_step_us is none or tolerance.can_judge(correlation, index) {
    :ok
  } else {
    :unjudged
  }

  step = if index == 0 { none } else { correlation.step_from(index - 1, point) }
  (status, step, correlation.drift_ppb(index))
}

// What a point's findings have to be. This doesn't run.
spec fn are_right(
  status: Status,
  step: Int?,
  drift: i128?,
  point: Point,
  calibration: Calibration,
) -> Bool {
  correlation = calibration.correlation
  own = correlation.points.find_last_where(other => not point.reading.is_before(other.reading))
  if own is some(index) and correlation.points[index] == point {
    is_suspect = tolerance.is_out_of_tolerance(correlation, calibration.max_step_us, index)
    is_unjudged = calibration.max_step_us is not none
      and (index == 0 or correlation.baseline_of(index - 1) is none)
    status == (if is_unjudged { :unjudged } else if is_suspect { :suspect } else { :ok })
      and (if index == 0 {
        step is none
      } else {
        step == correlation.step_in_segment(index - 1, point)
      })
      and drift == correlation.drift_in_segment(index)
  } else {
    status == :set_aside
      and (if own is some(index) {
        step == correlation.step_in_segment(index, point)
      } else {
        step is none
      })
      and drift is none
  }
}

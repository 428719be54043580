// The download of a clock's points, with each one's status, step and drift.
import csv
import decimal
import server/http { Request, SignedIn }
import server/sheets
import server/verbs { Verbs }
import ./access
import ./correlation { Point }
import ./route_options
import ./sessions
import ./tolerance { Judged }
import ./transfers

pub fn add_routes(edit router: http.Router<Text>) {
  router.with(route_options.heavy, group => {
    group.stream("GET /clocks/:clock/points.csv", download_in_turn)
  })
}

const headings: List<Text> = ["coarse", "fine", "utc", "status", "step_s", "drift_ppm"]

const rows_per_batch = 1_000

fn download_in_turn(caller: SignedIn<Text>, edit out: http.Stream, request: Request, clock: Str) {
  transfers.in_turn(caller, :download, () => download(caller, edit out, request, clock))
}

// The clock, its points and the leap seconds are read once, so every row agrees.
fn download(caller: SignedIn<Text>, edit out: http.Stream, request: Request, clock: Str) {
  // It sends all of the points of the clock that was asked for, judged by that clock's own
  // settings.
  claim before send_rows(_, _, sent, used) {
    access.all_points(_, _, clock) returned sent and access.judged(_, _, clock) returned used
  }

  viewer = access.viewer_for(caller)
  (points, judged) = sessions.read(caller, request, state => {
    (access.all_points(state, viewer, clock), access.judged(state, viewer, clock))
  })

  // No cell has text that a user wrote, so none can run as a formula.
  var sheet = csv.Writer.for_programs(',')
  out.send_with(sheets.download("points.csv", copy sheet), to => {
    // Hiding a failure would leave a short report that looked whole.
    claim if succeeds { send_rows returned _ }

    sheet.write_row(headings)
    send_rows(edit to, edit sheet, points, judged)
  })
}

fn send_rows(edit to: http.BodyWriter, edit sheet: csv.Writer, points: [Point], judged: Judged) {
  // Each point gets one row, in order.
  claim if succeeds {
    row_for.calls.size == points.size and http.BodyWriter.add never failed
  }

  claim before row_for(point, used) {
    row_for.calls.size < points.size
      and point == points[row_for.calls.size]
      and identical(used, judged)
  }

  // Each batch gets its own check that the session hasn't ended.
  claim before http.BodyWriter.add(_, _) {
    last http.BodyWriter.still_signed_in returned :yes
      and http.BodyWriter.still_signed_in.calls.size == http.BodyWriter.add.calls.size + 1
  }

  // With no points there's still one batch, which sends the headings.
  for first in 0..max(points.size, 1) by rows_per_batch {
    invariant row_for.calls.size == min(first, points.size)
    invariant http.BodyWriter.still_signed_in.calls.size == http.BodyWriter.add.calls.size

    sessions.check_download(edit to)
    for point in points[first..].first_items(rows_per_batch) {
      sheet.write_row(row_for(point, judged))
    }

    to.add(sheet.take_text())
  }
}

fn row_for(point: Point, judged: Judged) -> List<Text> {
  (status, step, drift) = findings(point, judged)
  step_s: Text = if step is some(nanos) { decimal.text(nanos, 9) } else { "" }
  drift_ppm: Text = if drift is some(per_billion) { decimal.text(per_billion, 3) } else { "" }
  ["{point.reading.coarse}", "{point.reading.fine}", "{point.utc}", "{status}", step_s, drift_ppm]
}

type Status = ok | suspect | unjudged | set_aside

// A stored point's status, its step in nanoseconds, and its drift in parts per billion.
fn findings(point: Point, judged: Judged) -> (Status, Int?, i128?) {
  claim are_right(result.0, result.1, result.2, point, judged)

  // With a tolerance, an `ok` point has a step within it, and the point before has a measured rate.
  claim if result.0 is :ok and judged.max_step_us is some(limit) {
    result.1 is some(nanos)
      and limit * -1_000 <= nanos <= limit * 1_000
      and any own in 1..judged.correlation.points.size {
        judged.correlation.points[own] == point
          and judged.correlation.drift_in_segment(own - 1) is not none
      }
  }

  clock = judged.correlation

  // A point that's in use begins its own segment, so any other is set aside.
  index = clock.find_segment(point.reading) else return (:set_aside, none, none)
  if clock.points[index] != point { return (:set_aside, clock.step_from(index, point), none) }

  status: Status = if tolerance.is_suspect_point(clock, judged.max_step_us, index) {
    :suspect
  } else if judged.max_step_us is none or tolerance.can_judge(clock, index) {
    :ok
  } else {
    :unjudged
  }

  step = if index == 0 { none } else { clock.step_from(index - 1, point) }
  (status, step, clock.drift_ppb(index))
}

// What a point's findings have to be. This doesn't run.
spec fn are_right(status: Status, step: Int?, drift: i128?, point: Point, judged: Judged) -> Bool {
  clock = judged.correlation
  own = clock.points.find_last_where(other => not point.reading.is_before(other.reading))
  if own is some(index) and clock.points[index] == point {
    is_suspect = tolerance.is_out_of_tolerance(clock, judged.max_step_us, index)
    is_unjudged =
      judged.max_step_us is not none and (index == 0 or clock.baseline_of(index - 1) is none)
    status == (if is_unjudged { :unjudged } else if is_suspect { :suspect } else { :ok })
      and (if index == 0 { step is none } else { step == clock.step_in_segment(index - 1, point) })
      and drift == clock.drift_in_segment(index)
  } else {
    status == :set_aside
      and (if own is some(index) {
        step == clock.step_in_segment(index, point)
      } else {
        step is none
      })
      and drift is none
  }
}

// Reads a clock's stored points, and builds what converts its readings.
import ./access { inside, Viewer }
import ./correlation { Correlation, Point }
import ./counters { Reading }
import ./sound_points
import ./state { ClockKey, PointKey, reading_of, State }
import ./tolerance { Calibration }

// Which of a clock's points to read.
pub type Selection = all_points | points_in_use

pub fn points_of(
  state: State,
  viewer: Viewer,
  clock_key: ClockKey,
  selection: Selection,
) -> List<Point> {
  claim sound_points.are_points_of(result, state, clock_key, selection)

  var points = List<Point>()
  for row in state.points.all().under(clock_key) {
    invariant every point in points { sound_points.is_stored(state, clock_key, point, selection) }
    invariant every key: PointKey {
      if key.0 == clock_key.0 and key.1 == clock_key.1 and state.points.row(key) is some(stored) {
        if _rest.rows_left().has(key) {
          every point in points {
            point.reading.is_before(Reading { coarse: key.2, fine: key.3 })
          }
        } else if sound_points.is_selected(stored, selection) {
          points.has(sound_points.point_at(key, stored))
        }
      }
    }

    invariant every j in 0..points.size {
      every i in 0..j { points[i].reading.is_before(points[j].reading) }
    }

    point = viewer.open(row.value())
    if selection is :all_points or not point.is_set_aside {
      points.push(Point { reading: reading_of(row.key()), utc: point.utc })
    }
  }

  points
}

// The points of one of the viewer's clocks, including those that are set aside.
pub fn all_points(state: State, viewer: Viewer, clock_id: Str) -> List<Point> {
  claim if succeeds {
    sound_points.are_points_of(result, state, (viewer.analyst(), clock_id), :all_points)
  }

  (key, _) = access.clock(state, viewer, clock_id)
  points_of(state, viewer, key, :all_points)
}

// The calibration of one of the viewer's clocks, from its points in use.
pub fn calibration(state: State, viewer: Viewer, clock_id: Str) -> Calibration {
  spec asked = (viewer.analyst(), clock_id)
  claim succeeds == (state.clocks.row(asked) is not none)
  claim if succeeds {
    state.clocks.row(asked) is some(stored)
      and result.correlation.modulus == inside(stored).format.fine_modulus
      and result.max_step_us == inside(stored).max_step_us
      and result.correlation.min_drift_span == inside(stored).min_drift_span
      and result.correlation.leaps.days == sound_points.leap_days(state, viewer.analyst())
      and sound_points.are_points_of(result.correlation.points, state, asked, :points_in_use)
  }

  // So the panic below can't happen in any state that the routes can reach.
  claim if sound_points.are_possible(state) and sound_points.are_in_order(state) {
    Correlation.of never returned none
  }

  (key, onboard) = access.clock(state, viewer, clock_id)
  points = points_of(state, viewer, key, :points_in_use)
  correlation = Correlation.of(
    onboard.format.fine_modulus,
    onboard.min_drift_span,
    access.leap_table(state, viewer),
    points,
  ) else panic("`State.rules` keeps a clock's points possible and in order")

  Calibration(correlation, onboard.max_step_us)
}

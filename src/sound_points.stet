// What's true of the stored points and leap seconds, after any sequence of changes. None of this
// runs.
import server/private_rows { Private }
import ./access { inside }
import ./correlation { Point }
import ./counters { Reading }
import ./leaps
import ./state { ClockKey, PointKey, State }
import ./utc { Day, Utc }

pub spec fn point_at(key: PointKey, stored: Private<Utc>) -> Point {
  Point { reading: Reading { coarse: key.2, fine: key.3 }, utc: inside(stored) }
}

pub spec fn leap_days(state: State, analyst: Text) -> [Day] {
  if state.leap_tables.row(analyst) is some(stored) {
    inside(stored).days
  } else {
    leaps.announced_days
  }
}

// Whether these are all of the clock's stored points and no others, in the order of their readings.
pub spec fn are_points_of(points: [Point], state: State, clock: ClockKey) -> Bool {
  (every point in points { is_stored(state, clock, point) })
    and (every key: PointKey {
      if key.0 == clock.0 and key.1 == clock.1 and state.points.row(key) is some(stored) {
        points.has(point_at(key, stored))
      }
    })
    and every j in 0..points.size {
      every i in 0..j { points[i].reading.is_before(points[j].reading) }
    }
}

pub spec fn is_stored(state: State, clock: ClockKey, point: Point) -> Bool {
  state.points.row((clock.0, clock.1, point.reading.coarse, point.reading.fine)) is some(stored)
    and inside(stored) == point.utc
}

// Whether these are keys of one clock, and `a` has the smaller reading.
pub spec fn comes_before(a: PointKey, b: PointKey) -> Bool {
  a.0 == b.0 and a.1 == b.1 and (a.2, a.3) < (b.2, b.3)
}

// Each point is a valid reading of a stored clock, at a time that its analyst's table allows.
pub spec fn are_possible(state: State) -> Bool {
  every key: PointKey {
    if state.points.row(key) is some(stored) {
      state.clocks.row((key.0, key.1)) is some(clock)
        and point_at(key, stored)
          .is_possible(inside(clock).format.fine_modulus, leap_days(state, key.0))
    }
  }
}

pub proof fn new_state_is_sound() { claim are_possible(State {}) }

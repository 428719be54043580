// What's true of the stored points and leap seconds, after any sequence of changes. None of this
// runs.
import server/private_rows { Private }
import ./access { inside }
import ./correlation { Point }
import ./counters { Reading }
import ./leaps
import ./point_order { neighbours }
import ./state { ClockKey, PointKey, Points, State, StoredPoint }
import ./stored_points { Selection }
import ./utc { Day, Utc }

pub spec fn point_at(key: PointKey, stored: Private<StoredPoint>) -> Point {
  Point { reading: Reading { coarse: key.2, fine: key.3 }, utc: inside(stored).utc }
}

// The time of the point with this key, if there is one and it's in use.
pub spec fn time_in_use(points: Points, key: PointKey) -> Utc? {
  stored = try points.row(key)
  if inside(stored).is_set_aside { none } else { inside(stored).utc }
}

pub spec fn leap_days(state: State, analyst: Text) -> [Day] {
  if state.leap_tables.row(analyst) is some(stored) {
    inside(stored).days
  } else {
    leaps.announced_days
  }
}

// Whether these are all of the clock's selected points and no others, in order of reading.
pub spec fn are_points_of(
  points: [Point],
  state: State,
  clock_key: ClockKey,
  selection: Selection,
) -> Bool {
  (every point in points { is_stored(state, clock_key, point, selection) })
    and (every key: PointKey {
      if key.0 == clock_key.0 and key.1 == clock_key.1 and state.points.row(key) is some(stored) {
        if is_selected(stored, selection) { points.has(point_at(key, stored)) }
      }
    })
    and every j in 0..points.size {
      every i in 0..j { points[i].reading.is_before(points[j].reading) }
    }
}

pub spec fn is_stored(
  state: State,
  clock_key: ClockKey,
  point: Point,
  selection: Selection,
) -> Bool {
  state.points.row((clock_key.0, clock_key.1, point.reading.coarse, point.reading.fine))
      is some(stored)
    and inside(stored).utc == point.utc
    and is_selected(stored, selection)
}

pub spec fn is_selected(stored: Private<StoredPoint>, selection: Selection) -> Bool {
  match selection {
    :all_points => true
    :points_in_use => not inside(stored).is_set_aside
  }
}

// Whether these are keys of one clock, and `a` has the smaller reading.
pub spec fn comes_before(a: PointKey, b: PointKey) -> Bool {
  a.0 == b.0 and a.1 == b.1 and (a.2, a.3) < (b.2, b.3)
}

// Each point is a valid reading of a stored clock, at a time that its analyst's table allows.
pub spec fn are_possible(state: State) -> Bool {
  every key: PointKey {
    if state.points.row(key) is some(stored) {
      state.clocks.row((key.0, key.1)) is some(onboard)
        and point_at(key, stored)
          .is_possible(inside(onboard).format.fine_modulus, leap_days(state, key.0))
    }
  }
}

// Of two points in use on one clock, the one with the larger reading has the later time.
pub spec fn are_in_order(state: State) -> Bool {
  every a: PointKey {
    every b: PointKey {
      if comes_before(a, b)
          and time_in_use(state.points, a) is some(first)
          and time_in_use(state.points, b) is some(next) {
        first.is_before(next)
      }
    }
  }
}

// The same, for one clock.
pub spec fn advance_on(state: State, clock_key: ClockKey) -> Bool {
  every a: PointKey {
    every b: PointKey {
      if a.0 == clock_key.0
          and a.1 == clock_key.1
          and comes_before(a, b)
          and time_in_use(state.points, a) is some(first)
          and time_in_use(state.points, b) is some(next) {
        first.is_before(next)
      }
    }
  }
}

// Whether a point with this key and time would be in order with its clock's others in use.
pub spec fn fits_in(state: State, key: PointKey, time: Utc) -> Bool {
  opaque

  every other: PointKey {
    if time_in_use(state.points, other) is some(other_time) {
      (if comes_before(other, key) { other_time.is_before(time) })
        and (if comes_before(key, other) { time.is_before(other_time) })
    }
  }
}

// Whether `neighbours` is right about this table. That's only tested, since the prover doesn't know
// what a walk's `before` and `after` do with a key of more than two parts.
pub spec fn finds_neighbours(points: Points) -> Bool {
  opaque

  every key: PointKey {
    if neighbours(points, key) returns found { are_nearest(points, key, found.0, found.1) }
  }
}

spec fn are_nearest(points: Points, key: PointKey, earlier: PointKey?, later: PointKey?) -> Bool {
  (if earlier is some(found) {
    time_in_use(points, found) is not none and comes_before(found, key)
  })
    and (if later is some(found) {
      time_in_use(points, found) is not none and comes_before(key, found)
    })
    and every other: PointKey {
      if time_in_use(points, other) is not none {
        (if comes_before(other, key) { earlier is some(found) and not comes_before(found, other) })
          and (if comes_before(key, other) {
            later is some(found) and not comes_before(other, found)
          })
      }
    }
}

pub proof fn new_state_is_sound() { claim are_possible(State {}) and are_in_order(State {}) }

// Setting points aside leaves a clock with the same points to convert by as deleting them would.
pub proof fn set_aside_is_as_deleted(
  aside: State,
  deleted: State,
  clock_key: ClockKey,
  points: [Point],
) {
  require every key: PointKey {
    if aside.points.row(key) is some(stored) and inside(stored).is_set_aside {
      deleted.points.row(key) is none
    } else {
      identical(deleted.points.row(key), aside.points.row(key))
    }
  }

  claim are_points_of(points, aside, clock_key, :points_in_use)
    == are_points_of(points, deleted, clock_key, :all_points)
}

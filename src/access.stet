// Who may do what. Handlers look inside rows only through these functions, and don't test the
// caller themselves.
// An analyst may do anything with their own rows.

import error
import server/api_keys
import server/http
import server/private_rows { Private, Reader }
import server/saved_state { Tx }
import ./correlation { Correlation, Point }
import ./counters { Reading }
import ./leaps { LeapTable }
import ./packets { Packet }
import ./sessions
import ./sound_points
import ./state {
  BatchKey, ClockKey, neighbours, OnboardClock, PointKey, reading_of, Selection, State, Upload,
  UploadKey,
}
import ./tolerance { Judged }
import ./utc { Utc }

// Who is asking. The field is private, so that handlers can't test a role or read a row themselves.
pub check Viewer { reader: Reader }

pub fn viewer_for(caller: http.SignedIn<Text>) -> Viewer {
  claim result.reader.owner == caller.id

  Viewer { reader: private_rows.read_as(caller.id) }
}

// Who a change is for, which a handler can't set. Use this inside a change, so that a proof of the
// rules knows it too.
pub fn writer_for(tx: Tx) -> Viewer {
  claim result.reader.owner == tx.user_id

  Viewer { reader: private_rows.read_as(tx.user_id) }
}

pub fn keys(caller: http.SignedIn<Text>) -> List<api_keys.Key> {
  api_keys.list(sessions.read_members(caller), :member(caller.id))
}

// The first part of the key of each of the viewer's rows.
pub fn Viewer.analyst(self) -> Str { @reader.owner }

// Looks inside a row that was found under the viewer's own key. `State.rules` keeps a row's owner
// and its key in step, so another owner here would be a bug.
pub fn Viewer.open<T: Copy + Owned>(self, stored: Private<T>) -> T {
  claim stored.owner == @reader.owner
  claim identical(result, inside(stored))

  stored.read(@reader) else panic("a row belongs to the analyst in its key")
}

// What a row holds. Only a claim can call this.
pub spec fn inside<T: Copy + Owned>(stored: Private<T>) -> T {
  stored.read(private_rows.read_as(stored.owner)) else never
}

pub fn leap_table(state: State, viewer: Viewer) -> LeapTable {
  claim never panics except [Viewer.open]
  claim result.days == sound_points.leap_days(state, viewer.reader.owner)

  own = state.leap_tables.get(viewer.analyst())
  days = if own is some(stored) { viewer.open(stored).days } else { leaps.announced_days }
  LeapTable.of(days) else panic("a table's days are in order")
}

// Someone else's clock gets 404, as if it didn't exist.
pub fn clock(state: State, viewer: Viewer, id: Str) -> (ClockKey, OnboardClock) {
  spec asked = (viewer.reader.owner, id)
  claim if state.clocks.row(asked) is some(row) {
    succeeds and result == (asked, inside(row))
  } else {
    fails
  }

  key: ClockKey = (viewer.analyst(), id)
  stored = error.found(state.clocks.get(key))
  (key, viewer.open(stored))
}

// Whether a point with this key and time would be between its neighbours in use.
pub fn is_between_neighbours(state: State, viewer: Viewer, key: PointKey, time: Utc) -> Bool {
  claim if sound_points.finds_neighbours(state.points) and sound_points.are_in_order(state) {
    result == sound_points.fits_in(state, key, time)
  }

  (earlier, later) = neighbours(state.points, key)
  if earlier is some(previous) and not time_of(state, viewer, previous).is_before(time) {
    return false
  }

  if later is some(next) and not time.is_before(time_of(state, viewer, next)) { return false }
  true
}

fn time_of(state: State, viewer: Viewer, key: PointKey) -> Utc {
  viewer.open(state.points.get(key) else panic("a neighbour is a stored point")).utc
}

// Someone else's upload gets 404, as if it didn't exist.
pub fn upload(state: State, viewer: Viewer, clock_id: Str, id: Str) -> (UploadKey, Upload) {
  spec asked = (viewer.reader.owner, clock_id, id)
  claim if state.uploads.row(asked) is some(row) {
    succeeds and result == (asked, inside(row))
  } else {
    fails
  }

  key: UploadKey = (viewer.analyst(), clock_id, id)
  stored = error.found(state.uploads.get(key))
  (key, viewer.open(stored))
}

pub fn batch(state: State, viewer: Viewer, key: BatchKey) -> List<Packet> {
  claim if state.batches.row(key) is some(row) {
    succeeds and result == inside(row).packets
  } else {
    fails
  }

  viewer.open(error.found(state.batches.get(key))).packets
}

fn points_of(state: State, viewer: Viewer, clock_key: ClockKey, wanted: Selection) -> List<Point> {
  claim sound_points.are_points_of(result, state, clock_key, wanted)

  var points = List<Point>()
  for row in state.points.all().under(clock_key) {
    invariant every point in points { sound_points.is_stored(state, clock_key, point, wanted) }
    invariant every key: PointKey {
      if key.0 == clock_key.0 and key.1 == clock_key.1 and state.points.row(key) is some(stored) {
        if _rest.rows_left().has(key) {
          every point in points {
            point.reading.is_before(Reading { coarse: key.2, fine: key.3 })
          }
        } else if sound_points.is_wanted(stored, wanted) {
          points.has(sound_points.point_at(key, stored))
        }
      }
    }

    invariant every j in 0..points.size {
      every i in 0..j { points[i].reading.is_before(points[j].reading) }
    }

    point = viewer.open(row.value())
    if wanted is :all_points or not point.is_set_aside {
      points.push(Point { reading: reading_of(row.key()), utc: point.utc })
    }
  }

  points
}

// The points of one of the viewer's clocks, including those that are set aside.
pub fn all_points(state: State, viewer: Viewer, clock_id: Str) -> List<Point> {
  claim if succeeds {
    sound_points.are_points_of(result, state, (viewer.reader.owner, clock_id), :all_points)
  }

  (key, _) = clock(state, viewer, clock_id)
  points_of(state, viewer, key, :all_points)
}

// Whether UTC advances from each of the clock's points in use to the next.
pub fn points_advance(state: State, viewer: Viewer, clock_key: ClockKey) -> Bool {
  claim result == sound_points.advance_on(state, clock_key)

  points = points_of(state, viewer, clock_key, :points_in_use)
  for next in 1..points.size {
    invariant every j in 0..next {
      every i in 0..j { points[i].utc.is_before(points[j].utc) }
    }

    if not points[next - 1].precedes(points[next]) { return false }
  }

  true
}

// All that's needed to give a time and a status to the readings of one of the viewer's clocks.
pub fn judged(state: State, viewer: Viewer, clock_id: Str) -> Judged {
  spec asked = (viewer.reader.owner, clock_id)
  claim succeeds == (state.clocks.row(asked) is not none)
  claim if succeeds {
    state.clocks.row(asked) is some(stored)
      and result.correlation.modulus == inside(stored).format.fine_modulus
      and result.max_step_us == inside(stored).max_step_us
      and result.correlation.min_drift_span == inside(stored).min_drift_span
      and result.correlation.leaps.days == sound_points.leap_days(state, viewer.reader.owner)
      and sound_points.are_points_of(result.correlation.points, state, asked, :points_in_use)
  }

  // So the panic below can't happen in any state that the routes can reach.
  claim if sound_points.are_possible(state) and sound_points.are_in_order(state) {
    Correlation.of never returned none
  }

  (key, onboard) = clock(state, viewer, clock_id)
  points = points_of(state, viewer, key, :points_in_use)
  correlation = Correlation.of(
    onboard.format.fine_modulus,
    onboard.min_drift_span,
    leap_table(state, viewer),
    points,
  ) else panic("`State.rules` keeps a clock's points possible and in order")

  Judged(correlation, onboard.max_step_us)
}

// Checks that UTC advances from each of a clock's points in use to the next.
import ./access { Viewer }
import ./sound_points
import ./state { ClockKey, PointKey, Points, State }
import ./stored_points
import ./utc { Utc }

// The keys of the same clock's nearest points in use, on either side of this key.
pub fn neighbours(points: Points, key: PointKey) -> (PointKey?, PointKey?) {
  clock_key = (key.0, key.1)
  earlier = points.all_by(it => it.in_use).under(clock_key).before(key).reversed().limit(1).keys()
  later = points.all_by(it => it.in_use).under(clock_key).after(key).limit(1).keys()
  (earlier.first(), later.first())
}

// Whether a point with this key and time would be between its neighbours in use.
pub fn is_between_neighbours(state: State, viewer: Viewer, key: PointKey, time: Utc) -> Bool {
  claim if sound_points.finds_neighbours(state.points) and sound_points.are_in_order(state) {
    result == sound_points.fits_in(state, key, time)
  }

  (earlier, later) = neighbours(state.points, key)
  if earlier is some(previous) and not time_of(state, viewer, previous).is_before(time) {
    return false
  }

  if later is some(next) and not time.is_before(time_of(state, viewer, next)) { return false }
  true
}

fn time_of(state: State, viewer: Viewer, key: PointKey) -> Utc {
  viewer.open(state.points.get(key) else panic("a neighbour is a stored point")).utc
}

// Whether UTC advances from each of the clock's points in use to the next.
pub fn points_advance(state: State, viewer: Viewer, clock_key: ClockKey) -> Bool {
  claim result == sound_points.advance_on(state, clock_key)

  points = stored_points.points_of(state, viewer, clock_key, :points_in_use)
  for next in 1..points.size {
    invariant every j in 0..next {
      every i in 0..j { points[i].utc.is_before(points[j].utc) }
    }

    if not points[next - 1].precedes(points[next]) { return false }
  }

  true
}

// Whether a change leaves the points in order.
//
// A new point is compared with its neighbours. A restore may edit all of a clock's points, and
// finding each one's neighbours would take seconds, so it gets one pass over the clock.
pub fn is_kept(before: State, after: State, viewer: Viewer) -> Bool {
  var edited = Set<ClockKey>()
  new_ones_fit = after.points.all_changes(before.points, (key, was, now) => {
    point = viewer.open(now else return true)
    if point.is_set_aside { return true }
    if was is none { return is_between_neighbours(after, viewer, key, point.utc) }

    edited.add((key.0, key.1))
    true
  })

  new_ones_fit and edited.all(clock_key => points_advance(after, viewer, clock_key))
}

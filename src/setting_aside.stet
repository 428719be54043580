// The routes that set a range of a clock's points aside, and restore them to use.
import error
import json { Json }
import server/http { Request, Response, SignedIn }
import server/private_rows { Private }
import server/verbs { Verbs }
import ./access { Viewer }
import ./counters { Modulus, Reading }
import ./point_order
import ./points
import ./route_options
import ./state { ClockKey, database, PointKey, reading_of, State, StoredPoint }

pub fn add_routes(edit router: http.Router<Text>) {
  router.with(route_options.heavy, group => {
    group.write("POST /clocks/:clock/points/set-aside", set_aside)
    group.write("POST /clocks/:clock/points/restore", restore)
  })
}

// Both ends are included.
data Range is Json { from: Reading, to: Reading }

fn Range.check(self, modulus: Modulus) {
  points.check_reading(@from, modulus)
  points.check_reading(@to, modulus)
  error.check(not @to.is_before(@from), "`from` can't be after `to`", code: "bad_range")
}

data Outcome is Json { changed: Int }

fn set_aside(caller: SignedIn<Text>, request: Request, clock: Str, range: Range) -> Response {
  database.write(request, caller, (state, tx) => {
    viewer = access.writer_for(tx)
    (clock_key, onboard) = access.clock(state, viewer, clock)
    range.check(onboard.format.fine_modulus)
    changed = mark(edit state, viewer, clock_key, range, is_set_aside: true)
    http.json_of(200, Outcome { changed })
  })
}

fn restore(caller: SignedIn<Text>, request: Request, clock: Str, range: Range) -> Response {
  database.write(request, caller, (state, tx) => {
    viewer = access.writer_for(tx)
    (clock_key, onboard) = access.clock(state, viewer, clock)
    range.check(onboard.format.fine_modulus)
    changed = mark(edit state, viewer, clock_key, range, is_set_aside: false)

    // Failing discards the edits.
    if not point_order.points_advance(state, viewer, clock_key) {
      fail error.conflict("The points in use would no longer advance in UTC.")
    }

    http.json_of(200, Outcome { changed })
  })
}

// Marks each point in the range as set aside or not, and returns how many weren't so already.
fn mark(
  edit state: State,
  viewer: Viewer,
  clock_key: ClockKey,
  range: Range,
  is_set_aside: Bool,
) -> Int {
  claim every key: PointKey {
    is_marked(state, old state, key, range.has(clock_key, key), is_set_aside)
  }

  // This passes over the whole clock, since the prover doesn't know what a walk's `from` and
  // `through` do with a key of more than two parts.
  rows = state.points.all().under(clock_key).to_list()
  var changed = 0
  for done, (key, stored) in rows {
    invariant every other: PointKey {
      is_marked(
        state,
        old state,
        other,
        range.has(clock_key, other) and any i in 0..done { rows[i].0 == other },
        is_set_aside,
      )
    }

    if reading_of(key).is_before(range.from) or range.to.is_before(reading_of(key)) { continue }
    var point = viewer.open(stored)
    if point.is_set_aside == is_set_aside { continue }
    point.is_set_aside = is_set_aside
    state.points.put(key, Private(stored.owner, point))
    changed += 1
  }

  changed
}

// The rest of this file says what marking has to do. None of it runs.

spec fn Range.has(self, clock_key: ClockKey, key: PointKey) -> Bool {
  key.0 == clock_key.0
    and key.1 == clock_key.1
    and (@from.coarse, @from.fine) <= (key.2, key.3)
    and (key.2, key.3) <= (@to.coarse, @to.fine)
}

// A chosen point has the new mark, and keeps its time and its owner. Any other key is as it was.
spec fn is_marked(
  now: State,
  was: State,
  key: PointKey,
  is_chosen: Bool,
  is_set_aside: Bool,
) -> Bool {
  if is_chosen and was.points.row(key) is some(earlier) {
    now.points.row(key) is some(stored)
      and stored.owner == earlier.owner
      and access.inside(stored) == StoredPoint { utc: access.inside(earlier).utc, is_set_aside }
  } else {
    identical(now.points.row(key), was.points.row(key))
  }
}

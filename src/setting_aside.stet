// The routes that set a range of a clock's points aside, and restore them to use.
import error
import json { Json }
import server/http { Request, Response, SignedIn }
import server/private_rows { Private }
import server/verbs { Verbs }
import ./access { Viewer }
import ./counters { Modulus, Reading }
import ./state { ClockKey, database, point_key, State }

pub fn add_routes(edit router: http.Router<Text>) {
  // Changing the most points that a clock can have takes longer than the usual limit on CPU time.
  router.with(http.Options { cpu: 5s }, group => {
    group.write("POST /clocks/:clock/points/set-aside", set_aside)
    group.write("POST /clocks/:clock/points/restore", restore)
  })
}

// Both ends are included.
data Range is Json { from: Reading, to: Reading }

fn Range.check(self, modulus: Modulus) {
  error.check(
    @from.is_valid(modulus) and @to.is_valid(modulus),
    "fine must be below the modulus, {modulus}",
    code: "bad_fine",
  )

  error.check(not @to.is_before(@from), "`from` can't be after `to`", code: "bad_range")
}

data Outcome is Json { changed: Int }

fn set_aside(caller: SignedIn<Text>, request: Request, clock: Str, range: Range) -> Response {
  database.write(request, caller, (state, tx) => {
    viewer = access.writer_for(tx)
    (clock_key, onboard) = access.clock(state, viewer, clock)
    range.check(onboard.format.fine_modulus)
    changed = mark(edit state, viewer, clock_key, range, is_set_aside: true)
    http.json_of(200, Outcome { changed })
  })
}

fn restore(caller: SignedIn<Text>, request: Request, clock: Str, range: Range) -> Response {
  database.write(request, caller, (state, tx) => {
    viewer = access.writer_for(tx)
    (clock_key, onboard) = access.clock(state, viewer, clock)
    range.check(onboard.format.fine_modulus)
    changed = mark(edit state, viewer, clock_key, range, is_set_aside: false)

    // Failing discards the edits.
    if not access.points_advance(state, viewer, clock_key) {
      fail error.conflict("The points in use would no longer advance in UTC.")
    }

    http.json_of(200, Outcome { changed })
  })
}

// Marks each point in the range as set aside or not, and returns how many weren't so already.
fn mark(
  edit state: State,
  viewer: Viewer,
  clock: ClockKey,
  range: Range,
  is_set_aside: Bool,
) -> Int {
  (first, last) = (point_key(clock, range.from), point_key(clock, range.to))
  var changed = 0
  for (key, stored) in state.points.all().under(clock).from(first).through(last).to_list() {
    var point = viewer.open(stored)
    if point.is_set_aside == is_set_aside { continue }
    point.is_set_aside = is_set_aside
    state.points.put(key, Private(key.0, point))
    changed += 1
  }

  changed
}

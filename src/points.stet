// The routes for a clock's correlation points.
import error
import json { Json }
import server/http { Request, Response, SignedIn }
import server/private_rows { Private }
import server/verbs { Verbs }
import ./access
import ./counters { Modulus, Reading }
import ./paging { PageQuery }
import ./point_order
import ./route_options
import ./sessions
import ./sound_points
import ./state { database, point_key, PointKey, State, StoredPoint }
import ./utc { Utc }

pub fn add_routes(edit router: http.Router<Text>) {
  router.read("GET /clocks/:clock/points", list)
  router.with(route_options.takes_keys, group => group.write("POST /clocks/:clock/points", add))
  router.write("DELETE /clocks/:clock/points/:coarse/:fine", remove)
}

data NewPoint is Json { coarse: u32, fine: u32, utc: Utc }
data PointView is Json { coarse: u32, fine: u32, utc: Utc, set_aside: Bool }

data PointList { points: List<PointView>, next: Text? }
PointList is Json { writes_null = true }

fn list(caller: SignedIn<Text>, request: Request, clock: Str, query: PageQuery) -> PointList {
  sessions.read(caller, request, state => {
    viewer = access.viewer_for(caller)
    (clock_key, _) = access.clock(state, viewer, clock)
    page = state.points.all().under(clock_key).page(query.from, query.limit, (key, stored) => {
      point = viewer.open(stored)
      PointView { coarse: key.2, fine: key.3, utc: point.utc, set_aside: point.is_set_aside }
    })

    PointList { points: page.items, next: page.next }
  })
}

// Sending the same point again is harmless, so a script can retry. One that's set aside stays so.
fn add(caller: SignedIn<Text>, request: Request, clock: Str, new: NewPoint) -> Response {
  database.write(request, caller, (state, tx) => {
    viewer = access.writer_for(tx)
    (clock_key, onboard) = access.clock(state, viewer, clock)
    reading = Reading { coarse: new.coarse, fine: new.fine }
    check_reading(reading, onboard.format.fine_modulus)

    key = point_key(clock_key, reading)
    if state.points.get(key) is some(stored) {
      if viewer.open(stored).utc == new.utc { return http.json_of(200, new) }
      fail error.conflict("that reading already has a point, at another time", code: "point_exists")
    }

    if not point_order.is_between_neighbours(state, viewer, key, new.utc) {
      fail error.conflict(
        "A point's UTC time must be after the previous point's, and before the next one's."
      )
    }

    if not access.leap_table(state, viewer).has(new.utc) {
      fail error.conflict("The leap second table has no 23:59:60 on that day.")
    }

    save(edit state, key, new.utc)
    http.json_of(201, new)
  })
}

// Refuses a reading that a request gives, unless the clock could show it.
pub fn check_reading(reading: Reading, modulus: Modulus) {
  error.check(
    reading.is_valid(modulus),
    "fine must be below the modulus, {modulus}",
    code: "bad_fine",
  )
}

// The claims are what the proofs of `State.rules` need to know of this edit.
fn save(edit state: State, key: PointKey, time: Utc) {
  claim state.points.differs_only_at(old state.points, key) and (old state).points.row(key) is none
  claim state.points.row(key) is some(stored)
    and stored.owner == key.0
    and access.inside(stored) == StoredPoint { utc: time, is_set_aside: false }
  claim if sound_points.are_in_order(old state) and sound_points.fits_in(old state, key, time) {
    sound_points.are_in_order(state)
  }

  state.points.insert(key, Private(key.0, StoredPoint { utc: time }))
}

fn remove(
  caller: SignedIn<Text>,
  request: Request,
  clock: Str,
  coarse: u32,
  fine: u32,
) -> Response {
  database.write(request, caller, (state, tx) => {
    (clock_key, _) = access.clock(state, access.writer_for(tx), clock)
    key = point_key(clock_key, Reading { coarse, fine })
    if not state.points.has(key) { fail error.not_found() }
    state.points.remove(key)
    http.empty(204)
  })
}

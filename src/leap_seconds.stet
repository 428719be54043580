// The routes for an analyst's leap second table, which all of their clocks share.
import error
import json { Json }
import time
import server/http { Request, Response, SignedIn }
import server/private_rows { Private }
import server/verbs { Verbs }
import ./access { Viewer }
import ./leaps
import ./sessions
import ./sound_points
import ./state { database, LeapDays, State }
import ./utc { Day }

pub fn add_routes(edit router: http.Router<Text>) {
  router.read("GET /leap-seconds", list)
  router.write("POST /leap-seconds", add)
  router.write("DELETE /leap-seconds/:date", remove)
}

data DateList is Json { dates: List<time.Date> }

fn list(caller: SignedIn<Text>, request: Request) -> DateList {
  sessions.read(caller, request, state => {
    days = access.leap_table(state, access.viewer_for(caller)).days
    DateList { dates: days.map(day => utc.date_of(day)) }
  })
}

// `date` is the day that ends with 23:59:60.
data LeapSecond is Json { date: time.Date }

fn add(caller: SignedIn<Text>, request: Request, new: LeapSecond) -> Response {
  day = error.check_field("date", Day.of(new.date.day_number()), "must be from 1972 to 2199")
  error.check(
    leaps.may_have_leap_second(day),
    "date must be the day that ends with the leap second, which is the last of its month",
    code: "not_month_end",
  )

  database.write(request, caller, (state, tx) => {
    viewer = access.writer_for(tx)
    days = access.leap_table(state, viewer).days
    if days.has(day) { return http.json_of(200, new) }
    save(edit state, viewer, (days + [day]).sorted())
    http.json_of(201, new)
  })
}

fn remove(caller: SignedIn<Text>, request: Request, date: time.Date) -> Response {
  day = error.found(Day.of(date.day_number()))
  database.write(request, caller, (state, tx) => {
    viewer = access.writer_for(tx)
    days = access.leap_table(state, viewer).days
    if not days.has(day) { fail error.not_found() }
    if state.has_point_in_leap_second(viewer.analyst(), day) {
      fail error.conflict("A correlation point is inside that leap second.")
    }

    save(edit state, viewer, days.filter(other => other != day))
    http.empty(204)
  })
}

// The claims are what the proofs of `State.rules` need to know of this edit.
fn save(edit state: State, viewer: Viewer, take days: List<Day>) {
  claim state.leap_tables.differs_only_at(old state.leap_tables, viewer.analyst())
  claim state.leap_tables.row(viewer.analyst()) is some(stored) and stored.owner == viewer.analyst()
  claim every analyst: Text {
    sound_points.leap_days(state, analyst)
      == if analyst == viewer.analyst() {
        old days
      } else {
        sound_points.leap_days(old state, analyst)
      }
  }

  // allow(slow-guard): a table has a few dozen days, and is seldom edited.
  state.leap_tables.put(viewer.analyst(), Private(viewer.analyst(), LeapDays { days }))
}

// The routes for an analyst's onboard clocks. Points and uploads each belong to one of these.
import error
import json { Json }
import server/http { Created, Reply, Request, Response, SignedIn }
import server/private_rows { Private }
import server/verbs { Verbs }
import ./access
import ./counters { FineBytes, Format, Modulus }
import ./route_options
import ./sessions
import ./state { ClockName, database, OnboardClock }

pub fn add_routes(edit router: http.Router<Text>) {
  router.read("GET /clocks", list)
  router.write("POST /clocks", create)
  router.write("PATCH /clocks/:clock", update)
  router.with(route_options.heavy, group => group.write("DELETE /clocks/:clock", remove))
}

data NewClock is Json {
  name: ClockName,
  fine_modulus: Modulus,
  fine_bytes: FineBytes,
  min_drift_span: u32 = 0,
  max_step_us: u32?,
}

data ClockView {
  id: Text,
  name: Text,
  fine_modulus: Int,
  fine_bytes: Int,
  min_drift_span: Int,
  max_step_us: u32?,
}

ClockView is Json { writes_null = true }

fn view(id: Str, onboard: OnboardClock) -> ClockView {
  OnboardClock { name, format, min_drift_span, max_step_us } = onboard
  Format { fine_modulus, fine_bytes } = format
  ClockView { id, name, fine_modulus, fine_bytes, min_drift_span, max_step_us }
}

data ClockList is Json { clocks: List<ClockView> }

fn list(caller: SignedIn<Text>, request: Request) -> ClockList {
  sessions.read(caller, request, state => {
    viewer = access.viewer_for(caller)
    rows = state.clocks.all().under(viewer.analyst())
    ClockList { clocks: rows.map(row => view(row.key().1, viewer.open(row.value()))) }
  })
}

fn create(caller: SignedIn<Text>, request: Request, new: NewClock) -> Response {
  format = Format { fine_modulus: new.fine_modulus, fine_bytes: new.fine_bytes }
  error.check(format.fits(), "fine_modulus is too large for fine_bytes", code: "bad_modulus")

  database.write(request, caller, (state, tx) => {
    id = tx.new_id()
    onboard = OnboardClock {
      name: new.name,
      format,
      min_drift_span: new.min_drift_span,
      max_step_us: new.max_step_us,
    }

    state.clocks.insert((access.writer_for(tx).analyst(), id), Private(tx.user_id, onboard))
    Created(view(id, onboard)).respond()
  })
}

// What can be edited. The format can't, since the stored points and packets were read by it.
data Settings is Json { name: ClockName, min_drift_span: u32, max_step_us: u32? }

fn update(
  caller: SignedIn<Text>,
  request: Request,
  clock: Str,
  patch: http.Patch<Settings>,
) -> Response {
  database.write(request, caller, (state, tx) => {
    (key, was) = access.clock(state, access.writer_for(tx), clock)
    Settings { name, min_drift_span, max_step_us } = patch.applied_to(Settings {
      name: was.name,
      min_drift_span: was.min_drift_span,
      max_step_us: was.max_step_us,
    })

    edited = OnboardClock { ..was, name, min_drift_span, max_step_us }
    state.clocks.put(key, Private(tx.user_id, edited))
    http.json_of(200, view(clock, edited))
  })
}

// The clock's points go with it. `State.rules` refuses this while it has uploads.
fn remove(caller: SignedIn<Text>, request: Request, clock: Str) -> Response {
  database.write(request, caller, (state, tx) => {
    (key, _) = access.clock(state, access.writer_for(tx), clock)
    state.clocks.remove(key)
    _ = state.points.remove_range(:under(key))
    http.empty(204)
  })
}

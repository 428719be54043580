// The routes for a clock's packet files.
import json { Json }
import server/http { Request, Response, SignedIn }
import server/rules
import server/saved_state
import server/verbs { Verbs }
import ./access
import ./forms { max_body }
import ./paging { PageQuery }
import ./route_options
import ./sessions
import ./state { database, Upload }
import ./stored_uploads
import ./transfers

pub fn add_routes(edit router: http.Router<Text>) {
  router.read("GET /clocks/:clock/uploads", list)
  router.with(
    route_options.heavy,
    group => group.write("DELETE /clocks/:clock/uploads/:id", remove),
  )

  large = http.Options { ..route_options.heavy, max_body, stream_body: true, time_limit: 4h }
  router.with(route_options.takes_keys, stations => {
    stations.with(
      large,
      group => group.write_stream("POST /clocks/:clock/uploads", receive_in_turn),
    )
  })
}

data UploadView is Json {
  id: Text,
  file_name: Text,
  sha256: Text,
  received_at: Moment,
  packets: Int,
}

fn view(id: Str, upload: Upload) -> UploadView {
  Upload { file_name, sha256: digest, received_at, packet_count } = upload
  UploadView { id, file_name, sha256: digest, received_at, packets: packet_count }
}

data UploadList { uploads: List<UploadView>, next: Text? }
UploadList is Json { writes_null = true }

// The newest come first.
fn list(caller: SignedIn<Text>, request: Request, clock: Str, query: PageQuery) -> UploadList {
  sessions.read(caller, request, state => {
    viewer = access.viewer_for(caller)
    (clock_key, _) = access.clock(state, viewer, clock)
    rows = state.uploads.all().under(clock_key).reversed()
    page = rows.page(query.from, query.limit, (key, stored) => view(key.2, viewer.open(stored)))
    UploadList { uploads: page.items, next: page.next }
  })
}

fn remove(caller: SignedIn<Text>, request: Request, clock: Str, id: Str) -> Response {
  database.write(request, caller, (state, tx) => {
    (key, _) = access.upload(state, access.writer_for(tx), clock, id)
    state.uploads.remove(key)
    _ = state.batches.remove_range(:under(key))
    http.empty(204)
  })
}

fn receive_in_turn(caller: SignedIn<Text>, edit out: http.Stream, request: Request, clock: Str) {
  transfers.in_turn(caller, :upload, () => receive(caller, edit out, request, clock))
}

// Nothing is saved until the whole body has been read, and then it's saved in one change.
fn receive(caller: SignedIn<Text>, edit out: http.Stream, request: Request, clock: Str) {
  // The file is read in this clock's format, and saved as it was read.
  claim before forms.read_file(_, _, width) {
    any access.clock(_, _, id) returned found { id == clock and found.1.format.fine_bytes == width }
  }

  claim before stored_uploads.save(_, _, id, given) {
    id == clock and forms.read_file returned given
  }

  // The station is told that its file was accepted only once that's on disk.
  claim before http.Stream.send(_, _) { stored_uploads.save returned _ }
  claim before http.Stream.send(_, _) { last saved_state.Database.change returned _ }

  // A clock's format is never edited, so it still holds when the file is saved.
  viewer = access.viewer_for(caller)
  (_, onboard) = sessions.read_with_key(caller, state => access.clock(state, viewer, clock))

  file = forms.receive_file(request, edit out, onboard.format.fine_bytes)
  saved = database.change(rules.caller(caller), (state, tx) => {
    stored_uploads.save(edit state, edit tx, clock, file)
  })

  out.send(http.json_of(if saved.is_new { 201 } else { 200 }, view(saved.id, saved.upload)))
}

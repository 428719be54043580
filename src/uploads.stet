// The routes for a clock's packet files.
import codec
import error
import json { Json }
import multipart
import sha256
import server/http { Request, Response, SignedIn }
import server/private_rows { Private }
import server/rules
import server/saved_state { Tx }
import server/verbs { Verbs }
import ./access
import ./counters { FineBytes }
import ./forms
import ./packets { BadFile, max_packets, Packet }
import ./paging { Wanted }
import ./route_options
import ./sessions
import ./state { Batch, batch_size, BatchKey, database, FileName, State, Upload, UploadKey }
import ./transfers

// The reader limits the file. This leaves room around it for a form at all of forms.stet's limits,
// which comes to about 9 MiB.
const max_body = packets.max_file_bytes + (16 << 20)

pub fn add_routes(edit router: http.Router<Text>) {
  router.read("GET /clocks/:clock/uploads", list)
  router.with(
    route_options.heavy,
    group => group.write("DELETE /clocks/:clock/uploads/:id", remove),
  )

  large = http.Options { ..route_options.heavy, max_body, stream_body: true, time_limit: 4h }
  router.with(route_options.takes_keys, stations => {
    stations.with(
      large,
      group => group.write_stream("POST /clocks/:clock/uploads", receive_in_turn),
    )
  })
}

data UploadView is Json {
  id: Text,
  file_name: Text,
  sha256: Text,
  received_at: Moment,
  packets: Int,
}

fn view(id: Str, upload: Upload) -> UploadView {
  Upload { file_name, sha256: digest, received_at, packet_count } = upload
  UploadView { id, file_name, sha256: digest, received_at, packets: packet_count }
}

data UploadList { uploads: List<UploadView>, next: Text? }
UploadList is Json { writes_null = true }

// The newest come first.
fn list(caller: SignedIn<Text>, request: Request, clock: Str, wanted: Wanted) -> UploadList {
  sessions.read(caller, request, state => {
    viewer = access.viewer_for(caller)
    (clock_key, _) = access.clock(state, viewer, clock)
    rows = state.uploads.all().under(clock_key).reversed()
    page = rows.page(wanted.from, wanted.limit, (key, stored) => view(key.2, viewer.open(stored)))
    UploadList { uploads: page.items, next: page.next }
  })
}

fn remove(caller: SignedIn<Text>, request: Request, clock: Str, id: Str) -> Response {
  database.write(request, caller, (state, tx) => {
    (key, _) = access.upload(state, access.writer_for(tx), clock, id)
    state.uploads.remove(key)
    _ = state.batches.remove_range(:under(key))
    http.empty(204)
  })
}

fn receive_in_turn(caller: SignedIn<Text>, edit out: http.Stream, request: Request, clock: Str) {
  transfers.in_turn(caller, :upload, () => receive(caller, edit out, request, clock))
}

// Nothing is saved until the whole body has been read, and then it's saved in one change.
fn receive(caller: SignedIn<Text>, edit out: http.Stream, request: Request, clock: Str) {
  // The file is read in this clock's format, and saved as it was read.
  claim before read_file(_, _, width) {
    any access.clock(_, _, id) returned found { id == clock and found.1.format.fine_bytes == width }
  }

  claim before save(_, _, id, saved) { id == clock and read_file returned saved }

  // The station is told that its file was accepted only once that's on disk.
  claim before http.Stream.send(_, _) { save returned _ }
  claim before http.Stream.send(_, _) { last saved_state.Database.change returned _ }

  // A clock's format is never edited, so it still holds when the file is saved.
  viewer = access.viewer_for(caller)
  (_, onboard) = sessions.read_with_key(caller, state => access.clock(state, viewer, clock))

  file = read_file(request, edit out, onboard.format.fine_bytes) catch e {
    fail match e {
      BadFile(why) => refusal(why)
      error.Error(failure) => forms.in_plain_words(failure)
    }
  }

  response =
    database.change(rules.caller(caller), (state, tx) => save(edit state, edit tx, clock, file))
  out.send(response)
}

data ReceivedFile { name: FileName, sha256: Text, packets: List<Packet> }

fn read_file(request: Request, edit out: http.Stream, fine_bytes: FineBytes) -> ReceivedFile {
  // The reader is given each of the file's chunks once, and what it finds is what's returned.
  claim before packets.Reader.add(_, given) {
    last multipart.Reader.next_chunk returned some(given)
      and packets.Reader.add.calls.size + 1 == multipart.Reader.next_chunk.calls.size
  }

  claim before packets.Reader.finish(finished) {
    finished.is_caught_up(fine_bytes)
      and last multipart.Reader.next_chunk returned none
      and packets.Reader.add.calls.size + 1 == multipart.Reader.next_chunk.calls.size
  }

  claim if succeeds {
    last packets.Reader.finish returned found and result.packets == found
  }

  // Nothing that was sent under the file's own field name is dropped.
  claim if succeeds {
    last multipart.Reader.next_file returned some(own)
      and last multipart.Reader.finish_as_bytes returned others
      and every (field_name, content) in others {
        field_name != own.field_name or content.size == 0
      }
  }

  // The hash is of the whole file, so that one night is never taken for a repeat of another.
  claim if succeeds {
    last packets.Reader.finish(finished) returned _
      and result.sha256 == codec.hex(sha256.sha256(finished.file))
  }

  var form = forms.reader(request.header("content-type"))
  header = form.next_file(() => out.next_chunk(request))
    else fail error.bad_request("the form has no file", code: "no_file")
  name = FileName.of(header.client_file_name)
    else fail error.bad_request("the file's name is over 255 bytes", code: "bad_file_name")

  var reader = packets.Reader(fine_bytes), hash = sha256.Sha256.new()
  while form.next_chunk(() => out.next_chunk(request)) is some(chunk) {
    invariant hash.has_input(reader.file)

    reader.add(chunk)
    hash.add(chunk)
  }

  // The library takes a part with no file name for a text field, even if it holds packets.
  for (field_name, content) in form.finish_as_bytes() {
    if field_name == header.field_name and not content.is_empty() {
      fail forms.second_file(field_name)
    }
  }

  ReceivedFile { name, sha256: codec.hex(hash.digest()), packets: reader.finish() }
}

fn refusal(why: BadFile) -> error.Error {
  match why {
    :empty => bad_file("the file has no packets")
    :not_a_packet(offset) => bad_file("there's no CCSDS space packet at byte {offset}")
    :cut_short(offset) => bad_file("the file ends inside the packet at byte {offset}")
    :too_many_packets =>
      error.new(413, "the file has over {max_packets} packets", code: "too_many_packets")
    :too_large => error.new(413, "the file is over {packets.max_file_gib} GiB", code: "too_large")
  }
}

fn bad_file(take reason: error.Sentence) -> error.Error {
  error.bad_request(reason, code: "bad_packet_file")
}

// This is inline so that the proofs of `State.rules` can see each of its edits.
inline fn save(edit state: State, edit tx: Tx, clock: Str, file: ReceivedFile) -> Response {
  // A new upload is the caller's, on this clock, and its batches hold just the file's packets.
  claim every key: UploadKey {
    if (old state).uploads.row(key) is none and state.uploads.row(key) is some(stored) {
      key.0 == old tx.user_id
        and key.1 == clock
        and access.inside(stored).sha256 == file.sha256
        and access.inside(stored).packet_count == file.packets.size
        and has_added(state, old state, key, file.packets, file.packets.size)
    }
  }

  // A file that's accepted is now on this clock, whether it's new or a repeat.
  claim if succeeds {
    any key: UploadKey {
      key.0 == old tx.user_id
        and key.1 == clock
        and state.uploads.row(key) is some(stored)
        and access.inside(stored).sha256 == file.sha256
    }
  }

  viewer = access.writer_for(tx)
  ((analyst, _), _) = access.clock(state, viewer, clock)
  if state.uploads.find(it => it.contents, (analyst, clock, file.sha256)) is some((key, stored)) {
    return http.json_of(200, view(key.2, viewer.open(stored)))
  }

  id = tx.new_id()
  upload = Upload {
    file_name: file.name,
    sha256: file.sha256,
    received_at: tx.now,
    packet_count: file.packets.size,
  }

  state.uploads.insert((analyst, clock, id), Private(analyst, upload))
  add_batches(edit state, (analyst, clock, id), file.packets)
  http.json_of(201, view(id, upload))
}

fn add_batches(edit state: State, upload: UploadKey, all: [Packet]) {
  claim has_added(state, old state, upload, all, all.size)

  for number in 0..all.size.ceil_div(batch_size) {
    invariant has_added(state, old state, upload, all, number * batch_size)

    first = number * batch_size
    batch = Batch { packets: all[first..].first_items(batch_size) }
    state.batches.insert((upload.0, upload.1, upload.2, first), Private(upload.0, batch))
  }
}

// Whether the only new batches are one for each position before `end`, which holds the packets
// that the file has there.
spec fn has_added(now: State, was: State, upload: UploadKey, all: [Packet], end: Int) -> Bool {
  every key: BatchKey {
    first = key.3
    if key.0 == upload.0
        and key.1 == upload.1
        and key.2 == upload.2
        and 0 <= first < min(end, all.size)
        and first % batch_size == 0 {
      now.batches.row(key) is some(stored)
        and stored.owner == upload.0
        and access.inside(stored).packets == all[first..min(first + batch_size, all.size)]
    } else {
      identical(now.batches.row(key), was.batches.row(key))
    }
  }
}

// Reads the packet file out of an upload's multipart form. This has all of the form's limits, and
// what a station is told if its form or its file is refused.
import codec
import error
import multipart
import sha256
import server/http { Request }
import ./counters { FineBytes }
import ./packets { BadFile, max_packets, Packet }
import ./state { FileName }

const max_parts = 1_000
const max_header_kib = 8
const max_field_mib = 1

// packets.stet limits the file. This leaves room around it for a form at all of these limits,
// which comes to about 9 MiB.
pub const max_body = packets.max_file_bytes + (16 << 20)

pub data ReceivedFile { name: FileName, sha256: Text, packets: List<Packet> }

// Reads the request's whole body. If that fails, it's with what the station should be told.
pub fn receive_file(
  request: Request,
  edit out: http.Stream,
  fine_bytes: FineBytes,
) -> ReceivedFile {
  read_file(request, edit out, fine_bytes) catch e {
    fail match e {
      BadFile(why) => refusal(why)
      error.Error(failure) => in_plain_words(failure)
    }
  }
}

fn read_file(request: Request, edit out: http.Stream, fine_bytes: FineBytes) -> ReceivedFile {
  // The reader is given each of the file's chunks once, and what it finds is what's returned.
  claim before packets.Reader.add(_, given) {
    last multipart.Reader.next_chunk returned some(given)
      and packets.Reader.add.calls.size + 1 == multipart.Reader.next_chunk.calls.size
  }

  claim before packets.Reader.finish(finished) {
    finished.is_caught_up(fine_bytes)
      and last multipart.Reader.next_chunk returned none
      and packets.Reader.add.calls.size + 1 == multipart.Reader.next_chunk.calls.size
  }

  claim if succeeds {
    last packets.Reader.finish returned found and result.packets == found
  }

  // Nothing that was sent under the file's own field name is dropped.
  claim if succeeds {
    last multipart.Reader.next_file returned some(own)
      and last multipart.Reader.finish_as_bytes returned others
      and every (field_name, content) in others {
        field_name != own.field_name or content.size == 0
      }
  }

  // The hash is of the whole file, so that one night is never taken for a repeat of another.
  claim if succeeds {
    last packets.Reader.finish(finished) returned _
      and result.sha256 == codec.hex(sha256.sha256(finished.file))
  }

  var form = new_form(request.header("content-type"))
  header = form.next_file(() => out.next_chunk(request))
    else fail error.bad_request("the form has no file", code: "no_file")
  name = FileName.of(header.client_file_name)
    else fail error.bad_request("the file's name is over 255 bytes", code: "bad_file_name")

  var reader = packets.Reader(fine_bytes), hash = sha256.Sha256.new()
  while form.next_chunk(() => out.next_chunk(request)) is some(chunk) {
    invariant hash.has_input(reader.file)

    reader.add(chunk)
    hash.add(chunk)
  }

  // The library takes a part with no file name for a text field, even if it holds packets.
  for (field_name, content) in form.finish_as_bytes() {
    if field_name == header.field_name and not content.is_empty() { fail second_file(field_name) }
  }

  ReceivedFile { name, sha256: codec.hex(hash.digest()), packets: reader.finish() }
}

fn new_form(content_type: Str?) -> multipart.Reader {
  var form = multipart.form(content_type, max_files: 1)
  form.max_parts = max_parts
  form.max_header_bytes = max_header_kib << 10
  form.max_total_field_bytes = max_field_mib << 20
  form
}

fn refusal(why: BadFile) -> error.Error {
  match why {
    :empty => bad_file("the file has no packets")
    :not_a_packet(offset) => bad_file("there's no CCSDS space packet at byte {offset}")
    :cut_short(offset) => bad_file("the file ends inside the packet at byte {offset}")
    :too_many_packets =>
      error.new(413, "the file has over {max_packets} packets", code: "too_many_packets")
    :too_large => error.new(413, "the file is over {packets.max_file_gib} GiB", code: "too_large")
  }
}

fn bad_file(take reason: error.Sentence) -> error.Error {
  error.bad_request(reason, code: "bad_packet_file")
}

fn second_file(field_name: Str) -> error.Error {
  error.with_field(too_large("the form has more than one file. Send each by itself"), field_name)
}

// The library's refusals name its own settings, and only their text tells them apart.
fn in_plain_words(take failure: error.Error) -> error.Error {
  reason = failure.reason.unquoted()
  plain = if reason.contains("max_total_field_bytes") {
    too_large("the form has over {max_field_mib} MiB beside its file. Send one file, and less text")
  } else if reason.contains("max_parts") {
    too_large("the form has over {max_parts} parts. Send the file with fewer text fields")
  } else if reason.contains("boundary wasn't found") {
    too_large(
      "the form's boundary isn't in its first {max_header_kib} KiB. Check its content-type header"
    )
  } else if reason.contains("max_header_bytes") {
    too_large("a part of the form has over {max_header_kib} KiB of headers. Give it a shorter name")
  } else if reason.contains("charset") {
    error.bad_request("the form's text is in an encoding that the server can't read. Use UTF-8")
  } else {
    return failure
  }

  error.with_field(plain, error.field_of(failure))
}

fn too_large(take reason: error.Sentence) -> error.Error {
  error.new(413, reason, code: "too_large")
}

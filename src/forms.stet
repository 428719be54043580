// The limits on the form around an uploaded file, and what a station is told if it's refused.
import error
import multipart

const max_parts = 1_000
const max_header_kib = 8
const max_field_mib = 1

pub fn reader(content_type: Str?) -> multipart.Reader {
  var form = multipart.form(content_type, max_files: 1)
  form.max_parts = max_parts
  form.max_header_bytes = max_header_kib << 10
  form.max_total_field_bytes = max_field_mib << 20
  form
}

pub fn second_file(field_name: Str) -> error.Error {
  error.with_field(too_large("the form has more than one file. Send each by itself"), field_name)
}

// The library's refusals name its own settings, and only their text tells them apart.
pub fn in_plain_words(take failure: error.Error) -> error.Error {
  reason = failure.reason.unquoted()
  plain = if reason.contains("max_total_field_bytes") {
    too_large("the form has over {max_field_mib} MiB beside its file. Send one file, and less text")
  } else if reason.contains("max_parts") {
    too_large("the form has over {max_parts} parts. Send the file with fewer text fields")
  } else if reason.contains("boundary wasn't found") {
    too_large(
      "the form's boundary isn't in its first {max_header_kib} KiB. Check its content-type header"
    )
  } else if reason.contains("max_header_bytes") {
    too_large("a part of the form has over {max_header_kib} KiB of headers. Give it a shorter name")
  } else if reason.contains("charset") {
    error.bad_request("the form's text is in an encoding that the server can't read. Use UTF-8")
  } else {
    return failure
  }

  error.with_field(plain, error.field_of(failure))
}

fn too_large(take reason: error.Sentence) -> error.Error {
  error.new(413, reason, code: "too_large")
}

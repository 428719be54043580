// The multipart form around an uploaded file.
import server/scenarios { Reply, TestClient }
import ../main { with_server }
import ./steps { add_clock, packet_file, sign_up }

// One part of a form, written by hand. `more` goes straight after its name, in its headers.
fn form_part(name: Str, more: Str, content: [u8]) -> List<u8> {
  concat([
    "--cut\r\nContent-Disposition: form-data; name=\"{name}\"{more}\r\n\r\n",
    content,
    "\r\n",
  ])
}

// Sends a form whose parts are from `form_part`. `more` goes at the end of its content type.
fn send_parts(client: TestClient, clock: Str, parts: [u8], more: Str = "") -> Reply {
  client.with_header("content-type", "multipart/form-data; boundary=cut{more}")
    .call_with_bytes("POST", "{clock}/uploads", concat([parts, "--cut--\r\n"]))
}

fn one_packet_part() -> List<u8> {
  form_part("file", `; filename="a.bin"`, packet_file([(1, 0)]))
}

test "a text field with no charset is accepted, even if it isn't UTF-8" with scenarios {
  with_server(() => {
    ann = sign_up("ann")
    tromso_in_latin_1 = form_part("station", "", concat(["Troms", [0xf8]]))
    expect send_parts(ann, add_clock(ann), tromso_in_latin_1 + one_packet_part()).status() == 201
  })
}

test "a second part named file gets the form refused, unless it's empty" with scenarios {
  with_server(() => {
    ann = sign_up("ann")
    (clock, file) = (add_clock(ann), one_packet_part())
    unnamed = form_part("file", `; filename=""`, packet_file([(2, 0), (3, 0)]))
    expect send_parts(ann, clock, file + unnamed).status() == 413
    expect send_parts(ann, clock, unnamed + file).status() == 413
    expect ann.get("{clock}/uploads").int_at("uploads.size") == 0

    saved = send_parts(ann, clock, file + form_part("file", `; filename=""`, []))
    expect saved.status() == 201 and saved.int_at("packets") == 1
  })
}

test "a form is accepted beside a modest text field, and refused in plain words beside a huge one"
    with scenarios {
  with_server(() => {
    ann = sign_up("ann")
    latin_1 = "\r\nContent-Type: text/plain; charset=iso-8859-1"
    for field in [
      form_part("station", "", "a".repeat(65_536)),
      form_part("station", latin_1, concat(["Troms", [0xf8]])),
    ] {
      expect send_parts(ann, add_clock(ann), one_packet_part() + field).status() == 201
    }

    huge = form_part("station", "", "a".repeat(2 << 20))
    refused = send_parts(ann, add_clock(ann), one_packet_part() + huge)
    expect refused.status() == 413 and not refused.contains("Reader.max_total_field_bytes")
  })
}

test "beside any other part, a file is refused just if that's a file or has content under its name"
    with scenarios {
  own_name = each("file", "night")
  with_server(() => {
    ann = sign_up("ann")
    file = form_part(own_name, `; filename="a.bin"`, packet_file([(1, 0)]))
    for name in ["file", "night"] {
      for more in ["", `; filename=""`, `; filename="b.bin"`] {
        for content in [[], packet_file([(2, 0), (3, 0)])] {
          other = form_part(name, more, content)
          is_refused = more.contains("b.bin") or (name == own_name and not content.is_empty())
          for parts in [file + other, other + file, form_part(name, "", []) + file + other] {
            clock = add_clock(ann)
            expect send_parts(ann, clock, parts).status() == if is_refused { 413 } else { 201 }
            expect ann.get("{clock}/uploads").contains(`"packets":1}`) == not is_refused
          }
        }
      }
    }
  })
}

type FormLimit =
  | field_bytes
  | parts
  | header_bytes
  | preamble
  | charset
  | ascii_charset
  | form_charset

// What to send before a file, so that the form just meets a limit, or is just over it.
fn parts_at(limit: FormLimit, is_over: Bool) -> List<u8> {
  excess = if is_over { 1 } else { 0 }
  label = "\r\nContent-Type: text/plain; charset="
  place = if is_over { "Tromsø" } else { "Tromso" }
  match limit {
    :field_bytes => form_part("a", "", "x") + form_part("b", "", "x".repeat((1 << 20) - 3 + excess))
    :parts => List.filled(999 + excess, form_part("a", "", "x")).flat_map(part => part)
    :header_bytes => form_part(
      "a".repeat(8_192 - `Content-Disposition: form-data; name=""`.size + excess),
      "",
      "x",
    )
    :preamble => concat(["x".repeat(8_192 + excess), "\r\n"])
    :charset => form_part("station", label + if is_over { "utf-16" } else { "utf-8" }, "Tromsø")
    :ascii_charset => form_part("station", label + "windows-1252", place)
    :form_charset => form_part("_charset_", "", "windows-1252") + form_part("station", "", place)
  }
}

test "a form is accepted at each limit in README.md, and past it the message says what to mend"
    with scenarios {
  (limit, status, words): (FormLimit, Int, Str) = each(
    (:field_bytes, 413, "over 1 MiB"),
    (:parts, 413, "over 1000 parts"),
    (:header_bytes, 413, "over 8 KiB"),
    (:preamble, 413, "first 8 KiB"),
    (:charset, 400, "Use UTF-8"),
    (:ascii_charset, 400, "Use UTF-8"),
    (:form_charset, 400, "Use UTF-8"),
  )

  with_server(() => {
    ann = sign_up("ann")
    clock = add_clock(ann)
    refused = send_parts(ann, clock, parts_at(limit, true) + one_packet_part())
    expect refused.status() == status
    expect refused.text_at("message").contains(words) and not refused.contains("Reader")
    expect send_parts(ann, clock, parts_at(limit, false) + one_packet_part()).status() == 201
  })
}

test "a form's own content type may name Latin-1, but not UTF-16" with scenarios {
  with_server(() => {
    ann = sign_up("ann")
    clock = add_clock(ann, modulus: 10_000)
    expect send_parts(ann, clock, one_packet_part(), "; charset=utf-16").status() == 400
    expect send_parts(ann, clock, one_packet_part(), "; charset=iso-8859-1").status() == 201
  })
}

// Saving a packet file, whole and once.
import tasks
import server/scenarios
import ../main { with_server }
import ./steps { add_clock, packet_file, send_form, sheet_path, sign_up, upload }

test "a file is kept once, even if it's sent twice at the same time" with scenarios {
  with_server(() => {
    ann = sign_up("ann")
    (clock, file) = (add_clock(ann), packet_file([(1, 0), (2, 0)]))
    replies = simulate(only: [], () => tasks.map_index(2, _ => upload(ann, clock, file)))
    expect replies.map(reply => reply.status()).sorted() == [200, 201]
    expect replies[0].body == replies[1].body

    listed = ann.get("{clock}/uploads")
    expect listed.int_at("uploads.size") == 1
    expect listed.int_at("uploads.0.packets") == 2
    expect listed.text_at("uploads.0.file_name") == "ann.bin"

    // A file that went to the wrong clock can still go to the right one.
    expect upload(ann, add_clock(ann), file).status() == 201
  })
}

test "a file isn't taken for a repeat of one that differs only in its last byte" with scenarios {
  with_server(() => {
    ann = sign_up("ann")
    clock = add_clock(ann)
    first = upload(ann, clock, packet_file([(0, 0), (1, 0)]))
    expect first.text_at("sha256")  // from Python's hashlib
      == "bd96b6220c05b825c1e87347fe300453875f0866ec5fd3bba3d3b448363d53be"
    expect upload(ann, clock, packet_file([(0, 0), (1, 1)])).status() == 201
  })
}

test "nothing is kept of a bad upload" with scenarios {
  with_server(() => {
    ann = sign_up("ann")
    (clock, file) = (add_clock(ann), packet_file([(1, 0), (2, 0)]))

    cut = upload(ann, clock, file[..20])
    expect cut.status() == 400
    expect cut.text_at("message") == "the file ends inside the packet at byte 12"
    expect upload(ann, clock, "coarse,fine\n1,0\n").text_at("error") == "bad_packet_file"
    expect upload(ann, clock, []).status() == 400
    expect send_form(ann, clock, [:field("file", "text")]).status() == 400
    expect send_form(ann, clock, [:file("file", "a", "", file), :file("file", "b", "", file)])
        .status()
      == 413
    expect send_form(ann, clock, [:file("file", "a".repeat(256), "", file)]).status() == 400
    expect ann.post("{clock}/uploads", "\{}").status() == 415
    expect upload(ann, "/clocks/missing", file).status() == 404
    expect ann.get("{clock}/uploads").int_at("uploads.size") == 0
  })
}

// This runs many times, each with a different fault inside `simulate`: a crash, a power loss, a
// full disk or a failed sync, at each write and sync in turn.
test "whatever fails, an accepted file is kept whole, and a retry doesn't save it twice"
    with scenarios {
  set_time_limit(5m)
  with_server(() => {
    ann = sign_up("ann")
    (clock, file) = (add_clock(ann), packet_file(List.filled_by(1_001, i => (i, 0))))
    first = simulate(() => upload(ann, clock, file))

    again = upload(ann, clock, file)
    if first.end is :status(201) { expect again.status() == 200 and again.body == first.body }
    expect ann.get("{clock}/uploads").int_at("uploads.size") == 1

    sheet = ann.get(sheet_path(clock, again))
    rows = List.filled_by(1_001, i => "{i + 1},100,{i},{i},0,no_point,,,,")
    expect sheet.body.lines()[1..].join("\n") == rows.join("\n")
  })
}

test "a damaged length that swallows whole packets shows only in their count and sequence"
    with scenarios {
  with_server(() => {
    ann = sign_up("ann")
    clock = add_clock(ann, modulus: 10_000)
    var file = packet_file(List.filled_by(1_000, i => (i, 0)), payload_bytes: 52)
    file[644] ^= 0x80  // the top bit of the eleventh packet's length

    saved = upload(ann, clock, file)
    expect saved.status() == 201 and saved.int_at("packets") == 488
    sheet = ann.get(sheet_path(clock, saved))
    expect sheet.body.lines()[11].starts_with("11,100,10,")
    expect sheet.body.lines()[12].starts_with("12,100,523,")
  })
}

test "a file's name has at most 255 bytes, and a repeat keeps the first one's" with scenarios {
  with_server(() => {
    ann = sign_up("ann")
    (clock, file) = (add_clock(ann, modulus: 10_000), packet_file([(1, 0)]))
    longest = "a".repeat(255)
    first = send_form(ann, clock, [:file("file", longest, "", file)])
    expect first.status() == 201

    again = send_form(ann, clock, [:file("file", "b.bin", "", file)])
    expect again.status() == 200
    expect again.text_at("id") == first.text_at("id") and again.text_at("file_name") == longest

    refused = send_form(ann, clock, [:file("file", "é".repeat(128), "", packet_file([(2, 0)]))])
    expect refused.status() == 400 and refused.text_at("error") == "bad_file_name"
  })
}

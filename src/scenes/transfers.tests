// Uploads and downloads that are under way, and how many an analyst may have at once.
import net
import tasks
import server/scenarios { TestClient, wait }
import ../main { with_server }
import ./steps { add_clock, add_march_point, add_station, packet_file, sheet_path, sign_up, upload }

test "a backlog of files can be sent all at once, and downloaded all at once" with scenarios {
  with_server(() => {
    ann = sign_up("ann")
    (clock, (station, _)) = (add_clock(ann), add_station(ann))
    slow = station.with_slow_body(10s).with_timeout(5m)
    uploaded = tasks.map_index(30, i => upload(slow, clock, packet_file([(i, 0)])))
    sheets = tasks.map_index(30, i => ann.get(sheet_path(clock, uploaded[i])))
    for i, sheet in sheets { expect sheet.body.lines()[1] == "1,100,0,{i},0,no_point,,,," }
  })
}

test "an analyst's ninth upload at once gets 429 after a minute, and nothing else is held up"
    with scenarios {
  with_server(() => {
    (ann, bo) = (sign_up("ann"), sign_up("bo"))
    (clock, (station, _)) = (add_clock(ann), add_station(ann))
    sheet = sheet_path(clock, upload(ann, clock, packet_file([(100, 0)])))
    replies = tasks.map_index(11, i => {
      file = packet_file([(i, 0)])
      if i < 8 {
        sender = if i < 4 { ann } else { station }
        return upload(sender.with_slow_body(90s).with_timeout(5m), clock, file)
      }

      wait(5s)
      match i {
        8 => upload(station, clock, file)
        9 => upload(bo.with_timeout(1s), add_clock(bo), file)
        else => ann.with_timeout(1s).get(sheet)
      }
    })

    expect replies.map(reply => reply.status()) == List.filled(8, 201) + [429, 201, 200]
    expect replies[8].header("retry-after") == "60"
    expect upload(station, clock, packet_file([(8, 0)])).status() == 201
  })
}

// Asks for a download, and reads none of it yet. With HTTP/1.0 it isn't sent in chunks, and the
// connection closes at its end.
fn begin_download(client: TestClient, path: Str) -> net.Conn {
  headers = client.headers.map(((name, value)) => "{name}: {value}\r\n").join("")
  link = net.connect("127.0.0.1", scenarios.port) catch _ { panic("the server is listening") }
  link.add("GET {path} HTTP/1.0\r\nhost: localhost\r\n{headers}\r\n") catch _ { panic("it's open") }
  link
}

// Returns the body of a download from `begin_download`. It pauses after each 64 KB.
fn read_download(link: net.Conn, pause: Duration = 0s) -> Text {
  var received = List<u8>()
  while (link.next() catch _ { panic("the download broke off") }) is some(bytes) {
    received.extend(bytes)
    wait(pause)
  }

  (head, body) = received.cut_bytes("\r\n\r\n")
  expect head.contains(" 200 ")
  (body else panic("a reply has a body")).utf8_lossy()
}

test "eight slow downloads hold up a report until it gets 429, but not an upload" with scenarios {
  with_server(() => {
    ann = sign_up("ann")
    clock = add_clock(ann, modulus: 10_000)
    expect add_march_point(ann, clock, 0) == 201
    sheet = sheet_path(clock, upload(ann, clock, packet_file(List.filled(5_000, (1, 0)))))

    _ = tasks.map_index(9, i => {
      if i < 8 {
        expect read_download(begin_download(ann, sheet), pause: 30s).lines().size == 5_001
        return
      }

      wait(1s)
      expect upload(ann.with_timeout(1s), clock, packet_file([(2, 0)])).status() == 201

      asked = Clock.monotonic()
      refused = ann.get("{clock}/points.csv")
      expect 60s <= Clock.monotonic() - asked < 61s
      expect refused.status() == 429 and refused.header("retry-after") == "60"
      expect refused.text_at("error") == "too_many_transfers"
    })

    expect ann.get("{clock}/points.csv").status() == 200
  })
}

test "each download is an attachment with its own name" with scenarios {
  with_server(() => {
    ann = sign_up("ann")
    clock = add_clock(ann, modulus: 10_000)
    sheet = sheet_path(clock, upload(ann, clock, packet_file([(1, 0)])))
    for (path, name) in [("{clock}/points.csv", "points.csv"), (sheet, "packets.csv")] {
      expect ann.get(path).header("content-disposition")
        == "attachment; filename=\"{name}\"; filename*=UTF-8''{name}"
    }
  })
}

test "a report that's under way arrives whole, though its clock is deleted" with scenarios {
  set_time_limit(120s)
  with_server(() => {
    ann = sign_up("ann")
    clock = add_clock(ann, modulus: 10_000)
    for count in 0..3_001 { expect add_march_point(ann, clock, count) == 201 }
    report = "{clock}/points.csv"
    whole = ann.get(report).body

    // These are all still being sent, since a ninth has to wait for its turn.
    links = List.filled_by(8, _ => begin_download(ann, report))
    wait(1s)
    expect ann.delete(clock).status() == 204
    expect ann.with_timeout(1s).get(report).end is :gave_up

    expect whole.lines().size == 3_002
    for link in links { expect read_download(link) == whole }
    expect ann.get(report).status() == 404
  })
}

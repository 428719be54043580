// Asking for a spreadsheet's times with fewer decimals.
import tasks
import server/scenarios
import ../main { with_server }
import ./steps {
  add_clock, add_five_daily_points, add_point, add_station, packet_file, sheet_path, sign_up,
  statuses_and_times, upload,
}

test "a download rounds its packets' times to the digits that it asks for" with scenarios {
  with_server(() => {
    ann = sign_up("ann")
    clock = add_clock(ann, modulus: 10_000)
    expect add_point(ann, clock, 0, 0, "2026-03-01T00:00:00Z") == 201
    file = packet_file([
      (10, 1_234),
      (10, 1_235),
      (10, 1_236),
      (10, 1_245),
      (0, 0),
      (10, 1_499),
      (59, 9_996),
      (86_399, 9_994),
      (86_399, 9_995),
      (10, 10_000),
    ])

    path = sheet_path(clock, upload(ann, clock, file))
    sheet = ann.get("{path}?digits=3")
    expect sheet.body.lines()[1]
      == "1,100,0,10,1234,ok,2026-03-01T00:00:10.123Z,0,0,2026-03-01T00:00:00.000000000Z"
    expect statuses_and_times(sheet) == [
      "ok,2026-03-01T00:00:10.123Z",
      "ok,2026-03-01T00:00:10.124Z",
      "ok,2026-03-01T00:00:10.124Z",
      "ok,2026-03-01T00:00:10.125Z",
      "ok,2026-03-01T00:00:00.000Z",
      "ok,2026-03-01T00:00:10.150Z",
      "ok,2026-03-01T00:01:00.000Z",
      "ok,2026-03-01T23:59:59.999Z",
      "ok,2026-03-02T00:00:00.000Z",
      "invalid,",
    ]

    expect statuses_and_times(ann.get("{path}?digits=6"))[0] == "ok,2026-03-01T00:00:10.123400Z"
    expect statuses_and_times(ann.get("{path}?digits=1"))[5] == "ok,2026-03-01T00:00:10.1Z"

    plain = ann.get(path)
    expect statuses_and_times(plain)[0] == "ok,2026-03-01T00:00:10.123400000Z"
    expect ann.get("{path}?digits=9").body == plain.body
  })
}

test "suspect times are rounded alike, and only the packets' spreadsheet heeds digits"
    with scenarios {
  with_server(() => {
    ann = sign_up("ann")
    clock = add_clock(ann, span: 0, tolerance: 50_000)
    add_five_daily_points(ann, clock)
    expect ann.delete("{clock}/points/345600/0").status() == 204
    path = sheet_path(clock, upload(ann, clock, packet_file([(216_000, 0), (302_400, 0)])))
    expect ann.get("{path}?digits=2").body.lines()[1..] == [
      "1,100,0,216000,0,ok,2026-03-03T12:00:04.32Z,172800,0,2026-03-03T00:00:03.454000000Z",
      "2,100,1,302400,0,suspect,2026-03-04T13:30:06.05Z,259200,0,2026-03-04T01:00:05.184000000Z",
    ]

    expect statuses_and_times(ann.get("{path}?digits=1"))
      == ["ok,2026-03-03T12:00:04.3Z", "suspect,2026-03-04T13:30:06.0Z"]

    for other in ["{clock}/points.csv", "{clock}/points", "{clock}/uploads"] {
      for digits in ["2", "ms"] {
        expect ann.get("{other}?digits={digits}").body == ann.get(other).body
      }
    }
  })
}

test "a time that would round past the end of 2199 is rounded down, and stays ok" with scenarios {
  with_server(() => {
    ann = sign_up("ann")
    clock = add_clock(ann, modulus: 10_000)
    expect add_point(ann, clock, 100, 0, "2199-12-31T23:59:59Z") == 201
    path = sheet_path(clock, upload(ann, clock, packet_file([(100, 9_996), (101, 0), (99, 0)])))
    expect statuses_and_times(ann.get("{path}?digits=3"))
      == ["ok,2199-12-31T23:59:59.999Z", "out_of_range,", "no_point,"]
  })
}

test "a time can round into one of the analyst's leap seconds, and never out of it" with scenarios {
  with_server(() => {
    ann = sign_up("ann")
    clock = add_clock(ann, modulus: 10_000)
    expect add_point(ann, clock, 0, 0, "2027-06-30T23:59:59Z") == 201
    path = sheet_path(clock, upload(ann, clock, packet_file([(0, 9_996), (1, 9_996), (2, 0)])))
    expect statuses_and_times(ann.get("{path}?digits=3")) == [
      "ok,2027-07-01T00:00:00.000Z", "ok,2027-07-01T00:00:01.000Z", "ok,2027-07-01T00:00:01.000Z",
    ]

    expect ann.post("/leap-seconds", `{"date":"2027-06-30"}`).status() == 201
    expect statuses_and_times(ann.get("{path}?digits=3")) == [
      "ok,2027-06-30T23:59:60.000Z", "ok,2027-06-30T23:59:60.999Z", "ok,2027-07-01T00:00:00.000Z",
    ]
  })
}

test "digits is a whole number from 1 to 9, and lets nobody else in" with scenarios {
  with_server(() => {
    ann = sign_up("ann")
    clock = add_clock(ann)
    path = sheet_path(clock, upload(ann, clock, packet_file([(1, 0)])))
    for query in ["=0", "=10", "=-1", "=2.5", "=ms", "=", "", "=3&digits=6", "=%203"] {
      refused = ann.get("{path}?digits{query}")
      expect refused.status() == 400 and not refused.contains("point_utc")
    }

    expect add_station(ann).0.get("{path}?digits=3").status() == 401
    expect sign_up("bob").get("{path}?digits=3").status() == 404
  })
}

test "downloads at the same time each get their own digits" with scenarios {
  with_server(() => {
    ann = sign_up("ann")
    clock = add_clock(ann)
    expect add_point(ann, clock, 0, 0, "2026-03-01T00:00:00Z") == 201
    path = sheet_path(clock, upload(ann, clock, packet_file([(1, 256)])))
    queries = ["?digits=1", "?digits=2", ""]
    sheets = simulate(only: [], () => tasks.map_index(3, i => ann.get("{path}{queries[i]}")))
    for i, fraction in ["3", "26", "256000000"] {
      expect statuses_and_times(sheets[i]) == ["ok,2026-03-01T00:00:01.{fraction}Z"]
    }
  })
}

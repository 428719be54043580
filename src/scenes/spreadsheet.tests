// The spreadsheet of an upload's packets.
import tasks
import server/scenarios { kill, start }
import ../main { with_server }
import ./steps { add_clock, add_point, packet_file, sheet_path, sign_up, upload }

test "a night across a leap second is converted, in the file's order, after a crash"
    with scenarios {
  with_server(() => {
    ann = sign_up("ann")
    clock = add_clock(ann)
    expect add_point(ann, clock, 1_000, 0, "2016-12-31T23:43:17Z") == 201
    expect add_point(ann, clock, 2_000, 0, "2016-12-31T23:59:58Z") == 201
    readings = [(2_002, 500), (999, 999), (1_999, 999), (2_000, 0), (2_002, 1_000), (2_003, 0)]
    idle: List<u8> = [0x07, 0xff, 0xc0, 0, 0, 0, 0]
    uploaded = upload(ann, clock, packet_file(readings) + idle)

    kill()
    start([])
    sheet = ann.get(sheet_path(clock, uploaded))
    expect sheet.header("content-type") == "text/csv; charset=utf-8"
    expect sheet.body.lines() == [
      "packet,apid,sequence,coarse,fine,status,utc,point_coarse,point_fine,point_utc",
      "1,100,0,2002,500,ok,2016-12-31T23:59:60.502500000Z,2000,0,2016-12-31T23:59:58.000000000Z",
      "2,100,1,999,999,no_point,,,,",
      "3,100,2,1999,999,ok,2016-12-31T23:59:56.999000000Z,1000,0,2016-12-31T23:43:17.000000000Z",
      "4,100,3,2000,0,ok,2016-12-31T23:59:58.000000000Z,2000,0,2016-12-31T23:59:58.000000000Z",
      "5,100,4,2002,1000,invalid,,,,",
      "6,100,5,2003,0,ok,2017-01-01T00:00:00.003000000Z,2000,0,2016-12-31T23:59:58.000000000Z",
      "7,2047,0,,,no_clock,,,,",
    ]

    expect ann.get("{clock}/uploads/missing/packets.csv").status() == 404
    expect sign_up("bo").get(sheet_path(clock, uploaded)).status() == 404
  })
}

test "a span keeps the noise between close points out of the night's times" with scenarios {
  with_server(() => {
    ann = sign_up("ann")
    spanned = add_clock(ann, span: 3_600)
    plain = add_clock(ann)
    for clock in [spanned, plain] {
      expect add_point(ann, clock, 1_000, 0, "2026-03-01T00:00:00Z") == 201
      expect add_point(ann, clock, 1_001, 0, "2026-03-01T00:00:01.002Z") == 201
    }

    file = packet_file([(29_801, 0), (116_201, 0)])
    sheet = sheet_path(spanned, upload(ann, spanned, file))
    first_night = ",29801,0,ok,2026-03-01T08:00:01.002000000Z,1001,0,"
    expect ann.get(sheet).contains(first_night)
    expect ann.get(sheet_path(plain, upload(ann, plain, file)))
      .contains(",29801,0,ok,2026-03-01T08:00:58.602000000Z,1001,0,")

    // The next pass measures its rate from the last point of the pass before.
    expect add_point(ann, spanned, 87_400, 0, "2026-03-02T00:00:01.728Z") == 201
    expect add_point(ann, spanned, 87_401, 0, "2026-03-02T00:00:02.730Z") == 201
    expect ann.get(sheet).contains(first_night)
    expect ann.get(sheet).contains(",116201,0,ok,2026-03-02T08:00:03.306000000Z,87401,0,")

    expect ann.delete("{spanned}/points/1001/0").status() == 204
    corrected = ann.get(sheet)
    expect corrected.contains(",116201,0,ok,2026-03-02T08:00:03.306659992Z,87401,0,")

    kill()
    start([])
    expect ann.get(sheet).body == corrected.body
  })
}

test "a download uses its own clock's points, and the leap seconds, as they are now"
    with scenarios {
  with_server(() => {
    ann = sign_up("ann")
    clock = add_clock(ann)
    path = sheet_path(clock, upload(ann, clock, packet_file([(11, 250)])))
    expect add_point(ann, add_clock(ann), 5, 0, "2020-01-01T00:00:00Z") == 201
    expect ann.get(path).contains(",no_point,")

    expect add_point(ann, clock, 10, 0, "2027-06-30T23:59:59Z") == 201
    expect ann.get(path).contains(",ok,2027-07-01T00:00:00.250000000Z,")

    expect ann.post("/leap-seconds", `{"date":"2027-06-30"}`).status() == 201
    expect ann.get(path).contains(",ok,2027-06-30T23:59:60.250000000Z,")

    // This point, with a wrong century, implies a wild rate.
    expect add_point(ann, clock, 11, 0, "2190-01-01T00:00:00Z") == 201
    expect ann.get(path).contains(",out_of_range,,11,0,2190-01-01T00:00:00.000000000Z")
  })
}

test "a download that races a deletion is whole, or else visibly fails" with scenarios {
  set_time_limit(5m)
  with_server(() => {
    ann = sign_up("ann")
    clock = add_clock(ann)
    uploaded = upload(ann, clock, packet_file(List.filled_by(1_001, i => (i, 0))))
    replies = simulate(only: [], () => tasks.map_index(2, i => {
      if i == 0 { return ann.get(sheet_path(clock, uploaded)) }
      ann.delete("{clock}/uploads/{uploaded.text_at("id")}")
    }))

    // The first batch's rows are too few to be sent by themselves, so a failure still has a status.
    (sheet, deleted) = (replies[0], replies[1])
    expect deleted.status() == 204
    expect sheet.status() == 404 or (sheet.status() == 200 and sheet.body.lines().size == 1_002)
  })
}

// Suspect points and packets, and the report that shows them.
import server/scenarios
import ../main { with_server }
import ./steps {
  add_clock, add_five_daily_points, add_march_point, add_point, packet_file, point_statuses,
  report_lines, set_aside, sheet_path, sign_up, statuses_and_times, upload,
}

test "packets after a point that's an hour wrong are suspect, and keep their times" with scenarios {
  with_server(() => {
    ann = sign_up("ann")
    (clock, plain) = (add_clock(ann, span: 0, tolerance: 50_000), add_clock(ann))
    for path in [clock, plain] { add_five_daily_points(ann, path) }
    file = packet_file([(216_000, 0), (302_400, 0), (388_800, 0), (302_400, 1_000)])
    sheet = ann.get(sheet_path(clock, upload(ann, clock, file)))
    expect sheet.contains(",216000,0,ok,2026-03-03T12:00:04.317000000Z,172800,0,")
    expect sheet.contains(",302400,0,suspect,2026-03-04T13:30:06.049000000Z,259200,0,")
    expect sheet.contains(",388800,0,suspect,2026-03-05T11:30:07.776000000Z,345600,0,")
    expect sheet.contains(",302400,1000,invalid,,,,")

    expect ann.get(sheet_path(plain, upload(ann, plain, file))).body
      == sheet.body.replace("suspect", "ok")

    expect report_lines(ann, clock) == [
      "coarse,fine,utc,status,step_s,drift_ppm",
      "0,0,2026-03-01T00:00:00.000000000Z,unjudged,,",
      "86400,0,2026-03-02T00:00:01.728000000Z,unjudged,1.728000000,20.000",
      "172800,0,2026-03-03T00:00:03.454000000Z,ok,-0.002000000,19.976",
      "259200,0,2026-03-04T01:00:05.184000000Z,suspect,3600.004000000,41686.689",
      "345600,0,2026-03-05T00:00:06.912000000Z,suspect,-7200.002000000,-41646.666",
    ]
  })
}

test "a pass that's a second late makes its night suspect, though its last point fits"
    with scenarios {
  with_server(() => {
    ann = sign_up("ann")
    clock = add_clock(ann, span: 3_600, tolerance: 50_000)
    expect add_point(ann, clock, 0, 0, "2026-03-01T00:00:00Z") == 201
    expect add_point(ann, clock, 86_400, 0, "2026-03-02T00:00:01.728Z") == 201
    expect add_point(ann, clock, 172_800, 0, "2026-03-03T00:00:04.456Z") == 201
    expect add_point(ann, clock, 172_900, 0, "2026-03-03T00:01:44.458Z") == 201
    sheet = sheet_path(clock, upload(ann, clock, packet_file([(172_799, 0), (216_000, 0)])))
    expect ann.get(sheet).contains(",172799,0,ok,")
    expect ann.get(sheet).contains(",216000,0,suspect,2026-03-03T12:00:05.818265895Z,172900,0,")

    report = report_lines(ann, clock)
    expect report[3].ends_with(",suspect,1.000000000,31.574")
    expect report[4].ends_with(",ok,-0.001157407,31.560")

    expect set_aside(ann, clock, 172_000, 173_000).int_at("changed") == 2
    expect ann.get(sheet).contains(",216000,0,ok,2026-03-03T12:00:04.320000000Z,")
  })
}

test "a late second pass is unjudged, and so is the next one once it's set aside" with scenarios {
  with_server(() => {
    ann = sign_up("ann")
    clock = add_clock(ann, modulus: 10_000, span: 3_600, tolerance: 50_000)
    for day, late in [0, 1, 0] {
      for minute in 0..3 {
        expect add_march_point(ann, clock, day * 86_400 + minute * 60, late) == 201
      }
    }

    sheet = sheet_path(clock, upload(ann, clock, packet_file([(216_000, 0)])))
    expect point_statuses(ann, clock) == "unjudged unjudged unjudged unjudged ok ok suspect ok ok"
    expect report_lines(ann, clock)[4]
      == "86400,0,2026-03-02T00:00:01.000000000Z,unjudged,1.000000000,11.590"
    expect statuses_and_times(ann.get(sheet)) == ["suspect,2026-03-03T11:59:59.501388888Z"]

    expect set_aside(ann, clock, 86_400, 86_520).int_at("changed") == 3
    expect point_statuses(ann, clock)
      == "unjudged unjudged unjudged set_aside set_aside set_aside unjudged ok ok"
    expect statuses_and_times(ann.get(sheet)) == ["ok,2026-03-03T12:00:00.000000000Z"]
  })
}

test "a longer span makes a suspect point unjudged, and only dropping the tolerance makes it ok"
    with scenarios {
  with_server(() => {
    ann = sign_up("ann")
    clock = add_clock(ann, modulus: 10_000, span: 0, tolerance: 50_000)
    for day, late in [0, 0, 0, 3_600] {
      expect add_march_point(ann, clock, day * 86_400, late) == 201
    }

    sheet = sheet_path(clock, upload(ann, clock, packet_file([(302_400, 0)])))
    expect point_statuses(ann, clock) == "unjudged unjudged ok suspect"

    expect ann.patch(clock, `{"min_drift_span":259200}`).status() == 200
    expect point_statuses(ann, clock) == "unjudged unjudged unjudged unjudged"
    expect statuses_and_times(ann.get(sheet)) == ["ok,2026-03-04T13:10:00.000000000Z"]

    expect ann.patch(clock, `{"max_step_us":null}`).status() == 200
    expect point_statuses(ann, clock) == "ok ok ok ok"
  })
}

test "a leap second that's missing from the table shows as a step of a second" with scenarios {
  with_server(() => {
    ann = sign_up("ann")
    clock = add_clock(ann, span: 0, tolerance: 1_000)
    expect add_point(ann, clock, 0, 0, "2016-12-31T21:00:00Z") == 201
    expect add_point(ann, clock, 3_600, 0, "2016-12-31T21:59:59.964Z") == 201
    expect add_point(ann, clock, 14_400, 0, "2017-01-01T00:59:58.856Z") == 201
    expect report_lines(ann, clock)[3].ends_with(",ok,0.000000000,-10.000")

    expect ann.delete("/leap-seconds/2016-12-31").status() == 204
    expect report_lines(ann, clock)[3].ends_with(",suspect,-1.000000000,-102.592")
  })
}

test "a clock with no points has a report of just the headings, for its owner" with scenarios {
  with_server(() => {
    ann = sign_up("ann")
    clock = add_clock(ann)
    report = ann.get("{clock}/points.csv")
    expect report.header("content-type") == "text/csv; charset=utf-8"
    expect report.body.lines() == ["coarse,fine,utc,status,step_s,drift_ppm"]
    expect sign_up("bo").get("{clock}/points.csv").status() == 404
  })
}

test "a packet is ok however far it is from its point" with scenarios {
  with_server(() => {
    ann = sign_up("ann")
    clock = add_clock(ann, modulus: 10_000, span: 0, tolerance: 50_000)
    for count in [0, 86_400] { expect add_march_point(ann, clock, count) == 201 }

    // The second is as after a reset, and the third is the first with a flipped bit.
    file = packet_file([(90_000, 0), (5, 0), (1_073_831_824, 0)])
    expect statuses_and_times(ann.get(sheet_path(clock, upload(ann, clock, file)))) == [
      "ok,2026-03-02T01:00:00.000000000Z",
      "ok,2026-03-01T00:00:05.000000000Z",
      "ok,2060-03-10T14:37:04.000000000Z",
    ]
  })
}

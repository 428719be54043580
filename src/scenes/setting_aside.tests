// Setting a range of points aside, and restoring it.
import tasks
import server/scenarios { power_loss, start }
import ../main { with_server }
import ./steps {
  add_clock, add_five_daily_points, add_point, packet_file, post_range, report_lines, restore,
  set_aside, set_aside_flags, sheet_path, sign_up, upload,
}

test "a point that's set aside is kept, and packets are converted as if it had been deleted"
    with scenarios {
  with_server(() => {
    ann = sign_up("ann")
    clock = add_clock(ann, span: 0, tolerance: 50_000)
    add_five_daily_points(ann, clock)
    file = packet_file([(216_000, 0), (259_200, 0), (302_400, 0), (388_800, 0)])
    path = sheet_path(clock, upload(ann, clock, file))
    with_bad_point = ann.get(path).body

    expect set_aside(ann, clock, 259_200, 259_200).body == `{"changed":1}`
    expect set_aside(ann, clock, 259_200, 259_200).body == `{"changed":0}`
    expect add_point(ann, clock, 259_200, 0, "2026-03-04T01:00:05.184Z") == 200
    expect add_point(ann, clock, 259_200, 0, "2026-03-04T00:00:05.184Z") == 409

    report = report_lines(ann, clock)
    expect report[4..] == [
      "259200,0,2026-03-04T01:00:05.184000000Z,set_aside,3600.004000000,",
      "345600,0,2026-03-05T00:00:06.912000000Z,ok,0.006000000,20.011",
    ]

    power_loss()
    start([])
    expect report_lines(ann, clock) == report
    expect set_aside_flags(ann, clock) == [false, false, false, true, false]
    sheet = ann.get(path)
    expect sheet.contains(",302400,0,ok,2026-03-04T12:00:06.043000000Z,172800,0,")
    expect sheet.contains(",388800,0,ok,2026-03-05T12:00:07.776500000Z,345600,0,")

    expect restore(ann, clock, 0, 345_600).body == `{"changed":1}`
    expect ann.get(path).body == with_bad_point

    expect set_aside(ann, clock, 200_000, 300_000).int_at("changed") == 1
    expect ann.delete("{clock}/points/259200/0").status() == 204
    expect set_aside_flags(ann, clock) == [false; 4]
    expect ann.get(path).body == sheet.body
  })
}

test "a point that's years ahead stops blocking the rest, and then can't be restored"
    with scenarios {
  with_server(() => {
    ann = sign_up("ann")
    clock = add_clock(ann)
    expect add_point(ann, clock, 0, 0, "2026-03-01T00:00:00Z") == 201
    expect add_point(ann, clock, 50, 0, "2026-03-01T00:00:50Z") == 201
    expect add_point(ann, clock, 100, 0, "2062-03-01T00:01:40Z") == 201
    expect add_point(ann, clock, 200, 0, "2026-03-01T00:03:20Z") == 409

    expect set_aside(ann, clock, 50, 100).int_at("changed") == 2
    expect add_point(ann, clock, 200, 0, "2026-03-01T00:03:20Z") == 201
    expect restore(ann, clock, 0, 200).status() == 409
    expect set_aside_flags(ann, clock) == [false, true, true, false]
    expect restore(ann, clock, 50, 50).int_at("changed") == 1
    expect set_aside_flags(ann, clock) == [false, false, true, false]
    expect report_lines(ann, clock)[2..] == [
      "50,0,2026-03-01T00:00:50.000000000Z,ok,0.000000000,0.000",
      "100,0,2062-03-01T00:01:40.000000000Z,set_aside,1136073600.000000000,",
      "200,0,2026-03-01T00:03:20.000000000Z,ok,0.000000000,0.000",
    ]
  })
}

test "points that each fit alone aren't restored together if they contradict each other"
    with scenarios {
  with_server(() => {
    ann = sign_up("ann")
    clock = add_clock(ann)
    expect add_point(ann, clock, 1, 0, "2026-03-01T00:00:01Z") == 201
    expect set_aside(ann, clock, 1, 1).status() == 200
    expect add_point(ann, clock, 2, 0, each("2026-03-01T00:00:00Z", "2026-03-01T00:00:01Z")) == 201
    expect set_aside(ann, clock, 2, 2).status() == 200

    expect restore(ann, clock, 1, 2).status() == 409
    expect set_aside_flags(ann, clock) == [true, true]
  })
}

test "a range is two valid readings in order, and includes just its ends and what's between"
    with scenarios {
  with_server(() => {
    ann = sign_up("ann")
    clock = add_clock(ann)
    last = (0xffff_ffff, 999)
    for i, (coarse, fine) in [(4, 999), (5, 0), (5, 1), (5, 2), last] {
      expect add_point(ann, clock, coarse, fine, "2026-03-01T00:00:0{i}Z") == 201
    }

    bad_ranges = [
      ((5, 0), (4, 999)),
      ((5, 1), (5, 0)),
      ((0, 0), (5, 1_000)),
      ((0, 1_000), (5, 0)),
      ((-1, 0), (5, 0)),
      ((0, 0), (1 << 32, 0)),
    ]

    for action in ["set-aside", "restore"] {
      for (from, to) in bad_ranges {
        expect post_range(ann, clock, action, from, to).status() == 400
      }

      expect ann.post("{clock}/points/{action}", `{"from":{"coarse":0,"fine":0}}`).status() == 400
    }

    expect post_range(ann, clock, "set-aside", (5, 0), (5, 1)).int_at("changed") == 2
    expect set_aside_flags(ann, clock) == [false, true, true, false, false]
    expect post_range(ann, clock, "set-aside", (0, 0), last).int_at("changed") == 3
  })
}

test "of a restore and a new point at once that contradict each other, only one succeeds"
    with scenarios {
  with_server(() => {
    ann = sign_up("ann")
    clock = add_clock(ann)
    expect add_point(ann, clock, 100, 0, "2062-03-01T00:00:00Z") == 201
    expect set_aside(ann, clock, 100, 100).status() == 200
    statuses = simulate(only: [], () => tasks.map_index(2, i => match i {
      0 => restore(ann, clock, 100, 100).status()
      else => add_point(ann, clock, 200, 0, "2026-03-01T00:00:00Z")
    }))

    expect statuses == [200, 409] or statuses == [409, 201]
  })
}

test "whatever fails, a range is set aside or restored whole or not at all" with scenarios {
  set_time_limit(5m)
  with_server(() => {
    ann = sign_up("ann")
    clock = add_clock(ann)
    add_five_daily_points(ann, clock)
    was_aside = each(false, true)
    if was_aside { expect set_aside(ann, clock, 0, 345_600).status() == 200 }
    action = if was_aside { "restore" } else { "set-aside" }
    reply = simulate(() => post_range(ann, clock, action, (0, 0), (345_600, 0)))

    flags = set_aside_flags(ann, clock)
    expect flags == [flags[0]; 5]
    if reply.end is :status(200) { expect flags[0] != was_aside }
  })
}

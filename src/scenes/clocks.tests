// Declaring, editing and deleting a clock.
import tasks
import server/scenarios { power_loss, Reply, start, TestClient }
import ../main { with_server }
import ./steps {
  add_clock, add_five_daily_points, add_point, packet_file, set_aside, sheet_path, sign_up, upload,
}

// `more` is any other fields of the JSON body, each after a comma. They needn't be valid.
fn post_clock(client: TestClient, more: Str) -> Reply {
  client.post("/clocks", "\{\"name\":\"a\",\"fine_modulus\":1000,\"fine_bytes\":2{more}}")
}

test "a clock's modulus has to fit its fine counter" with scenarios {
  with_server(() => {
    ann = sign_up("ann")
    expect ann.post("/clocks", `{"name":"a","fine_modulus":256,"fine_bytes":1}`).status() == 201
    expect ann.post("/clocks", `{"name":"a","fine_modulus":257,"fine_bytes":1}`).status() == 400
    expect ann.post("/clocks", `{"name":"a","fine_modulus":0,"fine_bytes":1}`).status() == 400
    expect ann.get("/clocks").int_at("clocks.size") == 1
  })
}

test "a clock's span is a whole number that fits the coarse counter, and 0 if it's left out"
    with scenarios {
  with_server(() => {
    ann = sign_up("ann")
    for span in ["-1", "1.5", "4294967296", "null", "true", `"3600"`] {
      expect post_clock(ann, ",\"min_drift_span\":{span}").status() == 400
    }

    expect ann.get("/clocks").int_at("clocks.size") == 0

    expect post_clock(ann, `,"min_drift_span":4294967295`).int_at("min_drift_span") == 4_294_967_295
    expect post_clock(ann, "").int_at("min_drift_span") == 0

    listed = ann.get("/clocks")
    expect listed.int_at("clocks.0.min_drift_span") == 4_294_967_295
    expect listed.int_at("clocks.1.min_drift_span") == 0
  })
}

const bad_tolerances: List<Text> = ["-1", "1.5", "4294967296", "true", `"50000"`, "[]"]

test "a clock's tolerance is a whole number of microseconds, and null if it's left out"
    with scenarios {
  with_server(() => {
    ann = sign_up("ann")
    for bad in bad_tolerances {
      expect post_clock(ann, ",\"max_step_us\":{bad}").status() == 400
    }

    for i, good in ["0", "4294967295", "null"] {
      expect post_clock(ann, ",\"max_step_us\":{good}").json_at("max_step_us") == good
      expect ann.get("/clocks").json_at("clocks.{i}.max_step_us") == good
    }

    expect post_clock(ann, "").json_at("max_step_us") == "null"
  })
}

test "editing a clock changes the files that it already has" with scenarios {
  with_server(() => {
    ann = sign_up("ann")
    clock = add_clock(ann, span: 0, tolerance: 50_000)
    add_five_daily_points(ann, clock)
    expect set_aside(ann, clock, 259_200, 259_200).status() == 200
    sheet = sheet_path(clock, upload(ann, clock, packet_file([(216_000, 0)])))

    for (body, status, cells) in [
      (`{"max_step_us":2000}`, 200, ",ok,2026-03-03T12:00:04.317000000Z,"),
      (`{"max_step_us":1999}`, 200, ",suspect,2026-03-03T12:00:04.317000000Z,"),
      (`{"name":"Probe"}`, 200, ",suspect,2026-03-03T12:00:04.317000000Z,"),
      (`{"max_step_us":null}`, 200, ",ok,2026-03-03T12:00:04.317000000Z,"),
      (`{"min_drift_span":172800,"fine_modulus":500}`, 400, ",ok,2026-03-03T12:00:04.317000000Z,"),
      (`{"max_step_us":-1}`, 400, ",ok,2026-03-03T12:00:04.317000000Z,"),
      (`{"min_drift_span":172800}`, 200, ",ok,2026-03-03T12:00:04.317500000Z,"),
    ] {
      expect ann.patch(clock, body).status() == status
      expect ann.get(sheet).contains(cells)
    }

    power_loss()
    start([])
    shown = ann.get("/clocks").json_at("clocks.0")
    expect shown.ends_with(
      `"name":"Probe","fine_modulus":1000,"fine_bytes":2,"min_drift_span":172800,"max_step_us":null}`
    )
    expect ann.patch(clock, "\{}").body == shown
  })
}

test "an edit takes just the values that declaring does, and no other field" with scenarios {
  with_server(() => {
    ann = sign_up("ann")
    clock = add_clock(ann, span: 3_600, tolerance: 50_000)
    before = ann.get("/clocks").body
    bad_fields = bad_tolerances.map(bad => "\"max_step_us\":{bad}") + [
      `"max_step_us":{}`,
      `"name":""`,
      `"name":null`,
      `"name":{}`,
      "\"name\":\"{"a".repeat(201)}\"",
      `"min_drift_span":null`,
      `"min_drift_span":4294967296`,
      `"fine_modulus":1000`,
      `"fine_bytes":null`,
      `"id":"a"`,
      `"name":"Probe","max_step":5`,
    ]

    for fields in bad_fields { expect ann.patch(clock, "\{{fields}}").status() == 400 }
    for body in ["", "null", "[]", "5"] { expect ann.patch(clock, body).status() == 400 }
    expect ann.get("/clocks").body == before

    // JSON has other ways to write a whole number.
    for span in ["1e3", "1000.0", "-0", "4294967295", `1,"min_drift_span":2`] {
      is_declared = post_clock(ann, ",\"min_drift_span\":{span}").status() == 201
      expect ann.patch(clock, "\{\"min_drift_span\":{span}}").status()
        == if is_declared { 200 } else { 400 }
    }
  })
}

test "two edits at once of different fields both take effect" with scenarios {
  with_server(() => {
    ann = sign_up("ann")
    clock = add_clock(ann)
    bodies = [`{"min_drift_span":60}`, `{"max_step_us":7}`]
    _ = simulate(only: [], () => tasks.map_index(2, i => ann.patch(clock, bodies[i])))
    expect ann.get("/clocks").contains(`"min_drift_span":60,"max_step_us":7}`)
  })
}

test "a clock can be deleted once its uploads have been" with scenarios {
  with_server(() => {
    ann = sign_up("ann")
    (clock, file) = (add_clock(ann), packet_file([(1, 0)]))
    expect add_point(ann, clock, 1, 0, "2016-12-31T23:59:60Z") == 201
    uploaded = upload(ann, clock, file)
    expect ann.delete(clock).text_at("message") == "Delete the clock's uploads first."
    expect sign_up("bo").delete(clock).status() == 404

    expect ann.delete("{clock}/uploads/{uploaded.text_at("id")}").status() == 204
    expect ann.get(sheet_path(clock, uploaded)).status() == 404
    expect ann.delete(clock).status() == 204
    expect ann.get("/clocks").int_at("clocks.size") == 0

    // No point is left inside this leap second.
    expect ann.delete("/leap-seconds/2016-12-31").status() == 204
  })
}

test "a clock isn't deleted from under an upload that arrives at the same time" with scenarios {
  with_server(() => {
    ann = sign_up("ann")
    clock = add_clock(ann)
    statuses = simulate(only: [], () => tasks.map_index(2, i => {
      if i == 0 {
        upload(ann, clock, packet_file([(1, 0)])).status()
      } else {
        ann.delete(clock).status()
      }
    }))

    expect statuses == [201, 409] or statuses == [404, 204]
  })
}

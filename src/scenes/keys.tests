// What a ground station's API key may do.
import tasks
import server/scenarios { wait }
import ../main { with_server }
import ./steps {
  add_clock, add_point, add_station, packet_file, restore, set_aside, sheet_path, sign_up, upload,
}

test "a key uploads packets and points, and does nothing else" with scenarios {
  with_server(() => {
    ann = sign_up("ann")
    clock = add_clock(ann)
    expect ann.post("/keys", `{"label":"no password"}`).status() == 403
    (station, key_path) = add_station(ann)

    expect add_point(station, clock, 1, 0, "2020-01-01T00:00:00Z") == 201
    uploaded = upload(station, clock, packet_file([(2, 0)]))
    expect ann.get(sheet_path(clock, uploaded)).contains(",ok,2020-01-01T00:00:01.000000000Z,")

    expect station.get(sheet_path(clock, uploaded)).status() == 401
    expect station.delete("{clock}/points/1/0").status() == 401
    expect station.get("{clock}/points.csv").status() == 401
    expect station.patch(clock, `{"name":"mine"}`).status() == 401
    expect set_aside(station, clock, 1, 1).status() == 401
    expect restore(station, clock, 1, 1).status() == 401
    expect station.post("/leap-seconds", `{"date":"2027-06-30"}`).status() == 401
    expect station.post("/keys", "label=more&password=ann+password", :form).status() == 401

    expect ann.get("/keys").text_at("keys.0.label") == "ann station"
    expect ann.delete(key_path).status() == 204
    expect add_point(station, clock, 5, 0, "2020-01-01T00:00:04Z") == 401
  })
}

test "a key that's revoked during an upload saves nothing" with scenarios {
  with_server(() => {
    ann = sign_up("ann")
    clock = add_clock(ann)
    (station, key_path) = add_station(ann)
    statuses = tasks.map_index(2, i => {
      if i == 0 {
        return upload(station.with_slow_body(10s), clock, packet_file([(2, 0)])).status()
      }

      wait(5s)
      ann.delete(key_path).status()
    })

    expect statuses == [401, 204]
    expect ann.get("{clock}/uploads").int_at("uploads.size") == 0
  })
}

test "an analyst has at most 100 keys" with scenarios {
  with_server(() => {
    ann = sign_up("ann")
    for _ in 0..100 { _ = add_station(ann) }
    expect ann.post("/keys", "label=more&password=ann+password", :form).status() == 409
  })
}

// These tests try the whole API, and those in scenes/ each take one subject. All of them run the
// real server on a simulated network, disk and clock.
import server/access_test { Customer }
import server/request_search
import server/scenarios { anonymous, as_user, Reply, TestClient }
import server/two_worlds
import ./scenes/model { Model, Step }
import ./scenes/steps {
  add_clock, add_point, add_station, change_password, log_in, packet_file, restore, set_aside,
  sheet_path, sign_up, upload,
}

// The tests in scenes/ use these two as well. Each runs a scene against a new server.
pub fn with_server(scenario: fn()) { scenarios.run(main, scenario) }
pub fn with_stopped_server(scenario: fn()) { scenarios.run(main, autostart: false, scenario) }

test "after any steps, the server has what a plain model has" (taken: [Step; 30]) with scenarios {
  set_time_limit(5m)
  with_server(() => {
    var expected = Model(sign_up("ann"))
    for step in taken {
      expected.take_step(step)
      expected.compare()
    }
  })
}

// Creates one analyst with a row in every table. The next three tests find each route by
// themselves.
fn set_up_customer(name: Str) -> Customer {
  changed = change_password(sign_up(name), "{name} password", "{name} password")
  (owner, spare) = (as_user(name).with_login(changed), log_in(name))
  clock = add_clock(owner)
  _ = add_point(owner, clock, 100, 0, "2016-12-31T23:59:60Z")
  _ = add_point(owner, clock, 200, 0, "2017-01-01T00:01:39Z")
  _ = add_point(owner, clock, 300, 0, "2062-01-01T00:00:00Z")
  _ = set_aside(owner, clock, 300, 300)
  _ = restore(owner, clock, 100, 200)
  _ = owner.patch(clock, `{"max_step_us":1000}`)
  _ = upload(owner, clock, packet_file([(100, 5), (200, 0)]))
  _ = owner.post("/leap-seconds", `{"date":"2027-06-30"}`)
  _ = add_clock(owner)  // This one has no uploads, so it can be deleted.
  (station, _) = add_station(owner)
  Customer {
    people: [owner, station],
    refused: [
      (
        station,
        "POST PATCH DELETE /* except /clocks/:clock/points /clocks/:clock/uploads /join /login",
      ),
    ],
    // A leaver is probed with reads, which a key can't make. So the scenes above test revoked keys.
    leavers: [(spare, spare.new_request("POST", "/logout", ""))],
  }
}

test "each route keeps analysts apart" with scenarios {
  set_time_limit(5m)
  access_test.run(with_server, set_up_customer)
}

// This sends thousands of generated requests, and fails if one breaks a rule in state.stet, causes
// a panic or gets a 500.
test "no sequence of requests breaks a rule" (seed: request_search.Seed) with scenarios {
  request_search.run(with_server, seed, set_up_customer)
}

type Secret =
  | clock
  | point
  | point_set_aside
  | upload
  | key
  | added_leap_second
  | removed_leap_second

// Does something that only this analyst may know of, on an empty clock of theirs.
fn make_secret(analyst: TestClient, clock: Str, secret: Secret) -> Reply {
  match secret {
    :clock => analyst.post("/clocks", `{"name":"lander","fine_modulus":256,"fine_bytes":1}`)
    :point => analyst.post("{clock}/points", `{"coarse":7,"fine":0,"utc":"2015-06-30T23:59:60Z"}`)
    :point_set_aside => {
      _ = add_point(analyst, clock, 9, 0, "2062-01-01T00:00:00Z")
      set_aside(analyst, clock, 9, 9)
    }
    :upload => upload(analyst, clock, packet_file([(8, 0)]))
    :key => analyst.post("/keys", "label=dish&password={analyst.name}+password", :form)
    :added_leap_second => analyst.post("/leap-seconds", `{"date":"2028-12-31"}`)
    :removed_leap_second => analyst.delete("/leap-seconds/2012-06-30")
  }
}

// This runs in two worlds, and Ann makes her secret in only one. Then Bo, his station and a guest
// try every route, and the test fails if they're sent anything different.
test "nobody else can tell what Ann has saved" with scenarios {
  set_time_limit(10m)
  secret = each(Secret.all)
  two_worlds.run(with_server, worlds => {
    (ann, others) = (sign_up("ann"), set_up_customer("bo").people)
    (bo, anns_clock) = (others[0], add_clock(ann))
    made = worlds.secretly(
      owner: ann,
      outsiders: others + [anonymous()],
      () => make_secret(ann, anns_clock, secret),
    )

    // Bo asks for it by name.
    expect bo.delete("{anns_clock}/points/7/0").status() == 404
    expect set_aside(bo, anns_clock, 0, 9).status() == 404
    expect restore(bo, anns_clock, 0, 9).status() == 404
    expect bo.get("{anns_clock}/points.csv").status() == 404
    expect bo.patch(anns_clock, `{"name":"mine"}`).status() == 404
    expect bo.delete(anns_clock).status() == 404
    match secret {
      :clock => expect bo.delete("/clocks/{made.text_at("id")}").status() == 404
      :key => expect bo.delete("/keys/{made.text_at("id")}").status() == 404
      :upload => expect bo.get(sheet_path(anns_clock, made)).status() == 404
      else => {}
    }

    // He removes the leap second that her point is in, and puts it back.
    expect bo.delete("/leap-seconds/2015-06-30").status() == 204
    expect bo.post("/leap-seconds", `{"date":"2015-06-30"}`).status() == 201

    // He saves the very same things, each of which is new to him, and converts a packet by them.
    bos_clock = add_clock(bo)
    for same in Secret.all {
      reply = make_secret(bo, bos_clock, same)
      expect reply.status() == match same {
        :point_set_aside => 200
        :removed_leap_second => 204
        else => 201
      }

      if same is :upload { expect bo.get(sheet_path(bos_clock, reply)).contains(",ok,") }
    }

    expect bo.delete(add_clock(bo)).status() == 204
  })
}

// These tests run the real server on a simulated network, disk and clock.
import json
import tasks
import server/access_test { Customer }
import server/request_search
import server/scenarios {
  anonymous, as_user, close, power_loss, Reply, start, TestClient, wait, write,
}
import server/two_worlds
import ./scenes/model { Model, Step }
import ./scenes/steps {
  add_clock, add_point, add_station, change_password, log_in, packet_file, restore, set_aside,
  sheet_path, sign_up, try_to_log_in, upload,
}

// The tests in scenes/ use these two as well. Each runs a scene against a new server.
pub fn with_server(scenario: fn()) { scenarios.run(main, scenario) }
pub fn with_stopped_server(scenario: fn()) { scenarios.run(main, autostart: false, scenario) }

// A key can't read, so this tries a write that's harmless to repeat.
fn send_point(client: TestClient, clock: Str) -> Int {
  add_point(client, clock, 1, 0, "2020-01-01T00:00:00Z")
}

test "a new password ends the analyst's sessions and keys, and keeps their data" with scenarios {
  with_server(() => {
    (ann, bob) = (sign_up("ann"), sign_up("bob"))
    (clock, bobs_clock) = (add_clock(ann), add_clock(bob))
    (anns, bobs) = ([ann, log_in("ann"), add_station(ann).0], [bob, add_station(bob).0])
    expect send_point(ann, clock) == 201 and send_point(bob, bobs_clock) == 201
    path = sheet_path(clock, upload(ann, clock, packet_file([(2, 0)])))
    sheet = ann.get(path).body

    expect change_password(anns[2], "ann password", "a fresh password").status() == 401
    expect change_password(anonymous(), "ann password", "a fresh password").status() == 401
    expect change_password(ann, "bob password", "a fresh password").status() == 403
    expect ann.post("/password", `{"new_password":"a fresh password"}`).status() == 403
    expect ann.post("/password", `{"password":"ann password"}`).status() == 400
    for weak in ["short", "", "password", "long ".repeat(1_000)] {
      expect anonymous().post("/join", "name=cy&password={weak.percent_encode()}", :form).status()
        == 400
      expect change_password(ann, "ann password", weak).status() == 400
    }

    for client in anns { expect send_point(client, clock) == 200 }
    expect try_to_log_in("ann", "ann password").status() == 200

    changed = change_password(ann, "ann password", "a fresh password")
    expect changed.status() == 200
    if each(false, true) {
      power_loss()
      start([])
    }

    for client in anns { expect send_point(client, clock) == 401 }
    expect try_to_log_in("ann", "ann password").status() == 401
    expect as_user("ann").with_login(changed).get(path).body == sheet
    expect try_to_log_in("ann", "a fresh password").status() == 200
    for client in bobs { expect send_point(client, bobs_clock) == 200 }
  })
}

test "a new password can't be the analyst's name, just where a first one can't" with scenarios {
  (name, password, status) = each(
    ("annabella", "annabella", 400),
    ("AnnaBella", " aNNAbELLA ", 400),
    ("Renée Tromsø", "RENE\u{301}E TROMSØ", 400),
    ("Ann Strauß", "ANN STRAUSS", 400),
    ("İpek Kaya", "ipek kaya", 400),
    ("İpek Kaya", "i\u{307}pek kaya", 200),
    ("Işık Kaya", "IŞIK KAYA", 400),
    ("ﬁona smith", "fiona smith", 200),
    ("annabella", "annabella 2", 200),
    ("annabella", "annabella\u{0}", 200),
  )

  with_server(() => {
    body = json.object().put("name", name).put("password", password).finish()
    expect anonymous().post("/join", body).status() == status
  })

  with_server(() => {
    body = json.object().put("name", name).put("password", "a first password").finish()
    analyst = as_user("ann").with_login(anonymous().post("/join", body))
    expect change_password(analyst, "a first password", password).status() == status
    expect analyst.get("/clocks").status() == if status == 400 { 200 } else { 401 }
    expect try_to_log_in(name, password).status() == if status == 400 { 401 } else { 200 }
  })
}

test "going back to an earlier password doesn't bring back its sessions or keys" with scenarios {
  with_server(() => {
    ann = sign_up("ann")
    (clock, (station, _)) = (add_clock(ann), add_station(ann))
    between = each("ann password", "a fresh password")
    second = as_user("ann").with_login(change_password(ann, "ann password", between))
    third = as_user("ann").with_login(change_password(second, between, "ann password"))

    for client in [ann, station, second] { expect send_point(client, clock) == 401 }
    expect third.get("/keys").int_at("keys.size") == 0
    expect send_point(add_station(third).0, clock) == 201
  })
}

test "a thief who logs in or makes a key as the password changes is left with nothing"
    with scenarios {
  with_server(() => {
    (ann, thief) = (sign_up("ann"), log_in("ann"))
    clock = add_clock(ann)
    replies = simulate(only: [], () => tasks.map_index(3, i => match i {
      0 => change_password(ann, "ann password", "a fresh password")
      1 => try_to_log_in("ann", "ann password")
      else => thief.post("/keys", "label=mine&password=ann+password", :form)
    }))

    expect replies[0].status() == 200
    for (reply, field) in [(replies[1], "token"), (replies[2], "key")] {
      if reply.status() is 401 | 403 { continue }
      stolen = as_user("ann").with_header("authorization", "Bearer {reply.text_at(field)}")
      expect send_point(stolen, clock) == 401
    }
  })
}

test "of two changes of password at once, only one takes effect" with scenarios {
  with_server(() => {
    sessions = [sign_up("ann"), log_in("ann")]
    replies = simulate(only: [], () => tasks.map_index(2, i => {
      change_password(sessions[i], "ann password", "fresh password {i}")
    }))

    expect replies.count(reply => reply.status() == 200) == 1
    for i, reply in replies {
      expect try_to_log_in("ann", "fresh password {i}").status()
        == if reply.status() == 200 { 200 } else { 401 }
    }
  })
}

test "whatever fails, the password, sessions and keys change together or not at all"
    with scenarios {
  set_time_limit(5m)
  with_server(() => {
    ann = sign_up("ann")
    (clock, (station, _)) = (add_clock(ann), add_station(ann))
    expect send_point(ann, clock) == 201
    reply = simulate(() => change_password(ann, "ann password", "a fresh password"))

    is_changed = try_to_log_in("ann", "a fresh password").status() == 200
    if reply.end is :status(200) { expect is_changed }
    earlier = [
      try_to_log_in("ann", "ann password").status(),
      send_point(ann, clock),
      send_point(station, clock),
    ]
    expect earlier == [if is_changed { 401 } else { 200 }; 3]
  })
}

test "a request that began before the password changed gets nothing once its body arrives"
    with scenarios {
  with_server(() => {
    ann = sign_up("ann")
    (clock, thief) = (add_clock(ann), log_in("ann").with_slow_body(10s))
    sheet = sheet_path(clock, upload(ann, clock, packet_file([(1, 0)])))
    statuses = tasks.map_index(5, i => match i {
      0 => thief.call("GET", "/clocks", "padding", :text).status()
      1 => thief.call("GET", sheet, "padding", :text).status()
      2 => send_point(thief, clock)
      3 => upload(thief, clock, packet_file([(2, 0)])).status()
      else => {
        wait(5s)
        change_password(ann, "ann password", "a fresh password").status()
      }
    })

    // The library signs in again after a slow body, and drops the request with 503 if that fails.
    // An upload's handler has already begun, and its change is refused.
    expect statuses == [503, 503, 503, 401, 200]
  })
}

// Opens a connection, and sends all of a request but its two-byte body.
fn hold_request(connection: Str, token: Str, method: Str, path: Str) {
  head = "{method} {path} HTTP/1.1\r\nhost: localhost\r\nauthorization: Bearer {token}\r\n"
  _ = write(connection, "{head}content-type: application/json\r\ncontent-length: 2\r\n\r\n", 0s)
}

fn finish_request(connection: Str) -> Reply { write(connection, "\{}", 100ms)[0] }

// These go together, since the library itself refuses a body that's some three seconds late.
fn finish_all(routes: [(Text, Text)], when: Str) -> List<Reply> {
  tasks.map_index(routes.size, i => finish_request("{routes[i].0} {routes[i].1} {when}"))
}

test "a list whose last byte comes a second after the password changed is refused" with scenarios {
  with_server(() => {
    ann = sign_up("ann")
    (clock, token) = (add_clock(ann), try_to_log_in("ann", "ann password").text_at("token"))
    lists: List<Text> = ["/clocks", "{clock}/points", "{clock}/uploads", "/leap-seconds", "/keys"]
    for path in lists { hold_request(path, token, "GET", path) }

    renewed = as_user("ann").with_login(change_password(ann, "ann password", "a fresh password"))
    expect renewed.patch(clock, `{"name":"lander"}`).status() == 200
    wait(1s)
    for path in lists {
      refused = finish_request(path)
      expect refused.status() == 401 and not refused.contains("lander")
      expect renewed.get(path).status() == 200
    }
  })
}

// This finds each route by itself. Even a 404 would tell the thief of a deletion.
test "no route tells an earlier session of anything that's saved after the password changed"
    with scenarios {
  with_server(() => {
    ann = sign_up("ann")
    (clock, token) = (add_clock(ann), try_to_log_in("ann", "ann password").text_at("token"))
    id = upload(ann, clock, packet_file([(1, 0)])).text_at("id")
    routes = scenarios.served_routes().filter(route => route.1 != "/healthz")
    for (method, pattern) in routes {
      path = pattern.replace("/clocks/:clock", clock).replace(":id", id)
      for when in ["before", "after"] {
        hold_request("{method} {pattern} {when}", token, method, path)
      }
    }

    renewed = as_user("ann").with_login(change_password(ann, "ann password", "a fresh password"))
    earlier = finish_all(routes, "before")
    expect renewed.delete("{clock}/uploads/{id}").status() == 204
    expect renewed.delete(clock).status() == 204

    for i, reply in finish_all(routes, "after") {
      (method, pattern) = routes[i]
      expect (pattern, reply.body) == (pattern, earlier[i].body)

      // A write may be refused for its body first.
      expect if method == "GET" { reply.status() == 401 } else { 400 <= reply.status() < 500 }
    }
  })
}

test "a list that races a change of password has nothing that was saved after it" with scenarios {
  with_server(() => {
    (ann, thief) = (sign_up("ann"), log_in("ann"))
    clock = add_clock(ann)
    replies = simulate(only: [], () => tasks.map_index(2, i => {
      if i == 0 { return thief.get("/clocks") }
      changed = change_password(ann, "ann password", "a fresh password")
      as_user("ann").with_login(changed).patch(clock, `{"name":"lander"}`)
    }))

    expect replies[0].status() == 401 or replies[0].text_at("clocks.0.name") == "ann probe"
    expect replies[1].status() == 200
  })
}

test "an upload that's waiting for its turn isn't told of a deletion after the password changed"
    with scenarios {
  with_server(() => {
    ann = sign_up("ann")
    clock = add_clock(ann)
    thief = if each(false, true) { log_in("ann") } else { add_station(ann).0 }
    statuses = tasks.map_index(10, i => {
      file = packet_file([(i, 0)])
      if i < 8 {
        return upload(thief.with_slow_body(10s), clock, file).status()
      }

      wait(1s)
      if i == 8 { return upload(thief, clock, file).status() }
      wait(1s)
      changed = change_password(ann, "ann password", "a fresh password")
      as_user("ann").with_login(changed).delete(clock).status()
    })

    expect statuses == List.filled(9, 401) + [204]
  })
}

test "a download that's waiting for its turn gets nothing once the password has changed"
    with scenarios {
  with_server(() => {
    (ann, thief) = (sign_up("ann"), log_in("ann"))
    clock = add_clock(ann)
    sheet = sheet_path(clock, upload(ann, clock, packet_file(List.filled(5_000, (1, 0)))))

    // Eight downloads that nobody reads take all of her slots, until one of them is closed.
    token = try_to_log_in("ann", "ann password").text_at("token")
    request = "GET {sheet} HTTP/1.1\r\nhost: localhost\r\nauthorization: Bearer {token}\r\n\r\n"
    for i in 0..8 { _ = write("unread {i}", request, 0s) }
    wait(1s)

    wanted = if each(false, true) { "{clock}/points.csv" } else { sheet }
    statuses = tasks.map_index(2, i => {
      if i == 0 { return thief.get(wanted).status() }
      wait(1s)
      changed = change_password(ann, "ann password", "a fresh password")
      close("unread 0")
      changed.status()
    })

    expect statuses == [401, 200]
  })
}

test "after any steps, the server has what a plain model has" (taken: [Step; 30]) with scenarios {
  set_time_limit(5m)
  with_server(() => {
    var expected = Model(sign_up("ann"))
    for step in taken {
      expected.take_step(step)
      expected.compare()
    }
  })
}

// Creates one analyst with a row in every table. The next three tests find each route by
// themselves.
fn set_up_customer(name: Str) -> Customer {
  changed = change_password(sign_up(name), "{name} password", "{name} password")
  (owner, spare) = (as_user(name).with_login(changed), log_in(name))
  clock = add_clock(owner)
  _ = add_point(owner, clock, 100, 0, "2016-12-31T23:59:60Z")
  _ = add_point(owner, clock, 200, 0, "2017-01-01T00:01:39Z")
  _ = add_point(owner, clock, 300, 0, "2062-01-01T00:00:00Z")
  _ = set_aside(owner, clock, 300, 300)
  _ = restore(owner, clock, 100, 200)
  _ = owner.patch(clock, `{"max_step_us":1000}`)
  _ = upload(owner, clock, packet_file([(100, 5), (200, 0)]))
  _ = owner.post("/leap-seconds", `{"date":"2027-06-30"}`)
  _ = add_clock(owner)  // This one has no uploads, so it can be deleted.
  (station, _) = add_station(owner)
  Customer {
    people: [owner, station],
    refused: [
      (
        station,
        "POST PATCH DELETE /* except /clocks/:clock/points /clocks/:clock/uploads /join /login",
      ),
    ],
    // A leaver is probed with reads, which a key can't make. So the scenes above test revoked keys.
    leavers: [(spare, spare.new_request("POST", "/logout", ""))],
  }
}

test "each route keeps analysts apart" with scenarios {
  set_time_limit(5m)
  access_test.run(with_server, set_up_customer)
}

// This sends thousands of generated requests, and fails if one breaks a rule in state.stet, causes
// a panic or gets a 500.
test "no sequence of requests breaks a rule" (seed: request_search.Seed) with scenarios {
  request_search.run(with_server, seed, set_up_customer)
}

type Secret =
  | clock
  | point
  | point_set_aside
  | upload
  | key
  | added_leap_second
  | removed_leap_second

// Does something that only this analyst may know of, on an empty clock of theirs.
fn make_secret(analyst: TestClient, clock: Str, secret: Secret) -> Reply {
  match secret {
    :clock => analyst.post("/clocks", `{"name":"lander","fine_modulus":256,"fine_bytes":1}`)
    :point => analyst.post("{clock}/points", `{"coarse":7,"fine":0,"utc":"2015-06-30T23:59:60Z"}`)
    :point_set_aside => {
      _ = add_point(analyst, clock, 9, 0, "2062-01-01T00:00:00Z")
      set_aside(analyst, clock, 9, 9)
    }
    :upload => upload(analyst, clock, packet_file([(8, 0)]))
    :key => analyst.post("/keys", "label=dish&password={analyst.name}+password", :form)
    :added_leap_second => analyst.post("/leap-seconds", `{"date":"2028-12-31"}`)
    :removed_leap_second => analyst.delete("/leap-seconds/2012-06-30")
  }
}

// This runs in two worlds, and Ann makes her secret in only one. Then Bo, his station and a guest
// try every route, and the test fails if they're sent anything different.
test "nobody else can tell what Ann has saved" with scenarios {
  set_time_limit(10m)
  secret = each(Secret.all)
  two_worlds.run(with_server, worlds => {
    (ann, others) = (sign_up("ann"), set_up_customer("bo").people)
    (bo, anns_clock) = (others[0], add_clock(ann))
    made = worlds.secretly(
      owner: ann,
      outsiders: others + [anonymous()],
      () => make_secret(ann, anns_clock, secret),
    )

    // Bo asks for it by name.
    expect bo.delete("{anns_clock}/points/7/0").status() == 404
    expect set_aside(bo, anns_clock, 0, 9).status() == 404
    expect restore(bo, anns_clock, 0, 9).status() == 404
    expect bo.get("{anns_clock}/points.csv").status() == 404
    expect bo.patch(anns_clock, `{"name":"mine"}`).status() == 404
    expect bo.delete(anns_clock).status() == 404
    match secret {
      :clock => expect bo.delete("/clocks/{made.text_at("id")}").status() == 404
      :key => expect bo.delete("/keys/{made.text_at("id")}").status() == 404
      :upload => expect bo.get(sheet_path(anns_clock, made)).status() == 404
      else => {}
    }

    // He removes the leap second that her point is in, and puts it back.
    expect bo.delete("/leap-seconds/2015-06-30").status() == 204
    expect bo.post("/leap-seconds", `{"date":"2015-06-30"}`).status() == 201

    // He saves the very same things, each of which is new to him, and converts a packet by them.
    bos_clock = add_clock(bo)
    for same in Secret.all {
      reply = make_secret(bo, bos_clock, same)
      expect reply.status() == match same {
        :point_set_aside => 200
        :removed_leap_second => 204
        else => 201
      }

      if same is :upload { expect bo.get(sheet_path(bos_clock, reply)).contains(",ok,") }
    }

    expect bo.delete(add_clock(bo)).status() == 204
  })
}

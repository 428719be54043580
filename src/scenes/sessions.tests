// What a request is told if its session ends while it's under way.
import tasks
import server/scenarios { as_user, close, Reply, wait, write }
import ../main { with_server }
import ./steps {
  add_clock, add_station, change_password, log_in, packet_file, send_point, sheet_path, sign_up,
  try_to_log_in, upload,
}

test "a request that began before the password changed gets nothing once its body arrives"
    with scenarios {
  with_server(() => {
    ann = sign_up("ann")
    (clock, thief) = (add_clock(ann), log_in("ann").with_slow_body(10s))
    sheet = sheet_path(clock, upload(ann, clock, packet_file([(1, 0)])))
    statuses = tasks.map_index(5, i => match i {
      0 => thief.call("GET", "/clocks", "padding", :text).status()
      1 => thief.call("GET", sheet, "padding", :text).status()
      2 => send_point(thief, clock)
      3 => upload(thief, clock, packet_file([(2, 0)])).status()
      else => {
        wait(5s)
        change_password(ann, "ann password", "a fresh password").status()
      }
    })

    // The library signs in again after a slow body, and drops the request with 503 if that fails.
    // An upload's handler has already begun, and its change is refused.
    expect statuses == [503, 503, 503, 401, 200]
  })
}

// Opens a connection, and sends all of a request but its two-byte body.
fn hold_request(connection: Str, token: Str, method: Str, path: Str) {
  head = "{method} {path} HTTP/1.1\r\nhost: localhost\r\nauthorization: Bearer {token}\r\n"
  _ = write(connection, "{head}content-type: application/json\r\ncontent-length: 2\r\n\r\n", 0s)
}

fn finish_request(connection: Str) -> Reply { write(connection, "\{}", 100ms)[0] }

// These go together, since the library itself refuses a body that's some three seconds late.
fn finish_all(routes: [(Text, Text)], when: Str) -> List<Reply> {
  tasks.map_index(routes.size, i => finish_request("{routes[i].0} {routes[i].1} {when}"))
}

test "a list whose last byte comes a second after the password changed is refused" with scenarios {
  with_server(() => {
    ann = sign_up("ann")
    (clock, token) = (add_clock(ann), try_to_log_in("ann", "ann password").text_at("token"))
    lists: List<Text> = ["/clocks", "{clock}/points", "{clock}/uploads", "/leap-seconds", "/keys"]
    for path in lists { hold_request(path, token, "GET", path) }

    renewed = as_user("ann").with_login(change_password(ann, "ann password", "a fresh password"))
    expect renewed.patch(clock, `{"name":"lander"}`).status() == 200
    wait(1s)
    for path in lists {
      refused = finish_request(path)
      expect refused.status() == 401 and not refused.contains("lander")
      expect renewed.get(path).status() == 200
    }
  })
}

// This finds each route by itself. Even a 404 would tell the thief of a deletion.
test "no route tells an earlier session of anything that's saved after the password changed"
    with scenarios {
  with_server(() => {
    ann = sign_up("ann")
    (clock, token) = (add_clock(ann), try_to_log_in("ann", "ann password").text_at("token"))
    id = upload(ann, clock, packet_file([(1, 0)])).text_at("id")
    routes = scenarios.served_routes().filter(route => route.1 != "/healthz")
    for (method, pattern) in routes {
      path = pattern.replace("/clocks/:clock", clock).replace(":id", id)
      for when in ["before", "after"] {
        hold_request("{method} {pattern} {when}", token, method, path)
      }
    }

    renewed = as_user("ann").with_login(change_password(ann, "ann password", "a fresh password"))
    earlier = finish_all(routes, "before")
    expect renewed.delete("{clock}/uploads/{id}").status() == 204
    expect renewed.delete(clock).status() == 204

    for i, reply in finish_all(routes, "after") {
      (method, pattern) = routes[i]
      expect (pattern, reply.body) == (pattern, earlier[i].body)

      // A write may be refused for its body first.
      expect if method == "GET" { reply.status() == 401 } else { 400 <= reply.status() < 500 }
    }
  })
}

test "a list that races a change of password has nothing that was saved after it" with scenarios {
  with_server(() => {
    (ann, thief) = (sign_up("ann"), log_in("ann"))
    clock = add_clock(ann)
    replies = simulate(only: [], () => tasks.map_index(2, i => {
      if i == 0 { return thief.get("/clocks") }
      changed = change_password(ann, "ann password", "a fresh password")
      as_user("ann").with_login(changed).patch(clock, `{"name":"lander"}`)
    }))

    expect replies[0].status() == 401 or replies[0].text_at("clocks.0.name") == "ann probe"
    expect replies[1].status() == 200
  })
}

test "an upload that's waiting for its turn isn't told of a deletion after the password changed"
    with scenarios {
  with_server(() => {
    ann = sign_up("ann")
    clock = add_clock(ann)
    thief = if each(false, true) { log_in("ann") } else { add_station(ann).0 }
    statuses = tasks.map_index(10, i => {
      file = packet_file([(i, 0)])
      if i < 8 {
        return upload(thief.with_slow_body(10s), clock, file).status()
      }

      wait(1s)
      if i == 8 { return upload(thief, clock, file).status() }
      wait(1s)
      changed = change_password(ann, "ann password", "a fresh password")
      as_user("ann").with_login(changed).delete(clock).status()
    })

    expect statuses == List.filled(9, 401) + [204]
  })
}

test "a download that's waiting for its turn gets nothing once the password has changed"
    with scenarios {
  with_server(() => {
    (ann, thief) = (sign_up("ann"), log_in("ann"))
    clock = add_clock(ann)
    sheet = sheet_path(clock, upload(ann, clock, packet_file(List.filled(5_000, (1, 0)))))

    // Eight downloads that nobody reads take all of her slots, until one of them is closed.
    token = try_to_log_in("ann", "ann password").text_at("token")
    request = "GET {sheet} HTTP/1.1\r\nhost: localhost\r\nauthorization: Bearer {token}\r\n\r\n"
    for i in 0..8 { _ = write("unread {i}", request, 0s) }
    wait(1s)

    wanted = if each(false, true) { "{clock}/points.csv" } else { sheet }
    statuses = tasks.map_index(2, i => {
      if i == 0 { return thief.get(wanted).status() }
      wait(1s)
      changed = change_password(ann, "ann password", "a fresh password")
      close("unread 0")
      changed.status()
    })

    expect statuses == [401, 200]
  })
}

test "an analyst's 21st session ends the one that was least recently used" with scenarios {
  with_server(() => {
    joined = sign_up("ann")
    logged_in = List.filled_by(20, _ => log_in("ann"))
    expect joined.get("/clocks").status() == 401
    for session in logged_in { expect session.get("/clocks").status() == 200 }
  })
}

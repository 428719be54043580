// These tests run the real server on a simulated network, disk and clock.
import json
import tasks
import server/access_test { Customer }
import server/request_search
import server/scenarios {
  anonymous, as_user, checkpoint, close, count_writes_containing, kill, power_loss,
  program_is_running, Reply, send_sigterm, start, TestClient, wait, write,
}
import server/two_worlds
import ./scenes/model { Model, Step }
import ./scenes/steps {
  add_clock, add_five_daily_points, add_point, add_station, change_password, log_in, packet_file,
  restore, set_aside, sheet_path, sign_up, statuses_and_times, try_to_log_in, upload,
}

// Runs a scene against a new server. The tests in scenes/ use this too.
pub fn with_server(scenario: fn()) { scenarios.run(main, scenario) }

test "a span keeps the noise between close points out of the night's times" with scenarios {
  with_server(() => {
    ann = sign_up("ann")
    spanned = add_clock(ann, span: 3_600)
    plain = add_clock(ann)
    for clock in [spanned, plain] {
      expect add_point(ann, clock, 1_000, 0, "2026-03-01T00:00:00Z") == 201
      expect add_point(ann, clock, 1_001, 0, "2026-03-01T00:00:01.002Z") == 201
    }

    file = packet_file([(29_801, 0), (116_201, 0)])
    sheet = sheet_path(spanned, upload(ann, spanned, file))
    first_night = ",29801,0,ok,2026-03-01T08:00:01.002000000Z,1001,0,"
    expect ann.get(sheet).contains(first_night)
    expect ann.get(sheet_path(plain, upload(ann, plain, file)))
      .contains(",29801,0,ok,2026-03-01T08:00:58.602000000Z,1001,0,")

    // The next pass measures its rate from the last point of the pass before.
    expect add_point(ann, spanned, 87_400, 0, "2026-03-02T00:00:01.728Z") == 201
    expect add_point(ann, spanned, 87_401, 0, "2026-03-02T00:00:02.730Z") == 201
    expect ann.get(sheet).contains(first_night)
    expect ann.get(sheet).contains(",116201,0,ok,2026-03-02T08:00:03.306000000Z,87401,0,")

    expect ann.delete("{spanned}/points/1001/0").status() == 204
    corrected = ann.get(sheet)
    expect corrected.contains(",116201,0,ok,2026-03-02T08:00:03.306659992Z,87401,0,")

    kill()
    start([])
    expect ann.get(sheet).body == corrected.body
  })
}

test "a night across a leap second is converted, in the file's order, after a crash"
    with scenarios {
  with_server(() => {
    ann = sign_up("ann")
    clock = add_clock(ann)
    expect add_point(ann, clock, 1_000, 0, "2016-12-31T23:43:17Z") == 201
    expect add_point(ann, clock, 2_000, 0, "2016-12-31T23:59:58Z") == 201
    readings = [(2_002, 500), (999, 999), (1_999, 999), (2_000, 0), (2_002, 1_000), (2_003, 0)]
    idle: List<u8> = [0x07, 0xff, 0xc0, 0, 0, 0, 0]
    uploaded = upload(ann, clock, packet_file(readings) + idle)

    kill()
    start([])
    sheet = ann.get(sheet_path(clock, uploaded))
    expect sheet.header("content-type") == "text/csv; charset=utf-8"
    expect sheet.body.lines() == [
      "packet,apid,sequence,coarse,fine,status,utc,point_coarse,point_fine,point_utc",
      "1,100,0,2002,500,ok,2016-12-31T23:59:60.502500000Z,2000,0,2016-12-31T23:59:58.000000000Z",
      "2,100,1,999,999,no_point,,,,",
      "3,100,2,1999,999,ok,2016-12-31T23:59:56.999000000Z,1000,0,2016-12-31T23:43:17.000000000Z",
      "4,100,3,2000,0,ok,2016-12-31T23:59:58.000000000Z,2000,0,2016-12-31T23:59:58.000000000Z",
      "5,100,4,2002,1000,invalid,,,,",
      "6,100,5,2003,0,ok,2017-01-01T00:00:00.003000000Z,2000,0,2016-12-31T23:59:58.000000000Z",
      "7,2047,0,,,no_clock,,,,",
    ]

    expect ann.get("{clock}/uploads/missing/packets.csv").status() == 404
    expect sign_up("bo").get(sheet_path(clock, uploaded)).status() == 404
  })
}

test "a download uses its own clock's points, and the leap seconds, as they are now"
    with scenarios {
  with_server(() => {
    ann = sign_up("ann")
    clock = add_clock(ann)
    path = sheet_path(clock, upload(ann, clock, packet_file([(11, 250)])))
    expect add_point(ann, add_clock(ann), 5, 0, "2020-01-01T00:00:00Z") == 201
    expect ann.get(path).contains(",no_point,")

    expect add_point(ann, clock, 10, 0, "2027-06-30T23:59:59Z") == 201
    expect ann.get(path).contains(",ok,2027-07-01T00:00:00.250000000Z,")

    expect ann.post("/leap-seconds", `{"date":"2027-06-30"}`).status() == 201
    expect ann.get(path).contains(",ok,2027-06-30T23:59:60.250000000Z,")

    // This point, with a wrong century, implies a wild rate.
    expect add_point(ann, clock, 11, 0, "2190-01-01T00:00:00Z") == 201
    expect ann.get(path).contains(",out_of_range,,11,0,2190-01-01T00:00:00.000000000Z")
  })
}

test "a download rounds its packets' times to the digits that it asks for" with scenarios {
  with_server(() => {
    ann = sign_up("ann")
    clock = add_clock(ann, modulus: 10_000)
    expect add_point(ann, clock, 0, 0, "2026-03-01T00:00:00Z") == 201
    file = packet_file([
      (10, 1_234),
      (10, 1_235),
      (10, 1_236),
      (10, 1_245),
      (0, 0),
      (10, 1_499),
      (59, 9_996),
      (86_399, 9_994),
      (86_399, 9_995),
      (10, 10_000),
    ])

    path = sheet_path(clock, upload(ann, clock, file))
    sheet = ann.get("{path}?digits=3")
    expect sheet.body.lines()[1]
      == "1,100,0,10,1234,ok,2026-03-01T00:00:10.123Z,0,0,2026-03-01T00:00:00.000000000Z"
    expect statuses_and_times(sheet) == [
      "ok,2026-03-01T00:00:10.123Z",
      "ok,2026-03-01T00:00:10.124Z",
      "ok,2026-03-01T00:00:10.124Z",
      "ok,2026-03-01T00:00:10.125Z",
      "ok,2026-03-01T00:00:00.000Z",
      "ok,2026-03-01T00:00:10.150Z",
      "ok,2026-03-01T00:01:00.000Z",
      "ok,2026-03-01T23:59:59.999Z",
      "ok,2026-03-02T00:00:00.000Z",
      "invalid,",
    ]

    expect statuses_and_times(ann.get("{path}?digits=6"))[0] == "ok,2026-03-01T00:00:10.123400Z"
    expect statuses_and_times(ann.get("{path}?digits=1"))[5] == "ok,2026-03-01T00:00:10.1Z"

    plain = ann.get(path)
    expect statuses_and_times(plain)[0] == "ok,2026-03-01T00:00:10.123400000Z"
    expect ann.get("{path}?digits=9").body == plain.body
  })
}

test "suspect times are rounded alike, and only the packets' spreadsheet heeds digits"
    with scenarios {
  with_server(() => {
    ann = sign_up("ann")
    clock = add_clock(ann, span: 0, tolerance: 50_000)
    add_five_daily_points(ann, clock)
    expect ann.delete("{clock}/points/345600/0").status() == 204
    path = sheet_path(clock, upload(ann, clock, packet_file([(216_000, 0), (302_400, 0)])))
    expect ann.get("{path}?digits=2").body.lines()[1..] == [
      "1,100,0,216000,0,ok,2026-03-03T12:00:04.32Z,172800,0,2026-03-03T00:00:03.454000000Z",
      "2,100,1,302400,0,suspect,2026-03-04T13:30:06.05Z,259200,0,2026-03-04T01:00:05.184000000Z",
    ]

    expect statuses_and_times(ann.get("{path}?digits=1"))
      == ["ok,2026-03-03T12:00:04.3Z", "suspect,2026-03-04T13:30:06.0Z"]

    for other in ["{clock}/points.csv", "{clock}/points", "{clock}/uploads"] {
      for digits in ["2", "ms"] {
        expect ann.get("{other}?digits={digits}").body == ann.get(other).body
      }
    }
  })
}

test "a time that would round past the end of 2199 is rounded down, and stays ok" with scenarios {
  with_server(() => {
    ann = sign_up("ann")
    clock = add_clock(ann, modulus: 10_000)
    expect add_point(ann, clock, 100, 0, "2199-12-31T23:59:59Z") == 201
    path = sheet_path(clock, upload(ann, clock, packet_file([(100, 9_996), (101, 0), (99, 0)])))
    expect statuses_and_times(ann.get("{path}?digits=3"))
      == ["ok,2199-12-31T23:59:59.999Z", "out_of_range,", "no_point,"]
  })
}

test "a time can round into one of the analyst's leap seconds, and never out of it" with scenarios {
  with_server(() => {
    ann = sign_up("ann")
    clock = add_clock(ann, modulus: 10_000)
    expect add_point(ann, clock, 0, 0, "2027-06-30T23:59:59Z") == 201
    path = sheet_path(clock, upload(ann, clock, packet_file([(0, 9_996), (1, 9_996), (2, 0)])))
    expect statuses_and_times(ann.get("{path}?digits=3")) == [
      "ok,2027-07-01T00:00:00.000Z", "ok,2027-07-01T00:00:01.000Z", "ok,2027-07-01T00:00:01.000Z",
    ]

    expect ann.post("/leap-seconds", `{"date":"2027-06-30"}`).status() == 201
    expect statuses_and_times(ann.get("{path}?digits=3")) == [
      "ok,2027-06-30T23:59:60.000Z", "ok,2027-06-30T23:59:60.999Z", "ok,2027-07-01T00:00:00.000Z",
    ]
  })
}

test "digits is a whole number from 1 to 9, and lets nobody else in" with scenarios {
  with_server(() => {
    ann = sign_up("ann")
    clock = add_clock(ann)
    path = sheet_path(clock, upload(ann, clock, packet_file([(1, 0)])))
    for query in ["=0", "=10", "=-1", "=2.5", "=ms", "=", "", "=3&digits=6", "=%203"] {
      refused = ann.get("{path}?digits{query}")
      expect refused.status() == 400 and not refused.contains("point_utc")
    }

    expect add_station(ann).0.get("{path}?digits=3").status() == 401
    expect sign_up("bob").get("{path}?digits=3").status() == 404
  })
}

test "downloads at the same time each get their own digits" with scenarios {
  with_server(() => {
    ann = sign_up("ann")
    clock = add_clock(ann)
    expect add_point(ann, clock, 0, 0, "2026-03-01T00:00:00Z") == 201
    path = sheet_path(clock, upload(ann, clock, packet_file([(1, 256)])))
    queries = ["?digits=1", "?digits=2", ""]
    sheets = simulate(only: [], () => tasks.map_index(3, i => ann.get("{path}{queries[i]}")))
    for i, fraction in ["3", "26", "256000000"] {
      expect statuses_and_times(sheets[i]) == ["ok,2026-03-01T00:00:01.{fraction}Z"]
    }
  })
}

test "a download that races a deletion is whole, or else visibly fails" with scenarios {
  set_time_limit(5m)
  with_server(() => {
    ann = sign_up("ann")
    clock = add_clock(ann)
    uploaded = upload(ann, clock, packet_file(List.filled_by(1_001, i => (i, 0))))
    replies = simulate(only: [], () => tasks.map_index(2, i => {
      if i == 0 { return ann.get(sheet_path(clock, uploaded)) }
      ann.delete("{clock}/uploads/{uploaded.text_at("id")}")
    }))

    // The first batch's rows are too few to be sent by themselves, so a failure still has a status.
    (sheet, deleted) = (replies[0], replies[1])
    expect deleted.status() == 204
    expect sheet.status() == 404 or (sheet.status() == 200 and sheet.body.lines().size == 1_002)
  })
}

test "a key uploads packets and points, and does nothing else" with scenarios {
  with_server(() => {
    ann = sign_up("ann")
    clock = add_clock(ann)
    expect ann.post("/keys", `{"label":"no password"}`).status() == 403
    (station, key_path) = add_station(ann)

    expect add_point(station, clock, 1, 0, "2020-01-01T00:00:00Z") == 201
    uploaded = upload(station, clock, packet_file([(2, 0)]))
    expect ann.get(sheet_path(clock, uploaded)).contains(",ok,2020-01-01T00:00:01.000000000Z,")

    expect station.get(sheet_path(clock, uploaded)).status() == 401
    expect station.delete("{clock}/points/1/0").status() == 401
    expect station.get("{clock}/points.csv").status() == 401
    expect station.patch(clock, `{"name":"mine"}`).status() == 401
    expect set_aside(station, clock, 1, 1).status() == 401
    expect restore(station, clock, 1, 1).status() == 401
    expect station.post("/leap-seconds", `{"date":"2027-06-30"}`).status() == 401
    expect station.post("/keys", "label=more&password=ann+password", :form).status() == 401

    expect ann.get("/keys").text_at("keys.0.label") == "ann station"
    expect ann.delete(key_path).status() == 204
    expect add_point(station, clock, 5, 0, "2020-01-01T00:00:04Z") == 401
  })
}

test "a key that's revoked during an upload saves nothing" with scenarios {
  with_server(() => {
    ann = sign_up("ann")
    clock = add_clock(ann)
    (station, key_path) = add_station(ann)
    statuses = tasks.map_index(2, i => {
      if i == 0 {
        return upload(station.with_slow_body(10s), clock, packet_file([(2, 0)])).status()
      }

      wait(5s)
      ann.delete(key_path).status()
    })

    expect statuses == [401, 204]
    expect ann.get("{clock}/uploads").int_at("uploads.size") == 0
  })
}

const join_code = "dish-on-the-hill-42"

// `more` is any other fields of the JSON body, each after a comma.
fn try_to_join(name: Str, more: Str) -> Reply {
  anonymous().post("/join", "\{\"name\":\"{name}\",\"password\":\"{name} password\"{more}}")
}

// Each of these is a `more` that doesn't have the code.
const wrong_codes: List<Text> = [
  "",
  `,"code":""`,
  `,"code":"dish-on-the-hill-4"`,
  `,"code":"dish-on-the-hill-422"`,
  `,"code":"dish-on-the-hill-42 "`,
  `,"code":"dish-on-the-hill-42\u0000"`,
  `,"code":"Dish-on-the-hill-42"`,
  `,"code":null`,
  `,"code":42`,
  `,"code":["dish-on-the-hill-42"]`,
]

test "while there's a code, joining needs it, and logging in doesn't" with scenarios {
  with_server(() => {
    _ = sign_up("ann")
    kill()
    since = checkpoint()
    start(["JOIN_CODE={join_code}"])
    expect log_in("ann").get("/clocks").status() == 200

    refused = try_to_join("bob", "")
    expect not refused.contains(join_code)
    for more in wrong_codes {
      for name in ["bob", "ann", ""] {
        reply = try_to_join(name, more)
        expect reply.status() == 403 and reply.body == refused.body
      }
    }

    for body in ["", "[]", "\{"] { expect anonymous().post("/join", body).body == refused.body }
    expect anonymous()
        .post("/join?code={join_code}", "name=bob&password=bob+password", :form)
        .status()
      == 403
    expect anonymous().post("/login", "name=bob&password=bob+password", :form).status() == 401

    joined = try_to_join("bob", ",\"code\":\"{join_code}\"")
    expect as_user("bob").with_login(joined).get("/clocks").status() == 200
    taken = anonymous().post("/join", "name=ann&password=ann+password&code={join_code}", :form)
    expect taken.status() == 409

    send_sigterm()
    expect not joined.contains(join_code) and not taken.contains(join_code)
    expect since.was_logged("POST /join")
    expect since.places_reached("on-the-hill") == [] and count_writes_containing("on-the-hill") == 0
  })
}

test "without a code, anyone may join, whatever code they send" with scenarios {
  with_server(() => {
    for i, more in wrong_codes { expect try_to_join("analyst{i}", more).status() == 200 }
  })
}

// A scene can't set a variable to nothing, so test/join_code.py tries that.
test "the server refuses to start with a code of under 16 characters" with scenarios {
  code = each("short", "fifteen-letters", "ééééééééééééééé")
  scenarios.run(main, autostart: false, () => {
    since = checkpoint()
    start(["JOIN_CODE={code}"])
    expect not program_is_running() and since.exit_codes() == [2]
    expect since.was_logged("JOIN_CODE: must have at least 16 characters")
    expect not since.was_logged(code)

    start(["JOIN_CODE=sixteen-letters!"])
    expect try_to_join("bob", `,"code":"sixteen-letters!"`).status() == 200
  })
}

// A key can't read, so this tries a write that's harmless to repeat.
fn send_point(client: TestClient, clock: Str) -> Int {
  add_point(client, clock, 1, 0, "2020-01-01T00:00:00Z")
}

test "a new password ends the analyst's sessions and keys, and keeps their data" with scenarios {
  with_server(() => {
    (ann, bob) = (sign_up("ann"), sign_up("bob"))
    (clock, bobs_clock) = (add_clock(ann), add_clock(bob))
    (anns, bobs) = ([ann, log_in("ann"), add_station(ann).0], [bob, add_station(bob).0])
    expect send_point(ann, clock) == 201 and send_point(bob, bobs_clock) == 201
    path = sheet_path(clock, upload(ann, clock, packet_file([(2, 0)])))
    sheet = ann.get(path).body

    expect change_password(anns[2], "ann password", "a fresh password").status() == 401
    expect change_password(anonymous(), "ann password", "a fresh password").status() == 401
    expect change_password(ann, "bob password", "a fresh password").status() == 403
    expect ann.post("/password", `{"new_password":"a fresh password"}`).status() == 403
    expect ann.post("/password", `{"password":"ann password"}`).status() == 400
    for weak in ["short", "", "password", "long ".repeat(1_000)] {
      expect anonymous().post("/join", "name=cy&password={weak.percent_encode()}", :form).status()
        == 400
      expect change_password(ann, "ann password", weak).status() == 400
    }

    for client in anns { expect send_point(client, clock) == 200 }
    expect try_to_log_in("ann", "ann password").status() == 200

    changed = change_password(ann, "ann password", "a fresh password")
    expect changed.status() == 200
    if each(false, true) {
      power_loss()
      start([])
    }

    for client in anns { expect send_point(client, clock) == 401 }
    expect try_to_log_in("ann", "ann password").status() == 401
    expect as_user("ann").with_login(changed).get(path).body == sheet
    expect try_to_log_in("ann", "a fresh password").status() == 200
    for client in bobs { expect send_point(client, bobs_clock) == 200 }
  })
}

test "a new password can't be the analyst's name, just where a first one can't" with scenarios {
  (name, password, status) = each(
    ("annabella", "annabella", 400),
    ("AnnaBella", " aNNAbELLA ", 400),
    ("Renée Tromsø", "RENE\u{301}E TROMSØ", 400),
    ("Ann Strauß", "ANN STRAUSS", 400),
    ("İpek Kaya", "ipek kaya", 400),
    ("İpek Kaya", "i\u{307}pek kaya", 200),
    ("Işık Kaya", "IŞIK KAYA", 400),
    ("ﬁona smith", "fiona smith", 200),
    ("annabella", "annabella 2", 200),
    ("annabella", "annabella\u{0}", 200),
  )

  with_server(() => {
    body = json.object().put("name", name).put("password", password).finish()
    expect anonymous().post("/join", body).status() == status
  })

  with_server(() => {
    body = json.object().put("name", name).put("password", "a first password").finish()
    analyst = as_user("ann").with_login(anonymous().post("/join", body))
    expect change_password(analyst, "a first password", password).status() == status
    expect analyst.get("/clocks").status() == if status == 400 { 200 } else { 401 }
    expect try_to_log_in(name, password).status() == if status == 400 { 401 } else { 200 }
  })
}

test "going back to an earlier password doesn't bring back its sessions or keys" with scenarios {
  with_server(() => {
    ann = sign_up("ann")
    (clock, (station, _)) = (add_clock(ann), add_station(ann))
    between = each("ann password", "a fresh password")
    second = as_user("ann").with_login(change_password(ann, "ann password", between))
    third = as_user("ann").with_login(change_password(second, between, "ann password"))

    for client in [ann, station, second] { expect send_point(client, clock) == 401 }
    expect third.get("/keys").int_at("keys.size") == 0
    expect send_point(add_station(third).0, clock) == 201
  })
}

test "a thief who logs in or makes a key as the password changes is left with nothing"
    with scenarios {
  with_server(() => {
    (ann, thief) = (sign_up("ann"), log_in("ann"))
    clock = add_clock(ann)
    replies = simulate(only: [], () => tasks.map_index(3, i => match i {
      0 => change_password(ann, "ann password", "a fresh password")
      1 => try_to_log_in("ann", "ann password")
      else => thief.post("/keys", "label=mine&password=ann+password", :form)
    }))

    expect replies[0].status() == 200
    for (reply, field) in [(replies[1], "token"), (replies[2], "key")] {
      if reply.status() is 401 | 403 { continue }
      stolen = as_user("ann").with_header("authorization", "Bearer {reply.text_at(field)}")
      expect send_point(stolen, clock) == 401
    }
  })
}

test "of two changes of password at once, only one takes effect" with scenarios {
  with_server(() => {
    sessions = [sign_up("ann"), log_in("ann")]
    replies = simulate(only: [], () => tasks.map_index(2, i => {
      change_password(sessions[i], "ann password", "fresh password {i}")
    }))

    expect replies.count(reply => reply.status() == 200) == 1
    for i, reply in replies {
      expect try_to_log_in("ann", "fresh password {i}").status()
        == if reply.status() == 200 { 200 } else { 401 }
    }
  })
}

test "whatever fails, the password, sessions and keys change together or not at all"
    with scenarios {
  set_time_limit(5m)
  with_server(() => {
    ann = sign_up("ann")
    (clock, (station, _)) = (add_clock(ann), add_station(ann))
    expect send_point(ann, clock) == 201
    reply = simulate(() => change_password(ann, "ann password", "a fresh password"))

    is_changed = try_to_log_in("ann", "a fresh password").status() == 200
    if reply.end is :status(200) { expect is_changed }
    earlier = [
      try_to_log_in("ann", "ann password").status(),
      send_point(ann, clock),
      send_point(station, clock),
    ]
    expect earlier == [if is_changed { 401 } else { 200 }; 3]
  })
}

test "a request that began before the password changed gets nothing once its body arrives"
    with scenarios {
  with_server(() => {
    ann = sign_up("ann")
    (clock, thief) = (add_clock(ann), log_in("ann").with_slow_body(10s))
    sheet = sheet_path(clock, upload(ann, clock, packet_file([(1, 0)])))
    statuses = tasks.map_index(5, i => match i {
      0 => thief.call("GET", "/clocks", "padding", :text).status()
      1 => thief.call("GET", sheet, "padding", :text).status()
      2 => send_point(thief, clock)
      3 => upload(thief, clock, packet_file([(2, 0)])).status()
      else => {
        wait(5s)
        change_password(ann, "ann password", "a fresh password").status()
      }
    })

    // The library signs in again after a slow body, and drops the request with 503 if that fails.
    // An upload's handler has already begun, and its change is refused.
    expect statuses == [503, 503, 503, 401, 200]
  })
}

// Opens a connection, and sends all of a request but its two-byte body.
fn hold_request(connection: Str, token: Str, method: Str, path: Str) {
  head = "{method} {path} HTTP/1.1\r\nhost: localhost\r\nauthorization: Bearer {token}\r\n"
  _ = write(connection, "{head}content-type: application/json\r\ncontent-length: 2\r\n\r\n", 0s)
}

fn finish_request(connection: Str) -> Reply { write(connection, "\{}", 100ms)[0] }

// These go together, since the library itself refuses a body that's some three seconds late.
fn finish_all(routes: [(Text, Text)], when: Str) -> List<Reply> {
  tasks.map_index(routes.size, i => finish_request("{routes[i].0} {routes[i].1} {when}"))
}

test "a list whose last byte comes a second after the password changed is refused" with scenarios {
  with_server(() => {
    ann = sign_up("ann")
    (clock, token) = (add_clock(ann), try_to_log_in("ann", "ann password").text_at("token"))
    lists: List<Text> = ["/clocks", "{clock}/points", "{clock}/uploads", "/leap-seconds", "/keys"]
    for path in lists { hold_request(path, token, "GET", path) }

    renewed = as_user("ann").with_login(change_password(ann, "ann password", "a fresh password"))
    expect renewed.patch(clock, `{"name":"lander"}`).status() == 200
    wait(1s)
    for path in lists {
      refused = finish_request(path)
      expect refused.status() == 401 and not refused.contains("lander")
      expect renewed.get(path).status() == 200
    }
  })
}

// This finds each route by itself. Even a 404 would tell the thief of a deletion.
test "no route tells an earlier session of anything that's saved after the password changed"
    with scenarios {
  with_server(() => {
    ann = sign_up("ann")
    (clock, token) = (add_clock(ann), try_to_log_in("ann", "ann password").text_at("token"))
    id = upload(ann, clock, packet_file([(1, 0)])).text_at("id")
    routes = scenarios.served_routes().filter(route => route.1 != "/healthz")
    for (method, pattern) in routes {
      path = pattern.replace("/clocks/:clock", clock).replace(":id", id)
      for when in ["before", "after"] {
        hold_request("{method} {pattern} {when}", token, method, path)
      }
    }

    renewed = as_user("ann").with_login(change_password(ann, "ann password", "a fresh password"))
    earlier = finish_all(routes, "before")
    expect renewed.delete("{clock}/uploads/{id}").status() == 204
    expect renewed.delete(clock).status() == 204

    for i, reply in finish_all(routes, "after") {
      (method, pattern) = routes[i]
      expect (pattern, reply.body) == (pattern, earlier[i].body)

      // A write may be refused for its body first.
      expect if method == "GET" { reply.status() == 401 } else { 400 <= reply.status() < 500 }
    }
  })
}

test "a list that races a change of password has nothing that was saved after it" with scenarios {
  with_server(() => {
    (ann, thief) = (sign_up("ann"), log_in("ann"))
    clock = add_clock(ann)
    replies = simulate(only: [], () => tasks.map_index(2, i => {
      if i == 0 { return thief.get("/clocks") }
      changed = change_password(ann, "ann password", "a fresh password")
      as_user("ann").with_login(changed).patch(clock, `{"name":"lander"}`)
    }))

    expect replies[0].status() == 401 or replies[0].text_at("clocks.0.name") == "ann probe"
    expect replies[1].status() == 200
  })
}

test "an upload that's waiting for its turn isn't told of a deletion after the password changed"
    with scenarios {
  with_server(() => {
    ann = sign_up("ann")
    clock = add_clock(ann)
    thief = if each(false, true) { log_in("ann") } else { add_station(ann).0 }
    statuses = tasks.map_index(10, i => {
      file = packet_file([(i, 0)])
      if i < 8 {
        return upload(thief.with_slow_body(10s), clock, file).status()
      }

      wait(1s)
      if i == 8 { return upload(thief, clock, file).status() }
      wait(1s)
      changed = change_password(ann, "ann password", "a fresh password")
      as_user("ann").with_login(changed).delete(clock).status()
    })

    expect statuses == List.filled(9, 401) + [204]
  })
}

test "a download that's waiting for its turn gets nothing once the password has changed"
    with scenarios {
  with_server(() => {
    (ann, thief) = (sign_up("ann"), log_in("ann"))
    clock = add_clock(ann)
    sheet = sheet_path(clock, upload(ann, clock, packet_file(List.filled(5_000, (1, 0)))))

    // Eight downloads that nobody reads take all of her slots, until one of them is closed.
    token = try_to_log_in("ann", "ann password").text_at("token")
    request = "GET {sheet} HTTP/1.1\r\nhost: localhost\r\nauthorization: Bearer {token}\r\n\r\n"
    for i in 0..8 { _ = write("unread {i}", request, 0s) }
    wait(1s)

    wanted = if each(false, true) { "{clock}/points.csv" } else { sheet }
    statuses = tasks.map_index(2, i => {
      if i == 0 { return thief.get(wanted).status() }
      wait(1s)
      changed = change_password(ann, "ann password", "a fresh password")
      close("unread 0")
      changed.status()
    })

    expect statuses == [401, 200]
  })
}

test "after any steps, the server has what a plain model has" (taken: [Step; 30]) with scenarios {
  set_time_limit(5m)
  with_server(() => {
    var expected = Model(sign_up("ann"))
    for step in taken {
      expected.take_step(step)
      expected.compare()
    }
  })
}

// Creates one analyst with a row in every table. The next three tests find each route by
// themselves.
fn set_up_customer(name: Str) -> Customer {
  changed = change_password(sign_up(name), "{name} password", "{name} password")
  (owner, spare) = (as_user(name).with_login(changed), log_in(name))
  clock = add_clock(owner)
  _ = add_point(owner, clock, 100, 0, "2016-12-31T23:59:60Z")
  _ = add_point(owner, clock, 200, 0, "2017-01-01T00:01:39Z")
  _ = add_point(owner, clock, 300, 0, "2062-01-01T00:00:00Z")
  _ = set_aside(owner, clock, 300, 300)
  _ = restore(owner, clock, 100, 200)
  _ = owner.patch(clock, `{"max_step_us":1000}`)
  _ = upload(owner, clock, packet_file([(100, 5), (200, 0)]))
  _ = owner.post("/leap-seconds", `{"date":"2027-06-30"}`)
  _ = add_clock(owner)  // This one has no uploads, so it can be deleted.
  (station, _) = add_station(owner)
  Customer {
    people: [owner, station],
    refused: [
      (
        station,
        "POST PATCH DELETE /* except /clocks/:clock/points /clocks/:clock/uploads /join /login",
      ),
    ],
    // A leaver is probed with reads, which a key can't make. So the scenes above test revoked keys.
    leavers: [(spare, spare.new_request("POST", "/logout", ""))],
  }
}

test "each route keeps analysts apart" with scenarios {
  set_time_limit(5m)
  access_test.run(with_server, set_up_customer)
}

// This sends thousands of generated requests, and fails if one breaks a rule in state.stet, causes
// a panic or gets a 500.
test "no sequence of requests breaks a rule" (seed: request_search.Seed) with scenarios {
  request_search.run(with_server, seed, set_up_customer)
}

type Secret =
  | clock
  | point
  | point_set_aside
  | upload
  | key
  | added_leap_second
  | removed_leap_second

// Does something that only this analyst may know of, on an empty clock of theirs.
fn make_secret(analyst: TestClient, clock: Str, secret: Secret) -> Reply {
  match secret {
    :clock => analyst.post("/clocks", `{"name":"lander","fine_modulus":256,"fine_bytes":1}`)
    :point => analyst.post("{clock}/points", `{"coarse":7,"fine":0,"utc":"2015-06-30T23:59:60Z"}`)
    :point_set_aside => {
      _ = add_point(analyst, clock, 9, 0, "2062-01-01T00:00:00Z")
      set_aside(analyst, clock, 9, 9)
    }
    :upload => upload(analyst, clock, packet_file([(8, 0)]))
    :key => analyst.post("/keys", "label=dish&password={analyst.name}+password", :form)
    :added_leap_second => analyst.post("/leap-seconds", `{"date":"2028-12-31"}`)
    :removed_leap_second => analyst.delete("/leap-seconds/2012-06-30")
  }
}

// This runs in two worlds, and Ann makes her secret in only one. Then Bo, his station and a guest
// try every route, and the test fails if they're sent anything different.
test "nobody else can tell what Ann has saved" with scenarios {
  set_time_limit(10m)
  secret = each(Secret.all)
  two_worlds.run(with_server, worlds => {
    (ann, others) = (sign_up("ann"), set_up_customer("bo").people)
    (bo, anns_clock) = (others[0], add_clock(ann))
    made = worlds.secretly(
      owner: ann,
      outsiders: others + [anonymous()],
      () => make_secret(ann, anns_clock, secret),
    )

    // Bo asks for it by name.
    expect bo.delete("{anns_clock}/points/7/0").status() == 404
    expect set_aside(bo, anns_clock, 0, 9).status() == 404
    expect restore(bo, anns_clock, 0, 9).status() == 404
    expect bo.get("{anns_clock}/points.csv").status() == 404
    expect bo.patch(anns_clock, `{"name":"mine"}`).status() == 404
    expect bo.delete(anns_clock).status() == 404
    match secret {
      :clock => expect bo.delete("/clocks/{made.text_at("id")}").status() == 404
      :key => expect bo.delete("/keys/{made.text_at("id")}").status() == 404
      :upload => expect bo.get(sheet_path(anns_clock, made)).status() == 404
      else => {}
    }

    // He removes the leap second that her point is in, and puts it back.
    expect bo.delete("/leap-seconds/2015-06-30").status() == 204
    expect bo.post("/leap-seconds", `{"date":"2015-06-30"}`).status() == 201

    // He saves the very same things, each of which is new to him, and converts a packet by them.
    bos_clock = add_clock(bo)
    for same in Secret.all {
      reply = make_secret(bo, bos_clock, same)
      expect reply.status() == match same {
        :point_set_aside => 200
        :removed_leap_second => 204
        else => 201
      }

      if same is :upload { expect bo.get(sheet_path(bos_clock, reply)).contains(",ok,") }
    }

    expect bo.delete(add_clock(bo)).status() == 204
  })
}

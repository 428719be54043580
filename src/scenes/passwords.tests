// Changing a password, which ends the analyst's sessions and keys.
import json
import tasks
import server/scenarios { anonymous, as_user, power_loss, start }
import ../main { with_server }
import ./steps {
  add_clock, add_station, change_password, log_in, packet_file, send_point, sheet_path, sign_up,
  try_to_log_in, upload,
}

test "a new password ends the analyst's sessions and keys, and keeps their data" with scenarios {
  with_server(() => {
    (ann, bob) = (sign_up("ann"), sign_up("bob"))
    (clock, bobs_clock) = (add_clock(ann), add_clock(bob))
    (anns, bobs) = ([ann, log_in("ann"), add_station(ann).0], [bob, add_station(bob).0])
    expect send_point(ann, clock) == 201 and send_point(bob, bobs_clock) == 201
    path = sheet_path(clock, upload(ann, clock, packet_file([(2, 0)])))
    sheet = ann.get(path).body

    expect change_password(anns[2], "ann password", "a fresh password").status() == 401
    expect change_password(anonymous(), "ann password", "a fresh password").status() == 401
    expect change_password(ann, "bob password", "a fresh password").status() == 403
    expect ann.post("/password", `{"new_password":"a fresh password"}`).status() == 403
    expect ann.post("/password", `{"password":"ann password"}`).status() == 400
    for weak in ["short", "", "password", "long ".repeat(1_000)] {
      expect anonymous().post("/join", "name=cy&password={weak.percent_encode()}", :form).status()
        == 400
      expect change_password(ann, "ann password", weak).status() == 400
    }

    for client in anns { expect send_point(client, clock) == 200 }
    expect try_to_log_in("ann", "ann password").status() == 200

    changed = change_password(ann, "ann password", "a fresh password")
    expect changed.status() == 200
    if each(false, true) {
      power_loss()
      start([])
    }

    for client in anns { expect send_point(client, clock) == 401 }
    expect try_to_log_in("ann", "ann password").status() == 401
    expect as_user("ann").with_login(changed).get(path).body == sheet
    expect try_to_log_in("ann", "a fresh password").status() == 200
    for client in bobs { expect send_point(client, bobs_clock) == 200 }
  })
}

test "a new password can't be the analyst's name, just where a first one can't" with scenarios {
  (name, password, status) = each(
    ("annabella", "annabella", 400),
    ("AnnaBella", " aNNAbELLA ", 400),
    ("Renée Tromsø", "RENE\u{301}E TROMSØ", 400),
    ("Ann Strauß", "ANN STRAUSS", 400),
    ("İpek Kaya", "ipek kaya", 400),
    ("İpek Kaya", "i\u{307}pek kaya", 200),
    ("Işık Kaya", "IŞIK KAYA", 400),
    ("ﬁona smith", "fiona smith", 200),
    ("annabella", "annabella 2", 200),
    ("annabella", "annabella\u{0}", 200),
  )

  with_server(() => {
    body = json.object().put("name", name).put("password", password).finish()
    expect anonymous().post("/join", body).status() == status
  })

  with_server(() => {
    body = json.object().put("name", name).put("password", "a first password").finish()
    analyst = as_user("ann").with_login(anonymous().post("/join", body))
    expect change_password(analyst, "a first password", password).status() == status
    expect analyst.get("/clocks").status() == if status == 400 { 200 } else { 401 }
    expect try_to_log_in(name, password).status() == if status == 400 { 401 } else { 200 }
  })
}

test "going back to an earlier password doesn't bring back its sessions or keys" with scenarios {
  with_server(() => {
    ann = sign_up("ann")
    (clock, (station, _)) = (add_clock(ann), add_station(ann))
    between = each("ann password", "a fresh password")
    second = as_user("ann").with_login(change_password(ann, "ann password", between))
    third = as_user("ann").with_login(change_password(second, between, "ann password"))

    for client in [ann, station, second] { expect send_point(client, clock) == 401 }
    expect third.get("/keys").int_at("keys.size") == 0
    expect send_point(add_station(third).0, clock) == 201
  })
}

test "a thief who logs in or makes a key as the password changes is left with nothing"
    with scenarios {
  with_server(() => {
    (ann, thief) = (sign_up("ann"), log_in("ann"))
    clock = add_clock(ann)
    replies = simulate(only: [], () => tasks.map_index(3, i => match i {
      0 => change_password(ann, "ann password", "a fresh password")
      1 => try_to_log_in("ann", "ann password")
      else => thief.post("/keys", "label=mine&password=ann+password", :form)
    }))

    expect replies[0].status() == 200
    for (reply, field) in [(replies[1], "token"), (replies[2], "key")] {
      if reply.status() is 401 | 403 { continue }
      stolen = as_user("ann").with_header("authorization", "Bearer {reply.text_at(field)}")
      expect send_point(stolen, clock) == 401
    }
  })
}

test "of two changes of password at once, only one takes effect" with scenarios {
  with_server(() => {
    sessions = [sign_up("ann"), log_in("ann")]
    replies = simulate(only: [], () => tasks.map_index(2, i => {
      change_password(sessions[i], "ann password", "fresh password {i}")
    }))

    expect replies.count(reply => reply.status() == 200) == 1
    for i, reply in replies {
      expect try_to_log_in("ann", "fresh password {i}").status()
        == if reply.status() == 200 { 200 } else { 401 }
    }
  })
}

test "whatever fails, the password, sessions and keys change together or not at all"
    with scenarios {
  set_time_limit(5m)
  with_server(() => {
    ann = sign_up("ann")
    (clock, (station, _)) = (add_clock(ann), add_station(ann))
    expect send_point(ann, clock) == 201
    reply = simulate(() => change_password(ann, "ann password", "a fresh password"))

    is_changed = try_to_log_in("ann", "a fresh password").status() == 200
    if reply.end is :status(200) { expect is_changed }
    earlier = [
      try_to_log_in("ann", "ann password").status(),
      send_point(ann, clock),
      send_point(station, clock),
    ]
    expect earlier == [if is_changed { 401 } else { 200 }; 3]
  })
}

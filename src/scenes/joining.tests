// Making an account, with and without JOIN_CODE.
import server/scenarios {
  anonymous, as_user, checkpoint, count_writes_containing, kill, program_is_running, Reply,
  send_sigterm, start,
}
import ../main { with_server, with_stopped_server }
import ./steps { log_in, sign_up }

const join_code = "dish-on-the-hill-42"

// `more` is any other fields of the JSON body, each after a comma.
fn try_to_join(name: Str, more: Str) -> Reply {
  anonymous().post("/join", "\{\"name\":\"{name}\",\"password\":\"{name} password\"{more}}")
}

// Each of these is a `more` that doesn't have the code.
const wrong_codes: List<Text> = [
  "",
  `,"code":""`,
  `,"code":"dish-on-the-hill-4"`,
  `,"code":"dish-on-the-hill-422"`,
  `,"code":"dish-on-the-hill-42 "`,
  `,"code":"dish-on-the-hill-42\u0000"`,
  `,"code":"Dish-on-the-hill-42"`,
  `,"code":null`,
  `,"code":42`,
  `,"code":["dish-on-the-hill-42"]`,
]

test "while there's a code, joining needs it, and logging in doesn't" with scenarios {
  with_server(() => {
    _ = sign_up("ann")
    kill()
    since = checkpoint()
    start(["JOIN_CODE={join_code}"])
    expect log_in("ann").get("/clocks").status() == 200

    refused = try_to_join("bob", "")
    expect not refused.contains(join_code)
    for more in wrong_codes {
      for name in ["bob", "ann", ""] {
        reply = try_to_join(name, more)
        expect reply.status() == 403 and reply.body == refused.body
      }
    }

    for body in ["", "[]", "\{"] { expect anonymous().post("/join", body).body == refused.body }
    expect anonymous()
        .post("/join?code={join_code}", "name=bob&password=bob+password", :form)
        .status()
      == 403
    expect anonymous().post("/login", "name=bob&password=bob+password", :form).status() == 401

    joined = try_to_join("bob", ",\"code\":\"{join_code}\"")
    expect as_user("bob").with_login(joined).get("/clocks").status() == 200
    taken = anonymous().post("/join", "name=ann&password=ann+password&code={join_code}", :form)
    expect taken.status() == 409

    send_sigterm()
    expect not joined.contains(join_code) and not taken.contains(join_code)
    expect since.was_logged("POST /join")
    expect since.places_reached("on-the-hill") == [] and count_writes_containing("on-the-hill") == 0
  })
}

test "without a code, anyone may join, whatever code they send" with scenarios {
  with_server(() => {
    for i, more in wrong_codes { expect try_to_join("analyst{i}", more).status() == 200 }
  })
}

// A scene can't set a variable to nothing, so test/join_code.py tries that.
test "the server refuses to start with a code of under 16 characters" with scenarios {
  code = each("short", "fifteen-letters", "ééééééééééééééé")
  with_stopped_server(() => {
    since = checkpoint()
    start(["JOIN_CODE={code}"])
    expect not program_is_running() and since.exit_codes() == [2]
    expect since.was_logged("JOIN_CODE: must have at least 16 characters")
    expect not since.was_logged(code)

    start(["JOIN_CODE=sixteen-letters!"])
    expect try_to_join("bob", `,"code":"sixteen-letters!"`).status() == 200
  })
}

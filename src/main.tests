// These tests run the real server on a simulated network, disk and clock.
import server/access_test { Customer }
import server/request_search
import server/scenarios { anonymous }
import server/two_worlds
import ./steps { add_clock, log_in, sign_up }

fn with_server(scenario: fn()) { scenarios.run(main, scenario) }

test "a clock's modulus has to fit its fine counter" with scenarios {
  with_server(() => {
    ann = sign_up("ann")
    expect ann.post("/clocks", `{"name":"a","fine_modulus":256,"fine_bytes":1}`).status() == 201
    expect ann.post("/clocks", `{"name":"a","fine_modulus":257,"fine_bytes":1}`).status() == 400
    expect ann.post("/clocks", `{"name":"a","fine_modulus":0,"fine_bytes":1}`).status() == 400
    expect ann.get("/clocks").int_at("clocks.size") == 1
  })
}

test "an analyst's leap second table starts as the announced one, and is theirs to edit"
    with scenarios {
  with_server(() => {
    (ann, bo) = (sign_up("ann"), sign_up("bo"))
    expect ann.get("/leap-seconds").text_at("dates.26") == "2016-12-31"

    expect ann.post("/leap-seconds", `{"date":"2028-12-31"}`).status() == 201
    expect ann.post("/leap-seconds", `{"date":"2027-06-30"}`).status() == 201
    expect ann.post("/leap-seconds", `{"date":"2027-06-30"}`).status() == 200
    expect ann.delete("/leap-seconds/2016-12-31").status() == 204
    expect ann.delete("/leap-seconds/2016-12-31").status() == 404
    for date in ["2027-07-01", "1971-12-31", "2200-06-30"] {
      expect ann.post("/leap-seconds", "\{\"date\":\"{date}\"}").status() == 400
    }

    expect ann.get("/leap-seconds").contains(`"2015-06-30","2027-06-30","2028-12-31"]`)
    expect bo.get("/leap-seconds").contains(`"2015-06-30","2016-12-31"]`)
  })
}

// Creates one analyst with a row in every table. The next three tests find each route by
// themselves.
fn set_up_customer(name: Str) -> Customer {
  (owner, spare) = (sign_up(name), log_in(name))
  _ = add_clock(owner)
  _ = owner.post("/leap-seconds", `{"date":"2027-06-30"}`)
  Customer { people: [owner], leavers: [(spare, spare.new_request("POST", "/logout", ""))] }
}

test "each route keeps analysts apart" with scenarios {
  set_time_limit(5m)
  access_test.run(with_server, set_up_customer)
}

// This sends thousands of generated requests, and fails if one breaks a rule in state.stet, causes
// a panic or gets a 500.
test "no sequence of requests breaks a rule" (seed: request_search.Seed) with scenarios {
  request_search.run(with_server, seed, set_up_customer)
}

// This runs in two worlds, and Ann adds her clock in only one. Then Bo and a guest try every route,
// and the test fails if they're sent anything different.
test "nobody else can tell that Ann has added a clock" with scenarios {
  two_worlds.run(with_server, worlds => {
    (ann, bo) = (set_up_customer("ann").people[0], set_up_customer("bo").people[0])
    _ = worlds.secretly(
      owner: ann,
      outsiders: [bo, anonymous()],
      () => ann.post("/clocks", `{"name":"lander","fine_modulus":256,"fine_bytes":1}`),
    )
  })
}

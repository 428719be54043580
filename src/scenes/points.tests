// Adding, listing and deleting correlation points.
import tasks
import server/scenarios
import ../main { with_server }
import ./steps { add_clock, add_march_point, add_point, post_range, set_aside, sign_up }

test "points are listed in clock order, and a repeat is harmless" with scenarios {
  with_server(() => {
    ann = sign_up("ann")
    clock = add_clock(ann)
    expect add_point(ann, clock, 300, 0, "2020-01-01T00:05:00Z") == 201
    expect add_point(ann, clock, 100, 999, "2020-01-01T00:01:40.5Z") == 201
    expect add_point(ann, clock, 100, 999, "2020-01-01T00:01:40.500Z") == 200

    first = ann.get("{clock}/points?limit=1")
    expect first.json_at("points")
      == `[{"coarse":100,"fine":999,"utc":"2020-01-01T00:01:40.500000000Z","set_aside":false}]`
    expect ann.get("{clock}/points?from={first.text_at("next")}").int_at("points.0.coarse") == 300

    expect ann.delete("{clock}/points/100/999").status() == 204
    expect ann.delete("{clock}/points/100/999").status() == 404
    expect ann.get("{clock}/points").int_at("points.size") == 1
  })
}

test "a point that's impossible, or contradicts its neighbours, is refused" with scenarios {
  with_server(() => {
    ann = sign_up("ann")
    clock = add_clock(ann)
    expect add_point(ann, clock, 100, 0, "2020-01-01T00:00:00Z") == 201
    expect add_point(ann, clock, 300, 0, "2020-01-02T01:00:00Z") == 201

    expect add_point(ann, clock, 200, 1_000, "2020-01-01T12:00:00Z") == 400
    expect add_point(ann, clock, 1 << 32, 0, "2021-01-01T12:00:00Z") == 400
    expect add_point(ann, clock, 200, 0, "noon") == 400
    expect add_point(ann, clock, 100, 0, "2020-01-01T00:00:01Z") == 409
    expect add_point(ann, clock, 200, 0, "2020-01-01T00:00:00Z") == 409
    expect add_point(ann, clock, 200, 0, "2020-01-02T01:00:00Z") == 409
    expect add_point(ann, clock, 200, 0, "2020-01-01T23:59:60Z") == 409
    expect add_point(ann, "/clocks/missing", 200, 0, "2020-01-01T12:00:00Z") == 404
    expect ann.get("{clock}/points").int_at("points.size") == 2

    // Another run of the clock has points of its own.
    expect add_point(ann, add_clock(ann), 200, 0, "2019-01-01T00:00:00Z") == 201
  })
}

// `simulate(only: [])` runs this many times, with the server's tasks in different orders.
test "of two requests at once that contradict each other, only one succeeds" with scenarios {
  with_server(() => {
    ann = sign_up("ann")
    clock = add_clock(ann)
    statuses = simulate(only: [], () => tasks.map_index(4, i => match i {
      0 => add_point(ann, clock, 100, 0, "2020-01-02T00:00:00Z")
      1 => add_point(ann, clock, 200, 0, "2020-01-01T00:00:00Z")
      2 => add_point(ann, clock, 50, 0, "2016-12-31T23:59:60Z")
      else => ann.delete("/leap-seconds/2016-12-31").status()
    }))

    expect statuses[..2].sorted() == [201, 409]
    expect statuses[2..] == [201, 409] or statuses[2..] == [409, 204]
  })
}

test "a bad reading, a backward range and a second point at one reading each have their own error"
    with scenarios {
  with_server(() => {
    ann = sign_up("ann")
    clock = add_clock(ann, modulus: 10_000)
    for refused in [
      ann.post("{clock}/points", `{"coarse":5,"fine":10000,"utc":"2026-03-01T00:00:05Z"}`),
      post_range(ann, clock, "set-aside", (0, 0), (5, 10_000)),
      post_range(ann, clock, "restore", (0, 0), (5, 10_000)),
    ] {
      expect refused.status() == 400 and refused.text_at("error") == "bad_fine"
      expect refused.text_at("message") == "fine must be below the modulus, 10000"
    }

    backward = set_aside(ann, clock, 5, 4)
    expect backward.status() == 400 and backward.text_at("error") == "bad_range"

    expect add_march_point(ann, clock, 10) == 201
    second = ann.post("{clock}/points", `{"coarse":10,"fine":0,"utc":"2026-03-01T00:00:11Z"}`)
    expect second.status() == 409 and second.text_at("error") == "point_exists"
  })
}

test "a page has 100 items, or a limit of 1 to 1,000" with scenarios {
  with_server(() => {
    ann = sign_up("ann")
    clock = add_clock(ann, modulus: 10_000)
    for count in 0..=100 { expect add_march_point(ann, clock, count) == 201 }

    first = ann.get("{clock}/points")
    expect first.int_at("points.size") == 100
    last = ann.get("{clock}/points?from={first.text_at("next")}")
    expect last.json_at("points")
      == `[{"coarse":100,"fine":0,"utc":"2026-03-01T00:01:40.000000000Z","set_aside":false}]`
    expect last.json_at("next") == "null"

    expect ann.get("{clock}/points?limit=1000").int_at("points.size") == 101
    for list in ["points", "uploads"] {
      for limit in [0, 1_001] {
        expect ann.get("{clock}/{list}?limit={limit}").status() == 400
      }
    }
  })
}

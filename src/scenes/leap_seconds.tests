// Editing an analyst's leap second table.
import server/scenarios
import ../main { with_server }
import ./steps { add_clock, add_point, sign_up }

test "an analyst's leap second table starts as the announced one, and is theirs to edit"
    with scenarios {
  with_server(() => {
    (ann, bo) = (sign_up("ann"), sign_up("bo"))
    expect ann.get("/leap-seconds").text_at("dates.26") == "2016-12-31"

    expect ann.post("/leap-seconds", `{"date":"2028-12-31"}`).status() == 201
    expect ann.post("/leap-seconds", `{"date":"2027-06-30"}`).status() == 201
    expect ann.post("/leap-seconds", `{"date":"2027-06-30"}`).status() == 200
    expect ann.delete("/leap-seconds/2016-12-31").status() == 204
    expect ann.delete("/leap-seconds/2016-12-31").status() == 404
    for date in ["2027-07-01", "1971-12-31", "2200-06-30"] {
      expect ann.post("/leap-seconds", "\{\"date\":\"{date}\"}").status() == 400
    }

    expect ann.get("/leap-seconds").contains(`"2015-06-30","2027-06-30","2028-12-31"]`)
    expect bo.get("/leap-seconds").contains(`"2015-06-30","2016-12-31"]`)
  })
}

test "a leap second can be deleted, unless one of that analyst's points is inside it"
    with scenarios {
  with_server(() => {
    (ann, bo) = (sign_up("ann"), sign_up("bo"))
    clock = add_clock(ann)
    expect add_point(ann, clock, 100, 0, "2015-06-30T23:59:59.999999999Z") == 201
    expect add_point(ann, clock, 200, 0, "2016-12-31T23:59:60Z") == 201

    refused = ann.delete("/leap-seconds/2016-12-31")
    expect refused.status() == 409
    expect refused.text_at("message") == "A correlation point is inside that leap second."
    expect bo.delete("/leap-seconds/2016-12-31").status() == 204

    expect ann.delete("/leap-seconds/2015-06-30").status() == 204
    expect add_point(ann, clock, 101, 0, "2015-06-30T23:59:60Z") == 409
  })
}

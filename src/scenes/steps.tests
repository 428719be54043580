// The steps that the scenes share.
import json
import multipart
import server/scenarios { Reply, TestClient, anonymous, as_user }

pub fn sign_up(name: Str) -> TestClient {
  as_user(name).with_login(anonymous().post("/join", "name={name}&password={name}+password", :form))
}

pub fn log_in(name: Str) -> TestClient {
  as_user(name)
    .with_login(anonymous().post("/login", "name={name}&password={name}+password", :form))
}

pub fn try_to_log_in(name: Str, password: Str) -> Reply {
  anonymous().post("/login", json.object().put("name", name).put("password", password).finish())
}

pub fn change_password(client: TestClient, password: Str, new_password: Str) -> Reply {
  body = json.object().put("password", password).put("new_password", new_password).finish()
  client.post("/password", body)
}

// Declares a clock with two fine bytes, and returns its path. `tolerance` is its `max_step_us`.
pub fn add_clock(
  client: TestClient,
  modulus: Int = 1_000,
  span: Int? = none,
  tolerance: Int? = none,
) -> Text {
  var body = json.object()
    .put("name", "{client.name} probe")
    .put("fine_modulus", modulus)
    .put("fine_bytes", 2)
  if span is some(counts) { body = body.put("min_drift_span", counts) }
  if tolerance is some(micros) { body = body.put("max_step_us", micros) }
  "/clocks/{client.post("/clocks", body.finish()).text_at("id")}"
}

pub fn add_point(client: TestClient, clock: Str, coarse: Int, fine: Int, utc: Str) -> Int {
  body = json.object().put("coarse", coarse).put("fine", fine).put("utc", utc).finish()
  client.post("{clock}/points", body).status()
}

// Adds a point at a whole count, on a clock whose true time is a second for each count from the
// start of March 2026. Returns the reply's status.
pub fn add_march_point(client: TestClient, clock: Str, count: Int, seconds_late: Int = 0) -> Int {
  add_point(client, clock, count, 0, "{Moment.from_seconds(1_772_323_200 + count + seconds_late)}")
}

// Adds a point for each of the first five days of March 2026. The fourth is an hour late.
pub fn add_five_daily_points(analyst: TestClient, clock: Str) {
  times = [
    "01T00:00:00", "02T00:00:01.728", "03T00:00:03.454", "04T01:00:05.184", "05T00:00:06.912",
  ]
  for day, time in times {
    expect add_point(analyst, clock, day * 86_400, 0, "2026-03-{time}Z") == 201
  }
}

// A key can't read, so this tries a write that's harmless to repeat.
pub fn send_point(client: TestClient, clock: Str) -> Int {
  add_point(client, clock, 1, 0, "2020-01-01T00:00:00Z")
}

// Sets aside or restores the points between two readings, each of which is a (coarse, fine).
pub fn post_range(
  client: TestClient,
  clock: Str,
  action: Str,
  from: (Int, Int),
  to: (Int, Int),
) -> Reply {
  body = json
    .object()
    .object("from", json.object().put("coarse", from.0).put("fine", from.1))
    .object("to", json.object().put("coarse", to.0).put("fine", to.1))
  client.post("{clock}/points/{action}", body.finish())
}

// These two take whole coarse counts.
pub fn set_aside(client: TestClient, clock: Str, from: Int, to: Int) -> Reply {
  post_range(client, clock, "set-aside", (from, 0), (to, 0))
}

pub fn restore(client: TestClient, clock: Str, from: Int, to: Int) -> Reply {
  post_range(client, clock, "restore", (from, 0), (to, 0))
}

// Whether each of the clock's points is set aside, in order.
pub fn set_aside_flags(client: TestClient, clock: Str) -> List<Bool> {
  listed = client.get("{clock}/points")
  List.filled_by(
    listed.int_at("points.size"),
    i => listed.json_at("points.{i}.set_aside") == "true",
  )
}

pub fn report_lines(client: TestClient, clock: Str) -> List<Text> {
  client.get("{clock}/points.csv").body.lines().map(line => "{line}")
}

// The report's `status` cells, with a space between them.
pub fn point_statuses(client: TestClient, clock: Str) -> Text {
  report_lines(client, clock)[1..].map(row => "{row.split(',').list()[3]}").join(" ")
}

// A file with a packet for each (coarse, fine), for a clock from `add_clock`.
pub fn packet_file(readings: [(Int, Int)], payload_bytes: Size = 0) -> List<u8> {
  var file = List<u8>()
  for sequence, (coarse, fine) in readings {
    file.put_be16(0x0800 + 100)
    file.put_be16(u16(0xc000 + sequence % 16_384))
    file.put_be16(u16(5 + payload_bytes))
    file.put_be32(u32(coarse))
    file.put_be16(u16(fine))
    file.grow_by(payload_bytes, 0)
  }

  file
}

pub fn send_form(client: TestClient, clock: Str, parts: [multipart.Part]) -> Reply {
  form = multipart.encode(parts) catch _ { panic("that's a form") }
  client.with_header("content-type", form.content_type)
    .call_with_bytes("POST", "{clock}/uploads", form.body)
}

pub fn upload(client: TestClient, clock: Str, file: [u8]) -> Reply {
  send_form(client, clock, [:file("file", "{client.name}.bin", "", file)])
}

// Returns the path of the spreadsheet for an upload's reply.
pub fn sheet_path(clock: Str, uploaded: Reply) -> Text {
  "{clock}/uploads/{uploaded.text_at("id")}/packets.csv"
}

// The `status` and `utc` cells of each of a spreadsheet's rows.
pub fn statuses_and_times(sheet: Reply) -> List<Text> {
  sheet.body.lines()[1..].map(row => row.split(',').list()[5..7].join(","))
}

// Makes an API key, and returns a client that sends it, and the key's path.
pub fn add_station(analyst: TestClient) -> (TestClient, Text) {
  name = analyst.name
  made = analyst.post("/keys", "label={name}+station&password={name}+password", :form)
  (
    as_user(name).with_header("authorization", "Bearer {made.text_at("key")}"),
    "/keys/{made.text_at("id")}",
  )
}

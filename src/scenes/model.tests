// A plain model of what one analyst has saved, written from README.md and NOTES.md. It shares no
// code with the server. There are few values of each kind, so that steps often meet.
import server/scenarios { as_user, kill, start, TestClient }
import ./steps {
  add_clock, add_point, change_password, packet_file, post_range, report_lines, upload,
}

const readings: List<(Int, Int)> = [(1, 0), (1, 999), (2, 0), (256, 0)]
const leap_dates: List<Text> = ["2016-12-31", "2027-06-30"]

const times: List<Text> = [
  "2016-12-31T23:59:59.999999999Z",
  "2016-12-31T23:59:60.000000000Z",
  "2017-01-01T00:00:00.000000000Z",
  "2027-06-30T23:59:60.500000000Z",
]

// Positions in the lists above, which are in order. File number n has one packet, with reading n.
pub type OneOfTwo = Int where 0 <= it < 2
pub type OneOfFour = Int where 0 <= it < 4

pub type Step =
  | add_point(clock: OneOfTwo, reading: OneOfFour, time: OneOfFour)
  | remove_point(clock: OneOfTwo, reading: OneOfFour)
  | set_aside(clock: OneOfTwo, one_end: OneOfFour, other_end: OneOfFour)
  | restore(clock: OneOfTwo, one_end: OneOfFour, other_end: OneOfFour)
  | add_file(clock: OneOfTwo, file: OneOfFour)
  | remove_oldest_file(clock: OneOfTwo)
  | edit_span(clock: OneOfTwo, span: OneOfTwo)
  | edit_tolerance(clock: OneOfTwo, is_strict: Bool)
  | replace_clock(clock: OneOfTwo)
  | add_leap_second(date: OneOfTwo)
  | remove_leap_second(date: OneOfTwo)
  | change_password
  | crash

// `points` has each one's reading and time, in order, and `files` its number and id, oldest first.
// `aside` has the readings of the points that are set aside. A strict clock's tolerance is 0, and
// any other has none.
data ModelClock {
  path: Text,
  points: List<(Int, Int)> = [],
  aside: List<Int> = [],
  files: List<(Int, Text)> = [],
  span: Int = 0,
  is_strict: Bool = false,
}

fn ModelClock.in_use(self) -> List<(Int, Int)> { @points.filter(point => not @aside.has(point.0)) }

pub type Model {
  analyst: TestClient,
  clocks: List<ModelClock>,
  leap_dates: Set<Text>,
  password: Text,
}

pub fn Model.new(take analyst: TestClient) -> Model {
  clocks = List.filled_by(2, _ => ModelClock { path: add_clock(analyst) })
  password = "{analyst.name} password"
  Model { analyst, clocks, leap_dates: Set.of([leap_dates[0]]), password }
}

// Takes the step on both the server and the model, and checks the server's reply.
pub fn Model.take_step(edit self, step: Step) {
  match step {
    :add_point(clock, reading, time) => @add_point(clock, reading, time)
    :remove_point(clock, reading) => @remove_point(clock, reading)
    :set_aside(clock, a, b) => @set_aside(clock, min(a, b), max(a, b))
    :restore(clock, a, b) => @restore(clock, min(a, b), max(a, b))
    :add_file(clock, file) => @add_file(clock, file)
    :remove_oldest_file(clock) => @remove_oldest_file(clock)
    :edit_span(clock, span) => {
      @clocks[clock].span = span
      @edit_clock(clock, "min_drift_span", "{span}")
    }
    :edit_tolerance(clock, is_strict) => {
      @clocks[clock].is_strict = is_strict
      @edit_clock(clock, "max_step_us", if is_strict { "0" } else { "null" })
    }
    :replace_clock(clock) => @replace_clock(clock)
    :add_leap_second(date) => @add_leap_second(leap_dates[date])
    :remove_leap_second(date) => @remove_leap_second(leap_dates[date])
    :change_password => @change_password()
    :crash => {
      kill()
      start([])
    }
  }
}

fn Model.add_point(edit self, number: OneOfTwo, reading: OneOfFour, time: OneOfFour) {
  edit clock = @clocks[number]
  (coarse, fine) = readings[reading]
  status = add_point(@analyst, clock.path, coarse, fine, times[time])

  is_new = clock.points.all(point => point.0 != reading)
  in_order =
    clock.in_use().all(((r, t)) => (r < reading and t < time) or (r > reading and t > time))
  happened = not times[time].contains(":60.") or @leap_dates.has(times[time].first_bytes(10))
  if is_new and in_order and happened {
    expect status == 201
    clock.points = (clock.points + [(reading, time)]).sorted()
  } else {
    expect status == if clock.points.has((reading, time)) { 200 } else { 409 }
  }
}

fn Model.remove_point(edit self, number: OneOfTwo, reading: OneOfFour) {
  edit clock = @clocks[number]
  (coarse, fine) = readings[reading]
  status = @analyst.delete("{clock.path}/points/{coarse}/{fine}").status()
  expect status == if clock.points.any(point => point.0 == reading) { 204 } else { 404 }
  clock.points.retain(point => point.0 != reading)
  clock.aside.retain(other => other != reading)
}

fn Model.set_aside(edit self, number: OneOfTwo, from: OneOfFour, to: OneOfFour) {
  edit clock = @clocks[number]
  reply = post_range(@analyst, clock.path, "set-aside", readings[from], readings[to])
  more = clock.in_use().map(point => point.0).filter(reading => from <= reading <= to)
  expect reply.status() == 200 and reply.int_at("changed") == more.size
  clock.aside.extend(more)
}

fn Model.restore(edit self, number: OneOfTwo, from: OneOfFour, to: OneOfFour) {
  edit clock = @clocks[number]
  reply = post_range(@analyst, clock.path, "restore", readings[from], readings[to])
  restored = ModelClock { ..clock, aside: clock.aside.filter(r => r < from or r > to) }
  in_use = restored.in_use()
  if in_use.all(a => in_use.all(b => a.0 >= b.0 or a.1 < b.1)) {
    expect reply.status() == 200
    expect reply.int_at("changed") == clock.aside.size - restored.aside.size
    clock = restored
  } else {
    expect reply.status() == 409
  }
}

fn Model.add_file(edit self, number: OneOfTwo, file: OneOfFour) {
  edit clock = @clocks[number]
  reply = upload(@analyst, clock.path, packet_file([readings[file]]))
  if clock.files.first_where(saved => saved.0 == file) is some((_, id)) {
    expect reply.status() == 200 and reply.text_at("id") == id
  } else {
    expect reply.status() == 201
    clock.files.push((file, reply.text_at("id")))
  }
}

fn Model.remove_oldest_file(edit self, number: OneOfTwo) {
  edit clock = @clocks[number]
  if clock.files.is_empty() { return }
  (_, id) = clock.files.remove(0)
  expect @analyst.delete("{clock.path}/uploads/{id}").status() == 204
}

fn Model.edit_clock(self, number: OneOfTwo, field: Str, value: Str) {
  clock = @clocks[number]
  reply = @analyst.patch(clock.path, "\{\"{field}\":{value}}")
  expect reply.int_at("min_drift_span") == clock.span
  expect reply.json_at("max_step_us") == if clock.is_strict { "0" } else { "null" }
}

fn Model.replace_clock(edit self, number: OneOfTwo) {
  edit clock = @clocks[number]
  expect @analyst.delete(clock.path).status() == if clock.files.is_empty() { 204 } else { 409 }
  if clock.files.is_empty() { clock = ModelClock { path: add_clock(@analyst) } }
}

fn Model.add_leap_second(edit self, date: Str) {
  status = @analyst.post("/leap-seconds", "\{\"date\":\"{date}\"}").status()
  expect status == if @leap_dates.has(date) { 200 } else { 201 }
  @leap_dates.add(date)
}

fn Model.remove_leap_second(edit self, date: Str) {
  status = @analyst.delete("/leap-seconds/{date}").status()
  leap_second = "{date}T23:59:60"
  if @clocks.any(clock => clock.points.any(point => times[point.1].starts_with(leap_second))) {
    expect status == 409
  } else {
    expect status == if @leap_dates.has(date) { 204 } else { 404 }
    _ = @leap_dates.swap_remove(date)
  }
}

fn Model.change_password(edit self) {
  changed = change_password(@analyst, @password, "{@password}!")
  expect @analyst.get("/clocks").status() == 401
  @analyst = as_user(@analyst.name).with_login(changed)
  @password.add("!")
}

// Checks every list, report and spreadsheet.
pub fn Model.compare(self) {
  leap_table = @analyst.get("/leap-seconds")
  expect leap_table.int_at("dates.size") == 26 + @leap_dates.size
  for date in leap_dates { expect leap_table.contains(date) == @leap_dates.has(date) }

  expect @analyst.get("/clocks").int_at("clocks.size") == 2
  for clock in @clocks {
    expect @listed(clock, "points", ["coarse", "fine", "utc", "set_aside"])
      == clock.points.map(point => "{point_cells(point)},{clock.aside.has(point.0)}")
    expect @listed(clock, "uploads", ["id"]) == clock.files.reversed().map(file => file.1)

    report = report_lines(@analyst, clock.path)
    expect report.size == clock.points.size + 1
    for i, point in clock.points {
      expect report[i + 1].starts_with("{point_cells(point)},{@status(clock, point)},")
    }

    for (file, id) in clock.files {
      sheet = "{clock.path}/uploads/{id}/packets.csv"
      row = @analyst.get(sheet).body.lines()[1]
      used = clock.in_use().last_where(point => point.0 <= file)
      expect row.ends_with(
        if used is some(point) { ",{point_cells(point)}" } else { ",no_point,,,," }
      )

      // A packet at a point's own reading has that point's time. Only that cell is rounded.
      if used is some((reading, time)) and reading == file {
        expect @analyst.get("{sheet}?digits=3").body.lines()[1]
          == row.replace("{times[time]},", "{@to_millisecond(time)},")
      }
    }
  }
}

// One of `times`, rounded to three decimals.
fn Model.to_millisecond(self, time: Int) -> Text {
  if time > 0 { return times[time].replace("000000Z", "Z") }
  if @leap_dates.has("2016-12-31") {
    "2016-12-31T23:59:60.000Z"
  } else {
    "2017-01-01T00:00:00.000Z"
  }
}

// On a strict clock, a point is `ok` only if it's judged, and is just where the earlier ones would
// put it.
fn Model.status(self, clock: ModelClock, point: (Int, Int)) -> Text {
  if clock.aside.has(point.0) { return "set_aside" }
  if not clock.is_strict { return "ok" }

  in_use = clock.in_use()
  previous = in_use.last_where(other => other.0 < point.0) else return "unjudged"
  baseline = in_use.last_where(other => {
    other.0 < previous.0 and ticks(previous) - ticks(other) >= clock.span * 1_000
  }) else return "unjudged"

  expected = (ticks(point) - ticks(previous)) * (@nanos(previous) - @nanos(baseline))
    / (ticks(previous) - ticks(baseline))
  if @nanos(point) - @nanos(previous) == expected { "ok" } else { "suspect" }
}

fn ticks(point: (Int, Int)) -> i128 { readings[point.0].0 * 1_000 + readings[point.0].1 }

// A point's time, counted from the start of any leap second of 2016.
fn Model.nanos(self, point: (Int, Int)) -> i128 {
  new_year = if @leap_dates.has("2016-12-31") { 1_000_000_000 } else { 0 }
  [-1, 0, new_year, new_year + 3_833 * 86_400_000_000_000 + 500_000_000][point.1]
}

fn point_cells(point: (Int, Int)) -> Text {
  (coarse, fine) = readings[point.0]
  "{coarse},{fine},{times[point.1]}"
}

// Reads one of a clock's lists a page at a time, and returns these fields of each item.
fn Model.listed(self, clock: ModelClock, list: Str, fields: [Text]) -> List<Text> {
  var items = List<Text>(), from = ""
  loop {
    page = @analyst.get("{clock.path}/{list}?limit=2&from={from}")
    for i in 0..page.int_at("{list}.size") {
      items.push(fields.map(field => page.text_at("{list}.{i}.{field}")).join(","))
    }

    if page.json_at("next") == "null" { return items }
    from = page.text_at("next")
  }
}

// These tests break each rule in `State.rules` on purpose. The routes never do, so nothing else
// would notice if a rule were weakened or removed.

const onboard = OnboardClock {
  name: "probe",
  format: Format { fine_modulus: 1_000, fine_bytes: 2 },
}

// Returns whether the rules let `user_id` make this edit, starting from a State in which Ann has
// the clock "0".
fn is_allowed(user_id: Str, make_edit: fn(edit State)) -> Bool {
  is_allowed_after(_ => {}, user_id, make_edit)
}

// The same, with more rows to start from.
fn is_allowed_after(set_up: fn(edit State), user_id: Str, make_edit: fn(edit State)) -> Bool {
  var before = State {}
  add_clock(edit before, "ann", 0)
  set_up(edit before)
  var after = copy before, tx = saved_state.fake_tx(user_id, Moment.epoch())
  make_edit(edit after)
  saved_state.run_rules(before, after, edit tx)
  tx.broken_rule is none
}

fn add_clock(edit state: State, owner: Str, number: Int) {
  state.clocks.put((owner, "{number}"), Private(owner, onboard))
}

test "an analyst can change only their own clocks" {
  expect is_allowed("ann", state => state.clocks.remove(("ann", "0")))
  expect not is_allowed("bo", state => state.clocks.remove(("ann", "0")))
  expect not is_allowed("bo", state => add_clock(edit state, "ann", 1))
  expect not is_allowed("bo", state => state.clocks.insert(("bo", "1"), Private("ann", onboard)))
}

test "an analyst has at most 1,000 clocks" {
  expect is_allowed("ann", state => for i in 1..1_000 { add_clock(edit state, "ann", i) })
  expect not is_allowed("ann", state => for i in 1..1_001 { add_clock(edit state, "ann", i) })
}

test "an analyst can change only their own leap second table" {
  empty = LeapDays { days: [] }
  expect is_allowed("ann", state => state.leap_tables.put("ann", Private("ann", empty)))
  expect not is_allowed("bo", state => state.leap_tables.put("ann", Private("bo", empty)))
  expect not is_allowed("bo", state => state.leap_tables.put("bo", Private("ann", empty)))
}

fn add_point(edit state: State, owner: Str, coarse: u32, fine: u32, time: Utc) {
  state.points.put((owner, "0", coarse, fine), Private(owner, StoredPoint { utc: time }))
}

fn put_aside(edit state: State, coarse: u32, fine: u32, time: Utc) {
  point = StoredPoint { utc: time, is_set_aside: true }
  state.points.put(("ann", "0", coarse, fine), Private("ann", point))
}

pub fn second_of_2020(number: Int) -> Utc {
  Utc { day: 18_262 + number / 86_400, nanos: number % 86_400 * utc.second }
}

test "a point is a valid reading of its owner's clock" {
  time = second_of_2020(0)
  expect is_allowed("ann", state => add_point(edit state, "ann", 5, 999, time))
  expect not is_allowed("ann", state => add_point(edit state, "ann", 5, 1_000, time))
  expect not is_allowed("bo", state => add_point(edit state, "ann", 5, 0, time))
  expect not is_allowed("bo", state => add_point(edit state, "bo", 5, 0, time))
  expect not is_allowed("ann", state => put_aside(edit state, 5, 1_000, time))

  bos = Private("bo", StoredPoint { utc: time })
  expect not is_allowed("ann", state => state.points.put(("ann", "0", 5, 0), bos))
}

test "a point is after the one before it, and before the next" {
  (coarse, fine) = each((10, 4), (10, 6), (19, 999), (20, 1))
  number = each(99, 100, 101, 199, 200, 201)
  allowed = is_allowed_after(
    state => {
      add_point(edit state, "ann", 10, 5, second_of_2020(100))
      add_point(edit state, "ann", 20, 0, second_of_2020(200))
    },
    "ann",
    state => add_point(edit state, "ann", u32(coarse), u32(fine), second_of_2020(number)),
  )

  expect allowed == match (coarse, fine) {
    (10, 4) => number < 100
    (20, 1) => number > 200
    else => 100 < number < 200
  }
}

test "only the points in use have to be in order" {
  wild = second_of_2020(99_000_000)
  (coarse, time) = each((30, second_of_2020(300)), (20, wild))
  allowed = is_allowed_after(
    state => {
      put_aside(edit state, 20, 0, wild)
      put_aside(edit state, 35, 0, second_of_2020(0))
      add_point(edit state, "ann", 40, 0, second_of_2020(400))
    },
    "ann",
    state => add_point(edit state, "ann", u32(coarse), 0, time),
  )

  expect allowed == (coarse == 30)
}

const leap_of_2016 = Utc { day: 17_166, nanos: utc.ordinary_day }

fn clear_leap_table(edit state: State, owner: Str) {
  state.leap_tables.put(owner, Private(owner, LeapDays { days: [] }))
}

test "a point at 23:59:60 needs that leap second in its own analyst's table" {
  owner = each("ann", "bo")
  allowed = is_allowed_after(
    state => clear_leap_table(edit state, owner),
    "ann",
    state => add_point(edit state, "ann", 5, 0, leap_of_2016),
  )

  expect allowed == (owner == "bo")
}

test "a leap second stays while one of its own analyst's points is inside it" {
  (owner, nanos) = (each("ann", "bo"), each(utc.ordinary_day - 1, utc.ordinary_day))
  allowed = is_allowed_after(
    state => add_point(edit state, "ann", 5, 0, Utc { ..leap_of_2016, nanos }),
    owner,
    state => clear_leap_table(edit state, owner),
  )

  expect allowed == (owner == "bo" or nanos < utc.ordinary_day)
}

test "a point that's set aside still holds its leap second" {
  expect not is_allowed_after(
    state => put_aside(edit state, 5, 0, leap_of_2016),
    "ann",
    state => clear_leap_table(edit state, "ann"),
  )
}

test "a clock can be edited, apart from its format, even while it has uploads" {
  other = each(
    OnboardClock { ..onboard, format: Format { fine_modulus: 2, fine_bytes: 2 } },
    OnboardClock { ..onboard, format: Format { fine_modulus: 1_000, fine_bytes: 3 } },
    OnboardClock { ..onboard, name: "lander", min_drift_span: 1, max_step_us: 1 },
  )

  allowed = is_allowed_after(
    state => add_small_upload(edit state, "ann", "a"),
    "ann",
    state => state.clocks.put(("ann", "0"), Private("ann", other)),
  )

  expect allowed == (other.format == onboard.format)
}

test "an analyst has at most 100,000 points, counting those that are set aside" {
  set_time_limit(120s)
  count = each(100_000, 100_001)
  allowed = is_allowed("ann", state => {
    put_aside(edit state, 0, 0, second_of_2020(0))
    for i in 1..count { add_point(edit state, "ann", u32(i), 0, second_of_2020(i)) }
  })

  expect allowed == (count == 100_000)
}

// Each batch is its position and its number of packets.
fn add_upload(edit state: State, owner: Str, id: Str, packet_count: Size, batches: [(Int, Size)]) {
  upload = Upload { file_name: "night.bin", sha256: id, received_at: Moment.epoch(), packet_count }
  state.uploads.put((owner, "0", id), Private(owner, upload))
  for (first, size) in batches { add_batch(edit state, owner, id, first, size) }
}

fn add_batch(edit state: State, owner: Str, id: Str, first: Int, size: Size) {
  packets = List.filled(size, Packet { apid: 100, sequence: 0, reading: none })
  state.batches.put((owner, "0", id, first), Private(owner, Batch { packets }))
}

fn add_small_upload(edit state: State, owner: Str, id: Str) {
  add_upload(edit state, owner, id, 1, [(0, 1)])
}

fn may_save(packet_count: Size, batches: [(Int, Size)]) -> Bool {
  is_allowed("ann", state => add_upload(edit state, "ann", "a", packet_count, batches))
}

test "an upload is saved under its owner's clock" {
  expect is_allowed("ann", state => add_small_upload(edit state, "ann", "a"))
  expect not is_allowed("ann", state => add_batch(edit state, "ann", "a", 0, 1))
  expect not is_allowed("bo", state => add_small_upload(edit state, "ann", "a"))
  expect not is_allowed("bo", state => add_small_upload(edit state, "bo", "a"))
}

test "an upload's batches hold as many packets as it has, with no gap or overlap" {
  expect may_save(1_000, [(0, 1_000)])
  expect may_save(1_001, [(0, 1_000), (1_000, 1)])

  expect not may_save(1_001, [(0, 1_000)])
  expect not may_save(1_001, [(0, 0), (1_000, 0)])
  expect not may_save(1_001, [(0, 999), (1_000, 2)])
  expect not may_save(1_001, [(0, 1_000), (1_000, 2)])
  expect not may_save(1_001, [(0, 1_000), (999, 2)])
  expect not may_save(1_001, [(-1_000, 1_000), (0, 1_000)])
  expect not may_save(2_000, [(0, 1_000), (2_000, 0)])
}

test "a saved upload is never edited" {
  expect not is_allowed_after(
    state => add_upload(edit state, "ann", "a", 2, [(0, 2)]),
    "ann",
    state => add_small_upload(edit state, "ann", "a"),
  )

  other = Batch { packets: [Packet { apid: 101, sequence: 0, reading: none }] }
  expect not is_allowed_after(
    state => add_small_upload(edit state, "ann", "a"),
    "ann",
    state => state.batches.put(("ann", "0", "a", 0), Private("ann", other)),
  )

  expect not is_allowed_after(
    state => add_small_upload(edit state, "ann", "a"),
    "ann",
    state => state.batches.remove(("ann", "0", "a", 0)),
  )
}

test "an analyst has at most 10,000 uploads" {
  count = each(10_000, 10_001)
  allowed =
    is_allowed("ann", state => for i in 0..count { add_small_upload(edit state, "ann", "{i}") })
  expect allowed == (count == 10_000)
}

// The rules don't look at an earlier upload's batches, which here would take gigabytes.
test "an analyst has at most 500 million packets" {
  count = each(500_000_000, 500_000_001)
  allowed = is_allowed_after(
    state => add_upload(edit state, "ann", "earlier", count - 1, []),
    "ann",
    state => add_small_upload(edit state, "ann", "a"),
  )
  expect allowed == (count == 500_000_000)
}

test "a removal leaves nothing behind" {
  expect not is_allowed_after(
    state => add_point(edit state, "ann", 5, 0, second_of_2020(0)),
    "ann",
    state => state.clocks.remove(("ann", "0")),
  )

  expect not is_allowed_after(
    state => add_small_upload(edit state, "ann", "a"),
    "ann",
    state => state.uploads.remove(("ann", "0", "a")),
  )
}

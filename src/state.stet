// The stored data, and the rules that it follows. Each change is synced to a log on disk before its
// response is sent.
import server/private_rows { Private }
import server/saved_state { Tx }
import server/store
import ./access { Viewer }
import ./counters { Format, Reading }
import ./leaps { LeapTable }
import ./packets { Packet }
import ./point_order
import ./sound_points
import ./utc { Day, Utc }

// Each analyst's quotas.
const max_clocks = 1_000
const max_points = 100_000
const max_uploads = 10_000
const max_stored_packets = 500_000_000

pub type ClockName = Text where 1 <= it.char_count() <= 200

// One run of a spacecraft's clock, from a power-on to the next. Its drift is measured over at least
// `min_drift_span` coarse counts, and `max_step_us` is its tolerance for a point's step.
pub data OnboardClock {
  name: ClockName,
  format: Format,
  min_drift_span: u32 = 0,
  max_step_us: u32? = none,
}

// An analyst's id, and then their clock's.
pub type ClockKey = (Text, Text)

// An analyst's own leap second table. Until they edit theirs, they use the announced one.
pub data LeapDays { days: List<Day> } where LeapTable.of(days) is not none

// A clock's key, and then a reading's coarse and fine counters. So a clock's points are in order,
// and a reading has at most one.
pub type PointKey = (Text, Text, u32, u32)

pub fn point_key(clock_key: ClockKey, reading: Reading) -> PointKey {
  (clock_key.0, clock_key.1, reading.coarse, reading.fine)
}

pub fn reading_of(key: PointKey) -> Reading { Reading { coarse: key.2, fine: key.3 } }

// A point is *in use* unless it's set aside, and then it's only kept as evidence.
pub data StoredPoint { utc: Utc, is_set_aside: Bool = false }

pub StoredPoint is store.Row {
  version = 2
  fn upgrade(take time: Utc) -> StoredPoint { StoredPoint { utc: time } }
}

pub data PointIndexes {
  // Finds an analyst's points that are inside a day's leap second.
  in_leap_second: store.Index<(Text, Int)>,

  // Finds a point's neighbours, however many are set aside in between.
  in_use: store.Index<PointKey>,
}

pub PointIndexes is store.Indexes<PointKey, Private<StoredPoint>> {
  fn add_keys(edit self, key: PointKey, stored: Private<StoredPoint>) {
    time = stored.read_for_index(@in_leap_second).utc
    if time.is_leap_second() { @in_leap_second.add((key.0, time.day)) }
    if not stored.read_for_index(@in_use).is_set_aside { @in_use.add(key) }
  }
}

// A clock's key, and then the upload's id.
pub type UploadKey = (Text, Text, Text)

pub type FileName = Text where it.size <= 255

// A packet file that was received. No times are stored with it, so each download reflects the
// points and leap seconds as they are then.
pub data Upload { file_name: FileName, sha256: Text, received_at: Moment, packet_count: Size }

// A clock has each file once, so that a ground station can safely send one again.
pub data UploadIndexes { contents: store.Index<(Text, Text, Text)> }

pub UploadIndexes is store.Indexes<UploadKey, Private<Upload>> {
  fn add_keys(edit self, key: UploadKey, stored: Private<Upload>) {
    @contents.add_unique((key.0, key.1, stored.read_for_index(@contents).sha256))
  }
}

// How many packets are stored in each row. Stored uploads couldn't be read if this changed.
pub const batch_size = 1_000

// An upload's key, and then the position in the file of the batch's first packet, from 0.
pub type BatchKey = (Text, Text, Text, Int)
pub data Batch { packets: List<Packet> }

// Every key begins with the analyst who owns the row. Only access.stet can look inside one.
pub type State {
  pub clocks: store.Table<ClockKey, Private<OnboardClock>> = store.Table(),
  pub leap_tables: store.Table<Text, Private<LeapDays>> = store.Table(),
  pub points: Points = store.Table(),
  pub uploads: store.Table<UploadKey, Private<Upload>, store.InMemory, UploadIndexes> =
    store.Table(),
  pub batches: store.Table<BatchKey, Private<Batch>, store.OnDisk> = store.Table(),
}

pub State is store.Tables

pub type Points = store.Table<PointKey, Private<StoredPoint>, store.InMemory, PointIndexes>

pub fn State.has_point_in_leap_second(self, analyst: Str, day: Day) -> Bool {
  claim result == any key: PointKey {
    key.0 == analyst
      and @points.row(key) is some(stored)
      and access.inside(stored).utc.day == day
      and access.inside(stored).utc.is_leap_second()
  }

  @points.count_by(it => it.in_leap_second, (analyst, day)) > 0
}

pub const database = saved_state.Database<State>.new()

pub State is saved_state.Stored {
  keeps_members = true

  // This runs after every change, whichever route made it. If a rule is broken, nothing is saved.
  // A rule with a message is one that a request may break, and gets 409.
  fn rules(before: State, after: State, edit tx: Tx) {
    // A new table won't compile until it's listed here.
    State { clocks, leap_tables, points, uploads, batches } = after
    analyst = tx.user_id

    only_own_rows = clocks.all_changes(before.clocks, (key, _, _) => key.0 == analyst)
      and leap_tables.all_changes(before.leap_tables, (key, _, _) => key == analyst)
      and points.all_changes(before.points, (key, _, _) => key.0 == analyst)
      and uploads.all_changes(before.uploads, (key, _, _) => key.0 == analyst)
      and batches.all_changes(before.batches, (key, _, _) => key.0 == analyst)
    kept_own_rows = tx.keeps_rule("an analyst can change only their own rows", only_own_rows)
    proved require kept_own_rows

    // A row's owner decides who can read it.
    true_owner = clocks.all_new_values(before.clocks, row => row.owner, id => id == analyst)
      and leap_tables.all_new_values(before.leap_tables, row => row.owner, id => id == analyst)
      and points.all_new_values(before.points, row => row.owner, id => id == analyst)
      and uploads.all_new_values(before.uploads, row => row.owner, id => id == analyst)
      and batches.all_new_values(before.batches, row => row.owner, id => id == analyst)
    kept_true_owner = tx.keeps_rule("a row belongs to the analyst who wrote it", true_owner)
    proved require kept_true_owner

    tx.guard_rule(
      "an analyst's clocks are within the quota",
      clocks.count_under(analyst) <= max_clocks,
      message: "You have too many clocks.",
    )

    tx.guard_rule(
      "an analyst's points are within the quota",
      points.count_under(analyst) <= max_points,
      message: "You have too many correlation points.",
    )

    // The rest look inside the analyst's rows.
    if not (only_own_rows and true_owner) { return }
    point_rules(before, after, edit tx)
    upload_rules(before, after, edit tx)

    in_place = batches_are_in_place(before, after, access.writer_for(tx))
    kept_in_place =
      tx.keeps_rule("a batch has just the packets that belong at its position", in_place)
    proved require kept_in_place

    // Every route keeps the stored points sound, without the help of `point_rules`.
    if not tx.skips_proof {
      proved require if sound_points.are_possible(before) { sound_points.are_possible(after) }
      proved require if sound_points.finds_neighbours(before.points)
          and sound_points.are_in_order(before) {
        sound_points.are_in_order(after)
      }
    }
  }
}

// These keep every clock's points fit for `Correlation.of`, so that a download can't fail on them.
fn point_rules(before: State, after: State, edit tx: Tx) {
  viewer = access.writer_for(tx)

  format_is_fixed = after.clocks.all_changes(before.clocks, (key, was, now) => {
    earlier = was else return true
    stored = now else return after.points.count_under(key) == 0
    viewer.open(stored).format == viewer.open(earlier).format
  })

  tx.guard_rule("a clock keeps its format, and leaves no points behind", format_is_fixed)

  valid_reading = all_saved_points(before, after, viewer, (key, _) => {
    after.clocks.get((key.0, key.1)) is some(onboard)
      and reading_of(key).is_valid(viewer.open(onboard).format.fine_modulus)
  })

  tx.guard_rule("a point is a valid reading of a clock", valid_reading)

  tx.guard_rule(
    "UTC advances from each point in use to the next",
    point_order.is_kept(before, after, viewer),
  )

  leap_table = access.leap_table(after, viewer)
  tx.guard_rule(
    "a point's time really happened",
    all_saved_points(before, after, viewer, (_, point) => leap_table.has(point.utc)),
  )

  none_stranded = access.leap_table(before, viewer).days.all(day => {
    leap_table.days.has(day) or not after.has_point_in_leap_second(tx.user_id, day)
  })

  tx.guard_rule("a leap second stays while a point is inside it", none_stranded)
}

// Whether `rule` holds for each point that the change added or edited.
fn all_saved_points(
  before: State,
  after: State,
  viewer: Viewer,
  rule: fn(PointKey, StoredPoint) -> Bool,
) -> Bool {
  after.points.all_changes(before.points, (key, _, now) => {
    stored = now else return true
    rule(key, viewer.open(stored))
  })
}

fn upload_rules(before: State, after: State, edit tx: Tx) {
  viewer = access.writer_for(tx)

  is_whole = after.uploads.all_changes(before.uploads, (key, was, now) => {
    stored = now else return after.batches.count_under(key) == 0
    was is none
      and after.batches.count_under(key) == viewer.open(stored).packet_count.ceil_div(batch_size)
  })

  with_upload = after.batches.all_changes(before.batches, ((analyst, clock_id, id, _), _, _) => {
    after.uploads.has((analyst, clock_id, id)) != before.uploads.has((analyst, clock_id, id))
  })

  tx.guard_rule("an upload is saved and removed whole, and never edited", is_whole and with_upload)

  has_clock = after.uploads.all_changes(
    before.uploads,
    (key, _, now) => now is none or after.clocks.has((key.0, key.1)),
  )
  tx.guard_rule("an upload belongs to a clock", has_clock)

  tx.guard_rule(
    "a clock stays while it has uploads",
    after.clocks.all_changes(
      before.clocks,
      (key, _, now) => now is not none or after.uploads.count_under(key) == 0,
    ),
    message: "Delete the clock's uploads first.",
  )

  if after.uploads.count_under(tx.user_id) > before.uploads.count_under(tx.user_id) {
    counts = after.uploads.all().under(tx.user_id).map(row => viewer.open(row.value()).packet_count)
    tx.guard_rule(
      "an analyst's uploads are within the quota",
      counts.size <= max_uploads and counts.sum() <= max_stored_packets,
      message: "You have too much telemetry stored. Delete some uploads first.",
    )
  }
}

// With the right number of batches, this leaves no gap or overlap between them.
fn batches_are_in_place(before: State, after: State, viewer: Viewer) -> Bool {
  after.batches.all_changes(before.batches, ((analyst, clock_id, id, first), _, now) => {
    stored = now else return true
    upload = after.uploads.get((analyst, clock_id, id)) else return false
    left = viewer.open(upload).packet_count - first
    first >= 0
      and first % batch_size == 0
      and left > 0
      and viewer.open(stored).packets.size == min(left, batch_size)
  })
}

// Who may do what. Handlers look inside rows only through these functions, and don't test the
// caller themselves.
// An analyst may do anything with their own rows. sessions.stet refuses an ended session.

import error
import server/api_keys
import server/http
import server/private_rows { Private, Reader }
import server/saved_state { Tx }
import ./leaps { LeapTable }
import ./packets { Packet }
import ./sessions
import ./sound_points
import ./state { BatchKey, ClockKey, OnboardClock, State, Upload, UploadKey }

// Who is asking. The field is private, so that handlers can't test a role or read a row themselves.
pub check Viewer { reader: Reader }

pub fn viewer_for(caller: http.SignedIn<Text>) -> Viewer {
  claim result.reader.owner == caller.id

  Viewer { reader: private_rows.read_as(caller.id) }
}

// Who a change is for, which a handler can't set. Use this inside a change, so that a proof of the
// rules knows it too.
pub fn writer_for(tx: Tx) -> Viewer {
  claim result.reader.owner == tx.user_id

  Viewer { reader: private_rows.read_as(tx.user_id) }
}

pub fn keys(caller: http.SignedIn<Text>) -> List<api_keys.Key> {
  api_keys.list(sessions.read_members(caller), :member(caller.id))
}

// The first part of the key of each of the viewer's rows.
pub fn Viewer.analyst(self) -> Str { @reader.owner }

// Looks inside a row that was found under the viewer's own key. `State.rules` keeps a row's owner
// and its key in step, so another owner here would be a bug.
pub fn Viewer.open<T: Copy + Owned>(self, stored: Private<T>) -> T {
  claim stored.owner == @reader.owner
  claim identical(result, inside(stored))

  stored.read(@reader) else panic("a row belongs to the analyst in its key")
}

// What a row holds. Only a claim can call this.
pub spec fn inside<T: Copy + Owned>(stored: Private<T>) -> T {
  stored.read(private_rows.read_as(stored.owner)) else never
}

pub fn leap_table(state: State, viewer: Viewer) -> LeapTable {
  claim never panics except [Viewer.open]
  claim result.days == sound_points.leap_days(state, viewer.reader.owner)

  own = state.leap_tables.get(viewer.analyst())
  days = if own is some(stored) { viewer.open(stored).days } else { leaps.announced_days }
  LeapTable.of(days) else panic("a table's days are in order")
}

// Someone else's clock gets 404, as if it didn't exist.
pub fn clock(state: State, viewer: Viewer, id: Str) -> (ClockKey, OnboardClock) {
  spec asked = (viewer.reader.owner, id)
  claim if state.clocks.row(asked) is some(row) {
    succeeds and result == (asked, inside(row))
  } else {
    fails
  }

  key: ClockKey = (viewer.analyst(), id)
  stored = error.found(state.clocks.get(key))
  (key, viewer.open(stored))
}

// Someone else's upload gets 404, as if it didn't exist.
pub fn upload(state: State, viewer: Viewer, clock_id: Str, id: Str) -> (UploadKey, Upload) {
  spec asked = (viewer.reader.owner, clock_id, id)
  claim if state.uploads.row(asked) is some(row) {
    succeeds and result == (asked, inside(row))
  } else {
    fails
  }

  key: UploadKey = (viewer.analyst(), clock_id, id)
  stored = error.found(state.uploads.get(key))
  (key, viewer.open(stored))
}

pub fn batch(state: State, viewer: Viewer, key: BatchKey) -> List<Packet> {
  claim if state.batches.row(key) is some(row) {
    succeeds and result == inside(row).packets
  } else {
    fails
  }

  viewer.open(error.found(state.batches.get(key))).packets
}

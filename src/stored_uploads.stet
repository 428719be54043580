// Saves a file's packets as an upload and its batches, unless the clock already has that file.
import server/private_rows { Private }
import server/saved_state { Tx }
import ./access
import ./forms { ReceivedFile }
import ./packets { Packet }
import ./state { Batch, batch_size, BatchKey, State, Upload, UploadKey }

pub data Saved { id: Text, upload: Upload, is_new: Bool }

// This is inline so that the proofs of `State.rules` can see each of its edits.
pub inline fn save(edit state: State, edit tx: Tx, clock_id: Str, file: ReceivedFile) -> Saved {
  // A new upload is the caller's, on this clock, and its batches hold just the file's packets.
  claim every key: UploadKey {
    if (old state).uploads.row(key) is none and state.uploads.row(key) is some(stored) {
      key.0 == old tx.user_id
        and key.1 == clock_id
        and access.inside(stored).sha256 == file.sha256
        and access.inside(stored).packet_count == file.packets.size
        and has_added(state, old state, key, file.packets, file.packets.size)
    }
  }

  // A file that's accepted is now on this clock, whether it's new or a repeat.
  claim if succeeds {
    any key: UploadKey {
      key.0 == old tx.user_id
        and key.1 == clock_id
        and state.uploads.row(key) is some(stored)
        and access.inside(stored).sha256 == file.sha256
    }
  }

  viewer = access.writer_for(tx)
  ((analyst, _), _) = access.clock(state, viewer, clock_id)
  if state.uploads.find(it => it.contents, (analyst, clock_id, file.sha256))
      is some((key, stored)) {
    return Saved { id: key.2, upload: viewer.open(stored), is_new: false }
  }

  id = tx.new_id()
  upload = Upload {
    file_name: file.name,
    sha256: file.sha256,
    received_at: tx.now,
    packet_count: file.packets.size,
  }

  state.uploads.insert((analyst, clock_id, id), Private(analyst, upload))
  add_batches(edit state, (analyst, clock_id, id), file.packets)
  Saved { id, upload, is_new: true }
}

fn add_batches(edit state: State, upload: UploadKey, all: [Packet]) {
  claim has_added(state, old state, upload, all, all.size)

  for number in 0..all.size.ceil_div(batch_size) {
    invariant has_added(state, old state, upload, all, number * batch_size)

    first = number * batch_size
    batch = Batch { packets: all[first..].first_items(batch_size) }
    state.batches.insert((upload.0, upload.1, upload.2, first), Private(upload.0, batch))
  }
}

// Whether the only new batches are one for each position before `end`, which holds the packets
// that the file has there.
spec fn has_added(now: State, was: State, upload: UploadKey, all: [Packet], end: Int) -> Bool {
  every key: BatchKey {
    first = key.3
    if key.0 == upload.0
        and key.1 == upload.1
        and key.2 == upload.2
        and 0 <= first < min(end, all.size)
        and first % batch_size == 0 {
      now.batches.row(key) is some(stored)
        and stored.owner == upload.0
        and access.inside(stored).packets == all[first..min(first + batch_size, all.size)]
    } else {
      identical(now.batches.row(key), was.batches.row(key))
    }
  }
}

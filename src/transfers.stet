// Limits how many uploads and downloads one analyst has running. An upload holds its packets, and a
// download its clock's points, for as long as the client takes. That's megabytes for each, of the
// memory that all analysts share.
import error
import server/http { SignedIn }
import server/slots

// These are counted apart, so that a ground station is never kept waiting by downloads.
pub type Direction = upload | download

const max_at_once = 8
const max_wait = 60s

// Runs `transfer` once there's room for it. An analyst's sessions and keys all share that room.
pub fn in_turn<E>(
  caller: SignedIn<Text>,
  direction: Direction,
  transfer: fn() fails E | error.Error,
) fails E | error.Error {
  ran = slots.run_when_free("{direction} {caller.id}", () => max_at_once, max_wait, transfer)
  if ran is none {
    busy = error.new(429, "you have too many {direction}s running", code: "too_many_transfers")
    fail error.with_retry_after(busy, max_wait)
  }
}

# Notes

## Open questions about the spec

None.

## Rules that must always hold

1. A packet is converted through the latest correlation point in use at or before its clock reading.
   With any span and tolerance, a later point has no effect on its time or its status.
2. A packet whose fine counter is at or above the declared modulus is marked invalid, and gets no
   time.
3. With any `digits`, a packet inside an inserted leap second reads 23:59:60 with its fraction,
   never 00:00:00 of the next day.
4. With any `min_drift_span` and `digits`, within one correlation segment, a larger clock reading
   never gives an earlier UTC time.
5. An accepted file is kept whole and once: its spreadsheet has one row for each of its packets.
6. Nobody sees or changes another analyst's data.
7. A clock's stored points are valid readings, and agree with the leap second table. Those in use
   advance in UTC.
8. One analyst's uploads and downloads, however many or slow, hold a bounded amount of memory.
9. While `JOIN_CODE` is set, no account is made without it. It never appears in a reply or a log.
10. Once a password is changed, neither the old password nor any earlier session or key gives
    access, even after a restart.
11. A point that's set aside has no effect on any packet: every packet spreadsheet is exactly as if
    it had been deleted.
12. A tolerance never changes a time.
13. Setting aside or restoring happens whole or not at all.
14. `digits` changes only the `utc` column of that one download: the rows, their order, their
    statuses and their points are the same as without it.
15. Without `digits`, or with 9, a spreadsheet has each time to the nanosecond, with no rounding.
16. On a clock with a tolerance, the report calls a point `ok` only if it was judged and passed.
17. Once a password is changed, no earlier session is told anything that was saved afterward.

## Other rules

- A `min_drift_span` that isn't a whole number in its range gets 400, even null. So does such a
  `max_step_us`, unless it's null.
- Drift comes only from earlier points, even in a clock's first night. So time can step, forward or
  back, where one segment meets the next.
- A packet file holds CCSDS space packets, back to back, whose secondary header begins with the two
  counters.
- After a reset, the analyst declares a new clock.
- Analysts don't share their work.
- Leap seconds are only inserted, and never dropped.
- Each analyst keeps their own leap second table up to date, and nothing warns of a stale one.
- UTC times run from 1972 to 2199. They're written with `Z` and no other offset, and with at most
  nine decimal places.
- A packet spreadsheet's `digits` is a whole number from 1 to 9, and 9 if it's left out. Any other
  value gets 400, even an empty one, and so does sending it twice. Every other route ignores it.
- A packet's time has exactly `digits` decimals. It's the nine-decimal time rounded to the nearest,
  with a tie going to the later one, but rounded down if it would leave a leap second or pass the
  end of 2199.
- Rounding counts the analyst's leap seconds, so a time just before one can round up to 23:59:60.
- A reading has one point, whether it's in use or set aside. Another at a different time gets 409.
- A new point gets 409 unless its UTC time is after that of the previous point in use, and before
  the next one's. No point is refused for its drift or its step, so until it's set aside, a mistyped
  one skews its own segment, and each whose rate is measured from it.
- A point that's set aside counts toward the quota, holds its leap second, and can be deleted.
  Sending it again gets the same 200 as any repeat, and it stays aside. Only a list or a report
  shows that.
- Setting aside or restoring gets 400 if an end of the range isn't a valid reading, or `from` is
  after `to`. An end needn't have a point, and a range with nothing to change gets `changed` 0.
- A step that's exactly the tolerance isn't suspect. A drift that rounds to zero has no sign.
- A point at 23:59:60 gets 409 unless the table has that leap second, and a leap second can't be
  deleted while a point is inside it.
- A leap second has to end the last day of a month. One table serves all of an analyst's clocks.
- A clock's modulus has to fit its fine counter's width, and neither can be edited. An edit with any
  field but `name`, `min_drift_span` and `max_step_us`, or a value that declaring would refuse, gets
  400 and changes nothing.
- Deleting a clock deletes its points, and is refused while it has uploads.
- A file that's empty, ends inside a packet, or has a packet whose version isn't 0, is refused
  whole. The message gives the byte offset of a bad packet.
- An upload's text fields aren't saved, but they can get the form refused, as README.md says. A part
  with `filename=""` counts as a text field, so its content is dropped if it's under another field
  name than the file's.
- A form that's malformed, or has a text field in an encoding that's refused, gets 400, even if that
  field is under the file's own name.
- An upload's whole request gets 413 if it's over 4 GiB and 16 MiB. Only an oversized file, or
  padding around the form's boundaries, can make it so.
- Only each packet's APID, sequence count and counters are kept, and not its payload. A packet that
  a file repeats gets a row each time.
- Two files are the same if their SHA-256 is, within one clock. The first one's name is kept, and a
  name has at most 255 bytes.
- An analyst may have 1,000 clocks, 100,000 points, 10,000 uploads and 500 million stored packets.
  Past that, a write gets 409.
- An analyst and their keys may have 8 uploads and 8 downloads running at once. Any more wait their
  turn, and get 429 with `Retry-After` if it hasn't come in a minute.
- A download uses the points, leap seconds, span and tolerance as they were when its turn came. It
  breaks off if its upload is deleted meanwhile, or its session ends.
- A report of points counts as a download. It has no upload, so it's sent whole even if its clock is
  deleted meanwhile.
- While `JOIN_CODE` is set, a join without it gets the same 403, whatever its name and password.
  Logging in needs no code. Without `JOIN_CODE`, any `code` is ignored.
- A change of password gets 403 if `password` is wrong or missing, and 400 if joining would refuse
  `new_password`, as it does the analyst's own name. Neither changes anything. Repeated wrong
  passwords are slowed down, as at login.
- A read whose session has ended since it began gets 401, even if what it asks for is gone. It gets
  503 instead if its body was over about three seconds late.
- A new password may be the same as the old one, and still ends every session and key.

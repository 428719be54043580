# Notes

## Open questions about the spec

None.

## Rules that must always hold

1. A packet is converted through the latest correlation point at or before its clock reading. With
   any `min_drift_span`, a later point has no effect on its time.
2. A packet whose fine counter is at or above the declared modulus is marked invalid, and gets no
   time.
3. A packet inside an inserted leap second reads 23:59:60 with its fraction, never 00:00:00 of the
   next day.
4. With any `min_drift_span`, within one correlation segment, a larger clock reading never gives an
   earlier UTC time.
5. An accepted file is kept whole and once: its spreadsheet has one row for each of its packets.
6. Nobody sees or changes another analyst's data.
7. A clock's stored points are valid readings, advance in UTC, and agree with the leap second table.
8. One analyst's uploads and downloads, however many or slow, hold a bounded amount of memory.
9. While `JOIN_CODE` is set, no account is made without it. It never appears in a reply or a log.
10. Once a password is changed, neither the old password nor any earlier session or key gives
    access, even after a restart.

## Other rules

- A `min_drift_span` that isn't a whole number in its range gets 400, even null.
- Drift comes only from earlier points, even in a clock's first night. So time can step, forward or
  back, where one segment meets the next.
- A packet file holds CCSDS space packets, back to back, whose secondary header begins with the two
  counters.
- After a reset, the analyst declares a new clock.
- Analysts don't share their work.
- Leap seconds are only inserted, and never dropped.
- Each analyst keeps their own leap second table up to date, and nothing warns of a stale one.
- UTC times run from 1972 to 2199. They're written with `Z` and no other offset, and with at most
  nine decimal places.
- A reading has one point. Another at a different time gets 409.
- A point gets 409 unless its UTC time is after the previous point's and before the next one's. No
  point is refused for its drift, so a mistyped one skews its own segment, and each whose rate is
  measured from it.
- A point at 23:59:60 gets 409 unless the table has that leap second, and a leap second can't be
  deleted while a point is inside it.
- A leap second has to end the last day of a month. One table serves all of an analyst's clocks.
- A clock can't be edited, and its modulus has to fit its fine counter's width. Deleting one deletes
  its points, and is refused while it has uploads.
- A file that's empty, ends inside a packet, or has a packet whose version isn't 0, is refused whole.
  The message gives the byte offset of a bad packet.
- An upload's text fields are ignored.
- Only each packet's APID, sequence count and counters are kept, and not its payload. A packet that
  a file repeats gets a row each time.
- Two files are the same if their SHA-256 is, within one clock. The first one's name is kept, and a
  name has at most 255 bytes.
- An analyst may have 1,000 clocks, 100,000 points, 10,000 uploads and 500 million stored packets.
  Past that, a write gets 409.
- An analyst and their keys may have 8 uploads and 8 downloads running at once. Any more wait their
  turn, and get 429 with `Retry-After` if it hasn't come in a minute.
- A download breaks off if its upload is deleted meanwhile, or its session ends.
- While `JOIN_CODE` is set, a join without it gets the same 403, whatever its name and password.
  Logging in needs no code. Without `JOIN_CODE`, any `code` is ignored.
- A change of password gets 403 if `password` is wrong or missing, and 400 if joining would refuse
  `new_password`, as it does the analyst's own name. Neither changes anything. Repeated wrong
  passwords are slowed down, as at login.
- A new password may be the same as the old one, and still ends every session and key.

# Notes

## Rules that must always hold

1. A packet is converted through the latest correlation point in use at or before its clock reading.
   With any span and tolerance, a later point has no effect on its time or its status.
2. A packet whose fine counter is at or above the declared modulus is marked invalid, and gets no
   time.
3. With any `digits`, a packet inside an inserted leap second reads 23:59:60 with its fraction,
   never 00:00:00 of the next day.
4. With any span and `digits`, within one correlation segment, a larger clock reading never gives an
   earlier UTC time.
5. `digits` changes only the `utc` column of that one download. Without it, or with 9, each time is
   given to the nanosecond, with no rounding.
6. A tolerance never changes a time. On a clock that has one, the report calls a point `ok` only if
   it was judged and passed.
7. Points are set aside or restored all together or not at all. While a point is aside, every packet
   spreadsheet is exactly as if it had been deleted.
8. A clock's stored points are valid readings, and agree with the leap second table. Those in use
   advance in UTC.
9. An accepted file is kept whole and once: its spreadsheet has one row for each of its packets.
10. Nobody sees or changes another analyst's data.
11. One analyst's uploads and downloads, however many or slow, hold a bounded amount of memory.
12. While `JOIN_CODE` is set, no account is made without it. It never appears in a reply or a log.
13. Once a password is changed, neither the old password nor any earlier session or key gives
    access, even after a restart. A request that had already begun is told nothing that was saved
    afterward.

## Other rules

### Clocks and times

- A clock's modulus has to fit its fine counter's width. A span or a tolerance that isn't a whole
  number in its range gets 400, and so does a span of null.
- An edit to a clock gets 400, and changes nothing, if it has a field that can't be edited or a
  value that declaring would refuse.
- Deleting a clock deletes its points, and is refused while it has uploads.
- Time can step, forward or back, where one segment meets the next.
- UTC times run from 1972 to 2199. They're written with `Z` and no other offset, and with at most
  nine decimal places.
- A leap second is only ever inserted, never dropped, and has to end the last day of a month.
- `digits` gets 400 if it's empty or sent twice. Only the packet spreadsheet reads it.

### Points

- A reading has one point, whether it's in use or set aside. Another at a different time gets 409.
- A new point gets 409 unless its UTC time is after that of the previous point in use, and before
  the next one's. No point is refused for its drift or its step, so until it's set aside, a mistyped
  one skews its own segment, and each whose rate is measured from it.
- A point at 23:59:60 gets 409 unless the table has that leap second, and a leap second can't be
  deleted while a point is inside it.
- A point that's set aside counts toward the quota, holds its leap second, and can be deleted.
- Setting aside or restoring gets 400 if an end of the range isn't a valid reading, or `from` is
  after `to`. An end needn't have a point, and a range with nothing to change gets `changed` 0.
- In the report, a drift that rounds to zero has no sign.

### Uploads and downloads

- A file that's empty, ends inside a packet, or has a packet whose version isn't 0, is refused
  whole. The message gives the byte offset of a bad packet.
- A part with `filename=""` counts as a text field, so its content is dropped if it's under another
  field name than the file's.
- A form that's malformed, or has a text field in an encoding that's refused, gets 400, even if that
  field is under the file's own name.
- An upload's whole request gets 413 if it's over 4 GiB and 16 MiB. Only an oversized file, or
  padding around the form's boundaries, can make it so.
- Only each packet's APID, sequence count and counters are kept, and not its payload. A packet that
  a file repeats gets a row each time.
- Two files are the same if their SHA-256 is, within one clock. The first one's name is kept, and a
  name has at most 255 bytes.
- An analyst and their keys may have 8 uploads and 8 downloads running at once, and a report of
  points counts as a download. Any more wait their turn, and get 429 with `Retry-After` if it hasn't
  come in a minute.
- A download uses the points, leap seconds, span and tolerance as they were when its turn came. It
  breaks off if its session ends, or its upload is deleted. A report has no upload, so it's sent
  whole even if its clock is deleted meanwhile.

### Accounts

- An analyst may have 1,000 clocks, 100,000 points, 10,000 uploads and 500 million stored packets.
  Past that, a write gets 409.
- A join without the code gets the same 403, whatever its name and password. Without `JOIN_CODE`,
  any `code` is ignored.
- A change of password gets 403 if `password` is wrong or missing, and 400 if joining would refuse
  `new_password`, as it does the analyst's own name. Neither changes anything. Repeated wrong
  passwords are slowed down, as at login.
- A new password may be the same as the old one, and still ends every session and key.
- A read whose session has ended since it began gets 401, even if what it asks for is gone. It gets
  503 instead if its body was over about three seconds late.

# Notes

## Open questions about the spec

1. **Which two points give the drift?** The spec tracks drift "between neighbouring points", and
   also never converts a packet through a later point. Interpolating toward the next point would
   let a later point move a packet's time. So the rate is measured between the packet's point and
   the one *before* it, and the first point runs at one second for each count. The price is that
   time can step, forward or back, where one segment meets the next, and that a night between a
   clock's first two points gets no correction for drift at all.
2. **What is in a packet file?** The spec gives no format. It's taken to be CCSDS space packets,
   back to back, whose secondary header begins with the two counters.
3. **What happens when the clock restarts?** It counts from power-on, so readings repeat after a
   reset, and nothing in a packet says which run it's from. The analyst registers another clock.
4. **Do analysts share their work?** The spec speaks of one analyst, so each account sees only its
   own data.
5. **Can a leap second be removed?** The spec speaks only of inserted ones, and UTC has never
   dropped a second, so the table can't express that.
6. **Should an unlikely drift be refused or flagged?** The spec gives no tolerance, so any rate is
   used, and its rows say `ok`. Two points a second apart, with 2 ms of noise between them, put a
   packet eight hours later out by 58 s. The alternatives are a tolerance for each clock, or a least
   span over which to measure the rate.
7. **Who may have an account?** Anyone who can reach the service may sign up, and every limit is for
   one account. Each can store over 4 GB, so someone with many can fill the disk or the memory. The
   alternative is that an operator makes the accounts.
8. **How is a stolen password dealt with?** The spec doesn't mention accounts. One can't be deleted
   or disabled, and its password can't be changed, so a thief can't be shut out.
9. **Who adds the next leap second?** Each analyst does, and nothing warns of a stale table. One
   that's added to the built-in list wouldn't reach anyone who has edited theirs. The alternative
   is one table, which an operator keeps.

## Rules that must always hold

1. A packet is converted through the latest correlation point at or before its clock reading, and
   a later point has no effect on its time.
2. A packet whose fine counter is at or above the declared modulus is marked invalid, and gets no
   time.
3. A packet inside an inserted leap second reads 23:59:60 with its fraction, never 00:00:00 of the
   next day.
4. Within one correlation segment, a larger clock reading never gives an earlier UTC time.
5. An accepted file is kept whole and once: its spreadsheet has one row for each of its packets.
6. Nobody sees or changes another analyst's data.
7. A clock's stored points are valid readings, advance in UTC, and agree with the leap second table.
8. One analyst's uploads and downloads, however many or slow, hold a bounded amount of memory.

## Other rules

- UTC times run from 1972 to 2199. They're written with `Z` and no other offset, and with at most
  nine decimal places.
- A reading has one point. Another at a different time gets 409.
- A point gets 409 unless its UTC time is after the previous point's and before the next one's. No
  limit is set on the drift that it implies, so a mistyped or noisy point skews its own segment and
  the next.
- A point at 23:59:60 gets 409 unless the table has that leap second, and a leap second can't be
  deleted while a point is inside it.
- A leap second has to end the last day of a month. One table serves all of an analyst's clocks.
- A clock can't be edited, and its modulus has to fit its fine counter's width. Deleting one deletes
  its points, and is refused while it has uploads.
- A file that's empty, ends inside a packet, or has a packet whose version isn't 0, is refused whole.
  The message gives the byte offset of a bad packet.
- An upload's text fields are ignored.
- Only each packet's APID, sequence count and counters are kept, and not its payload. A packet that
  a file repeats gets a row each time.
- Two files are the same if their SHA-256 is, within one clock. The first one's name is kept, and a
  name has at most 255 bytes.
- An analyst may have 1,000 clocks, 100,000 points, 10,000 uploads and 500 million stored packets.
  Past that, a write gets 409.
- An analyst and their keys may have 8 uploads and 8 downloads running at once. Any more wait their
  turn, and get 429 with `Retry-After` if it hasn't come in a minute.
- A download breaks off if its upload is deleted meanwhile.

# Reviews

## 2027-01-07, at 9c80739

One small bug. No wrong conversion, lost data or panic was found.

### Bug: a text field can still get a good file refused

    printf 'Troms\xf8' > note
    curl $api/clocks/$clock/uploads -H "$analyst" -F file=@night.bin \
      -F 'station=<note;type=text/plain; charset=windows-1252'

- **Right answer:** 201, and the file is saved. NOTES.md says "An upload's text fields are ignored",
  and the same bytes are accepted when they're labelled `iso-8859-1` or `utf-8`, or not labelled.
- **What it did:** 400, `station: it has non-ASCII text in an unsupported charset`. A field that's
  labelled `utf-16` gets 400 too, and one of 2 MiB gets 413, with a message that names
  `Reader.max_total_field_bytes`. The station is told, so nothing is lost silently.

### For the owner to decide

These are gaps that README.md or NOTES.md names, or that follow from their rules. Each was tried.
Readings are coarse/fine, the modulus is 10000, the span is 0, and the dates are in March 2026.

1. **With the default span, a night after a wrong pass is `ok`.** The tolerance is 50 ms, and 0/0,
   86400/0 and 172800/0 are exact from the 1st. Then 259200/0, 259260/0 and 259320/0 are each 1 s
   late. Only the first is suspect, and the packet 302400/0 is `ok` and 1 s late. Someone who reads
   only the packets gets no warning.
2. **A bad second point isn't judged.** With the same tolerance, 0/0 at 00:00 on the 1st and
   86400/0 at 01:00 on the 2nd are both `ok`. So is the packet 129600/0, which is 90 minutes late.
3. **The default span multiplies noise.** With 0/0 at 00:00:00 and 1/0 at 00:00:01.002, the packet
   28801/0 is `ok` at 08:00:58.602. An analyst has to know to set a span.
4. **A packet is `ok` however far it is from its point, or from the packets around it.** With exact
   points at 0/0 and 86400/0, and a tolerance, a file has 90000/0, then 5/0, as after a reset that
   nobody has noticed, then 1073831824/0, as from one flipped bit. All are `ok`. The second is a day
   before the first, and the third is in 2060.
5. **A missing leap second gives no warning until a later point is judged.** If 2026-06-30 had one
   that the table lacked, a packet inside it would be `ok` at 00:00:00.500 on July 1st.
6. **An ended session can finish a read that it had begun,** though rule 10 in NOTES.md has no
   exception. A `GET /clocks` held back its two-byte body while the password was changed and a clock
   was renamed. A second later it got 200, with the new name. After six seconds it gets 503.
7. **The open question in NOTES.md stands.** With `digits=3`, 23:59:60.9996 reads 23:59:60.999, as
   SPEC.md needs. Also, 23:59:59.9996 reads 23:59:60.000, though it wasn't inside the leap second.

### What was tried

All of it was against the built server.

- **Conversion:** 9,253 random clocks and 1.4 million rows matched a reference in Python that was
  written for this review, as did each clock's report and paged list of points. They covered every
  width, moduli from 1 to 2^32, spans, tolerances, `digits`, points sent out of order, setting aside
  and restoring, edited leap second tables, and the ends of 1972 to 2199.
- **Input:** odd times, numbers, edits, query strings and file names, and forms that were cut short,
  nested, encoded or had two files. A second part with `filename=""` isn't taken for a file, so its
  packets are dropped, with 201.
- **Access:** another analyst, a key and a stranger on a clock's routes, and wrong join codes. Eight
  slow uploads by a revoked key gave up their slots within 30 s.
- **Slow callers:** a download and an upload that each took over six minutes, nine uploads at once,
  and abandoned transfers. A stalled download, or one whose upload is deleted, visibly breaks off.
- **Restarts:** three kills and three stops during writes kept all 19,487 accepted points and 986
  uploads. A second server on the same data is refused, and so is a table file that's cut short. A
  journal that's cut in half is refused after a clean stop. After a kill it loses its second half,
  and the log only reports a torn line.
- **Limits:** 100,000 points, 10,000 uploads, 1,000 clocks, every possible leap second, and 500
  million packets, which took 13 GB of disk and under 500 MB of memory. A million rows download in
  under a second. The 4 GiB file wasn't tried.

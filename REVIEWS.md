# Reviews

## 2027-01-07, at 9c80739

One small bug. No wrong conversion, lost data or panic was found.

### Bug: a text field can still get a good file refused

    printf 'Troms\xf8' > note
    curl $api/clocks/$clock/uploads -H "$analyst" -F file=@night.bin \
      -F 'station=<note;type=text/plain; charset=windows-1252'

- **Right answer:** 201, and the file is saved. NOTES.md says "An upload's text fields are ignored",
  and the same bytes are accepted when they're labelled `iso-8859-1` or `utf-8`, or not labelled.
- **What it did:** 400, `station: it has non-ASCII text in an unsupported charset`. A field that's
  labelled `utf-16` gets 400 too, and one of 2 MiB gets 413, with a message that names
  `Reader.max_total_field_bytes`. The station is told, so nothing is lost silently.

### For the owner to decide

These are gaps that README.md or NOTES.md names, or that follow from their rules. Each was tried.
Readings are coarse/fine, the modulus is 10000, the span is 0, and the dates are in March 2026.

1. **With the default span, a night after a wrong pass is `ok`.** The tolerance is 50 ms, and 0/0,
   86400/0 and 172800/0 are exact from the 1st. Then 259200/0, 259260/0 and 259320/0 are each 1 s
   late. Only the first is suspect, and the packet 302400/0 is `ok` and 1 s late. Someone who reads
   only the packets gets no warning.
2. **A bad second point isn't judged.** With the same tolerance, 0/0 at 00:00 on the 1st and
   86400/0 at 01:00 on the 2nd are both `ok`. So is the packet 129600/0, which is 90 minutes late.
3. **The default span multiplies noise.** With 0/0 at 00:00:00 and 1/0 at 00:00:01.002, the packet
   28801/0 is `ok` at 08:00:58.602. An analyst has to know to set a span.
4. **A packet is `ok` however far it is from its point, or from the packets around it.** With exact
   points at 0/0 and 86400/0, and a tolerance, a file has 90000/0, then 5/0, as after a reset that
   nobody has noticed, then 1073831824/0, as from one flipped bit. All are `ok`. The second is a day
   before the first, and the third is in 2060.
5. **A missing leap second gives no warning until a later point is judged.** If 2026-06-30 had one
   that the table lacked, a packet inside it would be `ok` at 00:00:00.500 on July 1st.
6. **An ended session can finish a read that it had begun,** though rule 10 in NOTES.md has no
   exception. A `GET /clocks` held back its two-byte body while the password was changed and a clock
   was renamed. A second later it got 200, with the new name. After six seconds it gets 503.
7. **The open question in NOTES.md stands.** With `digits=3`, 23:59:60.9996 reads 23:59:60.999, as
   SPEC.md needs. Also, 23:59:59.9996 reads 23:59:60.000, though it wasn't inside the leap second.

### What was tried

All of it was against the built server.

- **Conversion:** 9,253 random clocks and 1.4 million rows matched a reference in Python that was
  written for this review, as did each clock's report and paged list of points. They covered every
  width, moduli from 1 to 2^32, spans, tolerances, `digits`, points sent out of order, setting aside
  and restoring, edited leap second tables, and the ends of 1972 to 2199.
- **Input:** odd times, numbers, edits, query strings and file names, and forms that were cut short,
  nested, encoded or had two files. A second part with `filename=""` isn't taken for a file, so its
  packets are dropped, with 201.
- **Access:** another analyst, a key and a stranger on a clock's routes, and wrong join codes. Eight
  slow uploads by a revoked key gave up their slots within 30 s.
- **Slow callers:** a download and an upload that each took over six minutes, nine uploads at once,
  and abandoned transfers. A stalled download, or one whose upload is deleted, visibly breaks off.
- **Restarts:** three kills and three stops during writes kept all 19,487 accepted points and 986
  uploads. A second server on the same data is refused, and so is a table file that's cut short. A
  journal that's cut in half is refused after a clean stop. After a kill it loses its second half,
  and the log only reports a torn line.
- **Limits:** 100,000 points, 10,000 uploads, 1,000 clocks, every possible leap second, and 500
  million packets, which took 13 GB of disk and under 500 MB of memory. A million rows download in
  under a second. The 4 GiB file wasn't tried.

## 2027-01-07, a second review, at 564ef1b

This looked where the review above didn't. It found one very small bug, and no wrong conversion or
lost data. The code hasn't changed, so the bug and the gaps above still stand.

### Bug: a file of exactly 4 GiB is refused

    python3 -c 'import sys
    for _ in range(65536): sys.stdout.buffer.write(b"\x08\x64\xc0\x00\xff\xf9" + bytes(65530))' > night.bin
    curl $api/clocks/$clock/uploads -H "$station" -F file=@night.bin

- **Right answer:** 201, with 65,536 packets. README.md allows "one file, of up to 4 GiB and
  1,000,000 packets". If it means the whole form, only its wording is at fault.
- **What it did:** 413, `the request is too large`. A file that's 157 bytes shorter, in a form of
  exactly 4 GiB, is accepted. The station is told, so nothing is lost silently.

### For the owner to decide

Each was tried. Readings are coarse/fine, and the dates are in March 2026. In 3 and 4, the tolerance
is 50 ms, and the true time is one second for each count from the 1st.

1. **A copy of data/ from a running server may not open.** README.md says to back up data/, but not
   to stop the server first. Of eight copies by `cp -a` during uploads, three were refused at
   startup for a missing table file, though `cp` had reported nothing.
2. **A damaged length can drop packets, with 201.** A file has 1,000 packets of 64 bytes, and the
   top bit of the eleventh's length is flipped. It's saved as 488 packets, all `ok`. Only the count
   and a jump in `sequence`, from 10 to 523, show it. Likewise, a tail of 7,000 zero bytes is saved
   as 1,000 `no_clock` packets.
3. **README.md's steps for finding a bad point can clear the wrong one.** The span is 3600, and
   there are passes of three points, a minute apart, from 0/0, 86400/0 and 172800/0. The second pass
   is 1 s late, but the only suspect is the good 172800/0. Once its pass is set aside, no suspect is
   left, and the packet 216000/0 goes from `suspect` and 0.5 s early to `ok` and 2.5 s late. Step 4
   catches that only if there's a later pass.
4. **Lengthening the span can clear a suspect.** With points at 0/0, 86400/0 and 172800/0, and one
   at 259200/0 that's an hour late, the packet 302400/0 is `suspect`. With a span of 259200 it's
   `ok`, and 70 minutes late. As in 3, nothing tells an `ok` that was judged from one that wasn't.
5. **A wrong modulus gives no warning.** If a millisecond counter is declared as 65536, and the
   points are on whole counts, the packet 259210/999 is `ok` at 10.015 s past the minute, for
   10.999. Mending that takes a new clock, and sending every point and file again.
6. **A thief who changes the password keeps the account,** as README.md says. The analyst's login
   and the station's key then get 401, and no route gets the stored points back.
7. **On 512 MB, two analysts' backlogs don't fit.** When each sent eight files of a million packets
   at once, one to three of the 16 got 503, or a 507 that says to "ask for less at a time". With
   three analysts, 9 of 24 failed, some with 500. Just the accepted files were kept, and whole. All
   fit in 1 GB. README.md doesn't say how much memory to allow.
8. **`/healthz` says `ok` while writes fail,** whether with 507 for lack of room, or with 503
   because data/ was removed or replaced.
9. **Two limits are in neither README.md nor NOTES.md.** An analyst's 21st session ends the one that
   was least recently used, and their 101st key gets 409. The library's documentation also gives a
   session 30 days, which wasn't tried.

### What was tried

All of it was against the built server.

- **Upgrades:** the builds at a6be0e5 and 80d9c79 wrote up to 99,000 points and 1.3 million packets,
  and were stopped or killed. After eight kills as the new build started, every point, key, leap
  second and spreadsheet was the same. Going back is refused, and harms nothing.
- **Storage:** writes that fail for lack of room, data/ removed, moved or replaced while in use, a
  second server through a link, and flipped bits in table files. No write was accepted and then
  lost, and damage is refused at startup or breaks off the download.
- **Uploads:** forms of 4 GiB, with the hash and count checked, payloads that resemble the boundary,
  chunks of one packet or one byte, gzip, and a bad header early in 200 MB.
- **HTTP:** HEAD, ranges, conditional requests, and an `Idempotency-Key` reused across files,
  callers and a change of password. Over HTTP/1.0, a download that's cut by a deletion, a stop or a
  kill ends in a reset, so it doesn't look whole.
- **Input:** 6,054 near misses of a valid time, odd JSON and paths, odd join codes, another
  analyst's page cursor, deleting while paging, and README.md's commands as they're written.
- **Load, on 512 MB:** 40 downloads of a million rows, during uploads and while 100,000 points were
  set aside and restored, each matched one whole state. Another analyst's writes waited up to 5 s.
  3,000 stalled transfers held up nobody else. Memory and disk stayed level through 692 rounds of
  uploading, downloading, abandoning and deleting.

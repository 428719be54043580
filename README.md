# Spacecraft clock correlation service

A spacecraft stamps each telemetry packet with its own clock, which only counts from power-on, and
which drifts. This HTTP service turns those stamps into UTC for mission operations staff. An analyst
uploads a night's packet file, and downloads a CSV spreadsheet that has the time of every packet. A
packet that was sent inside a leap second reads 23:59:60.

These are the terms that it uses:

- A *clock* is one run of the spacecraft's clock, from a power-on to the next reset.
- The *coarse counter* counts its whole seconds, and the *fine counter* counts the ticks within a
  second. The *modulus* is how many ticks make a second. Together, the two counters are a *reading*.
- A *correlation point*, or just a *point*, pairs a reading with the UTC time that was measured for
  it on the ground. The service works out every other time from these points.
- A *pass* is a spell of contact with a ground station, during which the station measures points.
- An *analyst* is someone with an account, and sees only their own clocks. They can make an API key,
  with which a station's script sends points and files for them.

## Converting your first file

Build the server and start it. It listens on 127.0.0.1:8080, and keeps its data in data/.

    stet build
    tmp/main

Then run these commands in another shell. They need curl 7.82 or later, and Python 3. If you gave
the server a `PORT` or a `JOIN_CODE`, set it in this shell too. The later examples carry on in the
same shell.

```sh
api=http://127.0.0.1:${PORT:-8080}
field() { sed "s/.*\"$1\":\"\([^\"]*\)\".*/\1/"; }

# An analyst signs up, declares the clock, and makes a key for the ground station.
token=$(curl -s $api/join -d name=ann -d password='a long password' \
  --data-urlencode "code=$JOIN_CODE" | field token)
analyst="Authorization: Bearer $token"
clock=$(curl -s $api/clocks -H "$analyst" \
  --json '{"name":"Probe","fine_modulus":1000,"fine_bytes":2,"min_drift_span":3600}' | field id)
key=$(curl -s $api/keys -H "$analyst" \
  --json '{"label":"dish","password":"a long password"}' | field key)
station="Authorization: Bearer $key"

# The station sends a correlation point, and a file of three packets.
curl -s -o /dev/null $api/clocks/$clock/points -H "$station" \
  --json '{"coarse":100,"fine":0,"utc":"2016-12-31T23:59:58Z"}'
python3 -c 'import struct, sys
for n, (coarse, fine) in enumerate([(102, 250), (102, 1000), (103, 0)]):
    sys.stdout.buffer.write(struct.pack(">HHHIH", 0x0864, 0xC000 + n, 5, coarse, fine))' > night.bin
upload=$(curl -s $api/clocks/$clock/uploads -H "$station" -F file=@night.bin | field id)

curl -s $api/clocks/$clock/uploads/$upload/packets.csv -H "$analyst"
```
```csv
packet,apid,sequence,coarse,fine,status,utc,point_coarse,point_fine,point_utc
1,100,0,102,250,ok,2016-12-31T23:59:60.250000000Z,100,0,2016-12-31T23:59:58.000000000Z
2,100,1,102,1000,invalid,,,,
3,100,2,103,0,ok,2017-01-01T00:00:00.000000000Z,100,0,2016-12-31T23:59:58.000000000Z
```

The point says that the reading 100/0 was two seconds before the leap second that ended 2016. The
first packet is 2.25 s later, so it's inside that leap second. The second has a fine counter that
this clock can't show, so it gets no time. The last three columns give the point that was used.

The main rules of this conversion are proved, as [the last section](#whats-proved-and-what-isnt)
explains. Read [Running it for others](#running-it-for-others) before you let anyone else connect.

## How a packet gets its time

A packet file holds CCSDS space packets, back to back. Each one's secondary header begins with four
bytes of coarse counter and then `fine_bytes` (1 to 4) of fine counter, both big-endian.

Only the points *in use* count, which are those that haven't been set aside. A packet's time starts
from the latest point at or before its reading, and advances at the rate that the clock kept between
that point and the latest earlier one that's at least the clock's *span* before it. The span,
`min_drift_span`, is in coarse counts, but fine ticks count in that distance too. If no point is
that far back, the time advances one second for each coarse count.

Times are rounded down to the nanosecond. They're worked out at each download, so a change to the
points, the leap seconds or the clock applies to the files that are already stored, though not to a
download that's under way.

**Choose a `min_drift_span` that's longer than a pass, and shorter than the gap between passes,**
such as 3600. The rate then comes from one pass to the next. Noise in the points is multiplied by
the time since the last point, over the span: 2 ms puts a packet eight hours later out by up to
16 ms with a span of 3600, and by 58 s if the rate comes from points a second apart. A longer span
is slower to follow a change in the drift, and corrects none until the points cover it. The default
is 0, which measures from the point just before. `PATCH /clocks/:clock` changes it.

**Keep your own leap second table up to date.** When the IERS announces a leap second, add it with
`POST /leap-seconds`. Nobody does that for you, nothing warns of a stale table, and once you've
edited yours, a new version of the server won't add to it.

| `status` | Meaning. Only `ok` and `suspect` have a time |
|-|-|
| `ok` | Converted through the point in the last three columns |
| `suspect` | The same, but its rate is measured across a suspect point, as below |
| `invalid` | The fine counter is at or above the modulus |
| `no_point` | There's no point at or before the reading |
| `no_clock` | The packet has no secondary header, is too short for the counters, or is a command |
| `out_of_range` | The time would be after 2199, which usually means a mistyped point |

## Fewer decimals

A packet's time has nine decimals, unless the download asks for `digits`, from 1 to 9:

```sh
curl -s "$api/clocks/$clock/uploads/$upload/packets.csv?digits=3" -H "$analyst"
```
```csv
packet,apid,sequence,coarse,fine,status,utc,point_coarse,point_fine,point_utc
1,100,0,102,250,ok,2016-12-31T23:59:60.250Z,100,0,2016-12-31T23:59:58.000000000Z
2,100,1,102,1000,invalid,,,,
3,100,2,103,0,ok,2017-01-01T00:00:00.000Z,100,0,2016-12-31T23:59:58.000000000Z
```

Only the `utc` column changes. It's the nine-decimal time rounded to the nearest, and a time that's
exactly halfway goes to the later one. **A time is rounded down if it would otherwise leave a leap
second,** or pass the end of 2199. With `digits=3`:

| Time | Rounded |
|-|-|
| 23:59:59.9996, on an ordinary day | 00:00:00.000 of the next day |
| 23:59:59.9996, just before a leap second | 23:59:60.000 |
| 23:59:60.9996 | 23:59:60.999 |

## Finding a bad point

A point's *step* is its time, minus the time that the earlier points in use would give a packet at
its reading. If the clock has a tolerance, `max_step_us`, a point in use is *suspect* when its step,
forward or back, is larger than that, or when that packet would be `out_of_range`. A packet is
suspect if any point after the earlier of the two that give its rate is, up to and including its
own. A tolerance never changes a time.

**A clock's first points aren't judged.** A new clock's drift is unknown, so a point is judged only
if the previous one in use has a measured rate. With a span of 0, that starts at the third point.
With a longer one, it starts just after the first point that's a whole span from the clock's first.
On a clock with a tolerance, a point in use before then is `unjudged`. Its packets are `ok` even if
it's wrong, so check those points by hand. Lengthening the span, or setting early points aside, can
make more points `unjudged`, including one that was `suspect`.

The *report*, `GET /clocks/:clock/points.csv`, has a row for every stored point, in order of
reading. These commands declare a second clock, with a span of 0, and give it five daily points, of
which the fourth is an hour late. Then they set a tolerance of 50 ms, and download the report.

```sh
lander=$(curl -s $api/clocks -H "$analyst" \
  --json '{"name":"Lander","fine_modulus":1000,"fine_bytes":2}' | field id)
count=0
for utc in 01T00:00:00 02T00:00:01.728 03T00:00:03.454 04T01:00:05.184 05T00:00:06.912; do
  curl -s -o /dev/null $api/clocks/$lander/points -H "$station" \
    --json "{\"coarse\":$count,\"fine\":0,\"utc\":\"2026-03-${utc}Z\"}"
  count=$((count + 86400))
done

curl -s -o /dev/null -X PATCH $api/clocks/$lander -H "$analyst" --json '{"max_step_us":50000}'
curl -s $api/clocks/$lander/points.csv -H "$analyst"
```
```csv
coarse,fine,utc,status,step_s,drift_ppm
0,0,2026-03-01T00:00:00.000000000Z,unjudged,,
86400,0,2026-03-02T00:00:01.728000000Z,unjudged,1.728000000,20.000
172800,0,2026-03-03T00:00:03.454000000Z,ok,-0.002000000,19.976
259200,0,2026-03-04T01:00:05.184000000Z,suspect,3600.004000000,41686.689
345600,0,2026-03-05T00:00:06.912000000Z,suspect,-7200.002000000,-41646.666
```

| Column | |
|-|-|
| `status` | `ok` if it was judged and passed, or else `suspect`, `unjudged` or `set_aside`. With no tolerance, every point in use is `ok` |
| `step_s` | The step, in seconds. It's empty if that packet would get no time |
| `drift_ppm` | How much longer than a second a count lasts in the point's segment, in parts per million, rounded toward zero. It's empty if the rate isn't measured, or the point is set aside |

**To choose a tolerance,** set the span first, and then read `step_s` over some days that you trust,
leaving out the first points, which aren't judged. Take several times the largest step, but less
than the smallest mistake that you need to catch: under 1 s finds a missing leap second. Above, an
ordinary step is 2 ms, so 50 ms is plenty. A long gap between passes makes for a larger step.

**To find the bad point, start from the earliest suspect.** Later points are judged by the bad one,
so good ones can be suspect too, as the last is above.

```sh
curl -s $api/clocks/$lander/points.csv -H "$analyst" | grep -m 1 ,suspect,
```
```csv
259200,0,2026-03-04T01:00:05.184000000Z,suspect,3600.004000000,41686.689
```

1. If its step is about a second, and a month has ended since the point before, check the leap
   second table first.
2. Find the two points whose rate it was judged by: the previous point in use, and the latest one in
   use that's at least the span before that. **If either is `unjudged`, the report can't tell
   whether the suspect is wrong or that point is.** Before you set any aside, check them by hand, or
   wait for another pass and see which of them it agrees with. Setting a good pass aside can leave
   no suspect, and packets that are `ok` and further out than before.
3. Otherwise, set the suspect aside. If its whole pass is wrong, set all of the pass aside, since
   the later points of that pass agree with the first, and can be `ok`.
4. Download the report again. If there are points after it, and they're now `ok`, that was the one.
   Go on to the next suspect, if there is one.
5. If the next point is now suspect in its place, the fault may be earlier, in a point that's
   `unjudged` or that was just within the tolerance. Restore this one, and look at the `step_s` and
   `drift_ppm` of those before it.

Above, the first suspect was judged by the points at 172800 and 86400, and the one at 86400 is
`unjudged`. So check the times by hand, and once you know that 259200 is the wrong one:

```sh
curl -s -o /dev/null $api/clocks/$lander/points/set-aside -H "$analyst" \
  --json '{"from":{"coarse":259200,"fine":0},"to":{"coarse":259200,"fine":0}}'
curl -s $api/clocks/$lander/points.csv -H "$analyst" | tail -n 2
```
```csv
259200,0,2026-03-04T01:00:05.184000000Z,set_aside,3600.004000000,
345600,0,2026-03-05T00:00:06.912000000Z,ok,0.006000000,20.011
```

Packets are then converted just as if the point had been deleted. But it's still listed, and it
stays aside if the station sends it again. A point that's years ahead gets the station's later ones
refused with 409, so once it's aside, have the station send those again.

## Mistakes that give no warning

An `ok` means that a packet was converted by the rules above. It doesn't rule out any of these:

- **A packet is `ok` however far it is from its point,** as it may be after an unnoticed reset or a
  flipped bit.
- **A wrong modulus gives no warning.** To mend it, declare a new clock, and send its points and
  files again.
- **With a span of 0, the night after a pass whose points are all equally late can read `ok`,**
  since only the first of those points is suspect.
- **A damaged length can swallow packets, and the file still gets 201.** So compare the reply's
  `packets` with the station's own count.

## Routes

Bodies are JSON, apart from an upload's. An API key works only on the two routes marked *key*.

| Route | |
|-|-|
| `POST /join`, `/login`, `/logout` | The first two take `{name, password}`, and return a bearer `token`. Joining also takes `code`, if `JOIN_CODE` is set |
| `POST /password` | `{password, new_password}`. Ends all of the analyst's sessions and API keys, and returns a new `token` |
| `GET`, `POST /keys`; `DELETE /keys/:id` | `{label, password}`. The key is shown once |
| `GET`, `POST /clocks`; `DELETE /clocks/:clock` | `{name, fine_modulus, fine_bytes}`, and optionally `min_drift_span` and `max_step_us`, each from 0 to 4,294,967,295. A `max_step_us` of null, the default, is no tolerance. Declare a new clock after each reset |
| `PATCH /clocks/:clock` | Any of `name`, `min_drift_span` and `max_step_us`. The rest stay as they are |
| `GET`, `POST /leap-seconds`; `DELETE /leap-seconds/:date` | `{date}`, the day that ends with 23:59:60. The table starts with the 27 up to 2016-12-31 |
| `GET`, `POST` (*key*) `/clocks/:clock/points` | `{coarse, fine, utc}`. A listed point also has `set_aside` |
| `POST /clocks/:clock/points/set-aside`, `/restore` | `{from, to}`, each a `{coarse, fine}`, with both ends included. Returns the number `changed`. A restore gets 409, and changes nothing, if the points in use would no longer advance in UTC |
| `GET /clocks/:clock/points.csv` | The report of every point's status, step and drift |
| `DELETE /clocks/:clock/points/:coarse/:fine` | To correct a point, delete it and add it again |
| `GET`, `POST` (*key*) `/clocks/:clock/uploads` | A multipart form with one file, of up to 4 GiB and 1,000,000 packets. The form around it doesn't count, and has its own limits, below |
| `DELETE /clocks/:clock/uploads/:id` | |
| `GET /clocks/:clock/uploads/:id/packets.csv` | The spreadsheet, in the file's order. Optionally `?digits=`, a whole number from 1 to 9. Any other value gets 400 |
| `GET /healthz` | |

Points and uploads are listed in pages: pass `limit` (up to 1,000), and a reply's `next` as `from`.
Sending the same point, leap second or file again gets 200 in place of 201, and saves nothing.

An upload's form may have text fields beside its file. They aren't saved, but the whole form is
refused, and nothing is saved, if it has any of these:

| In the form | Status |
|-|-|
| A second file, or any further part that has content and the file's own field name | 413 |
| Over 1 MiB (1,048,576 bytes) of text fields, counting all of their names and values | 413 |
| Over 1,000 parts, counting the file | 413 |
| Over 8 KiB of headers in one part, or of text before the first part | 413 |
| A text field that's labelled with a charset other than utf-8, iso-8859-1 or us-ascii. One that extends ASCII, such as windows-1252, is accepted if the text is all ASCII | 400 |
| A charset other than those three in the form's own content type | 400 |
| A `_charset_` field that isn't the form's charset, which is utf-8 by default, with the same exception for ASCII text | 400 |

An analyst has at most 20 sessions and 100 keys. Another login ends the session that was least
recently used, and another key gets 409.

If a password is stolen, change it, and then make new keys for the stations. **There's no reset for
a lost password,** or for one that a thief changed first, and an account can't be disabled or
deleted.

## Running it for others

The environment variables `HOST`, `PORT` and `DATA` set where the server listens and keeps its data,
and `HOSTS` lists the public names that it answers to.

**Set `JOIN_CODE` before others can reach the server.** Without it anyone may make an account, and a
few accounts can fill the disk. With it, `POST /join` gets 403 unless its `code` is exactly the
same. The server won't start if it's empty or under 16 characters. Wrong guesses aren't limited, so
choose a random one, as from `openssl rand -hex 16`.

**Allow enough memory for the stations' backlogs.** On 512 MB, one analyst's eight largest files fit
at once, but two analysts' don't. Three analysts' fit in 1 GB.

**`/healthz` says `ok` even while writes fail,** as they do on a full disk, so watch the log too.

**Back up before an upgrade,** by the steps below, since a release from before points could be set
aside won't open data that this one has written.

## Backing up and restoring

**A copy from a running server is unsafe.** It may be refused as damaged, even if `cp` reported
nothing. Run these commands in the folder that holds data/, and if you set `DATA`, write that in
place of `data`.

**To back up:**

1. Stop the server, with Ctrl-C or `kill`, and wait until its process has exited. An upload that's
   still running after about 8 s is cut off, and the station has to send it again.
2. Copy the data. This prints the backup's name once it's whole, and a folder that ends in `.part`
   isn't a backup.

   ```sh
   backup=backup-$(date -u +%Y%m%dT%H%M%SZ)
   cp -aL data "$backup.part" && sync && mv "$backup.part" "$backup" && echo "$backup"
   ```
3. Start the server again, and copy the backup to another machine. Keep it as private as data/.

**To restore:**

1. Stop the server as above, and move any data/ out of the way, as by `mv data data-before-restore`.
2. Set `backup` to the backup's path, and copy it in. This refuses unless data/ is empty or missing.

   ```sh
   mkdir -p data && rmdir data && cp -a "${backup:?}" data
   ```
3. Start the server, as by `DATA_THERE=1 tmp/main`, which won't start if it finds no data.

All that was saved after the backup is lost, so have the stations send it again. **Passwords,
sessions and keys go back too,** so change again any password that was changed since, and revoke
again any key. To try a backup, restore it in another folder, start a server there on another
`PORT`, and download a spreadsheet.

## What's proved, and what isn't

A *proved* rule has been shown to hold for every input, and a *tested* one for the cases that were
tried. In short:

- **The times are proved.** Given a clock's points and leap seconds, each reading gets exactly the
  time and status that are described above. It never goes through a later point, it reads 23:59:60
  inside a leap second, and time never runs backward among the readings that share a point.
- **It's proved that no packet is lost, repeated or moved,** from a file's bytes to the stored
  packets, and from those to the rows of a spreadsheet that's sent to its end.
- **It's proved that an analyst's stored rows are read and changed only for them,** and that signing
  up needs the code if there is one. Ids, counts and a few other details are only tested.
- **Most of what's around those rules is only tested.** That includes reading forms and JSON,
  writing and delivering CSV, ending sessions and keys, memory, crashes and backups.

`stet prove --thorough` checks the proofs, and `stet test --thorough --scripts` runs the tests. The
rest of this section says exactly what each covers.

The proofs trust sign-in, the store and the other libraries. They're about requests that finish, so
they don't promise that there's time or memory enough.

Below, a point's *segment* is the readings from its own up to the next point in use. A *batch* is
up to 1,000 packets or rows, which are stored or sent together.

### Proved

**Converting a reading,** given a clock's points in use and leap second table, and with any span:
- The point that's used is the latest at or before the reading, and later points have no effect.
- The time is exactly the one described above, counting leap seconds, and a point's own reading
  gets that point's time. The arithmetic never overflows.
- A reading is invalid, and gets no time, exactly when its fine counter is at or above the modulus.
- A time inside an inserted leap second is written as 23:59:60 and its fraction, after the date of
  the day that the second ends.
- Within one segment, a larger reading never gives an earlier time.

**Rounding a time,** with any `digits`:
- The result is exactly the one described above, counting leap seconds, and nine digits change
  nothing.
- A time inside a leap second is still written as 23:59:60, after the same date.
- Two times may become equal, but never change places.

**Judging points and packets,** given the points in use and the table, with any span and tolerance:
- A point's step and drift, and which points and readings are suspect, are exactly as described
  above. A step is measured from the time that the earlier points alone would give.
- Later points have no effect on whether a reading is suspect, and a reading whose own point is
  suspect always is.

**Setting aside and restoring:** every point of that clock in the range is marked, and keeps its
time. No other point changes. That each route passes on the right clock, range and mark is only
tested, and so is the number `changed`.

**Reading and saving a file:**
- However a file is cut into chunks, the reader accepts it exactly when it's 1 to 1,000,000 whole
  packets of version 0, and at most 4 GiB. Each packet comes out once, in order, with the APID,
  sequence count and counters that its bytes hold.
- A form is accepted only if none of its text fields has both content and the file's field name.
- When an upload is saved, it has just those packets, each at its position in the file.
- A file's hash is the SHA-256 of all of its bytes. The sender is told that it's accepted only once
  their clock has a saved upload with that hash.

**The stored points,** for every route, including any that's added later:
- Each point is a valid reading of a stored clock, and is at 23:59:60 only if its analyst's table
  has that leap second.
- A clock's points in use advance in UTC. This takes for granted that the store finds a new point's
  two nearest neighbours in use, which is only tested.
- While those hold, a download never rejects the stored points or the leap second table.

These start from an empty store, so they don't cover data that another program has edited, or the
upgrade of an older release's data.

**A download of packets:**
- Its rows are converted by that clock's modulus and span, the analyst's own table, and all of the
  clock's points in use. A point that's set aside is left out, just as if it had been deleted.
- The clock's tolerance decides between `ok` and `suspect`, and affects no other cell.
- `digits` rounds the `utc` cell, by the analyst's own table, and affects no other cell. Reading it
  from the query string, with its default and its 400, is only tested.
- If the rows are sent to the end, each of the upload's stored packets has one, in order. The row
  holds the packet's number and counters, and the status, time and point that the conversion gave.
  Turning those cells into CSV, and delivering it, are only tested.

**A report of points:** it goes through each of the clock's stored points once, in order, and a
point's status, step and drift are worked out as described above. On a clock with a tolerance, a
point is `ok` only if it was judged and passed. That each row shows those values, and that every row
is put in the file, are only tested.

**Both kinds of download:**
- Before each batch is sent, a new check has found that the session hasn't ended.
- If a batch can't be read or sent, writing stops with a failure. That the client can tell, so that
  a short sheet doesn't look whole, is only tested.

**Privacy:** an analyst's clocks, points, uploads and leap second table are read only for that
analyst, and nobody else can change them. The proof doesn't follow the data once it's been read, as
into a log. It also leaves out the following, whose privacy is only tested:
- Ids, and how many clocks, points or uploads there are.
- A point's two counters, whether it's in use, and its day if it's inside a leap second.
- A file's hash.
- The list of API keys.

**Joining:** if the server has a code, no route signs anyone up with a password unless it has been
given exactly that code. The code has at least 16 characters, and the server goes without one only
if `JOIN_CODE` isn't set at all.

**Sharing the server:** an upload is read, or a download sent, only once its turn has come. That
each analyst has their own 8 turns for uploads and 8 for downloads is only tested. The proof
wouldn't cover a new route that used a stream's raw reads and writes.

### Checked on every change

A change that breaks one of these saves nothing:
- The rules above on stored points, and on changing only your own data. The check of a new point's
  order uses the same lookup of neighbours that the proof takes for granted.
- An upload is saved and removed with all of its packets, is never edited, and belongs to a clock.
  A clock has each file once.
- A clock's format is never edited, a leap second table is in order, and the quotas hold.

### Only tested

- That a valid request is accepted and answered, and that a point or a leap second is saved as it
  was sent. That includes reading times from text.
- That a deletion removes nothing else of the analyst's own, and that lists are complete and in
  order. Generated runs of requests are compared with a plain model (src/model.tests).
- Taking a file out of its multipart form, the limits on the form, and what a refusal says.
  test/four_gib.py sends a file of exactly 4 GiB, even in the fullest form.
- The spreadsheet's headings, and the CSV that reaches the client. test/largest.py checks a million
  rows against a reference in Python, with a span of 0, of four hours and of the most allowed, each
  with nine decimals and with fewer. slow/limits.sh does so with a file of nearly 4 GiB and 100,000
  points.
- The report that reaches the client. test/most_points.py checks every row for 100,000 points
  against a reference in Python, with five pairs of span and tolerance, and sets them all aside and
  restores them.
- That setting aside or restoring happens whole or not at all, even across a crash or in a race, and
  that an edit to a clock changes just the fields that were sent. Neither affects a download of
  packets that's under way.
- That a clock which was stored before there were spans shows 0 and no tolerance, and keeps its
  points in use and its times (test/upgrade.py).
- That the commands above back up and restore every accepted upload, and a key, if the server was
  stopped or killed as files arrived (test/backup.py).
- That the examples above print what's shown, with and without a `JOIN_CODE` (test/readme.py).
- The 27 past leap seconds, each of which is compared with the IERS's list.
- That no reply tells anyone else of an analyst's clock, point, upload, key or edit to their table,
  even if they save the same things themselves. How long a reply takes isn't compared.
- That one analyst's stalled uploads or downloads leave room for another's largest file, on a server
  with 512 MB (test/crowding.py).
- Reading the code from `JOIN_CODE` and from a request, that a wrong one gets the same 403 whether
  or not the name is taken, and that the code is in no reply, log or file.
- That a change of password ends the old password and all of that analyst's sessions and keys, and
  nobody else's, even across a crash or in a race with a login, a new key or a transfer.
- That an earlier session is told nothing that was saved after the change, even if its request had
  already begun. Every route is tried with a body that's held back.
- That a new password is refused where joining would refuse it.
- What an API key may do, and surviving crashes and races.

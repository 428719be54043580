# Spacecraft clock correlation service

An HTTP service that converts the onboard clock counters in uploaded telemetry to UTC, through
stored correlation points and a leap second table, and exports the packets as CSV.

## Running it

    stet build
    tmp/main

It listens on 127.0.0.1:8080 and keeps its data in data/. `HOST`, `PORT` and `DATA` change those,
and `HOSTS` lists the public names that it answers to.

**Set `JOIN_CODE` before others can reach the server.** Without it anyone may make an account, and a
few accounts can fill the disk. With it, `POST /join` gets 403 unless its `code` is exactly the
same. The server won't start if it's empty or under 16 characters. Wrong guesses aren't limited, so
choose a random one, as from `openssl rand -hex 16`.

```sh
api=http://127.0.0.1:8080
field() { sed "s/.*\"$1\":\"\([^\"]*\)\".*/\1/"; }

# An analyst signs up, declares the clock, and makes a key for the ground station.
token=$(curl -s $api/join --json '{"name":"ann","password":"a long password"}' | field token)
analyst="Authorization: Bearer $token"
clock=$(curl -s $api/clocks -H "$analyst" \
  --json '{"name":"Probe, first power-on","fine_modulus":1000,"fine_bytes":2,"min_drift_span":3600}' |
  field id)
key=$(curl -s $api/keys -H "$analyst" --json '{"label":"dish","password":"a long password"}' | field key)
station="Authorization: Bearer $key"

# The station sends a correlation point, and a file of three packets.
curl -s -o /dev/null $api/clocks/$clock/points -H "$station" \
  --json '{"coarse":100,"fine":0,"utc":"2016-12-31T23:59:58Z"}'
python3 -c 'import struct, sys
for n, (coarse, fine) in enumerate([(102, 250), (102, 1000), (103, 0)]):
    sys.stdout.buffer.write(struct.pack(">HHHIH", 0x0864, 0xC000 + n, 5, coarse, fine))' > night.bin
upload=$(curl -s $api/clocks/$clock/uploads -H "$station" -F file=@night.bin | field id)

curl -s $api/clocks/$clock/uploads/$upload/packets.csv -H "$analyst"
```
```csv
packet,apid,sequence,coarse,fine,status,utc,point_coarse,point_fine,point_utc
1,100,0,102,250,ok,2016-12-31T23:59:60.250000000Z,100,0,2016-12-31T23:59:58.000000000Z
2,100,1,102,1000,invalid,,,,
3,100,2,103,0,ok,2017-01-01T00:00:00.000000000Z,100,0,2016-12-31T23:59:58.000000000Z
```

## How a packet gets its time

A packet file holds CCSDS space packets, back to back. Each one's secondary header begins with four
bytes of coarse counter and then `fine_bytes` (1 to 4) of fine counter, both big-endian.

A packet's time starts from the latest point at or before its reading, and advances at the rate
that the clock kept between that point and the latest earlier one that's at least the clock's
`min_drift_span` coarse counts before it. Fine ticks count in that distance. If no point is that far
back, the time advances one second for each coarse count. Times are rounded down to the nanosecond.
They're worked out at each download, so adding a point or a leap second corrects the files that are
already stored.

**Choose a `min_drift_span` that's longer than a pass, and shorter than the gap between passes,**
such as 3600. The rate then comes from one pass to the next. Noise in the points is multiplied by
the time since the last point, over the span: 2 ms puts a packet eight hours later out by up to
16 ms with a span of 3600, and by 58 s if the rate comes from points a second apart. A longer span
is slower to follow a change in the drift, and corrects none until the points cover it. The default
is 0, which measures from the point just before. A clock can't be edited, so to change its span,
declare a new one and send its points and files again.

**Keep your own leap second table up to date.** When the IERS announces a leap second, add it with
`POST /leap-seconds`. Nobody does that for you, nothing warns of a stale table, and once you've
edited yours, a new version of the server won't add to it.

| `status` | Meaning. Only `ok` has a time |
|-|-|
| `ok` | Converted through the point in the last three columns |
| `invalid` | The fine counter is at or above the modulus |
| `no_point` | There's no point at or before the reading |
| `no_clock` | The packet has no secondary header, is too short for the counters, or is a command |
| `out_of_range` | The time would be after 2199, which usually means a mistyped point |

## Routes

Bodies are JSON, apart from an upload's. An API key works only on the two routes marked *key*.

| Route | |
|-|-|
| `POST /join`, `/login`, `/logout` | The first two take `{name, password}`, and return a bearer `token`. Joining also takes `code`, if `JOIN_CODE` is set |
| `POST /password` | `{password, new_password}`. Ends all of the analyst's sessions and API keys, and returns a new `token` |
| `GET`, `POST /keys`; `DELETE /keys/:id` | `{label, password}`. The key is shown once |
| `GET`, `POST /clocks`; `DELETE /clocks/:clock` | `{name, fine_modulus, fine_bytes}`, and optionally `min_drift_span`, from 0 to 4,294,967,295. Declare a new clock after each reset |
| `GET`, `POST /leap-seconds`; `DELETE /leap-seconds/:date` | `{date}`, the day that ends with 23:59:60. The table starts with the 27 up to 2016-12-31 |
| `GET`, `POST` (*key*) `/clocks/:clock/points` | `{coarse, fine, utc}` |
| `DELETE /clocks/:clock/points/:coarse/:fine` | To correct a point, delete it and add it again |
| `GET`, `POST` (*key*) `/clocks/:clock/uploads` | A multipart form with one file, of up to 4 GiB and 1,000,000 packets |
| `DELETE /clocks/:clock/uploads/:id` | |
| `GET /clocks/:clock/uploads/:id/packets.csv` | The spreadsheet, in the file's order |
| `GET /healthz` | |

Points and uploads are listed in pages: pass `limit` (up to 1,000), and a reply's `next` as `from`.
Sending the same point, leap second or file again gets 200 in place of 201, and saves nothing.

If a password is stolen, change it, and then make new keys for the stations. **There's no reset for
a lost password,** or for one that a thief changed first, and an account can't be disabled or
deleted.

## What's proved, and what isn't

The proofs trust sign-in, the store and the other libraries. They're about requests that finish, so
they don't promise that there's time or memory enough.

### Proved

**Converting a reading,** given a clock's points and leap second table, and with any span:
- The point that's used is the latest at or before the reading, and later points have no effect.
- The time is exactly the one described above, counting leap seconds, and a point's own reading
  gets that point's time. The arithmetic never overflows.
- A reading is invalid, and gets no time, exactly when its fine counter is at or above the modulus.
- A time inside an inserted leap second is written as 23:59:60 and its fraction, after the date of
  the day that the second ends.
- Within one segment, a larger reading never gives an earlier time.

**Reading and saving a file:**
- However a file is cut into chunks, the reader accepts it exactly when it's 1 to 1,000,000 whole
  packets of version 0. Each packet comes out once, in order, with the APID, sequence count and
  counters that its bytes hold.
- When an upload is saved, it has just those packets, each at its position in the file.
- A file's hash is the SHA-256 of all of its bytes. The file is accepted only after a change has
  succeeded that left an upload with that hash on the sender's clock.

**The stored points,** for every route, including any that's added later:
- Each point is a valid reading of a stored clock, and is at 23:59:60 only if its analyst's table
  has that leap second.
- A clock's points advance in UTC. This takes for granted that the store finds a point's two
  nearest neighbours, which is only tested.
- While those hold, a download never rejects the stored points or the leap second table.

These start from an empty store, so they don't cover data that another program has edited.

**A download:**
- Its rows are converted by all of that clock's stored points and no others, its modulus and span,
  and the analyst's own table.
- If the rows are sent to the end, each of the upload's stored packets has one, in order. The row
  holds the packet's number and counters, and the status, time and point that the conversion gave.
  The proof ends at the cells that are given to the CSV writer, and at handing its text to the
  response.
- Before each batch of rows is written, a new check has found that the session hasn't ended.
- If a batch can't be read or sent, the code that writes the rows fails. That this breaks off the
  response, so that a short sheet doesn't look whole, is only tested.

**Privacy:** the contents of a stored row are opened only for the analyst who owns it, and no route
changes another analyst's clocks, points, uploads or table. The proof doesn't hide what rows are
found by: their ids, a point's two counters, a file's hash, and the day of a point that's inside a
leap second. Nor does it cover the list of API keys. Keeping those private is only tested.

**Joining:** if the server has a code, no route signs anyone up with a password unless it has been
given exactly that code. The code has at least 16 characters, and the server goes without one only
if `JOIN_CODE` isn't set at all.

**Sharing the server:** a route reads an upload's chunks, or sends a download's, only while it holds
a slot. That covers `next_chunk`, `each_chunk` and `send_with`, and not a stream's raw reads and
writes, which no route uses. How many slots an analyst gets is only tested.

### Checked on every change

A change that breaks one of these saves nothing:
- The rules above on points, on a batch's position and size, and on changing only your own rows.
  The check of the points' order uses the same lookup of neighbours that the proof takes for granted.
- An upload is saved and removed with all of its batches of packets, is never edited, and belongs
  to a clock. A clock has each file once.
- A clock is never edited, a leap second table is in order, and the quotas hold.

### Only tested

- That a valid request is accepted and answered, and that a point or a leap second is saved as it
  was sent. That includes reading times from text.
- That a deletion removes nothing else of the analyst's own, and that lists are complete and in
  order. Generated runs of requests are compared with a plain model (src/model.tests).
- Taking a file out of its multipart form, and the offset that a refusal gives.
- The spreadsheet's headings, and the CSV that reaches the client. test/largest.py checks a million
  rows against a reference in Python, with a span of 0, of four hours and of the most allowed.
  slow/limits.sh does so with a file of nearly 4 GiB and 100,000 points.
- That a clock which was stored before there were spans shows 0, and keeps its times
  (test/upgrade.py).
- The 27 past leap seconds, each of which is compared with the IERS's list.
- That no reply tells anyone else of an analyst's clock, point, upload, key or edit to their table,
  even if they save the same things themselves. How long a reply takes isn't compared.
- That one analyst's stalled uploads or downloads leave room for another's largest file, on a server
  with 512 MB (test/crowding.py).
- Reading the code from `JOIN_CODE` and from a request, that a wrong one gets the same 403 whether
  or not the name is taken, and that the code is in no reply, log or file.
- That a change of password ends the old password and all of that analyst's sessions and keys, and
  nobody else's, even across a crash or in a race with a login, a new key or a transfer. A read that
  had already begun can still be answered, unless it's a download or its body is over about three
  seconds late.
- That a new password is refused where joining would refuse it.
- What an API key may do, and surviving crashes and races.

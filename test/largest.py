#!/usr/bin/env python3
"""Sends the built server a file of a million packets, kills it, and checks every row of the
spreadsheet against a reference that's written with Python's own calendar. It does that for
each of SPANS, with nine decimals and with fewer.

POINTS and PAYLOAD_BYTES raise the other sizes, as slow/limits.sh does.
"""
import bisect, http.client, os, random
from datetime import datetime, timedelta
from functools import cache

from api import Analyst, Server, connect, packet, timed

PACKETS = 1_000_000
POINTS = int(os.environ.get("POINTS", 200))
PAYLOAD = bytes(int(os.environ.get("PAYLOAD_BYTES", 50)))
MODULUS, SECOND = 4_000_000_000, 10**9

# With these, the rate comes from the point before, from one that's far back, and from none.
SPANS = [0, 4 * 3600, 2**32 - 1]

# The `digits` that's tried with each span.
DIGITS = [1, 3, 6]

# The night runs from 18:00 on the last day of 2016, through its leap second, to 06:00.
DUSK, LEAP, NIGHT = datetime(2016, 12, 31, 18), 6 * 3600, 12 * 3600
FIRST_COARSE = 2**32 - NIGHT - 1


@cache
def whole_second(seconds):
    if seconds == LEAP:
        return "2016-12-31T23:59:60"
    return (DUSK + timedelta(seconds=seconds - (seconds > LEAP))).isoformat()


def utc(nanos):
    return f"{whole_second(nanos // SECOND)}.{nanos % SECOND:09}Z"


def rounded_utc(nanos, digits):
    step = 10 ** (9 - digits)
    nearest = (nanos + step // 2) // step * step
    if nanos // SECOND == LEAP and nearest // SECOND != LEAP:
        nearest -= step
    return f"{whole_second(nearest // SECOND)}.{nearest % SECOND // step:0{digits}}Z"


def measure_rates(points, span):
    """Yields each point's rate, as nanoseconds and the ticks that they took."""
    far_enough = 0
    for index, (ticks, nanos) in enumerate(points):
        while far_enough < index and ticks - points[far_enough][0] >= span * MODULUS:
            far_enough += 1
        if far_enough:
            ticks_before, nanos_before = points[far_enough - 1]
            yield nanos - nanos_before, ticks - ticks_before
        else:
            yield SECOND, MODULUS


def convert(points, rates, coarse, fine):
    """Returns a packet's status, its time in nanoseconds or None, and its point's cells."""
    if fine >= MODULUS:
        return "invalid", None, ",,"
    now = coarse * MODULUS + fine
    index = bisect.bisect_left(points, (now + 1,)) - 1
    if index < 0:
        return "no_point", None, ",,"
    ticks, nanos = points[index]
    measured_nanos, measured_ticks = rates[index]
    since = (now - ticks) * measured_nanos // measured_ticks
    return "ok", nanos + since, f"{ticks // MODULUS},{ticks % MODULUS},{utc(nanos)}"


def point_body(ticks, nanos):
    return {"coarse": ticks // MODULUS, "fine": ticks % MODULUS, "utc": utc(nanos)}


def chunks_of_file(readings):
    for first in range(0, len(readings), 1000):
        yield b"".join(
            packet(*reading, fine_bytes=4, payload=PAYLOAD, apid=2046, sequence=16383)
            for reading in readings[first : first + 1000]
        )


def begin_download(analyst, path):
    link = connect()
    link.request("GET", f"{path}/packets.csv", headers=analyst.headers)
    unread = link.getresponse()
    assert unread.status == 200
    return unread


def breaks_off(response):
    try:
        response.read()
    except http.client.IncompleteRead:
        return True
    return False


def check(server, ann, points, readings, span, digits):
    print(f"with a span of {span}")
    clock = ann.add_clock(MODULUS, fine_bytes=4, min_drift_span=span)
    timed("points", lambda: ann.add_points(clock, [point_body(*point) for point in points]))

    ann.upload(clock, chunks_of_file(readings + readings[:1]), 413)
    path = f"{clock}/uploads/" + timed("upload", lambda: ann.upload(clock, chunks_of_file(readings)))["id"]
    timed("restart", server.kill_and_restart)

    sheet = timed("download", lambda: ann.call(200, "GET", f"{path}/packets.csv"))
    assert ",ok,2016-12-31T23:59:60." in sheet
    rows = sheet.splitlines()[1:]
    assert len(rows) == PACKETS, len(rows)
    rounded = timed(f"{digits} digits", lambda: ann.call(200, "GET", f"{path}/packets.csv?digits={digits}"))
    rounded_rows = rounded.splitlines()[1:]
    assert len(rounded_rows) == PACKETS, len(rounded_rows)

    rates = list(measure_rates(points, span))
    for number, (row, rounded_row, (coarse, fine)) in enumerate(zip(rows, rounded_rows, readings), 1):
        status, nanos, point = convert(points, rates, coarse, fine)
        exact, nearest = ("", "") if nanos is None else (utc(nanos), rounded_utc(nanos, digits))
        first_cells = f"{number},2046,16383,{coarse},{fine},{status}"
        assert row == f"{first_cells},{exact},{point}", (row, first_cells, exact, point)
        assert rounded_row == f"{first_cells},{nearest},{point}", (rounded_row, row, nearest)

    # A download that's under way keeps the points and the settings that it began with.
    unread = begin_download(ann, path)
    ann.call(200, "PATCH", clock, {"min_drift_span": 1, "max_step_us": 0})
    late = {"from": {"coarse": FIRST_COARSE + LEAP, "fine": 0}, "to": {"coarse": 2**32 - 1, "fine": 0}}
    ann.call(200, "POST", f"{clock}/points/set-aside", late)
    assert unread.read().decode() == sheet

    # A download that's under way when a new password ends its session mustn't go on.
    unread = begin_download(ann, path)
    ann.change_password()
    assert breaks_off(unread)

    # A download that's under way when its upload is deleted mustn't end as if it were whole.
    unread = begin_download(ann, path)
    timed("delete the upload", lambda: ann.call(204, "DELETE", path))
    assert breaks_off(unread)

    timed("delete the clock", lambda: ann.call(204, "DELETE", clock))


def main():
    rng = random.Random(1)
    steps = [(i + 1) * NIGHT * SECOND // (POINTS + 1) for i in range(POINTS)]
    points = [(FIRST_COARSE * MODULUS + step * 4, step + rng.randrange(10**6)) for step in steps]
    readings = [(FIRST_COARSE + i * NIGHT // PACKETS, rng.getrandbits(32)) for i in range(PACKETS)]

    with Server() as server:
        ann = Analyst("ann")
        for span, digits in zip(SPANS, DIGITS):
            check(server, ann, points, readings, span, digits)


main()

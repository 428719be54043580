#!/usr/bin/env python3
"""Starts the built server on data that was saved before clocks had a span or a tolerance, and
before points could be set aside.

before_spans.tar.gz is the data folder that the server of that time left, without the files that
only reserve space. In it, Ann has one clock, with two points and one upload. SHEET is what she
downloaded then.
"""
import json, tarfile
from pathlib import Path

from api import Analyst, Server

SHEET = [
    "packet,apid,sequence,coarse,fine,status,utc,point_coarse,point_fine,point_utc",
    "1,100,0,1000,500,ok,2026-03-01T00:00:00.500000000Z,1000,0,2026-03-01T00:00:00.000000000Z",
    "2,100,1,29801,0,ok,2026-03-01T08:00:58.602000000Z,1001,0,2026-03-01T00:00:01.002000000Z",
]

with tarfile.open(Path(__file__).with_name("before_spans.tar.gz")) as saved:
    saved.extractall()

with Server(DATA="data") as server:
    ann = Analyst("ann", route="/login")
    [clock] = json.loads(ann.call(200, "GET", "/clocks"))["clocks"]
    assert clock["min_drift_span"] == 0 and clock["max_step_us"] is None, clock

    points = json.loads(ann.call(200, "GET", f"/clocks/{clock['id']}/points"))["points"]
    assert [point["set_aside"] for point in points] == [False, False], points

    # The old points are in use, so a new one has to come after them.
    early = {"coarse": 2000, "fine": 0, "utc": "2026-03-01T00:00:01Z"}
    ann.call(409, "POST", f"/clocks/{clock['id']}/points", early)

    uploads = f"/clocks/{clock['id']}/uploads"
    [upload] = json.loads(ann.call(200, "GET", uploads))["uploads"]
    sheet = ann.call(200, "GET", f"{uploads}/{upload['id']}/packets.csv")
    assert sheet.splitlines() == SHEET, sheet

    # An old point can be set aside, and then the store has rows of both versions.
    ends = {"from": {"coarse": 1001, "fine": 0}, "to": {"coarse": 1001, "fine": 0}}
    ann.call(200, "POST", f"/clocks/{clock['id']}/points/set-aside", ends)
    server.kill_and_restart()
    assert ann.call(200, "GET", f"/clocks/{clock['id']}/points.csv").splitlines()[1:] == [
        "1000,0,2026-03-01T00:00:00.000000000Z,ok,,",
        "1001,0,2026-03-01T00:00:01.002000000Z,set_aside,0.002000000,",
    ]

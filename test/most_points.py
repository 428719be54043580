#!/usr/bin/env python3
"""Gives a clock 100,000 points, of which some are wrong. With each of SETTINGS, it checks every row
of the report and of a spreadsheet against a reference, and then sets aside and restores them all.
"""
import bisect, itertools, json, random
from datetime import datetime, timedelta
from fractions import Fraction

from api import Analyst, Server, packet, sheet_path, timed

POINTS, MODULUS, SECOND = 100_000, 1000, 10**9

# Each is a span and a tolerance. The points are about 100 s apart, so the second span covers half.
SETTINGS = [(0, 50_000), (5_000_000, 500_000), (3600, 0), (2**32 - 1, 2**32 - 1), (0, None)]


def utc(nanos):
    whole = datetime(2026, 1, 1) + timedelta(seconds=nanos // SECOND)
    return f"{whole.isoformat()}.{nanos % SECOND:09}Z"


def reading(ticks):
    return {"coarse": ticks // MODULUS, "fine": ticks % MODULUS}


def decimals(count, places):
    return f"{'-' * (count < 0)}{abs(count) // 10**places}.{abs(count) % 10**places:0{places}}"


class Reference:
    """Follows README.md. A point is its ticks and its nanoseconds, and no leap second is near."""

    def __init__(self, in_use, span, tolerance):
        self.points, self.ticks = in_use, [ticks for ticks, _ in in_use]
        self.baselines = [
            min(bisect.bisect_right(self.ticks, ticks - span * MODULUS), index) - 1
            for index, ticks in enumerate(self.ticks)
        ]
        self.statuses = [self.status(index, tolerance) for index in range(len(in_use))]
        self.suspects_so_far = list(itertools.accumulate(int(status == "suspect") for status in self.statuses))

    def status(self, index, tolerance):
        if tolerance is None:
            return "ok"
        if index == 0 or self.baselines[index - 1] < 0:
            return "unjudged"
        return "suspect" if abs(self.step(*self.points[index])) > tolerance * 1000 else "ok"

    def rate(self, index):
        if self.baselines[index] < 0:
            return SECOND, MODULUS
        (ticks, nanos), (ticks_before, nanos_before) = self.points[index], self.points[self.baselines[index]]
        return nanos - nanos_before, ticks - ticks_before

    def time(self, index, now):
        (ticks, nanos), (measured_nanos, measured_ticks) = self.points[index], self.rate(index)
        return nanos + (now - ticks) * measured_nanos // measured_ticks

    def step(self, ticks, nanos):
        previous = bisect.bisect_left(self.ticks, ticks) - 1
        return nanos - self.time(previous, ticks) if previous >= 0 else None

    def report_row(self, ticks, nanos, is_aside):
        step, status, drift = self.step(ticks, nanos), "set_aside", ""
        if not is_aside:
            index = bisect.bisect_left(self.ticks, ticks)
            status = self.statuses[index]
            if self.baselines[index] >= 0:
                drift = decimals(int(Fraction(*self.rate(index)) * MODULUS - SECOND), 3)
        step_s = "" if step is None else decimals(step, 9)
        return f"{ticks // MODULUS},{ticks % MODULUS},{utc(nanos)},{status},{step_s},{drift}"

    def packet_cells(self, now):
        index = bisect.bisect_right(self.ticks, now) - 1
        if index < 0:
            return "no_point,,,,"
        baseline, (ticks, nanos) = self.baselines[index], self.points[index]
        is_suspect = baseline >= 0 and self.suspects_so_far[index] > self.suspects_so_far[baseline]
        point = f"{ticks // MODULUS},{ticks % MODULUS},{utc(nanos)}"
        return f"{'suspect' if is_suspect else 'ok'},{utc(self.time(index, now))},{point}"


class FullClock:
    """A new clock of this analyst's, with these points, and a file whose packets run through them all."""

    def __init__(self, analyst, points):
        self.analyst, self.points = analyst, points
        self.path = analyst.add_clock(MODULUS, fine_bytes=2)
        analyst.add_points(self.path, [{**reading(ticks), "utc": utc(nanos)} for ticks, nanos in points])

        self.packets = range(0, points[-1][0] + 200 * MODULUS, 333_333)
        file = b"".join(packet(*divmod(now, MODULUS)) for now in self.packets)
        self.sheet = sheet_path(self.path, analyst.upload(self.path, file))

    def call(self, method, path, body=None):
        return timed(f"{method} {path}", lambda: self.analyst.call(200, method, path, body))

    def change(self, action, first, last):
        ends = {"from": reading(self.points[first][0]), "to": reading(self.points[last][0])}
        return json.loads(self.call("POST", f"{self.path}/points/{action}", ends))["changed"]

    def check(self, span, tolerance, aside):
        self.call("PATCH", self.path, {"min_drift_span": span, "max_step_us": tolerance})
        reference = Reference([point for i, point in enumerate(self.points) if i not in aside], span, tolerance)
        rows = self.call("GET", f"{self.path}/points.csv").splitlines()[1:]
        for i, (row, point) in enumerate(zip(rows, self.points, strict=True)):
            assert row == reference.report_row(*point, i in aside), (row, span, tolerance)

        rows = self.call("GET", self.sheet).splitlines()[1:]
        for row, now in zip(rows, self.packets, strict=True):
            assert row.split(",", 5)[5] == reference.packet_cells(now), (row, span, tolerance)


def noisy_points():
    """Each point has up to 2 ms of noise, and a few are a second late."""
    rng = random.Random(1)
    counts = [i * 100 * MODULUS + rng.randrange(1, MODULUS) for i in range(POINTS)]
    return [
        (ticks, ticks * 1_000_020 + rng.randrange(2 * 10**6) + SECOND * (i % 30_000 == 29_999))
        for i, ticks in enumerate(counts)
    ]


def main():
    with Server() as server:
        ann = Analyst("ann")
        clock = FullClock(ann, noisy_points())
        assert clock.change("set-aside", 29_000, 31_000) == 2_001
        for span, tolerance in SETTINGS:
            clock.check(span, tolerance, aside=range(29_000, 31_001))

        assert clock.change("set-aside", 0, -1) == POINTS - 2_001
        server.kill_and_restart()
        clock.check(*SETTINGS[0], aside=range(POINTS))

        one_more = {"coarse": 0, "fine": 0, "utc": utc(0)}
        assert "too many" in ann.call(409, "POST", f"{clock.path}/points", one_more)

        assert clock.change("restore", 0, -1) == POINTS
        clock.check(*SETTINGS[0], aside=range(0))


main()

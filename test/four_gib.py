#!/usr/bin/env python3
"""Sends the built server a file of exactly 4 GiB, and one that's a byte longer."""
import json, struct

from api import FORM_END, FORM_START, FORM_TYPE, Analyst, start

PACKETS = PACKET_BYTES = 65_536


def packet(size):
    return struct.pack(">HHH", 0x0864, 0xC000, size - 7) + bytes(size - 6)


def upload(status, extra_bytes):
    form = [FORM_START] + [packet(PACKET_BYTES)] * (PACKETS - 1) + [packet(PACKET_BYTES + extra_bytes), FORM_END]
    return json.loads(ann.call(status, "POST", uploads, form, FORM_TYPE))


server = start()
try:
    ann = Analyst("ann")
    uploads = ann.add_clock(10_000, fine_bytes=2) + "/uploads"
    upload(413, extra_bytes=1)
    assert json.loads(ann.call(200, "GET", uploads))["uploads"] == []
    assert upload(201, extra_bytes=0)["packets"] == PACKETS
finally:
    server.kill()
    server.wait()

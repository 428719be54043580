#!/usr/bin/env python3
"""Sends the built server a file of exactly 4 GiB, and one that's a byte longer. It does that in the
barest form and in the fullest, since the form around a file mustn't count.
"""
import json, struct

from api import FORM_END, FORM_START, FORM_TYPE, Analyst, start

PACKETS = PACKET_BYTES = 65_536


def packet(size):
    return struct.pack(">HHH", 0x0864, 0xC000, size - 7) + bytes(size - 6)


def fullest_fields():
    """These are at each of README.md's limits on a form."""
    headers = b'Content-Disposition: form-data; name="a"\r\nNote: '.ljust(8192, b"x")
    sizes = [0] * 998 + [2**20 - 999]
    return b"x" * 8192 + b"".join(b"\r\n--cut\r\n" + headers + b"\r\n\r\n" + b"x" * size for size in sizes) + b"\r\n"


def upload(status, fields, extra_bytes):
    file = [packet(PACKET_BYTES)] * (PACKETS - 1) + [packet(PACKET_BYTES + extra_bytes)]
    return json.loads(ann.call(status, "POST", uploads, [fields + FORM_START, *file, FORM_END], FORM_TYPE))


server = start()
try:
    ann = Analyst("ann")
    for fields in [b"", fullest_fields()]:
        uploads = ann.add_clock(10_000, fine_bytes=2) + "/uploads"
        assert upload(413, fields, extra_bytes=1)["message"] == "the file is over 4 GiB"
        assert json.loads(ann.call(200, "GET", uploads))["uploads"] == []
        assert upload(201, fields, extra_bytes=0)["packets"] == PACKETS
finally:
    server.kill()
    server.wait()

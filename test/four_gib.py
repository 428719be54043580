#!/usr/bin/env python3
"""Sends the built server a file of exactly 4 GiB, and one that's a byte longer. It does that in the
barest form and in the fullest, since the form around a file mustn't count.
"""
import json

from api import Analyst, Server, packet

PACKETS = PACKET_BYTES = 65_536


def fullest_fields():
    """These are at each of README.md's limits on a form."""
    headers = b'Content-Disposition: form-data; name="a"\r\nNote: '.ljust(8192, b"x")
    sizes = [0] * 998 + [2**20 - 999]
    return b"x" * 8192 + b"".join(b"\r\n--cut\r\n" + headers + b"\r\n\r\n" + b"x" * size for size in sizes) + b"\r\n"


def chunks_of_file(extra_bytes):
    payload = bytes(PACKET_BYTES - len(packet(0, 0)))
    return [packet(0, 0, payload=payload)] * (PACKETS - 1) + [packet(0, 0, payload=payload + bytes(extra_bytes))]


with Server():
    ann = Analyst("ann")
    for fields in [b"", fullest_fields()]:
        clock = ann.add_clock(10_000, fine_bytes=2)
        assert ann.upload(clock, chunks_of_file(extra_bytes=1), 413, fields)["message"] == "the file is over 4 GiB"
        assert json.loads(ann.call(200, "GET", f"{clock}/uploads"))["uploads"] == []
        assert ann.upload(clock, chunks_of_file(extra_bytes=0), 201, fields)["packets"] == PACKETS

#!/usr/bin/env python3
"""Ann stalls enough uploads, and then enough downloads, to fill a small server's memory if they all
ran at once. Each time, Bo can still upload and download the largest file.
"""
import os, select, socket
from datetime import datetime, timedelta

from api import FORM_START, FORM_TYPE, Analyst, Server, packet, sheet_path

PACKETS, POINTS = 1_000_000, 20_000
PACKET = packet(4_000_000_000, 999)


def point_at(coarse):
    utc = (datetime(2020, 1, 1) + timedelta(seconds=coarse)).isoformat() + "Z"
    return {"coarse": coarse, "fine": 0, "utc": utc}


def upload_largest(analyst, clock):
    """Returns the path of its spreadsheet."""
    return sheet_path(clock, analyst.upload(clock, PACKET * PACKETS))


def stall(analyst, request_line, headers="", body=b""):
    """Sends as much of a request as the server takes, and reads none of the reply."""
    link = socket.socket()
    link.setsockopt(socket.SOL_SOCKET, socket.SO_RCVBUF, 4096)
    link.connect(("127.0.0.1", int(os.environ["PORT"])))
    link.settimeout(0.1)
    credentials = f"authorization: {analyst.headers['authorization']}\r\n"
    head = f"{request_line} HTTP/1.1\r\nhost: localhost\r\n{credentials}{headers}\r\n"
    try:
        link.sendall(head.encode() + body)
    except OSError:
        pass  # The server has put it off, or refused it.
    return link


def stall_uploads(analyst):
    clock = analyst.add_clock(1000, fine_bytes=2)
    headers = f"content-type: {FORM_TYPE}\r\ncontent-length: {1 << 30}\r\n"

    # The smaller ones take up what the larger ones leave.
    sizes = [PACKETS] * 30 + [PACKETS // 10] * 40 + [PACKETS // 100] * 40
    bodies = (FORM_START + PACKET * size for size in sizes)
    return [stall(analyst, f"POST {clock}/uploads", headers, body) for body in bodies]


def stall_downloads(analyst):
    clock = analyst.add_clock(1000, fine_bytes=2)
    analyst.add_points(clock, [point_at(coarse) for coarse in range(POINTS)], connections=4)

    sheet, links = upload_largest(analyst, clock), []
    for _ in range(700):
        links.append(stall(analyst, f"GET {sheet}"))
        select.select(links[-1:], [], [], 0.01)  # This lets each begin before the next.
    return links


def check(stall_many):
    with Server(STET_MEMORY="512M", DATA=stall_many.__name__):
        ann, bo = Analyst("ann"), Analyst("bo")
        stalled = stall_many(ann)
        sheet = bo.call(200, "GET", upload_largest(bo, bo.add_clock(1000, fine_bytes=2)))
        assert sheet.count("\n") == PACKETS + 1
        for link in stalled:
            link.close()


check(stall_uploads)
check(stall_downloads)

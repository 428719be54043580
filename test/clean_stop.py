#!/usr/bin/env python3
"""Checks that the built server stops cleanly when it's asked to, after it has saved something."""
from api import Analyst, Server

with Server() as server:
    Analyst("ann").add_clock(1000, fine_bytes=2)
    assert server.stop(timeout=10) == 0, "the server didn't stop cleanly"

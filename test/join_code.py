#!/usr/bin/env python3
"""Checks how the built server reads JOIN_CODE from a real environment."""
import os, subprocess

from api import PASSWORD, Client, Server

# An empty one, as from a shell variable that was never set, mustn't leave joining open.
environment = {**os.environ, "JOIN_CODE": "", "DATA": "data"}
ended = subprocess.run([os.environ["PROGRAM"]], env=environment, capture_output=True, timeout=30)
assert ended.returncode == 2, ended
assert b"JOIN_CODE: must have at least 16 characters" in ended.stderr, ended
assert not os.path.exists("data"), "it opened the data first"

with Server(JOIN_CODE=" dish-over-Tromsø "):
    for code, status in [("dish-over-Tromsø", 403), (" dish-over-Tromsø ", 200)]:
        Client().call(status, "POST", "/join", {"name": "bob", "password": PASSWORD, "code": code})

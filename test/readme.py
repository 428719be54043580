#!/usr/bin/env python3
"""Runs README.md's examples in one shell, as a newcomer would, and checks that they print what it
shows. backup.py tries the commands that come after them.
"""
import re, subprocess
from pathlib import Path

from api import Server

README = (Path(__file__).resolve().parents[1] / "README.md").read_text()


def blocks(language):
    examples = README[: README.index("\n## Running it for others\n")]
    return "".join(re.findall(rf"^```{language}\n(.*?)^```$", examples, re.DOTALL | re.MULTILINE))


def check(**settings):
    with Server(**settings) as server:
        ran = subprocess.run(["sh", "-ec", blocks("sh")], env=server.environment, stdout=subprocess.PIPE, text=True)
    assert ran.returncode == 0 and ran.stdout and ran.stdout == blocks("csv"), ran.stdout


check(DATA="open")
check(DATA="closed", JOIN_CODE='a "long" code & more')

#!/usr/bin/env python3
"""Backs up a server by README.md's steps while a station is sending files, and restores that into
an empty folder. The commands are read from README.md, so they're tried just as they're shown.
"""
import contextlib, hashlib, http.client, itertools, os, random, re, signal, subprocess, textwrap, time
from concurrent.futures import ThreadPoolExecutor
from pathlib import Path

from api import Analyst, Server, packet, sheet_path

README = (Path(__file__).resolve().parents[1] / "README.md").read_text()

# A few files of this size make the server write new table files, and merge the old ones.
PACKETS = 100_000


def commands(title):
    """Returns the commands under this title, which come between stopping and starting the server."""
    steps = rf"\*\*{title}:\*\*\s+1\. Stop the server.*?```sh\n(.*?)```\s+3\. Start the server"
    found = re.search(steps, README, re.DOTALL)
    assert found, f"README.md has no steps for: {title}"
    return textwrap.dedent(found[1])


BACK_UP, RESTORE = commands("To back up"), commands("To restore")


def run(script, folder):
    return subprocess.run(["sh", "-c", script], cwd=folder, stdout=subprocess.PIPE, text=True, check=True).stdout


class Mission:
    """Ann's clock, and the station that sends its files. `hashes` has each accepted one's spreadsheet."""

    def __init__(self):
        self.ann = Analyst("ann")
        self.clock = self.ann.add_clock(1000, fine_bytes=2)
        self.ann.add_points(self.clock, [{"coarse": 0, "fine": 0, "utc": "2026-03-01T00:00:00Z"}])
        self.station = self.ann.add_station()
        self.nights = itertools.count()
        self.hashes = {}

    def send_file(self):
        """Returns the path of its spreadsheet."""
        return sheet_path(self.clock, self.station.upload(self.clock, packet(next(self.nights), 0) * PACKETS))

    def keep_sending(self, accepted):
        with contextlib.suppress(OSError, http.client.HTTPException):  # The server has stopped.
            while True:
                accepted.append(self.send_file())

    def sheet_hash(self, path):
        sheet = self.ann.call(200, "GET", path)
        assert sheet.count(",ok,") == PACKETS
        return hashlib.sha256(sheet.encode()).digest()


def check(mission, stop, delay):
    accepted = []
    with ThreadPoolExecutor(2) as pool, Server(DATA="live/data") as server:
        senders = [pool.submit(mission.keep_sending, accepted) for _ in range(2)]
        while len(accepted) < 6 and not any(sender.done() for sender in senders):
            time.sleep(0.01)
        time.sleep(delay)
        server.stop(stop)

    assert len(accepted) >= 6, [sender.exception() for sender in senders]
    backup = Path("live", run(BACK_UP, "live").strip()).resolve()
    with Server(DATA="live/data") as server:
        mission.hashes.update((path, mission.sheet_hash(path)) for path in accepted)
        server.stop()

    folder = Path(f"restored-{len(mission.hashes)}")
    folder.mkdir()
    run(f"backup={backup}\n{RESTORE}", folder)
    assert not any(path.is_symlink() for path in folder.rglob("*")), "it still needs the old disk"
    with Server(DATA=f"{folder}/data", DATA_THERE="1"):
        assert {path: mission.sheet_hash(path) for path in mission.hashes} == mission.hashes
        mission.sheet_hash(mission.send_file())


def main():
    Path("live").mkdir()
    with Server(DATA="live/data") as server:
        mission = Mission()
        server.stop()

    # However and whenever the server stopped, the backup has every file that it had accepted.
    rng = random.Random(1)
    for stop in [signal.SIGTERM, signal.SIGINT, signal.SIGKILL]:
        check(mission, stop, rng.random() / 10)

    # package.stet lets an operator move the packets to another disk, and leave a link.
    os.environ["MORE_DATA"] = str(Path("live/data/store").rename("other-disk").resolve())
    Path("live/data/store").symlink_to(os.environ["MORE_DATA"])
    check(mission, signal.SIGTERM, 0)

    # A restore never mixes its files with those of other data.
    assert subprocess.run(["sh", "-c", f"backup=../other-disk\n{RESTORE}"], cwd="live").returncode != 0
    assert not Path("live/data/begun").exists()


main()

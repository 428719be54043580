#!/usr/bin/env python3
"""Backs up a server by README.md's steps while a station is sending files, and restores that into
an empty folder. The commands are read from README.md, so they're tried just as they're shown.
"""
import contextlib, copy, hashlib, http.client, itertools, json, os, random, re, signal, struct
import subprocess, textwrap, time
from concurrent.futures import ThreadPoolExecutor
from pathlib import Path

from api import FORM_END, FORM_START, FORM_TYPE, Analyst, start

README = (Path(__file__).resolve().parents[1] / "README.md").read_text()

# A few files of this size make the server write new table files, and merge the old ones.
PACKETS = 100_000
nights = itertools.count()


def commands(title):
    """Returns the commands under this title, which come between stopping and starting the server."""
    steps = rf"\*\*{title}:\*\*\s+1\. Stop the server.*?```sh\n(.*?)```\s+3\. Start the server"
    found = re.search(steps, README, re.DOTALL)
    assert found, f"README.md has no steps for: {title}"
    return textwrap.dedent(found[1])


def run(script, folder):
    return subprocess.run(["sh", "-c", script], cwd=folder, stdout=subprocess.PIPE, text=True, check=True).stdout


@contextlib.contextmanager
def serving(folder, **settings):
    server = start(DATA=f"{folder}/data", **settings)
    try:
        yield server
    finally:
        server.terminate()
        server.wait()


def send_file():
    packet = struct.pack(">HHHIH", 0x0864, 0xC000, 5, next(nights), 0)
    saved = station.call(201, "POST", f"{clock}/uploads", FORM_START + packet * PACKETS + FORM_END, FORM_TYPE)
    return json.loads(saved)["id"]


def keep_sending(accepted):
    with contextlib.suppress(OSError, http.client.HTTPException):  # The server has stopped.
        while True:
            accepted.append(send_file())


def sheet_hash(upload):
    sheet = ann.call(200, "GET", f"{clock}/uploads/{upload}/packets.csv")
    assert sheet.count(",ok,") == PACKETS
    return hashlib.sha256(sheet.encode()).digest()


def check(stop, delay):
    accepted = []
    with ThreadPoolExecutor(2) as pool, serving("live") as server:
        senders = [pool.submit(keep_sending, accepted) for _ in range(2)]
        while len(accepted) < 6 and not any(sender.done() for sender in senders):
            time.sleep(0.01)
        time.sleep(delay)
        server.send_signal(stop)
        server.wait()

    assert len(accepted) >= 6, [sender.exception() for sender in senders]
    backup = Path("live", run(BACK_UP, "live").strip()).resolve()
    with serving("live"):
        sheets.update((upload, sheet_hash(upload)) for upload in accepted)

    folder = Path(f"restored-{len(sheets)}")
    folder.mkdir()
    run(f"backup={backup}\n{RESTORE}", folder)
    assert not any(path.is_symlink() for path in folder.rglob("*")), "it still needs the old disk"
    with serving(folder, DATA_THERE="1"):
        assert {upload: sheet_hash(upload) for upload in sheets} == sheets
        sheet_hash(send_file())


BACK_UP, RESTORE = commands("To back up"), commands("To restore")
Path("live").mkdir()
with serving("live"):
    ann = Analyst("ann")
    clock = ann.add_clock(1000, fine_bytes=2)
    ann.call(201, "POST", f"{clock}/points", {"coarse": 0, "fine": 0, "utc": "2026-03-01T00:00:00Z"})
    made = ann.call(201, "POST", "/keys", {"label": "dish", "password": ann.password})
    station = copy.copy(ann)
    station.headers = {"authorization": "Bearer " + json.loads(made)["key"]}

# However and whenever the server stopped, the backup has every file that it had accepted.
sheets, rng = {}, random.Random(1)
for stop in [signal.SIGTERM, signal.SIGINT, signal.SIGKILL]:
    check(stop, rng.random() / 10)

# package.stet lets an operator move the packets to another disk, and leave a link.
os.environ["MORE_DATA"] = str(Path("live/data/store").rename("other-disk").resolve())
Path("live/data/store").symlink_to(os.environ["MORE_DATA"])
check(signal.SIGTERM, 0)

# A restore never mixes its files with those of other data.
assert subprocess.run(["sh", "-c", f"backup=../other-disk\n{RESTORE}"], cwd="live").returncode != 0
assert not Path("live/data/begun").exists()

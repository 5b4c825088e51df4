#!/usr/bin/env python3
"""Checks that long seasons with lossy links are played promptly."""
import os
import subprocess

# Each season takes a few seconds. One whose links never rest takes well over a minute.
DAYS, SECONDS = 120, 40


def totals(lines):
    return subprocess.run(
        [os.environ["PROGRAM"], "play", "-"], input="\n".join(lines),
        capture_output=True, text=True, check=True, timeout=SECONDS,
    ).stdout.splitlines()[-1]


def backlog(loss):
    """Town and a depot stay linked, and write more than the truck can carry."""
    yield "radio town\nradio depot\nradio truck room 8 share 6\nradio camp"
    yield f"1 00:00 meet town depot {DAYS}d loss {loss}%"
    for day in range(1, DAYS + 1):
        yield from [f"{day} 06:00 send town camp", f"{day} 06:00 send depot camp"] * 30
        yield f"{day} 08:00 meet depot truck 20m\n{day} 12:00 meet truck camp 20m"


def crowd(loss):
    """Fifty packs spend each night together, with no mail."""
    yield from (f"radio pack{a}" for a in range(50))
    for day in range(1, DAYS + 1):
        for a in range(50):
            yield from (f"{day} 19:00 meet pack{a} pack{b} 10h loss {loss}%" for b in range(a))


for loss in 30, 70:
    assert totals(backlog(loss)).startswith("Delivered 714 of 7,200 messages")

# At 99%, some greeting is still to get through in every minute of the night.
for loss in 1, 99:
    assert totals(crowd(loss)).startswith("Delivered 0 of 0 messages")

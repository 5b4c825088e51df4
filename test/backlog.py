#!/usr/bin/env python3
"""Checks that a great many messages are reported promptly, whatever becomes of them."""
import os
import subprocess

# Each season takes a second or two. A search of the backlog for each message takes minutes.
MESSAGES, SECONDS = 400_000, 30

OUTCOMES = {
    "": "Not delivered, and still held by town",
    "1 07:00 wipe town": "Not delivered, and no copy is left",
    "1 07:00 meet town camp 1m": "Delivered in 1h 0m by town > camp",
}


def play(events, *options):
    return subprocess.run(
        [os.environ["PROGRAM"], "play", "-", *options], input="radio town\nradio camp\n" + events,
        capture_output=True, text=True, check=True, timeout=SECONDS,
    ).stdout


for ending, outcome in OUTCOMES.items():
    report = play("1 06:00 send town camp\n" * MESSAGES + ending)
    assert report.count(f"  {outcome}\n") == MESSAGES, outcome

# Each message has a deadline of its own, and they come in a scrambled order.
lengths = (n * 7919 % MESSAGES + 1 for n in range(MESSAGES))
report = play("".join(f"1 06:00 urgent town camp {m}m\n" for m in lengths) + "300 06:00 wipe camp")
assert report.count("town dropped it at its deadline\n") == MESSAGES
assert "Urgent: delivered 0 of 400,000. 400,000 missed.\n" in report

# One is written in each minute, and the last 100 days' are still held at the end.
times = (f"{m // 1440 + 1} {m // 60 % 24}:{m % 60:02}" for m in range(MESSAGES))
report = play("".join(f"{at} send town camp\n" for at in times), "--expire", "100d")
assert report.count("still held by town\n") == 144_000
assert report.endswith("Ordinary: delivered 0 of 400,000. 256,000 missed.\n")

# A truck takes its share of the batch, and still has room for the message behind it.
report = play(
    "radio truck room 8 share 6\nradio pack\n1 05:00 meet truck camp 1m\n1 05:00 meet truck pack 1m\n"
    + "1 06:00 send town camp\n" * MESSAGES
    + "1 06:00 send town pack\n1 07:00 meet town truck 10m\n1 08:00 meet truck pack 1m"
)
assert report.count("still held by town, truck\n") == 6
assert report.count("Delivered in 2h 0m by town > truck > pack\n") == 1

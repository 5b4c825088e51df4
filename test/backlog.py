#!/usr/bin/env python3
"""Checks that a great many messages are reported promptly, whatever becomes of them."""
import os
import subprocess

# Each season takes a second or two. A search of the backlog for each message takes minutes.
MESSAGES, SECONDS = 400_000, 30

OUTCOMES = {
    "": "Not delivered, and still held by town",
    "1 07:00 wipe town": "Not delivered, and no copy is left",
    "1 07:00 meet town camp 1m": "Delivered in 1h 0m by town > camp",
}

for ending, outcome in OUTCOMES.items():
    season = "radio town\nradio camp\n" + "1 06:00 send town camp\n" * MESSAGES + ending
    report = subprocess.run(
        [os.environ["PROGRAM"], "play", "-"],
        input=season, capture_output=True, text=True, check=True, timeout=SECONDS,
    ).stdout
    assert report.count(f"  {outcome}\n") == MESSAGES, outcome

#!/usr/bin/env python3
"""Checks that a season with a great many undelivered messages is reported promptly."""
import os
import subprocess

# This takes under a second. Work that grows with the square of the messages takes minutes.
MESSAGES, SECONDS = 400_000, 30

season = "radio town\nradio camp\n" + "1 06:00 send town camp\n" * MESSAGES
report = subprocess.run(
    [os.environ["PROGRAM"], "play", "-"],
    input=season, capture_output=True, text=True, check=True, timeout=SECONDS,
).stdout
assert report.count("  Not delivered, and still held by town\n") == MESSAGES

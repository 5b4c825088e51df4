#!/usr/bin/env python3
"""Plays a large season through the built program, and checks the paths that it prints."""
import os
import random
import re
import subprocess

CAMPS, PACKS_PER_CAMP, DAYS, MESSAGES_PER_DAY = 5, 8, 120, 50


def season():
    rng = random.Random(1)
    crews = [[f"camp{c}"] + [f"pack{c}.{p}" for p in range(PACKS_PER_CAMP)] for c in range(CAMPS)]
    radios = ["town"] + [f"truck{c}" for c in range(CAMPS)] + sum(crews, [])
    lines = [f"radio {name} room 60" for name in radios]

    def add(day, hour, action):
        lines.append(f"{day} {hour}:{rng.randrange(60):02} {action}")

    for day in range(1, DAYS + 1):
        for number, crew in enumerate(crews):
            add(day, 6, f"meet town truck{number} 30m loss 20%")
            add(day, 12, f"meet truck{number} {rng.choice(crew)} 20m loss 40%")
            for index, one in enumerate(crew):
                for other in crew[:index]:
                    add(day, 19, f"meet {one} {other} 10h")
        for _ in range(MESSAGES_PER_DAY):
            add(day, rng.randrange(24), "send {} {}".format(*rng.sample(radios, 2)))
        add(day, rng.randrange(24), f"off {rng.choice(radios)} 8h")
        if day % 10 == 0:
            add(day, 3, f"wipe {rng.choice(radios)}")
    return "\n".join(lines)


report = subprocess.run(
    [os.environ["PROGRAM"], "play", "-"], input=season(), capture_output=True, text=True, check=True
).stdout
*stories, totals = report.split("\n\n")
assert len(stories) == DAYS * MESSAGES_PER_DAY

delivered = 0
for story in stories:
    for giver_score, taker_score in re.findall(r"\((\d+)\) copied it to \S+ \((\d+)\)", story):
        assert int(giver_score) < int(taker_score) <= 10_000, story

    if arrival := re.search(r"Delivered in .* by (.*)", story):
        delivered += 1
        path = arrival[1].split(" > ")
        assert (path[0], path[-1]) == re.match(r"Message \d+, (\S+) to (\S+)", story).groups(), story
        assert re.findall(r"\* day \d+ \S+  (\S+)", story) == path[:-1], story
        assert re.findall(r"\* .* copied it to (\S+)", story) == path[1:-1], story

assert totals.startswith(f"Delivered {delivered:,} of {len(stories):,} messages"), totals
assert delivered > len(stories) / 2, totals
print(totals)

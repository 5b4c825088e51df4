#!/usr/bin/env python3
"""Plays a large season through the built program, and checks its report against itself."""
import os
import random
import re
import statistics
import subprocess

CAMPS, PACKS_PER_CAMP, DAYS, MESSAGES_PER_DAY = 5, 8, 120, 50


def season():
    rng = random.Random(1)
    crews = [[f"camp{c}"] + [f"pack{c}.{p}" for p in range(PACKS_PER_CAMP)] for c in range(CAMPS)]
    radios = ["town"] + [f"truck{c}" for c in range(CAMPS)] + sum(crews, [])
    lines = [f"radio {name} room 60" for name in radios]

    def add(day, hour, action):
        lines.append(f"{day} {hour}:{rng.randrange(60):02} {action}")

    for day in range(1, DAYS + 1):
        for number, crew in enumerate(crews):
            add(day, 6, f"meet town truck{number} 30m loss 20%")
            add(day, 12, f"meet truck{number} {rng.choice(crew)} 20m loss 40%")
            for index, one in enumerate(crew):
                for other in crew[:index]:
                    add(day, 19, f"meet {one} {other} 10h")
        for _ in range(MESSAGES_PER_DAY):
            add(day, rng.randrange(24), "send {} {}".format(*rng.sample(radios, 2)))
        add(day, rng.randrange(24), f"off {rng.choice(radios)} 8h")
        if day % 10 == 0:
            add(day, 3, f"wipe {rng.choice(radios)}")
    return "\n".join(lines)


def steps(story):
    """Returns the minute and the words of each line that has a time."""
    lines = re.findall(r"^  . day (\d+) (\d\d):(\d\d)  (.*)", story, re.MULTILINE)
    return [((int(d) * 24 + int(h)) * 60 + int(m), what) for d, h, m, what in lines]


def length(minutes):
    days = f"{minutes // 1440}d " if minutes >= 1440 else ""
    hours = f"{minutes // 60 % 24}h " if minutes >= 60 else ""
    return f"{days}{hours}{minutes % 60}m"


def holders(story):
    """Follows a message's lines, and returns the radios that are left with a copy."""
    (_, written), *later = steps(story)
    held = {written.removeprefix("written on ")}
    for _, what in later:
        if copied := re.search(r"copied it to (\S+)", what):
            assert what.split()[0] in held and copied[1] not in held, story
            held.add(copied[1])
        elif what.endswith("delivered it"):
            assert what.split()[0] in held, story
        else:
            held.remove(what.split()[0])
    return held


report = subprocess.run(
    [os.environ["PROGRAM"], "play", "-"], input=season(), capture_output=True, text=True, check=True
).stdout
*stories, totals = report.split("\n\n")
assert len(stories) == DAYS * MESSAGES_PER_DAY

waits = []
for story in stories:
    times = [at for at, _ in steps(story)]
    assert times == sorted(times), story
    held = holders(story)
    for giver_score, taker_score in re.findall(r"\((\d+)\) copied it to \S+ \((\d+)\)", story):
        assert int(giver_score) < int(taker_score) <= 10_000, story

    if arrival := re.search(r"Delivered in (.*) by (.*)", story):
        waits.append(next(at for at, what in steps(story) if "delivered it" in what) - times[0])
        assert arrival[1] == length(waits[-1]), story
        path = arrival[2].split(" > ")
        assert (path[0], path[-1]) == re.match(r"Message \d+, (\S+) to (\S+)", story).groups(), story
        assert re.findall(r"\* day \d+ \S+  (\S+)", story) == path[:-1], story
        assert re.findall(r"\* .* copied it to (\S+)", story) == path[1:-1], story
    elif still_held := re.search(r"Not delivered, and still held by (.*)", story):
        assert set(still_held[1].split(", ")) == held, story
    else:
        assert "Not delivered, and no copy is left" in story and not held, story

assert totals == (
    f"Delivered {len(waits):,} of {len(stories):,} messages, "
    f"with a median wait of {length(statistics.median_low(waits))}. "
    f"{report.count('copied it to'):,} handoffs to carriers, "
    f"{report.count('evicted it for'):,} evictions.\n"
), totals
assert len(waits) > len(stories) / 2, totals
print(totals)

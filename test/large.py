#!/usr/bin/env python3
"""Runs the built program on a camp far larger than a real one, in which every student has a twin."""

import random

from program import EXCUSED, PROBLEMS, TESTS, TOP, run

PAIRS = 1000
rng = random.Random(1)


def paper():
    if rng.random() < 0.05:
        return EXCUSED
    return [rng.randrange(TOP + 1) for _ in range(PROBLEMS)]


students = {}
for pair in range(PAIRS):
    students[f"a{pair}"] = students[f"b{pair}"] = [paper() for _ in TESTS]

sections = run(students, "--team", "7", "--reserves", str(2 * PAIRS))

# Twins can't be separated, so an odd team has one place left over.
selected, unresolved, *reserves = sections["Team of 7 by tied ranks"]
assert selected.count(",") == 5, selected
assert unresolved.startswith("UNRESOLVED, for the coaches to decide: 1 place among"), unresolved

# Everyone else is a reserve, and no student is called up before their twin.
numbers = {name: number for _, number, name, *_ in map(str.split, reserves)}
assert len(reserves) == len(numbers) == 2 * PAIRS - 6, len(reserves)
assert all(line.endswith("(tied, for the coaches to decide)") for line in reserves)
for pair in range(PAIRS):
    assert numbers.get(f"a{pair}") == numbers.get(f"b{pair}"), pair

# One of the first two will join the team, so the pairs below them are numbered 2, 4 and so on.
assert list(numbers.values())[:6] == ["1:", "1:", "2:", "2:", "4:", "4:"], reserves[:6]

for title in ["Standings by tied ranks", "Older standings, by scaling"]:
    standings = {}
    for line in sections[title][-2 * PAIRS :]:
        place, name, *rest = line.split()
        standings[name] = (place, rest)
    for pair in range(PAIRS):
        assert standings[f"a{pair}"] == standings[f"b{pair}"], (title, pair)

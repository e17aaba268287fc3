#!/usr/bin/env python3
"""Runs the built program on a camp far larger than a real one, in which every student has a twin."""

import os
import random
import subprocess

PAIRS, TESTS, PROBLEMS = 1000, 12, 3
rng = random.Random(1)


def paper():
    if rng.random() < 0.05:
        return ["excused"] * PROBLEMS
    return [str(rng.randrange(8)) for _ in range(PROBLEMS)]


rows = [["student"] + [f"T{test}:{n}" for test in range(TESTS) for n in range(PROBLEMS)]]
for pair in range(PAIRS):
    cells = [cell for _ in range(TESTS) for cell in paper()]
    rows += [[f"a{pair}"] + cells, [f"b{pair}"] + cells]

report = subprocess.run(
    [os.environ["PROGRAM"], "-", "--team", "7", "--reserves", str(2 * PAIRS)],
    input="\n".join(",".join(row) for row in rows),
    capture_output=True,
    text=True,
    check=True,
).stdout
sections = {part.splitlines()[0]: part.splitlines()[2:] for part in report.split("\n\n")}

# Twins can't be separated, so an odd team has one place left over.
selected, unresolved, *reserves = sections["Team of 7 by tied ranks"]
assert selected.count(",") == 5, selected
assert unresolved.startswith("UNRESOLVED, for the coaches to decide: 1 place among"), unresolved

# Everyone else is a reserve, and no student is called up before their twin.
numbers = {name: number for _, number, name, *_ in map(str.split, reserves)}
assert len(reserves) == len(numbers) == 2 * PAIRS - 6, len(reserves)
assert all(line.endswith("(tied, for the coaches to decide)") for line in reserves)
for pair in range(PAIRS):
    assert numbers.get(f"a{pair}") == numbers.get(f"b{pair}"), pair

# One of the first two will join the team, so the pairs below them are numbered 2, 4 and so on.
assert list(numbers.values())[:6] == ["1:", "1:", "2:", "2:", "4:", "4:"], reserves[:6]

for title in ["Standings by tied ranks", "Older standings, by scaling"]:
    standings = {}
    for line in sections[title][-2 * PAIRS :]:
        place, name, *rest = line.split()
        standings[name] = (place, rest)
    for pair in range(PAIRS):
        assert standings[f"a{pair}"] == standings[f"b{pair}"], (title, pair)

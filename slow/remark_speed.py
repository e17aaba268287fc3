#!/usr/bin/env python3
"""Times --remark 7 on 100 students, with 12 tests of three problems out of 7, and 60 absences.

It needs an optimized build, which the scripts in test/ don't always get:

    stet build && PROGRAM=tmp/main slow/remark_speed.py
"""

import os
import random
import subprocess
import time

STUDENTS, TESTS, PROBLEMS, ABSENCES = 100, 12, 3, 60
rng = random.Random(1)
papers = [(student, test) for student in range(STUDENTS) for test in range(TESTS)]
absent = set(rng.sample(papers, ABSENCES))


def run(draw_mark):
    rows = [["student"] + [f"T{test}:{n}" for test in range(TESTS) for n in range(PROBLEMS)]]
    rows.append(["out of"] + ["7"] * (TESTS * PROBLEMS))
    for student in range(STUDENTS):
        cells = [
            "excused" if (student, test) in absent else str(draw_mark())
            for test in range(TESTS)
            for _ in range(PROBLEMS)
        ]
        rows.append([f"s{student}"] + cells)

    start = time.monotonic()
    report = subprocess.run(
        [os.environ["PROGRAM"], "-", "--remark", "7"],
        input="\n".join(",".join(row) for row in rows),
        capture_output=True,
        text=True,
        check=True,
    ).stdout
    seconds = time.monotonic() - start
    print(f"{seconds:.2f} s")
    assert "Changes to the team" in report and "Had they sat it" in report, report
    assert seconds < 5, seconds


run(lambda: rng.randrange(8))

# If all the marks are the same, every tiebreak is needed, and most re-marks are listed.
run(lambda: 3)

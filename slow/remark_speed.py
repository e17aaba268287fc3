#!/usr/bin/env python3
"""Times --remark 7 on 100 students, with 12 tests of three problems out of 7, and 60 absences.

It needs an optimized build, which the scripts in test/ don't always get:

    stet build && PROGRAM=tmp/main slow/remark_speed.py
"""

import random
import sys
import time
from pathlib import Path

sys.path.insert(0, str(Path(__file__).resolve().parent.parent / "test"))

from program import EXCUSED, PROBLEMS, TESTS, TOP, run

STUDENTS, ABSENCES = 100, 60
rng = random.Random(1)
students = [f"s{number}" for number in range(STUDENTS)]
absent = set(rng.sample([(student, test) for student in students for test in TESTS], ABSENCES))


def time_remarks(draw_mark):
    def paper(student, test):
        return EXCUSED if (student, test) in absent else [draw_mark() for _ in range(PROBLEMS)]

    sheet = {student: [paper(student, test) for test in TESTS] for student in students}
    start = time.monotonic()
    sections = run(sheet, "--remark", "7", has_top_marks=True)
    seconds = time.monotonic() - start
    print(f"{seconds:.2f} s")
    assert "Changes to the team" in sections["Papers to re-mark"][0], sections
    assert "Had they sat it" in sections["Missed papers"][0], sections
    assert seconds < 5, seconds


time_remarks(lambda: rng.randrange(TOP + 1))

# If all the marks are the same, every tiebreak is needed, and most re-marks are listed.
time_remarks(lambda: 3)

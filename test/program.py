"""Runs the built program, $PROGRAM, on a made-up camp, for the scripts here and in slow/."""

import os
import subprocess

TESTS = [f"T{number}" for number in range(12)]
PROBLEMS, TOP = 3, 7
EXCUSED = ["excused"] * PROBLEMS


def run(students, *options, has_top_marks=False):
    """Takes each student's papers by name, as a list of marks or EXCUSED for each of the TESTS.

    Returns the lines of each section of the report, by its title.
    """
    headings = [f"{test}:{problem}" for test in TESTS for problem in range(PROBLEMS)]
    rows = [["student"] + headings]
    for name, papers in students.items():
        rows.append([name] + [cell for paper in papers for cell in paper])
    if has_top_marks:
        rows.append(["out of"] + [TOP] * len(headings))

    report = subprocess.run(
        [os.environ["PROGRAM"], "-", *options],
        input="\n".join(",".join(map(str, row)) for row in rows),
        capture_output=True,
        text=True,
        check=True,
    ).stdout
    sections = [part.splitlines() for part in report.split("\n\n")]
    return {lines[0]: lines[2:] for lines in sections}

#!/usr/bin/env python3
"""Runs --remark 7 on 100 students, and then enters totals that it lists and runs again."""

import random
import re

import program
from program import EXCUSED, PROBLEMS, TESTS, TOP

STUDENTS, ABSENCES = 100, 60
rng = random.Random(1)
students = [f"s{number}" for number in range(STUDENTS)]
papers = [(student, test) for student in students for test in TESTS]
totals = {paper: rng.randrange(PROBLEMS * TOP + 1) for paper in papers}
for paper in rng.sample(papers, ABSENCES):
    totals[paper] = None


def cells(total):
    if total is None:
        return EXCUSED
    return [min(TOP, max(0, total - TOP * problem)) for problem in range(PROBLEMS)]


def run(totals, *options):
    """Returns each section's lines, split into cells. Top marks are only given with options."""
    sheet = {student: [cells(totals[student, test]) for test in TESTS] for student in students}
    sections = program.run(sheet, *options, has_top_marks=bool(options))
    return {
        title: [re.split("  +", line.strip()) for line in lines]
        for title, lines in sections.items()
    }


def verdicts(sections):
    return {row[1]: row[-1] for row in sections["Standings by tied ranks"][2:]}


plain, report = run(totals), run(totals, "--remark", "7")
for title in ["Standings by tied ranks", "Older standings, by scaling"]:
    assert report[title] == plain[title], title

now = verdicts(report)
remarks, missed = report["Papers to re-mark"][1:], report["Missed papers"][1:]
assert remarks and missed

# Each line takes a whole run, so this takes twenty of them, from small changes to large ones.
for student, test, total, marks, changes in remarks[:: 1 + len(remarks) // 20]:
    assert totals[student, test] == int(total), (student, test)
    after = verdicts(run({**totals, (student, test): int(total) + int(marks)}))
    moved = [f"{name} ({after[name]})" for name in now if after[name] != now[name]]
    assert changes == ", ".join(moved), (student, test, marks)

for student, test, _, ranges in missed:
    for span, verdict in (part.split() for part in ranges.split(", ")):
        for total in span.split("-"):
            after = verdicts(run({**totals, (student, test): int(total)}))
            assert after[student] == verdict, (student, test, total)

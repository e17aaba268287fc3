"""The camp's older scoring: total each paper, and scale each test by its top score.

A test is a list with one total for each student, or None for a student who was excused.
Scores are exact fractions, so that rounding can't make or break a tie.
"""

from bisect import bisect_right
from fractions import Fraction


def total(marks):
    """Adds up the problem marks of one paper."""
    return sum(marks)


def scale(test):
    """Divides each total by the test's top score. If nobody scored, all who sat it get 0."""
    top = max((points for points in test if points is not None), default=0)
    return [None if points is None else Fraction(points, top or 1) for points in test]


def scores(tests, student_count):
    """Averages each student's scaled totals. A student who sat no test has no score."""
    scaled = [scale(test) for test in tests]
    averages = []
    for student in range(student_count):
        sat = [test[student] for test in scaled if test[student] is not None]
        averages.append(sum(sat) / len(sat) if sat else None)
    return averages


def places(averages):
    """Numbers the students from 1, best first. Equal scores share a place, as in 1, 2, 2, 4."""
    rising = sorted(score for score in averages if score is not None)
    return [
        None if score is None else 1 + len(rising) - bisect_right(rising, score)
        for score in averages
    ]

"""The Python side of older.stet. The scoring itself is in camp_scoring."""

import camp_scoring
from stet import Standing


def totals(papers):
    return [camp_scoring.total(marks) for marks in papers]


def basis_points(score):
    """Rounds half up, as the rest of the report does."""
    return (score * 20_000 + 1) // 2


def standings(tests, student_count):
    scores = camp_scoring.scores(tests, student_count)
    return [
        None if score is None else Standing(place, basis_points(score))
        for score, place in zip(scores, camp_scoring.places(scores))
    ]

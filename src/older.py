"""The Python side of older.stet. The scoring itself is in camp_scoring."""

import camp_scoring


def totals(papers):
    return [camp_scoring.total(marks) for marks in papers]

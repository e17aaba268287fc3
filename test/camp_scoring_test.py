#!/usr/bin/env python3
"""Tests the older Python module by itself."""

import sys
import unittest
from fractions import Fraction
from pathlib import Path

sys.dont_write_bytecode = True
sys.path.insert(0, str(Path(__file__).resolve().parent.parent / "python"))

from camp_scoring import places, scale, scores, total


class CampScoring(unittest.TestCase):
    def test_a_total_adds_the_marks(self):
        self.assertEqual(total([7, 0, 3]), 10)

    def test_a_test_is_scaled_by_its_top_score(self):
        self.assertEqual(scale([14, 7, None, 0]), [1, Fraction(1, 2), None, 0])

    def test_a_test_with_no_top_score(self):
        self.assertEqual(scale([0, None]), [0, None])
        self.assertEqual(scale([None, None]), [None, None])

    def test_an_absence_is_not_a_zero(self):
        self.assertEqual(scores([[10, 10, 10], [4, None, 0]], 3), [1, 1, Fraction(1, 2)])

    def test_a_student_who_sat_nothing_has_no_score(self):
        self.assertEqual(scores([[3, None]], 2), [1, None])
        self.assertEqual(scores([], 2), [None, None])

    def test_equal_scores_share_a_place(self):
        self.assertEqual(places([1, 5, None, 3, 3]), [4, 1, None, 2, 2])

    def test_rounding_does_not_break_a_tie(self):
        # As floats, 0.1 + 0.2 is more than 0.3 + 0.
        self.assertEqual(places(scores([[10, 1, 3], [10, 2, 0]], 3)), [1, 2, 2])


unittest.main()

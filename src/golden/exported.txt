Team of 6 by tied ranks
-----------------------
Selected: An; Bo; Li, Wei; Di; Cy; Fa

What each place depends on
--------------------------
A test is named if leaving it out changes the student's team place.
Student  Team      Secure  Formula  Tests, by tied ranks  Tests, by scaling
An       selected  yes     -        -                     -
Bo       selected  no      -        Day 2                 Day 2
Li, Wei  selected  yes     -        -                     -
Di       selected  yes     -        -                     -
Cy       selected  no      -        Day 1                 Day 1
Fa       selected  yes     -        -                     -
Ed       out       no      -        Day 1, Day 2          Day 1, Day 2

Places that depend on the formula
---------------------------------
None. Both formulas make the same selection.

With each test left out
-----------------------
Left out  Formula     Changes from that formula's selection
Day 1     tied ranks  Cy (out), Ed (selected)
Day 1     scaling     Cy (out), Ed (selected)
Day 2     tied ranks  Bo (no score), Ed (selected)
Day 2     scaling     Bo (no score), Ed (selected)

Closest decisions by tied ranks
-------------------------------
Ahead    Behind  Gap %  Decided by  Reversed without
Fa       Ed       6.67  score       Day 2
Cy       Ed       6.67  score       Day 1
Di       Ed      33.33  score       -
Li, Wei  Ed      33.33  score       -
Fa       Gu      33.33  score       -

Standings by tied ranks
-----------------------
Each test shows the total, and the rank in brackets.
Place  Student  Day 1    Day 2  Score %  Team
    1  An       9 (2)    7 (1)    86.67  selected
    2  Bo       excused  5 (3)    68.75  selected
    3  Li, Wei  14 (1)   3 (5)    66.67  selected
    4  Di       4 (4)    6 (2)    66.67  selected
    5  Cy       8 (3)    1 (7)    40.00  selected
    6  Fa       1 (6)    4 (4)    40.00  selected
    7  Ed       3 (5)    2 (6)    33.33  out
    8  Gu       0 (7)    0 (8)     6.67  out

Older standings, by scaling
---------------------------
Place  Student  Score %  Team
    1  An         82.14  selected
    2  Bo         71.43  selected
    2  Li, Wei    71.43  selected
    4  Di         57.14  selected
    5  Cy         35.71  selected
    6  Fa         32.14  selected
    7  Ed         25.00  out
    8  Gu          0.00  out

Rules
-----
Each test ranks the students who sat it by their totals. Tied students share
the average of their ranks. Rank r among n students earns n - r + 0.5 points
out of n. A score is the points earned, as a share of the points available.
Absences: an excused test adds to neither, so the student keeps the score
that their other tests give them. A student who sat no test has no score.
Tiebreaks: first the best share on one test, then the average mark per problem
sat. If a tie for the last place survives both, the coaches decide.
The older formula, scaling, divides each total by that test's top score, and
averages over the tests that the student sat. It has no tiebreaks.
Scores are compared exactly, and are only rounded for printing.

Team of 2 by tied ranks
-----------------------
Selected: An
UNRESOLVED, for the coaches to decide: 1 place among Bo, Cy

What each place depends on
--------------------------
A test is named if leaving it out changes the student's team place.
Student  Team        Secure  Formula  Tests, by tied ranks  Tests, by scaling
An       selected    yes     -        -                     -
Bo       unresolved  no      -        A, B                  A, B
Cy       unresolved  no      -        A, B                  A, B

Places that depend on the formula
---------------------------------
None. Both formulas make the same selection.

With each test left out
-----------------------
Left out  Formula     Changes from that formula's selection
A         tied ranks  Bo (out), Cy (selected)
A         scaling     Bo (out), Cy (selected)
B         tied ranks  Bo (selected), Cy (out)
B         scaling     Bo (selected), Cy (out)

Closest decisions by tied ranks
-------------------------------
Still tied after both tiebreaks: Bo, Cy
Ahead  Behind  Gap %  Decided by  Reversed without
An     Bo      12.50  score       B
Not listed: 3 more decisions just as close as the last. --closest 4 lists them.

Standings by tied ranks
-----------------------
Each test shows the total, and the rank in brackets.
Place  Student  A      B      Score %  Team
    1  An       3 (2)  3 (2)    62.50  selected
    2  Bo       4 (1)  1 (4)    50.00  unresolved
    2  Cy       1 (4)  4 (1)    50.00  unresolved
    4  Di       2 (3)  2 (3)    37.50  out

Older standings, by scaling
---------------------------
Place  Student  Score %  Team
    1  An         75.00  selected
    2  Bo         62.50  unresolved
    2  Cy         62.50  unresolved
    4  Di         50.00  out

Rules
-----
Each test ranks the students who sat it by their totals. Tied students share
the average of their ranks. Rank r among n students earns n - r + 0.5 points
out of n. A score is the points earned, as a share of the points available.
Absences: an excused test adds to neither, so the student keeps the score
that their other tests give them. A student who sat no test has no score.
Tiebreaks: first the best share on one test, then the average mark per problem
sat. If a tie for the last place survives both, the coaches decide.
The older formula, scaling, divides each total by that test's top score, and
averages over the tests that the student sat. It has no tiebreaks.
Scores are compared exactly, and are only rounded for printing.

Team of 1 by tied ranks
-----------------------
Selected: Al
Reserve 1: Bo
Reserve 2: Ed
Reserve 3: Di

What each place depends on
--------------------------
A test is named if leaving it out changes the student's team place.
Student  Team      Secure  Formula  Tests, by tied ranks  Tests, by scaling
Al       selected  yes     -        -                     -

Places that depend on the formula
---------------------------------
None. Both formulas make the same selection.

With each test left out
-----------------------
Left out  Formula     Changes from that formula's selection
T1        tied ranks  no change
T1        scaling     no change
T2        tied ranks  no change
T2        scaling     no change

Closest decisions by tied ranks
-------------------------------
Ahead  Behind  Gap %  Decided by  Reversed without
Al     Bo      40.00  score       -
Al     Ed      50.00  score       -
Al     Di      50.00  score       -
Al     Cy      60.00  score       -

Standings by tied ranks
-----------------------
Each test shows the total, and the rank in brackets.
Place  Student  T1     T2     Score %  Team
    1  Al       7 (1)  7 (1)    90.00  selected
    2  Bo       3 (3)  3 (3)    50.00  out
    3  Ed       6 (2)  1 (5)    40.00  out
    4  Di       0 (5)  5 (2)    40.00  out
    5  Cy       1 (4)  2 (4)    30.00  out

Older standings, by scaling
---------------------------
Place  Student  Score %  Team
    1  Al        100.00  selected
    2  Ed         50.00  out
    3  Bo         42.86  out
    4  Di         35.71  out
    5  Cy         21.43  out

Rules
-----
Each test ranks the students who sat it by their totals. Tied students share
the average of their ranks. Rank r among n students earns n - r + 0.5 points
out of n. A score is the points earned, as a share of the points available.
Absences: an excused test adds to neither, so the student keeps the score
that their other tests give them. A student who sat no test has no score.
Tiebreaks: first the best share on one test, then the average mark per problem
sat. If a tie for the last place survives both, the coaches decide.
The older formula, scaling, divides each total by that test's top score, and
averages over the tests that the student sat. It has no tiebreaks.
Scores are compared exactly, and are only rounded for printing.

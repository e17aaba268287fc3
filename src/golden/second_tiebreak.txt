Team of 1 by tied ranks
-----------------------
Selected: An

What each place depends on
--------------------------
A test is named if leaving it out changes the student's team place.
Student  Team      Secure  Formula  Tests, by tied ranks  Tests, by scaling
An       selected  no      matters  A                     A, B
Bo       out       no      matters  A                     A, B

Places that depend on the formula
---------------------------------
Student  By tied ranks       By scaling
An       selected (place 1)  unresolved (place 1)
Bo       out (place 2)       unresolved (place 1)

With each test left out
-----------------------
Left out  Formula     Changes from that formula's selection
A         tied ranks  An (no score), Bo (selected)
A         scaling     An (no score), Bo (selected)
B         tied ranks  no change
B         scaling     An (selected), Bo (no score)

Closest decisions by tied ranks
-------------------------------
Ahead  Behind  Gap %  Decided by                    Reversed without
An     Bo       0.00  tiebreak 2, mark per problem  A
An     Cy      50.00  score                         A

Standings by tied ranks
-----------------------
Each test shows the total, and the rank in brackets.
Place  Student  A        B        Score %  Team
    1  An       6 (1)    excused    75.00  selected
    2  Bo       excused  8 (1)      75.00  out
    3  Cy       1 (2)    1 (2)      25.00  out

Older standings, by scaling
---------------------------
Place  Student  Score %  Team
    1  An        100.00  unresolved
    1  Bo        100.00  unresolved
    3  Cy         14.58  out

Rules
-----
Each test ranks the students who sat it by their totals. Tied students share
the average of their ranks. Rank r among n students earns n - r + 0.5 points
out of n. A score is the points earned, as a share of the points available.
Absences: an excused test adds to neither, so the student keeps the score
that their other tests give them. A student who sat no test has no score.
Tiebreaks: first the best share on one test, then the average mark per problem
sat. If a tie for the last place survives both, the coaches decide.
The older formula, scaling, divides each total by that test's top score, and
averages over the tests that the student sat. It has no tiebreaks.
Scores are compared exactly, and are only rounded for printing.

Team of 1 by tied ranks
-----------------------
Selected: Bo
For the coaches to consider: Makeup separates nobody, so all who sat it earn 50% on it

What each place depends on
--------------------------
A test is named if leaving it out changes the student's team place.
Student  Team      Secure  Formula  Tests, by tied ranks  Tests, by scaling
Bo       selected  no      matters  B, C, Makeup          A
An       out       no      matters  B, C, Makeup          A

Places that depend on the formula
---------------------------------
Student  By tied ranks       By scaling
Bo       selected (place 1)  out (place 2)
An       out (place 2)       selected (place 1)

With each test left out
-----------------------
Left out  Formula     Changes from that formula's selection
A         tied ranks  no change
A         scaling     An (out), Bo (selected)
B         tied ranks  Bo (out), An (selected)
B         scaling     no change
C         tied ranks  Bo (out), An (selected)
C         scaling     no change
Makeup    tied ranks  Bo (out), An (selected)
Makeup    scaling     no change

Closest decisions by tied ranks
-------------------------------
Ahead  Behind  Gap %  Decided by  Reversed without
Bo     An       1.52  score       B, C, Makeup
Bo     Cy      18.18  score       -
Bo     Di      50.00  score       -

Standings by tied ranks
-----------------------
Each test shows the total, and the rank in brackets.
Place  Student  A      B        C        Makeup   Score %  Team
    1  Bo       2 (3)  4 (1)    6 (1)    excused    68.18  selected
    2  An       7 (1)  excused  4 (2.5)  7 (1)      66.67  out
    3  Cy       4 (2)  1 (2.5)  4 (2.5)  excused    50.00  out
    4  Di       0 (4)  1 (2.5)  1 (4)    excused    18.18  out

Older standings, by scaling
---------------------------
Place  Student  Score %  Team
    1  An         88.89  selected
    2  Bo         76.19  out
    3  Cy         49.60  out
    4  Di         13.89  out

Rules
-----
Each test ranks the students who sat it by their totals. Tied students share
the average of their ranks. Rank r among n students earns n - r + 0.5 points
out of n. A score is the points earned, as a share of the points available.
Absences: an excused test adds to neither, so the student keeps the score
that their other tests give them. A student who sat no test has no score.
Tiebreaks: first the best share on one test, then the average mark per problem
sat. If a tie for the last place survives both, the coaches decide.
The older formula, scaling, divides each total by that test's top score, and
averages over the tests that the student sat. It has no tiebreaks.
Scores are compared exactly, and are only rounded for printing.

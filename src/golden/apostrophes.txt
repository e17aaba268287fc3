Team of 2 by tied ranks
-----------------------
Selected: Max, Sum Wai

What each place depends on
--------------------------
A test is named if leaving it out changes the student's team place.
Student  Team      Secure  Formula  Tests, by tied ranks  Tests, by scaling
Max      selected  no      -        Euler’s Sum           Euler’s Sum
Sum Wai  selected  no      -        Euler’s Sum           Euler’s Sum

Places that depend on the formula
---------------------------------
None. Both formulas make the same selection.

With each test left out
-----------------------
Left out     Formula     Changes from that formula's selection
Euler’s Sum  tied ranks  Max (no score), Sum Wai (no score)
Euler’s Sum  scaling     Max (no score), Sum Wai (no score)

Closest decisions by tied ranks
-------------------------------
Ahead    Behind  Gap %  Decided by  Reversed without
Sum Wai  D’Arcy  25.00  score       -
Max      D’Arcy  50.00  score       -
Sum Wai  O'Neil  50.00  score       -

Standings by tied ranks
-----------------------
Each test shows the total, and the rank in brackets.
Place  Student  Euler’s Sum  Score %  Team
    1  Max      7 (1)          87.50  selected
    2  Sum Wai  6 (2)          62.50  selected
    3  D’Arcy   4 (3)          37.50  out
    4  O'Neil   1 (4)          12.50  out

Older standings, by scaling
---------------------------
Place  Student  Score %  Team
    1  Max       100.00  selected
    2  Sum Wai    85.71  selected
    3  D’Arcy     57.14  out
    4  O'Neil     14.29  out

Rules
-----
Each test ranks the students who sat it by their totals. Tied students share
the average of their ranks. Rank r among n students earns n - r + 0.5 points
out of n. A score is the points earned, as a share of the points available.
Absences: an excused test adds to neither, so the student keeps the score
that their other tests give them. A student who sat no test has no score.
Tiebreaks: first the best share on one test, then the average mark per problem
sat. If a tie for the last place survives both, the coaches decide.
The older formula, scaling, divides each total by that test's top score, and
averages over the tests that the student sat. It has no tiebreaks.
Scores are compared exactly, and are only rounded for printing.

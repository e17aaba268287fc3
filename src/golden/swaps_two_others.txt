Team of 2 by tied ranks
-----------------------
Selected: Al, Bo

What each place depends on
--------------------------
A test is named if leaving it out changes the student's team place.
Student  Team      Secure  Formula  Tests, by tied ranks  Tests, by scaling  Re-mark
Al       selected  yes     -        -                     -                  -
Bo       selected  no      -        T2                    T2                 1
Cy       out       no      -        -                     -                  1
Ed       out       no      -        T2                    T2                 3
Di       out       no      -        -                     -                  3

Places that depend on the formula
---------------------------------
None. Both formulas make the same selection.

With each test left out
-----------------------
Left out  Formula     Changes from that formula's selection
T1        tied ranks  no change
T1        scaling     no change
T2        tied ranks  Bo (out), Ed (selected)
T2        scaling     Bo (out), Ed (selected)
T3        tied ranks  no change
T3        scaling     no change

Closest decisions by tied ranks
-------------------------------
Ahead  Behind  Gap %  Decided by  Reversed without
Bo     Cy       6.67  score       T2
Bo     Ed      10.00  score       T2
Bo     Di      20.00  score       -
Al     Cy      43.33  score       -

Papers to re-mark
-----------------
Student  Test  Total  Re-mark  Changes to the team
Bo       T3    1      -1       Bo (out), Cy (selected)
Cy       T3    1      +1       Bo (out), Cy (selected)
Al       T1    7      -2       Bo (out), Cy (selected)
Bo       T1    4      -2       Bo (out), Cy (selected)
Bo       T2    7      -3       Bo (out), Cy (selected)
Ed       T1    4      +3       Bo (out), Ed (selected)
Di       T1    3      +3       Bo (out), Di (selected)

Missed papers
-------------
None.

Standings by tied ranks
-----------------------
Each test shows the total, and the rank in brackets.
Place  Student  T1       T2       T3     Score %  Team
    1  Al       7 (1)    7 (1.5)  4 (1)    86.67  selected
    2  Bo       4 (3.5)  7 (1.5)  1 (4)    50.00  selected
    3  Cy       6 (2)    1 (4)    1 (4)    43.33  out
    4  Ed       4 (3.5)  0 (5)    3 (2)    40.00  out
    5  Di       3 (5)    4 (3)    1 (4)    30.00  out

Older standings, by scaling
---------------------------
Place  Student  Score %  Team
    1  Al        100.00  selected
    2  Bo         60.71  selected
    3  Ed         44.05  out
    4  Cy         41.67  out
    4  Di         41.67  out

Rules
-----
Each test ranks the students who sat it by their totals. Tied students share
the average of their ranks. Rank r among n students earns n - r + 0.5 points
out of n. A score is the points earned, as a share of the points available.
Absences: an excused test adds to neither, so the student keeps the score
that their other tests give them. A student who sat no test has no score.
Tiebreaks: first the best share on one test, then the average mark per problem
sat. If a tie for the last place survives both, the coaches decide.
The older formula, scaling, divides each total by that test's top score, and
averages over the tests that the student sat. It has no tiebreaks.
Scores are compared exactly, and are only rounded for printing.

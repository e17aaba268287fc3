Team of 2 by tied ranks
-----------------------
Selected: Cy, Di

What each place depends on
--------------------------
A test is named if leaving it out changes the student's team place.
Student  Team      Secure  Formula  Tests, by tied ranks  Tests, by scaling  Re-mark
Cy       selected  no      -        -                     -                  2
Di       selected  no      -        T1, T2                T1, T2             1
Al       out       no      -        T1                    T1                 1
Ed       out       no      -        T2                    T2                 -

Places that depend on the formula
---------------------------------
None. Both formulas make the same selection.

With each test left out
-----------------------
Left out  Formula     Changes from that formula's selection
T1        tied ranks  Di (out), Al (selected)
T1        scaling     Di (out), Al (selected)
T2        tied ranks  Di (out), Ed (selected)
T2        scaling     Di (out), Ed (selected)
T3        tied ranks  no change
T3        scaling     no change

Closest decisions by tied ranks
-------------------------------
Ahead  Behind  Gap %  Decided by             Reversed without
Di     Al       0.00  tiebreak 1, best test  T1, T2
Cy     Al      10.00  score                  T1
Di     Ed      20.00  score                  T2
Di     Bo      23.33  score                  -

Papers to re-mark
-----------------
Student  Test  Total  Re-mark  Changes to the team
Cy       T3    7      -1       Di (out), Al (selected)
Di       T1    7      -1       Di (out), Al (selected)
Al       T3    6      +1       Di (out), Al (selected)
Cy       T3    7      -2       Cy (out), Al (selected)
Di       T2    7      -2       Di (out), Al (selected)
Al       T2    5      +2       Di (out), Al (selected)

Missed papers
-------------
None.

Standings by tied ranks
-----------------------
Each test shows the total, and the rank in brackets.
Place  Student  T1     T2       T3     Score %  Team
    1  Cy       7 (2)  4 (3.5)  7 (1)    66.67  selected
    2  Di       7 (2)  7 (1)    2 (5)    56.67  selected
    3  Al       1 (4)  5 (2)    6 (2)    56.67  out
    4  Ed       7 (2)  0 (5)    3 (4)    36.67  out
    5  Bo       0 (5)  4 (3.5)  5 (3)    33.33  out

Older standings, by scaling
---------------------------
Place  Student  Score %  Team
    1  Cy         85.71  selected
    2  Di         76.19  selected
    3  Al         57.14  out
    4  Ed         47.62  out
    5  Bo         42.86  out

Rules
-----
Each test ranks the students who sat it by their totals. Tied students share
the average of their ranks. Rank r among n students earns n - r + 0.5 points
out of n. A score is the points earned, as a share of the points available.
Absences: an excused test adds to neither, so the student keeps the score
that their other tests give them. A student who sat no test has no score.
Tiebreaks: first the best share on one test, then the average mark per problem
sat. If a tie for the last place survives both, the coaches decide.
The older formula, scaling, divides each total by that test's top score, and
averages over the tests that the student sat. It has no tiebreaks.
Scores are compared exactly, and are only rounded for printing.

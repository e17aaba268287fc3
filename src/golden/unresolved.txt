Team of 2 by tied ranks
-----------------------
Selected: Al
UNRESOLVED, for the coaches to decide: 1 place among Bo, Cy
Excused from every test, for the coaches to consider: Di
For the coaches to consider: Di does worse excused from T2 than with a zero

What each place depends on
--------------------------
A test is named if leaving it out changes the student's team place.
Student  Team        Secure  Formula  Tests, by tied ranks  Tests, by scaling  Re-mark
Al       selected    yes     -        -                     -                  -
Bo       unresolved  no      -        -                     -                  1
Cy       unresolved  no      -        -                     -                  1

Places that depend on the formula
---------------------------------
None. Both formulas make the same selection.

With each test left out
-----------------------
Left out  Formula     Changes from that formula's selection
T1        tied ranks  no change
T1        scaling     no change
T2        tied ranks  no change
T2        scaling     no change

Closest decisions by tied ranks
-------------------------------
Still tied after both tiebreaks: Bo, Cy
Ahead  Behind  Gap %  Decided by  Reversed without
Al     Bo      50.00  score       -
Al     Cy      50.00  score       -

Papers to re-mark
-----------------
Student  Test  Total  Re-mark  Changes to the team
Bo       T1    6      -1       Bo (out), Cy (selected)
Bo       T1    6      +1       Bo (selected), Cy (out)
Bo       T2    0      +1       Bo (selected), Cy (out)
Cy       T1    6      -1       Bo (selected), Cy (out)
Cy       T1    6      +1       Bo (out), Cy (selected)
Cy       T2    0      +1       Bo (out), Cy (selected)

Missed papers
-------------
Student  Test  Team      Had they sat it
Di       T1    no score  0-5 out, 6-13 selected
Di       T2    no score  0-5 selected

Standings by tied ranks
-----------------------
Each test shows the total, and the rank in brackets.
Place  Student  T1       T2       Score %  Team
    1  Al       13 (1)   5 (1)      83.33  selected
    2  Bo       6 (2.5)  0 (2.5)    33.33  unresolved
    2  Cy       6 (2.5)  0 (2.5)    33.33  unresolved
    -  Di       excused  excused        -  no score

Older standings, by scaling
---------------------------
Place  Student  Score %  Team
    1  Al        100.00  selected
    2  Bo         23.08  unresolved
    2  Cy         23.08  unresolved
    -  Di             -  no score

Rules
-----
Each test ranks the students who sat it by their totals. Tied students share
the average of their ranks. Rank r among n students earns n - r + 0.5 points
out of n. A score is the points earned, as a share of the points available.
Absences: an excused test adds to neither, so the student keeps the score
that their other tests give them. A student who sat no test has no score.
Tiebreaks: first the best share on one test, then the average mark per problem
sat. If a tie for the last place survives both, the coaches decide.
The older formula, scaling, divides each total by that test's top score, and
averages over the tests that the student sat. It has no tiebreaks.
Scores are compared exactly, and are only rounded for printing.

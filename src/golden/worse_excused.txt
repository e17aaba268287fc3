Team of 5 by tied ranks
-----------------------
Selected: Al, Bo, Cy, Di, Flo
For the coaches to consider: T2 separates nobody, so all who sat it earn 50% on it
For the coaches to consider: Ed does worse excused from T2 than with a zero

What each place depends on
--------------------------
A test is named if leaving it out changes the student's team place.
Student  Team      Secure  Formula  Tests, by tied ranks  Tests, by scaling
Al       selected  yes     -        -                     -
Bo       selected  yes     -        -                     -
Cy       selected  yes     -        -                     -
Di       selected  yes     -        -                     -
Flo      selected  no      matters  T2                    T1
Ed       out       no      matters  T2                    T1

Places that depend on the formula
---------------------------------
Student  By tied ranks       By scaling
Flo      selected (place 5)  out (place 6)
Ed       out (place 6)       selected (place 2)

With each test left out
-----------------------
Left out  Formula     Changes from that formula's selection
T1        tied ranks  no change
T1        scaling     Ed (no score), Flo (selected)
T2        tied ranks  Flo (out), Ed (selected)
T2        scaling     no change

Closest decisions by tied ranks
-------------------------------
Ahead  Behind  Gap %  Decided by  Reversed without
Flo    Ed       2.27  score       T2
Di     Ed      20.45  score       -
Cy     Ed      29.55  score       -
Bo     Ed      38.64  score       -
Al     Ed      47.73  score       -

Missed papers
-------------
Student  Test  Team  Had they sat it
Ed       T2    out   0-7 selected

Standings by tied ranks
-----------------------
Each test shows the total, and the rank in brackets.
Place  Student  T1     T2       Score %  Team
    1  Al       7 (1)  0 (3)      72.73  selected
    2  Bo       6 (2)  0 (3)      63.64  selected
    3  Cy       5 (3)  0 (3)      54.55  selected
    4  Di       4 (4)  0 (3)      45.45  selected
    5  Flo      2 (6)  0 (3)      27.27  selected
    6  Ed       3 (5)  excused    25.00  out

Older standings, by scaling
---------------------------
Place  Student  Score %  Team
    1  Al         50.00  selected
    2  Bo         42.86  selected
    2  Ed         42.86  selected
    4  Cy         35.71  selected
    5  Di         28.57  selected
    6  Flo        14.29  out

Rules
-----
Each test ranks the students who sat it by their totals. Tied students share
the average of their ranks. Rank r among n students earns n - r + 0.5 points
out of n. A score is the points earned, as a share of the points available.
Absences: an excused test adds to neither, so the student keeps the score
that their other tests give them. A student who sat no test has no score.
Tiebreaks: first the best share on one test, then the average mark per problem
sat. If a tie for the last place survives both, the coaches decide.
The older formula, scaling, divides each total by that test's top score, and
averages over the tests that the student sat. It has no tiebreaks.
Scores are compared exactly, and are only rounded for printing.

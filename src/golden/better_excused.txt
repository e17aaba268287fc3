Team of 1 by tied ranks
-----------------------
Selected: Bo
For the coaches to consider: T2 separates nobody, so all who sat it earn 50% on it
For the coaches to consider: Bo does better excused from T2 than with full marks

What each place depends on
--------------------------
A test is named if leaving it out changes the student's team place.
Student  Team      Secure  Formula  Tests, by tied ranks  Tests, by scaling
Bo       selected  no      matters  T1, T2                -
Al       out       no      matters  T1, T2                T1
Cy       out       no      -        T1                    T1
Di       out       no      -        T1                    T1
Ed       out       no      -        T1                    T1
Flo      out       no      -        T1                    T1

Places that depend on the formula
---------------------------------
Student  By tied ranks       By scaling
Bo       selected (place 1)  out (place 2)
Al       out (place 2)       selected (place 1)

With each test left out
-----------------------
Left out  Formula     Changes from that formula's selection
T1        tied ranks  Bo (no score), Al (unresolved), Cy (unresolved), Di (unresolved), Ed (unresolved), Flo (unresolved)
T1        scaling     Al (unresolved), Cy (unresolved), Di (unresolved), Ed (unresolved), Flo (unresolved)
T2        tied ranks  Bo (out), Al (selected)
T2        scaling     no change

Closest decisions by tied ranks
-------------------------------
Ahead  Behind  Gap %  Decided by  Reversed without
Bo     Al       2.27  score       T1, T2
Bo     Cy      20.45  score       T1
Bo     Di      38.64  score       T1
Bo     Ed      38.64  score       T1
Bo     Flo     38.64  score       T1

Missed papers
-------------
Student  Test  Team      Had they sat it
Bo       T2    selected  0-7 out

Standings by tied ranks
-----------------------
Each test shows the total, and the rank in brackets.
Place  Student  T1     T2       Score %  Team
    1  Bo       6 (2)  excused    75.00  selected
    2  Al       7 (1)  7 (3)      72.73  out
    3  Cy       1 (3)  7 (3)      54.55  out
    4  Di       0 (5)  7 (3)      36.36  out
    4  Ed       0 (5)  7 (3)      36.36  out
    4  Flo      0 (5)  7 (3)      36.36  out

Older standings, by scaling
---------------------------
Place  Student  Score %  Team
    1  Al        100.00  selected
    2  Bo         85.71  out
    3  Cy         57.14  out
    4  Di         50.00  out
    4  Ed         50.00  out
    4  Flo        50.00  out

Rules
-----
Each test ranks the students who sat it by their totals. Tied students share
the average of their ranks. Rank r among n students earns n - r + 0.5 points
out of n. A score is the points earned, as a share of the points available.
Absences: an excused test adds to neither, so the student keeps the score
that their other tests give them. A student who sat no test has no score.
Tiebreaks: first the best share on one test, then the average mark per problem
sat. If a tie for the last place survives both, the coaches decide.
The older formula, scaling, divides each total by that test's top score, and
averages over the tests that the student sat. It has no tiebreaks.
Scores are compared exactly, and are only rounded for printing.

Team of 1 by tied ranks
-----------------------
Selected: An
Reserve 1: Bo
Excused from every test, for the coaches to consider: Ed
For the coaches to consider: Late separates nobody, so all who sat it earn 50% on it
For the coaches to consider: Easy separates nobody, so all who sat it earn 50% on it

What each place depends on
--------------------------
A test is named if leaving it out changes the student's team place.
Student  Team      Secure  Formula  Tests, by tied ranks  Tests, by scaling
An       selected  no      matters  A                     A, Late
Bo       out       no      matters  -                     A, Late
Cy       out       no      -        A                     A
Di       out       no      -        A                     A

Places that depend on the formula
---------------------------------
Student  By tied ranks       By scaling
An       selected (place 1)  out (place 2)
Bo       out (place 2)       selected (place 1)

With each test left out
-----------------------
Left out  Formula     Changes from that formula's selection
A         tied ranks  An (unresolved), Cy (unresolved), Di (unresolved)
A         scaling     Bo (no score), An (unresolved), Cy (unresolved), Di (unresolved)
Late      tied ranks  no change
Late      scaling     Bo (out), An (selected)
Later     tied ranks  no change
Later     scaling     no change
Easy      tied ranks  no change
Easy      scaling     no change

Closest decisions by tied ranks
-------------------------------
Ahead  Behind  Gap %  Decided by  Reversed without
An     Bo       2.50  score       -
An     Cy      20.00  score       -
An     Di      30.00  score       -

Missed papers
-------------
Student  Test  Team      Had they sat it
Bo       Late  out       0 out, 1-7 selected
Bo       Easy  out       0-7 out, 8-14 selected
Ed       A     no score  0-6 out, 7 selected
Ed       Late  no score  0 out, 1-7 selected
Ed       Easy  no score  0-7 out, 8-14 selected

Standings by tied ranks
-----------------------
Each test shows the total, and the rank in brackets.
Place  Student  A        Late     Later    Easy     Score %  Team
    1  An       7 (1)    0 (2)    excused  7 (2)      65.00  selected
    2  Bo       6 (2)    excused  excused  excused    62.50  out
    3  Cy       1 (3)    0 (2)    excused  7 (2)      45.00  out
    4  Di       0 (4)    0 (2)    excused  7 (2)      35.00  out
    -  Ed       excused  excused  excused  excused        -  no score

Older standings, by scaling
---------------------------
Place  Student  Score %  Team
    1  Bo         85.71  selected
    2  An         66.67  out
    3  Cy         38.10  out
    4  Di         33.33  out
    -  Ed             -  no score

Rules
-----
Each test ranks the students who sat it by their totals. Tied students share
the average of their ranks. Rank r among n students earns n - r + 0.5 points
out of n. A score is the points earned, as a share of the points available.
Absences: an excused test adds to neither, so the student keeps the score
that their other tests give them. A student who sat no test has no score.
Tiebreaks: first the best share on one test, then the average mark per problem
sat. If a tie for the last place survives both, the coaches decide.
The older formula, scaling, divides each total by that test's top score, and
averages over the tests that the student sat. It has no tiebreaks.
Scores are compared exactly, and are only rounded for printing.

Team of 2 by tied ranks
-----------------------
Selected: Cy, Ed
Reserve 1: Di
Reserve 2: Al
Excused from every test, for the coaches to consider: Bo

What each place depends on
--------------------------
A test is named if leaving it out changes the student's team place.
Student  Team      Secure  Formula  Tests, by tied ranks  Tests, by scaling
Cy       selected  yes     -        -                     -
Ed       selected  yes     -        -                     -

Places that depend on the formula
---------------------------------
None. Both formulas make the same selection.

With each test left out
-----------------------
Left out  Formula     Changes from that formula's selection
T1        tied ranks  no change
T1        scaling     no change
T2        tied ranks  no change
T2        scaling     no change

Closest decisions by tied ranks
-------------------------------
Ahead  Behind  Gap %  Decided by  Reversed without
Ed     Di      33.93  score       -
Cy     Di      33.93  score       -
Ed     Al      57.14  score       -

Standings by tied ranks
-----------------------
Each test shows the total, and the rank in brackets.
Place  Student  T1       T2       Score %  Team
    1  Cy       7 (1)    6 (2)      71.43  selected
    2  Ed       5 (2)    7 (1)      71.43  selected
    3  Di       4 (3)    excused    37.50  out
    4  Al       2 (4)    1 (3)      14.29  out
    -  Bo       excused  excused        -  no score

Older standings, by scaling
---------------------------
Place  Student  Score %  Team
    1  Cy         92.86  selected
    2  Ed         85.71  selected
    3  Di         57.14  out
    4  Al         21.43  out
    -  Bo             -  no score

Rules
-----
Each test ranks the students who sat it by their totals. Tied students share
the average of their ranks. Rank r among n students earns n - r + 0.5 points
out of n. A score is the points earned, as a share of the points available.
Absences: an excused test adds to neither, so the student keeps the score
that their other tests give them. A student who sat no test has no score.
Tiebreaks: first the best share on one test, then the average mark per problem
sat. If a tie for the last place survives both, the coaches decide.
The older formula, scaling, divides each total by that test's top score, and
averages over the tests that the student sat. It has no tiebreaks.
Scores are compared exactly, and are only rounded for printing.

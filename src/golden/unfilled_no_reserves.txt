Team of 3 by tied ranks
-----------------------
Selected: Al, Bo
Unfilled: 1 place, since too few students have a score
Reserves: nobody
Excused from every test, for the coaches to consider: Cy

What each place depends on
--------------------------
A test is named if leaving it out changes the student's team place.
Student  Team      Secure  Formula  Tests, by tied ranks  Tests, by scaling
Al       selected  yes     -        -                     -
Bo       selected  yes     -        -                     -

Places that depend on the formula
---------------------------------
None. Both formulas make the same selection.

With each test left out
-----------------------
Left out  Formula     Changes from that formula's selection
T1        tied ranks  no change
T1        scaling     no change
T2        tied ranks  no change
T2        scaling     no change

Closest decisions by tied ranks
-------------------------------
No student was chosen over another.

Standings by tied ranks
-----------------------
Each test shows the total, and the rank in brackets.
Place  Student  T1       T2       Score %  Team
    1  Al       7 (1)    3 (1)      75.00  selected
    2  Bo       5 (2)    2 (2)      25.00  selected
    -  Cy       excused  excused        -  no score

Older standings, by scaling
---------------------------
Place  Student  Score %  Team
    1  Al        100.00  selected
    2  Bo         69.05  selected
    -  Cy             -  no score

Rules
-----
Each test ranks the students who sat it by their totals. Tied students share
the average of their ranks. Rank r among n students earns n - r + 0.5 points
out of n. A score is the points earned, as a share of the points available.
Absences: an excused test adds to neither, so the student keeps the score
that their other tests give them. A student who sat no test has no score.
Tiebreaks: first the best share on one test, then the average mark per problem
sat. If a tie for the last place survives both, the coaches decide.
The older formula, scaling, divides each total by that test's top score, and
averages over the tests that the student sat. It has no tiebreaks.
Scores are compared exactly, and are only rounded for printing.

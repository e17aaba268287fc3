Team of 1 by tied ranks
-----------------------
Selected: nobody
Unfilled: 1 place, since too few students have a score
Reserves: nobody
Excused from every test, for the coaches to consider: An, Bo
For the coaches to consider: An does worse excused from A than with a zero
For the coaches to consider: Bo does worse excused from A than with a zero

What each place depends on
--------------------------
A test is named if leaving it out changes the student's team place.
Student  Team  Secure  Formula  Tests, by tied ranks  Tests, by scaling  Re-mark

Places that depend on the formula
---------------------------------
None. Both formulas make the same selection.

With each test left out
-----------------------
Left out  Formula     Changes from that formula's selection
A         tied ranks  no change
A         scaling     no change

Closest decisions by tied ranks
-------------------------------
No student was chosen over another.

Papers to re-mark
-----------------
None.

Missed papers
-------------
Student  Test  Team      Had they sat it
An       A     no score  0-7 selected
Bo       A     no score  0-7 selected

Standings by tied ranks
-----------------------
Each test shows the total, and the rank in brackets.
Place  Student  A        Score %  Team
    -  An       excused        -  no score
    -  Bo       excused        -  no score

Older standings, by scaling
---------------------------
Place  Student  Score %  Team
    -  An             -  no score
    -  Bo             -  no score

Rules
-----
Each test ranks the students who sat it by their totals. Tied students share
the average of their ranks. Rank r among n students earns n - r + 0.5 points
out of n. A score is the points earned, as a share of the points available.
Absences: an excused test adds to neither, so the student keeps the score
that their other tests give them. A student who sat no test has no score.
Tiebreaks: first the best share on one test, then the average mark per problem
sat. If a tie for the last place survives both, the coaches decide.
The older formula, scaling, divides each total by that test's top score, and
averages over the tests that the student sat. It has no tiebreaks.
Scores are compared exactly, and are only rounded for printing.

Team of 3 by tied ranks
-----------------------
Selected: An
UNRESOLVED, for the coaches to decide: 2 places among Bo, Cy, Di
Reserve 1: Bo (tied, for the coaches to decide)
Reserve 1: Cy (tied, for the coaches to decide)
Reserve 1: Di (tied, for the coaches to decide)
Reserve 2: Ed
Reserve 3: Fa

What each place depends on
--------------------------
A test is named if leaving it out changes the student's team place.
Student  Team        Secure  Formula  Tests, by tied ranks  Tests, by scaling
An       selected    no      -        A                     A
Bo       unresolved  no      -        A                     A
Cy       unresolved  no      -        A                     A
Di       unresolved  no      -        A                     A

Places that depend on the formula
---------------------------------
None. Both formulas make the same selection.

With each test left out
-----------------------
Left out  Formula     Changes from that formula's selection
A         tied ranks  An (no score), Bo (no score), Cy (no score), Di (no score)
A         scaling     An (no score), Bo (no score), Cy (no score), Di (no score)

Closest decisions by tied ranks
-------------------------------
Still tied after both tiebreaks: Bo, Cy, Di
Ahead  Behind  Gap %  Decided by  Reversed without
An     Bo      33.33  score       -
An     Cy      33.33  score       -
An     Di      33.33  score       -
Di     Ed      33.33  score       -
Cy     Ed      33.33  score       -
Not listed: 1 more decision just as close as the last. --closest 6 lists them.

Standings by tied ranks
-----------------------
Each test shows the total, and the rank in brackets.
Place  Student  A      Score %  Team
    1  An       7 (1)    91.67  selected
    2  Bo       5 (3)    58.33  unresolved
    2  Cy       5 (3)    58.33  unresolved
    2  Di       5 (3)    58.33  unresolved
    5  Ed       3 (5)    25.00  out
    6  Fa       1 (6)     8.33  out

Older standings, by scaling
---------------------------
Place  Student  Score %  Team
    1  An        100.00  selected
    2  Bo         71.43  unresolved
    2  Cy         71.43  unresolved
    2  Di         71.43  unresolved
    5  Ed         42.86  out
    6  Fa         14.29  out

Rules
-----
Each test ranks the students who sat it by their totals. Tied students share
the average of their ranks. Rank r among n students earns n - r + 0.5 points
out of n. A score is the points earned, as a share of the points available.
Absences: an excused test adds to neither, so the student keeps the score
that their other tests give them. A student who sat no test has no score.
Tiebreaks: first the best share on one test, then the average mark per problem
sat. If a tie for the last place survives both, the coaches decide.
The older formula, scaling, divides each total by that test's top score, and
averages over the tests that the student sat. It has no tiebreaks.
Scores are compared exactly, and are only rounded for printing.

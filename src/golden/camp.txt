Team of 4 by tied ranks
-----------------------
Selected: Amara, Bilal, Chen, Farah

What each place depends on
--------------------------
A test is named if leaving it out changes the student's team place.
Student  Team      Secure  Formula  Tests, by tied ranks  Tests, by scaling  Re-mark
Amara    selected  yes     -        -                     -                  -
Bilal    selected  yes     -        -                     -                  -
Chen     selected  yes     -        -                     -                  -
Farah    selected  no      matters  Final                 Geometry           1
Emil     out       no      -        Final                 -                  1
Dalia    out       no      matters  -                     Geometry           -

Places that depend on the formula
---------------------------------
Student  By tied ranks       By scaling
Farah    selected (place 4)  out (place 6)
Dalia    out (place 6)       selected (place 4)

With each test left out
-----------------------
Left out  Formula     Changes from that formula's selection
Algebra   tied ranks  no change
Algebra   scaling     no change
Geometry  tied ranks  no change
Geometry  scaling     Dalia (out), Farah (selected)
Mock      tied ranks  no change
Mock      scaling     no change
Final     tied ranks  Farah (out), Emil (selected)
Final     scaling     no change

Closest decisions by tied ranks
-------------------------------
Ahead  Behind  Gap %  Decided by  Reversed without
Farah  Emil     3.84  score       Final
Chen   Emil    15.00  score       -
Farah  Dalia   15.51  score       -
Farah  Goran   27.17  score       -
Bilal  Emil    36.45  score       -

Papers to re-mark
-----------------
Student  Test      Total  Re-mark  Changes to the team
Farah    Geometry  2      -1       Farah (out), Emil (selected)
Emil     Geometry  2      +1       Farah (out), Emil (selected)
Chen     Final     13     +2       Farah (out), Emil (selected)
Farah    Final     14     -2       Farah (out), Emil (selected)
Emil     Final     12     +2       Farah (out), Emil (selected)

Missed papers
-------------
Student  Test  Team      Had they sat it
Farah    Mock  selected  0-10 out, 11-21 selected

Standings by tied ranks
-----------------------
Each test shows the total, and the rank in brackets.
Place  Student  Algebra  Geometry  Mock      Final   Score %  Team
    1  Amara    21 (1)   7 (2)     19 (1)    16 (2)    86.67  selected
    2  Bilal    18 (2)   excused   17 (2)    18 (1)    84.78  selected
    3  Chen     16 (3)   3 (3)     15 (3)    13 (4)    63.33  selected
    4  Farah    12 (5)   2 (4.5)   excused   14 (3)    52.17  selected
    5  Emil     14 (4)   2 (4.5)   13 (4)    12 (5)    48.33  out
    6  Dalia    10 (6)   16 (1)    9 (7)     8 (7)     36.67  out
    7  Goran    9 (7)    1 (6)     10 (5.5)  9 (6)     25.00  out
    8  Hana     5 (8)    0 (7)     10 (5.5)  5 (8)     11.67  out

Older standings, by scaling
---------------------------
Place  Student  Score %  Team
    1  Bilal      91.73  selected
    2  Amara      83.16  selected
    3  Chen       61.53  selected
    4  Dalia      59.86  selected
    5  Emil       53.56  out
    6  Farah      49.14  out
    7  Goran      37.93  out
    8  Hana       26.05  out

Rules
-----
Each test ranks the students who sat it by their totals. Tied students share
the average of their ranks. Rank r among n students earns n - r + 0.5 points
out of n. A score is the points earned, as a share of the points available.
Absences: an excused test adds to neither, so the student keeps the score
that their other tests give them. A student who sat no test has no score.
Tiebreaks: first the best share on one test, then the average mark per problem
sat. If a tie for the last place survives both, the coaches decide.
The older formula, scaling, divides each total by that test's top score, and
averages over the tests that the student sat. It has no tiebreaks.
Scores are compared exactly, and are only rounded for printing.

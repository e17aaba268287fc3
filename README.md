# Selection test standings

`standings` helps the coaches of an olympiad camp choose a team from tests of unequal difficulty. It totals each paper with the camp's older Python module, and then selects twice: by tied ranks, and by the older scaling to each test's top score. It repeats both selections with each test left out, shows which places depend on the formula or on one test, and lists the closest decisions.

## Running it
Building needs Python 3.11 or later and a C compiler. Ship all of out/, which includes Python.

    stet release -o out/standings
    out/standings examples/camp.csv --team 4

The report begins like this, and [examples/report.txt](examples/report.txt) has all of it.

    Team of 4 by tied ranks
    -----------------------
    Selected: Amara, Bilal, Chen, Farah

    What each place depends on
    --------------------------
    A test is named if leaving it out changes the student's team place.
    Student  Team      Secure  Formula  Tests, by tied ranks  Tests, by scaling
    Amara    selected  yes     -        -                     -
    Bilal    selected  yes     -        -                     -
    Chen     selected  yes     -        -                     -
    Farah    selected  no      matters  Final                 Geometry
    Emil     out       no      -        Final                 -
    Dalia    out       no      matters  -                     Geometry

`--team N` is the team's size (6 by default), and `--closest N` is how many close decisions to list (5). A sheet named `-` is read from standard input. The exit code is 0 for a report, even one with an unresolved tie, 1 for a mistake in the sheet, 2 for a bad option or an unreadable file, and 3 if the report couldn't be written.

A hundred students and 12 tests take about 0.1 s. The time grows with the square of each, so 5,000 students take about 15 s.

## The sheet
It's a CSV file in UTF-8, with a row for each student, and a column headed `TEST:PROBLEM` for each problem.

    student,Algebra:1,Algebra:2,Geometry:1,Geometry:2
    Amara,7,7,7,0
    Bilal,7,4,excused,

A mark is a whole number. For an absence with permission, write `excused` in any of that test's cells and leave the rest blank. For one without permission, enter zeros. Any other blank is refused.

## The rules
Every report ends with these, so that they're published with the standings.

- **Tied ranks.** Each test ranks the students who sat it by their totals, and tied students share the average of their ranks. Rank r among n students earns n − r + ½ points out of n. A score is the points earned, as a share of the points available.
- **Absences.** An excused test adds to neither, so the student keeps the score that their other tests give them. A student who sat no test has no score.
- **Tiebreaks.** First the best share on one test, and then the average mark per problem sat. If a tie for the last place survives both, it's reported as unresolved, for the coaches to decide.
- **The older formula** divides each total by that test's top score, and averages over the tests that the student sat. It has no tiebreaks. It's in python/camp_scoring.py.

Scores are compared as exact fractions, and are only rounded for printing.

## What's proved
These hold for the selection by tied ranks, with all the tests or with one left out, given the totals that Python returns. src/rules.stet states the rules for the proofs.

- Scores, tiebreaks and the order of places follow the rules above.
- Students with identical totals and absences get the same score, place and verdict.
- An excused absence leaves a student's score and tiebreaks just as if that test had never been held.
- Nobody stands below a student who sat the same tests and never outscored them.
- Students who are still tied after both tiebreaks get the same verdict.

These hold for both formulas, whatever places Python returns.

- The team is never too large, and nobody is selected unless all who stand higher are.
- Students who share a place are all selected if they all fit, and are all unresolved if there's room for only some.
- A place is called secure exactly when the student is selected in every selection that was made.

## What's only tested
- Reading the sheet, which includes refusing blank and mistyped cells.
- All of the Python: the totals, and the older formula's scores and places, including its handling of absences and identical marks. Each call is checked as it runs for the number of answers and their ranges.
- That each test is left out once, which tests and formula a place is said to depend on, the closest decisions, and the printed report.

Both selections, their repeats and what each place depends on are compared with a plain model on generated camps.

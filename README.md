# Selection test standings

`standings` helps the coaches of an olympiad camp choose a team from tests of unequal difficulty. It totals each paper with the camp's older Python module, and then selects twice: by tied ranks, and by the older scaling to each test's top score. It repeats both selections with each test left out, shows which places depend on the formula or on one test, and lists the closest decisions.

## Running it
Building needs Python 3.11 or later and a C compiler. Ship all of out/, which includes Python.

    stet release -o out/standings
    out/standings examples/camp.csv --team 4

The report begins like this, and [examples/report.txt](examples/report.txt) has all of it.

    Team of 4 by tied ranks
    -----------------------
    Selected: Amara, Bilal, Chen, Farah

    What each place depends on
    --------------------------
    A test is named if leaving it out changes the student's team place.
    Student  Team      Secure  Formula  Tests, by tied ranks  Tests, by scaling
    Amara    selected  yes     -        -                     -
    Bilal    selected  yes     -        -                     -
    Chen     selected  yes     -        -                     -
    Farah    selected  no      matters  Final                 Geometry
    Emil     out       no      -        Final                 -
    Dalia    out       no      matters  -                     Geometry

`--team N` is the team's size (6 by default), and `--closest N` is how many close decisions to list (5). A sheet named `-` is read from standard input. The exit code is 0 for a report, even one with an unresolved tie, 1 for a mistake in the sheet, 2 for a bad option or an unreadable file, 3 if the report couldn't be written, and 101 if the Python module breaks one of the rules that are checked on every run (below). A closed pipe, as with `| head`, ends it quietly with 141.

A hundred students and 12 tests take about 0.1 s. The time grows with the square of each, so 5,000 students take about 15 s. Memory stays near 20 MB unless hundreds tie at the cut: 5,000 students in just two ties take 500 MB.

## The sheet
It's a CSV file in UTF-8, with a row for each student, and a column headed `TEST:PROBLEM` for each problem.

    student,Algebra:1,Algebra:2,Geometry:1,Geometry:2
    Amara,7,7,7,0
    Bilal,7,4,excused,

A mark is a whole number. For an absence with permission, write `excused` in any of that test's cells and leave the rest blank. For one without permission, enter zeros. Any other blank is refused.

The headings alone define the tests, so **a mistyped heading makes an extra test**: `Algebar:3` is ranked by itself, with a whole test's weight. Check the tests that the standings name.

One row, anywhere below the header, may be named `out of`, as in `out of,7,7,7,7`. It gives each problem's top mark, from 1 to 100, and a mark above its top is then refused. A test's full marks are the sum of its tops.

## The rules
Every report ends with these, so that they're published with the standings.

- **Tied ranks.** Each test ranks the students who sat it by their totals, and tied students share the average of their ranks. Rank r among n students earns n − r + ½ points out of n. A score is the points earned, as a share of the points available.
- **Absences.** An excused test adds to neither, so the student keeps the score that their other tests give them. A student who sat no test has no score.
- **Tiebreaks.** First the best share on one test, and then the average mark per problem sat. If a tie for the last place survives both, it's reported as unresolved, for the coaches to decide.
- **The older formula** divides each total by that test's top score, and averages over the tests that the student sat. It has no tiebreaks. It's in python/camp_scoring.py.

Scores are compared as exact fractions, and are only rounded for printing.

## What's proved
The proofs cover the runs that finish, and rely on the checks of Python's answers in the next section. They start from the cells of each row, and stop at the values that the report is laid out from. src/rules.stet states the published rules for them.

**From the sheet to the totals**
- A mark comes only from a cell of digits, and is that number. An absence comes only from a test whose cells say `excused` at least once, and are otherwise blank.
- Each row's papers stay with its student when the rows are sorted, and no row that was read is lost.
- An excused paper becomes a missing total for that same student, and any other paper becomes the sum of its marks.

**By tied ranks,** with all the tests or with one left out
- Ranks, scores, tiebreaks and places follow the rules above.
- Students with identical totals and absences get the same score, place and verdict.
- An excused absence leaves a student's score and tiebreaks just as if that test had never been held.
- Nobody stands below a student who sat the same tests and never outscored them.
- Students who are still tied after both tiebreaks get the same verdict.

**By both formulas**
- The full selection is made from every test, and there's one repeat for each test, which lacks just that one. The older formula's places are Python's answer for those same tests.
- The team is never too large, and nobody is selected unless all who stand higher are.
- Students who share a place are all selected if they all fit, and are all unresolved if there's room for only some.
- A place depends on a test, or on the formula, exactly when changing that gains or loses the student a place, or a share in the tie for one.
- A place is secure exactly when the student is selected in every selection. A student is picked for the table of what each place depends on exactly when they're selected or unresolved in at least one.

**The closest decisions**
- Each pairs a selected student with the best who wasn't selected, or a student who is out with the last who isn't. Every such pair is found before `--closest` cuts the list, so if several students tie for one side, each of them is paired.
- The student who is said to be ahead does stand higher, the gap is the difference between their scores, and the criterion is the first on which they differ.
- No decision comes after one that's less close.
- A repeat reverses a decision exactly when the other student is then ahead, or is the only one of the two with a score. That includes every repeat which gives them a place, or a share in the tie for one, that the first student doesn't get.

**The command** makes the report from the sheet that it read and the options that were given. If it exits with 0, other than for `--help`, it has printed all of that report and nothing else.

## What's checked on every run
Nothing is proved about the Python. If one of these checks fails, the command stops with exit code 101 and prints no report.

- Each total is the sum of that paper's marks.
- By the older formula, students with identical totals and absences have the same score and place.
- A student has an older score exactly if they sat a test. It's from 0 to 100%, and its place is at least 1.
- An excused student's older score, to the two decimals that are printed, is the same as in the repeat without that test.

## What's only tested
- Splitting the sheet into rows and cells, trimming them, grouping the columns into tests, and refusing repeated names. Also that a valid sheet is accepted, and gets a report.
- That the older formula's scores are the right ones, and that its places follow them. So under that formula, it's only tested that nobody stands below a student who never outscored them.
- The report's text: putting each name and value in the right line and column, rounding, collecting the tests under "Reversed without", and counting the decisions that aren't listed.
- That no closest decision is listed twice, and the order of tied students and of equally close decisions.

A plain model, in src/model.tests and src/model_report.tests, shares no logic with the program. Both selections, their repeats, the closest decisions and every line of the report before its closing rules are compared with it on thousands of drawn camps. Those have up to nine students, and up to five tests of up to three problems. test/large.py runs the built program on 2,000 students.

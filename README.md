# Selection test standings

`standings` helps the coaches of an olympiad camp choose a team from several tests of unequal difficulty, when some students have missed a test with permission. It chooses the team by the students' ranks on each test. It then shows which places would change under the camp's older formula, without one of the tests, or after a re-mark.

## Choosing a team
### 1. Write the sheet
Save the marks as a CSV file in UTF-8. The first column is headed `student`, and each problem has a column headed `TEST:PROBLEM`.

    student,Algebra:1,Algebra:2,Geometry:1,Geometry:2
    Amara,7,7,7,0
    Bilal,7,4,excused,

A mark is a whole number. For an absence with permission, write `excused` in any of that test's cells and leave the rest blank. For one without permission, enter zeros. Any other blank is refused.

- **Separate the cells with commas.** A sheet with semicolons or tabs is refused for its first heading, even though that looks like `student`.
- **Check the headings, since a mistyped one makes an extra test.** `Algebar:3` is ranked by itself, with a whole test's weight. The standings name every test.
- **Leave out a spreadsheet's summaries.** The summary words are total, sum, average, mean, median and maximum. A row whose whole name is one of them is refused, so delete it, or give a student's fuller name. So is a column whose whole test or problem is one of them, such as `Algebra:Total`. A summary under any other name is read as a student or as marks.
- **Leave out a test that isn't marked yet, or that one student sat alone.** If all its totals are equal, everyone who sat it earns 50% on it, and that can change the team. The report warns that such a test separates nobody.
- **Spell each name one way.** `O’Neil` and `O'Neil` are the same name, so a second row is refused, but `ONeil` is a different student.

### 2. Run the program
Building it needs Stet, Python 3.11 or later, and a C compiler. These commands build it, and choose a team of four from [a sheet of eight students](examples/camp.csv). Without `--team`, the team has six places.

    stet release -o out/standings
    out/standings examples/camp.csv --team 4

### 3. Read the report
It begins like this, and [examples/report.txt](examples/report.txt) has all of it.

    Team of 4 by tied ranks
    -----------------------
    Selected: Amara, Bilal, Chen, Farah

    What each place depends on
    --------------------------
    A test is named if leaving it out changes the student's team place.
    Student  Team      Secure  Formula  Tests, by tied ranks  Tests, by scaling
    Amara    selected  yes     -        -                     -
    Bilal    selected  yes     -        -                     -
    Chen     selected  yes     -        -                     -
    Farah    selected  no      matters  Final                 Geometry
    Emil     out       no      -        Final                 -
    Dalia    out       no      matters  -                     Geometry

A place is *secure* if both formulas select the student, with all the tests and with any one left out. Farah's isn't: the older formula wouldn't select Farah, and nor would tied ranks without the Final.

The report goes on to the five closest decisions (`--closest N` changes how many) and the standings by both formulas. It ends with these rules, so that they're published too.

- **Tied ranks.** Each test ranks the students who sat it by their totals, and tied students share the average of their ranks. Rank r among n students earns n − r + ½ points out of n. A score is the points earned, as a share of the points available. Scores are compared exactly, and are only rounded for printing.
- **Absences.** An excused test adds to neither, so the student keeps the score that their other tests give them. A student who sat no test has no score.
- **Tiebreaks.** The best share on one test comes first, and then the average mark per problem sat. A tie for the last place that survives both is *unresolved*, and the coaches decide it.
- **The older formula,** scaling, divides each total by that test's top score, and averages over the tests that the student sat. It has no tiebreaks.

## Reserves
`--reserves N` names the next N students who have a score and weren't selected.

    out/standings examples/camp.csv --team 4 --reserves 2

They follow the team, in the order in which they'll be called up.

    Selected: Amara, Bilal, Chen, Farah
    Reserve 1: Emil
    Reserve 2: Dalia

If a selected student falls ill, call up the next reserve. Don't delete their row and run again, since that ranks every test afresh.

Tied reserves share a number and are all listed, even if that makes more than N, and the coaches decide among them. Students in an unresolved tie for the last place are all Reserve 1, since those whom the coaches don't pick are next in line.

## Re-marks and missed papers
Both need a row named `out of`, anywhere below the header, with each problem's top mark from 1 to 100. A mark above its top is then refused, and a test's full marks are the sum of its tops. This command adds the row to the example, and asks about re-marks of up to two marks. A sheet named `-` is read from standard input.

    (cat examples/camp.csv; echo "out of,7,7,7,7,7,7,7,7,7,7,7,7") | out/standings - --team 4 --remark 2

`--remark N` raises and lowers one paper at a time by 1 to N marks, between zero and full marks, and selects again by tied ranks. A student *moves* if they change between selected, unresolved and out. A change is listed if it moves someone whom no smaller change to that paper, in that direction, moves. Here are two of the example's lines, from [its whole report](src/golden/camp.txt).

    Student  Test      Total  Re-mark  Changes to the team
    Farah    Geometry  2      -1       Farah (out), Emil (selected)
    Chen     Final     13     +2       Farah (out), Emil (selected)

"What each place depends on" gains a column, `Re-mark`, with the fewest marks on anyone's paper that move each student. A place with a number there isn't secure. Re-marks of two papers at once aren't tried.

With or without `--remark`, each excused paper is tried at every total, and is listed if any of them moves that student. This never affects "secure". On a test where many tie, an absence can do better than full marks would have, or worse than a zero, and the report warns of each one that did.

    Student  Test  Team      Had they sat it
    Farah    Mock  selected  0-10 out, 11-21 selected

## What's proved, and what's only tested
The proofs start from the cells of each row and end with the answers. They cover the runs that finish, and rely on the checks of Python below. `stet prove --list-claims` prints them in full.

**These are proved.**
- A mark comes only from a cell of digits, and an absence only from `excused`. A row or column that's recognized as a summary is never scored.
- By tied ranks, the scores, tiebreaks and standings follow the rules above, and an excused student's score is as if that test had never been held. Students with identical totals and absences stand alike, and nobody stands below a student who sat the same tests and never outscored them.
- By either formula, the team is never too large, nobody is selected unless all who stand higher are, and a tie for the last place is left unresolved.
- A place is secure exactly when both formulas select the student, with all the tests and with any one left out, and no re-mark that was asked about moves them.
- Just the re-marks and missed papers described above are found, each with the outcome that a whole run would give by tied ranks. The closest decisions pair students across the cut, closest first.
- A test is found to separate nobody exactly when somebody sat it and its totals are all equal.
- No reserve is already selected, or comes before a student who stands higher. However an unresolved tie is settled, at least N reserves remain, if that many students with a score do. `--reserves` changes nothing else in the report.

**These are checked on every run,** since nothing is proved about the Python module, python/camp_scoring.py. Each total has to be the sum of its marks. By the older formula, students with identical totals and absences have to stand alike, and an excused test mustn't change the student's printed score. If a check fails, there's no report.

**These are only tested.**
- The program gets every row from the file, groups the columns into tests, and recognizes repeated names, summary words and the `out of` row. It accepts a valid sheet.
- The older formula's scores are right, and its standings follow them.
- The report prints each answer once, in the right place and order, and correctly rounded. It has every warning, and as many reserves and decisions as were asked for.

The tests compare the report with a plain model of the rules, src/model.tests and src/model_report.tests, on thousands of small camps. Scripts in test/ run the built program on camps of 100 and 2,000 students. Run `stet prove --thorough` and then `stet test --thorough --scripts` to check all of this.

## Running it elsewhere
Ship all of out/, which includes Python. [NOTES.md](NOTES.md) has the finer rules.

The exit code is 0 for a report, even one with an unresolved tie, and 1 for a mistake in the sheet. It's 2 for a bad option, an unreadable file or `--remark` without top marks, 3 if the report couldn't be written, 101 if a check of Python fails, and 141 for a closed pipe.

A hundred students and 12 tests take about 0.1 s, or about 2.5 s with `--remark 7`, which slow/remark_speed.py times. Without top marks, 5,000 students take about 10 s. With them, a camp of several hundred can take minutes.

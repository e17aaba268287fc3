# Selection test standings

`standings` helps the coaches of an olympiad camp choose a team from tests of unequal difficulty. It totals each paper with the camp's older Python module, and then selects twice: by tied ranks, and by the older scaling to each test's top score. It repeats both selections with each test left out, shows which places depend on the formula or on one test, and lists the closest decisions. Given the top marks, it also shows which re-marked or missed papers could change the team. It can name the reserves too.

## Running it
Building needs Python 3.11 or later and a C compiler. Ship all of out/, which includes Python.

    stet release -o out/standings
    out/standings examples/camp.csv --team 4

The report begins like this, and [examples/report.txt](examples/report.txt) has all of it.

    Team of 4 by tied ranks
    -----------------------
    Selected: Amara, Bilal, Chen, Farah

    What each place depends on
    --------------------------
    A test is named if leaving it out changes the student's team place.
    Student  Team      Secure  Formula  Tests, by tied ranks  Tests, by scaling
    Amara    selected  yes     -        -                     -
    Bilal    selected  yes     -        -                     -
    Chen     selected  yes     -        -                     -
    Farah    selected  no      matters  Final                 Geometry
    Emil     out       no      -        Final                 -
    Dalia    out       no      matters  -                     Geometry

`--team N` is the team's size (6 by default), and `--closest N` is how many close decisions to list (5). A sheet named `-` is read from standard input. The exit code is 0 for a report, even one with an unresolved tie, 1 for a mistake in the sheet, 2 for a bad option, an unreadable file or `--remark` without top marks, 3 if the report couldn't be written, and 101 if the Python module breaks one of the rules that are checked on every run (below). A closed pipe, as with `| head`, ends it quietly with 141.

Without top marks, a hundred students and 12 tests take about 0.1 s. The time grows with the square of each, so 5,000 students take about 10 s. Memory stays near 20 MB unless hundreds tie at the cut: 5,000 students in just two ties take 500 MB.

## The sheet
It's a CSV file in UTF-8, with a row for each student, and a column headed `TEST:PROBLEM` for each problem.

    student,Algebra:1,Algebra:2,Geometry:1,Geometry:2
    Amara,7,7,7,0
    Bilal,7,4,excused,

A mark is a whole number. For an absence with permission, write `excused` in any of that test's cells and leave the rest blank. For one without permission, enter zeros. Any other blank is refused.

The headings alone define the tests, so **a mistyped heading makes an extra test**: `Algebar:3` is ranked by itself, with a whole test's weight. Check the tests that the standings name.

In the names of students, tests and problems, `’`, `‘` and `ʼ` count as `'`, so a row for `O’Neil` after one for `O'Neil` is refused as a repeat. Names still print as typed. **Other spellings, such as `ONeil`, are different names.**

**Leave out a spreadsheet's summaries.** The *summary words* are total, sum, average, mean, median and maximum. A row whose whole name is one of them is refused, so delete it, or give a student's fuller name. `Max` and `Sum Wai` are students. A heading whose whole test or whole problem is one of them, such as `Algebra:Total`, is refused too, so delete that column. **A summary under any other name is read as a student or as marks.**

**Leave out a test that isn't marked yet, or that one student sat alone.** If all the totals on a test are equal, everyone who sat it earns 50% on it, whether for zeros or for full marks, and that can change the team. The team's section warns of each such test, with or without top marks.

    For the coaches to consider: Makeup separates nobody, so all who sat it earn 50% on it

One row, anywhere below the header, may be named `out of`, as in `out of,7,7,7,7`. It gives each problem's top mark, from 1 to 100, and a mark above its top is then refused. A test's full marks are the sum of its tops.

## Reserves
`--reserves N` names N reserves: the next students by tied ranks who have a score and weren't selected, in the order in which they'll be called up. It needs no top marks. If there's none, the line is `Reserves: nobody`.

    Selected: Amara, Bilal, Chen, Farah
    Reserve 1: Emil
    Reserve 2: Dalia

If a selected student falls ill, call up the next reserve. Don't delete their row and run again, since that ranks every test afresh.

A name never decides who is called up. Reserves who are still tied after both tiebreaks share a number, and a tie is listed whole, **even if that makes more than N.** There's no further tiebreak.

    Reserve 1: Bo
    Reserve 2: Cy (tied, for the coaches to decide)
    Reserve 2: Di (tied, for the coaches to decide)
    Reserve 4: Ed

Students in an unresolved tie for the last place are all Reserve 1, since those whom the coaches don't pick are next in line. The numbers below them don't count the places that the tie will fill, and everyone whose number is at most N is listed. So N reserves remain once it's settled, if there are that many. This is `--team 3 --reserves 3`:

    Selected: An
    UNRESOLVED, for the coaches to decide: 2 places among Bo, Cy, Di
    Reserve 1: Bo (tied, for the coaches to decide)
    Reserve 1: Cy (tied, for the coaches to decide)
    Reserve 1: Di (tied, for the coaches to decide)
    Reserve 2: Ed
    Reserve 3: Fa

## Which papers a place hangs on
Both of these need the `out of` row. They try another total for one paper at a time, and select afresh by tied ranks, with all the tests and both tiebreaks. A student *moves* if they change between selected, unresolved and out, where no score counts as out. [src/golden/camp.txt](src/golden/camp.txt) is the example's report with top marks and `--remark 2`.

**Papers to re-mark.** `--remark N` tries every paper that was sat, raised and lowered by 1 to N marks, between zero and full marks. It lists each change that moves someone whom no smaller change to that paper, in that direction, moves. One student's paper can swap two others, and a larger change can undo a smaller one.

    Student  Test      Total  Re-mark  Changes to the team
    Farah    Geometry  2      -1       Farah (out), Emil (selected)
    Chen     Final     13     +2       Farah (out), Emil (selected)

"What each place depends on" then gains a column, `Re-mark`, with the fewest marks that move each student. A place with a number there isn't secure. Re-marks of two papers at once aren't tried.

**Missed papers.** With or without `--remark`, each excused paper is tried at every total, and is listed if any of them moves that student. This never affects "secure".

    Student  Test  Team      Had they sat it
    Farah    Mock  selected  0-10 out, 11-21 selected

The team's section warns of each absence that did better than full marks would have, or worse than a zero.

Every total that's tried is a whole selection. With `--remark 7`, 100 students, 12 tests out of 21 and 60 absences take about 2.5 s, which slow/remark_speed.py checks. Twice the students take about 15 s, and 400 take 95 s. Without `--remark`, those 100 take 0.5 s, and 800 with as high a share of absences take a minute.

## The rules
Every report ends with these, so that they're published with the standings.

- **Tied ranks.** Each test ranks the students who sat it by their totals, and tied students share the average of their ranks. Rank r among n students earns n − r + ½ points out of n. A score is the points earned, as a share of the points available.
- **Absences.** An excused test adds to neither, so the student keeps the score that their other tests give them. A student who sat no test has no score.
- **Tiebreaks.** First the best share on one test, and then the average mark per problem sat. If a tie for the last place survives both, it's reported as unresolved, for the coaches to decide.
- **The older formula** divides each total by that test's top score, and averages over the tests that the student sat. It has no tiebreaks. It's in python/camp_scoring.py.

Scores are compared as exact fractions, and are only rounded for printing.

## What's proved
The proofs cover the runs that finish, and rely on the checks of Python's answers in the next section. src/rules.stet states the published rules for them.

The proofs start from the cells of each row, and end with the answers. **Getting every row from the file, and getting the answers onto the page, are only tested.** So "listed" below means that it's in the list which the report is meant to print.

A *place* is a position in the standings. A *verdict* is selected, unresolved, out or no score. A *repeat* is the selection made again with one test left out.

**From the sheet to the totals**
- A mark comes only from a cell of digits, and is that number. An absence comes only from a test whose cells say `excused` at least once, and are otherwise blank.
- Once a row is read as a student's, that student is never lost, and keeps their own papers.
- No student has a name that's recognized as a summary word, and no marks are read under a header that has one as a whole test or problem. Recognizing the words, however they're typed, is only tested.
- If a row is read as top marks, each is the number in its cell, no mark is above its top, and a test's full marks are their sum.
- An excused paper becomes a missing total for that same student, and any other paper becomes the sum of its marks.

**By tied ranks,** with all the tests or with one left out
- Ranks, scores, tiebreaks and places follow the rules above.
- Students with identical totals and absences get the same score, place and verdict.
- An excused student's own score and tiebreaks are just as if that test had never been held. Their place can still differ, since that test counts for the others.
- Nobody stands below a student who sat the same tests and never outscored them.
- Students who are still tied after both tiebreaks get the same verdict.
- A test earns the warning that it separates nobody exactly when somebody sat it and all its totals are equal. All who sat such a test do earn 50% on it.

**By both formulas**
- The team is chosen from every test, and each test has a repeat that lacks just that one. The older formula's places are Python's answer for those same tests.
- The team is never too large, and nobody is selected unless all who stand higher are.
- Students who share a place are all selected if they all fit, and are all unresolved if there's room for only some.
- A student's team place depends on a test exactly when leaving it out moves them between selected, unresolved and out. It depends on the formula exactly when changing the formula moves them.
- A team place is secure exactly when both formulas select the student, with all the tests and in every repeat, and no listed re-mark moves them. Re-marks count only with `--remark`, and missed papers never do.
- A student is listed under "What each place depends on" exactly when they're selected or unresolved in any of those selections, or a listed re-mark moves them.

**The closest decisions**
- Each pairs a selected student with the best who wasn't selected, or a student who is out with the last who isn't. Every such pair is found before `--closest` cuts the list, so if several students tie for one side, each of them is paired.
- The student who is said to be ahead does stand higher, the gap is the difference between their scores, and the criterion is the first on which they differ.
- No decision comes after one that's less close.
- A repeat reverses a decision exactly when the other student is then ahead, or is the only one of the two with a score. That includes every repeat in which the other student gets the better verdict.

**Re-marks and missed papers**
- The verdicts for each total that's tried are those that a whole run would give by tied ranks, with that total entered.
- A re-mark is listed exactly when it's of a paper that was sat, is within N marks and between zero and full marks, and moves someone whom no smaller change in that direction moves. None comes after a larger one.
- If a re-mark of up to N marks on any one paper would move a student, then that paper and that student are listed, and the student isn't secure. Their `Re-mark` is the fewest marks that move them.
- An excused paper is listed exactly when some total from zero to full marks moves its student, and it has their verdict for each of those totals.
- A listed paper earns a warning exactly when full marks give a worse verdict than the student has, or zero a better one.
- Top marks and `--remark` play no part in the scores, the places or the team by tied ranks. Python is asked only about the marks and totals.

**Reserves**
- A student is a reserve exactly when they have a score, weren't selected, and have a number of at most N. That's 1 in an unresolved tie. Otherwise it's one more than the count of such students who stand higher, less the places that an unresolved tie will fill. Nobody is listed twice, or after a student who stands lower.
- However the coaches settle an unresolved tie, at least N listed reserves remain, or else every remaining student with a score is listed.
- No reserve is already selected. Whoever stands higher than a reserve is selected, or is a reserve with a lower number.
- Whoever ties with a reserve is a reserve too, with the same number. A reserve is marked as tied exactly when they share their place.
- `--reserves` adds its lines at one point in the report, and changes nothing else.

**The command** makes the report from the text that it read and the options that were given. If it exits with 0, other than for `--help`, it has printed all of that report and nothing else.

## What's checked on every run
Nothing is proved about the Python. If one of these checks fails, the command stops with exit code 101 and prints no report.

- Each total is the sum of that paper's marks.
- By the older formula, students with identical totals and absences have the same score and place.
- A student has an older score exactly if they sat a test. It's from 0 to 100%, and its place is at least 1.
- An excused student's older score, to the two decimals that are printed, is the same as in the repeat without that test.

## What's only tested
- Reading the whole file, splitting it into rows and cells with none skipped, trimming them, grouping the columns into tests, telling the `out of` row from a student's, matching names and summary words, and refusing repeated names or a second such row. Also that a valid sheet is accepted, and gets a report.
- That the older formula's scores are the right ones, and that its places follow them. So under that formula, it's only tested that nobody stands below a student who never outscored them.
- That each part of the report prints the right answer, whole and in order. For example, that the team and the reserves come from tied ranks with all the tests, that `--reserves` and `--closest` list as many as were asked for, that every test is checked for a warning, and that `yes` is printed just for the secure places.
- The report's text: putting each line, name and value where it belongs, rounding, collecting the tests under "Reversed without", joining totals into ranges, and counting the decisions that aren't listed.
- That no closest decision is listed twice, and the order of tied students and of equally close decisions.
- That no re-mark or missed paper is listed twice, and the order of missed papers, of warnings and of re-marks of the same size.

A plain model, in src/model.tests and src/model_report.tests, shares no logic with the program. Both selections, their repeats, the closest decisions, the re-marks, the missed papers, the reserves and every line of the report before its closing rules are compared with it on thousands of drawn camps. Those have up to nine students, and up to five tests of up to three problems. test/large.py runs the built program on 2,000 students. test/enter_totals.py runs `--remark 7` on 100, and then enters totals that it lists and runs again.

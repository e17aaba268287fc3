# Reviews

## 2027-01-07, at c76d4cd
**No bug found.**

### What I tried
- All 15 given cases, and 2,000 drawn camps against a model of my own, written for this review. They had up to 14 students and 6 tests, with twins, many ties and absences, and shuffled rows and columns. The team, reserves, warnings, both standings, what each place depends on, re-marks, missed papers and the pairs of closest decisions all agreed.
- Odd sheets: a byte order mark, CR LF, stray quotes, blank rows, a sheet pasted twice, a row cut short, the largest marks, everyone excused, and names with commas, invisible characters or other scripts. Each gave the right report or a refusal with its line, apart from the gaps below.
- Bad and huge options, a link, a pipe, the report fed back in, a full disk, a closed pipe and a missing Python folder. In a copy, three faults put into the Python each stopped the run with 101 and no report.
- Size: 5,000 students, all as reserves, took 7 s. `--remark 7` on 100 took 1.8 s. I also ran 20,000 students, 200 tests, and tests out of 600.

### Gaps for the owner to decide
These follow README.md or NOTES.md, or aren't ruled out by them, but each could hurt a user. I saw each one, and the worst come first. A `/` separates a sheet's rows, and the team's size is 1 unless it's given.

1. **A column of totals can make a place falsely secure.** It doubles each paper, so `--remark 2` tries only one real mark. `student,A:1,A:Total,B:1,B:Total / out of,7,7,7,7 / An,5,5,2,2 / Bo,4,4,1,1` with `--remark 2` calls An secure. Without those columns An isn't, and has a `Re-mark` of 2. Such columns were accepted before there were re-marks. Should they be refused now?
2. **A missed paper that would change the team for others isn't shown.** `student,A:1,B:1 / out of,7,7 / An,0,5 / Bo,7,3 / Cy,excused,1` selects An, and "Missed papers" says `None.` Had Cy sat A, any total would have given the place to Bo. The tickets accept this limit, but the report doesn't mention it, so `None.` reads as "no absence matters".
3. **A slip in a heading can change the team.** `student,Algebra:1,Algebar:2 / An,7,0 / Bo,3,1 / Cy,4,2` selects Cy, where the right heading selects An. So does `Algebra:2:a`. The Turkish `Sınav` and `SINAV` are two tests as well. The coaches accepted this, and only the tables show it.
4. **An absence can beat full marks with no warning,** if there's no `out of` row. `student,A:1,B:1 / An,7,7 / Bo,6,excused / Cy,1,7 / Di,0,7 / Ed,0,7 / Fa,0,7` selects Bo over An, who came top on both. With the row, the report warns. The coaches kept the rule "since coaches now get these warnings", but the row is optional.
5. **An unresolved tie uses up the reserves.** `student,A:1 / An,7 / Bo,5 / Cy,5 / Di,5 / Ed,3 / Fa,1` with `--team 3 --reserves 3` names Bo, Cy and Di. Two of them will join the team, which leaves one reserve and not three, and Ed isn't named. That's the ticket's wording. Should the open places be added to N?
6. **Tied reserves have no order, and can be more than N.** That sheet with `--team 1 --reserves 1` has three lines that begin `Reserve 1`. It departs from the ticket, and is the open question in NOTES.md. I think it's right, since otherwise a name would decide between identical students.
7. **Top marks make a very large sheet slow.** 2,000 students and 12 tests, with 5% of the papers excused, take 2 s. With an `out of` row and no options, I stopped the run after 7 minutes. Only deleting the row turns the missed papers off, and that loses the check on marks. A camp of 100 isn't affected.
8. **Top marks under any other name become a student,** who takes a place. `student,A:1 / Max,7 / An,5 / Bo,3` with `--team 2` prints `Selected: Max, An`. `Out of:` and `out-of` are students too. The name is plain to see in the team.
9. **A sheet that's cut inside a row's last mark is accepted.** `student,A:1 / An,12 / Bo,13`, less its last digit and newline, selects An. A CSV file needn't end with a newline, so at most this could earn a warning.
10. **A pasted name with an invisible direction mark is refused,** such as `An` followed by U+200E. The message says that it's "blank or has a control character", and the coach can see neither. Other invisible characters, such as U+200B, are ignored.

The coaches have also settled that one strong paper can win a place: in `student,A:1,B:1,C:1 / An,6,7,7 / Bo,7,excused,excused / Cy,1,1,1` it's Bo's, and the report says that it isn't secure.

## 2027-01-07, second review, at e6e0619
**No bug found.** I looked where the review above didn't, and its ten gaps aren't repeated here.

### What I tried
- The release build, as README.md ships it: moved, reached through a link on the PATH, with no environment or an odd locale, beside Python files that have its modules' names, and 40 runs at once. Each gave the example's report. Renamed, or with its Python not executable, it stops with 2 and says why.
- Trouble during a run: Ctrl-C, a kill of the command or of its Python, a pause of 35 s in either, the sheet replaced, a slow pipe in or out, and closed standard streams. Each gave the whole report or a failing exit code. No kill left a process behind.
- 400 drawn camps of a real size, with 15 to 60 students and up to 10 tests, some of which nobody scored on or hardly anyone sat. I deleted each test's columns and ran again, and entered 1,570 listed re-marks and 2,252 ends of missed papers' ranges. I checked the printed scores by tied ranks, 33,422 closest decisions (gap, criterion, "Reversed without" and order) and the "Not listed" line against exact fractions. All agreed. Swapping the students' names changed no score, verdict, reserve or re-mark.
- 60 odd sheets, many as spreadsheets export them: other separators, encodings and line endings, cells of several lines, marks such as `7.0` or `٧`, and accents typed in two ways. None was misread, apart from the gaps below, and the refusals gave the right lines.
- The ticket's limit of five seconds for `--remark 7` on 100 students, with everyone tied, every mark zero, or half the papers excused. None took over 2.3 s. The largest `--remark` took 3.2 s.

### More gaps for the owner to decide
As above, these follow the written rules or aren't ruled out by them, but each could hurt a user. I saw each one, and the worst come first. A `/` separates a sheet's rows, and the team's size is 1 unless it's given.

11. **Full marks on a make-up test can cost a student their place.** `student,A:1,B:1,C:1 / An,7,excused,4 / Bo,2,4,6 / Cy,4,1,4 / Di,0,1,1` selects An. Add a column `Makeup:1`, with 7 for An and `excused` for the rest, and it selects Bo, just as if An had scored 0. Whoever sits a test alone earns 50% on it, whatever they write. The report names Makeup among the tests that the place depends on, but gives no warning, even with top marks. Should such a test be refused, or warned of?
12. **A row of averages can change the team without being in it.** `student,A:1,B:1,C:1 / out of,7,7,7 / An,6,7,4 / Bo,7,0,7 / Cy,5,6,3` selects An. Add a spreadsheet's last row of rounded averages, `Average,6,4,5`, and it selects Bo. Unlike in gap 8, the team's section shows nothing odd, and the top marks don't catch it.
13. **A test on which everyone has zero can change the team,** if anyone was excused from another. Add a column `D:1` of zeros to the first sheet of gap 11, as for a test that isn't marked yet, and it selects Bo in place of An. With `excused` in place of the zeros, it's An. Zeros are the natural way to get past the refusal of blanks, and README.md doesn't say to leave such a test out.
14. **"Secure" promises less than a coach may think, and the report never defines it.** `student,A:1,B:1 / out of,7,7 / An,5,5 / Bo,4,4` with `--remark 1` calls An secure. Re-read test A, take one mark from An and give one to Bo, and the place is unresolved. In `student,A:1,B:1,C:1 / out of,7,7,7 / An,7,7,excused / Bo,3,3,7 / Cy,2,2,6 / Di,0,0,5`, An is secure, yet would be out with anything under 6 on C. The tickets accept both limits, but only README.md tells a reader of them.
15. **The order of the reserves can hang on one mark, and no re-mark is listed.** `student,A:1,B:1 / out of,7,7 / An,7,7 / Bo,3,3 / Cy,3,2` with `--remark 1 --reserves 1` names Bo, and "Papers to re-mark" says `None.` With one mark less on A, Bo ties with Cy. The ticket asks for this, but the reserves are announced with the team, and their papers won't have been re-read.
16. **A student who is entered twice with different apostrophes takes two places.** `student,A:1 / O'Neil,7 / O’Neil,7 / Bo,3` with `--team 2` prints `Selected: O'Neil, O’Neil`. A repeat that differs in case or spacing is refused.
17. **A sheet with semicolons or tabs is refused for a misleading reason.** `student;A:1 / An;7`, which is how spreadsheets save CSV in many countries, gets `the first column has to be headed "student"`. To the coach it is, and neither the message nor README.md says in words that commas are needed.

# Notes

## Open questions
None.

## Rules that must always hold
1. Students with identical marks and absences get identical standings.
2. An excused absence is never scored as a zero.
3. A tie for the last place that survives all the tiebreaks goes to the coaches unresolved.
4. The team never has too many students, and nobody is chosen over a student who stands higher.
5. I never stand below someone who sat the same tests and never outscored me.
6. A place is only called secure if it holds under both formulas, and with any one test left out. Under `--remark N` it also has to survive every re-mark of up to N marks on any one paper, whoever wrote it.
7. A blank or mistyped cell is never taken for a mark or for an absence.
8. Each listed re-mark, and each range for a missed paper, is just what I'd get by entering that total and running again. No paper that could change the team within N marks is missing.
9. Top marks and `--remark` never change a score, a standing or the team.
10. No reserve is already selected, and nobody is called up before a student who stands higher.
11. `--reserves` changes nothing else in the report.
12. A row or column named by a summary word is never scored.
13. Every test that separates nobody gets its warning, and no other test does.
14. However the coaches settle an unresolved tie, at least N listed reserves remain, or else every remaining student with a score is listed.

## Other rules
- Names of students, tests and problems are compared and ordered without regard to case, invisible characters, the kind of apostrophe, surrounding spaces, or the kind and number of spaces between words. A repeated student or column is refused, and so is a name with a control character.
- The summary words are matched as names are. A row that's named by one is refused for that, whatever its cells hold.
- A heading that isn't of the form `TEST:PROBLEM` is refused for that, even if it's a bare `Total`.
- The headings alone define the tests, so a column `Algebra:Subtotal` is one more problem.
- A heading is split at its last colon, so `Algebra:1:a` belongs to a test named `Algebra:1`. Write a problem's parts as `Algebra:1a`.
- A test's columns needn't be side by side. Rows with only empty cells are skipped.
- A mark is at most 4,294,967,295. Half marks are refused, so a camp that gives them doubles every mark.
- The order of the rows changes nothing. Tied students are listed by name, which decides nothing.
- No least number of tests is asked for, so one strong paper can win a place. No allowance is made for who else was absent.
- On a test where many tie, an absence can do better than full marks, or worse than a zero. The rule stays, and with top marks the report warns of each such paper.
- The best-test tiebreak looks at all the tests that each student sat, so it favors those who sat more.
- No place is held for a student who is excused from every test. The report names them for the coaches.
- If too few students have a score, the spare places are reported as unfilled.
- The older formula weighs every problem alike. If nobody scores on a test, all who sat it get 0 for it.
- Leaving out a student's only test leaves them with no score. That changes their team place unless they were out already. So with just one test, no place is secure.
- The closest decisions pair each selected student with the best who wasn't selected, and each student who is out with the last who isn't. They're ordered by the gap in score, and then a later tiebreak counts as closer.
- Of two decisions that are just as close, one about a selected student comes first, and then the one whose students are listed nearer the cut. If `--closest` cuts the list among such decisions, the report says how many more there are.
- A decision is "reversed without" a test if the other student is then ahead, or is the only one of the two with a score. It isn't if they then tie.
- A row named `out of`, anywhere below the header, gives each problem's top mark, from 1 to 100. It's matched as names are, and isn't a student. A test's full marks are the sum of its tops.
- A bad top mark, a second `out of` row or a mark above its top is refused with its row's line. Marks are compared with their tops last, so any other mistake in the sheet is reported first. So is any mistake before `--remark` is refused for lack of the row.
- Another total is tried for one paper at a time, by tied ranks alone, with all the tests and both tiebreaks. A student *moves* if they change between selected, unresolved and out. No score counts as out.
- `--remark N` tries each paper that was sat, raised and lowered by 1 to N marks, within zero and full marks. A change is listed if it moves someone whom no smaller change to that paper, in that direction, moves. Its line names everyone it moves, in the order of the present standings.
- Re-marks are listed smallest first, then by standings, then in the sheet's order of tests, and then lowering before raising. `--closest` doesn't cut them.
- `Re-mark` is the fewest marks, on anyone's paper, that move a student. A student who has such a number is in the table of what each place depends on, and isn't secure.
- With top marks, each excused paper is tried at every total, and is listed if any of them moves that student. What it would do to other students isn't shown. Missed papers are listed by standings and then by test, are never re-marked, and never affect "secure".
- A test that nobody sat gets no warning. The warnings of tests that separate nobody are in the sheet's order of tests, after the students excused from every test and before the warnings about absences.
- The team's section ends with a warning for each missed paper on which full marks would give the student a worse verdict than they have, or a zero a better one.
- `--reserves N` lists every student who has a score, wasn't selected and has a number of at most N. With none, the line is `Reserves: nobody`. It needs no top marks.
- A reserve's number is one more than the number of reserves who stand higher, so after two who share 1 comes 3. Each tied reserve has their own line, which ends `(tied, for the coaches to decide)`.
- Students in an unresolved tie for the last place weren't selected, so they're all Reserve 1. Everyone below them has a number that's lower by the open places that the tie will fill. Those whom the coaches don't pick are called up before anyone else.
- The reserves follow the lines about the team's places, and come before the students excused from every test and the warnings. Being a reserve isn't a verdict: no table shows it, and a change among the reserves isn't a move.

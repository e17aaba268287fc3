# Notes

## Rules that must always hold
1. Students with identical marks and absences get identical standings.
2. An excused absence is never scored as a zero.
3. A tie for the last place that survives all the tiebreaks goes to the coaches unresolved.
4. The team never has too many students, and nobody is selected or called up before a student who stands higher.
5. Nobody stands below a student who sat the same tests and never outscored them.
6. A place is only called secure if it holds under both formulas, and with any one test left out. Under `--remark N` it also has to survive every re-mark of up to N marks on any one paper, whoever wrote it.
7. A blank or mistyped cell is never taken for a mark or an absence, and a row or column named by a summary word is never scored.
8. Each listed re-mark, and each range for a missed paper, is just what entering that total and running again would give. No paper that could change the team within N marks is missing.
9. Top marks and `--remark` never change a score, a standing or the team, and `--reserves` only adds its own lines to the report.
10. No reserve is already selected. However the coaches settle an unresolved tie, at least N listed reserves remain, or else every remaining student with a score is listed.
11. Every test that was sat and separates nobody gets its warning, and no other test does.

## Other rules
### The sheet
- Names of students, tests and problems, the summary words and `out of` are compared without regard to case, invisible characters, the kind of apostrophe (`'`, `’`, `‘` or `ʼ`), surrounding spaces, or the kind and number of spaces between words. Names are ordered that way too, and print as typed.
- A repeated student, column or `out of` row is refused, and so is a name with a control character.
- A heading is split at its last colon, so `Algebra:1:a` belongs to a test named `Algebra:1`. Write a problem's parts as `Algebra:1a`.
- A test's columns needn't be side by side. Rows with only empty cells are skipped.
- The order of the rows changes nothing. Tied students are listed by name, which decides nothing.
- A mark is at most 4,294,967,295. Half marks are refused, so a camp that gives them doubles every mark.
- A mistake in a row is refused with that row's line. A summary row is refused as a summary, whatever its cells hold. A mark above its top is reported only if there's no other mistake, and `--remark` without top marks only if the sheet has no mistake at all.

### The selection
- No least number of tests is asked for, so one strong paper can win a place. No allowance is made for who else was absent.
- The best-test tiebreak looks at all the tests that each student sat, so it favors those who sat more.
- No place is held for a student who is excused from every test. The report names them for the coaches. If too few students have a score, the spare places are reported as unfilled.
- The older formula weighs every problem alike. If nobody scores on a test, all who sat it get 0 for it.
- Having no score counts as being out, so leaving out a student's only test changes their team place unless they were out already. With just one test, no place is secure.
- A reserve's number is one more than the number of reserves who stand higher, so after two who share 1 comes 3. Below an unresolved tie, it's lower by the open places that the tie will fill. Everyone whose number is at most N is listed.

### The report
- The team's section has the team's places, the reserves, the students excused from every test, the tests that separate nobody in the sheet's order, and then the warnings about absences.
- Each tied reserve has their own line, which ends `(tied, for the coaches to decide)`. If there are no reserves, the line is `Reserves: nobody`. No table shows who is a reserve, and a change among the reserves isn't a move.
- "What each place depends on" lists everyone who is selected or unresolved by either formula, with all the tests or with one left out, and everyone whom a listed re-mark moves.
- The closest decisions pair each selected student with the best who wasn't selected, and each student who is out with the last who isn't. If several tie for a side, each is paired.
- Decisions are ordered by the gap in score, and then a later tiebreak counts as closer. Of two that are just as close, one about a selected student comes first, and then the one whose students are listed nearer the cut. If `--closest` cuts the list among such decisions, the report says how many more there are.
- A decision is "reversed without" a test if the other student is then ahead, or is the only one of the two with a score. It isn't if they then tie.
- Re-marks are listed smallest first, then by standings, then in the sheet's order of tests, and then lowering before raising. Each line names everyone it moves, in the order of the present standings. `--closest` doesn't cut them.
- Missed papers are listed by standings and then by test, and are never re-marked. What one would do to other students isn't shown. An absence does "better" or "worse" only if it changes whether the student is selected, unresolved or out.

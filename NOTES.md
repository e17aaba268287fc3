# Notes

## Open questions
SPEC.md is a brief, so these were decided here. The coaches should confirm them before they publish the rules.

1. **What is the rule for absences?** A missed test is left out of that student's score, and the student is left out of that test's ranking. No least number of tests is asked for, so one strong paper can win a place. The report then shows that the place depends on that test. The rule makes no allowance for who else was absent, so a test that the strongest students missed is easier to rank well on. It also lets an absence beat any paper, or lose to any paper, since a test on which many tie pulls those who sat it toward 50%:
   - *Better than full marks.* Six students score 7, 6, 1, 0, 0 and 0 on one test. The second is excused from the next, where all the others get full marks. He then takes the only place from the student who came top on both, and wouldn't have with full marks of his own.
   - *Worse than a zero.* Six students score 7, 6, 5, 4, 3 and 2 on one test. The fifth is excused from the next, where nobody scores. He then loses the fifth place to the sixth student, and would have kept it with a zero. So the absence isn't scored as a zero, but it can cost more than one.

   The alternative is to give an absent student a paper at their usual percentile on that test, and rank it with the others. That changes the published rules, so it's for the coaches to choose.
2. **What are the tiebreaks?** First the best percentile rank on any one test, and then the average mark per problem. A sum of marks isn't used, since it would count an absence as a zero. But the best test favors those who sat more tests, since they had more tries. The alternative is to compare the tied students on just the tests that they all sat.
3. **What if a student is excused from every test?** They have no score and no place, and the report names them for the coaches. The team is chosen from the others, even from those who scored nothing. The alternative is to hold a place open.
4. **How did the older module treat absences and ties?** It averages over the tests that a student sat, since "never scored as a zero" is taken to cover both formulas. It has no tiebreaks, and weighs every problem alike. Weights would need a change to the check on totals in src/older.stet too.
5. **Should "Reversed without" name a test without which the two students would tie?** It doesn't, since neither is then ahead. If that changes a team place, the other tables show it. The alternative is to name it, marked as a tie.
6. **Should the coaches have to list their tests?** The headings alone define them. So a mistyped `Algebar:3` is a test of its own, with a whole test's weight, and a column `Algebra:Total` is one more problem. The report's tables show the extra test or the larger totals, but nothing is refused.

## Rules that must always hold
1. Students with identical marks and absences get identical standings.
2. An excused absence is never scored as a zero.
3. A tie for the last place that survives all the tiebreaks goes to the coaches unresolved.
4. The team never has too many students, and nobody is chosen over a student who stands higher.
5. I never stand below someone who sat the same tests and never outscored me.
6. A place is only called secure if it holds under both formulas, and with any one test left out.
7. A blank or mistyped cell is never taken for a mark or for an absence.

## Other rules
- Names of students, tests and problems are compared without regard to case, invisible characters, surrounding spaces, or the kind and number of spaces between words. A repeated student or column is refused, and so is a name with a control character.
- A heading is split at its last colon, so `Algebra:1:a` belongs to a test named `Algebra:1`. Write a problem's parts as `Algebra:1a`.
- A test's columns needn't be side by side. Rows with only empty cells are skipped.
- A mark is at most 4,294,967,295. Half marks are refused, so a camp that gives them doubles every mark.
- The order of the rows changes nothing. Tied students are listed by name, which decides nothing.
- If too few students have a score, the spare places are reported as unfilled.
- By the older formula, if nobody scores on a test, all who sat it get 0 for it.
- Leaving out a student's only test leaves them with no score. That changes their team place unless they were out already. So with just one test, no place is secure.
- The closest decisions pair each selected student with the best who wasn't selected, and each student who is out with the last who isn't. They're ordered by the gap in score, and then a later tiebreak counts as closer.
- Of two decisions that are just as close, one about a selected student comes first, and then the one whose students are listed nearer the cut. If `--closest` cuts the list among such decisions, the report says how many more there are.
- A decision is "reversed without" a test if the other student is then ahead, or is the only one of the two with a score. It isn't if they then tie.

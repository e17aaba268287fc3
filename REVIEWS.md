# Reviews

## 2027-01-07, at c76d4cd
**No bug found.**

### What I tried
- All 15 given cases, and 2,000 drawn camps against a model of my own, written for this review. They had up to 14 students and 6 tests, with twins, many ties and absences, and shuffled rows and columns. The team, reserves, warnings, both standings, what each place depends on, re-marks, missed papers and the pairs of closest decisions all agreed.
- Odd sheets: a byte order mark, CR LF, stray quotes, blank rows, a sheet pasted twice, a row cut short, the largest marks, everyone excused, and names with commas, invisible characters or other scripts. Each gave the right report or a refusal with its line, apart from the gaps below.
- Bad and huge options, a link, a pipe, the report fed back in, a full disk, a closed pipe and a missing Python folder. In a copy, three faults put into the Python each stopped the run with 101 and no report.
- Size: 5,000 students, all as reserves, took 7 s. `--remark 7` on 100 took 1.8 s. I also ran 20,000 students, 200 tests, and tests out of 600.

### Gaps for the owner to decide
These follow README.md or NOTES.md, or aren't ruled out by them, but each could hurt a user. I saw each one, and the worst come first. A `/` separates a sheet's rows, and the team's size is 1 unless it's given.

1. **A column of totals can make a place falsely secure.** It doubles each paper, so `--remark 2` tries only one real mark. `student,A:1,A:Total,B:1,B:Total / out of,7,7,7,7 / An,5,5,2,2 / Bo,4,4,1,1` with `--remark 2` calls An secure. Without those columns An isn't, and has a `Re-mark` of 2. Such columns were accepted before there were re-marks. Should they be refused now?
2. **A missed paper that would change the team for others isn't shown.** `student,A:1,B:1 / out of,7,7 / An,0,5 / Bo,7,3 / Cy,excused,1` selects An, and "Missed papers" says `None.` Had Cy sat A, any total would have given the place to Bo. The tickets accept this limit, but the report doesn't mention it, so `None.` reads as "no absence matters".
3. **A slip in a heading can change the team.** `student,Algebra:1,Algebar:2 / An,7,0 / Bo,3,1 / Cy,4,2` selects Cy, where the right heading selects An. So does `Algebra:2:a`. The Turkish `Sınav` and `SINAV` are two tests as well. The coaches accepted this, and only the tables show it.
4. **An absence can beat full marks with no warning,** if there's no `out of` row. `student,A:1,B:1 / An,7,7 / Bo,6,excused / Cy,1,7 / Di,0,7 / Ed,0,7 / Fa,0,7` selects Bo over An, who came top on both. With the row, the report warns. The coaches kept the rule "since coaches now get these warnings", but the row is optional.
5. **An unresolved tie uses up the reserves.** `student,A:1 / An,7 / Bo,5 / Cy,5 / Di,5 / Ed,3 / Fa,1` with `--team 3 --reserves 3` names Bo, Cy and Di. Two of them will join the team, which leaves one reserve and not three, and Ed isn't named. That's the ticket's wording. Should the open places be added to N?
6. **Tied reserves have no order, and can be more than N.** That sheet with `--team 1 --reserves 1` has three lines that begin `Reserve 1`. It departs from the ticket, and is the open question in NOTES.md. I think it's right, since otherwise a name would decide between identical students.
7. **Top marks make a very large sheet slow.** 2,000 students and 12 tests, with 5% of the papers excused, take 2 s. With an `out of` row and no options, I stopped the run after 7 minutes. Only deleting the row turns the missed papers off, and that loses the check on marks. A camp of 100 isn't affected.
8. **Top marks under any other name become a student,** who takes a place. `student,A:1 / Max,7 / An,5 / Bo,3` with `--team 2` prints `Selected: Max, An`. `Out of:` and `out-of` are students too. The name is plain to see in the team.
9. **A sheet that's cut inside a row's last mark is accepted.** `student,A:1 / An,12 / Bo,13`, less its last digit and newline, selects An. A CSV file needn't end with a newline, so at most this could earn a warning.
10. **A pasted name with an invisible direction mark is refused,** such as `An` followed by U+200E. The message says that it's "blank or has a control character", and the coach can see neither. Other invisible characters, such as U+200B, are ignored.

The coaches have also settled that one strong paper can win a place: in `student,A:1,B:1,C:1 / An,6,7,7 / Bo,7,excused,excused / Cy,1,1,1` it's Bo's, and the report says that it isn't secure.

# Reviews

## 2027-01-08, at ab7eafd
One bug. Unless another is given, each plan below has 1,000 daily visitors, a rate of 30, an improvement of 10, two alternatives with equal shares and the first day 2026-12-01. Installs list the current page first.

### Bug: a second look from a later first day loses the caution that the plan was already complete
**Input**
1. Enter counts through 2026-12-21: 7,500 visitors each, and 2,300, 2,280 and 2,380 installs. It says "No clear winner. The plan is complete".
2. Amend the first day to 2026-12-08, which leaves out the first week.
3. Enter counts through 2026-12-21: 5,000 visitors each, and 1,500, 1,520 and 1,650 installs. Press `w`.

**The right answer.** Alternative 2 wins, with the caution "The counts through 2026-12-21 had already completed the original plan. Looking again after that raises the chance of a false winner." NOTES.md gives a caution "if earlier counts had already completed the original plan". The first counts did, they still stand, and the second aren't a correction of them.

**What it did.** The Results tab and summary.txt say "Winner: Alternative 2", with three ticks. They caution only that the plan was saved late and has an amendment. Nothing says that it had been completed, or speaks of a false winner, though the winner comes from choosing the days after seeing the result. The same happens if the first counts run further: through 2026-12-28, with 10,000 visitors each, and 3,050, 3,030 and 3,130 installs. If step 3's counts run through 2026-12-22, the caution is there.

### For the owner to decide
Each of these follows README.md or NOTES.md, and could still mislead a client.
1. **Taking back can hide a completed result.** Enter the ticket's counts B, which complete the plan with no clear winner, and take them back. Amend the first day to 2026-12-15, and enter winning counts through 2026-12-28. There's a winner, with the amendment's caution, and none about a second look.
2. **Counts with an earlier day lift the limit on an added alternative, even if they're taken back.** Enter counts through 2026-12-14 and take them back. A third alternative from 2026-12-02 is refused. Enter counts through 2026-12-01, take those back too, and it's accepted. It can then win on "21 of 21 full days", though it missed 13 of them, with no caution about a correction.
3. **An amendment can remove the caution for a late stop.** Winning counts through 2026-12-28 are cautioned as 14 days late. Amend the daily visitors to 500, and the same counts read "28 of 28 full days", with the amendment's caution in place of that one.
4. **Shares that ran but were never counted can be mixed in.** After counts through 2026-12-07, amend the traffic to 50 from 2026-12-08, and then back to equal shares from 2026-12-01. Totals through 2026-12-14 can win, if they pass the split.
5. **Small samples still promise 95% confidence.** With a rate of 1, an improvement of 1,000 and five alternatives at 10, 3 installs of 68 beat 31 of 3,060. README.md puts false winners at about 11% for that plan, but the form says 95%, and the results have no caution about it.
6. **Old folders keep a winner on too few days, under a ticked Duration** (rule 8). src/golden/added_late.json gives "14 of 14 full days" for a winner that ran for one, and it still wins on new counts through the next day.

### What was tried, with no other bug
All of it was on the built program, in a terminal.
- 60 random plans, with equal and unequal shares, against a separate calculation of the samples, weeks, intervals and verdict. The counts were exactly at the sample and the last day, or one short. Entering another set and taking it back changed each summary only by its one sentence.
- Taking back with no counts, until none stand, after a summary, after a failed split, from a window that's out of date, and where it's refused until the first day is put off. Other keys while the question is open.
- A tie, a last day that isn't over, no visitors, 10¹⁵ visitors, first days in the years 1 and 9999, time zones, pasted columns of numbers, an odd name, and terminals down to 2 by 2.
- 730 sets of counts for 100 pages, where each key that was timed took under half a second.
- A file that's cut short, empty, replaced or removed while open, a folder reached through a link or inside another, and a summary.txt that's a link.
- Earlier versions, built with today's toolchain (e7b408b and 4e1669b). Both refuse to open a folder with counts that this version saved, which is safer than README.md's warning that they'd judge counts that were taken back. Programs built at the time weren't available to try.

## 2027-01-08, at 1afcd8a
Two small bugs, from looking where the review above didn't. The code is the same, so its bug is still open. The plans and the order of the counts are as above.

### Bug: a window that opened on a new folder undoes the fields that another window saved
**Input**
1. Open two windows on a folder that has no plan yet.
2. In the first, type 1000, 30, 10 and 2. Leave the name, the traffic and the first day alone.
3. In the second, save the same numbers with the name "Spring" and the first day 2026-12-01. Enter counts through 2026-12-14: 5,000 visitors each, and 1,500, 1,520 and 1,700 installs. Alternative 2 wins.
4. In the first, press Ctrl-S, which is refused, and then press it again.

**The right answer.** After the refusal, the form has "Spring" and 2026-12-01, and the second save changes nothing. NOTES.md says "The plan's fields that weren't edited take that window's values."

**What it did.** The notice says "Its changes are now loaded, so check them", but the form still has no name and today's date, and shows nothing of the saved plan. The second save withdraws the winner, and adds an amendment that the client will always see: `Name: "Spring" → "". First day: 2026-12-01 → 2027-01-08.` If the second window saves a traffic of 50 and no counts, its name, traffic and first day are all replaced, with no record.

### Bug: Ctrl-U doesn't clear a field once the cursor has moved
**Input.** Press `p`, go to the daily visitors, which are 1000, and press ← twice. Press Ctrl-U, and type 500.

**The right answer.** 500, since README.md says of a field "Ctrl-U to clear it".

**What it did.** It cleared only as far as the cursor, so the field reads 50000. That's in plain view, and it may be README.md that should change.

### For the owner to decide
Each of these can be read as following NOTES.md, and could still mislead a client. The first matters more than either bug.
1. **A split that fails and is then evened out gives a false winner, with no caution about it.** Through 2026-12-07, enter 3,500, 2,500 and 1,500 visitors, and 700, 500 and 300 installs. The split fails. Through 2026-12-14, enter 5,000 visitors each, and 1,300, 1,500 and 1,700 installs. Every page had exactly 20% in the first week and 40% in the second. Yet Alternative 2 wins by +8.00 points, from +5.95 to +10.04, with "no sign of uneven traffic", and the summary never says that the split had failed. Rule 11 prevents this harm only when the shares are amended.
2. **Going back to a better day isn't cautioned as a second look.** Through 2026-12-21, 7,500 visitors each with 2,300, 2,280 and 2,380 installs complete the plan with no clear winner. Then enter 5,000 each with 1,500, 1,520 and 1,700, through 2026-12-14. Alternative 2 wins on "14 of 14 full days", and the client is told that counts were corrected, but nothing of a false winner. It needs no amendment, so try it when the earlier review's bug is fixed.
3. **A slip that was corrected still counts as completing the plan.** Through 2026-12-14, enter 4,600 visitors each, and then correct Alternative 2's to 4,500, which is short of the sample. Reach it through 2026-12-15. The results say "The counts through 2026-12-14 had already completed the original plan", though the corrected ones hadn't.
4. **Installs can rise by more than visitors, unremarked.** Through 2026-12-13, enter 4,700 visitors each, and 1,410, 1,420 and 1,400 installs. Through the next day, enter 5,000 each, and 1,500, 1,520 and 1,850, a slip for 1,580. Alternative 2 wins on 450 new installs from 300 new visitors.

### What was tried, with no other bug
All of it was on the built program, in a terminal.
- 100 random histories of 25 steps, which mixed counts, amendments, taking back and reopening. After each step, a separate model checked whether an amendment was refused, the verdict, the cautions for amendments, corrections and a late stop, and that every superseded summary was intact.
- Midnight passing while the form for counts is open, a folder that's locked for over 5 seconds, 60 kills at about the moment of a save, four signals while the question is open, and closing the terminal.
- 72 amendments from one extreme of the visitors, rate, improvement, alternatives and traffic to another.
- Folder names that are nested, long, accented or odd. A private experiment.json stays private after a save, and one that's a link out of the folder is refused.
- Numbers and dates in other notations, line breaks and escape codes pasted into a name or a reason, "buy" pasted on the results page, and a page that another window drops while its counts are being typed.

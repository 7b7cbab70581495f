# Notes

## Open questions about the spec
None.

## Rules that must always hold
1. No winner is declared before every page has its planned sample and the planned weeks are over.
2. No winner is declared when the traffic split fails its check.
3. My sample size is never rounded down, and my whole weeks are enough to collect it.
4. Once I've entered results, my original plan never changes. Every change appears beside it as an amendment.
5. No amendment gets me a winner sooner than the original plan allowed.
6. A winner is a page that the counts show to be better, allowing for how many alternatives I tried.
7. Counts and amendments that I've saved are never lost.
8. A folder that I've saved has the same sample, weeks and verdict when a later version opens it. This comes first, even where an earlier version named a winner on too few days.
9. An alternative that I add after entering counts never gets credit for a day that my last counts without it cover.
10. Once I've saved a change, `summary.txt` never shows the experiment as it was before, and no save destroys a summary.

## Other rules
- No amendment makes a winner easier to declare. Results must meet both the original plan and the plan as now amended: the larger sample, and the longer duration counted from the later start. An alternative that has counts can't be dropped. Only the latest amendment binds, so a stricter one can be taken back.
- A change before any counts replaces the plan, and the summary gives the day on which it was saved.
- The smallest improvement is relative: 10% on a rate of 30% means 33%. The form shows both rates.
- The error rates are fixed: 95% confidence across all comparisons, 80% power for each, and p < 0.001 to fail the traffic split.
- Counts are running totals from the first day, through a day between that and today. If it's amended, the first day is the later of the original and the amended one. Today doesn't count toward the duration, since it isn't over.
- The counts entered last are the ones that are judged. They're marked as a correction if their date isn't later than the last ones', or a total has gone down. Totals from a new first day are marked as that instead.
- A verdict is still given, with a caution, if the plan was amended or was saved after its first day, if counts were corrected, or if earlier counts had already completed the original plan.
- Every verdict on counts that run past the Duration check's last day has a caution, on the Results tab and in the summary. It says how many days past they run, counting the day that they run through even if it isn't over, and that unless those days were needed to reach the sample, choosing when to stop raises the chance of a false winner. A withheld verdict doesn't get it.
- Differences are shown while the verdict is withheld, and are marked provisional.
- Alternatives that tie for the highest rate are joint winners.
- An amendment that adds an alternative needs a first day after the day that the last counts entered without it run through. While it's in the plan, no amendment can bring the first day back before that. The form refuses either, says why, and gives the earliest first day allowed. An alternative that has no counts can be taken out again.
- Where an earlier version added an alternative too late, an amendment can keep the first day or put it off, but can't bring it back.
- After an alternative is added, there's no winner until new counts include it. After the first day moves, there's none until there are totals from that day.
- A save that changes the experiment first sets an existing `summary.txt` aside, unchanged, as `summary-superseded-N.txt`, with the lowest free N from 1. A notice names that file, and says to press `w`. If it can't be set aside, nothing is saved, a notice says so, and what was typed stays.
- A save that's refused, or changes nothing, leaves the summary alone. One that then meets a disk error puts it back if it can and the experiment is unchanged, and otherwise says where it is.
- `summary.txt` is written only when `w` is pressed, which replaces it. In it, a pasted tab is a space, and any other control character or direction mark is U+FFFD.
- If another window has saved meanwhile, a save or a summary is refused and that window's changes are loaded. What was typed stays, to be saved again, except for totals whose first day has moved. The plan's fields that weren't edited take that window's values.
- A plan has 1 to 99 alternatives, percentages have two decimal places at most, and visitors go up to 10¹⁵. A comma is accepted only between the thousands of a whole number.

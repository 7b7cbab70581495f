# Notes

## Open questions about the spec
None.

## Rules that must always hold
1. No winner is declared before every page has its planned sample and the planned weeks are over.
2. No winner is declared when the traffic split fails its check.
3. My sample size is never rounded down, and my whole weeks are enough to collect it. If an amended plan's traffic needs more weeks than the duration, I'm told how many.
4. Once I've entered results, my original plan never changes. Every change appears beside it as an amendment.
5. No amendment gets me a winner sooner than the original plan allowed.
6. A winner is a page that the counts show to be better, allowing for how many alternatives I tried.
7. Counts and amendments that I've saved are never lost.
8. A folder that I've saved has the same sample, weeks and verdict when a later version opens it. This comes first, even where an earlier version named a winner on too few days.
9. A verdict never rests on a day that my last counts without one of the alternatives cover, or that my last counts under other shares cover. That holds both for the last that I entered, even if I took them back, and for the last that stand. Rule 8 comes first where an earlier version added an alternative too late.
10. Once I've saved a change, `summary.txt` never shows the experiment as it was before, and no save destroys a summary.
11. No amendment changes whether counts that I've already entered pass the split.
12. No verdict rests on the figures of counts that I've taken back, and the summary never shows those figures.
13. Only the counts that I was asked about are ever taken back.
14. No verdict hides earlier counts that failed the split in its days, or completed the original plan, unless I replaced them or took them back.
15. Saving never undoes another window's value in a field that I didn't edit.

## Other rules

### The plan
- A plan has 1 to 99 alternatives, their traffic is 1 to 99%, percentages have two decimal places at most, and visitors go up to 10¹⁵. A plan that needs more than that on a page is refused, with the reason. A comma is accepted only between the thousands of a whole number.
- The form shows both the current and the improved rate. With unequal shares, it also shows both shares, both samples and the weeks that equal shares would take, which in an amendment allow for the original plan's samples and duration too. At 80 by 24, the field being typed in, the samples, the weeks, any warning of a small page and any refusal are visible together.
- A traffic that gives exactly equal shares is the same shares as blank, though it's kept as typed, and changing one to the other is listed as an amendment. Shares are shown to two decimals, with halves rounded up, but used exactly.
- A change before any counts have been entered replaces the plan, and the summary gives the day on which it was saved.
- Results must meet both the original plan and the plan as now amended: the larger of their samples for the current page, the larger of their samples for an alternative, and the longer duration. Only the latest amendment binds, so a stricter one can be undone, as can an alternative or shares that have no counts. An alternative that has counts can't be dropped.
- The extra weeks of rule 3 are given on the form, on the Plan tab and in the summary. The Duration check doesn't wait for them.

### The first day
- Totals and the duration run from the later of the original and the amended first day. Once that moves, or an alternative is added, there's no winner until there are new totals from that day, for every page.
- The first day has to stay after the counts that rule 9 names. Adding or taking out an alternative changes the shares too.
  - An amendment that would break this is refused. The form gives the earliest first day allowed, and the reason that sets it, which in a tie is the added alternative.
  - So is taking counts back, if the earlier ones that would stand again would break it. A notice gives the day to amend the first day to.
  - Where an earlier version added an alternative too late, an amendment that keeps the shares can keep the first day or put it off, but can't bring it back. Counts that reach the first day themselves can be taken back.

### Counts
- Counts run through a day between the first day and today. Today doesn't count toward the duration, since it isn't over.
- Counts *stand* until they're taken back. The verdict, the checks and the differences go by the last that stand, and the cautions, the lists of counts and the form's "was" hints leave out any that don't.
- Counts are marked as a correction if their date isn't later than that of the ones that stand before them, or a total has gone down. Totals from a new first day are marked as that instead.
- `u` asks about the last counts that stand, and gives their last day. `y` saves at once, and the page's other keys do nothing meanwhile. If the save is refused or fails, the question closes. If no counts stand, a notice says so.
- Counts that were taken back can't be brought back. They still bind the plan: even if none stand, a change is an amendment, and an alternative that they counted can't be dropped. The Counts tab and the summary's Counts begin with a plain sentence that says how many sets were taken back, if any were.

### The results
- If the original plan, the amended plan or the last counts have unequal shares, the Sample check gives both the current page and the least visited alternative, and the verdict says that a failed split "isn't as planned". The split's own check is worded by the last counts' shares alone.
- If those shares are unequal, or the split fails, the results end with each page's planned and actual share. With no visitors, the actual share is "n/a".
- Differences are shown while the verdict is withheld, and are marked provisional.
- Alternatives that tie for the highest rate are joint winners.

### Cautions
- They come in one paragraph, in this order: a late plan, amendments, corrections, and then the five below.
- A set of counts is *replaced* if a set that was entered later, and stands, runs from and through the same days. The next three cautions leave out such sets.
- **A mistyped total.** The last counts are compared with the set from the same first day that runs through the latest day before theirs. The caution names both days, and the first page whose installs rose, and by more than its visitors did. A page that only one of the sets has is left out. The counts are still saved.
- **An earlier failed split.** The caution gives the latest day that such a set runs through. The check stays ticked, and says that earlier counts weren't in line with the planned shares.
- **A second look.** The caution names the first set entered that passes the split, and has the original plan's samples and weeks from the set's own first day, whichever days the last counts cover.
- **A small sample.** It's worked out exactly. A verdict goes by its last counts alone. The form goes by the samples that it shows and the rate typed, and still saves.
- **A late stop.** The caution says how many days past the Duration check's last day the counts run, counting the day that they run through even if it isn't over.
- The first version didn't save which counts came before an amendment. For the cautions, the first set did, and so did any that was entered on an earlier day or ends before the amended first day. Any other that was entered on the day of the amendment is taken to come after it, except in asking whether it completed the plan.

### Saving
- A save that changes the experiment first sets `summary.txt` aside, unchanged, under the lowest free number from 1. A notice names that file, and says to press `w`. If it can't be set aside, nothing is saved, a notice says so, and what was typed stays.
- A save that's refused, or changes nothing, leaves the summary alone. One that then meets a disk error puts it back if it can and the experiment is unchanged, and otherwise says where it is.
- `summary.txt` is written only when `w` is pressed, which replaces it. In it, a pasted tab is a space, and any other control character or direction mark is U+FFFD.
- If another window has saved meanwhile, a save or a summary is refused and that window's changes are loaded. What was typed stays, to be saved again, except for totals whose first day has moved. The plan's fields that weren't edited take that window's values, even in a window that opened on a new folder. A field counts as edited if it differs from what the form opened with, or last took in.

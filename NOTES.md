# Notes

## Open questions about the spec
None.

## Rules that must always hold
1. No winner is declared before every page has its planned sample and the planned weeks are over.
2. No winner is declared when the traffic split fails its check.
3. My sample size is never rounded down, and my whole weeks are enough to collect it. If an amended plan's traffic needs more weeks than the duration, I'm told how many.
4. Once I've entered results, my original plan never changes. Every change appears beside it as an amendment.
5. No amendment gets me a winner sooner than the original plan allowed.
6. A winner is a page that the counts show to be better, allowing for how many alternatives I tried.
7. Counts and amendments that I've saved are never lost.
8. A folder that I've saved has the same sample, weeks and verdict when a later version opens it. This comes first, even where an earlier version named a winner on too few days.
9. An alternative that I add after entering counts never gets credit for a day that my last counts without it cover.
10. Once I've saved a change, `summary.txt` never shows the experiment as it was before, and no save destroys a summary.
11. A verdict never rests on totals that include a day that my last counts under other shares cover. Rule 8 comes first where an earlier version added an alternative too late.
12. No amendment changes whether counts that I've already entered pass the split.
13. With equal shares, every sample, duration and verdict is what it was before shares could be unequal.
14. No verdict rests on the figures of counts that I've taken back, and the summary never shows those figures.
15. Only the counts that I was asked about are ever taken back.
16. No verdict hides earlier counts that failed the split in its days, or completed the original plan, unless I replaced them or took them back.
17. Saving never undoes another window's value in a field that I didn't edit.

## Other rules
- No amendment makes a winner easier to declare. Results must meet both the original plan and the plan as now amended: the larger of their samples for the current page, the larger of their samples for an alternative, and the longer duration counted from the later start. An alternative that has counts can't be dropped. Only the latest amendment binds, so a stricter one can be taken back.
- A change before any counts have been entered replaces the plan, and the summary gives the day on which it was saved.
- The smallest improvement is relative: 10% on a rate of 30% means 33%. The form shows both rates.
- The alternatives divide "Traffic to alternatives %" equally, and the current page has the rest. Blank means equal shares. A number that gives exactly equal shares is the same shares as blank, though it's kept as typed, and changing one to the other is listed as an amendment.
- Each page is held to its own sample, and the weeks are the fewest in which every page's share of the daily visitors reaches it. A plan that needs over 10¹⁵ visitors on a page is refused, with the reason.
- With unequal shares, the form shows both shares, both samples and the weeks that equal shares would take. In an amendment, those weeks allow for the original plan's samples and duration too. At 80 by 24, the field being typed in, the samples, the weeks, any warning of a small page and any refusal are visible together.
- If the original plan, the amended plan or the last counts have unequal shares, the Sample check gives both the current page and the least visited alternative.
- The split is tested against the shares that were planned when the counts were entered. If those are unequal, or it fails, the results give each page's planned and actual share. With no visitors, the actual share is "n/a". Shares are shown to two decimals, with halves rounded up, but used exactly.
- If the amended plan's traffic needs more whole weeks than the duration to reach the samples, the form, the Plan tab and the summary say how many. The Duration check doesn't wait for them.
- The error rates are fixed: 95% confidence across all comparisons, 80% power for each, and p < 0.001 to fail the traffic split.
- Counts are running totals from the first day, through a day between that and today. If it's amended, the first day is the later of the original and the amended one. Today doesn't count toward the duration, since it isn't over.
- Counts stand until they're taken back, and the last that stand are the ones that are judged. They're marked as a correction if their date isn't later than that of the ones that stand before them, or a total has gone down. Totals from a new first day are marked as that instead.
- `u` asks whether to take back the last counts that stand, and gives their last day. `y` saves that at once, `n` or Esc cancels, and the page's other keys do nothing meanwhile. If the save is refused or fails, the question closes. If no counts stand, a notice says so.
- The verdict, the checks, the cautions, the lists of counts and the form's "was" hints go by the counts that stand. The Counts tab and the summary's Counts begin with a plain sentence that says how many sets were taken back, if any were.
- Counts that were taken back stay in `experiment.json`, and can't be brought back. They still bind the plan, under rules 4, 9, 11 and 12: even if none stand, a change to the plan is an amendment, and an alternative that they counted can't be dropped.
- Wherever a rule speaks of the last counts without an alternative, or under other shares, it holds both for the last that were entered, even if they were taken back, and for the last that stand.
- Counts can't be taken back if that would make the last that stand without an alternative, or under other shares, reach the first day, which would break rule 9 or 11. A notice gives the day to amend it to first. It's allowed if they reach the first day themselves, as they can where an earlier version added an alternative too late.
- A verdict is still given, with a caution, if the plan was amended or was saved after its first day, or if counts were corrected.
- A set of counts is *replaced* if a set that was entered later, and stands, runs from and through the same days.
- If the last counts pass the split, but share a day with a set that failed it and isn't replaced, a caution gives the latest day that such a set runs through, even if the verdict is withheld. The check stays ticked, and says that earlier counts weren't in line with the planned shares.
- The caution for a second look is given just when an earlier set that isn't replaced completed the original plan, whichever days the last counts cover, and even if the verdict is withheld. It names the first such set that was entered. A set completes that plan if it passes the split, and has its samples and its weeks from the set's own first day.
- The last counts are compared with the set, from the same first day and not replaced, that runs through the latest day before theirs. If a page's installs rose, and by more than its visitors did, a caution names the first such page and both days, even if the verdict is withheld. The counts are still saved. A page that only one of the sets has is left out.
- The first version didn't save which counts came before an amendment. For the cautions, the first set did, and so did any that was entered on an earlier day or ends before the amended first day. Any other that was entered on the day of the amendment is taken to come after it, except in asking whether it completed the plan.
- Every verdict on counts that run past the Duration check's last day has a caution, on the Results tab and in the summary. It says how many days past they run, counting the day that they run through even if it isn't over, and that unless those days were needed to reach the sample, choosing when to stop raises the chance of a false winner. A withheld verdict doesn't get it.
- A page is *small* if its visitors, at the current page's rate, would give fewer than 5 installs, or fewer than 5 who don't install, worked out exactly. The form then says that the 95% is rough and that a false winner can be likelier, going by the samples that it shows and the rate typed, and still saves. Every verdict says so in a caution, going by the last counts alone. A withheld verdict doesn't.
- Differences are shown while the verdict is withheld, and are marked provisional.
- Alternatives that tie for the highest rate are joint winners.
- An amendment that adds an alternative needs a first day after the day that the last counts entered without it run through. While it's in the plan, no amendment can bring the first day back before that. The form refuses either, says why, and gives the earliest first day allowed. An alternative that has no counts can be taken out again.
- An amendment that changes any page's share, as adding or taking out an alternative does, needs a first day after the day that the last counts entered under other shares than the new ones run through. While those shares stand, no amendment can bring the first day back before that. Shares that have no counts can be taken back. The form gives the earliest first day that all the rules allow, and the reason for the rule that sets it, which in a tie is the added alternative.
- Where an earlier version added an alternative too late, an amendment that keeps the shares can keep the first day or put it off, but can't bring it back.
- After an alternative is added, there's no winner until new counts include it. After the first day moves, there's none until there are totals from that day.
- A save that changes the experiment first sets an existing `summary.txt` aside, unchanged, as `summary-superseded-N.txt`, with the lowest free N from 1. A notice names that file, and says to press `w`. If it can't be set aside, nothing is saved, a notice says so, and what was typed stays.
- A save that's refused, or changes nothing, leaves the summary alone. One that then meets a disk error puts it back if it can and the experiment is unchanged, and otherwise says where it is.
- `summary.txt` is written only when `w` is pressed, which replaces it. In it, a pasted tab is a space, and any other control character or direction mark is U+FFFD.
- If another window has saved meanwhile, a save or a summary is refused and that window's changes are loaded. What was typed stays, to be saved again, except for totals whose first day has moved. The plan's fields that weren't edited take that window's values, even in a window that opened on a new folder. A field counts as edited if it differs from what the form opened with, or last took in.
- A plan has 1 to 99 alternatives, their traffic is 1 to 99%, percentages have two decimal places at most, and visitors go up to 10¹⁵. A comma is accepted only between the thousands of a whole number.

# planform

A terminal form that tells you how long a comparison of app store pages must run, and then holds the results to the plan that you saved. It checks that the traffic was split as planned, and writes a client summary with each estimated difference and its uncertainty.

    stet build
    tmp/main spring-screenshots

The argument is the folder for one experiment, which is made when you save the plan. Name it again later to open the results page. It holds `experiment.json` and, once you ask for it, `summary.txt`. A save that changes the experiment sets that aside as `summary-superseded-1.txt`, or under the lowest number that's free, so press `w` again for a new one.

| Where | Keys |
|-|-|
| A form | Enter, Tab or ↓ for the next field, ↑ for the one before, Ctrl-U to clear it up to the cursor, Ctrl-S to save, Esc to leave |
| The results page | `c` to enter counts, `u` to take back the last ones, `p` to edit or amend the plan, `w` to write the summary, ← → for the tabs, ↑ ↓ to scroll, `q` to quit |

For example, 1,000 daily visitors, an install rate of 30, an improvement of 10 and 2 alternatives need 4,558 visitors on each page, which takes 2 weeks. To see a winner, set the first day to a month ago and save. Then press `c`, and give each page 5,000 visitors, with 1,500, 1,520 and 1,700 installs.

To keep more visitors on the current page, fill in "Traffic to alternatives %", which the alternatives divide equally. Blank means equal shares for all pages. At 50, that plan needs 6,837 visitors on the current page and 3,419 on each alternative. If the shares are unequal or the split fails, the Results tab ends with each page's planned and actual share. Changing the shares after you've entered counts needs a first day after those counts, since totals that mix both periods can favor the wrong page.

If you mistype a total, press `u` and then `y` to take those counts back, or `n` or Esc to keep them. The results then go by the counts before them, and the summary says only how many sets were taken back. Their figures stay in `experiment.json`, so don't send that to a client. Taking counts back doesn't free the plan: a change is still an amendment, and an added alternative or new shares still have to start after them. If it was the day that you mistyped, enter the counts again with the right one first.

## Cautions, and their limits
Cautions go below the verdict, on the Results tab and in the summary, and never change it. Besides those for amendments, corrections, a late plan and a late stop, there are four. They go by the counts that you haven't taken back, and leave out any set that's *replaced*: one that you entered again, from and through the same days.

| Caution | It's given when | What it can't tell |
|-|-|-|
| An earlier failed split | The last counts pass the split, but share a day with a set that failed it | Only the totals that you entered are tested. Traffic that went wrong and evened out between two sets isn't seen |
| A second look | An earlier set completed the original plan, whichever days the last counts cover | It doesn't know of results that you saw and didn't enter, or why you looked again |
| A mistyped total | A page's installs rose by more than its visitors, since the set from the same first day that runs through the latest earlier day | Either set may be wrong, or neither, since stores can report installs late. A smaller slip is missed, and so is one with no earlier set to compare |
| A small sample | At the current page's rate, a page's visitors would give fewer than 5 installs, or fewer than 5 who don't install. A withheld verdict doesn't get it. The form warns too, going by its samples and the rate that you typed | The 5 is a rule of thumb, and the 95% is still approximate above it |

Counts can't tell a slip from a real event. So a slip can bring one of the first three, and replacing or taking back true counts hides their caution.

**To clear a slip's caution,** take the slip back with `u`, along with any sets after it, and enter them again. Or replace it: enter the right totals through the same day, and then your latest counts again if it wasn't the last set. The client is then told that counts were corrected. If it was the day that you mistyped, or the first day has moved since, new counts won't replace it, so take it back.

## The method
- **Sample for each page, with equal shares:** n = (z₁ + z₂)² × 2p(1 − p) / gap², where p is halfway between the current and the improved rate. z₁ is for a two-sided 5% shared among the alternatives (Bonferroni), and z₂ is for 80% power.
- **Samples with unequal shares:** n × (1 + c/a) / 2 for the current page and n × (1 + a/c) / 2 for each alternative, where c is the current page's share and a is one alternative's. **The power is rougher here.** It's about 77% for a rate of 3, an improvement of 50 and one alternative at 99. It strays further when a page's sample is small: about 68% for a rate of 90, an improvement of 8 and five alternatives at 10. So does the confidence: a rate of 1, an improvement of 1,000 and five alternatives at 10 need only 68 visitors each, and give a false winner about 11% of the time.
- **Traffic split:** a chi-square test against the shares that were planned when the counts were entered, which fails at p < 0.001.
- **Difference:** Newcombe's score interval, with the same z₁. The winner has the highest rate of the alternatives whose whole interval is above zero. The current page wins if every interval is below zero.

## Folders from earlier versions
They have blank shares, and keep their sample, weeks and verdict. So if an earlier version let you add an alternative late, that page still gets credit for the days that it missed, even in new counts, and can be the winner. To hold it to the whole duration, amend the first day to one after your last counts without it. A folder whose first day was amended in the first version can also keep a winner on too few days. That version didn't save which counts came before an amendment, so the cautions go by the dates, and can be wrong about counts that were entered on the day that the first day moved.

Don't open a folder that has unequal shares in an earlier version. That takes them for equal, and drops them if it saves. Nor should you open one there once you've taken counts back. It judges and lists them again, and they stand for good if it saves.

## What's proved, and where each proof stops
- **When there's a verdict.** It's given just when the last counts that you haven't taken back pass three checks: every page has the larger of its original and its amended sample; the totals run from the later start, and cover the longer duration, which was over when they were entered; and the split passes its check. Counts, plans and amendments are dated by the clock. The split's chi-square test and finding your local date are only tested, and so is that the form for an amendment shows these samples and this duration.
- **Which days are counted.** Totals are taken to run from the first day as it stood when they were entered, and no later amendment changes that. This leaves out a file that was edited by hand, and the first version's amendments, which are taken to come before all the counts. That the form asks for totals from that day is only tested.
- **An added alternative.** No save credits it with a day that the last counts without it cover, unless the folder already did so for some alternative. Here and in the next two points, that holds both for the last counts that you entered, even if you took them back, and for the last that you haven't taken back. It doesn't hold for the counts before those, so entering counts with an earlier day can free days that were already counted.
- **Changed shares.** No save lets a verdict rest on totals that include a day that the last counts under other shares cover, unless the folder already did so and its shares stay the same. Each set of counts keeps the shares that were planned when it was entered, and its split is tested on nothing else, so no amendment changes whether it passes.
- **A refused amendment.** A plan that the form accepts is refused as an amendment just when it drops a counted alternative, or when it adds one, changes the shares or moves the first day back so as to include a day that those two rules leave out. The day that it's refused with is the earliest that both allow. That the form shows that day and the reason is only tested.
- **Who wins.** The winners are just the alternatives that have the highest rate of those shown to be better: their whole interval, allowing for all the alternatives, is above zero, and their exact rate is above the current page's. If any is shown better, there's a winner. The current page wins just when all are shown worse in the same way, and otherwise there's no clear winner. Working out the intervals is only tested, which is why the exact rates are also compared on every verdict.
- **What the client reads.** In the report behind the Results tab and the summary, the first sentence gives the verdict and names a sole winner, each check is ticked just when it's met, and the differences are called provisional just when the verdict is withheld. Each page's row has its own counts and the interval that the verdict used, and each amendment has a numbered paragraph. The table of shares is there just when they're unequal or the split fails. The rest of the wording is only tested, including the list of joint winners, the figures beside the ticks, the rates, the shares in that table, the words of the cautions, the method and the plan's table. So is laying the report out on the screen and in the file.
- **Counts that you take back.** The verdict, the three checks and the differences come from the last counts that you haven't taken back. The report behind the Counts tab has a table for each set that you haven't taken back, and for no other. **That the summary never shows figures that you took back is only tested.** So are the figures and dates in that report, the sentence on how many sets were taken back, and that the marks for a correction, the "was" hints and every caution but those for a late stop and a small sample ignore those sets.
- **Which counts are taken back.** Taking back marks only the last set that isn't taken back already, which is checked on every call. Apart from a save that fails or finds another window's changes, it's refused only if these counts end before the first day, and earlier ones with other pages or shares don't. That it's the set that the question asked about, and that only `y` goes ahead, are only tested.
- **A late stop.** Every verdict on counts that run past the last day has a caution for just that many days, in the report behind the Results tab and the summary. The last day is the Duration check's, so an amendment can put it off. The caution's wording, and that no other result has it, are only tested.
- **Earlier counts.** If the last counts pass the split, and share a day with a set that failed it and isn't replaced, the report behind the Results tab and the summary has a caution for the latest day that such a set runs through. If an earlier set that isn't replaced completed the original plan, it has one for the first that did. **Finding which sets are replaced is only tested.** So are the days that counts run from in the first version's folders, the wording of these cautions and of the check, that no other result has them, and finding a mistyped total.
- **A small sample.** Every verdict with a small page has its caution in that report, worked out exactly. Its wording, that no other result has it, and the form's warning are only tested.
- **Sample and weeks.** Given (z₁ + z₂)², each sample is the formula's answer rounded up, and the weeks are the fewest in which every page's share of the expected traffic reaches its sample. For every plan with equal shares, both are what the first version gave, which src/first_version.stet records. If an amended plan's traffic needs more weeks than the duration, the report behind the Plan tab and the summary has a sentence for just that many. No plan that's entered is saved if it needs over 10¹⁵ visitors on a page. That the z scores are the right ones, that sentence's wording and all that the form shows are only tested.
- **What you've saved.** Every save keeps all the counts and amendments that this window last saw, apart from marking a set that you take back. It keeps the original plan too, once counts have been entered, and each accepted change after that is added as an amendment. If a save or a summary fails, you get a notice. **That a save never overwrites another window's changes is only partly proved:** the step that writes the file refuses one that holds anything unexpected, but that it expects what this window last saw is only tested. So is that the notice is drawn, that a saved file reads back the same, and that writing the summary leaves it alone. When the form takes in another window's plan, just the fields that differ from its record of the unedited ones keep their text. That it starts with the right record, and takes in that plan whenever a save finds one, are only tested.
- **An old summary.** A save changes the experiment only after it has moved `summary.txt` or found none. It removes no file, and replaces none but `experiment.json`. The new name, the notice, putting the summary back after a failure, and that another window can't write an old one meanwhile, are only tested. That last needs a disk that has file locks.

The proofs assume that Stet's standard library does what it says, and they don't rule out a crash.

## What else is only tested
- That an old folder keeps its verdict, and that equal shares give the verdicts that they did. The rules above are proved, but not the statistics that feed them. So seven files that this and earlier versions saved are opened again, and for each of 1 to 99 alternatives, a test fixes the exact install and visitor at which one experiment's verdict changes.
- The floating-point statistics: the z scores, the split check and the intervals are compared with published values, and the power and false alarms of five plans with equal shares are added up outcome by outcome, as are the figures above for unequal ones. The 80% and the 95% are approximate even with equal shares: the power can be 79.7%, and with under 100 visitors a page, false alarms can pass 6%.
- Reading the numbers and dates that you type, and that a valid form is accepted.
- A full disk, a power cut, a damaged file, and two windows that change the plan, save, take counts back or write a summary at once.

## What's checked as it runs
The file is checked for impossible values when it's read, but it isn't tamper-proof, and dates come from your computer's clock.

# planform

planform is a terminal program for people who compare app store pages. It tells you how long a comparison must run, holds the results to the plan that you saved, and writes a summary for your client. It names no winner until every page has its sample, the planned weeks are over and the traffic was split as planned.

## From a plan to a client summary
Build the program, and name a folder for the experiment. It's made when you save the plan, and naming it again later opens the results page.

    stet build
    tmp/main spring-screenshots

1. **Fill in the plan.** Type `Spring screenshots`, `1000`, `30`, `10` and `2`, with Enter after each. Those are the name, the daily visitors, the install rate, the smallest improvement and the number of alternatives. The improvement is relative, so 10 takes a rate of 30% to 33%.
2. **Set the first day.** Press Enter to leave the traffic blank, press Ctrl-U, and type `2026-12-01`. The form says to run for 2 weeks, and that each page needs 4,558 visitors. Press Ctrl-S.
3. **Enter the counts,** which are running totals from the first day. Press `c` and Ctrl-U, and type `2026-12-14`, `5000`, `1500`, `5000`, `1520`, `5000` and `1700`, with Enter after each. Those are the last day counted, and each page's visitors and installs. Press Ctrl-S.
4. **Write the summary.** Press `w`, and then `q` to quit.

`spring-screenshots/summary.txt` now begins like this, and goes on to the plan, the counts and the method.

    Spring screenshots: results through 2026-12-14
    ----------------------------------------------

    Winner: Alternative 2. It gets more installs per visitor than the current
    page.

    The plan was saved on 2027-01-08, after the experiment had begun.

    ✓ Sample: 5,000 of 4,558 visitors on the least visited page.
    ✓ Duration: 14 of 14 full days (2026-12-01 to 2026-12-14).
    ✓ Traffic split: no sign of uneven traffic (p = 1.000).

    Page           Visitors  Installs    Rate  Difference    95% interval
    Current page      5,000     1,500  30.00%
    Alternative 1     5,000     1,520  30.40%       +0.40  -1.66 to +2.46
    Alternative 2     5,000     1,700  34.00%       +4.00  +1.91 to +6.09

The line about the plan is a caution, and has the day on which you ran the example. A plan that's saved by its first day doesn't get it.

## Everyday use
| Where | Keys |
|-|-|
| A form | Enter, Tab or ↓ for the next field, ↑ for the one before, Ctrl-U to clear it up to the cursor, Ctrl-S to save, Esc to leave |
| The results page | `c` to enter counts, `u` to take back the last ones, `p` to edit or amend the plan, `w` to write the summary, ← → for the tabs, ↑ ↓ to scroll, `q` to quit |

- **Unequal shares.** Fill in "Traffic to alternatives %", which the alternatives divide equally. Blank gives all the pages equal shares. At 50, the example needs 6,837 visitors on the current page and 3,419 on each alternative.
- **Amendments.** Once you've entered counts, the client sees each change beside the original plan, which must still be met. A new alternative or new shares need a first day after those counts.
- **A mistyped total.** Press `u` and `y` to take the last counts back, or `n` or Esc to keep them. Repeat that until the slip is gone, and enter them again. The summary says only how many sets were taken back. You can also enter the right totals through the same day, followed by any later ones, and the client is then told of a correction.
- **A mistyped day.** Take those counts back. If you mean to add an alternative or change the shares, enter them again with the right day first.
- **An old summary.** A save that changes the experiment renames `summary.txt` to `summary-superseded-1.txt`, or the lowest number that's free. Press `w` for a new one.

Cautions go below the verdict, and never change it. The last two here are left out while it's withheld. The client is told when:
- The plan was saved after its first day, or was amended.
- Counts were corrected.
- A page's installs rose by more than its visitors, so a total may be mistyped.
- The last counts pass the split, but share a day with earlier ones that failed it.
- Earlier counts had already completed the original plan, so this is a second look.
- A page is small: at the current page's rate, it would have fewer than 5 installs, or fewer than 5 visitors who don't install. The form warns of this too.
- The counts run past the last day. Such a late stop makes a false winner likelier, unless the sample needed those days.

## The method
- **The sample** for each page is n = (z₁ + z₂)² × 2p(1 − p) / gap², where p is halfway between the current and the improved rate. z₁ is for a two-sided 5% shared among the alternatives (Bonferroni), and z₂ is for 80% power. If the current page has the share c and each alternative has a, they need n × (1 + c/a) / 2 and n × (1 + a/c) / 2.
- **The split** gets a chi-square test against the shares that were planned when the counts were entered, and fails at p < 0.001.
- **Each difference** gets Newcombe's score interval, with the same z₁. The winner has the highest rate of the alternatives whose whole interval is above zero. The current page wins if every interval is below zero.

## What's proved, and what's only tested
`stet prove` checks the proofs, and `stet test --scripts` runs the tests. The proofs assume that Stet's standard library does what it says, and they don't rule out a crash.

These are proved, within the limits in the next section:
- Given the z scores, each sample is the formula's answer rounded up, and the weeks are the fewest in which every page reaches its sample. With equal shares, both are what the first version gave.
- There's a verdict just when the last counts that you haven't taken back pass the split, and have the samples and the duration of both the original and the amended plan.
- Given the intervals, the winners are just the pages that the method names, and a winner's exact rate is above the current page's.
- No save credits an added alternative with a day that your last counts without it cover, or lets a verdict rest on a day that your last counts under other shares cover. An old folder that already did so is left out.
- The report gives that verdict, ticks just the checks that are met, and has each page's own counts and interval. It lists every amendment, and has a table for just the counts that you haven't taken back.
- The report has the caution for an earlier failed split, a second look, a small page or a late stop whenever it's due. Finding which sets were replaced by later ones is only tested, and so are the days that they cover in the first version's folders.
- A save keeps all the counts and amendments that your window last saw, and the original plan once it has counts. It changes the experiment only after setting any summary aside, and removes no file.

These are only tested:
- The z scores, the split's test and the intervals match published values, and old folders keep their verdicts.
- What you type and your local date are read correctly, and the reports are worded, drawn and written out correctly.
- The other four cautions are given, no caution appears when it isn't due, and the summary never shows figures that you took back.
- A saved file reads back the same, and survives a full disk or a power cut. A save never overwrites another window's changes.

That only the last counts can be taken back is checked on every call. That they're the ones you were asked about is only tested.

## Limits
**The 80% and the 95% are approximate.**
- With equal shares, the power can be 79.7%, and with under 100 visitors a page, false alarms can pass 6%.
- Unequal shares are rougher. The power is about 77% for a rate of 3, an improvement of 50 and one alternative at 99, and about 68% for a rate of 90, an improvement of 8 and five alternatives at 10.
- A rate of 1, an improvement of 1,000 and five alternatives at 10 need only 68 visitors each, and give a false winner about 11% of the time. The 5 in the caution for a small page is a rule of thumb.

**It knows only the counts that you enter.**
- It doesn't see traffic that went wrong and evened out between two sets, results that you saw and didn't enter, or why you looked again.
- Shares that ran but were never counted can be mixed in. If you amend the shares and then amend them back before any new counts, the totals can include those days.
- Only your last counts limit the first day. So counts with an earlier day, even if you take them back, can free days that were already counted, for an added alternative or for new shares.
- It can't tell a slip from a real event, so a slip can bring a caution. When installs outrun visitors, either set may be wrong, or neither, since stores can report installs late. A smaller slip is missed, and so is one with no earlier set to compare.

**A caution can be lost, or stick.**
- Taking back or replacing true counts hides their caution, so taking back can hide a complete result.
- An amendment that puts off the last day can remove the caution for a late stop.
- New counts don't replace a slip if its day was mistyped, or the first day has moved since. Take it back instead.

**The folder isn't tamper-proof.**
- `experiment.json` is checked for impossible values when it's read, but an edit by hand can get around the rules. Dates come from your computer's clock.
- It keeps the figures that you took back, so don't send it to a client.
- On a disk with no file locks, another window could write an old summary during a save.

**An old folder keeps its verdict, even a winner on too few days.**
- If an earlier version let you add an alternative late, that page still gets credit for the days that it missed, even in new counts. To hold it to the whole duration, amend the first day to one after your last counts without it.
- The first version didn't save which counts came before an amendment. If it moved the first day, the verdict takes them all to come after. The cautions go by the dates, and can be wrong about counts that were entered on the day of the move.

**Don't open a folder in an earlier version** once it has unequal shares, or counts that were taken back. Two earlier versions, rebuilt with today's toolchain, refused a folder with counts that this one saved. The programs that were built at the time haven't been tried.

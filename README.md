# planform

A terminal form that tells you how long a comparison of app store pages must run, and then holds the results to the plan that you saved. It checks for uneven traffic, and writes a client summary with each estimated difference and its uncertainty.

    stet build
    tmp/main spring-screenshots

The argument is the folder for one experiment, which is made when you save the plan. Name it again later to open the results page. It holds `experiment.json` and, once you ask for it, `summary.txt`.

| Where | Keys |
|-|-|
| A form | Enter, Tab or ↓ for the next field, ↑ for the one before, Ctrl-U to clear it, Ctrl-S to save, Esc to leave |
| The results page | `c` to enter counts, `p` to edit or amend the plan, `w` to write the summary, ← → for the tabs, ↑ ↓ to scroll, `q` to quit |

For example, 1,000 daily visitors, an install rate of 30, an improvement of 10 and 2 alternatives need 4,558 visitors on each page, which takes 2 weeks. To see a winner, set the first day to a month ago and save. Then press `c`, and give each page 5,000 visitors, with 1,500, 1,520 and 1,700 installs.

## The method
- **Sample for each page:** (z₁ + z₂)² × 2p(1 − p) / gap², where p is halfway between the current and the improved rate. z₁ is for a two-sided 5% shared among the alternatives (Bonferroni), and z₂ is for 80% power.
- **Traffic split:** a chi-square test against equal shares, which fails at p < 0.001.
- **Difference:** Newcombe's score interval, with the same z₁. The winner has the highest rate of the alternatives whose whole interval is above zero. The current page wins if every interval is below zero.

## What's proved
- The verdict is withheld until every page has the planned sample and the planned last day is counted and over, under both the original plan and the plan as now amended. It's also withheld when the split check fails. On a plan with no amendments, nothing else holds it up.
- Given (z₁ + z₂)², the sample is the formula's answer rounded up. The weeks are the fewest in which the expected traffic reaches it.
- Once an experiment has counts, its original plan doesn't change, each accepted change is added as an amendment, and no amendment or set of counts is altered or removed.

## What's only tested
- The floating-point statistics: the z scores, the split check and the intervals are compared with published values, and the power and false alarms of five plans are added up outcome by outcome.
- Which page wins, and the words on the screen and in the summary, including that they follow the verdict.
- The forms, and saving: a full disk, a power cut, a damaged file and two windows on one experiment.

The file is checked for impossible values when it's read, but it isn't tamper-proof, and dates come from your computer's clock.

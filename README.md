# Home Energy Rebate Finder

A web page that finds which energy rebates one household can claim together, and what to apply for before buying. Larch County and its 19 programs are made up. There's no server, and what you enter stays in your browser. It's written in Stet, whose pages are experimental.

1. **Your home.** Tick the work, enter your quotes and answer what you can, or try an example.
2. **Programs.** See which are eligible, possible or ruled out, and why. Open one to read its terms or to leave it out.
3. **Compare.** Weigh up to three groups, with the arithmetic behind each payment.
4. **Checklist.** Tick off your group's steps, which unlock in order, or print them.

With Node 22.15 or later:

    stet run --watch                  # serves it at http://127.0.0.1:8080
    stet prove --thorough
    stet test --thorough --scripts    # some tests need Chromium
    stet release                      # writes the site to site/dist

## The rules that it keeps

These are proved of the code in site/src/rules, for every household, whenever that code returns an answer.

| Proved | Where |
|-|-|
| Programs that the catalog says exclude each other are never in one group, even as possibilities. | group.stet |
| Combined aid never exceeds the cost of a job or of all the work, a program's cap, or a shared cap. | ledger.stet |
| A program that covers a planned job, and isn't left out, is eligible exactly when all of its questions have answers that it accepts. If no answer rules it out but one is missing, it's possible. | household.stet |
| The firm total has payments from eligible programs only. | group.stet |
| No compatible choice of eligible programs pays more than the first group, by the page's own arithmetic. | search.stet |
| A checklist has an application and an approval for each of its programs that needs one, all before the first purchase. | checklist.stet |
| A purchase can't be ticked while an approval in its checklist is outstanding. | progress.stet |

The rest is only tested:

- The amount of each payment, against figures worked out by hand and a separate plain model.
- Which runners-up are offered, and which possible programs join a group.
- Waiting times, the order of claims by deadline, and when a ticked step has to be done again.
- Reading prices, saving, and all that the page shows, including that it shows the chosen group's checklist.

## Decisions where the brief is silent

- Programs pay in the catalog's order: discounts, plain rebates, rebates after other aid, and tax credits. "Other aid" is what earlier programs paid for the same job. Money is in whole dollars, rounded down, and a tax credit doesn't depend on the tax that's owed.
- Groups are ranked by firm total, and then by fewest programs. A runner-up has to clash with every better group, so that it's a real alternative.
- Possible programs join a group one at a time, the most valuable first, as long as one household could qualify for them all. So "Total if you qualify" can be reached, but may not be the highest possible.
- A possible program's approval also comes before the purchase, since buying first would lose it. "Go without" drops a program.
- A tick counts in every group. Adding a job reopens the quotes and the approvals that cover it, but changing a price doesn't. If a purchase is ticked and an approval is later found to be missing, the checklist warns of that, and the totals don't change.

## Stet's parts

The page uses the starter's look, icons, data_table, tabs, dialog, menus, toasts and tooltips. It leaves out extra/undo: an answer or a tick is taken back by the same control, and starting over asks first. The house and the bars are drawn by hand, as there's no part for charts.

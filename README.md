# Home Energy Rebate Finder

A web page that finds which energy rebates one household can claim together, and what to apply for before buying. Larch County and its 19 programs are made up. There's no server, and what you enter stays in your browser. It's written in Stet, whose pages are experimental.

1. **Your home.** Tick the work, enter your quotes and any day that you have to buy by, and answer what you can, or try an example.
2. **Programs.** See which are eligible, possible or ruled out, and why. Open one to read its terms, to enter the amounts that it has approved, or to leave it out.
3. **Compare.** Weigh up to three groups, with the arithmetic behind each payment.
4. **Checklist.** Tick off your group's steps, which unlock in order and show their last days and approved amounts, or print them.

With Node 22.15 or later:

    stet run --watch                  # serves it at http://127.0.0.1:8080
    stet prove --thorough
    stet test --thorough --scripts    # some tests need Chromium
    stet release                      # writes the site to site/dist

## The rules that it keeps

These are proved of the code in site/src/rules, for every household, whenever that code returns an answer. A job is *lost* to a program if she bought it without the approval or discount that it needed. *Too slow*, *counted* and *out of reach* are explained under [Dates](#dates). What's said of a purchase's or a claim's record doesn't hold for one that an older save has without it.

| Proved of the money | Where |
|-|-|
| A group's aid never exceeds the cost of a job or of all the work, a program's cap, or a shared cap. | ledger.stet |
| Each program pays once for each planned job that it covers, in the catalog's order. It pays nothing for a job that's lost or that it's too slow for. Otherwise it pays its whole offer, or as much as the cost, the caps and her invoices leave room for. | ledger.stet |
| While a purchase is ticked, no total counts more of a discount for its job than the tick recorded. The program's other jobs get no more than those records leave of its cap, even if the bought jobs are out of the plan. | progress.stet, ledger.stet |
| A program's offer for a job is her approved amount, or else the catalog's formula. For a rebate after other aid, the formula is a share of what earlier programs left unpaid for that job. | ledger.stet |
| An amount is used only for the program and job that she entered it for, and only while that job's approval stands. It stands until she unticks it, or ticks it again without that job, even if a new job has emptied its box. No payment is above her amount. | progress.stet, ledger.stet |
| Entering or emptying an amount changes no other amount, tick or date. Unticking an approval forgets just its own amounts. Ticking a reopened approval forgets just those for jobs that are out of the plan. No other tick changes an amount. | progress.stet |
| The firm total is just what the group's eligible programs pay, with nothing from a possible one. | group.stet |
| "Total if you qualify" can be reached: some answers to her open questions make all of the group's programs eligible. They then pay that total, and the first group pays at least as much. | best_case.stet |
| Each possible program in a group raises its "Total if you qualify". | group.stet |
| Some answers to her open questions give the "up to" figure as the best firm total, and none give more, if nothing else changes. | most_aid.stet, best_case.stet |

| Proved of the groups | Where |
|-|-|
| Programs that the catalog says exclude each other are never in one group, even as possibilities. | group.stet |
| A program is eligible if it accepts her answers to all of its questions, and possible if some are unanswered and it accepts the rest. It's neither if she has left it out, or if it's counted for none of her jobs. Only eligible and possible programs are in a group. | household.stet |
| No compatible choice of eligible programs pays more than the first group. Each runner-up pays no more than those before it, and clashes with each of them. | search.stet |
| She keeps the group that she chose while one with the same firm programs is on offer. She's moved to a group whose firm programs exclude an eligible program of her choice only if every group's do. | choice.stet |
| The search always ends. Neither it nor the making of a checklist panics, given enough memory and stack, and that Stet's library works as it says. | search.stet, checklist.stet |

| Proved of the checklist | Where |
|-|-|
| It has an application and an approval for each of the group's programs that needs one, even a possible one, all before the first purchase. It also has the papers that they ask for, and a claim for all aid but discounts. | group.stet, checklist.stet |
| An application can't be ticked before its quotes and papers, or an approval before its application. A purchase waits for the approvals of the programs counted for its job. A claim waits for its counted jobs' purchases, and for the claims that reduce it for those jobs, just as if the jobs that are out of its reach weren't planned. | checklist.stet, progress.stet, deadlines.stet |
| A step that waits for nothing more can be ticked, and the first step that isn't done is never locked. A tick or an untick leaves the other steps' ticks alone. | progress.stet |
| A ticked step stays done until it's unticked, except that adding a job reopens the quotes, and the steps of the programs that cover it, and a purchase reopens a claim as below. | progress.stet |
| Ticking a claim covers only jobs that are bought, and no other step changes what it covers. It's never done while it's counted for a bought job that it hasn't covered. | progress.stet |
| Ticking a purchase records which programs had approved its job, and the discounts that its checklist gave for that job, with their amounts. That settles which programs the job is lost to, until she unticks it, and no total counts their aid for it. An old save that has no such record loses nothing. | progress.stet, ledger.stet |
| A job never counts as bought first for a program that needs approval and had given it when she ticked the purchase. If that program pays by discount and the tick recorded none from it, the job's reason, and its payment's, is that her invoice had no discount. Every other lost job counts as bought first. | progress.stet, ledger.stet |
| A ticked purchase has skipped an approval in its checklist exactly when that program is counted for its job, and hasn't approved it. | progress.stet |
| A rival (a program that excludes another) is found if she has gone for it in any group: she has ticked its claim, taken it as a discount, or applied for it and it's still eligible or possible. This isn't proved of an application that a new job has reopened. | progress.stet |

| Proved of the dates | Where |
|-|-|
| An application or a purchase records the day of its tick, and unticking forgets it. A step's date is refused if it's after today, and a refused date changes nothing. | progress.stet |
| Papers and approvals are expected, and programs are too slow, just as Dates says. No total counts aid for an unbought job whose approval is expected after its "Buy by" date, or after today if that has passed. | schedule.stet, ledger.stet |
| A group's earliest day for a job is that of the last approval which it still needs for that job. | schedule.stet |
| An unfinished purchase's last day is no later than its "Buy by" date, or today if that has passed. An unfinished claim's is within the program's days of each dated purchase that it's counted for and hasn't covered. | deadlines.stet |
| A step's last day leaves time for each step that waits for it, allowing the weeks that an approval or a paper takes. An ordered paper has no last day. The most urgent step has the earliest, and is the topmost of any that tie. | deadlines.stet |

A total or a checklist can keep all of these rules and still mislead her, as [Limits](#limits) says.

The proofs take the catalog as given, and say nothing of what the page passes to these rules or draws from them. These are only tested:

- The catalog's facts: who qualifies, what's paid, the paperwork and the exclusions. catalog.tests states each a second time, so a change has to be made in both. Those tables were written from the catalog, since the brief gives no figures.
- Which runners-up are offered, and that a tie goes to fewer programs, against a separate plain model.
- Which possible programs join a group, and the reason given for a program that's set aside.
- Which group is closest when all of them exclude something that she chose, and when she's told that her group has changed.
- The words that a lost job's reason is put in, on its step, in the arithmetic, by its amount's field and under Programs, and which reason is given for a program that has lost several jobs. The random shopper and householder check these against the model.
- That a rival which she hasn't gone for brings no warning, and what a step other than a purchase has skipped.
- That no last day is earlier than it has to be, against the model. Also the order of claims by their days, and that no step is listed twice.
- That the page applies her purchases, dates and amounts before it works out any total, that each amount's field saves to its own program and job, and that a purchase's step shows the discounts that its tick records. A random shopper, and random dates and amounts, check these against the model. A random householder checks invoices, claims, locks and last days against it too, over months of changes.
- Reading prices, amounts and dates, refusing a date before 2000, following the device's date, saving, and all that the page shows, including the chosen group's totals, checklist and warnings, the "up to" figure, what waiting would bring, what's overdue, why a step is open again, the way back for a program that's too slow, and the note of typical prices.

Saved data is checked at run time, as it's read. If it has a price, an amount or a date that's out of range, an amount, an invoice or a claim's record with no tick, or an answer to the wrong question, the page starts empty.

## Dates

- Today is her device's date. A "Buy by" date that has passed counts as today, and she's told so. No other date may be after today. Every field refuses a date before January 1, 2000, and asks for the year in four digits.
- Ticking an application or a purchase records today. She can correct that, which never changes the approvals that a purchase had, and unticking forgets it. She can also say when she ordered a paper.
- A paper that isn't ticked is expected its weeks after she ordered it, or else after today. An approval is expected its weeks after an application that covered the job, or else after today or its last expected paper. Anything overdue is expected today, as is the approval of an undated application.
- A program is *too slow* for an unbought job that it hasn't approved, if its approval is expected after the "Buy by" date. It then pays nothing for that job, as if the job were lost.
- A group's program, even a possible one, is *counted* for each planned job that it covers, unless that's lost or it's too slow. A purchase waits until the programs counted for its job have approved that job. A claim waits for its counted jobs' purchases, and for the earlier claims that reduce it for such a job.
- A job is *out of reach* of a claim if it's unbought, and its earliest day is after the claim's own last day. One that needs no more approvals can be bought today. The claim then waits neither for that purchase nor for other claims on that job's account, and the later purchase reopens it.
- A purchase's last day is its "Buy by" date, and a claim's is its days after the earliest dated purchase that it's counted for and hasn't covered. A step also takes the last day of any unfinished step that waits for it, less the approval's weeks for an application, and less its own weeks for a paper. An overdue claim is still counted.

## Approved amounts

- Once a program's approval is ticked, its terms take an amount for each planned job that the approval covered. An amount is used only for that program and job, and only while that approval is ticked. With none entered, every total is our estimate. The approval's step opens the terms too, and lists her amounts as she entered them.
- Her amount takes the place of the program's offer for that job, lower or higher, in every group, and later programs work from what it then pays. Like any offer, it's cut to the job's cost, the program's cap, a shared cap and a ticked purchase's discount, and a lost job gets nothing. The arithmetic says so. A letter for $2,000 from a program that's capped at $1,600 therefore counts as $1,600.
- An amount is read, taken and refused as a price is, and closing the terms counts as leaving its screen. An empty field brings the estimate back. A new price leaves it alone, and entering it doesn't count as choosing a group.
- Unticking an approval forgets its amounts. If a new job only reopens it, it's still ticked for its old jobs, which keep theirs. An amount is kept while its job is out of the plan, unless she ticks the approval again without that job.

## Purchases and claims

- What a purchase's step showed as a discount when she ticked it stays spent from that program's cap until she unticks it, even if its job leaves the plan or its price falls. Other jobs share what's left.
- While a purchase is ticked, no group counts more of a discount for that job than its step showed at the tick. If it showed none from a program that pays by discount, the job is lost to that program, even if it was approved. A lower price or approved amount still lowers the discount, and the arithmetic says when either rule cuts an offer. To correct an invoice, she unticks the purchase and ticks it again.
- If that program had approved the job by the tick, she's told that her invoice had no discount from it, whatever she does with the approval later. The arithmetic and the amount's field say so, and if her group has the program, the purchase's step has a plain note, which is printed too. Every other lost job "was bought first", with a warning, even if its discount needs no approval. A step can have both, each for its own programs.
- Programs gives her invoice as the reason for ruling a program out, or for "the rest" of one that's too slow, only if that's so of every planned job that it has lost. If even one was bought first, it says that the work was.
- A claim covers only the jobs that were bought, and that it was counted for, when she ticked it. Buying another job that it's counted for reopens it, and its step says why. However it's reopened, its days run only from the purchases that it hasn't covered, and ticking it again adds those. If a job was both added and bought since, the step speaks of adding it.
- A finished claim warns only of steps that are missing for the jobs that it covered.
- Unticking a claim forgets what it covered. Unticking a purchase doesn't, so correcting an invoice reopens no claim.
- A purchase or a claim that was saved without these records is treated as it was before them: see [Limits](#limits).

## Decisions where the brief is silent

- Programs pay in the catalog's order: discounts, plain rebates, rebates after other aid, and tax credits. "Other aid" is what earlier programs paid for the same job. Money is in whole dollars, rounded down, and a tax credit doesn't depend on the tax that's owed.
- Groups are ranked by firm total, and then by fewest programs. A runner-up has to clash with every better group, so that it's a real alternative. Three groups at most are offered, so if hers falls out of them, she gets the closest one and a notice.
- Possible programs join a group one at a time, the most valuable first, as long as one household could qualify for them all. Any that the others leave nothing to add is then dropped. So "Total if you qualify" can be reached, but may not be the highest possible. Compare gives the highest beside the questions worth answering, as "you could get up to", while it's above the best firm total.
- Her first tick also counts as choosing a group. An answer, a price, an amount or a date ranks the groups afresh, and her choice follows the one that cancels the fewest of its eligible programs, even if another now pays more. She's told if it lost a firm program, or gained one that it hadn't hoped for.
- A possible program's approval also comes before the purchase, since buying first would lose it. "Go without" drops a program.
- A tick counts in every group. An approval is for a job, so adding a job reopens the quotes and the approvals that cover it, and a new price doesn't.
- While a purchase is ticked, a program that needs approval pays nothing for that job unless it had approved it by then. The program still pays for its other jobs, and the purchase's step says what her group doesn't count. One that has lost all of its planned jobs is ruled out. Unticking the purchase brings the aid back.
- If she unticks an approval that came in time, or an old save has no record of when it came, its aid is still counted, and the purchase's step says that it may be lost.
- A ticked purchase that no checklist has, because no aid is left or its job is out of the plan, is listed under "Already bought", where she can untick it.
- A checklist warns of each program that excludes one that she has applied for or claimed. It locks nothing. An application stops counting once its program is left out or ruled out, even as too slow, and a claim only when it's unticked. A discount that a purchase's step named when she ticked it counts as claimed, until she unticks that purchase, and its warning doesn't tell her to withdraw anything.
- A total that rests on a typical price is still called firm. Compare and the checklist, printed too, name those jobs beside the totals, and say that her quotes may change the figures.
- A price is taken when she leaves its field, its screen or the page. If it can't be read, the last good one stands, and she's told so unless the page is closing.
- A typed date is taken as a price is, or at Enter, and one from the calendar at once. A refused date gives way to the last good one. A ticked step's date can't be cleared. Entering a date doesn't count as choosing a group.
- A "Buy by" date is kept while its job is out of the plan, and a paper's order date while the paper is ticked or unticked. A purchase whose own date has passed has today as its last day, so it isn't overdue. An ordered paper has no last day, so the summary passes over it.
- Compare says "Now, once approved" if the last approval for a job is expected today but isn't ticked.
- An application has one date. If a new job reopens it, the old date holds for the old jobs until she ticks it again, and then today's holds for all.
- A program that's ruled out as too slow has no steps. To record or correct an application for it, she has to clear her "Buy by" date for a moment, and its terms say so.
- Saved data that can't be read starts the page empty, with no notice.

## Limits

These can mislead her. [REVIEWS.md](REVIEWS.md) has examples of most.

**Totals**

- The totals and the ranking take no account of rivals that she has gone for. Only the checklist warns of them, and there may be no group on offer that avoids them, though it tells her to choose another. In a group without a discount that she took, that purchase's step shows the full price.
- Among jobs that aren't bought, a cap is shared out in the catalog's order, so our estimate for one job can cut her approved amount for another. An approval's step lists her amount as she entered it, even if it's been cut.
- An amount still counts while a new job has emptied its approval's box. A low one can take its program out of every group, and send her to its rivals.
- If she's turned down for a new job, "Go without" also drops that program's aid for the jobs that it had approved.
- "Before" means the order of her ticks, and not their dates. Any past date from 2000 on is believed, even a purchase's that's before its application. An overdue claim is still counted.
- Compare's arithmetic stops at 25 rows, so a larger group's rows don't add up to its total. "To pay when you buy" includes what she has already bought.

**The checklist**

- A claim can still be locked past its last day, by an earlier claim that it waits for on another job's account, if that one's own last day is later and it waits for a job that's out of the first one's reach. That job's steps then show as overdue. Taking the job out of the plan for a moment lets her tick both claims.
- A purchase that she unticks and ticks again stays covered by its claims, even if she hadn't really bought it the first time.
- A purchase that's made in order can change her group, and lock another job for a new approval. If she opens a changed group's checklist from Compare, she isn't told that it has changed.
- The way back for a program that's too slow is a dead end if no group has that program once her date is cleared.

**Older saves**

- A purchase that was saved without its discounts' amounts spends no cap, and its discounts can still rise. So a program that had approved it is still counted, and it has no note about her invoice. Unticking it and ticking it again records them.
- A claim that was saved without its purchases isn't reopened by a later one. If a new job reopens it, its days run from all of them.
- A saved date from before 2000 is believed until she corrects it.

## Stet's parts

The page uses the starter's look, icons, data_table, tabs, dialog, menus, toasts and tooltips. It leaves out extra/undo: an answer or a tick is taken back by the same control, and starting over asks first. Dates use the browser's own field. The house and the bars are drawn by hand, as there's no part for charts.

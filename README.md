# Home Energy Rebate Finder

Rebates for insulation and heat pumps come from several offices. Some cancel or reduce others, and many are lost by buying too soon. This web page tells a householder which ones she can claim together, and gives her a checklist of what to apply for before she buys.

Larch County and its 19 programs are made up. There's no server, and what she enters stays in her browser.

## Words to know

A *job* is one piece of work, such as a heat pump. A *program* offers money for some jobs, and a *group* is some programs that she can claim together. A program pays either by a *discount* on her invoice, or by a check or a tax credit that she *claims* afterward.

- Money is **firm** if her answers already qualify her for it. A program that hangs on a question that she hasn't answered is only *possible*.
- A job is **lost** to a program if she bought it without the approval or the discount that it needed from that program.
- A program is **too slow** for a job if she has to buy that job before the program's approval is expected.
- A group's program, even a possible one, is **counted** for each planned job that it covers, unless that job is lost to it or it's too slow for that job.

## Try it

The page is written in Stet, whose pages are experimental, and it needs Node 22.15 or later. Run this in the project's folder, and open http://127.0.0.1:8080.

    stet run --watch

1. Press **Try an example**, and choose **A family in an older house**. The first screen, **Your home**, now has the family's answers, and its quotes for attic insulation, draft sealing and a heat pump, which come to $16,400.
2. Answer the question about income with **Over $110,000**. The best firm total is $10,160.
3. Open **Compare**. There are three groups, which pay a firm $10,160, $10,125 and $9,607, and the arithmetic behind each payment is below them. Group 1 has these programs:

   | Program | Pays |
   |-|-:|
   | Brightwater Cold-Climate Rebate | $1,600 |
   | Furnace Retirement Bonus | $1,200 |
   | Older Home Retrofit Grant | $4,760 |
   | Heat Pump Tax Credit | $1,989 |
   | Insulation Tax Credit | $611 |

4. Press **See the checklist for Group 1**. It has 16 steps, which begin with "Get written quotes", "Get a home energy assessment" and "Apply for Older Home Retrofit Grant". Its three approvals come before its first purchase.
5. Tick the first two steps, and the three applications unlock. You can print the list too.

For a home of your own, press **Start over**, tick the work, and answer what you can. You can enter each job's quote, and any day that you have to buy it by. **Programs** says which programs are eligible, possible or ruled out, and why. Open one there to read its terms, to enter the amounts that it has approved, or to leave it out.

## What is proved, and what is only tested

Stet proves these promises of the code in site/src/rules, for every household, whenever that code returns an answer:

- A group's aid never exceeds the cost of a job or of all the work, a program's cap, or a cap that programs share (ledger.stet).
- No group has two programs that exclude each other, even as possibilities, and no firm dollar hangs on an unanswered question (group.stet).
- Nothing that she could claim together has a higher firm total than the first group (search.stet).
- She can't tick a purchase before an approval that her group counts on for it (locks.stet).
- No total has aid for a job from a program that it's lost to, or that's too slow for it (safe_totals.stet).

Many of [the rules](#the-rules) are proved as well. Such a rule has the names of its files in brackets, and what comes before the brackets in that item is what's proved. What's proved of a purchase's or a claim's record doesn't hold for one that an older save has without it. A total or a checklist can keep every rule and still mislead her, as [Limits](#limits) says.

The proofs take the catalog of programs as given, and say nothing of what the page passes to the rules or draws from them. So these are only tested:

- The catalog's facts are tested by catalog.tests, which states a second time who qualifies, what's paid, the paperwork and the exclusions. A change has to be made in both places. Those tables were written from the catalog, since the brief gives no figures.
- A slow, separate version of the rules, in model.tests, checks which runners-up are offered, that a tie goes to fewer programs, and that no last day is earlier than it has to be.
- Random users check against that model that the page applies her purchases, dates and amounts before it works out any total, that each amount's field saves to its own program and job, and that a purchase's step shows the discounts that its tick records. They also check invoices, claims, locks and last days over months of changes, and the words for a lost job. The main ones are in wanderer.tests and views/shopper.tests.
- Other tests check which possible programs join a group, the reason given for a program that's set aside, which group is closest when all of them exclude something that she chose, and when she's told that her group has changed. They also check that a rival which she hasn't gone for brings no warning, what a step other than a purchase has skipped, the order of the claims, and that no step is listed twice.
- Page tests check the reading of prices, amounts and dates, following the device's date, saving, opening older saves, and all that the page shows. The example above is in views/visits.tests.

These commands run the checks, and build the site:

    stet prove --thorough
    stet test --thorough --scripts    # Some tests need Chromium.
    stet release                      # This writes the site to site/dist.

## The rules

SPEC.md is the owner's brief, and these rules fill it out, along with the five promises above.

### What a program pays

- Programs pay in the catalog's order, once for each planned job that they cover. [ledger.stet] That order is discounts, plain rebates, rebates after other aid, and then tax credits.
- A program's *offer* for a job is her approved amount, whether that's lower or higher, or else our estimate from the catalog's formula. For a rebate after other aid, the formula is a share of what earlier programs left unpaid for that job. [ledger.stet]
- A program pays nothing for a job that it isn't counted for. Otherwise it pays its whole offer, or as much as the job's cost, its own cap, a shared cap and her invoices leave room for. [ledger.stet] So a letter for $2,000 from a program that's capped at $1,600 counts as $1,600. The arithmetic on Compare says what has cut an offer.
- Money is in whole dollars, rounded down. A tax credit doesn't depend on the tax that's owed.
- A total that rests on a typical price is still called firm. Compare and the checklist, on paper too, name those jobs beside the totals, and say that her quotes may change the figures.

### Groups

- A program is *eligible* if it accepts her answers to all of its questions, and possible if some are unanswered and it accepts the rest. It's neither if she has left it out, or if it's counted for none of her jobs. [household.stet] One that has lost all of its planned jobs is thus ruled out. "Go without" on the checklist leaves a program out.
- A group has only eligible and possible programs, and its firm total is just what the eligible ones pay. [group.stet]
- She's offered three groups at most, ranked by firm total. Each runner-up clashes with every better group, so that it's a real alternative. [search.stet] A tie goes to the group with fewer programs.
- The search always ends. Neither it nor the making of a checklist panics, given enough memory and stack, and that Stet's library works as it says. [search.stet, checklist.stet]
- Possible programs join a group one at a time, the most valuable first, as long as one household could qualify for them all. Any that the others leave nothing to add is then dropped.
- Each possible program in a group raises its "Total if you qualify". Some answers to her open questions make all of the group's programs eligible. They then pay that total, and the first group pays at least as much. [group.stet, best_case.stet] It may not be the highest total possible.
- The "you could get up to" figure is that highest total. Some answers to her open questions make it her best firm total, and none give more, if nothing else changes. [most_aid.stet, best_case.stet] Compare gives it beside the questions worth answering, while it's above the best firm total.

### Her choice of group

- A tick counts as choosing its group. Entering an amount or a date doesn't.
- She keeps the group that she chose while one with the same firm programs is on offer. She's moved to a group whose firm programs exclude an eligible program of her choice only if every group's do. [choice.stet]
- An answer, a price, an amount or a date ranks the groups afresh, and hers may fall out of the three. Her choice follows the one that cancels the fewest of its eligible programs, even if another now pays more. She's told if it has lost a firm program, or gained one that it hadn't hoped for.

### The checklist and its locks

- A checklist has an application and an approval for each of the group's programs that needs one, all before the first purchase. That goes for a possible program too, since buying first would lose it. It also has the papers that they ask for, and a claim for all aid but discounts. [group.stet, checklist.stet]
- An application waits for its quotes and papers, and an approval for its application. A purchase waits until the programs counted for its job have approved that job. A claim waits for its counted jobs' purchases, and for the earlier claims that reduce it for those jobs. [checklist.stet, locks.stet]
- A job is *out of reach* of a claim if it's unbought, and its earliest day is after the claim's own last day. One that needs no more approvals can be bought today. A claim waits just as if the jobs that are out of its reach weren't planned. [schedule.stet, locks.stet]
- A step can be ticked just when it waits for nothing more, and the first step that isn't done is never locked. A tick or an untick leaves the other steps' ticks alone. [locks.stet, progress.stet] A tick counts in every group.
- A ticked step stays done until she unticks it, with two exceptions. Adding a job reopens the quotes, and the steps of the programs that cover that job. A purchase can reopen a claim, as [Claims](#claims) says. [progress.stet] A new price reopens nothing.

### Purchases and lost jobs

- Ticking a purchase records which programs had approved its job, and each discount that its checklist gave for that job, with the amount. That settles which programs the job is lost to until she unticks it, whatever she does with the approvals later. [progress/purchases.stet, progress.stet] To correct an invoice, she unticks the purchase and ticks it again.
- The job is lost to a program that needs approval and hadn't given it. It's also lost to a program that pays by discount and gave none, even if that program had approved it. [purchase.stet] The program still pays for its other jobs, and unticking the purchase brings its aid back.
- While a purchase is ticked, no total has more of a discount for its job than the tick recorded. That much stays spent from the program's cap, even if the job leaves the plan or its price falls, and the other jobs share what's left. [safe_totals.stet, ledger.stet] A lower price or approved amount still lowers the discount.
- If a program had approved a job in time and then gave no discount, the reason for the loss is that her invoice had no discount from it. Every other lost job "was bought first", even if its discount needs no approval. [purchase.stet, ledger.stet, safe_totals.stet] The arithmetic and the amount's field give the reason.
- The purchase's step says which of her group's programs aren't counted for it. It has a warning if the job was bought first, and a plain note, which is printed too, if her invoice had no discount. It can have both, each for its own programs.
- A program has one reason for all of its lost jobs. If even one of the planned ones was bought first, that's the reason, and otherwise it's her invoice. [work.stet] Programs gives it for a program that's ruled out, or for "the rest" of one that's too slow, and names no lost jobs.
- A ticked purchase that no checklist has, because no aid is left or its job is out of the plan, is listed under "Already bought", where she can untick it.

### Claims

- Ticking a claim covers the bought jobs that it's counted for, along with the bought ones that it had covered before, and no other step changes what it covers. Buying another job that it's counted for reopens it. [progress/claims.stet] Its step says why, and speaks of adding a job that was both added and bought since.
- Unticking a claim forgets what it covered. Unticking a purchase doesn't. [progress.stet] So correcting an invoice reopens no claim.

### Warnings

- A ticked purchase has skipped an approval in its checklist exactly when that program is counted for its job, and hasn't approved it. [warnings.stet] That happens if she unticks an approval that came in time, or if an older save has no record of when it came. The aid is still counted, and the step says that it may be lost.
- A finished claim warns only of steps that are missing for the jobs that it covered.
- A program's *rival* is one that excludes it. A rival is found if she has gone for it in any group: she has ticked its claim, or ticked a purchase whose step named its discount, or applied for it and it's still eligible or possible. [warnings.stet] It's also found if a new job has reopened its application.
- A checklist warns of each such rival, and locks nothing for it. An application stops counting once its program is left out or ruled out, even as too slow. A claim or a discount counts until she unticks its step, and the warning of a discount doesn't tell her to withdraw anything.

### Approved amounts

- Once a program's approval is ticked, its terms take an amount for each planned job that the approval covered. The approval's step opens the terms too, and lists her amounts as she entered them. An empty field brings our estimate back.
- An amount is used only for the program and the job that she entered it for, and only while that job's approval stands. No payment is above it. [safe_totals.stet] It's used in every group.
- Unticking an approval forgets just its own amounts, and ticking it again forgets just those for jobs that are out of the plan. No other tick changes an amount. Entering or emptying one changes no other amount, tick or date. [progress.stet, progress/amounts.stet] So an amount outlasts a new price, its job's time out of the plan, and a new job that reopens its approval.

### Dates and slow programs

- Today is her device's date. A "Buy by" date that has passed counts as today, and she's told so.
- Ticking an application or a purchase records today, and unticking it forgets that. She can correct the date, which changes nothing that's ticked or that a purchase had, but she can't clear it. She can also say when she ordered a paper. None of those dates may be after today, and a refused one changes nothing. [progress/dates.stet, progress.stet]
- An application has one date. If a new job reopens it, the old date holds for the old jobs until she ticks it again, and then today's holds for all.
- A "Buy by" date is kept while its job is out of the plan, and a paper's order date is kept whether or not the paper is ticked.
- A paper that isn't ticked is expected its weeks after she ordered it, or else its weeks after today. An approval is expected its weeks after an application that covered the job, or else its weeks after today or after its last expected paper. Anything overdue is expected today, as is the approval of an undated application. [schedule.stet]
- A program is too slow for a job just when the job is unbought, the program hasn't approved it, and the approval is expected after the "Buy by" date. [schedule.stet]
- A program that's ruled out as too slow has no steps. To record or correct an application for it, she has to clear her "Buy by" date for a moment, and its terms say so.
- A group's earliest day for a job is that of the last approval which it still needs for that job. [schedule.stet] Compare says "Now, once approved" if that's expected today but isn't ticked.

### Last days

- An unfinished purchase's last day is no later than its "Buy by" date, or today if that has passed. [deadlines.stet] That's its own last day, so a date that has passed doesn't make it overdue.
- An unfinished claim's last day is within the program's days of each dated purchase that it's counted for and hasn't covered. [deadlines.stet] Its own last day runs from the earliest of those, however it was reopened.
- A step's last day leaves time for each unfinished step that waits for it, allowing an application its approval's weeks, and a paper its own. An ordered paper has no last day. The most urgent step has the earliest, and is the topmost of any that tie. [deadlines.stet] No last day is earlier than these rules make it.

### Fields and saving

- A price or an amount is taken at Enter, or when she leaves its field, its screen, the program's terms or the page. If it can't be read, the last good one stands, and she's told so unless the page is closing.
- A typed date is taken in the same way, and one from the calendar at once. Every date field refuses a date before January 1, 2000, and asks for the year in four digits. A refused date gives way to the last good one.
- A save is checked as it's read. The page starts empty, with no notice, if it can't be read. That goes for one with a price, an amount or a date that's out of range, with an answer to the wrong question, or with an amount, an invoice or a claim's record that has no tick.
- A purchase from an older save loses nothing for want of a record. If it names its discounts without their amounts, it's lost to a discount that needs no approval and isn't named. [purchase.stet]

## Limits

Each of these can mislead her. The family and the retiree are the page's examples, and today is January 11, 2027.

### Totals

- The totals and the ranking take no account of rivals that she has gone for. Only the checklist warns of them, and it tells her to choose another group even if none on offer avoids them. In a group without a discount that she took, that purchase's step shows the full price.
- Among jobs that aren't bought, a cap is shared out in the catalog's order, so our estimate for one job can cut her approved amount for another. If the retiree plans a $13,000 heat pump, its estimate takes all of Clean Heat Assist's $9,000 cap, and a $2,240 letter for her water heater pays nothing until she enters the heat pump's amount too. An approval's step lists her amount as she entered it, even if it's been cut.
- An amount still counts while a new job has reopened its approval, though that step's box is then empty. A low amount can take its program out of every group, and send her to apply for that program's rivals.
- If a program turns her down for a new job, all that she can do is "Go without" it, which also drops its aid for the jobs that it had approved.
- Whether she bought before an approval goes by the order of her ticks, and not by their dates. Any past date from 2000 on is believed, so a purchase that's dated before its application loses nothing and brings no warning. An overdue claim is still counted.
- Compare's arithmetic stops at 25 rows, so a larger group's rows don't add up to its total. "To pay when you buy" includes what she has already bought.

### The checklist

- A claim can still be locked past its last day. It may have to wait for an earlier claim that reduces it, while that one, whose own last day is later, waits for a job that's out of the first one's reach. That job's steps then show as overdue. It happens if the family is with the Co-op and drops the sealing, buys its attic insulation today and its heat pump on March 31, and then adds a water heater. Taking the job out of the plan for a moment lets her tick both claims.
- A purchase that she unticks and ticks again stays covered by its claims, even if she hadn't really bought it the first time.
- A purchase that's made in order can change her group, since the groups are ranked afresh without the aid that it has lost. The new group may lock another job for a new approval. If she opens a changed group's checklist by its button on Compare, she isn't told that it has changed.
- The terms of a program that's ruled out as too slow tell her to clear her "Buy by" date and record her application. That's a dead end if no group has the program once her date is cleared, since no checklist then has its steps.

### Older saves

- A purchase that was saved without its discounts' amounts spends no cap, and its discounts can still rise. So a program that had approved it is still counted, and it has no note about her invoice. Unticking it and ticking it again records the amounts.
- A claim that was saved without its purchases isn't reopened by a later one. If a new job reopens it, its days run from all of the purchases, even those that it had covered.
- A saved date from before 2000 is believed until she corrects it.

## Where the code is

The rules are in site/src/rules, and the screens are in site/src/views. site/src/state.stet joins them, in this order:

1. What's saved is her choice, her `EnteredHousehold` (entered.stet), and her `Progress`, which has her ticks and their records (progress.stet and its parts). progress/saving.stet converts that to the save's layout and back, which is proved to change nothing, and reads the purchases of older saves.
2. `Schedule.household` applies her ticks and dates, and gives a `Household` with its `Work` (schedule.stet). All aid is worked out from those.
3. search.stet finds the groups, and ledger.stet works out what each one pays.
4. checklist.stet lists a group's steps. locks.stet, deadlines.stet and warnings.stet say what each one waits for, when it's due and what it warns of.

The tests share rules/fixtures.tests, views/helpers.tests and views/saves.tests. Keep the spec functions, model.tests and the tables in catalog.tests apart from the code that they check, however alike they look.

The page uses the starter's look, and Stet's icons, data_table, tabs, dialog, menus, toasts and tooltips. It leaves out extra/undo, since an answer or a tick is taken back by the same control, and starting over asks first. Dates use the browser's own field. The house and the bars are drawn by hand, as there's no part for charts.

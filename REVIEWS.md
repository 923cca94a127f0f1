# Reviews

Bugs 1, 4, 5, 6 and 7 have since been fixed. Three questions are settled: a letter doesn't beat a cap, a bought job's discount stays spent when it's out of the plan, and a purchase that she has claimed for sets no last day. README.md gives the rest under Limits.

## January 9, 2027, at 417298a

I used the released page in Chromium, with real keys and clicks. I tried amounts at and over each cap, leaving a field by Escape, the backdrop and Back, adding and removing jobs after approvals and purchases, odd dates, days passing, two tabs, a damaged save, printing and a phone's width. I also made about 2,000 random changes to 67 households, and checked the totals, exclusions, amounts and locked purchases against a separate model of README.md's rules. It agreed every time, and nothing panicked.

Below, today is January 11, 2027, and "the family" is "A family in an older house" with its income answered as "Over $110,000". Each case starts afresh.

### Bugs, worst first

**1. She's promised a discount that an earlier purchase has already used up.**

- *Input:* Take "A retiree in a mobile home", and plan only the wall insulation. Tick the checklist through its purchase, which says "You pay $0. Check that the invoice takes off $5,200 for Weatherization Grant." Then plan the attic too, and tick through the Grant's approval again.
- *Right answer:* She has had $5,200 of the Grant's $6,000 cap, so it can take only $800 off the $2,000 attic, and she pays $1,200. The walls' invoice stays as it was.
- *What it did:* The attic's step says "You pay $0. Check that the invoice takes off $2,000", so the two invoices that she's told to expect come to $7,200. The walls' finished step is rewritten to "You pay $1,200", with $4,000 off. There's no warning. It's the same if she has entered $5,200 as the walls' approved amount. The firm total is $6,000, and the checklist leaves out the Warm Seniors Fund, which would pay $600 of what she really owes for the attic if she applied before buying. Entering $800 for the attic puts all of this right.

**2. The way back for a program that's too slow can be a dead end.**

- *Input:* The family applied for the State Heat Pump Rebate on January 4, and has to buy the heat pump by January 25. Enter that "Buy by" date. The Rebate is ruled out as too slow, and its terms say "Applied in time? Clear your “Buy by” date, record the application, and then put the date back." Do that.
- *Right answer:* She can record the application, as the terms and README.md say. Its approval is then expected on January 25, and the best firm total is $9,400.
- *What it did:* With the date cleared, none of the three groups has the Rebate, so no checklist has a step for it. She's left with $6,760, which is $2,640 too little. I reached $9,400 only by leaving out the Older Home Retrofit Grant for a moment as well, which nothing suggests.

**3. Every group can be one that she can't claim, and each tells her to choose another.**

- *Input:* The family plans only the water heater, chooses Group 2, and ticks through its purchase, with $750 off for the Brightwater Instant Discount. She then plans the attic, the sealing and a $6,000 heat pump.
- *Right answer:* She's offered a group that she can still claim, as SPEC.md promises, or is told how to get one. The best pays $8,229, and appears if she leaves out both Brightwater rebates.
- *What it did:* The groups pay a firm $8,459, $8,323 and $8,232, and all three count two rebates that her discount excludes. Each checklist warns of that, but its only advice about the discount is "Choose another group." Each also says "You pay $3,200" for the water heater that she bought for $2,450.

**4. A year typed as two digits makes aid that's too slow count as firm.**

- *Input:* The family ticks through "Apply for Older Home Retrofit Grant", and corrects "Applied on" by typing 01/10/27 and Enter. She has to buy the heat pump by January 25.
- *Right answer:* The date is refused with a reason, or read as 2027. Either way the Grant's six weeks are too slow for the heat pump, and the best firm total is $6,760.
- *What it did:* It saved the year 27, with no message, and the field shows 01/10/0027. The approval is taken to be due today, and the firm total is $10,160.

### For the owner to decide

README.md allows each of these, and each could hurt her. I saw them all on the page.

- **Should our estimate for one job cut her letter's amount for another?** The retiree, with a $13,000 heat pump and a water heater, enters $2,240 for Clean Heat Assist's water heater. The heat pump's estimate takes the whole $9,000 cap, so her amount pays $0. The checklist says "Approved at $2,240 for the water heater", and then "You pay $3,200" with no discount to look for. Only Compare's arithmetic says why.
- **Should a letter beat the program's cap?** The ticket says "lower or higher", but the family's $2,000 from the Cold-Climate Rebate counts as $1,600, while its step says $2,000.
- **Should a purchase that's dated before its application bring a warning?** The family applies, is approved and buys on January 11, and then corrects "Bought on" to January 2. The firm total stays $10,160, with no warning, though by her own dates she bought first.
- **Should a bought job go on using its caps once it's out of the plan?** In bug 1, if she takes the finished walls out of the plan, the Grant's cap is whole again. The attic's $2,000 is then called firm, though $800 is left.
- **Should an amount count while its approval's box is empty?** The family enters $4,000 for the Retrofit Grant's heat pump, and adds the panel. The approval shows as unticked and locked, and the $4,000 still counts.
- **Should a low amount take her group away?** With $500 for the Retrofit Grant's heat pump, no group has the Grant. She's told, but its steps are gone, and she's sent to apply for its rivals.
- **Should overdue claims be firm?** With all three of the family's checks unclaimed 200 days after buying, the steps are marked overdue, and the firm total is still $10,160.

## January 9, 2027, a second look, at 97081ac

The code is the same, so the bugs above are still open. I looked where that review didn't: at claims, at possible discounts, at checklists followed to their end as the weeks pass, and at the largest households. I ran the rules through every group's checklist for 53,000 random households, nearly half of them given random "Buy by" dates, and used the released page in Chromium. I found nothing wrong with old saves, blocked storage, odd time zones, the year 1, double clicks, searching Programs, printing in dark mode, or the speed of Compare with nothing answered. Nothing panicked, and I saw no claim fail.

I saw everything below on the page. Today and "the family" are as above, and each case starts afresh.

### Bugs, worst first

**5. A claim stays done for a job that she bought after making it, so she's never told to claim $3,990.**

- *Input:* The family takes the heat pump out of the plan, chooses Group 2, and ticks through both purchases. She then plans the heat pump again, to buy by January 25, so the Older Home Retrofit Grant is too slow for it. She ticks the claims for the Gas Saver Rebate and the Grant, which is paying $665 for the attic and the sealing. The heat pump turns out not to be urgent, so she clears its date, ticks through the approvals, and buys it on February 22.
- *Right answer:* The Grant's claim is open again, with a last day, as it would be if she had claimed before planning the heat pump. Her claim of January 11 can't have had that invoice, and README.md says that a claim waits for its counted jobs' purchases.
- *What it did:* The claim stays ticked, with no last day, while the firm $10,125 counts $3,990 from the Grant for the heat pump. For a while the step says "Done before “Buy the heat pump”…", but that goes as she ticks the other steps. She ends at "16 of 16 steps done", with no warning.

**6. A discount that her invoice never had becomes firm after the purchase.**

- *Input:* Take "A retiree in a mobile home", plan only the water heater, and answer "Not sure" about the installer. Tick through the purchase, which says "You pay $3,200" and names no discount. The checklist says that unless she settles her questions before buying, "it will be too late for Clean Heat Assist". Then answer "Certified".
- *Right answer:* The firm total stays $480, or she's at least told to check whether she got the discount. It comes off the invoice, and has no claim to make later. README.md says that a job is lost to a program if she bought it without the discount that it needed.
- *What it did:* The firm total becomes $2,720, with no warning. The finished step is rewritten to "You pay $960. Check that the invoice takes off $2,240 for Clean Heat Assist", and Compare puts her cost in the end at $480, where it's $2,720.

**7. A firm group's checklist can't be finished in time, however quick she is.**

- *Input:* The family answers "Valley Co-op", plans only the heat pump and the water heater, and has to buy the heat pump today. Her one group pays a firm $4,920, and Compare says to buy the heat pump "Now" and the water heater "From March 8, 2027". She buys the heat pump, and takes each other step on the first day that she can.
- *Right answer:* The checklist has an order that keeps each program valid, as SPEC.md promises, or she's warned before she buys. The Co-op Heat Pump Rebate's $1,800 is all for the heat pump, and has to be claimed by February 25.
- *What it did:* That claim is locked until she buys the water heater, which is locked until the Retrofit Grant's approval on March 8. So she misses the claim by 11 days, or goes without the Grant's $1,120. Nothing says so beforehand. Once the heat pump is ticked, the assessment says "Last day to order: December 31, 2026", and the total is still a firm $4,920.

**8. She isn't told that her group has changed, if she opens its checklist from Compare.**

- *Input:* The family has to buy the heat pump by March 8, and ticks Group 1's quotes. On January 12 the Retrofit Grant is too slow for it. She presses "Compare groups", and then the highlighted "See the checklist for Group 1".
- *Right answer:* "The group that you chose has changed…", as README.md promises, and as she gets by the Checklist tab.
- *What it did:* Neither screen has that notice. The list is still called Group 1, but has two state rebates in place of the Grant, and pays $9,400 in place of $10,160. The only hint is Compare's "If you could wait".

**9. Compare's arithmetic stops at 25 rows, so it doesn't add up.**

- *Input:* Take "A family in an older house", answer "Under $50,000" and "65 or older", and plan all six jobs. On Compare, show how Group 3 adds up.
- *Right answer:* All 27 payments, which come to $19,600.
- *What it did:* It shows 25, which come to $19,013, above "less $19,600 of firm aid". The panel's last two are missing, one of them $587 from the Heat Pump Tax Credit. Nothing says that there are more, and there's no way to reach them.

### For the owner to decide

README.md allows each of these too.

- **Should being turned down for a new job cost her the old jobs' aid?** The family buys its three jobs, adds the panel, and applies for the Retrofit Grant again. If that's refused, the step offers "Go without", and an amount can't be $0. That drops the Grant's claim for the work that it did approve, and the total falls from $11,140 to $6,200. She's then sent, with no word of the clash, to claim the State Wiring Rebate, which the Grant excludes.
- **Should a purchase that she has already claimed for set a new job's last days?** The family finishes every step on January 11, and adds the panel on July 1. Its quotes, application, approval, purchase and claim are all overdue at once, with last days of March 30 and May 11.
- **Should a purchase that's made in order change her group?** An owner of a gas-heated house from 1980 to 2009, outside Millbrook, is with the Co-op, earns over $110,000, is under 65, doesn't file, and has a certified installer and a standard model. She plans the attic, the sealing, the heat pump and the panel at typical prices. Ticking Group 1 through the attic's purchase adds the State Insulation Rebate, for $200 more. She's told, but the sealing is locked again for a new three-week approval, and the attic's step now warns that it "was bought first".
- **Should "To pay when you buy" leave out what she has bought?** With only the $800 sealing left, each of the family's cards lists just that job, and then "To pay when you buy $16,400".

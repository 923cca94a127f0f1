# Reviews

## January 9, 2027, at 417298a

I used the released page in Chromium, with real keys and clicks. I tried amounts at and over each cap, leaving a field by Escape, the backdrop and Back, adding and removing jobs after approvals and purchases, odd dates, days passing, two tabs, a damaged save, printing and a phone's width. I also made about 2,000 random changes to 67 households, and checked the totals, exclusions, amounts and locked purchases against a separate model of README.md's rules. It agreed every time, and nothing panicked.

Below, today is January 11, 2027, and "the family" is "A family in an older house" with its income answered as "Over $110,000". Each case starts afresh.

### Bugs, worst first

**1. She's promised a discount that an earlier purchase has already used up.**

- *Input:* Take "A retiree in a mobile home", and plan only the wall insulation. Tick the checklist through its purchase, which says "You pay $0. Check that the invoice takes off $5,200 for Weatherization Grant." Then plan the attic too, and tick through the Grant's approval again.
- *Right answer:* She has had $5,200 of the Grant's $6,000 cap, so it can take only $800 off the $2,000 attic, and she pays $1,200. The walls' invoice stays as it was.
- *What it did:* The attic's step says "You pay $0. Check that the invoice takes off $2,000", so the two invoices that she's told to expect come to $7,200. The walls' finished step is rewritten to "You pay $1,200", with $4,000 off. There's no warning. It's the same if she has entered $5,200 as the walls' approved amount. The firm total is $6,000, and the checklist leaves out the Warm Seniors Fund, which would pay $600 of what she really owes for the attic if she applied before buying. Entering $800 for the attic puts all of this right.

**2. The way back for a program that's too slow can be a dead end.**

- *Input:* The family applied for the State Heat Pump Rebate on January 4, and has to buy the heat pump by January 25. Enter that "Buy by" date. The Rebate is ruled out as too slow, and its terms say "Applied in time? Clear your “Buy by” date, record the application, and then put the date back." Do that.
- *Right answer:* She can record the application, as the terms and README.md say. Its approval is then expected on January 25, and the best firm total is $9,400.
- *What it did:* With the date cleared, none of the three groups has the Rebate, so no checklist has a step for it. She's left with $6,760, which is $2,640 too little. I reached $9,400 only by leaving out the Older Home Retrofit Grant for a moment as well, which nothing suggests.

**3. Every group can be one that she can't claim, and each tells her to choose another.**

- *Input:* The family plans only the water heater, chooses Group 2, and ticks through its purchase, with $750 off for the Brightwater Instant Discount. She then plans the attic, the sealing and a $6,000 heat pump.
- *Right answer:* She's offered a group that she can still claim, as SPEC.md promises, or is told how to get one. The best pays $8,229, and appears if she leaves out both Brightwater rebates.
- *What it did:* The groups pay a firm $8,459, $8,323 and $8,232, and all three count two rebates that her discount excludes. Each checklist warns of that, but its only advice about the discount is "Choose another group." Each also says "You pay $3,200" for the water heater that she bought for $2,450.

**4. A year typed as two digits makes aid that's too slow count as firm.**

- *Input:* The family ticks through "Apply for Older Home Retrofit Grant", and corrects "Applied on" by typing 01/10/27 and Enter. She has to buy the heat pump by January 25.
- *Right answer:* The date is refused with a reason, or read as 2027. Either way the Grant's six weeks are too slow for the heat pump, and the best firm total is $6,760.
- *What it did:* It saved the year 27, with no message, and the field shows 01/10/0027. The approval is taken to be due today, and the firm total is $10,160.

### For the owner to decide

README.md allows each of these, and each could hurt her. I saw them all on the page.

- **Should our estimate for one job cut her letter's amount for another?** The retiree, with a $13,000 heat pump and a water heater, enters $2,240 for Clean Heat Assist's water heater. The heat pump's estimate takes the whole $9,000 cap, so her amount pays $0. The checklist says "Approved at $2,240 for the water heater", and then "You pay $3,200" with no discount to look for. Only Compare's arithmetic says why.
- **Should a letter beat the program's cap?** The ticket says "lower or higher", but the family's $2,000 from the Cold-Climate Rebate counts as $1,600, while its step says $2,000.
- **Should a purchase that's dated before its application bring a warning?** The family applies, is approved and buys on January 11, and then corrects "Bought on" to January 2. The firm total stays $10,160, with no warning, though by her own dates she bought first.
- **Should a bought job go on using its caps once it's out of the plan?** In bug 1, if she takes the finished walls out of the plan, the Grant's cap is whole again. The attic's $2,000 is then called firm, though $800 is left.
- **Should an amount count while its approval's box is empty?** The family enters $4,000 for the Retrofit Grant's heat pump, and adds the panel. The approval shows as unticked and locked, and the $4,000 still counts.
- **Should a low amount take her group away?** With $500 for the Retrofit Grant's heat pump, no group has the Grant. She's told, but its steps are gone, and she's sent to apply for its rivals.
- **Should overdue claims be firm?** With all three of the family's checks unclaimed 200 days after buying, the steps are marked overdue, and the firm total is still $10,160.

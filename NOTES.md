# Notes

## Open questions for the owner
SPEC.md is silent on these. Each says what the service does today.

1. **Which contract line is used first?** The one that ends soonest, so that the fewest gallons lapse. Among lines that end together: fixed before capped, then the lower price, then the older line. So fixed gallons are used, at their fixed price, even on a day when the market is cheaper.
2. **What makes a line eligible?** It's the member's line with the dealer who delivered, and the delivery date is within its first and last day. A line with one dealer doesn't protect another dealer's delivery. Gallons that are left at the end lapse, with no charge or refund.
3. **Who sets the day's price?** Each dealer posts one price a day for the whole club, and only the coordinator can change it afterward. It isn't compared with a published index.
4. **Are fixed gallons paid for in advance?** The service records what each delivery costs, and no payments. A club that collects in advance has to set that against the ledger itself.
5. **When is spring?** The next March 20, unless the coordinator asks about another day.

## Rules that must always hold
1. I never pay the open market price for a gallon while an eligible contract line of mine has gallons left.
2. My fixed gallons cost the fixed price, and my capped gallons cost the lower of the cap and that day's price.
3. Every gallon delivered to me is billed exactly once, and no line gives more gallons than I bought.
4. A late ticket costs me just what it would have on time. Each difference is a credit or a charge of its own, and no earlier entry is rewritten.
5. A dealer's invoice is accepted only if it agrees with the split, so nothing is invoiced twice.
6. If my protected gallons are likely to run out before spring, the coordinator is told. I'm never shown as covered when there's too little to go on.
7. Other members never see my records, and a dealer sees only its own business with me.

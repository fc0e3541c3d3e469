# Notes

## Rules that must always hold
1. I never pay the open market price for a gallon while an eligible contract line of mine has gallons left.
2. My fixed gallons cost the fixed price, and my capped gallons cost the lower of the cap and that day's price.
3. Every gallon delivered to me is billed exactly once, and no line gives more gallons than I bought. So my delivery isn't billed again under another number, with the same day and gallons, unless my dealer says it came twice, even if both tickets arrive at once.
4. A late ticket costs me just what it would have on time. Each difference is a credit or a charge of its own, and no earlier entry is rewritten.
5. A dealer's invoice is accepted only if it agrees with the split, so nothing is invoiced twice.
6. If my protected gallons are likely to run out before spring, the coordinator is told. I'm never shown as `covered`:
   - when there's too little to go on
   - by an estimate, though one can get me a warning
   - by a rate that was measured over fewer than 1,000 degree days
   - by gallons that the forecast leaves out, because their dealer isn't the one who delivers to me
7. Other members never see my records, and a dealer sees only its own business with me. No dealer or other member learns my readings, outside oil or estimate, and nothing recorded about my tank changes a bill or my gallons left.
8. Once my token has been replaced, the old one no longer works.
9. Only a coordinator can void a ticket of mine.
10. No new charge of a dealer's is accepted while it leaves a credit uninvoiced.
11. I see the same forecast for myself that the coordinator sees for me.
12. No new ticket is billed to me for a day that's over 365 days outside each of my lines with that dealer.
13. Asking about a later day never lowers my need or changes my burn rate.

## Other rules
**Lines and prices**
- A line is eligible if it's the member's line with the dealer who delivered, and the delivery date is within its first and last day. Gallons that are left at the end lapse, with no charge or refund.
- The line that ends soonest is used first, so that the fewest gallons lapse. Among lines that end together: fixed before capped, then the lower price, then the older line. So fixed gallons are used, at their fixed price, even on a day when the market is cheaper.
- Each dealer posts one price a day for the whole club, and only the coordinator can change it afterward. It isn't compared with a published index.

**Tickets and bills**
- The service records what each delivery costs, and no payments. A club that collects in advance has to set that against the ledger itself.
- Gallons have one decimal place and go up to 1,000,000. Prices have up to four and go up to $1,000. Each portion of a ticket is rounded to the cent, with half a cent going up.
- "Today" is the date in UTC. A ticket can't be dated after it, and is never too late.
- A new ticket's or invoice's number has 1 to 64 bytes. It's refused if it has a space at either end, an invisible character, a blank one such as U+2800 or U+1D159, a special space such as a no-break one, or an accent that's apart from its letter (it has to be in NFC). A ticket that's already saved with such a number can still be invoiced and credited.
- A ticket is refused with 409 `possible_duplicate` if its dealer has one that isn't void for the same member, day and gallons, unless it has `"second_delivery": true`. The message gives the oldest such ticket's number. Every other refusal goes ahead of that one, including `duplicate_ticket` for a repeated number. Tickets that were saved before this rule stay as they are.
- Tickets of one day are applied in the order of their numbers, compared as text. Upper and lower case differ.
- A dealer can submit a ticket only for a member who has a line with it that isn't canceled. A member can have 2,000 tickets from one dealer, counting void ones.
- A new ticket gets 400 `outside_contract` unless its day is from 365 days before the first day to 365 days after the last day of one such line, which may be used up. That comes after `future_delivery` and `unknown_member`, and ahead of `no_price` and the other refusals. A saved ticket is never refused afterward, even if its line is canceled.
- Adding or canceling a line, voiding a ticket and correcting a price all apply by date, as a late ticket does. A canceled line counts as never having existed, but its member and dealer still see it, and each other's names, and the member still sees that dealer's prices.
- An adjustment's `cause_id` is the ticket or the line that brought it about. A new split that costs the same adds no entry.

**Invoices**
- An invoice has 1 to 500 lines, and is refused if its total isn't their sum. It's accepted or disputed as a whole, with no tolerance.
- It may leave charges for later, but has to settle each that it names in full, credits included.
- A disputed invoice counts for nothing, and its number may be used again. An accepted one stays accepted. If a split changes afterward, the difference is uninvoiced.
- A dealer owes a credit on a ticket number when its accepted invoices have billed more dollars for that number, over all bases, than it now costs. An invoice that would otherwise be accepted is refused with 409 `credit_owed` if it leaves out such a number, and nothing is saved. The message gives one of them. An invoice that names only tickets with a credit owed may leave out the others, and one that disagrees with the split is still disputed.

**What's recorded about a tank**
- A ticket's `filled` is false for a part fill. It's true by default, and for tickets from before it existed. Only a coordinator can change it afterward.
- A member has at most one gauge reading a day, one amount of outside oil a day, and one estimate. A PUT replaces what's there, and gets 204. Their gallons have a ticket's limits, and `percent` is 0 to 100 with one decimal place.
- A PUT's day is from 730 days ago to today, or it gets 400 `bad_dates`. An older record can still be read and deleted. Deleting what isn't there gets 404, as does reading an estimate that isn't there.
- Those records are for that member and coordinators. Anyone else gets 403, whether or not the member exists. A coordinator gets 404 for an id that isn't a member's.

**The forecast**
- Spring is the next March 20, unless the caller asks about another day, from today to 366 days ahead.
- A member gets just their own entry, in full, even with no contract line.
- A dealer gets one entry for each member who has a line with it that isn't canceled and didn't end before today, even one that's used up or hasn't begun. It has only `member_id`, `name`, `gallons_left`, `gallons_needed`, `shortfall` and `runs_out_on`. The soonest `runs_out_on` is first and nulls are last, and ties go by `member_id`.
- A dealer's figures follow the rules below, as if its own lines and tickets were all that the member had. Other dealers' business, readings, outside oil and estimates change neither its figures nor their order.
- A day's degree days are how far its mean is below 65 °F. A day with no temperature gets the average of those within a week of its date, in any year, counting February 29 as the 28th. Failing that, it's guessed from the 14 temperatures with the latest dates, of all that are entered, coming days included. None of that depends on `until`, or on who asks.
- A member's deliveries are their tickets from all dealers, and their outside oil. Void tickets, and deliveries and readings over 730 days old, are left out.
- Room is what it would take to fill the tank at a day's end. It's known to be 0 on a day when any delivery filled the tank. On a day with a reading and no delivery, it's the empty share of `tank_gallons`, rounded up to a tenth. A reading on a delivery day says nothing of the room.
- A span between two known days burned its deliveries after the first day, plus its final room, less its first room. One with a guessed day or a negative burn is left out.
- The burn rate is gallons per degree day, with no separate allowance for hot water. `rate_from` names the first of these that works, or is null:
  1. `fills`: the spans from each fill to the next, given 100 degree days in all.
  2. `gauge`: the spans from each known day to the next, given 1,000 degree days in all and some oil burned.
  3. `estimate`: `yearly_gallons` over the degree days of the 365 days before today, given 100. It's used even if some of those days are guesses, and it stands until it's replaced or deleted.
- The need starts from the latest known day, which is `level_known_on`, or null. On each later day, room grows at the burn rate, and then that day's part fills reduce it, never below zero. The tank's size doesn't limit it. `gallons_needed` is the room by spring if nothing more is delivered, rounded up to a tenth only then. Without both a rate and a known day, it's null, as are `shortfall` and `runs_out_on`.
- A line counts only if its dealer has a ticket for the member on the day of their latest one, or if it begins after that day. Part fills count for this, and outside oil doesn't. With no ticket in the last 730 days, every line counts. `status`, `gallons_left`, `shortfall` and `runs_out_on` go by the lines that count, and `gallons_elsewhere` is the unused gallons of the others that haven't ended.
- From today on, a delivery that fills the tank is expected whenever room reaches the usual amount, and on the last day. The usual amount is the average gallons per delivery day within the spans used, rounded up to a tenth, or 150 if they have none. `runs_out_on` is the first that would have market gallons.
- The usual amount is at most three quarters of the tank, rounded up to a tenth. The size is the `tank_gallons` of the member's latest reading, even one on a delivery day. With no reading in the last 730 days, there's no such limit.
- A member who'd be `covered` is `unknown` if the rate is an estimate, if the spans that give it have under 1,000 degree days in all, if a day after the latest known one is a guess, or if the latest known day is over 60 days ago and there's been a part fill since.
- `out` means that no line that counts has gallons between today and spring, which includes a member with no contract. There's no safety margin on `covered`.

**Accounts and records**
- No account can be closed, so a former member stays at the top of the forecast as `out`. Replacing their token shuts them out. Any coordinator can issue others' tokens and add coordinators, so when one leaves, every token should be replaced.
- Accounts, lines, tickets, ledger entries and invoices are each numbered across the whole club. So the gaps between a member's or a dealer's own ids show how many others there were in between, though not whose or for how much.
- Of a dealer's writes, only tickets are limited. Disputed invoices and prices are kept for good.

# Notes

## Rules that must always hold
1. I never pay the open market price for a gallon while an eligible contract line of mine has gallons left.
2. My fixed gallons cost the fixed price, and my capped gallons cost the lower of the cap and that day's price.
3. Every gallon delivered to me is billed exactly once, and no line gives more gallons than I bought. So my delivery isn't billed again under another number, with the same day and gallons, unless my dealer says it came twice, even if both tickets arrive at once.
4. A late ticket costs me just what it would have on time. Each difference is a credit or a charge of its own, and no earlier entry is rewritten.
5. A dealer's invoice is accepted only if it agrees with the split, so nothing is invoiced twice.
6. If my protected gallons are likely to run out before spring, the coordinator is told. I'm never shown as `covered`:
   - when there's too little to go on
   - by an estimate, though one can get me a warning
   - by a rate that was measured over fewer than 1,000 degree days
   - by gallons that the forecast leaves out, because their dealer isn't the one who delivers to me
7. Other members never see my records, and a dealer sees only its own business with me. No dealer or other member learns my readings, outside oil or estimate, and nothing recorded about my tank changes a bill or my gallons left.
8. Once my token has been replaced, the old one no longer works.
9. Only a coordinator can void a ticket of mine.
10. No new charge of a dealer's is accepted while it leaves a credit uninvoiced.
11. I see the same forecast for myself that the coordinator sees for me.
12. No new ticket is billed to me for a day that's over 365 days outside each of my lines with that dealer.
13. Asking about a later day never lowers my need or changes my burn rate.

## Other rules
**Lines and prices**
- A line is eligible if it's the member's line with the dealer who delivered, and the delivery date is within its first and last day. Gallons that are left at the end lapse, with no charge or refund.
- The line that ends soonest is used first, so that the fewest gallons lapse. Among lines that end together: fixed before capped, then the lower price, then the older line. So fixed gallons are used, at their fixed price, even on a day when the market is cheaper.
- Each dealer posts one price a day for the whole club.

**Tickets and bills**
- Each portion of a ticket is rounded to the cent, with half a cent going up.
- "Today" is the date in UTC. A ticket can't be dated after it, and is never too late.
- A new ticket's or invoice's number is refused if it has a space at either end, an invisible character, a blank one such as U+2800 or U+1D159, a special space such as a no-break one, or an accent that's apart from its letter (it has to be in NFC). A ticket that's already saved with such a number can still be invoiced and credited.
- A ticket that repeats a delivery (rule 3) gets 409 `possible_duplicate`, whose message gives the number of the oldest such ticket. Only that dealer's tickets that aren't void count. Every other refusal goes ahead of that one, including `duplicate_ticket` for a repeated number. Such tickets that an older build saved stay as they are.
- To put one day's tickets in order, their numbers are compared as text. Upper and lower case differ.
- A dealer can submit a ticket only for a member who has a line with it that isn't canceled.
- For rule 12, one such line is enough, even if it's used up. A ticket that's near none gets 400 `outside_contract`. That comes after `future_delivery` and `unknown_member`, and ahead of `no_price` and the other refusals. A saved ticket is never refused afterward, even if its line is canceled.
- Adding or canceling a line, voiding a ticket and correcting a price all apply by date, as a late ticket does. A canceled line counts as never having existed, but its member and dealer still see it, and each other's names, and the member still sees that dealer's prices.
- An adjustment's `cause_id` is the ticket or the line that brought it about. A new split that costs the same adds no entry.

**Invoices**
- An invoice is refused if its total isn't the sum of its lines. It's accepted or disputed as a whole, with no tolerance.
- It may leave charges for later, but has to settle each that it names in full, credits included.
- A disputed invoice counts for nothing, and its number may be used again. An accepted one stays accepted. If a split changes afterward, the difference is uninvoiced.
- A dealer owes a credit on a ticket number when its accepted invoices have billed more dollars for that number, over all bases, than it now costs. An invoice that would otherwise be accepted is refused with 409 `credit_owed` if it leaves out such a number, and nothing is saved. The message gives one of them. An invoice that names only tickets with a credit owed may leave out the others, and one that disagrees with the split is still disputed.

**What's recorded about a tank**
- A ticket from before `filled` existed is taken to have filled the tank.
- A member has at most one gauge reading a day, one amount of outside oil a day, and one estimate. A PUT replaces what's there, and gets 204.
- A PUT's day is from 730 days ago to today, or it gets 400 `bad_dates`. An older record can still be read and deleted. Deleting what isn't there gets 404, as does reading an estimate that isn't there.
- For those records, anyone but that member and coordinators gets 403, whether or not the member exists. A coordinator gets 404 for an id that isn't a member's.

**The forecast**
- In these rules, spring is the forecast's `until`.
- A member gets their entry in full, even with no contract line.
- Among a coordinator's entries with one status, the soonest `runs_out_on` is first, a null counts as `until`, and ties go by `member_id`.
- A dealer gets one entry for each member who has a line with it that isn't canceled and didn't end before today, even one that's used up or hasn't begun. It has only `member_id`, `name`, `gallons_left`, `gallons_needed`, `shortfall` and `runs_out_on`. The soonest `runs_out_on` is first and nulls are last, and ties go by `member_id`.
- A dealer's figures follow the rules below, as if its own lines and tickets were all that the member had.
- A day with no temperature gets the average degree days of those within a week of its date, in any year, counting February 29 as the 28th. Failing that, it's guessed from the 14 temperatures with the latest dates, of all that are entered, coming days included. None of that depends on who asks.
- A member's deliveries are their tickets from all dealers, and their outside oil. Void tickets are left out.
- Room is what it would take to fill the tank at a day's end. It's known to be 0 on a day when any delivery filled the tank. On a day with a reading and no delivery, it's the empty share of `tank_gallons`, rounded up to a tenth. A reading on a delivery day says nothing of the room.
- A span between two known days burned its deliveries after the first day, plus its final room, less its first room. One with a guessed day or a negative burn is left out.
- The burn rate is gallons per degree day. `rate_from` names the first of these that works, or is null:
  1. `fills`: the spans from each fill to the next, given 100 degree days in all.
  2. `gauge`: the spans from each known day to the next, given 1,000 degree days in all and some oil burned.
  3. `estimate`: `yearly_gallons` over the degree days of the 365 days before today, given 100. It's used even if some of those days are guesses, and it stands until it's replaced or deleted.
- The need starts from the latest known day, which is `level_known_on`, or null. On each later day, room grows at the burn rate, and then that day's part fills reduce it, never below zero. The tank's size doesn't limit it. `gallons_needed` is the room by spring if nothing more is delivered, rounded up to a tenth only then. Without both a rate and a known day, it's null, as are `shortfall` and `runs_out_on`.
- README.md says which lines are left out. A part fill can be the latest ticket for that, and outside oil can't. With no ticket in the last 730 days, every line counts.
- From today on, a delivery that fills the tank is expected whenever room reaches the usual amount, and on the last day. The usual amount is the average gallons per delivery day within the spans used, rounded up to a tenth, or 150 if they have none. `runs_out_on` is the first that would have market gallons.
- The usual amount is at most three quarters of the tank, rounded up to a tenth. The size is the `tank_gallons` of the member's latest reading, even one on a delivery day. With no reading in the last 730 days, there's no such limit.

# Reviews

## 2027-01-07, at ceba235
I found one bug, in the forecast by a yearly estimate. I found none in bills, invoices or who sees what.

Unless a case says otherwise, today is 2027-01-07, a line is with Acme, fixed at $3.50 from 2026-10-01 to 2027-04-30, and every day from 2026-01-01 to 2027-03-20 has a mean of 35 °F.

### Bug: `until` changes a member's burn rate, so two forecasts contradict each other
It needs a member who's forecast by their estimate, less than a year of temperatures, and some entered for coming days. A club in its first winter may well have all three.

**Input.** The only temperatures are 25 °F from 2026-10-01 to 2027-02-28, and 45 °F from 2027-03-01 to 2027-03-20. Di has a line of 290, a fill of 150 on 2027-01-06, and `yearly_gallons` of 1,460. She or the coordinator asks for `GET /forecast`, and then again with `until=2027-02-02`.

**The right answer.** Both times she's `at_risk` and runs out on 2027-02-02, by when she needs 150.8 and is 10.8 short. NOTES.md gives her one rate: her estimate over the 365 days before today, with a guessed day taken from the latest 14 temperatures. None of that depends on `until`.

**What it did.** The first reply is `at_risk`, with `runs_out_on` 2027-02-02. The second is `unknown`, with a need of 112.2, a shortfall of 0 and a null `runs_out_on`, so the warning is gone. Both have `guessed_days` 0.

The need can even fall as `until` gets later. The only temperatures are 50 °F from 2026-10-01 to today, and 10 °F for the next 14 days. Ed has a line of 330, a fill of 150 on 2026-11-07 and the same estimate. He needs 213.5 by today (`at_risk`), 172.3 by January 14 and 156.0 by January 21 (`unknown`, with no shortfall).

### For the owner to decide
These follow README.md and NOTES.md, so they aren't bugs. I saw each one, and each could hurt someone.

1. **A dealer's forecast can be far off, and its reply gives no sign.** This is the open question in NOTES.md.
   - Bob has a line of 600, and fills of 150 on November 7 and January 6. He recorded 150 of outside oil on December 7. He's `at_risk` and 65 short, but Acme sees a need of 182.5 and no shortfall, so it won't offer him more.
   - A member has 900 left with Acme, whose last fills were 150 on 2026-01-06 and 2026-02-05. Another dealer has brought 150 every 30 days since. They need 390, but Acme sees a need of 2,040, running out today.
2. **A former dealer can bill a member for good.** Ann's line with Old ended in 2021. Old posted $9.99 for today and sent a ticket for 100 gallons. She was charged $999 while she had 550 left with Acme, and went from `covered` to `out`. A current dealer got the same $999 by dating its ticket the day before the line began.
3. **Four days can make a member `covered`.** Cy has a line of 300, a fill of 150 on January 2 and a top-up of 5 on January 6. That alone sets his rate, and he's `covered`, with a need of 91.3 for the rest of the winter. Rule 6 says that nobody is covered on too little.
4. **Old fills outrank a recent gauge.** A member with a line of 600 had fills of 20 on 2026-01-10 and 2026-01-20. Their 250-gallon tank then read 100 percent on November 27, 60 on December 17 and 20 on January 6. The old fills set their rate at two gallons a day, so their need is 346. At the gauge's five, it would be 565.
5. **One temperature stands for 15 days, and can't be deleted.** With only 35 °F from October 1 to today, Ann (a line of 750, and fills of 150 on November 7, December 7 and January 6) is `at_risk`. Five days of 48 °F from last year (January 20, February 4 and 19, March 6 and 20) make her `covered`.
6. **A guessed summer can halve an estimate's warning.** With only 35 °F from October 1 to March 20, Di above needs 292. Once April 15 to September 30 is entered at 68 °F, she needs 564. `guessed_days` counts only coming days, so it doesn't show this.
7. **Records are taken on trust.** A part fill of 60 that wasn't marked left a member `covered` who'd be 65 short. A reading of 5 percent on a delivery day was ignored. A ticket that was sent again, with its day off by one or its gallons off by 0.1, was taken as a new delivery.
8. **A dealer who has never delivered can make a member `covered`.** Ann has used up her gallons with Acme, who came yesterday. A line of 900 with Best that begins today makes her `covered`.
9. **A coordinator who leaves can keep access.** One took a member's token, which still worked after the coordinator's own was replaced.
10. **Any member can slow the service.** With temperatures for 1997 to 2024 only, one member who asked for 64 forecasts at a time held a dealer's request up for 1.8 s.

### What I tried, without finding anything else
All of it was against the running service, on Postgres.
- Each role, a stranger and a replaced token on others' records, and one `Idempotency-Key` across callers, bodies and paths.
- Odd names, numbers, JSON fields, dates from the year 0 to 9999, the edges of `until`, and paging each list a few rows at a time.
- Eleven callers at once for a minute, on 600 members: late tickets, corrected prices, invoices, readings and forecasts. Every bill matched a separate model, each dealer's ledger equaled its invoiced and uninvoiced amounts, and each member saw the coordinator's entry.
- Killing the server among 1,500 tickets, and sending them all again. Each was billed once.
- 2,000 tickets of 1,000,000 gallons for one member, and that much outside oil on each of 731 days.
- Six seasons of 2,000 members, with 72,000 tickets, all invoiced. No forecast or invoice took over 0.6 s.

## 2027-01-07, at 9f27082
The bug above is still there, and reaches more people than it says. I also found a small new one, in ticket and invoice numbers. The cases have the same defaults as above, and each day's price is $4.00.

### Bug: `until` also changes the past burn of a member with no estimate, and a dealer's figures
It needs a guessed day since the member's latest fill, as when nobody entered December's temperatures in the club's first winter.

**Input.** The only temperatures are 25 °F from 2026-10-01 to 2026-11-30, and 55 °F from today to 2027-01-21. Gil has a line of 445, fills of 150 on October 31 and November 30, and no estimate. He and Acme ask for the forecast with `until` of January 7, 14 and 20.

**The right answer.** What he has burned so far doesn't depend on `until`, so his need can only grow. With December 8 to 30 guessed from the latest 14 temperatures, as NOTES.md says, it's 73.8, 82.5 and 90.0, with no shortfall.

**What it did.** Both of them see 154.0, 119.6 and 90.0. The first reply has him 9 short and running out today (`at_risk`), and the other two have no shortfall.

### Small bug: a number can still have a blank character
**Input.** Bob has 550 gallons left. Acme sends ticket `"T1"` for 150 on December 20. Then it sends `"T1\u2800"` (a blank Braille cell) for 150 on December 21, and `"T1\ud834\udd59"` (U+1D159, a null notehead) for 150 on December 22. It invoices the first as `"I1"`, and the second as `"I1\u2800"`.

**The right answer.** Those three numbers get 400, as `"T1\u200b"` does. NOTES.md refuses a number with an invisible character or a special space, and these two characters are blanks.

**What it did.** Bob was charged $525 for each of the three tickets, and both invoices were accepted. It's small because a repeat with the same day and gallons still gets `possible_duplicate`.

### For the owner to decide
README.md and NOTES.md allow these, or don't say. I saw each one.

1. **A member whose tank will be dry in two days can be `covered`.** Hal's only line, of 600, begins on January 17. His 120-gallon tank read 100 percent on November 28 and 5 percent today. So he has 6 gallons, burns 2.85 a day, and has to buy at market. The forecast waits for room for 150, which his tank can't have, and shows no shortfall. Rule 6 says that the coordinator is told.
2. **A mistyped filter gives the whole club's total.** Ann and Bob each owe $1,575. The coordinator's `GET /ledger?member=3`, `?memberId=3` and `?member_id=` each get 200, with a `total` of $3,150.
3. **A dealer can clear one member's credit with another's delivery.** Bob's invoiced T1, of $525, was voided, and Acme's next invoice got `credit_owed`. Acme then used the number T1 for 150 gallons to Cy, and the same invoice was accepted. The club's total and both ledgers are right, but no invoice shows Bob's credit or Cy's charge, and `/uninvoiced` is empty.
4. **A new delivery under a used number looks like a safe retry.** With another member, day and gallons, it still gets `duplicate_ticket`, "That ticket was already submitted." A dealer whose numbers start over may take that as saved, and the forecast then misses the delivery.
5. **A line that's entered twice counts twice.** Ann has a line of 750 and the three fills of TICKET.md, which leaves her 65 short. With the same line posted again, and no `Idempotency-Key`, she's `covered` with 1,050 left.
6. **A cap above the market can go ahead of cheaper fixed gallons.** Di has 900 fixed at $3.50, and 300 capped at $4.50 that end a day sooner. Her first 300 gallons cost $1,200, where the fixed ones would cost $1,050 and may yet lapse.
7. **Entering only the heating season's temperatures brings false alarms.** They're 35 °F from October 2025 to April 2026, and from October 1 to today. A member with 1,000 left had fills of 150 on March 31 and April 30. They need 1,620 and run out today, with `guessed_days` 0. Once the summer is entered at 68 °F, they need 855 and are `covered`.

### What I tried, without finding anything else
All of it was against the running service, on Postgres.
- Upgrading 400 drawn members' data from the first release (82168e6), through d4965eb, to this one. The accounts, lines, tickets, ledger and invoices were unchanged. Old numbers with invisible characters could be invoiced, and each dealer's invoices came to its ledger's total.
- Rule 15, by comparing those members' forecasts with d4965eb's for four dates. They were the same.
- Dumping and restoring that database. It kept its data, took a new ticket, and still refused to delete an entry.
- Cutting the database's connections about twice a second among 1,500 shuffled tickets, with retries. Every member's total was right.
- Each kind of write but a tank's daily records, repeated under one `Idempotency-Key`, most of them six at once. Up to 200 tickets at once, and 40 for one member.
- Ticket numbers that look like SQL, arrays or placeholders, through invoices, refusals and paging. Odd query strings, and one list's `next` on another.
- Correcting a price for 1,900 members with six seasons each, while tickets kept coming: about 5 s. One invoice among those tickets took 6 s. Otherwise 500 lines took at most 1.3 s, with credits on 13,500 tickets. Paging through 93,000 uninvoiced lines took a minute.
- 152 years of temperatures (0.5 s for a forecast), and a late ticket for a member with 175 lines and 750 tickets (0.1 s).

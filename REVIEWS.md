# Reviews

## 2027-01-07, at ceba235
I found one bug, in the forecast by a yearly estimate. I found none in bills, invoices or who sees what.

Unless a case says otherwise, today is 2027-01-07, a line is with Acme, fixed at $3.50 from 2026-10-01 to 2027-04-30, and every day from 2026-01-01 to 2027-03-20 has a mean of 35 °F.

### Bug: `until` changes a member's burn rate, so two forecasts contradict each other
It needs a member who's forecast by their estimate, less than a year of temperatures, and some entered for coming days. A club in its first winter may well have all three.

**Input.** The only temperatures are 25 °F from 2026-10-01 to 2027-02-28, and 45 °F from 2027-03-01 to 2027-03-20. Di has a line of 290, a fill of 150 on 2027-01-06, and `yearly_gallons` of 1,460. She or the coordinator asks for `GET /forecast`, and then again with `until=2027-02-02`.

**The right answer.** Both times she's `at_risk` and runs out on 2027-02-02, by when she needs 150.8 and is 10.8 short. NOTES.md gives her one rate: her estimate over the 365 days before today, with a guessed day taken from the latest 14 temperatures. None of that depends on `until`.

**What it did.** The first reply is `at_risk`, with `runs_out_on` 2027-02-02. The second is `unknown`, with a need of 112.2, a shortfall of 0 and a null `runs_out_on`, so the warning is gone. Both have `guessed_days` 0.

The need can even fall as `until` gets later. The only temperatures are 50 °F from 2026-10-01 to today, and 10 °F for the next 14 days. Ed has a line of 330, a fill of 150 on 2026-11-07 and the same estimate. He needs 213.5 by today (`at_risk`), 172.3 by January 14 and 156.0 by January 21 (`unknown`, with no shortfall).

### For the owner to decide
These follow README.md and NOTES.md, so they aren't bugs. I saw each one, and each could hurt someone.

1. **A dealer's forecast can be far off, and its reply gives no sign.** This is the open question in NOTES.md.
   - Bob has a line of 600, and fills of 150 on November 7 and January 6. He recorded 150 of outside oil on December 7. He's `at_risk` and 65 short, but Acme sees a need of 182.5 and no shortfall, so it won't offer him more.
   - A member has 900 left with Acme, whose last fills were 150 on 2026-01-06 and 2026-02-05. Another dealer has brought 150 every 30 days since. They need 390, but Acme sees a need of 2,040, running out today.
2. **A former dealer can bill a member for good.** Ann's line with Old ended in 2021. Old posted $9.99 for today and sent a ticket for 100 gallons. She was charged $999 while she had 550 left with Acme, and went from `covered` to `out`. A current dealer got the same $999 by dating its ticket the day before the line began.
3. **Four days can make a member `covered`.** Cy has a line of 300, a fill of 150 on January 2 and a top-up of 5 on January 6. That alone sets his rate, and he's `covered`, with a need of 91.3 for the rest of the winter. Rule 6 says that nobody is covered on too little.
4. **Old fills outrank a recent gauge.** A member with a line of 600 had fills of 20 on 2026-01-10 and 2026-01-20. Their 250-gallon tank then read 100 percent on November 27, 60 on December 17 and 20 on January 6. The old fills set their rate at two gallons a day, so their need is 346. At the gauge's five, it would be 565.
5. **One temperature stands for 15 days, and can't be deleted.** With only 35 °F from October 1 to today, Ann (a line of 750, and fills of 150 on November 7, December 7 and January 6) is `at_risk`. Five days of 48 °F from last year (January 20, February 4 and 19, March 6 and 20) make her `covered`.
6. **A guessed summer can halve an estimate's warning.** With only 35 °F from October 1 to March 20, Di above needs 292. Once April 15 to September 30 is entered at 68 °F, she needs 564. `guessed_days` counts only coming days, so it doesn't show this.
7. **Records are taken on trust.** A part fill of 60 that wasn't marked left a member `covered` who'd be 65 short. A reading of 5 percent on a delivery day was ignored. A ticket that was sent again, with its day off by one or its gallons off by 0.1, was taken as a new delivery.
8. **A dealer who has never delivered can make a member `covered`.** Ann has used up her gallons with Acme, who came yesterday. A line of 900 with Best that begins today makes her `covered`.
9. **A coordinator who leaves can keep access.** One took a member's token, which still worked after the coordinator's own was replaced.
10. **Any member can slow the service.** With temperatures for 1997 to 2024 only, one member who asked for 64 forecasts at a time held a dealer's request up for 1.8 s.

### What I tried, without finding anything else
All of it was against the running service, on Postgres.
- Each role, a stranger and a replaced token on others' records, and one `Idempotency-Key` across callers, bodies and paths.
- Odd names, numbers, JSON fields, dates from the year 0 to 9999, the edges of `until`, and paging each list a few rows at a time.
- Eleven callers at once for a minute, on 600 members: late tickets, corrected prices, invoices, readings and forecasts. Every bill matched a separate model, each dealer's ledger equaled its invoiced and uninvoiced amounts, and each member saw the coordinator's entry.
- Killing the server among 1,500 tickets, and sending them all again. Each was billed once.
- 2,000 tickets of 1,000,000 gallons for one member, and that much outside oil on each of 731 days.
- Six seasons of 2,000 members, with 72,000 tickets, all invoiced. No forecast or invoice took over 0.6 s.

# Prebought Heating Oil

This is an HTTP service for a fuel buying club. Its members lock in winter heating oil with a dealer, some gallons at a fixed price and some under a price cap. Each of those purchases is a *contract line*, and its gallons are *protected*.

Dealers send the service a ticket for each delivery. It splits the ticket across the member's lines, and bills any excess at that day's market price. It checks dealers' invoices against that split. From temperatures and past deliveries, it also shows the club's coordinator who is likely to run out of protected gallons before spring. Each member sees their own forecast, and each dealer sees quantities and dates for its members.

SPEC.md is the owner's brief. NOTES.md numbers the rules that must always hold, and has the finer ones that this page leaves out.

## Running it
You need Stet, and Postgres 14 or later. This starts the service at http://127.0.0.1:8080, on a development database:

    export ADMIN_TOKEN=$(openssl rand -hex 16)   # the first coordinator's token
    echo $ADMIN_TOKEN
    stet run

For a real club, `stet release` writes a build to out/, which uses the Postgres in DATABASE_URL. **That Postgres has to have autovacuum on,** as it does by default. Without it, invoices get slow enough in a large club to be refused with 503. After thousands of tickets in a few minutes, that can happen even with it on, so run `vacuum analyze` during such a load.

HOST and PORT say where the service listens, and HOSTS lists the names that it answers to. Several copies can share a database.

## An example
This needs curl 7.82 or later, and jq. Start the service on an empty database, set the same ADMIN_TOKEN in another shell, and paste in each block of commands.

It counts its days from today, so it gives the same figures whenever you run it. The dates shown are those of a run on 2027-01-07. A newer jq keeps trailing zeros, as in `150.0`.

These helpers send a request with someone's token. Yesterday's date is `day(-1)` in a body, and `$(on -1)` in a path.

```sh
day='def day(n): now + n * 86400 | strftime("%Y-%m-%d");'
on() { jq -nr "$day day($1)"; }
as() { token=$1 route=$2; shift 2; curl -s -H "Authorization: Bearer $token" "127.0.0.1:${PORT:-8080}$route" "$@"; }
post() { jq -n "$day $3" | as "$1" "$2" --json @-; }
put() { jq -n "$day $3" | as "$1" "$2" --json @- -X PUT; }
```

The coordinator adds Ann and her dealer. She has bought 200 gallons fixed at $3.00, and 400 capped at $3.50.

```sh
post $ADMIN_TOKEN /accounts '{name: "Ann", role: "member"}' | jq -c .
post $ADMIN_TOKEN /accounts '{name: "Acme Oil", role: "dealer"}' | jq -c .
ACME=$(as $ADMIN_TOKEN /accounts/3/token -X POST | jq -r .token)
post $ADMIN_TOKEN /contract-lines '{member_id: 2, dealer_id: 3, kind: "fixed",
  gallons: 200, price: 3.00, starts_on: day(-100), ends_on: day(120)}' | jq -c '{kind, gallons_left}'
post $ADMIN_TOKEN /contract-lines '{member_id: 2, dealer_id: 3, kind: "capped",
  gallons: 400, price: 3.50, starts_on: day(-100), ends_on: day(120)}' | jq -c '{kind, gallons_left}'
```
```text
{"id":2}
{"id":3}
{"kind":"fixed","gallons_left":200}
{"kind":"capped","gallons_left":400}
```

### A split
Acme posts its price for each day that it delivers, and sends two tickets. T1 takes 150 of the fixed gallons. T3 takes the last 50, and then 100 at the cap, since the day's price is higher.

```sh
post $ACME /prices '{day: day(-61), price: 3.80}' > /dev/null
post $ACME /prices '{day: day(-1), price: 4.00}' > /dev/null
post $ACME /tickets '{number: "T1", member_id: 2, delivered_on: day(-61), gallons: 150}' > /dev/null
post $ACME /tickets '{number: "T3", member_id: 2, delivered_on: day(-1), gallons: 150}' | jq -c '.split[]'
```
```text
{"basis":"fixed","line_id":1,"gallons":50,"price":3,"amount":150}
{"basis":"capped","line_id":2,"gallons":100,"price":3.5,"amount":350}
```

### A late ticket
T2 arrives last, but was delivered before T3, so it gets those 50 fixed gallons. T3, whose id is 2, is now all capped, and the ledger charges the $25 difference in an entry of its own.

```sh
post $ACME /prices '{day: day(-31), price: 3.20}' > /dev/null
post $ACME /tickets '{number: "T2", member_id: 2, delivered_on: day(-31), gallons: 150}' > /dev/null
as $ADMIN_TOKEN '/ledger?member_id=2' | jq -c '(.items[] | {ticket_id, reason, kind, amount}), {total}'
```
```text
{"ticket_id":1,"reason":"delivery","kind":"charge","amount":450}
{"ticket_id":2,"reason":"delivery","kind":"charge","amount":500}
{"ticket_id":3,"reason":"delivery","kind":"charge","amount":470}
{"ticket_id":2,"reason":"late_ticket","kind":"charge","amount":25}
{"total":1445}
```

### A disputed invoice
Acme invoices T2's capped gallons at the cap, though that day's price was only $3.20.

```sh
post $ACME /invoices '{number: "I1", total: 500, lines: [
  {ticket: "T2", basis: "fixed", gallons: 50, amount: 150},
  {ticket: "T2", basis: "capped", gallons: 100, amount: 350}]}' |
  jq -c '(.invoice | {status}), (.differences[] | {ticket, basis, split_amount, billed_amount})'
```
```text
{"status":"disputed"}
{"ticket":"T2","basis":"capped","split_amount":320,"billed_amount":350}
```

### A member who'll run out
The coordinator enters temperatures, and asks about the next 72 days. Without `until`, the forecast runs to the next March 20. Ann burns 5 gallons a day in this weather, so she needs 365 and has only 150 left.

```sh
post $ADMIN_TOKEN /temperatures '{readings: [range(-61; 73) | {day: day(.), mean_f: 35}]}'
UNTIL=$(on 72)
as $ADMIN_TOKEN "/forecast?until=$UNTIL" |
  jq -c '.members[] | {name, status, gallons_left, gallons_needed, shortfall, runs_out_on}'
```
```text
{"name":"Ann","status":"at_risk","gallons_left":150,"gallons_needed":365,"shortfall":215,"runs_out_on":"2027-03-07"}
```

### A member who orders small amounts
A ticket is taken to have filled the tank, so a small order looks like a small burn unless it's marked as a part fill. If the dealer forgets to mark one, the coordinator can. Bob never fills his tank, so his forecast needs gauge readings, from days with no delivery. He also records the oil that he bought outside the club.

```sh
post $ADMIN_TOKEN /accounts '{name: "Bob", role: "member"}' > /dev/null
BOB=$(as $ADMIN_TOKEN /accounts/4/token -X POST | jq -r .token)
post $ADMIN_TOKEN /contract-lines '{member_id: 4, dealer_id: 3, kind: "fixed",
  gallons: 700, price: 3.00, starts_on: day(-100), ends_on: day(120)}' > /dev/null
post $ACME /tickets '{number: "T4", member_id: 4, delivered_on: day(-31), gallons: 100, filled: false}' > /dev/null

put $BOB /members/4/gauge/$(on -61) '{tank_gallons: 250, percent: 75}'
put $BOB /members/4/outside/$(on -45) '{gallons: 100, filled: false}'
put $BOB /members/4/gauge/$(on -1) '{tank_gallons: 250, percent: 35}'
as $BOB "/forecast?until=$UNTIL" | jq -c '.members[] | {name, status, gallons_left, gallons_needed, rate_from}'
```
```text
{"name":"Bob","status":"covered","gallons_left":600,"gallons_needed":527.5,"rate_from":"gauge"}
```

Readings give a burn rate once they span about a month of winter. Until then, a member's estimate of their yearly gallons and one reading can bring a warning, but never `covered`. Keep the readings coming, since a level that's only worked out from part fills goes stale. A reading is also how the forecast learns that a tank is small, and can't wait long for a delivery.

## Routes
A coordinator sees everything, and a member or a dealer only their own business. Lists take `limit`, and `after` with the last page's `next`. To retry a write safely, send it with an `Idempotency-Key` header.

| Route | Who | What it does |
|-|-|-|
| `POST /accounts` | coordinator | Adds a `member`, `dealer` or `coordinator` |
| `POST /accounts/:id/token` | coordinator | Issues a token, and ends the last one. For account 1, change ADMIN_TOKEN and restart instead |
| `GET /accounts` | all | Your own, and those that you have a contract line with |
| `POST /contract-lines` | coordinator | Adds a `fixed` or `capped` line. Its `price` is the fixed price or the cap |
| `POST /contract-lines/:id/cancel` | coordinator | Takes back a line that was entered wrongly |
| `GET /contract-lines?member_id=` | all | Lines, with their `gallons_left` |
| `POST /prices` | dealer | Posts a day's price, which that day's tickets need |
| `PUT /dealers/:id/prices/:day` | coordinator | Corrects one, with `{"price": 3.25}` |
| `GET /dealers/:id/prices` | all | A dealer's prices, the latest first |
| `POST /tickets` | dealer | Submits a ticket, and returns its split. A part fill has `"filled": false`, and a second delivery of the same gallons that day has `"second_delivery": true` |
| `PUT /tickets/:id/filled` | coordinator | Corrects whether it filled the tank, with `{"filled": false}` |
| `POST /tickets/:id/void` | coordinator | Takes a ticket back. Its dealer can then send a corrected one, which may have the same number |
| `GET /tickets?member_id=`, `GET /tickets/:id` | all | Tickets, with their splits as they now stand |
| `GET /ledger?member_id=` | all | Each charge and credit with its reason, and the `total` |
| `POST /invoices` | dealer | Returns `accepted`, or `disputed` with the `differences`. One that leaves out a credit may be refused |
| `GET /invoices?status=`, `GET /invoices/:id` | dealer, coordinator | Invoices, as they were judged |
| `GET /uninvoiced` | dealer, coordinator | The lines still to be invoiced. Where a ticket's amounts add up to less than zero, the dealer owes a credit |
| `POST /temperatures`, `GET /temperatures` | coordinator | Daily means in °F, for past or coming days |
| `PUT /members/:id/gauge/:day` | that member, coordinator | Saves a reading, with `tank_gallons` and `percent` |
| `PUT /members/:id/outside/:day` | that member, coordinator | Saves oil bought outside the club, with `gallons`, and `filled` if that's false |
| `PUT /members/:id/estimate` | that member, coordinator | Saves `yearly_gallons` |
| `DELETE` on those three, and `GET` without the day | that member, coordinator | Removes one, or reads them back, the latest first |
| `GET /forecast?until=` | all | Looks ahead to `until`, or else to the next March 20. A coordinator gets every member as `out`, `at_risk`, `unknown` or `covered`, in that order. `gallons_elsewhere` are with dealers who didn't send the latest ticket. `rate_from` and `level_known_on` say what the figures rest on. A member gets their own entry, and a dealer gets quantities and dates for its members |
| `GET /healthz` | anyone | Says that the server is up |

## Limits
### What it doesn't do
- It records what each delivery costs, and no payments. A club that collects in advance has to set that against the ledger itself.
- No account can be closed, so a former member stays at the top of the forecast as `out`. Replacing their token shuts them out.
- Any coordinator can issue others' tokens and add coordinators, so when one leaves, every token should be replaced.
- A temperature can't be deleted. Entering its day again replaces it.
- Accounts, lines, tickets, ledger entries and invoices are each numbered across the whole club. So the gaps between a member's or a dealer's own ids show how many others there were in between, though not whose or for how much.
- Of a dealer's writes, only tickets are limited in number. Disputed invoices and prices are kept for good.

### Mistakes that it doesn't catch
- A mistyped filter is ignored. `GET /ledger?member=3` gives the coordinator the whole club's entries and total, since the filter is `member_id`.
- A contract line that's entered twice counts twice, and can make a member `covered`. Cancel the second one.
- A void ticket's number can be used for another member, and that can cancel out a credit on the invoices. Both members' ledgers are still right, but no invoice has to show the one's credit or the other's charge.
- A delivery that's sent again under another number is billed again if its day or gallons are mistyped too, or if the dealer says that it came twice.
- Visible characters that look alike in a number, such as `O` and `0` or a Latin and a Cyrillic `T`, aren't caught.
- A ticket's date is taken on trust. A dealer can date one up to 365 days before the member's line began or after it ended, at a price that it posts for that day only then. So check a corrected ticket after you void the first.
- A dealer's price isn't compared with a published index.
- Each ticket's `filled`, and all readings, outside oil and estimates, are taken on trust too. A part fill that isn't marked, outside oil that isn't recorded or a wrong reading can leave a member `covered` who'll run out.

### What the forecast can't know
- It needs a whole past year of temperatures, so enter those at the start. They stand in for the days to come, and nobody is `covered` while one of those days is a guess. A member's `yearly_gallons` is spread over that year too, so a guessed summer makes it warn too little.
- It can't know who'll deliver next, and expects the dealer who came last. So a member who changes dealers can be `covered` and still pay the market price, and one who's `out` may only need to order from the dealer who has their `gallons_elsewhere`.
- A dealer's forecast goes by its own lines and tickets alone, since anything more would give away other dealers' business or what a member has recorded about their tank. For a member who has either, a dealer's figures can be higher or lower than the coordinator's, or null. No shortfall there doesn't mean that the member is `covered`.
- There's no safety margin on `covered`, and no separate allowance for hot water. The forecast hasn't been compared with a real winter.

### Sizes
| What | Limit |
|-|-|
| Gallons, wherever they're entered | 1,000,000, with one decimal place |
| A price | $1,000, with four decimal places |
| A reading's `percent` | 0 to 100, with one decimal place |
| An account's name | 1 to 100 characters |
| A ticket's or an invoice's number | 1 to 64 bytes |
| One member's tickets from one dealer | 2,000, counting void ones |
| An invoice | 1 to 500 lines |
| A request's body | 128 KiB |
| A page of a list | 100 items |
| The forecast's `until` | From today to 366 days ahead |
| The deliveries and readings that a forecast uses | Those of the last 730 days |

## What's proved, and what's only tested
Each subject below names its rules in NOTES.md, and says how they're checked.
- What's **proved** holds of a calculation for any input, whenever it returns an answer. The proofs stop at the database. Loading the right rows, and saving and showing the answers, isn't proved.
- What the **database checks** holds after every write, since it refuses a commit that breaks it, whichever route made it.
- What's **only tested** has been tried on examples and generated cases.

`stet prove --thorough` runs the proofs, and `stet test --thorough --scripts` runs the tests.

### Splitting and pricing a ticket (rules 1, 2 and 3)
It's proved that:
- A delivery has market gallons only if it and the earlier ones have used up every line that's in force on its day.
- It uses a line only once they've used up each such line that goes ahead of it, in the order that NOTES.md gives.
- Fixed gallons cost the fixed price, capped gallons cost the lower of the cap and the day's price, and the rest cost the day's price, to the nearest cent.
- A delivery's portions add up to its gallons. No line is used outside its dates, and none gives more than was bought.

The database checks that:
- No ticket uses the market or a later line while an eligible line had gallons left at that ticket's turn. So the saved split is the on-time one.
- Each portion has the right price, and is from a line of its own kind, member, dealer and dates.
- Each ticket's portions add up to its gallons, and no line is overdrawn.

It's only tested that the order of lines leaves the fewest gallons to buy at market.

### Refusing a ticket (rules 3 and 12)
Nothing is proved here. The database checks that:
- A new ticket doesn't have the dealer, member, day and gallons of one that isn't void, unless it's marked as a second delivery.
- A new ticket's day is within 365 days of a line of its member and dealer that isn't canceled.

It's only tested that:
- A ticket that's sent twice is billed once.
- A ticket within 365 days of a line is taken, and refusals come in the right order.
- A new number has no invisible or blank character. Unicode doesn't mark every blank, so the service lists some itself, and test/blanks.py looks for others by their names.

### Late tickets and the ledger (rule 4)
It's proved that:
- With the same lines and prices, a ticket gets the same split and cost as it would have on time, whichever later deliveries arrived before it and in whatever order. Tickets of one day go by their numbers.
- There's a ledger entry whenever a ticket's cost differs from what it was billed, and it's for exactly the difference. It has that ticket's member, dealer and new total.
- A ticket's first entry is for its `delivery`, and each later one has the reason and the cause that the route gave.

The database checks that a ticket's entries add up to its portions, that each new entry has its running total, and that no entry is changed or deleted.

It's only tested that each route gives the right reason for an adjustment.

### Invoices (rules 5 and 10)
It's proved that:
- An invoice has no differences exactly when it and the earlier ones add up to the split, in gallons and dollars, for each ticket that it names.
- Every basis on which such a ticket disagrees is reported, and each difference that's reported is a real one, with the right figures.
- Given the ticket numbers on which a dealer owes a credit, an invoice is held up just when it leaves one out and names a ticket that isn't one of them. The number that's reported is one that it left out.

The database checks that:
- An invoice is saved as `accepted` just when it agrees with the split, and its total is the sum of its lines.
- No line or difference is added to an invoice later, and none of the three is changed or deleted.
- A new accepted invoice either gives money back on every ticket that it names, or leaves no number invoiced for more than it costs. This looks only at numbers that have a credit in the ledger.

Finding every number on which a credit is owed is only tested.

### The forecast (rules 6, 11 and 13)
The proofs are of the arithmetic, and not that a `covered` member's gallons will last. That depends on the weather, and on every delivery, `filled` and reading being recorded correctly.

Of the weather, it's proved that:
- The *degree days* of a day with its own temperature are how far that's below 65 °F.
- A day is a guess just when no temperature was entered within a week of its date, in any year. So one temperature is enough for the days around it to be trusted.
- With the same temperatures, a day has the same degree days whatever `until` is.

Of a member's need, it's proved that:
- The days on which a tank's level is known, its room on those days, the burn rate and the usual delivery all follow NOTES.md. `rate_from` and `level_known_on` name what was used.
- `gallons_needed` is given just when there's a rate and a known day. It's the room that the tank will have by spring, as NOTES.md works that out. A part fill never takes off more than its own gallons.
- If a member has only fills and no estimate, each fill counts as what they burned since the one before, unless a day in between is a guess. Their need is what they'll burn from their last fill to spring, however long ago it was.
- More days at the end never change a member's burn rate or lower their need.

Of their lines, it's proved that:
- A line is left out just when it had begun by the day of the member's latest ticket, and its dealer has none that day. `gallons_elsewhere` is the gallons of those that haven't ended. The points below are about the other lines alone.
- The `shortfall` is at least what they need beyond their protected gallons, and exactly that if all their lines last from today to spring.
- A line never counts toward oil that's burned after it ends.
- Lines that haven't begun count toward at most one usual delivery of the oil that's needed before they begin. With a reading, that's at most three quarters of the tank, rounded up to a tenth.

Of their status, it's proved that:
- They're `out` just when no line has gallons between today and spring, which includes a member with no contract. Any other member is `at_risk` just when there's a shortfall.
- The rest are `covered` just when the shortfall is zero and all of these hold, and are otherwise `unknown`:
  - The rate isn't an estimate, and was measured over at least 1,000 degree days in all.
  - No day after the latest known one is a guess.
  - That day is within 60 days, or has had no part fill since.
- A `covered` member's level was known on at least two days, and their rate is the one that they'd have with no estimate.

These are only tested. test/tanks.py compares 700 drawn members with a model that lives through each day, and asks as each member and each dealer.
- The right deliveries, readings, estimates, dealers and lines are loaded, one day's are put together correctly, and each line has the right gallons left.
- A day with no temperature is taken to be as cold as NOTES.md says.
- The day in `runs_out_on` is right, and so is the exact shortfall where lines begin or lapse.
- The coordinator gets every member, in the right order, and a member sees the same entry for themselves.
- A dealer gets the right members and fields, in the right order.

### Who may see and do what (rules 7, 8 and 9)
It's proved that every route that writes is marked as for coordinators alone. The exceptions are `POST /prices`, `POST /tickets`, `POST /invoices`, and PUT and DELETE on the three paths under `/members/:id`.

The build checks that readings, outside oil and estimates are read only by their own routes and the forecast, and so not by billing.

The database checks that:
- Each portion and entry has its ticket's member and dealer, and each new row of an invoice has its dealer.
- An account has at most one stored token, and the first coordinator has none beside ADMIN_TOKEN.

It's only tested that:
- Members and dealers see just their own business. Every route is tried with one member's purchase and without it, or with another's in its place. The others' replies have to be the same, apart from the gaps in new ids.
- No dealer or other member can tell that a reading, outside oil or an estimate was recorded, even from the forecast.
- No tank record, or ticket's `filled`, changes a bill.
- The routes that others may use void nothing and change no saved ticket's `filled`, and nobody else is taken for a coordinator.
- A replaced token stops working.

### Retries and speed
Retries and simultaneous requests are only tested. test/season.py compares two running copies with a plain model.

slow/largest.py times a club of 2,000 members and the largest requests. Checking an invoice adds up each ticket that its dealer has ever had a credit on, which takes about 0.1 s for 2,500 of them. A year's forecast for 2,400 members takes about 0.2 s, or 9 s if each has a reading and outside oil on every day of two years. Their dealer's takes about 0.4 s, and one member's takes 0.1 s.

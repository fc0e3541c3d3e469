# Prebought Heating Oil

A fuel buying club's HTTP service, on Postgres. It splits each delivery ticket across the member's fixed and capped contract lines, and bills any excess at the day's price. It checks dealers' invoices against that split, and shows the coordinator who is likely to run out of protected gallons before spring. Each member sees their own forecast, and each dealer the quantities and dates for its members. NOTES.md has the rules that must always hold, and the finer ones.

## Running it
Postgres 14 or later has to be installed.

    export ADMIN_TOKEN=$(openssl rand -hex 16)   # the first coordinator's token
    stet run       # serves http://127.0.0.1:8080, on a development database
    stet release   # writes a build to out/, which uses the Postgres in DATABASE_URL

HOST and PORT say where it listens, and HOSTS lists the names that it answers to. Several copies can share a database.

With that ADMIN_TOKEN in another shell, and an empty database:

```sh
as() { token=$1 path=$2; shift 2; curl -s "127.0.0.1:8080$path" -H "Authorization: Bearer $token" "$@"; echo; }

as $ADMIN_TOKEN /accounts --json '{"name": "Ann", "role": "member"}'        # id 2
as $ADMIN_TOKEN /accounts --json '{"name": "Acme Oil", "role": "dealer"}'   # id 3
ACME=$(as $ADMIN_TOKEN /accounts/3/token -X POST | jq -r .token)
as $ADMIN_TOKEN /contract-lines --json '{"member_id": 2, "dealer_id": 3, "kind": "capped",
  "gallons": 200, "price": 3.50, "starts_on": "2026-10-01", "ends_on": "2027-04-30"}'

as $ACME /prices --json '{"day": "2026-12-20", "price": 4.00}'
as $ACME /tickets --json '{"number": "T2", "member_id": 2, "delivered_on": "2026-12-20", "gallons": 150}'

# November's ticket comes late. It takes 100 capped gallons, so T2 is charged $25 more.
as $ACME /prices --json '{"day": "2026-11-15", "price": 3.20}'
as $ACME /tickets --json '{"number": "T1", "member_id": 2, "delivered_on": "2026-11-15", "gallons": 100}'
as $ADMIN_TOKEN '/ledger?member_id=2'

# This is disputed, since it bills the cap on a day when the price was lower.
as $ACME /invoices --json '{"number": "I1", "total": 350,
  "lines": [{"ticket": "T1", "basis": "capped", "gallons": 100, "amount": 350}]}'

as $ADMIN_TOKEN /temperatures --json '{"readings": [{"day": "2026-12-20", "mean_f": 28.5}]}'
as $ADMIN_TOKEN /forecast
as $ACME /forecast
```

### A member who orders small amounts
A ticket is taken to have filled the tank, so a small order looks like a small burn unless it's marked as a part fill. If the tank is never filled, the forecast needs gauge readings instead, from days with no delivery. Ann can send those with her own token too.

```sh
# The dealer marks a part fill. If it forgets, the coordinator does.
as $ACME /prices --json '{"day": "2027-01-02", "price": 4.00}'
as $ACME /tickets --json '{"number": "T3", "member_id": 2, "delivered_on": "2027-01-02", "gallons": 50, "filled": false}'
as $ADMIN_TOKEN /tickets/1/filled -X PUT --json '{"filled": false}'
as $ADMIN_TOKEN /members/2/outside/2026-12-05 -X PUT --json '{"gallons": 40, "filled": false}'

# Readings give a burn rate once they span 1,000 degree days, which is about a month of winter.
as $ADMIN_TOKEN /members/2/gauge/2026-11-07 -X PUT --json '{"tank_gallons": 275, "percent": 60}'
as $ADMIN_TOKEN /members/2/gauge/2027-01-06 -X PUT --json '{"tank_gallons": 275, "percent": 62.5}'

# Until then, an estimate and one reading can bring a warning, but never `covered`.
as $ADMIN_TOKEN /members/2/estimate -X PUT --json '{"yearly_gallons": 800}'
```

Keep the readings coming. After a part fill, a member can't be `covered` once their level was last known over 60 days ago. A reading is also how the forecast learns that a tank is small, and can't wait long for a delivery.

## Routes
A coordinator sees everything, and a member or a dealer only their own business. Lists take `limit`, and `after` with the last page's `next`. To retry a write safely, send it with an `Idempotency-Key` header.

| Route | Who | What it does |
|-|-|-|
| `POST /accounts` | coordinator | Adds a `member`, `dealer` or `coordinator` |
| `POST /accounts/:id/token` | coordinator | Issues a token, and ends the last one. For account 1, change ADMIN_TOKEN and restart instead |
| `GET /accounts` | all | Your own, and those that you have a contract line with |
| `POST /contract-lines` | coordinator | Adds a `fixed` or `capped` line. Its `price` is the fixed price or the cap |
| `POST /contract-lines/:id/cancel` | coordinator | Takes back a line that was entered wrongly |
| `GET /contract-lines?member_id=` | all | Lines, with their `gallons_left` |
| `POST /prices` | dealer | Posts a day's price, which that day's tickets need |
| `PUT /dealers/:id/prices/:day` | coordinator | Corrects one, with `{"price": 3.25}` |
| `GET /dealers/:id/prices` | all | A dealer's prices, the latest first |
| `POST /tickets` | dealer | Submits a ticket, and returns its split. One that's over 365 days outside each of the member's lines with it gets 400 `outside_contract`. One with another's member, day and gallons gets 409 `possible_duplicate`, unless it has `"second_delivery": true`. A part fill has `"filled": false` |
| `PUT /tickets/:id/filled` | coordinator | Corrects whether it filled the tank, with `{"filled": false}` |
| `POST /tickets/:id/void` | coordinator | Takes a ticket back. Its dealer can then send a corrected one, which may have the same number |
| `GET /tickets?member_id=`, `GET /tickets/:id` | all | Tickets, with their splits as they now stand |
| `GET /ledger?member_id=` | all | Each charge and credit with its reason, and the `total` |
| `POST /invoices` | dealer | Returns `accepted`, or `disputed` with the `differences`. One that agrees but leaves out a credit gets 409 `credit_owed`, unless it has only credits |
| `GET /invoices?status=`, `GET /invoices/:id` | dealer, coordinator | Invoices, as they were judged |
| `GET /uninvoiced` | dealer, coordinator | The lines still to be invoiced. Where a ticket's amounts add up to less than zero, the dealer owes a credit |
| `POST /temperatures`, `GET /temperatures` | coordinator | Daily means in °F, for past or coming days |
| `PUT /members/:id/gauge/:day` | that member, coordinator | Saves a reading, with `tank_gallons` and `percent` |
| `PUT /members/:id/outside/:day` | that member, coordinator | Saves oil bought outside the club, with `gallons`, and `filled` if that's false |
| `PUT /members/:id/estimate` | that member, coordinator | Saves `yearly_gallons` |
| `DELETE` on those three, and `GET` without the day | that member, coordinator | Removes one, or reads them back, the latest first |
| `GET /forecast?until=` | all | A coordinator gets every member as `out`, `at_risk`, `unknown` or `covered`, in that order. `gallons_elsewhere` are with dealers who didn't send the latest ticket. `rate_from` and `level_known_on` say what the figures rest on. A member gets their own entry. A dealer gets `gallons_left`, `gallons_needed`, `shortfall` and `runs_out_on` for each member whose line with it isn't canceled and hasn't ended, the soonest to run out first |
| `GET /healthz` | anyone | Says that the server is up |

A new ticket's day has to be within 365 days of one of the member's lines with that dealer. A date within those limits is still taken on trust. A dealer can date one up to 365 days before the member's line began or after it ended, at a price that it posts for that day only then, so check a corrected ticket after you void the first.

A new ticket's or invoice's number can't have an invisible or blank character. Visible characters that look alike, such as `O` and `0` or a Latin and a Cyrillic `T`, aren't caught.

Each ticket's `filled`, and all readings, outside oil and estimates, are taken on trust too. Nothing checks them against the tank or each other. A part fill that isn't marked, outside oil that isn't recorded or a wrong reading can leave a member `covered` who'll run out.

Enter a whole past year of temperatures at the start. They stand in for the days to come, and until those have an estimate, nobody is shown as `covered`. A member's `yearly_gallons` is spread over that year too, so a guessed summer makes it warn too little.

The service can't know who'll deliver next. The forecast counts the lines of whichever dealer delivered last, and any that begin after that day. So a member who changes dealers can be `covered` and still pay the market price, and one who's `out` may only need to order from the dealer who has their `gallons_elsewhere`.

A dealer's forecast goes by its own lines and tickets alone, since anything more would give away other dealers' business or what a member has recorded about their tank. So it's the coordinator's figures only for a member who has none of those. For any other, a dealer's can be higher, lower or null, and no shortfall there doesn't mean that the member is `covered`.

## What's proved, and what isn't
### Proved
These hold of the calculations, for any lines, deliveries, invoices and temperatures that they're given, whenever they return an answer. The numbers are those of the rules in NOTES.md.
- **1.** A delivery has market gallons only if it and the earlier ones have used up every line that's in force on its day. It uses a line only once they've used up each such line that goes ahead of it: the soonest to end, then fixed before capped, then the lower price, then the older.
- **2.** Fixed gallons cost the fixed price, capped gallons the lower of the cap and the day's price, and the rest the day's price, to the nearest cent.
- **3.** A delivery's portions add up to its gallons, no line is used outside its dates, and none gives more than was bought.
- **4.** With the same lines and prices, a ticket gets the same split and cost as it would have on time, whichever later deliveries arrived before it and in whatever order. Tickets of one day go by their numbers.
- **4.** A ledger entry is exactly the difference between what a ticket was billed and what it now costs, and there's one whenever those differ. It has that ticket's member, dealer and new total. A ticket's first entry is for its `delivery`, and each later one has the reason and the cause that the route gave.
- **5.** An invoice has no differences exactly when it and the earlier ones add up to the split, in gallons and dollars, for each ticket that it names. Every basis on which such a ticket disagrees is reported, and each difference that's reported is a real one, with the right figures.
- **10.** Given the ticket numbers on which a dealer owes a credit, an invoice is held up just when it leaves one out and names a ticket that isn't one of them. The number that's reported is one that it left out.
- **6.** A day with its own temperature counts by how far that's below 65 °F. A day is a guess just when no temperature was entered within a week of its date, in any year. So one temperature is enough for the days around it to be trusted.
- **6.** The days on which a tank's level is known, its room on those days, the burn rate and the usual delivery all follow NOTES.md. `rate_from` and `level_known_on` name what was used.
- **6.** A member's `gallons_needed` is given just when there's a rate and a known day. It's the room on the latest known day, grown at that rate until spring, less each part fill but never below zero, and rounded up once. A part fill never takes off more than its own gallons.
- **6.** Nobody is `covered` by an estimate. A `covered` member's level was known on at least two days, and their rate is the one that they'd have with no estimate.
- **6.** Nobody is `covered` unless the spans that give their rate have 1,000 degree days in all.
- **13.** With the same temperatures, a day has the same degree days whatever `until` is. More days at the end never change a member's burn rate or lower their `gallons_needed`.
- **6.** If a member has only fills, with no reading or estimate, each fill counts as what they burned since the one before. A rate takes 100 degree days in all, leaving out any span with a guessed day. They need what they'll burn from their last fill to spring, and its age doesn't keep them from being `covered`.
- **6.** A line is left out just when it had begun by the day of the member's latest ticket, and its dealer has none that day. `gallons_elsewhere` is the gallons of those that haven't ended. The next two points are about the other lines alone.
- **6.** A member's `shortfall` is at least what they need beyond their protected gallons, and exactly that if all their lines last from today to spring. A line never counts toward oil that's burned after it ends. Lines that haven't begun count toward at most one usual delivery of the oil that's needed before they begin. With a reading, that's at most three quarters of the tank, rounded up to a tenth.
- **6.** A member is `out` just when no line has gallons between today and spring. Any other is `at_risk` just when there's a shortfall, and `covered` just when the shortfall is zero, the rate was measured over at least 1,000 degree days and isn't an estimate, no day after the latest known one is a guess, and that day is within 60 days or has had no part fill since. The rest are `unknown`.

For the forecast, that proves the arithmetic, and not that a `covered` member's gallons will last. It assumes that every delivery is recorded, and that each `filled` and each reading is right. It says nothing of how cold a day with no temperature is taken to be. A dealer's figures start from only its own lines and tickets, so its `gallons_needed` and `shortfall` may not be the member's.

For rule 9, it's proved that every route that writes is marked as for coordinators alone, apart from `POST /prices`, `POST /tickets`, `POST /invoices`, and PUT and DELETE on the three paths under `/members/:id`. That those void nothing and change no saved ticket's `filled`, and that nobody else is taken for a coordinator, is only tested.

For rule 7, the build checks that readings, outside oil and estimates are read only by their own routes and the forecast, and so not by billing. Dealers and other members can ask for the forecast too, and that it keeps those records from them is only tested.

The proofs stop at the database. Loading the right rows for those calculations, and saving and showing their answers, isn't proved.

### Checked on every write
The database refuses a commit that breaks any of these, whichever route made it.
- **1, 4.** No ticket uses the market or a later line while an eligible line had gallons left at that ticket's turn. So the saved split is the on-time one.
- **2.** Each portion has the right price, and is from a line of its own kind, member, dealer and dates.
- **3.** Each ticket's portions add up to its gallons, and no line is overdrawn.
- **4.** A ticket's entries add up to its portions, each new entry has its running total, and no entry is changed or deleted.
- **5.** An invoice is saved as `accepted` just when it agrees with the split, and its total is the sum of its lines. No invoice, line or difference is added later, changed or deleted.
- **7.** Each portion and entry has its ticket's member and dealer, and each new row of an invoice has its dealer.
- **8.** An account has at most one stored token, and the first coordinator has none beside ADMIN_TOKEN.
- **3.** A new ticket doesn't have the dealer, member, day and gallons of one that isn't void, unless it's marked as a second delivery.
- **10.** A new accepted invoice either gives money back on every ticket that it names, or leaves no number invoiced for more than it costs. This looks only at numbers that have a credit in the ledger.
- **12.** A new ticket's day is within 365 days of a line of its member and dealer that isn't canceled.

### Only tested
- That the order of lines leaves the fewest gallons to buy at market, and that each route gives the right reason for an adjustment.
- That a ticket which is sent twice is billed once (rule 3). The same delivery under another number is billed again if its day or gallons are mistyped too, or the dealer says that it came twice.
- That a new number has no invisible or blank character. Unicode doesn't mark every blank, so the service lists some itself, and test/blanks.py looks for others by their names.
- Finding every number on which a credit is owed (rule 10).
- That a ticket within 365 days of a line is taken, and the order of a ticket's refusals (rule 12).
- That a replaced token stops working (rule 8).
- Retries and simultaneous requests. test/season.py compares two running copies with a plain model.
- In the forecast: which deliveries, readings, estimates, dealers and lines are loaded, how one day's are put together, the gallons that each line has left, that every member is listed and in what order, how cold a day with no temperature is taken to be, the day in `runs_out_on`, and the exact shortfall where lines begin or lapse. test/tanks.py compares 700 drawn members with a model that lives through each day. It hasn't been compared with a real winter.
- That a member sees the same forecast as the coordinator does for them (rule 11), and which members and fields a dealer gets, in what order. test/tanks.py asks as each member and each dealer.
- That a member with only fills keeps the same `runs_out_on` and exact shortfall.
- That no tank record, or ticket's `filled`, changes a bill, and that no dealer or other member can tell that a reading, outside oil or an estimate was recorded, even from the forecast (rule 7).
- Who may see and do what (rule 7). Where members share a dealer and dealers share a member, every route is tried with one member's purchase and without it, or with another's in its place. The others' replies have to be the same, apart from the gaps in new ids (NOTES.md).
- Speed. slow/largest.py times a club of 2,000 members and the largest requests. Checking an invoice adds up each ticket that its dealer has ever had a credit on, which takes about 0.1 s for 2,500 of them. A year's forecast for 2,400 members takes about 0.2 s, or 9 s if each has a reading and outside oil on every day of two years. Their dealer's takes about 0.4 s, and one member's 0.1 s.

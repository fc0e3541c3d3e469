import json
import random
import server/access_test { Customer }
import server/db { Schema }
import server/request_search
import server/scenarios { wait }
import server/test_db
import ./units { Volume }
import ./scenes/helpers/club {
  Person, add_line, after_a_cold_year, buy_outside, coordinator, correct_price, created, dealer,
  deliver, enter_temperatures, estimate, fills_to_february, in_january, invoice, listed, member,
  member_with, post_price, read_gauge, set_filled, submit, three_fills, void,
}
import ./scenes/helpers/forecasts { forecast_for, outlook_of }

with scenarios
with Keys, KeyChecks = club.fake_keys()

pub fn with_server(scene: fn()) { test_db.run(main, database.Migrations.steps, scene) }

// ## The forecast

test "the forecast leaves out void tickets and canceled lines" {
  with_server(() => {
    acme = dealer("acme")
    ann = member_with("ann", acme, 300, fills_to_february)
    enter_temperatures("2027-01-01", "2027-03-20", 35)

    line = created(add_line(ann, acme, "capped", 900, 3))
    ticket = deliver(acme, ann, "wrong", "2027-02-25", 10, 4)
    expect coordinator().post("/contract-lines/{line}/cancel", "").status() == 204
    void(ticket)
    expect forecast_for(coordinator()) == [
      "ann at_risk left=50.0 need=190.0 short=140.0 out_on=2027-03-12 by=fills known=2027-02-10",
    ]
  })
}

test "a member with two dealers has one tank, and the gallons of the one who came last" {
  with_server(() => {
    (ann, acme, bell) = (member("ann"), dealer("acme"), dealer("bell"))
    (from_bell, expected) = each(
      (
        Volume(340),
        "ann covered left=190.0 elsewhere=100.0 need=190.0 short=0.0 by=fills known=2027-02-10",
      ),
      (
        339.9,
        "ann at_risk left=189.9 elsewhere=100.0 need=190.0 short=0.1 out_on=2027-03-20 by=fills known=2027-02-10",
      ),
    )
    _ = created(add_line(ann, acme, "fixed", 200, 3))
    _ = created(add_line(ann, bell, "capped", from_bell, 3))
    _ = deliver(bell, ann, "A", "2027-02-10", 150, 4)
    _ = deliver(acme, ann, "A", "2027-01-11", 100, 4)
    enter_temperatures("2027-01-01", "2027-03-20", 25)
    expect forecast_for(coordinator()) == [expected]
  })
}

test "two deliveries on one day are one fill, from one dealer or two" {
  with_server(() => {
    (ann, acme, bell) = (member("ann"), dealer("acme"), dealer("bell"))
    for seller in [acme, bell] {
      _ = created(add_line(ann, seller, "fixed", 200, 3))
      for day in ["2027-01-11", "2027-02-10"] { expect post_price(seller, day, 4).status() == 201 }
    }

    enter_temperatures("2027-01-01", "2027-03-20", 35)
    (second, at_first, in_the_end) = if each(true, false) {
      (
        acme,
        "ann unknown left=50.0 elsewhere=200.0 known=2027-02-10",
        "ann at_risk left=50.0 elsewhere=90.0 need=190.0 short=140.0 out_on=2027-03-12 by=fills known=2027-02-10",
      )
    } else {
      (
        bell,
        "ann unknown left=250.0 known=2027-02-10",
        "ann at_risk left=140.0 need=190.0 short=50.0 out_on=2027-03-12 by=fills known=2027-02-10",
      )
    }

    _ = created(submit(acme, ann, "C", "2027-02-10", 100))
    _ = created(submit(second, ann, "D", "2027-02-10", 50))
    expect forecast_for(coordinator()) == [at_first]

    // Her usual delivery is then 150 gallons, which is more than she has left.
    _ = created(submit(bell, ann, "A", "2027-01-11", 110))
    expect forecast_for(coordinator()) == [in_the_end]
  })
}

test "the forecast counts deliveries from 730 days ago to today" {
  with_server(() => {
    (ann, bo, acme) = (member("ann"), member("bo"), dealer("acme"))
    for buyer in [ann, bo] {
      _ = created(add_line(buyer, acme, "fixed", 100, 3, "2024-10-01", "2025-04-30"))
      _ = created(add_line(buyer, acme, "fixed", 3745, 3))
    }

    _ = deliver(acme, ann, "A", "2025-03-01", 100, 4)
    _ = deliver(acme, bo, "B", "2025-02-28", 100, 4)
    _ = deliver(acme, ann, "C", "2027-03-01", 3650, 4)
    _ = created(submit(acme, bo, "D", "2027-03-01", 3650))
    enter_temperatures("2025-02-01", "2027-03-20", 35)

    expect forecast_for(coordinator()) == [
      "bo unknown left=95.0 known=2027-03-01",
      "ann covered left=95.0 need=95.0 short=0.0 by=fills known=2027-03-01",
    ]
    expect forecast_for(coordinator(), "?until=2027-03-01")
      .has("ann covered left=95.0 need=0.0 short=0.0 by=fills known=2027-03-01")
    wait(24h)
    expect forecast_for(coordinator())
      == ["ann unknown left=95.0 known=2027-03-01", "bo unknown left=95.0 known=2027-03-01"]
  })
}

test "a line counts from its last day being today to its first being spring" {
  with_server(() => {
    acme = dealer("acme")
    _ = member("ann")
    for (name, starts_on, ends_on) in [
      ("bo", "2026-10-01", "2027-02-28"),
      ("cy", "2026-10-01", "2027-03-01"),
      ("di", "2027-03-20", "2027-04-30"),
      ("ed", "2027-03-21", "2027-04-30"),
    ] {
      _ = created(add_line(member(name), acme, "fixed", 100, 3, starts_on, ends_on))
    }

    expect listed(coordinator().get("/forecast"), "members", ["name", "status"])
      == ["ann out", "bo out", "ed out", "cy unknown", "di unknown"]
  })
}

// ## Whose lines the forecast counts

test "gallons with a dealer who doesn't deliver don't cover a member" {
  with_server(() => {
    in_january()
    (acme, best) = (dealer("acme"), dealer("best"))
    (from_acme, status, expected) = each(
      (
        Volume(300),
        "out",
        "ann out left=0.0 elsewhere=900.0 need=365.0 short=365.0 out_on=2027-02-05 by=fills known=2027-01-06",
      ),
      (
        600,
        "at_risk",
        "ann at_risk left=150.0 elsewhere=900.0 need=365.0 short=215.0 out_on=2027-03-07 by=fills known=2027-01-06",
      ),
    )
    ann = member_with("ann", acme, from_acme, three_fills)
    _ = created(add_line(ann, best, "fixed", 900, 3.5))
    expect coordinator().get("/forecast").text_at("members.0.status") == status
    expect forecast_for(coordinator()) == [expected]
  })
}

test "another dealer's line counts if it begins after the latest delivery, or there's been none" {
  with_server(() => {
    in_january()
    (acme, best) = (dealer("acme"), dealer("best"))
    (starts_on, expected) = each(
      ("2027-01-07", "ann covered left=900.0 need=365.0 short=0.0 by=fills known=2027-01-06"),
      (
        "2027-01-06",
        "ann out left=0.0 elsewhere=900.0 need=365.0 short=365.0 out_on=2027-02-05 by=fills known=2027-01-06",
      ),
    )
    (ann, bo) = (member_with("ann", acme, 300, three_fills), member_with("bo", acme, 300))
    _ = created(add_line(ann, best, "fixed", 900, 3.5, starts_on))
    _ = created(add_line(bo, best, "fixed", 900, 3.5))
    expect Set.of(forecast_for(coordinator())) == Set.of([Text(expected), "bo unknown left=1200.0"])
  })
}

test "each dealer who came on the latest day counts, unless its ticket is void" {
  with_server(() => {
    in_january()
    (acme, best) = (dealer("acme"), dealer("best"))
    ann = member_with("ann", acme, 600, three_fills[..2])
    _ = created(add_line(ann, best, "fixed", 900, 3.5))
    _ = deliver(acme, ann, "A", "2027-01-06", 100)
    from_best = deliver(best, ann, "B", "2027-01-06", 50, 4)
    expect forecast_for(coordinator())
      == ["ann covered left=1050.0 need=365.0 short=0.0 by=fills known=2027-01-06"]

    void(from_best)
    expect forecast_for(coordinator()) == [
      "ann at_risk left=200.0 elsewhere=900.0 need=304.2 short=104.2 out_on=2027-03-07 by=fills known=2027-01-06",
    ]
  })
}

// The first two are 731 and 730 days ago. Then come yesterday, today, spring and the day after.
const edge_days: List<Text> = [
  "2025-01-06", "2025-01-07", "2026-11-07", "2026-12-07", "2027-01-06", "2027-01-07", "2027-03-20",
  "2027-03-21",
]

// A seller and a day are positions in their lists.
data Visit { seller: Int, day: Int }

// Gives a member four lines and up to four tickets. Returns the gallons that should be left and
// elsewhere, and the lines that shouldn't count.
fn draw_household(edit rng: random.Rng, name: Str, sellers: [Person]) -> (Text, List<Int>) {
  buyer = member(name)
  lines = List.filled_by(4, i => {
    (a, b) = (rng.below(8), rng.below(8))
    (seller, from, to) = (i % 2, min(a, b), max(a, b))
    gallons = Volume(150 + 750 * rng.below(2))
    reply = add_line(buyer, sellers[seller], "fixed", gallons, 3, edge_days[from], edge_days[to])
    (created(reply), seller, from, to)
  })

  // These ended long ago, but are near enough to each day that a ticket may have.
  for seller in sellers {
    _ = created(add_line(buyer, seller, "fixed", 100, 3, "2026-01-06", "2026-01-07"))
  }

  var visits = List<Visit>()
  for i in 0..rng.below(5) {
    (seller, day) = (rng.below(2), rng.below(6))
    id = created(submit(sellers[seller], buyer, "{name}-{i}", edge_days[day], Volume(100 + i)))
    if rng.below(4) == 0 { void(id) } else if day > 0 { visits.push(Visit { seller, day }) }
  }

  unused = listed(buyer.client.get("/contract-lines"), "items", ["gallons_left"])
  var counted: Volume = 0, elsewhere: Volume = 0, left_out = List<Int>()
  for i, (id, seller, from, to) in lines {
    gallons = json.decode<Volume>(unused[i])
    if visits.all(it => it.day < from)
        or visits.any(own => own.seller == seller and visits.all(it => it.day <= own.day)) {
      if to >= 5 and from <= 6 { counted += gallons }
    } else {
      if to >= 5 { elsewhere += gallons }
      left_out.push(id)
    }
  }

  ("{name} {counted} {elsewhere}", left_out)
}

test "whoever delivered and when, the forecast goes by just the lines that count" (seed: u32) {
  set_time_limit(5m)
  with_server(() => {
    in_january()
    sellers = [dealer("acme"), dealer("best")]
    for seller in sellers {
      for day in edge_days[..6] { expect post_price(seller, day, 4).status() == 201 }
    }

    var rng = random.new(seed)
    drawn = List.filled_by(20, i => draw_household(edit rng, "m{i.zero_pad(2)}", sellers))
    fields = ["name", "gallons_left", "gallons_elsewhere"]
    expect listed(coordinator().get("/forecast"), "members", fields).sorted()
      == drawn.map(it => it.0)

    // The rest of it is as if they'd never had the other lines.
    others = ["name", "status", "gallons_left", "gallons_needed", "shortfall", "runs_out_on"]
    with_them = listed(coordinator().get("/forecast"), "members", others)
    for id in drawn.flat_map(it => it.1) {
      expect coordinator().post("/contract-lines/{id}/cancel", "").status() == 204
    }

    expect listed(coordinator().get("/forecast"), "members", others) == with_them
  })
}

// ## The forecast, with what's in the tank

test "a small delivery is no longer taken for a small burn, once it's marked as a part fill" {
  with_server(() => {
    after_a_cold_year()
    acme = dealer("acme")
    ann = member_with("ann", acme, 750, three_fills[..2])
    bo = member_with("bo", acme, 750, three_fills[..2])
    last = deliver(acme, ann, "A", "2027-01-06", 60)
    for other in [acme, ann] { expect set_filled(other.client, last, false).status() == 403 }
    expect outlook_of(ann) == "covered left=390.0 need=255.5 short=0.0 by=fills known=2027-01-06"

    ledger = ann.client.get("/ledger").body
    expect set_filled(coordinator(), last, false).status() == 204
    _ = deliver(acme, bo, "B", "2027-01-06", 60, filled: false)
    for buyer in [ann, bo] {
      expect outlook_of(buyer)
        == "at_risk left=390.0 need=455.0 short=65.0 out_on=2027-03-19 by=fills known=2026-12-07"
    }

    expect ann.client.get("/ledger").body == ledger
  })
}

test "outside oil counts toward the burn rate, until it's deleted" {
  with_server(() => {
    after_a_cold_year()
    acme = dealer("acme")
    bob = member_with("bob", acme, 600, [("2026-11-07", 150), ("2027-01-06", 150)])
    without = "covered left=300.0 need=182.5 short=0.0 by=fills known=2027-01-06"
    expect outlook_of(bob) == without

    buy_outside(bob, "2026-12-07", 150)
    expect outlook_of(bob)
      == "at_risk left=300.0 need=365.0 short=65.0 out_on=2027-03-20 by=fills known=2027-01-06"
    expect bob.client.delete("/members/{bob.id}/outside/2026-12-07").status() == 204
    expect outlook_of(bob) == without
  })
}

test "tickets alone decide which lines count, whether or not they filled the tank" {
  with_server(() => {
    after_a_cold_year()
    (acme, best) = (dealer("acme"), dealer("best"))
    bea = member_with("bea", acme, 700, three_fills[..2])
    buy_outside(bea, "2027-01-06", 150)
    expect forecast_for(coordinator())
      == ["bea covered left=400.0 need=365.0 short=0.0 by=fills known=2027-01-06"]

    _ = created(add_line(bea, best, "fixed", 100, 3.5))
    expect forecast_for(coordinator())
      == ["bea covered left=400.0 elsewhere=100.0 need=365.0 short=0.0 by=fills known=2027-01-06"]
    _ = deliver(best, bea, "A", "2026-12-20", 30, filled: false)
    expect forecast_for(coordinator()) == [
      "bea at_risk left=70.0 elsewhere=400.0 need=401.5 short=331.5 out_on=2027-01-26 by=fills known=2027-01-06",
    ]
  })
}

test "a day is a fill if any of its deliveries is, from a dealer or from outside" {
  with_server(() => {
    after_a_cold_year(25)
    acme = dealer("acme")
    ann = member_with("ann", acme, 750)
    (by_ticket, by_outside, expected) = each(
      (true, false, "covered left=500.0 need=365.0 short=0.0 by=fills known=2027-01-06"),
      (false, true, "covered left=500.0 need=365.0 short=0.0 by=fills known=2027-01-06"),
      (false, false, "unknown left=500.0 known=2026-12-07"),
    )
    _ = deliver(acme, ann, "A", "2026-12-07", 150)
    _ = deliver(acme, ann, "B", "2027-01-06", 100, filled: by_ticket)
    buy_outside(ann, "2027-01-06", 50, by_outside)
    expect outlook_of(ann) == expected
  })
}

test "four days between fills can warn a member, but not cover them" {
  with_server(() => {
    after_a_cold_year()
    acme = dealer("acme")
    (line, expected) = each(
      (Volume(300), "unknown left=145.0 need=91.3 short=0.0 by=fills known=2027-01-06"),
      (200, "at_risk left=45.0 need=91.3 short=46.3 out_on=2027-02-15 by=fills known=2027-01-06"),
    )
    cy = member_with("cy", acme, line, [("2027-01-02", 150), ("2027-01-06", 5)])
    expect outlook_of(cy) == expected
  })
}

test "fills cover a member once they're 1,000 degree days apart" {
  with_server(() => {
    after_a_cold_year()
    acme = dealer("acme")
    flo = member_with("flo", acme, 1000, [("2026-12-04", 150), ("2027-01-06", 150)])
    expect outlook_of(flo) == "unknown left=700.0 need=331.9 short=0.0 by=fills known=2027-01-06"
    enter_temperatures("2026-12-25", "2026-12-25", 25)
    expect outlook_of(flo) == "covered left=700.0 need=328.5 short=0.0 by=fills known=2027-01-06"
  })
}

test "a part fill can't leave less than no room" {
  with_server(() => {
    after_a_cold_year(25)
    acme = dealer("acme")
    eve = member_with("eve", acme, 1000, three_fills[..2])
    _ = deliver(acme, eve, "A", "2026-12-17", 100, filled: false)
    expect outlook_of(eve) == "covered left=600.0 need=465.0 short=0.0 by=fills known=2026-12-07"
  })
}

test "after a part fill, a level that was last known over 60 days ago doesn't cover a member" {
  with_server(() => {
    after_a_cold_year(25)
    acme = dealer("acme")
    (fill_days, without, expected) = each(
      (
        ["2026-10-08", "2026-11-07"],
        "covered left=700.0 need=665.0 short=0.0 by=fills known=2026-11-07",
        "unknown left=600.0 need=565.0 short=0.0 by=fills known=2026-11-07",
      ),
      (
        ["2026-10-09", "2026-11-08"],
        "covered left=700.0 need=660.0 short=0.0 by=fills known=2026-11-08",
        "covered left=600.0 need=560.0 short=0.0 by=fills known=2026-11-08",
      ),
    )
    flo = member_with("flo", acme, 1000, fill_days.map(day => (Text(day), Volume(150))))
    expect outlook_of(flo) == without
    _ = deliver(acme, flo, "A", "2026-12-07", 100, filled: false)
    expect outlook_of(flo) == expected
  })
}

fn orders_small_amounts(seller: Person, gallons: Volume) -> Person {
  cy = member_with("cy", seller, gallons)
  for day in ["2026-11-20", "2026-12-20"] {
    _ = deliver(seller, cy, "T{day}", day, 100, filled: false)
  }

  cy
}

test "a member who never fills the tank gets a forecast from their gauge" {
  with_server(() => {
    (line, before, expected) = each(
      (
        Volume(600),
        "unknown left=400.0",
        "at_risk left=400.0 need=527.5 short=127.5 out_on=2027-03-08 by=gauge known=2027-01-06",
      ),
      (
        730,
        "unknown left=530.0",
        "covered left=530.0 need=527.5 short=0.0 by=gauge known=2027-01-06",
      ),
    )
    after_a_cold_year()
    cy = orders_small_amounts(dealer("acme"), line)
    expect outlook_of(cy) == before

    read_gauge(cy, "2026-11-07", 75)
    read_gauge(cy, "2027-01-06", 35)
    expect outlook_of(cy) == expected

    // The span that this begins has a negative burn.
    read_gauge(cy, "2026-11-01", 25)
    expect outlook_of(cy) == expected
  })
}

test "a reading moves the level, unless it's from a delivery day" {
  with_server(() => {
    after_a_cold_year()
    acme = dealer("acme")
    ed = member_with("ed", acme, 850, three_fills)
    by_tickets = "covered left=400.0 need=365.0 short=0.0 by=fills known=2027-01-06"
    expect outlook_of(ed) == by_tickets

    read_gauge(ed, "2027-01-06", 20)
    expect outlook_of(ed) == by_tickets
    read_gauge(ed, "2027-01-07", 80)
    expect outlook_of(ed)
      == "at_risk left=400.0 need=410.0 short=10.0 out_on=2027-03-20 by=fills known=2027-01-07"
  })
}

test "a reading after a part fill covers a member again, if no oil came that day" {
  with_server(() => {
    after_a_cold_year(25)
    acme = dealer("acme")
    flo = member_with("flo", acme, 1000, [("2026-10-08", 150), ("2026-11-07", 150)])
    _ = deliver(acme, flo, "A", "2026-12-07", 100, filled: false)
    read_gauge(flo, "2026-12-07", 80)
    expect outlook_of(flo) == "unknown left=600.0 need=565.0 short=0.0 by=fills known=2026-11-07"

    read_gauge(flo, "2027-01-06", 20)
    void(deliver(acme, flo, "B", "2027-01-06", 200))
    expect outlook_of(flo) == "covered left=600.0 need=565.0 short=0.0 by=fills known=2027-01-06"
    buy_outside(flo, "2027-01-06", 10, filled: false)
    expect outlook_of(flo) == "unknown left=600.0 need=555.0 short=0.0 by=fills known=2026-11-07"
  })
}

test "a reading or outside oil counts until it's over 730 days old" {
  with_server(() => {
    after_a_cold_year()
    ann = member_with("ann", dealer("acme"), 100)
    if each(true, false) {
      read_gauge(ann, "2025-01-07", 50)
    } else {
      buy_outside(ann, "2025-01-07", 50)
    }

    expect outlook_of(ann) == "unknown left=100.0 known=2025-01-07"
    wait(24h)
    expect outlook_of(ann) == "unknown left=100.0"
  })
}

test "an estimate stands in for a gauge that has seen too little cold" {
  with_server(() => {
    after_a_cold_year()
    cy = orders_small_amounts(dealer("acme"), 600)
    read_gauge(cy, "2026-12-07", 55)
    read_gauge(cy, "2027-01-06", 35)
    expect outlook_of(cy) == "unknown left=400.0 known=2027-01-06"
    estimate(cy, 1460)
    expect outlook_of(cy)
      == "at_risk left=400.0 need=454.5 short=54.5 out_on=2027-03-20 by=estimate known=2027-01-06"
  })
}

test "an estimate can warn a new member, but only their deliveries can cover them" {
  with_server(() => {
    after_a_cold_year(25)
    acme = dealer("acme")
    (di, dan) = (member_with("di", acme, 1000), member_with("dan", acme, 400))
    estimate(di, 1460)
    _ = deliver(acme, di, "A", "2027-01-06", 150)
    expect outlook_of(di) == "unknown left=850.0 need=292.0 short=0.0 by=estimate known=2027-01-06"
    expect outlook_of(dan) == "unknown left=400.0"
    _ = deliver(acme, di, "B", "2026-12-07", 150)
    expect outlook_of(di) == "covered left=700.0 need=365.0 short=0.0 by=fills known=2027-01-06"

    estimate(dan, 1460)
    expect outlook_of(dan) == "unknown left=400.0 by=estimate"
    read_gauge(dan, "2027-01-07", 37.5, tank: 275)
    expect outlook_of(dan)
      == "at_risk left=400.0 need=459.9 short=59.9 out_on=2027-03-20 by=estimate known=2027-01-07"
  })
}

// ## The size of the tank

test "a small tank that's nearly dry can't wait for a line to begin" {
  with_server(() => {
    after_a_cold_year()
    (acme, hal) = (dealer("acme"), member("Hal"))
    (starts_on, expected) = each(
      (
        "2027-01-17",
        "at_risk left=600.0 need=319.2 short=114.0 out_on=2027-01-07 by=gauge known=2027-01-07",
      ),
      ("2027-01-07", "covered left=600.0 need=319.2 short=0.0 by=gauge known=2027-01-07"),
    )
    _ = created(add_line(hal, acme, "fixed", 600, 3.5, starts_on))
    read_gauge(hal, "2026-11-28", 100, tank: 120)
    read_gauge(hal, "2027-01-07", 5, tank: 120)
    expect outlook_of(hal) == expected
    expect forecast_for(acme.client) == ["Hal left=600.0"]
  })
}

test "the latest reading gives the tank's size, even on a delivery day, but not to a dealer" {
  with_server(() => {
    after_a_cold_year()
    acme = dealer("acme")
    ann = member_with("Ann", acme, 750, three_fills)
    read_gauge(ann, "2026-12-20", 75, tank: 275)
    expect outlook_of(ann)
      == "at_risk left=300.0 need=365.0 short=65.0 out_on=2027-03-20 by=fills known=2027-01-06"
    read_gauge(ann, "2027-01-06", 100, tank: 160)
    expect outlook_of(ann)
      == "at_risk left=300.0 need=365.0 short=65.0 out_on=2027-03-19 by=fills known=2027-01-06"
    expect forecast_for(acme.client) == ["Ann left=300.0 need=365.0 short=65.0 out_on=2027-03-20"]
  })
}

test "a reading gives the tank's size until it's over 730 days old" {
  with_server(() => {
    after_a_cold_year()
    ann = member_with("Ann", dealer("acme"), 750, three_fills)
    read_gauge(ann, "2025-01-07", 100, tank: 160)
    expect outlook_of(ann)
      == "at_risk left=300.0 need=365.0 short=65.0 out_on=2027-03-19 by=fills known=2027-01-06"
    wait(24h)
    expect outlook_of(ann)
      == "at_risk left=300.0 need=365.0 short=65.0 out_on=2027-03-20 by=fills known=2027-01-06"
  })
}

// ## Every route

// A member and their own dealer. The lists have two pages, so that the test has a cursor to try.
fn set_up_customer(name: Str) -> Customer {
  (buyer, seller) = (member(name), dealer("{name} oil"))
  for kind in ["fixed", "capped"] { _ = created(add_line(buyer, seller, kind, 100, 3)) }

  // A disputed invoice can be sent again, so the test can copy this one.
  _ = invoice(seller, name, [(name, :fixed, 60, 180)])

  // Each dealer has days of its own, or two price lists would have the same cursor, like a leak.
  for i in 0..2 {
    day = "2027-0{i + 1}-{seller.id.zero_pad(2)}"
    _ = deliver(seller, buyer, "{name}{i}", day, 60, 4)
    _ = invoice(seller, "{name}{i}", [("{name}{i}", :fixed, 60, 180)])
  }

  first_day = "2027-01-{seller.id.zero_pad(2)}"
  mistake = created(submit(seller, buyer, "{name} mistake", first_day, 6, second_delivery: false))
  expect set_filled(coordinator(), mistake, false).status() == 204
  void(mistake)
  expect correct_price(coordinator(), seller, first_day, 4.5).status() == 204
  enter_temperatures("2027-01-01", "2027-01-02", 30)
  estimate(buyer, Volume(800 + buyer.id))
  for i in 0..2 {
    day = "2027-0{i + 1}-{buyer.id.zero_pad(2)}"
    read_gauge(buyer, day, 50)
    buy_outside(buyer, day, 70, filled: false)
  }

  for list in ["/members/{buyer.id}/gauge", "/members/{buyer.id}/outside"] {
    _ = buyer.client.get("{list}?after={buyer.client.get("{list}?limit=1").text_at("next")}")
  }

  lists = [
    "/accounts",
    "/contract-lines",
    "/tickets",
    "/ledger",
    "/invoices",
    "/uninvoiced",
    "/dealers/{seller.id}/prices",
  ]
  for list in lists {
    _ = seller.client.get("{list}?after={seller.client.get("{list}?limit=1").text_at("next")}")
  }

  Customer {
    people: [seller.client, buyer.client],
    staff: [coordinator()],
    staff_only: [
      "POST /accounts/*",
      "POST /contract-lines/*",
      "POST /tickets/:id/void",
      "PUT /tickets/:id/filled",
      "PUT /dealers/*",
      "/temperatures",
    ],
    never_changes: [
      ([seller.client, buyer.client], "select id from ticket where is_void"),
      ([seller.client, buyer.client], "select id, filled from ticket where id <= {mistake}"),
    ],
    refused: [
      (seller.client, "/members/*"),
      (buyer.client, "POST PUT /* except /members/*"),
      (buyer.client, "/invoices/*"),
      (buyer.client, "/uninvoiced"),
    ],
  }
}

// This finds each route by itself, including any that's added later.
test "each route keeps one member and dealer apart from another" {
  set_time_limit(10m)

  // A day isn't anyone's id. Each member may record it under their own path.
  access_test.run(
    with_server,
    set_up_customer,
    [
      :shared_input("PUT /members/:id/gauge/:day", "day"),
      :shared_input("PUT /members/:id/outside/:day", "day"),
    ],
    read_rows: test_db.rows,
  )
}

test "no request breaks a rule or gets a 500" (seed: request_search.Seed) {
  set_time_limit(10m)
  request_search.run(with_server, seed, set_up_customer)
}

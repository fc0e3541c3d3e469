// How fast a member is taken to burn oil, and when that's enough to cover them.
import keys { KeyChecks }
import server/scenarios { wait }
import ../../main { with_server }
import ../../units { Volume }
import ../helpers/club {
  Person, add_line, after_a_cold_year, buy_outside, coordinator, created, dealer, deliver,
  enter_temperatures, estimate, member, member_with, post_price, read_gauge, set_filled, submit,
  three_fills,
}
import ../helpers/forecasts { forecast_for, outlook_of }

with scenarios
with Keys, KeyChecks = club.fake_keys()

// ## From fills

test "two deliveries on one day are one fill, from one dealer or two" {
  with_server(() => {
    (ann, acme, bell) = (member("ann"), dealer("acme"), dealer("bell"))
    for seller in [acme, bell] {
      _ = created(add_line(ann, seller, "fixed", 200, 3))
      for day in ["2027-01-11", "2027-02-10"] { expect post_price(seller, day, 4).status() == 201 }
    }

    enter_temperatures("2027-01-01", "2027-03-20", 35)
    (second, at_first, in_the_end) = if each(true, false) {
      (
        acme,
        "ann unknown left=50.0 elsewhere=200.0 known=2027-02-10",
        "ann at_risk left=50.0 elsewhere=90.0 need=190.0 short=140.0 out_on=2027-03-12 by=fills known=2027-02-10",
      )
    } else {
      (
        bell,
        "ann unknown left=250.0 known=2027-02-10",
        "ann at_risk left=140.0 need=190.0 short=50.0 out_on=2027-03-12 by=fills known=2027-02-10",
      )
    }

    _ = created(submit(acme, ann, "C", "2027-02-10", 100))
    _ = created(submit(second, ann, "D", "2027-02-10", 50))
    expect forecast_for(coordinator()) == [at_first]

    // Her usual delivery is then 150 gallons, which is more than she has left.
    _ = created(submit(bell, ann, "A", "2027-01-11", 110))
    expect forecast_for(coordinator()) == [in_the_end]
  })
}

test "a day is a fill if any of its deliveries is, from a dealer or from outside" {
  with_server(() => {
    after_a_cold_year(25)
    acme = dealer("acme")
    ann = member_with("ann", acme, 750)
    (by_ticket, by_outside, expected) = each(
      (true, false, "covered left=500.0 need=365.0 short=0.0 by=fills known=2027-01-06"),
      (false, true, "covered left=500.0 need=365.0 short=0.0 by=fills known=2027-01-06"),
      (false, false, "unknown left=500.0 known=2026-12-07"),
    )
    _ = deliver(acme, ann, "A", "2026-12-07", 150)
    _ = deliver(acme, ann, "B", "2027-01-06", 100, filled: by_ticket)
    buy_outside(ann, "2027-01-06", 50, by_outside)
    expect outlook_of(ann) == expected
  })
}

test "a small delivery is no longer taken for a small burn, once it's marked as a part fill" {
  with_server(() => {
    after_a_cold_year()
    acme = dealer("acme")
    ann = member_with("ann", acme, 750, three_fills[..2])
    bo = member_with("bo", acme, 750, three_fills[..2])
    last = deliver(acme, ann, "A", "2027-01-06", 60)
    for other in [acme, ann] { expect set_filled(other.client, last, false).status() == 403 }
    expect outlook_of(ann) == "covered left=390.0 need=255.5 short=0.0 by=fills known=2027-01-06"

    ledger = ann.client.get("/ledger").body
    expect set_filled(coordinator(), last, false).status() == 204
    _ = deliver(acme, bo, "B", "2027-01-06", 60, filled: false)
    for buyer in [ann, bo] {
      expect outlook_of(buyer)
        == "at_risk left=390.0 need=455.0 short=65.0 out_on=2027-03-19 by=fills known=2026-12-07"
    }

    expect ann.client.get("/ledger").body == ledger
  })
}

test "outside oil counts toward the burn rate, until it's deleted" {
  with_server(() => {
    after_a_cold_year()
    acme = dealer("acme")
    bob = member_with("bob", acme, 600, [("2026-11-07", 150), ("2027-01-06", 150)])
    without = "covered left=300.0 need=182.5 short=0.0 by=fills known=2027-01-06"
    expect outlook_of(bob) == without

    buy_outside(bob, "2026-12-07", 150)
    expect outlook_of(bob)
      == "at_risk left=300.0 need=365.0 short=65.0 out_on=2027-03-20 by=fills known=2027-01-06"
    expect bob.client.delete("/members/{bob.id}/outside/2026-12-07").status() == 204
    expect outlook_of(bob) == without
  })
}

test "the forecast counts deliveries from 730 days ago to today" {
  with_server(() => {
    (ann, bo, acme) = (member("ann"), member("bo"), dealer("acme"))
    for buyer in [ann, bo] {
      _ = created(add_line(buyer, acme, "fixed", 100, 3, "2024-10-01", "2025-04-30"))
      _ = created(add_line(buyer, acme, "fixed", 3745, 3))
    }

    _ = deliver(acme, ann, "A", "2025-03-01", 100, 4)
    _ = deliver(acme, bo, "B", "2025-02-28", 100, 4)
    _ = deliver(acme, ann, "C", "2027-03-01", 3650, 4)
    _ = created(submit(acme, bo, "D", "2027-03-01", 3650))
    enter_temperatures("2025-02-01", "2027-03-20", 35)

    expect forecast_for(coordinator()) == [
      "bo unknown left=95.0 known=2027-03-01",
      "ann covered left=95.0 need=95.0 short=0.0 by=fills known=2027-03-01",
    ]
    expect forecast_for(coordinator(), "?until=2027-03-01")
      .has("ann covered left=95.0 need=0.0 short=0.0 by=fills known=2027-03-01")
    wait(24h)
    expect forecast_for(coordinator())
      == ["ann unknown left=95.0 known=2027-03-01", "bo unknown left=95.0 known=2027-03-01"]
  })
}

test "four days between fills can warn a member, but not cover them" {
  with_server(() => {
    after_a_cold_year()
    acme = dealer("acme")
    (line, expected) = each(
      (Volume(300), "unknown left=145.0 need=91.3 short=0.0 by=fills known=2027-01-06"),
      (200, "at_risk left=45.0 need=91.3 short=46.3 out_on=2027-02-15 by=fills known=2027-01-06"),
    )
    cy = member_with("cy", acme, line, [("2027-01-02", 150), ("2027-01-06", 5)])
    expect outlook_of(cy) == expected
  })
}

test "fills cover a member once they're 1,000 degree days apart" {
  with_server(() => {
    after_a_cold_year()
    acme = dealer("acme")
    flo = member_with("flo", acme, 1000, [("2026-12-04", 150), ("2027-01-06", 150)])
    expect outlook_of(flo) == "unknown left=700.0 need=331.9 short=0.0 by=fills known=2027-01-06"
    enter_temperatures("2026-12-25", "2026-12-25", 25)
    expect outlook_of(flo) == "covered left=700.0 need=328.5 short=0.0 by=fills known=2027-01-06"
  })
}

// ## From a gauge or an estimate

fn orders_small_amounts(seller: Person, gallons: Volume) -> Person {
  cy = member_with("cy", seller, gallons)
  for day in ["2026-11-20", "2026-12-20"] {
    _ = deliver(seller, cy, "T{day}", day, 100, filled: false)
  }

  cy
}

test "a member who never fills the tank gets a forecast from their gauge" {
  with_server(() => {
    (line, before, expected) = each(
      (
        Volume(600),
        "unknown left=400.0",
        "at_risk left=400.0 need=527.5 short=127.5 out_on=2027-03-08 by=gauge known=2027-01-06",
      ),
      (
        730,
        "unknown left=530.0",
        "covered left=530.0 need=527.5 short=0.0 by=gauge known=2027-01-06",
      ),
    )
    after_a_cold_year()
    cy = orders_small_amounts(dealer("acme"), line)
    expect outlook_of(cy) == before

    read_gauge(cy, "2026-11-07", 75)
    read_gauge(cy, "2027-01-06", 35)
    expect outlook_of(cy) == expected

    // The span that this begins has a negative burn.
    read_gauge(cy, "2026-11-01", 25)
    expect outlook_of(cy) == expected
  })
}

test "two fills outrank a gauge, even if they're too close together to cover a member" {
  with_server(() => {
    after_a_cold_year()
    acme = dealer("acme")
    eve = member_with("Eve", acme, 1000)
    read_gauge(eve, "2026-11-07", 100)
    read_gauge(eve, "2026-12-17", 60)
    expect outlook_of(eve) == "covered left=1000.0 need=332.5 short=0.0 by=gauge known=2026-12-17"
    _ = deliver(acme, eve, "A", "2027-01-02", 140)
    expect outlook_of(eve) == "covered left=860.0 need=192.5 short=0.0 by=gauge known=2027-01-02"
    _ = deliver(acme, eve, "B", "2027-01-06", 10)
    expect outlook_of(eve) == "unknown left=850.0 need=182.5 short=0.0 by=fills known=2027-01-06"
  })
}

test "an estimate stands in for a gauge that has seen too little cold" {
  with_server(() => {
    after_a_cold_year()
    cy = orders_small_amounts(dealer("acme"), 600)
    read_gauge(cy, "2026-12-07", 55)
    read_gauge(cy, "2027-01-06", 35)
    expect outlook_of(cy) == "unknown left=400.0 known=2027-01-06"
    estimate(cy, 1460)
    expect outlook_of(cy)
      == "at_risk left=400.0 need=454.5 short=54.5 out_on=2027-03-20 by=estimate known=2027-01-06"
  })
}

test "an estimate can warn a new member, but only their deliveries can cover them" {
  with_server(() => {
    after_a_cold_year(25)
    acme = dealer("acme")
    (di, dan) = (member_with("di", acme, 1000), member_with("dan", acme, 400))
    estimate(di, 1460)
    _ = deliver(acme, di, "A", "2027-01-06", 150)
    expect outlook_of(di) == "unknown left=850.0 need=292.0 short=0.0 by=estimate known=2027-01-06"
    expect outlook_of(dan) == "unknown left=400.0"
    _ = deliver(acme, di, "B", "2026-12-07", 150)
    expect outlook_of(di) == "covered left=700.0 need=365.0 short=0.0 by=fills known=2027-01-06"

    estimate(dan, 1460)
    expect outlook_of(dan) == "unknown left=400.0 by=estimate"
    read_gauge(dan, "2027-01-07", 37.5, tank: 275)
    expect outlook_of(dan)
      == "at_risk left=400.0 need=459.9 short=59.9 out_on=2027-03-20 by=estimate known=2027-01-07"
  })
}

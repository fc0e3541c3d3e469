// Which of a member's lines the forecast counts.
import json
import keys { KeyChecks }
import random
import server/scenarios
import ../../main { with_server }
import ../../units { Volume }
import ../helpers/club {
  Person, add_line, after_a_cold_year, buy_outside, coordinator, created, dealer, deliver,
  enter_temperatures, fills_to_february, in_january, listed, member, member_with, post_price,
  submit, three_fills, void,
}
import ../helpers/forecasts { forecast_for }

with scenarios
with Keys, KeyChecks = club.fake_keys()

test "a line counts from its last day being today to its first being spring" {
  with_server(() => {
    acme = dealer("acme")
    _ = member("ann")
    for (name, starts_on, ends_on) in [
      ("bo", "2026-10-01", "2027-02-28"),
      ("cy", "2026-10-01", "2027-03-01"),
      ("di", "2027-03-20", "2027-04-30"),
      ("ed", "2027-03-21", "2027-04-30"),
    ] {
      _ = created(add_line(member(name), acme, "fixed", 100, 3, starts_on, ends_on))
    }

    expect listed(coordinator().get("/forecast"), "members", ["name", "status"])
      == ["ann out", "bo out", "ed out", "cy unknown", "di unknown"]
  })
}

test "the forecast leaves out void tickets and canceled lines" {
  with_server(() => {
    acme = dealer("acme")
    ann = member_with("ann", acme, 300, fills_to_february)
    enter_temperatures("2027-01-01", "2027-03-20", 35)

    line = created(add_line(ann, acme, "capped", 900, 3))
    ticket = deliver(acme, ann, "wrong", "2027-02-25", 10, 4)
    expect coordinator().post("/contract-lines/{line}/cancel", "").status() == 204
    void(ticket)
    expect forecast_for(coordinator()) == [
      "ann at_risk left=50.0 need=190.0 short=140.0 out_on=2027-03-12 by=fills known=2027-02-10",
    ]
  })
}

test "a member with two dealers has one tank, and the gallons of the one who came last" {
  with_server(() => {
    (ann, acme, bell) = (member("ann"), dealer("acme"), dealer("bell"))
    (from_bell, expected) = each(
      (
        Volume(340),
        "ann covered left=190.0 elsewhere=100.0 need=190.0 short=0.0 by=fills known=2027-02-10",
      ),
      (
        339.9,
        "ann at_risk left=189.9 elsewhere=100.0 need=190.0 short=0.1 out_on=2027-03-20 by=fills known=2027-02-10",
      ),
    )
    _ = created(add_line(ann, acme, "fixed", 200, 3))
    _ = created(add_line(ann, bell, "capped", from_bell, 3))
    _ = deliver(bell, ann, "A", "2027-02-10", 150, 4)
    _ = deliver(acme, ann, "A", "2027-01-11", 100, 4)
    enter_temperatures("2027-01-01", "2027-03-20", 25)
    expect forecast_for(coordinator()) == [expected]
  })
}

test "gallons with a dealer who doesn't deliver don't cover a member" {
  with_server(() => {
    in_january()
    (acme, best) = (dealer("acme"), dealer("best"))
    (from_acme, status, expected) = each(
      (
        Volume(300),
        "out",
        "ann out left=0.0 elsewhere=900.0 need=365.0 short=365.0 out_on=2027-02-05 by=fills known=2027-01-06",
      ),
      (
        600,
        "at_risk",
        "ann at_risk left=150.0 elsewhere=900.0 need=365.0 short=215.0 out_on=2027-03-07 by=fills known=2027-01-06",
      ),
    )
    ann = member_with("ann", acme, from_acme, three_fills)
    _ = created(add_line(ann, best, "fixed", 900, 3.5))
    expect coordinator().get("/forecast").text_at("members.0.status") == status
    expect forecast_for(coordinator()) == [expected]
  })
}

test "another dealer's line counts if it begins after the latest delivery, or there's been none" {
  with_server(() => {
    in_january()
    (acme, best) = (dealer("acme"), dealer("best"))
    (starts_on, expected) = each(
      ("2027-01-07", "ann covered left=900.0 need=365.0 short=0.0 by=fills known=2027-01-06"),
      (
        "2027-01-06",
        "ann out left=0.0 elsewhere=900.0 need=365.0 short=365.0 out_on=2027-02-05 by=fills known=2027-01-06",
      ),
    )
    (ann, bo) = (member_with("ann", acme, 300, three_fills), member_with("bo", acme, 300))
    _ = created(add_line(ann, best, "fixed", 900, 3.5, starts_on))
    _ = created(add_line(bo, best, "fixed", 900, 3.5))
    expect Set.of(forecast_for(coordinator())) == Set.of([Text(expected), "bo unknown left=1200.0"])
  })
}

test "each dealer who came on the latest day counts, unless its ticket is void" {
  with_server(() => {
    in_january()
    (acme, best) = (dealer("acme"), dealer("best"))
    ann = member_with("ann", acme, 600, three_fills[..2])
    _ = created(add_line(ann, best, "fixed", 900, 3.5))
    _ = deliver(acme, ann, "A", "2027-01-06", 100)
    from_best = deliver(best, ann, "B", "2027-01-06", 50, 4)
    expect forecast_for(coordinator())
      == ["ann covered left=1050.0 need=365.0 short=0.0 by=fills known=2027-01-06"]

    void(from_best)
    expect forecast_for(coordinator()) == [
      "ann at_risk left=200.0 elsewhere=900.0 need=304.2 short=104.2 out_on=2027-03-07 by=fills known=2027-01-06",
    ]
  })
}

test "tickets alone decide which lines count, whether or not they filled the tank" {
  with_server(() => {
    after_a_cold_year()
    (acme, best) = (dealer("acme"), dealer("best"))
    bea = member_with("bea", acme, 700, three_fills[..2])
    buy_outside(bea, "2027-01-06", 150)
    expect forecast_for(coordinator())
      == ["bea covered left=400.0 need=365.0 short=0.0 by=fills known=2027-01-06"]

    _ = created(add_line(bea, best, "fixed", 100, 3.5))
    expect forecast_for(coordinator())
      == ["bea covered left=400.0 elsewhere=100.0 need=365.0 short=0.0 by=fills known=2027-01-06"]
    _ = deliver(best, bea, "A", "2026-12-20", 30, filled: false)
    expect forecast_for(coordinator()) == [
      "bea at_risk left=70.0 elsewhere=400.0 need=401.5 short=331.5 out_on=2027-01-26 by=fills known=2027-01-06",
    ]
  })
}

// The first two are 731 and 730 days ago. Then come yesterday, today, spring and the day after.
const edge_days: List<Text> = [
  "2025-01-06", "2025-01-07", "2026-11-07", "2026-12-07", "2027-01-06", "2027-01-07", "2027-03-20",
  "2027-03-21",
]

// A seller and a day are positions in their lists.
data Visit { seller: Int, day: Int }

// Gives a member four lines and up to four tickets. Returns the gallons that should be left and
// elsewhere, and the lines that shouldn't count.
fn draw_household(edit rng: random.Rng, name: Str, sellers: [Person]) -> (Text, List<Int>) {
  buyer = member(name)
  lines = List.filled_by(4, i => {
    (a, b) = (rng.below(8), rng.below(8))
    (seller, from, to) = (i % 2, min(a, b), max(a, b))
    gallons = Volume(150 + 750 * rng.below(2))
    reply = add_line(buyer, sellers[seller], "fixed", gallons, 3, edge_days[from], edge_days[to])
    (created(reply), seller, from, to)
  })

  // These ended long ago, but are near enough to each day that a ticket may have.
  for seller in sellers {
    _ = created(add_line(buyer, seller, "fixed", 100, 3, "2026-01-06", "2026-01-07"))
  }

  var visits = List<Visit>()
  for i in 0..rng.below(5) {
    (seller, day) = (rng.below(2), rng.below(6))
    id = created(submit(sellers[seller], buyer, "{name}-{i}", edge_days[day], Volume(100 + i)))
    if rng.below(4) == 0 { void(id) } else if day > 0 { visits.push(Visit { seller, day }) }
  }

  unused = listed(buyer.client.get("/contract-lines"), "items", ["gallons_left"])
  var counted: Volume = 0, elsewhere: Volume = 0, left_out = List<Int>()
  for i, (id, seller, from, to) in lines {
    gallons = json.decode<Volume>(unused[i])
    if visits.all(it => it.day < from)
        or visits.any(own => own.seller == seller and visits.all(it => it.day <= own.day)) {
      if to >= 5 and from <= 6 { counted += gallons }
    } else {
      if to >= 5 { elsewhere += gallons }
      left_out.push(id)
    }
  }

  ("{name} {counted} {elsewhere}", left_out)
}

test "whoever delivered and when, the forecast goes by just the lines that count" (seed: u32) {
  set_time_limit(5m)
  with_server(() => {
    in_january()
    sellers = [dealer("acme"), dealer("best")]
    for seller in sellers {
      for day in edge_days[..6] { expect post_price(seller, day, 4).status() == 201 }
    }

    var rng = random.new(seed)
    drawn = List.filled_by(20, i => draw_household(edit rng, "m{i.zero_pad(2)}", sellers))
    fields = ["name", "gallons_left", "gallons_elsewhere"]
    expect listed(coordinator().get("/forecast"), "members", fields).sorted()
      == drawn.map(it => it.0)

    // The rest of it is as if they'd never had the other lines.
    others = ["name", "status", "gallons_left", "gallons_needed", "shortfall", "runs_out_on"]
    with_them = listed(coordinator().get("/forecast"), "members", others)
    for id in drawn.flat_map(it => it.1) {
      expect coordinator().post("/contract-lines/{id}/cancel", "").status() == 204
    }

    expect listed(coordinator().get("/forecast"), "members", others) == with_them
  })
}

// A dealer's forecast, which goes by its own lines and tickets alone.
import keys { KeyChecks }
import server/scenarios
import ../../main { with_server }
import ../../units { Volume }
import ../helpers/club {
  add_line, after_a_cold_year, buy_outside, coordinator, created, dealer, deliver, estimate, listed,
  member, member_with, read_gauge, three_fills, void,
}
import ../helpers/forecasts { forecast_for, heading, outlook_of }

with scenarios
with Keys, KeyChecks = club.fake_keys()

// ## Members and their order

test "a dealer sees quantities and dates, the soonest to run out first" {
  with_server(() => {
    after_a_cold_year()
    acme = dealer("acme")
    for (name, line) in [("Ann", Volume(750)), ("Bob", 1000), ("Cy", 500)] {
      _ = member_with(name, acme, line, three_fills)
    }

    di = member_with("Di", acme, 400)
    _ = member_with("Ed", acme, 450, three_fills)
    expect forecast_for(acme.client) == [
      "Cy left=50.0 need=365.0 short=315.0 out_on=2027-02-05",
      "Ed left=0.0 need=365.0 short=365.0 out_on=2027-02-05",
      "Ann left=300.0 need=365.0 short=65.0 out_on=2027-03-20",
      "Bob left=550.0 need=365.0 short=0.0",
      "Di left=400.0",
    ]

    reply = acme.client.get("/forecast")
    expect heading(reply) == "2027-01-07 2027-03-20 0"
    expect reply.json_at("members.4")
      == `{"member_id":`
        + "{di.id}"
        + `,"name":"Di","gallons_left":400.0,`
        + `"gallons_needed":null,"shortfall":null,"runs_out_on":null}`
    expect listed(coordinator().get("/forecast"), "members", ["name"])
      == ["Ed", "Cy", "Ann", "Di", "Bob"]
  })
}

test "a dealer's member who runs out on the last day is ahead of one who doesn't" {
  with_server(() => {
    after_a_cold_year()
    acme = dealer("acme")
    for (name, line) in [("Bob", Volume(1000)), ("Ann", 750)] {
      _ = member_with(name, acme, line, three_fills)
    }

    expect forecast_for(acme.client) == [
      "Ann left=300.0 need=365.0 short=65.0 out_on=2027-03-20",
      "Bob left=550.0 need=365.0 short=0.0",
    ]
  })
}

test "a dealer sees each member once, if their line with it isn't canceled and hasn't ended" {
  with_server(() => {
    after_a_cold_year()
    (acme, zenith) = (dealer("acme"), dealer("zenith"))
    flo = member("Flo")
    _ = created(add_line(flo, acme, "fixed", 300, 3.5, ends_on: "2027-01-06"))
    _ = created(add_line(member("Gus"), acme, "fixed", 300, 3.5, ends_on: "2027-01-07"))
    hal = member("Hal")
    canceled = created(add_line(hal, acme, "fixed", 300, 3.5))
    expect coordinator().post("/contract-lines/{canceled}/cancel", "").status() == 204
    _ = created(add_line(member("Ivy"), acme, "fixed", 300, 3.5, starts_on: "2027-02-01"))
    _ = created(add_line(member_with("Jo", acme, 300), acme, "fixed", 200, 3.5))
    kay = member("Kay")

    expected: List<Text> = [
      "Gus left=300.0",
      "Ivy left=300.0",
      "Jo left=500.0",
    ]
    expect forecast_for(acme.client) == expected
    nobody = zenith.client.get("/forecast")
    expect nobody.status() == 200 and nobody.json_at("members") == "[]"
    expect outlook_of(kay) == "out left=0.0"

    // A line with another dealer doesn't bring a member back, and one that begins late will do.
    for buyer in [flo, hal] {
      _ = created(add_line(buyer, zenith, "fixed", 100, 3.5, "2027-03-21"))
    }

    expect forecast_for(acme.client) == expected
    expect forecast_for(zenith.client) == ["Flo left=0.0", "Hal left=0.0"]
  })
}

// ## What its figures rest on

test "a member and their dealer both see a part fill, until it's void" {
  with_server(() => {
    after_a_cold_year()
    acme = dealer("acme")
    lee = member_with("Lee", acme, 750, three_fills[..2])
    at_first = [lee, acme].map(by => forecast_for(by.client))
    expect at_first[0] == [
      "Lee at_risk left=450.0 need=515.0 short=65.0 out_on=2027-03-08 by=fills known=2026-12-07",
    ]
    expect at_first[1] == ["Lee left=450.0 need=515.0 short=65.0 out_on=2027-03-08"]

    part = deliver(acme, lee, "A", "2027-01-06", 60, filled: false)
    expect outlook_of(lee)
      == "at_risk left=390.0 need=455.0 short=65.0 out_on=2027-03-19 by=fills known=2026-12-07"
    expect forecast_for(acme.client) == ["Lee left=390.0 need=455.0 short=65.0 out_on=2027-03-19"]

    void(part)
    expect [lee, acme].map(by => forecast_for(by.client)) == at_first
  })
}

test "a dealer's figures leave out a member's other dealer, and the member's own don't" {
  with_server(() => {
    after_a_cold_year()
    (acme, best) = (dealer("acme"), dealer("best"))
    ann = member_with("Ann", acme, 750, three_fills)
    _ = created(add_line(ann, best, "fixed", 900, 3.5))
    _ = deliver(best, ann, "A", "2027-01-07", 5)
    expect outlook_of(ann)
      == "covered left=895.0 elsewhere=300.0 need=360.0 short=0.0 by=fills known=2027-01-07"
    expect forecast_for(acme.client) == ["Ann left=300.0 need=365.0 short=65.0 out_on=2027-03-20"]
    expect forecast_for(best.client) == ["Ann left=895.0"]
  })
}

test "a dealer's figures leave out a member's readings, outside oil and estimate" {
  with_server(() => {
    after_a_cold_year()
    acme = dealer("acme")
    ann = member_with("Ann", acme, 750, three_fills[..2])
    bob = member_with("Bob", acme, 750, three_fills[..2])
    cy = member_with("Cy", acme, 750, three_fills[..1])
    before = acme.client.get("/forecast").body

    read_gauge(ann, "2027-01-06", 20)
    buy_outside(bob, "2027-01-06", 150)
    estimate(cy, 1825)
    expect outlook_of(ann)
      == "at_risk left=450.0 need=565.0 short=115.0 out_on=2027-03-08 by=fills known=2027-01-06"
    expect outlook_of(bob) == "covered left=450.0 need=365.0 short=0.0 by=fills known=2027-01-06"
    expect outlook_of(cy)
      == "at_risk left=600.0 need=665.0 short=65.0 out_on=2027-03-08 by=estimate known=2026-11-07"
    expect acme.client.get("/forecast").body == before
  })
}

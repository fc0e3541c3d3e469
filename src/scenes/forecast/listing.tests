// Who's in a forecast, in what order, and how far ahead it looks.
import keys { KeyChecks }
import server/scenarios { anonymous }
import ../../main { with_server }
import ../../units
import ../helpers/club {
  add_line, after_a_cold_year, coordinator, created, dealer, enter_temperatures, estimate,
  fills_to_february, in_january, listed, member, member_with, move_to_january_7, refusal,
  three_fills,
}
import ../helpers/forecasts { forecast_for, heading, outlook_of }

with scenarios
with Keys, KeyChecks = club.fake_keys()

// ## Members and their order

test "the coordinator sees who will run out, the most urgent first" {
  with_server(() => {
    acme = dealer("acme")
    ann = member_with("ann", acme, 440, fills_to_february)
    _ = created(add_line(member("bo"), acme, "capped", 500, 3))
    for (name, bought) in [("cy", units.Volume(420)), ("di", 300), ("ed", 250)] {
      _ = member_with(name, acme, bought, fills_to_february)
    }

    // With no temperatures, nobody is called covered.
    expect listed(coordinator().get("/forecast"), "members", ["status"])
      == ["out", "unknown", "unknown", "unknown", "unknown"]
    expect coordinator().get("/forecast").int_at("guessed_days") == 20

    // Last March stands in for this one.
    enter_temperatures("2027-01-01", "2027-02-28", 25)
    enter_temperatures("2026-03-01", "2026-03-31", 25)
    expect forecast_for(coordinator()) == [
      "ed out left=0.0 need=190.0 short=190.0 out_on=2027-03-12 by=fills known=2027-02-10",
      "di at_risk left=50.0 need=190.0 short=140.0 out_on=2027-03-12 by=fills known=2027-02-10",
      "cy at_risk left=170.0 need=190.0 short=20.0 out_on=2027-03-20 by=fills known=2027-02-10",
      "bo unknown left=500.0",
      "ann covered left=190.0 need=190.0 short=0.0 by=fills known=2027-02-10",
    ]
    expect forecast_for(coordinator(), "?until=2027-03-21").has(
      "ann at_risk left=190.0 need=195.0 short=5.0 out_on=2027-03-21 by=fills known=2027-02-10"
    )
    expect listed(ann.client.get("/contract-lines"), "items", ["gallons_left"]) == ["190.0"]

    expect refusal(coordinator().get("/forecast?until=2027-02-28")) == "400 bad_dates"
    expect refusal(coordinator().get("/forecast?until=9999-01-01")) == "400 bad_dates"
  })
}

test "a member with no date ties with the last day for the coordinator, but not for a dealer" {
  with_server(() => {
    after_a_cold_year()
    (kay, acme) = (member("Kay"), dealer("acme"))
    _ = created(add_line(kay, acme, "fixed", 100, 3.5, "2027-03-21"))
    _ = member_with("Ed", acme, 450, three_fills)
    expect forecast_for(coordinator()) == [
      "Ed out left=0.0 need=365.0 short=365.0 out_on=2027-02-05 by=fills known=2027-01-06",
      "Kay out left=0.0",
    ]
    expect forecast_for(acme.client)
      == ["Ed left=0.0 need=365.0 short=365.0 out_on=2027-02-05", "Kay left=0.0"]

    query = "?until=2027-01-20"
    expect forecast_for(coordinator(), query) == [
      "Kay out left=0.0",
      "Ed out left=0.0 need=70.0 short=70.0 out_on=2027-01-20 by=fills known=2027-01-06",
    ]
    expect forecast_for(acme.client, query)
      == ["Ed left=0.0 need=70.0 short=70.0 out_on=2027-01-20", "Kay left=0.0"]
  })
}

test "a member sees their own forecast, as the coordinator does" {
  with_server(() => {
    after_a_cold_year()
    acme = dealer("acme")
    (ann, bob) =
      (member_with("Ann", acme, 750, three_fills), member_with("Bob", acme, 1000, three_fills))
    expect heading(ann.client.get("/forecast")) == "2027-01-07 2027-03-20 0"
    expect outlook_of(ann)
      == "at_risk left=300.0 need=365.0 short=65.0 out_on=2027-03-20 by=fills known=2027-01-06"
    expect ann.client.get("/forecast").json_at("members.0.gallons_elsewhere") == "0.0"
    expect outlook_of(bob) == "covered left=550.0 need=365.0 short=0.0 by=fills known=2027-01-06"
    expect outlook_of(member("Kay")) == "out left=0.0"
  })
}

// ## `until`

test "members and dealers choose `until` as the coordinator does, but don't get the temperatures" {
  with_server(() => {
    after_a_cold_year()
    acme = dealer("acme")
    ann = member_with("Ann", acme, 750, three_fills)
    expect outlook_of(ann, "?until=2027-02-05")
      == "covered left=300.0 need=150.0 short=0.0 by=fills known=2027-01-06"
    expect forecast_for(acme.client, "?until=2027-02-05") == ["Ann left=300.0 need=150.0 short=0.0"]
    for by in [ann, acme] {
      for until in ["2027-01-07", "2028-01-08"] {
        expect heading(by.client.get("/forecast?until={until}")) == "2027-01-07 {until} 0"
      }

      for until in ["2027-01-06", "2028-01-09"] {
        expect refusal(by.client.get("/forecast?until={until}")) == "400 bad_dates"
      }

      expect by.client.get("/temperatures").status() == 403
      expect by.client.post("/temperatures", `{"readings":[]}`).status() == 403
    }

    expect anonymous().get("/forecast").status() == 401
  })
}

test "asking about the day when a member runs out shows that they do" {
  with_server(() => {
    in_january(25)
    enter_temperatures("2027-03-01", "2027-03-20", 45)
    acme = dealer("acme")
    di = member_with("Di", acme, 290, [("2027-01-06", 150)])
    estimate(di, 1460)
    expect outlook_of(di)
      == "at_risk left=140.0 need=351.8 short=211.8 out_on=2027-02-02 by=estimate known=2027-01-06"
    expect outlook_of(di, "?until=2027-02-02")
      == "at_risk left=140.0 need=150.8 short=10.8 out_on=2027-02-02 by=estimate known=2027-01-06"
  })
}

test "`until` doesn't change what a member burned on guessed days, for them or their dealer" {
  with_server(() => {
    move_to_january_7()
    enter_temperatures("2026-10-01", "2026-11-30", 25)
    enter_temperatures("2027-01-07", "2027-01-21", 55)
    acme = dealer("acme")
    gil = member_with("Gil", acme, 445, [("2026-10-31", 150), ("2026-11-30", 150)])
    for (day, need) in [("07", "73.8"), ("14", "82.5"), ("20", "90.0")] {
      query = "?until=2027-01-{day}"
      expect outlook_of(gil, query)
        == "unknown left=145.0 need={need} short=0.0 by=fills known=2026-11-30"
      expect forecast_for(acme.client, query) == ["Gil left=145.0 need={need} short=0.0"]
    }
  })
}

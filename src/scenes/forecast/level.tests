// How much room a member's tank is taken to have, and how large it is.
import keys { KeyChecks }
import server/scenarios { wait }
import ../../main { with_server }
import ../../units { Volume }
import ../helpers/club {
  add_line, after_a_cold_year, buy_outside, created, dealer, deliver, member, member_with,
  read_gauge, three_fills, void,
}
import ../helpers/forecasts { forecast_for, outlook_of }

with scenarios
with Keys, KeyChecks = club.fake_keys()

// ## Part fills and readings

test "a part fill can't leave less than no room" {
  with_server(() => {
    after_a_cold_year(25)
    acme = dealer("acme")
    eve = member_with("eve", acme, 1000, three_fills[..2])
    _ = deliver(acme, eve, "A", "2026-12-17", 100, filled: false)
    expect outlook_of(eve) == "covered left=600.0 need=465.0 short=0.0 by=fills known=2026-12-07"
  })
}

test "after a part fill, a level that was last known over 60 days ago doesn't cover a member" {
  with_server(() => {
    after_a_cold_year(25)
    acme = dealer("acme")
    (fill_days, without, expected) = each(
      (
        ["2026-10-08", "2026-11-07"],
        "covered left=700.0 need=665.0 short=0.0 by=fills known=2026-11-07",
        "unknown left=600.0 need=565.0 short=0.0 by=fills known=2026-11-07",
      ),
      (
        ["2026-10-09", "2026-11-08"],
        "covered left=700.0 need=660.0 short=0.0 by=fills known=2026-11-08",
        "covered left=600.0 need=560.0 short=0.0 by=fills known=2026-11-08",
      ),
    )
    flo = member_with("flo", acme, 1000, fill_days.map(day => (Text(day), Volume(150))))
    expect outlook_of(flo) == without
    _ = deliver(acme, flo, "A", "2026-12-07", 100, filled: false)
    expect outlook_of(flo) == expected
  })
}

test "a reading moves the level, unless it's from a delivery day" {
  with_server(() => {
    after_a_cold_year()
    acme = dealer("acme")
    ed = member_with("ed", acme, 850, three_fills)
    by_tickets = "covered left=400.0 need=365.0 short=0.0 by=fills known=2027-01-06"
    expect outlook_of(ed) == by_tickets

    read_gauge(ed, "2027-01-06", 20)
    expect outlook_of(ed) == by_tickets
    read_gauge(ed, "2027-01-07", 80)
    expect outlook_of(ed)
      == "at_risk left=400.0 need=410.0 short=10.0 out_on=2027-03-20 by=fills known=2027-01-07"
  })
}

test "a reading after a part fill covers a member again, if no oil came that day" {
  with_server(() => {
    after_a_cold_year(25)
    acme = dealer("acme")
    flo = member_with("flo", acme, 1000, [("2026-10-08", 150), ("2026-11-07", 150)])
    _ = deliver(acme, flo, "A", "2026-12-07", 100, filled: false)
    read_gauge(flo, "2026-12-07", 80)
    expect outlook_of(flo) == "unknown left=600.0 need=565.0 short=0.0 by=fills known=2026-11-07"

    read_gauge(flo, "2027-01-06", 20)
    void(deliver(acme, flo, "B", "2027-01-06", 200))
    expect outlook_of(flo) == "covered left=600.0 need=565.0 short=0.0 by=fills known=2027-01-06"
    buy_outside(flo, "2027-01-06", 10, filled: false)
    expect outlook_of(flo) == "unknown left=600.0 need=555.0 short=0.0 by=fills known=2026-11-07"
  })
}

test "a reading or outside oil counts until it's over 730 days old" {
  with_server(() => {
    after_a_cold_year()
    ann = member_with("ann", dealer("acme"), 100)
    if each(true, false) {
      read_gauge(ann, "2025-01-07", 50)
    } else {
      buy_outside(ann, "2025-01-07", 50)
    }

    expect outlook_of(ann) == "unknown left=100.0 known=2025-01-07"
    wait(24h)
    expect outlook_of(ann) == "unknown left=100.0"
  })
}

// ## The size of the tank

test "a small tank that's nearly dry can't wait for a line to begin" {
  with_server(() => {
    after_a_cold_year()
    (acme, hal) = (dealer("acme"), member("Hal"))
    (starts_on, expected) = each(
      (
        "2027-01-17",
        "at_risk left=600.0 need=319.2 short=114.0 out_on=2027-01-07 by=gauge known=2027-01-07",
      ),
      ("2027-01-07", "covered left=600.0 need=319.2 short=0.0 by=gauge known=2027-01-07"),
    )
    _ = created(add_line(hal, acme, "fixed", 600, 3.5, starts_on))
    read_gauge(hal, "2026-11-28", 100, tank: 120)
    read_gauge(hal, "2027-01-07", 5, tank: 120)
    expect outlook_of(hal) == expected
    expect forecast_for(acme.client) == ["Hal left=600.0"]
  })
}

test "the latest reading gives the tank's size, even on a delivery day, but not to a dealer" {
  with_server(() => {
    after_a_cold_year()
    acme = dealer("acme")
    ann = member_with("Ann", acme, 750, three_fills)
    read_gauge(ann, "2026-12-20", 75, tank: 275)
    expect outlook_of(ann)
      == "at_risk left=300.0 need=365.0 short=65.0 out_on=2027-03-20 by=fills known=2027-01-06"
    read_gauge(ann, "2027-01-06", 100, tank: 160)
    expect outlook_of(ann)
      == "at_risk left=300.0 need=365.0 short=65.0 out_on=2027-03-19 by=fills known=2027-01-06"
    expect forecast_for(acme.client) == ["Ann left=300.0 need=365.0 short=65.0 out_on=2027-03-20"]
  })
}

test "a later reading of a larger tank lets a delivery wait again" {
  with_server(() => {
    after_a_cold_year()
    ann = member_with("Ann", dealer("acme"), 750, three_fills)
    read_gauge(ann, "2026-12-20", 75, tank: 160)
    expect outlook_of(ann)
      == "at_risk left=300.0 need=365.0 short=65.0 out_on=2027-03-19 by=fills known=2027-01-06"
    read_gauge(ann, "2027-01-06", 100, tank: 275)
    expect outlook_of(ann)
      == "at_risk left=300.0 need=365.0 short=65.0 out_on=2027-03-20 by=fills known=2027-01-06"
  })
}

test "a reading gives the tank's size until it's over 730 days old" {
  with_server(() => {
    after_a_cold_year()
    ann = member_with("Ann", dealer("acme"), 750, three_fills)
    read_gauge(ann, "2025-01-07", 100, tank: 160)
    expect outlook_of(ann)
      == "at_risk left=300.0 need=365.0 short=65.0 out_on=2027-03-19 by=fills known=2027-01-06"
    wait(24h)
    expect outlook_of(ann)
      == "at_risk left=300.0 need=365.0 short=65.0 out_on=2027-03-20 by=fills known=2027-01-06"
  })
}

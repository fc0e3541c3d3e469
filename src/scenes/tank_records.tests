// Saving a member's readings, outside oil and estimate. privacy.tests has who may see them.
import keys { KeyChecks }
import tasks
import server/scenarios { wait }
import ../main { with_server }
import ../units { Volume }
import ./helpers/club {
  Person, buy_outside, coordinator, correct_price, estimate, in_january, listed, member,
  priced_days, put_estimate, put_outside, put_reading, read_gauge, refusal, set_filled, uninvoiced,
}
import ./helpers/neighbors { Club, business_seen, shared_club }

with scenarios
with Keys, KeyChecks = club.fake_keys()

// ## Gauge readings

fn readings_of(owner: Person) -> List<Text> {
  listed(owner.client.get("/members/{owner.id}/gauge"), "items", ["day", "tank_gallons", "percent"])
}

// The coordinator, using that person's paths.
fn acting_for(owner: Person) -> Person { Person { id: owner.id, client: coordinator() } }

test "a member or the coordinator puts, replaces, reads back and deletes a reading" {
  with_server(() => {
    in_january()
    (gus, ann) = (member("gus"), member("ann"))
    by = if each(true, false) { gus } else { acting_for(gus) }
    read_gauge(ann, "2027-01-07", 10)
    read_gauge(by, "2027-01-07", 40, tank: 275)
    read_gauge(by, "2027-01-07", 50)
    for reader in [gus, acting_for(gus)] { expect readings_of(reader) == ["2027-01-07 250.0 50.0"] }

    read_gauge(by, "2027-01-06", 0)
    for status in [204, 404] {
      expect by.client.delete("/members/{gus.id}/gauge/2027-01-07").status() == status
    }

    expect readings_of(gus) == ["2027-01-06 250.0 0.0"]
    expect readings_of(ann) == ["2027-01-07 250.0 10.0"]
  })
}

test "a reading that makes no sense is refused, and an old one can still be deleted" {
  with_server(() => {
    in_january()
    gus = member("gus")
    for percent in [club.AnyPercent(100.1), -1, 37.55] {
      expect put_reading(gus, "2027-01-07", percent).status() == 400
    }

    for tank in [Volume(0), 1_000_000.1] {
      expect put_reading(gus, "2027-01-07", 50, tank).status() == 400
    }

    for day in ["2027-01-08", "2025-01-06"] {
      expect refusal(put_reading(gus, day, 50)) == "400 bad_dates"
    }

    expect readings_of(gus).is_empty()
    read_gauge(gus, "2025-01-07", 100, tank: 1_000_000)
    wait(24h)
    expect readings_of(gus) == ["2025-01-07 1000000.0 100.0"]
    expect gus.client.delete("/members/{gus.id}/gauge/2025-01-07").status() == 204
  })
}

test "of readings for one day that arrive at once, one is kept whole" {
  with_server(() => {
    gus = member("gus")
    senders = [gus, acting_for(gus), gus]
    _ = tasks.map_index(
      3,
      i => read_gauge(senders[i], "2027-03-01", club.AnyPercent(i), Volume(i + 1)),
    )
    kept = readings_of(gus)
    expect kept.size == 1 and [0, 1, 2].any(i => kept[0] == "2027-03-01 {i + 1}.0 {i}.0")
  })
}

// ## Oil bought outside the club

fn outside_oil_of(owner: Person) -> List<Text> {
  listed(owner.client.get("/members/{owner.id}/outside"), "items", ["day", "gallons", "filled"])
}

test "outside oil filled the tank unless it says not, and is replaced and deleted by its day" {
  with_server(() => {
    in_january()
    (gus, ann) = (member("gus"), member("ann"))
    for gallons in [Volume(0), 1_000_000.1] {
      expect put_outside(gus, "2027-01-07", gallons).status() == 400
    }

    for day in ["2027-01-08", "2025-01-06"] {
      expect refusal(put_outside(gus, day, 50)) == "400 bad_dates"
    }

    expect outside_oil_of(gus).is_empty()
    buy_outside(ann, "2027-01-07", 10)
    for day in ["2025-01-07", "2027-01-07"] { buy_outside(gus, day, 40, filled: false) }
    buy_outside(gus, "2027-01-07", 50)
    expect outside_oil_of(gus) == ["2027-01-07 50.0 true", "2025-01-07 40.0 false"]

    for status in [204, 404] {
      expect gus.client.delete("/members/{gus.id}/outside/2027-01-07").status() == status
    }

    expect outside_oil_of(gus) == ["2025-01-07 40.0 false"]
    expect outside_oil_of(ann) == ["2027-01-07 10.0 true"]
  })
}

// ## The estimate

test "a member has one estimate, which is replaced and deleted" {
  with_server(() => {
    (gus, ann) = (member("gus"), member("ann"))
    path = "/members/{gus.id}/estimate"
    estimate(ann, 700)
    for gallons in [Volume(0), 1_000_000.1] { expect put_estimate(gus, gallons).status() == 400 }
    expect gus.client.get(path).status() == 404

    for gallons in [Volume(800), 900.5] { estimate(gus, gallons) }
    expect gus.client.get(path).json_at("yearly_gallons") == "900.5"
    for status in [204, 404] { expect gus.client.delete(path).status() == status }
    expect gus.client.get(path).status() == 404
    expect ann.client.get("/members/{ann.id}/estimate").json_at("yearly_gallons") == "700.0"
  })
}

// ## Bills

test "nothing that's recorded about a tank changes a bill, even once it's split again" {
  with_server(() => {
    Club { ann, acme, .. } = shared_club()
    (seen, due) = (business_seen(ann), uninvoiced(acme.client))
    for day in priced_days {
      read_gauge(ann, day, 40)
      buy_outside(ann, day, 30, filled: each(true, false))
    }

    estimate(ann, 800)
    expect set_filled(coordinator(), 1, false).status() == 204
    expect correct_price(coordinator(), acme, priced_days[1], 9).status() == 204
    expect business_seen(ann) == seen and uninvoiced(acme.client) == due
  })
}

// What a coordinator can take back or put right.
import keys { KeyChecks }
import server/scenarios
import ../main { with_server }
import ./helpers/club {
  add_line, after_a_cold_year, ann_and_acme, coordinator, correct_price, created, dealer, deliver,
  ledger_of, listed, member, member_with, post_price, refusal, send_crossing, set_filled, split_of,
  submit, total_of, void,
}
import ./helpers/forecasts { forecast_for }

with scenarios
with Keys, KeyChecks = club.fake_keys()

test "a void ticket is credited, and its gallons and its number can be used again" {
  with_server(() => {
    (ann, acme) = ann_and_acme()
    wrong = deliver(acme, ann, "A", "2027-01-05", 200, 4)
    later = deliver(acme, ann, "B", "2027-02-05", 50, 4)
    path = "/tickets/{wrong}/void"
    for other in [ann, acme, dealer("bell")] { expect other.client.post(path, "").status() == 403 }

    // The second time changes nothing.
    for _ in 0..2 { expect coordinator().post(path, "").status() == 204 }
    expect ledger_of(ann)[2..]
      == ["{wrong} ticket_voided credit -650.00", "{later} ticket_voided credit -50.00"]
    expect split_of(wrong).is_empty() and split_of(later) == ["fixed 50.0 3.0000 150.00"]

    _ = created(submit(acme, ann, "A", "2027-01-05", 20))
    expect total_of(ann) == "210.00"
  })
}

test "only a coordinator voids a ticket, and its dealer can then send it again" {
  with_server(() => {
    acme = dealer("acme")
    bob = member_with("bob", acme, 300)
    first = deliver(acme, bob, "B1", "2026-12-07", 100, 4)
    for id in ["{first}", "99", "none"] {
      expect acme.client.post("/tickets/{id}/void", "").status() == 403
    }

    expect ledger_of(bob) == ["{first} delivery charge 350.00"]
    expect coordinator().post("/tickets/99/void", "").status() == 404
    void(first)
    again = created(submit(acme, bob, "B1", "2026-12-07", 100))
    expect ledger_of(bob)[1..]
      == ["{first} ticket_voided credit -350.00", "{again} delivery charge 350.00"]
  })
}

test "a ticket filled the tank unless it says not, and only a coordinator changes that" {
  with_server(() => {
    (ann, acme) = ann_and_acme()
    first = deliver(acme, ann, "A", "2027-01-05", 150, 4)
    expect submit(acme, ann, "B", "2027-01-05", 60, filled: false).json_at("filled") == "false"
    for other in [ann, acme] {
      expect set_filled(other.client, first, false).status() == 403
    }

    // Sending it again changes nothing, under its own number or another.
    for (number, code) in [("A", "duplicate_ticket"), ("C", "possible_duplicate")] {
      expect submit(acme, ann, number, "2027-01-05", 150, filled: false).text_at("code") == code
    }

    expect listed(ann.client.get("/tickets"), "items", ["filled"]) == ["true", "false"]

    ledger = ledger_of(ann)
    for filled in [false, true] {
      expect set_filled(coordinator(), first, filled).status() == 204
      expect acme.client.get("/tickets/{first}").json_at("filled") == "{filled}"
      expect ledger_of(ann) == ledger
    }

    expect set_filled(coordinator(), 99, false).status() == 404
    expect coordinator().put("/tickets/{first}/filled", `{}`).status() == 400
  })
}

test "a canceled line's gallons move to the next line, or to the market" {
  with_server(() => {
    (ann, acme) = ann_and_acme()
    ticket = deliver(acme, ann, "A", "2027-01-05", 150, 4)
    expect acme.client.post("/contract-lines/1/cancel", "").status() == 403
    expect coordinator().post("/contract-lines/9/cancel", "").status() == 404
    expect coordinator().post("/contract-lines/1/cancel", "").status() == 204
    expect split_of(ticket) == ["capped 100.0 3.5000 350.00", "market 50.0 4.0000 200.00"]
    expect ledger_of(ann)[1..] == ["{ticket} line_canceled charge 75.00"]

    expect coordinator().post("/contract-lines/2/cancel", "").status() == 204
    expect refusal(submit(acme, ann, "B", "2027-01-05", 20)) == "400 unknown_member"
  })
}

test "a canceled line's member and dealer still see it and each other, but not in a forecast" {
  with_server(() => {
    after_a_cold_year()
    zenith = dealer("Zenith")
    cy = member_with("Cy", zenith, 300)
    expect post_price(zenith, "2027-01-06", 4).status() == 201
    expect coordinator().post("/contract-lines/1/cancel", "").status() == 204

    fields = ["is_canceled", "gallons", "gallons_left"]
    for party in [cy, zenith] {
      expect listed(party.client.get("/contract-lines"), "items", fields) == ["true 300.0 0.0"]
      expect listed(party.client.get("/accounts"), "items", ["name"]) == ["Zenith", "Cy"]
    }

    expect listed(cy.client.get("/dealers/{zenith.id}/prices"), "items", ["day", "price"])
      == ["2027-01-06 4.0000"]
    expect forecast_for(zenith.client).is_empty()
  })
}

test "a corrected price reaches each member who had a delivery that day" {
  with_server(() => {
    (ann, acme) = ann_and_acme()
    bo = member("bo")
    _ = created(add_line(bo, acme, "capped", 100, 3.5))
    anns = deliver(acme, ann, "A", "2027-01-05", 210, 32)
    bos = created(submit(acme, bo, "B", "2027-01-05", 10))

    expect correct_price(acme.client, acme, "2027-01-05", 3.2).status() == 403
    expect correct_price(coordinator(), acme, "2027-01-06", 3.2).status() == 404
    expect correct_price(coordinator(), acme, "2027-01-05", 3.2).status() == 204
    expect ledger_of(ann)[1..] == ["{anns} price_corrected credit -318.00"]
    expect ledger_of(bo)[1..] == ["{bos} price_corrected credit -3.00"]
  })
}

test "a ticket, a new line and a corrected price that cross all take effect" {
  set_time_limit(5m)
  with_server(() => {
    (ann, acme) = ann_and_acme()
    expect post_price(acme, "2027-01-05", 9).status() == 201
    replies = send_crossing(3, which => match which {
      0 => submit(acme, ann, "A", "2027-01-05", 400)
      1 => add_line(ann, acme, "fixed", 100, 2)
      else => correct_price(coordinator(), acme, "2027-01-05", 4)
    })

    expect replies.map(reply => reply.status()) == [201, 201, 204] and total_of(ann) == "1250.00"
  })
}

// The charges and credits that tickets and lines bring, in whatever order they arrive.
import json
import keys { KeyChecks }
import tasks
import server/scenarios
import ../main { with_server }
import ./helpers/club {
  Person, add_line, ann_and_acme, coordinator, correct_price, created, deliver, ledger_of, listed,
  post_three_prices, priced_days, split_of, submit, total_of, void,
}

with scenarios
with Keys, KeyChecks = club.fake_keys()

test "a late ticket takes the gallons of its date, and the later ticket is charged the difference" {
  with_server(() => {
    (ann, acme) = ann_and_acme()
    later = deliver(acme, ann, "A", "2027-02-05", 150, 4)
    late = deliver(acme, ann, "B", "2027-01-05", 100, 3.8)
    expect split_of(late) == ["fixed 100.0 3.0000 300.00"]
    expect split_of(later) == ["capped 100.0 3.5000 350.00", "market 50.0 4.0000 200.00"]
    expect ledger_of(ann) == [
      "{later} delivery charge 475.00",
      "{late} delivery charge 300.00",
      "{later} late_ticket charge 75.00",
    ]

    reply = acme.client.get("/ledger")
    expect reply.int_at("items.2.cause_id") == late
      and reply.json_at("items.2.ticket_total") == "550.00"
    expect ann.client.get("/ledger?limit=1").json_at("total") == "850.00"
  })
}

test "a late ticket brings a credit if the later day's price was under the fixed price" {
  with_server(() => {
    (ann, acme) = ann_and_acme()
    later = deliver(acme, ann, "A", "2027-02-05", 100, 2.6)
    _ = deliver(acme, ann, "B", "2027-01-05", 100, 3.8)
    expect ledger_of(ann)[2..] == ["{later} late_ticket credit -40.00"]
  })
}

test "a new split that costs the same adds no entry" {
  with_server(() => {
    (ann, acme) = ann_and_acme()
    later = deliver(acme, ann, "A", "2027-02-05", 100, 3)
    _ = deliver(acme, ann, "B", "2027-01-05", 100, 3.8)
    expect split_of(later) == ["capped 100.0 3.0000 300.00"] and ledger_of(ann).size == 2
  })
}

test "a line that's entered late credits the market gallons that it covers" {
  with_server(() => {
    (ann, acme) = ann_and_acme()
    ticket = deliver(acme, ann, "A", "2027-02-05", 250, 4)
    _ = created(add_line(ann, acme, "capped", 100, 3.75))
    expect ledger_of(ann)
      == ["{ticket} delivery charge 850.00", "{ticket} line_added credit -12.50"]
  })
}

test "each entry says what brought it about, and what its ticket then came to" {
  with_server(() => {
    (ann, acme) = ann_and_acme()
    later = deliver(acme, ann, "A", "2027-02-05", 150, 4)
    late = deliver(acme, ann, "B", "2027-01-05", 100, 4)
    line = created(add_line(ann, acme, "capped", 100, 3.75))
    expect coordinator().post("/contract-lines/{line}/cancel", "").status() == 204
    expect correct_price(coordinator(), acme, "2027-02-05", 5).status() == 204
    void(late)

    ledger = ann.client.get("/ledger")
    expect listed(ledger, "items", ["ticket_id", "reason", "amount", "ticket_total"]) == [
      "{later} delivery 475.00 475.00",
      "{late} delivery 300.00 300.00",
      "{later} late_ticket 75.00 550.00",
      "{later} line_added -12.50 537.50",
      "{later} line_canceled 12.50 550.00",
      "{later} price_corrected 50.00 600.00",
      "{late} ticket_voided -300.00 0.00",
      "{later} ticket_voided -125.00 475.00",
    ]
    expect json.parse(ledger.body).at("items").items().map(item => item.at("cause_id").opt_int())
      == [none, none, late, line, line, none, late, late]
  })
}

// On time, three deliveries of 90 gallons cost 270, then 30 + 260, then 70 + 350.
test "tickets cost the same in whatever order they arrive" {
  with_server(() => {
    (ann, acme) = ann_and_acme()
    post_three_prices(acme)
    for i in each([0, 1, 2], [0, 2, 1], [1, 0, 2], [1, 2, 0], [2, 0, 1], [2, 1, 0]) {
      _ = created(submit(acme, ann, "T{9 - i}", priced_days[i], 90))
    }

    expect listed(ann.client.get("/tickets"), "items", ["amount"]) == ["270.00", "290.00", "420.00"]
    expect total_of(ann) == "980.00"
  })
}

test "tickets that arrive at once, each of them twice, are billed once" {
  with_server(() => {
    (ann, acme) = ann_and_acme()
    post_three_prices(acme)
    statuses =
      tasks.map_index(6, i => submit(acme, ann, "T{i % 3}", priced_days[i % 3], 90).status())
    expect statuses.sorted() == [201, 201, 201, 409, 409, 409]
    expect total_of(ann) == "980.00"
  })
}

test "a late ticket that's retried after a fault is applied once" {
  set_time_limit(5m)
  with_server(() => {
    (ann, acme) = ann_and_acme()
    post_three_prices(acme)
    _ = created(submit(acme, ann, "A", priced_days[2], 150))

    keyed = Person { id: acme.id, client: acme.client.with_header("idempotency-key", "k") }
    _ = simulate(() => submit(keyed, ann, "B", priced_days[0], 100))
    expect submit(keyed, ann, "B", priced_days[0], 100).status() == 201
    expect listed(ann.client.get("/ledger"), "items", ["amount"]) == ["475.00", "300.00", "125.00"]
  })
}

// How a dealer's invoices are judged.
import json { Json }
import keys { KeyChecks }
import random
import tasks
import server/scenarios { Reply }
import ../main { with_server }
import ../reconcile { Item }
import ../units { Usd, Volume }
import ./helpers/club {
  Person, add_line, ann_and_acme, coordinator, correct_price, created, dealer, deliver, invoice,
  listed, member, member_with, post_three_prices, priced_days, refusal, send_crossing, submit,
  uninvoiced, verdict, void,
}

with scenarios
with Keys, KeyChecks = club.fake_keys()

// ## Comparing an invoice with the split

test "an invoice that ignores the cap is disputed, and its correction is accepted once" {
  with_server(() => {
    (ann, acme) = ann_and_acme()
    _ = deliver(acme, ann, "A", "2027-01-05", 150, 4)
    expect uninvoiced(acme.client) == ["A capped 50.0 175.00", "A fixed 100.0 300.00"]

    wrong = invoice(acme, "I1", [("A", :fixed, 100, 300), ("A", :capped, 50, 200)])
    expect verdict(wrong) == "disputed"
    expect listed(wrong, "differences", ["basis", "split_amount", "billed_amount"])
      == ["capped 175.00 200.00"]
    expect coordinator().get("/invoices/{wrong.int_at("invoice.id")}").body == wrong.body

    expect verdict(invoice(acme, "I1", [("A", :fixed, 100, 300), ("A", :capped, 50, 175)]))
      == "accepted"
    expect uninvoiced(acme.client).is_empty()
    expect refusal(invoice(acme, "I1", [("A", :fixed, 100, 300)])) == "409 duplicate_invoice"
    expect verdict(invoice(acme, "I2", [("A", :fixed, 100, 300), ("A", :capped, 50, 175)]))
      == "disputed"
    expect listed(coordinator().get("/invoices?status=disputed"), "items", ["number"])
      == ["I1", "I2"]
  })
}

test "a dispute lists every wrong ticket, in the reply and when it's read back" {
  with_server(() => {
    acme = dealer("acme")
    bob = member_with("bob", acme, 300)
    for i in 1..=3 { _ = deliver(acme, bob, "B{i}", "2026-12-0{i}", 100, 4) }
    reply = invoice(acme, "I1", [
      ("B1", :fixed, 100, 350.01),
      ("B2", :fixed, 100, 350),
      ("B3", :fixed, 100, 349.99),
    ])
    for shown in [reply, acme.client.get("/invoices/{reply.int_at("invoice.id")}")] {
      expect verdict(shown) == "disputed"
      expect listed(shown, "differences", ["ticket", "basis", "split_amount", "billed_amount"])
        == ["B1 fixed 350.00 350.01", "B3 fixed 350.00 349.99"]
    }
  })
}

test "an invoiced ticket that changes is put right on a later invoice" {
  with_server(() => {
    (ann, acme) = ann_and_acme()
    later = deliver(acme, ann, "A", "2027-02-05", 100, 4)
    expect verdict(invoice(acme, "I1", [("A", :fixed, 100, 300)])) == "accepted"

    _ = deliver(acme, ann, "B", "2027-01-05", 40, 4)
    expect uninvoiced(coordinator())
      == ["A capped 40.0 140.00", "A fixed -40.0 -120.00", "B fixed 40.0 120.00"]
    expect verdict(invoice(acme, "I2", [("A", :capped, 40, 140)])) == "disputed"
    expect verdict(invoice(acme, "I2", [("A", :capped, 40, 140), ("A", :fixed, -40, -120)]))
      == "accepted"

    void(later)
    expect uninvoiced(acme.client)
      == ["A capped -40.0 -140.00", "A fixed -60.0 -180.00", "B fixed 40.0 120.00"]
  })
}

test "a dealer can't invoice another's ticket, and nobody else sees its invoices" {
  with_server(() => {
    (ann, acme) = ann_and_acme()
    bell = dealer("bell")
    _ = deliver(acme, ann, "A", "2027-01-05", 100, 4)
    expect uninvoiced(bell.client).is_empty()
    expect verdict(invoice(bell, "I1", [("A", :fixed, 100, 300)])) == "disputed"
    expect acme.client.get("/invoices/1").status() == 404
    for path in ["/invoices", "/invoices/1", "/uninvoiced"] {
      expect ann.client.get(path).status() == 403
    }
  })
}

test "a ticket that's voided and sent again isn't invoiced twice" {
  with_server(() => {
    (ann, acme) = ann_and_acme()
    first = deliver(acme, ann, "A", "2027-01-05", 100, 4)
    expect verdict(invoice(acme, "I1", [("A", :fixed, 100, 300)])) == "accepted"
    void(first)
    _ = created(submit(acme, ann, "A", "2027-01-05", 90))
    expect verdict(invoice(acme, "I2", [("A", :fixed, 90, 270)])) == "disputed"
    expect verdict(invoice(acme, "I2", [("A", :fixed, -10, -30)])) == "accepted"
  })
}

test "two dealers may use the same numbers for one member's tickets and invoices" {
  with_server(() => {
    (ann, acme) = ann_and_acme()
    bell = dealer("bell")
    _ = created(add_line(ann, bell, "fixed", 100, 3))
    for seller in [acme, bell] { _ = deliver(seller, ann, "A", "2027-01-05", 100, 4) }
    for seller in [acme, bell] {
      expect verdict(invoice(seller, "I1", [("A", :fixed, 100, 300)])) == "accepted"
    }

    expect uninvoiced(coordinator()).is_empty()
  })
}

test "an invoice has to add up" {
  with_server(() => {
    body = `{"number":"I1","total":301,"lines":[{"ticket":"A","basis":"fixed","gallons":100,"amount":300}]}`
    acme = dealer("acme")
    expect refusal(acme.client.post("/invoices", body)) == "400 bad_total"
    expect invoice(acme, "I1", []).status() == 400
  })
}

test "of three invoices for one ticket that arrive at once, one is accepted" {
  with_server(() => {
    (ann, acme) = ann_and_acme()
    _ = deliver(acme, ann, "A", "2027-01-05", 100, 4)
    verdicts = tasks.map_index(3, i => verdict(invoice(acme, "I{i}", [("A", :fixed, 100, 300)])))
    expect verdicts.sorted() == ["accepted", "disputed", "disputed"]
  })
}

test "an invoice that crosses a late ticket is judged by the split before it or after it" {
  set_time_limit(5m)
  with_server(() => {
    (ann, acme) = ann_and_acme()
    post_three_prices(acme)
    _ = created(submit(acme, ann, "A", priced_days[2], 100))
    replies = send_crossing(2, which => match which {
      0 => invoice(acme, "I1", [("A", :fixed, 100, 300)])
      else => submit(acme, ann, "B", priced_days[0], 40)
    })

    expect replies.map(reply => reply.status()) == [201, 201]

    still_due = if verdict(replies[0]) == "accepted" { "-40.0 -120.00" } else { "60.0 180.00" }
    expect uninvoiced(acme.client)
      == ["A capped 40.0 140.00", "A fixed {still_due}", "B fixed 40.0 120.00"]
  })
}

// ## Credits that a dealer owes

fn expect_credit_owed(reply: Reply, numbers: [Str]) {
  expect reply.status() == 409 and reply.text_at("code") == "credit_owed"
  expect numbers.any(number => reply.text_at("error").contains(number))
}

test "an invoice that leaves out a credit is refused, unless it's disputed anyway" {
  with_server(() => {
    acme = dealer("acme")
    bob = member_with("bob", acme, 300)
    first = deliver(acme, bob, "B1", "2026-12-07", 100, 4)
    expect verdict(invoice(acme, "I1", [("B1", :fixed, 100, 350)])) == "accepted"
    void(first)
    _ = deliver(acme, bob, "B2", "2026-12-20", 50, 4)

    expect_credit_owed(invoice(acme, "I2", [("B2", :fixed, 50, 175)]), ["B1"])
    expect listed(acme.client.get("/invoices"), "items", ["number"]) == ["I1"]
    expect refusal(invoice(acme, "I1", [("B2", :fixed, 50, 175)])) == "409 duplicate_invoice"
    expect verdict(invoice(acme, "I2", [("B2", :fixed, 50, 176)])) == "disputed"

    reply = invoice(acme, "I2", [("B2", :fixed, 50, 175), ("B1", :fixed, -100, -350)])
    expect verdict(reply) == "accepted" and reply.json_at("invoice.total") == "-175.00"
  })
}

test "credits may be invoiced a few at a time, but a charge waits for the last of them" {
  with_server(() => {
    acme = dealer("acme")
    bob = member_with("bob", acme, 300)
    first = deliver(acme, bob, "B1", "2026-12-07", 100, 4)
    second = deliver(acme, bob, "B2", "2026-12-20", 100, 4)
    expect verdict(invoice(acme, "I1", [("B1", :fixed, 100, 350), ("B2", :fixed, 100, 350)]))
      == "accepted"
    for ticket in [first, second] { void(ticket) }
    _ = deliver(acme, bob, "B3", "2027-01-06", 50, 4)

    with_one = invoice(acme, "I2", [("B3", :fixed, 50, 175), ("B1", :fixed, -100, -350)])
    expect_credit_owed(with_one, ["B2"])
    expect verdict(invoice(acme, "I2", [("B1", :fixed, -100, -350)])) == "accepted"
    expect verdict(invoice(acme, "I3", [("B3", :fixed, 50, 175), ("B2", :fixed, -100, -350)]))
      == "accepted"
  })
}

test "a credit is counted in dollars, over all of a ticket's bases" {
  with_server(() => {
    (ann, acme) = ann_and_acme()
    (price, amount) = each((units.UsdPerGallon(2.9999), Usd(299.99)), (3, 300), (3.0001, 300.01))
    _ = deliver(acme, ann, "T1", "2027-02-05", 100, price)
    expect verdict(invoice(acme, "I1", [("T1", :fixed, 100, 300)])) == "accepted"

    // This takes the fixed gallons, so T1's are capped.
    _ = deliver(acme, ann, "T2", "2027-01-05", 100, 4)
    reply = invoice(acme, "I2", [("T2", :fixed, 100, 300)])
    if amount < 300 {
      expect_credit_owed(reply, ["T1"])
    } else {
      expect verdict(reply) == "accepted"
    }

    expect verdict(invoice(acme, "I3", [("T1", :fixed, -100, -300), ("T1", :capped, 100, amount)]))
      == "accepted"
  })
}

test "of two invoices that arrive at once with one credit, only one is accepted" {
  with_server(() => {
    acme = dealer("acme")
    bob = member_with("bob", acme, 300)
    first = deliver(acme, bob, "B1", "2026-12-07", 100, 4)
    expect verdict(invoice(acme, "I", [("B1", :fixed, 100, 350)])) == "accepted"
    void(first)
    for i in 0..3 { _ = deliver(acme, bob, "C{i}", priced_days[i], 50, 4) }
    replies = tasks.map_index(2, i => {
      invoice(acme, "I{i}", [("C{i}", :fixed, 50, 175), ("B1", :fixed, -100, -350)])
    })

    expect replies.map(reply => verdict(reply)).sorted() == ["accepted", "disputed"]
    expect verdict(invoice(acme, "I2", [("C2", :fixed, 50, 175)])) == "accepted"
  })
}

test "a charge that crosses a void is accepted before it, or refused after it" {
  set_time_limit(5m)
  with_server(() => {
    acme = dealer("acme")
    bob = member_with("bob", acme, 300)
    _ = deliver(acme, bob, "B1", "2026-12-07", 100, 4)
    _ = deliver(acme, bob, "B2", "2026-12-20", 50, 4)
    expect verdict(invoice(acme, "I1", [("B1", :fixed, 100, 350)])) == "accepted"
    replies = send_crossing(2, which => match which {
      0 => coordinator().post("/tickets/1/void", "")
      else => invoice(acme, "I2", [("B2", :fixed, 50, 175)])
    })

    expect replies[0].status() == 204
    if replies[1].status() == 201 {
      expect uninvoiced(acme.client) == ["B1 fixed -100.0 -350.00"]
    } else {
      expect_credit_owed(replies[1], ["B1"])
      expect uninvoiced(acme.client) == ["B1 fixed -100.0 -350.00", "B2 fixed 50.0 175.00"]
    }
  })
}

data DueItems is Json { items: List<Item> }
data Cost { number: Text, amount: Usd }
data Costs is Json { items: List<Cost> }

// Invoices some of what's due, now and then with a wrong cent. `paid` has the accepted lines.
fn draw_invoice(edit rng: random.Rng, seller: Person, number: Str, edit paid: List<Item>) {
  costs = json.decode<Costs>(seller.client.get("/tickets").body).items
  owed = Set.of(paid.map(item => item.ticket)).keys().filter(ticket => {
    paid.filter(item => item.ticket == ticket).sum(item => item.amount)
      > costs.filter(cost => cost.number == ticket).sum(cost => cost.amount)
  })

  due = json.decode<DueItems>(seller.client.get("/uninvoiced").body).items
  named = Set.of(due.map(item => item.ticket)).keys().filter(_ => rng.below(2) == 0)
  var lines = due.filter(item => named.has(item.ticket))
  if lines.is_empty() { return }
  is_wrong = rng.below(6) == 0
  if is_wrong { lines[0].amount += 0.01 }

  reply = club.send_invoice(seller, number, lines)
  left_out = owed.filter(ticket => not named.has(ticket))
  if is_wrong {
    expect verdict(reply) == "disputed"
  } else if left_out.is_empty() or named.all(ticket => owed.has(ticket)) {
    expect verdict(reply) == "accepted"
    paid += lines
  } else {
    expect_credit_owed(reply, left_out.map(ticket => ticket[..]))
  }
}

// Both dealers use the same few numbers, and use them again after a void.
test "however a bill falls, its dealer's charges wait for the credit" (seed: u32) {
  set_time_limit(5m)
  with_server(() => {
    (buyers, sellers) = ([member("ann"), member("bo")], [dealer("acme"), dealer("bell")])
    for seller in sellers {
      post_three_prices(seller)
      for buyer in buyers { _ = created(add_line(buyer, seller, "fixed", 100, 3.5)) }
    }

    var rng = random.new(seed), tickets = List<Int>(), lines = List<Int>()
    var paid = List.filled(2, List<Item>())
    for step in 0..80 {
      (at, buyer, day) = (rng.below(2), buyers[rng.below(2)], priced_days[rng.below(3)])
      (seller, price) = (sellers[at], units.UsdPerGallon(2 + rng.below(4)))
      match rng.below(8) {
        0 => if rng.choice(tickets) is some(ticket) { void(ticket) }
        1 => expect correct_price(coordinator(), seller, day, price).status() == 204
        2 => lines.push(created(add_line(buyer, seller, "capped", 50, price)))
        3 => if rng.choice(lines) is some(line) {
          expect coordinator().post("/contract-lines/{line}/cancel", "").status() == 204
        }
        else => {
          reply = submit(seller, buyer, "N{rng.below(6)}", day, Volume(40 + step))
          if reply.status() == 201 { tickets.push(reply.int_at("id")) }
        }
      }

      draw_invoice(edit rng, seller, "I{step}", edit paid[at])
    }
  })
}

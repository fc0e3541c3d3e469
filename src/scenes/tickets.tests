// How a new ticket is split, and when it's refused. numbers.tests has the rules for its number.
import keys { KeyChecks }
import random
import tasks
import server/scenarios
import ../main { with_server }
import ../units { Volume }
import ./helpers/club {
  add_line, after_a_cold_year, ann_and_acme, coordinator, correct_price, created, dealer, deliver,
  invoice, ledger_of, listed, member, member_with, post_price, post_three_prices, priced_days,
  refusal, send_crossing, set_filled, split_of, submit, three_fills, total_of, verdict, void,
}
import ./helpers/forecasts { outlook_of }

with scenarios
with Keys, KeyChecks = club.fake_keys()

// ## The split

test "tickets use the fixed gallons, then the capped, then the day's price" {
  with_server(() => {
    (ann, acme) = ann_and_acme()
    expect split_of(deliver(acme, ann, "T1", "2027-01-05", 150, 3.2))
      == ["fixed 100.0 3.0000 300.00", "capped 50.0 3.2000 160.00"]
    expect split_of(deliver(acme, ann, "T2", "2027-02-05", 80.3, 4.099))
      == ["capped 50.0 3.5000 175.00", "market 30.3 4.0990 124.20"]
    expect listed(ann.client.get("/tickets"), "items", ["number", "amount"])
      == ["T1 460.00", "T2 299.20"]
  })
}

test "each portion is rounded to the cent by itself" {
  with_server(() => {
    (di, acme) = (member("Di"), dealer("acme"))
    _ = created(add_line(di, acme, "fixed", 100.1, 3.05))
    _ = created(add_line(di, acme, "capped", 50.1, 3.25))
    ticket = deliver(acme, di, "T1", "2026-12-20", 160, 4)
    expect split_of(ticket)
      == ["fixed 100.1 3.0500 305.31", "capped 50.1 3.2500 162.83", "market 9.8 4.0000 39.20"]
    expect di.client.get("/tickets/{ticket}").json_at("amount") == "507.34"
  })
}

test "a line protects only its own member's deliveries from its own dealer" {
  with_server(() => {
    (ann, acme) = ann_and_acme()
    (bo, bell) = (member("bo"), dealer("bell"))
    _ = created(add_line(ann, bell, "fixed", 10, 2))
    _ = created(add_line(bo, acme, "fixed", 10, 2))

    expected: List<Text> = ["fixed 10.0 2.0000 20.00", "market 5.0 4.0000 20.00"]
    from_bell = deliver(bell, ann, "T1", "2027-01-05", 15, 4)
    expect split_of(from_bell) == expected
    expect split_of(deliver(acme, bo, "T1", "2027-01-05", 15, 4)) == expected
    for stranger in [bo, acme] {
      expect stranger.client.get("/tickets/{from_bell}").status() == 404
    }
  })
}

test "tickets of one day go by their numbers, whichever came first" {
  with_server(() => {
    (ann, acme) = ann_and_acme()
    second = deliver(acme, ann, "T2", "2027-01-05", 100, 4)
    expect split_of(created(submit(acme, ann, "T1", "2027-01-05", 100, second_delivery: true)))
      == ["fixed 100.0 3.0000 300.00"]
    expect split_of(second) == ["capped 100.0 3.5000 350.00"]
  })
}

// ## Refusals

test "a ticket that can't be billed is refused" {
  with_server(() => {
    (ann, acme) = ann_and_acme()
    _ = deliver(acme, ann, "T1", "2027-03-01", 10, 4)
    expect refusal(submit(acme, ann, "T1", "2027-03-01", 20)) == "409 duplicate_ticket"
    expect refusal(submit(acme, ann, "T2", "2027-02-28", 20)) == "409 no_price"
    expect refusal(submit(acme, ann, "T2", "2027-03-02", 20)) == "400 future_delivery"
    expect refusal(submit(acme, member("bo"), "T2", "2027-03-01", 20)) == "400 unknown_member"
    expect submit(acme, ann, "T1 ", "2027-03-01", 20).status() == 400
    expect submit(acme, ann, "T2", "2027-03-01", -20).status() == 400
    expect submit(ann, ann, "T2", "2027-03-01", 20).status() == 403
    expect ann.client.get("/tickets").int_at("items.size") == 1
  })
}

// ## Refusing a day that's far outside a contract

test "a former dealer can't bill a member over 365 days after their line ended" {
  with_server(() => {
    after_a_cold_year()
    (acme, former) = (dealer("acme"), dealer("old"))
    ann = member_with("Ann", acme, 1000, three_fills)
    _ = created(add_line(ann, former, "fixed", 300, 3.5, "2020-10-01", "2021-04-30"))
    ledger = ledger_of(ann)
    for day in ["2027-01-07", "2022-05-01"] {
      expect submit(former, ann, "O1", day, 100).text_at("code") == "outside_contract"
      expect post_price(former, day, 4).status() == 201
      expect refusal(submit(former, ann, "O1", day, 100)) == "400 outside_contract"
    }

    expect ledger_of(ann) == ledger
    expect outlook_of(ann) == "covered left=550.0 need=365.0 short=0.0 by=fills known=2027-01-06"
    expect split_of(deliver(former, ann, "O1", "2022-04-30", 100, 4))
      == ["market 100.0 4.0000 400.00"]
    expect refusal(submit(former, ann, "O2", "2027-01-08", 100)) == "400 future_delivery"

    // It goes ahead of `duplicate_ticket` too.
    expect refusal(submit(former, ann, "O1", "2022-05-01", 100)) == "400 outside_contract"
  })
}

test "a new ticket has to be near one line that stands, and a saved one outlasts its line" {
  with_server(() => {
    after_a_cold_year()
    acme = dealer("acme")
    bob = member_with("Bob", acme, 1000)
    for day in ["0001-01-01", "2025-09-30", "2023-12-01", "2021-01-16"] {
      expect post_price(acme, day, 4).status() == 201
    }

    for day in ["0001-01-01", "2025-09-30"] {
      reply = submit(acme, bob, "B0", day, 100)
      expect reply.status() == 400 and reply.text_at("code") == "outside_contract"
    }

    at_market: List<Text> = ["market 100.0 4.0000 400.00"]
    expect split_of(deliver(acme, bob, "B1", "2025-10-01", 100, 4)) == at_market

    line = created(add_line(bob, acme, "fixed", 300, 3.5, "2020-10-01", "2021-04-30"))
    expect refusal(submit(acme, bob, "B0", "2023-12-01", 100)) == "400 outside_contract"
    saved = deliver(acme, bob, "B2", "2021-01-15", 100, 4)
    expect split_of(saved) == ["fixed 100.0 3.5000 350.00"]

    expect coordinator().post("/contract-lines/{line}/cancel", "").status() == 204
    expect split_of(saved) == at_market
    expect verdict(invoice(acme, "I1", [("B2", :market, 100, 400)])) == "accepted"
    expect refusal(submit(acme, bob, "B0", "2021-01-16", 100)) == "400 outside_contract"

    expect set_filled(coordinator(), saved, false).status() == 204
    expect correct_price(coordinator(), acme, "2021-01-15", 5).status() == 204
    expect split_of(saved) == ["market 100.0 5.0000 500.00"]
    void(saved)
    expect verdict(invoice(acme, "I2", [("B2", :market, -100, -400)])) == "accepted"
  })
}

test "a line may reach either end of the calendar" {
  with_server(() => {
    (ann, acme) = (member("ann"), dealer("acme"))
    _ = created(add_line(ann, acme, "fixed", 100, 3, "0001-01-01", "9999-12-31"))
    for day in ["0001-01-01", "2027-03-01"] { _ = deliver(acme, ann, day, day, 100, 4) }
    expect total_of(ann) == "700.00"
  })
}

test "a ticket that crosses its line's cancellation is saved before it, or refused after it" {
  set_time_limit(5m)
  with_server(() => {
    (ann, acme) = ann_and_acme()
    line = created(add_line(ann, acme, "fixed", 100, 3, "2020-10-01", "2021-04-30"))
    expect post_price(acme, "2021-01-15", 4).status() == 201
    replies = send_crossing(2, which => match which {
      0 => coordinator().post("/contract-lines/{line}/cancel", "")
      else => submit(acme, ann, "A", "2021-01-15", 100)
    })

    expect replies[0].status() == 204
    if replies[1].status() == 201 {
      expect total_of(ann) == "400.00"
    } else {
      expect refusal(replies[1]) == "400 outside_contract" and total_of(ann) == "0.00"
    }
  })
}

// The dealer and the member are positions in their lists, and days are counted from 2010.
data Term { id: Int, seller: Int, buyer: Int, from: Int, to: Int }

fn since_2010(count: Int) -> Text {
  "{club.date("2010-01-01").plus_days(count) else panic("that's a date")}"
}

// Each ticket is near an edge of some line, which may be canceled, used up or someone else's.
test "whatever lines there are, a ticket is taken just if it's within 365 days of one of its own" (
  seed: u32,
) {
  set_time_limit(5m)
  with_server(() => {
    (buyers, sellers) = ([member("ann"), member("bo")], [dealer("acme"), dealer("bell")])
    var rng = random.new(seed), terms = List<Term>(), canceled = Set<Int>(), taken = 0
    for step in 0..60 {
      (seller, buyer) = (rng.below(2), rng.below(2))
      if step % 6 == 0 {
        from = rng.below(4_000)
        to = from + rng.below(900)
        reply =
          add_line(buyers[buyer], sellers[seller], "fixed", 1, 3, since_2010(from), since_2010(to))
        terms.push(Term { id: created(reply), seller, buyer, from, to })
      }

      near = terms[rng.below(terms.size)]
      if rng.below(20) == 0 {
        expect coordinator().post("/contract-lines/{near.id}/cancel", "").status() == 204
        canceled.add(near.id)
      }

      beyond = [0, 365, 366, rng.below(800)][rng.below(4)]
      day = if rng.below(2) == 0 { near.from - beyond } else { near.to + beyond }
      _ = post_price(sellers[seller], since_2010(day), 4)
      reply = submit(sellers[seller], buyers[buyer], "T{step}", since_2010(day), Volume(1 + step))
      own = terms.filter(
        it => it.seller == seller and it.buyer == buyer and not canceled.has(it.id)
      )
      if own.any(it => it.from - 365 <= day <= it.to + 365) {
        expect reply.status() == 201
        taken += 1
      } else {
        expect reply.status() == 400
        expect reply.text_at("code")
          == if own.is_empty() { "unknown_member" } else { "outside_contract" }
      }
    }

    expect coordinator().get("/tickets?limit=60").int_at("items.size") == taken
  })
}

// ## Refusing a delivery that's already billed

test "a delivery isn't billed under a second number, unless the dealer says that it came twice" {
  with_server(() => {
    (cy, acme, best) = (member("cy"), dealer("acme"), dealer("best"))
    for seller in [acme, best] { _ = created(add_line(cy, seller, "fixed", 300, 3.5)) }
    day = "2026-12-07"
    _ = deliver(acme, cy, "T2", day, 150, 4)
    for number in ["t2", "T 2"] {
      reply = submit(acme, cy, number, day, 150)
      expect reply.status() == 409 and reply.text_at("code") == "possible_duplicate"
      expect reply.text_at("error").contains("T2")
    }

    expect total_of(cy) == "525.00"
    expect submit(acme, cy, "t2", day, 150, second_delivery: true).json_at("amount") == "525.00"
    for is_second in [false, true] {
      expect refusal(submit(acme, cy, "T2", day, 150, is_second)) == "409 duplicate_ticket"
    }

    _ = created(submit(acme, cy, "T3", day, 150.1))
    _ = deliver(best, cy, "T4", day, 150, 4)
  })
}

test "a possible duplicate is named as it was written, and every other refusal goes ahead of it" {
  with_server(() => {
    (ann, acme) = ann_and_acme()
    number = `Nº "{ticket}" \ 7`
    _ = deliver(acme, ann, number, "2027-01-05", 150, 4)
    expect submit(acme, ann, "B", "2027-01-05", 150).text_at("error").contains(number)

    _ = created(submit(acme, ann, "B", "2027-01-05", 10))
    expect refusal(submit(acme, ann, "B", "2027-01-05", 150)) == "409 duplicate_ticket"
    for line in [1, 2] {
      expect coordinator().post("/contract-lines/{line}/cancel", "").status() == 204
    }

    expect refusal(submit(acme, ann, "C", "2027-01-05", 150)) == "400 unknown_member"
  })
}

test "a possible duplicate names the oldest such ticket that isn't void" {
  with_server(() => {
    (acme, day) = (dealer("acme"), "2026-12-20")
    bob = member_with("Bob", acme, 600)
    oldest = deliver(acme, bob, "B9", day, 100)
    _ = created(submit(acme, bob, "B1", day, 100, second_delivery: true))
    at_first = submit(acme, bob, "B5", day, 100)
    void(oldest)
    afterward = submit(acme, bob, "B5", day, 100)

    for (reply, named) in [(at_first, "B9"), (afterward, "B1")] {
      expect refusal(reply) == "409 possible_duplicate"
      expect reply.text_at("error").starts_with("Ticket {named} has")
    }

    expect total_of(bob) == "350.00"
  })
}

test "one delivery that arrives under three numbers at once is billed once" {
  with_server(() => {
    (ann, acme) = ann_and_acme()
    expect post_price(acme, "2027-01-05", 4).status() == 201
    numbers = ["T2", "t2", "T 2"]
    statuses = tasks.map_index(3, i => submit(acme, ann, numbers[i], "2027-01-05", 90).status())
    expect statuses.sorted() == [201, 409, 409]
    expect total_of(ann) == "270.00"
  })
}

// The dealer, the member and the day are positions in their lists.
data Sent { seller: Int, buyer: Int, day: Int, gallons: Volume }

// There are few deliveries to choose from, so most tickets differ from another in one way or none.
test "whatever is sent and voided, a ticket is refused just if it repeats one that stands" (
  seed: u32,
) {
  set_time_limit(5m)
  with_server(() => {
    (buyers, sellers) = ([member("ann"), member("bo")], [dealer("acme"), dealer("bell")])
    for seller in sellers {
      post_three_prices(seller)
      for buyer in buyers { _ = created(add_line(buyer, seller, "fixed", 300, 3)) }
    }

    var rng = random.new(seed), standing = List<(Int, Text, Sent)>()
    for step in 0..80 {
      if rng.below(5) == 0 and not standing.is_empty() {
        (id, _, _) = standing.remove(rng.below(standing.size))
        void(id)
      }

      (seller, buyer, day) = (rng.below(2), rng.below(2), rng.below(2))
      sent = Sent { seller, buyer, day, gallons: Volume.units(500 + rng.below(2)) }
      (number, is_second) = ("T{rng.below(40).zero_pad(2)}", step >= 20 and rng.below(3) == 0)
      reply =
        submit(sellers[seller], buyers[buyer], number, priced_days[day], sent.gallons, is_second)
      alike = standing.filter(it => it.2 == sent)
      if standing.any(it => it.1 == number and it.2.seller == seller) {
        expect refusal(reply) == "409 duplicate_ticket"
      } else if alike.is_empty() or is_second {
        standing.push((created(reply), number, sent))
      } else {
        expect reply.status() == 409 and reply.text_at("code") == "possible_duplicate"
        expect alike.any(it => reply.text_at("error").contains(it.1))
      }
    }

    saved = listed(coordinator().get("/tickets"), "items", ["is_void"])
    expect saved.count(is_void => is_void == "false") == standing.size
  })
}

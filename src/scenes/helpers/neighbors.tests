// A club whose members share dealers, and whose dealers share a member.
import ../../units { Volume }
import ./club {
  Person, add_line, created, dealer, enter_temperatures, listed, member, post_three_prices,
  priced_days, submit,
}

pub data Club { ann: Person, bo: Person, acme: Person, bell: Person }

// Ann buys from both dealers. Bo buys from Acme, and Cy from Bell. Each pair has its own size of
// line and of ticket, and both dealers use the same numbers. With the temperatures, one more fill
// or an estimate gives a burn rate, so a forecast that used a secret would show it.
pub fn shared_club() -> Club {
  (ann, bo, cy) = (member("ann"), member("bo"), member("cy"))
  (acme, bell) = (dealer("acme"), dealer("bell"))
  for seller in [acme, bell] { post_three_prices(seller) }

  // Each stands in for a week on either side. There are few, since two_worlds tries every date.
  for day in priced_days + ["2027-01-28"] { enter_temperatures(day, day, 35) }
  pairs: List<(Person, Person, Str, Volume)> = [
    (ann, acme, "A", 10),
    (ann, bell, "A", 20),
    (bo, acme, "B", 40),
    (cy, bell, "B", 80),
  ]
  for (buyer, seller, number, gallons) in pairs {
    _ = created(add_line(buyer, seller, "fixed", gallons * 2, 1))
    _ = created(submit(seller, buyer, number, priced_days[1], gallons))
  }

  Club { ann, bo, acme, bell }
}

// The gallons left on each line, and the amounts of the tickets, of the entries and of the ledger.
pub fn business_seen(by: Person, query: Str = "") -> Text {
  ledger = by.client.get("/ledger{query}")
  [
    listed(by.client.get("/contract-lines{query}"), "items", ["gallons_left"]).join(" "),
    listed(by.client.get("/tickets{query}"), "items", ["amount"]).join(" "),
    listed(ledger, "items", ["amount"]).join(" "),
    ledger.json_at("total"),
  ].join("; ")
}

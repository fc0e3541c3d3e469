// What members and dealers can't learn of each other.
import keys { KeyChecks }
import server/scenarios { Reply, TestClient, anonymous }
import server/two_worlds
import ../main { with_server }
import ../units { Volume }
import ./helpers/club {
  Person, add_line, buy_outside, coordinator, created, dealer, in_january, invoice, listed, member,
  priced_days, put_estimate, put_reading, read_gauge, submit, uninvoiced, verdict,
}
import ./helpers/neighbors { Club, business_seen, shared_club }

with scenarios
with Keys, KeyChecks = club.fake_keys()

// ## Business

fn names_seen(by: Person) -> List<Text> { listed(by.client.get("/accounts"), "items", ["name"]) }

test "members who share a dealer, and dealers who share a member, see just their own business" {
  with_server(() => {
    Club { ann, bo, acme, bell } = shared_club()
    expect names_seen(ann) == ["ann", "acme", "bell"] and names_seen(bo) == ["bo", "acme"]
    expect names_seen(acme) == ["ann", "bo", "acme"] and names_seen(bell) == ["ann", "cy", "bell"]

    expect business_seen(ann) == "10.0 20.0; 10.00 20.00; 10.00 20.00; 30.00"
    expect business_seen(bo) == "40.0; 40.00; 40.00; 40.00"
    expect business_seen(acme) == "10.0 40.0; 10.00 40.00; 10.00 40.00; 50.00"
    expect business_seen(bell) == "20.0 80.0; 20.00 80.00; 20.00 80.00; 100.00"

    of_ann = "?member_id={ann.id}"
    expect business_seen(bo, of_ann) == "; ; ; 0.00"
    expect business_seen(acme, of_ann) == "10.0; 10.00; 10.00; 10.00"
    expect business_seen(bell, of_ann) == "20.0; 20.00; 20.00; 20.00"

    expect uninvoiced(acme.client) == ["A fixed 10.0 10.00", "B fixed 40.0 40.00"]
    for (other, seller) in [(bo, bell), (acme, bell), (bell, acme)] {
      expect other.client.get("/dealers/{seller.id}/prices").int_at("items.size") == 0
    }

    // Ticket 1 is Ann's from Acme.
    for other in [bo, bell] { expect other.client.get("/tickets/1").status() == 404 }
    expect bell.client.post("/tickets/1/void", "").status() == 403
  })
}

// A new line, a late ticket that overdraws it, and an invoice. Returns the ticket.
fn trade(
  buyer: Person,
  seller: Person,
  number: Str,
  gallons: Volume,
  price: units.UsdPerGallon,
) -> Reply {
  _ = created(add_line(buyer, seller, "capped", 5, price))
  ticket = submit(seller, buyer, number, priced_days[0], gallons)
  expect verdict(invoice(seller, number, [("B", :fixed, 40, 40)])) == "accepted"
  ticket
}

fn lists_about(buyer: Person) -> List<Text> {
  var paths: List<Text> = ["/accounts?limit=1", "/uninvoiced?limit=1", "/invoices?status=accepted"]
  for list in ["/contract-lines", "/tickets", "/ledger"] {
    paths += [
      "{list}?limit=1",
      "{list}?member_id={buyer.id}",
      "{list}?member_id={buyer.id}&limit=1",
    ]
  }

  paths
}

// Ids are counted across the club, so a dealer's next ticket, entry or invoice shows how many there
// have been (README.md). The next test tries the routes that add those.
test "neither a neighbor nor her other dealer can tell that Ann has bought more from Acme" {
  set_time_limit(10m)
  two_worlds.run(
    with_server,
    worlds => {
      Club { ann, bo, acme, bell } = shared_club()
      _ = worlds.secretly(
        owner: ann.client,
        outsiders: [bo.client, bell.client, anonymous()],
        () => trade(ann, acme, "C", 100, 2),
      )
      worlds.also_get(lists_about(ann))
    },
    except: ["POST /tickets", "POST /invoices"],
  )
}

test "by no route can they tell who bought, or what" {
  set_time_limit(10m)
  two_worlds.run(with_server, worlds => {
    Club { ann, bo, acme, bell } = shared_club()
    di = member("di")
    _ = created(add_line(di, acme, "fixed", 30, 1))
    _ = created(submit(acme, di, "E", priced_days[1], 15))
    _ = worlds.secretly_either(
      owner: ann.client,
      outsiders: [bo.client, bell.client, anonymous()],
      () => trade(ann, acme, "C", 100, 2),
      () => trade(di, acme, "D", 200, 3),
    )

    // Bell tries one of the secret numbers, for a ticket and for an invoice.
    _ = created(submit(bell, ann, "C", priced_days[0], 30))
    expect verdict(invoice(bell, "C", [("C", :fixed, 30, 30)])) == "accepted"
    worlds.also_get(lists_about(ann))
  })
}

// ## What's recorded about a tank

// Each has its list's path, the rest of a write's path, and a body that works.
const tank_paths: List<(Text, Text, Text)> = [
  ("gauge", "/2027-01-07", `{"tank_gallons":250,"percent":50}`),
  ("outside", "/2027-01-07", `{"gallons":100}`),
  ("estimate", "", `{"yearly_gallons":800}`),
]

fn tank_statuses(by: TestClient, id: Int) -> Set<Int> {
  Set.of(tank_paths.flat_map(((list, day, body)) => {
    path = "/members/{id}/{list}"
    [by.put(path + day, body), by.get(path), by.delete(path + day)].map(reply => reply.status())
  }))
}

test "a tank's records are for its member and the coordinator alone" {
  with_server(() => {
    in_january()
    (gus, ann, acme) = (member("gus"), member("ann"), dealer("acme"))
    for buyer in [gus, ann] { _ = created(add_line(buyer, acme, "fixed", 100, 3.5)) }
    for by in [gus.client, coordinator()] { expect tank_statuses(by, gus.id) == Set.of([200, 204]) }
    for id in [gus.id, acme.id, 1, 99] {
      for other in [ann, acme] { expect tank_statuses(other.client, id) == Set.of([403]) }
      expect tank_statuses(anonymous(), id) == Set.of([401])
    }

    for id in [acme.id, 1, 99] { expect tank_statuses(coordinator(), id) == Set.of([404]) }
    expect put_reading(Person { id: gus.id, client: ann.client }, "2099-01-01", -1).status() == 403
  })
}

// No route is left out, since these records have no ids.
test "neither a neighbor nor her dealers can tell that Ann has recorded anything of her tank" {
  set_time_limit(10m)
  two_worlds.run(with_server, worlds => {
    Club { ann, bo, acme, bell } = shared_club()
    _ = worlds.secretly(
      owner: ann.client,
      outsiders: [bo.client, acme.client, bell.client, anonymous()],
      () => {
        read_gauge(ann, priced_days[0], 40)
        read_gauge(ann, "2027-02-20", 40)
        buy_outside(ann, priced_days[2], 30)
        put_estimate(ann, 800)
      },
    )

    // This has the day and gallons of her outside oil.
    _ = created(submit(acme, ann, "C", priced_days[2], 30))
    worlds.also_get(lists_about(ann) + tank_paths.map(it => "/members/{ann.id}/{it.0}"))
  })
}

import server/db { Schema }
import server/scenarios { anonymous }
import server/test_db
import ./club {
  add_line, add_person, coordinator, created, dealer, listed, member, post_price, refusal,
}

with scenarios
with Keys, KeyChecks = club.fake_keys()

fn with_server(scene: fn()) { test_db.run(main, database.Migrations.steps, scene) }

// ## Accounts

test "only a coordinator hands out tokens, and a new token ends the last one" {
  with_server(() => {
    ann = add_person("ann", each("member", "dealer"))
    path = "/accounts/{ann.id}/token"
    expect anonymous().post(path, "").status() == 401
    expect ann.client.post(path, "").status() == 403
    expect coordinator().post(path, "").status() == 201
    expect ann.client.post(path, "").status() == 401
  })
}

// ## Contract lines

test "a line is seen by its member, its dealer and the coordinator" {
  with_server(() => {
    (ann, bo, acme, bell) = (member("ann"), member("bo"), dealer("acme"), dealer("bell"))
    _ = created(add_line(ann, acme, "fixed", 300, 3.199))
    _ = created(add_line(bo, bell, "capped", 200.5, 3.5))

    fields = ["kind", "gallons", "price"]
    for party in [ann, acme] {
      expect listed(party.client.get("/contract-lines"), "items", fields) == ["fixed 300.0 3.1990"]
      expect listed(party.client.get("/accounts"), "items", ["name"]) == ["ann", "acme"]
      expect party.client.get("/contract-lines?member_id={bo.id}").int_at("items.size") == 0
      expect party.client.post("/contract-lines", "\{}").status() == 403
    }

    expect coordinator().get("/contract-lines").int_at("items.size") == 2
    expect listed(coordinator().get("/contract-lines?member_id={bo.id}"), "items", fields)
      == ["capped 200.5 3.5000"]
  })
}

test "a line that makes no sense is refused" {
  with_server(() => {
    (ann, acme) = (member("ann"), dealer("acme"))
    expect refusal(add_line(acme, acme, "fixed", 1, 3)) == "400 unknown_member"
    expect refusal(add_line(ann, ann, "fixed", 1, 3)) == "400 unknown_dealer"
    expect refusal(add_line(ann, acme, "fixed", 1, 3, "2027-01-02", "2027-01-01"))
      == "400 bad_dates"
    expect add_line(ann, acme, "fixed", 0, 3).status() == 400
    expect add_line(ann, acme, "fixed", 1, 0).status() == 400
    expect add_line(ann, acme, "market", 1, 3).status() == 400
  })
}

// ## Prices

test "a dealer posts one price a day, which its members see and its rivals don't" {
  with_server(() => {
    (ann, bo, acme, bell) = (member("ann"), member("bo"), dealer("acme"), dealer("bell"))
    _ = created(add_line(ann, acme, "capped", 300, 3.5))
    expect post_price(acme, "2027-01-05", 3.899).status() == 201
    expect refusal(post_price(acme, "2027-01-05", 4.5)) == "409 already_posted"
    expect post_price(bell, "2027-01-05", 3.7).status() == 201
    expect post_price(ann, "2027-01-06", 1).status() == 403

    path = "/dealers/{acme.id}/prices"
    for client in [ann.client, acme.client, coordinator()] {
      expect listed(client.get(path), "items", ["day", "price"]) == ["2027-01-05 3.8990"]
    }

    for stranger in [bo, bell] { expect stranger.client.get(path).int_at("items.size") == 0 }
  })
}

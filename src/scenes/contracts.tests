// Contract lines.
import keys { KeyChecks }
import server/scenarios
import ../main { with_server }
import ./helpers/club { add_line, coordinator, created, dealer, listed, member, refusal }

with scenarios
with Keys, KeyChecks = club.fake_keys()

test "a line is seen by its member, its dealer and the coordinator" {
  with_server(() => {
    (ann, bo, acme, bell) = (member("ann"), member("bo"), dealer("acme"), dealer("bell"))
    _ = created(add_line(ann, acme, "fixed", 300, 3.199))
    _ = created(add_line(bo, bell, "capped", 200.5, 3.5))

    fields = ["kind", "gallons", "price"]
    for party in [ann, acme] {
      expect listed(party.client.get("/contract-lines"), "items", fields) == ["fixed 300.0 3.1990"]
      expect listed(party.client.get("/accounts"), "items", ["name"]) == ["ann", "acme"]
      expect party.client.get("/contract-lines?member_id={bo.id}").int_at("items.size") == 0
      expect party.client.post("/contract-lines", "\{}").status() == 403
    }

    expect coordinator().get("/contract-lines").int_at("items.size") == 2
    expect listed(coordinator().get("/contract-lines?member_id={bo.id}"), "items", fields)
      == ["capped 200.5 3.5000"]
  })
}

test "a line that makes no sense is refused" {
  with_server(() => {
    (ann, acme) = (member("ann"), dealer("acme"))
    expect refusal(add_line(acme, acme, "fixed", 1, 3)) == "400 unknown_member"
    expect refusal(add_line(ann, ann, "fixed", 1, 3)) == "400 unknown_dealer"
    expect refusal(add_line(ann, acme, "fixed", 1, 3, "2027-01-02", "2027-01-01"))
      == "400 bad_dates"
    expect add_line(ann, acme, "fixed", 0, 3).status() == 400
    expect add_line(ann, acme, "fixed", 1, 0).status() == 400
    expect add_line(ann, acme, "market", 1, 3).status() == 400
  })
}

// Each dealer's daily prices.
import keys { KeyChecks }
import server/scenarios
import ../main { with_server }
import ./helpers/club {
  add_line, coordinator, created, dealer, listed, member, post_price, refusal,
}

with scenarios
with Keys, KeyChecks = club.fake_keys()

test "a dealer posts one price a day, which its members see and its rivals don't" {
  with_server(() => {
    (ann, bo, acme, bell) = (member("ann"), member("bo"), dealer("acme"), dealer("bell"))
    _ = created(add_line(ann, acme, "capped", 300, 3.5))
    expect post_price(acme, "2027-01-05", 3.899).status() == 201
    expect refusal(post_price(acme, "2027-01-05", 4.5)) == "409 already_posted"
    expect post_price(bell, "2027-01-05", 3.7).status() == 201
    expect post_price(ann, "2027-01-06", 1).status() == 403

    path = "/dealers/{acme.id}/prices"
    for client in [ann.client, acme.client, coordinator()] {
      expect listed(client.get(path), "items", ["day", "price"]) == ["2027-01-05 3.8990"]
    }

    for stranger in [bo, bell] { expect stranger.client.get(path).int_at("items.size") == 0 }
  })
}

// The scenes that try every route. Those for each subject are in src/scenes.
import server/access_test { Customer }
import server/db { Schema }
import server/request_search
import server/scenarios
import server/test_db
import ./units { Volume }
import ./scenes/helpers/club {
  add_line, buy_outside, coordinator, correct_price, created, dealer, deliver, enter_temperatures,
  estimate, invoice, member, read_gauge, set_filled, submit, void,
}

with scenarios
with Keys, KeyChecks = club.fake_keys()

pub fn with_server(scene: fn()) { test_db.run(main, database.Migrations.steps, scene) }

// A member and their own dealer. The lists have two pages, so that the test has a cursor to try.
fn set_up_customer(name: Str) -> Customer {
  (buyer, seller) = (member(name), dealer("{name} oil"))
  for kind in ["fixed", "capped"] { _ = created(add_line(buyer, seller, kind, 100, 3)) }

  // A disputed invoice can be sent again, so the test can copy this one.
  _ = invoice(seller, name, [(name, :fixed, 60, 180)])

  // Each dealer has days of its own, or two price lists would have the same cursor, like a leak.
  for i in 0..2 {
    day = "2027-0{i + 1}-{seller.id.zero_pad(2)}"
    _ = deliver(seller, buyer, "{name}{i}", day, 60, 4)
    _ = invoice(seller, "{name}{i}", [("{name}{i}", :fixed, 60, 180)])
  }

  first_day = "2027-01-{seller.id.zero_pad(2)}"
  mistake = created(submit(seller, buyer, "{name} mistake", first_day, 6, second_delivery: false))
  expect set_filled(coordinator(), mistake, false).status() == 204
  void(mistake)
  expect correct_price(coordinator(), seller, first_day, 4.5).status() == 204
  enter_temperatures("2027-01-01", "2027-01-02", 30)
  estimate(buyer, Volume(800 + buyer.id))
  for i in 0..2 {
    day = "2027-0{i + 1}-{buyer.id.zero_pad(2)}"
    read_gauge(buyer, day, 50)
    buy_outside(buyer, day, 70, filled: false)
  }

  for list in ["/members/{buyer.id}/gauge", "/members/{buyer.id}/outside"] {
    _ = buyer.client.get("{list}?after={buyer.client.get("{list}?limit=1").text_at("next")}")
  }

  lists = [
    "/accounts",
    "/contract-lines",
    "/tickets",
    "/ledger",
    "/invoices",
    "/uninvoiced",
    "/dealers/{seller.id}/prices",
  ]
  for list in lists {
    _ = seller.client.get("{list}?after={seller.client.get("{list}?limit=1").text_at("next")}")
  }

  Customer {
    people: [seller.client, buyer.client],
    staff: [coordinator()],
    staff_only: [
      "POST /accounts/*",
      "POST /contract-lines/*",
      "POST /tickets/:id/void",
      "PUT /tickets/:id/filled",
      "PUT /dealers/*",
      "/temperatures",
    ],
    never_changes: [
      ([seller.client, buyer.client], "select id from ticket where is_void"),
      ([seller.client, buyer.client], "select id, filled from ticket where id <= {mistake}"),
    ],
    refused: [
      (seller.client, "/members/*"),
      (buyer.client, "POST PUT /* except /members/*"),
      (buyer.client, "/invoices/*"),
      (buyer.client, "/uninvoiced"),
    ],
  }
}

// This finds each route by itself, including any that's added later.
test "each route keeps one member and dealer apart from another" {
  set_time_limit(10m)

  // A day isn't anyone's id. Each member may record it under their own path.
  access_test.run(
    with_server,
    set_up_customer,
    [
      :shared_input("PUT /members/:id/gauge/:day", "day"),
      :shared_input("PUT /members/:id/outside/:day", "day"),
    ],
    read_rows: test_db.rows,
  )
}

test "no request breaks a rule or gets a 500" (seed: request_search.Seed) {
  set_time_limit(10m)
  request_search.run(with_server, seed, set_up_customer)
}

// What the scenes share. They run the real server beside an empty database, on a simulated network
// and a clock that starts on 2027-03-01.
import json
import keys { FakeKeys }
import tasks
import time { Date }
import server/scenarios { Reply, TestClient, as_user, move_clock }
import ../../reconcile { Item }
import ../../split { Basis }
import ../../units { UsdPerGallon, Usd, Volume }
import ../../weather { Fahrenheit, Temperature }

// ## People

const admin_token: Str = "the admin's token for tests"

// The test database accepts any client, so its password is empty.
pub fn fake_keys() -> FakeKeys {
  FakeKeys.with_keys([("DATABASE_URL", "".bytes), ("ADMIN_TOKEN", admin_token.bytes)])
}

pub fn with_token(name: Str, token: Str) -> TestClient {
  as_user(name).with_header("authorization", "Bearer {token}")
}

pub fn coordinator() -> TestClient { with_token("admin", admin_token) }

pub data Person { id: Int, client: TestClient }

pub fn add_person(name: Str, role: Str) -> Person {
  body = json.object().put("name", name).put("role", role).finish()
  id = coordinator().post("/accounts", body).int_at("id")
  token = coordinator().post("/accounts/{id}/token", "").text_at("token")
  Person { id, client: with_token(name, token) }
}

pub fn member(name: Str) -> Person { add_person(name, "member") }
pub fn dealer(name: Str) -> Person { add_person(name, "dealer") }

// ## Requests and replies

pub fn created(reply: Reply) -> Int {
  expect reply.status() == 201
  reply.int_at("id")
}

// Its status and its code, as in "400 bad_dates".
pub fn refusal(reply: Reply) -> Text { "{reply.status()} {reply.text_at("code")}" }

// The named fields of each item in a list, with spaces between them.
pub fn listed(reply: Reply, list: Str, fields: [Str]) -> List<Text> {
  List.filled_by(reply.int_at("{list}.size"), i => {
    fields.map(field => reply.json_at("{list}.{i}.{field}").replace("\"", "")).join(" ")
  })
}

// Sends `count` requests at once, with delays that let them overtake each other. A transaction that
// stalls is rolled back, and its 503 asks the client to send it again, so this does.
pub fn send_crossing(count: Int, send: concurrent fn(Int) -> Reply) -> List<Reply> {
  first = simulate(only: [:slow], () => tasks.map_index(count, i => send(i)))
  List.filled_by(count, i => if first[i].status() == 503 { send(i) } else { first[i] })
}

// ## Lines and prices

pub fn add_line(
  buyer: Person,
  seller: Person,
  kind: Str,
  gallons: Volume,
  price: UsdPerGallon,
  starts_on: Str = "2026-10-01",
  ends_on: Str = "2027-04-30",
) -> Reply {
  body = json.object()
    .put("member_id", buyer.id)
    .put("dealer_id", seller.id)
    .put("kind", kind)
    .put("gallons", gallons)
    .put("price", price)
    .put("starts_on", starts_on)
    .put("ends_on", ends_on)
  coordinator().post("/contract-lines", body.finish())
}

pub fn post_price(seller: Person, day: Str, price: UsdPerGallon) -> Reply {
  seller.client.post("/prices", json.object().put("day", day).put("price", price).finish())
}

pub fn correct_price(by: TestClient, seller: Person, day: Str, price: UsdPerGallon) -> Reply {
  by.put("/dealers/{seller.id}/prices/{day}", json.object().put("price", price).finish())
}

pub const priced_days: List<Text> = ["2027-01-05", "2027-01-20", "2027-02-05"]

pub fn post_three_prices(seller: Person) {
  for i, price in [UsdPerGallon(4), 3.25, 5] {
    expect post_price(seller, priced_days[i], price).status() == 201
  }
}

// ## Tickets and the ledger

pub fn submit(
  seller: Person,
  buyer: Person,
  number: Str,
  day: Str,
  gallons: Volume,
  second_delivery: Bool? = none,
  filled: Bool? = none,
) -> Reply {
  var body = json.object()
    .put("number", number)
    .put("member_id", buyer.id)
    .put("delivered_on", day)
    .put("gallons", gallons)
  if second_delivery is some(flag) { body = body.put("second_delivery", flag) }
  if filled is some(flag) { body = body.put("filled", flag) }
  seller.client.post("/tickets", body.finish())
}

// Posts the day's price, unless it's already that. Then submits the ticket, and returns its id.
pub fn deliver(
  seller: Person,
  buyer: Person,
  number: Str,
  day: Str,
  gallons: Volume,
  price: UsdPerGallon = 4,
  filled: Bool? = none,
) -> Int {
  if post_price(seller, day, price).status() != 201 {
    posted = listed(seller.client.get("/dealers/{seller.id}/prices"), "items", ["day", "price"])
    expect posted.has("{day} {price}")
  }

  created(submit(seller, buyer, number, day, gallons, filled: filled))
}

pub fn void(ticket: Int) {
  expect coordinator().post("/tickets/{ticket}/void", "").status() == 204
}

pub fn set_filled(by: TestClient, ticket: Int, filled: Bool) -> Reply {
  by.put("/tickets/{ticket}/filled", json.object().put("filled", filled).finish())
}

pub fn split_of(ticket: Int) -> List<Text> {
  listed(coordinator().get("/tickets/{ticket}"), "split", ["basis", "gallons", "price", "amount"])
}

pub fn ledger_of(buyer: Person) -> List<Text> {
  listed(buyer.client.get("/ledger"), "items", ["ticket_id", "reason", "kind", "amount"])
}

pub fn total_of(buyer: Person) -> Text { buyer.client.get("/ledger").json_at("total") }

// ## Members with contracts

// Ann has 100 gallons from Acme at $3.00, and another 100 capped at $3.50.
pub fn ann_and_acme() -> (Person, Person) {
  (ann, acme) = (member("ann"), dealer("acme"))
  _ = created(add_line(ann, acme, "fixed", 100, 3))
  _ = created(add_line(ann, acme, "capped", 100, 3.5))
  (ann, acme)
}

// A ticket's day and gallons.
pub type Fill = (Text, Volume)

// In even weather, that's 5 gallons a day.
pub const three_fills: List<Fill> = [("2026-11-07", 150), ("2026-12-07", 150), ("2027-01-06", 150)]

// So is this, for a scene that stays in March.
pub const fills_to_february: List<Fill> = [("2027-01-11", 100), ("2027-02-10", 150)]

// A new member, who has a line of that many gallons fixed at $3.50, and has had those fills.
pub fn member_with(name: Str, seller: Person, gallons: Volume, fills: [Fill] = []) -> Person {
  buyer = member(name)
  _ = created(add_line(buyer, seller, "fixed", gallons, 3.5))
  for i, (day, delivered) in fills { _ = deliver(seller, buyer, "{name}{i + 1}", day, delivered) }
  buyer
}

// ## Invoices

pub fn send_invoice(seller: Person, number: Str, items: [Item]) -> Reply {
  total = items.sum(item => item.amount)
  body = json.object().put("number", number).put("total", total).put("lines", items)
  seller.client.post("/invoices", body.finish())
}

pub fn invoice(seller: Person, number: Str, lines: [(Str, Basis, Volume, Usd)]) -> Reply {
  items = lines.map(((ticket, basis, gallons, amount)) => Item { ticket, basis, gallons, amount })
  send_invoice(seller, number, items)
}

pub fn verdict(reply: Reply) -> Text { reply.text_at("invoice.status") }

pub fn uninvoiced(client: TestClient) -> List<Text> {
  listed(client.get("/uninvoiced"), "items", ["ticket", "basis", "gallons", "amount"])
}

// ## The date and the weather

pub fn date(text: Str) -> Date { Date.parse(text) else panic("that's a date") }

pub fn enter_temperatures(first: Str, last: Str, mean_f: Fahrenheit) {
  days = date(first).through(date(last))
  body = json.object().put("readings", days.map(day => Temperature { day, mean_f })).finish()
  expect coordinator().post("/temperatures", body).status() == 204
}

pub fn move_to_january_7() { move_clock(-24h * 53) }

// It's January 7, and all winter is at one temperature.
pub fn in_january(mean_f: Fahrenheit = 35) {
  move_to_january_7()
  enter_temperatures("2026-10-01", "2027-03-20", mean_f)
}

// It's January 7, and every day from the start of last year to spring is at one temperature. At 35
// degrees, 30 days are too few to cover a member, and at 25 they're enough.
pub fn after_a_cold_year(mean_f: Fahrenheit = 35) {
  in_january(mean_f)
  enter_temperatures("2026-01-01", "2026-09-30", mean_f)
}

// ## What's recorded about a tank

// It has a place more than a reading may.
pub type AnyPercent = Decimal(2)

pub fn put_reading(owner: Person, day: Str, percent: AnyPercent, tank: Volume = 250) -> Reply {
  body = json.object().put("tank_gallons", tank).put("percent", percent).finish()
  owner.client.put("/members/{owner.id}/gauge/{day}", body)
}

pub fn read_gauge(owner: Person, day: Str, percent: AnyPercent, tank: Volume = 250) {
  expect put_reading(owner, day, percent, tank).status() == 204
}

pub fn put_outside(owner: Person, day: Str, gallons: Volume, filled: Bool? = none) -> Reply {
  var body = json.object().put("gallons", gallons)
  if filled is some(flag) { body = body.put("filled", flag) }
  owner.client.put("/members/{owner.id}/outside/{day}", body.finish())
}

pub fn buy_outside(owner: Person, day: Str, gallons: Volume, filled: Bool? = none) {
  expect put_outside(owner, day, gallons, filled).status() == 204
}

pub fn put_estimate(owner: Person, yearly_gallons: Volume) -> Reply {
  body = json.object().put("yearly_gallons", yearly_gallons).finish()
  owner.client.put("/members/{owner.id}/estimate", body)
}

pub fn estimate(owner: Person, yearly_gallons: Volume) {
  expect put_estimate(owner, yearly_gallons).status() == 204
}

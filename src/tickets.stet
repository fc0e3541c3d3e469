// Dealers submit delivery tickets, and each party can see how they were split.
import error
import json { Json }
import sql { Row }
import time { Date }
import server/db { Page, Tx }
import server/http { Created }
import server/row
import server/row_ids { Id }
import server/verbs { Verbs }
import ./access { Book, Dealer, Tickets, User }
import ./billing { Cause }
import ./lists { OfMember, Paging }
import ./numbers { Number }
import ./prices
import ./refusals
import ./split { Charge, Line }
import ./units { Gallons, Usd }

pub fn add_routes(edit router: http.Router<Text>) {
  router.change("POST /tickets", submit)
  router.query("GET /tickets", list_tickets)
  router.query("GET /tickets/:id", show)
}

// For one member and one dealer. It's a century of monthly deliveries, and more.
const max_tickets = 2_000

// How far a new ticket's day may be before a line's first day, or after its last.
const max_days_outside = 365

// `second_delivery` says that the truck came twice that day, with the same gallons. `filled` is
// false for a part fill.
data NewTicket is Json {
  number: Number,
  member_id: Int,
  delivered_on: Date,
  gallons: Gallons,
  second_delivery: Bool = false,
  filled: Bool = true,
}

data Ticket is Row {
  id: Id<Tickets>,
  number: Text,
  member_id: Int,
  dealer_id: Int,
  delivered_on: Date,
  gallons: Gallons,
  filled: Bool,
  is_void: Bool,
}

data TicketView is Json {
  id: Id<Tickets>,
  number: Text,
  member_id: Int,
  dealer_id: Int,
  delivered_on: Date,
  gallons: Gallons,
  filled: Bool,
  is_void: Bool,
  amount: Usd,
  split: List<Charge>,
}

// ## Submitting

fn submit(dealer: Dealer, edit tx: Tx, new: NewTicket) -> Created<TicketView> {
  ticket = save_or_refuse(edit tx, dealer, new)

  // If it changes what another ticket costs, it was delivered before that one, so it's late.
  book = Book { member_id: new.member_id, dealer_id: dealer.id }
  billing.rebill(edit tx, book, Cause { reason: :late_ticket, id: ticket.id.value })
  Created(show(dealer.user(), edit tx, ticket.id))
}

// Every refusal of a well-formed ticket is here, and the dealer gets the first that applies.
fn save_or_refuse(edit tx: Tx, dealer: Dealer, new: NewTicket) -> Ticket {
  error.check(
    new.delivered_on <= time.date(Clock.now()),
    "That day hasn't come yet.",
    code: "future_delivery",
  )

  // Otherwise any dealer could bill any member, or a former one for good.
  lines = standing_lines(edit tx, dealer, new.member_id)
  error.check(not lines.is_empty(), "That member has no contract with you.", code: "unknown_member")
  error.check(
    lines.any(line => is_near(line, new.delivered_on)),
    "That day is over {max_days_outside} days outside each of that member's lines with you.",
    code: "outside_contract",
  )

  if not prices.is_posted(edit tx, dealer, new.delivered_on) {
    fail error.conflict("Post that day's price first.", code: "no_price")
  }

  if ticket_count(edit tx, dealer, new.member_id) >= max_tickets {
    fail error.conflict("That member has too many tickets.", code: "quota")
  }

  ticket = insert(edit tx, dealer, new)
    else fail error.conflict("That ticket was already submitted.", code: "duplicate_ticket")

  // This follows the insert, since that's what finds a repeated number. A ticket that's just sent
  // again also repeats its own member, day and gallons, and its dealer mustn't be told to mark it
  // as a second delivery. Failing here rolls the insert back.
  if not new.second_delivery and number_of_oldest_alike(edit tx, dealer, ticket) is some(number) {
    fail refusals.naming_ticket(
      error.conflict(code: "possible_duplicate"),
      `Ticket {ticket} has that member, day and gallons. If the truck came twice, set second_delivery.`,
      number,
    )
  }

  ticket
}

fn standing_lines(edit tx: Tx, dealer: Dealer, member_id: Int) -> List<Line> {
  tx.all<Line>(
    "select * from {access.lines(dealer.user())} where member_id = {member_id} and not is_canceled"
  )
}

fn is_near(line: Line, day: Date) -> Bool {
  time.days_between(day, line.starts_on) <= max_days_outside
    and time.days_between(line.ends_on, day) <= max_days_outside
}

// Void tickets count too.
fn ticket_count(edit tx: Tx, dealer: Dealer, member_id: Int) -> Int {
  row.required(
    tx.one<Int>(
      "select count(*) from {access.tickets(dealer.user())} where member_id = {member_id}"
    )
  )
}

// Returns none if the dealer has a ticket with that number that isn't void.
fn insert(edit tx: Tx, dealer: Dealer, new: NewTicket) -> Ticket? {
  tx.execute_one<Ticket>("""
    insert into {access.own_tickets(dealer)}
      (dealer_id, member_id, number, delivered_on, gallons, is_second_delivery, filled)
    values ({dealer.id}, {new.member_id}, {new.number}, {new.delivered_on}, {new.gallons},
      {new.second_delivery}, {new.filled})
    on conflict do nothing returning *
    """)
}

fn number_of_oldest_alike(edit tx: Tx, dealer: Dealer, ticket: Ticket) -> Text? {
  tx.one<Text>("""
    select number from {access.tickets(dealer.user())}
    where member_id = {ticket.member_id} and delivered_on = {ticket.delivered_on}
      and gallons = {ticket.gallons} and not is_void and id <> {ticket.id}
    order by id limit 1
    """)
}

// ## Reading

fn list_tickets(user: User, edit tx: Tx, filter: OfMember, paging: Paging) -> Page<TicketView> {
  page = tx.page<Ticket>(filter.narrow(access.tickets(user)), "delivered_on, id", paging.page())
  Page { items: with_splits(edit tx, user, page.items), next: page.next }
}

fn show(user: User, edit tx: Tx, id: Id<Tickets>) -> TicketView {
  ticket = error.found(tx.find<Ticket>(access.tickets(user), id))
  with_splits(edit tx, user, [ticket])[0]
}

data TicketCharge is Row { ticket_id: Id<Tickets>, charge: Charge }

fn with_splits(edit tx: Tx, user: User, tickets: [Ticket]) -> List<TicketView> {
  ids = tickets.map(ticket => ticket.id.value)
  rows = tx.all<TicketCharge>(
    "select * from {access.portions(user)} where ticket_id = any({ids}) order by position"
  )

  tickets.map(ticket => {
    Ticket { id, number, member_id, dealer_id, delivered_on, gallons, filled, is_void } = ticket
    charges = rows.filter(saved => saved.ticket_id == id).map(saved => saved.charge)
    amount = charges.sum(charge => charge.amount)
    TicketView {
      id,
      number,
      member_id,
      dealer_id,
      delivered_on,
      gallons,
      filled,
      is_void,
      amount,
      split: charges,
    }
  })
}

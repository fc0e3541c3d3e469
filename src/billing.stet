// Keeps the saved split and the ledger in step with the tickets, lines and prices that they follow
// from.
import json { Json }
import sql { Row }
import time { Date }
import server/db { Tx }
import ./access { Book, BookRows }
import ./charges { BillableTicket }
import ./split { Charge, Line }
import ./units { Gallons, Price, Usd }

// `billed` is the total of its entries so far, or none if it's new.
data Ticket is Row {
  id: Int,
  number: Text,
  delivered_on: Date,
  gallons: Gallons,
  is_void: Bool,
  day_price: Price,
  billed: Usd?,
}

fn Ticket.billable(self) -> BillableTicket {
  BillableTicket { number: @number, day: @delivered_on, gallons: @gallons, day_price: @day_price }
}

data SavedCharge is Row {
  member_id: Int,
  dealer_id: Int,
  ticket_id: Int,
  position: Int,
  charge: Charge,
}

pub type EntryKind = charge | credit
pub EntryKind is Json
pub EntryKind is Row

pub type Reason =
  | delivery
  | late_ticket
  | ticket_voided
  | line_added
  | line_canceled
  | price_corrected

pub Reason is Json
pub Reason is Row

// What changed in a book, and the id of that ticket or line.
pub data Cause { reason: Reason, id: Int? }

// A credit's amount is negative. `ticket_total` is what the ticket comes to after this entry.
pub data Entry is Json, Row {
  member_id: Int,
  dealer_id: Int,
  ticket_id: Int,
  kind: EntryKind,
  amount: Usd,
  ticket_total: Usd,
  reason: Reason,
  cause_id: Int?,
}

// Splits all of a book's tickets afresh, so that the order in which they arrived can't matter. Call
// it in the same transaction as any change to the book.
pub fn rebill(edit tx: Tx, book: Book, cause: Cause) {
  BookRows { lines, tickets, prices, portions, entries } = access.for_billing(book)
  in_order = tx.all<Ticket>("""
    select id, number, delivered_on, gallons, is_void,
      (select price from {prices} where day = ticket.delivered_on) as day_price,
      (select sum(amount) from {entries} where ticket_id = ticket.id) as billed
    from {tickets} order by delivered_on, number
    """)
  standing = tx.all<Line>("select * from {lines} where not is_canceled")
  live = in_order.filter(ticket => not ticket.is_void)
  due = charges.by_number(standing, live.map(ticket => ticket.billable()))
  saved =
    tx.all<SavedCharge>("select * from {portions} order by position").group_by(row => row.ticket_id)

  for ticket in in_order {
    // A void ticket has no charges, though another may have its number. A new one has none saved.
    owed = if ticket.is_void { [] } else { due.get(ticket.number) else panic("it was just priced") }
    if (saved.get(ticket.id) else []).map(row => row.charge) == owed { continue }

    tx.execute("delete from {portions} where ticket_id = {ticket.id}")
    _ = tx.insert_all(portions, List.filled_by(owed.size, position => SavedCharge {
      member_id: book.member_id,
      dealer_id: book.dealer_id,
      ticket_id: ticket.id,
      position,
      charge: owed[position],
    }))

    total = owed.sum(charge => charge.amount)
    if entry_for(book, ticket, total, cause) is some(entry) { tx.insert(entries, entry) }
  }
}

// Returns the entry that brings what's been billed for a ticket to `total`, if one is needed.
fn entry_for(book: Book, ticket: Ticket, total: Usd, cause: Cause) -> Entry? {
  claim (result is none) == (ticket.billed == some(total))
  claim if result is some(entry) {
    (ticket.billed else 0) + entry.amount == total
      and entry.ticket_total == total
      and entry.ticket_id == ticket.id
      and entry.member_id == book.member_id
      and entry.dealer_id == book.dealer_id
      and (entry.kind == :credit) == (entry.amount < 0)
  }

  // A ticket's first entry is for its delivery. A later one says what changed, and is never for $0.
  claim if result is some(entry) {
    if ticket.billed is none {
      entry.reason == :delivery and entry.cause_id is none
    } else {
      entry.reason == cause.reason and entry.cause_id == cause.id and entry.amount != 0
    }
  }

  if ticket.billed == some(total) { return none }
  amount = total - (ticket.billed else 0)
  why = if ticket.billed is none { Cause { reason: :delivery, id: none } } else { cause }
  Entry {
    member_id: book.member_id,
    dealer_id: book.dealer_id,
    ticket_id: ticket.id,
    kind: if amount < 0 { :credit } else { :charge },
    amount,
    ticket_total: total,
    reason: why.reason,
    cause_id: why.id,
  }
}

// Keeps the saved split in step with the tickets, lines and prices that it follows from.
import sql { Row }
import time { Date }
import server/db { Tx }
import ./access { Book, BookRows }
import ./split { Charge, Delivery, Line }
import ./units { Gallons, Price }

data Ticket is Row { id: Int, delivered_on: Date, gallons: Gallons, day_price: Price }

data SavedCharge is Row {
  member_id: Int,
  dealer_id: Int,
  ticket_id: Int,
  position: Int,
  charge: Charge,
}

// Splits all of a book's tickets afresh, so that the order in which they arrived can't matter. Call
// it in the same transaction as any change to the book.
pub fn rebill(edit tx: Tx, book: Book) {
  BookRows { lines, tickets, prices, portions } = access.for_billing(book)
  in_order = tx.all<Ticket>("""
    select id, delivered_on, gallons,
      (select price from {prices} where day = ticket.delivered_on) as day_price
    from {tickets} order by delivered_on, number
    """)
  splits = split.split(
    tx.all<Line>("select * from {lines}"),
    in_order.map(ticket => Delivery { day: ticket.delivered_on, gallons: ticket.gallons }),
  )
  saved =
    tx.all<SavedCharge>("select * from {portions} order by position").group_by(row => row.ticket_id)

  for i, ticket in in_order {
    charges = splits[i].map(portion => portion.charge(ticket.day_price))
    if saved.get(ticket.id) is some(rows) and rows.map(row => row.charge) == charges { continue }

    tx.execute("delete from {portions} where ticket_id = {ticket.id}")
    _ = tx.insert_all(portions, List.filled_by(charges.size, position => SavedCharge {
      member_id: book.member_id,
      dealer_id: book.dealer_id,
      ticket_id: ticket.id,
      position,
      charge: charges[position],
    }))
  }
}

// Mistakes are put right by new ledger entries. Nothing is deleted.
import error
import json { Json }
import time { Date }
import server/db { Tx }
import server/http
import server/verbs { Verbs }
import ./access { Book, Coordinator }
import ./billing { Cause }
import ./units { Price }

pub fn add_routes(edit router: http.Router<Text>) {
  router.change("POST /tickets/:id/void", void_ticket)
  router.change("PUT /tickets/:id/filled", correct_filled)
  router.change("POST /contract-lines/:id/cancel", cancel_line)
  router.change("PUT /dealers/:dealer_id/prices/:day", correct_price)
}

// Its gallons go back to the member's lines, and its number is free for a corrected ticket.
fn void_ticket(by: Coordinator, edit tx: Tx, id: Int) {
  book = error.found(
    tx.execute_one<Book>(
      "update {access.all_tickets(by)} set is_void = true where id = {id} returning *"
    )
  )
  billing.rebill(edit tx, book, Cause { reason: :ticket_voided, id })
}

data NewFilled is Json { filled: Bool }

// Only the forecast reads it, so there's nothing to rebill.
fn correct_filled(by: Coordinator, edit tx: Tx, id: Int, new: NewFilled) {
  tx.must_change("update {access.all_tickets(by)} set filled = {new.filled} where id = {id}")
}

// This is for a line that was entered wrongly, so it's as if the line had never been there.
fn cancel_line(by: Coordinator, edit tx: Tx, id: Int) {
  book = error.found(
    tx.execute_one<Book>(
      "update {access.all_lines(by)} set is_canceled = true where id = {id} returning *"
    )
  )
  billing.rebill(edit tx, book, Cause { reason: :line_canceled, id })
}

data NewPrice is Json { price: Price }

fn correct_price(by: Coordinator, edit tx: Tx, dealer_id: Int, day: Date, new: NewPrice) {
  tx.must_change("""
    update {access.all_prices(by)} set price = {new.price}
    where dealer_id = {dealer_id} and day = {day}
    """)
  books = tx.all<Book>("""
    select distinct member_id, dealer_id from {access.tickets(access.as_user(by))}
    where dealer_id = {dealer_id} and delivered_on = {day} order by member_id
    """)
  for book in books {
    billing.rebill(edit tx, book, Cause { reason: :price_corrected, id: none })
  }
}

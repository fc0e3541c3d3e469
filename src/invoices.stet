// Dealers submit invoices, and each is accepted or disputed at once. A disputed one is kept for the
// coordinator to see, but counts for nothing, so its dealer can send it again.
import error
import json { Json }
import sql { Row }
import server/db { Page, Tx }
import server/http { Created }
import server/row
import server/row_ids { Id }
import server/verbs { Verbs }
import ./access { Dealer, Invoices, User }
import ./lists { Paging }
import ./numbers { Number, SavedNumber }
import ./reconcile { Difference, Item }
import ./refusals
import ./split { Basis }
import ./units { Usd, Volume }

pub fn add_routes(edit router: http.Router<Text>) {
  router.change("POST /invoices", submit)
  router.read("GET /invoices", list_invoices)
  router.query("GET /invoices/:id", show)
  router.read("GET /uninvoiced", list_uninvoiced)
}

type LineGallons = Volume where -1_000_000 <= it <= 1_000_000
type LineAmount = Usd where -1_000_000_000 <= it <= 1_000_000_000
data NewLine is Json { ticket: SavedNumber, basis: Basis, gallons: LineGallons, amount: LineAmount }
type NewLines = List<NewLine> where 1 <= it.size <= 500
data NewInvoice is Json { number: Number, total: Usd, lines: NewLines }

type Status = accepted | disputed
Status is Json
Status is Row

data Invoice is Json, Row {
  id: Id<Invoices>,
  dealer_id: Int,
  number: Text,
  total: Usd,
  status: Status,
  submitted_at: Moment,
}

data Checked is Json { invoice: Invoice, lines: List<Item>, differences: List<Difference> }

Checked is row_ids.Searchable {
  skip lines
  skip differences
}

data DealerItem is Row { dealer_id: Int, item: Item }
data SavedLine is Row { invoice_id: Int, dealer_id: Int, item: Item }
data SavedDifference is Row { invoice_id: Int, dealer_id: Int, difference: Difference }

fn split_items(user: User) -> sql.Rows<DealerItem> {
  """
    select ticket.dealer_id, ticket.number as ticket, portion.basis, portion.gallons, portion.amount
    from {access.tickets(user)} join {access.portions(user)} on portion.ticket_id = ticket.id
    """
}

fn invoiced_items(user: User) -> sql.Rows<DealerItem> {
  """
    select line.dealer_id, line.ticket, line.basis, line.gallons, line.amount
    from {access.invoice_lines(user)} line join {access.invoices(user)} on invoice.id = line.invoice_id
    where invoice.status = 'accepted'
    """
}

fn submit(dealer: Dealer, edit tx: Tx, new: NewInvoice) -> Created<Checked> {
  adds_up = new.total == new.lines.sum(line => Usd(line.amount))
  error.check(adds_up, "The total isn't the sum of the lines.", code: "bad_total")
  own = access.own_invoices(dealer)
  accepted =
    tx.one<Int>("select id from {own.invoices} where number = {new.number} and status = 'accepted'")
  if accepted is not none {
    fail error.conflict("That invoice was already accepted.", code: "duplicate_invoice")
  }

  lines = new.lines.map(line => Item {
    ticket: line.ticket,
    basis: line.basis,
    gallons: line.gallons,
    amount: line.amount,
  })

  differences = find_differences(edit tx, dealer.user(), lines)
  status: Status = if differences.is_empty() { :accepted } else { :disputed }
  if status == :accepted
      and reconcile.credit_left_out(lines, credits_owed(edit tx, dealer.user())) is some(number) {
    fail refusals.naming_ticket(
      error.conflict(code: "credit_owed"),
      `You owe a credit on ticket {ticket}. Add it to this invoice, or invoice it first.`,
      number,
    )
  }

  invoice = row.required(tx.execute_one<Invoice>("""
    insert into {own.invoices} (dealer_id, number, total, status)
    values ({dealer.id}, {new.number}, {new.total}, {status}) returning *
    """))

  (invoice_id, dealer_id) = (invoice.id.value, dealer.id)
  _ = tx.insert_all(own.lines, lines.map(item => SavedLine { invoice_id, dealer_id, item }))
  _ = tx.insert_all(own.differences, differences.map(difference => SavedDifference {
    invoice_id,
    dealer_id,
    difference,
  }))

  Created(Checked { invoice, lines, differences })
}

fn find_differences(edit tx: Tx, dealer: User, billed: [Item]) -> List<Difference> {
  numbers = billed.map(item => item.ticket)
  reconcile.differences(
    billed,
    tx.all<Item>("select * from {invoiced_items(dealer)} item where ticket = any({numbers})"),
    tx.all<Item>("select * from {split_items(dealer)} item where ticket = any({numbers})"),
  )
}

// The numbers for which accepted invoices have billed more than they now cost. Each was settled in
// full when it was invoiced, so only those that have a credit in the ledger need adding up.
fn credits_owed(edit tx: Tx, dealer: User) -> Set<Text> {
  Set.of(tx.all<Text>("""
    select ticket from (
      select ticket, amount from {invoiced_items(dealer)} invoiced
      union all
      select ticket, -amount from {split_items(dealer)} due
    ) item
    where item.ticket = any(array(
      select ticket.number
      from {access.entries(dealer)} join {access.tickets(dealer)} on ticket.id = entry.ticket_id
      where entry.kind = 'credit'))
    group by ticket having sum(amount) > 0 order by ticket
    """))
}

data Filter is http.Query { status: Status? = none }

fn list_invoices(user: User, filter: Filter, paging: Paging) -> Page<Invoice> {
  var rows = access.invoices(user)
  if filter.status is some(status) { rows = rows.where("status = {status}") }
  db.page<Invoice>(rows, "id", paging.page())
}

fn show(user: User, edit tx: Tx, id: Id<Invoices>) -> Checked {
  Checked {
    invoice: error.found(tx.find<Invoice>(access.invoices(user), id)),
    lines: tx.all<Item>(
      "select * from {access.invoice_lines(user)} where invoice_id = {id} order by id"
    ),
    differences: tx.all<Difference>(
      "select * from {access.invoice_differences(user)} where invoice_id = {id} order by id"
    ),
  }
}

data Uninvoiced is Json, Row {
  dealer_id: Int,
  ticket: Text,
  basis: Basis,
  gallons: Volume,
  amount: Usd,
}

// The lines that a correct invoice would have, including the credits that a dealer owes.
fn list_uninvoiced(user: User, paging: Paging) -> Page<Uninvoiced> {
  rows: sql.Rows<Uninvoiced> = """
    select dealer_id, ticket, basis, sum(gallons) as gallons, sum(amount) as amount
    from (
      select dealer_id, ticket, basis, gallons, amount from {split_items(user)} due
      union all
      select dealer_id, ticket, basis, -gallons, -amount from {invoiced_items(user)} invoiced
    ) item
    group by dealer_id, ticket, basis
    having sum(gallons) <> 0 or sum(amount) <> 0
    """
  db.page<Uninvoiced>(rows, "dealer_id, ticket, basis", paging.page())
}

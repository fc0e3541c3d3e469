// Who is calling, and which rows they may reach. A statement can't name a table, and has to take
// its rows from one of these functions.

import error
import json { Json }
import keys
import sql { Row }
import time { Date }
import server/auth
import server/db { Tx }
import server/http { SignedIn, Staff }
import server/row_ids
import server/tables
import server/verbs { NoDatabase }

// ## Callers

// In order of rank, since the library knows a role by its number.
pub type Role = member | dealer | coordinator
pub Role is Json
pub Role is Row

// The first migration adds this account, which is a coordinator.
pub const admin_id = 1

data TokenOwner is Row { id: Int, role: Role }

// The admin's token is a setting. Every other is stored, as its hash.
pub fn sign_in(request: http.SignInRequest, admin_token: keys.Key) -> auth.SignIn<Text> {
  proof = auth.verify_key("ADMIN_TOKEN", request.bearer(), admin_token) catch e {
    return auth.key_unavailable(e)
  }

  if proof is not none {
    return auth.by_proof_lookup(proof, _ => :found("{admin_id}", Int(Role.coordinator)))
  }

  auth.by_hash(request.bearer(), hash => {
    owner = Accounts.whole().find_by_token<TokenOwner>("token_hash", hash) else return :unknown
    :found("{owner.id}", Int(owner.role))
  })
}

pub type Coordinator = Staff<Text>

// Anyone who is signed in. Their role decides which rows they see.
pub check User { id: Int, role: Role }

pub User is verbs.Caller<Text> {
  checks = []
  fn admit(take by: SignedIn<Text>, _: (), edit _tx: NoDatabase) -> User {
    User { id: account_id(by.id), role: Role.all[by.role] }
  }
}

pub check Dealer { pub readonly id: Int }

pub Dealer is verbs.Caller<Text> {
  checks = ["dealer"]
  fn admit(take by: SignedIn<Text>, _: (), edit _tx: NoDatabase) -> Dealer {
    if by.role != Int(Role.dealer) { fail error.forbidden("Only a dealer may do that.") }
    Dealer { id: account_id(by.id) }
  }
}

pub fn Dealer.user(self) -> User { User { id: @id, role: :dealer } }

// The member whose id is in the path, or a coordinator who acts for them.
pub check ForMember { pub readonly member_id: Int }

pub data MemberInPath { id: Int }

pub ForMember is verbs.Caller<Text> {
  checks = ["that member or a coordinator"]
  fn admit(take by: SignedIn<Text>, given: MemberInPath, edit tx: Tx) -> ForMember {
    if by.role == Int(Role.coordinator) {
      _ = error.found(
        tx.one<Int>("select id from {Accounts.rows()} where id = {given.id} and role = 'member'")
      )
    } else if by.role != Int(Role.member) or account_id(by.id) != given.id {
      fail error.forbidden("That's for the member and the coordinator.")
    }

    ForMember { member_id: given.id }
  }
}

pub fn as_user(by: Coordinator) -> User { User { id: account_id(by.id), role: :coordinator } }

fn account_id(caller: Str) -> Int {
  caller.to_int() else panic("sign_in names callers by number")
}

pub fn User.is_dealer(self) -> Bool { @role == :dealer }

// For a table with a member_id and a dealer_id. Each of them sees the row, as coordinators do.
fn User.is_party<T: sql.Named>(self) -> sql.Where<T> {
  match @role {
    :member => "member_id = {@id}"
    :dealer => "dealer_id = {@id}"
    :coordinator => "true"
  }
}

// ## Tables

pub type Accounts {}

Accounts is tables.Shared {
  name = "account"
  fixed = ["role"]
}

pub fn all_accounts(_: Coordinator) -> sql.Writable<Accounts, sql.Everyone> { Accounts.rows() }

// Members and dealers see their own account, and those of whoever they have a contract line with.
pub fn accounts(user: User) -> sql.Rows<Accounts> {
  all = Accounts.rows().read_only()
  if user.role == :coordinator { return all }
  all.where("""
    id = {user.id} or id in (select unnest(array[line.member_id, line.dealer_id]) from {lines(user)} line)
    """)
}

// The members who are in a user's forecast. For a dealer, that's until their last line with it
// ends.
pub fn forecast_members(user: User, today: Date) -> sql.Rows<Accounts> {
  members = accounts(user).where("role = 'member'")
  if user.role != :dealer { return members }
  members.where("""
    id in (select line.member_id from {lines(user)} line where not line.is_canceled and line.ends_on >= {today})
    """)
}

pub type Lines {}

Lines is tables.Shared {
  name = "contract_line"
  fixed = ["member_id", "dealer_id"]
}

pub fn lines(user: User) -> sql.Rows<Lines> {
  Lines.rows().where(user.is_party<Lines>()).read_only()
}

pub fn all_lines(_: Coordinator) -> sql.Writable<Lines, sql.Everyone> { Lines.rows() }

pub type Prices {}

Prices is tables.Shared {
  name = "day_price"
  fixed = ["dealer_id", "day"]
}

// A dealer sees its own prices, and a member those of their dealers.
pub fn prices(user: User) -> sql.Rows<Prices> {
  Prices.rows().where("dealer_id in (select known.id from {accounts(user)} known)").read_only()
}

pub fn all_prices(_: Coordinator) -> sql.Writable<Prices, sql.Everyone> { Prices.rows() }

pub fn own_prices(dealer: Dealer) -> sql.Writable<Prices, sql.Everyone> {
  Prices.rows().restrict_to("dealer_id = {dealer.id}")
}

pub type Tickets {}

Tickets is tables.Shared {
  name = "ticket"
  fixed = ["member_id", "dealer_id", "number", "delivered_on", "gallons", "is_second_delivery"]
}

pub Tickets is row_ids.Table {
  Key = Int
  fn column() -> row_ids.Column { Tickets.whole().ids_in("id") }
}

pub fn tickets(user: User) -> sql.Rows<Tickets> {
  Tickets.rows().where(user.is_party<Tickets>()).read_only()
}

pub fn own_tickets(dealer: Dealer) -> sql.Writable<Tickets, sql.Everyone> {
  Tickets.rows().restrict_to("dealer_id = {dealer.id}")
}

pub fn all_tickets(_: Coordinator) -> sql.Writable<Tickets, sql.Everyone> { Tickets.rows() }

pub type Portions {}
Portions is tables.Shared { name = "portion" }

pub fn portions(user: User) -> sql.Rows<Portions> {
  Portions.rows().where(user.is_party<Portions>()).read_only()
}

pub type Entries {}
Entries is tables.Shared { name = "entry" }

pub fn entries(user: User) -> sql.Rows<Entries> {
  Entries.rows().where(user.is_party<Entries>()).read_only()
}

pub type Temperatures {}
Temperatures is tables.Shared { name = "temperature" }

pub fn temperatures(_: Coordinator) -> sql.Writable<Temperatures, sql.Everyone> {
  Temperatures.rows()
}

// Everyone's forecast rests on these, so package.stet lets only forecast.stet use this.
pub fn temperatures_for_forecast() -> sql.Rows<Temperatures> { Temperatures.rows().read_only() }

// ## Tanks

fn of_member<T: tables.Shared>(by: ForMember) -> sql.Writable<T, sql.Everyone> {
  T.rows().restrict_to("member_id = {by.member_id}")
}

// A dealer gets no rows, since even a figure that's worked out from them would give them away.
fn of_tanks_seen_by<T: tables.Shared>(user: User) -> sql.Rows<T> {
  all = T.rows().read_only()
  match user.role {
    :member => all.where("member_id = {user.id}")
    :dealer => all.where("false")
    :coordinator => all
  }
}

pub type Readings {}

Readings is tables.Shared {
  name = "gauge_reading"
  fixed = ["member_id", "day"]
}

pub fn own_readings(by: ForMember) -> sql.Writable<Readings, sql.Everyone> {
  of_member<Readings>(by)
}

pub fn readings(user: User) -> sql.Rows<Readings> { of_tanks_seen_by<Readings>(user) }

pub type OutsideOil {}

OutsideOil is tables.Shared {
  name = "outside_oil"
  fixed = ["member_id", "day"]
}

pub fn own_outside_oil(by: ForMember) -> sql.Writable<OutsideOil, sql.Everyone> {
  of_member<OutsideOil>(by)
}

pub fn outside_oil(user: User) -> sql.Rows<OutsideOil> { of_tanks_seen_by<OutsideOil>(user) }

pub type Estimates {}

Estimates is tables.Shared {
  name = "estimate"
  fixed = ["member_id"]
}

pub fn own_estimate(by: ForMember) -> sql.Writable<Estimates, sql.Everyone> {
  of_member<Estimates>(by)
}

pub fn estimates(user: User) -> sql.Rows<Estimates> { of_tanks_seen_by<Estimates>(user) }

// ## Invoices

pub type Invoices {}
Invoices is tables.Shared { name = "invoice" }

pub Invoices is row_ids.Table {
  Key = Int
  fn column() -> row_ids.Column { Invoices.whole().ids_in("id") }
}

pub type InvoiceLines {}
InvoiceLines is tables.Shared { name = "invoice_line" }

pub type InvoiceDifferences {}
InvoiceDifferences is tables.Shared { name = "invoice_difference" }

// An invoice covers many members, so none of them may see it.
fn seen_by_dealer<T: tables.Shared>(user: User) -> sql.Rows<T> {
  if user.role == :member {
    fail error.forbidden("Invoices are for dealers and the coordinator.")
  }

  all = T.rows().read_only()
  if user.role == :coordinator { all } else { all.where("dealer_id = {user.id}") }
}

pub fn invoices(user: User) -> sql.Rows<Invoices> { seen_by_dealer<Invoices>(user) }
pub fn invoice_lines(user: User) -> sql.Rows<InvoiceLines> { seen_by_dealer<InvoiceLines>(user) }

pub fn invoice_differences(user: User) -> sql.Rows<InvoiceDifferences> {
  seen_by_dealer<InvoiceDifferences>(user)
}

pub data InvoiceRows {
  invoices: sql.Writable<Invoices, sql.Everyone>,
  lines: sql.Writable<InvoiceLines, sql.Everyone>,
  differences: sql.Writable<InvoiceDifferences, sql.Everyone>,
}

pub fn own_invoices(dealer: Dealer) -> InvoiceRows {
  InvoiceRows {
    invoices: Invoices.rows().restrict_to("dealer_id = {dealer.id}"),
    lines: InvoiceLines.rows().restrict_to("dealer_id = {dealer.id}"),
    differences: InvoiceDifferences.rows().restrict_to("dealer_id = {dealer.id}"),
  }
}

// ## Billing

// All of one member's business with one dealer. No book's split depends on another's.
pub data Book is Row { member_id: Int, dealer_id: Int }

pub data BookRows {
  lines: sql.Rows<Lines>,
  tickets: sql.Rows<Tickets>,
  prices: sql.Rows<Prices>,
  portions: sql.Writable<Portions, sql.Everyone>,
  entries: sql.Writable<Entries, sql.Everyone>,
}

// This takes no caller, so package.stet lets only billing.stet use it.
pub fn for_billing(book: Book) -> BookRows {
  BookRows {
    lines: Lines.rows().where(book.has<Lines>()).read_only(),
    tickets: Tickets.rows().where(book.has<Tickets>()).read_only(),
    prices: Prices.rows().where("dealer_id = {book.dealer_id}").read_only(),
    portions: Portions.rows().restrict_to(book.has<Portions>()),
    entries: Entries.rows().restrict_to(book.has<Entries>()),
  }
}

fn Book.has<T: sql.Named>(self) -> sql.Where<T> {
  "member_id = {@member_id} and dealer_id = {@dealer_id}"
}

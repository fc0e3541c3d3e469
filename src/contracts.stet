// The coordinator records the gallons that each member has locked in with a dealer.
import error
import json { Json }
import sql { Row }
import time { Date }
import server/db { Page, Tx }
import server/http { Created }
import server/row
import server/verbs { Verbs }
import ./access { Book, Coordinator, User }
import ./accounts
import ./billing { Cause }
import ./lists { OfMember, Paging }
import ./split { Kind }
import ./units { Gallons, Price, Volume }

pub fn add_routes(edit router: http.Router<Text>) {
  router.change("POST /contract-lines", add_line)
  router.read("GET /contract-lines", list_lines)
}

data NewLine is Json, Row {
  member_id: Int,
  dealer_id: Int,
  kind: Kind,
  gallons: Gallons,
  price: Price,
  starts_on: Date,
  ends_on: Date,
}

pub data LineView is Json, Row {
  id: Int,
  member_id: Int,
  dealer_id: Int,
  kind: Kind,
  gallons: Gallons,
  price: Price,
  starts_on: Date,
  ends_on: Date,
  is_canceled: Bool,
  gallons_left: Volume,
}

fn add_line(by: Coordinator, edit tx: Tx, new: NewLine) -> Created<LineView> {
  error.check(new.starts_on <= new.ends_on, "The line ends before it starts.", code: "bad_dates")
  user = access.as_user(by)
  error.check(
    accounts.has_role(edit tx, user, new.member_id, :member),
    "That isn't a member.",
    code: "unknown_member",
  )
  error.check(
    accounts.has_role(edit tx, user, new.dealer_id, :dealer),
    "That isn't a dealer.",
    code: "unknown_dealer",
  )

  id = row.required(tx.execute_one<Int>("""
    insert into {access.all_lines(by)} (member_id, dealer_id, kind, gallons, price, starts_on, ends_on)
    values ({new.member_id}, {new.dealer_id}, {new.kind}, {new.gallons}, {new.price},
      {new.starts_on}, {new.ends_on})
    returning id
    """))

  // Its dates may cover deliveries that have already been billed.
  book = Book { member_id: new.member_id, dealer_id: new.dealer_id }
  billing.rebill(edit tx, book, Cause { reason: :line_added, id })
  Created(row.required(tx.find<LineView>(with_gallons_left(user), id)))
}

fn list_lines(user: User, filter: OfMember, paging: Paging) -> Page<LineView> {
  db.page<LineView>(filter.narrow(with_gallons_left(user)), "id", paging.page())
}

pub fn with_gallons_left(user: User) -> sql.Rows<LineView> {
  """
    select line.*, case when line.is_canceled then 0 else line.gallons end
      - (select coalesce(sum(portion.gallons), 0) from {access.portions(user)} where portion.line_id = line.id)
      as gallons_left
    from {access.lines(user)} line
    """
}

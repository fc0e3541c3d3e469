// The rules that the database keeps by itself, whichever route writes to it.
import keys { KeyChecks }
import sql
import server/scenarios { wait }
import ../main { with_server }
import ../units { Usd, Volume }
import ./helpers/by_sql { expect_breaks, expect_saved }
import ./helpers/club {
  Person, add_line, ann_and_acme, coordinator, created, dealer, deliver, invoice, member,
  member_with, post_price, priced_days, submit, total_of, verdict, void,
}

with scenarios
with Keys, KeyChecks = club.fake_keys()

// ## Accounts

test "the database refuses a second token for the first coordinator" {
  with_server(() => {
    expect_breaks("admin_has_no_stored_token", "update account set token_hash = 'x' where id = 1")
  })
}

// ## Tickets

test "the database refuses a new ticket that repeats another, and keeps those that it has" {
  with_server(() => {
    (ann, acme) = ann_and_acme()
    _ = deliver(acme, ann, "A", "2027-01-05", 100, 4)

    // It's void, so that it needs no portions or entries.
    expect_breaks(
      "delivery_is_not_repeated",
      """
        insert into ticket (member_id, dealer_id, number, delivered_on, gallons, is_void)
        values (2, 3, 'a', '2027-01-05', 100, true)
        """,
    )

    // An older build saved such tickets unasked.
    _ = created(submit(acme, ann, "a", "2027-01-05", 100, second_delivery: true))
    expect_saved("update ticket set is_second_delivery = false")
    _ = deliver(acme, ann, "B", "2027-01-04", 10, 4)
    expect total_of(ann) == "690.00"
  })
}

test "the database refuses a new ticket that's over 365 days outside each of its lines" {
  with_server(() => {
    (ann, bo, acme, bell) = (member("ann"), member("bo"), dealer("acme"), dealer("bell"))
    _ = created(add_line(ann, acme, "fixed", 100, 3, "2020-10-01", "2021-04-30"))

    // None of these counts.
    for (buyer, seller) in [(ann, acme), (ann, bell), (bo, acme)] {
      _ = created(add_line(buyer, seller, "fixed", 100, 3, "2019-01-01", "2023-01-01"))
    }

    expect coordinator().post("/contract-lines/2/cancel", "").status() == 204
    for (day, is_near) in [
      ("2019-10-01", false),
      ("2019-10-02", true),
      ("2022-04-30", true),
      ("2022-05-01", false),
    ] {
      expect post_price(acme, day, 4).status() == 201
      ticket: sql.Statement = """
        insert into ticket (member_id, dealer_id, number, delivered_on, gallons, is_void)
        values ({ann.id}, {acme.id}, 'A', {club.date(day)}, 100, true)
        """
      if is_near { expect_saved(ticket) } else { expect_breaks("ticket_is_near_a_line", ticket) }
    }
  })
}

// ## Splits and the ledger

test "the database refuses a write that would leave a bill wrong" {
  with_server(() => {
    (ann, acme) = ann_and_acme()
    _ = deliver(acme, ann, "A", "2027-01-05", 250, 4)
    expect_breaks("gallons_are_billed_once", "update ticket set is_void = true")
    expect_breaks("line_is_not_overdrawn", "update contract_line set gallons = 99")
    expect_breaks("lines_are_used_in_order", "update contract_line set gallons = 101")
    expect_breaks("portion_has_its_price", "update contract_line set price = 3.1")
    expect_breaks("portion_has_its_price", "update day_price set price = 4.1")
    expect_breaks("entry_is_not_changed", "update entry set reason = 'other'")
    expect_breaks(
      "ledger_matches_split",
      """
        insert into entry (member_id, dealer_id, ticket_id, kind, amount, ticket_total, reason)
        values (2, 3, 1, 'charge', 1, 851, 'late_ticket')
        """,
    )
    expect total_of(ann) == "850.00"

    // A void ticket's entries cancel out, so only one rule stands in the way of deleting them.
    void(1)
    expect_breaks("entry_is_not_deleted", "delete from entry")
  })
}

// The day's price is $3, like both lines, so that a wrong split costs the same as the right one.
test "the database refuses a split that isn't in the order of dates, numbers and lines" {
  with_server(() => {
    (ann, acme) = (member("ann"), dealer("acme"))
    _ = created(add_line(ann, acme, "fixed", 100, 3))
    has_second_line = each(false, true)
    if has_second_line { _ = created(add_line(ann, acme, "fixed", 200, 3)) }
    for day in priced_days { expect post_price(acme, day, 3).status() == 201 }
    for number in ["B", "C"] {
      _ = created(submit(acme, ann, number, priced_days[1], 100, second_delivery: true))
    }

    expect_breaks(
      "lines_are_used_in_order",
      "update ticket set delivered_on = '2027-01-05' where number = 'C'",
    )
    expect_breaks("lines_are_used_in_order", "update ticket set number = 'A' where number = 'C'")
    if has_second_line {
      expect_breaks(
        "lines_are_used_in_order",
        "update contract_line set ends_on = '2027-04-29' where id = 2",
      )
      expect_breaks(
        "lines_are_used_in_order",
        "update contract_line set gallons = 101 where id = 1",
      )
    }

    expect_saved("update ticket set delivered_on = '2027-02-05' where number = 'C'")
  })
}

test "the database refuses a portion from a line that doesn't cover it" {
  with_server(() => {
    (ann, acme) = (member("ann"), dealer("acme"))
    _ = created(add_line(ann, acme, "fixed", 100, 3))
    _ = deliver(acme, ann, "A", "2027-01-05", 100, 4)
    rule = "line_covers_its_portions"
    expect_breaks(rule, "update contract_line set starts_on = '2027-01-06'")
    expect_breaks(rule, "update contract_line set ends_on = '2027-01-04'")
    expect_breaks(rule, "update contract_line set kind = 'capped'")
    expect_breaks(rule, "update contract_line set member_id = 1")
    expect_breaks(rule, "update contract_line set dealer_id = 1")
  })
}

// These entries add up to nothing, so the ledger still matches the split.
test "the database refuses an entry that doesn't follow from the last" {
  with_server(() => {
    (ann, acme) = ann_and_acme()
    _ = deliver(acme, ann, "A", "2027-01-05", 250, 4)
    expect_breaks(
      "entry_follows_the_last",
      """
        insert into entry (member_id, dealer_id, ticket_id, kind, amount, ticket_total, reason)
        values (2, 3, 1, 'charge', 1, 850, 'late_ticket'), (2, 3, 1, 'credit', -1, 850, 'late_ticket')
        """,
    )

    // A ticket's first entry can't be an adjustment.
    expect_breaks(
      "entry_follows_the_last",
      """
        with added as (
          insert into ticket (member_id, dealer_id, number, delivered_on, gallons, is_void)
          values (2, 3, 'B', '2027-01-05', 1, true) returning id)
        insert into entry (member_id, dealer_id, ticket_id, kind, amount, ticket_total, reason)
        select 2, 3, id, 'charge', 0, 0, 'late_ticket' from added
        """,
    )
  })
}

test "the database refuses a portion or an entry that the wrong party would see" {
  with_server(() => {
    (ann, acme) = ann_and_acme()
    _ = deliver(acme, ann, "A", "2027-01-05", 250, 4)
    expect_breaks("portion_ticket_id_fkey", "update portion set member_id = 1")
    expect_breaks("portion_ticket_id_fkey", "update portion set dealer_id = 1")
    for (member_id, dealer_id) in [(1, acme.id), (ann.id, 1)] {
      expect_breaks(
        "entry_ticket_id_fkey",
        """
          insert into entry (member_id, dealer_id, ticket_id, kind, amount, ticket_total, reason)
          values ({member_id}, {dealer_id}, 1, 'charge', 0, 850, 'late_ticket')
          """,
      )
    }
  })
}

// ## Invoices

// An invoice of one line for ticket A, as a route that didn't compare it would save it.
fn forged(
  seller: Person,
  status: Str,
  basis: Str,
  gallons: Volume,
  amount: Usd,
  total: Usd,
) -> sql.Statement {
  """
    with added as (
      insert into invoice (dealer_id, number, total, status)
      values ({seller.id}, (select count(*) from invoice)::text, {total}, {status}) returning id)
    insert into invoice_line (invoice_id, dealer_id, ticket, basis, gallons, amount)
    select id, {seller.id}, 'A', {basis}, {gallons}, {amount} from added
    """
}

test "the database refuses an invoice with the wrong verdict or total" {
  with_server(() => {
    (ann, acme) = ann_and_acme()
    _ = deliver(acme, ann, "A", "2027-01-05", 100, 4)
    rule = "accepted_just_if_it_agrees"
    expect_breaks(rule, forged(acme, "accepted", "fixed", 100, 300.01, 300.01))
    expect_breaks(rule, forged(acme, "accepted", "fixed", 100.1, 300, 300))
    expect_breaks(rule, forged(acme, "accepted", "market", 100, 300, 300))
    expect_breaks(rule, forged(acme, "accepted", "market", 0, 0, 0))
    expect_breaks(rule, forged(dealer("bell"), "accepted", "fixed", 100, 300, 300))
    expect_breaks(rule, forged(acme, "disputed", "fixed", 100, 300, 300))
    expect_breaks("invoice_adds_up", forged(acme, "accepted", "fixed", 100, 300, 301))

    // A disputed invoice counts for nothing, and an accepted one can't be repeated.
    expect_saved(forged(acme, "disputed", "fixed", 1, 3, 3))
    expect_saved(forged(acme, "accepted", "fixed", 100, 300, 300))
    expect_breaks(rule, forged(acme, "accepted", "fixed", 100, 300, 300))
  })
}

test "the database refuses a charge while a credit is owed" {
  with_server(() => {
    acme = dealer("acme")
    bob = member_with("bob", acme, 300)
    first = deliver(acme, bob, "B", "2026-12-07", 100, 4)
    expect verdict(invoice(acme, "I1", [("B", :fixed, 100, 350)])) == "accepted"
    void(first)
    _ = deliver(acme, bob, "A", "2026-12-20", 50, 4)
    expect_breaks("charges_wait_for_credits", forged(acme, "accepted", "fixed", 50, 175, 175))

    expect verdict(invoice(acme, "I2", [("B", :fixed, -100, -350)])) == "accepted"
    expect_saved(forged(acme, "accepted", "fixed", 50, 175, 175))
  })
}

test "the database keeps an invoice as it was judged" {
  with_server(() => {
    (ann, acme) = ann_and_acme()
    _ = deliver(acme, ann, "A", "2027-01-05", 100, 4)
    expect verdict(invoice(acme, "I1", [("A", :fixed, 100, 301)])) == "disputed"
    expect verdict(invoice(acme, "I1", [("A", :fixed, 100, 300)])) == "accepted"
    wait(1s)

    expect_breaks("invoice_is_not_changed", "update invoice set status = 'disputed' where id = 2")
    expect_breaks(
      "invoice_is_not_changed",
      "update invoice set status = 'accepted', number = 'I2' where id = 1",
    )
    expect_breaks(
      "invoice_is_not_deleted",
      """
        with lines as (delete from invoice_line where invoice_id = 2) delete from invoice where id = 2
        """,
    )
    expect_breaks("invoice_line_is_not_changed", "update invoice_line set ticket = 'B'")
    expect_breaks("invoice_line_is_not_deleted", "delete from invoice_line")
    expect_breaks("difference_is_not_changed", "update invoice_difference set billed_amount = 300")
    expect_breaks("difference_is_not_deleted", "delete from invoice_difference")

    // This would let the same gallons be invoiced again.
    expect_breaks(
      "line_comes_with_its_invoice",
      """
        insert into invoice_line (invoice_id, dealer_id, ticket, basis, gallons, amount)
        values (2, 3, 'A', 'fixed', -100, -300), (2, 3, 'B', 'fixed', 100, 300)
        """,
    )
    expect_breaks(
      "difference_comes_with_its_invoice",
      "insert into invoice_difference values (9, 2, 3, 'A', 'fixed', 0, 0, 0, 0, 1, 1)",
    )
  })
}

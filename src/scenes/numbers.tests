// What a ticket's or an invoice's number may have in it.
import keys { KeyChecks }
import server/scenarios
import ../main { with_server }
import ./helpers/by_sql { expect_saved }
import ./helpers/club {
  ann_and_acme, dealer, deliver, invoice, member_with, post_price, submit, total_of, verdict, void,
}

with scenarios
with Keys, KeyChecks = club.fake_keys()

test "a number's limit is in bytes" {
  with_server(() => {
    (ann, acme) = ann_and_acme()
    _ = deliver(acme, ann, "\u{e9}".repeat(32), "2027-01-05", 10)
    expect submit(acme, ann, "\u{e9}".repeat(33), "2027-01-05", 20).status() == 400
  })
}

test "a ticket that's sent again with an invisible character in its number isn't billed again" {
  with_server(() => {
    (ann, acme) = ann_and_acme()
    _ = deliver(acme, ann, "T1", "2027-01-05", 150, 4)
    pasted = each("T1\u{a0}", "\u{feff}T1", "T\u{200b}1")
    expect submit(acme, ann, pasted, "2027-01-05", 150).status() == 400
    expect total_of(ann) == "475.00"
  })
}

test "a new ticket's or invoice's number can't hide a blank" {
  with_server(() => {
    acme = dealer("acme")
    bob = member_with("bob", acme, 550)
    _ = deliver(acme, bob, "T1", "2026-12-20", 150, 4)
    for i, number in ["T1\u{2800}", "T1\u{1d159}", "\u{2800}"] {
      day = "2026-12-{21 + i}"
      expect post_price(acme, day, 4).status() == 201
      expect submit(acme, bob, number, day, 150).status() == 400
    }

    expect total_of(bob) == "525.00"
    expect invoice(acme, "I1\u{2800}", [("T1", :fixed, 150, 525)]).status() == 400
    expect verdict(invoice(acme, "I1", [("T1", :fixed, 150, 525)])) == "accepted"
  })
}

test "a new invoice can't have an invisible character in its number, but can name a ticket that does" {
  with_server(() => {
    (ann, acme) = ann_and_acme()
    _ = deliver(acme, ann, "A", "2027-01-05", 100, 4)
    old_number = "A\u{a0}"
    expect_saved("update ticket set number = {old_number}")
    expect invoice(acme, "I1\u{a0}", [(old_number, :fixed, 100, 300)]).status() == 400
    expect verdict(invoice(acme, "I1", [(old_number, :fixed, 100, 300)])) == "accepted"
  })
}

test "a ticket that was saved with a blank in its number is still invoiced and credited" {
  with_server(() => {
    acme = dealer("acme")
    bob = member_with("bob", acme, 300)
    ticket = deliver(acme, bob, "T1", "2026-12-20", 150, 4)
    old_number = each("T1\u{2800}", "T1\u{1d159}", "\u{2800}")
    expect_saved("update ticket set number = {old_number}")
    expect verdict(invoice(acme, "I1", [(old_number, :fixed, 150, 525)])) == "accepted"
    void(ticket)
    expect verdict(invoice(acme, "I2", [(old_number, :fixed, -150, -525)])) == "accepted"
  })
}

// Compares an invoice with the split. A ticket's split can change after it's been invoiced, so an
// invoice has to make up just the difference between the split and the earlier invoices.
import json { Json }
import sql { Row }
import ./split { Basis }
import ./units { Usd, Volume }

// Gallons of one ticket on one basis. They're negative where an invoice takes some back.
pub data Item { ticket: Text, basis: Basis, gallons: Volume, amount: Usd }
pub Item is Json
pub Item is Row

pub data Difference {
  ticket: Text,
  basis: Basis,
  split_gallons: Volume,
  split_amount: Usd,
  earlier_gallons: Volume,
  earlier_amount: Usd,
  billed_gallons: Volume,
  billed_amount: Usd,
}

pub Difference is Json
pub Difference is Row

spec fn tenths(items: [Item], ticket: Str, basis: Basis) -> Int {
  items.sum(item => if item.ticket == ticket and item.basis == basis {
    item.gallons.units
  } else {
    0
  })
}

spec fn cents(items: [Item], ticket: Str, basis: Basis) -> Int {
  items.sum(item => if item.ticket == ticket and item.basis == basis {
    item.amount.units
  } else {
    0
  })
}

spec fn agrees(
  billed: [Item],
  earlier: [Item],
  in_split: [Item],
  ticket: Str,
  basis: Basis,
) -> Bool {
  tenths(earlier, ticket, basis) + tenths(billed, ticket, basis) == tenths(in_split, ticket, basis)
    and cents(earlier, ticket, basis) + cents(billed, ticket, basis)
      == cents(in_split, ticket, basis)
}

// It's a real disagreement, and its figures are those of its ticket and basis.
spec fn is_true(found: Difference, billed: [Item], earlier: [Item], in_split: [Item]) -> Bool {
  (ticket, basis) = (found.ticket, found.basis)
  not agrees(billed, earlier, in_split, ticket, basis)
    and found.billed_gallons.units == tenths(billed, ticket, basis)
    and found.billed_amount.units == cents(billed, ticket, basis)
    and found.earlier_gallons.units == tenths(earlier, ticket, basis)
    and found.earlier_amount.units == cents(earlier, ticket, basis)
    and found.split_gallons.units == tenths(in_split, ticket, basis)
    and found.split_amount.units == cents(in_split, ticket, basis)
}

spec fn is_listed(found: [Difference], ticket: Str, basis: Basis) -> Bool {
  any each in found { each.ticket == ticket and each.basis == basis }
}

fn total(items: [Item], ticket: Str, basis: Basis) -> (Volume, Usd) {
  claim result.0.units == tenths(items, ticket, basis)
    and result.1.units == cents(items, ticket, basis)

  var gallons: Volume = 0, amount: Usd = 0
  for item in items {
    if item.ticket == ticket and item.basis == basis {
      gallons += item.gallons
      amount += item.amount
    }
  }

  (gallons, amount)
}

fn compare(
  billed: [Item],
  earlier: [Item],
  in_split: [Item],
  ticket: Str,
  basis: Basis,
) -> Difference? {
  claim (result is none) == agrees(billed, earlier, in_split, ticket, basis)
  claim if result is some(found) {
    found.ticket == ticket and found.basis == basis and is_true(found, billed, earlier, in_split)
  }

  (billed_gallons, billed_amount) = total(billed, ticket, basis)
  (earlier_gallons, earlier_amount) = total(earlier, ticket, basis)
  (split_gallons, split_amount) = total(in_split, ticket, basis)
  if earlier_gallons + billed_gallons == split_gallons
      and earlier_amount + billed_amount == split_amount {
    return none
  }

  Difference {
    ticket,
    basis,
    split_gallons,
    split_amount,
    earlier_gallons,
    earlier_amount,
    billed_gallons,
    billed_amount,
  }
}

// Every basis of a ticket that's named is compared, so a dealer can't bill the market gallons of a
// changed split and leave out the credit for the fixed ones.
pub fn differences(billed: [Item], earlier: [Item], in_split: [Item]) -> List<Difference> {
  claim result.is_empty() == every item in billed {
    every basis: Basis { agrees(billed, earlier, in_split, item.ticket, basis) }
  }

  claim every each in result { is_true(each, billed, earlier, in_split) }

  // None is left out, so a dealer who puts these right isn't disputed again.
  claim every item in billed {
    every basis: Basis {
      agrees(billed, earlier, in_split, item.ticket, basis) or is_listed(result, item.ticket, basis)
    }
  }

  var found = List<Difference>()
  for at, item in billed {
    invariant found.is_empty() == every done in billed[..at] {
      every basis: Basis { agrees(billed, earlier, in_split, done.ticket, basis) }
    }

    invariant every done in billed[..at] {
      every basis: Basis {
        agrees(billed, earlier, in_split, done.ticket, basis)
          or is_listed(found, done.ticket, basis)
      }
    }

    if billed[..at].any(done => done.ticket == item.ticket) { continue }
    found += Basis.all.filter_map(basis => compare(billed, earlier, in_split, item.ticket, basis))
  }

  found
}

// `owed` has the tickets on which the dealer owes a credit. Returns one that the invoice should
// have named. They may not all fit on one invoice, so one that names nothing else may leave some
// out.
pub fn credit_left_out(billed: [Item], owed: Set<Text>) -> Text? {
  claim (result is none)
    == (every item in billed { owed.has(item.ticket) } or every number in owed {
      any item in billed { item.ticket == number }
    })

  claim if result is some(number) {
    owed.has(number) and every item in billed { item.ticket != number }
  }

  if billed.all(item => owed.has(item.ticket)) { return none }
  for number in owed {
    if not billed.any(item => item.ticket == number) { return number }
  }

  none
}

// The club never pays for the same gallons twice. `since` has the lines of the invoices before it,
// and its own.
pub proof fn repeat_is_disputed(
  billed: [Item],
  earlier: [Item],
  since: [Item],
  in_split: [Item],
  item: Item,
) {
  require billed.has(item) and since == earlier + billed
  require tenths(billed, item.ticket, item.basis) != 0
    or cents(billed, item.ticket, item.basis) != 0
  require agrees(billed, earlier, in_split, item.ticket, item.basis)
  claim if differences(billed, since, in_split) returns found { not found.is_empty() }
}

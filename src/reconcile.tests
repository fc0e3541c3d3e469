fn item(ticket: Str, basis: Basis, gallons: Volume, amount: Usd) -> Item {
  Item { ticket, basis, gallons, amount }
}

fn disputed(billed: [Item], earlier: [Item], in_split: [Item]) -> List<Text> {
  differences(billed, earlier, in_split).map(found => "{found.ticket} {found.basis.name}")
}

const fixed = item("A", :fixed, 100, 300)
const capped = item("A", :capped, 50, 160)

test "an invoice may group or divide a ticket's gallons, and leave other tickets for later" {
  halves = [item("A", :fixed, 40, 120), capped, item("A", :fixed, 60, 180)]
  expect disputed(halves, [], [fixed, capped, item("B", :market, 5, 20)]).is_empty()
}

test "a wrong cent, gallon, basis or ticket is found" {
  expect disputed([fixed, item("A", :capped, 50, 160.01)], [], [fixed, capped]) == ["A capped"]
  expect disputed([fixed, item("A", :capped, 50.1, 160)], [], [fixed, capped]) == ["A capped"]
  expect disputed([fixed, item("A", :market, 50, 160)], [], [fixed, capped])
    == ["A capped", "A market"]
  expect disputed([item("B", :fixed, 100, 300)], [], [fixed]) == ["B fixed"]
}

test "each wrong ticket and basis is listed once, however many lines name it" {
  billed = [fixed, item("B", :market, 5, 20), capped, fixed]
  expect disputed(billed, [], []) == ["A fixed", "A capped", "B market"]
}

test "a changed split has to be invoiced with its credit" {
  now = [item("A", :capped, 100, 320)]
  expect disputed(now, [fixed], now) == ["A fixed"]
  expect disputed([item("A", :fixed, -100, -300), now[0]], [fixed], now).is_empty()
}

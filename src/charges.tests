fn january(day: Int) -> Date { Date.of(2027, 1, day) else panic("January has that day") }

fn ticket_of(number: Str, day: Int, day_price: Price) -> BillableTicket {
  BillableTicket { number, day: january(day), gallons: 10, day_price }
}

// The cap covers one ticket.
fn costs(tickets: [BillableTicket]) -> List<Text> {
  line = Line {
    id: 1,
    kind: :capped,
    gallons: 10,
    price: 3,
    starts_on: january(1),
    ends_on: january(31),
  }

  found = by_number([line], tickets)
  tickets.map(ticket => "{(found.get(ticket.number) else []).sum(charge => charge.amount)}")
}

test "the earlier day comes first, whatever its number, and each ticket has its own day's price" {
  expect costs([ticket_of("A", 9, 5), ticket_of("B", 8, 2)]) == ["50.00", "20.00"]
}

test "on one day, numbers are compared as text, and upper case comes first" {
  (first, second) = each(("10", "9"), ("Z", "a"), ("A", "A1"), ("z", "é"))
  expect costs([ticket_of(second, 8, 4), ticket_of(first, 8, 4)]) == ["40.00", "30.00"]
}

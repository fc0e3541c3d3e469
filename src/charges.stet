// Works out what each of a member's tickets from one dealer costs, whenever it arrived.
import time { Date }
import ./split { Charge, Delivery, Line }
import ./units { Gallons, Price }

// All that a ticket's cost may depend on. It has no id, since ids follow the order of arrival.
pub data BillableTicket { number: Text, day: Date, gallons: Gallons, day_price: Price }

fn BillableTicket.delivery(self) -> Delivery { Delivery { day: @day, gallons: @gallons } }

spec fn is_before(a: BillableTicket, b: BillableTicket) -> Bool {
  a.day < b.day or (a.day == b.day and a.number < b.number)
}

fn in_order_of_delivery(tickets: [BillableTicket]) -> List<BillableTicket> {
  claim is_permutation(result, tickets)
  claim every i in 0..result.size {
    every j in 0..i { not is_before(result[i], result[j]) }
  }

  tickets.sorted_by(ticket => (ticket.day, ticket.number[..]))
}

spec fn on_time(ordered: [Line], in_order: [BillableTicket]) -> [[Charge]] {
  splits = split.on_time(ordered, in_order.map(ticket => ticket.delivery()))
  range_list(0, in_order.size)
    .map(i => splits[i].map(portion => portion.charge(in_order[i].day_price)))
}

// The lines and the tickets may be in any order. No two tickets may have the same number.
pub fn by_number(lines: [Line], tickets: [BillableTicket]) -> Map<Text, List<Charge>> {
  claim if tickets.all_distinct(ticket => ticket.number) {
    every i, ticket in in_order_of_delivery(tickets) {
      result.get(ticket.number)
        == some(on_time(split.in_order_of_use(lines), in_order_of_delivery(tickets))[i])
    }
  }

  in_order = in_order_of_delivery(tickets)
  splits = split.split(lines, in_order.map(ticket => ticket.delivery()))
  var charges = Map<Text, List<Charge>>()
  for i, ticket in in_order {
    invariant if tickets.all_distinct(it => it.number) {
      every k in 0..i {
        charges.get(in_order[k].number)
          == some(splits[k].map(portion => portion.charge(in_order[k].day_price)))
      }
    }

    charges[ticket.number] = splits[i].map(portion => portion.charge(ticket.day_price))
  }

  charges
}

// A ticket costs what it would have on time, when just it and the earlier deliveries were known.
pub proof fn late_costs_the_same(
  lines: [Line],
  reread_lines: [Line],
  on_the_day: [BillableTicket],
  now: [BillableTicket],
  ticket: BillableTicket,
) {
  require is_permutation(lines, reread_lines), lines.all_distinct(line => line.id)
  require now.all_distinct(it => it.number), on_the_day.all_distinct(it => it.number)
  require now.has(ticket)

  // Any tickets that were delivered after it may have arrived first, and in any order.
  require every it in on_the_day { now.has(it) and not is_before(ticket, it) }
  require every it in now { on_the_day.has(it) or is_before(ticket, it) }
  claim if by_number(lines, on_the_day) returns first {
    if by_number(reread_lines, now) returns latest {
      latest.has(ticket.number) and latest.get(ticket.number) == first.get(ticket.number)
    }
  }

  all = in_order_of_delivery(now)
  early = in_order_of_delivery(on_the_day)
  ordered = split.in_order_of_use(lines)
  split.has_one_order(lines, reread_lines)
  at = all.find(ticket) else 0
  prove all[at] == ticket
  same_members_sorted(early, all[..at + 1], (a, b) => is_before(a, b))

  // Once both are sorted, the tickets that were known on the day are the first of today's.
  prove early == all[..at + 1]
  split.later_deliveries_change_nothing(ordered, all.map(it => it.delivery()), at + 1)
  prove early.map(it => it.delivery()) == all.map(it => it.delivery())[..at + 1]
  prove on_time(ordered, early)[at] == on_time(ordered, all)[at]
}

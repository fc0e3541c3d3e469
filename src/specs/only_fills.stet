// A second check on the burn rate, for a member whose every delivery filled the tank. Each fill is
// then just what was burned since the one before. The terms here mustn't use `totals`, so that a
// slip in that can't hide one in the code.
part of tank

// The days whose oil fill `i` replaced.
spec fn days_replaced(fills: [Record], days: [Day], i: Int) -> [Day] {
  if 1 <= i < fills.size { after(days, fills[i - 1].at, fills[i].at) } else { [] }
}

// A refill is any of the first `count` fills but the very first, unless it replaced the oil of a
// guessed day. These three give their gallons, their degree days and their number.
spec fn refilled_gallons(fills: [Record], days: [Day], count: Int) -> Int {
  if count < 2 or count > fills.size { return 0 }
  refilled_gallons(fills, days, count - 1)
    + if has_guess(days_replaced(fills, days, count - 1)) {
      0
    } else {
      fills[count - 1].gallons.units
    }
}

spec fn refilled_cold(fills: [Record], days: [Day], count: Int) -> Int {
  if count < 2 or count > fills.size { return 0 }
  span = days_replaced(fills, days, count - 1)
  refilled_cold(fills, days, count - 1) + if has_guess(span) { 0 } else { cold_of(span) }
}

spec fn refill_count(fills: [Record], days: [Day], count: Int) -> Int {
  if count < 2 or count > fills.size { return 0 }
  refill_count(fills, days, count - 1)
    + if has_guess(days_replaced(fills, days, count - 1)) { 0 } else { 1 }
}

pub proof fn each_fill_is_what_was_burned(fills: [Record], days: [Day], today: Size) {
  require is_history(fills, days, today)
  require every fill in fills { fill.filled and fill.gallons > 0 }

  spec cold = refilled_cold(fills, days, fills.size)
  claim if burn_rate(fills, none, days, today) returns rate {
    if rate is some(burn) {
      burn.from == :fills
        and burn.gallons.units == refilled_gallons(fills, days, fills.size)
        and burn.degree_days.units == cold
        and cold >= tenths(100)
        and burn.per_delivery.units
          == burn.gallons.units.ceil_div(max(refill_count(fills, days, fills.size), 1))
    } else {
      cold < tenths(100)
    }
  }

  totals_are_the_refills(fills, days, :fills, fills.size)
  totals_are_the_refills(fills, days, :gauge, fills.size)
}

proof fn totals_are_the_refills(records: [Record], days: [Day], from: Source, count: Int) {
  require 0 <= count <= records.size
  require every record in records { record.filled and record.gallons > 0 }

  spec used = totals(records, days, from, count)
  claim used.burned == refilled_gallons(records, days, count) and used.delivered == used.burned
  claim used.cold == refilled_cold(records, days, count)
  claim used.delivery_days == refill_count(records, days, count)
  claim used.delivery_days >= 0 and (used.delivery_days > 0 or used.cold == 0)

  if count > 0 { totals_are_the_refills(records, days, from, count - 1) }
}

// What a burn rate and a tank's room have to be. The terms share no calculation with the code that
// they check.
part of tank

// ## The terms of the claims, in tenths of a gallon and of a degree day

spec fn tenths(whole: Int) -> Int { whole * 10 }

// There's at most one for a day, and none after today.
pub spec fn is_history(records: [Record], days: [Day], today: Int) -> Bool {
  0 <= today < days.size
    and every i in 1..records.size { records[i - 1].at < records[i].at }
    and every record in records { record.at <= today }
}

pub spec fn cold_of(days: [Day]) -> Int { days.sum(day => day.degree_days.units) }

pub spec fn has_guess(days: [Day]) -> Bool {
  any day in days { day.is_guess }
}

// The days after `from`, up to and including `to`.
pub spec fn after(days: [Day], from: Int, to: Int) -> [Day] {
  if 0 <= from <= to < days.size { days[from + 1..to + 1] } else { [] }
}

pub spec fn is_known(record: Record) -> Bool {
  record.filled or (record.gallons == 0 and record.gauge is not none)
}

pub spec fn known_room(record: Record) -> Int {
  if record.filled { return 0 }
  gauge = record.gauge else return 0
  (gauge.tank_gallons.units * (1000 - gauge.percent.units)).ceil_div(1000)
}

pub spec fn latest_reading(records: [Record]) -> Gauge? {
  latest = try records.last_where(record => record.gauge is not none)
  latest.gauge
}

spec fn is_end(record: Record, from: Source) -> Bool {
  if from == :fills { record.filled } else { is_known(record) }
}

pub spec fn delivered_in(records: [Record]) -> Int { records.sum(record => record.gallons.units) }

spec data Totals { burned: Int, cold: Int, delivered: Int, delivery_days: Int }

// Adds up the spans from each fill or known day to the next, among the first `count` records.
spec fn totals(records: [Record], days: [Day], from: Source, count: Int) -> Totals {
  if count < 1 or count > records.size {
    return Totals { burned: 0, cold: 0, delivered: 0, delivery_days: 0 }
  }

  (so_far, last) = (totals(records, days, from, count - 1), records[count - 1])
  if not is_end(last, from) { return so_far }
  first = records[..count - 1].find_last_where(it => is_end(it, from)) else return so_far
  (span, within) = (after(days, records[first].at, last.at), records[first + 1..count])
  burned = delivered_in(within) + known_room(last) - known_room(records[first])
  if has_guess(span) or burned < 0 { return so_far }
  Totals {
    burned: so_far.burned + burned,
    cold: so_far.cold + cold_of(span),
    delivered: so_far.delivered + delivered_in(within),
    delivery_days: so_far.delivery_days + within.count(it => it.gallons > 0),
  }
}

spec fn is_measured_by(burn: Burn, used: Totals) -> Bool {
  burn.gallons.units == used.burned
    and burn.degree_days.units == used.cold
    and burn.per_delivery.units
      == if used.delivery_days > 0 {
        used.delivered.ceil_div(used.delivery_days)
      } else {
        tenths(150)
      }
}

// `since` begins with the latest known day. This is the room after its first `count` records, times
// the rate's degree days.
spec fn exact_room(since: [Record], days: [Day], burn: Burn, count: Int) -> Int {
  if count < 1 or count > since.size { return 0 }
  if count == 1 { return known_room(since[0]) * burn.degree_days.units }
  grown = exact_room(since, days, burn, count - 1)
    + burn.gallons.units * cold_of(after(days, since[count - 2].at, since[count - 1].at))
  max(grown - since[count - 1].gallons.units * burn.degree_days.units, 0)
}

// The room at the end of day `at`, if nothing more is delivered.
pub spec fn room_on(since: [Record], days: [Day], burn: Burn, at: Int) -> Int {
  last = since.last() else return 0
  grown = exact_room(since, days, burn, since.size)
    + burn.gallons.units * cold_of(after(days, last.at, at))
  grown.ceil_div(burn.degree_days.units)
}

// ## What follows from the claim on `burn_rate`

pub proof fn a_measured_rate_takes_two_known_days(
  records: [Record],
  yearly: Gallons?,
  days: [Day],
  today: Size,
) {
  require is_history(records, days, today)
  claim if burn_rate(records, yearly, days, today) returns rate {
    if rate is some(burn) and burn.from != :estimate { records.count(it => is_known(it)) >= 2 }
  }

  // Either kind of rate is from at least one span.
  a_span_has_two_ends(records, days, :fills, records.size)
  a_span_has_two_ends(records, days, :gauge, records.size)
}

// What an outlook has to be. This shares no calculation with the code that it checks.
part of outlook

// ## The terms of the claims, in tenths of a gallon

// The records from the latest known day on, or none at all.
spec fn since_known(records: [Record]) -> [Record] {
  records[records.find_last_where(it => tank.is_known(it)) else records.size..]
}

spec fn room_on(since: [Record], days: [Day], burn: Burn?, at: Int) -> Int {
  if burn is some(rate) { tank.room_on(since, days, rate, at) } else { 0 }
}

spec fn is_well_measured(burn: Burn) -> Bool {
  burn.from != :estimate and burn.degree_days >= 1_000
}

// No day after the latest known one is a guess, and that's recent or has had no part fill since.
spec fn is_well_founded(since: [Record], days: [Day], today: Int) -> Bool {
  known = since.first() else return false
  not tank.has_guess(tank.after(days, known.at, days.size - 1))
    and (today - known.at <= 60 or every it in since[1..] { it.gallons == 0 })
}

spec fn delivered_before(deliveries: [Delivery], day: Date) -> Int {
  deliveries.sum(it => if it.day < day { it.gallons.units } else { 0 })
}

spec fn are_in_order(days: [Day]) -> Bool {
  every i in 0..days.size {
    every j in 0..i { days[j].date < days[i].date }
  }
}

// This line had begun by the day of the member's latest ticket, and only other dealers came that
// day.
spec fn is_passed_by(it: Held, records: [Record], days: [Day]) -> Bool {
  latest = records.last_where(record => not record.dealer_ids.is_empty()) else return false
  latest.at < days.size
    and it.line.starts_on <= days[latest.at].date
    and every id in latest.dealer_ids { id != it.dealer_id }
}

spec fn counted(held: [Held], records: [Record], days: [Day]) -> [Line] {
  held.filter(it => not is_passed_by(it, records, days)).map(it => it.line)
}

spec fn left_out(held: [Held], records: [Record], days: [Day], today: Date) -> Int {
  held.sum(it => if is_passed_by(it, records, days) and today <= it.line.ends_on {
    it.line.gallons.units
  } else {
    0
  })
}

// ## What follows from the claims on `assess`

// Nobody is called covered on too little history, on guessed weather or by an estimate.
pub proof fn covered_takes_evidence(
  held: [Held],
  records: [Record],
  yearly: Gallons?,
  days: [Day],
  today: Size,
) {
  require tank.is_history(records, days, today) and are_in_order(days)

  spec since = since_known(records)
  claim if assess(held, records, yearly, days, today) returns found {
    if found.status == :covered {
      records.count(it => tank.is_known(it)) >= 2
        and not since.is_empty()
        and found.gallons_left > 0
        and every day in days[since[0].at + 1..] { not day.is_guess }
    }
  }

  // They'd have the same rate with no estimate.
  claim if assess(held, records, yearly, days, today) returns found {
    if found.status == :covered {
      tank.burn_rate(records, yearly, days, today) == tank.burn_rate(records, none, days, today)
    }
  }
}

// If the latest record is of a fill, the need is just what's burned from then on, and its age
// doesn't matter.
pub proof fn after_a_fill_the_need_is_the_burn(
  held: [Held],
  records: [Record],
  yearly: Gallons?,
  days: [Day],
  today: Size,
) {
  require tank.is_history(records, days, today) and are_in_order(days)

  spec rate = tank.burn_rate(records, yearly, days, today)
  claim if assess(held, records, yearly, days, today) returns found {
    if records.last() is some(fill) and fill.filled and rate is some(burn) {
      found.gallons_needed is some(needed)
        and needed.units == (burn.gallons.units * tank.cold_of(days[fill.at + 1..])).ceil_div(
          burn.degree_days.units
        )
        and is_well_founded(since_known(records), days, today)
          == not tank.has_guess(days[fill.at + 1..])
    }
  }
}

pub proof fn looking_further_never_lowers_the_need(
  held: [Held],
  records: [Record],
  yearly: Gallons?,
  days: [Day],
  today: Size,
  end: Size,
) {
  require tank.is_history(records, days, today) and are_in_order(days) and today < end <= days.size

  claim if assess(held, records, yearly, days[..end], today) returns sooner {
    if assess(held, records, yearly, days, today) returns later {
      (sooner.gallons_needed is none) == (later.gallons_needed is none)
        and (sooner.gallons_needed else 0) <= (later.gallons_needed else 0)
    }
  }

  tank.later_days_leave_the_rate_alone(records, yearly, days, today, end)
  if tank.burn_rate(records, yearly, days, today) is some(burn) {
    tank.later_days_only_add_room(since_known(records), days, end, burn)
  }
}

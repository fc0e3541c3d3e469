// What an outlook has to be. The terms share no calculation with the code that they check.
part of outlook

// ## The terms of the claims, in tenths of a gallon

// The records from the latest known day on, or none at all.
spec fn since_known(records: [Record]) -> [Record] {
  records[records.find_last_where(it => tank.is_known(it)) else records.size..]
}

spec fn is_well_measured(burn: Burn) -> Bool {
  burn.from != :estimate and burn.degree_days >= 1_000
}

// No day after the latest known one is a guess, and that's recent or has had no part fill since.
spec fn is_well_founded(since: [Record], days: [Day], today: Int) -> Bool {
  known = since.first() else return false
  not tank.has_guess(tank.after(days, known.at, days.size - 1))
    and (today - known.at <= 60 or every it in since[1..] { it.gallons == 0 })
}

spec fn delivered_before(deliveries: [Delivery], day: Date) -> Int {
  deliveries.sum(it => if it.day < day { it.gallons.units } else { 0 })
}

pub spec fn are_in_order(days: [Day]) -> Bool {
  every i in 0..days.size {
    every j in 0..i { days[j].date < days[i].date }
  }
}

// This line had begun by the day of the member's latest ticket, and only other dealers came that
// day.
spec fn is_passed_by(it: Held, records: [Record], days: [Day]) -> Bool {
  latest = records.last_where(record => not record.dealer_ids.is_empty()) else return false
  latest.at < days.size
    and it.line.starts_on <= days[latest.at].date
    and every id in latest.dealer_ids { id != it.dealer_id }
}

spec fn counted(held: [Held], records: [Record], days: [Day]) -> [Line] {
  held.filter(it => not is_passed_by(it, records, days)).map(it => it.line)
}

spec fn left_out(held: [Held], records: [Record], days: [Day], today: Date) -> Int {
  held.sum(it => if is_passed_by(it, records, days) and today <= it.line.ends_on {
    it.line.gallons.units
  } else {
    0
  })
}

// ## The shortfall, which is bounded from both sides

spec fn is_fair_shortfall(
  short: Int,
  lines: [Line],
  records: [Record],
  burn: Burn,
  days: [Day],
  today: Int,
) -> Bool {
  if today < 0 or today >= days.size { return false }
  (first_day, last_day) = (days[today].date, days[days.size - 1].date)
  since = since_known(records)
  need = tank.room_on(since, days, burn, days.size - 1)
  excess = need - split.protected(lines, first_day, last_day)

  // Nobody is covered who needs more than they have.
  counts_the_excess = excess <= short <= need

  // Gallons that have lapsed by some day don't count toward what's burned from that day on.
  allows_for_lapses = every at in today + 1..days.size {
    need - tank.room_on(since, days, burn, at - 1)
      <= split.protected(lines, days[at].date, last_day) + short
  }

  // Nor do those that haven't begun. The tank can only wait for one delivery.
  waits_for_one_delivery = every at in today..days.size {
    tank.room_on(since, days, burn, at) - burn.per_delivery.units
      <= split.protected(lines, first_day, days[at].date) + short
  }

  // However large that is, no tank is left to wait while over three quarters of it is empty.
  allows_for_size = if tank.latest_reading(records) is some(gauge) {
    every at in today..days.size {
      tank.room_on(since, days, burn, at) - (3 * gauge.tank_gallons.units).ceil_div(4)
        <= split.protected(lines, first_day, days[at].date) + short
    }
  } else {
    true
  }

  // If the lines last from today to spring, only the excess is short.
  is_no_false_alarm = if every line in lines {
    line.starts_on <= first_day and last_day <= line.ends_on
  } {
    short == max(excess, 0)
  } else {
    true
  }

  counts_the_excess
    and allows_for_lapses
    and waits_for_one_delivery
    and allows_for_size
    and is_no_false_alarm
}

// ## What follows from the claims on `assess`

// Nobody is called covered on too little history, on guessed weather or by an estimate.
pub proof fn covered_takes_evidence(
  held: [Held],
  records: [Record],
  yearly: Gallons?,
  days: [Day],
  today: Size,
) {
  require tank.is_history(records, days, today) and are_in_order(days)

  spec since = since_known(records)
  claim if assess(held, records, yearly, days, today) returns found {
    if found.status == :covered {
      records.count(it => tank.is_known(it)) >= 2
        and not since.is_empty()
        and found.gallons_left > 0
        and every day in days[since[0].at + 1..] { not day.is_guess }
    }
  }

  // They'd have the same rate with no estimate.
  claim if assess(held, records, yearly, days, today) returns found {
    if found.status == :covered {
      tank.burn_rate(records, yearly, days, today) == tank.burn_rate(records, none, days, today)
    }
  }

  tank.a_measured_rate_takes_two_known_days(records, yearly, days, today)
}

// If the latest record is of a fill, the need is just what's burned from then on, and its age
// doesn't matter.
pub proof fn after_a_fill_the_need_is_the_burn(
  held: [Held],
  records: [Record],
  yearly: Gallons?,
  days: [Day],
  today: Size,
) {
  require tank.is_history(records, days, today) and are_in_order(days)

  spec rate = tank.burn_rate(records, yearly, days, today)
  claim if assess(held, records, yearly, days, today) returns found {
    if records.last() is some(fill) and fill.filled and rate is some(burn) {
      found.gallons_needed is some(needed)
        and needed.units == (burn.gallons.units * tank.cold_of(days[fill.at + 1..])).ceil_div(
          burn.degree_days.units
        )
        and is_well_founded(since_known(records), days, today)
          == not tank.has_guess(days[fill.at + 1..])
    }
  }
}

pub proof fn looking_further_never_lowers_the_need(
  held: [Held],
  records: [Record],
  yearly: Gallons?,
  days: [Day],
  today: Size,
  end: Size,
) {
  require tank.is_history(records, days, today) and are_in_order(days) and today < end <= days.size

  claim if assess(held, records, yearly, days[..end], today) returns sooner {
    if assess(held, records, yearly, days, today) returns later {
      (sooner.gallons_needed is none) == (later.gallons_needed is none)
        and (sooner.gallons_needed else 0) <= (later.gallons_needed else 0)
    }
  }

  tank.later_days_leave_the_rate_alone(records, yearly, days, today, end)
  if tank.burn_rate(records, yearly, days, today) is some(burn) {
    tank.later_days_only_add_room(since_known(records), days, end, burn)
  }
}

// Lemmas about the totals of spans, and about the room after part fills.
part of tank

proof fn a_span_has_two_ends(records: [Record], days: [Day], from: Source, count: Int) {
  require 0 <= count <= records.size
  claim if totals(records, days, from, count).cold > 0 {
    records[..count].count(it => is_known(it)) >= 2
  }

  if count > 0 { a_span_has_two_ends(records, days, from, count - 1) }
}

proof fn cold_adds_up(days: [Day], from: Int, via: Int, to: Int) {
  require 0 <= from <= via <= to < days.size
  claim cold_of(after(days, from, to))
    == cold_of(after(days, from, via)) + cold_of(after(days, via, to))
}

proof fn only_part_fills_take_up_room(
  since: [Record],
  days: [Day],
  burn: Burn,
  today: Int,
  count: Int,
) {
  require is_history(since, days, today) and 1 <= count <= since.size
  claim since[0].at <= since[count - 1].at
  claim exact_room(since, days, burn, count)
    >= (known_room(since[0]) - delivered_in(since[1..count])) * burn.degree_days.units
      + burn.gallons.units * cold_of(after(days, since[0].at, since[count - 1].at))

  if count > 1 {
    only_part_fills_take_up_room(since, days, burn, today, count - 1)
    cold_adds_up(days, since[0].at, since[count - 2].at, since[count - 1].at)
  }
}

proof fn spans_ignore_later_days(
  records: [Record],
  days: [Day],
  end: Int,
  from: Source,
  count: Int,
) {
  require 0 <= end <= days.size and every record in records { record.at < end }
  claim totals(records, days[..end], from, count) == totals(records, days, from, count)

  if count > 0 { spans_ignore_later_days(records, days, end, from, count - 1) }
}

pub proof fn later_days_only_add_room(since: [Record], days: [Day], end: Int, burn: Burn) {
  require 0 < end <= days.size and every record in since { record.at < end }
  claim room_on(since, days[..end], burn, end - 1) <= room_on(since, days, burn, days.size - 1)
}

pub proof fn later_days_leave_the_rate_alone(
  records: [Record],
  yearly: Gallons?,
  days: [Day],
  today: Size,
  end: Size,
) {
  require is_history(records, days, today) and today < end <= days.size
  claim if burn_rate(records, yearly, days[..end], today) returns sooner {
    if burn_rate(records, yearly, days, today) returns later { sooner == later }
  }

  // Every span ends by today.
  spans_ignore_later_days(records, days, end, :fills, records.size)
  spans_ignore_later_days(records, days, end, :gauge, records.size)
}

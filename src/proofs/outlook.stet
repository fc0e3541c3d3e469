// The steps from the expected deliveries to the bounds on a shortfall.
part of outlook

proof fn shortfall_is_fair(
  lines: [Line],
  records: [Record],
  known: Size,
  burn: Burn,
  days: [Day],
  today: Size,
  expected: [Delivery],
  at_market: [Volume],
) {
  require tank.is_history(records, days, today) and are_in_order(days)
  require records.find_last_where(it => tank.is_known(it)) == some(known)

  spec rooms = tank.rooms(records[known..], days, burn, today)
  spec usual = burn.usual_delivery(records)

  require expected == expected_deliveries(rooms, days[today..], usual)
  require at_market == split.at_market(lines, expected)

  claim expected.sum(it => it.gallons.units)
    == tank.room_on(records[known..], days, burn, days.size - 1)
  claim every it in expected {
    days[today].date <= it.day and it.day <= days[days.size - 1].date
  }

  claim is_fair_shortfall(at_market.sum(it => it.units), lines, records, burn, days, today)

  since = since_known(records)
  date = days[today].date
  spring = days[days.size - 1].date

  prove every at in today + 1..days.size {
    delivered_before(expected, days[at].date) <= tank.room_on(since, days, burn, at - 1)
  }

  prove every at in today..days.size {
    tank.room_on(since, days, burn, at) - usual.units
      <= split.delivered(expected, date, days[at].date)
  }

  prove tank.room_on(since, days, burn, days.size - 1) == expected.sum(it => it.gallons.units)
  prove split.delivered(expected, date, spring) == expected.sum(it => it.gallons.units)
  prove every from: Date {
    split.delivered(expected, from, spring) + delivered_before(expected, from)
      == expected.sum(it => it.gallons.units)
  }
}

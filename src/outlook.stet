// Works out whether one member's protected gallons will last.
part proofs/outlook, specs/outlook

import json { Json }
import time { Date }
import ./split { Delivery, Line }
import ./tank { Burn, Record, Source }
import ./units { Gallons, Volume }
import ./weather { Day, Degrees }

// In order of urgency.
pub type Status = out | at_risk | unknown | covered
pub Status is Json

// `runs_out_on` is the day of the first expected delivery that would have market gallons.
// `gallons_elsewhere` are with dealers who aren't expected, and count toward nothing else.
pub data Outlook {
  status: Status,
  gallons_left: Volume,
  gallons_elsewhere: Volume,
  gallons_needed: Volume? = none,
  shortfall: Volume? = none,
  runs_out_on: Date? = none,
  rate_from: Source? = none,
  level_known_on: Date? = none,
}

pub Outlook is Json { writes_null = true }

// A line with the gallons that it has left, and its dealer.
pub data Held { dealer_id: Int, line: Line }

// `days` ends at spring, and `today` is a position in it. `yearly` is the member's estimate.
// specs/outlook.stet has the terms of these claims, and what follows from them.
pub fn assess(
  held: [Held],
  records: [Record],
  yearly: Gallons?,
  days: [Day],
  today: Size,
) -> Outlook {
  require tank.forms_history(records, days, today)
  proved require are_in_order(days)

  spec lines = counted(held, records, days)
  spec first_day = days[today].date
  spec last_day = days[days.size - 1].date
  spec since = since_known(records)
  spec rate = tank.burn_rate(records, yearly, days, today)

  claim result.gallons_left.units == split.protected(lines, first_day, last_day)
  claim result.gallons_elsewhere.units == left_out(held, records, days, first_day)
  claim (result.status == :out) == (result.gallons_left == 0)

  claim result.rate_from == rate?.from
  claim result.level_known_on == since.first().map(known => days[known.at].date)

  // With a rate and a known day, a member needs the room that their tank will have by spring.
  claim (result.gallons_needed is not none) == (rate is not none and not since.is_empty())
  claim (result.shortfall is not none) == (result.gallons_needed is not none)
  claim if result.gallons_needed is some(needed) and rate is some(burn) {
    needed.units == tank.room_on(since, days, burn, days.size - 1)
  }

  // Whoever has gallons left is at risk just if they'd buy at market, and is otherwise covered
  // unless there's too little to go on.
  claim (result.runs_out_on is not none) == (result.shortfall is some(short) and short > 0)
  claim (result.status == :at_risk) == (result.gallons_left > 0 and result.runs_out_on is not none)
  claim (result.status == :covered)
    == (result.gallons_left > 0
      and result.shortfall == some(0)
      and (rate is some(burn) and is_well_measured(burn))
      and is_well_founded(since, days, today))
  claim if result.runs_out_on is some(day) { first_day <= day and day <= last_day }
  claim if result.shortfall is some(short) and rate is some(burn) {
    is_fair_shortfall(short.units, lines, records, burn, days, today)
  }

  (date, spring) = (days[today].date, days[days.size - 1].date)
  (counting, gallons_elsewhere) = set_aside(held, records, days, date)
  usable = in_force(counting, date, spring)
  gallons_left = usable.sum(line => Volume(line.gallons))
  found = tank.burn_rate(records, yearly, days, today)
  latest_known = records.find_last_where(record => record.shows_room())
  (rate_from, level_known_on) = (found?.from, latest_known.map(i => days[records[i].at].date))
  (some(burn), some(known)) = (found, latest_known) else {
    status: Status = if gallons_left > 0 { :unknown } else { :out }
    return Outlook { status, gallons_left, gallons_elsewhere, rate_from, level_known_on }
  }

  ahead = project(usable, records, known, burn, days, today)
  in_doubt = is_in_doubt(burn, records[known..], days, today)
  Outlook {
    status: status_of(gallons_left > 0, ahead.runs_out_on is not none, in_doubt),
    gallons_left,
    gallons_elsewhere,
    gallons_needed: ahead.needed,
    shortfall: ahead.shortfall,
    runs_out_on: ahead.runs_out_on,
    rate_from,
    level_known_on,
  }
}

// ## The status

// Figures that are in doubt are good enough for a warning, but not for an all-clear.
table status_of(has_gallons: Bool, runs_out: Bool, is_in_doubt: Bool) -> Status {
  false | _     | _     => :out
  true  | true  | _     => :at_risk
  true  | false | true  => :unknown
  true  | false | false => :covered
}

// After a part fill the level is only worked out, and that can't be trusted for longer than this.
const trusted_days = 60

// That's about a month of winter. Over less, one small top-up could set the rate.
const trusted_degree_days: Degrees = 1_000

// Whether there's too little to go on to call a member covered. `since` begins with the latest
// known day.
fn is_in_doubt(burn: Burn, since: [Record], days: [Day], today: Size) -> Bool {
  proved require not since.is_empty() and since[0].at <= today < days.size
  claim result == not (is_well_measured(burn) and is_well_founded(since, days, today))

  is_estimate = burn.from == :estimate
  saw_too_little_cold = burn.degree_days < trusted_degree_days
  weather_is_guessed = days[since[0].at + 1..].any(day => day.is_guess)
  level_is_stale =
    today - since[0].at > trusted_days and since[1..].any(record => record.gallons > 0)
  is_estimate or saw_too_little_cold or weather_is_guessed or level_is_stale
}

// ## The lines that count

// Whoever sent the latest ticket is expected again, and so is the dealer of a line that begins
// after that. Returns their lines, and the gallons of the others that haven't ended.
fn set_aside(held: [Held], records: [Record], days: [Day], today: Date) -> (List<Line>, Volume) {
  proved require every record in records { record.at < days.size }
  claim result.0 == counted(held, records, days)
  claim result.1.units == left_out(held, records, days, today)

  latest_ticket = records.last_where(record => not record.dealer_ids.is_empty())
  var counting = List<Line>(), elsewhere: Volume = 0
  for it in held {
    counts = if latest_ticket is some(latest) {
      latest.dealer_ids.has(it.dealer_id) or it.line.starts_on > days[latest.at].date
    } else {
      true
    }

    if counts {
      counting.push(it.line)
    } else if it.line.ends_on >= today {
      elsewhere += it.line.gallons
    }
  }

  (counting, elsewhere)
}

// The lines that cover any day from `first` to `last`.
fn in_force(lines: [Line], first: Date, last: Date) -> List<Line> {
  claim result == lines.filter(line => line.ends_on >= first and line.starts_on <= last)
  claim every from: Date {
    every to: Date {
      split.protected(result, from, to) <= split.protected(lines, from, to)
    }
  }

  claim split.protected(result, first, last) == split.protected(lines, first, last)
  claim split.protected(result, first, last) == result.sum(line => line.gallons.units)

  lines.filter(line => line.ends_on >= first and line.starts_on <= last)
}

// ## The deliveries to come

data Projection { needed: Volume, shortfall: Volume, runs_out_on: Date? }

// Splits the deliveries that are expected from today on across these lines. `known` is the position
// of the latest record that shows the room.
fn project(
  lines: [Line],
  records: [Record],
  known: Size,
  burn: Burn,
  days: [Day],
  today: Size,
) -> Projection {
  proved require tank.is_history(records, days, today) and are_in_order(days)
  proved require records.find_last_where(it => tank.is_known(it)) == some(known)

  claim result.needed.units == tank.room_on(records[known..], days, burn, days.size - 1)
  claim is_fair_shortfall(result.shortfall.units, lines, records, burn, days, today)
  claim result.shortfall >= 0 and (result.runs_out_on is not none) == (result.shortfall > 0)
  claim if result.runs_out_on is some(day) {
    days[today].date <= day and day <= days[days.size - 1].date
  }

  rooms = tank.rooms(records[known..], days, burn, today)
  expected = expected_deliveries(rooms, days[today..], burn.usual_delivery(records))
  at_market = split.at_market(lines, expected)
  proof shortfall_is_fair(lines, records, known, burn, days, today, expected, at_market)
  Projection {
    needed: expected.sum(delivery => Volume(delivery.gallons)),
    shortfall: at_market.sum(),
    runs_out_on: at_market.find_where(gallons => gallons > 0).map(at => expected[at].day),
  }
}

// The truck comes whenever there's room for the usual delivery, and once more on the last day.
// `ahead` begins today, and `rooms` has what the room would be on each of its days if none came.
fn expected_deliveries(rooms: [Volume], ahead: [Day], usual: Volume) -> List<Delivery> {
  proved require rooms.size == ahead.size and ahead.size > 0 and are_in_order(ahead) and usual >= 0
  proved require every room in rooms { room >= 0 }
  proved require every k in 1..rooms.size { rooms[k - 1] <= rooms[k] }

  spec today = ahead[0].date
  claim result.sum(it => it.gallons.units) == rooms[rooms.size - 1].units
  claim every it in result {
    today <= it.day and any each in ahead { each.date == it.day }
  }

  // No oil is delivered before there's room for it.
  claim every k in 1..ahead.size {
    delivered_before(result, ahead[k].date) <= rooms[k - 1].units
  }

  // None is later than the member's usual amount.
  claim every k in 0..ahead.size {
    rooms[k].units - usual.units <= split.delivered(result, today, ahead[k].date)
  }

  var deliveries = List<Delivery>(), delivered: Volume = 0
  for at, day in ahead {
    invariant delivered.units == deliveries.sum(it => it.gallons.units)
    invariant if at == 0 { delivered == 0 } else { delivered <= rooms[at - 1] }
    invariant every it in deliveries {
      today <= it.day and any each in ahead { each.date == it.day }
    }

    invariant every k in 1..at {
      delivered_before(deliveries, ahead[k].date) <= rooms[k - 1].units
    }

    invariant if at < ahead.size {
      every it in deliveries { it.day <= ahead[at].date }
    }

    if rooms[at] - delivered < usual and at < ahead.size - 1 { continue }
    while delivered < rooms[at] {
      invariant delivered <= rooms[at] and delivered.units == deliveries.sum(it => it.gallons.units)
      invariant split.delivered(deliveries, today, day.date) == delivered.units
      invariant every k in 0..at {
        rooms[k].units - usual.units <= split.delivered(deliveries, today, ahead[k].date)
      }

      gallons: Gallons = min(rooms[at] - delivered, units.max_gallons)
      deliveries.push(Delivery { day: day.date, gallons })
      delivered += gallons
    }
  }

  deliveries
}

// Works out whether one member's protected gallons will last. It assumes, as dealers do, that each
// delivery fills the tank, so that it's what was burned since the one before.
import json { Json }
import time { Date }
import ./split { Delivery, Line }
import ./units { Gallons, Volume }
import ./weather { Day, Degrees }

// In order of urgency.
pub type Status = out | at_risk | unknown | covered
pub Status is Json

// `runs_out_on` is the day of the first expected delivery that would have market gallons.
// `gallons_elsewhere` are with dealers who aren't expected, and count toward nothing else.
pub data Outlook {
  status: Status,
  gallons_left: Volume,
  gallons_elsewhere: Volume,
  gallons_needed: Volume? = none,
  shortfall: Volume? = none,
  runs_out_on: Date? = none,
}

pub Outlook is Json { writes_null = true }

pub type Filled = Volume where it > 0

// All that was delivered on one day, which is given by its position in the list of days.
pub data Fill { at: Size, gallons: Filled, dealer_ids: List<Int> }

// A line with the gallons that it has left, and its dealer.
pub data Held { dealer_id: Int, line: Line }

// The totals over some spans between one fill and the next.
data Usage { gallons: Volume = 0, degree_days: Degrees = 0, spans: Int = 0 }

// That's a few winter days. A rate that's taken from fewer says nothing about a season.
const least_degree_days: Degrees = 100

// ## The terms of the claims, in tenths of a gallon and of a degree day

spec fn cold_of(days: [Day]) -> Int { days.sum(day => day.degree_days.units) }

spec fn has_guess(days: [Day]) -> Bool {
  any day in days { day.is_guess }
}

// The days whose oil fill `i` replaced.
spec fn span_of(fills: [Fill], days: [Day], i: Int) -> [Day] {
  if not (1 <= i < fills.size and fills[i - 1].at < fills[i].at < days.size) { return [] }
  days[fills[i - 1].at + 1..fills[i].at + 1]
}

spec fn past_gallons(fills: [Fill], days: [Day], count: Int) -> Int {
  if count < 2 or count > fills.size { return 0 }
  past_gallons(fills, days, count - 1)
    + if has_guess(span_of(fills, days, count - 1)) { 0 } else { fills[count - 1].gallons.units }
}

spec fn past_cold(fills: [Fill], days: [Day], count: Int) -> Int {
  if count < 2 or count > fills.size { return 0 }
  span = span_of(fills, days, count - 1)
  past_cold(fills, days, count - 1) + if has_guess(span) { 0 } else { cold_of(span) }
}

spec fn past_spans(fills: [Fill], days: [Day], count: Int) -> Int {
  if count < 2 or count > fills.size { return 0 }
  past_spans(fills, days, count - 1)
    + if has_guess(span_of(fills, days, count - 1)) { 0 } else { 1 }
}

// What's burned on these days, at so many gallons for so much cold.
spec fn burned_on(days: [Day], gallons: Int, cold: Int) -> Int {
  if cold <= 0 { 0 } else { (gallons * cold_of(days)).ceil_div(cold) }
}

spec fn delivered_before(deliveries: [Delivery], day: Date) -> Int {
  deliveries.sum(it => if it.day < day { it.gallons.units } else { 0 })
}

spec fn are_in_order(days: [Day]) -> Bool {
  every i in 0..days.size {
    every j in 0..i { days[j].date < days[i].date }
  }
}

// This line had begun by the member's latest delivery day, and only other dealers came that day.
spec fn is_passed_by(it: Held, fills: [Fill], days: [Day]) -> Bool {
  latest = fills.last() else return false
  latest.at < days.size
    and it.line.starts_on <= days[latest.at].date
    and every id in latest.dealer_ids { id != it.dealer_id }
}

spec fn counted(held: [Held], fills: [Fill], days: [Day]) -> [Line] {
  held.filter(it => not is_passed_by(it, fills, days)).map(it => it.line)
}

spec fn left_out(held: [Held], fills: [Fill], days: [Day], today: Date) -> Int {
  held.sum(it => if is_passed_by(it, fills, days) and today <= it.line.ends_on {
    it.line.gallons.units
  } else {
    0
  })
}

// ## The outlook

// `days` ends at spring.
pub fn assess(held: [Held], fills: [Fill], days: [Day], today: Date) -> Outlook {
  require not days.is_empty() and today <= days[days.size - 1].date
  require every i in 1..fills.size { fills[i - 1].at < fills[i].at }
  require every fill in fills { fill.at < days.size }
  proved require are_in_order(days)

  spec lines = counted(held, fills, days)
  spec last_day = days[days.size - 1].date
  spec ahead = if fills.last() is some(fill) { days[fill.at + 1..] } else { days }
  spec gallons = past_gallons(fills, days, fills.size)
  spec cold = past_cold(fills, days, fills.size)
  spec usual = gallons.ceil_div(max(past_spans(fills, days, fills.size), 1))

  claim result.gallons_left.units == split.protected(lines, today, last_day)
  claim result.gallons_elsewhere.units == left_out(held, fills, days, today)
  claim (result.status == :out) == (result.gallons_left == 0)

  // With 100 degree days to go on, a member needs what they'll have burned since their last fill.
  claim (result.gallons_needed is not none) == (cold >= 1000)
  claim (result.shortfall is not none) == (cold >= 1000)
  claim if result.gallons_needed is some(needed) { needed.units == burned_on(ahead, gallons, cold) }

  // Whoever has gallons left is at risk just if they'd buy at market, and is otherwise covered
  // unless there's too little to go on.
  claim (result.runs_out_on is not none) == (result.shortfall is some(short) and short > 0)
  claim (result.status == :at_risk) == (result.gallons_left > 0 and result.runs_out_on is not none)
  claim (result.status == :covered)
    == (result.gallons_left > 0 and result.shortfall == some(0) and not has_guess(ahead))
  claim if result.runs_out_on is some(day) { today <= day and day <= last_day }

  // Nobody is called covered on too little history, or on guessed weather.
  claim if result.status == :covered {
    fills.size >= 2
      and result.gallons_left > 0
      and every day in days[fills[fills.size - 1].at + 1..] { not day.is_guess }
  }

  // Nor is anyone who needs more than they have.
  claim if result.shortfall is some(short) {
    burned_on(ahead, gallons, cold) - result.gallons_left.units
      <= short.units
      <= burned_on(ahead, gallons, cold)
  }

  // Gallons that have lapsed by some day don't count toward what's burned from that day on.
  claim if result.shortfall is some(short) {
    every k in 0..ahead.size {
      burned_on(ahead, gallons, cold) - burned_on(ahead[..k], gallons, cold)
        <= split.protected(lines, ahead[k].date, last_day) + short.units
    }
  }

  // Nor do those that haven't begun. The tank can only wait for one usual delivery.
  claim if result.shortfall is some(short) {
    every k in 0..ahead.size {
      if today <= ahead[k].date {
        burned_on(ahead[..k + 1], gallons, cold) - usual
          <= split.protected(lines, today, ahead[k].date) + short.units
      }
    }
  }

  // There's no false alarm: if the lines last from today to spring, only the excess is short.
  claim if result.shortfall is some(short)
      and every line in lines { line.starts_on <= today and last_day <= line.ends_on } {
    short.units == max(burned_on(ahead, gallons, cold) - result.gallons_left.units, 0)
  }

  spring = days[days.size - 1].date
  (counting, gallons_elsewhere) = set_aside(held, fills, days, today)
  usable = counting.filter(line => line.ends_on >= today and line.starts_on <= spring)
  gallons_left = usable.sum(line => Volume(line.gallons))
  usage = measure(fills, days) else {
    status: Status = if gallons_left > 0 { :unknown } else { :out }
    return Outlook { status, gallons_left, gallons_elsewhere }
  }

  since_last_fill = days[fills[fills.size - 1].at + 1..]
  expected = expected_deliveries(usage, since_last_fill, today)
  at_market = split.at_market(usable, expected)
  prove every it in expected { today <= it.day and it.day <= spring }
  prove split.delivered(expected, today, spring) == expected.sum(it => it.gallons.units)
  prove every from: Date {
    every to: Date {
      split.protected(usable, from, to) <= split.protected(lines, from, to)
    }
  }

  prove split.protected(usable, today, spring) == gallons_left.units
  prove every from: Date {
    split.delivered(expected, from, spring) + delivered_before(expected, from)
      == expected.sum(it => it.gallons.units)
  }

  runs_out_on = at_market.find_where(gallons => gallons > 0).map(at => expected[at].day)

  Outlook {
    status: status_of(
      gallons_left > 0,
      runs_out_on is not none,
      since_last_fill.any(day => day.is_guess),
    ),
    gallons_left,
    gallons_elsewhere,
    gallons_needed: expected.sum(delivery => Volume(delivery.gallons)),
    shortfall: at_market.sum(),
    runs_out_on,
  }
}

// Whoever came last is expected again, and so is the dealer of a line that begins after that.
// Returns their lines, and the gallons of the others that haven't ended.
fn set_aside(held: [Held], fills: [Fill], days: [Day], today: Date) -> (List<Line>, Volume) {
  proved require every fill in fills { fill.at < days.size }
  claim result.0 == counted(held, fills, days)
  claim result.1.units == left_out(held, fills, days, today)

  var counting = List<Line>(), elsewhere: Volume = 0
  for it in held {
    counts = if fills.last() is some(latest) {
      latest.dealer_ids.has(it.dealer_id) or it.line.starts_on > days[latest.at].date
    } else {
      true
    }

    if counts {
      counting.push(it.line)
    } else if it.line.ends_on >= today {
      elsewhere += it.line.gallons
    }
  }

  (counting, elsewhere)
}

// A guess is good enough for a warning, but not for an all-clear, since a mild autumn says little
// about January.
table status_of(has_gallons: Bool, runs_out: Bool, rests_on_guess: Bool) -> Status {
  false | _     | _     => :out
  true  | true  | _     => :at_risk
  true  | false | true  => :unknown
  true  | false | false => :covered
}

// Returns none if there's too little to go on. A span with a guessed day in it is left out.
fn measure(fills: [Fill], days: [Day]) -> Usage? {
  proved require every i in 1..fills.size { fills[i - 1].at < fills[i].at }
  proved require every fill in fills { fill.at < days.size }
  claim (result is not none) == (past_cold(fills, days, fills.size) >= 1000)
  claim if result is some(usage) {
    usage.gallons.units == past_gallons(fills, days, fills.size)
      and usage.degree_days.units == past_cold(fills, days, fills.size)
      and usage.spans == past_spans(fills, days, fills.size)
      and usage.gallons >= 0
  }

  if fills.size < 2 { return none }

  var usage = Usage {}
  for i in 1..fills.size {
    invariant usage.degree_days.units == past_cold(fills, days, i)

    span = days[fills[i - 1].at + 1..fills[i].at + 1]
    if span.any(day => day.is_guess) { continue }
    usage.gallons += fills[i].gallons
    usage.degree_days += span.sum(day => day.degree_days)
    usage.spans += 1
  }

  if usage.degree_days >= least_degree_days { usage } else { none }
}

// The truck comes whenever the member has burned their usual delivery, but not before today, and
// once more on the last day to replace the rest.
fn expected_deliveries(usage: Usage, since_last_fill: [Day], today: Date) -> List<Delivery> {
  proved require usage.gallons >= 0 and usage.degree_days > 0 and are_in_order(since_last_fill)
  proved require if since_last_fill.last() is some(day) { today <= day.date }

  spec past = usage.gallons.units
  spec cold_past = usage.degree_days.units
  claim result.sum(it => it.gallons.units) == burned_on(since_last_fill, past, cold_past)
  claim every it in result {
    today <= it.day and any each in since_last_fill { each.date == it.day }
  }

  // No oil is delivered before it's been burned.
  claim every k in 0..since_last_fill.size {
    delivered_before(result, since_last_fill[k].date)
      <= burned_on(since_last_fill[..k], past, cold_past)
  }

  // From today on, none is later than the member's usual amount.
  claim every k in 0..since_last_fill.size {
    if today <= since_last_fill[k].date {
      burned_on(since_last_fill[..k + 1], past, cold_past) - past.ceil_div(max(usage.spans, 1))
        <= split.delivered(result, today, since_last_fill[k].date)
    }
  }

  usual = usage.gallons.div(usage.spans, :up)
  prove usual.units == past.ceil_div(max(usage.spans, 1)) and usual >= 0
  var deliveries = List<Delivery>(), cold: Degrees = 0, delivered: Volume = 0
  for at, day in since_last_fill {
    invariant cold.units == cold_of(since_last_fill[..at])
    invariant delivered.units == deliveries.sum(it => it.gallons.units)
    invariant delivered.units <= burned_on(since_last_fill[..at], past, cold_past)
    invariant if at == since_last_fill.size {
      delivered.units == burned_on(since_last_fill[..at], past, cold_past)
    }

    invariant every it in deliveries {
      today <= it.day and any each in since_last_fill { each.date == it.day }
    }

    invariant every k in 0..at {
      delivered_before(deliveries, since_last_fill[k].date)
        <= burned_on(since_last_fill[..k], past, cold_past)
    }

    invariant if at < since_last_fill.size {
      every it in deliveries { it.day <= since_last_fill[at].date }
    }

    invariant every k in 0..at {
      if today <= since_last_fill[k].date {
        burned_on(since_last_fill[..k + 1], past, cold_past) - usual.units
          <= split.delivered(deliveries, today, since_last_fill[k].date)
      }
    }

    prove split.delivered(deliveries, today, day.date) == delivered.units
    prove delivered_before(deliveries, day.date) <= delivered.units
    cold += day.degree_days
    prove burned_on(since_last_fill[..at], past, cold_past)
      <= burned_on(since_last_fill[..at + 1], past, cold_past)
    if day.date < today { continue }

    burned = usage.gallons.mul_div_decimal(cold, usage.degree_days, :up)
      else panic("a few years' oil fits")
    prove burned.units == burned_on(since_last_fill[..at + 1], past, cold_past)
    if burned - delivered < usual and at < since_last_fill.size - 1 { continue }
    while delivered < burned {
      invariant delivered <= burned and delivered.units == deliveries.sum(it => it.gallons.units)
      invariant every it in deliveries {
        today <= it.day and any each in since_last_fill { each.date == it.day }
      }

      invariant every k in 0..=at {
        delivered_before(deliveries, since_last_fill[k].date)
          <= burned_on(since_last_fill[..k], past, cold_past)
      }

      invariant split.delivered(deliveries, today, day.date) == delivered.units
      invariant every it in deliveries { it.day <= day.date }
      invariant every k in 0..at {
        if today <= since_last_fill[k].date {
          burned_on(since_last_fill[..k + 1], past, cold_past) - usual.units
            <= split.delivered(deliveries, today, since_last_fill[k].date)
        }
      }

      gallons: Gallons = min(burned - delivered, units.max_gallons)
      deliveries.push(Delivery { day: day.date, gallons })
      delivered += gallons
    }
  }

  deliveries
}

// Works out whether one member's protected gallons will last. It assumes, as dealers do, that each
// delivery fills the tank, so that it's what was burned since the one before.
import json { Json }
import time { Date }
import ./split { Delivery, Line }
import ./units { Gallons, Volume }
import ./weather { Day, Degrees }

// In order of urgency.
pub type Status = out | at_risk | unknown | covered
pub Status is Json

// `runs_out_on` is the day of the first expected delivery that would have market gallons.
pub data Outlook {
  status: Status,
  gallons_left: Volume,
  gallons_needed: Volume? = none,
  shortfall: Volume? = none,
  runs_out_on: Date? = none,
}

pub Outlook is Json { writes_null = true }

// All that was delivered on one day, which is given by its position in the list of days.
pub data Fill { at: Int, gallons: Volume }

// The totals over some spans between one fill and the next.
data Usage { gallons: Volume = 0, degree_days: Degrees = 0, spans: Int = 0 }

// That's a few winter days. A rate that's taken from fewer says nothing about a season.
const least_degree_days: Degrees = 100

// `days` ends at spring, `fills` are in order, and each of `lines` has the gallons that it has
// left.
pub fn assess(lines: [Line], fills: [Fill], days: [Day], today: Date) -> Outlook {
  require not days.is_empty()

  // Nobody is called covered on too little history, or on guessed weather.
  claim if result.status == :covered {
    fills.size >= 2
      and result.gallons_left > 0
      and every day in days[fills[fills.size - 1].at + 1..] { not day.is_guess }
  }

  spring = days[days.size - 1].date
  usable = lines.filter(line => line.ends_on >= today and line.starts_on <= spring)
  gallons_left = usable.sum(line => Volume(line.gallons))
  usage = measure(fills, days)
    else return Outlook { status: if gallons_left > 0 { :unknown } else { :out }, gallons_left }

  since_last_fill = days[fills[fills.size - 1].at + 1..]
  expected = expected_deliveries(usage, since_last_fill, today)
  at_market = split.at_market(usable, expected)
  runs_out_on = at_market.find_where(gallons => gallons > 0).map(at => expected[at].day)

  Outlook {
    status: status_of(
      gallons_left > 0,
      runs_out_on is not none,
      since_last_fill.any(day => day.is_guess),
    ),
    gallons_left,
    gallons_needed: expected.sum(delivery => Volume(delivery.gallons)),
    shortfall: at_market.sum(),
    runs_out_on,
  }
}

// A guess is good enough for a warning, but not for an all-clear, since a mild autumn says little
// about January.
table status_of(has_gallons: Bool, runs_out: Bool, rests_on_guess: Bool) -> Status {
  false | _     | _     => :out
  true  | true  | _     => :at_risk
  true  | false | true  => :unknown
  true  | false | false => :covered
}

// Returns none if there's too little to go on. A span with a guessed day in it is left out.
fn measure(fills: [Fill], days: [Day]) -> Usage? {
  if fills.size < 2 { return none }

  var usage = Usage {}
  for i in 1..fills.size {
    span = days[fills[i - 1].at + 1..fills[i].at + 1]
    if span.any(day => day.is_guess) { continue }
    usage.gallons += fills[i].gallons
    usage.degree_days += span.sum(day => day.degree_days)
    usage.spans += 1
  }

  if usage.degree_days >= least_degree_days { usage } else { none }
}

// The truck comes whenever the member has burned their usual delivery, but not before today, and
// once more on the last day to replace the rest.
fn expected_deliveries(usage: Usage, since_last_fill: [Day], today: Date) -> List<Delivery> {
  usual = usage.gallons.div(usage.spans, :up)
  var deliveries = List<Delivery>(), cold: Degrees = 0, delivered: Volume = 0
  for at, day in since_last_fill {
    cold += day.degree_days
    if day.date < today { continue }

    burned = usage.gallons.mul_div_decimal(cold, usage.degree_days, :up)
      else panic("a few years' oil fits")
    if burned - delivered < usual and at < since_last_fill.size - 1 { continue }
    while delivered < burned {
      gallons: Gallons = min(burned - delivered, units.max_gallons)
      deliveries.push(Delivery { day: day.date, gallons })
      delivered += gallons
    }
  }

  deliveries
}

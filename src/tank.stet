// Works out how fast one member burns oil, and how much room their tank will have. Room is what it
// would take to fill the tank at a day's end.
import ./units { Volume }
import ./weather { Day, Degrees }

pub type Filled = Volume where it > 0

// All that was delivered on one day, which is given by its position in the list of days.
pub data Record { at: Size, gallons: Filled, dealer_ids: List<Int> }

// So many gallons are burned for so many degree days, and a delivery usually brings `usual`.
pub data Burn { gallons: Volume, degree_days: Degrees, usual: Volume }
  where gallons >= 0 and degree_days > 0 and usual >= 0

// The totals over some spans between one fill and the next.
data Usage { gallons: Volume = 0, degree_days: Degrees = 0, spans: Int = 0 }

// That's a few winter days. A rate that's taken from fewer says nothing about a season.
const least_degree_days: Degrees = 100

// ## The terms of the claims, in tenths of a gallon and of a degree day

// There's at most one for a day, and none after today.
pub spec fn is_history(records: [Record], days: [Day], today: Int) -> Bool {
  0 <= today < days.size
    and every i in 1..records.size { records[i - 1].at < records[i].at }
    and every record in records { record.at <= today }
}

pub spec fn cold_of(days: [Day]) -> Int { days.sum(day => day.degree_days.units) }

pub spec fn has_guess(days: [Day]) -> Bool {
  any day in days { day.is_guess }
}

// The days after `from`, up to and including `to`.
pub spec fn after(days: [Day], from: Int, to: Int) -> [Day] {
  if 0 <= from <= to < days.size { days[from + 1..to + 1] } else { [] }
}

// The room at the end of day `at`, if nothing more is delivered.
pub spec fn room_on(records: [Record], days: [Day], burn: Burn, at: Int) -> Int {
  last = records.last() else return 0
  (burn.gallons.units * cold_of(after(days, last.at, at))).ceil_div(burn.degree_days.units)
}

// The days whose oil fill `i` replaced.
spec fn span_of(fills: [Record], days: [Day], i: Int) -> [Day] {
  if 1 <= i < fills.size { after(days, fills[i - 1].at, fills[i].at) } else { [] }
}

spec fn past_gallons(fills: [Record], days: [Day], count: Int) -> Int {
  if count < 2 or count > fills.size { return 0 }
  past_gallons(fills, days, count - 1)
    + if has_guess(span_of(fills, days, count - 1)) { 0 } else { fills[count - 1].gallons.units }
}

spec fn past_cold(fills: [Record], days: [Day], count: Int) -> Int {
  if count < 2 or count > fills.size { return 0 }
  span = span_of(fills, days, count - 1)
  past_cold(fills, days, count - 1) + if has_guess(span) { 0 } else { cold_of(span) }
}

spec fn past_spans(fills: [Record], days: [Day], count: Int) -> Int {
  if count < 2 or count > fills.size { return 0 }
  past_spans(fills, days, count - 1)
    + if has_guess(span_of(fills, days, count - 1)) { 0 } else { 1 }
}

// ## The burn rate

// Returns none if there's too little to go on. A span with a guessed day in it is left out.
pub fn burn_rate(records: [Record], days: [Day], today: Size) -> Burn? {
  proved require is_history(records, days, today)
  claim (result is not none) == (past_cold(records, days, records.size) >= 1000)
  claim if result is some(burn) {
    burn.gallons.units == past_gallons(records, days, records.size)
      and burn.degree_days.units == past_cold(records, days, records.size)
      and burn.usual.units
        == burn.gallons.units.ceil_div(max(past_spans(records, days, records.size), 1))
  }

  var usage = Usage {}
  for i in 1..records.size {
    span = days[records[i - 1].at + 1..records[i].at + 1]
    if span.any(day => day.is_guess) { continue }
    usage.gallons += records[i].gallons
    usage.degree_days += span.sum(day => day.degree_days)
    usage.spans += 1
  }

  if usage.degree_days < least_degree_days { return none }
  Burn {
    gallons: usage.gallons,
    degree_days: usage.degree_days,
    usual: usage.gallons.div(usage.spans, :up),
  }
}

// ## Room

// Returns the room at the end of each day from today on, if nothing more is delivered.
pub fn rooms(records: [Record], days: [Day], burn: Burn, today: Size) -> List<Volume> {
  proved require is_history(records, days, today) and not records.is_empty()
  claim result.size == days.size - today
  claim every k in 0..result.size { result[k].units == room_on(records, days, burn, today + k) }
  claim every room in result { room >= 0 }
  claim every k in 1..result.size { result[k - 1] <= result[k] }

  // This is in tenths of a gallon, times the rate's degree days, so that nothing is rounded.
  scale = burn.degree_days.units
  var exact = burn.scaled(days[records[records.size - 1].at + 1..today + 1])
  var ahead: List<Volume> = [Volume.units(exact.ceil_div(scale))]
  for at in today + 1..days.size {
    exact += burn.scaled(days[at..at + 1])
    ahead.push(Volume.units(exact.ceil_div(scale)))
  }

  ahead
}

fn Burn.scaled(self, days: [Day]) -> Int {
  claim result == @gallons.units * cold_of(days) and result >= 0

  @gallons.units * days.sum(day => day.degree_days.units)
}

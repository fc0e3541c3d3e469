// Works out how fast one member burns oil, and how much room their tank will have. Room is what it
// would take to fill the tank at a day's end.
part proofs/tank, specs/only_fills, specs/tank

import json { Json }
import ./units { Gallons, Percent, Volume }
import ./weather { Day, Degrees }

// What one day's deliveries add up to, which may be nothing.
pub type DayGallons = Volume where it >= 0
pub data Gauge { tank_gallons: Gallons, percent: Percent }

// All that's recorded for one day, which is given by its position in the list of days. It's
// `filled` if any of its deliveries filled the tank. Outside oil has no dealer.
pub data Record {
  at: Size,
  gallons: DayGallons,
  filled: Bool,
  dealer_ids: List<Int>,
  gauge: Gauge? = none,
}

pub type Source = fills | gauge | estimate
pub Source is Json

// So many gallons are burned for so many degree days. `per_delivery` is what a delivery brought on
// average, which may be too much for the tank, so plan by `usual_delivery`.
pub data Burn { from: Source, gallons: Volume, degree_days: Degrees, per_delivery: Volume }
  where gallons >= 0 and degree_days > 0 and per_delivery >= 0

// The totals over some spans between one known day and another.
data Usage {
  burned: Volume = 0,
  degree_days: Degrees = 0,
  delivered: Volume = 0,
  delivery_days: Int = 0,
}

// That's a few winter days. A rate that's taken from fewer says nothing about a season.
const least_degree_days: Degrees = 100

// Gauges are coarse, so it takes more cold for their error to be small beside the burn.
const least_gauge_degree_days: Degrees = 1_000

// For a member who had no delivery in the spans that their rate is from.
const typical_delivery: Volume = 150

// ## Records

// The same as `is_history`, for a `require` that has to run.
pub fn forms_history(records: [Record], days: [Day], today: Size) -> Bool {
  claim result == is_history(records, days, today)

  today < days.size
    and every i in 1..records.size { records[i - 1].at < records[i].at }
    and records.all(record => record.at <= today)
}

// ## The burn rate

// Returns none if there's too little to go on. specs/tank.stet has the terms of the claim, and
// specs/only_fills.stet checks it another way.
pub fn burn_rate(records: [Record], yearly: Gallons?, days: [Day], today: Size) -> Burn? {
  proved require is_history(records, days, today)

  spec by_fills = totals(records, days, :fills, records.size)
  spec by_gauge = totals(records, days, :gauge, records.size)
  spec last_year = cold_of(days[max(today - 365, 0)..today])
  claim if by_fills.cold >= tenths(100) {
    result is some(burn) and burn.from == :fills and is_measured_by(burn, by_fills)
  } else if by_gauge.cold >= tenths(1_000) and by_gauge.burned > 0 {
    result is some(burn) and burn.from == :gauge and is_measured_by(burn, by_gauge)
  } else if yearly is some(gallons) and last_year >= tenths(100) {
    result is some(burn)
      and burn.from == :estimate
      and burn.gallons.units == gallons.units
      and burn.degree_days.units == last_year
      and burn.per_delivery == 150
  } else {
    result is none
  }

  fills = measure(records, days, :fills, today)
  if fills.degree_days >= least_degree_days { return fills.burn(:fills) }

  gauged = measure(records, days, :gauge, today)
  if gauged.degree_days >= least_gauge_degree_days and gauged.burned > 0 {
    return gauged.burn(:gauge)
  }

  gallons = try yearly
  degree_days = days[..today].last_items(365).sum(day => day.degree_days)
  if degree_days < least_degree_days { return none }
  Burn { from: :estimate, gallons, degree_days, per_delivery: typical_delivery }
}

fn measure(records: [Record], days: [Day], from: Source, today: Size) -> Usage {
  proved require is_history(records, days, today)

  spec used = totals(records, days, from, records.size)
  claim result.burned.units == used.burned and result.degree_days.units == used.cold
  claim result.delivered.units == used.delivered and result.delivery_days == used.delivery_days

  var usage = Usage {}
  for i, last in records {
    invariant usage.burned.units == totals(records, days, from, i).burned
    invariant usage.degree_days.units == totals(records, days, from, i).cold
    invariant usage.delivered.units == totals(records, days, from, i).delivered
    invariant usage.delivery_days == totals(records, days, from, i).delivery_days

    if not last.ends_span(from) { continue }
    first = records[..i].find_last_where(it => it.ends_span(from)) else continue
    (span, within) = (days[records[first].at + 1..last.at + 1], records[first + 1..i + 1])
    delivered = within.sum(it => Volume(it.gallons))
    burned = delivered + last.room() - records[first].room()
    if burned < 0 or span.any(day => day.is_guess) { continue }

    usage.burned += burned
    usage.degree_days += span.sum(day => day.degree_days)
    usage.delivered += delivered
    usage.delivery_days += within.count(it => it.gallons > 0)
  }

  usage
}

fn Record.ends_span(self, from: Source) -> Bool {
  claim result == is_end(self, from)

  if from == :fills { @filled } else { @shows_room() }
}

fn Usage.burn(self, from: Source) -> Burn {
  per_delivery = if @delivery_days > 0 {
    @delivered.div(@delivery_days, :up)
  } else {
    typical_delivery
  }

  Burn { from, gallons: @burned, degree_days: @degree_days, per_delivery }
}

// A small tank has to be filled before it's dry. Even a reading on a delivery day gives its size.
pub fn Burn.usual_delivery(self, records: [Record]) -> Volume {
  claim result.units
    == if latest_reading(records) is some(gauge) {
      min(@per_delivery.units, (3 * gauge.tank_gallons.units).ceil_div(4))
    } else {
      @per_delivery.units
    }

  gauge = records.last_where(record => record.gauge is not none)?.gauge else return @per_delivery
  min(@per_delivery, Volume(gauge.tank_gallons).mul_div(3, 4, :up) else panic("a share fits"))
}

// ## Room

// A reading on a delivery day might be from before it or after, so it shows nothing.
pub fn Record.shows_room(self) -> Bool {
  claim result == is_known(self)

  @filled or (@gallons == 0 and @gauge is not none)
}

fn Record.room(self) -> Volume {
  proved require is_known(self)
  claim result.units == known_room(self) and result >= 0

  if @filled { return 0 }
  gauge = @gauge else panic("it's known by a reading")
  Volume(gauge.tank_gallons).mul_div_decimal(100 - gauge.percent, 100, :up)
    else panic("a share fits")
}

// Returns the room at the end of each day from today on, if nothing more is delivered. `since`
// begins with the latest known day, so any later delivery is a part fill.
pub fn rooms(since: [Record], days: [Day], burn: Burn, today: Size) -> List<Volume> {
  proved require is_history(since, days, today) and not since.is_empty() and is_known(since[0])
  claim result.size == days.size - today
  claim every k in 0..result.size { result[k].units == room_on(since, days, burn, today + k) }
  claim every room in result { room >= 0 }
  claim every k in 1..result.size { result[k - 1] <= result[k] }

  // This is in tenths of a gallon, times the rate's degree days, so that nothing is rounded.
  scale = burn.degree_days.units
  var exact = since[0].room().units * scale
  for i in 1..since.size {
    invariant exact == exact_room(since, days, burn, i) and exact >= 0

    exact += burn.scaled(days[since[i - 1].at + 1..since[i].at + 1])
    exact = max(exact - since[i].gallons.units * scale, 0)
  }

  exact += burn.scaled(days[since[since.size - 1].at + 1..today + 1])
  var ahead: List<Volume> = [Volume.units(exact.ceil_div(scale))]
  for at in today + 1..days.size {
    invariant exact
      == exact_room(since, days, burn, since.size)
        + burn.gallons.units * cold_of(after(days, since[since.size - 1].at, at - 1))
    invariant exact >= 0
      and ahead.size == at - today
      and ahead[ahead.size - 1].units == exact.ceil_div(scale)
    invariant every k in 0..ahead.size { ahead[k].units == room_on(since, days, burn, today + k) }
    invariant every k in 1..ahead.size { ahead[k - 1] <= ahead[k] }

    proof cold_adds_up(days, since[since.size - 1].at, at - 1, at)
    exact += burn.scaled(days[at..at + 1])
    ahead.push(Volume.units(exact.ceil_div(scale)))
  }

  ahead
}

// However the part fills fell, the need is never less than the known room and what's burned since,
// less their gallons.
pub proof fn no_oil_comes_from_nowhere(
  since: [Record],
  days: [Day],
  burn: Burn,
  today: Int,
  at: Int,
) {
  require is_history(since, days, today) and not since.is_empty() and today <= at < days.size
  claim room_on(since, days, burn, at) * burn.degree_days.units
    >= (known_room(since[0]) - delivered_in(since[1..])) * burn.degree_days.units
      + burn.gallons.units * cold_of(after(days, since[0].at, at))

  only_part_fills_take_up_room(since, days, burn, today, since.size)
  cold_adds_up(days, since[0].at, since[since.size - 1].at, at)
}

fn Burn.scaled(self, days: [Day]) -> Int {
  claim result == @gallons.units * cold_of(days) and result >= 0

  @gallons.units * days.sum(day => day.degree_days.units)
}

import ./tank { DayGallons, Gauge }
import ./units { Percent }

// Days are counted from January 1. The tests stand on day 30, and spring is day 78.
fn date(at: Int) -> Date {
  Date.of(2027, 1, 1)?.plus_days(at) else panic("that's a date")
}

fn winter(degree_days: Degrees, guessed: [Int] = []) -> List<Day> {
  List.filled_by(79, at => Day { date: date(at), degree_days, is_guess: guessed.has(at) })
}

fn line_of(gallons: Gallons, from: Int = 0, to: Int = 120, id: Int = 1) -> Line {
  Line { id, kind: :fixed, gallons, price: 3, starts_on: date(from), ends_on: date(to) }
}

fn fill_of(at: Size, gallons: DayGallons) -> Record {
  Record { at, gallons, filled: true, dealer_ids: [1] }
}

// That's 5 gallons a day, so 100 more are due on days 40 and 60, and 90 on day 78.
const steady: List<Record> = [fill_of(0, 180), fill_of(20, 100)]

// All of these lines and fills are one dealer's. The steady fills are 1,000 degree days apart.
fn outlook_for(
  lines: [Line],
  fills: [Record] = steady,
  days: [Day] = winter(50),
  yearly: Gallons? = none,
) -> Outlook {
  assess(lines.map(line => Held { dealer_id: 1, line }), fills, yearly, days, 30)
}

test "the oil burned since the last delivery counts, to the last tenth" {
  expect outlook_for([line_of(290)]) == Outlook {
    status: :covered,
    gallons_left: 290,
    gallons_elsewhere: 0,
    gallons_needed: 290,
    shortfall: 0,
    rate_from: :fills,
    level_known_on: date(20),
  }

  expect outlook_for([line_of(289.9)]).runs_out_on == date(78)
  expect outlook_for([line_of(150)]) == Outlook {
    status: :at_risk,
    gallons_left: 150,
    gallons_elsewhere: 0,
    gallons_needed: 290,
    shortfall: 140,
    runs_out_on: date(60),
    rate_from: :fills,
    level_known_on: date(20),
  }
}

test "gallons only help on the days that their line covers" {
  expect outlook_for([line_of(999, to: 59)]).shortfall == 190
  expect outlook_for([line_of(999, from: 41)]).runs_out_on == date(40)
  expect outlook_for([line_of(100, to: 59), line_of(190, from: 60, id: 2)]).status == :covered
  expect outlook_for([line_of(999, to: 29), line_of(999, from: 79, id: 2)]).status == :out
}

test "a line with a dealer who didn't come last is elsewhere, until it ends" {
  (to, elsewhere) = each((29, Volume(0)), (30, 999))
  held = [Held { dealer_id: 2, line: line_of(999, from: 20, to: to) }]
  found = assess(held, steady, none, winter(30), 30)
  expect found.status == :out and found.gallons_elsewhere == elsewhere
}

test "a delivery that's overdue is expected today" {
  fills = [fill_of(0, 100), fill_of(10, 100)]
  expect outlook_for([line_of(150)], fills).runs_out_on == date(30)
}

test "colder days ahead use more oil" {
  var days = winter(30)
  for edit day in days[21..] { day.degree_days = 60 }
  expect outlook_for([line_of(290)], steady, days).gallons_needed == 580
}

test "too little to go on is unknown, unless the gallons are already gone" {
  plenty = [line_of(999)]
  expect outlook_for(plenty, steady[..each(0, 1)]).status == :unknown
  expect outlook_for(plenty, steady, winter(each(Degrees(0), 4.9, 5, 49.9))).status == :unknown
  expect outlook_for(plenty, steady, winter(50, [each(1, 20, 21, 78)])).status == :unknown
  expect outlook_for([], []).status == :out
}

test "guessed weather still warns, and a guessed span doesn't skew the rate" {
  expect outlook_for([line_of(150)], steady, winter(30, [70])).status == :at_risk

  fills = [fill_of(0, 1), fill_of(10, 1), fill_of(20, 50)]
  expect outlook_for([line_of(999)], fills, winter(30, [5])).gallons_needed == 290
}

fn reading_of(at: Size, percent: Percent, tank_gallons: Gallons = 250) -> Record {
  Record { at, gallons: 0, filled: false, dealer_ids: [], gauge: Gauge { tank_gallons, percent } }
}

test "a gauge gives a rate from 1,000 degree days, if it has fallen" {
  plenty = [line_of(999)]
  fallen = [reading_of(0, 80), reading_of(20, 40)]
  expect outlook_for(plenty, fallen, winter(50)).gallons_needed == 440
  expect outlook_for(plenty, fallen, winter(49.9)).rate_from is none
  expect outlook_for(plenty, fallen, winter(50, [20])).rate_from is none
  expect outlook_for(plenty, [reading_of(0, 80), reading_of(20, 80)], winter(50)).rate_from is none
}

test "a reading's room is rounded up, and may call for a delivery today" {
  found = outlook_for([line_of(150)], steady + [reading_of(30, 37.9, tank_gallons: 275.1)])
  expect found.gallons_needed == 410.9 and found.runs_out_on == date(30)
}

// Three quarters of this tank is 75.075 gallons.
test "a delivery is due once three quarters of the tank, rounded up, is empty" {
  (percent, due): (Percent, Int) = each((25, 30), (25.1, 31))

  // Without the fills, the rate is from the estimate.
  records = steady[..each(0, 2)] + [reading_of(30, percent, tank_gallons: 100.1)]
  expect outlook_for([line_of(999, from: 40)], records, yearly: 150).runs_out_on == date(due)
}

test "an estimate is spread over the 365 days before today, given 100 degree days" {
  (cold_day, cold, is_used): (Int, Degrees, Bool) =
    each((34, 100, false), (35, 100, true), (399, 100, true), (399, 99.9, false), (400, 100, false))
  days = List.filled_by(401, at => Day {
    date: date(at),
    degree_days: if at == cold_day { cold } else { 0 },
    is_guess: false,
  })

  expect (assess([], [], 800, days, 400).rate_from == :estimate) == is_used
}

type Past = Int where 0 <= it <= 30
type Cold = Degrees where 0 <= it <= 165

test "nobody is covered who needs more than they have left" (
  left: Gallons,
  first: Past,
  second: Past,
  gallons: Gallons,
  cold: Cold,
) {
  fills = Set.of([first, second]).keys().sorted().map(at => fill_of(at, gallons))
  found = outlook_for([line_of(left)], fills, winter(cold))
  needed = found.gallons_needed else {
    expect found.status == :unknown
    return
  }

  // In steady weather, they go on burning the same each day.
  span = (first - second).abs()
  expect needed.units == (gallons.units * (78 - max(first, second))).ceil_div(span)
  expect (found.status == :covered) == (needed <= left and cold.units * span >= 10_000)
  expect found.shortfall == max(needed - left, 0)
}

type Tenths = Int where 1 <= it <= 2_000
type AnyDay = Int where 0 <= it <= 90
type SpellOfCold = Int where 0 <= it <= 60
data SmallLine { tenths: Tenths, from: AnyDay, to: AnyDay }

// The weather repeats `pattern`. The model keeps a tank's account day by day, in whole numbers.
test "the outlook agrees with living through the days" (
  small: List<SmallLine>,
  past: List<(Past, Tenths)>,
  pattern: [SpellOfCold; 7],
) {
  cold = List.filled_by(79, at => pattern[at % 7])
  fill_days = Set.of(past.map(fill => fill.0)).keys().sorted()
  filled = fill_days.map(at => past.filter(fill => fill.0 == at).sum(fill => fill.1))
  spans = small.map(it => (min(it.from, it.to), max(it.from, it.to)))
  found = outlook_for(
    List.filled_by(
      small.size,
      i => line_of(Volume.units(small[i].tenths), spans[i].0, spans[i].1, i),
    ),
    List.filled_by(filled.size, i => fill_of(fill_days[i], Volume.units(filled[i]))),
    List.filled_by(79, at => Day {
      date: date(at),
      degree_days: Degrees(cold[at]),
      is_guess: false,
    }),
  )

  measured = if fill_days is [first, .., last] { cold[first + 1..last + 1].sum() } else { 0 }
  if measured < 100 {
    expect found.gallons_needed is none and found.status is :unknown | :out
    return
  }

  (used, last_fill) = (filled[1..].sum(), fill_days[fill_days.size - 1])
  var left = small.map(it => Int(it.tenths)), bought = 0, at_market = 0, runs_out_on: Date? = none
  for at in max(30, last_fill + 1)..=78 {
    var order = (used * cold[last_fill + 1..at + 1].sum()).ceil_div(measured) - bought
    if order * (filled.size - 1) < used and at < 78 { continue }

    bought += order
    for i in List.filled_by(left.size, i => i).sorted_by(i => spans[i].1) {
      taken = if spans[i].0 <= at <= spans[i].1 { min(order, left[i]) } else { 0 }
      left[i] -= taken
      order -= taken
    }

    at_market += order
    if order > 0 and runs_out_on is none { runs_out_on = date(at) }
  }

  expect found.gallons_needed == Volume.units(bought) and found.shortfall == Volume.units(at_market)
  expect found.runs_out_on == runs_out_on
}

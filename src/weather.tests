fn date(text: Str) -> Date { Date.parse(text) else panic("that's a date") }

fn on(day: Str, temperatures: [(Str, Fahrenheit)]) -> Text {
  entered = temperatures.map(((text, mean_f)) => Temperature { day: date(text), mean_f })
  found = days(entered, date(day), date(day))[0]
  if found.is_guess { "guess {found.degree_days}" } else { "{found.degree_days}" }
}

test "a day's own temperature counts by how far it's below 65" {
  expect on("2027-01-10", [("2027-01-09", 0), ("2027-01-10", 20.5)]) == "44.5"
  expect on("2027-01-10", [("2027-01-10", -10)]) == "75.0"
  expect on("2027-07-10", [("2027-07-10", 80)]) == "0.0"
}

test "a missing day is like those within a week of its date, in any year" {
  expect on("2027-01-10", [("2026-01-17", 25), ("2027-01-09", 35), ("2026-01-18", 0)]) == "35.0"
  expect on("2027-01-02", [("2025-12-29", 25)]) == "40.0"
}

test "a week is a week in a leap year too" {
  expect on("2029-03-20", [("2028-03-27", 25)]) == "40.0"
  expect on("2029-03-20", [("2028-03-12", 25)]) == "guess 40.0"
  expect on("2029-01-07", [("2028-12-31", 25)]) == "40.0"
  expect on("2029-01-08", [("2028-12-31", 25)]) == "guess 40.0"
  expect on("2028-02-29", [(each("2027-02-22", "2027-03-07"), 25)]) == "40.0"
}

test "any other day is a guess from the latest fourteen temperatures" {
  october = date("2026-10-01")
    .through(date("2026-10-15"))
    .reversed()
    .map(day => Temperature { day, mean_f: if day.day == 1 { 0 } else { 55 } })
  expect days(october, date("2027-01-10"), date("2027-01-10"))
    == [Day { date: date("2027-01-10"), degree_days: 10, is_guess: true }]
  expect on("2027-01-10", []) == "guess 0.0"
}

type DayOfSummer = Int where 0 <= it <= 90

// The temperatures come in any order, and a winter's day may be before them all or after.
test "a guess is the average of the fourteen with the latest dates, whatever days are asked for" (
  drawn: [(DayOfSummer, Fahrenheit); 20],
) {
  by_day = Map.of_pairs(drawn)
  latest = by_day.keys().filter(at => by_day.keys().count(other => other > at) < 14)
  tenths = latest.sum(at => max(650 - by_day[at].units, 0))
  expected = Degrees.units((2 * tenths + latest.size) / (2 * latest.size))

  summer = date("2027-06-01").through(date("2027-08-31"))
  temperatures = by_day.map((at, mean_f) => Temperature { day: summer[at], mean_f })
  for last in ["2027-01-10", "2027-07-15", "2028-01-10"] {
    guesses = days(temperatures, date("2027-01-10"), date(last)).filter(day => day.is_guess)
    expect not guesses.is_empty() and guesses.all(day => day.degree_days == expected)
  }
}

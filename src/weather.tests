fn date(text: Str) -> Date { Date.parse(text) else panic("that's a date") }

fn on(day: Str, readings: [(Str, Fahrenheit)]) -> Text {
  entered = readings.map(((text, mean_f)) => Reading { day: date(text), mean_f })
  found = days(entered, date(day), date(day))[0]
  if found.is_guess { "guess {found.degree_days}" } else { "{found.degree_days}" }
}

test "a day's own temperature counts by how far it's below 65" {
  expect on("2027-01-10", [("2027-01-09", 0), ("2027-01-10", 20.5)]) == "44.5"
  expect on("2027-01-10", [("2027-01-10", -10)]) == "75.0"
  expect on("2027-07-10", [("2027-07-10", 80)]) == "0.0"
}

test "a missing day is like those within a week of its date, in any year" {
  expect on("2027-01-10", [("2026-01-17", 25), ("2027-01-09", 35), ("2026-01-18", 0)]) == "35.0"
  expect on("2027-01-02", [("2025-12-29", 25)]) == "40.0"
}

test "a week is a week in a leap year too" {
  expect on("2029-03-20", [("2028-03-27", 25)]) == "40.0"
  expect on("2029-03-20", [("2028-03-12", 25)]) == "guess 40.0"
  expect on("2029-01-07", [("2028-12-31", 25)]) == "40.0"
  expect on("2029-01-08", [("2028-12-31", 25)]) == "guess 40.0"
  expect on("2028-02-29", [(each("2027-02-22", "2027-03-07"), 25)]) == "40.0"
}

test "any other day is a guess from the latest fourteen readings" {
  october = date("2026-10-01")
    .through(date("2026-10-15"))
    .reversed()
    .map(day => Reading { day, mean_f: if day.day == 1 { 0 } else { 55 } })
  expect days(october, date("2027-01-10"), date("2027-01-10"))
    == [Day { date: date("2027-01-10"), degree_days: 10, is_guess: true }]
  expect on("2027-01-10", []) == "guess 0.0"
}

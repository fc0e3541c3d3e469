// Turns entered temperatures into heating degree days, and estimates the days that have none.
import json { Json }
import sql { Row }
import time { Date }

pub type Degrees = Decimal(1)
pub type DegreeDays = Degrees where it >= 0
pub type Fahrenheit = Degrees where -100 <= it <= 140

pub data Temperature { day: Date, mean_f: Fahrenheit }
pub Temperature is Json
pub Temperature is Row

// A day is a guess if nothing was entered near its date in any year.
pub data Day { date: Date, degree_days: DegreeDays, is_guess: Bool }

// Below this, a house needs heat.
const base_f: Degrees = 65
const nearby_days = 7
const recent_count = 14

fn Temperature.degree_days(self) -> Degrees { max(base_f - @mean_f, 0) }

fn average(temperatures: [Temperature]) -> Degrees? {
  if temperatures.is_empty() { return none }
  temperatures.sum(it => it.degree_days()).div(temperatures.size, :half_up)
}

// February 29 counts as the 28th, so that a date has the same place in every year.
fn place_in_year(date: Date) -> Int {
  claim result == place_by_calendar(date)

  is_past_leap_day = (date.month, date.day) > (2, 28) and time.days_in_month(date.year, 2) == 29
  date.day_of_year() - if is_past_leap_day { 1 } else { 0 }
}

spec fn place_by_calendar(date: Date) -> Int {
  before_month = [0, 31, 59, 90, 120, 151, 181, 212, 243, 273, 304, 334]
  before_month[date.month - 1] + if date.month == 2 { min(date.day, 28) } else { date.day }
}

spec fn is_within_a_week(a: Date, b: Date) -> Bool {
  apart = place_by_calendar(a) - place_by_calendar(b)
  -7 <= apart <= 7 or apart >= 358 or apart <= -358
}

fn is_same_time_of_year(a: Date, b: Date) -> Bool {
  claim result == is_within_a_week(a, b)

  apart = (place_in_year(a) - place_in_year(b)).abs()
  min(apart, 365 - apart) <= nearby_days
}

// Returns each day from `first` to `last`.
pub fn days(temperatures: [Temperature], first: Date, last: Date) -> List<Day> {
  claim result.map(day => day.date) == first.through(last)
  claim every i in 0..result.size {
    every j in 0..i { result[j].date < result[i].date }
  }

  claim every day in result {
    day.is_guess == every it in temperatures { not is_within_a_week(it.day, day.date) }
  }

  // A day that has a temperature counts by how far that's below 65 degrees.
  claim every day in result {
    if any it in temperatures { it.day == day.date } {
      any it in temperatures {
        it.day == day.date and day.degree_days.units == max(650 - it.mean_f.units, 0)
      }
    }
  }

  entered = Map.of(temperatures, it => (it.day, it.degree_days()))

  // With no temperatures at all, every day is a guess, and so no burn rate is taken from them.
  by_date = temperatures.sorted_by(it => it.day)
  recent = average(by_date.last_items(recent_count)) else 0

  first.through(last).map(date => {
    known =
      entered.get(date) else average(temperatures.filter(it => is_same_time_of_year(it.day, date)))
    Day { date, degree_days: known else recent, is_guess: known is none }
  })
}

// A day is the same however far ahead the caller looks.
pub proof fn looking_further_only_adds_days(
  temperatures: [Temperature],
  first: Date,
  last: Date,
  later: Date,
) {
  require last <= later

  claim days(temperatures, first, last).size <= days(temperatures, first, later).size
  claim every i, day in days(temperatures, first, last) {
    day == days(temperatures, first, later)[i]
  }
}

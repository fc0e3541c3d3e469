// Turns entered temperatures into heating degree days, and estimates the days that have none.
import json { Json }
import sql { Row }
import time { Date }

pub type Degrees = Decimal(1)
pub type DegreeDays = Degrees where it >= 0
pub type Fahrenheit = Degrees where -100 <= it <= 140

pub data Reading { day: Date, mean_f: Fahrenheit }
pub Reading is Json
pub Reading is Row

// A day is a guess if nothing was entered near its date in any year.
pub data Day { date: Date, degree_days: DegreeDays, is_guess: Bool }

// Below this, a house needs heat.
const base_f: Degrees = 65
const nearby_days = 7
const recent_readings = 14

fn Reading.degree_days(self) -> Degrees { max(base_f - @mean_f, 0) }

fn average(readings: [Reading]) -> Degrees? {
  if readings.is_empty() { return none }
  readings.sum(reading => reading.degree_days()).div(readings.size, :half_up)
}

// February 29 counts as the 28th, so that a date has the same place in every year.
fn place_in_year(date: Date) -> Int {
  claim result == place_by_calendar(date)

  is_past_leap_day = (date.month, date.day) > (2, 28) and time.days_in_month(date.year, 2) == 29
  date.day_of_year() - if is_past_leap_day { 1 } else { 0 }
}

spec fn place_by_calendar(date: Date) -> Int {
  before_month = [0, 31, 59, 90, 120, 151, 181, 212, 243, 273, 304, 334]
  before_month[date.month - 1] + if date.month == 2 { min(date.day, 28) } else { date.day }
}

spec fn is_within_a_week(a: Date, b: Date) -> Bool {
  apart = place_by_calendar(a) - place_by_calendar(b)
  -7 <= apart <= 7 or apart >= 358 or apart <= -358
}

fn is_same_time_of_year(a: Date, b: Date) -> Bool {
  claim result == is_within_a_week(a, b)

  apart = (place_in_year(a) - place_in_year(b)).abs()
  min(apart, 365 - apart) <= nearby_days
}

// Returns each day from `first` to `last`.
pub fn days(readings: [Reading], first: Date, last: Date) -> List<Day> {
  claim result.map(day => day.date) == first.through(last)
  claim every i in 0..result.size {
    every j in 0..i { result[j].date < result[i].date }
  }

  claim every day in result {
    day.is_guess == every reading in readings { not is_within_a_week(reading.day, day.date) }
  }

  // A day that has a temperature counts by how far that's below 65 degrees.
  claim every day in result {
    if any reading in readings { reading.day == day.date } {
      any reading in readings {
        reading.day == day.date and day.degree_days.units == max(650 - reading.mean_f.units, 0)
      }
    }
  }

  entered = Map.of(readings, reading => (reading.day, reading.degree_days()))

  // With no readings at all, every day is a guess, and so no burn rate is taken from them.
  by_date = readings.sorted_by(reading => reading.day)
  recent = average(by_date.last_items(recent_readings)) else 0

  first.through(last).map(date => {
    known = entered.get(date)
      else average(readings.filter(reading => is_same_time_of_year(reading.day, date)))
    Day { date, degree_days: known else recent, is_guess: known is none }
  })
}

// A day is the same however far ahead the caller looks.
pub proof fn looking_further_only_adds_days(
  readings: [Reading],
  first: Date,
  last: Date,
  later: Date,
) {
  require last <= later

  claim days(readings, first, last).size <= days(readings, first, later).size
  claim every i, day in days(readings, first, last) { day == days(readings, first, later)[i] }
}

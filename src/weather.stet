// Turns entered temperatures into heating degree days, and estimates the days that have none.
import json { Json }
import sql { Row }
import time { Date }

pub type Degrees = Decimal(1)
pub type DegreeDays = Degrees where it >= 0
pub type Fahrenheit = Degrees where -100 <= it <= 140

pub data Reading { day: Date, mean_f: Fahrenheit }
pub Reading is Json
pub Reading is Row

// A day is a guess if nothing was entered near its date in any year.
pub data Day { date: Date, degree_days: DegreeDays, is_guess: Bool }

// Below this, a house needs heat.
const base_f: Degrees = 65
const nearby_days = 7
const recent_readings = 14

fn Reading.degree_days(self) -> Degrees { max(base_f - @mean_f, 0) }

fn average(readings: [Reading]) -> Degrees? {
  if readings.is_empty() { return none }
  readings.sum(reading => reading.degree_days()).div(readings.size, :half_up)
}

fn is_same_time_of_year(a: Date, b: Date) -> Bool {
  apart = (a.day_of_year() - b.day_of_year()).abs()
  min(apart, 365 - apart) <= nearby_days
}

// Returns each day from `first` to `last`.
pub fn days(readings: [Reading], first: Date, last: Date) -> List<Day> {
  claim result.map(day => day.date) == first.through(last)
  claim every i in 0..result.size {
    every j in 0..i { result[j].date < result[i].date }
  }

  entered = Map.of(readings, reading => (reading.day, reading.degree_days()))

  // With no readings at all, every day is a guess, and so no burn rate is taken from them.
  so_far = readings.filter(reading => reading.day <= last).sorted_by(reading => reading.day)
  recent = average(so_far.last_items(recent_readings)) else 0

  first.through(last).map(date => {
    known = entered.get(date)
      else average(readings.filter(reading => is_same_time_of_year(reading.day, date)))
    Day { date, degree_days: known else recent, is_guess: known is none }
  })
}

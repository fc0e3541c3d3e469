// A member, or a coordinator for them, records what the tickets don't show. Only the forecast goes
// by it.
import error
import json { Json }
import sql { Row }
import time { Date }
import server/db { Page, Tx }
import server/http
import server/verbs { Verbs }
import ./access { ForMember }
import ./forecast
import ./lists { Paging }
import ./units { Gallons, Percent }

pub fn add_routes(edit router: http.Router<Text>) {
  router.change("PUT /members/:id/gauge/:day", put_reading)
  router.change("DELETE /members/:id/gauge/:day", delete_reading)
  router.query("GET /members/:id/gauge", list_readings)
}

fn check_day(day: Date) {
  error.check(
    0 <= time.days_between(day, time.date(Clock.now())) <= forecast.history_days,
    "The day has to be from {forecast.history_days} days ago to today.",
    code: "bad_dates",
  )
}

// ## Gauge readings

data NewReading is Json { tank_gallons: Gallons, percent: Percent }
data Reading is Json, Row { day: Date, tank_gallons: Gallons, percent: Percent }

fn put_reading(by: ForMember, edit tx: Tx, day: Date, new: NewReading) {
  check_day(day)
  tx.execute("""
    insert into {access.own_readings(by)} (member_id, day, tank_gallons, percent)
    values ({by.member_id}, {day}, {new.tank_gallons}, {new.percent})
    on conflict (member_id, day) do update
    set tank_gallons = excluded.tank_gallons, percent = excluded.percent
    """)
}

fn delete_reading(by: ForMember, edit tx: Tx, day: Date) {
  tx.must_change("delete from {access.own_readings(by)} where day = {day}")
}

fn list_readings(by: ForMember, edit tx: Tx, paging: Paging) -> Page<Reading> {
  tx.page<Reading>(access.own_readings(by), "day desc", paging.page())
}

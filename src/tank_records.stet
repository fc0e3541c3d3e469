// A member, or a coordinator for them, records what the tickets don't show. Only the forecast goes
// by it.
import error
import json { Json }
import sql { Row }
import time { Date }
import server/db { Page, Tx }
import server/http
import server/verbs { Verbs }
import ./access { ForMember }
import ./forecast
import ./lists { Paging }
import ./units { Gallons, Percent }

pub fn add_routes(edit router: http.Router<Text>) {
  router.change("PUT /members/:id/gauge/:day", put_reading)
  router.change("DELETE /members/:id/gauge/:day", delete_reading)
  router.query("GET /members/:id/gauge", list_readings)
  router.change("PUT /members/:id/outside/:day", put_outside_oil)
  router.change("DELETE /members/:id/outside/:day", delete_outside_oil)
  router.query("GET /members/:id/outside", list_outside_oil)
  router.change("PUT /members/:id/estimate", put_estimate)
  router.change("DELETE /members/:id/estimate", delete_estimate)
  router.query("GET /members/:id/estimate", show_estimate)
}

fn check_day(day: Date) {
  error.check(
    0 <= time.days_between(day, time.date(Clock.now())) <= forecast.history_days,
    "The day has to be from {forecast.history_days} days ago to today.",
    code: "bad_dates",
  )
}

// ## Gauge readings

data NewReading is Json { tank_gallons: Gallons, percent: Percent }
data Reading is Json, Row { day: Date, tank_gallons: Gallons, percent: Percent }

fn put_reading(by: ForMember, edit tx: Tx, day: Date, new: NewReading) {
  check_day(day)
  tx.execute("""
    insert into {access.own_readings(by)} (member_id, day, tank_gallons, percent)
    values ({by.member_id}, {day}, {new.tank_gallons}, {new.percent})
    on conflict (member_id, day) do update
    set tank_gallons = excluded.tank_gallons, percent = excluded.percent
    """)
}

fn delete_reading(by: ForMember, edit tx: Tx, day: Date) {
  tx.must_change("delete from {access.own_readings(by)} where day = {day}")
}

fn list_readings(by: ForMember, edit tx: Tx, paging: Paging) -> Page<Reading> {
  tx.page<Reading>(access.own_readings(by), "day desc", paging.page())
}

// ## Oil bought outside the club

data NewOutsideOil is Json { gallons: Gallons, filled: Bool = true }
data OutsideOil is Json, Row { day: Date, gallons: Gallons, filled: Bool }

fn put_outside_oil(by: ForMember, edit tx: Tx, day: Date, new: NewOutsideOil) {
  check_day(day)
  tx.execute("""
    insert into {access.own_outside_oil(by)} (member_id, day, gallons, filled)
    values ({by.member_id}, {day}, {new.gallons}, {new.filled})
    on conflict (member_id, day) do update set gallons = excluded.gallons, filled = excluded.filled
    """)
}

fn delete_outside_oil(by: ForMember, edit tx: Tx, day: Date) {
  tx.must_change("delete from {access.own_outside_oil(by)} where day = {day}")
}

fn list_outside_oil(by: ForMember, edit tx: Tx, paging: Paging) -> Page<OutsideOil> {
  tx.page<OutsideOil>(access.own_outside_oil(by), "day desc", paging.page())
}

// ## The estimate

data Estimate is Json, Row { yearly_gallons: Gallons }

fn put_estimate(by: ForMember, edit tx: Tx, new: Estimate) {
  tx.execute("""
    insert into {access.own_estimate(by)} (member_id, yearly_gallons)
    values ({by.member_id}, {new.yearly_gallons})
    on conflict (member_id) do update set yearly_gallons = excluded.yearly_gallons
    """)
}

fn delete_estimate(by: ForMember, edit tx: Tx) {
  tx.must_change("delete from {access.own_estimate(by)} where member_id = {by.member_id}")
}

fn show_estimate(by: ForMember, edit tx: Tx) -> Estimate {
  error.found(tx.one<Estimate>("select * from {access.own_estimate(by)}"))
}

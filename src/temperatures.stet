// The coordinator enters each day's mean temperature for the club's area.
import error
import json { Json }
import server/db { Page, Tx }
import server/http
import server/verbs { Verbs }
import ./access { Coordinator }
import ./lists { Paging }
import ./weather { Temperature }

pub fn add_routes(edit router: http.Router<Text>) {
  router.change("POST /temperatures", enter)
  router.read("GET /temperatures", list_temperatures)
}

// The API calls them `readings`. In the code, a reading is always of a tank's gauge.
data NewTemperatures is Json { readings: List<Temperature> }

// A day may be in the future, and entering it again replaces it.
fn enter(by: Coordinator, edit tx: Tx, new: NewTemperatures) {
  days = new.readings.map(it => it.day)
  error.check(Set.of(days).size == days.size, "A day is listed twice.", code: "repeated_day")
  tx.execute("delete from {access.temperatures(by)} where day = any({days})")
  _ = tx.insert_all(access.temperatures(by), new.readings)
}

fn list_temperatures(by: Coordinator, paging: Paging) -> Page<Temperature> {
  db.page<Temperature>(access.temperatures(by), "day desc", paging.page())
}

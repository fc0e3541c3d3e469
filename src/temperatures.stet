// The coordinator enters each day's mean temperature for the club's area.
import error
import json { Json }
import server/db { Page, Tx }
import server/http
import server/verbs { Verbs }
import ./access { Coordinator }
import ./lists { Paging }
import ./weather { Reading }

pub fn add_routes(edit router: http.Router<Text>) {
  router.change("POST /temperatures", enter)
  router.read("GET /temperatures", list_temperatures)
}

data NewReadings is Json { readings: List<Reading> }

// A day may be in the future, and entering it again replaces it.
fn enter(by: Coordinator, edit tx: Tx, new: NewReadings) {
  days = new.readings.map(reading => reading.day)
  error.check(Set.of(days).size == days.size, "A day is listed twice.", code: "repeated_day")
  tx.execute("delete from {access.temperatures(by)} where day = any({days})")
  _ = tx.insert_all(access.temperatures(by), new.readings)
}

fn list_temperatures(by: Coordinator, paging: Paging) -> Page<Reading> {
  db.page<Reading>(access.temperatures(by), "day desc", paging.page())
}

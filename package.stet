stet 55 sha384:26ddffcae810c9e652173bd82c143449b901fbec22662ef3d37be99e9c436ea6b13803723d2f2c6d0cbd96cded67af8a

// All that this program may access.
limits src/main.stet
  may listen on ($HOST or 127.0.0.1):($PORT or 8080)
  may connect to $DATABASE_URL

  // One file says which rows a statement can reach. Plain SQL can reach any.
  only src/access may use server/tables
  only src/billing may use src/access.for_billing
  only src/forecast may use src/access.temperatures_for_forecast
  nobody may use db.unchecked

  // What's recorded about a tank reaches its own routes and the forecast, and so no bill.
  only src/tank_records may use src/access.own_readings, src/access.own_outside_oil, src/access.own_estimate
  only src/forecast may use src/access.readings, src/access.outside_oil, src/access.estimates

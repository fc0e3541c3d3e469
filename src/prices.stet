// Each dealer has one open market price a day, for the whole club.
import error
import json { Json }
import sql { Row }
import time { Date }
import server/db { Page, Tx }
import server/http { Created }
import server/verbs { Verbs }
import ./access { Dealer, User }
import ./lists { Paging }
import ./units { Price }

pub fn add_routes(edit router: http.Router<Text>) {
  router.change("POST /prices", post_price)
  router.read("GET /dealers/:dealer_id/prices", list_prices)
}

data DayPrice is Json, Row { day: Date, price: Price }

// A dealer can't change a price that it has posted, since members' bills rest on it.
fn post_price(dealer: Dealer, edit tx: Tx, new: DayPrice) -> Created<DayPrice> {
  Created(
    tx.execute_one<DayPrice>("""
      insert into {access.own_prices(dealer)} (dealer_id, day, price)
      values ({dealer.id}, {new.day}, {new.price})
      on conflict (dealer_id, day) do nothing returning *
      """)
      else fail error.conflict("That day already has a price.", code: "already_posted")
  )
}

fn list_prices(user: User, dealer_id: Int, paging: Paging) -> Page<DayPrice> {
  db.page<DayPrice>(access.prices(user).where("dealer_id = {dealer_id}"), "day desc", paging.page())
}

pub fn is_posted(edit tx: Tx, dealer: Dealer, day: Date) -> Bool {
  tx.one<DayPrice>("select * from {access.own_prices(dealer)} where day = {day}") is not none
}

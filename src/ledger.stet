// What each member has been charged and credited. Only billing.stet adds entries.
import format
import json { Json }
import sql { Row }
import server/db { Tx }
import server/http
import server/row
import server/verbs { Verbs }
import ./access { User }
import ./billing { Entry }
import ./lists { OfMember, Paging }
import ./units { Usd }

pub fn add_routes(edit router: http.Router<Text>) { router.query("GET /ledger", show_ledger) }

data PostedEntry is Json, Row { id: Int, posted_at: Moment, entry: format.Flat<Entry> }

// `total` covers every page.
data Ledger is Json { items: List<PostedEntry>, next: Text?, total: Usd }

fn show_ledger(user: User, edit tx: Tx, filter: OfMember, paging: Paging) -> Ledger {
  entries = filter.narrow(access.entries(user))
  page = tx.page<PostedEntry>(entries, "id", paging.page())
  total = row.required(tx.one<Usd>("select coalesce(sum(amount), 0) from {entries}"))
  Ledger { items: page.items, next: page.next, total }
}

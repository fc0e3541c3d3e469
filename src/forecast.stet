// Shows whose protected gallons are likely to run out, the most urgent first. It's worked out from
// just the rows that the caller may see, so a dealer's goes by its own lines and tickets alone.
import error
import format { Flat }
import json { Json }
import sql { Row }
import time { Date }
import server/db { Tx }
import server/http
import server/verbs { Verbs }
import ./access { User }
import ./contracts
import ./outlook { Held, Outlook }
import ./split { Line }
import ./tank { Gauge, Record }
import ./units { Gallons, Percent, Volume }
import ./weather { Day, Temperature }

// It covers the whole club in one reply, since the order depends on every member.
pub fn add_routes(edit router: http.Router<Text>) {
  router.with(http.Options { cpu: 5s }, group => group.query("GET /forecast", show_forecast))
}

// Older deliveries may be from before a new furnace, or another household.
pub const history_days = 730

data Wanted is http.Query { until: Date? = none }

fn show_forecast(user: User, edit tx: Tx, wanted: Wanted) -> http.Response {
  calendar = load_calendar(edit tx, wanted)
  outlooks = assess_members(edit tx, user, calendar)
  if user.is_dealer() {
    reply(calendar, soonest_first(outlooks.map(row => row.demand()), calendar.until))
  } else {
    reply(calendar, most_urgent_first(outlooks, calendar.until))
  }
}

// ## The days that it covers

// `days` runs from `first`, which is `history_days` ago, to `until`.
type Calendar { first: Date, today: Date, until: Date, days: List<Day> }
  claim outlook.are_in_order(@days)

// The calculations know a day by its position in `days`.
fn Calendar.position(self, day: Date) -> Size { time.days_between(@first, day) }

fn next_spring(today: Date) -> Date {
  year = if (today.month, today.day) < (3, 20) { today.year } else { today.year + 1 }
  Date.of(year, 3, 20) else panic("the clock is before the year 9999")
}

fn load_calendar(edit tx: Tx, wanted: Wanted) -> Calendar {
  today = time.date(Clock.now())
  until = wanted.until else next_spring(today)
  error.check(
    0 <= time.days_between(today, until) <= 366,
    "`until` has to be within the coming year.",
    code: "bad_dates",
  )

  first = today.plus_days(-history_days) else panic("the clock is past the year 2")
  temperatures = tx.all<Temperature>("select * from {access.temperatures_for_forecast()}")
  Calendar { first, today, until, days: weather.days(temperatures, first, until) }
}

// ## Each member's outlook

// Each member may have a record for every day, and a whole club's wouldn't fit in memory.
const members_at_once = 200

data MemberOutlook is Json { member_id: Int, name: Text, outlook: Flat<Outlook> }

// Returns them in order of id.
fn assess_members(edit tx: Tx, user: User, calendar: Calendar) -> List<MemberOutlook> {
  lines = lines_left(edit tx, user, calendar.today).group_by(row => row.member_id)
  members = members_seen(edit tx, user, calendar.today)
  today = calendar.position(calendar.today)

  var outlooks = List<MemberOutlook>()
  for batch in members.chunks(members_at_once) {
    ids = batch.map(member => member.id)
    records = records_between(edit tx, user, ids, calendar.first, calendar.today)
      .group_by(row => row.member_id)
    for member in batch {
      own_lines = (lines.get(member.id) else []).map(row => row.held())
      own_records = (records.get(member.id) else []).map(row => row.record(calendar))
      found = outlook.assess(own_lines, own_records, member.yearly_gallons, calendar.days, today)
      outlooks.push(MemberOutlook { member_id: member.id, name: member.name, outlook: Flat(found) })
    }
  }

  outlooks
}

data Member is Row { id: Int, name: Text, yearly_gallons: Gallons? }

fn members_seen(edit tx: Tx, user: User, today: Date) -> List<Member> {
  tx.all<Member>("""
    select id, name,
      (select yearly_gallons from {access.estimates(user)} where member_id = account.id) as yearly_gallons
    from {access.forecast_members(user, today)} order by id
    """)
}

data MemberLine is Row { member_id: Int, dealer_id: Int, line: Line }

fn MemberLine.held(self) -> Held { Held { dealer_id: @dealer_id, line: @line } }

fn lines_left(edit tx: Tx, user: User, today: Date) -> List<MemberLine> {
  tx.all<MemberLine>("""
    select member_id, dealer_id, id, kind, gallons_left as gallons, price, starts_on, ends_on
    from {contracts.with_gallons_left(user)} line where gallons_left > 0 and ends_on >= {today}
    """)
}

data MemberDay is Row {
  member_id: Int,
  day: Date,
  gallons: Volume,
  filled: Bool,
  dealer_ids: List<Int>,
  tank_gallons: Gallons?,
  percent: Percent?,
}

fn MemberDay.record(self, calendar: Calendar) -> Record {
  Record {
    at: calendar.position(@day),
    gallons: @gallons,
    filled: @filled,
    dealer_ids: @dealer_ids,
    gauge: if (@tank_gallons, @percent) is (some(tank_gallons), some(percent)) {
      Gauge { tank_gallons, percent }
    } else {
      none
    },
  }
}

// A member has one tank, so this takes their deliveries from all dealers and from outside together.
// A day has at most one reading.
fn records_between(
  edit tx: Tx,
  user: User,
  ids: [Int],
  first: Date,
  last: Date,
) -> List<MemberDay> {
  tx.all<MemberDay>("""
    select member_id, day, sum(gallons) as gallons, bool_or(filled) as filled,
      array_remove(array_agg(dealer_id), null) as dealer_ids,
      max(tank_gallons) as tank_gallons, max(percent) as percent
    from (
      select member_id, delivered_on as day, gallons, filled, dealer_id,
        null::numeric as tank_gallons, null::numeric as percent
      from {access.tickets(user)} where not is_void
      union all
      select member_id, day, gallons, filled, null, null, null from {access.outside_oil(user)}
      union all
      select member_id, day, 0, false, null, tank_gallons, percent from {access.readings(user)}
    ) recorded
    where member_id = any({ids}) and day between {first} and {last}
    group by member_id, day order by day
    """)
}

// ## The reply

// `guessed_days` counts the days from today on that have no temperature near their date.
data Forecast<T> { today: Date, until: Date, guessed_days: Int, members: List<T> }

Forecast<T: Json> is Json

fn reply<T: Json>(calendar: Calendar, take members: List<T>) -> http.Response {
  Calendar { today, until, days, .. } = calendar
  guessed_days = days.count(day => day.date >= today and day.is_guess)
  http.json(200, json.encode(Forecast { today, until, guessed_days, members }))
}

// By status and then by date, where having none ties with `until`. Ties keep their order.
fn most_urgent_first(take outlooks: List<MemberOutlook>, until: Date) -> List<MemberOutlook> {
  outlooks.sort_by(row => (Int(row.outlook.value.status), row.outlook.value.runs_out_on else until))
  outlooks
}

// What a dealer is shown of a member.
data Demand {
  member_id: Int,
  name: Text,
  gallons_left: Volume,
  gallons_needed: Volume?,
  shortfall: Volume?,
  runs_out_on: Date?,
}

Demand is Json { writes_null = true }

fn MemberOutlook.demand(self) -> Demand {
  Outlook { gallons_left, gallons_needed, shortfall, runs_out_on, .. } = @outlook.value
  Demand {
    member_id: @member_id,
    name: @name,
    gallons_left,
    gallons_needed,
    shortfall,
    runs_out_on,
  }
}

// Those with no date are last, even behind one who runs out on `until`. Ties keep their order.
fn soonest_first(take demands: List<Demand>, until: Date) -> List<Demand> {
  demands.sort_by(row => (row.runs_out_on is none, row.runs_out_on else until))
  demands
}

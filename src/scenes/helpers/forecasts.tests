// Reads each member's entry in a forecast as a row of labeled figures, such as
// "Ann at_risk left=300.0 need=365.0 short=65.0 out_on=2027-03-20 by=fills known=2027-01-06".
import server/scenarios { Reply, TestClient }
import ./club { Person, coordinator, listed }

// A row leaves a figure out if it's `unsaid`, but the reply has to have it.
table Figure        | label: Str   | unsaid: Str | is_shown_to_dealers: Bool {
  status            | ""           | "null"      | false
  gallons_left      | "left="      | "null"      | true
  gallons_elsewhere | "elsewhere=" | "0.0"       | false
  gallons_needed    | "need="      | "null"      | true
  shortfall         | "short="     | "null"      | true
  runs_out_on       | "out_on="    | "null"      | true
  rate_from         | "by="        | "null"      | false
  level_known_on    | "known="     | "null"      | false
}

fn figures_at(reply: Reply, at: Int) -> Text {
  is_for_dealer = not reply.json_at("members.{at}").contains(`"status":`)
  var said = List<Text>()
  for figure in Figure.all {
    if is_for_dealer and not figure.is_shown_to_dealers { continue }
    value = reply.json_at("members.{at}.{figure.name}").replace("\"", "")
    if value != figure.unsaid { said.push("{figure.label}{value}") }
  }

  said.join(" ")
}

// Each row that this caller gets, in order.
pub fn forecast_for(by: TestClient, query: Str = "") -> List<Text> {
  reply = by.get("/forecast{query}")
  names = listed(reply, "members", ["name"])
  List.filled_by(names.size, at => "{names[at]} {figures_at(reply, at)}")
}

// One member's row, without their name. They have to get the same entry as the coordinator, and no
// other.
pub fn outlook_of(buyer: Person, query: Str = "") -> Text {
  reply = coordinator().get("/forecast{query}")
  at = listed(reply, "members", ["member_id"]).find("{buyer.id}") else panic("all are listed")
  expect buyer.client.get("/forecast{query}").json_at("members")
    == "[{reply.json_at("members.{at}")}]"
  figures_at(reply, at)
}

// Its `today`, `until` and `guessed_days`.
pub fn heading(reply: Reply) -> Text {
  "{reply.text_at("today")} {reply.text_at("until")} {reply.int_at("guessed_days")}"
}

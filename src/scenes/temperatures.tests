// Entering temperatures.
import keys { KeyChecks }
import server/scenarios
import ../main { with_server }
import ./helpers/club { coordinator, dealer, enter_temperatures, listed, refusal }

with scenarios
with Keys, KeyChecks = club.fake_keys()

test "the coordinator enters temperatures, and a later one replaces the first" {
  with_server(() => {
    enter_temperatures("2027-01-01", "2027-01-02", 30)
    enter_temperatures("2027-01-02", "2027-01-03", -4.5)
    expect listed(coordinator().get("/temperatures"), "items", ["day", "mean_f"])
      == ["2027-01-03 -4.5", "2027-01-02 -4.5", "2027-01-01 30.0"]

    twice = `{"readings":[{"day":"2027-01-01","mean_f":1},{"day":"2027-01-01","mean_f":2}]}`
    expect refusal(coordinator().post("/temperatures", twice)) == "400 repeated_day"
    expect coordinator()
        .post("/temperatures", `{"readings":[{"day":"2027-01-01","mean_f":300}]}`)
        .status()
      == 400
    expect dealer("acme").client.post("/temperatures", `{"readings":[]}`).status() == 403
  })
}

import server/db { Schema }
import server/scenarios { anonymous }
import server/test_db
import ./club { add_person, coordinator }

with scenarios
with Keys, KeyChecks = club.fake_keys()

fn with_server(scene: fn()) { test_db.run(main, database.Migrations.steps, scene) }

// ## Accounts

test "only a coordinator hands out tokens, and a new token ends the last one" {
  with_server(() => {
    ann = add_person("ann", each("member", "dealer"))
    path = "/accounts/{ann.id}/token"
    expect anonymous().post(path, "").status() == 401
    expect ann.client.post(path, "").status() == 403
    expect coordinator().post(path, "").status() == 201
    expect ann.client.post(path, "").status() == 401
  })
}

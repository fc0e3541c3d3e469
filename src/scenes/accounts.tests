// Accounts and their tokens.
import json
import keys { KeyChecks }
import server/scenarios { TestClient, anonymous, start }
import ../main { with_server }
import ./helpers/club { add_person, coordinator, with_token }

with scenarios
with Keys, KeyChecks = club.fake_keys()

test "a name has 1 to 100 characters, however many bytes they take" {
  with_server(() => {
    for (count, status) in [(100, 201), (101, 400), (0, 400)] {
      body = json.object().put("name", "\u{e9}".repeat(count)).put("role", "member").finish()
      expect coordinator().post("/accounts", body).status() == status
    }
  })
}

test "only a coordinator hands out tokens, and a new token ends the last one" {
  with_server(() => {
    ann = add_person("ann", each("member", "dealer"))
    path = "/accounts/{ann.id}/token"
    expect anonymous().post(path, "").status() == 401
    expect ann.client.post(path, "").status() == 403
    expect coordinator().post(path, "").status() == 201
    expect ann.client.post(path, "").status() == 401
  })
}

test "the first coordinator's token is a setting, so it isn't given a second" {
  with_server(() => {
    reply = coordinator().post("/accounts/1/token", "")
    expect reply.status() == 409 and reply.text_at("code") == "token_is_a_setting"
    expect coordinator().get("/accounts").status() == 200
  })
}

type Holder = Int where 0 <= it <= 3
type Replacement = by_route(Holder) | by_setting

// Each list has the clients of one account, the latest token last.
test "however tokens are replaced, only an account's latest one works" (steps: [Replacement; 4]) {
  with_server(() => {
    var held: List<List<TestClient>> = [[coordinator()]]
    for role in ["coordinator", "dealer", "member"] { held.push([add_person(role, role).client]) }

    for at, step in steps {
      match step {
        :by_route(holder) => {
          reply = held[0][held[0].size - 1].post("/accounts/{holder + 1}/token", "")
          expect holder == 0 or reply.status() == 201
          if reply.status() == 201 {
            held[holder].push(with_token("t{at}", reply.text_at("token")))
          }
        }
        :by_setting => {
          token = "the admin's token after step {at}"
          Keys.put("ADMIN_TOKEN", token.bytes)
          start([])
          held[0].push(with_token("t{at}", token))
        }
      }

      for clients in held {
        for i, client in clients {
          expect client.get("/accounts").status() == if i == clients.size - 1 { 200 } else { 401 }
        }
      }
    }
  })
}

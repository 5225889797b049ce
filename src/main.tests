// These tests run the real server on a simulated network, disk and clock.
import json
import server/scenarios { TestClient, anonymous, as_user }

const operator_token = "the-operators-long-test-token"

fn with_server(scene: fn()) {
  scenarios.run(main, settings: ["OPERATOR_TOKENS=operator:{operator_token}"], scene)
}

fn operator() -> TestClient {
  as_user("operator").with_header("authorization", "Bearer {operator_token}")
}

data Person { id: Text, company_id: Text, client: TestClient }

fn enroll(company_id: Str, name: Str) -> Person {
  added = operator().post("/companies/{company_id}/users", json.object().put("name", name).finish())
  Person {
    id: added.text_at("id"),
    company_id,
    client: as_user(name).with_login(added, token_at: "token"),
  }
}

// Enrolls a company, and returns its first user.
fn found(side: Str, name: Str) -> Person {
  body = json.object().put("name", "{name} and Co").put("side", side).finish()
  enroll(operator().post("/companies", body).text_at("id"), name)
}

test "only the operator enrolls a company" with scenarios {
  with_server(() => {
    body = `{"name":"Dent Doctors","side":"shop"}`
    expect anonymous().post("/companies", body).status() == 401
    expect anonymous().with_header("authorization", "Bearer x").post("/companies", body).status()
      == 401

    added = operator().post("/companies", body)
    expect added.status() == 201 and added.text_at("side") == "shop"
    expect operator().post("/companies", `{"name":" ","side":"shop"}`).status() == 400
    expect operator().post("/companies", `{"name":"Bank","side":"bank"}`).status() == 400
  })
}

test "a user's token signs them in until it's revoked, and gives none of the operator's rights"
    with scenarios {
  with_server(() => {
    eve = found("shop", "eve")
    users = "/companies/{eve.company_id}/users"
    expect eve.client.post(users, `{"name":"friend"}`).status() == 403
    expect eve.client.get("/companies").status() == 403
    expect operator().post("/companies/nobody/users", `{"name":"eve"}`).status() == 404

    expect operator().delete("/users/nobody/token").status() == 404
    expect operator().delete("/users/{eve.id}/token").status() == 204
    expect eve.client.get("/companies").status() == 401
    expect operator().get(users).json_at("items.0.is_revoked") == "true"
  })
}

test "a list comes in pages, oldest first" with scenarios {
  with_server(() => {
    for name in ["c", "b", "a"] { _ = found("shop", name) }
    first = operator().get("/companies?limit=2")
    expect first.int_at("items.size") == 2 and first.text_at("items.0.name") == "c and Co"
    rest = operator().get("/companies?from={first.text_at("next")}")
    expect rest.text_at("items.0.name") == "a and Co" and rest.json_at("next") == "null"
  })
}

// These tests run the real server on a simulated network, disk and clock.
import server/scenarios { TestClient, anonymous, as_user }

const operator_token = "the-operators-long-test-token"

fn with_server(scene: fn()) {
  scenarios.run(main, settings: ["OPERATOR_TOKENS=operator:{operator_token}"], scene)
}

fn operator() -> TestClient {
  as_user("operator").with_header("authorization", "Bearer {operator_token}")
}

test "only the operator enrolls a company" with scenarios {
  with_server(() => {
    body = `{"name":"Dent Doctors","side":"shop"}`
    expect anonymous().post("/companies", body).status() == 401
    expect anonymous().with_header("authorization", "Bearer x").post("/companies", body).status()
      == 401

    added = operator().post("/companies", body)
    expect added.status() == 201 and added.text_at("side") == "shop"
    expect operator().post("/companies", `{"name":" ","side":"shop"}`).status() == 400
    expect operator().post("/companies", `{"name":"Bank","side":"bank"}`).status() == 400
  })
}

// Enrolling companies and users, signing in, and revoking a token.
import tasks
import server/scenarios { anonymous, Reply, power_loss, start, wait }
import ../main { with_server }
import ./helpers {
  approve, asked, enroll_company, enroll_user, half, Job, new_job, operator, operator_token, reject,
  repair_body, supplement_body,
}

test "only the operator enrolls a company" with scenarios {
  with_server(() => {
    body = `{"name":"Dent Doctors","side":"shop"}`
    expect anonymous().post("/companies", body).status() == 401
    expect anonymous().with_header("authorization", "Bearer x").post("/companies", body).status()
      == 401

    added = operator().post("/companies", body)
    expect added.status() == 201 and added.text_at("side") == "shop"
    expect operator().post("/companies", `{"name":" ","side":"shop"}`).status() == 400
    expect operator().post("/companies", `{"name":"Bank","side":"bank"}`).status() == 400
  })
}

test "a user's token signs them in until it's revoked, and gives none of the operator's rights"
    with scenarios {
  with_server(() => {
    eve = enroll_company("shop", "eve")
    users = "/companies/{eve.company_id}/users"
    expect eve.client.post(users, `{"name":"friend"}`).status() == 403
    expect eve.client.get("/companies").status() == 403
    expect operator().post("/companies/nobody/users", `{"name":"eve"}`).status() == 404

    expect operator().delete("/users/nobody/token").status() == 404
    expect operator().delete("/users/{eve.id}/token").status() == 204
    expect eve.client.get("/companies").status() == 401
    expect operator().get(users).json_at("items.0.is_revoked") == "true"
  })
}

test "an operator whose name is a user's id isn't that user" with scenarios {
  with_server(() => {
    job = new_job()
    line = job.pending_line()
    namesake = each(job.adjuster, job.estimator)
    start(["OPERATOR_TOKENS={namesake.id}:{operator_token}"])

    expect operator().post("{job.path}/lines/{line}/decision", approve).status() == 404
    expect operator().post("{job.path}/supplements", supplement_body([asked])).status() == 404
    expect operator().post("/repairs", repair_body(job.adjuster.company_id, "van")).status() == 403
    expect operator().get(job.path).status() == 404 and operator().get("/repairs").status() == 403

    // Each of them still has their own rights.
    expect operator().get("/companies").status() == 200
    expect namesake.client.get(job.path).status() == 200
  })
}

// ## Revocation

test "a decision keeps its author after they're revoked" with scenarios {
  with_server(() => {
    job = new_job()
    line = job.pending_line()
    expect job.decide(line, reject).is_time_near("history.0.at", 0s)
    expect operator().delete("/users/{job.adjuster.id}/token").status() == 204
    seen = job.line(line)
    expect seen.text_at("history.0.author.name") == "ann adjuster"
    expect seen.text_at("history.0.note") == "old damage"
  })
}

// Approves a line by a body that takes this long to send. The server signs the adjuster in when the
// headers arrive, and the user `revoked_id` is revoked just afterward.
fn Job.approve_slowly(self, line_id: Str, time: Duration, revoked_id: Str) -> Reply {
  replies = tasks.map_index(2, i => {
    if i == 0 {
      return @adjuster.client.with_slow_body(time).post("{@path}/lines/{line_id}/decision", approve)
    }

    wait(200ms)
    operator().delete("/users/{revoked_id}/token")
  })

  expect replies[1].status() == 204
  replies[0]
}

test "a token that's revoked between sign-in and the change saves nothing" with scenarios {
  // After a long wait for the body, the library itself stops the request before its handler runs.
  (time, status, code) = each((500ms, 401, "token_revoked"), (10s, 503, "unavailable"))
  with_server(() => {
    job = new_job()
    colleague = enroll_user(job.adjuster.company_id, "colleague")
    expect job.approve_slowly(job.pending_line(), time, colleague.id).status() == 201

    line = job.pending_line()
    refused = job.approve_slowly(line, time, job.adjuster.id)
    expect refused.status() == status and refused.text_at("error") == code
    expect job.decide(line, approve).status() == 401
    expect job.line(line).text_at("decision") == "pending"
  })
}

// A read can have a body too, and its sender chooses when that ends.
test "a token that's revoked between sign-in and the read is shown nothing" with scenarios {
  with_server(() => {
    job = new_job()
    filed = job.file([asked])
    line = filed.text_at("lines.0.id")
    expect job.decide(line, approve).status() == 201
    invoice = job.invoice("1", [(line, half)])
    _ = job.pending_line()
    path = each(
      "{job.path}/lines/{line}",
      "{job.path}/supplements",
      "{job.path}/supplements/{filed.text_at("id")}",
      "{job.path}/invoices",
      "{job.path}/invoices/{invoice.text_at("id")}",
      job.path,
      "/repairs",
      "/pending",
      "/insurers",
    )

    leaver = enroll_user(job.adjuster.company_id, "leaver")
    replies = tasks.map_index(3, i => {
      if i < 2 {
        reader = if i == 0 { job.adjuster } else { leaver }
        return reader.client.with_slow_body(500ms).call("GET", path, `{"padding":true}`)
      }

      wait(200ms)
      expect operator().delete("/users/{leaver.id}/token").status() == 204
      job.withdraw(line, half)
    })

    expect replies[2].status() == 201 and replies[0].body == job.adjuster.client.get(path).body
    expect replies[1].status() == 401 and replies[1].text_at("error") == "token_revoked"
  })
}

test "a decision that races with its author's revocation is saved just if it's acknowledged"
    with scenarios {
  with_server(() => {
    job = new_job()
    line = job.pending_line()
    statuses = simulate(only: [], () => tasks.map_index(2, i => {
      if i == 0 {
        job.decide(line, approve).status()
      } else {
        operator().delete("/users/{job.adjuster.id}/token").status()
      }
    }))

    is_saved = job.line(line).text_at("decision") == "approved"
    expect statuses == [if is_saved { 201 } else { 401 }, 204]
  })
}

test "a revoked token can't fetch a saved reply, even after a power failure" with scenarios {
  with_server(() => {
    job = new_job().keyed("once")
    line = job.pending_line()
    expect job.decide(line, approve).status() == 201
    expect operator().delete("/users/{job.adjuster.id}/token").status() == 204

    power_loss()
    start([])
    expect job.decide(line, approve).status() == 401
    expect job.adjuster.client.get(job.path).status() == 401
    expect job.line(line).text_at("decision") == "approved"
  })
}

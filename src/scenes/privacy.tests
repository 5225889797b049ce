// That nobody sees or changes another's repair, or can tell that it exists.
import server/access_test { Customer }
import server/request_search
import server/scenarios { anonymous, Call, Reply, TestClient }
import server/two_worlds
import ../main { with_server }
import ./helpers {
  amounts, approve, asked, cancellation, enroll_company, enroll_user, half, Job, naming, new_job,
  open_job, operator, Person, reduce, reject, supplement_body,
}

test "a repair is seen by its shop and its insurer, and by nobody else" with scenarios {
  with_server(() => {
    job = new_job()
    for insider in [
      job.estimator,
      job.adjuster,
      enroll_user(job.adjuster.company_id, "colleague"),
    ] {
      expect insider.client.get(job.path).text_at("vehicle") == "ann sedan"
      expect insider.client.get("/repairs").int_at("items.size") == 1
    }

    // Sharing an insurer or a shop with the repair isn't enough.
    (rival_shop, rival_insurer) = (enroll_company("shop", "bo"), enroll_company("insurer", "cy"))
    _ = open_job(rival_shop, job.adjuster, "van")
    _ = open_job(job.estimator, rival_insurer, "truck")
    for outsider in [rival_shop, rival_insurer] {
      expect outsider.client.get(job.path).status() == 404
      listed = outsider.client.get("/repairs")
      expect listed.int_at("items.size") == 1 and not listed.contains("sedan")
    }

    expect operator().get(job.path).status() == 404 and operator().get("/repairs").status() == 403
    expect anonymous().get(job.path).status() == 401
  })
}

// This runs in two worlds, and the work is only done in one. Then the outsiders try every route,
// and the test fails if they're sent anything different.
test "another shop or insurer can't tell that a repair exists" with scenarios {
  set_time_limit(5m)
  two_worlds.run(with_server, worlds => {
    (job, rival) = (new_job("ann"), new_job("bo"))
    _ = worlds.secretly(
      owner: job.estimator.client,
      outsiders: [rival.estimator.client, rival.adjuster.client, anonymous()],
      () => {
        secret = open_job(job.estimator, job.adjuster, "van")
        secret.invoice("1", [(secret.approved_line(), half)])
      },
    )
  })
}

// Bills a line, reverses that and leaves it pending. Every repair here has an invoice with the same
// number.
fn Job.work(self) -> Reply {
  line = @approved_line()
  invoice = @invoice("1", [(line, half)]).text_at("id")
  expect @withdraw(line, half).status() == 201
  credited = @credit(line, invoice, half)
  expect credited.status() == 201
  expect @revise(line, asked).status() == 201
  credited
}

// The outsider has repairs of their own with one of the secret's two sides, from before it and
// after it, so that a leak could also show in their own lists, cursors and invoice numbers.
test "a shop with the same insurer, or an insurer of the same shop, can't tell that a repair exists"
    with scenarios {
  set_time_limit(5m)
  is_shop = each(true, false)
  two_worlds.run(with_server, worlds => {
    job = new_job()
    outsider = enroll_company(if is_shop { "shop" } else { "insurer" }, "bo")
    (estimator, adjuster) = if is_shop {
      (outsider, job.adjuster)
    } else {
      (job.estimator, outsider)
    }

    _ = open_job(estimator, adjuster, "truck").work()
    _ = worlds.secretly(
      owner: job.estimator.client,
      outsiders: [outsider.client],
      () => open_job(job.estimator, job.adjuster, "van").work(),
    )

    _ = open_job(estimator, adjuster, "coupe").work()
    worlds.also_get([
      "/repairs?limit=1", "/repairs?limit=2", "/pending?limit=1", "/pending?limit=2",
    ])
  })
}

// ## Every route, as every kind of caller

// A customer here is a shop and an insurer who work only with each other. The tests that use this
// find each route by themselves. If they can't make a request work, send that route one here.
fn set_up_customer(name: Str) -> Customer {
  job = new_job(name)
  job.use_every_route(name)
  Customer {
    people: [job.estimator.client, job.adjuster.client],
    staff: [operator()],
    staff_only: operator_routes,
    leavers: [leaver(job.adjuster.company_id, name)],
  }
}

const operator_routes: List<Text> = ["/companies/*", "/users/*"]

fn Job.use_every_route(self, name: Str) {
  // The access test may approve one of these, and needs the name to stay on the waiting list.
  for _ in 0..2 {
    _ = @estimator.client.post(
      "{@path}/supplements",
      supplement_body([asked, half]).replace("radiator", name),
    )
  }

  _ = @decide(@pending_line(), reduce(amounts(3, 1, 300)))
  _ = @decide(@pending_line(), reject)
  line = @approved_line()
  invoice = @invoice("{name} 1", [(line, amounts(1, 1, 100))]).text_at("id")
  _ = @credit(line, invoice, amounts(0, 0, 1))
  _ = @withdraw(line, amounts(1, 0, 100))
  _ = @revise(line, asked)
  _ = @decide(line, naming(1, approve))
  _ = @revise(line, asked)
  _ = @cancel(line, naming(2, cancellation))
  _ = @approve_rest(@file([asked, half]).text_at("id"))
}

fn leaver(company_id: Str, name: Str) -> (TestClient, Call) {
  spare = enroll_user(company_id, "{name} spare")
  (spare.client, operator().new_request("DELETE", "/users/{spare.id}/token", ""))
}

test "each route keeps customers apart" with scenarios {
  set_time_limit(5m)

  // The list of insurers is public, and a shop may open a repair with any of them.
  access_test.run(with_server, set_up_customer, [
    :shared_reply("GET /insurers"),
    :shared_input("POST /repairs", "insurer_id"),
  ])
}

// Starts a server whose first company is the one that all customers work with.
fn with_partner(side: Str, scene: fn()) {
  with_server(() => {
    _ = enroll_company(side, "partner")
    scene()
  })
}

fn partners_user() -> Person {
  enroll_user(operator().get("/companies?limit=1").text_at("items.0.id"), "partner")
}

// A customer here is one shop. Their insurer rightly sees them all, so it's listed as staff.
fn set_up_shop(name: Str) -> Customer {
  adjuster = partners_user()
  job = open_job(enroll_company("shop", "{name} estimator"), adjuster, "{name} sedan")
  job.use_every_route(name)
  Customer {
    people: [job.estimator.client],
    staff: [adjuster.client, operator()],
    staff_only: operator_routes + [
      "POST /repairs/:repair_id/supplements/:supplement_id/approval",
      "POST /repairs/:repair_id/lines/:line_id/decision",
      "POST /repairs/:repair_id/lines/:line_id/withdrawals",
    ],
    leavers: [leaver(job.estimator.company_id, name)],
  }
}

test "each route keeps apart the shops of one insurer" with scenarios {
  set_time_limit(5m)
  access_test.run(scene => with_partner("insurer", scene), set_up_shop, [
    :shared_reply("GET /insurers"),
  ])
}

// A customer here is one insurer, and the shop that they all use is listed as staff.
fn set_up_insurer(name: Str) -> Customer {
  estimator = partners_user()
  job = open_job(estimator, enroll_company("insurer", "{name} adjuster"), "{name} sedan")
  job.use_every_route(name)
  Customer {
    people: [job.adjuster.client],
    staff: [estimator.client, operator()],
    staff_only: operator_routes + [
      "POST /repairs",
      "POST /repairs/:repair_id/supplements",
      "POST /repairs/:repair_id/invoices",
      "POST /repairs/:repair_id/lines/:line_id/credits",
      "POST /repairs/:repair_id/lines/:line_id/revisions",
      "POST /repairs/:repair_id/lines/:line_id/cancellation",
    ],
    leavers: [leaver(job.adjuster.company_id, name)],
  }
}

test "each route keeps apart the insurers of one shop" with scenarios {
  set_time_limit(5m)
  access_test.run(scene => with_partner("shop", scene), set_up_insurer, [
    :shared_reply("GET /insurers"),
  ])
}

// This sends generated requests, and fails if one breaks a rule, panics or gets a 500.
test "no sequence of requests breaks a rule" (seed: request_search.Seed) with scenarios {
  set_time_limit(5m)
  request_search.run(with_server, seed, set_up_customer)
}

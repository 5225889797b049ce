// Lists, and the pages that they come in.
import server/scenarios { TestClient }
import ../main { with_server }
import ./helpers {
  approve, asked, enroll_company, enroll_user, half, new_job, open_job, operator, repair_body,
}

test "a list comes in pages, oldest first" with scenarios {
  with_server(() => {
    for name in ["c", "b", "a"] { _ = enroll_company("shop", name) }
    first = operator().get("/companies?limit=2")
    expect first.int_at("items.size") == 2 and first.text_at("items.0.name") == "c and Co"
    rest = operator().get("/companies?from={first.text_at("next")}")
    expect rest.text_at("items.0.name") == "a and Co" and rest.json_at("next") == "null"
  })
}

test "a page has 50 items unless it's asked for more, and an unknown query field is ignored"
    with scenarios {
  with_server(() => {
    (shop, insurer) = (enroll_company("shop", "eve"), enroll_company("insurer", "al"))
    for n in 1..=51 {
      body = repair_body(insurer.company_id, "sedan").replace("CL-1", "CL-{n}")
      expect shop.client.post("/repairs", body).status() == 201
    }

    first = shop.client.get("/repairs")
    expect first.int_at("items.size") == 50
    for i in 0..50 {
      expect first.text_at("items.{i}.claim_number") == "CL-{i + 1}"
    }

    rest = shop.client.get("/repairs?from={first.text_at("next")}")
    expect rest.int_at("items.size") == 1 and rest.text_at("items.0.claim_number") == "CL-51"
    expect rest.json_at("next") == "null"
    expect shop.client.get("/repairs?claim_number=CL-3").body == first.body
  })
}

// Returns the ids on each page of a list.
fn pages(client: TestClient, path: Str, limit: Int) -> List<List<Text>> {
  var found = List<List<Text>>(), from = ""
  loop {
    page = client.get("{path}?limit={limit}&from={from}")
    found.push(List.filled_by(page.int_at("items.size"), i => page.text_at("items.{i}.id")))
    if page.json_at("next") == "null" { return found }
    from = page.text_at("next")
  }
}

// Each kind of row is added for two owners in turn, so that a page could run into the other's.
test "every list's pages have each of its own rows once, oldest first" with scenarios {
  with_server(() => {
    (job, other) = (new_job("ann"), new_job("bo"))
    (shop, insurer) = (job.estimator.company_id, job.adjuster.company_id)
    var insurers: List<Text> = [insurer, other.adjuster.company_id]
    var users: List<Text> = [job.estimator.id]
    var repairs: List<Text> = [job.path.trim_prefix("/repairs/")]
    var supplements = List<Text>(), invoices = List<Text>()
    for number in ["d", "c", "b", "a"] {
      insurers.push(enroll_company("insurer", number).company_id)
      _ = enroll_company("shop", number)
      users.push(enroll_user(shop, number).id)
      repairs.push(open_job(job.estimator, job.adjuster, number).path.trim_prefix("/repairs/"))
      _ = open_job(other.estimator, other.adjuster, number)

      filed = job.file([asked])
      line = filed.text_at("lines.0.id")
      expect job.decide(line, approve).status() == 201
      supplements.push(filed.text_at("id"))
      invoices.push(job.invoice(number, [(line, half)]).text_at("id"))
      expect other.invoice(number, [(other.approved_line(), half)]).status() == 201
    }

    for (client, path, ids) in [
      (operator(), "/companies/{shop}/users", users),
      (job.estimator.client, "/insurers", insurers),
      (job.estimator.client, "/repairs", repairs),
      (job.adjuster.client, "/repairs", repairs),
      (job.adjuster.client, "{job.path}/supplements", supplements),
      (job.adjuster.client, "{job.path}/invoices", invoices),
    ] {
      for limit in [1, 2, 3, 200] {
        expect pages(client, path, limit) == ids.chunks(limit).map(chunk => copy chunk)
      }

      for limit in [0, 201] { expect client.get("{path}?limit={limit}").status() == 400 }
    }
  })
}

test "a cursor from another repair's list shows none of its rows" with scenarios {
  with_server(() => {
    jobs = [new_job("ann"), new_job("bo")]
    for job in jobs {
      for number in ["1", "2"] { _ = job.invoice(number, [(job.approved_line(), half)]) }
    }

    for (mine, theirs) in [(jobs[0], jobs[1]), (jobs[1], jobs[0])] {
      for list in ["supplements", "invoices"] {
        cursor = theirs.estimator.client.get("{theirs.path}/{list}?limit=1").text_at("next")
        for from in [cursor, "nonsense"] {
          expect mine.estimator.client.get("{mine.path}/{list}?from={from}").body
            == mine.estimator.client.get("{mine.path}/{list}").body
        }
      }
    }
  })
}

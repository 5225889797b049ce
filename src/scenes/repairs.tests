// Opening a repair, and filing supplements on it.
import server/scenarios { Reply }
import ../main { with_server }
import ./helpers {
  amounts, asked, enroll_company, half, Job, new_job, operator, repair_body, supplement_body,
}

test "only a shop opens a repair, and only with an insurer" with scenarios {
  with_server(() => {
    (eve, al) = (enroll_company("shop", "eve"), enroll_company("insurer", "al"))
    insurers = eve.client.get("/insurers")
    expect insurers.int_at("items.size") == 1 and insurers.text_at("items.0.id") == al.company_id

    body = repair_body(al.company_id, "sedan")
    expect al.client.post("/repairs", body).status() == 403
    expect operator().post("/repairs", body).status() == 403
    for not_insurer in [eve.company_id, "nobody"] {
      expect eve.client.post("/repairs", repair_body(not_insurer, "sedan")).text_at("error")
        == "unknown_insurer"
    }

    opened = eve.client.post("/repairs", body)
    expect opened.status() == 201 and opened.text_at("author.name") == "eve"
    expect opened.text_at("insurer.name") == "al and Co"
      and opened.json_at("original_estimate") == "3200.00"
  })
}

test "a shop files a supplement, which its insurer can read but can't file" with scenarios {
  with_server(() => {
    job = new_job()
    filed = job.file([asked, `{"hours":0.5,"parts":0,"money":31.1}`])
    expect filed.status() == 201 and filed.text_at("author.id") == job.estimator.id
    expect filed.json_at("lines.0.requested") == asked
    expect filed.json_at("lines.1.requested") == amounts(0.50, 0, 31.10)

    supplements = "{job.path}/supplements"
    expect job.adjuster.client.get("{supplements}/{filed.text_at("id")}").body == filed.body
    expect job.adjuster.client.post(supplements, supplement_body([asked])).status() == 403
    expect enroll_company("shop", "bo").client.post(supplements, supplement_body([asked])).status()
      == 404
    expect job.adjuster.client.get(supplements).int_at("items.size") == 1
  })
}

test "amounts that are empty, negative, too large or too fine are refused, not rounded"
    with scenarios {
  with_server(() => {
    job = new_job()
    for bad in [
      `{"hours":0,"parts":0,"money":0}`,
      amounts(-1, 1, 1),
      amounts(1, -1, 1),
      amounts(1, 1, -0.01),
      amounts(10_000.01, 1, 1),
      amounts(1, 100_001, 1),
      amounts(1, 1, 100_000_000.01),
      `{"hours":1.005,"parts":1,"money":1}`,
      `{"hours":1,"parts":1,"money":0.999}`,
      `{"hours":1,"parts":1,"money":1e400}`,
      `{"hours":1,"parts":1.5,"money":1}`,
      `{"hours":1,"parts":1}`,
    ] {
      expect job.file([asked, bad]).status() == 400
    }

    expect job.file([]).status() == 400 and job.file(List.filled(101, asked)).status() == 400
    expect job.estimator.client.get("{job.path}/supplements").int_at("items.size") == 0
    expect job.file([`{"hours":10000,"parts":100000,"money":100000000}`]).status() == 201
  })
}

fn Job.file_with_texts(self, description: Str, note: Str) -> Reply {
  line = "\{\"description\":\"{description}\",\"amounts\":{asked}}"
  @estimator.client.post("{@path}/supplements", "\{\"note\":\"{note}\",\"lines\":[{line}]}")
}

test "a description and a note are limited in bytes, not characters" with scenarios {
  with_server(() => {
    job = new_job()
    (description, note) = ("é".repeat(100), "é".repeat(500))
    filed = job.file_with_texts(description, note)
    expect filed.status() == 201 and filed.text_at("lines.0.description") == description
    expect filed.text_at("note") == note

    for (refused, field) in [
      (job.file_with_texts(description + "a", note), "lines[0].description"),
      (job.file_with_texts(description, note + "a"), "note"),
    ] {
      expect refused.status() == 400 and refused.text_at("field") == field
    }
  })
}

test "an id that's far too long is refused" with scenarios {
  with_server(() => {
    job = new_job()
    (line, long) = (job.approved_line(), "a".repeat(10_000))
    expect job.invoice("1", [(long, half)]).status() == 404
    expect job.credit(line, long, half).status() == 409
    expect job.estimator.client.post("/repairs", repair_body(long, "van")).status() == 400
    for path in ["/repairs/{long}", "{job.path}/lines/{long}", "{job.path}/invoices/{long}"] {
      expect job.estimator.client.get(path).status() == 414  // The library limits a path to 4 KB.
    }
  })
}

// The waiting list, which `GET /pending` shows.
import server/scenarios { anonymous, kill, move_clock, start, wait }
import ../main { with_server }
import ./helpers { approve, asked, enroll_company, half, new_job, open_job, operator, waiting_ids }

test "each side's waiting list has its own pending lines, with the oldest request first"
    with scenarios {
  with_server(() => {
    job = new_job()
    (t, j) = (enroll_company("shop", "t"), enroll_company("insurer", "j"))
    (_, lines) = job.pending_supplement([asked, asked, asked])
    [a, b, c] = lines else panic("three lines")
    d = open_job(t, job.adjuster, "van").pending_line()
    e = open_job(job.estimator, j, "truck").pending_line()
    expect job.revise(a, half).status() == 201
    expect job.adjuster.waiting() == [b, c, d, a] and job.estimator.waiting() == [b, c, e, a]
    expect t.waiting() == [d] and j.waiting() == [e]
    expect operator().get("/pending").status() == 403
    expect anonymous().get("/pending").status() == 401

    first = job.adjuster.client.get("/pending?limit=2")
    expect waiting_ids(first) == [b, c]
    for line in [b, c] { expect job.decide(line, approve).status() == 201 }
    rest = job.adjuster.client.get("/pending?limit=2&from={first.text_at("next")}")
    expect waiting_ids(rest) == [d, a] and rest.json_at("next") == "null"

    // Another company's cursor shows none of its lines.
    expect waiting_ids(j.client.get("/pending?from={first.text_at("next")}")) == [e]

    kill()
    start([])
    expect job.adjuster.waiting() == [d, a]
  })
}

test "a waiting line is shown as in its supplement, with the time of its latest request"
    with scenarios {
  with_server(() => {
    job = new_job()
    filed = job.file([asked])
    wait(1h)
    listed = job.adjuster.client.get("/pending")
    expect "/repairs/{listed.text_at("items.0.repair_id")}" == job.path
    expect listed.text_at("items.0.claim_number") == "CL-1"
    expect listed.text_at("items.0.since") == filed.text_at("at")
    expect listed.json_at("items.0.line") == filed.json_at("lines.0")

    revised = job.revise(filed.text_at("lines.0.id"), half)
    expect job.adjuster.client.get("/pending").text_at("items.0.since")
      == revised.text_at("history.0.at")
  })
}

test "the waiting list keeps the order of the requests when the clock is set back" with scenarios {
  with_server(() => {
    job = new_job()
    (_, lines) = job.pending_supplement(List.filled(100, asked))
    move_clock(-1h)
    expect job.revise(lines[0], half).status() == 201
    later = job.pending_line()
    expect waiting_ids(job.adjuster.client.get("/pending?limit=200"))
      == lines[1..] + [lines[0], later]
  })
}

test "answering or revising a line between pages never skips or repeats another" with scenarios {
  (changed, how) = (each(0..4), each("approve", "cancel", "revise"))
  with_server(() => {
    job = new_job()
    lines = List.filled_by(4, _ => job.pending_line())
    first = job.adjuster.client.get("/pending?limit=2")
    line = lines[changed]
    reply = match how {
      "approve" => job.decide(line, approve)
      "cancel" => job.cancel(line)
      else => job.revise(line, half)
    }

    expect reply.status() == 201
    var expected = lines[2..].filter(other => other != line)
    if how == "revise" { expected.push(line) }
    expect waiting_ids(job.adjuster.client.get("/pending?from={first.text_at("next")}")) == expected
  })
}

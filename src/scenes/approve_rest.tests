// Approving the rest of a supplement in one request.
import tasks
import server/scenarios { anonymous, wait }
import ../main { with_server }
import ./helpers {
  amounts, approve, asked, cancellation, enroll_company, expect_line, half, is_conflict,
  is_refused_at, Job, naming, new_job, open_job, reduce, reject, waiting_ids, zero,
}

test "a supplement's approval gives each line what it asked for, and no more" with scenarios {
  with_server(() => {
    job = new_job()
    wanted = [amounts(4, 1, 500), amounts(2, 0, 160), amounts(0, 3, 45.50)]
    (id, lines) = job.pending_supplement(wanted)
    reply = job.approve_rest(id)
    expect reply.status() == 201
    expect reply.body == job.adjuster.client.get("{job.path}/supplements/{id}").body
    for i, line in lines {
      expect reply.text_at("lines.{i}.decision") == "approved"
      expect reply.json_at("lines.{i}.approved") == wanted[i]
      expect reply.json_at("lines.{i}.available") == wanted[i]
      seen = job.line(line)
      expect seen.int_at("history.size") == 1 and seen.text_at("history.0.action") == "approved"
      expect seen.text_at("history.0.note") == "Seen at the shop"
      expect seen.text_at("history.0.author.id") == job.adjuster.id
    }

    expect job.adjuster.waiting() == [] and job.estimator.waiting() == []
    expect job.invoice("1", List.filled_by(3, i => (lines[i], wanted[i]))).status() == 201
    expect is_conflict(job.invoice("2", [(lines[0], amounts(0, 0, 0.01))]), "exceeds_approval")
  })
}

test "a supplement's approval leaves its decided and cancelled lines alone" with scenarios {
  with_server(() => {
    job = new_job()
    (id, lines) = job.pending_supplement(List.filled(5, amounts(4, 0, 400)))
    _ = job.decide(lines[0], reduce(amounts(3, 0, 300)))
    _ = job.decide(lines[1], reject)
    _ = job.cancel(lines[2])
    _ = job.decide(lines[3], approve)
    _ = job.withdraw(lines[3], amounts(1, 0, 100))
    before = lines[..4].map(line => job.line(line).body)

    reply = job.approve_rest(id, "")
    expect reply.status() == 201
    expect List.filled_by(5, i => reply.text_at("lines.{i}.decision"))
      == ["reduced", "rejected", "cancelled", "approved", "approved"]
    expect List.filled_by(5, i => reply.json_at("lines.{i}.approved"))
      == [amounts(3, 0, 300), zero, zero, amounts(3, 0, 300), amounts(4, 0, 400)]
    expect lines[..4].map(line => job.line(line).body) == before
    expect job.line(lines[4]).int_at("history.size") == 1
    expect is_conflict(job.approve_rest(id, ""), "already_decided")
  })
}

test "a supplement's approval reaches no other supplement, and no other repair" with scenarios {
  with_server(() => {
    job = new_job()
    (first, _) = job.pending_supplement([asked, half])
    (second, others) = job.pending_supplement([asked])
    expect job.approve_rest(first).status() == 201
    expect job.adjuster.waiting() == others

    expect open_job(job.estimator, job.adjuster, "van").approve_rest(second).status() == 404
    expect job.line(others[0]).text_at("decision") == "pending"
  })
}

test "a supplement's approval needs the repair's adjuster, and takes only a note" with scenarios {
  with_server(() => {
    job = new_job()
    (id, lines) = job.pending_supplement([asked, half])
    expect Job { ..job, adjuster: job.estimator }.approve_rest(id).status() == 403
    expect Job { ..job, adjuster: enroll_company("insurer", "bo") }.approve_rest(id).status() == 404
    expect anonymous().post("{job.path}/supplements/{id}/approval", "").status() == 401
    expect job.approve_rest(id, `{"note":"` + "a".repeat(1_001) + `"}`).status() == 400
    expect job.approve_rest(id, `{"amounts":` + half + "}").status() == 400
    for line in lines { expect job.line(line).text_at("decision") == "pending" }

    expect job.approve_rest(id, `{"note":"` + "a".repeat(1_000) + `"}`).status() == 201
  })
}

test "a supplement's approval takes no revision, whatever it asks for, even a line's last"
    with scenarios {
  with_server(() => {
    job = new_job()
    (id, lines) = job.pending_supplement(List.filled(4, asked))
    _ = job.decide(lines[0], reject)
    _ = job.decide(lines[2], reduce(half))
    wanted = each(
      amounts(2.01, 1, 250),
      amounts(1, 2, 100),
      amounts(2, 1, 250.01),
      half,
      amounts(1, 0, 100),
    )
    for _ in 0..20 { expect job.revise(lines[2], wanted).status() == 201 }
    expect job.revise(lines[3], wanted).status() == 201
    before = lines[2..].map(line => job.line(line).body)
    expect job.approve_rest(id).json_at("lines.1.approved") == asked
    expect is_refused_at(job.approve_rest(id), "stale_revision", 2)
    expect lines[2..].map(line => job.line(line).body) == before
    expect job.adjuster.waiting() == lines[2..]

    expect job.decide(lines[2], naming(20, approve)).status() == 201
    expect is_refused_at(job.approve_rest(id), "stale_revision", 3)
    expect job.cancel(lines[3], naming(1, cancellation)).status() == 201
    expect is_conflict(job.approve_rest(id), "already_decided")
  })
}

test "a supplement's approval leaves an earlier approval alone when its line is revised down"
    with scenarios {
  with_server(() => {
    job = new_job()
    (id, lines) = job.pending_supplement([amounts(4, 1, 500), amounts(1, 0, 100)])
    expect job.decide(lines[0], approve).status() == 201
    expect job.revise(lines[0], amounts(1, 0, 80)).status() == 201

    reply = job.approve_rest(id)
    expect reply.status() == 201 and reply.text_at("lines.1.decision") == "approved"
    first = job.line(lines[0])
    expect first.json_at("approved") == amounts(4, 1, 500)
    expect first.text_at("decision") == "pending" and first.int_at("history.size") == 2
    expect job.adjuster.waiting() == [lines[0]] and job.estimator.waiting() == [lines[0]]

    expect is_refused_at(job.approve_rest(id), "stale_revision", 0)
    expect_line(job.decide(lines[0], naming(1, approve)), 1, "approved", amounts(1, 0, 80))
    expect is_conflict(job.approve_rest(id), "already_decided")
  })
}

test "revised lines don't block a supplement's approval, and keep their places on the waiting list"
    with scenarios {
  with_server(() => {
    job = new_job()
    (id, lines) = job.pending_supplement(List.filled(5, amounts(4, 0, 400)))
    for (i, wanted) in [(3, amounts(9, 0, 900)), (1, amounts(3, 0, 300)), (2, amounts(4, 0, 400))] {
      wait(1m)
      expect job.revise(lines[i], wanted).status() == 201
    }

    before = job.adjuster.client.get("/pending")
    reply = job.approve_rest(id)
    expect reply.status() == 201
    expect List.filled_by(5, i => reply.text_at("lines.{i}.decision"))
      == ["approved", "pending", "pending", "pending", "approved"]
    expect List.filled_by(5, i => reply.json_at("lines.{i}.approved"))
      == [amounts(4, 0, 400), zero, zero, zero, amounts(4, 0, 400)]

    after = job.adjuster.client.get("/pending")
    expect waiting_ids(after) == [lines[3], lines[1], lines[2]]
    for i in 0..3 {
      expect after.json_at("items.{i}") == before.json_at("items.{i + 2}")
    }

    expect is_refused_at(job.approve_rest(id), "stale_revision", 1)
  })
}

test "a revision that no longer covers what's billed doesn't block a supplement's approval"
    with scenarios {
  with_server(() => {
    job = new_job()
    (id, lines) = job.pending_supplement([amounts(4, 0, 400), amounts(4, 0, 400)])
    expect job.decide(lines[0], approve).status() == 201
    expect job.revise(lines[0], each(amounts(1, 0, 100), amounts(1, 0, 900))).status() == 201
    expect job.invoice("1", [(lines[0], amounts(2, 0, 200))]).status() == 201

    reply = job.approve_rest(id)
    expect reply.status() == 201 and reply.text_at("lines.1.decision") == "approved"
    expect reply.text_at("lines.0.decision") == "pending"
    expect reply.json_at("lines.0.approved") == amounts(4, 0, 400)
  })
}

test "when a cancellation races with a supplement's approval, each line is answered once"
    with scenarios {
  with_server(() => {
    job = new_job()
    (id, lines) = job.pending_supplement([amounts(1, 0, 100), amounts(1, 0, 100)])
    replies = simulate(only: [], () => tasks.map_index(2, i => {
      if i == 0 { job.approve_rest(id) } else { job.cancel(lines[1]) }
    }))

    expect replies[0].status() == 201 and job.line(lines[0]).text_at("decision") == "approved"
    second = job.line(lines[1])
    if replies[1].status() == 201 {
      expect second.text_at("decision") == "cancelled" and second.json_at("approved") == zero
    } else {
      expect is_conflict(replies[1], "already_decided") and second.text_at("decision") == "approved"
    }

    for line in lines { expect job.line(line).int_at("history.size") == 1 }
  })
}

test "a supplement's approval that races with a revision never approves the new amounts"
    with scenarios {
  with_server(() => {
    job = new_job()
    (id, lines) = job.pending_supplement([amounts(1, 0, 100), amounts(1, 0, 100)])
    wanted = each(amounts(1, 0, 50), amounts(9, 0, 900))
    replies = simulate(only: [], () => tasks.map_index(2, i => {
      if i == 0 { job.approve_rest(id) } else { job.revise(lines[1], wanted) }
    }))

    expect replies.all(reply => reply.status() == 201)
    expect job.line(lines[0]).json_at("approved") == amounts(1, 0, 100)
    second = job.line(lines[1])
    expect second.text_at("decision") == "pending" and second.int_at("revision") == 1
    was_in_time = replies[0].text_at("lines.1.decision") == "approved"
    expect second.json_at("approved") == if was_in_time { amounts(1, 0, 100) } else { zero }
  })
}

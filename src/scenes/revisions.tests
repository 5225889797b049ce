// Revising a line's request, and cancelling one.
import tasks
import server/scenarios
import ../main { with_server }
import ./helpers {
  amounts, approve, asked, cancellation, enroll_company, expect_line, half, is_conflict, Job,
  naming, new_job, reduce, reject, zero,
}

test "a shop answers a reduction with a revision, and can bill only the difference" with scenarios {
  with_server(() => {
    job = new_job()
    (full, less) = (amounts(4, 1, 500), amounts(3, 1, 420))
    line = job.pending_line(full)
    expect job.decide(line, reduce(less)).status() == 201
    expect job.invoice("1", [(line, less)]).status() == 201

    expect_line(job.revise(line, full), 1, "pending", less)
    expect is_conflict(job.invoice("2", [(line, amounts(1, 0, 80))]), "exceeds_approval")
    approved = job.decide(line, naming(1, approve))
    expect_line(approved, 1, "approved", full)
    expect approved.json_at("available") == amounts(1, 0, 80)
    expect job.invoice("2", [(line, amounts(1, 0, 80))]).status() == 201
    expect is_conflict(job.invoice("3", [(line, amounts(0, 0, 0.01))]), "exceeds_approval")

    seen = job.line(line)
    expect seen.int_at("history.size") == 5
    for i, (action, author) in [
      ("reduced", job.adjuster),
      ("invoiced", job.estimator),
      ("revised", job.estimator),
      ("approved", job.adjuster),
      ("invoiced", job.estimator),
    ] {
      expect seen.text_at("history.{i}.action") == action
      expect seen.text_at("history.{i}.author.id") == author.id
      expect seen.json_at("history.{i}").contains(`"revision"`) == (action != "invoiced")
    }

    expect [0, 2, 3].map(i => seen.int_at("history.{i}.revision")) == [0, 1, 1]
    expect seen.json_at("history.2.amounts") == full
    expect seen.text_at("history.2.note") == "the rail is bent too"
  })
}

test "a revision replaces a pending request, and only the latest can be decided" with scenarios {
  with_server(() => {
    job = new_job()
    line = job.pending_line(amounts(1, 1, 450))
    expect_line(job.revise(line, amounts(1, 1, 4_500)), 1, "pending", zero)
    expect is_conflict(job.decide(line, approve), "stale_revision")
    expect is_conflict(job.decide(line, naming(2, approve)), "stale_revision")
    expect job.decide(line, naming(-1, approve)).status() == 400

    expect_line(job.revise(line, amounts(1, 1, 475)), 2, "pending", zero)
    expect is_conflict(job.decide(line, naming(2, reduce(amounts(1, 1, 500)))), "not_a_reduction")
    reduced = job.decide(line, naming(2, reduce(amounts(1, 1, 460))))
    expect_line(reduced, 2, "reduced", amounts(1, 1, 460))
    expect reduced.json_at("first_requested") == amounts(1, 1, 450)
    expect reduced.json_at("requested") == amounts(1, 1, 475)
    expect is_conflict(job.decide(line, naming(2, approve)), "already_decided")
    expect is_conflict(job.decide(line, naming(1, approve)), "stale_revision")
  })
}

test "billing goes on while a revision waits, and its approval has to cover that" with scenarios {
  with_server(() => {
    job = new_job()
    line = job.approved_line(amounts(10, 0, 1_000))
    invoice = job.invoice("1", [(line, amounts(4, 0, 400))]).text_at("id")
    expect is_conflict(job.revise(line, amounts(3, 0, 1_200)), "uncovers_billing")
    expect_line(job.revise(line, amounts(5, 0, 1_200)), 1, "pending", amounts(10, 0, 1_000))
    expect job.invoice("2", [(line, amounts(2, 0, 200))]).status() == 201
    expect is_conflict(job.decide(line, naming(1, approve)), "uncovers_billing")
    expect job.line(line).text_at("decision") == "pending"

    expect job.credit(line, invoice, amounts(1, 0, 100)).status() == 201
    expect_line(job.withdraw(line, amounts(0, 0, 300)), 1, "pending", amounts(10, 0, 700))
    approved = job.decide(line, naming(1, approve))
    expect_line(approved, 1, "approved", amounts(5, 0, 1_200))
    expect approved.json_at("billed") == amounts(5, 0, 500)
    expect approved.json_at("available") == amounts(0, 0, 700)
    expect_line(job.withdraw(line, amounts(0, 0, 700)), 1, "approved", amounts(5, 0, 500))
  })
}

test "rejecting a revision leaves the approval as it stands" with scenarios {
  with_server(() => {
    job = new_job()
    line = job.approved_line(amounts(4, 0, 400))
    expect job.revise(line, amounts(2, 0, 600)).status() == 201
    rejected = job.decide(line, naming(1, reject))
    expect_line(rejected, 1, "rejected", amounts(4, 0, 400))
    expect rejected.json_at("requested") == amounts(2, 0, 600)
    expect job.invoice("1", [(line, amounts(4, 0, 400))]).status() == 201
  })
}

test "a revision needs the repair's shop, a note and amounts" with scenarios {
  with_server(() => {
    job = new_job()
    line = job.pending_line()
    expect Job { ..job, estimator: job.adjuster }.revise(line, half).status() == 403
    expect Job { ..job, estimator: enroll_company("shop", "bo") }.revise(line, half).status() == 404
    expect job.revise("unknown", half).status() == 404 and job.revise(line, zero).status() == 400

    path = "{job.path}/lines/{line}/revisions"
    expect job.estimator.client.post(path, `{"amounts":` + half + "}").status() == 400
    for note in ["", ` \t\u00a0`, "a".repeat(1_001)] {
      expect job.estimator.client.post(path, "\{\"note\":\"{note}\",\"amounts\":{half}}").status()
        == 400
    }

    expect_line(job.revise(line, half), 1, "pending", zero)
  })
}

test "an approval that races with a revision never approves the new amounts" with scenarios {
  with_server(() => {
    job = new_job()
    line = job.pending_line(amounts(1, 0, 100))
    replies = simulate(only: [], () => tasks.map_index(2, i => {
      if i == 0 {
        job.decide(line, naming(0, approve))
      } else {
        job.revise(line, amounts(9, 0, 900))
      }
    }))

    is_approved = replies[0].status() == 201
    expect replies[1].status() == 201 and (is_approved or is_conflict(replies[0], "stale_revision"))
    seen = job.line(line)
    expect seen.json_at("approved") == if is_approved { amounts(1, 0, 100) } else { zero }
    expect seen.int_at("revision") == 1 and seen.text_at("decision") == "pending"
  })
}

test "when an invoice races with the approval of a lower revision, exactly one gets through"
    with scenarios {
  with_server(() => {
    job = new_job()
    line = job.approved_line()
    expect job.revise(line, half).status() == 201
    statuses = simulate(only: [], () => tasks.map_index(2, i => {
      if i == 0 {
        job.invoice("1", [(line, asked)]).status()
      } else {
        job.decide(line, naming(1, approve)).status()
      }
    }))

    expect statuses.sorted() == [201, 409]
    (approved, billed) = if statuses[0] == 201 { (asked, asked) } else { (half, zero) }
    expect job.line(line).json_at("approved") == approved
    expect job.line(line).json_at("billed") == billed
  })
}

// ## Cancellations

test "a cancelled request can't be decided, and the line can be revised again" with scenarios {
  with_server(() => {
    job = new_job()
    line = job.pending_line(amounts(1, 0, 90))
    cancelled = job.cancel(line)
    expect_line(cancelled, 0, "cancelled", zero)
    expect cancelled.text_at("history.0.action") == "cancelled"
    expect cancelled.json_at("history.0.amounts") == zero
    expect cancelled.int_at("history.0.revision") == 0
    expect cancelled.text_at("history.0.note") == "filed by mistake"
    expect cancelled.text_at("history.0.author.id") == job.estimator.id
    expect is_conflict(job.decide(line, approve), "already_decided")
    expect is_conflict(job.cancel(line), "already_decided")

    expect job.revise(line, amounts(1, 0, 90)).status() == 201
    expect_line(job.decide(line, naming(1, approve)), 1, "approved", amounts(1, 0, 90))
    expect is_conflict(job.cancel(line, naming(1, cancellation)), "already_decided")
  })
}

test "cancelling leaves the approval, and brings back no earlier request" with scenarios {
  with_server(() => {
    job = new_job()
    line = job.approved_line()
    for wanted in [amounts(9, 0, 900), half] { expect job.revise(line, wanted).status() == 201 }
    expect is_conflict(job.cancel(line), "stale_revision")
    expect is_conflict(job.cancel(line, naming(1, cancellation)), "stale_revision")

    cancelled = job.cancel(line, naming(2, cancellation))
    expect_line(cancelled, 2, "cancelled", asked)
    expect cancelled.json_at("requested") == half
    expect is_conflict(job.decide(line, naming(1, approve)), "stale_revision")
  })
}

test "a cancellation needs the repair's shop and no note" with scenarios {
  with_server(() => {
    job = new_job()
    line = job.pending_line()
    expect Job { ..job, estimator: job.adjuster }.cancel(line).status() == 403
    expect Job { ..job, estimator: enroll_company("shop", "bo") }.cancel(line).status() == 404
    expect job.cancel("unknown").status() == 404
    expect job.cancel(line, naming(-1, cancellation)).status() == 400
    expect job.cancel(line, each(`{}`, "")).status() == 201
  })
}

test "when a cancellation races with an approval, exactly one answers the request" with scenarios {
  with_server(() => {
    job = new_job()
    line = job.pending_line()
    replies = simulate(only: [], () => tasks.map_index(2, i => {
      if i == 0 { job.decide(line, approve) } else { job.cancel(line) }
    }))

    is_approved = replies[0].status() == 201
    expect replies.count(reply => reply.status() == 201) == 1
    expect replies.count(reply => is_conflict(reply, "already_decided")) == 1
    expect job.line(line).json_at("approved") == if is_approved { asked } else { zero }
  })
}

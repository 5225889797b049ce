// Repeating a write under an `Idempotency-Key`. crashes.tests repeats them after a fault.
import server/scenarios { as_user, start }
import ../main { with_server }
import ./helpers {
  amounts, approve, asked, enroll_company, enroll_user, expect_line, expect_repeat, half,
  is_conflict, Job, new_job, operator, zero,
}

test "a retry of a revision gets its first reply" with scenarios {
  with_server(() => {
    job = new_job()
    line = job.pending_line()
    first = job.keyed("once").revise(line, half)
    expect_repeat(first, job.keyed("once").revise(line, half))
    expect job.line(line).int_at("revision") == 1
  })
}

test "a retry of a cancellation gets its first reply" with scenarios {
  with_server(() => {
    job = new_job()
    line = job.pending_line()
    body = each(`{}`, "")
    first = job.keyed("once").cancel(line, body)
    expect_repeat(first, job.keyed("once").cancel(line, body))
  })
}

test "a retry of a supplement's approval gets its first reply" with scenarios {
  with_server(() => {
    job = new_job()
    (id, lines) = job.pending_supplement([asked, half])
    body = each(`{"note":"fine"}`, "")
    first = job.keyed("once").approve_rest(id, body)
    expect_repeat(first, job.keyed("once").approve_rest(id, body))
    for line in lines { expect job.line(line).int_at("history.size") == 1 }
  })
}

test "a refusal doesn't use up a key, and a credit doesn't make its invoice's retry bill again"
    with scenarios {
  with_server(() => {
    job = new_job()
    (whole, part) = (amounts(10, 0, 1_000), amounts(4, 0, 400))
    line = job.pending_line(whole)
    keyed = job.keyed("once")
    expect is_conflict(keyed.invoice("1", [(line, part)]), "exceeds_approval")
    expect job.decide(line, approve).status() == 201
    first = keyed.invoice("1", [(line, part)])
    expect_repeat(first, keyed.invoice("1", [(line, part)]))
    expect job.line(line).json_at("billed") == part

    expect job.credit(line, first.text_at("id"), part).status() == 201
    expect is_conflict(job.invoice("1", [(line, part)]), "duplicate_number")
    expect_repeat(first, keyed.invoice("1", [(line, part)]))
    expect job.line(line).json_at("billed") == zero
    expect job.invoice("2", [(line, whole)]).status() == 201
  })
}

test "a retry of adding a user adds no other, and doesn't show the token again" with scenarios {
  with_server(() => {
    users = "/companies/{enroll_company("shop", "eve").company_id}/users"
    keyed = operator().with_header("idempotency-key", "once")
    added = keyed.post(users, `{"name":"bo"}`)
    repeat = keyed.post(users, `{"name":"bo"}`)
    expect added.status() == 201 and is_conflict(repeat, "already_done")
    expect not repeat.contains(added.text_at("token"))
    expect operator().get(users).int_at("items.size") == 2
    expect as_user("bo").with_login(added, token_at: "token").get("/repairs").status() == 200
  })
}

// ## Whose key it is

test "a key belongs to the user who sent it, so a colleague's withdrawal under it is done too"
    with scenarios {
  with_server(() => {
    job = new_job()
    line = job.approved_line(amounts(10, 0, 1_000))
    (mine, theirs) = (job.keyed("once"), job.with_colleague().keyed("once"))
    first = mine.withdraw(line, amounts(0, 0, 100))
    expect mine.withdraw(line, amounts(0, 0, 100)).body == first.body
    expect job.line(line).json_at("approved") == amounts(10, 0, 900)

    second = theirs.withdraw(line, amounts(0, 0, 100))
    expect_line(second, 0, "approved", amounts(10, 0, 800))
    expect second.int_at("history.size") == 3
    for (i, sender, reply) in [(1, mine, first), (2, theirs, second)] {
      expect second.text_at("history.{i}.action") == "withdrawn"
      expect second.text_at("history.{i}.author.id") == sender.adjuster.id
      expect_repeat(reply, sender.withdraw(line, amounts(0, 0, 100)))
    }

    expect job.line(line).body == second.body
  })
}

test "a replaced token has none of the old one's keys, and the history shows what that one saved"
    with scenarios {
  with_server(() => {
    job = new_job()
    line = job.approved_line(amounts(10, 0, 1_000))
    expect job.keyed("once").withdraw(line, amounts(0, 0, 100)).status() == 201
    expect operator().delete("/users/{job.adjuster.id}/token").status() == 204

    replaced = job.with_colleague("ann adjuster")
    seen = replaced.adjuster.client.get("{job.path}/lines/{line}")
    expect seen.text_at("history.1.author.id") == job.adjuster.id
    expect seen.json_at("history.1.amounts") == amounts(0, 0, 100)
    expect_line(
      replaced.keyed("once").withdraw(line, amounts(0, 0, 100)),
      0,
      "approved",
      amounts(10, 0, 800),
    )
  })
}

// These are the writes that would count twice if they were repeated without a key.
type KeyedWrite = open | file | revise | withdraw | credit
data KeyedSend { write: KeyedWrite, is_colleague: Bool, key: Bool, restarts_first: Bool }
type KeyedSends = List<KeyedSend> where 6 <= it.size <= 16

test "whoever sends which write under which key, it's done once for each user and key" (
  sends: KeyedSends,
) with scenarios {
  set_time_limit(5m)
  with_server(() => {
    job = new_job()
    line = job.approved_line()
    invoice = job.invoice("1", [(line, half)]).text_at("id")
    colleagues = Job {
      ..job.with_colleague(),
      estimator: enroll_user(job.estimator.company_id, "bo"),
    }

    var firsts = Map<(Text, Bool), (KeyedWrite, Text)>()
    for send in sends + sends {
      if send.restarts_first { start([]) }
      keyed = (if send.is_colleague { colleagues } else { job }).keyed("{send.key}")
      reply = match send.write {
        :open => keyed.open_another(keyed.estimator)
        :file => keyed.file([asked])
        :revise => keyed.revise(line, asked)
        :withdraw => keyed.withdraw(line, amounts(0, 0, 1))
        :credit => keyed.credit(line, invoice, amounts(0, 0, 1))
      }

      sender = if send.write == :withdraw { keyed.adjuster } else { keyed.estimator }
      (write, body) = firsts.get_or_insert((sender.id, send.key), (send.write, reply.body))
      if write == send.write {
        expect reply.status() == 201 and reply.body == body
      } else {
        expect is_conflict(reply, "key_reused")
      }
    }

    // The set-up saved a repair, a supplement and two entries.
    saved = job.estimator.client.get("/repairs").int_at("items.size")
      + job.estimator.client.get("{job.path}/supplements").int_at("items.size")
      + job.line(line).int_at("history.size")
    expect saved == 4 + firsts.size
  })
}

// How many items a company may add in a day. quotas.tests has the cases that also meet a quota.
import tasks
import server/scenarios { kill, move_clock, start, start_command }
import ../main { with_server }
import ./helpers {
  amounts, approve, asked, cancellation, enroll_company, enroll_user, expect_repeat, half,
  is_conflict, is_over_limit, Job, move_to_midnight, naming, new_job, open_job, reject, repair_body,
  zero,
}

test "the service doesn't start with a daily limit that isn't from 1 to 10,000,000" with scenarios {
  name = each("SHOP_DAILY_LIMIT", "INSURER_DAILY_LIMIT")
  with_server(autostart: false, () => {
    for bad in ["0", "many", "-1", "1.5", "10000001", ""] {
      process = start_command("{name}={bad}")
      expect process.wait_for_exit(10s) == 2
      expect process.stderr().contains(name) and process.stderr().contains("10000000")
    }

    start(["{name}={each(1, 10_000_000)}"])
    expect new_job().estimator.client.get("/repairs").int_at("items.size") == 1
  })
}

// ## A shop's limit

test "a shop's estimators share one daily limit, which outlasts a kill and ends at midnight"
    with scenarios {
  with_server(shop_limit: 6, () => {
    job = new_job()
    three = List.filled(3, amounts(2, 0, 200))
    (_, lines) = job.pending_supplement(three)
    expect is_over_limit(job.file(three), 6, left: 2)
    expect job.estimator.client.get("{job.path}/supplements").int_at("items.size") == 1

    for line in lines { expect job.decide(line, approve).status() == 201 }
    charges = lines[..2].map(line => (line, amounts(2, 0, 200)))
    invoice = job.keyed("once").invoice("1", charges)
    expect_repeat(invoice, job.keyed("once").invoice("1", charges))

    expect is_over_limit(
      job.open_another(enroll_user(job.estimator.company_id, "second")),
      6,
      left: 0,
    )
    expect job.open_another(enroll_company("shop", "bo")).status() == 201

    // Other refusals come first. A closing credit isn't an item, and a withdrawal counts toward the
    // insurer's limit, not the shop's.
    expect is_conflict(job.invoice("2", [(lines[2], amounts(3, 0, 200))]), "exceeds_approval")
    expect is_over_limit(
      job.credit(lines[0], invoice.text_at("id"), amounts(1, 0, 100)),
      6,
      left: 0,
    )
    expect job.credit(lines[0], invoice.text_at("id"), amounts(2, 0, 200)).status() == 201
    expect job.withdraw(lines[0], amounts(1, 0, 100)).status() == 201

    kill()
    start([])
    expect is_over_limit(job.open_another(job.estimator), 6, left: 0)
    move_to_midnight(-1s)
    expect is_over_limit(job.open_another(job.estimator), 6, left: 0)
    move_clock(1s)
    expect job.open_another(job.estimator).status() == 201
  })
}

test "the daily limit is 10,000 unless it's set" with scenarios {
  set_time_limit(5m)
  with_server(() => {
    job = new_job()
    for _ in 0..9 {
      full = open_job(job.estimator, job.adjuster, "van")
      for _ in 0..10 { expect full.file(List.filled(100, asked)).status() == 201 }
    }

    for _ in 0..9 { expect job.file(List.filled(100, asked)).status() == 201 }
    expect is_over_limit(job.file(List.filled(91, asked)), 10_000, left: 90)
    expect job.file(List.filled(90, asked)).status() == 201
  })
}

test "at the daily limit, access, bad input, a number and a history are still judged first"
    with scenarios {
  with_server(shop_limit: 3, () => {
    job = new_job()
    line = job.approved_line()
    invoice = job.invoice("1", [(line, half)]).text_at("id")
    expect is_over_limit(job.invoice("2", [(line, half)]), 3, left: 0)

    expect job.open_another(job.adjuster).status() == 403
    expect Job { ..job, path: new_job("bo").path }.file([asked]).status() == 404
    expect job.invoice("2", [("no such line", half)]).status() == 404
    expect job.credit("unknown", invoice, half).status() == 404
    expect job.file([zero]).status() == 400
    expect job.estimator.client.post("/repairs", repair_body("nobody", "van")).status() == 400
    expect is_conflict(job.invoice("1", [(line, half)]), "duplicate_number")
    expect is_conflict(job.credit(line, invoice, asked), "exceeds_invoice")
    expect is_conflict(job.revise(line, amounts(1, 0, 100)), "uncovers_billing")
  })
}

test "a closing credit is accepted from a shop that's over a lowered daily limit" with scenarios {
  with_server(() => {
    job = new_job()
    line = job.approved_line()
    invoice = job.invoice("1", [(line, asked)]).text_at("id")
    start(["SHOP_DAILY_LIMIT=1"])
    expect is_over_limit(job.credit(line, invoice, half), 1, left: 0)
    expect job.credit(line, invoice, asked).status() == 201
  })
}

test "cancelling a revision gives back no item of the daily limit" with scenarios {
  with_server(shop_limit: 4, () => {
    job = new_job()
    line = job.pending_line()
    expect job.revise(line, half).status() == 201
    expect job.cancel(line, naming(1, cancellation)).status() == 201
    expect is_over_limit(job.file([asked, asked]), 4, left: 1)
    expect job.revise(line, half).status() == 201
  })
}

test "repairs that arrive together don't pass the daily limit" with scenarios {
  set_time_limit(5m)
  with_server(shop_limit: 10, () => {
    (job, shop) = (new_job(), enroll_company("shop", "bo"))
    estimators = [shop, enroll_user(shop.company_id, "cy"), enroll_user(shop.company_id, "di")]
    replies =
      simulate(only: [], () => tasks.map_index(30, i => job.open_another(estimators[i % 3])))
    expect replies.count(reply => reply.status() == 201) == 10
    expect replies.count(reply => is_over_limit(reply, 10, left: 0)) == 20
    expect shop.client.get("/repairs").int_at("items.size") == 10
  })
}

test "when each kind of item races for the last of the daily limit, exactly one gets it"
    with scenarios {
  with_server(shop_limit: 4, () => {
    job = new_job()
    line = job.approved_line()
    invoice = job.invoice("1", [(line, half)]).text_at("id")
    replies = simulate(only: [], () => tasks.map_index(4, i => match i {
      0 => job.open_another(job.estimator)
      1 => job.file([asked])
      2 => job.invoice("2", [(line, half)])
      else => job.credit(line, invoice, amounts(0, 0, 1))
    }))

    expect replies.count(reply => reply.status() == 201) == 1
    expect replies.count(reply => is_over_limit(reply, 4, left: 0)) == 3
  })
}

// ## An insurer's limit

test "an insurer's adjusters share one daily limit, which outlasts a kill and ends at midnight"
    with scenarios {
  with_server(shop_limit: 10_000, insurer_limit: 2, () => {
    job = new_job()
    (line, some_of_it) = (job.approved_line(amounts(10, 0, 1_000)), amounts(1, 0, 100))
    expect job.invoice("1", [(line, amounts(4, 0, 400))]).status() == 201
    first = job.keyed("once").withdraw(line, some_of_it)
    expect_repeat(first, job.keyed("once").withdraw(line, some_of_it))
    expect job.with_colleague().withdraw(line, some_of_it).status() == 201
    expect is_over_limit(job.withdraw(line, some_of_it), 2, left: 0, whose: :insurer)
    expect job.keyed("once").withdraw(line, some_of_it).body == first.body

    // Other refusals come first.
    expect is_conflict(job.withdraw(line, amounts(5, 0, 500)), "uncovers_billing")
    expect is_conflict(job.withdraw(line, amounts(9, 0, 900)), "exceeds_approval")
    expect job.withdraw(line, zero).status() == 400
    expect job.withdraw("unknown", some_of_it).status() == 404

    // Nothing else is stopped, and nor is anybody else.
    (id, later) = job.pending_supplement(List.filled(3, asked))
    expect job.decide(later[0], reject).status() == 201 and job.approve_rest(id).status() == 201
    other = open_job(job.estimator, enroll_company("insurer", "bo"), "van")
    expect other.withdraw(other.approved_line(), some_of_it).status() == 201

    kill()
    start([])
    expect is_over_limit(job.withdraw(line, some_of_it), 2, left: 0, whose: :insurer)
    expect job.withdraw(line, amounts(4, 0, 400)).status() == 201
    move_to_midnight(-1s)
    expect is_over_limit(job.withdraw(later[1], some_of_it), 2, left: 0, whose: :insurer)
    move_clock(1s)
    expect job.withdraw(later[1], some_of_it).status() == 201
  })
}

test "a closing withdrawal is accepted from an insurer that's over a lowered daily limit"
    with scenarios {
  with_server(() => {
    job = new_job()
    line = job.approved_line(amounts(10, 0, 1_000))
    for _ in 0..2 {
      expect job.withdraw(line, amounts(1, 0, 100)).status() == 201
    }

    start(["INSURER_DAILY_LIMIT=1"])
    expect is_over_limit(job.withdraw(line, amounts(8, 0, 799)), 1, left: 0, whose: :insurer)
    expect job.withdraw(line, amounts(8, 0, 800)).status() == 201
    expect job.decide(job.pending_line(), approve).status() == 201
  })
}

test "withdrawals that arrive together don't pass the daily limit" with scenarios {
  set_time_limit(5m)
  with_server(shop_limit: 2, insurer_limit: 10, () => {
    job = new_job()
    line = job.approved_line(amounts(10, 0, 1_000))
    jobs = [job, job.with_colleague("bo"), job.with_colleague("cy")]
    replies = simulate(
      only: [],
      () => tasks.map_index(30, i => jobs[i % 3].withdraw(line, amounts(0, 0, 1))),
    )
    expect replies.count(reply => reply.status() == 201) == 10
    expect replies.count(reply => is_over_limit(reply, 10, left: 0, whose: :insurer)) == 20
    expect job.line(line).json_at("approved") == amounts(10, 0, 990)
  })
}

test "when withdrawals race for an insurer's last item, one gets it, and a closing one needs none"
    with scenarios {
  with_server(shop_limit: 3, insurer_limit: 1, () => {
    job = new_job()
    colleague = job.with_colleague()
    (door, hood) = (job.approved_line(), job.approved_line())
    replies = simulate(only: [], () => tasks.map_index(3, i => match i {
      0 => job.withdraw(door, amounts(0, 0, 1))
      1 => colleague.withdraw(door, amounts(0, 0, 1))
      else => job.withdraw(hood, asked)
    }))

    expect replies[..2].count(reply => reply.status() == 201) == 1 and replies[2].status() == 201
    expect replies[..2].count(reply => is_over_limit(reply, 1, left: 0, whose: :insurer)) == 1
  })
}

test "a supplement's approval needs no item of the daily limit, and outlasts a kill"
    with scenarios {
  with_server(shop_limit: 101, () => {
    job = new_job()
    (id, _) = job.pending_supplement(List.filled(100, asked))
    expect is_over_limit(job.file([asked]), 101, left: 0)
    expect job.approve_rest(id).status() == 201

    kill()
    start([])
    seen = job.adjuster.client.get("{job.path}/supplements/{id}")
    for i in 0..100 { expect seen.text_at("lines.{i}.decision") == "approved" }
    expect job.adjuster.waiting() == []
  })
}

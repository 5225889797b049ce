// What's saved when the server crashes, the power fails or the disk does.
import tasks
import server/scenarios { power_loss, Reply, start }
import ../main { with_server }
import ./helpers { amounts, approve, asked, half, is_over_limit, Job, new_job }

test "a line's history and its limits outlast a power failure" with scenarios {
  with_server(() => {
    job = new_job()
    line = job.approved_line()
    invoice = job.invoice("1", [(line, asked)]).text_at("id")
    _ = job.credit(line, invoice, half)
    before = job.withdraw(line, half).body

    power_loss()
    start([])
    expect job.line(line).body == before and job.line(line).int_at("history.size") == 4
    expect job.invoice("2", [(line, half)]).text_at("error") == "exceeds_approval"
  })
}

// This runs many times, each with a different fault inside `simulate`: a crash, a power loss, a
// full disk or a failed sync, at each write and sync in turn.
test "whatever fails, a request is saved whole or not at all, and a retry doesn't repeat it"
    with scenarios {
  set_time_limit(5m)
  with_server(shop_limit: 9, () => {
    job = new_job()
    (door, hood, roof) = (job.approved_line(), job.approved_line(), job.approved_line())
    first = job.invoice("1", [(roof, asked)]).text_at("id")
    replies = simulate(() => tasks.map_index(3, i => send_change(job, i, door, hood, roof, first)))

    // The server is running again now. A call that was cut off has no status.
    expect job.line(door).json_at("billed") == job.line(hood).json_at("billed")
    if replies[0].end is :status(201) { expect job.line(door).json_at("billed") == half }
    if replies[1].end is :status(201) { expect job.line(hood).json_at("approved") == half }
    if replies[2].end is :status(201) { expect job.line(roof).json_at("billed") == half }

    for i in 0..3 {
      expect send_change(job, i, door, hood, roof, first).status() == 201
    }

    for line in [door, hood, roof] { expect job.line(line).json_at("billed") == half }
    expect job.line(hood).json_at("approved") == half
    expect job.estimator.client.get("{job.path}/invoices").int_at("items.size") == 2

    // The repair, its three lines, three invoice lines and the credit were each counted once.
    expect is_over_limit(job.file([asked, asked]), 9, left: 1)
  })
}

fn send_change(job: Job, which: Int, door: Str, hood: Str, roof: Str, invoice_id: Str) -> Reply {
  keyed = job.keyed("key-{which}")
  match which {
    0 => keyed.invoice("2", [(door, half), (hood, half)])
    1 => keyed.withdraw(hood, half)
    else => keyed.credit(roof, invoice_id, half)
  }
}

test "whatever fails, a withdrawal and its retry are counted once" with scenarios {
  set_time_limit(5m)
  with_server(shop_limit: 2, insurer_limit: 2, () => {
    job = new_job()
    line = job.approved_line(amounts(10, 0, 1_000))
    _ = simulate(() => job.keyed("once").withdraw(line, amounts(1, 0, 100)))
    expect job.keyed("once").withdraw(line, amounts(1, 0, 100)).status() == 201
    expect job.withdraw(line, amounts(1, 0, 100)).json_at("approved") == amounts(8, 0, 800)
    expect is_over_limit(job.withdraw(line, amounts(1, 0, 100)), 2, left: 0, whose: :insurer)
  })
}

test "whatever fails, a line and the waiting list change together, and just once" with scenarios {
  set_time_limit(5m)
  with_server(() => {
    job = new_job()
    lines = [job.approved_line(), job.pending_line(), job.pending_line()]
    _ = simulate(() => tasks.map_index(3, i => send_request_step(job, i, lines[i])))
    pending = lines.filter(line => job.line(line).text_at("decision") == "pending")
    expect job.adjuster.waiting().sorted() == pending

    for i, line in lines { expect send_request_step(job, i, line).status() == 201 }
    expect job.adjuster.waiting() == [lines[0]] and job.line(lines[0]).int_at("revision") == 1
  })
}

fn send_request_step(job: Job, which: Int, line_id: Str) -> Reply {
  keyed = job.keyed("key-{which}")
  match which {
    0 => keyed.revise(line_id, half)
    1 => keyed.decide(line_id, approve)
    else => keyed.cancel(line_id)
  }
}

test "whatever fails, a supplement's approvals are saved together, and just once" with scenarios {
  set_time_limit(5m)
  with_server(() => {
    job = new_job()
    (id, lines) = job.pending_supplement([asked, half, asked])
    reply = simulate(() => job.keyed("once").approve_rest(id))
    entries = lines.map(line => job.line(line).int_at("history.size"))
    if entries == [0, 0, 0] {
      expect reply.end is not :status(201) and job.adjuster.waiting() == lines
    } else {
      expect entries == [1, 1, 1] and job.adjuster.waiting() == []
    }

    expect job.keyed("once").approve_rest(id).status() == 201
    for line in lines { expect job.line(line).int_at("history.size") == 1 }
  })
}

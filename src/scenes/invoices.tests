// Billing for approved lines.
import tasks
import server/scenarios
import ../main { with_server }
import ./helpers { amounts, asked, half, invoice_body, is_conflict, new_job, open_job, zero }

test "a shop invoices in installments, up to what's approved" with scenarios {
  with_server(() => {
    job = new_job()
    (door, hood) = (job.approved_line(), job.approved_line())
    first = job.invoice("1", [(door, half), (hood, asked)])
    expect first.status() == 201 and first.json_at("lines.1.amounts") == asked
    expect job.adjuster.client.get("{job.path}/invoices/{first.text_at("id")}").body == first.body
    expect job.line(door).json_at("available") == half
    expect job.line(door).text_at("history.1.invoice_id") == first.text_at("id")

    expect job.invoice("1", [(door, half)]).text_at("error") == "duplicate_number"
    expect job.invoice("2", [(door, half)]).status() == 201
    expect job.invoice("3", [(door, amounts(0, 0, 0.01))]).text_at("error") == "exceeds_approval"
    expect job.line(door).json_at("billed") == asked
    expect job.adjuster.client.get("{job.path}/invoices").int_at("items.size") == 2
  })
}

test "room on one line doesn't cover another, and a refused invoice bills no line" with scenarios {
  with_server(() => {
    job = new_job()
    (door, hood) = (job.approved_line(), job.approved_line())
    for over in [amounts(4.01, 1, 1), amounts(1, 3, 1), amounts(1, 1, 500.01)] {
      refused = job.invoice("1", [(door, half), (hood, over)])
      expect refused.status() == 409 and refused.text_at("field") == "lines[1]"
    }

    elsewhere = open_job(job.estimator, job.adjuster, "van").approved_line()
    expect job.invoice("1", [(door, half), (elsewhere, half)]).status() == 404
    expect job.invoice("1", [(door, half), (job.pending_line(), half)]).status() == 409
    expect job.invoice("1", [(door, asked), (door, asked)]).status() == 400
    expect job.invoice("1", [(door, zero)]).status() == 400 and job.invoice("1", []).status() == 400
    expect job.adjuster.client.post("{job.path}/invoices", invoice_body("1", [(door, half)]))
        .status()
      == 403

    expect job.line(door).json_at("billed") == zero and job.line(door).int_at("history.size") == 1
    expect job.estimator.client.get("{job.path}/invoices").int_at("items.size") == 0
  })
}

// `simulate` runs this many times. With `only: []`, just the order of the server's tasks changes.
test "invoices that arrive together share one approval" with scenarios {
  with_server(() => {
    job = new_job()
    line = job.approved_line()
    statuses =
      simulate(only: [], () => tasks.map_index(4, i => job.invoice("{i}", [(line, half)]).status()))
    expect statuses.sorted() == [201, 201, 409, 409]
    expect job.line(line).json_at("billed") == asked
  })
}

// ## Invoice numbers

test "a retyped invoice number is refused, and only case and outer spaces are ignored"
    with scenarios {
  with_server(() => {
    job = new_job()
    charges = [(job.approved_line(), amounts(0, 0, 1))]
    expect job.invoice("A-1", charges).status() == 201
    for number in ["a-1", "A-1 ", " a-1"] {
      expect is_conflict(job.invoice(number, charges), "duplicate_number")
    }

    // These are in JSON, so the last two have a tab and a no-break space.
    for number in ["A1", "A- 1", "É-1", "é-1", `A-1\t`, `\u00a0A-1`] {
      expect job.invoice(number, charges).status() == 201
    }

    van = open_job(job.estimator, job.adjuster, "van")
    issued = van.invoice(" a-1", [(van.approved_line(), half)])
    expect issued.status() == 201 and issued.text_at("number") == " a-1"
  })
}

test "of several spellings of a number that arrive together, one is accepted" with scenarios {
  with_server(() => {
    job = new_job()
    charges = [(job.approved_line(), amounts(0, 0, 1))]
    numbers = ["A-1", "a-1", "A-1 "]
    replies = simulate(only: [], () => tasks.map_index(3, i => job.invoice(numbers[i], charges)))
    expect replies.count(reply => reply.status() == 201) == 1
    expect replies.count(reply => is_conflict(reply, "duplicate_number")) == 2
  })
}

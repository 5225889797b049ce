// Withdrawing some of an approval, and crediting some of an invoice.
import tasks
import server/scenarios
import ../main { with_server }
import ./helpers { amounts, asked, credit_body, half, new_job, withdrawal_body, zero }

test "an adjuster withdraws part of an approval, unless billed work would be uncovered"
    with scenarios {
  with_server(() => {
    job = new_job()
    (line, _roomy) = (job.approved_line(), job.approved_line())
    expect job.invoice("1", [(line, half)]).status() == 201
    expect job.withdraw(line, amounts(0, 0, 250.01)).text_at("error") == "uncovers_billing"
    expect job.withdraw(line, zero).status() == 400
    expect job.estimator.client.post("{job.path}/lines/{line}/withdrawals", withdrawal_body(half))
        .status()
      == 403

    // A colleague withdraws it, and the first decision is still there under its own author.
    seen = job.with_colleague("senior").withdraw(line, half)
    expect seen.status() == 201 and seen.json_at("approved") == half
    expect seen.json_at("history.0.amounts") == asked
      and seen.text_at("history.0.author.name") == "ann adjuster"
    expect seen.text_at("history.2.action") == "withdrawn"
      and seen.text_at("history.2.author.name") == "senior"
    expect job.invoice("2", [(line, amounts(0.01, 0, 0))]).status() == 409
  })
}

test "when an invoice and a withdrawal race for the same room, exactly one gets it" with scenarios {
  with_server(() => {
    job = new_job()
    line = job.approved_line()
    statuses = simulate(only: [], () => tasks.map_index(2, i => {
      if i == 0 {
        job.invoice("1", [(line, asked)]).status()
      } else {
        job.withdraw(line, half).status()
      }
    }))

    expect statuses.sorted() == [201, 409]
    (approved, billed) = if statuses[0] == 201 { (asked, asked) } else { (half, zero) }
    expect job.line(line).json_at("approved") == approved
      and job.line(line).json_at("billed") == billed
  })
}

test "a shop credits part of an invoice, which lets the adjuster withdraw that much"
    with scenarios {
  with_server(() => {
    job = new_job()
    (line, other) = (job.approved_line(), job.approved_line())
    invoice = job.invoice("1", [(line, asked)]).text_at("id")
    _ = job.invoice("2", [(other, asked)])
    expect job.withdraw(line, half).status() == 409
    expect job.adjuster.client.post("{job.path}/lines/{line}/credits", credit_body(invoice, half))
        .status()
      == 403
    expect job.credit(other, invoice, half).text_at("error") == "exceeds_invoice"
    expect job.credit(line, "unknown", half).text_at("error") == "exceeds_invoice"

    credited = job.credit(line, invoice, half)
    expect credited.status() == 201 and credited.text_at("history.2.invoice_id") == invoice
    seen = job.adjuster.client.get("{job.path}/invoices/{invoice}")
    expect seen.json_at("lines.0.amounts") == asked and seen.json_at("lines.0.billed") == half
    expect job.withdraw(line, half).status() == 201
  })
}

test "credits that arrive together give back no more than their invoice" with scenarios {
  with_server(() => {
    job = new_job()
    line = job.approved_line()
    invoice = job.invoice("1", [(line, half)]).text_at("id")
    _ = job.invoice("2", [(line, half)])
    statuses =
      simulate(only: [], () => tasks.map_index(2, _ => job.credit(line, invoice, half).status()))
    expect statuses.sorted() == [201, 409] and job.line(line).json_at("billed") == half
  })
}

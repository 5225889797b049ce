// The quotas on a repair and on a line. state.tests also tries each at its edge.
import server/scenarios { start }
import ../main { with_server }
import ./helpers {
  amounts, approve, asked, half, is_conflict, is_over_limit, Job, move_to_midnight, naming, new_job,
  zero,
}

test "a repair has at most 1,000 lines" with scenarios {
  with_server(() => {
    job = new_job()
    for _ in 0..10 { expect job.file(List.filled(100, asked)).status() == 201 }
    expect job.file([asked]).status() == 409
  })
}

test "after 100 withdrawals, an adjuster can still withdraw all that's left" with scenarios {
  with_server(() => {
    job = new_job()
    line = job.approved_line(amounts(10, 0, 1_000))
    for _ in 0..100 { expect job.withdraw(line, amounts(0, 0, 1)).status() == 201 }
    expect is_conflict(job.withdraw(line, amounts(0, 0, 1)), "conflict")

    invoice = job.invoice("1", [(line, amounts(4, 0, 400))])
    expect invoice.status() == 201
    expect job.withdraw(line, amounts(6, 0, 500)).status() == 201
    expect job.credit(line, invoice.text_at("id"), amounts(1, 0, 100)).status() == 201
    expect job.withdraw(line, amounts(1, 0, 100)).status() == 201
    expect job.line(line).json_at("approved") == amounts(3, 0, 300)
    expect job.line(line).json_at("billed") == amounts(3, 0, 300)
  })
}

test "after 100 credits, a shop can still give back the rest of each invoice" with scenarios {
  with_server(() => {
    job = new_job()
    line = job.approved_line(amounts(10, 0, 1_000))
    first = job.invoice("X", [(line, amounts(5, 0, 500))]).text_at("id")
    second = job.invoice("Y", [(line, amounts(2, 0, 200))]).text_at("id")
    for _ in 0..100 {
      expect job.credit(line, first, amounts(0, 0, 1)).status() == 201
    }

    expect is_conflict(job.credit(line, first, amounts(5, 0, 401)), "exceeds_invoice")
    expect is_conflict(job.credit(line, first, amounts(5, 0, 399)), "conflict")

    expect job.credit(line, first, amounts(5, 0, 400)).status() == 201
    expect job.credit(line, second, amounts(2, 0, 200)).status() == 201
    expect job.line(line).json_at("billed") == zero
    expect job.invoice("Z", [(line, amounts(1, 0, 100))]).status() == 201
  })
}

// Returns a line that's on 100 invoices, and has 10/0/900 available.
fn Job.much_invoiced_line(self) -> Text {
  line = @approved_line(amounts(10, 0, 1_000))
  for number in 0..100 {
    expect @invoice("{number}", [(line, amounts(0, 0, 1))]).status() == 201
  }

  line
}

test "after 100 invoices, a shop can still bill all that's left, just once" with scenarios {
  with_server(() => {
    job = new_job()
    line = job.much_invoiced_line()
    for less in [amounts(10, 0, 899.99), amounts(9, 0, 900)] {
      expect is_conflict(job.invoice("last", [(line, less)]), "conflict")
    }

    too_much = amounts(10, 0, 900.01)
    expect is_conflict(job.invoice("last", [(line, too_much)]), "exceeds_approval")
    last = job.invoice("last", [(line, amounts(10, 0, 900))])
    expect last.status() == 201 and job.line(line).json_at("available") == zero

    expect job.credit(line, last.text_at("id"), amounts(10, 0, 900)).status() == 201
    expect is_conflict(job.invoice("again", [(line, amounts(10, 0, 900))]), "conflict")
    expect job.withdraw(line, amounts(10, 0, 900)).status() == 201

    // Nor does a new approval allow another.
    expect job.revise(line, amounts(1, 1, 200)).status() == 201
    expect job.decide(line, naming(1, approve)).json_at("available") == amounts(1, 1, 100)
    expect is_conflict(job.invoice("again", [(line, amounts(1, 1, 100))]), "conflict")
  })
}

test "each of an invoice's lines is judged by its own quota, and one refusal refuses them all"
    with scenarios {
  with_server(() => {
    job = new_job()
    (a, b) = (job.much_invoiced_line(), job.approved_line(amounts(2, 0, 200)))
    for on_b in [amounts(1, 0, 100), amounts(2, 0, 200)] {
      expect is_conflict(job.invoice("last", [(a, amounts(5, 0, 450)), (b, on_b)]), "conflict")
    }

    expect job.line(b).json_at("billed") == zero
    expect job.invoice("last", [(a, amounts(10, 0, 900)), (b, amounts(1, 0, 100))]).status() == 201
  })
}

// ## A quota and the daily limit together

test "a line's last invoice counts toward the daily limit" with scenarios {
  with_server(shop_limit: 102, () => {
    job = new_job()
    charges = [(job.much_invoiced_line(), amounts(10, 0, 900))]
    expect is_over_limit(job.invoice("last", charges), 102, left: 0)
    start(["SHOP_DAILY_LIMIT=103"])
    expect job.invoice("last", charges).status() == 201
    expect is_over_limit(job.file([asked]), 103, left: 0)
  })
}

test "what's repeated or refused by a quota doesn't count toward the daily limit" with scenarios {
  with_server(shop_limit: 1_003, () => {
    job = new_job()
    for _ in 0..10 { expect job.file(List.filled(100, asked)).status() == 201 }
    expect is_conflict(job.file([asked]), "conflict")
    for _ in 0..3 {
      expect job.open_another(job.keyed("once").estimator).status() == 201
    }

    expect is_over_limit(job.file([asked, asked]), 1_003, left: 1)
  })
}

test "an insurer's daily limit comes before the quota, whose refusal counts nothing"
    with scenarios {
  with_server(shop_limit: 3, insurer_limit: 101, () => {
    job = new_job()
    (full, other) = (job.approved_line(), job.approved_line())
    for _ in 0..100 { expect job.withdraw(full, amounts(0, 0, 1)).status() == 201 }
    expect is_conflict(job.withdraw(full, amounts(0, 0, 1)), "conflict")
    expect job.withdraw(other, amounts(0, 0, 1)).status() == 201
    expect is_over_limit(job.withdraw(full, amounts(0, 0, 1)), 101, left: 0, whose: :insurer)
  })
}

test "the daily limit and a quota stop a revision, but not a decision or a cancellation"
    with scenarios {
  with_server(shop_limit: 23, () => {
    job = new_job()
    (first, second) = (job.pending_line(), job.pending_line())
    for _ in 0..20 { expect job.revise(first, half).status() == 201 }
    for line in [first, second] { expect is_over_limit(job.revise(line, half), 23, left: 0) }
    expect job.cancel(second).status() == 201
    expect job.decide(first, naming(20, approve)).status() == 201

    move_to_midnight(0s)
    expect is_conflict(job.revise(first, half), "conflict")
    expect job.revise(second, half).status() == 201
  })
}

// Opening the data that earlier releases saved.
import server/scenarios { start }
import ../main { with_server }
import ./helpers { amounts, approve, enroll_user, expect_line, is_conflict, Job, naming, operator }

// Returns the first repair of the shop at this position among the companies, whose insurer is next.
fn saved_job(position: Int) -> Job {
  companies = operator().get("/companies")
  estimator = enroll_user(companies.text_at("items.{position}.id"), "eve {position}")
  Job {
    estimator,
    adjuster: enroll_user(companies.text_at("items.{position + 1}.id"), "al {position}"),
    path: "/repairs/{estimator.client.get("/repairs").text_at("items.0.id")}",
  }
}

// A build that compared numbers exactly wrote this, and the journal's padding was then cut off. Its
// first company is a shop with one repair, whose line is billed 2 hours and 200.00 by each invoice.
const data_with_repeated_number: [(Str, [u8])] = embed "../../test/data_with_repeated_number/"

test "old data with a retyped invoice number opens, and both invoices can be credited"
    with scenarios {
  with_server(saved: data_with_repeated_number, () => {
    job = saved_job(0)
    estimator = job.estimator
    listed = estimator.client.get("{job.path}/invoices")
    line = listed.text_at("items.0.lines.0.line_id")
    for i, number in ["A-1", "a-1"] {
      id = listed.text_at("items.{i}.id")
      expect estimator.client.get("{job.path}/invoices/{id}").text_at("number") == number
      expect job.credit(line, id, amounts(1, 0, 100)).status() == 201
    }

    expect is_conflict(job.invoice("A-1 ", [(line, amounts(1, 0, 100))]), "duplicate_number")
    expect job.invoice("A-2", [(line, amounts(1, 0, 100))]).status() == 201
  })
}

// The last build without revisions wrote this, and the journal's padding was then cut off. Its
// first shop has a pending line, and one that asked for 4/0/400, was reduced to 3/0/300 and had
// 1/0/100 withdrawn. Its second shop filed a and b on its second repair, c on its first, and d on
// its second.
const data_before_revisions: [(Str, [u8])] = embed "../../test/data_before_revisions/"

test "older data opens at revision 0, and its pending lines are listed" with scenarios {
  with_server(saved: data_before_revisions, () => {
    job = saved_job(0)
    filed = job.estimator.client.get("{job.path}/supplements")
    (first, second) = (filed.text_at("items.0.lines.0.id"), filed.text_at("items.0.lines.1.id"))
    expect job.line(first).int_at("revision") == 0 and job.line(second).int_at("revision") == 0
    expect job.line(second).json_at("approved") == amounts(2, 0, 200)
    expect job.line(second).json_at("first_requested") == amounts(4, 0, 400)
    expect job.line(second).int_at("history.0.revision") == 0

    expect job.adjuster.waiting() == [first] and job.estimator.waiting() == [first]
    expect job.adjuster.client.get("/pending").text_at("items.0.since")
      == filed.text_at("items.0.at")

    // Another start neither moves a revised line nor lists a decided one.
    expect job.revise(second, amounts(4, 0, 400)).status() == 201
    start([])
    expect job.adjuster.waiting() == [first, second]
    expect job.decide(first, approve).status() == 201
    expect_line(job.decide(second, naming(1, approve)), 1, "approved", amounts(4, 0, 400))
    start([])
    expect job.adjuster.waiting() == []
  })
}

test "older lines are listed in the order they were filed, whatever fails at the first start"
    with scenarios {
  set_time_limit(5m)
  with_server(saved: data_before_revisions, autostart: false, () => {
    simulate(() => start([]))

    // `simulate` only brings back a server that was running before it.
    start([])
    job = saved_job(2)
    later = job.pending_line()
    listed = job.adjuster.client.get("/pending")
    expect listed.int_at("items.size") == 5 and listed.text_at("items.4.line.id") == later
    expect List.filled_by(4, i => listed.text_at("items.{i}.line.description"))
      == ["a", "b", "c", "d"]
  })
}

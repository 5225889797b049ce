// The people, requests and checks that scenes on several subjects share.
import json
import server/scenarios { as_user, checkpoint, move_clock, Reply, TestClient }

// ## People

pub const operator_token = "the-operators-long-test-token"

pub fn operator() -> TestClient {
  as_user("operator").with_header("authorization", "Bearer {operator_token}")
}

pub data Person { id: Text, company_id: Text, client: TestClient }

pub fn enroll_user(company_id: Str, name: Str) -> Person {
  added = operator().post("/companies/{company_id}/users", json.object().put("name", name).finish())
  Person {
    id: added.text_at("id"),
    company_id,
    client: as_user(name).with_login(added, token_at: "token"),
  }
}

// Enrolls a company, and returns its first user.
pub fn enroll_company(side: Str, name: Str) -> Person {
  body = json.object().put("name", "{name} and Co").put("side", side).finish()
  enroll_user(operator().post("/companies", body).text_at("id"), name)
}

// ## Amounts

pub type Hundredths = Decimal(2)

// Writes amounts as a reply does, so they can be sent, or compared with one that came back.
pub fn amounts(hours: Hundredths, parts: Int, money: Hundredths) -> Text {
  "\{\"hours\":{hours},\"parts\":{parts},\"money\":{money}}"
}

pub const asked = amounts(4, 2, 500)
pub const half = amounts(2, 1, 250)
pub const zero = amounts(0, 0, 0)

// ## Repairs

pub fn repair_body(insurer_id: Str, vehicle: Str) -> Text {
  json.object()
    .put("insurer_id", insurer_id)
    .put("claim_number", "CL-1")
    .put("vehicle", vehicle)
    .put("original_estimate", 3200)
    .finish()
}

// A repair, with someone on each side of it.
pub data Job { estimator: Person, adjuster: Person, path: Text }

pub fn new_job(name: Str = "ann") -> Job {
  (estimator, adjuster) =
    (enroll_company("shop", "{name} estimator"), enroll_company("insurer", "{name} adjuster"))
  open_job(estimator, adjuster, "{name} sedan")
}

pub fn open_job(estimator: Person, adjuster: Person, vehicle: Str) -> Job {
  opened = estimator.client.post("/repairs", repair_body(adjuster.company_id, vehicle))
  Job { estimator, adjuster, path: "/repairs/{opened.text_at("id")}" }
}

// Asks to open another repair with the same insurer.
pub fn Job.open_another(self, by: Person) -> Reply {
  by.client.post("/repairs", repair_body(@adjuster.company_id, "van"))
}

// Returns the same job, with a new adjuster of the same insurer.
pub fn Job.with_colleague(self, name: Str = "colleague") -> Job {
  Job { ..self, adjuster: enroll_user(@adjuster.company_id, name) }
}

// Returns the same job, with both sides sending this idempotency key.
pub fn Job.keyed(self, key: Str) -> Job {
  var keyed = copy self
  keyed.estimator.client = @estimator.client.with_header("idempotency-key", key)
  keyed.adjuster.client = @adjuster.client.with_header("idempotency-key", key)
  keyed
}

// ## Supplements and lines

pub fn supplement_body(lines: [Text]) -> Text {
  items = lines.map(line => `{"description":"radiator support","amounts":` + line + "}")
  `{"note":"found behind the bumper","lines":[` + items.join(",") + "]}"
}

pub fn Job.file(self, lines: [Text]) -> Reply {
  @estimator.client.post("{@path}/supplements", supplement_body(lines))
}

// Files a supplement, and returns its id and those of its lines.
pub fn Job.pending_supplement(self, lines: [Text]) -> (Text, List<Text>) {
  filed = @file(lines)
  (filed.text_at("id"), List.filled_by(lines.size, i => filed.text_at("lines.{i}.id")))
}

// Files a supplement of one line, and returns the line's id.
pub fn Job.pending_line(self, wanted: Str = asked) -> Text { @file([wanted]).text_at("lines.0.id") }

pub fn Job.approved_line(self, wanted: Str = asked) -> Text {
  line_id = @pending_line(wanted)
  expect @decide(line_id, approve).status() == 201
  line_id
}

pub fn Job.line(self, line_id: Str) -> Reply { @estimator.client.get("{@path}/lines/{line_id}") }

// ## Decisions, revisions and cancellations

pub const approve = `{"verdict":"approve"}`
pub const reject = `{"verdict":"reject","note":"old damage"}`

pub fn reduce(to: Str) -> Text { `{"verdict":"reduce","amounts":` + to + "}" }

pub const cancellation = `{"note":"filed by mistake"}`

// Returns the same decision or cancellation, naming this request.
pub fn naming(revision: Int, body: Str) -> Text {
  "\{\"revision\":{revision}," + body.trim_prefix("\{")
}

pub fn Job.decide(self, line_id: Str, decision: Str) -> Reply {
  @adjuster.client.post("{@path}/lines/{line_id}/decision", decision)
}

pub fn Job.approve_rest(
  self,
  supplement_id: Str,
  body: Str = `{"note":"Seen at the shop"}`,
) -> Reply {
  @adjuster.client.post("{@path}/supplements/{supplement_id}/approval", body)
}

pub fn Job.revise(self, line_id: Str, wanted: Str) -> Reply {
  body = `{"note":"the rail is bent too","amounts":` + wanted + "}"
  @estimator.client.post("{@path}/lines/{line_id}/revisions", body)
}

pub fn Job.cancel(self, line_id: Str, body: Str = cancellation) -> Reply {
  @estimator.client.post("{@path}/lines/{line_id}/cancellation", body)
}

// ## Invoices and reversals

// Each charge is a line's id and its amounts.
pub fn invoice_body(number: Str, charges: [(Text, Text)]) -> Text {
  items = charges.map(((line_id, charged)) => "\{\"line_id\":\"{line_id}\",\"amounts\":{charged}}")
  "\{\"number\":\"{number}\",\"lines\":[{items.join(",")}]}"
}

pub fn Job.invoice(self, number: Str, charges: [(Text, Text)]) -> Reply {
  @estimator.client.post("{@path}/invoices", invoice_body(number, charges))
}

pub fn withdrawal_body(withdrawn: Str) -> Text {
  `{"note":"priced too high","amounts":` + withdrawn + "}"
}

pub fn Job.withdraw(self, line_id: Str, withdrawn: Str) -> Reply {
  @adjuster.client.post("{@path}/lines/{line_id}/withdrawals", withdrawal_body(withdrawn))
}

pub fn credit_body(invoice_id: Str, credited: Str) -> Text {
  "\{\"invoice_id\":\"{invoice_id}\",\"amounts\":{credited},\"note\":\"part returned\"}"
}

pub fn Job.credit(self, line_id: Str, invoice_id: Str, credited: Str) -> Reply {
  @estimator.client.post("{@path}/lines/{line_id}/credits", credit_body(invoice_id, credited))
}

// ## Reading replies

pub fn is_conflict(reply: Reply, code: Str) -> Bool {
  reply.status() == 409 and reply.text_at("error") == code
}

pub fn is_refused_at(reply: Reply, code: Str, position: Int) -> Bool {
  is_conflict(reply, code) and reply.text_at("field") == "lines[{position}]"
}

pub type Side = shop | insurer

pub fn is_over_limit(reply: Reply, limit: Int, left: Int, whose: Side = :shop) -> Bool {
  owner: Str = if whose == :shop { "A shop's" } else { "An insurer's" }
  is_conflict(reply, "daily_limit")
    and reply.text_at("message")
      == "{owner} daily limit of items is {limit}, and yours has {left} left today."
}

// Expects a 201 that shows the line at this revision, with this decision and approval.
pub fn expect_line(reply: Reply, revision: Int, decision: Str, approved: Str) {
  expect reply.status() == 201 and reply.int_at("revision") == revision
  expect reply.text_at("decision") == decision and reply.json_at("approved") == approved
}

// Expects a 201, and the same reply to its retry.
pub fn expect_repeat(first: Reply, repeat: Reply) {
  expect first.status() == 201 and repeat.status() == 201 and repeat.body == first.body
}

pub fn waiting_ids(page: Reply) -> List<Text> {
  List.filled_by(page.int_at("items.size"), i => page.text_at("items.{i}.line.id"))
}

pub fn Person.waiting(self) -> List<Text> { waiting_ids(@client.get("/pending")) }

// ## The clock

// Sets the clock to this long after the next midnight, UTC.
pub fn move_to_midnight(offset: Duration) {
  now = Moment.from_ms(checkpoint().at)
  move_clock(now.round_down(24h) + 24h + offset - now)
}

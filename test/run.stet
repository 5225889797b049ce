// Checks the built server, for what a simulation can't show: real sockets, cores and files, and
// the largest requests. Its path is in PROGRAM, and its address in URL.
import exec
import json { Json }
import settings
import tasks
import web

data Created is Json { id: Text }
data Enrolled is Json { token: Text }
data Supplement is Json { id: Text, lines: List<Created> }
data Amounts is Json { hours: Decimal2, parts: Int, money: Decimal2 }
data Line is Json { approved: Amounts, billed: Amounts, history: List<json.RawJson> }
data Page<T> { items: List<T>, next: Text? }
Page<T: Json> is Json
data Pending is Json { line: Created }
data NewLine is Json { description: Text, amounts: Amounts }
data Charge is Json { line_id: Text, amounts: Amounts }

type Decimal2 = Decimal(2)

const operator_token: Literal = "the-operators-long-test-token"
const longest_label = "a".repeat(200)
const longest_note = "a".repeat(1_000)
const longest_history = 664  // The comment on `History` in src/ledger.stet works this out.

// Starts the server, and waits until it says that it's ready.
fn start() -> exec.Child {
  program = settings.program("PROGRAM") else panic("PROGRAM isn't set")
  options = exec.Start {
    output: :pipe,
    error: :inherit,
    overrides: exec.any_environment(),
    settings: [
      exec.EnvVar { name: "OPERATOR_TOKENS", value: "operator:{operator_token}" },
      exec.EnvVar { name: "SHOP_DAILY_LIMIT", value: "20000" },
    ],
  }

  :started(server) = exec.start(program, options) else panic("the server didn't start")
  if Exec.stream(server, :output)?.next() is none { panic("the server didn't start") }
  server
}

fn client(token: Str) -> web.Client {
  url = settings.url("URL") else panic("URL isn't set")
  web.Client { site: web.site(url), auth: web.bearer_from_secret(copy token, url) }
}

// Returns a new company's id, and a client for its first user.
fn enroll(side: Str) -> (Text, web.Client) {
  operator = client(operator_token)
  company = json.object().put("name", longest_label).put("side", side).finish()
  id = operator.post_json<Created>("/companies", company).id
  user = json.object().put("name", longest_label).finish()
  (id, client(operator.post_json<Enrolled>("/companies/{id}/users", user).token))
}

fn each_of(count: Int) -> Amounts {
  Amounts { hours: Decimal2(count), parts: count, money: Decimal2(count) }
}

data Repair { id: Text, shop: web.Client, insurer: web.Client }

fn open_repair() -> Repair {
  ((_, shop), (insurer_id, insurer)) = (enroll("shop"), enroll("insurer"))
  body = json.object()
    .put("insurer_id", insurer_id)
    .put("claim_number", longest_label)
    .put("vehicle", longest_label)
    .put("original_estimate", 100_000_000)
  Repair { id: shop.post_json<Created>("/repairs", body.finish()).id, shop, insurer }
}

// Files the largest supplement, whose lines each ask for this much of every measure.
fn Repair.file(self, count: Int) -> Supplement {
  lines = List.filled(100, NewLine { description: longest_label, amounts: each_of(count) })
  body = json.object().put("note", longest_note).put("lines", lines).finish()
  @shop.post_json<Supplement>("/repairs/{@id}/supplements", body)
}

fn Supplement.line_ids(self) -> List<Text> { @lines.map(line => line.id) }

fn Repair.approve(self, line_id: Str, revision: Int = 0) {
  body = json.object().put("verdict", "approve").put("revision", revision).finish()
  _ = @insurer.post_json<Created>("/repairs/{@id}/lines/{line_id}/decision", body)
}

fn Repair.approve_rest(self, supplement_id: Str) {
  body = json.object().put("note", longest_note).finish()
  _ = @insurer.post_json<Created>("/repairs/{@id}/supplements/{supplement_id}/approval", body)
}

fn Repair.revise(self, line_id: Str) {
  body = json.object().put("amounts", each_of(1)).put("note", longest_note).finish()
  _ = @shop.post_json<Created>("/repairs/{@id}/lines/{line_id}/revisions", body)
}

fn Repair.invoice(self, number: Str, line_ids: [Text], count: Int) -> Text {
  charges = line_ids.map(line_id => Charge { line_id, amounts: each_of(count) })
  body = json.object().put("number", number).put("lines", charges).finish()
  @shop.post_json<Created>("/repairs/{@id}/invoices", body).id
}

fn reversal() -> json.Writer {
  json.object().put("amounts", each_of(1)).put("note", longest_note)
}

fn Repair.withdraw(self, line_id: Str) {
  _ = @insurer.post_json<Created>("/repairs/{@id}/lines/{line_id}/withdrawals", reversal().finish())
}

fn Repair.credit(self, line_id: Str, invoice_id: Str) {
  body = reversal().put("invoice_id", invoice_id).finish()
  _ = @shop.post_json<Created>("/repairs/{@id}/lines/{line_id}/credits", body)
}

fn Repair.line(self, line_id: Str) -> Line {
  @shop.get_json<Line>("/repairs/{@id}/lines/{line_id}")
}

// A new insurer sends 10,200 withdrawals, on 200 lines at once. Its daily limit isn't set, so just
// 10,000 are saved, whatever the shops' limit is.
fn flood() {
  repair = open_repair()
  line_ids = repair.file(100).line_ids() + repair.file(100).line_ids()
  for line_id in line_ids { repair.approve(line_id) }
  _ = tasks.map_index(line_ids.size, i => {
    for _ in 0..51 {
      repair.withdraw(line_ids[i]) catch failure {
        if failure.code != "409" { fail failure }
      }
    }
  })

  withdrawn = line_ids.map(line_id => 100 - repair.line(line_id).approved.parts).sum()
  if withdrawn != 10_000 { panic("an insurer's daily limit isn't 10,000") }
}

// The ids that a repair's lists should have. Each step notes here what it adds.
data Expected { supplements: List<Text> = [], invoices: List<Text> = [], pending: List<Text> = [] }

// Invoices and withdrawals race for a line that has room for ten of them.
fn race(repair: Repair, edit expected: Expected) {
  supplement = repair.file(10)
  line_id = supplement.lines[0].id
  repair.approve(line_id)
  outcomes = tasks.map_index(60, i => try_for_room(repair, line_id, i))
  invoice_ids: List<Text> =
    outcomes.filter_map(outcome => if outcome is :invoiced(id) { id } else { none })

  line = repair.line(line_id)
  if outcomes.count(outcome => outcome is not :refused) != 10 {
    panic("the race should have ten winners")
  }

  if line.billed != line.approved or line.billed != each_of(invoice_ids.size) {
    panic("the race left the wrong totals")
  }

  expected.supplements.push(supplement.id)
  expected.invoices.extend(invoice_ids)
  expected.pending.extend(supplement.line_ids()[1..])
}

type Outcome = invoiced(id: Text) | withdrawn | refused

// An even racer sends an invoice, and an odd one a withdrawal.
fn try_for_room(repair: Repair, line_id: Text, racer: Int) -> Outcome {
  {
    if racer % 2 == 0 {
      return :invoiced(repair.invoice("race {racer}", [line_id], 1))
    }

    repair.withdraw(line_id)
  } catch failure {
    if failure.code != "409" { fail failure }
    return :refused
  }

  :withdrawn
}

// Puts a supplement's lines on 100 invoices. The first line then gets the longest history that the
// quotas allow, and this returns its id.
fn fill_histories(repair: Repair, edit expected: Expected) -> Text {
  supplement = repair.file(100 * 2 + 101)  // Each invoice takes 2, and each of 101 withdrawals 1.
  line_ids = supplement.line_ids()
  for line_id in line_ids { repair.approve(line_id) }
  invoice_ids = List.filled_by(100, number => repair.invoice("{number}", line_ids, 2))
  expected.supplements.push(supplement.id)
  expected.invoices.extend(invoice_ids)

  // The last of these is closing, as are all later withdrawals and each invoice's second credit.
  for _ in 0..101 { repair.withdraw(line_ids[0]) }
  for invoice_id in invoice_ids + invoice_ids {
    repair.credit(line_ids[0], invoice_id)
    repair.withdraw(line_ids[0])
  }

  for revision in 1..=20 {
    repair.revise(line_ids[0])
    repair.approve(line_ids[0], revision)

    // The line's last invoice takes this approval, and its credit frees that to be withdrawn.
    if revision == 20 {
      last_id = repair.invoice("last", line_ids[..1], 1)
      repair.credit(line_ids[0], last_id)
      expected.invoices.push(last_id)
    }

    repair.withdraw(line_ids[0])
  }

  line_ids[0]
}

// Files eight supplements, and approves the first in one request. With one from `race` and one from
// `fill_histories`, the repair has its quota of 1,000 lines.
fn fill_with_lines(repair: Repair, edit expected: Expected) {
  supplements = List.filled_by(8, _ => repair.file(1))
  repair.approve_rest(supplements[0].id)
  for supplement in supplements { expected.supplements.push(supplement.id) }
  for supplement in supplements[1..] { expected.pending.extend(supplement.line_ids()) }
}

// Returns the items on all of a list's pages. Its rows are so large that a page may end early.
fn Repair.listed<T: Json + Copy + Owned>(self, path: Url) -> List<T> {
  var items = List<T>(), from = ""
  loop {
    page = @shop.get_json<Page<T>>("{path}?limit=200&from={from}")
    items.extend(page.items)
    from = page.next else return items
  }
}

fn check_longest_history(line: Line) {
  if line.history.size != longest_history { panic("the line's history isn't the longest") }
  if line.approved != each_of(0) or line.billed != each_of(0) { panic("the line isn't emptied") }
}

fn check_lists(repair: Repair, expected: Expected) {
  supplements = repair.listed<Created>("/repairs/{repair.id}/supplements")
  check_ids("supplements", supplements.map(item => item.id), expected.supplements)
  invoices = repair.listed<Created>("/repairs/{repair.id}/invoices")
  check_ids("invoices", invoices.map(item => item.id), expected.invoices)
  pending = repair.listed<Pending>("/pending")
  check_ids("pending lines", pending.map(item => item.line.id), expected.pending)
}

fn check_ids(list: Literal, listed: [Text], expected: [Text]) {
  if listed.sorted() != expected.sorted() { panic("the list of {list} has the wrong rows") }
}

fn main() {
  var server = start()
  flood()

  repair = open_repair()
  var expected = Expected {}
  race(repair, edit expected)
  fullest_id = fill_histories(repair, edit expected)
  fill_with_lines(repair, edit expected)

  // It's all really on the disk.
  _ = exec.stop(server, :kill, 0s)
  server = start()
  check_longest_history(repair.line(fullest_id))
  check_lists(repair, expected)

  if exec.stop(server, :term, 10s) is not :exited(0) { panic("the server didn't stop cleanly") }
}

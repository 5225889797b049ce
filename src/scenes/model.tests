// The server against a plain model, on generated steps.
import server/scenarios { move_clock, power_loss, Reply, start }
import ../main { with_server }
import ./helpers {
  amounts, approve, asked, cancellation, Hundredths, is_conflict, is_over_limit, is_refused_at, Job,
  naming, new_job, reduce, reject, Side, waiting_ids,
}

// The model keeps running totals in place of a history, and shares no code with the server. It
// counts hours, parts and money in small whole numbers, so that random steps often reach a limit.
type Count = Int where 0 <= it <= 2
data Counts { hours: Count, parts: Count, money: Count }
type Place = Int where 0 <= it <= 2  // One of three lines, or of the first three invoices.

// Which request an answer names. `unsaid` leaves the field out.
type Naming = latest | unsaid | previous | next

type Step =
  | approve(Place, Naming)
  | approve_rest
  | reduce(Place, Counts, Naming)
  | reject(Place, Naming)
  | revise(Place, Counts)
  | cancel(Place, Naming)
  | withdraw(Place, Counts)
  | invoice(number: Place, line: Place, Counts, second: (Place, Counts)?)
  | credit(line: Place, invoice: Place, Counts)
  | crash

type Steps = List<Step> where it.size <= 24

data ModelLine {
  id: Text,
  first_requested: [Int; 3],
  requested: [Int; 3],
  revision: Int = 0,
  decision: Text = "pending",
  approved: [Int; 3] = [0, 0, 0],
  billed: [Int; 3] = [0, 0, 0],
  shown: List<(Text, Text, Text)> = [],  // Each entry's action, amounts and author.
}

data ModelCharge { line: Int, charged: [Int; 3], billed: [Int; 3] }
data ModelInvoice { id: Text, number: Int, charges: List<ModelCharge> }

// One company's daily limit, and how many items it has added on each day.
data Allowance { side: Side, limit: Int = 10_000, used_by_day: Map<Int, Int> = Map() }

data Model {
  job: Job,
  supplement_id: Text,
  lines: List<ModelLine>,
  waiting: List<Text>,  // The ids of the pending lines, with the oldest request first.
  invoices: List<ModelInvoice> = [],
  day: Int = 0,
  shop: Allowance,
  insurer: Allowance,
}

fn as_amounts(a: [Int; 3]) -> Text { amounts(Hundredths(a[0]), a[1], Hundredths(a[2])) }
fn plus(a: [Int; 3], b: [Int; 3]) -> [Int; 3] { [a[0] + b[0], a[1] + b[1], a[2] + b[2]] }
fn minus(a: [Int; 3], b: [Int; 3]) -> [Int; 3] { [a[0] - b[0], a[1] - b[1], a[2] - b[2]] }
fn fits(a: [Int; 3], b: [Int; 3]) -> Bool { a[0] <= b[0] and a[1] <= b[1] and a[2] <= b[2] }

fn Counts.all(self) -> [Int; 3] { [@hours, @parts, @money] }
fn ModelLine.room(self) -> [Int; 3] { minus(@approved, @billed) }

// Expects the answer that the spec gives, and returns whether that's an acceptance.
fn is_accepted(reply: Reply, is_well_formed: Bool, is_allowed: Bool) -> Bool {
  expect reply.status() == if not is_well_formed { 400 } else if is_allowed { 201 } else { 409 }
  is_well_formed and is_allowed
}

// The same for a request that adds items. The daily limit only refuses what's otherwise allowed.
fn Allowance.adds(
  edit self,
  day: Int,
  reply: Reply,
  is_well_formed: Bool,
  is_allowed: Bool,
  items: Int,
) -> Bool {
  if is_well_formed and is_allowed and items > @left(day) {
    expect is_over_limit(reply, @limit, left: @left(day), whose: @side)
    return false
  }

  expect not is_conflict(reply, "daily_limit")
  if not is_accepted(reply, is_well_formed, is_allowed) { return false }
  @used_by_day.get_or_insert(day, 0) += items
  true
}

fn Allowance.left(self, day: Int) -> Int { max(@limit - (@used_by_day.get(day) else 0), 0) }

// Sends a decision or a cancellation, whose history entry would have these amounts.
fn Model.answer(edit self, place: Int, named: Naming, decision: Str, body: Str, given: [Int; 3]) {
  edit line = @lines[place]
  revision = match named {
    :latest => line.revision
    :unsaid => 0
    :previous => line.revision - 1
    :next => line.revision + 1
  }

  sent: Text = if named == :unsaid { body } else { naming(revision, body) }
  reply = if decision == "cancelled" {
    @job.cancel(line.id, sent)
  } else {
    @job.decide(line.id, sent)
  }

  is_reduction = decision == "reduced"
  approved = if is_reduction or decision == "approved" { given } else { line.approved }
  refusal: Str? = if revision != line.revision {
    "stale_revision"
  } else if line.decision != "pending" {
    "already_decided"
  } else if is_reduction and (not fits(given, line.requested) or given == line.requested) {
    "not_a_reduction"
  } else if not fits(line.billed, approved) {
    "uncovers_billing"
  } else {
    none
  }

  is_well_formed = revision >= 0 and (not is_reduction or given != [0, 0, 0])
  if is_well_formed and refusal is some(code) { expect is_conflict(reply, code) }
  if is_accepted(reply, is_well_formed, refusal is none) {
    line.decision = decision
    line.approved = approved
    author = if decision == "cancelled" { @job.estimator } else { @job.adjuster }
    line.shown.push((decision, as_amounts(given), author.id))
    @waiting.retain(id => id != line.id)
  }
}

fn Model.approve_rest(edit self) {
  reply = @job.approve_rest(@supplement_id)
  first_pending = @lines.find_where(line => line.decision == "pending") else {
    expect is_conflict(reply, "already_decided")
    return
  }

  if @lines.all(line => line.decision != "pending" or line.revision > 0) {
    expect is_refused_at(reply, "stale_revision", first_pending)
    return
  }

  expect reply.status() == 201
  for edit line in @lines {
    if line.decision != "pending" or line.revision > 0 { continue }
    line.decision = "approved"
    line.approved = line.requested
    line.shown.push(("approved", as_amounts(line.requested), @job.adjuster.id))
    @waiting.retain(id => id != line.id)
  }
}

fn Model.revise(edit self, place: Int, wanted: [Int; 3]) {
  reply = @job.revise(@lines[place].id, as_amounts(wanted))
  is_allowed = fits(@lines[place].billed, wanted)

  // The daily limit comes before the quota, and then the quota's refusal counts nothing.
  if wanted != [0, 0, 0] and is_allowed and @lines[place].revision == 20 {
    expect is_conflict(reply, if @shop.left(@day) == 0 { "daily_limit" } else { "conflict" })
  } else if @shop.adds(@day, reply, wanted != [0, 0, 0], is_allowed, 1) {
    edit line = @lines[place]
    line.revision += 1
    line.requested = wanted
    line.decision = "pending"
    line.shown.push(("revised", as_amounts(wanted), @job.estimator.id))
    @waiting.retain(id => id != line.id)
    @waiting.push(line.id)
  }
}

fn Model.withdraw(edit self, place: Int, counts: [Int; 3]) {
  edit line = @lines[place]
  reply = @job.withdraw(line.id, as_amounts(counts))
  items = if counts == line.room() { 0 } else { 1 }
  if @insurer.adds(@day, reply, counts != [0, 0, 0], fits(counts, line.room()), items) {
    line.approved = minus(line.approved, counts)
    line.shown.push(("withdrawn", as_amounts(counts), @job.adjuster.id))
  }
}

fn Model.invoice(edit self, number: Int, wanted: [(Int, [Int; 3])]) {
  charges = wanted.map(((line, charged)) => ModelCharge { line, charged, billed: charged })
  reply = @job.invoice("{number}", charges.map(it => (@lines[it.line].id, as_amounts(it.charged))))
  if @shop.adds(
    @day,
    reply,
    charges.all(
      it => it.charged != [0, 0, 0] and charges.count(other => other.line == it.line) == 1
    ),
    @invoices.all(it => it.number != number)
      and charges.all(it => fits(it.charged, @lines[it.line].room())),
    charges.size,
  ) {
    for charge in charges {
      edit line = @lines[charge.line]
      line.billed = plus(line.billed, charge.charged)
      line.shown.push(("invoiced", as_amounts(charge.charged), @job.estimator.id))
    }

    @invoices.push(ModelInvoice { id: reply.text_at("id"), number, charges })
  }
}

fn Model.still_billed(self, place: Int, which: Int) -> [Int; 3] {
  @invoices[which % @invoices.size].charges.first_where(it => it.line == place)?.billed
    else [0, 0, 0]
}

fn Model.credit(edit self, place: Int, which: Int, counts: [Int; 3]) {
  still_billed = @still_billed(place, which)
  reply = @job.credit(@lines[place].id, @invoices[which % @invoices.size].id, as_amounts(counts))
  items = if counts == still_billed { 0 } else { 1 }
  if @shop.adds(@day, reply, counts != [0, 0, 0], fits(counts, still_billed), items) {
    edit line = @lines[place]
    line.billed = minus(line.billed, counts)
    line.shown.push(("credited", as_amounts(counts), @job.estimator.id))
    for edit charge in @invoices[which % @invoices.size].charges {
      if charge.line == place { charge.billed = minus(charge.billed, counts) }
    }
  }
}

fn Model.follow(edit self, step: Step) {
  match step {
    :approve(line, named) => @answer(line, named, "approved", approve, @lines[line].requested)
    :approve_rest => @approve_rest()
    :reduce(line, to, named) =>
      @answer(line, named, "reduced", reduce(as_amounts(to.all())), to.all())
    :reject(line, named) => @answer(line, named, "rejected", reject, [0, 0, 0])
    :cancel(line, named) => @answer(line, named, "cancelled", cancellation, [0, 0, 0])

    // A revision asks for twice its counts, so that it often covers what's billed.
    :revise(line, counts) => @revise(line, plus(counts.all(), counts.all()))
    :withdraw(line, counts) => @withdraw(line, counts.all())
    :invoice(number, line, counts, none) => @invoice(number, [(line, counts.all())])
    :invoice(number, line, counts, some((other, more))) =>
      @invoice(number, [(line, counts.all()), (other, more.all())])
    :credit(line, invoice, counts) => @credit(line, invoice, counts.all())
    :crash => {
      power_loss()
      start([])
    }
  }
}

// Expects every line, every invoice and the waiting list to be shown as the model has it.
fn Model.compare(self) {
  supplements = @job.adjuster.client.get("{@job.path}/supplements")
  for i, line in @lines {
    seen = @job.line(line.id)
    for (reply, at) in [(seen, ""), (supplements, "items.0.lines.{i}.")] {
      expect reply.text_at("{at}id") == line.id and reply.text_at("{at}decision") == line.decision
      expect reply.int_at("{at}revision") == line.revision
      expect reply.json_at("{at}first_requested") == as_amounts(line.first_requested)
      expect ["requested", "approved", "billed", "available"].map(name => reply.json_at(at + name))
        == [line.requested, line.approved, line.billed, line.room()].map(it => as_amounts(it))
    }

    expect line.shown == List.filled_by(seen.int_at("history.size"), n => {
      at = "history.{n}"
      (seen.text_at("{at}.action"), seen.json_at("{at}.amounts"), seen.text_at("{at}.author.id"))
    })
  }

  for person in [@job.estimator, @job.adjuster] {
    expect waiting_ids(person.client.get("/pending?limit=200")) == @waiting
  }

  listed = @job.adjuster.client.get("{@job.path}/invoices")
  expect listed.int_at("items.size") == @invoices.size
  for i, invoice in @invoices {
    expect listed.text_at("items.{i}.id") == invoice.id
    expect listed.text_at("items.{i}.number") == "{invoice.number}"
    expect listed.int_at("items.{i}.lines.size") == invoice.charges.size
    for n, charge in invoice.charges {
      at = "items.{i}.lines.{n}"
      expect listed.text_at("{at}.line_id") == @lines[charge.line].id
      expect listed.json_at("{at}.amounts") == as_amounts(charge.charged)
      expect listed.json_at("{at}.billed") == as_amounts(charge.billed)
    }
  }
}

fn unanswered_model() -> Model {
  job = new_job()
  requests: List<[Int; 3]> = [[6, 5, 4], [3, 4, 5], [2, 1, 2]]
  filed = job.file(requests.map(it => as_amounts(it)))
  lines = List.filled_by(3, i => ModelLine {
    id: filed.text_at("lines.{i}.id"),
    first_requested: requests[i],
    requested: requests[i],
  })

  // The repair and its three lines are the first day's first items.
  Model {
    job,
    supplement_id: filed.text_at("id"),
    lines,
    waiting: lines.map(line => line.id),
    shop: Allowance { side: :shop, used_by_day: Map.of_pairs([(0, 4)]) },
    insurer: Allowance { side: :insurer },
  }
}

// Two lines start out billed, so that the first steps already have something to reverse.
fn new_model() -> Model {
  var model = unanswered_model()
  model.follow(:approve(0, :unsaid))
  model.follow(:approve(1, :latest))
  model.invoice(9, [(1, [1, 2, 2]), (0, [2, 2, 1])])
  model
}

// ## Steps on one repair

test "the server accepts the same steps as a plain model, and shows its totals" (steps: Steps)
    with scenarios {
  set_time_limit(5m)
  with_server(() => {
    var model = new_model()
    for step in steps {
      model.follow(step)
      model.compare()
    }
  })
}

// What happens to one line before its supplement is approved.
type Fate = filed | decided | cancelled | revised(Counts, was_approved: Bool, is_answered: Bool)

test "whatever became of each line, a supplement's approval takes just those that wait as filed" (
  fates: [Fate; 3],
) with scenarios {
  set_time_limit(5m)
  with_server(() => {
    var model = unanswered_model()
    for place, fate in fates {
      match fate {
        :filed => {}
        :decided => model.follow(:reject(place, :latest))
        :cancelled => model.follow(:cancel(place, :latest))
        :revised(counts, was_approved, is_answered) => {
          if was_approved { model.follow(:approve(place, :latest)) }
          model.follow(:revise(place, counts))
          if is_answered { model.follow(:cancel(place, :latest)) }
        }
      }
    }

    for _ in 0..2 {
      model.approve_rest()
      model.compare()
    }
  })
}

// ## The daily limits

// The model starts with 6 items, so a limit may be above or below what the day already has.
type SmallLimit = Int where 1 <= it <= 12
type InsurerLimit = Int where 1 <= it <= 3

type DailyStep =
  | on_repair(Step)
  | credit_all(line: Place, invoice: Place)
  | withdraw_a_little(Place)
  | withdraw_all(Place)
  | open
  | file(extra_lines: Count)
  | change_limits(SmallLimit, InsurerLimit)
  | change_day(is_forward: Bool)

type DailySteps = List<DailyStep> where it.size <= 24

fn Model.follow_daily(edit self, step: DailyStep) {
  match step {
    :on_repair(inner) => @follow(inner)
    :credit_all(line, invoice) => @credit(line, invoice, @still_billed(line, invoice))
    :withdraw_a_little(line) => @withdraw(line, [0, 0, 1])
    :withdraw_all(line) => @withdraw(line, @lines[line].room())
    :open => _ = @shop.adds(@day, @job.open_another(@job.estimator), true, true, 1)
    :file(extra) => {
      filed = @job.file(List.filled(1 + extra, asked))
      if @shop.adds(@day, filed, true, true, 1 + extra) {
        for i in 0..=extra { @waiting.push(filed.text_at("lines.{i}.id")) }
      }
    }
    :change_limits(shop, insurer) => {
      start(["SHOP_DAILY_LIMIT={shop}", "INSURER_DAILY_LIMIT={insurer}"])
      @shop.limit = shop
      @insurer.limit = insurer
    }
    :change_day(is_forward) => {
      move_clock(if is_forward { 24h } else { -24h })
      @day += if is_forward { 1 } else { -1 }
    }
  }
}

test "the server counts each side's items as a plain model does, whatever the limits and clock do" (
  limit: SmallLimit,
  insurer_limit: InsurerLimit,
  steps: DailySteps,
) with scenarios {
  set_time_limit(5m)
  with_server(() => {
    var model = new_model()
    model.follow_daily(:change_limits(limit, insurer_limit))
    for step in steps { model.follow_daily(step) }

    // Few drawn runs reach the insurer's limit, so this tries to use up what's left of it.
    for line in [0, 1, 0, 1] { model.follow_daily(:withdraw_a_little(line)) }
    model.compare()
  })
}

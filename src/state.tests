// These tests break each rule in `State.rules` on purpose. The routes never do, so nothing else
// would notice if a rule were weakened or removed.
import ./amounts { Cash }

const test_limit = 200_000
const insurer_limit = 300

with settings.Given<DailyLimit> =
  settings.give(DailyLimit { shop: test_limit, insurer: insurer_limit })

fn sample() -> State {
  var state = State {}
  state.companies.put("dents", Company { name: "Dents", side: :shop })
  state.companies.put("rival", Company { name: "Rival", side: :shop })
  state.companies.put("mutual", Company { name: "Mutual", side: :insurer })
  state.users.put("eve", user("dents", "eve"))
  state.users.put("rob", user("rival", "rob"))
  state.users.put("al", user("mutual", "al"))
  state.repairs.put("sedan", repair("dents", "mutual", "eve"))
  state.supplements.put(("sedan", "first"), supplement("eve"))
  state.put_pending("door")
  state.put_pending("hood")
  state.append("hood", :approved, asked, "al")
  state.invoices.put(("sedan", "bill"), Invoice {
    number: "1",
    line_ids: ["hood"],
    issued: by("eve"),
  })

  state.append("hood", :invoiced("bill"), Amounts { ..nothing, money: 200 }, "eve")
  state
}

fn user(company_id: Str, name: Label) -> User {
  User { company_id, name, token_hash: "hash of {name}" }
}

fn by(author_id: Str) -> Stamp { Stamp { author_id, at: Moment.epoch() } }

fn repair(shop_id: Str, insurer_id: Str, author_id: Str) -> Repair {
  Repair {
    shop_id,
    insurer_id,
    claim_number: "1",
    vehicle: "car",
    original_estimate: 0,
    opened: by(author_id),
  }
}

fn supplement(author_id: Str) -> Supplement {
  Supplement { note: "", line_ids: [], filed: by(author_id) }
}

const asked = Amounts { hours: 4, parts: 2, money: 500 }
const little = Amounts { ..nothing, money: 0.01 }

fn new_line() -> Line { Line("door", asked) }

fn State.put_pending(edit self, line_id: Str) {
  @lines.put(("sedan", line_id), new_line())
  @put_waiting(("sedan", line_id), line_id, Moment.epoch())
}

const history_rule: Text = "a line's history only grows, by its author's own side"

fn tx_for(user_id: Str) -> Tx {
  role = if user_id == "operator" { operator_role } else { 0 }
  saved_state.fake_tx(user_id, Moment.epoch(), role: role)
}

fn first_broken(before: State, after: State, user_id: Str) -> Text? {
  var tx = tx_for(user_id)
  saved_state.run_rules(before, after, edit tx)
  tx.broken_rule.map(name => "{name}")
}

// Returns the state after this edit, with its items counted as a route would count them.
fn State.edited(self, user_id: Str, make_edit: fn(edit State)) -> State {
  var after = copy self
  make_edit(edit after)
  items = items_added(self, after)
  if items > 0 and @users.has(user_id) { after.count_items(tx_for(user_id), items, daily_limit()) }
  after
}

// Returns the first rule that this user would break by making this edit to the sample.
fn broken_rule(user_id: Str, make_edit: fn(edit State)) -> Text? {
  before = sample()
  first_broken(before, before.edited(user_id, make_edit), user_id)
}

fn is_allowed(user_id: Str, make_edit: fn(edit State)) -> Bool {
  broken_rule(user_id, make_edit) is none
}

test "only the operator adds a company, and none changes" {
  insurer = Company { name: "Dents", side: :insurer }
  expect is_allowed("operator", state => state.companies.put("new", insurer))
  expect not is_allowed("eve", state => state.companies.put("new", insurer))
  expect not is_allowed("operator", state => state.companies.put("dents", insurer))
  expect not is_allowed("operator", state => state.companies.remove("dents"))
}

test "only the operator adds or revokes a user, who is otherwise fixed" {
  expect is_allowed("operator", state => state.users.put("new", user("dents", "new")))
  expect is_allowed("operator", state => state.revoke_user("eve"))
  expect not is_allowed("eve", state => state.users.put("new", user("dents", "new")))
  expect not is_allowed("eve", state => state.revoke_user("eve"))
  expect not is_allowed("operator", state => state.users.put("new", user("nowhere", "new")))
  expect not is_allowed("operator", state => state.users.put("eve", user("dents", "renamed")))
  expect not is_allowed("operator", state => state.users.remove("eve"))
}

test "a shop opens its own repairs, with an insurer, and none changes" {
  expect is_allowed("eve", state => state.repairs.put("new", repair("dents", "mutual", "eve")))
  expect not is_allowed("eve", state => state.repairs.put("new", repair("dents", "mutual", "al")))
  expect not is_allowed("eve", state => state.repairs.put("new", repair("dents", "dents", "eve")))
  expect not is_allowed("rob", state => state.repairs.put("new", repair("dents", "mutual", "rob")))
  expect not is_allowed("al", state => state.repairs.put("new", repair("mutual", "mutual", "al")))
  expect not is_allowed(
    "rob",
    state => state.repairs.put("sedan", repair("rival", "mutual", "rob")),
  )
  expect not is_allowed("eve", state => state.repairs.remove("sedan"))
}

test "a shop has at most 100,000 repairs" {
  set_time_limit(120s)
  count = each(100_000, 100_001)
  expect is_allowed("eve", state => {
    for i in 1..count { state.repairs.put("{i}", repair("dents", "mutual", "eve")) }
  }) == (count == 100_000)
}

fn State.put_supplement(edit self, line_ids: List<Text>, author_id: Str) {
  @supplements.put(("sedan", "new"), Supplement { ..supplement(author_id), line_ids })
}

fn State.file_line(edit self, line_id: Str, author_id: Str) {
  @put_pending(line_id)
  @put_supplement([line_id], author_id)
}

test "only a repair's shop files a supplement, and none changes" {
  who = each("eve", "al", "rob", "operator")
  expect is_allowed(who, state => state.supplements.put(("sedan", "new"), supplement(who)))
    == (who == "eve")
  expect is_allowed(who, state => state.file_line("new", who)) == (who == "eve")
  expect (broken_rule(who, state => state.lines.put(("sedan", "new"), new_line())) == history_rule)
    == (who != "eve")
  expect not is_allowed(who, state => state.supplements.put(("sedan", "new"), supplement("other")))
  expect not is_allowed(who, state => state.supplements.put(("sedan", "first"), Supplement {
    ..supplement(who),
    note: "edited",
  }))

  expect not is_allowed(who, state => state.supplements.remove(("sedan", "first")))
  expect not is_allowed(who, state => state.lines.put(("sedan", "door"), Line("roof", asked)))
  expect broken_rule(who, state => state.lines.remove(("sedan", "door"))) == history_rule
}

test "a supplement and its lines are added together" {
  expect broken_rule("eve", state => state.put_supplement([each("door", "no such line")], "eve"))
    == "a supplement's lines are added with it"
  expect broken_rule("eve", state => {
    state.file_line("listed", "eve")
    state.lines.put(("sedan", "left out"), new_line())
  }) == "a new line is in a new supplement"
}

fn State.append(edit self, line_id: Str, action: Action, amounts: Amounts, author_id: Str) {
  @record("sedan", line_id, Entry { action, amounts, note: "", stamp: by(author_id) })
  if action.is_answer() { @waiting.remove(("sedan", line_id)) }
}

test "only the insurer decides a line, and in their own name" {
  who = each("eve", "al", "rob", "operator")
  expect is_allowed(who, state => state.append("door", :approved, asked, who)) == (who == "al")
  expect not is_allowed(who, state => state.append("door", :approved, asked, "other"))

  // Nor can a shop add a line that's approved already.
  expect not is_allowed(who, state => {
    state.file_line("new", who)
    state.append("new", :approved, asked, who)
  })
}

fn State.append_revision(edit self, line_id: Str, author_id: Str) {
  revision = (@lines.get(("sedan", line_id))?.revision() else 0) + 1
  @record("sedan", line_id, Entry {
    action: :revised,
    amounts: asked,
    note: "",
    stamp: by(author_id),
    revision,
  })

  @put_waiting(("sedan", line_id), line_id, Moment.epoch())
}

test "only the shop revises a line, in its own name, and at most 20 times" {
  who = each("eve", "al", "rob", "operator")
  expect is_allowed(who, state => state.append_revision("hood", who)) == (who == "eve")
  expect not is_allowed(who, state => state.append_revision("hood", "other"))

  count = each(20, 21)
  expect is_allowed("eve", state => {
    for _ in 0..count { state.append_revision("hood", "eve") }
  }) == (count == 20)
}

test "only the shop cancels a request" {
  who = each("eve", "al", "rob", "operator")
  expect is_allowed(who, state => state.append("door", :cancelled, nothing, who)) == (who == "eve")
}

test "the waiting list has just the pending lines, each for its own repair's two sides" {
  rule = "the waiting list has just the pending lines"
  door: (Text, Text) = ("sedan", "door")
  expect broken_rule("eve", state => state.waiting.remove(door)) == rule
  expect broken_rule("eve", state => {
    state.put_waiting(("sedan", each("hood", "no such line")), "1", Moment.epoch())
  }) == rule

  expect broken_rule("eve", state => _ = state.waiting.update(door, it => it.shop_id = "rival"))
    == rule
  expect broken_rule("eve", state => _ = state.waiting.update(door, it => it.insurer_id = "rival"))
    == rule

  // Here a line changes, and the list doesn't follow.
  expect broken_rule("al", state => {
    state.append("door", :approved, asked, "al")
    state.put_waiting(door, "door", Moment.epoch())
  }) == rule

  expect broken_rule("eve", state => {
    state.append_revision("hood", "eve")
    state.waiting.remove(("sedan", "hood"))
  }) == rule
}

test "a past decision is never erased or replaced" {
  expect not is_allowed("al", state => state.put_pending("hood"))
  expect not is_allowed("al", state => {
    state.lines.put(("sedan", "hood"), new_line())
    state.append("hood", :rejected, nothing, "al")
  })
}

fn State.put_invoice(edit self, id: Label, line_ids: List<Text>, author_id: Str) {
  @invoices.put(("sedan", id), Invoice { number: id, line_ids, issued: by(author_id) })
}

fn State.bill(edit self, line_id: Text, invoice_id: Label, amounts: Amounts, author_id: Str) {
  @put_invoice(invoice_id, [line_id], author_id)
  @append(line_id, :invoiced(invoice_id), amounts, author_id)
}

fn State.bill_hood(edit self, invoice_id: Label, author_id: Str) {
  @bill("hood", invoice_id, little, author_id)
}

test "only the shop issues an invoice, and none changes" {
  who = each("eve", "al", "rob", "operator")
  invoice = Invoice { number: "2", line_ids: [], issued: by(who) }
  expect is_allowed(who, state => state.invoices.put(("sedan", "new"), invoice)) == (who == "eve")
  expect broken_rule(who, state => state.bill_hood("new", who))
    == if who == "eve" { none } else { some(history_rule) }
  expect not is_allowed(who, state => state.invoices.put(("sedan", "new"), Invoice {
    ..invoice,
    issued: by("other"),
  }))

  expect not is_allowed(who, state => state.invoices.put(("sedan", "bill"), invoice))
  expect not is_allowed(who, state => state.invoices.remove(("sedan", "bill")))
}

test "a new invoice repeats no number on its repair" {
  rule = "a new invoice repeats no number on its repair"
  expect broken_rule("eve", state => state.bill_hood(each("1", " 1 "), "eve")) == rule
  expect broken_rule("eve", state => {
    state.bill_hood("new", "eve")
    state.bill_hood("NEW", "eve")
  }) == rule
}

test "an invoice is in the history of each of its lines" {
  rule = "an invoice is in the history of each of its lines"

  // The hood's only charge is another invoice's.
  expect broken_rule("eve", state => state.put_invoice("new", ["hood"], "eve")) == rule
  expect broken_rule("eve", state => {
    state.put_invoice("new", ["hood", each("door", "no such line")], "eve")
    state.append("hood", :invoiced("new"), little, "eve")
  }) == rule
}

test "a line is charged once, by a new invoice that names it" {
  rule = "a line is charged once, by a new invoice that names it"
  expect broken_rule("eve", state => {
    state.append("hood", :invoiced(each("no such invoice", "bill")), little, "eve")
  }) == rule

  expect broken_rule("eve", state => {
    state.put_invoice("new", [], "eve")
    state.append("hood", :invoiced("new"), little, "eve")
  }) == rule

  expect broken_rule("eve", state => {
    state.bill_hood("new", "eve")
    state.append("hood", :invoiced("new"), little, "eve")
  }) == rule
}

test "only the insurer withdraws, and only the shop credits" {
  who = each("eve", "al", "rob", "operator")
  expect is_allowed(who, state => state.append("hood", :credited("bill"), little, who))
    == (who == "eve")
  expect is_allowed(who, state => state.append("hood", :withdrawn, little, who)) == (who == "al")
}

test "each kind of entry has its own quota" {
  count = each(100, 101)
  expect is_allowed("al", state => {
    for _ in 0..count { state.append("hood", :withdrawn, little, "al") }
  }) == (count == 100)

  expect is_allowed("eve", state => {
    for _ in 0..count { state.append("hood", :credited("bill"), little, "eve") }
  }) == (count == 100)

  // The line is on one invoice already.
  expect is_allowed("eve", state => {
    for i in 1..count { state.bill_hood("part {i}", "eve") }
  }) == (count == 100)
}

test "a line's 101st invoice has to bill all that's available in each measure, and is its last" {
  var state = sample()
  state.append("door", :approved, asked, "al")
  for number in 0..100 { state.bill_door(number, 1) }
  rest = Amounts { ..asked, money: 400 }
  for less in [
    Amounts { ..rest, hours: 3.99 },
    Amounts { ..rest, parts: 1 },
    Amounts { ..rest, money: 399.99 },
  ] {
    expect not state.try_change("eve", it => it.bill("door", "last", less, "eve"))
  }

  expect state.try_change("eve", it => it.bill("door", "last", rest, "eve"))
  expect state.try_change("eve", it => it.append("door", :credited("last"), rest, "eve"))
  expect not state.try_change("eve", it => it.bill("door", "again", rest, "eve"))
}

const today = time.date(Moment.epoch())

test "each item is counted" {
  before = sample()
  var after = copy before
  after.repairs.put("new", repair("dents", "mutual", "eve"))
  after.file_line("new", "eve")
  after.bill_hood("new", "eve")
  after.append("hood", :credited("bill"), little, "eve")
  after.append("hood", :credited("new"), little, "eve")  // This one is closing.
  after.append_revision("hood", "eve")

  count = each(0, 4, 5, 6)
  if count > 0 { after.daily_items.put(("dents", today), count) }
  expect first_broken(before, after, "eve")
    == if count == 5 { none } else { some("each item is counted") }
}

test "a withdrawal is counted unless it's closing, and a decision never is" {
  before = sample()
  var after = copy before
  after.append("door", :approved, asked, "al")
  after.append("hood", :withdrawn, little, "al")
  after.append("door", :withdrawn, asked, "al")

  count = each(0..=3)
  if count > 0 { after.daily_items.put(("mutual", today), count) }
  expect first_broken(before, after, "al")
    == if count == 1 { none } else { some("each item is counted") }
}

test "a count only rises, by its own company on its own day, and no further than the daily limit" {
  rises: Text = "a count only rises, by its own company on its own day"
  var before = sample()
  before.daily_items.put(("dents", today), test_limit - 1)
  var after = copy before
  after.repairs.put("new", repair("dents", "mutual", "eve"))

  (key, count, broken): ((Text, Date), Size, Text?) = each(
    (("dents", today), test_limit, none),
    (("dents", today), test_limit + 1, "no count passes the daily limit"),
    (("dents", today), 1, rises),
    (("rival", today), 1, rises),
    (("dents", time.date(Moment.epoch() + 24h)), 1, rises),
  )
  after.daily_items.put(key, count)
  expect first_broken(before, after, "eve") == broken

  after.daily_items.remove(("dents", today))
  expect first_broken(before, after, "eve") == rises
}

test "an insurer's count goes no further than its own side's limit" {
  used = each(insurer_limit - 1, insurer_limit)
  var before = sample()
  before.daily_items.put(("mutual", today), used)
  var after = copy before
  after.append("hood", :withdrawn, little, "al")
  after.daily_items.put(("mutual", today), used + 1)
  expect first_broken(before, after, "al")
    == if used < insurer_limit { none } else { some("no count passes the daily limit") }
}

// A plain model of one line's quotas. It only moves money, and keeps what's left in running totals.
data QuotaModel { available: Int, billed: List<Int>, credits: Int, withdrawals: Int }

type NearQuota = Int where 98 <= it <= 100

type Move =
  | invoice(takes_all: Bool)
  | credit(which: u8, takes_all: Bool)
  | withdraw(takes_all: Bool)

type Moves = List<Move> where it.size <= 12

fn dollars(count: Int) -> Amounts { Amounts { ..nothing, money: Cash(count) } }

// Makes a change if the rules allow it, and returns whether they did.
fn State.try_change(edit self, user_id: Str, make_edit: fn(edit State)) -> Bool {
  after = @edited(user_id, make_edit)
  if first_broken(self, after, user_id) is not none { return false }
  self = after
  true
}

fn QuotaModel.follow(edit self, edit state: State, move: Move) {
  match move {
    :invoice(takes_all) => if @available >= 2 {
      taken = if takes_all { @available } else { 2 }
      is_accepted = state.try_change("eve", it => it.bill_door(@billed.size, taken))
      expect is_accepted == (@billed.size < 100 or (@billed.size == 100 and taken == @available))
      if is_accepted {
        @billed.push(taken)
        @available -= taken
      }
    }
    :credit(which, takes_all) => {
      number = Int(which) % @billed.size
      left = @billed[number]
      if left == 0 { return }
      taken = if takes_all { left } else { 1 }
      is_accepted = state.try_change(
        "eve",
        it => it.append("door", :credited("door {number}"), dollars(taken), "eve"),
      )
      expect is_accepted == (taken == left or @credits < 100)
      if is_accepted {
        @billed[number] -= taken
        @available += taken
        @credits += 1
      }
    }
    :withdraw(takes_all) => if @available > 0 {
      taken = if takes_all { @available } else { 1 }
      is_accepted =
        state.try_change("al", it => it.append("door", :withdrawn, dollars(taken), "al"))
      expect is_accepted == (taken == @available or @withdrawals < 100)
      if is_accepted {
        @available -= taken
        @withdrawals += 1
      }
    }
  }
}

fn State.bill_door(edit self, number: Int, count: Int) {
  @bill("door", "door {number}", dollars(count), "eve")
}

test "a quota refuses only its own kind of entry, and never a closing reversal or a last invoice" (
  invoices: NearQuota,
  credits: NearQuota,
  withdrawals: NearQuota,
  moves: Moves,
) {
  var state = sample()
  state.append("door", :reduced, dollars(499), "al")
  var billed = List.filled(invoices, 2)
  billed[0] = 105
  for number, count in billed { state.bill_door(number, count) }
  for _ in 0..credits { state.append("door", :credited("door 0"), dollars(1), "eve") }
  for _ in 0..withdrawals { state.append("door", :withdrawn, dollars(1), "al") }

  billed[0] -= credits
  var model = QuotaModel {
    available: 499 - withdrawals - billed.sum(),
    billed,
    credits,
    withdrawals,
  }

  for move in moves { model.follow(edit state, move) }
}

// The stored data, and the changes that can be made to it. access.stet says who may see and do
// what, daily.stet how much a company may add in a day, and waiting.stet which lines are pending.
// rules.stet has the rules that every change has to follow, and effects.stet has the terms in which
// each change claims what it does.
part state/access, state/daily, state/effects, state/rules, state/waiting

import error
import json { Json }
import settings
import time { Date }
import server/http { SignedIn }
import server/rules
import server/saved_state { Tx }
import server/store
import ./amounts { Amounts, Measure, Money, nothing, SomeAmounts }
import ./fields { Label, Note, Reason, Stamp }
import ./ledger { Action, Entry, Line, Revision }

// The operator runs the service and enrolls its users. They have no part in any repair.
pub const operator_role = 1

pub type Side = shop | insurer
pub Side is Json

pub data Company { name: Label, side: Side }

// A shop's users are its estimators, and an insurer's are its adjusters. Revoking a user removes
// only their token, so that what they did keeps its author.
pub data User { company_id: Text, name: Label, token_hash: Text? }

pub data UserIndexes { token: store.Index<Text>, company: store.Index<Text> }

pub UserIndexes is store.Indexes<Text, User> {
  fn add_keys(edit self, _id: Text, user: User) {
    if user.token_hash is some(hash) { @token.add_unique(hash) }
    @company.add(user.company_id)
  }
}

// The original estimate is only for reference. It gives no room to any line.
pub data Repair {
  shop_id: Text,
  insurer_id: Text,
  claim_number: Label,
  vehicle: Label,
  original_estimate: Money,
  opened: Stamp,
}

pub data RepairIndexes { company: store.Index<Text> }

pub RepairIndexes is store.Indexes<Text, Repair> {
  fn add_keys(edit self, _id: Text, repair: Repair) {
    @company.add(repair.shop_id)
    @company.add(repair.insurer_id)
  }
}

pub data Supplement { note: Note, line_ids: List<Text>, filed: Stamp }

// What an invoice charges is kept only in its lines' histories.
pub data Invoice { number: Label, line_ids: List<Text>, issued: Stamp }

pub data InvoiceIndexes { number: store.Index<(Text, Text)> }

pub InvoiceIndexes is store.Indexes<(Text, Text), Invoice> {
  fn add_keys(edit self, key: (Text, Text), invoice: Invoice) {
    // Old data may have two with one key, so a rule keeps the new ones unique, and not this index.
    @number.add(number_key(key.0, invoice.number))
  }
}

// Numbers that differ only in ASCII case, or in spaces at either end, have the same key.
fn number_key(repair_id: Str, number: Str) -> (Text, Text) {
  (repair_id, number.trim_chars(" ").lower_ascii())
}

// A route can only change a row through this module, and only see a repair through access.stet.
// A key with two parts is a repair's id and then the row's own.
pub type State {
  pub readonly companies: store.Table<Text, Company> = store.Table(),
  pub readonly users: store.Table<Text, User, store.InMemory, UserIndexes> = store.Table(),
  repairs: store.Table<Text, Repair, store.InMemory, RepairIndexes> = store.Table(),
  supplements: store.Table<(Text, Text), Supplement> = store.Table(),
  lines: store.Table<(Text, Text), Line> = store.Table(),
  waiting: store.Table<(Text, Text), Waiting, store.InMemory, WaitingIndexes> = store.Table(),
  invoices: store.Table<(Text, Text), Invoice, store.InMemory, InvoiceIndexes> = store.Table(),
  daily_items: store.Table<(Text, Date), Size> = store.Table(),  // By a company's id and the day.
}

pub State is store.Tables

pub const database = saved_state.Database<State>.new()

fn stamp(tx: Tx) -> Stamp { Stamp { author_id: tx.user_id, at: tx.now } }

// ## Companies and users

pub fn State.add_company(edit self, id: Str, take company: Company) {
  @companies.insert(id, company)
}

pub fn State.add_user(edit self, id: Str, take user: User) {
  if not @companies.has(user.company_id) { fail error.not_found() }
  @users.insert(id, user)
}

pub fn State.revoke_user(edit self, id: Str) {
  claim succeeds == ((old @users).row(id) is not none)
  claim if succeeds { @users.row(id) is some(user) and user.token_hash is none }
  claim if succeeds { @users.differs_only_at(old @users, id) }

  if not @users.update(id, user => { user.token_hash = none }) { fail error.not_found() }
}

// Returns the id of the user whose token has this hash.
pub fn State.user_with_token(self, hash: Str) -> Text? {
  // A revoked user has no hash, so they're never found.
  claim match result {
    some(id) => @users.row(id)?.token_hash == hash
    none => every id: Text { @users.row(id)?.token_hash != hash }
  }

  (id, _) = try @users.find(it => it.token, hash)
  id
}

// ## Repairs

pub data NewRepair is Json {
  insurer_id: Text,
  claim_number: Label,
  vehicle: Label,
  original_estimate: Money,
}

// Returns the new repair's id.
pub fn State.open_repair(edit self, edit tx: Tx, new: NewRepair, limit: DailyLimit) -> Text {
  spec shop = (old @users).row(old tx.user_id)?.company_id
  claim succeeds
    == (shop is some(id)
      and (old @companies).row(id)?.side == :shop
      and (old @companies).row(new.insurer_id)?.side == :insurer
      and (old self).has_allowance(old tx, 1, limit))
  claim if succeeds {
    @repairs.row(result) is some(repair)
      and shop == repair.shop_id
      and repair.insurer_id == new.insurer_id
      and repair.claim_number == new.claim_number
      and repair.vehicle == new.vehicle
      and repair.original_estimate == new.original_estimate
  }

  claim if succeeds {
    @repairs.differs_only_at(old @repairs, result)
      and @counted(old self, old tx, 1)
      and identical(self, State { ..old self, repairs: @repairs, daily_items: @daily_items })
  }

  shop_id = @shop_of(tx.user_id)
  NewRepair { insurer_id, claim_number, vehicle, original_estimate } = new
  if @companies.get(insurer_id)?.side != :insurer {
    fail error.bad_request("There's no such insurer.", code: "unknown_insurer")
  }

  id = tx.new_id()
  @repairs.insert(id, Repair {
    shop_id,
    insurer_id,
    claim_number,
    vehicle,
    original_estimate,
    opened: stamp(tx),
  })

  @count_items(tx, 1, limit)
  id
}

// ## Supplements

pub data NewLine is Json { description: Label, amounts: SomeAmounts }
pub type NewLines = List<NewLine> where 1 <= it.size <= 100, "must have 1 to 100 lines"
pub data NewSupplement is Json { note: Note = "", lines: NewLines }

// Returns the new supplement's id.
pub fn State.file_supplement(
  edit self,
  edit tx: Tx,
  repair_id: Str,
  new: NewSupplement,
  limit: DailyLimit,
) -> Text {
  claim succeeds
    == ((old self).side_in(old tx.user_id, repair_id) == :shop
      and (old self).has_allowance(old tx, new.lines.size, limit))
  claim if succeeds {
    @supplements.row((repair_id, result)) is some(supplement)
      and supplement.note == new.note
      and supplement.line_ids.size == new.lines.size
      and @only_added_lines(old self, repair_id, supplement.line_ids, new.lines)
      and @only_listed(old self, old tx, repair_id, supplement.line_ids)
  }

  claim if succeeds {
    @supplements.differs_only_at(old @supplements, (repair_id, result))
      and @counted(old self, old tx, new.lines.size)
      and identical(self, State {
        ..old self,
        supplements: @supplements,
        lines: @lines,
        waiting: @waiting,
        daily_items: @daily_items,
      })
  }

  claim if (old self).side_in(old tx.user_id, repair_id) is none {
    fails refusal and is_plain_404(refusal)
  }

  @permit(tx, repair_id, :shop)

  var line_ids = List<Text>()
  for done, line in new.lines {
    invariant line_ids.size == done and @only_added_lines(old self, repair_id, line_ids, new.lines)
    invariant @only_listed(old self, old tx, repair_id, line_ids)

    line_id = tx.new_id()
    @lines.insert((repair_id, line_id), Line(line.description, line.amounts))
    @put_waiting((repair_id, line_id), place: line_id, since: tx.now)
    line_ids.push(line_id)
  }

  id = tx.new_id()
  @supplements.insert((repair_id, id), Supplement { note: new.note, line_ids, filed: stamp(tx) })
  @count_items(tx, new.lines.size, limit)
  id
}

// ## Lines

// Adds an entry to a line's history, or fails with the line's refusal.
fn State.record(edit self, repair_id: Str, line_id: Str, entry: Entry) {
  claim succeeds == (old self).allows((repair_id, line_id), entry)
  claim if succeeds { @only_gained(old self, (repair_id, line_id), entry) }

  is_found = @lines.update((repair_id, line_id), line => line.record(entry)) catch reason {
    fail refused(reason)
  }

  if not is_found { fail error.not_found() }
}

fn refused(reason: ledger.Refusal) -> error.Error {
  match reason {
    :stale_revision =>
      error.conflict("That isn't the line's latest request.", code: "stale_revision")
    :already_decided =>
      error.conflict("That request has been decided or cancelled.", code: "already_decided")
    :wrong_amounts =>
      error.conflict("A reduction has to be less than was requested.", code: "not_a_reduction")
    :exceeds_approval =>
      error.conflict("That's more than is approved and not yet billed.", code: "exceeds_approval")
    :uncovers_billing =>
      error.conflict("That would leave billed work uncovered.", code: "uncovers_billing")
    :exceeds_invoice => error.conflict(
      "That's more than the invoice still bills on this line.",
      code: "exceeds_invoice",
    )
  }
}

pub type Verdict = approve | reduce | reject

pub data NewDecision is Json {
  verdict: Verdict,
  amounts: SomeAmounts?,
  note: Note = "",
  revision: Revision = 0,
}
  where (verdict == :reduce) == (amounts is not none),
    "must have amounts to reduce, and otherwise none"

pub fn State.decide(edit self, tx: Tx, repair_id: Str, line_id: Str, new: NewDecision) {
  claim match (old @lines).row((repair_id, line_id)) {
    none => fails
    some(line) => {
      entry = decision_entry(tx, new, ledger.latest_request(line.history, line.first_requested))
      succeeds == ((old self).side_in(tx.user_id, repair_id) == :insurer and line.allows(entry))
        and if succeeds { @only_answered(old self, (repair_id, line_id), entry) }
    }
  }

  claim if (old self).side_in(tx.user_id, repair_id) is none {
    fails refusal and is_plain_404(refusal)
  }

  @permit(tx, repair_id, :insurer)

  requested = error.found(@lines.read((repair_id, line_id), line => line.requested()))
  (action, amounts): (Action, Amounts) = match new.verdict {
    :approve => (:approved, requested)
    :reduce => (:reduced, new.amounts else panic("a reduction has amounts"))
    :reject => (:rejected, nothing)
  }

  entry = Entry { action, amounts, note: new.note, stamp: stamp(tx), revision: new.revision }
  @record(repair_id, line_id, entry)
  @waiting.remove((repair_id, line_id))
}

pub data NewApproval is Json { note: Note = "" }

// Approves each of a supplement's pending lines that has never been revised.
pub fn State.approve_rest(edit self, tx: Tx, repair_id: Str, supplement_id: Str, new: NewApproval) {
  claim match (old @supplements).row((repair_id, supplement_id)) {
    none => fails
    some(supplement) => succeeds
        == ((old self).side_in(tx.user_id, repair_id) == :insurer
          and any id in supplement.line_ids { (old self).awaits_first_answer((repair_id, id)) })
      and if succeeds {
        @only_approved(
          old self,
          tx,
          repair_id,
          supplement.line_ids,
          supplement.line_ids.size,
          new.note,
        )
      }
  }

  // No answer is overridden.
  claim if succeeds {
    every key: (Text, Text) {
      (old self).is_pending(key) or identical(@lines.row(key), (old @lines).row(key))
    }
  }

  // The adjuster named no revision, so a revised line neither changes nor moves.
  claim if succeeds { @left_revised_alone(old self) }
  claim if (old self).side_in(tx.user_id, repair_id) is none {
    fails refusal and is_plain_404(refusal)
  }

  @permit(tx, repair_id, :insurer)

  line_ids = error.found(@supplements.get((repair_id, supplement_id))).line_ids
  var has_approved = false
  for done, line_id in line_ids {
    invariant @only_approved(old self, tx, repair_id, line_ids, done, new.note)
    invariant has_approved
      == any i in 0..done { (old self).awaits_first_answer((repair_id, line_ids[i])) }

    if @approve_as_filed(tx, repair_id, line_id, new.note) { has_approved = true }
  }

  if has_approved { return }

  // Any line that's pending has been revised.
  position = line_ids.find_where(id => @lines.read((repair_id, id), it => it.is_pending()) == true)
    else fail error.conflict("The supplement has no pending line.", code: "already_decided")
  refusal = error.conflict(
    "That line was revised, so it needs a decision of its own.",
    code: "stale_revision",
  )
  fail error.with_field(refusal, "lines[{position}]")
}

// Approves the request that a line was filed with, if that's still pending, and returns whether it
// did. An adjuster who names a supplement has named no other.
fn State.approve_as_filed(edit self, tx: Tx, repair_id: Str, line_id: Str, note: Note) -> Bool {
  spec key = (repair_id, line_id)
  claim succeeds and result == (old self).awaits_first_answer(key)
  claim if succeeds and result {
    (old @lines).row(key) is some(line)
      and @only_answered(old self, key, signed_entry(tx, :approved, line.first_requested, note))
  } else {
    identical(self, old self)
  }

  some(some(amounts)) =
    @lines.read((repair_id, line_id), line => line.pending_as_filed()) else return false
  @record(repair_id, line_id, Entry { action: :approved, amounts, note, stamp: stamp(tx) })
  @waiting.remove((repair_id, line_id))
  true
}

// `amounts` is the line's whole new request.
pub data NewRevision is Json { amounts: SomeAmounts, note: Reason }

pub fn State.revise(
  edit self,
  edit tx: Tx,
  repair_id: Str,
  line_id: Str,
  new: NewRevision,
  limit: DailyLimit,
) {
  spec key = (repair_id, line_id)
  claim match (old @lines).row(key) {
    none => fails
    some(line) => {
      entry = revision_entry(old tx, new, line)
      succeeds
          == ((old self).side_in(old tx.user_id, repair_id) == :shop
            and line.allows(entry)
            and (old self).has_allowance(old tx, 1, limit))
        and if succeeds {
          @only_gained(
            State { ..old self, waiting: @waiting, daily_items: @daily_items },
            key,
            entry,
          )
        }
    }
  }

  claim if succeeds {
    @counted(old self, old tx, 1)
      and @is_waiting_since(key, old tx.now)
      and @waiting.differs_only_at(old @waiting, key)
  }

  claim if (old self).side_in(old tx.user_id, repair_id) is none {
    fails refusal and is_plain_404(refusal)
  }

  @permit(tx, repair_id, :shop)

  revision = error.found(@lines.read((repair_id, line_id), line => line.revision())) + 1
  entry = Entry {
    action: :revised,
    amounts: new.amounts,
    note: new.note,
    stamp: stamp(tx),
    revision,
  }

  @record(repair_id, line_id, entry)
  @put_waiting((repair_id, line_id), place: tx.new_id(), since: tx.now)
  @count_items(tx, 1, limit)
}

pub data NewCancellation is Json { note: Note = "", revision: Revision = 0 }

pub fn State.cancel(edit self, tx: Tx, repair_id: Str, line_id: Str, new: NewCancellation) {
  spec key = (repair_id, line_id)
  spec wanted = Entry { ..signed_entry(tx, :cancelled, nothing, new.note), revision: new.revision }
  claim succeeds
    == ((old self).side_in(tx.user_id, repair_id) == :shop and (old self).allows(key, wanted))
  claim if succeeds { @only_answered(old self, key, wanted) }
  claim if (old self).side_in(tx.user_id, repair_id) is none {
    fails refusal and is_plain_404(refusal)
  }

  @permit(tx, repair_id, :shop)

  NewCancellation { note, revision } = new
  entry = Entry { action: :cancelled, amounts: nothing, note, stamp: stamp(tx), revision }
  @record(repair_id, line_id, entry)
  @waiting.remove((repair_id, line_id))
}

pub data NewWithdrawal is Json { amounts: SomeAmounts, note: Note = "" }

pub fn State.withdraw(
  edit self,
  tx: Tx,
  repair_id: Str,
  line_id: Str,
  new: NewWithdrawal,
  limit: DailyLimit,
) {
  spec key = (repair_id, line_id)
  spec wanted = signed_entry(tx, :withdrawn, new.amounts, new.note)
  claim succeeds
    == ((old self).side_in(tx.user_id, repair_id) == :insurer
      and (old self).allows_reversal(tx, key, wanted, limit))
  claim if succeeds { @only_reversed(old self, tx, key, wanted) }
  claim if (old self).side_in(tx.user_id, repair_id) is none {
    fails refusal and is_plain_404(refusal)
  }

  @permit(tx, repair_id, :insurer)

  entry = Entry { action: :withdrawn, amounts: new.amounts, note: new.note, stamp: stamp(tx) }
  @record_reversal(tx, repair_id, line_id, entry, limit)
}

// Adds a withdrawal or a credit to a line's history, and counts it unless it's closing.
fn State.record_reversal(
  edit self,
  tx: Tx,
  repair_id: Str,
  line_id: Str,
  entry: Entry,
  limit: DailyLimit,
) {
  proved require @users.row(tx.user_id) is not none
  claim succeeds == (old self).allows_reversal(tx, (repair_id, line_id), entry, limit)
  claim if succeeds { @only_reversed(old self, tx, (repair_id, line_id), entry) }

  is_closing =
    error.found(@lines.read((repair_id, line_id), line => entry.is_closing(line.history)))
  @record(repair_id, line_id, entry)
  if not is_closing { @count_items(tx, 1, limit) }
}

// ## Invoices

pub data Charge is Json { line_id: Text, amounts: SomeAmounts }

pub type Charges = List<Charge>
  where 1 <= it.size <= 100 and Set.of(it.map(charge => charge.line_id)).size == it.size,
    "must have 1 to 100 different lines"

pub data NewInvoice is Json { number: Label, lines: Charges }

// Returns the new invoice's id. If one line refuses its charge, the whole change fails.
pub fn State.issue_invoice(
  edit self,
  edit tx: Tx,
  repair_id: Str,
  new: NewInvoice,
  limit: DailyLimit,
) -> Text {
  claim succeeds
    == ((old self).side_in(old tx.user_id, repair_id) == :shop
      and not (old self).has_number(repair_id, new.number)
      and every charge in new.lines { (old self).has_room(repair_id, charge) }
      and (old self).has_allowance(old tx, new.lines.size, limit))
  claim if succeeds {
    @invoices.row((repair_id, result)) is some(invoice)
      and invoice.number == new.number
      and invoice.line_ids == new.lines.map(charge => charge.line_id)
  }

  claim if succeeds {
    @only_charged(old self, old tx, repair_id, result, new.lines, new.lines.size)
  }

  claim if succeeds {
    @invoices.differs_only_at(old @invoices, (repair_id, result))
      and @counted(old self, old tx, new.lines.size)
      and identical(self, State {
        ..old self,
        invoices: @invoices,
        lines: @lines,
        daily_items: @daily_items,
      })
  }

  claim if (old self).side_in(old tx.user_id, repair_id) is none {
    fails refusal and is_plain_404(refusal)
  }

  @permit(tx, repair_id, :shop)

  id = tx.new_id()
  invoice = Invoice {
    number: new.number,
    line_ids: new.lines.map(charge => charge.line_id),
    issued: stamp(tx),
  }

  if @is_number_used(repair_id, new.number) {
    fail error.conflict("The repair has an invoice with that number.", code: "duplicate_number")
  }

  @charge_lines(tx, repair_id, id, new.lines)
  @invoices.insert((repair_id, id), invoice)
  @count_items(tx, new.lines.size, limit)
  id
}

fn State.is_number_used(self, repair_id: Str, number: Str) -> Bool {
  claim result == @has_number(repair_id, number)

  prove every other: Text {
    is_same_number(other, number) == (number_key(repair_id, other) == number_key(repair_id, number))
  } by {
    same_numbers_share_a_key(repair_id, other, number)
  }

  keys = @invoices.all_with_key(it => it.number, number_key(repair_id, number)).keys()
  prove every key in keys {
    @invoices.row((repair_id, key.1)) is some(invoice) and is_same_number(invoice.number, number)
  }

  not keys.is_empty()
}

// Charges each line in turn, and fails at the first that refuses. The store then undoes the others.
fn State.charge_lines(edit self, tx: Tx, repair_id: Str, invoice_id: Text, charges: Charges) {
  claim succeeds == every charge in charges { (old self).has_room(repair_id, charge) }
  claim if succeeds {
    @only_charged(old self, tx, repair_id, invoice_id, charges, charges.size)
  }

  claim identical(self, State { ..old self, lines: @lines }) and @lines.has_same_origin(old @lines)

  // No line comes twice, so each charge meets its line as it was before this invoice.
  prove every i in 0..charges.size, j in 0..i { charges[i].line_id != charges[j].line_id }
  for position, charge in charges {
    invariant @only_charged(old self, tx, repair_id, invoice_id, charges, position)

    // It only gets this far if all of the earlier charges fitted.
    invariant every i in 0..position { (old self).has_room(repair_id, charges[i]) }

    entry = Entry {
      action: :invoiced(invoice_id),
      amounts: charge.amounts,
      note: "",
      stamp: stamp(tx),
    }

    @record(repair_id, charge.line_id, entry) catch failure {
      fail error.with_field(failure, "lines[{position}]")
    }
  }
}

pub data NewCredit is Json { invoice_id: Text, amounts: SomeAmounts, note: Note = "" }

pub fn State.credit(
  edit self,
  tx: Tx,
  repair_id: Str,
  line_id: Str,
  new: NewCredit,
  limit: DailyLimit,
) {
  spec key = (repair_id, line_id)
  spec wanted = signed_entry(tx, :credited(new.invoice_id), new.amounts, new.note)
  claim succeeds
    == ((old self).side_in(tx.user_id, repair_id) == :shop
      and (old self).allows_reversal(tx, key, wanted, limit))
  claim if succeeds { @only_reversed(old self, tx, key, wanted) }
  claim if (old self).side_in(tx.user_id, repair_id) is none {
    fails refusal and is_plain_404(refusal)
  }

  @permit(tx, repair_id, :shop)

  // An invoice that isn't in this line's history bills nothing on it, so the line refuses that too.
  action = Action.credited(new.invoice_id)
  entry = Entry { action, amounts: new.amounts, note: new.note, stamp: stamp(tx) }
  @record_reversal(tx, repair_id, line_id, entry, limit)
}

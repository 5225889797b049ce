// The stored data, and the changes that can be made to it. access.stet says who may see and do
// what, daily.stet how much a company may add in a day, and waiting.stet which lines are pending.
// rules.stet has the rules that every change has to follow, and effects.stet has the terms in which
// each change claims what it does.
part state/access, state/companies, state/daily, state/effects, state/repairs, state/rules
part state/supplements, state/waiting

import error
import json { Json }
import settings
import time { Date }
import server/http { SignedIn }
import server/rules
import server/saved_state { Tx }
import server/store
import ./amounts { Amounts, Measure, Money, nothing, SomeAmounts }
import ./fields { Label, Note, Reason, Stamp }
import ./ledger { Action, Entry, Line, Revision }

// What an invoice charges is kept only in its lines' histories.
pub data Invoice { number: Label, line_ids: List<Text>, issued: Stamp }

pub data InvoiceIndexes { number: store.Index<(Text, Text)> }

pub InvoiceIndexes is store.Indexes<(Text, Text), Invoice> {
  fn add_keys(edit self, key: (Text, Text), invoice: Invoice) {
    // Old data may have two with one key, so a rule keeps the new ones unique, and not this index.
    @number.add(number_key(key.0, invoice.number))
  }
}

// Numbers that differ only in ASCII case, or in spaces at either end, have the same key.
fn number_key(repair_id: Str, number: Str) -> (Text, Text) {
  (repair_id, number.trim_chars(" ").lower_ascii())
}

// A route can only change a row through this module, and only see a repair through access.stet.
// A key with two parts is a repair's id and then the row's own.
pub type State {
  pub readonly companies: store.Table<Text, Company> = store.Table(),
  pub readonly users: store.Table<Text, User, store.InMemory, UserIndexes> = store.Table(),
  repairs: store.Table<Text, Repair, store.InMemory, RepairIndexes> = store.Table(),
  supplements: store.Table<(Text, Text), Supplement> = store.Table(),
  lines: store.Table<(Text, Text), Line> = store.Table(),
  waiting: store.Table<(Text, Text), Waiting, store.InMemory, WaitingIndexes> = store.Table(),
  invoices: store.Table<(Text, Text), Invoice, store.InMemory, InvoiceIndexes> = store.Table(),
  daily_items: store.Table<(Text, Date), Size> = store.Table(),  // By a company's id and the day.
}

pub State is store.Tables

pub const database = saved_state.Database<State>.new()

fn stamp(tx: Tx) -> Stamp { Stamp { author_id: tx.user_id, at: tx.now } }

// ## Lines

// Adds an entry to a line's history, or fails with the line's refusal.
fn State.record(edit self, repair_id: Str, line_id: Str, entry: Entry) {
  claim succeeds == (old self).allows((repair_id, line_id), entry)
  claim if succeeds { @only_gained(old self, (repair_id, line_id), entry) }

  is_found = @lines.update((repair_id, line_id), line => line.record(entry)) catch reason {
    fail refused(reason)
  }

  if not is_found { fail error.not_found() }
}

fn refused(reason: ledger.Refusal) -> error.Error {
  match reason {
    :stale_revision =>
      error.conflict("That isn't the line's latest request.", code: "stale_revision")
    :already_decided =>
      error.conflict("That request has been decided or cancelled.", code: "already_decided")
    :wrong_amounts =>
      error.conflict("A reduction has to be less than was requested.", code: "not_a_reduction")
    :exceeds_approval =>
      error.conflict("That's more than is approved and not yet billed.", code: "exceeds_approval")
    :uncovers_billing =>
      error.conflict("That would leave billed work uncovered.", code: "uncovers_billing")
    :exceeds_invoice => error.conflict(
      "That's more than the invoice still bills on this line.",
      code: "exceeds_invoice",
    )
  }
}

pub type Verdict = approve | reduce | reject

pub data NewDecision is Json {
  verdict: Verdict,
  amounts: SomeAmounts?,
  note: Note = "",
  revision: Revision = 0,
}
  where (verdict == :reduce) == (amounts is not none),
    "must have amounts to reduce, and otherwise none"

pub fn State.decide(edit self, tx: Tx, repair_id: Str, line_id: Str, new: NewDecision) {
  claim match (old @lines).row((repair_id, line_id)) {
    none => fails
    some(line) => {
      entry = decision_entry(tx, new, ledger.latest_request(line.history, line.first_requested))
      succeeds == ((old self).side_in(tx.user_id, repair_id) == :insurer and line.allows(entry))
        and if succeeds { @only_answered(old self, (repair_id, line_id), entry) }
    }
  }

  claim if (old self).side_in(tx.user_id, repair_id) is none {
    fails refusal and is_plain_404(refusal)
  }

  @permit(tx, repair_id, :insurer)

  requested = error.found(@lines.read((repair_id, line_id), line => line.requested()))
  (action, amounts): (Action, Amounts) = match new.verdict {
    :approve => (:approved, requested)
    :reduce => (:reduced, new.amounts else panic("a reduction has amounts"))
    :reject => (:rejected, nothing)
  }

  entry = Entry { action, amounts, note: new.note, stamp: stamp(tx), revision: new.revision }
  @record(repair_id, line_id, entry)
  @waiting.remove((repair_id, line_id))
}

// `amounts` is the line's whole new request.
pub data NewRevision is Json { amounts: SomeAmounts, note: Reason }

pub fn State.revise(
  edit self,
  edit tx: Tx,
  repair_id: Str,
  line_id: Str,
  new: NewRevision,
  limit: DailyLimit,
) {
  spec key = (repair_id, line_id)
  claim match (old @lines).row(key) {
    none => fails
    some(line) => {
      entry = revision_entry(old tx, new, line)
      succeeds
          == ((old self).side_in(old tx.user_id, repair_id) == :shop
            and line.allows(entry)
            and (old self).has_allowance(old tx, 1, limit))
        and if succeeds {
          @only_gained(
            State { ..old self, waiting: @waiting, daily_items: @daily_items },
            key,
            entry,
          )
        }
    }
  }

  claim if succeeds {
    @counted(old self, old tx, 1)
      and @is_waiting_since(key, old tx.now)
      and @waiting.differs_only_at(old @waiting, key)
  }

  claim if (old self).side_in(old tx.user_id, repair_id) is none {
    fails refusal and is_plain_404(refusal)
  }

  @permit(tx, repair_id, :shop)

  revision = error.found(@lines.read((repair_id, line_id), line => line.revision())) + 1
  entry = Entry {
    action: :revised,
    amounts: new.amounts,
    note: new.note,
    stamp: stamp(tx),
    revision,
  }

  @record(repair_id, line_id, entry)
  @put_waiting((repair_id, line_id), place: tx.new_id(), since: tx.now)
  @count_items(tx, 1, limit)
}

pub data NewCancellation is Json { note: Note = "", revision: Revision = 0 }

pub fn State.cancel(edit self, tx: Tx, repair_id: Str, line_id: Str, new: NewCancellation) {
  spec key = (repair_id, line_id)
  spec wanted = Entry { ..signed_entry(tx, :cancelled, nothing, new.note), revision: new.revision }
  claim succeeds
    == ((old self).side_in(tx.user_id, repair_id) == :shop and (old self).allows(key, wanted))
  claim if succeeds { @only_answered(old self, key, wanted) }
  claim if (old self).side_in(tx.user_id, repair_id) is none {
    fails refusal and is_plain_404(refusal)
  }

  @permit(tx, repair_id, :shop)

  NewCancellation { note, revision } = new
  entry = Entry { action: :cancelled, amounts: nothing, note, stamp: stamp(tx), revision }
  @record(repair_id, line_id, entry)
  @waiting.remove((repair_id, line_id))
}

pub data NewWithdrawal is Json { amounts: SomeAmounts, note: Note = "" }

pub fn State.withdraw(
  edit self,
  tx: Tx,
  repair_id: Str,
  line_id: Str,
  new: NewWithdrawal,
  limit: DailyLimit,
) {
  spec key = (repair_id, line_id)
  spec wanted = signed_entry(tx, :withdrawn, new.amounts, new.note)
  claim succeeds
    == ((old self).side_in(tx.user_id, repair_id) == :insurer
      and (old self).allows_reversal(tx, key, wanted, limit))
  claim if succeeds { @only_reversed(old self, tx, key, wanted) }
  claim if (old self).side_in(tx.user_id, repair_id) is none {
    fails refusal and is_plain_404(refusal)
  }

  @permit(tx, repair_id, :insurer)

  entry = Entry { action: :withdrawn, amounts: new.amounts, note: new.note, stamp: stamp(tx) }
  @record_reversal(tx, repair_id, line_id, entry, limit)
}

// Adds a withdrawal or a credit to a line's history, and counts it unless it's closing.
fn State.record_reversal(
  edit self,
  tx: Tx,
  repair_id: Str,
  line_id: Str,
  entry: Entry,
  limit: DailyLimit,
) {
  proved require @users.row(tx.user_id) is not none
  claim succeeds == (old self).allows_reversal(tx, (repair_id, line_id), entry, limit)
  claim if succeeds { @only_reversed(old self, tx, (repair_id, line_id), entry) }

  is_closing =
    error.found(@lines.read((repair_id, line_id), line => entry.is_closing(line.history)))
  @record(repair_id, line_id, entry)
  if not is_closing { @count_items(tx, 1, limit) }
}

// ## Invoices

pub data Charge is Json { line_id: Text, amounts: SomeAmounts }

pub type Charges = List<Charge>
  where 1 <= it.size <= 100 and Set.of(it.map(charge => charge.line_id)).size == it.size,
    "must have 1 to 100 different lines"

pub data NewInvoice is Json { number: Label, lines: Charges }

// Returns the new invoice's id. If one line refuses its charge, the whole change fails.
pub fn State.issue_invoice(
  edit self,
  edit tx: Tx,
  repair_id: Str,
  new: NewInvoice,
  limit: DailyLimit,
) -> Text {
  claim succeeds
    == ((old self).side_in(old tx.user_id, repair_id) == :shop
      and not (old self).has_number(repair_id, new.number)
      and every charge in new.lines { (old self).has_room(repair_id, charge) }
      and (old self).has_allowance(old tx, new.lines.size, limit))
  claim if succeeds {
    @invoices.row((repair_id, result)) is some(invoice)
      and invoice.number == new.number
      and invoice.line_ids == new.lines.map(charge => charge.line_id)
  }

  claim if succeeds {
    @only_charged(old self, old tx, repair_id, result, new.lines, new.lines.size)
  }

  claim if succeeds {
    @invoices.differs_only_at(old @invoices, (repair_id, result))
      and @counted(old self, old tx, new.lines.size)
      and identical(self, State {
        ..old self,
        invoices: @invoices,
        lines: @lines,
        daily_items: @daily_items,
      })
  }

  claim if (old self).side_in(old tx.user_id, repair_id) is none {
    fails refusal and is_plain_404(refusal)
  }

  @permit(tx, repair_id, :shop)

  id = tx.new_id()
  invoice = Invoice {
    number: new.number,
    line_ids: new.lines.map(charge => charge.line_id),
    issued: stamp(tx),
  }

  if @is_number_used(repair_id, new.number) {
    fail error.conflict("The repair has an invoice with that number.", code: "duplicate_number")
  }

  @charge_lines(tx, repair_id, id, new.lines)
  @invoices.insert((repair_id, id), invoice)
  @count_items(tx, new.lines.size, limit)
  id
}

fn State.is_number_used(self, repair_id: Str, number: Str) -> Bool {
  claim result == @has_number(repair_id, number)

  prove every other: Text {
    is_same_number(other, number) == (number_key(repair_id, other) == number_key(repair_id, number))
  } by {
    same_numbers_share_a_key(repair_id, other, number)
  }

  keys = @invoices.all_with_key(it => it.number, number_key(repair_id, number)).keys()
  prove every key in keys {
    @invoices.row((repair_id, key.1)) is some(invoice) and is_same_number(invoice.number, number)
  }

  not keys.is_empty()
}

// Charges each line in turn, and fails at the first that refuses. The store then undoes the others.
fn State.charge_lines(edit self, tx: Tx, repair_id: Str, invoice_id: Text, charges: Charges) {
  claim succeeds == every charge in charges { (old self).has_room(repair_id, charge) }
  claim if succeeds {
    @only_charged(old self, tx, repair_id, invoice_id, charges, charges.size)
  }

  claim identical(self, State { ..old self, lines: @lines }) and @lines.has_same_origin(old @lines)

  // No line comes twice, so each charge meets its line as it was before this invoice.
  prove every i in 0..charges.size, j in 0..i { charges[i].line_id != charges[j].line_id }
  for position, charge in charges {
    invariant @only_charged(old self, tx, repair_id, invoice_id, charges, position)

    // It only gets this far if all of the earlier charges fitted.
    invariant every i in 0..position { (old self).has_room(repair_id, charges[i]) }

    entry = Entry {
      action: :invoiced(invoice_id),
      amounts: charge.amounts,
      note: "",
      stamp: stamp(tx),
    }

    @record(repair_id, charge.line_id, entry) catch failure {
      fail error.with_field(failure, "lines[{position}]")
    }
  }
}

pub data NewCredit is Json { invoice_id: Text, amounts: SomeAmounts, note: Note = "" }

pub fn State.credit(
  edit self,
  tx: Tx,
  repair_id: Str,
  line_id: Str,
  new: NewCredit,
  limit: DailyLimit,
) {
  spec key = (repair_id, line_id)
  spec wanted = signed_entry(tx, :credited(new.invoice_id), new.amounts, new.note)
  claim succeeds
    == ((old self).side_in(tx.user_id, repair_id) == :shop
      and (old self).allows_reversal(tx, key, wanted, limit))
  claim if succeeds { @only_reversed(old self, tx, key, wanted) }
  claim if (old self).side_in(tx.user_id, repair_id) is none {
    fails refusal and is_plain_404(refusal)
  }

  @permit(tx, repair_id, :shop)

  // An invoice that isn't in this line's history bills nothing on it, so the line refuses that too.
  action = Action.credited(new.invoice_id)
  entry = Entry { action, amounts: new.amounts, note: new.note, stamp: stamp(tx) }
  @record_reversal(tx, repair_id, line_id, entry, limit)
}

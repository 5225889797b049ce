// The stored data, and the changes that can be made to it. access.stet says who may see and do
// what, daily.stet how much a company may add in a day, and waiting.stet which lines are pending.
// rules.stet has the rules that every change has to follow, and effects.stet has the terms in which
// each change claims what it does.
part state/access, state/companies, state/daily, state/effects, state/invoices, state/repairs
part state/reversals, state/rules, state/supplements, state/waiting

import error
import json { Json }
import settings
import time { Date }
import server/http { SignedIn }
import server/rules
import server/saved_state { Tx }
import server/store
import ./amounts { Amounts, Measure, Money, nothing, SomeAmounts }
import ./fields { Label, Note, Reason, Stamp }
import ./ledger { Action, Entry, Line, Revision }

// A route can only change a row through this module, and only see a repair through access.stet.
// A key with two parts is a repair's id and then the row's own.
pub type State {
  pub readonly companies: store.Table<Text, Company> = store.Table(),
  pub readonly users: store.Table<Text, User, store.InMemory, UserIndexes> = store.Table(),
  repairs: store.Table<Text, Repair, store.InMemory, RepairIndexes> = store.Table(),
  supplements: store.Table<(Text, Text), Supplement> = store.Table(),
  lines: store.Table<(Text, Text), Line> = store.Table(),
  waiting: store.Table<(Text, Text), Waiting, store.InMemory, WaitingIndexes> = store.Table(),
  invoices: store.Table<(Text, Text), Invoice, store.InMemory, InvoiceIndexes> = store.Table(),
  daily_items: store.Table<(Text, Date), Size> = store.Table(),  // By a company's id and the day.
}

pub State is store.Tables

pub const database = saved_state.Database<State>.new()

fn stamp(tx: Tx) -> Stamp { Stamp { author_id: tx.user_id, at: tx.now } }

// ## Lines

// Adds an entry to a line's history, or fails with the line's refusal.
fn State.record(edit self, repair_id: Str, line_id: Str, entry: Entry) {
  claim succeeds == (old self).allows((repair_id, line_id), entry)
  claim if succeeds { @only_gained(old self, (repair_id, line_id), entry) }

  is_found = @lines.update((repair_id, line_id), line => line.record(entry)) catch reason {
    fail refused(reason)
  }

  if not is_found { fail error.not_found() }
}

fn refused(reason: ledger.Refusal) -> error.Error {
  match reason {
    :stale_revision =>
      error.conflict("That isn't the line's latest request.", code: "stale_revision")
    :already_decided =>
      error.conflict("That request has been decided or cancelled.", code: "already_decided")
    :wrong_amounts =>
      error.conflict("A reduction has to be less than was requested.", code: "not_a_reduction")
    :exceeds_approval =>
      error.conflict("That's more than is approved and not yet billed.", code: "exceeds_approval")
    :uncovers_billing =>
      error.conflict("That would leave billed work uncovered.", code: "uncovers_billing")
    :exceeds_invoice => error.conflict(
      "That's more than the invoice still bills on this line.",
      code: "exceeds_invoice",
    )
  }
}

pub type Verdict = approve | reduce | reject

pub data NewDecision is Json {
  verdict: Verdict,
  amounts: SomeAmounts?,
  note: Note = "",
  revision: Revision = 0,
}
  where (verdict == :reduce) == (amounts is not none),
    "must have amounts to reduce, and otherwise none"

pub fn State.decide(edit self, tx: Tx, repair_id: Str, line_id: Str, new: NewDecision) {
  claim match (old @lines).row((repair_id, line_id)) {
    none => fails
    some(line) => {
      entry = decision_entry(tx, new, ledger.latest_request(line.history, line.first_requested))
      succeeds == ((old self).side_in(tx.user_id, repair_id) == :insurer and line.allows(entry))
        and if succeeds { @only_answered(old self, (repair_id, line_id), entry) }
    }
  }

  claim if (old self).side_in(tx.user_id, repair_id) is none {
    fails refusal and is_plain_404(refusal)
  }

  @permit(tx, repair_id, :insurer)

  requested = error.found(@lines.read((repair_id, line_id), line => line.requested()))
  (action, amounts): (Action, Amounts) = match new.verdict {
    :approve => (:approved, requested)
    :reduce => (:reduced, new.amounts else panic("a reduction has amounts"))
    :reject => (:rejected, nothing)
  }

  entry = Entry { action, amounts, note: new.note, stamp: stamp(tx), revision: new.revision }
  @record(repair_id, line_id, entry)
  @waiting.remove((repair_id, line_id))
}

// `amounts` is the line's whole new request.
pub data NewRevision is Json { amounts: SomeAmounts, note: Reason }

pub fn State.revise(
  edit self,
  edit tx: Tx,
  repair_id: Str,
  line_id: Str,
  new: NewRevision,
  limit: DailyLimit,
) {
  spec key = (repair_id, line_id)
  claim match (old @lines).row(key) {
    none => fails
    some(line) => {
      entry = revision_entry(old tx, new, line)
      succeeds
          == ((old self).side_in(old tx.user_id, repair_id) == :shop
            and line.allows(entry)
            and (old self).has_allowance(old tx, 1, limit))
        and if succeeds {
          @only_gained(
            State { ..old self, waiting: @waiting, daily_items: @daily_items },
            key,
            entry,
          )
        }
    }
  }

  claim if succeeds {
    @counted(old self, old tx, 1)
      and @is_waiting_since(key, old tx.now)
      and @waiting.differs_only_at(old @waiting, key)
  }

  claim if (old self).side_in(old tx.user_id, repair_id) is none {
    fails refusal and is_plain_404(refusal)
  }

  @permit(tx, repair_id, :shop)

  revision = error.found(@lines.read((repair_id, line_id), line => line.revision())) + 1
  entry = Entry {
    action: :revised,
    amounts: new.amounts,
    note: new.note,
    stamp: stamp(tx),
    revision,
  }

  @record(repair_id, line_id, entry)
  @put_waiting((repair_id, line_id), place: tx.new_id(), since: tx.now)
  @count_items(tx, 1, limit)
}

pub data NewCancellation is Json { note: Note = "", revision: Revision = 0 }

pub fn State.cancel(edit self, tx: Tx, repair_id: Str, line_id: Str, new: NewCancellation) {
  spec key = (repair_id, line_id)
  spec wanted = Entry { ..signed_entry(tx, :cancelled, nothing, new.note), revision: new.revision }
  claim succeeds
    == ((old self).side_in(tx.user_id, repair_id) == :shop and (old self).allows(key, wanted))
  claim if succeeds { @only_answered(old self, key, wanted) }
  claim if (old self).side_in(tx.user_id, repair_id) is none {
    fails refusal and is_plain_404(refusal)
  }

  @permit(tx, repair_id, :shop)

  NewCancellation { note, revision } = new
  entry = Entry { action: :cancelled, amounts: nothing, note, stamp: stamp(tx), revision }
  @record(repair_id, line_id, entry)
  @waiting.remove((repair_id, line_id))
}

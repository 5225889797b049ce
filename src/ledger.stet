// One line of a supplement, and all that has happened to it. No total is stored: each is added up
// from the history, so the two can't disagree. This file has the code, ledger/promises.stet has
// what's proved of it, and ledger/lemmas.stet has the steps of those proofs.
part ledger/lemmas, ledger/promises

import server/store
import ./amounts { Amounts, Measure, nothing }
import ./fields { Label, Note, Stamp }

pub type Action =
  | approved
  | reduced
  | rejected
  | withdrawn
  | invoiced(invoice_id: Text)
  | credited(invoice_id: Text)
  | revised
  | cancelled

// Whether this ends a request's wait, as a decision or a cancellation does.
pub fn Action.is_answer(self) -> Bool { self is :approved | :reduced | :rejected | :cancelled }

// Whether this makes a request, or answers one.
pub fn Action.names_request(self) -> Bool { self is :revised or @is_answer() }

// A request's number. A line's first request is revision 0.
pub type Revision = Int where it >= 0

// `revision` is the request that the entry makes or answers, and is unused in other entries.
pub data Entry {
  action: Action,
  amounts: Amounts,
  note: Note,
  stamp: Stamp,
  revision: Revision = 0,
}

// How far an entry moves what's approved, starting from nothing if it's an approval or a reduction.
fn Entry.approves(self, measure: Measure) -> Int {
  match @action {
    :approved | :reduced => @amounts.units(measure)
    :withdrawn => -@amounts.units(measure)
    :rejected | :invoiced(_) | :credited(_) | :revised | :cancelled => 0
  }
}

// Returns the entries that make up the current approval, since each approval or reduction replaces
// all that was approved or withdrawn before it.
fn standing(history: [Entry]) -> [Entry] {
  history[history.find_last_where(entry => entry.action is :approved | :reduced) else 0..]
}

// How far an entry moves what's billed.
fn Entry.bills(self, measure: Measure) -> Int {
  match @action {
    :invoiced(_) => @amounts.units(measure)
    :credited(_) => -@amounts.units(measure)
    :approved | :reduced | :rejected | :withdrawn | :revised | :cancelled => 0
  }
}

// The same, counting only one invoice and its credits.
fn Entry.bills_on(self, invoice_id: Str, measure: Measure) -> Int {
  if @action is :invoiced(id) | :credited(id) and id == invoice_id { @bills(measure) } else { 0 }
}

// Whether this entry's amounts are all that the earlier entries left approved and not billed.
pub fn Entry.takes_all_available(self, earlier: [Entry]) -> Bool {
  claim result == is_all_available(@amounts, earlier)

  proof all_sums_match_spec(earlier)
  Measure.all.all(measure => {
    @amounts.units(measure)
      == standing(earlier).sum(entry => entry.approves(measure))
        - earlier.sum(entry => entry.bills(measure))
  })
}

// Whether this is a reversal that takes all that the earlier entries left.
pub fn Entry.is_closing(self, earlier: [Entry]) -> Bool {
  claim result == closes(self, earlier)

  proof all_sums_match_spec(earlier)
  match @action {
    :withdrawn => @takes_all_available(earlier)
    :credited(id) => Measure.all.all(measure => {
      @amounts.units(measure) == earlier.sum(entry => entry.bills_on(id, measure))
    })
    :approved | :reduced | :rejected | :invoiced(_) | :revised | :cancelled => false
  }
}

// The bound keeps the sums from overflowing, and no line reaches it. The quotas allow 20 revisions,
// 21 answers and 300 more entries. Beyond those, each of 101 invoices can have one closing credit.
// The last invoice and each closing withdrawal take all that's available, so each needs a decision
// or a credit to have freed more since the one before. That makes 664 at most.
pub type History = List<Entry> where it.size <= 1_000

pub type Line {
  pub readonly description: Label,
  pub readonly first_requested: Amounts,
  pub readonly history: History,
}
  // No more is billed than is approved.
  claim every measure in Measure.all {
    0
      <= @history.sum(entry => entry.bills(measure))
      <= standing(@history).sum(entry => entry.approves(measure))
  }
  // No invoice is credited for more than it charged.
  claim every credit in @history {
    if credit.action is :credited(invoice_id) {
      every measure in Measure.all {
        @history.sum(entry => entry.bills_on(invoice_id, measure)) >= 0
      }
    }
  }
  // Each answer is to the request that was pending then, and gives no more than that asked for.
  claim every i, entry in @history {
    if entry.action.is_answer() {
      answer_in(@history[..i]) is none
        and entry.revision == revision_in(@history[..i])
        and entry.amounts.fits_in(requested_in(@history[..i], @first_requested))
    }
  }
  // Revisions are numbered from 1, so no two requests share a number.
  claim every i, entry in @history {
    if entry.action is :revised { entry.revision == revision_in(@history[..i]) + 1 }
  }

pub Line is store.Row { first_requested as "requested" }
pub Line is Equal

pub fn Line.new(description: Label, requested: Amounts) -> Line {
  Line { description, first_requested: requested, history: [] }
}

fn revision_in(history: [Entry]) -> Revision {
  claim result == latest_revision(history)

  history.count(entry => entry.action is :revised)
}

fn requested_in(history: [Entry], first_requested: Amounts) -> Amounts {
  claim result == latest_request(history, first_requested)

  history.last_where(entry => entry.action is :revised)?.amounts else first_requested
}

fn answer_in(history: [Entry]) -> read Entry? {
  claim (result is none) == is_unanswered(history)

  latest = try history.last_where(entry => entry.action.names_request())
  if latest.action is :revised { none } else { latest }
}

// The latest request's number.
pub fn Line.revision(self) -> Revision { revision_in(@history) }

// What the latest request asks for.
pub fn Line.requested(self) -> Amounts { requested_in(@history, @first_requested) }

// The answer to the latest request, or none while that's pending.
pub fn Line.answer(self) -> read Entry? { answer_in(@history) }

pub fn Line.is_pending(self) -> Bool { @answer() is none }

// What the line was filed with, or none once that request has been answered or revised.
pub fn Line.pending_as_filed(self) -> Amounts? {
  claim (result is not none) == (is_unanswered(@history) and latest_revision(@history) == 0)

  // Nothing can be billed yet, so the line always allows this request's approval.
  claim if result is some(amounts) {
    amounts == @first_requested
      and amounts == latest_request(@history, @first_requested)
      and @would_be_covered_by(amounts)
  }

  proof all_sums_match_spec(@history)
  proof starts_unapproved(@history, @first_requested)
  if @is_pending() and @revision() == 0 { @first_requested } else { none }
}

// What's approved now.
pub fn Line.approved(self) -> Amounts {
  entries = standing(@history)
  Amounts.from_units(measure => entries.sum(entry => entry.approves(measure)))
}

// What's billed now, after credits.
pub fn Line.billed(self) -> Amounts {
  claim never panics

  proof totals_fit_in_amounts(@history)
  Amounts.from_units(measure => @history.sum(entry => entry.bills(measure)))
}

// What's approved and not billed.
pub fn Line.available(self) -> Amounts {
  (approved, billed) = (@approved(), @billed())
  Amounts.from_units(measure => approved.units(measure) - billed.units(measure))
}

// What one invoice charged to this line.
pub fn Line.charged_by(self, invoice_id: Str) -> Amounts? {
  @history.first_where(entry => entry.action is :invoiced(id) and id == invoice_id)?.amounts
}

// What one invoice still bills on this line, after its credits.
pub fn Line.billed_by(self, invoice_id: Str) -> Amounts {
  Amounts.from_units(measure => @history.sum(entry => entry.bills_on(invoice_id, measure)))
}

pub type Refusal =
  | stale_revision
  | already_decided
  | wrong_amounts
  | exceeds_approval
  | uncovers_billing
  | exceeds_invoice

// Returns why the history doesn't allow this entry next, or none if it does.
fn Line.refusal(self, entry: Entry) -> Refusal? {
  amounts = entry.amounts
  match entry.action {
    :approved => @answer_refusal(entry, amounts == @requested()) else @cover_refusal(amounts)
    :reduced => @answer_refusal(entry, amounts.fits_in(@requested()) and amounts != @requested())
      else @cover_refusal(amounts)
    :rejected | :cancelled => @answer_refusal(entry, amounts == nothing)
    :revised if entry.revision != @revision() + 1 => :stale_revision
    :revised => @cover_refusal(amounts)
    :withdrawn if not amounts.fits_in(@approved()) => :exceeds_approval
    :withdrawn => if amounts.fits_in(@available()) { none } else { :uncovers_billing }
    :invoiced(_) => if amounts.fits_in(@available()) { none } else { :exceeds_approval }
    :credited(id) => if amounts.fits_in(@billed_by(id)) { none } else { :exceeds_invoice }
  }
}

fn Line.cover_refusal(self, amounts: Amounts) -> Refusal? {
  if @billed().fits_in(amounts) { none } else { :uncovers_billing }
}

fn Line.answer_refusal(self, answer: Entry, has_right_amounts: Bool) -> Refusal? {
  if answer.revision != @revision() {
    :stale_revision
  } else if not @is_pending() {
    :already_decided
  } else if has_right_amounts {
    none
  } else {
    :wrong_amounts
  }
}

// This is the only way that a line changes.
pub fn Line.record(edit self, entry: Entry) {
  claim @description == old @description and @first_requested == old @first_requested
  claim @history == if succeeds { old @history + [entry] } else { old @history }
  claim succeeds == (old self).allows(entry)

  // After an approval or a reduction, what's approved is just its amounts.
  claim if entry.action is :approved | :reduced and succeeds {
    every measure: Measure {
      decided_less_withdrawn(@history, amounts => amounts.units(measure))
        == entry.amounts.units(measure)
    }
  }

  proof all_sums_match_spec(@history)
  if @refusal(entry) is some(reason) { fail reason }
  @history.push(entry)
  prove every measure in Measure.all { @history.sum(each => each.bills(measure)) >= 0 } by {
    total_is_not_negative(@history, measure)
  }
}

// One line of a supplement, and all that has happened to it. No total is stored: each is added up
// from the history, so the two can't disagree.
import server/store
import ./amounts { Amounts, Measure, nothing }
import ./fields { Label, Note, Stamp }

pub type Action =
  | approved
  | reduced
  | rejected
  | withdrawn
  | invoiced(invoice_id: Text)
  | credited(invoice_id: Text)
  | revised
  | cancelled

// Whether this ends a request's wait, as a decision or a cancellation does.
pub fn Action.is_answer(self) -> Bool { self is :approved | :reduced | :rejected | :cancelled }

// Whether this makes a request, or answers one.
pub fn Action.names_request(self) -> Bool { self is :revised or @is_answer() }

// A request's number. A line's first request is revision 0.
pub type Revision = Int where it >= 0

// `revision` is the request that the entry makes or answers, and is unused in other entries.
pub data Entry {
  action: Action,
  amounts: Amounts,
  note: Note,
  stamp: Stamp,
  revision: Revision = 0,
}

// How far an entry moves what's approved, starting from nothing if it's an approval or a reduction.
fn Entry.approves(self, measure: Measure) -> Int {
  match @action {
    :approved | :reduced => @amounts.units(measure)
    :withdrawn => -@amounts.units(measure)
    :rejected | :invoiced(_) | :credited(_) | :revised | :cancelled => 0
  }
}

// Returns the entries that make up the current approval, since each approval or reduction replaces
// all that was approved or withdrawn before it.
fn standing(history: [Entry]) -> [Entry] {
  history[history.find_last_where(entry => entry.action is :approved | :reduced) else 0..]
}

// How far an entry moves what's billed.
fn Entry.bills(self, measure: Measure) -> Int {
  match @action {
    :invoiced(_) => @amounts.units(measure)
    :credited(_) => -@amounts.units(measure)
    :approved | :reduced | :rejected | :withdrawn | :revised | :cancelled => 0
  }
}

// The same, counting only one invoice and its credits.
fn Entry.bills_on(self, invoice_id: Str, measure: Measure) -> Int {
  if @action is :invoiced(id) | :credited(id) and id == invoice_id { @bills(measure) } else { 0 }
}

// Whether this entry's amounts are all that the earlier entries left approved and not billed.
pub fn Entry.takes_all_available(self, earlier: [Entry]) -> Bool {
  claim result == is_all_available(@amounts, earlier)

  proof all_totals_add_up(earlier)
  Measure.all.all(measure => {
    @amounts.units(measure)
      == standing(earlier).sum(entry => entry.approves(measure))
        - earlier.sum(entry => entry.bills(measure))
  })
}

// Whether this is a reversal that takes all that the earlier entries left.
pub fn Entry.is_closing(self, earlier: [Entry]) -> Bool {
  claim result == closes(self, earlier)

  proof all_totals_add_up(earlier)
  match @action {
    :withdrawn => @takes_all_available(earlier)
    :credited(id) => Measure.all.all(measure => {
      @amounts.units(measure) == earlier.sum(entry => entry.bills_on(id, measure))
    })
    :approved | :reduced | :rejected | :invoiced(_) | :revised | :cancelled => false
  }
}

// The bound keeps the sums from overflowing, and no line reaches it. The quotas in rules.stet allow
// 20 revisions, 21 answers and 300 more entries. Beyond those, each of 101 invoices can have one
// closing credit. The last invoice and each closing withdrawal take all that's available, so each
// needs a decision or a credit to have freed more since the one before. That makes 664 at most.
pub type History = List<Entry> where it.size <= 1_000

pub type Line {
  pub readonly description: Label,
  pub readonly first_requested: Amounts,
  pub readonly history: History,
}
  // No more is billed than is approved.
  claim every measure in Measure.all {
    0
      <= @history.sum(entry => entry.bills(measure))
      <= standing(@history).sum(entry => entry.approves(measure))
  }
  // No invoice is credited for more than it charged.
  claim every credit in @history {
    if credit.action is :credited(invoice_id) {
      every measure in Measure.all {
        @history.sum(entry => entry.bills_on(invoice_id, measure)) >= 0
      }
    }
  }
  // Each answer is to the request that was pending then, and gives no more than that asked for.
  claim every i, entry in @history {
    if entry.action.is_answer() {
      answer_in(@history[..i]) is none
        and entry.revision == revision_in(@history[..i])
        and entry.amounts.fits_in(requested_in(@history[..i], @first_requested))
    }
  }
  // Revisions are numbered from 1, so no two requests share a number.
  claim every i, entry in @history {
    if entry.action is :revised { entry.revision == revision_in(@history[..i]) + 1 }
  }

pub Line is store.Row { first_requested as "requested" }
pub Line is Equal

pub fn Line.new(description: Label, requested: Amounts) -> Line {
  Line { description, first_requested: requested, history: [] }
}

fn revision_in(history: [Entry]) -> Revision {
  claim result == latest_revision(history)

  history.count(entry => entry.action is :revised)
}

fn requested_in(history: [Entry], first_requested: Amounts) -> Amounts {
  claim result == latest_request(history, first_requested)

  history.last_where(entry => entry.action is :revised)?.amounts else first_requested
}

fn answer_in(history: [Entry]) -> read Entry? {
  claim (result is none) == is_unanswered(history)

  latest = try history.last_where(entry => entry.action.names_request())
  if latest.action is :revised { none } else { latest }
}

// The latest request's number.
pub fn Line.revision(self) -> Revision { revision_in(@history) }

// What the latest request asks for.
pub fn Line.requested(self) -> Amounts { requested_in(@history, @first_requested) }

// The answer to the latest request, or none while that's pending.
pub fn Line.answer(self) -> read Entry? { answer_in(@history) }

pub fn Line.is_pending(self) -> Bool { @answer() is none }

// What the line was filed with, or none once that request has been answered or revised.
pub fn Line.pending_as_filed(self) -> Amounts? {
  claim (result is not none) == (is_unanswered(@history) and latest_revision(@history) == 0)

  // Nothing can be billed yet, so the line always allows this request's approval.
  claim if result is some(amounts) {
    amounts == @first_requested
      and amounts == latest_request(@history, @first_requested)
      and @is_covered_by(amounts)
  }

  proof all_totals_add_up(@history)
  proof starts_unapproved(@history, @first_requested)
  if @is_pending() and @revision() == 0 { @first_requested } else { none }
}

// What's approved now.
pub fn Line.approved(self) -> Amounts {
  entries = standing(@history)
  Amounts.from_units(measure => entries.sum(entry => entry.approves(measure)))
}

// What's billed now, after credits.
pub fn Line.billed(self) -> Amounts {
  claim never panics

  proof totals_fit_in_amounts(@history)
  Amounts.from_units(measure => @history.sum(entry => entry.bills(measure)))
}

// What's approved and not billed.
pub fn Line.available(self) -> Amounts {
  (approved, billed) = (@approved(), @billed())
  Amounts.from_units(measure => approved.units(measure) - billed.units(measure))
}

// What one invoice charged to this line.
pub fn Line.charged_by(self, invoice_id: Str) -> Amounts? {
  @history.first_where(entry => entry.action is :invoiced(id) and id == invoice_id)?.amounts
}

// What one invoice still bills on this line, after its credits.
pub fn Line.billed_by(self, invoice_id: Str) -> Amounts {
  Amounts.from_units(measure => @history.sum(entry => entry.bills_on(invoice_id, measure)))
}

pub type Refusal =
  | stale_revision
  | already_decided
  | wrong_amounts
  | exceeds_approval
  | uncovers_billing
  | exceeds_invoice

// Returns why the history doesn't allow this entry next, or none if it does.
fn Line.refusal(self, entry: Entry) -> Refusal? {
  amounts = entry.amounts
  match entry.action {
    :approved => @answer_refusal(entry, amounts == @requested()) else @cover_refusal(amounts)
    :reduced => @answer_refusal(entry, amounts.fits_in(@requested()) and amounts != @requested())
      else @cover_refusal(amounts)
    :rejected | :cancelled => @answer_refusal(entry, amounts == nothing)
    :revised if entry.revision != @revision() + 1 => :stale_revision
    :revised => @cover_refusal(amounts)
    :withdrawn if not amounts.fits_in(@approved()) => :exceeds_approval
    :withdrawn => if amounts.fits_in(@available()) { none } else { :uncovers_billing }
    :invoiced(_) => if amounts.fits_in(@available()) { none } else { :exceeds_approval }
    :credited(id) => if amounts.fits_in(@billed_by(id)) { none } else { :exceeds_invoice }
  }
}

fn Line.cover_refusal(self, amounts: Amounts) -> Refusal? {
  if @billed().fits_in(amounts) { none } else { :uncovers_billing }
}

fn Line.answer_refusal(self, answer: Entry, has_right_amounts: Bool) -> Refusal? {
  if answer.revision != @revision() {
    :stale_revision
  } else if not @is_pending() {
    :already_decided
  } else if has_right_amounts {
    none
  } else {
    :wrong_amounts
  }
}

// This is the only way that a line changes.
pub fn Line.record(edit self, entry: Entry) {
  claim @description == old @description and @first_requested == old @first_requested
  claim @history == if succeeds { old @history + [entry] } else { old @history }
  claim succeeds == (old self).allows(entry)

  // After an approval or a reduction, what's approved is just its amounts.
  claim if entry.action is :approved | :reduced and succeeds {
    every measure: Measure {
      decided_less_withdrawn(@history, amounts => amounts.units(measure))
        == entry.amounts.units(measure)
    }
  }

  proof all_totals_add_up(@history)
  if @refusal(entry) is some(reason) { fail reason }
  @history.push(entry)
  prove every measure in Measure.all { @history.sum(each => each.bills(measure)) >= 0 } by {
    total_is_not_negative(@history, measure)
  }
}

// Which entries a line accepts, in the spec's terms. It shares no arithmetic with `refusal`.
pub spec fn Line.allows(self, entry: Entry) -> Bool {
  match entry.action {
    :approved | :reduced => @is_answered_by(entry) and @is_covered_by(entry.amounts)
    :rejected | :cancelled => @is_answered_by(entry)
    :revised => entry.revision == latest_revision(@history) + 1 and @is_covered_by(entry.amounts)
    :invoiced(_) | :withdrawn => @has_room_for(entry.amounts)

    // Its invoice has to still bill that much.
    :credited(id) => every measure: Measure {
      entry.amounts.units(measure) <= left_on_invoice(@history, id, measure)
    }
  }
}

// The answer names the latest request, which is pending, and its amounts suit that request.
spec fn Line.is_answered_by(self, answer: Entry) -> Bool {
  answer.revision == latest_revision(@history)
    and is_unanswered(@history)
    and suits_verdict(answer, latest_request(@history, @first_requested))
}

pub spec fn latest_revision(history: [Entry]) -> Int {
  last = history.last() else return 0
  latest_revision(history[..history.size - 1]) + if last.action is :revised { 1 } else { 0 }
}

pub spec fn latest_request(history: [Entry], first: Amounts) -> Amounts {
  last = history.last() else return first
  if last.action is :revised { return last.amounts }
  latest_request(history[..history.size - 1], first)
}

// A line is pending when it's filed or revised, and until it's answered.
pub spec fn is_unanswered(history: [Entry]) -> Bool {
  last = history.last() else return true
  match last.action {
    :revised => true
    :approved | :reduced | :rejected | :cancelled => false
    :withdrawn | :invoiced(_) | :credited(_) => is_unanswered(history[..history.size - 1])
  }
}

// All that's billed would be covered if just this much were approved.
spec fn Line.is_covered_by(self, approval: Amounts) -> Bool {
  every measure: Measure {
    invoiced_less_credited(@history, amounts => amounts.units(measure)) <= approval.units(measure)
  }
}

// All that's billed would stay covered if this much more were billed, or this much less approved.
pub spec fn Line.has_room_for(self, more: Amounts) -> Bool {
  opaque
  every measure: Measure {
    invoiced_less_credited(@history, amounts => amounts.units(measure)) + more.units(measure)
      <= decided_less_withdrawn(@history, amounts => amounts.units(measure))
  }
}

// This is all that's approved and not billed, in every measure.
pub spec fn is_all_available(taken: Amounts, history: [Entry]) -> Bool {
  every measure: Measure {
    invoiced_less_credited(history, amounts => amounts.units(measure)) + taken.units(measure)
      == decided_less_withdrawn(history, amounts => amounts.units(measure))
  }
}

// A closing reversal takes all that's left, in every measure: a withdrawal of all that's available,
// or a credit of all that its invoice still bills.
pub spec fn closes(entry: Entry, earlier: [Entry]) -> Bool {
  match entry.action {
    :withdrawn => is_all_available(entry.amounts, earlier)
    :credited(id) => every measure: Measure {
      entry.amounts.units(measure) == left_on_invoice(earlier, id, measure)
    }
    :approved | :reduced | :rejected | :invoiced(_) | :revised | :cancelled => false
  }
}

// An approval gives what was requested, and a rejection or a cancellation nothing. A reduction
// lowers at least one measure, and raises none.
spec fn suits_verdict(decision: Entry, requested: Amounts) -> Bool {
  Amounts { hours, parts, money } = decision.amounts
  match decision.action {
    :approved => hours == requested.hours and parts == requested.parts and money == requested.money
    :reduced => hours <= requested.hours
      and parts <= requested.parts
      and money <= requested.money
      and (hours < requested.hours or parts < requested.parts or money < requested.money)
    :rejected | :cancelled => hours == 0 and parts == 0 and money == 0
    :withdrawn | :invoiced(_) | :credited(_) | :revised => false
  }
}

// ## Proofs

// The spec's main rule in its own words. It shares no arithmetic with the code above, so it would
// catch an entry that was counted on the wrong side, or with the wrong sign.
pub proof fn billing_is_covered(line: Line) {
  claim is_covered(line.history, amounts => amounts.hours.units) by {
    adds_up(line.history, :hours, amounts => amounts.hours.units)
  }

  claim is_covered(line.history, amounts => amounts.parts) by {
    adds_up(line.history, :parts, amounts => amounts.parts)
  }

  claim is_covered(line.history, amounts => amounts.money.units) by {
    adds_up(line.history, :money, amounts => amounts.money.units)
  }
}

// Wherever an approval has risen, that entry is a decision which names the request that was pending
// then, and it gives no more than that request asked for. rules.stet says who may add a decision.
pub proof fn approval_rises_only_by_a_decision(line: Line, at: Size, measure: Measure) {
  require at < line.history.size

  spec earlier = line.history[..at]
  spec approval = decided_less_withdrawn(line.history[..at + 1], amounts => amounts.units(measure))
  claim if approval > decided_less_withdrawn(earlier, amounts => amounts.units(measure)) {
    line.history[at].action is :approved | :reduced
      and line.history[at].revision == latest_revision(earlier)
      and is_unanswered(earlier)
      and approval <= latest_request(earlier, line.first_requested).units(measure)
  }
}

// The totals by which `record` decides are the ones that the spec means.
pub proof fn totals_are_right(line: Line, invoice_id: Str, measure: Measure) {
  claim line.approved().units(measure)
    == decided_less_withdrawn(line.history, amounts => amounts.units(measure))
  claim line.billed().units(measure)
    == invoiced_less_credited(line.history, amounts => amounts.units(measure))
  claim if line.billed_by(invoice_id) returns billed {
    billed.units(measure) == left_on_invoice(line.history, invoice_id, measure)
  }

  adds_up(line.history, measure, amounts => amounts.units(measure))
  invoice_adds_up(line.history, invoice_id, measure)
}

// Until a line is first answered or revised, its request stands and nothing is approved.
proof fn starts_unapproved(history: [Entry], first: Amounts) {
  claim latest_revision(history) >= 0
  claim if is_unanswered(history) and latest_revision(history) == 0 {
    latest_request(history, first) == first and every measure: Measure {
      decided_less_withdrawn(history, amounts => amounts.units(measure)) <= 0
    }
  }

  if not history.is_empty() { starts_unapproved(history[..history.size - 1], first) }
}

// An approval is never more than one entry gave, so it fits in an Amounts, as does what's billed.
proof fn totals_fit_in_amounts(history: [Entry]) {
  claim every measure: Measure {
    standing(history).sum(entry => entry.approves(measure))
      <= Amounts { hours: 10_000, parts: 100_000, money: 100_000_000 }.units(measure)
  }
}

pub proof fn no_invoice_is_over_credited(line: Line, invoice_id: Str, measure: Measure) {
  claim left_on_invoice(line.history, invoice_id, measure) >= 0

  invoice_adds_up(line.history, invoice_id, measure)
}

spec fn left_on_invoice(history: [Entry], invoice_id: Str, measure: Measure) -> Int {
  history.sum(entry => if entry.action is :invoiced(id) and id == invoice_id {
    entry.amounts.units(measure)
  } else {
    0
  })
    - history.sum(entry => if entry.action is :credited(id) and id == invoice_id {
      entry.amounts.units(measure)
    } else {
      0
    })
}

proof fn invoice_adds_up(history: [Entry], invoice_id: Str, measure: Measure) {
  claim history.sum(entry => entry.bills_on(invoice_id, measure))
    == left_on_invoice(history, invoice_id, measure)

  if not history.is_empty() {
    invoice_adds_up(history[..history.size - 1], invoice_id, measure)
  }
}

spec fn is_covered(history: [Entry], size: fn(Amounts) -> Int) -> Bool {
  invoiced_less_credited(history, size) <= decided_less_withdrawn(history, size)
}

spec fn invoiced_less_credited(history: [Entry], size: fn(Amounts) -> Int) -> Int {
  history.sum(entry => if entry.action is :invoiced(_) { size(entry.amounts) } else { 0 })
    - history.sum(entry => if entry.action is :credited(_) { size(entry.amounts) } else { 0 })
}

// What the latest approval or reduction gave, less what has been withdrawn since.
pub spec fn decided_less_withdrawn(history: [Entry], size: fn(Amounts) -> Int) -> Int {
  last = history.last() else return 0
  if last.action is :approved | :reduced { return size(last.amounts) }
  decided_less_withdrawn(history[..history.size - 1], size)
    - if last.action is :withdrawn { size(last.amounts) } else { 0 }
}

proof fn all_totals_add_up(history: [Entry]) {
  claim every measure: Measure {
    history.sum(entry => entry.bills(measure))
        == invoiced_less_credited(history, amounts => amounts.units(measure))
      and standing(history).sum(entry => entry.approves(measure))
        == decided_less_withdrawn(history, amounts => amounts.units(measure))
  }

  claim every id: Text, measure: Measure {
    history.sum(entry => entry.bills_on(id, measure)) == left_on_invoice(history, id, measure)
  }
}

proof fn adds_up(history: [Entry], measure: Measure, size: fn(Amounts) -> Int) {
  require every entry in history { size(entry.amounts) == entry.amounts.units(measure) }
  claim history.sum(entry => entry.bills(measure)) == invoiced_less_credited(history, size)
  claim standing(history).sum(entry => entry.approves(measure))
    == decided_less_withdrawn(history, size)

  if not history.is_empty() { adds_up(history[..history.size - 1], measure, size) }
}

// If no invoice is over-credited, then nor is the line. This takes away one invoice at a time.
proof fn total_is_not_negative(history: [Entry], measure: Measure) {
  require every credit in history {
    if credit.action is :credited(id) { history.sum(entry => entry.bills_on(id, measure)) >= 0 }
  }

  claim history.sum(entry => entry.bills(measure)) >= 0
  decreases history.size

  if history.first_where(entry => entry.action is :credited(_)) is some(credit)
      and credit.action is :credited(id) {
    splits_by_invoice(history, id, measure)
    total_is_not_negative(without_invoice(history, id), measure)
  }
}

spec fn without_invoice(history: [Entry], id: Str) -> [Entry] {
  history.filter(entry => not (entry.action is :invoiced(other) | :credited(other) and other == id))
}

// Taking one invoice away takes its share of the total, and leaves the other invoices as they were.
proof fn splits_by_invoice(history: [Entry], id: Str, measure: Measure) {
  spec rest = without_invoice(history, id)
  claim history.sum(entry => entry.bills(measure))
    == history.sum(entry => entry.bills_on(id, measure)) + rest.sum(entry => entry.bills(measure))
  claim every other: Text {
    if other != id {
      rest.sum(entry => entry.bills_on(other, measure))
        == history.sum(entry => entry.bills_on(other, measure))
    }
  }

  if not history.is_empty() { splits_by_invoice(history[..history.size - 1], id, measure) }
}

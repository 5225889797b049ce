// One line of a supplement, and all that has happened to it. No total is stored: each is added up
// from the history, so the two can't disagree.
import server/store
import ./amounts { Amounts, Measure, nothing }
import ./fields { Label, Note, Stamp }

pub type Action =
  | approved
  | reduced
  | rejected
  | withdrawn
  | invoiced(invoice_id: Text)
  | credited(invoice_id: Text)

pub fn Action.is_decision(self) -> Bool { self is :approved | :reduced | :rejected }

pub data Entry { action: Action, amounts: Amounts, note: Note, stamp: Stamp }

// How far an entry moves what's approved.
fn Entry.approves(self, measure: Measure) -> Int {
  match @action {
    :approved | :reduced => @amounts.units(measure)
    :withdrawn => -@amounts.units(measure)
    :rejected | :invoiced(_) | :credited(_) => 0
  }
}

// How far an entry moves what's billed.
fn Entry.bills(self, measure: Measure) -> Int {
  match @action {
    :invoiced(_) => @amounts.units(measure)
    :credited(_) => -@amounts.units(measure)
    :approved | :reduced | :rejected | :withdrawn => 0
  }
}

// The same, counting only one invoice and its credits.
fn Entry.bills_on(self, invoice_id: Str, measure: Measure) -> Int {
  if @action is :invoiced(id) | :credited(id) and id == invoice_id { @bills(measure) } else { 0 }
}

// Whether this is a reversal that takes all that the earlier entries left.
pub fn Entry.is_closing(self, earlier: [Entry]) -> Bool {
  claim result == closes(self, earlier)

  proof all_totals_add_up(earlier)
  match @action {
    :withdrawn => Measure.all.all(measure => {
      @amounts.units(measure)
        == earlier.sum(entry => entry.approves(measure))
          - earlier.sum(entry => entry.bills(measure))
    })
    :credited(id) => Measure.all.all(measure => {
      @amounts.units(measure) == earlier.sum(entry => entry.bills_on(id, measure))
    })
    :approved | :reduced | :rejected | :invoiced(_) => false
  }
}

// The bound keeps the sums from overflowing, and no line reaches it. The quotas in rules.stet allow
// a decision and 300 more entries. Beyond those, each invoice can have one closing credit, and a
// closing withdrawal can only be repeated once a credit has freed more. That makes 602 at most.
pub type History = List<Entry> where it.size <= 1_000

pub type Line {
  pub readonly description: Label,
  pub readonly requested: Amounts,
  pub readonly history: History,
}
  // No more is billed than is approved, and no more is approved than was asked for.
  claim every measure in Measure.all {
    0
      <= @history.sum(entry => entry.bills(measure))
      <= @history.sum(entry => entry.approves(measure))
      <= @requested.units(measure)
  }
  // No invoice is credited for more than it charged.
  claim every credit in @history {
    if credit.action is :credited(invoice_id) {
      every measure in Measure.all {
        @history.sum(entry => entry.bills_on(invoice_id, measure)) >= 0
      }
    }
  }
  // A history starts with the line's decision, and has no other.
  claim every i, entry in @history { entry.action.is_decision() == (i == 0) }

pub Line is store.Row
pub Line is Equal

pub fn Line.new(description: Label, requested: Amounts) -> Line {
  Line { description, requested, history: [] }
}

// What's approved now.
pub fn Line.approved(self) -> Amounts {
  Amounts.from_units(measure => @history.sum(entry => entry.approves(measure)))
}

// What's billed now, after credits.
pub fn Line.billed(self) -> Amounts {
  Amounts.from_units(measure => @history.sum(entry => entry.bills(measure)))
}

// What's approved and not billed.
pub fn Line.available(self) -> Amounts {
  (approved, billed) = (@approved(), @billed())
  Amounts.from_units(measure => approved.units(measure) - billed.units(measure))
}

// What one invoice charged to this line.
pub fn Line.charged_by(self, invoice_id: Str) -> Amounts? {
  @history.first_where(entry => entry.action is :invoiced(id) and id == invoice_id)?.amounts
}

// What one invoice still bills on this line, after its credits.
pub fn Line.billed_by(self, invoice_id: Str) -> Amounts {
  Amounts.from_units(measure => @history.sum(entry => entry.bills_on(invoice_id, measure)))
}

pub type Refusal =
  | already_decided
  | wrong_amounts
  | exceeds_approval
  | uncovers_billing
  | exceeds_invoice

// Returns why the history doesn't allow this entry next, or none if it does.
fn Line.refusal(self, entry: Entry) -> Refusal? {
  amounts = entry.amounts
  match entry.action {
    :approved => @decision_refusal(amounts == @requested)
    :reduced => @decision_refusal(amounts.fits_in(@requested) and amounts != @requested)
    :rejected => @decision_refusal(amounts == nothing)
    :withdrawn if not amounts.fits_in(@approved()) => :exceeds_approval
    :withdrawn => if amounts.fits_in(@available()) { none } else { :uncovers_billing }
    :invoiced(_) => if amounts.fits_in(@available()) { none } else { :exceeds_approval }
    :credited(id) => if amounts.fits_in(@billed_by(id)) { none } else { :exceeds_invoice }
  }
}

fn Line.decision_refusal(self, has_right_amounts: Bool) -> Refusal? {
  if not @history.is_empty() {
    :already_decided
  } else if has_right_amounts {
    none
  } else {
    :wrong_amounts
  }
}

// This is the only way that a line changes.
pub fn Line.record(edit self, entry: Entry) {
  // An empty invoice or reversal would fit an undecided line, and take its decision's place.
  proved require if @history.is_empty() { entry.action.is_decision() or entry.amounts != nothing }

  claim @description == old @description and @requested == old @requested
  claim @history == if succeeds { old @history + [entry] } else { old @history }
  claim succeeds == (old self).allows(entry)

  // After a decision, what's approved is just its amounts.
  claim if entry.action.is_decision() and succeeds {
    every measure: Measure {
      decided_less_withdrawn(@history, amounts => amounts.units(measure))
        == entry.amounts.units(measure)
    }
  }

  proof all_totals_add_up(@history)
  if @refusal(entry) is some(reason) { fail reason }
  @history.push(entry)
  prove every measure in Measure.all { @history.sum(each => each.bills(measure)) >= 0 } by {
    total_is_not_negative(@history, measure)
  }
}

// Which entries a line accepts, in the spec's terms. It shares no arithmetic with `refusal`.
pub spec fn Line.allows(self, entry: Entry) -> Bool {
  match entry.action {
    :approved | :reduced | :rejected => @history.is_empty() and suits_verdict(entry, @requested)
    :invoiced(_) | :withdrawn => @has_room_for(entry.amounts)

    // Its invoice has to still bill that much.
    :credited(id) => every measure: Measure {
      entry.amounts.units(measure) <= left_on_invoice(@history, id, measure)
    }
  }
}

// All that's billed would stay covered if this much more were billed, or this much less approved.
pub spec fn Line.has_room_for(self, more: Amounts) -> Bool {
  opaque
  every measure: Measure {
    invoiced_less_credited(@history, amounts => amounts.units(measure)) + more.units(measure)
      <= decided_less_withdrawn(@history, amounts => amounts.units(measure))
  }
}

// A closing reversal takes all that's left, in every measure: a withdrawal of all that's available,
// or a credit of all that its invoice still bills.
pub spec fn closes(entry: Entry, earlier: [Entry]) -> Bool {
  match entry.action {
    :withdrawn => every measure: Measure {
      invoiced_less_credited(earlier, amounts => amounts.units(measure))
          + entry.amounts.units(measure)
        == decided_less_withdrawn(earlier, amounts => amounts.units(measure))
    }
    :credited(id) => every measure: Measure {
      entry.amounts.units(measure) == left_on_invoice(earlier, id, measure)
    }
    :approved | :reduced | :rejected | :invoiced(_) => false
  }
}

// An approval gives what was requested, and a rejection nothing. A reduction lowers at least one
// measure, and raises none.
spec fn suits_verdict(decision: Entry, requested: Amounts) -> Bool {
  Amounts { hours, parts, money } = decision.amounts
  match decision.action {
    :approved => hours == requested.hours and parts == requested.parts and money == requested.money
    :reduced => hours <= requested.hours
      and parts <= requested.parts
      and money <= requested.money
      and (hours < requested.hours or parts < requested.parts or money < requested.money)
    :rejected => hours == 0 and parts == 0 and money == 0
    :withdrawn | :invoiced(_) | :credited(_) => false
  }
}

// ## Proofs

// The spec's main rule in its own words. It shares no arithmetic with the code above, so it would
// catch an entry that was counted on the wrong side, or with the wrong sign.
pub proof fn billing_is_covered(line: Line) {
  claim is_covered(line.history, amounts => amounts.hours.units) by {
    adds_up(line.history, :hours, amounts => amounts.hours.units)
  }

  claim is_covered(line.history, amounts => amounts.parts) by {
    adds_up(line.history, :parts, amounts => amounts.parts)
  }

  claim is_covered(line.history, amounts => amounts.money.units) by {
    adds_up(line.history, :money, amounts => amounts.money.units)
  }
}

// The totals by which `record` decides are the ones that the spec means.
pub proof fn totals_are_right(line: Line, invoice_id: Str, measure: Measure) {
  claim line.approved().units(measure)
    == decided_less_withdrawn(line.history, amounts => amounts.units(measure))
  claim line.billed().units(measure)
    == invoiced_less_credited(line.history, amounts => amounts.units(measure))
  claim if line.billed_by(invoice_id) returns billed {
    billed.units(measure) == left_on_invoice(line.history, invoice_id, measure)
  }

  adds_up(line.history, measure, amounts => amounts.units(measure))
  invoice_adds_up(line.history, invoice_id, measure)
}

pub proof fn no_invoice_is_over_credited(line: Line, invoice_id: Str, measure: Measure) {
  claim left_on_invoice(line.history, invoice_id, measure) >= 0

  invoice_adds_up(line.history, invoice_id, measure)
}

spec fn left_on_invoice(history: [Entry], invoice_id: Str, measure: Measure) -> Int {
  history.sum(entry => if entry.action is :invoiced(id) and id == invoice_id {
    entry.amounts.units(measure)
  } else {
    0
  })
    - history.sum(entry => if entry.action is :credited(id) and id == invoice_id {
      entry.amounts.units(measure)
    } else {
      0
    })
}

proof fn invoice_adds_up(history: [Entry], invoice_id: Str, measure: Measure) {
  claim history.sum(entry => entry.bills_on(invoice_id, measure))
    == left_on_invoice(history, invoice_id, measure)

  if not history.is_empty() {
    invoice_adds_up(history[..history.size - 1], invoice_id, measure)
  }
}

spec fn is_covered(history: [Entry], size: fn(Amounts) -> Int) -> Bool {
  invoiced_less_credited(history, size) <= decided_less_withdrawn(history, size)
}

spec fn invoiced_less_credited(history: [Entry], size: fn(Amounts) -> Int) -> Int {
  history.sum(entry => if entry.action is :invoiced(_) { size(entry.amounts) } else { 0 })
    - history.sum(entry => if entry.action is :credited(_) { size(entry.amounts) } else { 0 })
}

spec fn decided_less_withdrawn(history: [Entry], size: fn(Amounts) -> Int) -> Int {
  history.sum(entry => if entry.action is :approved | :reduced { size(entry.amounts) } else { 0 })
    - history.sum(entry => if entry.action is :withdrawn { size(entry.amounts) } else { 0 })
}

proof fn all_totals_add_up(history: [Entry]) {
  claim every measure: Measure {
    history.sum(entry => entry.bills(measure))
        == invoiced_less_credited(history, amounts => amounts.units(measure))
      and history.sum(entry => entry.approves(measure))
        == decided_less_withdrawn(history, amounts => amounts.units(measure))
  }

  claim every id: Text, measure: Measure {
    history.sum(entry => entry.bills_on(id, measure)) == left_on_invoice(history, id, measure)
  }
}

proof fn adds_up(history: [Entry], measure: Measure, size: fn(Amounts) -> Int) {
  require every entry in history { size(entry.amounts) == entry.amounts.units(measure) }
  claim history.sum(entry => entry.bills(measure)) == invoiced_less_credited(history, size)
  claim history.sum(entry => entry.approves(measure)) == decided_less_withdrawn(history, size)

  if not history.is_empty() { adds_up(history[..history.size - 1], measure, size) }
}

// If no invoice is over-credited, then nor is the line. This takes away one invoice at a time.
proof fn total_is_not_negative(history: [Entry], measure: Measure) {
  require every credit in history {
    if credit.action is :credited(id) { history.sum(entry => entry.bills_on(id, measure)) >= 0 }
  }

  claim history.sum(entry => entry.bills(measure)) >= 0
  decreases history.size

  if history.first_where(entry => entry.action is :credited(_)) is some(credit)
      and credit.action is :credited(id) {
    splits_by_invoice(history, id, measure)
    total_is_not_negative(without_invoice(history, id), measure)
  }
}

spec fn without_invoice(history: [Entry], id: Str) -> [Entry] {
  history.filter(entry => not (entry.action is :invoiced(other) | :credited(other) and other == id))
}

// Taking one invoice away takes its share of the total, and leaves the other invoices as they were.
proof fn splits_by_invoice(history: [Entry], id: Str, measure: Measure) {
  spec rest = without_invoice(history, id)
  claim history.sum(entry => entry.bills(measure))
    == history.sum(entry => entry.bills_on(id, measure)) + rest.sum(entry => entry.bills(measure))
  claim every other: Text {
    if other != id {
      rest.sum(entry => entry.bills_on(other, measure))
        == history.sum(entry => entry.bills_on(other, measure))
    }
  }

  if not history.is_empty() { splits_by_invoice(history[..history.size - 1], id, measure) }
}

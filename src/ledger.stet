// One line of a supplement, and all that has happened to it. No total is stored: each is added up
// from the history, so the two can't disagree.
import server/store
import ./amounts { Amounts, Measure, nothing }
import ./fields { Label, Note, Stamp }

pub type Action = approved | reduced | rejected | withdrawn | invoiced(invoice_id: Text)

pub data Entry { action: Action, amounts: Amounts, note: Note, stamp: Stamp }

// How far an entry moves what's approved.
fn Entry.approves(self, measure: Measure) -> Int {
  match @action {
    :approved | :reduced => @amounts.units(measure)
    :withdrawn => -@amounts.units(measure)
    :rejected | :invoiced(_) => 0
  }
}

// How far an entry moves what's billed.
fn Entry.bills(self, measure: Measure) -> Int {
  match @action {
    :invoiced(_) => @amounts.units(measure)
    :approved | :reduced | :rejected | :withdrawn => 0
  }
}

// The bound keeps the sums from overflowing. The quotas in rules.stet stop a line well short of it.
pub type History = List<Entry> where it.size <= 1_000

pub type Line {
  pub readonly description: Label,
  pub readonly requested: Amounts,
  pub readonly history: History,
}
  // No more is billed than is approved, and no more is approved than was asked for.
  claim every measure in Measure.all {
    0
      <= @history.sum(entry => entry.bills(measure))
      <= @history.sum(entry => entry.approves(measure))
      <= @requested.units(measure)
  }

pub Line is store.Row
pub Line is Equal

pub fn Line.new(description: Label, requested: Amounts) -> Line {
  Line { description, requested, history: [] }
}

// What's approved now.
pub fn Line.approved(self) -> Amounts {
  Amounts.from_units(measure => @history.sum(entry => entry.approves(measure)))
}

// What's billed now.
pub fn Line.billed(self) -> Amounts {
  Amounts.from_units(measure => @history.sum(entry => entry.bills(measure)))
}

// What's approved and not billed.
pub fn Line.available(self) -> Amounts {
  (approved, billed) = (@approved(), @billed())
  Amounts.from_units(measure => approved.units(measure) - billed.units(measure))
}

// What one invoice charged to this line.
pub fn Line.charged_by(self, invoice_id: Str) -> Amounts? {
  @history.first_where(entry => entry.action is :invoiced(id) and id == invoice_id)?.amounts
}

pub type Refusal = already_decided | wrong_amounts | exceeds_approval | uncovers_billing

// Returns why the history doesn't allow this entry next, or none if it does.
fn Line.refusal(self, entry: Entry) -> Refusal? {
  amounts = entry.amounts
  match entry.action {
    :approved => @decision_refusal(amounts == @requested)
    :reduced => @decision_refusal(amounts.fits_in(@requested) and amounts != @requested)
    :rejected => @decision_refusal(amounts == nothing)
    :withdrawn if not amounts.fits_in(@approved()) => :exceeds_approval
    :withdrawn => if amounts.fits_in(@available()) { none } else { :uncovers_billing }
    :invoiced(_) => if amounts.fits_in(@available()) { none } else { :exceeds_approval }
  }
}

fn Line.decision_refusal(self, has_right_amounts: Bool) -> Refusal? {
  if not @history.is_empty() {
    :already_decided
  } else if has_right_amounts {
    none
  } else {
    :wrong_amounts
  }
}

// This is the only way that a line changes.
pub fn Line.record(edit self, entry: Entry) {
  claim @description == old @description and @requested == old @requested
  claim @history == if succeeds { old @history + [entry] } else { old @history }

  // A line is decided once.
  claim if entry.action is :approved | :reduced | :rejected and succeeds {
    (old @history).is_empty()
  }

  // An invoice or a withdrawal is accepted exactly when it leaves all that's billed covered.
  claim if entry.action is :invoiced(_) | :withdrawn {
    succeeds == every measure: Measure {
      (old self).billed().units(measure) + entry.amounts.units(measure)
        <= (old self).approved().units(measure)
    }
  }

  if @refusal(entry) is some(reason) { fail reason }
  @history.push(entry)
}

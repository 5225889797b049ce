// What's proved of every line, and the terms that those results and ledger.stet's claims are stated
// in. The terms share no arithmetic with the code, so they'd catch an entry that was counted on the
// wrong side, or with the wrong sign. A call under a claim only names a step in lemmas.stet, and
// can be skipped in reading.
part of ledger

// ## Results

// The spec's main rule: no more hours, parts or money are billed than are approved.
pub proof fn billing_is_covered(line: Line) {
  claim is_billed_within_approval(line.history, amounts => amounts.hours.units) by {
    line_sums_match_spec(line.history, :hours, amounts => amounts.hours.units)
  }

  claim is_billed_within_approval(line.history, amounts => amounts.parts) by {
    line_sums_match_spec(line.history, :parts, amounts => amounts.parts)
  }

  claim is_billed_within_approval(line.history, amounts => amounts.money.units) by {
    line_sums_match_spec(line.history, :money, amounts => amounts.money.units)
  }
}

// No invoice is credited for more than it charged to the line.
pub proof fn no_invoice_is_over_credited(line: Line, invoice_id: Str, measure: Measure) {
  claim left_on_invoice(line.history, invoice_id, measure) >= 0

  invoice_sum_matches_spec(line.history, invoice_id, measure)
}

// Wherever an approval has risen, that entry is a decision which names the request that was pending
// then, and it gives no more than that asked for. state/rules.stet says who may add a decision.
pub proof fn approval_rises_only_by_a_decision(line: Line, at: Size, measure: Measure) {
  require at < line.history.size

  spec earlier = line.history[..at]
  spec approval = decided_less_withdrawn(line.history[..at + 1], amounts => amounts.units(measure))
  claim if approval > decided_less_withdrawn(earlier, amounts => amounts.units(measure)) {
    line.history[at].action is :approved | :reduced
      and line.history[at].revision == latest_revision(earlier)
      and is_unanswered(earlier)
      and approval <= latest_request(earlier, line.first_requested).units(measure)
  }
}

// The totals by which `record` decides are the ones that the spec means.
pub proof fn totals_are_right(line: Line, invoice_id: Str, measure: Measure) {
  claim line.approved().units(measure)
    == decided_less_withdrawn(line.history, amounts => amounts.units(measure))
  claim line.billed().units(measure)
    == invoiced_less_credited(line.history, amounts => amounts.units(measure))
  claim if line.billed_by(invoice_id) returns billed {
    billed.units(measure) == left_on_invoice(line.history, invoice_id, measure)
  }

  line_sums_match_spec(line.history, measure, amounts => amounts.units(measure))
  invoice_sum_matches_spec(line.history, invoice_id, measure)
}

// ## What's billed and approved

spec fn is_billed_within_approval(history: [Entry], size: fn(Amounts) -> Int) -> Bool {
  invoiced_less_credited(history, size) <= decided_less_withdrawn(history, size)
}

// `size` picks the measure that's added up.
spec fn invoiced_less_credited(history: [Entry], size: fn(Amounts) -> Int) -> Int {
  history.sum(entry => if entry.action is :invoiced(_) { size(entry.amounts) } else { 0 })
    - history.sum(entry => if entry.action is :credited(_) { size(entry.amounts) } else { 0 })
}

// What the latest approval or reduction gave, less what has been withdrawn since.
pub spec fn decided_less_withdrawn(history: [Entry], size: fn(Amounts) -> Int) -> Int {
  last = history.last() else return 0
  if last.action is :approved | :reduced { return size(last.amounts) }
  decided_less_withdrawn(history[..history.size - 1], size)
    - if last.action is :withdrawn { size(last.amounts) } else { 0 }
}

// What one invoice charged to the line, less its own credits.
spec fn left_on_invoice(history: [Entry], invoice_id: Str, measure: Measure) -> Int {
  history.sum(entry => if entry.action is :invoiced(id) and id == invoice_id {
    entry.amounts.units(measure)
  } else {
    0
  })
    - history.sum(entry => if entry.action is :credited(id) and id == invoice_id {
      entry.amounts.units(measure)
    } else {
      0
    })
}

// This is all that's approved and not billed, in every measure.
pub spec fn is_all_available(taken: Amounts, history: [Entry]) -> Bool {
  every measure: Measure {
    invoiced_less_credited(history, amounts => amounts.units(measure)) + taken.units(measure)
      == decided_less_withdrawn(history, amounts => amounts.units(measure))
  }
}

// A closing reversal takes all that's left, in every measure: a withdrawal of all that's available,
// or a credit of all that its invoice still bills.
pub spec fn closes(entry: Entry, earlier: [Entry]) -> Bool {
  match entry.action {
    :withdrawn => is_all_available(entry.amounts, earlier)
    :credited(id) => every measure: Measure {
      entry.amounts.units(measure) == left_on_invoice(earlier, id, measure)
    }
    :approved | :reduced | :rejected | :invoiced(_) | :revised | :cancelled => false
  }
}

// ## Requests

pub spec fn latest_revision(history: [Entry]) -> Int {
  last = history.last() else return 0
  latest_revision(history[..history.size - 1]) + if last.action is :revised { 1 } else { 0 }
}

pub spec fn latest_request(history: [Entry], first: Amounts) -> Amounts {
  last = history.last() else return first
  if last.action is :revised { return last.amounts }
  latest_request(history[..history.size - 1], first)
}

// A line is pending when it's filed or revised, and until it's answered.
pub spec fn is_unanswered(history: [Entry]) -> Bool {
  last = history.last() else return true
  match last.action {
    :revised => true
    :approved | :reduced | :rejected | :cancelled => false
    :withdrawn | :invoiced(_) | :credited(_) => is_unanswered(history[..history.size - 1])
  }
}

// ## Which entries a line accepts

// `Line.record` accepts exactly these entries.
pub spec fn Line.allows(self, entry: Entry) -> Bool {
  match entry.action {
    :approved | :reduced => @is_answered_by(entry) and @would_be_covered_by(entry.amounts)
    :rejected | :cancelled => @is_answered_by(entry)
    :revised =>
      entry.revision == latest_revision(@history) + 1 and @would_be_covered_by(entry.amounts)
    :invoiced(_) | :withdrawn => @has_room_for(entry.amounts)

    // Its invoice has to still bill that much.
    :credited(id) => every measure: Measure {
      entry.amounts.units(measure) <= left_on_invoice(@history, id, measure)
    }
  }
}

// The answer names the latest request, which is pending, and its amounts suit that request.
spec fn Line.is_answered_by(self, answer: Entry) -> Bool {
  answer.revision == latest_revision(@history)
    and is_unanswered(@history)
    and suits_verdict(answer, latest_request(@history, @first_requested))
}

// An approval gives what was requested, and a rejection or a cancellation nothing. A reduction
// lowers at least one measure, and raises none.
spec fn suits_verdict(decision: Entry, requested: Amounts) -> Bool {
  Amounts { hours, parts, money } = decision.amounts
  match decision.action {
    :approved => hours == requested.hours and parts == requested.parts and money == requested.money
    :reduced => hours <= requested.hours
      and parts <= requested.parts
      and money <= requested.money
      and (hours < requested.hours or parts < requested.parts or money < requested.money)
    :rejected | :cancelled => hours == 0 and parts == 0 and money == 0
    :withdrawn | :invoiced(_) | :credited(_) | :revised => false
  }
}

// All that's billed would be covered if just this much were approved.
spec fn Line.would_be_covered_by(self, approval: Amounts) -> Bool {
  every measure: Measure {
    invoiced_less_credited(@history, amounts => amounts.units(measure)) <= approval.units(measure)
  }
}

// All that's billed would stay covered if this much more were billed, or this much less approved.
pub spec fn Line.has_room_for(self, more: Amounts) -> Bool {
  opaque
  every measure: Measure {
    invoiced_less_credited(@history, amounts => amounts.units(measure)) + more.units(measure)
      <= decided_less_withdrawn(@history, amounts => amounts.units(measure))
  }
}

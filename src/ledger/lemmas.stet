// The steps by which the claims in ledger.stet and promises.stet are proved. None of them is a
// promise, so they may change as those proofs need.
part of ledger

// ## The code's sums are the spec's totals

// This covers every measure and invoice at once, for the code's own claims.
proof fn all_sums_match_spec(history: [Entry]) {
  claim every measure: Measure {
    history.sum(entry => entry.bills(measure))
        == invoiced_less_credited(history, amounts => amounts.units(measure))
      and standing(history).sum(entry => entry.approves(measure))
        == decided_less_withdrawn(history, amounts => amounts.units(measure))
  }

  claim every id: Text, measure: Measure {
    history.sum(entry => entry.bills_on(id, measure)) == left_on_invoice(history, id, measure)
  }
}

// This covers one measure, however `size` reads it.
proof fn line_sums_match_spec(history: [Entry], measure: Measure, size: fn(Amounts) -> Int) {
  require every entry in history { size(entry.amounts) == entry.amounts.units(measure) }
  claim history.sum(entry => entry.bills(measure)) == invoiced_less_credited(history, size)
  claim standing(history).sum(entry => entry.approves(measure))
    == decided_less_withdrawn(history, size)

  if not history.is_empty() {
    line_sums_match_spec(history[..history.size - 1], measure, size)
  }
}

// This covers one measure of one invoice.
proof fn invoice_sum_matches_spec(history: [Entry], invoice_id: Str, measure: Measure) {
  claim history.sum(entry => entry.bills_on(invoice_id, measure))
    == left_on_invoice(history, invoice_id, measure)

  if not history.is_empty() {
    invoice_sum_matches_spec(history[..history.size - 1], invoice_id, measure)
  }
}

// ## Bounds on the totals

// Until a line is first answered or revised, its request stands and nothing is approved.
proof fn starts_unapproved(history: [Entry], first: Amounts) {
  claim latest_revision(history) >= 0
  claim if is_unanswered(history) and latest_revision(history) == 0 {
    latest_request(history, first) == first and every measure: Measure {
      decided_less_withdrawn(history, amounts => amounts.units(measure)) <= 0
    }
  }

  if not history.is_empty() { starts_unapproved(history[..history.size - 1], first) }
}

// An approval is never more than one entry gave, so it fits in an Amounts, as does what's billed.
proof fn totals_fit_in_amounts(history: [Entry]) {
  claim every measure: Measure {
    standing(history).sum(entry => entry.approves(measure))
      <= Amounts { hours: 10_000, parts: 100_000, money: 100_000_000 }.units(measure)
  }
}

// If no invoice is over-credited, then nor is the line. This takes away one invoice at a time.
proof fn total_is_not_negative(history: [Entry], measure: Measure) {
  require every credit in history {
    if credit.action is :credited(id) { history.sum(entry => entry.bills_on(id, measure)) >= 0 }
  }

  claim history.sum(entry => entry.bills(measure)) >= 0
  decreases history.size

  if history.first_where(entry => entry.action is :credited(_)) is some(credit)
      and credit.action is :credited(id) {
    splits_by_invoice(history, id, measure)
    total_is_not_negative(without_invoice(history, id), measure)
  }
}

spec fn without_invoice(history: [Entry], id: Str) -> [Entry] {
  history.filter(entry => not (entry.action is :invoiced(other) | :credited(other) and other == id))
}

// Taking one invoice away takes its share of the total, and leaves the other invoices as they were.
proof fn splits_by_invoice(history: [Entry], id: Str, measure: Measure) {
  spec rest = without_invoice(history, id)
  claim history.sum(entry => entry.bills(measure))
    == history.sum(entry => entry.bills_on(id, measure)) + rest.sum(entry => entry.bills(measure))
  claim every other: Text {
    if other != id {
      rest.sum(entry => entry.bills_on(other, measure))
        == history.sum(entry => entry.bills_on(other, measure))
    }
  }

  if not history.is_empty() { splits_by_invoice(history[..history.size - 1], id, measure) }
}

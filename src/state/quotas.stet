// How much one shop, repair or line may hold. A request may break these rules, and then gets 409
// with the message. Each kind of entry has its own quota, so that a shop can't fill a line to block
// a withdrawal. Raising one may need a larger bound on `ledger.History`.
part of state

fn guard_quotas(before: State, after: State, edit tx: Tx) {
  // No quota refuses a decision, a cancellation or a closing reversal, whatever the line and its
  // repair already hold.
  claim every key: (Text, Text) {
    if after.only_answered_or_closed(before, key) { identical(tx.broken_rule, old tx.broken_rule) }
  }

  // Nor does one refuse a supplement's approval.
  claim if after.only_gained_approvals(before) { identical(tx.broken_rule, old tx.broken_rule) }

  // However a line's first 100 invoices were split, the rest of its approval can still be billed.
  claim if after.only_charged_within_quota(before) { identical(tx.broken_rule, old tx.broken_rule) }

  State { repairs, lines, .. } = after
  repairs_fit = repairs.all_new_values(
    before.repairs,
    repair => repair.shop_id,
    shop_id => repairs.count_by(it => it.company, shop_id) <= 100_000,
  )
  tx.guard_rule("quota of repairs", repairs_fit, message: "A shop can have 100,000 repairs.")

  lines_fit = lines.all_changes(before.lines, (key, was, _) => {
    was is not none or lines.count_under(key.0) <= 1_000
  })

  tx.guard_rule("quota of lines", lines_fit, message: "A repair can have 1,000 lines.")

  invoices_fit = lines.all_changes(before.lines, (_, was, now) => fits_invoice_quota(was, now))
  tx.guard_rule(
    "quota of invoices",
    invoices_fit,
    message: "A line can be on 100 invoices, and one more that bills all that's available.",
  )

  credits_fit = lines.all_changes(
    before.lines,
    (_, was, now) => fits_quota(was, now, 100, action => action is :credited(_)),
  )
  tx.guard_rule("quota of credits", credits_fit, message: "A line can have 100 credits.")

  revisions_fit = lines.all_changes(
    before.lines,
    (_, was, now) => fits_quota(was, now, 20, action => action is :revised),
  )
  tx.guard_rule("quota of revisions", revisions_fit, message: "A line can have 20 revisions.")

  withdrawals_fit = lines.all_changes(
    before.lines,
    (_, was, now) => fits_quota(was, now, 100, action => action is :withdrawn),
  )
  tx.guard_rule(
    "quota of withdrawals",
    withdrawals_fit,
    message: "A line can have 100 withdrawals.",
  )
}

// Whether each new entry of this kind has fewer than `quota` of its kind before it, or is let past.
// Older entries aren't judged, since those that were let past can take a line over its quota.
fn fits_quota(was: Line?, now: Line?, quota: Int, is_counted: fn(Action) -> Bool) -> Bool {
  history = now?.history else return true
  kept = was?.history.size else 0
  every i in kept..history.size {
    if is_counted(history[i].action) {
      used = history[..i].count(entry => is_counted(entry.action))
      used < quota or is_let_past(history[i], history[..i], is_first_over: used == quota)
    } else {
      true
    }
  }
}

// Any closing reversal is let past its quota, but only one invoice, which has to bill all the rest.
fn is_let_past(entry: Entry, earlier: [Entry], is_first_over: Bool) -> Bool {
  if entry.action is :invoiced(_) {
    is_first_over and entry.takes_all_available(earlier)
  } else {
    entry.is_closing(earlier)
  }
}

// This has a function of its own so that it can claim just which charges it refuses.
fn fits_invoice_quota(was: Line?, now: Line?) -> Bool {
  claim if was is some(earlier)
      and now is some(line)
      and line.history.last() is some(entry)
      and line.history == earlier.history + [entry] {
    result == (entry.action is not :invoiced(_) or is_within_invoice_quota(entry, earlier.history))
  }

  fits_quota(was, now, 100, action => action is :invoiced(_))
}

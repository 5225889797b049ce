// The rules that every change has to follow, whichever route makes it. Each is tested before the
// change is saved, and each with a `proved require` is also proved for every route.
part of state

pub State is saved_state.Stored {
  // A token may be revoked between a request's sign-in and its change.
  fn check_caller(self, user: saved_state.AppUser, _now: Moment) {
    hash = user.key_hash else return
    if @user_with_token(hash) is none { fail token_revoked() }
  }

  fn rules(before: State, after: State, edit tx: Tx) {
    // A new table won't compile until it's listed here. Give it a function like those below.
    State {
      companies: _,
      users: _,
      repairs: _,
      supplements: _,
      lines: _,
      waiting: _,
      invoices: _,
      daily_items: _,
    } = after

    guard_companies(before, after, edit tx)
    guard_users(before, after, edit tx)
    guard_repairs(before, after, edit tx)
    guard_supplements(before, after, edit tx)
    guard_lines(before, after, edit tx)
    guard_invoices(before, after, edit tx)
    guard_daily_items(before, after, edit tx)
    pending_is_listed = guard_waiting(before, after, edit tx)

    // This has to be here, since `rules` only passes its helpers' proofs on to the routes if it has
    // one of its own. The `if` leaves out state.tests, which breaks rules on purpose. It leaves out
    // no route, because package.stet forbids `skip_proof`.
    if not tx.skips_proof {
      proved require if before.lists_just_pending() {
        pending_is_listed and after.lists_just_pending()
      }
    }

    guard_quotas(before, after, edit tx)
  }
}

fn is_signed(signed: Stamp, tx: Tx) -> Bool {
  signed.author_id == tx.user_id and signed.at == tx.now
}

// ## Companies and users

fn guard_companies(before: State, after: State, edit tx: Tx) {
  is_operator = tx.role == operator_role
  companies_are_fixed =
    after.companies.all_changes(before.companies, (_, was, _) => is_operator and was is none)
  tx.guard_rule("only the operator adds a company, and none changes", companies_are_fixed)
}

fn guard_users(before: State, after: State, edit tx: Tx) {
  State { companies, users, .. } = after
  is_operator = tx.role == operator_role
  users_are_fixed = users.all_changes(before.users, (_, was, now) => match (was, now) {
    (none, some(user)) => is_operator and companies.has(user.company_id)
    (some(user), some(edited)) => is_operator and edited == User { ..user, token_hash: none }
    (_, none) => false
  })

  tx.guard_rule("only the operator adds or revokes a user, who is otherwise fixed", users_are_fixed)
}

// ## Repairs

fn guard_repairs(before: State, after: State, edit tx: Tx) {
  repairs_are_fixed = after.repairs.all_changes(before.repairs, (_, was, now) => {
    was is none
      and now is some(repair)
      and is_signed(repair.opened, tx)
      and before.users.get(tx.user_id)?.company_id == repair.shop_id
      and before.companies.get(repair.shop_id)?.side == :shop
      and before.companies.get(repair.insurer_id)?.side == :insurer
  })

  kept_repairs = tx.keeps_rule("a shop opens its own repairs, and none changes", repairs_are_fixed)
  proved require kept_repairs
}

// ## Supplements

fn guard_supplements(before: State, after: State, edit tx: Tx) {
  State { supplements, lines, .. } = after
  supplements_are_fixed = supplements.all_changes(before.supplements, (key, was, now) => {
    was is none
      and now is some(supplement)
      and is_signed(supplement.filed, tx)
      and before.side_in(tx.user_id, key.0) == :shop
  })

  kept_supplements =
    tx.keeps_rule("only the shop files a supplement, and none changes", supplements_are_fixed)
  proved require kept_supplements

  supplements_are_whole = supplements.all_changes(before.supplements, (key, _, now) => {
    supplement = now else return true
    supplement.line_ids.all(id => lines.has((key.0, id)) and not before.lines.has((key.0, id)))
  })

  kept_new_lines = tx.keeps_rule("a supplement's lines are added with it", supplements_are_whole)
  proved require kept_new_lines
}

// ## Lines

fn guard_lines(before: State, after: State, edit tx: Tx) {
  State { lines, .. } = after
  history_only_grows = lines.all_changes(before.lines, (key, was, now) => {
    is_fair_change(was, now, before.side_in(tx.user_id, key.0), tx)
  })

  kept_lines =
    tx.keeps_rule("a line's history only grows, by its author's own side", history_only_grows)
  proved require kept_lines

  lines_have_supplements = lines.all_changes(before.lines, (key, was, _) => {
    was is not none or has_new_supplement(before, after, key)
  })

  kept_listed = tx.keeps_rule("a new line is in a new supplement", lines_have_supplements)
  proved require kept_listed

  charges_have_invoices = lines.all_changes(before.lines, (key, was, now) => {
    line = now else return true
    has_new_invoices(before, after, key, line.history, was?.history.size else 0)
  })

  kept_charges =
    tx.keeps_rule("a line is charged once, by a new invoice that names it", charges_have_invoices)
  proved require kept_charges
}

// Whether someone on this side of a repair may make this change to one of its lines.
fn is_fair_change(was: Line?, now: Line?, side: Side?, tx: Tx) -> Bool {
  line = now else return false
  earlier = was else return side == :shop and line.history.is_empty()
  kept = earlier.history.size
  line.description == earlier.description
    and line.first_requested == earlier.first_requested
    and kept <= line.history.size
    and every i, entry in line.history {
      if i < kept {
        entry == earlier.history[i]
      } else {
        is_signed(entry.stamp, tx) and side == side_for(entry.action)
      }
    }
}

// Whether this change saved a supplement that names the line. A table has `all_changes` but no
// `any_change`, so this asks whether it's false that every changed supplement leaves the line out.
fn has_new_supplement(before: State, after: State, line_key: (Text, Text)) -> Bool {
  not after.supplements.all_changes(before.supplements, (key, _, now) => {
    not (key.0 == line_key.0 and now is some(supplement) and supplement.line_ids.has(line_key.1))
  })
}

// Whether each charge after the first `kept` entries has an invoice of its own, which this change
// added and which names the line.
fn has_new_invoices(
  before: State,
  after: State,
  key: (Text, Text),
  history: [Entry],
  kept: Size,
) -> Bool {
  every i in kept..history.size {
    if history[i].action is :invoiced(id) {
      not before.invoices.has((key.0, id))
        and after.invoices.read((key.0, id), invoice => invoice.line_ids.has(key.1)) == true
        and every j in kept..i { history[j].action != history[i].action }
    } else {
      true
    }
  }
}

// ## Invoices

fn guard_invoices(before: State, after: State, edit tx: Tx) {
  State { invoices, .. } = after
  invoices_are_fixed = invoices.all_changes(before.invoices, (key, was, now) => {
    was is none
      and now is some(invoice)
      and is_signed(invoice.issued, tx)
      and before.side_in(tx.user_id, key.0) == :shop
  })

  kept_invoices =
    tx.keeps_rule("only the shop issues an invoice, and none changes", invoices_are_fixed)
  proved require kept_invoices

  numbers_are_new = invoices.all_changes(before.invoices, (key, _, now) => {
    invoice = now else return true
    invoices.count_by(it => it.number, number_key(key.0, invoice.number)) == 1
  })

  kept_numbers = tx.keeps_rule("a new invoice repeats no number on its repair", numbers_are_new)
  proved require kept_numbers

  invoices_are_whole = invoices.all_changes(before.invoices, (key, _, now) => {
    invoice = now else return true
    invoice.line_ids.all(line_id => after.is_charged((key.0, line_id), key.1))
  })

  kept_whole =
    tx.keeps_rule("an invoice is in the history of each of its lines", invoices_are_whole)
  proved require kept_whole
}

fn State.is_charged(self, key: (Text, Text), invoice_id: Str) -> Bool {
  @lines.read(
    key,
    line => line.history.any(entry => entry.action is :invoiced(id) and id == invoice_id),
  ) == true
}

// ## Daily counts

fn guard_daily_items(before: State, after: State, edit tx: Tx) {
  State { companies, daily_items, .. } = after
  counts_only_rise = daily_items.all_changes(before.daily_items, (key, was, now) => {
    key == before.count_key(tx) and now is some(count) and count > (was else 0)
  })

  kept_counts =
    tx.keeps_rule("a count only rises, by its own company on its own day", counts_only_rise)
  proved require kept_counts

  limit = daily_limit()
  counts_fit = daily_items.all_changes(before.daily_items, (key, _, now) => {
    count = now else return true
    companies.get(key.0) is some(company) and count <= limit.items(company.side)
  })

  tx.guard_rule("no count passes the daily limit", counts_fit)

  counted = daily_items.total_change(before.daily_items, count => count)
  tx.guard_rule("each item is counted", counted == i128(items_added(before, after)))
}

// ## The waiting list

// Returns whether the rule held, for the proof in `rules`.
fn guard_waiting(before: State, after: State, edit tx: Tx) -> Bool {
  State { lines, waiting, .. } = after
  pending_is_listed = lines.all_changes(before.lines, (key, _, _) => after.is_listed_rightly(key))
    and waiting.all_changes(before.waiting, (key, _, _) => after.is_listed_rightly(key))
  tx.guard_rule("the waiting list has just the pending lines", pending_is_listed)
  pending_is_listed
}

// How much a company may add in a day. Each repair, supplement line, revision, invoice line, credit
// and withdrawal is one item, except a closing credit or withdrawal.
part of state

// How many items each shop, and each insurer, may add.
pub data DailyLimit { shop: Int, insurer: Int }

fn DailyLimit.items(self, side: Side) -> Int {
  match side {
    :shop => @shop
    :insurer => @insurer
  }
}

// Returns the limit that the operator set.
pub fn daily_limit() -> DailyLimit { settings.Given<DailyLimit>.get().value }

// Returns the key under which this change's items are counted, which is its author's company and
// the date in UTC. Each day keeps its own row, so a clock that's set back gives no fresh allowance.
fn State.count_key(self, tx: Tx) -> (Text, Date)? {
  ((try @users.get(tx.user_id)).company_id, time.date(tx.now))
}

// Counts these items, or fails if they'd pass the limit. A change calls this last, so that its
// other refusals come first.
fn State.count_items(edit self, tx: Tx, items: Size, limit: DailyLimit) {
  proved require items > 0 and @users.row(tx.user_id) is not none
  claim succeeds == (old self).has_allowance(tx, items, limit)
  claim if succeeds { @counted(old self, tx, items) }
  claim identical(self, State { ..old self, daily_items: @daily_items })

  key = @count_key(tx) else panic("only a user adds items")
  side = @companies.get(key.0)?.side else panic("a user has a company")
  used = @daily_items.get(key) else 0

  // The operator may have lowered the limit to less than the company has already used.
  left = max(limit.items(side) - used, 0)
  if items > left {
    whose: Literal = if side == :shop { "A shop's" } else { "An insurer's" }
    fail error.conflict(
      "{whose} daily limit of items is {limit.items(side)}, and yours has {left} left today.",
      code: "daily_limit",
    )
  }

  @daily_items.put(key, used + items)
}

// Returns how many items a change added, going by the rows themselves. Every kind of entry is one,
// except those that can't be repeated at will: an answer needs a request, and a closing reversal
// needs a decision, an invoice or a credit.
fn items_added(before: State, after: State) -> Int {
  var items =
    after.repairs.size() - before.repairs.size() + after.lines.size() - before.lines.size()

  // `all_changes` is the store's way to see each changed row beside its old self. The closure
  // always returns true, so it's called just once for each.
  _ = after.lines.all_changes(before.lines, (_, was, now) => {
    history = now?.history else return true
    kept = was?.history.size else 0
    for i in kept..history.size {
      is_free = history[i].action.is_answer() or history[i].is_closing(history[..i])
      if not is_free { items += 1 }
    }

    true
  })

  items
}

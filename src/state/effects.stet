// The terms in which each change claims what it does, and when it's accepted. Only claims use
// these, so that a slip in the code can't change them too.
part of state

// ## Any entry

spec fn signed_entry(tx: Tx, action: Action, amounts: Amounts, note: Note) -> Entry {
  Entry { action, amounts, note, stamp: Stamp { author_id: tx.user_id, at: tx.now } }
}

// There's such a line, and its own history allows this entry.
spec fn State.allows(self, key: (Text, Text), entry: Entry) -> Bool {
  @lines.row(key) is some(line) and line.allows(entry)
}

// The line is as it was, with this entry after its others.
spec fn State.gained(self, was: State, key: (Text, Text), entry: Entry) -> Bool {
  was.lines.row(key) is some(earlier)
    and @lines.row(key) is some(line)
    and line.description == earlier.description
    and line.first_requested == earlier.first_requested
    and line.history == earlier.history + [entry]
}

// The same, and no other line or table has changed.
spec fn State.only_gained(self, was: State, key: (Text, Text), entry: Entry) -> Bool {
  @gained(was, key, entry)
    and @lines.differs_only_at(was.lines, key)
    and identical(self, State { ..was, lines: @lines })
}

// ## Filing a supplement

// Each of these ids is a new, undecided line that asks for what's at its position in `asked`. All
// other lines are as they were.
spec fn State.only_added_lines(
  self,
  was: State,
  repair_id: Str,
  line_ids: [Text],
  asked: [NewLine],
) -> Bool {
  line_ids.size <= asked.size
    and every i in 0..line_ids.size {
      was.lines.row((repair_id, line_ids[i])) is none
        and @lines.row((repair_id, line_ids[i])) is some(line)
        and line.description == asked[i].description
        and line.first_requested == asked[i].amounts
        and line.history.is_empty()
    }
    and every i in 0..line_ids.size, j in 0..i { line_ids[i] != line_ids[j] }
    and @left_alone_but(was, repair_id, line_ids)
}

spec fn State.left_alone_but(self, was: State, repair_id: Str, line_ids: [Text]) -> Bool {
  every key: (Text, Text) {
    (key.0 == repair_id and line_ids.has(key.1)) or identical(@lines.row(key), was.lines.row(key))
  }
}

// ## Decisions, revisions and cancellations

spec fn decision_entry(tx: Tx, new: NewDecision, requested: Amounts) -> Entry {
  entry = match new.verdict {
    :approve => signed_entry(tx, :approved, requested, new.note)
    :reduce => signed_entry(tx, :reduced, new.amounts else nothing, new.note)
    :reject => signed_entry(tx, :rejected, nothing, new.note)
  }

  Entry { ..entry, revision: new.revision }
}

spec fn revision_entry(tx: Tx, new: NewRevision, line: Line) -> Entry {
  Entry { ..signed_entry(tx, :revised, new.amounts, new.note), revision: line.revision() + 1 }
}

// The line has gained this entry and left the waiting list. Nothing else has changed.
spec fn State.only_answered(self, was: State, key: (Text, Text), entry: Entry) -> Bool {
  @only_gained(State { ..was, waiting: @waiting }, key, entry)
    and @waiting.row(key) is none
    and @waiting.differs_only_at(was.waiting, key)
}

// ## A supplement's approval

// The line is pending, and has never been revised.
spec fn State.is_pending_as_filed(self, key: (Text, Text)) -> Bool {
  @lines.row(key) is some(line)
    and ledger.is_unanswered(line.history)
    and ledger.latest_revision(line.history) == 0
}

// Each of the first `count` lines that was pending as filed has gained an approval of what it was
// filed with, and left the waiting list. Nothing else has changed.
spec fn State.only_approved(
  self,
  was: State,
  tx: Tx,
  repair_id: Str,
  line_ids: [Text],
  count: Int,
  note: Note,
) -> Bool {
  count <= line_ids.size
    and identical(self, State { ..was, lines: @lines, waiting: @waiting })
    and every key: (Text, Text) {
      if key.0 == repair_id
          and was.is_pending_as_filed(key)
          and any i in 0..count { line_ids[i] == key.1 } {
        was.lines.row(key) is some(line)
          and @gained(was, key, signed_entry(tx, :approved, line.first_requested, note))
          and @waiting.row(key) is none
      } else {
        identical(@lines.row(key), was.lines.row(key))
          and identical(@waiting.row(key), was.waiting.row(key))
      }
    }
}

// Each line that has a revision in its history is as it was, and so is its row in the waiting list.
spec fn State.left_revised_alone(self, was: State) -> Bool {
  every key: (Text, Text) {
    if was.lines.row(key) is some(line) and line.history.any(entry => entry.action is :revised) {
      identical(@lines.row(key), was.lines.row(key))
        and identical(@waiting.row(key), was.waiting.row(key))
    }
  }
}

// ## Invoices

spec fn State.has_number(self, repair_id: Str, number: Str) -> Bool {
  any id: Text {
    @invoices.row((repair_id, id)) is some(invoice) and is_same_number(invoice.number, number)
  }
}

// They match once spaces at either end are dropped, and A to Z are read as a to z.
spec fn is_same_number(first: Str, second: Str) -> Bool {
  opaque
  first.trim_chars(" ").equals_no_case_ascii(second.trim_chars(" "))
}

spec fn State.has_room(self, repair_id: Str, charge: Charge) -> Bool {
  @lines.row((repair_id, charge.line_id)) is some(line) and line.has_room_for(charge.amounts)
}

// Each of the first `count` charges is on the line that it names, under this invoice. All other
// lines are as they were.
spec fn State.only_charged(
  self,
  was: State,
  tx: Tx,
  repair_id: Str,
  invoice_id: Text,
  charges: [Charge],
  count: Int,
) -> Bool {
  count <= charges.size
    and every i in 0..count {
      @gained(
        was,
        (repair_id, charges[i].line_id),
        signed_entry(tx, :invoiced(invoice_id), charges[i].amounts, ""),
      )
    }
    and every key: (Text, Text) {
      (key.0 == repair_id and any i in 0..count { charges[i].line_id == key.1 })
        or identical(@lines.row(key), was.lines.row(key))
    }
}

// ## Reversals

// The line allows this withdrawal or credit, which is closing or else within the daily limit.
spec fn State.allows_reversal(
  self,
  tx: Tx,
  key: (Text, Text),
  entry: Entry,
  limit: DailyLimit,
) -> Bool {
  @lines.row(key) is some(line)
    and line.allows(entry)
    and (ledger.closes(entry, line.history) or @has_allowance(tx, 1, limit))
}

// The line has gained this reversal, and it was counted unless it's closing. Nothing else changed.
spec fn State.only_reversed(self, was: State, tx: Tx, key: (Text, Text), entry: Entry) -> Bool {
  if was.lines.row(key) is some(line) and ledger.closes(entry, line.history) {
    @only_gained(was, key, entry)
  } else {
    @only_gained(State { ..was, daily_items: @daily_items }, key, entry) and @counted(was, tx, 1)
  }
}

// ## The waiting list

// The line is on the waiting list of its repair's shop and insurer.
spec fn State.is_waiting_since(self, key: (Text, Text), since: Moment) -> Bool {
  @waiting.row(key) is some(waiting)
    and @repairs.row(key.0) is some(repair)
    and waiting.shop_id == repair.shop_id
    and waiting.insurer_id == repair.insurer_id
    and waiting.since == since
}

// These lines have joined the waiting list, and no other has joined it, left it or moved.
spec fn State.only_listed(self, was: State, tx: Tx, repair_id: Str, line_ids: [Text]) -> Bool {
  every key: (Text, Text) {
    if key.0 == repair_id and line_ids.has(key.1) {
      @is_waiting_since(key, tx.now)
    } else {
      identical(@waiting.row(key), was.waiting.row(key))
    }
  }
}

// ## The daily limit

// The caller's company can add this many more items today. No other company's count has a say, and
// nor does the other side's limit.
spec fn State.has_allowance(self, tx: Tx, items: Int, limit: DailyLimit) -> Bool {
  @users.row(tx.user_id) is some(user)
    and @companies.row(user.company_id) is some(company)
    and (@daily_items.row((user.company_id, time.date(tx.now))) else 0) + items
      <= if company.side == :insurer { limit.insurer } else { limit.shop }
}

// Today's count for the caller's company has risen by this much, and no other has changed.
spec fn State.counted(self, was: State, tx: Tx, items: Int) -> Bool {
  user = was.users.row(tx.user_id) else return false
  key = (user.company_id, time.date(tx.now))
  @daily_items.row(key) is some(count)
    and count == (was.daily_items.row(key) else 0) + items
    and @daily_items.differs_only_at(was.daily_items, key)
}

// ## What no quota refuses

// One line has gained a decision, a cancellation or a closing reversal, and no other line or repair
// has changed.
spec fn State.only_answered_or_closed(self, was: State, key: (Text, Text)) -> Bool {
  was.lines.row(key) is some(earlier)
    and @lines.row(key)?.history.last() is some(entry)
    and (entry.action is :approved | :reduced | :rejected | :cancelled
      or ledger.closes(entry, earlier.history))
    and @gained(was, key, entry)
    and @lines.differs_only_at(was.lines, key)
    and identical(@repairs, was.repairs)
}

// Any number of lines have each gained an approval, and no other line or repair has changed.
spec fn State.only_gained_approvals(self, was: State) -> Bool {
  identical(@repairs, was.repairs) and every key: (Text, Text) {
    identical(@lines.row(key), was.lines.row(key))
      or (@lines.row(key)?.history.last() is some(entry)
        and entry.action is :approved
        and @gained(was, key, entry))
  }
}

// The line was on fewer than 100 invoices, or on just 100 and this charge bills all the rest.
spec fn is_within_invoice_quota(charge: Entry, earlier: [Entry]) -> Bool {
  opaque
  invoices = earlier.count(entry => entry.action is :invoiced(_))
  invoices < 100 or (invoices == 100 and ledger.is_all_available(charge.amounts, earlier))
}

// Any number of lines have each gained such a charge, and no other line or repair has changed.
spec fn State.only_charged_within_quota(self, was: State) -> Bool {
  identical(@repairs, was.repairs) and every key: (Text, Text) {
    identical(@lines.row(key), was.lines.row(key))
      or (was.lines.row(key) is some(earlier)
        and @lines.row(key)?.history.last() is some(entry)
        and entry.action is :invoiced(_)
        and is_within_invoice_quota(entry, earlier.history)
        and @gained(was, key, entry))
  }
}

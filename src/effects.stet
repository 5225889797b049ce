// The terms in which state.stet claims what each change does, and when it's accepted. Only claims
// use these, so that a slip in the code can't change them too.
part of state

spec fn signed_entry(tx: Tx, action: Action, amounts: Amounts, note: Note) -> Entry {
  Entry { action, amounts, note, stamp: Stamp { author_id: tx.user_id, at: tx.now } }
}

spec fn decision_entry(tx: Tx, new: NewDecision, requested: Amounts) -> Entry {
  match new.verdict {
    :approve => signed_entry(tx, :approved, requested, new.note)
    :reduce => signed_entry(tx, :reduced, new.amounts else nothing, new.note)
    :reject => signed_entry(tx, :rejected, nothing, new.note)
  }
}

// There's such a line, and its own history allows this entry.
spec fn State.allows(self, key: (Text, Text), entry: Entry) -> Bool {
  @lines.row(key) is some(line) and line.allows(entry)
}

// The line is as it was, with this entry after its others.
spec fn State.gained(self, was: State, key: (Text, Text), entry: Entry) -> Bool {
  was.lines.row(key) is some(earlier)
    and @lines.row(key) is some(line)
    and line.description == earlier.description
    and line.requested == earlier.requested
    and line.history == earlier.history + [entry]
}

// The same, and no other line or table has changed.
spec fn State.only_gained(self, was: State, key: (Text, Text), entry: Entry) -> Bool {
  @gained(was, key, entry)
    and @lines.differs_only_at(was.lines, key)
    and identical(self, State { ..was, lines: @lines })
}

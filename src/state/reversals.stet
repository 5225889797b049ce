// The two reversals: an adjuster withdraws some of an approval, or a shop credits some of an
// invoice.
part of state

pub data NewWithdrawal is Json { amounts: SomeAmounts, note: Note = "" }

pub fn State.withdraw(
  edit self,
  tx: Tx,
  repair_id: Str,
  line_id: Str,
  new: NewWithdrawal,
  limit: DailyLimit,
) {
  spec key = (repair_id, line_id)
  spec wanted = signed_entry(tx, :withdrawn, new.amounts, new.note)
  claim succeeds
    == ((old self).side_in(tx.user_id, repair_id) == :insurer
      and (old self).allows_reversal(tx, key, wanted, limit))
  claim if succeeds { @only_reversed(old self, tx, key, wanted) }
  claim if (old self).side_in(tx.user_id, repair_id) is none {
    fails refusal and is_plain_404(refusal)
  }

  @permit(tx, repair_id, :insurer)

  entry = Entry { action: :withdrawn, amounts: new.amounts, note: new.note, stamp: stamp(tx) }
  @record_reversal(tx, repair_id, line_id, entry, limit)
}

pub data NewCredit is Json { invoice_id: Text, amounts: SomeAmounts, note: Note = "" }

pub fn State.credit(
  edit self,
  tx: Tx,
  repair_id: Str,
  line_id: Str,
  new: NewCredit,
  limit: DailyLimit,
) {
  spec key = (repair_id, line_id)
  spec wanted = signed_entry(tx, :credited(new.invoice_id), new.amounts, new.note)
  claim succeeds
    == ((old self).side_in(tx.user_id, repair_id) == :shop
      and (old self).allows_reversal(tx, key, wanted, limit))
  claim if succeeds { @only_reversed(old self, tx, key, wanted) }
  claim if (old self).side_in(tx.user_id, repair_id) is none {
    fails refusal and is_plain_404(refusal)
  }

  @permit(tx, repair_id, :shop)

  // An invoice that isn't in this line's history bills nothing on it, so the line refuses that too.
  action = Action.credited(new.invoice_id)
  entry = Entry { action, amounts: new.amounts, note: new.note, stamp: stamp(tx) }
  @record_reversal(tx, repair_id, line_id, entry, limit)
}

// Adds a withdrawal or a credit to a line's history, and counts it unless it's closing.
fn State.record_reversal(
  edit self,
  tx: Tx,
  repair_id: Str,
  line_id: Str,
  entry: Entry,
  limit: DailyLimit,
) {
  proved require @users.row(tx.user_id) is not none
  claim succeeds == (old self).allows_reversal(tx, (repair_id, line_id), entry, limit)
  claim if succeeds { @only_reversed(old self, tx, (repair_id, line_id), entry) }

  is_closing =
    error.found(@lines.read((repair_id, line_id), line => entry.is_closing(line.history)))
  @record(repair_id, line_id, entry)
  if not is_closing { @count_items(tx, 1, limit) }
}

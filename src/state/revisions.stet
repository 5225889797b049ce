// A shop's new request on a line, and its cancellation of one that's pending.
part of state

// `amounts` is the line's whole new request.
pub data NewRevision is Json { amounts: SomeAmounts, note: Reason }

pub fn State.revise(
  edit self,
  edit tx: Tx,
  repair_id: Str,
  line_id: Str,
  new: NewRevision,
  limit: DailyLimit,
) {
  spec key = (repair_id, line_id)
  claim match (old @lines).row(key) {
    none => fails
    some(line) => {
      entry = revision_entry(old tx, new, line)
      succeeds
          == ((old self).side_in(old tx.user_id, repair_id) == :shop
            and line.allows(entry)
            and (old self).has_allowance(old tx, 1, limit))
        and if succeeds {
          @only_gained(
            State { ..old self, waiting: @waiting, daily_items: @daily_items },
            key,
            entry,
          )
        }
    }
  }

  claim if succeeds {
    @counted(old self, old tx, 1)
      and @is_waiting_since(key, old tx.now)
      and @waiting.differs_only_at(old @waiting, key)
  }

  claim if (old self).side_in(old tx.user_id, repair_id) is none {
    fails refusal and is_plain_404(refusal)
  }

  @permit(tx, repair_id, :shop)

  revision = error.found(@lines.read((repair_id, line_id), line => line.revision())) + 1
  entry = Entry {
    action: :revised,
    amounts: new.amounts,
    note: new.note,
    stamp: stamp(tx),
    revision,
  }

  @record(repair_id, line_id, entry)
  @put_waiting((repair_id, line_id), place: tx.new_id(), since: tx.now)
  @count_items(tx, 1, limit)
}

pub data NewCancellation is Json { note: Note = "", revision: Revision = 0 }

pub fn State.cancel(edit self, tx: Tx, repair_id: Str, line_id: Str, new: NewCancellation) {
  spec key = (repair_id, line_id)
  spec wanted = Entry { ..signed_entry(tx, :cancelled, nothing, new.note), revision: new.revision }
  claim succeeds
    == ((old self).side_in(tx.user_id, repair_id) == :shop and (old self).allows(key, wanted))
  claim if succeeds { @only_answered(old self, key, wanted) }
  claim if (old self).side_in(tx.user_id, repair_id) is none {
    fails refusal and is_plain_404(refusal)
  }

  @permit(tx, repair_id, :shop)

  NewCancellation { note, revision } = new
  entry = Entry { action: :cancelled, amounts: nothing, note, stamp: stamp(tx), revision }
  @record_answer(repair_id, line_id, entry)
}

// An adjuster's decision on a line's pending request.
part of state

pub type Verdict = approve | reduce | reject

pub data NewDecision is Json {
  verdict: Verdict,
  amounts: SomeAmounts?,
  note: Note = "",
  revision: Revision = 0,
}
  where (verdict == :reduce) == (amounts is not none),
    "must have amounts to reduce, and otherwise none"

pub fn State.decide(edit self, tx: Tx, repair_id: Str, line_id: Str, new: NewDecision) {
  claim match (old @lines).row((repair_id, line_id)) {
    none => fails
    some(line) => {
      entry = decision_entry(tx, new, ledger.latest_request(line.history, line.first_requested))
      succeeds == ((old self).side_in(tx.user_id, repair_id) == :insurer and line.allows(entry))
        and if succeeds { @only_answered(old self, (repair_id, line_id), entry) }
    }
  }

  claim if (old self).side_in(tx.user_id, repair_id) is none {
    fails refusal and is_plain_404(refusal)
  }

  @permit(tx, repair_id, :insurer)

  requested = error.found(@lines.read((repair_id, line_id), line => line.requested()))
  (action, amounts): (Action, Amounts) = match new.verdict {
    :approve => (:approved, requested)
    :reduce => (:reduced, new.amounts else panic("a reduction has amounts"))
    :reject => (:rejected, nothing)
  }

  entry = Entry { action, amounts, note: new.note, stamp: stamp(tx), revision: new.revision }
  @record_answer(repair_id, line_id, entry)
}

// How a change adds to a stored line's history, and what its caller is told if the line refuses.
part of state

// Adds an entry to a line's history, or fails with the line's refusal.
fn State.record(edit self, repair_id: Str, line_id: Str, entry: Entry) {
  claim succeeds == (old self).allows((repair_id, line_id), entry)
  claim if succeeds { @only_gained(old self, (repair_id, line_id), entry) }

  is_found = @lines.update((repair_id, line_id), line => line.record(entry)) catch reason {
    fail refused(reason)
  }

  if not is_found { fail error.not_found() }
}

// Adds a decision or a cancellation to a line's history, which takes it off the waiting list.
fn State.record_answer(edit self, repair_id: Str, line_id: Str, answer: Entry) {
  claim succeeds == (old self).allows((repair_id, line_id), answer)
  claim if succeeds { @only_answered(old self, (repair_id, line_id), answer) }

  @record(repair_id, line_id, answer)
  @waiting.remove((repair_id, line_id))
}

fn refused(reason: ledger.Refusal) -> error.Error {
  match reason {
    :stale_revision =>
      error.conflict("That isn't the line's latest request.", code: "stale_revision")
    :already_decided =>
      error.conflict("That request has been decided or cancelled.", code: "already_decided")
    :wrong_amounts =>
      error.conflict("A reduction has to be less than was requested.", code: "not_a_reduction")
    :exceeds_approval =>
      error.conflict("That's more than is approved and not yet billed.", code: "exceeds_approval")
    :uncovers_billing =>
      error.conflict("That would leave billed work uncovered.", code: "uncovers_billing")
    :exceeds_invoice => error.conflict(
      "That's more than the invoice still bills on this line.",
      code: "exceeds_invoice",
    )
  }
}

// A supplement, which a shop files with its lines, and whose insurer may approve them together.
part of state

pub data Supplement { note: Note, line_ids: List<Text>, filed: Stamp }

pub data NewLine is Json { description: Label, amounts: SomeAmounts }
pub type NewLines = List<NewLine> where 1 <= it.size <= 100, "must have 1 to 100 lines"
pub data NewSupplement is Json { note: Note = "", lines: NewLines }

// Returns the new supplement's id.
pub fn State.file_supplement(
  edit self,
  edit tx: Tx,
  repair_id: Str,
  new: NewSupplement,
  limit: DailyLimit,
) -> Text {
  claim succeeds
    == ((old self).side_in(old tx.user_id, repair_id) == :shop
      and (old self).has_allowance(old tx, new.lines.size, limit))
  claim if succeeds {
    @supplements.row((repair_id, result)) is some(supplement)
      and supplement.note == new.note
      and supplement.line_ids.size == new.lines.size
      and @only_added_lines(old self, repair_id, supplement.line_ids, new.lines)
      and @only_listed(old self, old tx, repair_id, supplement.line_ids)
  }

  claim if succeeds {
    @supplements.differs_only_at(old @supplements, (repair_id, result))
      and @counted(old self, old tx, new.lines.size)
      and identical(self, State {
        ..old self,
        supplements: @supplements,
        lines: @lines,
        waiting: @waiting,
        daily_items: @daily_items,
      })
  }

  claim if (old self).side_in(old tx.user_id, repair_id) is none {
    fails refusal and is_plain_404(refusal)
  }

  @permit(tx, repair_id, :shop)

  var line_ids = List<Text>()
  for done, line in new.lines {
    invariant line_ids.size == done and @only_added_lines(old self, repair_id, line_ids, new.lines)
    invariant @only_listed(old self, old tx, repair_id, line_ids)

    line_id = tx.new_id()
    @lines.insert((repair_id, line_id), Line(line.description, line.amounts))
    @put_waiting((repair_id, line_id), place: line_id, since: tx.now)
    line_ids.push(line_id)
  }

  id = tx.new_id()
  @supplements.insert((repair_id, id), Supplement { note: new.note, line_ids, filed: stamp(tx) })
  @count_items(tx, new.lines.size, limit)
  id
}

pub data NewApproval is Json { note: Note = "" }

// Approves each of a supplement's pending lines that has never been revised.
pub fn State.approve_rest(edit self, tx: Tx, repair_id: Str, supplement_id: Str, new: NewApproval) {
  claim match (old @supplements).row((repair_id, supplement_id)) {
    none => fails
    some(supplement) => succeeds
        == ((old self).side_in(tx.user_id, repair_id) == :insurer
          and any id in supplement.line_ids { (old self).is_pending_as_filed((repair_id, id)) })
      and if succeeds {
        @only_approved(
          old self,
          tx,
          repair_id,
          supplement.line_ids,
          supplement.line_ids.size,
          new.note,
        )
      }
  }

  // No answer is overridden.
  claim if succeeds {
    every key: (Text, Text) {
      (old self).is_pending(key) or identical(@lines.row(key), (old @lines).row(key))
    }
  }

  // The adjuster named no revision, so a revised line neither changes nor moves.
  claim if succeeds { @left_revised_alone(old self) }
  claim if (old self).side_in(tx.user_id, repair_id) is none {
    fails refusal and is_plain_404(refusal)
  }

  @permit(tx, repair_id, :insurer)

  line_ids = error.found(@supplements.get((repair_id, supplement_id))).line_ids
  var has_approved = false
  for done, line_id in line_ids {
    invariant @only_approved(old self, tx, repair_id, line_ids, done, new.note)
    invariant has_approved
      == any i in 0..done { (old self).is_pending_as_filed((repair_id, line_ids[i])) }

    if @approve_as_filed(tx, repair_id, line_id, new.note) { has_approved = true }
  }

  if has_approved { return }

  // Any line that's pending has been revised.
  position = line_ids.find_where(id => @lines.read((repair_id, id), it => it.is_pending()) == true)
    else fail error.conflict("The supplement has no pending line.", code: "already_decided")
  refusal = error.conflict(
    "That line was revised, so it needs a decision of its own.",
    code: "stale_revision",
  )
  fail error.with_field(refusal, "lines[{position}]")
}

// Approves the request that a line was filed with, if that's still pending, and returns whether it
// did. An adjuster who names a supplement has named no other.
fn State.approve_as_filed(edit self, tx: Tx, repair_id: Str, line_id: Str, note: Note) -> Bool {
  spec key = (repair_id, line_id)
  claim succeeds and result == (old self).is_pending_as_filed(key)
  claim if succeeds and result {
    (old @lines).row(key) is some(line)
      and @only_answered(old self, key, signed_entry(tx, :approved, line.first_requested, note))
  } else {
    identical(self, old self)
  }

  some(some(amounts)) =
    @lines.read((repair_id, line_id), line => line.pending_as_filed()) else return false
  @record_answer(repair_id, line_id, Entry { action: :approved, amounts, note, stamp: stamp(tx) })
  true
}

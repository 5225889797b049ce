import ./amounts { Cash, LaborHours }

const asked = Amounts { hours: 4, parts: 2, money: 500 }

fn entry(action: Action, amounts: Amounts, revision: Revision = 0) -> Entry {
  Entry {
    action,
    amounts,
    note: "",
    stamp: Stamp { author_id: "someone", at: Moment.epoch() },
    revision,
  }
}

// Returns the line that these entries leave, or fails as the first that's refused does.
fn line_after(entries: [Entry]) -> Line {
  var line = Line("door", asked)
  for next in entries { line.record(next) }
  line
}

const approval = entry(:approved, asked)

test "a decision sets what's approved" {
  less = Amounts { ..asked, money: 499.99 }
  expect line_after([]).approved() == nothing
  expect line_after([approval]).approved() == asked
  expect line_after([entry(:reduced, less)]).approved() == less
  expect line_after([entry(:rejected, nothing)]).approved() == nothing
}

test "a request is decided once" {
  decisions = [approval, entry(:reduced, Amounts { ..asked, parts: 1 }), entry(:rejected, nothing)]
  expect line_after([decisions[each(0..3)], decisions[each(0..3)]]) fails :already_decided
}

test "a reduction lowers something, and raises nothing" {
  amounts = each(
    asked,
    Amounts { hours: 4.01, parts: 1, money: 1 },
    Amounts { hours: 1, parts: 3, money: 1 },
    Amounts { hours: 1, parts: 1, money: 500.01 },
  )
  expect line_after([entry(:reduced, amounts)]) fails :wrong_amounts
}

test "an approval is for just what was requested, and a rejection is for nothing" {
  amounts = each(Amounts { ..asked, money: 499.99 }, Amounts { ..asked, hours: 4.01 })
  expect line_after([entry(each(Action.approved, :rejected), amounts)]) fails :wrong_amounts
}

// The smallest step in each measure.
const steps = [
  Amounts { ..nothing, hours: 0.01 },
  Amounts { ..nothing, parts: 1 },
  Amounts { ..nothing, money: 0.01 },
]

const half = Amounts { hours: 2, parts: 1, money: 250 }

test "installments can use up an approval, and can't go a step past it" {
  installments = [approval, entry(:invoiced("a"), half), entry(:invoiced("b"), half)]
  expect line_after(installments[..2]).available() == half
  expect line_after(installments).billed() == asked
  expect line_after(
    installments + [entry(:invoiced("c"), steps[each(0..3)])]
  ) fails :exceeds_approval
}

test "what was only requested can't be invoiced" {
  invoice = entry(:invoiced("a"), steps[each(0..3)])
  expect line_after([invoice]) fails :exceeds_approval
  expect line_after([entry(:rejected, nothing), invoice]) fails :exceeds_approval
  expect line_after([
    entry(:reduced, half),
    entry(:invoiced("b"), half),
    invoice,
  ]) fails :exceeds_approval
}

test "a withdrawal can take all that isn't billed, and not a step more" {
  step = steps[each(0..3)]
  withdrawn = [approval, entry(:invoiced("a"), half), entry(:withdrawn, half)]
  expect line_after(withdrawn).approved() == half and line_after(withdrawn).available() == nothing
  expect line_after(withdrawn + [entry(:withdrawn, step)]) fails :uncovers_billing
  expect line_after(withdrawn + [entry(:invoiced("b"), step)]) fails :exceeds_approval
}

test "only what's approved can be withdrawn, and that doesn't reopen the line" {
  emptied = [approval, entry(:withdrawn, asked)]
  expect line_after([entry(:withdrawn, half)]) fails :exceeds_approval
  expect line_after(emptied + [entry(:withdrawn, steps[each(0..3)])]) fails :exceeds_approval
  expect line_after(emptied + [approval]) fails :already_decided
}

test "a credit can give back all that its invoice still bills, and not a step more" {
  billed = [approval, entry(:invoiced("a"), half), entry(:invoiced("b"), half)]
  credited = billed[..] + [entry(:credited("a"), half)]
  expect line_after(credited).billed() == half
  expect line_after(credited).billed_by("a") == nothing
    and line_after(credited).billed_by("b") == half

  // The line still has "b" billed, but that gives no room to a credit on another invoice.
  expect line_after(
    credited + [entry(:credited(each("a", "c")), steps[each(0..3)])]
  ) fails :exceeds_invoice
}

test "a credit frees room, to bill again or to withdraw" {
  credited = [approval, entry(:invoiced("a"), asked), entry(:credited("a"), half)]
  expect line_after(credited + [entry(:invoiced("b"), half)]).billed() == asked
  expect line_after(credited + [entry(:withdrawn, half)]).approved() == half
}

test "a reversal is closing only if it leaves nothing in any measure" {
  earlier = [approval, entry(:invoiced("a"), half)]
  action = each(Action.withdrawn, :credited("a"))
  step = steps[each(0..3)]
  nearly = Amounts.from_units(measure => half.units(measure) - step.units(measure))
  expect entry(action, half).is_closing(earlier) and not entry(action, nearly).is_closing(earlier)
  expect not entry(each(Action.invoiced("b"), :credited("b")), half).is_closing(earlier)
}

const more = Amounts { hours: 5, parts: 3, money: 600 }

test "a revision takes the next number and is pending, and leaves the approval alone" {
  earlier: List<Entry> = each([], [approval], [entry(:rejected, nothing)])
  line = line_after(earlier + [entry(:revised, half, 1), entry(:revised, more, 2)])
  expect line.revision() == 2 and line.is_pending()
  expect line.requested() == more and line.first_requested == asked
  expect line.approved() == line_after(earlier).approved()
  expect line_after(earlier + [entry(:revised, half, each(0, 2))]) fails :stale_revision
}

test "an approval or a reduction replaces all that was approved or withdrawn, and a rejection doesn't" {
  revised = [approval, entry(:withdrawn, half), entry(:revised, more, 1)]
  expect line_after(revised + [entry(:approved, more, 1)]).approved() == more
  expect line_after(revised + [entry(:reduced, asked, 1)]).approved() == asked
  expect line_after(revised + [entry(:reduced, steps[0], 1)]).approved() == steps[0]
  expect line_after(revised + [entry(:rejected, nothing, 1)]).approved() == half

  // A closing withdrawal takes what the new approval left.
  expect entry(:withdrawn, more).is_closing(revised + [entry(:approved, more, 1)])
}

test "a revision and a new approval have to cover what's billed, to the step" {
  step = steps[each(0..3)]
  short = Amounts.from_units(measure => half.units(measure) - step.units(measure))
  invoice = entry(:invoiced("a"), half)
  expect line_after([approval, invoice, entry(:revised, short, 1)]) fails :uncovers_billing
  expect line_after([approval, invoice, entry(:revised, half, 1)]).requested() == half

  billed_later = [approval, entry(:revised, short, 1), invoice]
  expect line_after(billed_later + [entry(:approved, short, 1)]) fails :uncovers_billing
  expect line_after(billed_later + [entry(:rejected, nothing, 1)]).approved() == asked
}

test "a decision's refusals come in order" {
  pending = [approval, entry(:invoiced("a"), half), entry(:revised, more, 1)]
  decided = pending[..] + [entry(:rejected, nothing, 1)]
  lopsided = Amounts { ..nothing, money: 700 }  // It neither reduces nor covers.
  expect line_after(decided + [entry(:reduced, lopsided, each(0, 2))]) fails :stale_revision
  expect line_after(decided + [entry(:reduced, lopsided, 1)]) fails :already_decided
  expect line_after(pending + [entry(:reduced, lopsided, 1)]) fails :wrong_amounts
  expect line_after(pending + [entry(:reduced, steps[0], 1)]) fails :uncovers_billing
}

// A plain model, with running totals in place of a history. It has two invoices, and counts in
// small whole numbers, so that random steps often reach a limit.
type Few = Int where 0 <= it <= 3
type Step = withdraw([Few; 3]) | invoice(Bool, [Few; 3]) | credit(Bool, [Few; 3])

fn amounts_of(counts: [Int]) -> Amounts {
  Amounts { hours: LaborHours(counts[0]), parts: counts[1], money: Cash(counts[2]) }
}

test "a line accepts the same steps as a plain model, and ends with its totals" (
  taken: List<Step>,
) {
  var line = Line("door", amounts_of([9, 9, 9]))
  line.record(entry(:reduced, amounts_of([9, 7, 8])))
  var model = Model { approved: [9, 7, 8], first: [0, 0, 0], second: [0, 0, 0] }

  // The quotas stop a real history sooner than this.
  for step in taken.first_items(500) {
    var next = copy model
    (action, counts): (Action, [Few; 3]) = match step {
      :withdraw(by) => (:withdrawn, by)
      :invoice(is_first, by) => (:invoiced("{is_first}"), by)
      :credit(is_first, by) => (:credited("{is_first}"), by)
    }

    for i in 0..3 {
      match step {
        :withdraw(_) => next.approved[i] -= counts[i]
        :invoice(true, _) => next.first[i] += counts[i]
        :invoice(false, _) => next.second[i] += counts[i]
        :credit(true, _) => next.first[i] -= counts[i]
        :credit(false, _) => next.second[i] -= counts[i]
      }
    }

    var is_accepted = true
    line.record(entry(action, amounts_of(counts.map(n => Int(n))))) catch _ { is_accepted = false }
    expect is_accepted == next.is_sound()
    if is_accepted { model = next }
    expect line.approved() == amounts_of(model.approved)
    expect line.billed() == amounts_of(List.filled_by(3, i => model.first[i] + model.second[i]))
    expect line.billed_by("true") == amounts_of(model.first)
  }
}

data Model { approved: [Int; 3], first: [Int; 3], second: [Int; 3] }

fn Model.is_sound(self) -> Bool {
  every i in 0..3 {
    @first[i] >= 0 and @second[i] >= 0 and @first[i] + @second[i] <= @approved[i]
  }
}

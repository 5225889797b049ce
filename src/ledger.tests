const asked = Amounts { hours: 4, parts: 2, money: 500 }

fn entry(action: Action, amounts: Amounts) -> Entry {
  Entry { action, amounts, note: "", stamp: Stamp { author_id: "someone", at: Moment.epoch() } }
}

// Returns the line that these entries leave, or fails as the first that's refused does.
fn line_after(entries: [Entry]) -> Line {
  var line = Line("door", asked)
  for next in entries { line.record(next) }
  line
}

const approval = entry(:approved, asked)

test "a decision sets what's approved" {
  less = Amounts { ..asked, money: 499.99 }
  expect line_after([]).approved() == nothing
  expect line_after([approval]).approved() == asked
  expect line_after([entry(:reduced, less)]).approved() == less
  expect line_after([entry(:rejected, nothing)]).approved() == nothing
}

test "a line is decided once" {
  decisions = [approval, entry(:reduced, Amounts { ..asked, parts: 1 }), entry(:rejected, nothing)]
  expect line_after([decisions[each(0..3)], decisions[each(0..3)]]) fails :already_decided
}

test "a reduction lowers something, and raises nothing" {
  amounts = each(
    asked,
    Amounts { hours: 4.01, parts: 1, money: 1 },
    Amounts { hours: 1, parts: 3, money: 1 },
    Amounts { hours: 1, parts: 1, money: 500.01 },
  )
  expect line_after([entry(:reduced, amounts)]) fails :wrong_amounts
}

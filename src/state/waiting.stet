// The lines that are waiting for a decision. Each pending line has a row here, under the line's own
// key, so that listing them reads no decided line and none of another company's.
part of state

// `place` is an id that was made along with the latest request. Ids sort in the order that they
// were made, even if two requests have the same time or the clock is set back.
pub data Waiting { shop_id: Text, insurer_id: Text, place: Text, since: Moment }

pub data WaitingIndexes { queue: store.Index<(Text, Text)> }

pub WaitingIndexes is store.Indexes<(Text, Text), Waiting> {
  fn add_keys(edit self, _key: (Text, Text), waiting: Waiting) {
    @queue.add((waiting.shop_id, waiting.place))
    @queue.add((waiting.insurer_id, waiting.place))
  }
}

// Lists a line for both sides of its repair, or moves it if it's listed already.
fn State.put_waiting(edit self, key: (Text, Text), place: Text, since: Moment) {
  Repair { shop_id, insurer_id, .. } = @repairs.get(key.0) else panic("a line has a repair")
  @waiting.put(key, Waiting { shop_id, insurer_id, place, since })
}

// Whether the line is listed just if it's pending, and then for its own repair's two sides.
fn State.is_listed_rightly(self, key: (Text, Text)) -> Bool {
  is_pending = @lines.read(key, line => line.is_pending()) == true
  waiting = @waiting.get(key) else return not is_pending
  is_pending
    and @repairs.get(key.0) is some(repair)
    and waiting.shop_id == repair.shop_id
    and waiting.insurer_id == repair.insurer_id
}

// The same for every line, in the terms of the spec.
spec fn State.lists_just_pending(self) -> Bool {
  every key: (Text, Text) {
    match @waiting.row(key) {
      none => not @is_pending(key)
      some(waiting) => @is_pending(key) and @is_waiting_since(key, waiting.since)
    }
  }
}

spec fn State.is_pending(self, key: (Text, Text)) -> Bool {
  @lines.row(key) is some(line) and ledger.is_unanswered(line.history)
}

pub proof fn new_state_lists_just_pending() { claim State {}.lists_just_pending() }

// ## Older data

// A pending line that was saved before there was a waiting list, and when its supplement was filed.
data Unlisted { key: (Text, Text), filed: Moment }

fn State.is_unlisted(self, key: (Text, Text)) -> Bool {
  @lines.read(key, line => line.history.is_empty()) == true and not @waiting.has(key)
}

fn State.unlisted(self) -> List<Unlisted> {
  var found = List<Unlisted>()
  for row in @supplements.all() {
    ((repair_id, _), supplement) = (row.key(), row.value())
    for line_id in supplement.line_ids {
      key = (repair_id, line_id)
      if @is_unlisted(key) { found.push(Unlisted { key, filed: supplement.filed.at }) }
    }
  }

  found
}

// Adds older data's pending lines to the waiting list. This runs at each start, before any request,
// so it finishes the job after a crash, and writes nothing once that's done.
pub fn list_older_lines() {
  for batch in database.state().unlisted().chunks(1_000) {
    database.change(rules.no_caller(), (state, tx) => {
      tx.allow_when_full()
      for line in batch {
        if state.is_unlisted(line.key) {
          state.put_waiting(line.key, place: line.key.1, since: line.filed)
        }
      }
    })
  }
}

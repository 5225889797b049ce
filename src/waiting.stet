// The lines that are waiting for a decision. Each pending line has a row here, under the line's own
// key, so that listing them reads no decided line and none of another company's.
part of state

// `place` is an id that was made along with the latest request. Ids sort in the order that they
// were made, even if two requests have the same time or the clock is set back.
pub data Waiting { shop_id: Text, insurer_id: Text, place: Text, since: Moment }

pub data WaitingIndexes { queue: store.Index<(Text, Text)> }

pub WaitingIndexes is store.Indexes<(Text, Text), Waiting> {
  fn add_keys(edit self, _key: (Text, Text), waiting: Waiting) {
    @queue.add((waiting.shop_id, waiting.place))
    @queue.add((waiting.insurer_id, waiting.place))
  }
}

// Lists a line for both sides of its repair, or moves it if it's listed already.
fn State.put_waiting(edit self, key: (Text, Text), place: Text, since: Moment) {
  Repair { shop_id, insurer_id, .. } = @repairs.get(key.0) else panic("a line has a repair")
  @waiting.put(key, Waiting { shop_id, insurer_id, place, since })
}

// Whether the line is listed just if it's pending, and then for its own repair's two sides.
fn State.is_listed_rightly(self, key: (Text, Text)) -> Bool {
  is_pending = @lines.read(key, line => line.is_pending()) == true
  waiting = @waiting.get(key) else return not is_pending
  is_pending
    and @repairs.get(key.0) is some(repair)
    and waiting.shop_id == repair.shop_id
    and waiting.insurer_id == repair.insurer_id
}

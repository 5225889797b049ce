// The parts of replies that several routes share.
import json { Json }
import ./amounts { Amounts }
import ./fields { Stamp }
import ./ledger { Action, Line }
import ./state { State }

pub data Named is Json { id: Text, name: Text }

pub fn author_of(state: State, stamp: Stamp) -> Named {
  user = state.users.get(stamp.author_id) else panic("a user is never removed")
  Named { id: stamp.author_id, name: user.name }
}

// `decision` is "pending", or the action of the line's first entry.
pub data LineView is Json {
  id: Text,
  description: Text,
  decision: Text,
  requested: Amounts,
  approved: Amounts,
  billed: Amounts,
  available: Amounts,
}

pub fn line_view(id: Str, line: Line) -> LineView {
  LineView {
    id,
    description: line.description,
    decision: line.history.first().map(entry => action_name(entry.action)) else "pending",
    requested: line.requested,
    approved: line.approved(),
    billed: line.billed(),
    available: line.available(),
  }
}

pub table action_name(action: Action) -> Str {
  :approved    => "approved"
  :reduced     => "reduced"
  :rejected    => "rejected"
  :withdrawn   => "withdrawn"
  :invoiced(_) => "invoiced"
  :credited(_) => "credited"
}

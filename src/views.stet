// The parts of replies that several routes share.
import json { Json }
import ./amounts { Amounts }
import ./fields { Stamp }
import ./ledger { Action, Line }
import ./state { State }

pub data Named is Json { id: Text, name: Text }

pub fn author_of(state: State, stamp: Stamp) -> Named {
  user = state.users.get(stamp.author_id) else panic("a user is never removed")
  Named { id: stamp.author_id, name: user.name }
}

// `revision`, `decision` and `requested` describe the latest request. `decision` is "pending", or
// the action that answered it.
pub data LineView is Json {
  id: Text,
  description: Text,
  revision: Int,
  decision: Text,
  first_requested: Amounts,
  requested: Amounts,
  approved: Amounts,
  billed: Amounts,
  available: Amounts,
}

pub fn line_view(id: Str, line: Line) -> LineView {
  LineView {
    id,
    description: line.description,
    revision: line.revision(),
    decision: line.answer().map(entry => action_name(entry.action)) else "pending",
    first_requested: line.first_requested,
    requested: line.requested(),
    approved: line.approved(),
    billed: line.billed(),
    available: line.available(),
  }
}

pub table action_name(action: Action) -> Str {
  :approved    => "approved"
  :reduced     => "reduced"
  :rejected    => "rejected"
  :withdrawn   => "withdrawn"
  :invoiced(_) => "invoiced"
  :credited(_) => "credited"
  :revised     => "revised"
  :cancelled   => "cancelled"
}

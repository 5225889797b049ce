// The parts of replies that several routes share.
import json { Json }
import ./amounts { Amounts }
import ./fields { Stamp }
import ./ledger { Line }
import ./state { State }

pub data Named is Json { id: Text, name: Text }

pub fn author_of(state: State, stamp: Stamp) -> Named {
  user = state.users.get(stamp.author_id) else panic("a user is never removed")
  Named { id: stamp.author_id, name: user.name }
}

pub data LineView is Json { id: Text, description: Text, requested: Amounts }

pub fn line_view(id: Str, line: Line) -> LineView {
  LineView { id, description: line.description, requested: line.requested }
}

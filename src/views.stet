// The parts of replies that several routes share.
import json { Json }
import ./state { Stamp, State }

pub data Named is Json { id: Text, name: Text }

pub fn author_of(state: State, stamp: Stamp) -> Named {
  user = state.users.get(stamp.author_id) else panic("a user is never removed")
  Named { id: stamp.author_id, name: user.name }
}

// The route that lists the lines which are waiting for a decision.
import json { Json }
import server/http { Request, SignedIn }
import server/verbs { Verbs }
import ./paging { Listing, listing, Wanted }
import ./state { database, State, Waiting }
import ./views { line_view, LineView }

pub fn add_routes(edit router: http.Router<Text>) { router.read("GET /pending", list) }

data WaitingView is Json { repair_id: Text, claim_number: Text, since: Moment, line: LineView }

fn view(state: State, caller: SignedIn<Text>, key: (Text, Text), waiting: Waiting) -> WaitingView {
  (repair_id, line_id) = key
  access = state.access(caller, repair_id)
  WaitingView {
    repair_id,
    claim_number: state.repair(access).claim_number,
    since: waiting.since,
    line: state.read_line(access, line_id, line => line_view(line_id, line)),
  }
}

fn list(caller: SignedIn<Text>, request: Request, wanted: Wanted) -> Listing<WaitingView> {
  database.read(request, state => {
    lines = state.own_waiting(caller)
    listing(lines.page(wanted.from, wanted.limit, (key, row) => view(state, caller, key, row)))
  })
}

// The routes that show one line's history, or add to it.
import format
import json { Json }
import server/http { Created, Reply, Request, Response, SignedIn }
import server/saved_state { Database }
import server/verbs { Verbs }
import ./amounts { Amounts }
import ./ledger { Entry }
import ./state {
  daily_limit, database, NewCancellation, NewCredit, NewDecision, NewRevision, NewWithdrawal, State,
}
import ./views { action_name, author_of, line_view, LineView, Named }

pub fn add_routes(edit router: http.Router<Text>) {
  router.read("GET /repairs/:repair_id/lines/:line_id", show)
  router.write("POST /repairs/:repair_id/lines/:line_id/decision", decide)
  router.write("POST /repairs/:repair_id/lines/:line_id/revisions", revise)
  router.write("POST /repairs/:repair_id/lines/:line_id/cancellation", cancel)
  router.write("POST /repairs/:repair_id/lines/:line_id/withdrawals", withdraw)
  router.write("POST /repairs/:repair_id/lines/:line_id/credits", credit)
}

data EntryView is Json {
  action: Text,
  revision: Int?,
  invoice_id: Text?,
  amounts: Amounts,
  note: Text,
  author: Named,
  at: Moment,
}

fn entry_view(state: State, entry: Entry) -> EntryView {
  EntryView {
    action: action_name(entry.action),
    revision: if entry.action.names_request() { entry.revision } else { none },
    invoice_id: if entry.action is :invoiced(id) | :credited(id) { id } else { none },
    amounts: entry.amounts,
    note: entry.note,
    author: author_of(state, entry.stamp),
    at: entry.stamp.at,
  }
}

data LineWithHistory is Json { line: format.Flat<LineView>, history: List<EntryView> }

fn view(state: State, caller: SignedIn<Text>, repair_id: Str, line_id: Str) -> LineWithHistory {
  state.read_line(state.access(caller, repair_id), line_id, line => LineWithHistory {
    line: format.Flat(line_view(line_id, line)),
    history: line.history.map(entry => entry_view(state, entry)),
  })
}

fn show(caller: SignedIn<Text>, request: Request, repair_id: Str, line_id: Str) -> LineWithHistory {
  database.read(request, state => view(state, caller, repair_id, line_id))
}

fn decide(
  caller: SignedIn<Text>,
  request: Request,
  repair_id: Str,
  line_id: Str,
  new: NewDecision,
) -> Response {
  claim before State.decide(_, _, repair, line, sent) {
    (repair, line, sent) == (repair_id, line_id, new)
  }

  claim if succeeds { Database.write returned result }

  database.write(request, caller, (state, tx) => {
    claim if succeeds { State.decide.calls.size == 1 and State.decide never failed }

    state.decide(tx, repair_id, line_id, new)
    Created(view(state, caller, repair_id, line_id)).respond()
  })
}

fn revise(
  caller: SignedIn<Text>,
  request: Request,
  repair_id: Str,
  line_id: Str,
  new: NewRevision,
) -> Response {
  claim before State.revise(_, _, repair, line, sent, _) {
    (repair, line, sent) == (repair_id, line_id, new)
  }

  claim if succeeds { Database.write returned result }

  database.write(request, caller, (state, tx) => {
    claim if succeeds { State.revise.calls.size == 1 and State.revise never failed }

    state.revise(edit tx, repair_id, line_id, new, daily_limit())
    Created(view(state, caller, repair_id, line_id)).respond()
  })
}

fn cancel(
  caller: SignedIn<Text>,
  request: Request,
  repair_id: Str,
  line_id: Str,
  body: http.Body,
  fields: http.Later<NewCancellation>,
) -> Response {
  claim before State.cancel(_, _, repair, line, sent) {
    (repair, line) == (repair_id, line_id)
      and if body.bytes.is_empty() {
        sent == NewCancellation {}
      } else {
        http.Later<NewCancellation>.read returned sent
      }
  }

  claim if succeeds { Database.write returned result }

  // Every field is optional, so the body is too.
  new = if body.bytes.is_empty() { NewCancellation {} } else { fields.read() }
  database.write(request, caller, (state, tx) => {
    claim if succeeds { State.cancel.calls.size == 1 and State.cancel never failed }

    state.cancel(tx, repair_id, line_id, new)
    Created(view(state, caller, repair_id, line_id)).respond()
  })
}

fn withdraw(
  caller: SignedIn<Text>,
  request: Request,
  repair_id: Str,
  line_id: Str,
  new: NewWithdrawal,
) -> Response {
  claim before State.withdraw(_, _, repair, line, sent, _) {
    (repair, line, sent) == (repair_id, line_id, new)
  }

  claim if succeeds { Database.write returned result }

  database.write(request, caller, (state, tx) => {
    claim if succeeds {
      State.withdraw.calls.size == 1 and State.withdraw never failed
    }

    state.withdraw(tx, repair_id, line_id, new, daily_limit())
    Created(view(state, caller, repair_id, line_id)).respond()
  })
}

fn credit(
  caller: SignedIn<Text>,
  request: Request,
  repair_id: Str,
  line_id: Str,
  new: NewCredit,
) -> Response {
  claim before State.credit(_, _, repair, line, sent, _) {
    (repair, line, sent) == (repair_id, line_id, new)
  }

  claim if succeeds { Database.write returned result }

  database.write(request, caller, (state, tx) => {
    claim if succeeds { State.credit.calls.size == 1 and State.credit never failed }

    state.credit(tx, repair_id, line_id, new, daily_limit())
    Created(view(state, caller, repair_id, line_id)).respond()
  })
}

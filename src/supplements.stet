// The routes by which a shop asks for additions to an estimate, and its insurer approves them.
import json { Json }
import server/http { Created, Reply, Request, Response, SignedIn }
import server/saved_state { Database }
import server/verbs { Verbs }
import ./paging { Listing, listing, Wanted }
import ./state { Access, daily_limit, database, NewApproval, NewSupplement, State, Supplement }
import ./views { author_of, line_view, LineView, Named }

pub fn add_routes(edit router: http.Router<Text>) {
  router.write("POST /repairs/:repair_id/supplements", file)
  router.read("GET /repairs/:repair_id/supplements", list)
  router.read("GET /repairs/:repair_id/supplements/:supplement_id", show)
  router.write("POST /repairs/:repair_id/supplements/:supplement_id/approval", approve_rest)
}

data SupplementView is Json {
  id: Text,
  note: Text,
  author: Named,
  at: Moment,
  lines: List<LineView>,
}

fn view(state: State, access: Access, id: Str, supplement: Supplement) -> SupplementView {
  SupplementView {
    id,
    note: supplement.note,
    author: author_of(state, supplement.filed),
    at: supplement.filed.at,
    lines: supplement.line_ids.map(
      line_id => state.read_line(access, line_id, line => line_view(line_id, line))
    ),
  }
}

fn file(caller: SignedIn<Text>, request: Request, repair_id: Str, new: NewSupplement) -> Response {
  claim before State.file_supplement(_, _, repair, sent, _) { repair == repair_id and sent == new }
  claim if succeeds { Database.write returned result }

  database.write(request, caller, (state, tx) => {
    claim if succeeds {
      State.file_supplement.calls.size == 1 and State.file_supplement never failed
    }

    id = state.file_supplement(edit tx, repair_id, new, daily_limit())
    access = state.access(caller, repair_id)
    Created(view(state, access, id, state.supplement(access, id))).respond()
  })
}

fn approve_rest(
  caller: SignedIn<Text>,
  request: Request,
  repair_id: Str,
  supplement_id: Str,
  body: http.Body,
  fields: http.Later<NewApproval>,
) -> Response {
  claim before State.approve_rest(_, _, repair, supplement, sent) {
    (repair, supplement) == (repair_id, supplement_id)
      and if body.bytes.is_empty() {
        sent == NewApproval {}
      } else {
        http.Later<NewApproval>.read returned sent
      }
  }

  claim if succeeds { Database.write returned result }

  new = if body.bytes.is_empty() { NewApproval {} } else { fields.read() }
  database.write(request, caller, (state, tx) => {
    claim if succeeds {
      State.approve_rest.calls.size == 1 and State.approve_rest never failed
    }

    state.approve_rest(tx, repair_id, supplement_id, new)
    access = state.access(caller, repair_id)
    Created(view(state, access, supplement_id, state.supplement(access, supplement_id))).respond()
  })
}

fn list(
  caller: SignedIn<Text>,
  request: Request,
  repair_id: Str,
  wanted: Wanted,
) -> Listing<SupplementView> {
  database.read(request, state => {
    access = state.access(caller, repair_id)
    supplements = state.supplements_of(access)
    listing(
      supplements.page(
        wanted.from,
        wanted.limit,
        ((_, id), supplement) => view(state, access, id, supplement),
      )
    )
  })
}

fn show(
  caller: SignedIn<Text>,
  request: Request,
  repair_id: Str,
  supplement_id: Str,
) -> SupplementView {
  database.read(request, state => {
    access = state.access(caller, repair_id)
    view(state, access, supplement_id, state.supplement(access, supplement_id))
  })
}

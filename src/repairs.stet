// The routes for opening a repair and finding it again.
import json { Json }
import server/http { Created, Reply, Request, Response, SignedIn }
import server/saved_state { Database }
import server/verbs { Verbs }
import ./amounts { Money }
import ./paging { Listing, listing, Wanted }
import ./state { daily_limit, database, NewRepair, Repair, State }
import ./views { author_of, Named }

pub fn add_routes(edit router: http.Router<Text>) {
  router.read("GET /insurers", list_insurers)
  router.write("POST /repairs", open)
  router.read("GET /repairs", list)
  router.read("GET /repairs/:repair_id", show)
}

data RepairView is Json {
  id: Text,
  shop: Named,
  insurer: Named,
  claim_number: Text,
  vehicle: Text,
  original_estimate: Money,
  author: Named,
  at: Moment,
}

fn view(state: State, id: Str, repair: Repair) -> RepairView {
  RepairView {
    id,
    shop: company_named(state, repair.shop_id),
    insurer: company_named(state, repair.insurer_id),
    claim_number: repair.claim_number,
    vehicle: repair.vehicle,
    original_estimate: repair.original_estimate,
    author: author_of(state, repair.opened),
    at: repair.opened.at,
  }
}

fn company_named(state: State, id: Str) -> Named {
  Named { id, name: state.companies.get(id)?.name else panic("a company is never removed") }
}

// A shop needs an insurer's id to open a repair.
fn list_insurers(caller: SignedIn<Text>, request: Request, wanted: Wanted) -> Listing<Named> {
  database.read(request, state => {
    state.check_reader(caller)
    listing(state.companies.all().page(wanted.from, wanted.limit, (id, company) => {
      if company.side == :insurer { some(Named { id, name: company.name }) } else { none }
    }))
  })
}

fn open(caller: SignedIn<Text>, request: Request, new: NewRepair) -> Response {
  claim before State.open_repair(_, _, sent, _) { sent == new }
  claim if succeeds { Database.write returned result }

  database.write(request, caller, (state, tx) => {
    claim if succeeds {
      State.open_repair.calls.size == 1 and State.open_repair never failed
    }

    id = state.open_repair(edit tx, new, daily_limit())
    Created(view(state, id, state.repair(state.access(caller, id)))).respond()
  })
}

fn list(caller: SignedIn<Text>, request: Request, wanted: Wanted) -> Listing<RepairView> {
  database.read(request, state => {
    repairs = state.own_repairs(caller)
    listing(repairs.page(wanted.from, wanted.limit, (id, repair) => view(state, id, repair)))
  })
}

fn show(caller: SignedIn<Text>, request: Request, repair_id: Str) -> RepairView {
  database.read(
    request,
    state => view(state, repair_id, state.repair(state.access(caller, repair_id))),
  )
}

// The routes by which the operator enrolls shops, insurers and their users.
import codec
import error
import json { Json }
import server/auth
import server/http { Created, Reply, Request, Response, Staff }
import server/verbs { Verbs }
import ./fields { Label }
import ./paging { Listing, listing, Wanted }
import ./state { Company, database, Side, User }

pub fn add_routes(edit router: http.Router<Text>) {
  router.write("POST /companies", add_company)
  router.read("GET /companies", list_companies)
  router.write("POST /companies/:company_id/users", add_user)
  router.read("GET /companies/:company_id/users", list_users)
  router.write("DELETE /users/:user_id/token", revoke_user)
}

data NewCompany is Json { name: Label, side: Side }
data CompanyView is Json { id: Text, name: Text, side: Side }

fn company_view(id: Str, company: Company) -> CompanyView {
  CompanyView { id, name: company.name, side: company.side }
}

fn add_company(operator: Staff<Text>, request: Request, new: NewCompany) -> Response {
  database.write(request, operator, (state, tx) => {
    id = tx.new_id()
    company = Company { name: new.name, side: new.side }
    state.add_company(id, company)
    Created(company_view(id, company)).respond()
  })
}

fn list_companies(_: Staff<Text>, request: Request, wanted: Wanted) -> Listing<CompanyView> {
  database.read(request, state => {
    listing(
      state.companies.all()
        .page(wanted.from, wanted.limit, (id, company) => company_view(id, company))
    )
  })
}

data NewUser is Json { name: Label }
data UserView is Json { id: Text, name: Text, is_revoked: Bool }

fn user_view(id: Str, user: User) -> UserView {
  UserView { id, name: user.name, is_revoked: user.token_hash is none }
}

// Only the token's hash is saved, so this reply is the one time that it's shown.
fn add_user(operator: Staff<Text>, request: Request, company_id: Str, new: NewUser) -> Response {
  database.write(request, operator, (state, tx) => {
    (id, token) = (tx.new_id(), auth.new_token())
    user = User { company_id, name: new.name, token_hash: codec.hex(token.hash) }
    state.add_user(id, user)
    Created(user_view(id, user)).respond().with_token("token", token)
  })
}

fn list_users(
  _: Staff<Text>,
  request: Request,
  company_id: Str,
  wanted: Wanted,
) -> Listing<UserView> {
  database.read(request, state => {
    if not state.companies.has(company_id) { fail error.not_found() }
    users = state.users.all_with_key(it => it.company, company_id)
    listing(users.page(wanted.from, wanted.limit, (id, user) => user_view(id, user)))
  })
}

fn revoke_user(operator: Staff<Text>, request: Request, user_id: Str) -> Response {
  database.write(request, operator, (state, _) => {
    state.revoke_user(user_id)
    http.empty(204)
  })
}

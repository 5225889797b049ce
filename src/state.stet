// The stored data, and the rules that every change to it has to follow.
import error
import json { Json }
import server/saved_state { Tx }
import server/store

// The operator runs the service and enrolls its users. They have no part in any repair.
pub const operator_role = 1

pub type Label = Text where not it.is_blank() and it.size <= 200, "must have 1 to 200 bytes of text"

pub type Side = shop | insurer
pub Side is Json

pub data Company { name: Label, side: Side }

// A shop's users are its estimators, and an insurer's are its adjusters. Revoking a user removes
// only their token, so that what they did keeps its author.
pub data User { company_id: Text, name: Label, token_hash: Text? }

pub data UserIndexes { token: store.Index<Text>, company: store.Index<Text> }

pub UserIndexes is store.Indexes<Text, User> {
  fn add_keys(edit self, _id: Text, user: User) {
    if user.token_hash is some(hash) { @token.add_unique(hash) }
    @company.add(user.company_id)
  }
}

// A route can only change a row through this module.
pub type State {
  pub readonly companies: store.Table<Text, Company> = store.Table(),
  pub readonly users: store.Table<Text, User, store.InMemory, UserIndexes> = store.Table(),
}

pub State is store.Tables

pub const database = saved_state.Database<State>.new()

pub State is saved_state.Stored {
  // A token may be revoked between a request's sign-in and its change.
  fn check_caller(self, user: saved_state.AppUser, _now: Moment) {
    hash = user.key_hash else return
    if @user_with_token(hash) is none { fail error.new(401, code: "token_revoked") }
  }

  // This runs after every change. If a rule is broken, nothing is saved.
  fn rules(before: State, after: State, edit tx: Tx) {
    State { companies, users } = after  // A new table won't compile until it's listed here.
    is_operator = tx.role == operator_role

    companies_are_fixed =
      companies.all_changes(before.companies, (_, was, _) => is_operator and was is none)
    tx.guard_rule("only the operator adds a company, and none changes", companies_are_fixed)

    users_are_fixed = users.all_changes(before.users, (_, was, now) => match (was, now) {
      (none, some(user)) => is_operator and companies.has(user.company_id)
      (some(user), some(edited)) => is_operator and edited == User { ..user, token_hash: none }
      (_, none) => false
    })

    tx.guard_rule(
      "only the operator adds or revokes a user, and nothing else changes one",
      users_are_fixed,
    )
  }
}

pub fn State.add_company(edit self, id: Str, take company: Company) {
  @companies.insert(id, company)
}

pub fn State.add_user(edit self, id: Str, take user: User) {
  if not @companies.has(user.company_id) { fail error.not_found() }
  @users.insert(id, user)
}

pub fn State.revoke_user(edit self, id: Str) {
  if not @users.update(id, user => { user.token_hash = none }) { fail error.not_found() }
}

// Returns the id of the user whose token has this hash.
pub fn State.user_with_token(self, hash: Str) -> Text? {
  (id, _) = try @users.find(it => it.token, hash)
  id
}

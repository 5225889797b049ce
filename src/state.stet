// The stored data, and the rules that every change to it has to follow. access.stet says who may
// see and do what.
part access

import error
import json { Json }
import server/http { SignedIn }
import server/saved_state { Tx }
import server/store
import ./amounts { Money }

// The operator runs the service and enrolls its users. They have no part in any repair.
pub const operator_role = 1

pub type Label = Text where not it.is_blank() and it.size <= 200, "must have 1 to 200 bytes of text"

pub type Side = shop | insurer
pub Side is Json

pub data Company { name: Label, side: Side }

// A shop's users are its estimators, and an insurer's are its adjusters. Revoking a user removes
// only their token, so that what they did keeps its author.
pub data User { company_id: Text, name: Label, token_hash: Text? }

pub data UserIndexes { token: store.Index<Text>, company: store.Index<Text> }

pub UserIndexes is store.Indexes<Text, User> {
  fn add_keys(edit self, _id: Text, user: User) {
    if user.token_hash is some(hash) { @token.add_unique(hash) }
    @company.add(user.company_id)
  }
}

// Who did something, and when.
pub data Stamp { author_id: Text, at: Moment }

// The original estimate is only for reference. It gives no room to any line.
pub data Repair {
  shop_id: Text,
  insurer_id: Text,
  claim_number: Label,
  vehicle: Label,
  original_estimate: Money,
  opened: Stamp,
}

pub data RepairIndexes { company: store.Index<Text> }

pub RepairIndexes is store.Indexes<Text, Repair> {
  fn add_keys(edit self, _id: Text, repair: Repair) {
    @company.add(repair.shop_id)
    @company.add(repair.insurer_id)
  }
}

// A route can only change a row through this module, and only see a repair through access.stet.
pub type State {
  pub readonly companies: store.Table<Text, Company> = store.Table(),
  pub readonly users: store.Table<Text, User, store.InMemory, UserIndexes> = store.Table(),
  repairs: store.Table<Text, Repair, store.InMemory, RepairIndexes> = store.Table(),
}

pub State is store.Tables

pub const database = saved_state.Database<State>.new()

pub State is saved_state.Stored {
  // A token may be revoked between a request's sign-in and its change.
  fn check_caller(self, user: saved_state.AppUser, _now: Moment) {
    hash = user.key_hash else return
    if @user_with_token(hash) is none { fail error.new(401, code: "token_revoked") }
  }

  // This runs after every change. If a rule is broken, nothing is saved.
  fn rules(before: State, after: State, edit tx: Tx) {
    // A new table won't compile until it's listed here.
    State { companies, users, repairs } = after
    is_operator = tx.role == operator_role

    companies_are_fixed =
      companies.all_changes(before.companies, (_, was, _) => is_operator and was is none)
    tx.guard_rule("only the operator adds a company, and none changes", companies_are_fixed)

    users_are_fixed = users.all_changes(before.users, (_, was, now) => match (was, now) {
      (none, some(user)) => is_operator and companies.has(user.company_id)
      (some(user), some(edited)) => is_operator and edited == User { ..user, token_hash: none }
      (_, none) => false
    })

    tx.guard_rule(
      "only the operator adds or revokes a user, and nothing else changes one",
      users_are_fixed,
    )

    repairs_are_fixed = repairs.all_changes(before.repairs, (_, was, now) => {
      was is none
        and now is some(repair)
        and repair.opened == stamp(tx)
        and before.users.get(tx.user_id)?.company_id == repair.shop_id
        and before.companies.get(repair.shop_id)?.side == :shop
        and before.companies.get(repair.insurer_id)?.side == :insurer
    })

    tx.guard_rule(
      "a shop opens its own repairs, with an insurer, and none changes",
      repairs_are_fixed,
    )

    within_quota = repairs.all_new_values(
      before.repairs,
      repair => repair.shop_id,
      shop_id => repairs.count_by(it => it.company, shop_id) <= 100_000,
    )
    tx.guard_rule(
      "the quota of repairs",
      within_quota,
      message: "A shop can have at most 100,000 repairs.",
    )
  }
}

fn stamp(tx: Tx) -> Stamp { Stamp { author_id: tx.user_id, at: tx.now } }

// ## Companies and users

pub fn State.add_company(edit self, id: Str, take company: Company) {
  @companies.insert(id, company)
}

pub fn State.add_user(edit self, id: Str, take user: User) {
  if not @companies.has(user.company_id) { fail error.not_found() }
  @users.insert(id, user)
}

pub fn State.revoke_user(edit self, id: Str) {
  if not @users.update(id, user => { user.token_hash = none }) { fail error.not_found() }
}

// Returns the id of the user whose token has this hash.
pub fn State.user_with_token(self, hash: Str) -> Text? {
  (id, _) = try @users.find(it => it.token, hash)
  id
}

// ## Repairs

pub data NewRepair is Json {
  insurer_id: Text,
  claim_number: Label,
  vehicle: Label,
  original_estimate: Money,
}

// Returns the new repair's id.
pub fn State.open_repair(edit self, edit tx: Tx, new: NewRepair) -> Text {
  shop_id = @shop_of(tx.user_id)
  NewRepair { insurer_id, claim_number, vehicle, original_estimate } = new
  if @companies.get(insurer_id)?.side != :insurer {
    fail error.bad_request("There's no such insurer.", code: "unknown_insurer")
  }

  id = tx.new_id()
  @repairs.insert(id, Repair {
    shop_id,
    insurer_id,
    claim_number,
    vehicle,
    original_estimate,
    opened: stamp(tx),
  })

  id
}

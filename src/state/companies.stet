// The shops and insurers that are enrolled, and their users.
part of state

// The operator runs the service and enrolls its users. They have no part in any repair.
pub const operator_role = 1

pub type Side = shop | insurer
pub Side is Json

pub data Company { name: Label, side: Side }

// A shop's users are its estimators, and an insurer's are its adjusters. Revoking a user removes
// only their token, so that what they did keeps its author.
pub data User { company_id: Text, name: Label, token_hash: Text? }

pub data UserIndexes { token: store.Index<Text>, company: store.Index<Text> }

pub UserIndexes is store.Indexes<Text, User> {
  fn add_keys(edit self, _id: Text, user: User) {
    if user.token_hash is some(hash) { @token.add_unique(hash) }
    @company.add(user.company_id)
  }
}

pub fn State.add_company(edit self, id: Str, take company: Company) {
  @companies.insert(id, company)
}

pub fn State.add_user(edit self, id: Str, take user: User) {
  if not @companies.has(user.company_id) { fail error.not_found() }
  @users.insert(id, user)
}

pub fn State.revoke_user(edit self, id: Str) {
  claim succeeds == ((old @users).row(id) is not none)
  claim if succeeds { @users.row(id) is some(user) and user.token_hash is none }
  claim if succeeds { @users.differs_only_at(old @users, id) }

  if not @users.update(id, user => { user.token_hash = none }) { fail error.not_found() }
}

// Returns the id of the user whose token has this hash.
pub fn State.user_with_token(self, hash: Str) -> Text? {
  // A revoked user has no hash, so they're never found.
  claim match result {
    some(id) => @users.row(id)?.token_hash == hash
    none => every id: Text { @users.row(id)?.token_hash != hash }
  }

  (id, _) = try @users.find(it => it.token, hash)
  id
}

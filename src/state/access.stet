// Who may see and do what. A repair belongs to its shop and its insurer, and to nobody else.
part of state

// Which side may add each kind of entry to a line's history.
table side_for(action: Action) -> Side {
  :approved or :reduced or :rejected or :withdrawn       => :insurer
  :invoiced(_) or :credited(_) or :revised or :cancelled => :shop
}

// Returns the side that a user is on in a repair, or none if it isn't theirs or doesn't exist.
fn State.side_in(self, user_id: Str, repair_id: Str) -> Side? {
  // The rules and the routes both call this, so only these claims would notice a mistake in it.
  claim (result is not none)
    == (@users.row(user_id) is some(user)
      and @repairs.row(repair_id) is some(repair)
      and (user.company_id == repair.shop_id or user.company_id == repair.insurer_id))
  claim if result is some(side) {
    (side == :shop) == (@users.row(user_id)?.company_id == @repairs.row(repair_id)?.shop_id)
  }

  company_id = (try @users.get(user_id)).company_id
  found = try @repairs.get(repair_id)
  if company_id == found.shop_id {
    :shop
  } else if company_id == found.insurer_id {
    :insurer
  } else {
    none
  }
}

// Refuses a change unless it's made for someone on this side of the repair. Someone else's repair
// gets 404, as if it didn't exist.
fn State.permit(self, tx: Tx, repair_id: Str, needed: Side) {
  claim succeeds == (@side_in(tx.user_id, repair_id) == needed)
  claim if @side_in(tx.user_id, repair_id) is none { fails refusal and is_plain_404(refusal) }

  side = error.found(@side_in(tx.user_id, repair_id))
  if side != needed { fail wrong_side(needed) }
}

// Returns the id of an estimator's shop, and refuses anyone else.
fn State.shop_of(self, user_id: Str) -> Text {
  if @users.get(user_id) is some(user) and @companies.get(user.company_id)?.side == :shop {
    return user.company_id
  }

  fail wrong_side(:shop)
}

fn wrong_side(needed: Side) -> error.Error {
  match needed {
    :shop => error.forbidden("Only a shop's estimator can do that.", code: "shop_only")
    :insurer => error.forbidden("Only an insurer's adjuster can do that.", code: "insurer_only")
  }
}

fn token_revoked() -> error.Error { error.new(401, code: "token_revoked") }

// This is the same for every request, so it can't tell an outsider whether a repair exists.
spec fn is_plain_404(refusal: error.Error) -> Bool { identical(refusal, error.not_found()) }

// A revoked user keeps their row and their company, so those aren't enough to let them read.
spec fn State.is_revoked(self, user_id: Str) -> Bool {
  @users.row(user_id) is some(user) and user.token_hash is none
}

// ## Reading

// A token may be revoked between a request's sign-in and its read, as while its body arrives.
pub fn State.check_reader(self, caller: SignedIn<Text>) {
  claim fails == @is_revoked(caller.id)
  claim if fails refusal { identical(refusal, token_revoked()) }

  if @users.get(caller.id) is some(user) and user.token_hash is none { fail token_revoked() }
}

// Permission to read one repair. Only this module can make one, so a route can't skip the check.
pub check Access { repair_id: Text }

pub fn State.access(self, caller: SignedIn<Text>, repair_id: Str) -> Access {
  claim succeeds == (@side_in(caller.id, repair_id) is not none and not @is_revoked(caller.id))
  claim if succeeds { result.repair_id == repair_id }
  claim if fails refusal {
    if @is_revoked(caller.id) { identical(refusal, token_revoked()) } else { is_plain_404(refusal) }
  }

  @check_reader(caller)
  if @side_in(caller.id, repair_id) is none { fail error.not_found() }
  Access { repair_id }
}

pub fn State.repair(self, access: Access) -> Repair {
  claim @repairs.row(access.repair_id) == result

  @repairs.get(access.repair_id) else panic("a repair is never removed")
}

pub fn State.own_repairs(
  self,
  caller: SignedIn<Text>,
) -> store.Iter<Text, Repair, store.InMemory, store.ByIndex<Text>> {
  from self
  claim succeeds == (@users.row(caller.id) is not none and not @is_revoked(caller.id))
  claim if succeeds { not result.has_started and is_whole_walk(result.plan) }
  claim if succeeds {
    every id: Text {
      result.plan.rows.get(id)
        == if @side_in(caller.id, id) is none { none } else { @repairs.row(id) }
    }
  }

  @check_reader(caller)
  user = @users.get(caller.id) else fail error.forbidden("The operator has no repairs.")
  @repairs.all_with_key(it => it.company, user.company_id)
}

// Returns the caller's pending lines, with the oldest request first.
pub fn State.own_waiting(
  self,
  caller: SignedIn<Text>,
) -> store.Iter<(Text, Text), Waiting, store.InMemory, store.ByIndex<(Text, Text)>> {
  from self
  claim succeeds == (@users.row(caller.id) is not none and not @is_revoked(caller.id))
  claim if succeeds { not result.has_started }
  claim if succeeds and @lists_just_pending() and result.keys() returns keys {
    every key: (Text, Text) {
      keys.has(key) == (@is_pending(key) and @side_in(caller.id, key.0) is not none)
    }
  }

  @check_reader(caller)
  user = @users.get(caller.id) else fail error.forbidden("The operator has no repairs.")
  @waiting.all_by(it => it.queue).under(user.company_id)
}

pub fn State.supplement(self, access: Access, id: Str) -> Supplement {
  claim @supplements.row((access.repair_id, id)) == if succeeds { some(result) } else { none }

  error.found(@supplements.get((access.repair_id, id)))
}

pub fn State.supplements_of(
  self,
  access: Access,
) -> store.Iter<(Text, Text), Supplement, store.InMemory> {
  from self
  claim not result.has_started and is_whole_walk(result.plan)
  claim every key: (Text, Text) {
    result.plan.rows.get(key)
      == if key.0 == access.repair_id { @supplements.row(key) } else { none }
  }

  @supplements.all().under(access.repair_id)
}

// This lends the line to `look`, since one with a long history is costly to copy.
pub fn State.read_line<R: Owned>(self, access: Access, id: Str, look: fn(Line) -> R) -> R {
  claim succeeds == (@lines.row((access.repair_id, id)) is not none)
  claim if succeeds {
    @lines.row((access.repair_id, id)) is some(line) and identical(result, look(line))
  }

  error.found(@lines.read((access.repair_id, id), line => look(line)))
}

pub fn State.invoice(self, access: Access, id: Str) -> Invoice {
  claim @invoices.row((access.repair_id, id)) == if succeeds { some(result) } else { none }

  error.found(@invoices.get((access.repair_id, id)))
}

pub fn State.invoices_of(
  self,
  access: Access,
) -> store.Iter<(Text, Text), Invoice, store.InMemory> {
  from self
  claim not result.has_started and is_whole_walk(result.plan)
  claim every key: (Text, Text) {
    result.plan.rows.get(key) == if key.0 == access.repair_id { @invoices.row(key) } else { none }
  }

  @invoices.all().under(access.repair_id)
}

// A walk gives each of its rows once, in the order of their ids, which is oldest first.
spec fn is_whole_walk<K: store.SavedKey, V: Owned>(plan: store.WalkPlan<K, V>) -> Bool {
  plan.is_exact and not plan.is_reversed and not plan.is_limited
}

// Who may see and do what. A repair belongs to its shop and its insurer, and to nobody else.
part of state

// Which side may add each kind of entry to a line's history.
table side_for(action: Action) -> Side {
  :approved or :reduced or :rejected or :withdrawn => :insurer
  :invoiced(_) or :credited(_)                     => :shop
}

// Returns the side that a user is on in a repair, or none if it isn't theirs or doesn't exist.
fn State.side_in(self, user_id: Str, repair_id: Str) -> Side? {
  // The rules and the routes both call this, so only these claims would notice a mistake in it.
  claim (result is not none)
    == (@users.row(user_id) is some(user)
      and @repairs.row(repair_id) is some(repair)
      and (user.company_id == repair.shop_id or user.company_id == repair.insurer_id))
  claim if result is some(side) {
    (side == :shop) == (@users.row(user_id)?.company_id == @repairs.row(repair_id)?.shop_id)
  }

  company_id = (try @users.get(user_id)).company_id
  found = try @repairs.get(repair_id)
  if company_id == found.shop_id {
    :shop
  } else if company_id == found.insurer_id {
    :insurer
  } else {
    none
  }
}

// Refuses a change unless it's made for someone on this side of the repair. Someone else's repair
// gets 404, as if it didn't exist.
fn State.permit(self, tx: Tx, repair_id: Str, needed: Side) {
  claim succeeds == (@side_in(tx.user_id, repair_id) == needed)

  side = error.found(@side_in(tx.user_id, repair_id))
  if side != needed { fail wrong_side(needed) }
}

// Returns the id of an estimator's shop, and refuses anyone else.
fn State.shop_of(self, user_id: Str) -> Text {
  if @users.get(user_id) is some(user) and @companies.get(user.company_id)?.side == :shop {
    return user.company_id
  }

  fail wrong_side(:shop)
}

fn wrong_side(needed: Side) -> error.Error {
  match needed {
    :shop => error.forbidden("Only a shop's estimator can do that.", code: "shop_only")
    :insurer => error.forbidden("Only an insurer's adjuster can do that.", code: "insurer_only")
  }
}

// ## Reading

// Permission to read one repair. Only this module can make one, so a route can't skip the check.
pub check Access { repair_id: Text }

pub fn State.access(self, caller: SignedIn<Text>, repair_id: Str) -> Access {
  claim succeeds == (@side_in(caller.id, repair_id) is not none)
  claim if succeeds { result.repair_id == repair_id }

  if @side_in(caller.id, repair_id) is none { fail error.not_found() }
  Access { repair_id }
}

pub fn State.repair(self, access: Access) -> Repair {
  @repairs.get(access.repair_id) else panic("a repair is never removed")
}

pub fn State.own_repairs(
  self,
  caller: SignedIn<Text>,
) -> store.Iter<Text, Repair, store.InMemory, store.ByIndex<Text>> {
  from self
  claim if succeeds { not result.has_started }

  user = @users.get(caller.id) else fail error.forbidden("The operator has no repairs.")
  @repairs.all_with_key(it => it.company, user.company_id)
}

pub fn State.supplement(self, access: Access, id: Str) -> Supplement {
  error.found(@supplements.get((access.repair_id, id)))
}

pub fn State.supplements_of(
  self,
  access: Access,
) -> store.Iter<(Text, Text), Supplement, store.InMemory> {
  from self
  claim not result.has_started

  @supplements.all().under(access.repair_id)
}

// This lends the line to `look`, since one with a long history is costly to copy.
pub fn State.read_line<R: Owned>(self, access: Access, id: Str, look: fn(Line) -> R) -> R {
  error.found(@lines.read((access.repair_id, id), line => look(line)))
}

pub fn State.invoice(self, access: Access, id: Str) -> Invoice {
  error.found(@invoices.get((access.repair_id, id)))
}

pub fn State.invoices_of(
  self,
  access: Access,
) -> store.Iter<(Text, Text), Invoice, store.InMemory> {
  from self
  claim not result.has_started

  @invoices.all().under(access.repair_id)
}

// A repair, which a shop opens with an insurer.
part of state

// The original estimate is only for reference. It gives no room to any line.
pub data Repair {
  shop_id: Text,
  insurer_id: Text,
  claim_number: Label,
  vehicle: Label,
  original_estimate: Money,
  opened: Stamp,
}

pub data RepairIndexes { company: store.Index<Text> }

pub RepairIndexes is store.Indexes<Text, Repair> {
  fn add_keys(edit self, _id: Text, repair: Repair) {
    @company.add(repair.shop_id)
    @company.add(repair.insurer_id)
  }
}

pub data NewRepair is Json {
  insurer_id: Text,
  claim_number: Label,
  vehicle: Label,
  original_estimate: Money,
}

// Returns the new repair's id.
pub fn State.open_repair(edit self, edit tx: Tx, new: NewRepair, limit: DailyLimit) -> Text {
  spec shop = (old @users).row(old tx.user_id)?.company_id
  claim succeeds
    == (shop is some(id)
      and (old @companies).row(id)?.side == :shop
      and (old @companies).row(new.insurer_id)?.side == :insurer
      and (old self).has_allowance(old tx, 1, limit))
  claim if succeeds {
    @repairs.row(result) is some(repair)
      and shop == repair.shop_id
      and repair.insurer_id == new.insurer_id
      and repair.claim_number == new.claim_number
      and repair.vehicle == new.vehicle
      and repair.original_estimate == new.original_estimate
  }

  claim if succeeds {
    @repairs.differs_only_at(old @repairs, result)
      and @counted(old self, old tx, 1)
      and identical(self, State { ..old self, repairs: @repairs, daily_items: @daily_items })
  }

  shop_id = @shop_of(tx.user_id)
  NewRepair { insurer_id, claim_number, vehicle, original_estimate } = new
  if @companies.get(insurer_id)?.side != :insurer {
    fail error.bad_request("There's no such insurer.", code: "unknown_insurer")
  }

  id = tx.new_id()
  @repairs.insert(id, Repair {
    shop_id,
    insurer_id,
    claim_number,
    vehicle,
    original_estimate,
    opened: stamp(tx),
  })

  @count_items(tx, 1, limit)
  id
}

// The stored data, and the rules that every change to it has to follow.
import json { Json }
import server/saved_state { Tx }
import server/store

// The operator runs the service and enrolls its users. They have no part in any repair.
pub const operator_role = 1

pub type Label = Text where not it.is_blank() and it.size <= 200, "must have 1 to 200 bytes of text"

pub type Side = shop | insurer
pub Side is Json

pub data Company { name: Label, side: Side }

// The tables are private, so that a route can only reach a row through this module.
pub type State { companies: store.Table<Text, Company> = store.Table() }
pub State is store.Tables

pub const database = saved_state.Database<State>.new()

pub State is saved_state.Stored {
  // This runs after every change. If a rule is broken, nothing is saved.
  fn rules(before: State, after: State, edit tx: Tx) {
    State { companies } = after  // A new table won't compile until it's listed here.
    is_operator = tx.role == operator_role

    companies_are_fixed =
      companies.all_changes(before.companies, (_, was, _) => is_operator and was is none)
    tx.guard_rule("only the operator adds a company, and none changes", companies_are_fixed)
  }
}

pub fn State.add_company(edit self, id: Str, take company: Company) {
  @companies.insert(id, company)
}

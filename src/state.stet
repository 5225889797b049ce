// The stored tables. Each subject has a part in state/, with its rows, the bodies of its requests
// and the changes that they make. These parts apply to every subject:
// - access.stet says who may see and do what, and daily.stet how much a company may add in a day.
// - rules.stet has the rules that every change has to follow, and quotas.stet those about size.
// - effects.stet has the terms in which each change claims what it does.
part state/access, state/companies, state/daily, state/decisions, state/effects, state/invoices
part state/lines, state/quotas, state/repairs, state/reversals, state/revisions, state/rules
part state/supplements, state/waiting

import error
import json { Json }
import settings
import time { Date }
import server/http { SignedIn }
import server/rules
import server/saved_state { Tx }
import server/store
import ./amounts { Amounts, Measure, Money, nothing, SomeAmounts }
import ./fields { Label, Note, Reason, Stamp }
import ./ledger { Action, Entry, Line, Revision }

// A route can only change a row through this module, and only see a repair through access.stet.
// A key with two parts is a repair's id and then the row's own.
pub type State {
  pub readonly companies: store.Table<Text, Company> = store.Table(),
  pub readonly users: store.Table<Text, User, store.InMemory, UserIndexes> = store.Table(),
  repairs: store.Table<Text, Repair, store.InMemory, RepairIndexes> = store.Table(),
  supplements: store.Table<(Text, Text), Supplement> = store.Table(),
  lines: store.Table<(Text, Text), Line> = store.Table(),
  waiting: store.Table<(Text, Text), Waiting, store.InMemory, WaitingIndexes> = store.Table(),
  invoices: store.Table<(Text, Text), Invoice, store.InMemory, InvoiceIndexes> = store.Table(),
  daily_items: store.Table<(Text, Date), Size> = store.Table(),  // By a company's id and the day.
}

pub State is store.Tables

pub const database = saved_state.Database<State>.new()

fn stamp(tx: Tx) -> Stamp { Stamp { author_id: tx.user_id, at: tx.now } }

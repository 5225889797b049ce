// The routes by which a shop bills for approved lines.
import json { Json }
import server/http { Created, Reply, Request, Response, SignedIn }
import server/saved_state { Database }
import server/verbs { Verbs }
import ./amounts { Amounts }
import ./paging { Listing, listing, Wanted }
import ./state { Access, daily_limit, database, Invoice, NewInvoice, State }
import ./views { author_of, Named }

pub fn add_routes(edit router: http.Router<Text>) {
  // A last invoice on 100 lines that each have the longest history is near the default CPU time.
  router.with(http.Options { cpu: 5s }, group => {
    group.write("POST /repairs/:repair_id/invoices", issue)
  })

  router.read("GET /repairs/:repair_id/invoices", list)
  router.read("GET /repairs/:repair_id/invoices/:invoice_id", show)
}

// `amounts` is what the invoice charged, and `billed` is what's left of that after credits.
data ChargeView is Json { line_id: Text, description: Text, amounts: Amounts, billed: Amounts }

data InvoiceView is Json {
  id: Text,
  number: Text,
  author: Named,
  at: Moment,
  lines: List<ChargeView>,
}

fn view(state: State, access: Access, id: Str, invoice: Invoice) -> InvoiceView {
  InvoiceView {
    id,
    number: invoice.number,
    author: author_of(state, invoice.issued),
    at: invoice.issued.at,
    lines: invoice.line_ids.map(line_id => state.read_line(access, line_id, line => ChargeView {
      line_id,
      description: line.description,
      amounts: line.charged_by(id) else panic("an invoice is in the history of each of its lines"),
      billed: line.billed_by(id),
    })),
  }
}

fn issue(caller: SignedIn<Text>, request: Request, repair_id: Str, new: NewInvoice) -> Response {
  claim before State.issue_invoice(_, _, repair, sent, _) { repair == repair_id and sent == new }
  claim if succeeds { Database.write returned result }

  database.write(request, caller, (state, tx) => {
    claim if succeeds {
      State.issue_invoice.calls.size == 1 and State.issue_invoice never failed
    }

    id = state.issue_invoice(edit tx, repair_id, new, daily_limit())
    access = state.access(caller, repair_id)
    Created(view(state, access, id, state.invoice(access, id))).respond()
  })
}

fn list(
  caller: SignedIn<Text>,
  request: Request,
  repair_id: Str,
  wanted: Wanted,
) -> Listing<InvoiceView> {
  database.read(request, state => {
    access = state.access(caller, repair_id)
    invoices = state.invoices_of(access)
    listing(
      invoices.page(
        wanted.from,
        wanted.limit,
        ((_, id), invoice) => view(state, access, id, invoice),
      )
    )
  })
}

fn show(caller: SignedIn<Text>, request: Request, repair_id: Str, invoice_id: Str) -> InvoiceView {
  database.read(request, state => {
    access = state.access(caller, repair_id)
    view(state, access, invoice_id, state.invoice(access, invoice_id))
  })
}

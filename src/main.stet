// A service where body shops ask for additions to an estimate, insurers decide them line by line,
// and invoices stay within what's approved. NOTES.md lists the rules that must always hold, and
// README.md says what's proved and what's only tested.

import codec
import cores
import settings
import system
import server/auth
import server/config
import server/http
import server/saved_state
import ./companies
import ./invoices
import ./ledger { Line }
import ./lines
import ./repairs
import ./state { DailyLimit, database, operator_role, State }
import ./supplements
import ./waiting

// Only its own handler makes each change, so none can be slipped in beside another.
claim never uses State.open_repair except [repairs.open]
claim never uses State.file_supplement except [supplements.file]
claim never uses State.decide except [lines.decide]
claim never uses State.approve_rest except [supplements.approve_rest]
claim never uses State.revise except [lines.revise]
claim never uses State.cancel except [lines.cancel]
claim never uses State.withdraw except [lines.withdraw]
claim never uses State.issue_invoice except [invoices.issue]
claim never uses State.credit except [lines.credit]

// No other code adds to a line's history, and each of these claims all that it adds. So a revised
// request is decided only by a decision that names it.
claim never uses Line.record except [
  State.decide,
  State.approve_rest,
  State.revise,
  State.cancel,
  State.withdraw,
  State.issue_invoice,
  State.credit,
]

// Every other change is a route's write, which is made for its caller.
claim never uses saved_state.Database.change except [state.list_older_lines]

fn add_routes(edit router: http.Router<Text>) {
  companies.add_routes(edit router)
  repairs.add_routes(edit router)
  supplements.add_routes(edit router)
  lines.add_routes(edit router)
  waiting.add_routes(edit router)
  invoices.add_routes(edit router)
  router.health("/healthz", () => true)
}

fn sign_in(operators: config.Tokens, request: http.SignInRequest) -> auth.SignIn<Text> {
  if auth.verify_token(request.bearer(), operators) is some(proof) {
    // Operators and users share one set of ids, and no user's has this prefix.
    return auth.by_proof_lookup(proof, it => :found("operator:{it.id}", operator_role))
  }

  auth.by_hash(request.bearer(), hash => {
    user_id = database.state().user_with_token(codec.hex(hash)) else return :unknown
    :found(user_id, 0)
  })
}

fn read_daily_limit() -> DailyLimit {
  DailyLimit { shop: read_items("SHOP_DAILY_LIMIT"), insurer: read_items("INSURER_DAILY_LIMIT") }
}

fn read_items(name: Literal) -> Int {
  // `settings.int` would take an empty value for one that isn't set.
  if Env.get(name) == "" {
    fail settings.invalid(name, "is empty, and has to be from 1 to 10000000")
  }

  settings.int(name, 1, 10_000_000) else 10_000
}

fn main() {
  system.private_file_modes()  // so that this machine's other users can't read what it saves
  host = settings.host("HOST") else "127.0.0.1"
  port = settings.port("PORT") else 8080
  operators = config.tokens_from_env("OPERATOR_TOKENS")
  daily_limit = read_daily_limit()
  http_config = http.Config {
    max_body: 262_144,
    staff_role: operator_role,
    logged_params: ["company_id", "user_id", "repair_id", "line_id"],  // None of these is secret.
  }

  // Check the settings first, since opening the data may upgrade it, and that can't be undone.
  http_config.validate(host)
  with settings.Given = settings.give(daily_limit), saved_state.Store = database.open() {
    state.list_older_lines()
    cores.each(config.core_count(port), _ => {
      http.serve(
        host,
        port,
        http_config,
        request => sign_in(operators, request),
        http.coded_errors,
        add_routes,
        store: database.upkeep(),
      )
    })
  }
}

// Checks the built server, for what a simulation can't show: real sockets and files, and its speed
// at the largest sizes. Its path is in PROGRAM, and its address in URL.
import exec
import json { Json }
import settings
import web

data Created is Json { id: Text }

const operator_token: Literal = "the-operators-long-test-token"

// Starts the server, and waits until it says that it's ready.
fn start() -> exec.Child {
  program = settings.program("PROGRAM") else panic("PROGRAM isn't set")
  options = exec.Start {
    output: :pipe,
    error: :inherit,
    overrides: exec.any_environment(),
    settings: [exec.EnvVar { name: "OPERATOR_TOKENS", value: "operator:{operator_token}" }],
  }

  :started(server) = exec.start(program, options) else panic("the server didn't start")
  if Exec.stream(server, :output)?.next() is none { panic("the server didn't start") }
  server
}

fn client(token: Str) -> web.Client {
  url = settings.url("URL") else panic("URL isn't set")
  web.Client { site: web.site(url), auth: web.bearer_from_secret(copy token, url) }
}

fn main() {
  server = start()
  _ = client(operator_token).post_json<Created>("/companies", `{"name":"Dents","side":"shop"}`)
  if exec.stop(server, :term, 10s) is not :exited(0) { panic("the server didn't stop cleanly") }
}

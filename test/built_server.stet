// For the scripts: starting the built server, and joining its club.
import exec
import json { Json }
import settings
import web

data Login is Json { name: Text, password: Text, code: Text? }
data Joined is Json { token: Text }

pub fn program() -> exec.Command { settings.program("PROGRAM") else panic("PROGRAM isn't set") }

// Starts the server, and waits until it says that it's ready.
pub fn start(take variables: List<exec.EnvVar> = []) -> exec.Child {
  options = exec.Start {
    settings: variables,
    output: :pipe,
    error: :inherit,
    overrides: exec.any_environment(),
  }

  :started(server) = exec.start(program(), options) else panic("the server didn't start")
  if Exec.stream(server, :output)?.next() is none { panic("the server didn't start") }
  server
}

fn url() -> Url { settings.url("URL") else panic("URL isn't set") }

pub fn stranger() -> web.Client { web.Client { site: web.site(url()) } }

// The body of Ann's request to join.
pub fn login(code: Str? = none) -> Text {
  json.encode(Login { name: "ann", password: "a long password", code })
}

// Signs Ann up, and returns a client that sends her token.
pub fn join(code: Str? = none) -> web.Client {
  var api = stranger()
  token = api.post_json<Joined>("/join", login(code)).token
  api.auth = web.bearer_from_secret(copy token, url())
  api
}

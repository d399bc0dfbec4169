// A short check of the built server, for what a simulation can't show: real sockets, files and
// environment variables.
import exec
import json { Json }
import settings
import system
import unix
import web

data Login is Json { name: Text, password: Text, code: Text }
data Joined is Json { token: Text }
data Named is Json { name: Text }

fn program() -> exec.Command { settings.program("PROGRAM") else panic("PROGRAM isn't set") }

fn with_join_code(code: system.Setting) -> exec.Start {
  exec.Start {
    settings: [exec.EnvVar { name: "JOIN_CODE", value: code }],
    overrides: exec.any_environment(),
  }
}

fn check_wont_start(code: system.Setting) {
  run = exec.run(program(), with_join_code(code), timeout: 30s)
  if run.status is not :exited(2) or not run.error.contains("JOIN_CODE") {
    panic("a short code wasn't refused")
  }
}

// Starts the server, and waits until it says that it's ready.
fn start() -> exec.Child {
  options = exec.Start { ..with_join_code("twelve-chars"), output: :pipe, error: :inherit }
  :started(server) = exec.start(program(), options) else panic("the server didn't start")
  if Exec.stream(server, :output)?.next() is none { panic("the server didn't start") }
  server
}

fn main() {
  url = settings.url("URL") else panic("URL isn't set")
  var api = web.Client { site: web.site(url) }, server = start()
  login = Login { name: "ann", password: "a long password", code: "twelve-chars" }
  guess = json.encode(Login { ..login, code: "eleven-char" })
  stranger = api.send("/join", web.Request { method: "POST", body: :json(guess) })
  if stranger.status() != some(403) { panic("a stranger wasn't refused") }

  token = api.post_json<Joined>("/join", json.encode(login)).token
  api.auth = web.bearer_from_secret(copy token, url)
  loft = `{"name": "De Toren", "position": {"east": 3000, "north": -4000}}`
  _ = api.post_json<Named>("/loft", loft)

  // The loft is really on the disk, so its owner can't found another.
  _ = exec.stop(server, :kill, 0s)
  check_wont_start("eleven-char")
  check_wont_start("")
  server = start()
  again = api.send("/loft", web.Request { method: "POST", body: :json(loft) })
  if again.status() != some(409) { panic("the loft is lost") }

  // On Windows, :term is a kill.
  stopped = exec.stop(server, :term, 10s)
  if stopped is not :exited(0) and Process.system() is not :windows {
    panic("the server didn't stop cleanly")
  }
}

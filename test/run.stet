// A short check of the built server, for what a simulation can't show: real sockets, files and
// environment variables.
import exec
import json { Json }
import system
import unix
import web
import ./built_server

data Named is Json { name: Text }

fn with_join_code(code: system.Setting) -> List<exec.EnvVar> {
  [exec.EnvVar { name: "JOIN_CODE", value: code }]
}

fn check_wont_start(code: system.Setting) {
  options = exec.Start { settings: with_join_code(code), overrides: exec.any_environment() }
  run = exec.run(built_server.program(), options, timeout: 30s)
  if run.status is not :exited(2) or not run.error.contains("JOIN_CODE") {
    panic("a short code wasn't refused")
  }
}

fn main() {
  var server = built_server.start(with_join_code("twelve-chars"))
  guess = web.Request { method: "POST", body: :json(built_server.login(code: "eleven-char")) }
  if built_server.stranger().send("/join", guess).status() != some(403) {
    panic("a stranger wasn't refused")
  }

  api = built_server.join(code: "twelve-chars")
  loft = `{"name": "De Toren", "position": {"east": 3000, "north": -4000}}`
  _ = api.post_json<Named>("/loft", loft)

  // The loft is really on the disk, so its owner can't found another.
  _ = exec.stop(server, :kill, 0s)
  check_wont_start("eleven-char")
  check_wont_start("")
  server = built_server.start(with_join_code("twelve-chars"))
  again = api.send("/loft", web.Request { method: "POST", body: :json(loft) })
  if again.status() != some(409) { panic("the loft is lost") }

  // On Windows, :term is a kill.
  stopped = exec.stop(server, :term, 10s)
  if stopped is not :exited(0) and Process.system() is not :windows {
    panic("the server didn't stop cleanly")
  }
}

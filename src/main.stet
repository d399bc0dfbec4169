// The Pigeon Loft League: a winter of pigeon races for one club. routes/ has the HTTP API, and
// state.stet has the stored data and its rules. NOTES.md lists what must always hold.

import cores
import settings
import system
import server/auth
import server/config
import server/http
import server/members
import server/saved_state
import server/saved_state_disk
import ./admission
import ./routes/accounts
import ./routes/birds
import ./routes/landmarks
import ./routes/leaving
import ./routes/lofts
import ./routes/plans
import ./routes/privacy
import ./routes/races
import ./routes/standings
import ./routes/trainings
import ./routes/waiting
import ./save_cutoff
import ./state { database }
import ./timetable

// /join, which asks for the code, is the only way to get an account.
claim never uses members.sign_up_by_name except [accounts.join]

fn add_routes(edit router: http.Router<Text>) {
  accounts.add_routes(edit router)
  birds.add_routes(edit router)
  landmarks.add_routes(edit router)
  leaving.add_routes(edit router)
  lofts.add_routes(edit router)
  plans.add_routes(edit router)
  races.add_routes(edit router)
  standings.add_routes(edit router)
  trainings.add_routes(edit router)
  timetable.add_job(edit router)
  router.health("/healthz", () => true)
}

fn sign_in(request: http.SignInRequest, started: Moment) -> auth.SignIn<Text> {
  waiting.for_backlog(started)
  members.identify_caller(request, database.members())
}

// HOSTS lists the names that the server answers to, and DATA is the folder for its data. If
// JOIN_CODE is set, joining takes that code.
pub fn main() {
  system.private_file_modes()  // so that this machine's other users can't read what it saves
  host = settings.host("HOST") else "127.0.0.1"
  port = settings.port("PORT") else 8080
  who_may_join = admission.from_settings()

  http_config = http.Config {
    max_body: 65_536,
    logged_params: ["id"],  // The log shows each write's :id, so it mustn't be a secret.
  }

  // Check the settings first, since opening the data may upgrade it, and that can't be undone.
  http_config.validate(host)
  with settings.Given = settings.give(who_may_join),
      saved_state.Store = saved_state_disk.open(database),
      save_cutoff.SaveCutoff = save_cutoff.Cutoff(Clock.now()) {
    started = Clock.now()

    // Up to four cores serve requests. They share what's provided above, and each has its own
    // copy of anything that's created inside this call.
    cores.each(config.core_count(port), _ => {
      http.serve(
        host,
        port,
        http_config,
        request => sign_in(request, started),
        http.coded_errors,
        add_routes,
        store: database.upkeep(),
      )
    })
  }
}

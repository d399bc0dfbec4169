// Leaving the club. The request waits for the member's birds that are due to fly, and then deletes
// the account. A job deletes their rows afterward, unless the timetable comes to them first.
import server/account
import server/http { Request, Response, SignedIn }
import server/members
import server/verbs { Verbs }
import /src/state { State, database }
import ./waiting

pub fn add_routes(edit router: http.Router<Text>) {
  // This hashes a password, so it gets a longer time limit.
  router.with(members.slow, group => group.write("DELETE /me", delete_account))

  database.background(edit router, operator => {
    members.clean_up_removed(operator, database, State.remove_member)
  })
}

// Ten minutes after logging in, a member has to send their password to do this.
fn delete_account(caller: SignedIn<Text>, request: Request) -> Response {
  password = account.password_if_sent(request)
  asked_at = Clock.now()
  waiting.until(state => may_leave(state, caller.id, asked_at))
  members.confirm_caller(request, caller, password, database, grace: 600s)

  // A plan may have released a bird while the password was checked.
  waiting.write_when(
    request,
    caller,
    (state, tx) => may_leave(state, tx.user_id, tx.now),
    (_, tx) => {
      tx.allow_when_full()
      members.remove_account(edit tx, copy tx.user_id, members.as_self(), database)
      http.empty(204)
    },
  )
}

// A member has to stay for a plan or a race that's overdue, so that their birds fly in it. A bird
// that a plan has released holds them too, even if the clock has been set back since.
fn may_leave(state: State, owner: Str, now: Moment) -> Bool {
  if waiting.is_held_by_plan(state, owner, now) { return false }
  not state.birds.all().under(owner).to_list().any((((_, id), bird)) => {
    booking = bird.booking else return false
    state.has_released(owner, id, booking)
      or (booking.at <= now and state.releases.get(booking.release)?.kind == :race)
  })
}

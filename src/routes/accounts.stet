// Signing up, and logging in and out.
import error
import settings
import server/account
import server/http { Anyone, NoLimit, Request, Response, SignedIn }
import server/members
import server/verbs { Verbs }
import /src/admission { Admission }
import /src/state { database }

pub fn add_routes(edit router: http.Router<Text>) {
  router.write("POST /logout", log_out)

  // These hash a password, so they get a longer time limit.
  router.with(members.slow, group => {
    group.write("POST /join", join)
    group.write("POST /login", log_in)
  })
}

// server/members limits these two itself. A wrong code is refused before that, so that a stranger
// can't use up the tries of a member at the same address.
fn join(_: Anyone<NoLimit>, request: Request) -> Response {
  // No account is made until the code in this request has been accepted.
  claim before members.sign_up_by_name(_, _) {
    any code_in(_) returned code { Admission.admits(_, code) returned true }
  }

  // This comes first, or the sign-up's 409 would tell a stranger which names are taken.
  if not settings.Given<Admission>.get().admits(code_in(request)) {
    fail error.forbidden("Joining takes the club's code.", code: "wrong_code")
  }

  members.sign_up_by_name(request, database)
}

// A code that can't be read as text is no code, which a club that has none mustn't refuse.
fn code_in(request: Request) -> Text? {
  account.text_if_sent(request, "code") catch error.Error { status: 400, .. } { none }
}

fn log_in(_: Anyone<NoLimit>, request: Request) -> Response {
  members.log_in_by_name(request, database)
}

fn log_out(caller: SignedIn<Text>, request: Request) -> Response {
  members.log_out(request, caller, database)
}

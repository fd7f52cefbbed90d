// Signing up, logging in and leaving.
import error
import settings
import server/account
import server/http { Anyone, NoLimit, Request, Response, SignedIn }
import server/members
import server/verbs { Verbs }
import ./join_code { JoinCode }
import ./state { database, State }

pub fn add_routes(edit router: http.Router<Text>) {
  router.write("POST /logout", log_out)

  // These hash a password, so they get a longer time limit.
  router.with(members.slow, group => {
    group.write("POST /join", join)
    group.write("POST /login", log_in)
    group.write("DELETE /me", leave)
  })

  members.on_removed(edit router, database, State.remove_member)
}

// server/members limits these two itself.
fn join(_: Anyone<NoLimit>, request: Request) -> Response {
  // This comes first, so that a stranger can't learn which names are taken.
  if not settings.Given<JoinCode>.get().admits(code_in(request)) {
    fail error.forbidden("the join code is missing or wrong", code: "wrong_code")
  }

  members.sign_up_by_name(request, database)
}

// A code that can't be read, such as a number or one in a broken body, counts as missing.
fn code_in(request: Request) -> Text? {
  account.text_if_sent(request, "code") catch _ { none }
}

fn log_in(_: Anyone<NoLimit>, request: Request) -> Response {
  members.log_in_by_name(request, database)
}

fn log_out(caller: SignedIn<Text>, request: Request) -> Response {
  members.log_out(request, caller, database)
}

// Ten minutes after logging in, a member has to send their password to do this.
fn leave(caller: SignedIn<Text>, request: Request) -> Response {
  password = account.password_if_sent(request)
  members.delete_account(request, caller, password, database, password_grace: 600s) catch refusal {
    // The library calls a missing password wrong.
    if password is none and refusal.client_code() == "bad_password" {
      fail error.forbidden("send `password` to erase your account", code: "password_needed")
    }

    fail refusal
  }
}

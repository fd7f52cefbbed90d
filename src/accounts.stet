// Signing up, logging in, changing a password and leaving.
import error
import settings
import unicode
import server/account
import server/http { Anyone, NoLimit, Request, Response, SignedIn }
import server/members
import server/verbs { Verbs }
import ./join_code { JoinCode }
import ./state { database, State }

pub fn add_routes(edit router: http.Router<Text>) {
  router.write("POST /logout", log_out)

  // These hash a password, so they get a longer time limit.
  router.with(members.slow, group => {
    group.write("POST /join", join)
    group.write("POST /login", log_in)
    group.write("PUT /password", change_password)
    group.write("DELETE /me", leave)
  })

  members.on_removed(edit router, database, State.remove_member)
}

// server/members limits these two itself.
fn join(_: Anyone<NoLimit>, request: Request) -> Response {
  // This comes first, so that a stranger can't learn which names are taken.
  if not settings.Given<JoinCode>.get().admits(readable_text(request, "code")) {
    fail error.forbidden("the join code is missing or wrong", code: "wrong_code")
  }

  members.sign_up_by_name(request, database)
}

// A field that can't be read, such as a number or one in a broken body, counts as missing.
fn readable_text(request: Request, field: Literal) -> Text? {
  account.text_if_sent(request, field) catch _ { none }
}

fn log_in(_: Anyone<NoLimit>, request: Request) -> Response {
  members.log_in_by_name(request, database)
}

fn log_out(caller: SignedIn<Text>, request: Request) -> Response {
  members.log_out(request, caller, database)
}

// This ends all of the caller's sessions, and the reply has the token of a new one.
fn change_password(caller: SignedIn<Text>, request: Request) -> Response {
  password = required_password(request, "password")
  new_password = required_password(request, "new_password")

  // The library refuses a member's name as their password only when they join.
  if database.members().get(caller.id) is some(member)
      and readable_text(request, "new_password") is some(text)
      and unicode.name_key(text) == unicode.name_key(member.name) {
    fail error.bad_request(
      "the password can't be the name that you sign in with",
      code: "bad_password",
    )
  }

  members.new_password(request, caller, password, new_password, database, (_, member) => {
    member.to_response()
  })
}

// Unlike `account.password_in`, this says which field is missing.
fn required_password(request: Request, field: Literal) -> account.Password {
  error.check_field(field, account.password_if_sent(request, field), "it's missing")
}

// Ten minutes after logging in, a member has to send their password to do this.
fn leave(caller: SignedIn<Text>, request: Request) -> Response {
  password = account.password_if_sent(request)
  members.delete_account(request, caller, password, database, password_grace: 600s) catch refusal {
    // The library calls a missing password wrong.
    if password is none and refusal.client_code() == "bad_password" {
      fail error.forbidden("send `password` to erase your account", code: "password_needed")
    }

    fail refusal
  }
}

// Signing up, logging in and leaving.
import error
import server/account
import server/http { Anyone, NoLimit, Request, Response, SignedIn }
import server/members
import server/verbs { Verbs }
import /src/state { database, State }

pub fn add_routes(edit router: http.Router<Text>) {
  router.write("POST /logout", log_out)

  // These hash a password, so they get a longer time limit.
  router.with(members.slow, group => {
    group.write("POST /join", join)
    group.write("POST /login", log_in)
    group.write("DELETE /me", leave)
  })

  members.on_removed(edit router, database, State.remove_member)
}

// server/members limits these two itself.
fn join(_: Anyone<NoLimit>, request: Request) -> Response {
  members.sign_up_by_name(request, database)
}

fn log_in(_: Anyone<NoLimit>, request: Request) -> Response {
  members.log_in_by_name(request, database)
}

fn log_out(caller: SignedIn<Text>, request: Request) -> Response {
  members.log_out(request, caller, database)
}

// `State.rules` refuses this if she's the only organizer.
fn leave(caller: SignedIn<Text>, request: Request) -> Response {
  claim before members.remove_account(_, id, _, _) {
    id == caller.id and members.confirm_password(by: caller) returned _
  }

  password = account.password_if_sent(request)
    else fail error.forbidden("the password is wrong", code: "bad_password")
  members.confirm_password(request, caller, password, database)
  database.write(request, caller, (_, tx) => {
    tx.allow_when_full()
    members.remove_account(edit tx, caller.id, members.as_self(), database)
    http.empty(204)
  })
}

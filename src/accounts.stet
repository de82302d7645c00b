// Signing up, getting and giving up a token, and appointing editors.
import error
import server/http { Anyone, NoLimit, Request, Response, SignedIn, Staff }
import server/members
import server/verbs { Verbs }
import ./state { chief_role, constructor_role, database, editor_role }

pub fn add_routes(edit router: http.Router<Text>) {
  router.write("POST /logout", log_out)
  router.write("PUT /editors/:name", appoint)
  router.write("DELETE /editors/:name", dismiss)

  // These hash a password, so they get a longer time limit.
  router.with(members.slow, group => {
    group.write("POST /join", join)
    group.write("POST /login", log_in)
  })
}

// server/members limits the rate of these two itself.
fn join(_: Anyone<NoLimit>, request: Request) -> Response {
  members.sign_up_by_name(request, database)
}

fn log_in(_: Anyone<NoLimit>, request: Request) -> Response {
  members.log_in_by_name(request, database)
}

fn log_out(caller: SignedIn<Text>, request: Request) -> Response {
  members.log_out(request, caller, database)
}

fn appoint(caller: Staff<Text>, request: Request, name: Str) -> Response {
  claim before members.set_role(_, _, role, _, _) {
    caller.role >= chief_role > editor_role and role == editor_role
  }

  set_role(caller, request, name, editor_role)
}

fn dismiss(caller: Staff<Text>, request: Request, name: Str) -> Response {
  claim before members.set_role(_, _, role, _, _) {
    caller.role >= chief_role > editor_role and role < editor_role
  }

  set_role(caller, request, name, constructor_role)
}

fn set_role(caller: Staff<Text>, request: Request, name: Str, role: Int) -> Response {
  if caller.role < chief_role { fail error.forbidden("only the chief editor may do that") }
  database.write(request, caller, (_, tx) => {
    // `by_name` would miss a name with an @, since the desk confirms no addresses. No name here
    // proves who has it, so the chief has to ask the person which one they joined under.
    member = error.found(tx.members.any_by_name(name))
    members.set_role(edit tx, member.id, role, members.as_staff(caller), database)
    http.empty(204)
  })
}

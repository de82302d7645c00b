// The routes for members: joining, their tokens and passwords, who is an editor, and who is shut
// out. It also installs the chief, as the server starts.
import error
import json { Json }
import settings
import sha256
import server/account
import server/http { Anyone, NoLimit, Request, Response, SignedIn, Staff }
import server/members { Member, Members }
import server/rules
import server/saved_state { Tx }
import server/verbs { Verbs }
import ../state/state { chief_role, constructor_role, database, editor_role }

pub fn add_routes(edit router: http.Router<Text>) {
  router.write("POST /logout", log_out)
  router.write("POST /logout-all", log_out_everywhere)
  router.read("GET /editors", list_editors)
  router.write("PUT /editors/:name", appoint)
  router.write("DELETE /editors/:name", dismiss)
  router.write("DELETE /shut-out/:name", let_in)

  // No quota bounds the rejected puzzles that this removes, and 20,000 take about a second.
  router.with(http.Options { cpu: 60s }, group => group.write("PUT /shut-out/:name", shut_out))

  // These hash a password, so they get a longer time limit.
  router.with(members.slow, group => {
    group.write("POST /join", join)
    group.write("POST /login", log_in)
    group.write("PUT /password", change_password)
  })
}

// With no code, anyone may join.
pub data Invitation { code: settings.Secret? }

fn Invitation.admits(self, sent: [u8]?) -> Bool {
  claim result == (@code is none or (@code is some(set) and sent == some(Str(set.expose()).bytes)))

  code = @code else return true
  sent is some(guess) and sha256.constant_time_eq(guess, code.expose())
}

// Other alphabets have letters that look just like these, so a stranger could pass for a member.
fn is_latin(name: Str) -> Bool {
  name.chars.all(letter => letter is ' '..='~' | 'À'..='Ö' | 'Ø'..='ö' | 'ø'..='ÿ')
}

// server/members limits the rate of these two itself.
fn join(_: Anyone<NoLimit>, request: Request) -> Response {
  claim before members.sign_up_and_log_in(_, _, _, _) { last Invitation.admits returned true }
  claim before members.sign_up_and_log_in(_, login, _, _) {
    every letter in login.name.chars {
      32 <= Int(letter) <= 126 or (0xC0 <= Int(letter) <= 0xFF and letter is not '×' | '÷')
    }
  }

  // A header that's sent twice isn't the code either.
  sent = request.header_bytes("join-code") catch error.Error { status: 400, .. } { none }
  if not settings.Given<Invitation>.get().admits(sent) {
    fail error.forbidden("joining takes the right Join-Code header", code: "not_invited")
  }

  login = members.login_in(request, "name")
  if not is_latin(login.name) {
    fail error.bad_request(
      "a name may have only ASCII and the letters from À to ÿ",
      code: "bad_name",
    )
  }

  members.sign_up_and_log_in(request, login, database, (_, member) => {
    member.to_member().to_response()
  })
}

fn log_in(_: Anyone<NoLimit>, request: Request) -> Response {
  members.log_in_by_name(request, database)
}

fn log_out(caller: SignedIn<Text>, request: Request) -> Response {
  members.log_out(request, caller, database)
}

// A token that still works has to be ended, even if it comes with a key that was used before.
fn log_out_everywhere(caller: SignedIn<Text>, request: Request) -> Response {
  database.write(request, rules.caller(caller).ignore_idempotency_key(), (_, tx) => {
    tx.allow_when_full()
    members.end_sessions(edit tx, caller.id, members.as_self(), database)
    http.empty(204)
  })
}

// Ends all of the caller's tokens, and responds as a login does.
fn change_password(caller: SignedIn<Text>, request: Request) -> Response {
  old_password = account.password_in(request, "old_password")
  new_password = account.password_in(request, "new_password")
  members.new_password(request, caller, old_password, new_password, database, (_, member) => {
    member.to_response()
  })
}

fn permit_chief(caller: Staff<Text>) {
  if caller.role < chief_role { fail error.forbidden("only the chief editor may do that") }
}

data Editors is Json { editors: List<Text> }

fn list_editors(caller: Staff<Text>, request: Request) -> Editors {
  claim if succeeds { caller.role >= chief_role }

  permit_chief(caller)
  saved_state.read(request, database.members(), everyone => {
    Editors { editors: with_role_from(everyone, editor_role).map(member => member.name) }
  })
}

// Those who have that role or a higher one. It reads a page at a time, since strangers may have
// made any number of accounts, and memory may be short.
fn with_role_from(everyone: Members, role: Int) -> List<Member> {
  var found = List<Member>(), after = ""
  loop {
    page = everyone.list(after, limit: 500)
    found.append(page.items.filter(member => member.role >= role))
    after = page.next else return found
  }
}

fn appoint(caller: Staff<Text>, request: Request, name: Str) -> Response {
  claim before members.set_role(_, _, role, _, _) {
    caller.role >= chief_role > editor_role and role == editor_role
  }

  set_role(caller, request, name, editor_role)
}

fn dismiss(caller: Staff<Text>, request: Request, name: Str) -> Response {
  claim before members.set_role(_, _, role, _, _) {
    caller.role >= chief_role > editor_role and role < editor_role
  }

  set_role(caller, request, name, constructor_role)
}

fn set_role(caller: Staff<Text>, request: Request, name: Str, role: Int) -> Response {
  permit_chief(caller)
  database.write(request, caller, (_, tx) => {
    member = member_named(tx, name)
    if member.disabled and role >= editor_role {
      fail error.conflict("that member is shut out", code: "shut_out")
    }

    members.set_role(edit tx, member.id, role, members.as_staff(caller), database)
    http.empty(204)
  })
}

fn shut_out(caller: Staff<Text>, request: Request, name: Str) -> Response {
  database.write(request, caller, (desk, tx) => {
    desk.shut_out(edit tx, member_named(tx, name), members.as_staff(caller))
    http.empty(204)
  })
}

fn let_in(caller: Staff<Text>, request: Request, name: Str) -> Response {
  database.write(request, caller, (_, tx) => {
    state.let_in(edit tx, member_named(tx, name), members.as_staff(caller))
    http.empty(204)
  })
}

// `by_name` would miss a name with an @, since the desk confirms no addresses. No name here proves
// who has it, so the chief has to ask a person which one they joined under.
fn member_named(tx: Tx, name: Str) -> Member { error.found(tx.members.any_by_name(name)) }

// Adds the chief that the settings name, unless that name is taken. The same change makes every
// earlier chief a constructor, and ends their tokens. Older data may have several. It fails if
// that leaves nobody with the name.
pub fn install_chief() {
  members.add_admin_from_env_with(
    "CHIEF_NAME",
    "CHIEF_PASSWORD",
    database,
    role: chief_role,
    (saved_state.Draft { tx, .. }, chief) => {
      tx.allow_when_full()
      for member in with_role_from(tx.members, chief_role) {
        if member.id == chief.id { continue }

        // No chief outranks another, so this rests on the say of whoever starts the server.
        members.set_role(edit tx, member.id, constructor_role, members.allowed_by_app(), database)
        members.end_sessions(edit tx, member.id, members.allowed_by_app(), database)
      }
    },
  )

  // If it couldn't add them, the library has only logged why, in a warning.
  name = settings.text("CHIEF_NAME") else return
  if not name.is_empty() and database.members().any_by_name(name) is none {
    fail settings.invalid("CHIEF_NAME", "that chief couldn't be added, so the server won't start")
  }
}

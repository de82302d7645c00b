// Who a request is from. A caller may lose their token or role while they hold back a body, so a
// request is judged by the rights that they have once all of it has arrived.
//
// `identify` sees to that for a body within the server's own limit. It can't wait for a larger one,
// so a route that takes one has to be added with `add_large_write`.
import error
import server/auth
import server/http { Input, Reply, SignedIn }
import server/members
import server/rules
import server/verbs { Route, Verbs }
import ./state/state { database }

// Raising the server's own limit would let `identify` cover every route. But a body that it waits
// for competes for memory with strangers', and when that was tried, 1,500 slow uploads from one
// member held up another's large puzzle for ten seconds.
pub const usual_max_body = 64 << 10
const large_max_body = 256 << 10

// On `:down`, the server reads the body and asks again.
pub fn identify(request: http.SignInRequest) -> auth.SignIn<Text> {
  caller = members.identify_caller(request, database.members())
  if caller is :known(_) and request.with_body() is none { return :down }
  caller
}

// Does what `router.write` does, for a route whose body may be over the server's own limit.
pub fn add_large_write<A: record of Input, R: Reply>(
  edit router: http.Router<Text>,
  route: Route<http.Writes, Text, SignedIn<Text>, A, R>,
  handler: concurrent fn(SignedIn<Text>, ..A) -> R fails error.Error,
) {
  from handler

  router.with(http.Options { max_body: large_max_body }, group => {
    group.write(route, (caller: SignedIn<Text>, ..inputs) => {
      refuse_if_expired(caller)
      handler(caller, ..inputs)
    })
  })
}

// In a write, the store notices a token that has been ended and a role that has been lost, but not
// a token that has run out of time.
fn refuse_if_expired(caller: SignedIn<Text>) {
  if not database.members().list_sessions(rules.caller(caller)).any(session => session.is_current) {
    fail error.new(401, "the session has ended", code: "bad_key")
  }
}

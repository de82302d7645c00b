// Takes generated steps on both the server and a plain list of members. After each, it tries every
// token that was ever given out, and compares the editors and the puzzles. The model is written
// from NOTES.md and README.md, and shares none of the server's code.
import server/scenarios { TestClient, as_user, power_loss, start }
import ./helpers {
  accept, editors_seen_by, items_in, logged_in, put_password, sign_up, start_with_chief,
  submit_ring, try_login, with_server,
}

// Dana isn't a member until a start names her.
type Person = ann | bo | eve | chief | dana
type Rank = constructor | editor | chief

type Step =
  | log_in(Person)
  | log_out_everywhere(Person)
  | change_password(Person)
  | submit(Person)
  | accept_oldest(Person)  // of their waiting puzzles
  | shut_out(by: Person, whom: Person)
  | let_in(by: Person, whom: Person)
  | appoint(by: Person, whom: Person)
  | dismiss(by: Person, whom: Person)
  | start_as_chief(Person)
  | lose_power

type Steps = List<Step> where it.size <= 10

data Member { password: Text, rank: Rank = :constructor, is_shut_out: Bool = false }
data Token { owner: Person, client: TestClient, is_ended: Bool = false }
data Sent { id: Text, by: Person, is_accepted: Bool = false }

data Desk {
  members: Map<Person, Member> = Map(),
  tokens: List<Token> = [],
  puzzles: List<Sent> = [],
}

// Returns none if they're shut out, or aren't a member.
fn Desk.log_in(edit self, person: Person) -> TestClient? {
  if not @members.has(person) { return none }
  reply = try_login(person.name, @members[person].password)
  expect reply.status() == if @members[person].is_shut_out { 403 } else { 200 }
  if reply.status() != 200 { return none }
  client = as_user(person.name).with_login(reply)
  @tokens.push(Token { owner: person, client })
  client
}

fn Desk.client(edit self, person: Person) -> TestClient? {
  if @tokens.last_where(token => token.owner == person and not token.is_ended) is some(token) {
    return token.client
  }

  @log_in(person)
}

fn Desk.chief_client(edit self) -> TestClient {
  found = Person.all.first_where(person => @members.get(person)?.rank == Rank.chief)
    else panic("no chief")
  @client(found) else panic("a chief can't be shut out")
}

fn Desk.end_tokens(edit self, person: Person) {
  for edit token in @tokens {
    if token.owner == person { token.is_ended = true }
  }
}

fn Desk.change_password(edit self, person: Person) {
  client = @client(person) else return
  old_password = copy @members[person].password
  @members[person].password += "!"
  reply = put_password(client, old_password, @members[person].password)
  @end_tokens(person)
  @tokens.push(Token { owner: person, client: as_user(person.name).with_login(reply) })
  expect try_login(person.name, old_password).status() == 401
}

fn Desk.set_shut_out(edit self, by: Person, whom: Person, is_shut_out: Bool) {
  (client, path) = (@client(by) else return, "/shut-out/{whom.name}")
  reply = if is_shut_out { client.put(path, "") } else { client.delete(path) }
  expected = if @members[by].rank is :constructor {
    403
  } else if @members.get(whom) is some(member) {
    if member.rank is :constructor { 204 } else { 403 }
  } else {
    404
  }

  expect reply.status() == expected
  if expected != 204 { return }
  @members[whom].is_shut_out = is_shut_out
  if is_shut_out {
    @end_tokens(whom)
    @puzzles.retain(sent => sent.by != whom or sent.is_accepted)
  }
}

fn Desk.set_rank(edit self, by: Person, whom: Person, rank: Rank) {
  (client, path) = (@client(by) else return, "/editors/{whom.name}")
  reply = if rank is :editor { client.put(path, "") } else { client.delete(path) }
  expected = if @members[by].rank is not :chief {
    403
  } else if not @members.has(whom) {
    404
  } else if @members[whom].rank is :chief {
    403
  } else if rank is :editor and @members[whom].is_shut_out {
    409
  } else {
    204
  }

  expect reply.status() == expected
  if expected == 204 { @members[whom].rank = rank }
}

fn Desk.start_as_chief(edit self, person: Person) {
  password = "a new chief's password"
  start_with_chief(person.name, password)
  if @members.has(person) { return }
  for earlier in @members.keys() {
    if @members[earlier].rank is not :chief { continue }
    @members[earlier].rank = :constructor
    @end_tokens(earlier)
  }

  @members[person] = Member { password, rank: :chief }
}

fn Desk.take_step(edit self, step: Step) {
  match step {
    :log_in(person) => _ = @log_in(person)
    :log_out_everywhere(person) => {
      client = @client(person) else return
      expect client.post("/logout-all", "").status() == 204
      @end_tokens(person)
    }
    :change_password(person) => @change_password(person)
    :submit(by) => {
      client = @client(by) else return
      @puzzles.push(Sent { id: submit_ring(client, "Ring").text_at("id"), by })
    }
    :accept_oldest(by) => {
      at = @puzzles.find_where(sent => sent.by == by and not sent.is_accepted) else return
      accept(@chief_client(), @puzzles[at].id)
      @puzzles[at].is_accepted = true
    }
    :shut_out(by, whom) => @set_shut_out(by, whom, true)
    :let_in(by, whom) => @set_shut_out(by, whom, false)
    :appoint(by, whom) => @set_rank(by, whom, :editor)
    :dismiss(by, whom) => @set_rank(by, whom, :constructor)
    :start_as_chief(person) => @start_as_chief(person)
    :lose_power => {
      power_loss()
      start([])
    }
  }
}

fn Desk.expect_agreement(edit self) {
  for token in @tokens {
    is_editor = @members[token.owner].rank is not :constructor
    expect token.client.get("/long-answers").status()
      == if token.is_ended { 401 } else if is_editor { 200 } else { 403 }
  }

  editors = @members.keys().filter(person => @members[person].rank is not :constructor)
  expect editors_seen_by(@chief_client()) == editors.map(person => Text(person.name)).sorted()

  expect items_in(@chief_client().get("/puzzles"), "puzzles", ["id", "status"])
    == @puzzles.map(sent => "{sent.id} {if sent.is_accepted { "accepted" } else { "submitted" }}")
}

// Every run begins with these, so that there's something to lose.
const opening: List<Step> = [
  :appoint(:chief, :eve),
  :log_in(:ann),
  :submit(:ann),
  :submit(:ann),
  :submit(:ann),
  :accept_oldest(:ann),
  :submit(:bo),
  :submit(:eve),
  :submit(:chief),
]

test "the server agrees with a plain list of members" (steps: Steps) with scenarios {
  set_time_limit(2m)
  with_server(() => {
    var desk = Desk {}
    for person in [Person.ann, :bo, :eve, :chief] {
      client = if person is :chief { logged_in("chief") } else { sign_up(person.name) }
      desk.members[person] = Member {
        password: "{person.name} password",
        rank: if person is :chief { :chief } else { :constructor },
      }

      desk.tokens.push(Token { owner: person, client })
    }

    for step in opening { desk.take_step(step) }
    for step in steps {
      desk.take_step(step)
      desk.expect_agreement()
    }
  })
}

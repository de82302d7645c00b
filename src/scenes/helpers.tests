// Helpers for the tests that run the real server on a simulated network, disk and clock.
import json
import time
import server/scenarios { Reply, TestClient, anonymous, as_user, checkpoint, move_clock, start }
import ../clues { Clue }
import ../grid { Rows }
import ../main
import ../puzzle { Puzzle }
import ../samples

// Every scene begins on 2027-03-01, just after 09:00 UTC.
pub fn with_server(scenario: fn()) {
  scenarios.run(
    main.main,
    settings: ["CHIEF_NAME=chief", "CHIEF_PASSWORD=chief password"],
    scenario,
  )
}

// Restarts the server with these settings.
pub fn start_with_chief(name: Str, password: Str) {
  start(["CHIEF_NAME={name}", "CHIEF_PASSWORD={password}"])
}

pub fn sign_up(name: Str) -> TestClient {
  as_user(name).with_login(anonymous().post("/join", "name={name}&password={name}+password", :form))
}

// Asks to join as `sign_up` does, but in JSON, and with any Join-Code.
pub fn try_join(name: Str, code: Str? = none) -> Reply {
  client = if code is some(sent) { anonymous().with_header("Join-Code", sent) } else { anonymous() }
  client.post("/join", login_json(name, "{name} password"))
}

pub fn try_login(name: Str, password: Str) -> Reply {
  anonymous().post("/login", login_json(name, password))
}

pub fn login_json(name: Str, password: Str) -> Text {
  json.object().put("name", name).put("password", password).finish()
}

pub fn logged_in(name: Str) -> TestClient {
  as_user(name).with_login(try_login(name, "{name} password"))
}

pub fn new_editor(name: Str) -> TestClient {
  editor = sign_up(name)
  expect logged_in("chief").put("/editors/{name}", "").status() == 204
  editor
}

// Sorted, since they may come in any order.
pub fn editors_seen_by(chief: TestClient) -> List<Text> {
  json.decode<List<Text>>(chief.get("/editors").json_at("editors")).sorted()
}

pub fn puzzle_json(title: Str, rows: [Text], given: [Clue]) -> Text {
  json.object().put("title", title).put("grid", rows).put("clues", given).finish()
}

pub fn send(client: TestClient, title: Str, rows: [Text], given: [Clue]) -> Reply {
  client.post("/puzzles", puzzle_json(title, rows, given))
}

// Sends the grid with rightly numbered clues.
pub fn submit_grid(client: TestClient, title: Str, rows: Rows) -> Reply {
  send(client, title, rows, samples.with_grid(rows).clues)
}

pub fn submit_ring(client: TestClient, title: Str) -> Reply {
  submit_grid(client, title, samples.ring_rows)
}

pub fn put_puzzle(client: TestClient, id: Str, sent: Puzzle) -> Reply {
  client.put("/puzzles/{id}", puzzle_json(sent.title, sent.grid.rows, sent.clues))
}

// `verb` is the end of the path, with any query.
pub fn post_note(client: TestClient, id: Str, verb: Str, note: Str) -> Reply {
  client.post("/puzzles/{id}/{verb}", json.object().put("note", note).finish())
}

// Each as "decision version editor text".
pub fn notes_on(client: TestClient, id: Str) -> List<Text> {
  items_in(client.get("/puzzles/{id}"), "notes", ["decision", "version", "editor", "text"])
}

// Each item of one of the reply's lists, as these fields with spaces between. A null is "(none)".
pub fn items_in(reply: Reply, list: Str, fields: [Str]) -> List<Text> {
  List.filled_by(reply.int_at("{list}.size"), i => {
    paths = fields.map(field => "{list}.{i}.{field}")
    paths
      .map(path => if reply.json_at(path) == "null" { "(none)" } else { reply.text_at(path) })
      .join(" ")
  })
}

// A reply's status, and a refusal's code, as in "204" or "409 clash".
pub fn outcome(reply: Reply) -> Text {
  if reply.status() < 300 {
    "{reply.status()}"
  } else {
    "{reply.status()} {reply.text_at("error")}"
  }
}

// A puzzle's title, status and version, as in "Ring submitted 1".
pub fn standing(client: TestClient, id: Str) -> Text {
  shown = client.get("/puzzles/{id}")
  "{shown.text_at("title")} {shown.text_at("status")} {shown.int_at("version")}"
}

// `query` is any that names a version, as in "?version=2".
pub fn post_accept(client: TestClient, id: Str, query: Str = "") -> Reply {
  client.post("/puzzles/{id}/accept{query}", "")
}

pub fn accept(editor: TestClient, id: Str, query: Str = "") {
  expect post_accept(editor, id, query).status() == 204
}

// Returns the id of a new puzzle that the editor has accepted. It's their own, unless it's `by`
// someone else.
pub fn accepted(editor: TestClient, title: Str, rows: Rows, by: TestClient? = none) -> Text {
  id = submit_grid(by else editor, title, rows).text_at("id")
  accept(editor, id)
  id
}

// The same, for one that the editor has also given a date.
pub fn scheduled(
  editor: TestClient,
  title: Str,
  rows: Rows,
  date: Str,
  by: TestClient? = none,
) -> Text {
  id = accepted(editor, title, rows, by)
  expect put_date(editor, id, date).status() == 204
  id
}

pub fn put_date(client: TestClient, id: Str, date: Str) -> Reply {
  client.put("/puzzles/{id}/date", json.object().put("date", date).finish())
}

pub fn post_swap(client: TestClient, id: Str, other_id: Str) -> Reply {
  client.post("/puzzles/{id}/swap", json.object().put("with", other_id).finish())
}

pub fn put_min_letters(client: TestClient, letters: Int) -> Reply {
  client.put("/long-answers", json.object().put("min_letters", letters).finish())
}

// Sets the server's clock to a time such as "2027-03-01T23:59:59Z".
pub fn set_clock(wanted: Str) {
  moment = time.parse(wanted) else panic("that isn't a time")
  move_clock(moment - Moment.from_ms(checkpoint().at))
}

pub fn put_password(client: TestClient, old_password: Str, new_password: Str) -> Reply {
  client.put(
    "/password",
    json.object().put("old_password", old_password).put("new_password", new_password).finish(),
  )
}

// Four accepted puzzles. A and C are Ann's, and B and D are Bob's. Eve is an editor.
pub data Desk { ann: TestClient, eve: TestClient, a: Text, b: Text, c: Text, d: Text }

// A is on 2040-01-03, B on 2040-01-05 and C on `c_date`, and D has no date. B is sent before A, so
// that the order of their dates isn't that of their ids.
pub fn set_up_desk(c_date: Str? = none) -> Desk {
  (ann, bob, eve) = (sign_up("ann"), sign_up("bob"), new_editor("eve"))
  b = scheduled(eve, "B", samples.ring_rows, "2040-01-05", by: bob)
  a = scheduled(eve, "A", samples.ring_rows, "2040-01-03", by: ann)
  c = accepted(eve, "C", samples.ring_rows, by: ann)
  d = accepted(eve, "D", samples.ring_rows, by: bob)
  if c_date is some(date) { expect put_date(eve, c, date).status() == 204 }
  Desk { ann, eve, a, b, c, d }
}

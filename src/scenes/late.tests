// Requests that finish arriving after their sender has lost a right.
import server/scenarios { Reply, TestClient, day, fill_in_path, move_clock, served_routes, write }
import ../puzzle { Puzzle }
import ../samples { ring_rows }
import ./helpers {
  accepted, logged_in, new_editor, put_password, put_puzzle, puzzle_json, scheduled, sign_up,
  submit_ring, with_server,
}

// Sends a request's headers, on the connection `name`, and holds back the body that they promise.
fn begin(name: Str, client: TestClient, route: Str, body_header: Str = "Content-Length: 1") {
  headers = client.headers.map(((header, value)) => "{header}: {value}\r\n").join("")
  sent = "{route} HTTP/1.1\r\nHost: localhost\r\n{headers}{body_header}\r\n\r\n"
  expect write(name, sent, 10ms)[0].end is :gave_up
}

fn finish(name: Str, body: Str = "x") -> Reply { write(name, body, 1s)[0] }

test "an editor who is dismissed and shut out during a read doesn't see a revision" with scenarios {
  with_server(() => {
    (ann, eve, chief) = (sign_up("ann"), new_editor("eve"), logged_in("chief"))
    id = submit_ring(ann, "E").text_at("id")
    begin("read", eve, "GET /puzzles/{id}")
    expect chief.delete("/editors/eve").status() == 204
    expect chief.put("/shut-out/eve", "").status() == 204
    expect put_puzzle(ann, id, Puzzle { ..samples.ring(), title: "Secret" }).status() == 200

    reply = finish("read")
    expect reply.status() == 401 and not reply.contains("Secret")
  })
}

test "an editor who is dismissed during a read gets a constructor's list" with scenarios {
  path = each("/puzzles", "/schedule")
  with_server(() => {
    (eve, chief) = (new_editor("eve"), logged_in("chief"))
    _ = scheduled(chief, "A", ["CAT"], "2040-01-03")
    begin("read", eve, "GET {path}")
    expect chief.delete("/editors/eve").status() == 204
    expect finish("read").int_at("puzzles.size") == 0
  })
}

test "logging out everywhere ends a read that's still arriving" with scenarios {
  with_server(() => {
    (ann, other) = (sign_up("ann"), logged_in("ann"))
    begin("read", ann, "GET /puzzles/{submit_ring(ann, "E").text_at("id")}")
    expect other.post("/logout-all", "").status() == 204
    expect finish("read").status() == 401
  })
}

type Loss = dismissal | shut_out | logout | logout_all | new_password | expiry

// The chief can use the most routes, so they're the one who loses their token where they can be.
fn Loss.loser(self) -> Str {
  if self is :dismissal | :shut_out { "eve" } else { "chief" }
}

fn Loss.befall(self, client: TestClient) {
  (chief, password) = (logged_in("chief"), "chief password")
  if self is :dismissal | :shut_out { expect chief.delete("/editors/eve").status() == 204 }
  match self {
    :dismissal => {}
    :shut_out => expect chief.put("/shut-out/eve", "").status() == 204
    :logout => expect client.post("/logout", "").status() == 204
    :logout_all => expect chief.post("/logout-all", "").status() == 204
    :new_password => expect put_password(chief, password, password).status() == 200
    :expiry => move_clock(day * 30)
  }
}

test "every read gets the reply that it would if it had all been sent with its last byte"
    with scenarios {
  loss = each(Loss.all)
  (body_header, body) =
    each(("Content-Length: 1", "x"), ("Transfer-Encoding: chunked", "0\r\n\r\n"))
  with_server(() => {
    eve = new_editor("eve")
    id = scheduled(eve, "Ring", ring_rows, "2040-01-03", by: sign_up("ann"))

    client = logged_in(loss.loser())
    paths = served_routes()
      .filter(((method, _)) => method == "GET")
      .flat_map(((_, pattern)) => fill_in_path(pattern, [id]))
    expect paths.has("/puzzles/{id}")
    for path in paths { begin(path, client, "GET {path}", body_header) }

    loss.befall(client)
    for path in paths {
      (late, fresh) = (finish(path, body), client.get(path))
      expect (path, late.status(), late.body) == (path, fresh.status(), fresh.body)
    }
  })
}

test "a write that arrives late shows no clash, and doesn't repeat a stored reply" with scenarios {
  loss = each(Loss.all)
  with_server(() => {
    (eve, ann) = (new_editor("eve"), sign_up("ann"))
    ids = ["Secret", "Copy"].map(title => accepted(eve, title, ["EIGHTEEN"], by: ann))

    client = logged_in(loss.loser()).with_header("content-type", "application/json")
    (keyed, date) = (client.with_header("idempotency-key", "once"), `{"date": "2040-01-03"}`)
    expect keyed.put("/puzzles/{ids[0]}/date", date).status() == 204
    begin("repeat", keyed, "PUT /puzzles/{ids[0]}/date", "Content-Length: {date.size}")
    begin("clash", client, "PUT /puzzles/{ids[1]}/date", "Content-Length: {date.size}")

    loss.befall(client)
    for name in ["repeat", "clash"] {
      reply = finish(name, date)
      expect reply.status() == if loss is :dismissal { 403 } else { 401 }
      expect not reply.contains("Secret")
    }
  })
}

test "a large or chunked puzzle is refused if its token ends while it's arriving" with scenarios {
  (loss, is_chunked) = (each(Loss.all.filter(loss => loss is not :dismissal)), each(false, true))
  with_server(() => {
    _ = new_editor("eve")
    client = logged_in(loss.loser()).with_header("content-type", "application/json")
    ring = samples.ring()
    body = puzzle_json(ring.title, ring.grid.rows, ring.clues) + " ".repeat(100_000)
    (body_header, rest) = if is_chunked {
      ("Transfer-Encoding: chunked", "{body.size.hex(1)}\r\n{body}\r\n0\r\n\r\n")
    } else {
      ("Content-Length: {body.size}", body)
    }

    routes = ["POST /puzzles", "PUT /puzzles/{submit_ring(client, "Ring").text_at("id")}"]
    for route in routes { begin(route, client, route, body_header) }
    loss.befall(client)
    for route in routes { expect finish(route, rest).status() == 401 }
  })
}

// A new route that takes more needs `sign_in.add_large_write`, and a place in the test above.
test "only sending and revising a puzzle take a body over the server's own limit" with scenarios {
  with_server(() => {
    (chief, body) = (logged_in("chief"), " ".repeat(64 * 1024 + 1))
    large = served_routes().filter(((method, pattern)) => {
      chief.call(method, fill_in_path(pattern, ["any"])[0], body).status() != 413
    })

    expect large.map(((method, pattern)) => "{method} {pattern}")
      == ["POST /puzzles", "PUT /puzzles/:id"]
  })
}

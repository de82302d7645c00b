// These tests run the real server on a simulated network, disk and clock.
import json
import tasks
import server/access_test { Customer }
import server/request_search
import server/scenarios { Reply, TestClient, anonymous, as_user, stored_rows }
import server/two_worlds
import ./clues { Clue }
import ./grid { Rows }
import ./samples

fn with_server(scenario: fn()) {
  scenarios.run(main, settings: ["CHIEF_NAME=chief", "CHIEF_PASSWORD=chief password"], scenario)
}

fn sign_up(name: Str) -> TestClient {
  as_user(name).with_login(anonymous().post("/join", "name={name}&password={name}+password", :form))
}

fn log_in(name: Str) -> TestClient {
  as_user(name)
    .with_login(anonymous().post("/login", "name={name}&password={name}+password", :form))
}

fn appoint(name: Str) -> TestClient {
  editor = sign_up(name)
  expect log_in("chief").put("/editors/{name}", "").status() == 204
  editor
}

fn send(client: TestClient, title: Str, rows: [Text], given: [Clue]) -> Reply {
  client.post(
    "/puzzles",
    json.object().put("title", title).put("grid", rows).put("clues", given).finish(),
  )
}

// Sends the grid with rightly numbered clues.
fn submit(client: TestClient, title: Str, rows: Rows) -> Reply {
  send(client, title, rows, samples.with_grid(rows).clues)
}

test "a constructor submits a puzzle with their token" with scenarios {
  with_server(() => {
    ann = sign_up("ann")
    expect submit(anonymous(), "Ring", ["CAT", "O#O", "WAY"]).status() == 401
    expect submit(ann, "Ring", ["CAT", "O#O", "WAY"]).status() == 201
    expect ann.post("/logout", "").status() == 204
    expect submit(ann, "Ring", ["CAT", "O#O", "WAY"]).status() == 401
    expect stored_rows("submissions").size == 1
  })
}

test "a grid has to be a rectangle of capitals and black squares" with scenarios {
  with_server(() => {
    ann = sign_up("ann")
    unreadable: List<List<Text>> = [
      [],
      [""],
      ["CAT", "OO", "WAY"],
      ["cat"],
      ["C T"],
      ["CAFÉ"],
      ["A".repeat(51)],
      List.filled(51, "A"),
    ]

    for rows in unreadable {
      reply = send(ann, "Ring", rows, samples.ring().clues)
      expect reply.status() == 400 and reply.text_at("field").starts_with("grid")
    }

    expect submit(ann, " ", ["CAT"]).text_at("field") == "title"
  })
}

fn submit_ring(client: TestClient, title: Str) -> Reply {
  submit(client, title, ["CAT", "O#O", "WAY"])
}

test "a lopsided grid is refused, with the square at fault" with scenarios {
  with_server(() => {
    ann = sign_up("ann")
    reply = submit(ann, "Lopsided", ["CA#", "O#O", "WAY"])
    expect reply.status() == 422 and reply.text_at("error") == "not_symmetric"
    expect reply.text_at("message").ends_with("row 1, column 3")
    expect ann.get("/puzzles").int_at("puzzles.size") == 0
  })
}

test "a grid in two pieces is refused, with a letter that's cut off" with scenarios {
  with_server(() => {
    reply = submit(sign_up("ann"), "Split", ["CAT", "###", "DOG"])
    expect reply.status() == 422 and reply.text_at("error") == "not_connected"
    expect reply.text_at("message").contains("row 3, column 1")
  })
}

test "wrongly numbered clues are refused, with the number at fault" with scenarios {
  with_server(() => {
    ann = sign_up("ann")
    given = samples.ring().clues
    reply = send(ann, "Ring", ["CAT", "O#O", "WAY"], given[..3])
    expect reply.status() == 422 and reply.text_at("error") == "misnumbered"
    expect reply.text_at("message") == "3 across has no clue"
  })
}

test "a grid with no answers can't get in, with clues or without" with scenarios {
  with_server(() => {
    ann = sign_up("ann")
    for row in ["#", "A"] {
      expect send(ann, "Empty", [row], []).status() == 400
      expect send(ann, "Empty", [row], samples.ring().clues).text_at("message")
        == "the grid has no 1 across"
    }
  })
}

test "a constructor sees their own submissions, and nobody else's" with scenarios {
  with_server(() => {
    (ann, bo) = (sign_up("ann"), sign_up("bo"))
    id = submit_ring(ann, "Ring").text_at("id")
    expect ann.get("/puzzles/{id}").json_at("grid") == `["CAT","O#O","WAY"]`
    expect ann.get("/puzzles/{id}").json_at("answers.2")
      == `{"number":2,"direction":"down","answer":"TOY"}`
    expect ann.get("/puzzles/{id}").json_at("clues") == json.encode(samples.ring().clues)
    expect ann.get("/puzzles").text_at("puzzles.0.title") == "Ring"
    expect bo.get("/puzzles/{id}").status() == 404
    expect bo.get("/puzzles").int_at("puzzles.size") == 0
  })
}

test "an editor sees every submission, until they're dismissed" with scenarios {
  with_server(() => {
    id = submit_ring(sign_up("ann"), "Ring").text_at("id")
    eve = appoint("eve")
    expect eve.get("/puzzles/{id}").text_at("byline") == "ann"
    expect eve.get("/puzzles").text_at("puzzles.0.id") == id

    expect log_in("chief").delete("/editors/eve").status() == 204
    expect eve.get("/puzzles/{id}").status() == 404
    expect eve.get("/puzzles").int_at("puzzles.size") == 0
  })
}

test "only the chief appoints and dismisses editors" with scenarios {
  with_server(() => {
    (ann, eve, chief) = (sign_up("ann"), appoint("eve"), log_in("chief"))
    for client in [ann, eve] {
      expect client.put("/editors/ann", "").status() == 403
      expect client.delete("/editors/eve").status() == 403
    }

    expect chief.put("/editors/nobody", "").status() == 404
    expect chief.delete("/editors/chief").status() == 403
  })
}

test "a list comes in pages, oldest first" with scenarios {
  with_server(() => {
    ann = sign_up("ann")
    for title in ["One", "Two", "Three"] { _ = submit_ring(ann, title) }
    first = ann.get("/puzzles?limit=2")
    expect first.int_at("puzzles.size") == 2 and first.text_at("puzzles.0.title") == "One"
    last = ann.get("/puzzles?limit=2&cursor={first.text_at("next")}")
    expect last.text_at("puzzles.0.title") == "Three" and last.json_at("next") == "null"
  })
}

fn submit_with_key(client: TestClient, key: Int) -> Reply {
  submit_ring(client.with_header("idempotency-key", "key-{key}"), "Ring")
}

test "whatever fails, an acknowledged puzzle is kept and a retry doesn't save it twice"
    with scenarios {
  with_server(() => {
    ann = sign_up("ann")
    replies = simulate(() => tasks.map_index(2, key => submit_with_key(ann, key)))
    saved = ann.get("/puzzles")
    for reply in replies {
      if reply.end is :status(201) { expect saved.contains(reply.text_at("id")) }
    }

    for key in 0..2 { expect submit_with_key(ann, key).status() == 201 }
    expect ann.get("/puzzles").int_at("puzzles.size") == 2
  })
}

// The next three tests find each route by themselves. If one of them can't make a request work,
// send that route one here.
fn set_up_customer(name: Str) -> Customer {
  (constructor, spare) = (sign_up(name), log_in(name))
  _ = submit_ring(constructor, "By {name}")
  Customer {
    people: [constructor],
    staff: [log_in("chief")],
    staff_only: ["/editors/*"],
    leavers: [(spare, spare.new_request("POST", "/logout", ""))],
  }
}

test "each route keeps constructors apart" with scenarios {
  set_time_limit(5m)
  access_test.run(with_server, set_up_customer)
}

test "no sequence of requests breaks a rule" (seed: request_search.Seed) with scenarios {
  request_search.run(with_server, seed, set_up_customer)
}

test "no other constructor can tell that Ann has submitted a puzzle" with scenarios {
  two_worlds.run(with_server, worlds => {
    (ann, bo) = (set_up_customer("ann").people[0], set_up_customer("bo").people[0])
    _ = worlds.secretly(owner: ann, outsiders: [bo, anonymous()], () => submit_ring(ann, "Secret"))
  })
}

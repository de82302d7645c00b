// Requests that finish arriving after their sender has lost a right.
import server/scenarios { Reply, TestClient, write }
import ./puzzle { Puzzle }
import ./samples
import ./scenes {
  accepted, logged_in, new_editor, put_date, put_puzzle, sign_up, submit_ring, with_server,
}

// Sends a request's headers, on the connection `name`, and holds back the body that they promise.
fn begin(name: Str, client: TestClient, route: Str, body_header: Str = "Content-Length: 1") {
  headers = client.headers.map(((header, value)) => "{header}: {value}\r\n").join("")
  sent = "{route} HTTP/1.1\r\nHost: localhost\r\n{headers}{body_header}\r\n\r\n"
  expect write(name, sent, 10ms)[0].end is :gave_up
}

fn finish(name: Str, body: Str = "x") -> Reply { write(name, body, 1s)[0] }

test "an editor who is dismissed and shut out during a read doesn't see a revision" with scenarios {
  with_server(() => {
    (ann, eve, chief) = (sign_up("ann"), new_editor("eve"), logged_in("chief"))
    id = submit_ring(ann, "E").text_at("id")
    begin("read", eve, "GET /puzzles/{id}")
    expect chief.delete("/editors/eve").status() == 204
    expect chief.put("/shut-out/eve", "").status() == 204
    expect put_puzzle(ann, id, Puzzle { ..samples.ring(), title: "Secret" }).status() == 200

    reply = finish("read")
    expect reply.status() == 401 and not reply.contains("Secret")
  })
}

test "an editor who is dismissed during a read gets a constructor's list" with scenarios {
  path = each("/puzzles", "/schedule")
  with_server(() => {
    (eve, chief) = (new_editor("eve"), logged_in("chief"))
    expect put_date(chief, accepted(chief, "A", ["CAT"]), "2040-01-03").status() == 204
    begin("read", eve, "GET {path}")
    expect chief.delete("/editors/eve").status() == 204
    expect finish("read").int_at("puzzles.size") == 0
  })
}

test "logging out everywhere ends a read that's still arriving" with scenarios {
  with_server(() => {
    (ann, other) = (sign_up("ann"), logged_in("ann"))
    begin("read", ann, "GET /puzzles/{submit_ring(ann, "E").text_at("id")}")
    expect other.post("/logout-all", "").status() == 204
    expect finish("read").status() == 401
  })
}

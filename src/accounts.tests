import server/scenarios { TestClient, anonymous, as_user, day, kill, minute, move_clock, start }
import ./scenes { new_editor, logged_in, sign_up, submit_ring, with_server }

test "an editor sees every submission, until they're dismissed" with scenarios {
  with_server(() => {
    id = submit_ring(sign_up("ann"), "Ring").text_at("id")
    eve = new_editor("eve")
    expect eve.get("/puzzles/{id}").text_at("byline") == "ann"
    expect eve.get("/puzzles").text_at("puzzles.0.id") == id

    expect logged_in("chief").delete("/editors/eve").status() == 204
    expect eve.get("/puzzles/{id}").status() == 404
    expect eve.get("/puzzles").int_at("puzzles.size") == 0
  })
}

test "only the chief appoints and dismisses editors" with scenarios {
  with_server(() => {
    (ann, eve, chief) = (sign_up("ann"), new_editor("eve"), logged_in("chief"))
    for client in [ann, eve] {
      expect client.put("/editors/ann", "").status() == 403
      expect client.delete("/editors/eve").status() == 403
    }

    expect chief.put("/editors/nobody", "").status() == 404
    expect chief.delete("/editors/chief").status() == 403
  })
}

test "the chief can appoint and dismiss someone whose name is an email address" with scenarios {
  with_server(() => {
    id = submit_ring(sign_up("ann"), "Ring").text_at("id")
    (eve, chief) = (sign_up("eve@example.com"), logged_in("chief"))
    expect chief.put("/editors/eve@example.com", "").status() == 204
    expect eve.get("/puzzles/{id}").status() == 200

    expect chief.delete("/editors/eve@example.com").status() == 204
    expect eve.get("/puzzles/{id}").status() == 404
  })
}

test "a token lasts 30 days, whether or not it's used, and across a restart" with scenarios {
  with_server(() => {
    (busy, idle, forgotten) = (sign_up("ann"), logged_in("ann"), logged_in("ann"))
    id = submit_ring(busy, "Ring").text_at("id")
    move_clock(day * 15)
    expect busy.get("/puzzles/{id}").status() == 200
    kill()
    start([])

    move_clock(day * 15 - minute)
    for client in [busy, idle] { expect client.get("/puzzles/{id}").status() == 200 }

    move_clock(minute)
    for client in [busy, idle, forgotten] {
      expect client.get("/puzzles/{id}").status() == 401
      expect submit_ring(client, "Late").status() == 401
    }

    expect logged_in("ann").get("/puzzles/{id}").status() == 200
  })
}

test "a member has up to 20 tokens, and one more ends the least recently used" with scenarios {
  with_server(() => {
    var clients: List<TestClient> = [sign_up("ann")]
    for _ in 1..20 {
      move_clock(minute)
      clients.push(logged_in("ann"))
    }

    move_clock(day)
    expect clients[0].get("/puzzles").status() == 200
    clients.push(logged_in("ann"))
    for i, client in clients {
      expect client.get("/puzzles").status() == if i == 1 { 401 } else { 200 }
    }
  })
}

test "a wrong password or a made-up token gets nobody in" with scenarios {
  with_server(() => {
    _ = sign_up("ann")
    for name in ["ann", "chief", "nobody"] {
      expect anonymous().post("/login", "name={name}&password=a+wrong+guess", :form).status() == 401
    }

    expect anonymous().post("/join", "name=chief&password=a+new+password", :form).status() == 409
    expect as_user("bo").with_header("authorization", "Bearer chief").get("/puzzles").status()
      == 401
  })
}

// Tokens and passwords.
import tasks
import server/scenarios {
  TestClient, anonymous, as_user, day, kill, minute, move_clock, power_loss, start, wait,
}
import ./helpers {
  logged_in, login_json, new_editor, put_password, sign_up, submit_ring, try_login, with_server,
}

test "a token lasts 30 days, whether or not it's used, and across a restart" with scenarios {
  with_server(() => {
    (busy, idle, forgotten) = (sign_up("ann"), logged_in("ann"), logged_in("ann"))
    id = submit_ring(busy, "Ring").text_at("id")
    move_clock(day * 15)
    expect busy.get("/puzzles/{id}").status() == 200
    kill()
    start([])

    move_clock(day * 15 - minute)
    for client in [busy, idle] { expect client.get("/puzzles/{id}").status() == 200 }

    move_clock(minute)
    for client in [busy, idle, forgotten] {
      expect client.get("/puzzles/{id}").status() == 401
      expect submit_ring(client, "Late").status() == 401
    }

    expect logged_in("ann").get("/puzzles/{id}").status() == 200
  })
}

test "a member has up to 20 tokens, and one more ends the least recently used" with scenarios {
  with_server(() => {
    var clients: List<TestClient> = [sign_up("ann")]
    for _ in 1..20 {
      move_clock(minute)
      clients.push(logged_in("ann"))
    }

    move_clock(day)
    expect clients[0].get("/puzzles").status() == 200
    clients.push(logged_in("ann"))
    for i, client in clients {
      expect client.get("/puzzles").status() == if i == 1 { 401 } else { 200 }
    }
  })
}

test "a wrong password or a made-up token gets nobody in" with scenarios {
  with_server(() => {
    _ = sign_up("ann")
    for name in ["ann", "chief", "nobody"] {
      expect anonymous().post("/login", "name={name}&password=a+wrong+guess", :form).status() == 401
    }

    expect anonymous().post("/join", "name=chief&password=a+new+password", :form).status() == 409
    expect as_user("bo").with_header("authorization", "Bearer chief").get("/puzzles").status()
      == 401
  })
}

test "a new password ends every token, and a refused one changes nothing" with scenarios {
  with_server(() => {
    earlier = [sign_up("ann"), logged_in("ann")]
    expect put_password(anonymous(), "ann password", "a better password").status() == 401
    expect put_password(earlier[0], "a wrong guess", "a better password").status() == 403
    for refused in ["", "short", "password", "x".repeat(4_097)] {
      expect anonymous().post("/join", login_json("bo", refused)).status() == 400
      expect put_password(earlier[0], "ann password", refused).status() == 400
    }

    expect earlier[0].put("/password", `{"new_password": "a better password"}`).status() == 400
    for client in earlier { expect client.get("/puzzles").status() == 200 }

    changed = put_password(earlier[0], "ann password", "a better password")
    expect changed.status() == 200
    ann = as_user("ann").with_header("authorization", "Bearer {changed.text_at("token")}")
    for _ in 0..2 {
      for client in earlier { expect client.get("/puzzles").status() == 401 }
      expect ann.get("/puzzles").status() == 200
      expect try_login("ann", "ann password").status() == 401
      expect try_login("ann", "a better password").status() == 200
      power_loss()
      start([])
    }
  })
}

test "a stolen token can't be used to guess the password freely, and a shut-out ends the guessing"
    with scenarios {
  with_server(() => {
    (ann, thief, eve) = (sign_up("ann"), logged_in("ann"), new_editor("eve"))
    for _ in 0..10 {
      expect put_password(thief, "a wrong guess", "a thief's own").status() == 403
    }

    // The limit is the member's, so it holds up the owner too.
    for client in [thief, ann] {
      expect put_password(client, "ann password", "a better password").status() == 429
    }

    expect eve.put("/shut-out/ann", "").status() == 204
    expect eve.delete("/shut-out/ann").status() == 204
    wait(30s)
    expect put_password(thief, "a wrong guess", "a thief's own").status() == 401
    expect put_password(logged_in("ann"), "ann password", "a better password").status() == 200
  })
}

test "a member ends all their tokens, even while a thief's guesses hold up their password"
    with scenarios {
  with_server(() => {
    (thief, ann, bob) = (sign_up("ann"), logged_in("ann"), sign_up("bob"))
    id = submit_ring(ann, "Ring").text_at("id")
    for guess in 0..=10 {
      expect put_password(thief, "a wrong guess", "a thief's own").status()
        == if guess < 10 { 403 } else { 429 }
    }

    expect anonymous().post("/logout-all", "").status() == 401
    expect ann.post("/logout-all", "").status() == 204
    for _ in 0..2 {
      for client in [thief, ann] { expect client.get("/puzzles").status() == 401 }
      expect bob.get("/puzzles").status() == 200
      power_loss()
      start([])
    }

    expect logged_in("ann").get("/puzzles/{id}").text_at("status") == "submitted"
  })
}

test "logging out everywhere isn't skipped for a key that was used before" with scenarios {
  with_server(() => {
    _ = sign_up("ann")
    for _ in 0..2 {
      (ann, thief) = (logged_in("ann"), logged_in("ann"))
      expect ann.with_header("idempotency-key", "same").post("/logout-all", "").status() == 204
      for client in [ann, thief] { expect client.get("/puzzles").status() == 401 }
    }
  })
}

test "a thief who logs in while the password is being changed keeps no token" with scenarios {
  thief = each(0, 1)  // which request is theirs
  with_server(() => {
    ann = sign_up("ann")
    replies = simulate(only: [], () => tasks.map_index(2, i => {
      if i == thief {
        try_login("ann", "ann password")
      } else {
        put_password(ann, "ann password", "a better password")
      }
    }))

    expect as_user("ann").with_login(replies[1 - thief]).get("/puzzles").status() == 200
    if replies[thief].status() != 401 {
      expect as_user("thief").with_login(replies[thief]).get("/puzzles").status() == 401
    }
  })
}

test "of two who change one password at once, only one succeeds" with scenarios {
  with_server(() => {
    clients = [sign_up("ann"), logged_in("ann")]
    statuses = simulate(only: [], () => tasks.map_index(2, i => {
      put_password(clients[i], "ann password", "password number {i}").status()
    }))

    expect statuses.count(status => status == 200) == 1
    for i, status in statuses {
      expect try_login("ann", "password number {i}").status()
        == if status == 200 { 200 } else { 401 }
      expect clients[i].get("/puzzles").status() == 401
    }
  })
}

test "a change of password that's retried under its key gets 401, though the first worked"
    with scenarios {
  with_server(() => {
    ann = sign_up("ann").with_header("idempotency-key", "key")
    for status in [200, 401] {
      expect put_password(ann, "ann password", "a better password").status() == status
    }

    expect try_login("ann", "a better password").status() == 200
  })
}

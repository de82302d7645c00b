// Shutting a constructor out, and letting them back in.
import tasks
import server/scenarios { anonymous, power_loss, start }
import ../samples { ring_rows }
import ./helpers {
  accept, accepted, items_in, logged_in, new_editor, notes_on, outcome, post_note, put_date,
  sign_up, standing, submit_ring, try_login, with_server,
}

test "a shut-out removes just the constructor's waiting and rejected puzzles, and keeps them out"
    with scenarios {
  with_server(() => {
    (ann, bob, eve) = (sign_up("ann"), sign_up("bob"), new_editor("eve"))
    ids = List.filled_by(4, i => submit_ring(ann, "Ann's {i}").text_at("id"))
    for id in ids[2..] { accept(eve, id) }
    expect put_date(eve, ids[3], "2027-06-01").status() == 204
    expect post_note(eve, submit_ring(ann, "Rejected").text_at("id"), "reject", "No").status()
      == 204
    kept = [ids[2], ids[3], submit_ring(bob, "Bob's").text_at("id")]
    shown = kept.map(id => eve.get("/puzzles/{id}").body)

    expect eve.put("/shut-out/ANN", "").status() == 204
    for _ in 0..2 {
      expect items_in(eve.get("/puzzles"), "puzzles", ["id"]) == kept
      expect kept.map(id => eve.get("/puzzles/{id}").body) == shown
      expect ann.get("/puzzles").status() == 401
      expect try_login("ann", "ann password").status() == 403
      expect try_login("ann", "a wrong guess").status() == 401
      expect anonymous().post("/join", "name=ann&password=a+new+password", :form).status() == 409
      power_loss()
      start([])
    }

    expect eve.delete("/shut-out/ann").status() == 204
    own = logged_in("ann").get("/puzzles")
    expect own.int_at("puzzles.size") == 2
    expect own.text_at("puzzles.0.id") == ids[2] and own.text_at("puzzles.1.id") == ids[3]
    expect ann.get("/puzzles").status() == 401
  })
}

test "only an editor shuts out or lets in, and only a constructor" with scenarios {
  with_server(() => {
    (ann, bob, eve, chief) = (sign_up("ann"), sign_up("bob"), new_editor("eve"), logged_in("chief"))
    for (client, name, status) in [
      (bob, "ann", 403),
      (bob, "nobody", 403),
      (eve, "eve", 403),
      (eve, "chief", 403),
      (eve, "nobody", 404),
      (chief, "eve", 403),
      (chief, "chief", 403),
    ] {
      expect client.put("/shut-out/{name}", "").status() == status
      expect client.delete("/shut-out/{name}").status() == status
    }

    for client in [ann, bob, eve, chief] { expect client.get("/puzzles").status() == 200 }
  })
}

test "shutting out or letting in twice changes nothing, and nobody is appointed while shut out"
    with scenarios {
  with_server(() => {
    (eve, chief, name) = (new_editor("eve"), logged_in("chief"), "zed@example.com")
    _ = sign_up(name)
    for _ in 0..2 { expect eve.put("/shut-out/{name}", "").status() == 204 }
    refused = chief.put("/editors/{name}", "")
    expect refused.status() == 409 and refused.text_at("error") == "shut_out"

    expect eve.delete("/shut-out/{name}").status() == 204
    zed = logged_in(name)
    id = submit_ring(zed, "Ring").text_at("id")
    expect eve.delete("/shut-out/{name}").status() == 204
    expect zed.get("/puzzles/{id}").status() == 200
    expect chief.put("/editors/{name}", "").status() == 204
  })
}

test "a puzzle that's sent while its constructor is being shut out doesn't stay" with scenarios {
  set_time_limit(2m)
  place = each(0, 10, 20)  // of Eve's request among Ann's twenty
  with_server(() => {
    (ann, eve) = (sign_up("ann"), new_editor("eve"))
    statuses = simulate(only: [], () => tasks.map_index(21, i => {
      if i == place {
        eve.put("/shut-out/ann", "").status()
      } else {
        submit_ring(ann, "Junk").status()
      }
    }))

    for i, status in statuses {
      expect if i == place { status == 204 } else { status is 201 | 401 }
    }

    expect eve.get("/puzzles?status=submitted").int_at("puzzles.size") == 0
  })
}

test "only an accepted puzzle outlasts a shut-out, and it can't be returned until they're let in"
    with scenarios {
  with_server(() => {
    (ann, eve) = (sign_up("ann"), new_editor("eve"))
    ids = List.filled_by(4, _ => submit_ring(ann, "Ring").text_at("id"))
    expect post_note(eve, ids[1], "return", "Lose CAT").status() == 204
    expect post_note(eve, ids[2], "reject", "No").status() == 204
    accept(eve, ids[3])

    expect eve.put("/shut-out/ann", "").status() == 204
    expect ids.map(id => eve.get("/puzzles/{id}").status()) == [404, 404, 404, 200]
    for verb in ["return", "return?version=2"] {
      expect outcome(post_note(eve, ids[3], verb, "Lose CAT")) == "409 shut_out"
    }

    expect standing(eve, ids[3]) == "Ring accepted 1" and notes_on(eve, ids[3]).is_empty()

    expect put_date(eve, ids[3], "2040-01-01").status() == 204
    expect outcome(post_note(eve, ids[3], "return", "Lose CAT")) == "409 scheduled"
    expect eve.delete("/puzzles/{ids[3]}/date").status() == 204

    expect eve.delete("/shut-out/ann").status() == 204
    expect post_note(eve, ids[3], "return", "Lose CAT").status() == 204
  })
}

test "a puzzle that's returned while its constructor is being shut out goes, or stays accepted"
    with scenarios {
  returner = each(0, 1)  // which request is the return
  with_server(() => {
    eve = new_editor("eve")
    id = accepted(eve, "Ring", ring_rows, by: sign_up("ann"))
    replies = simulate(only: [], () => tasks.map_index(2, i => {
      if i == returner {
        post_note(eve, id, "return", "Lose CAT")
      } else {
        eve.put("/shut-out/ann", "")
      }
    }))

    expect replies[1 - returner].status() == 204
    if replies[returner].status() == 204 {
      expect eve.get("/puzzles/{id}").status() == 404
    } else {
      expect outcome(replies[returner]) == "409 shut_out" and standing(eve, id) == "Ring accepted 1"
    }
  })
}

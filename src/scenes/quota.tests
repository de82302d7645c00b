// The limit on how many puzzles a constructor may have waiting.
import tasks
import server/scenarios
import ../samples { ring_rows }
import ./helpers {
  accept, accepted, logged_in, new_editor, outcome, post_note, put_date, put_password, put_puzzle,
  scheduled, send, sign_up, submit_grid, submit_ring, with_server,
}

test "a constructor may have 100 puzzles waiting, not counting accepted ones" with scenarios {
  with_server(() => {
    (ann, eve) = (sign_up("ann"), new_editor("eve"))
    ids = List.filled_by(100, _ => submit_ring(ann, "Ring").text_at("id"))
    refused = submit_ring(ann, "Ring")
    expect refused.status() == 409 and refused.contains("too many puzzles waiting")
    expect submit_ring(sign_up("bo"), "Ring").status() == 201

    accept(eve, ids[0])
    expect submit_ring(ann, "Ring").status() == 201
  })
}

// The quota is checked after the change, so the claims that a change succeeds don't cover it.
test "a full quota stops only new puzzles, and two can't take its last place" with scenarios {
  with_server(() => {
    eve = new_editor("eve")
    taken = accepted(eve, "Taken", ["CAT"])
    ids = List.filled_by(100, _ => submit_ring(eve, "Ring").text_at("id"))
    expect put_date(eve, taken, "2027-04-01").status() == 204
    expect eve.delete("/puzzles/{taken}/date").status() == 204
    expect eve.delete("/puzzles/{ids[0]}").status() == 204

    statuses = simulate(only: [], () => tasks.map_index(2, _ => submit_ring(eve, "Last").status()))
    expect statuses.has(201) and statuses.has(409)
    accept(eve, ids[1])
  })
}

test "returned puzzles count toward the quota and rejected ones don't, and it stops only new ones"
    with scenarios {
  with_server(() => {
    (ann, eve) = (sign_up("ann"), new_editor("eve"))
    taken = List.filled_by(2, _ => accepted(eve, "Taken", ring_rows, by: ann))
    ids = List.filled_by(100, _ => submit_ring(ann, "Ring").text_at("id"))
    for id in taken {
      expect post_note(eve, id, "return", "Refill it").status() == 204
    }

    expect submit_ring(ann, "New").status() == 409
    expect put_puzzle(ann, taken[0], samples.bat()).status() == 200
    expect ann.delete("/puzzles/{ids[0]}").status() == 204
    for (at, status) in [(1, 409), (2, 201)] {
      expect post_note(eve, ids[at], "reject", "No").status() == 204
      expect submit_ring(ann, "New").status() == status
    }
  })
}

test "an editor who is over the quota can still do everything else" with scenarios {
  with_server(() => {
    (ann, eve) = (sign_up("ann"), new_editor("eve"))
    taken = accepted(eve, "Taken", ["CAT"])
    for _ in 0..100 { expect submit_ring(eve, "Ring").status() == 201 }
    expect post_note(eve, taken, "return", "Refill it").status() == 204

    _ = scheduled(eve, "Ring", ring_rows, "2040-01-01", by: ann)
    expect eve.put("/shut-out/ann", "").status() == 204
    expect put_password(eve, "eve password", "eve password").status() == 200
    for path in ["/logout", "/logout-all"] {
      expect logged_in("eve").post(path, "").status() == 204
    }
  })
}

test "a grid's first fault is the one that's named, even when the quota is full" with scenarios {
  with_server(() => {
    ann = sign_up("ann")
    for _ in 0..100 { expect submit_ring(ann, "Ring").status() == 201 }
    expect submit_ring(ann, "Ring").status() == 409

    // The first is also in two pieces, and the second is also misnumbered.
    expect outcome(submit_grid(ann, "Lopsided", ["CAT", "###", "DO#"])) == "422 not_symmetric"
    expect outcome(send(ann, "Split", ["CAT", "###", "DOG"], samples.ring().clues))
      == "422 not_connected"
  })
}

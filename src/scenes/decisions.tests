// Accepting a puzzle, rejecting it, and returning it to be revised.
import tasks
import server/scenarios { hour, move_clock }
import ../samples
import ./helpers {
  accept, accepted, new_editor, notes_on, outcome, post_accept, post_note, put_date, put_puzzle,
  sign_up, standing, submit_ring, with_server,
}

test "an editor accepts a puzzle, and its constructor can't" with scenarios {
  with_server(() => {
    (ann, eve) = (sign_up("ann"), new_editor("eve"))
    id = submit_ring(ann, "Ring").text_at("id")
    expect post_accept(ann, id).status() == 403
    expect ann.get("/puzzles/{id}").text_at("status") == "submitted"

    for _ in 0..2 { accept(eve, id) }
    expect ann.get("/puzzles/{id}").text_at("status") == "accepted"
    expect post_accept(eve, "nothing").status() == 404
  })
}

test "an editor rejects a puzzle with a note, and then it can only be withdrawn" with scenarios {
  with_server(() => {
    (ann, bob, eve) = (sign_up("ann"), sign_up("bob"), new_editor("eve"))
    id = submit_ring(ann, "Ring").text_at("id")
    for client in [ann, bob] { expect post_note(client, id, "reject", "No").status() == 403 }
    for body in ["", `{}`] {
      expect eve.post("/puzzles/{id}/reject", body).status() == 400
    }

    for bad in ["", "a".repeat(2_001)] { expect post_note(eve, id, "reject", bad).status() == 400 }
    move_clock(hour)
    expect post_note(eve, id, "reject", "Too small for us").status() == 204

    expect standing(ann, id) == "Ring rejected 1"
    expect notes_on(ann, id) == ["rejected 1 eve Too small for us"]
    expect ann.get("/puzzles/{id}").text_at("notes.0.at").starts_with("2027-03-01T10:00:")
    for client in [ann, eve] {
      for (query, count) in [("", 1), ("?status=rejected", 1), ("?status=submitted", 0)] {
        expect client.get("/puzzles{query}").int_at("puzzles.size") == count
      }
    }

    expect bob.get("/puzzles/{id}").status() == 404
    for query in ["", "?version=2"] {
      expect outcome(post_accept(eve, id, query)) == "409 already_rejected"
      for verb in ["reject", "return"] {
        expect outcome(post_note(eve, id, "{verb}{query}", "No")) == "409 already_rejected"
      }
    }

    for sent in [samples.bat(), samples.with_grid(["#AT"])] {
      expect outcome(put_puzzle(ann, id, sent)) == "409 already_rejected"
    }

    expect outcome(put_date(eve, id, "2040-01-01")) == "409 not_accepted"
    expect ann.delete("/puzzles/{id}").status() == 204
  })
}

test "a note has up to 2,000 characters of any kind" with scenarios {
  with_server(() => {
    eve = new_editor("eve")
    for character in ["a", "🧩", " "] {
      (id, text) = (submit_ring(eve, "Ring").text_at("id"), character.repeat(2_000))
      expect post_note(eve, id, "reject", text + character).text_at("field") == "note"
      expect post_note(eve, id, "reject", text).status() == 204
      expect notes_on(eve, id) == ["rejected 1 eve {text}"]
    }
  })
}

test "an accepted or scheduled puzzle can't be rejected, whatever the version" with scenarios {
  with_server(() => {
    eve = new_editor("eve")
    ids = [accepted(eve, "Accepted", ["CAT"]), accepted(eve, "Scheduled", ["DOG"])]
    expect put_date(eve, ids[1], "2040-01-01").status() == 204
    for id in ids {
      for verb in ["reject", "reject?version=2"] {
        expect outcome(post_note(eve, id, verb, "No")) == "409 already_accepted"
      }

      expect notes_on(eve, id).is_empty()
    }

    expect post_note(eve, "nothing", "reject?version=2", "No").status() == 404
  })
}

test "an accepted puzzle that clashes is returned and refilled, and its new answers count"
    with scenarios {
  with_server(() => {
    eve = new_editor("eve")
    (a, b) = (accepted(eve, "A", ["CRUCIVERBAL"]), accepted(eve, "B", ["CRUCIVERBAL"]))
    (c, d) = (accepted(eve, "C", ["WORDSMITHS"]), accepted(eve, "D", ["CRUCIVERBAL"]))
    expect put_date(eve, a, "2040-01-01").status() == 204
    expect outcome(put_date(eve, b, "2040-02-01")) == "409 clash"
    expect post_note(eve, b, "return", "Refill it").status() == 204
    expect outcome(put_date(eve, b, "2040-02-01")) == "409 not_accepted"

    expect put_puzzle(eve, b, samples.with_grid(["WORDSMITHS"])).status() == 200
    accept(eve, b, "?version=2")
    expect put_date(eve, b, "2040-02-01").status() == 204
    refused = put_date(eve, c, "2040-05-01")
    expect outcome(refused) == "409 clash" and refused.text_at("clashes.0.puzzle") == b
    expect refused.text_at("clashes.0.answer") == "WORDSMITHS"
    expect put_date(eve, c, "2040-05-02").status() == 204
    expect put_date(eve, d, "2040-04-01").status() == 204
  })
}

test "a puzzle with a date can't be returned, whatever the version" with scenarios {
  with_server(() => {
    eve = new_editor("eve")
    (later, run) =
      (accepted(eve, "A", ["CRUCIVERBAL"]), accepted(eve, "Ring", ["CAT", "O#O", "WAY"]))
    expect put_date(eve, later, "2040-01-01").status() == 204
    expect put_date(eve, run, "2027-03-01").status() == 204
    for verb in ["return", "return?version=2"] {
      expect outcome(post_note(eve, later, verb, "Too soon")) == "409 scheduled"
      expect outcome(post_note(eve, run, verb, "Too late")) == "409 already_run"
    }

    expect eve.delete("/puzzles/{later}/date").status() == 204
    expect post_note(eve, later, "return", "Refill it").status() == 204
    expect notes_on(eve, later) == ["returned 1 eve Refill it"]
  })
}

test "whatever fails, two editors' acknowledged notes are kept, and a retry adds none twice"
    with scenarios {
  with_server(() => {
    editors = [new_editor("eve"), new_editor("fay")].map(
      editor => editor.with_header("idempotency-key", "key")
    )
    ann = sign_up("ann")
    id = submit_ring(ann, "Ring").text_at("id")
    expected = editors.map(editor => "returned 1 {editor.name} Again")
    replies = simulate(() => tasks.map_index(2, i => post_note(editors[i], id, "return", "Again")))
    for i, reply in replies {
      if reply.end is :status(204) { expect notes_on(ann, id).has(expected[i]) }
    }

    for editor in editors {
      expect post_note(editor, id, "return", "Again").status() == 204
    }

    expect notes_on(ann, id).sorted() == expected
  })
}

test "a constructor can withdraw a rejected puzzle, note and all, and send it again"
    with scenarios {
  with_server(() => {
    (ann, eve) = (sign_up("ann"), new_editor("eve"))
    id = submit_ring(ann, "Ring").text_at("id")
    expect post_note(eve, id, "reject", "Too small for us").status() == 204
    expect ann.delete("/puzzles/{id}").status() == 204

    resent = submit_ring(ann, "Ring")
    new_id = resent.text_at("id")
    expect resent.status() == 201 and new_id != id
    expect standing(eve, new_id) == "Ring submitted 1" and notes_on(eve, new_id).is_empty()
    expect eve.get("/puzzles?status=rejected").int_at("puzzles.size") == 0
  })
}

// Revising a puzzle, and the version that an editor names.
import tasks
import server/scenarios { power_loss, start }
import ../puzzle { Puzzle }
import ../samples
import ./helpers {
  accept, items_in, new_editor, notes_on, outcome, post_accept, post_note, put_date, put_puzzle,
  puzzle_json, sign_up, standing, submit_ring, with_server,
}

test "a revision keeps its puzzle's place, and only its own version can be accepted"
    with scenarios {
  with_server(() => {
    (ann, bob, eve) = (sign_up("ann"), sign_up("bob"), new_editor("eve"))
    (id, later) = (submit_ring(ann, "Ring").text_at("id"), submit_ring(bob, "Ring").text_at("id"))
    submitted_at = ann.get("/puzzles/{id}").text_at("submitted_at")
    for note in ["Lose CAT", "And retitle it"] {
      expect post_note(eve, id, "return", note).status() == 204
    }

    reply = put_puzzle(ann, id, samples.bat())
    expect reply.status() == 200 and reply.int_at("version") == 2
    listed = eve.get("/puzzles?status=submitted")
    expect listed.text_at("puzzles.0.id") == id and listed.text_at("puzzles.1.id") == later
    expect listed.text_at("puzzles.0.submitted_at") == submitted_at
    expect listed.int_at("puzzles.0.version") == 2

    for query in ["", "?version=1", "?version=3"] {
      expect outcome(post_accept(eve, id, query)) == "409 wrong_version"
      for verb in ["reject", "return"] {
        expect outcome(post_note(eve, id, "{verb}{query}", "No")) == "409 wrong_version"
      }
    }

    for _ in 0..2 { accept(eve, id, "?version=2") }

    expect outcome(post_accept(eve, id)) == "409 wrong_version"
    power_loss()
    start([])

    expect standing(ann, id) == "Bat accepted 2"
    expect items_in(ann.get("/puzzles/{id}"), "answers", ["answer"]) == ["BAT", "BOW", "TOY", "WAY"]
    expect notes_on(ann, id) == ["returned 1 eve Lose CAT", "returned 1 eve And retitle it"]
    expect outcome(put_puzzle(ann, id, samples.ring())) == "409 already_accepted"
    expect outcome(post_note(eve, id, "reject?version=2", "No")) == "409 already_accepted"
  })
}

test "a version is a whole number from 1 up" with scenarios {
  with_server(() => {
    eve = new_editor("eve")
    id = submit_ring(eve, "Ring").text_at("id")
    for bad in ["0", "-1", "1.5", "1e0", "one", "", "%201", "1&version=2"] {
      expect post_accept(eve, id, "?version={bad}").status() == 400
      for verb in ["reject", "return"] {
        expect post_note(eve, id, "{verb}?version={bad}", "No").status() == 400
      }
    }

    expect standing(eve, id) == "Ring submitted 1"
  })
}

fn unsound() -> List<(Puzzle, Text)> {
  [
    (samples.with_grid(["#AT", "O#O", "WAY"]), "not_symmetric"),
    (samples.with_grid(["AB", "##", "CD"]), "not_connected"),
    (Puzzle { ..samples.ring(), clues: samples.ring().clues[..3] }, "misnumbered"),
  ]
}

test "a revision has to be sound, but any other refusal comes first" with scenarios {
  with_server(() => {
    (ann, bob, eve) = (sign_up("ann"), sign_up("bob"), new_editor("eve"))
    id = submit_ring(ann, "Ring").text_at("id")
    expect post_note(eve, id, "return", "Lose CAT").status() == 204
    for (bad, code) in unsound() { expect outcome(put_puzzle(ann, id, bad)) == "422 {code}" }
    for sent in unsound().map(pair => pair.0) + [samples.bat()] {
      expect put_puzzle(bob, id, sent).status() == 404
      expect put_puzzle(eve, id, sent).status() == 403
    }

    expect standing(ann, id) == "Ring returned 1"

    accept(eve, id)
    expect put_date(eve, id, "2040-01-01").status() == 204
    for (bad, _) in unsound() {
      expect outcome(put_puzzle(ann, id, bad)) == "409 already_accepted"
    }
  })
}

test "a revision has a new submission's limits" with scenarios {
  with_server(() => {
    (ann, bat) = (sign_up("ann"), samples.bat())
    path = "/puzzles/{submit_ring(ann, "Ring").text_at("id")}"
    expect ann.put(path, puzzle_json("a".repeat(201), bat.grid.rows, bat.clues)).status() == 400
    body = puzzle_json(bat.title, bat.grid.rows, bat.clues)
    expect ann.put(path, body.pad_end(256 * 1024 + 1)).status() == 413
    for version in [2, 3] {
      expect ann.put(path, body.pad_end(256 * 1024)).int_at("version") == version
    }
  })
}

test "a puzzle that's revised as it's accepted is accepted as it was read, or not at all"
    with scenarios {
  reviser = each(0, 1)  // which request is Ann's
  with_server(() => {
    (ann, eve) = (sign_up("ann"), new_editor("eve"))
    id = submit_ring(ann, "Ring").text_at("id")
    replies = simulate(only: [], () => tasks.map_index(2, i => {
      if i == reviser {
        put_puzzle(ann, id, samples.bat())
      } else {
        post_accept(eve, id, "?version=1")
      }
    }))

    ending = [standing(ann, id), outcome(replies[reviser]), outcome(replies[1 - reviser])]
    expect ending == ["Ring accepted 1", "409 already_accepted", "204"]
      or ending == ["Bat submitted 2", "200", "409 wrong_version"]
  })
}

test "a version of 2^63 or more can't be read" with scenarios {
  with_server(() => {
    eve = new_editor("eve")
    id = submit_ring(sign_up("ann"), "Ring").text_at("id")
    expect outcome(post_accept(eve, id, "?version=9223372036854775807")) == "409 wrong_version"
    expect post_accept(eve, id, "?version=9223372036854775808").status() == 400
  })
}

test "a note or a revision that can't be read gets 400, whatever puzzle it's for" with scenarios {
  with_server(() => {
    (ann, bob, eve) = (sign_up("ann"), sign_up("bob"), new_editor("eve"))
    expect post_note(eve, "nothing", "reject", "").status() == 400

    ring = samples.ring()
    for id in [submit_ring(ann, "Ring").text_at("id"), "nothing"] {
      expect bob.put("/puzzles/{id}", puzzle_json("", ring.grid.rows, ring.clues)).status() == 400
    }
  })
}

test "an editor is told that only its constructor may revise or withdraw a puzzle" with scenarios {
  with_server(() => {
    (id, eve) = (submit_ring(sign_up("ann"), "Ring").text_at("id"), new_editor("eve"))
    expect put_puzzle(eve, id, samples.bat()).text_at("message")
      == "only its constructor may revise a puzzle"
    expect eve.delete("/puzzles/{id}").text_at("message")
      == "only its constructor may withdraw a puzzle"
  })
}

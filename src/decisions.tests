// Rejecting a puzzle.
import server/scenarios { hour, move_clock }
import ./samples
import ./scenes {
  accepted, new_editor, notes_on, outcome, post_note, put_date, put_puzzle, sign_up, standing,
  submit_ring, with_server,
}

test "an editor rejects a puzzle with a note, and then it can only be withdrawn" with scenarios {
  with_server(() => {
    (ann, bob, eve) = (sign_up("ann"), sign_up("bob"), new_editor("eve"))
    id = submit_ring(ann, "Ring").text_at("id")
    for client in [ann, bob] { expect post_note(client, id, "reject", "No").status() == 403 }
    for body in ["", `{}`] {
      expect eve.post("/puzzles/{id}/reject", body).status() == 400
    }

    for bad in ["", "a".repeat(2_001)] { expect post_note(eve, id, "reject", bad).status() == 400 }
    move_clock(hour)
    expect post_note(eve, id, "reject", "Too small for us").status() == 204

    expect standing(ann, id) == "Ring rejected 1"
    expect notes_on(ann, id) == ["rejected 1 eve Too small for us"]
    expect ann.get("/puzzles/{id}").text_at("notes.0.at").starts_with("2027-03-01T10:00:")
    for client in [ann, eve] {
      for (query, count) in [("", 1), ("?status=rejected", 1), ("?status=submitted", 0)] {
        expect client.get("/puzzles{query}").int_at("puzzles.size") == count
      }
    }

    expect bob.get("/puzzles/{id}").status() == 404
    for query in ["", "?version=2"] {
      expect outcome(eve.post("/puzzles/{id}/accept{query}", "")) == "409 already_rejected"
      expect outcome(post_note(eve, id, "reject{query}", "No")) == "409 already_rejected"
    }

    for sent in [samples.bat(), samples.with_grid(["#AT"])] {
      expect outcome(put_puzzle(ann, id, sent)) == "409 already_rejected"
    }

    expect outcome(put_date(eve, id, "2040-01-01")) == "409 not_accepted"
    expect ann.delete("/puzzles/{id}").status() == 204
  })
}

test "a note has up to 2,000 characters of any kind" with scenarios {
  with_server(() => {
    eve = new_editor("eve")
    for character in ["a", "🧩", " "] {
      (id, text) = (submit_ring(eve, "Ring").text_at("id"), character.repeat(2_000))
      expect post_note(eve, id, "reject", text + character).text_at("field") == "note"
      expect post_note(eve, id, "reject", text).status() == 204
      expect notes_on(eve, id) == ["rejected 1 eve {text}"]
    }
  })
}

test "an accepted or scheduled puzzle can't be rejected, whatever the version" with scenarios {
  with_server(() => {
    eve = new_editor("eve")
    ids = [accepted(eve, "Accepted", ["CAT"]), accepted(eve, "Scheduled", ["DOG"])]
    expect put_date(eve, ids[1], "2040-01-01").status() == 204
    for id in ids {
      for verb in ["reject", "reject?version=2"] {
        expect outcome(post_note(eve, id, verb, "No")) == "409 already_accepted"
      }

      expect notes_on(eve, id).is_empty()
    }

    expect post_note(eve, "nothing", "reject?version=2", "No").status() == 404
  })
}

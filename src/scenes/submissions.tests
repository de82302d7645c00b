// Sending a puzzle in, reading it and withdrawing it.
import json
import tasks
import server/scenarios { TestClient, anonymous, stored_rows }
import ../samples { ring_rows }
import ./helpers {
  accepted, new_editor, post_accept, send, sign_up, submit_grid, submit_ring, with_server,
}

test "a constructor submits a puzzle with their token" with scenarios {
  with_server(() => {
    ann = sign_up("ann")
    expect submit_grid(anonymous(), "Ring", ["CAT", "O#O", "WAY"]).status() == 401
    expect submit_grid(ann, "Ring", ["CAT", "O#O", "WAY"]).status() == 201
    expect ann.post("/logout", "").status() == 204
    expect submit_grid(ann, "Ring", ["CAT", "O#O", "WAY"]).status() == 401
    expect stored_rows("submissions").size == 1
  })
}

test "a grid has to be a rectangle of capitals and black squares" with scenarios {
  with_server(() => {
    ann = sign_up("ann")
    unreadable: List<List<Text>> = [
      [],
      [""],
      ["CAT", "OO", "WAY"],
      ["cat"],
      ["C T"],
      ["CAFÉ"],
      ["A".repeat(51)],
      List.filled(51, "A"),
    ]

    for rows in unreadable {
      reply = send(ann, "Ring", rows, samples.ring().clues)
      expect reply.status() == 400 and reply.text_at("field").starts_with("grid")
    }

    expect submit_grid(ann, " ", ["CAT"]).text_at("field") == "title"
  })
}

// Sends the ring with this title, and this text for its first clue. Neither has to be valid.
fn send_words(client: TestClient, title: Str, clue: Str) -> scenarios.Reply {
  given = json.encode(samples.ring().clues[1..]).trim_prefix("[")
  first = json.object().put("number", 1).put("direction", "across").put("text", clue).finish()
  client.post(
    "/puzzles",
    `{"title":`
      + json.quote(title)
      + `,"grid":["CAT","O#O","WAY"],"clues":[`
      + first
      + ","
      + given
      + "}",
  )
}

test "a title has up to 200 characters and a clue up to 500, however many bytes they take"
    with scenarios {
  with_server(() => {
    ann = sign_up("ann")
    for character in ["a", "é", "🧩", `"`] {
      (title, clue) = (character.repeat(200), character.repeat(500))
      shown = ann.get("/puzzles/{send_words(ann, title, clue).text_at("id")}")
      expect shown.text_at("title") == title and shown.text_at("clues.0.text") == clue

      for bad in [title + character, "", " "] {
        refused = send_words(ann, bad, clue)
        expect refused.status() == 400 and refused.text_at("field") == "title"
      }

      for bad in [clue + character, "", " "] {
        refused = send_words(ann, title, bad)
        expect refused.status() == 400 and refused.text_at("field") == "clues[0].text"
      }
    }

    expect stored_rows("submissions").size == 4
  })
}

test "a submission has up to 256 KiB" with scenarios {
  with_server(() => {
    ann = sign_up("ann")
    ring = samples.ring()
    body = json.object()
      .put("title", "Ring")
      .put("grid", ring.grid.rows)
      .put("clues", ring.clues)
      .finish()
    expect ann.post("/puzzles", body.pad_end(256 * 1024)).status() == 201
    expect ann.post("/puzzles", body.pad_end(256 * 1024 + 1)).status() == 413
  })
}

test "a lopsided grid is refused, with the square at fault" with scenarios {
  with_server(() => {
    ann = sign_up("ann")
    reply = submit_grid(ann, "Lopsided", ["CA#", "O#O", "WAY"])
    expect reply.status() == 422 and reply.text_at("error") == "not_symmetric"
    expect reply.text_at("message").ends_with("row 1, column 3")
    expect ann.get("/puzzles").int_at("puzzles.size") == 0
  })
}

test "a grid in two pieces is refused, with a letter that's cut off" with scenarios {
  with_server(() => {
    reply = submit_grid(sign_up("ann"), "Split", ["CAT", "###", "DOG"])
    expect reply.status() == 422 and reply.text_at("error") == "not_connected"
    expect reply.text_at("message").contains("row 3, column 1")
  })
}

test "wrongly numbered clues are refused, with the number at fault" with scenarios {
  with_server(() => {
    ann = sign_up("ann")
    given = samples.ring().clues
    reply = send(ann, "Ring", ["CAT", "O#O", "WAY"], given[..3])
    expect reply.status() == 422 and reply.text_at("error") == "misnumbered"
    expect reply.text_at("message") == "3 across has no clue"
  })
}

test "a grid with no answers can't get in, with clues or without" with scenarios {
  with_server(() => {
    ann = sign_up("ann")
    for row in ["#", "A"] {
      expect send(ann, "Empty", [row], []).status() == 400
      expect send(ann, "Empty", [row], samples.ring().clues).text_at("message")
        == "the grid has no 1 across"
    }
  })
}

test "a constructor sees their own submissions, and nobody else's" with scenarios {
  with_server(() => {
    (ann, bo) = (sign_up("ann"), sign_up("bo"))
    id = submit_ring(ann, "Ring").text_at("id")
    expect ann.get("/puzzles/{id}").json_at("grid") == `["CAT","O#O","WAY"]`
    expect ann.get("/puzzles/{id}").json_at("answers.2")
      == `{"number":2,"direction":"down","answer":"TOY"}`
    expect ann.get("/puzzles/{id}").json_at("clues") == json.encode(samples.ring().clues)
    expect ann.get("/puzzles").text_at("puzzles.0.title") == "Ring"
    expect bo.get("/puzzles/{id}").status() == 404
    expect bo.get("/puzzles").int_at("puzzles.size") == 0
  })
}

fn submit_with_key(client: TestClient, key: Int) -> scenarios.Reply {
  submit_ring(client.with_header("idempotency-key", "key-{key}"), "Ring")
}

test "whatever fails, an acknowledged puzzle is kept and a retry doesn't save it twice"
    with scenarios {
  with_server(() => {
    ann = sign_up("ann")
    replies = simulate(() => tasks.map_index(2, key => submit_with_key(ann, key)))
    saved = ann.get("/puzzles")
    for reply in replies {
      if reply.end is :status(201) { expect saved.contains(reply.text_at("id")) }
    }

    for key in 0..2 { expect submit_with_key(ann, key).status() == 201 }
    expect ann.get("/puzzles").int_at("puzzles.size") == 2
  })
}

test "a constructor can withdraw a puzzle until it's accepted" with scenarios {
  with_server(() => {
    (ann, bo, eve) = (sign_up("ann"), sign_up("bo"), new_editor("eve"))
    id = submit_ring(ann, "Ring").text_at("id")
    expect bo.delete("/puzzles/{id}").status() == 404
    expect eve.delete("/puzzles/{id}").status() == 403
    expect ann.delete("/puzzles/{id}").status() == 204
    expect eve.get("/puzzles/{id}").status() == 404

    taken = accepted(eve, "Ring", ring_rows, by: ann)
    expect ann.delete("/puzzles/{taken}").text_at("error") == "already_accepted"
  })
}

test "a puzzle isn't both withdrawn and accepted" with scenarios {
  with_server(() => {
    (ann, eve) = (sign_up("ann"), new_editor("eve"))
    id = submit_ring(ann, "Ring").text_at("id")
    statuses = simulate(only: [], () => tasks.map_index(2, i => {
      if i == 0 { ann.delete("/puzzles/{id}").status() } else { post_accept(eve, id).status() }
    }))

    expect statuses == [204, 404] or statuses == [409, 204]
  })
}

import server/scenarios
import ./scenes { new_editor, sign_up, submit_ring, with_server }

test "an editor accepts a puzzle, and its constructor can't" with scenarios {
  with_server(() => {
    (ann, eve) = (sign_up("ann"), new_editor("eve"))
    id = submit_ring(ann, "Ring").text_at("id")
    expect ann.post("/puzzles/{id}/accept", "").status() == 403
    expect ann.get("/puzzles/{id}").text_at("status") == "submitted"

    for _ in 0..2 { expect eve.post("/puzzles/{id}/accept", "").status() == 204 }
    expect ann.get("/puzzles/{id}").text_at("status") == "accepted"
    expect eve.post("/puzzles/nothing/accept", "").status() == 404
  })
}

test "a list can be narrowed to one status" with scenarios {
  with_server(() => {
    (ann, bo, eve) = (sign_up("ann"), sign_up("bo"), new_editor("eve"))
    (taken, waiting) =
      (submit_ring(ann, "One").text_at("id"), submit_ring(ann, "Two").text_at("id"))
    _ = eve.post("/puzzles/{taken}/accept", "")
    for (status, id) in [("accepted", taken), ("submitted", waiting)] {
      for client in [ann, eve] {
        listed = client.get("/puzzles?status={status}")
        expect listed.int_at("puzzles.size") == 1 and listed.text_at("puzzles.0.id") == id
      }

      expect bo.get("/puzzles?status={status}").int_at("puzzles.size") == 0
    }
  })
}

import server/scenarios { day, move_clock }
import ./scenes { accepted, put_date, new_editor, sign_up, submit_ring, with_server }

test "an editor accepts a puzzle, and its constructor can't" with scenarios {
  with_server(() => {
    (ann, eve) = (sign_up("ann"), new_editor("eve"))
    id = submit_ring(ann, "Ring").text_at("id")
    expect ann.post("/puzzles/{id}/accept", "").status() == 403
    expect ann.get("/puzzles/{id}").text_at("status") == "submitted"

    for _ in 0..2 { expect eve.post("/puzzles/{id}/accept", "").status() == 204 }
    expect ann.get("/puzzles/{id}").text_at("status") == "accepted"
    expect eve.post("/puzzles/nothing/accept", "").status() == 404
  })
}

test "a list can be narrowed to one status" with scenarios {
  with_server(() => {
    (ann, bo, eve) = (sign_up("ann"), sign_up("bo"), new_editor("eve"))
    (taken, waiting) =
      (submit_ring(ann, "One").text_at("id"), submit_ring(ann, "Two").text_at("id"))
    _ = eve.post("/puzzles/{taken}/accept", "")
    for (status, id) in [("accepted", taken), ("submitted", waiting)] {
      for client in [ann, eve] {
        listed = client.get("/puzzles?status={status}")
        expect listed.int_at("puzzles.size") == 1 and listed.text_at("puzzles.0.id") == id
      }

      expect bo.get("/puzzles?status={status}").int_at("puzzles.size") == 0
    }
  })
}

test "an editor gives an accepted puzzle a date, moves it and takes it off again" with scenarios {
  with_server(() => {
    (ann, eve) = (sign_up("ann"), new_editor("eve"))
    id = submit_ring(ann, "Ring").text_at("id")
    expect put_date(eve, id, "2027-04-01").text_at("error") == "not_accepted"
    _ = eve.post("/puzzles/{id}/accept", "")
    expect put_date(ann, id, "2027-04-01").status() == 403
    expect put_date(eve, id, "2027-02-30").status() == 400

    for date in ["2027-04-01", "2027-03-15"] {
      expect put_date(eve, id, date).status() == 204
      shown = ann.get("/puzzles/{id}")
      expect shown.text_at("status") == "scheduled" and shown.text_at("date") == date
    }

    expect ann.delete("/puzzles/{id}/date").status() == 403
    expect eve.delete("/puzzles/{id}/date").status() == 204
    shown = ann.get("/puzzles/{id}")
    expect shown.text_at("status") == "accepted" and shown.json_at("date") == "null"
  })
}

test "the past can't be changed" with scenarios {
  with_server(() => {
    eve = new_editor("eve")
    id = accepted(eve, "Ring", ["CAT"])
    expect put_date(eve, id, "2027-02-28").text_at("error") == "date_passed"
    expect put_date(eve, id, "2027-03-02").status() == 204

    move_clock(day)
    expect put_date(eve, id, "2027-03-02").status() == 204
    expect put_date(eve, id, "2027-09-01").text_at("error") == "already_run"
    expect eve.delete("/puzzles/{id}/date").text_at("error") == "already_run"
    expect put_date(eve, accepted(eve, "Today's", ["DOG"]), "2027-03-02").status() == 204
  })
}

test "the schedule is in order of date, from today or another day" with scenarios {
  with_server(() => {
    (ann, eve) = (sign_up("ann"), new_editor("eve"))
    for date in ["2027-05-01", "2027-03-01", "2027-04-01"] {
      _ = put_date(eve, accepted(eve, date, ["CAT"]), date)
    }

    move_clock(day)
    upcoming = eve.get("/schedule")
    expect upcoming.int_at("puzzles.size") == 2
      and upcoming.text_at("puzzles.0.date") == "2027-04-01"
    expect eve.get("/schedule?from=2027-03-01").int_at("puzzles.size") == 3
    expect ann.get("/schedule").int_at("puzzles.size") == 0
  })
}

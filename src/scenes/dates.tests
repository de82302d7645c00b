// Giving a puzzle a date, moving it and taking it off the schedule.
import server/scenarios { day, move_clock }
import ./helpers {
  accept, accepted, new_editor, put_date, scheduled, set_clock, sign_up, submit_ring, with_server,
}

test "an editor gives an accepted puzzle a date, moves it and takes it off again" with scenarios {
  with_server(() => {
    (ann, eve) = (sign_up("ann"), new_editor("eve"))
    id = submit_ring(ann, "Ring").text_at("id")
    expect put_date(eve, id, "2027-04-01").text_at("error") == "not_accepted"
    accept(eve, id)
    expect put_date(ann, id, "2027-04-01").status() == 403
    expect put_date(eve, id, "2027-02-30").status() == 400

    for date in ["2027-04-01", "2027-03-15"] {
      expect put_date(eve, id, date).status() == 204
      shown = ann.get("/puzzles/{id}")
      expect shown.text_at("status") == "scheduled" and shown.text_at("date") == date
    }

    expect ann.delete("/puzzles/{id}/date").status() == 403
    expect eve.delete("/puzzles/{id}/date").status() == 204
    shown = ann.get("/puzzles/{id}")
    expect shown.text_at("status") == "accepted" and shown.json_at("date") == "null"
  })
}

test "the past can't be changed" with scenarios {
  with_server(() => {
    eve = new_editor("eve")
    id = accepted(eve, "Ring", ["CAT"])
    expect put_date(eve, id, "2027-02-28").text_at("error") == "date_passed"
    expect put_date(eve, id, "2027-03-02").status() == 204

    move_clock(day)
    expect put_date(eve, id, "2027-03-02").status() == 204
    expect put_date(eve, id, "2027-09-01").text_at("error") == "already_run"
    expect eve.delete("/puzzles/{id}/date").text_at("error") == "already_run"
    _ = scheduled(eve, "Today's", ["DOG"], "2027-03-02")
  })
}

test "a date becomes final at midnight UTC, and no sooner" with scenarios {
  with_server(() => {
    eve = new_editor("eve")
    (next, late, spare) = (
      accepted(eve, "Next", ["CAT"]),
      accepted(eve, "Late", ["DOG"]),
      accepted(eve, "Spare", ["EEL"]),
    )
    expect put_date(eve, next, "2027-03-02").status() == 204

    set_clock("2027-03-01T23:59:59.800Z")
    expect eve.delete("/puzzles/{next}/date").status() == 204
    for date in ["2027-03-03", "2027-03-02"] { expect put_date(eve, next, date).status() == 204 }
    expect put_date(eve, late, "2027-03-01").status() == 204
    expect eve.get("/schedule").text_at("puzzles.0.id") == late

    set_clock("2027-03-02T00:00:00Z")
    expect eve.delete("/puzzles/{next}/date").text_at("error") == "already_run"
    expect put_date(eve, next, "2027-03-03").text_at("error") == "already_run"
    expect put_date(eve, spare, "2027-03-01").text_at("error") == "date_passed"
    expect eve.get("/schedule").text_at("puzzles.0.id") == next
  })
}

test "a move is judged when it's saved, even if it was begun before midnight" with scenarios {
  with_server(() => {
    eve = new_editor("eve")
    id = scheduled(eve, "Next", ["CAT"], "2027-03-02")
    set_clock("2027-03-01T23:59:59Z")
    expect put_date(eve.with_slow_body(2s), id, "2027-03-03").text_at("error") == "already_run"
  })
}

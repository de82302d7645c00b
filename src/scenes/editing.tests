import tasks
import server/scenarios { day, kill, move_clock, start }
import ./helpers {
  accept, accepted, new_editor, post_accept, put_date, put_min_letters, scheduled, set_clock,
  sign_up, submit_ring, with_server,
}

test "an editor accepts a puzzle, and its constructor can't" with scenarios {
  with_server(() => {
    (ann, eve) = (sign_up("ann"), new_editor("eve"))
    id = submit_ring(ann, "Ring").text_at("id")
    expect post_accept(ann, id).status() == 403
    expect ann.get("/puzzles/{id}").text_at("status") == "submitted"

    for _ in 0..2 { accept(eve, id) }
    expect ann.get("/puzzles/{id}").text_at("status") == "accepted"
    expect post_accept(eve, "nothing").status() == 404
  })
}

test "an editor gives an accepted puzzle a date, moves it and takes it off again" with scenarios {
  with_server(() => {
    (ann, eve) = (sign_up("ann"), new_editor("eve"))
    id = submit_ring(ann, "Ring").text_at("id")
    expect put_date(eve, id, "2027-04-01").text_at("error") == "not_accepted"
    accept(eve, id)
    expect put_date(ann, id, "2027-04-01").status() == 403
    expect put_date(eve, id, "2027-02-30").status() == 400

    for date in ["2027-04-01", "2027-03-15"] {
      expect put_date(eve, id, date).status() == 204
      shown = ann.get("/puzzles/{id}")
      expect shown.text_at("status") == "scheduled" and shown.text_at("date") == date
    }

    expect ann.delete("/puzzles/{id}/date").status() == 403
    expect eve.delete("/puzzles/{id}/date").status() == 204
    shown = ann.get("/puzzles/{id}")
    expect shown.text_at("status") == "accepted" and shown.json_at("date") == "null"
  })
}

test "the past can't be changed" with scenarios {
  with_server(() => {
    eve = new_editor("eve")
    id = accepted(eve, "Ring", ["CAT"])
    expect put_date(eve, id, "2027-02-28").text_at("error") == "date_passed"
    expect put_date(eve, id, "2027-03-02").status() == 204

    move_clock(day)
    expect put_date(eve, id, "2027-03-02").status() == 204
    expect put_date(eve, id, "2027-09-01").text_at("error") == "already_run"
    expect eve.delete("/puzzles/{id}/date").text_at("error") == "already_run"
    _ = scheduled(eve, "Today's", ["DOG"], "2027-03-02")
  })
}

test "a date becomes final at midnight UTC, and no sooner" with scenarios {
  with_server(() => {
    eve = new_editor("eve")
    (next, late, spare) = (
      accepted(eve, "Next", ["CAT"]),
      accepted(eve, "Late", ["DOG"]),
      accepted(eve, "Spare", ["EEL"]),
    )
    expect put_date(eve, next, "2027-03-02").status() == 204

    set_clock("2027-03-01T23:59:59.800Z")
    expect eve.delete("/puzzles/{next}/date").status() == 204
    for date in ["2027-03-03", "2027-03-02"] { expect put_date(eve, next, date).status() == 204 }
    expect put_date(eve, late, "2027-03-01").status() == 204
    expect eve.get("/schedule").text_at("puzzles.0.id") == late

    set_clock("2027-03-02T00:00:00Z")
    expect eve.delete("/puzzles/{next}/date").text_at("error") == "already_run"
    expect put_date(eve, next, "2027-03-03").text_at("error") == "already_run"
    expect put_date(eve, spare, "2027-03-01").text_at("error") == "date_passed"
    expect eve.get("/schedule").text_at("puzzles.0.id") == next
  })
}

test "a move is judged when it's saved, even if it was begun before midnight" with scenarios {
  with_server(() => {
    eve = new_editor("eve")
    id = scheduled(eve, "Next", ["CAT"], "2027-03-02")
    set_clock("2027-03-01T23:59:59Z")
    expect put_date(eve.with_slow_body(2s), id, "2027-03-03").text_at("error") == "already_run"
  })
}

// ## The ninety-day rule

test "a long answer has to wait 91 days, before or after its other run" with scenarios {
  with_server(() => {
    eve = new_editor("eve")
    _ = scheduled(eve, "First", ["EIGHTEEN"], "2027-07-01")
    second = accepted(eve, "Second", ["EIGHTEEN"])
    for date in ["2027-04-02", "2027-06-30", "2027-07-01", "2027-09-29"] {
      expect put_date(eve, second, date).text_at("error") == "clash"
    }

    for date in ["2027-04-01", "2027-09-30", "9999-12-31"] {
      expect put_date(eve, second, date).status() == 204
    }
  })
}

test "a leap day is one of the ninety" with scenarios {
  with_server(() => {
    eve = new_editor("eve")
    _ = scheduled(eve, "First", ["EIGHTEEN"], "2027-12-31")
    second = accepted(eve, "Second", ["EIGHTEEN"])
    expect put_date(eve, second, "2028-03-30").text_at("error") == "clash"
    expect put_date(eve, second, "2028-03-31").status() == 204
  })
}

test "a refusal names each answer that clashes and its puzzle, and moves nothing" with scenarios {
  with_server(() => {
    eve = new_editor("eve")
    earlier = accepted(eve, "Earlier", ["E", "I", "G", "H", "T", "E", "E", "N"])
    later = accepted(eve, "Later", ["ELEPHANT"])
    both = accepted(eve, "Both", ["EIGHTEEN", "L######I", "ELEPHANT"])
    _ = put_date(eve, earlier, "2027-04-01")
    _ = put_date(eve, later, "2027-06-01")
    expect put_date(eve, both, "2028-01-01").status() == 204

    refused = put_date(eve, both, "2027-05-01")
    expect refused.status() == 409 and refused.text_at("puzzle") == both
    expect refused.text_at("message")
      == "EIGHTEEN would be within ninety days of its run in Earlier on 2027-04-01"
    expect refused.int_at("clashes.size") == 2 and refused.text_at("clashes.0.puzzle") == earlier
    expect refused.json_at("clashes.1")
      == `{"answer":"ELEPHANT","puzzle":"` + later + `","title":"Later","date":"2027-06-01"}`
    expect eve.get("/puzzles/{both}").text_at("date") == "2028-01-01"
  })
}

test "short answers, parts of answers and unscheduled puzzles don't clash" with scenarios {
  with_server(() => {
    eve = new_editor("eve")
    _ = accepted(eve, "Unscheduled", ["EIGHTEEN"])
    for row in ["SIXTEEN", "SIXTEEN", "EIGHTEEN", "EIGHTEENTH"] {
      _ = scheduled(eve, "Sample", [row], "2027-04-01")
    }
  })
}

test "a puzzle's old date doesn't count against it, or against others" with scenarios {
  with_server(() => {
    eve = new_editor("eve")
    (first, second) = (accepted(eve, "First", ["EIGHTEEN"]), accepted(eve, "Second", ["EIGHTEEN"]))
    for date in ["2027-04-01", "2027-04-02", "2028-01-01"] {
      expect put_date(eve, first, date).status() == 204
    }

    expect put_date(eve, second, "2027-04-01").status() == 204
    expect eve.delete("/puzzles/{first}/date").status() == 204
    expect put_date(eve, second, "2028-01-01").status() == 204
  })
}

test "a puzzle that has run still counts, even after a restart" with scenarios {
  with_server(() => {
    eve = new_editor("eve")
    _ = scheduled(eve, "First", ["EIGHTEEN"], "2027-03-02")
    move_clock(day * 7)
    kill()
    start([])
    second = accepted(eve, "Second", ["EIGHTEEN"])
    expect put_date(eve, second, "2027-05-31").text_at("clashes.0.title") == "First"
  })
}

test "a puzzle that has a long answer twice clashes with itself" with scenarios {
  with_server(() => {
    eve = new_editor("eve")
    id = accepted(eve, "Echo", ["EIGHTEEN", "L######I", "EIGHTEEN"])
    refused = put_date(eve, id, "2027-04-01")
    expect refused.text_at("message") == "EIGHTEEN is in Echo twice"
    expect refused.text_at("clashes.0.puzzle") == id
  })
}

test "when two editors schedule the same answer at once, just one succeeds" with scenarios {
  with_server(() => {
    editors = [new_editor("eve"), new_editor("fay")]
    ids = editors.map(editor => accepted(editor, "Sample", ["EIGHTEEN"]))
    dates = ["2027-04-01", "2027-05-01"]
    statuses = simulate(
      only: [],
      () => tasks.map_index(2, i => put_date(editors[i], ids[i], dates[i]).status()),
    )
    expect statuses.has(204) and statuses.has(409)
    expect editors[0].get("/schedule").int_at("puzzles.size") == 1
  })
}

test "whatever fails, two editors can't move the same answer together" with scenarios {
  with_server(() => {
    editors = [new_editor("eve"), new_editor("fay")]
    ids = editors.map(editor => accepted(editor, "Sample", ["EIGHTEEN"]))
    for i, date in ["2028-01-01", "2029-01-01"] { _ = put_date(editors[i], ids[i], date) }
    replies = simulate(() => tasks.map_index(2, i => put_date(editors[i], ids[i], "2027-04-01")))

    have_moved = ids.map(id => editors[0].get("/puzzles/{id}").text_at("date") == "2027-04-01")
    expect have_moved.has(false)
    for i, reply in replies {
      if reply.end is :status(204) { expect have_moved[i] }
    }
  })
}

// ## How many letters count as long

test "editors set how many letters count as long" with scenarios {
  with_server(() => {
    (ann, eve) = (sign_up("ann"), new_editor("eve"))
    expect eve.get("/long-answers").int_at("min_letters") == 8
    expect put_min_letters(ann, 5).status() == 403 and put_min_letters(eve, 1).status() == 400
    expect put_min_letters(eve, 5).status() == 204
    expect eve.get("/long-answers").int_at("min_letters") == 5

    _ = scheduled(eve, "First", ["SEVEN"], "2027-04-01")
    second = accepted(eve, "Second", ["SEVEN"])
    expect put_date(eve, second, "2027-04-02").text_at("clashes.0.answer") == "SEVEN"
    expect put_min_letters(eve, 6).status() == 204
    expect put_date(eve, second, "2027-04-02").status() == 204
  })
}

test "a smaller size is refused while an upcoming puzzle would clash" with scenarios {
  with_server(() => {
    eve = new_editor("eve")
    (first, second) = (accepted(eve, "First", ["SEVEN"]), accepted(eve, "Second", ["SEVEN"]))
    _ = put_date(eve, first, "2027-03-01")
    _ = put_date(eve, second, "2027-03-02")
    refused = put_min_letters(eve, 5)
    expect refused.status() == 409 and refused.text_at("puzzle") == second
    expect refused.text_at("clashes.0.answer") == "SEVEN"
      and refused.text_at("clashes.0.puzzle") == first
    expect eve.get("/long-answers").int_at("min_letters") == 8

    // Both have run now, so the repeat can't be helped, but they still count against a third.
    move_clock(day)
    expect put_min_letters(eve, 5).status() == 204
    expect put_date(eve, accepted(eve, "Third", ["SEVEN"]), "2027-03-02").int_at("clashes.size")
      == 2
  })
}

test "a repeat stops standing in a smaller size's way at midnight UTC" with scenarios {
  with_server(() => {
    eve = new_editor("eve")
    for date in ["2027-03-01", "2027-03-02"] { _ = scheduled(eve, "Sample", ["SEVEN"], date) }

    set_clock("2027-03-01T23:59:59.900Z")
    expect put_min_letters(eve, 5).text_at("error") == "clash"
    set_clock("2027-03-02T00:00:00Z")
    expect put_min_letters(eve, 5).status() == 204
  })
}

test "a smaller size and a date that it rules out can't both get in at once" with scenarios {
  with_server(() => {
    (eve, fay) = (new_editor("eve"), new_editor("fay"))
    _ = scheduled(eve, "First", ["SEVEN"], "2027-04-01")
    second = accepted(eve, "Second", ["SEVEN"])
    statuses = simulate(only: [], () => tasks.map_index(2, i => {
      if i == 0 {
        put_min_letters(eve, 5).status()
      } else {
        put_date(fay, second, "2027-04-02").status()
      }
    }))

    expect statuses.has(204) and statuses.has(409)
  })
}

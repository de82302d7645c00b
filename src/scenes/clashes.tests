// The rule that a long answer never runs twice within ninety days.
import tasks
import server/scenarios { day, kill, move_clock, start }
import ./helpers { accepted, new_editor, put_date, scheduled, with_server }

test "a long answer has to wait 91 days, before or after its other run" with scenarios {
  with_server(() => {
    eve = new_editor("eve")
    _ = scheduled(eve, "First", ["EIGHTEEN"], "2027-07-01")
    second = accepted(eve, "Second", ["EIGHTEEN"])
    for date in ["2027-04-02", "2027-06-30", "2027-07-01", "2027-09-29"] {
      expect put_date(eve, second, date).text_at("error") == "clash"
    }

    for date in ["2027-04-01", "2027-09-30", "9999-12-31"] {
      expect put_date(eve, second, date).status() == 204
    }
  })
}

test "a leap day is one of the ninety" with scenarios {
  with_server(() => {
    eve = new_editor("eve")
    _ = scheduled(eve, "First", ["EIGHTEEN"], "2027-12-31")
    second = accepted(eve, "Second", ["EIGHTEEN"])
    expect put_date(eve, second, "2028-03-30").text_at("error") == "clash"
    expect put_date(eve, second, "2028-03-31").status() == 204
  })
}

test "a refusal names each answer that clashes and its puzzle, and moves nothing" with scenarios {
  with_server(() => {
    eve = new_editor("eve")
    earlier = accepted(eve, "Earlier", ["E", "I", "G", "H", "T", "E", "E", "N"])
    later = accepted(eve, "Later", ["ELEPHANT"])
    both = accepted(eve, "Both", ["EIGHTEEN", "L######I", "ELEPHANT"])
    _ = put_date(eve, earlier, "2027-04-01")
    _ = put_date(eve, later, "2027-06-01")
    expect put_date(eve, both, "2028-01-01").status() == 204

    refused = put_date(eve, both, "2027-05-01")
    expect refused.status() == 409 and refused.text_at("puzzle") == both
    expect refused.text_at("message")
      == "EIGHTEEN would be within ninety days of its run in Earlier on 2027-04-01"
    expect refused.int_at("clashes.size") == 2 and refused.text_at("clashes.0.puzzle") == earlier
    expect refused.json_at("clashes.1")
      == `{"answer":"ELEPHANT","puzzle":"` + later + `","title":"Later","date":"2027-06-01"}`
    expect eve.get("/puzzles/{both}").text_at("date") == "2028-01-01"
  })
}

test "short answers, parts of answers and unscheduled puzzles don't clash" with scenarios {
  with_server(() => {
    eve = new_editor("eve")
    _ = accepted(eve, "Unscheduled", ["EIGHTEEN"])
    for row in ["SIXTEEN", "SIXTEEN", "EIGHTEEN", "EIGHTEENTH"] {
      _ = scheduled(eve, "Sample", [row], "2027-04-01")
    }
  })
}

test "a puzzle's old date doesn't count against it, or against others" with scenarios {
  with_server(() => {
    eve = new_editor("eve")
    (first, second) = (accepted(eve, "First", ["EIGHTEEN"]), accepted(eve, "Second", ["EIGHTEEN"]))
    for date in ["2027-04-01", "2027-04-02", "2028-01-01"] {
      expect put_date(eve, first, date).status() == 204
    }

    expect put_date(eve, second, "2027-04-01").status() == 204
    expect eve.delete("/puzzles/{first}/date").status() == 204
    expect put_date(eve, second, "2028-01-01").status() == 204
  })
}

test "a puzzle that has run still counts, even after a restart" with scenarios {
  with_server(() => {
    eve = new_editor("eve")
    _ = scheduled(eve, "First", ["EIGHTEEN"], "2027-03-02")
    move_clock(day * 7)
    kill()
    start([])
    second = accepted(eve, "Second", ["EIGHTEEN"])
    expect put_date(eve, second, "2027-05-31").text_at("clashes.0.title") == "First"
  })
}

test "a puzzle that has a long answer twice clashes with itself" with scenarios {
  with_server(() => {
    eve = new_editor("eve")
    id = accepted(eve, "Echo", ["EIGHTEEN", "L######I", "EIGHTEEN"])
    refused = put_date(eve, id, "2027-04-01")
    expect refused.text_at("message") == "EIGHTEEN is in Echo twice"
    expect refused.text_at("clashes.0.puzzle") == id
  })
}

test "when two editors schedule the same answer at once, just one succeeds" with scenarios {
  with_server(() => {
    editors = [new_editor("eve"), new_editor("fay")]
    ids = editors.map(editor => accepted(editor, "Sample", ["EIGHTEEN"]))
    dates = ["2027-04-01", "2027-05-01"]
    statuses = simulate(
      only: [],
      () => tasks.map_index(2, i => put_date(editors[i], ids[i], dates[i]).status()),
    )
    expect statuses.has(204) and statuses.has(409)
    expect editors[0].get("/schedule").int_at("puzzles.size") == 1
  })
}

test "whatever fails, two editors can't move the same answer together" with scenarios {
  with_server(() => {
    editors = [new_editor("eve"), new_editor("fay")]
    ids = editors.map(editor => accepted(editor, "Sample", ["EIGHTEEN"]))
    for i, date in ["2028-01-01", "2029-01-01"] { _ = put_date(editors[i], ids[i], date) }
    replies = simulate(() => tasks.map_index(2, i => put_date(editors[i], ids[i], "2027-04-01")))

    have_moved = ids.map(id => editors[0].get("/puzzles/{id}").text_at("date") == "2027-04-01")
    expect have_moved.has(false)
    for i, reply in replies {
      if reply.end is :status(204) { expect have_moved[i] }
    }
  })
}

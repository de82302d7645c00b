// Swapping two puzzles' dates.
import tasks
import server/scenarios { TestClient, anonymous, kill, start }
import ./helpers {
  Desk, accept, accepted, items_in, logged_in, new_editor, notes_on, outcome, post_note, post_swap,
  put_date, scheduled, set_clock, set_up_desk, standing, submit_ring, with_server,
}

// The schedule as `set_up_desk` leaves it, and once A and B have swapped.
const first_dates = "A 2040-01-03, B 2040-01-05"
const traded_dates = "B 2040-01-03, A 2040-01-05"

// Each puzzle's title and date, including those that have run.
fn schedule_of(client: TestClient) -> Text {
  items_in(client.get("/schedule?from=2027-03-01"), "puzzles", ["title", "date"]).join(", ")
}

test "two scheduled puzzles trade dates and nothing else, and trade back" with scenarios {
  with_server(() => {
    Desk { ann, eve, a, b, c, d } = set_up_desk()
    were = [a, b, c, d].map(id => eve.get("/puzzles/{id}").body)
    expect post_swap(eve, a, b).status() == 204
    expect schedule_of(eve) == traded_dates

    kill()
    start([])
    expect schedule_of(eve) == traded_dates and schedule_of(ann) == "A 2040-01-05"
    expect [a, b, c, d].map(id => eve.get("/puzzles/{id}").body) == [
      were[0].replace("2040-01-03", "2040-01-05"),
      were[1].replace("2040-01-05", "2040-01-03"),
      were[2],
      were[3],
    ]

    expect post_swap(eve, a, b).status() == 204
    expect schedule_of(eve) == first_dates
  })
}

test "in a swap, a puzzle with no date takes the other's, whichever is in the path" with scenarios {
  with_server(() => {
    Desk { eve, a, b, c, d, .. } = set_up_desk()
    expect post_swap(eve, a, c).status() == 204
    expect standing(eve, c) == "C scheduled 1" and standing(eve, a) == "A accepted 1"
    expect eve.get("/puzzles/{c}").text_at("date") == "2040-01-03"
    expect eve.get("/puzzles/{a}").json_at("date") == "null"
    expect eve.get("/puzzles?status=accepted").text_at("puzzles.0.id") == a

    expect post_swap(eve, d, b).status() == 204
    expect schedule_of(eve) == "C 2040-01-03, D 2040-01-05"
  })
}

test "swapped puzzles that share a date keep it, and one can be swapped away without the other"
    with scenarios {
  with_server(() => {
    Desk { eve, a, b, c, .. } = set_up_desk(c_date: "2040-01-03")
    expect post_swap(eve, a, c).status() == 204
    expect schedule_of(eve) == "A 2040-01-03, C 2040-01-03, B 2040-01-05"
    expect post_swap(eve, a, b).status() == 204
    expect schedule_of(eve) == "B 2040-01-03, C 2040-01-03, A 2040-01-05"
  })
}

test "a swap needs an editor, two puzzles and a date" with scenarios {
  with_server(() => {
    Desk { ann, eve, a, b, c, d } = set_up_desk()
    expect post_swap(anonymous(), a, b).status() == 401
    for other in [c, b, a, "nothing"] { expect post_swap(ann, a, other).status() == 403 }
    for id in [a, "nothing"] {
      expect post_swap(eve, id, id).status() == 400
      for body in [`{}`, `{"with":7}`, `{"with":null}`] {
        expect eve.post("/puzzles/{id}/swap", body).status() == 400
      }
    }

    for unknown in ["x".repeat(60_000), "nothing", ""] {
      expect post_swap(eve, a, unknown).status() == 404
    }

    expect post_swap(eve, "nothing", a).status() == 404
    expect outcome(post_swap(eve, c, d)) == "409 not_scheduled"
    expect schedule_of(eve) == first_dates
  })
}

test "a puzzle can't be swapped until it's accepted" with scenarios {
  with_server(() => {
    Desk { ann, eve, a, c, .. } = set_up_desk()
    e = submit_ring(ann, "E").text_at("id")
    for is_returned in [false, true] {
      if is_returned {
        expect post_note(eve, e, "return", "Not yet").status() == 204
      }

      for (id, other) in [(a, e), (e, a), (c, e)] {
        expect outcome(post_swap(eve, id, other)) == "409 not_accepted"
      }

      expect post_swap(eve, e, "nothing").status() == 404
    }

    rejected = submit_ring(ann, "F").text_at("id")
    expect post_note(eve, rejected, "reject", "No").status() == 204
    expect outcome(post_swap(eve, a, rejected)) == "409 not_accepted"

    accept(eve, e)
    expect post_swap(eve, a, e).status() == 204
    expect schedule_of(eve) == "E 2040-01-03, B 2040-01-05"
    expect standing(eve, e) == "E scheduled 1" and notes_on(eve, e) == ["returned 1 eve Not yet"]
  })
}

test "a swap that's retried under its key doesn't swap the two back" with scenarios {
  with_server(() => {
    Desk { eve, a, b, .. } = set_up_desk()
    for _ in 0..2 {
      expect post_swap(eve.with_header("idempotency-key", "key"), a, b).status() == 204
      expect schedule_of(eve) == traded_dates
    }
  })
}

// ## The rules that any change of date follows

test "a puzzle that has run can't be swapped off its date" with scenarios {
  with_server(() => {
    Desk { ann, eve, a, b, c, d } = set_up_desk()
    for id in [a, c] { expect put_date(eve, id, "2027-03-02").status() == 204 }
    set_clock("2027-03-01T23:59:59.800Z")
    expect post_swap(eve, c, d).status() == 204

    set_clock(each("2027-03-02T00:00:00Z", "2027-03-09T12:00:00Z"))
    for (id, other) in [(a, b), (b, a), (a, c), (c, a)] {
      expect outcome(post_swap(eve, id, other)) == "409 already_run"
    }

    expect outcome(post_swap(eve, a, submit_ring(ann, "E").text_at("id"))) == "409 not_accepted"
    expect post_swap(eve, a, d).status() == 204
    expect schedule_of(eve) == "A 2027-03-02, D 2027-03-02, B 2040-01-05"
  })
}

test "a swap is refused if either puzzle would clash, and moves neither" with scenarios {
  with_server(() => {
    eve = new_editor("eve")
    fixed = scheduled(eve, "Fixed", ["EIGHTEEN"], "2027-07-01")
    near = scheduled(eve, "Near", ["CAT"], each("2027-04-02", "2027-09-29"))  // ninety days from it
    far = scheduled(eve, "Far", ["EIGHTEEN"], "2028-07-01")
    undated = accepted(eve, "Undated", ["EIGHTEEN"])
    was = schedule_of(eve)
    for repeat in [far, undated] {
      for refused in [post_swap(eve, repeat, near), post_swap(eve, near, repeat)] {
        expect outcome(refused) == "409 clash" and refused.text_at("puzzle") == repeat
        expect refused.json_at("clashes")
          == `[{"answer":"EIGHTEEN","puzzle":"` + fixed + `","title":"Fixed","date":"2027-07-01"}]`
      }
    }

    expect schedule_of(eve) == was
  })
}

test "if both puzzles in a swap would clash, the refusal is about the one in the path"
    with scenarios {
  with_server(() => {
    eve = new_editor("eve")
    spring = scheduled(eve, "Spring", ["EIGHTEEN"], "2027-04-01")
    fall = scheduled(eve, "Fall", ["ELEPHANT"], "2027-10-01")
    _ = scheduled(eve, "After spring", ["ELEPHANT"], "2027-04-02")
    _ = scheduled(eve, "After fall", ["EIGHTEEN"], "2027-10-02")
    expect post_swap(eve, spring, fall).text_at("puzzle") == spring
    expect post_swap(eve, fall, spring).text_at("puzzle") == fall
  })
}

test "a puzzle that has a long answer twice can't be swapped in" with scenarios {
  with_server(() => {
    Desk { eve, a, .. } = set_up_desk()
    echo = accepted(eve, "Echo", ["EIGHTEEN", "L######I", "EIGHTEEN"])
    expect post_swap(eve, a, echo).text_at("message") == "EIGHTEEN is in Echo twice"
    expect schedule_of(eve) == first_dates
  })
}

test "a swapped puzzle doesn't clash with the one whose place it takes" with scenarios {
  with_server(() => {
    eve = new_editor("eve")
    first = scheduled(eve, "First", ["EIGHTEEN"], "2027-04-01")
    second = scheduled(eve, "Second", ["EIGHTEEN"], "2027-07-01")
    undated = accepted(eve, "Third", ["EIGHTEEN"])
    for (id, other) in [(first, second), (undated, first), (second, first)] {
      expect post_swap(eve, id, other).status() == 204
    }

    expect schedule_of(eve) == "First 2027-04-01, Third 2027-07-01"
    expect put_date(eve, second, "2027-09-29").text_at("clashes.0.title") == "Third"
  })
}

// ## Editors at once, and failures

test "nobody sees half of a swap, even when two share a puzzle" with scenarios {
  with_server(() => {
    Desk { eve, a, b, c, .. } = set_up_desk(c_date: "2040-01-07")
    chief = logged_in("chief")
    results = simulate(only: [], () => tasks.map_index(3, i => match i {
      0 => outcome(post_swap(eve, a, b))
      1 => outcome(post_swap(chief, b, c))
      else => schedule_of(eve)
    }))

    expect results[0] == "204" and results[1] == "204"
    expect ["ABC", "BAC", "ACB", "CAB", "BCA"].map(on_three_dates).has(results[2])
    expect ["CAB", "BCA"].map(on_three_dates).has(schedule_of(eve))
  })
}

fn on_three_dates(titles: Str) -> Text {
  "{titles[..1]} 2040-01-03, {titles[1..2]} 2040-01-05, {titles[2..]} 2040-01-07"
}

test "a swap and a date that it rules out can't both get in at once" with scenarios {
  with_server(() => {
    Desk { eve, a, .. } = set_up_desk()
    chief = logged_in("chief")
    (first, second) = (accepted(eve, "First", ["EIGHTEEN"]), accepted(eve, "Second", ["EIGHTEEN"]))
    outcomes = simulate(only: [], () => tasks.map_index(2, i => {
      outcome(if i == 0 { post_swap(eve, a, first) } else { put_date(chief, second, "2040-01-04") })
    }))

    expect outcomes.sorted() == ["204", "409 clash"]
  })
}

test "whatever fails, a swap is saved whole or not at all, and a retry makes it once"
    with scenarios {
  with_server(() => {
    Desk { eve, a, b, .. } = set_up_desk()
    retrying = eve.with_header("idempotency-key", "key")
    reply = simulate(() => post_swap(retrying, a, b))
    saved = schedule_of(eve)
    expect saved == traded_dates or (saved == first_dates and reply.end is not :status(204))
    expect post_swap(retrying, a, b).status() == 204 and schedule_of(eve) == traded_dates
  })
}

// Setting how many letters count as long.
import tasks
import server/scenarios { day, move_clock }
import ./helpers {
  accepted, new_editor, put_date, put_min_letters, scheduled, set_clock, sign_up, with_server,
}

test "editors set how many letters count as long" with scenarios {
  with_server(() => {
    (ann, eve) = (sign_up("ann"), new_editor("eve"))
    expect eve.get("/long-answers").int_at("min_letters") == 8
    expect put_min_letters(ann, 5).status() == 403 and put_min_letters(eve, 1).status() == 400
    expect put_min_letters(eve, 5).status() == 204
    expect eve.get("/long-answers").int_at("min_letters") == 5

    _ = scheduled(eve, "First", ["SEVEN"], "2027-04-01")
    second = accepted(eve, "Second", ["SEVEN"])
    expect put_date(eve, second, "2027-04-02").text_at("clashes.0.answer") == "SEVEN"
    expect put_min_letters(eve, 6).status() == 204
    expect put_date(eve, second, "2027-04-02").status() == 204
  })
}

test "a lower min_letters is refused while an upcoming puzzle would clash" with scenarios {
  with_server(() => {
    eve = new_editor("eve")
    (first, second) = (accepted(eve, "First", ["SEVEN"]), accepted(eve, "Second", ["SEVEN"]))
    _ = put_date(eve, first, "2027-03-01")
    _ = put_date(eve, second, "2027-03-02")
    refused = put_min_letters(eve, 5)
    expect refused.status() == 409 and refused.text_at("puzzle") == second
    expect refused.text_at("clashes.0.answer") == "SEVEN"
      and refused.text_at("clashes.0.puzzle") == first
    expect eve.get("/long-answers").int_at("min_letters") == 8

    // Both have run now, so the repeat can't be helped, but they still count against a third.
    move_clock(day)
    expect put_min_letters(eve, 5).status() == 204
    expect put_date(eve, accepted(eve, "Third", ["SEVEN"]), "2027-03-02").int_at("clashes.size")
      == 2
  })
}

test "a repeat stops standing in the way of a lower min_letters at midnight UTC" with scenarios {
  with_server(() => {
    eve = new_editor("eve")
    for date in ["2027-03-01", "2027-03-02"] { _ = scheduled(eve, "Sample", ["SEVEN"], date) }

    set_clock("2027-03-01T23:59:59.900Z")
    expect put_min_letters(eve, 5).text_at("error") == "clash"
    set_clock("2027-03-02T00:00:00Z")
    expect put_min_letters(eve, 5).status() == 204
  })
}

test "a lower min_letters and a date that it rules out can't both get in at once" with scenarios {
  with_server(() => {
    (eve, fay) = (new_editor("eve"), new_editor("fay"))
    _ = scheduled(eve, "First", ["SEVEN"], "2027-04-01")
    second = accepted(eve, "Second", ["SEVEN"])
    statuses = simulate(only: [], () => tasks.map_index(2, i => {
      if i == 0 {
        put_min_letters(eve, 5).status()
      } else {
        put_date(fay, second, "2027-04-02").status()
      }
    }))

    expect statuses.has(204) and statuses.has(409)
  })
}

// The list of puzzles, the schedule, and their pages.
import server/scenarios { Reply, TestClient, day, kill, move_clock, start }
import ../samples { ring_rows }
import ./helpers {
  Desk, accept, accepted, logged_in, new_editor, outcome, post_swap, put_date, put_min_letters,
  scheduled, set_clock, set_up_desk, sign_up, submit_ring, with_server,
}

test "a list comes in pages, oldest first" with scenarios {
  with_server(() => {
    ann = sign_up("ann")
    for title in ["One", "Two", "Three"] { _ = submit_ring(ann, title) }
    first = ann.get("/puzzles?limit=2")
    expect first.int_at("puzzles.size") == 2 and first.text_at("puzzles.0.title") == "One"
    last = ann.get("/puzzles?limit=2&cursor={first.text_at("next")}")
    expect last.text_at("puzzles.0.title") == "Three" and last.json_at("next") == "null"
  })
}

test "a page has 50 puzzles, unless a limit from 1 to 200 says otherwise" with scenarios {
  with_server(() => {
    ann = sign_up("ann")
    for _ in 0..100 { expect submit_ring(ann, "Ring").status() == 201 }
    (usual, whole) = (ann.get("/puzzles"), ann.get("/puzzles?limit=200"))
    expect usual.int_at("puzzles.size") == 50 and usual.json_at("next") != "null"
    expect whole.int_at("puzzles.size") == 100 and whole.json_at("next") == "null"
    for list in ["/puzzles", "/schedule"] {
      for limit in [0, 201] { expect ann.get("{list}?limit={limit}").status() == 400 }
    }
  })
}

test "a list can be narrowed to one status" with scenarios {
  with_server(() => {
    (ann, bo, eve) = (sign_up("ann"), sign_up("bo"), new_editor("eve"))
    (taken, waiting) =
      (submit_ring(ann, "One").text_at("id"), submit_ring(ann, "Two").text_at("id"))
    accept(eve, taken)
    for (status, id) in [("accepted", taken), ("submitted", waiting)] {
      for client in [ann, eve] {
        listed = client.get("/puzzles?status={status}")
        expect listed.int_at("puzzles.size") == 1 and listed.text_at("puzzles.0.id") == id
      }

      expect bo.get("/puzzles?status={status}").int_at("puzzles.size") == 0
    }
  })
}

test "a list can't be narrowed to a status or a date that doesn't exist" with scenarios {
  with_server(() => {
    ann = sign_up("ann")
    for path in ["/puzzles?status=lost", "/schedule?from=2040-02-30"] {
      expect ann.get(path).status() == 400
    }
  })
}

test "the schedule is in order of date, from today or another day" with scenarios {
  with_server(() => {
    (ann, eve) = (sign_up("ann"), new_editor("eve"))
    for date in ["2027-05-01", "2027-03-01", "2027-04-01"] {
      _ = scheduled(eve, date, ["CAT"], date)
    }

    move_clock(day)
    upcoming = eve.get("/schedule")
    expect upcoming.int_at("puzzles.size") == 2
      and upcoming.text_at("puzzles.0.date") == "2027-04-01"
    expect eve.get("/schedule?from=2027-03-01").int_at("puzzles.size") == 3
    expect ann.get("/schedule").int_at("puzzles.size") == 0
  })
}

test "a constructor's schedule has their own puzzles, in pages that may split a date"
    with scenarios {
  with_server(() => {
    (ann, bo, eve) = (sign_up("ann"), sign_up("bo"), new_editor("eve"))
    for (title, date) in [
      ("Last", "9999-12-31"),
      ("One", "2027-04-01"),
      ("Two", "2027-04-01"),
      ("Early", "2027-03-31"),
    ] {
      for constructor in [ann, bo] {
        _ = scheduled(eve, "{title} by {constructor.name}", ring_rows, date, by: constructor)
      }
    }

    for constructor in [ann, bo] {
      var cursor = ""
      for title in ["One", "Two", "Last"] {
        page = constructor.get("/schedule?from=2027-04-01&limit=1&cursor={cursor}")
        expect page.text_at("puzzles.0.title") == "{title} by {constructor.name}"
        expect (page.json_at("next") == "null") == (title == "Last")
        if title != "Last" { cursor = page.text_at("next") }
      }

      expect constructor.get("/schedule?from=0001-01-01").int_at("puzzles.size") == 4
    }

    // Someone else's cursor doesn't lead to their puzzles.
    borrowed = ann.get("/schedule?limit=1").text_at("next")
    expect not bo.get("/schedule?cursor={borrowed}").contains("by ann")
  })
}

// ## Reading the schedule in pages while it changes

fn first_page(client: TestClient) -> Reply { client.get("/schedule?limit=1") }

fn page_after(client: TestClient, page: Reply) -> Reply {
  client.get("/schedule?limit=1&cursor={page.text_at("next")}")
}

// The title and date on this page, and on each one after it.
fn read_on(client: TestClient, page: Reply) -> Text {
  shown = "{page.text_at("puzzles.0.title")} {page.text_at("puzzles.0.date")}"
  if page.json_at("next") == "null" { return shown }
  "{shown}, {read_on(client, page_after(client, page))}"
}

test "a swap between two pages has the reader start again, even after a restart" with scenarios {
  with_server(() => {
    Desk { eve, a, b, .. } = set_up_desk(c_date: "2040-01-07")
    page = first_page(eve)
    expect page.text_at("puzzles.0.title") == "A"
    expect post_swap(eve, a, b).status() == 204
    expect outcome(page_after(eve, page)) == "409 schedule_changed"

    kill()
    start([])
    expect outcome(page_after(eve, page)) == "409 schedule_changed"
    expect read_on(eve, first_page(eve)) == "B 2040-01-03, A 2040-01-05, C 2040-01-07"
  })
}

test "a date that's given, moved or taken away between two pages has the reader start again"
    with scenarios {
  change = each("give", "move", "take")
  with_server(() => {
    Desk { eve, c, d, .. } = set_up_desk(c_date: "2040-01-07")
    page = first_page(eve)
    changed = match change {
      "give" => put_date(eve, d, "2040-01-02")
      "move" => put_date(eve, c, "2040-01-08")
      else => eve.delete("/puzzles/{c}/date")
    }

    expect changed.status() == 204
    expect outcome(page_after(eve, page)) == "409 schedule_changed"
  })
}

test "a schedule's reader carries on past whatever changes no date" with scenarios {
  with_server(() => {
    Desk { ann, eve, b, d, .. } = set_up_desk(c_date: "2040-01-07")
    page = first_page(eve)
    id = accepted(eve, "Ring", ring_rows, by: ann)
    expect put_date(eve, b, "2040-01-05").status() == 204
    expect put_min_letters(eve, 9).status() == 204
    expect outcome(post_swap(eve, d, id)) == "409 not_scheduled"
    start([])
    expect read_on(eve, page) == "A 2040-01-03, B 2040-01-05, C 2040-01-07"
  })
}

test "a constructor has to read the schedule again only if one of their own dates changes"
    with scenarios {
  with_server(() => {
    Desk { ann, eve, b, c, d, .. } = set_up_desk(c_date: "2040-01-07")
    page = first_page(ann)
    expect post_swap(eve, b, d).status() == 204
    expect read_on(ann, page) == "A 2040-01-03, C 2040-01-07"

    expect first_page(ann).body == page.body
    expect post_swap(eve, c, d).status() == 204
    expect outcome(page_after(ann, page)) == "409 schedule_changed"
  })
}

test "midnight between two pages loses none of the day that has ended" with scenarios {
  with_server(() => {
    Desk { eve, a, b, .. } = set_up_desk(c_date: "2040-01-07")
    for id in [a, b] { expect put_date(eve, id, "2027-03-01").status() == 204 }
    set_clock("2027-03-01T23:59:59Z")
    page = first_page(eve)
    set_clock("2027-03-02T00:00:01Z")
    expect read_on(eve, page) == "B 2027-03-01, A 2027-03-01, C 2040-01-07"
  })
}

test "someone who is appointed or dismissed between two pages starts again" with scenarios {
  with_server(() => {
    (ann, chief) = (set_up_desk(c_date: "2040-01-07").ann, logged_in("chief"))
    for method in ["PUT", "DELETE"] {
      page = first_page(ann)
      expect chief.call(method, "/editors/ann", "").status() == 204
      expect outcome(page_after(ann, page)) == "409 stale_cursor"
    }
  })
}

test "a cursor with no edition is refused, and one that can't be read gets the first page"
    with scenarios {
  with_server(() => {
    Desk { ann, eve, .. } = set_up_desk(c_date: "2040-01-07")
    for client in [ann, eve] {
      page = first_page(client)

      // Before there were editions, a cursor had just the last part.
      earlier = page.text_at("next").cut_last('.').1 else panic("a cursor has several parts")
      expect outcome(client.get("/schedule?limit=1&cursor={earlier}")) == "409 stale_cursor"
      for junk in ["", "junk", "a.b.c.d"] {
        expect client.get("/schedule?limit=1&cursor={junk}").body == page.body
      }
    }
  })
}

// Gives Ann the puzzles A, B and C, on 2040-01-03, 2040-01-05 and 2040-01-07, and returns their
// ids.
fn three_of_anns(ann: TestClient, eve: TestClient) -> List<Text> {
  [("A", "2040-01-03"), ("B", "2040-01-05"), ("C", "2040-01-07")].map(((title, date)) => {
    scheduled(eve, title, ring_rows, date, by: ann)
  })
}

test "editors can follow each other's cursors, and anyone else's is stale, even if a date changed"
    with scenarios {
  with_server(() => {
    (ann, bob, eve, chief) = (sign_up("ann"), sign_up("bob"), new_editor("eve"), logged_in("chief"))
    ids = three_of_anns(ann, eve)
    (anns, eves) = (first_page(ann), first_page(eve))
    expect page_after(chief, eves).text_at("puzzles.0.title") == "B"
    for (client, page) in [(bob, anns), (eve, anns), (ann, eves)] {
      expect outcome(page_after(client, page)) == "409 stale_cursor"
    }

    expect chief.delete("/editors/eve").status() == 204
    expect post_swap(chief, ids[0], ids[1]).status() == 204
    expect outcome(page_after(eve, eves)) == "409 stale_cursor"
  })
}

test "a reader starts again even if the changes cancel out, or are all before their `from`"
    with scenarios {
  with_server(() => {
    eve = new_editor("eve")
    ids = three_of_anns(sign_up("ann"), eve)
    page = first_page(eve)
    for _ in 0..2 { expect post_swap(eve, ids[0], ids[1]).status() == 204 }
    expect outcome(page_after(eve, page)) == "409 schedule_changed"

    later = eve.get("/schedule?limit=1&from=2040-01-05")
    expect read_on(eve, later) == "B 2040-01-05, C 2040-01-07"
    expect put_date(eve, ids[0], "2040-01-02").status() == 204
    expect outcome(page_after(eve, later)) == "409 schedule_changed"
  })
}

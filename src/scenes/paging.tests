// Reading the schedule in pages while it changes.
import server/scenarios { Reply, TestClient, kill, start }
import ../samples { ring_rows }
import ./helpers {
  Desk, accepted, logged_in, new_editor, outcome, post_swap, put_date, put_min_letters, scheduled,
  set_clock, set_up_desk, sign_up, with_server,
}

fn first_page(client: TestClient) -> Reply { client.get("/schedule?limit=1") }

fn page_after(client: TestClient, page: Reply) -> Reply {
  client.get("/schedule?limit=1&cursor={page.text_at("next")}")
}

// The title and date on this page, and on each one after it.
fn read_on(client: TestClient, page: Reply) -> Text {
  shown = "{page.text_at("puzzles.0.title")} {page.text_at("puzzles.0.date")}"
  if page.json_at("next") == "null" { return shown }
  "{shown}, {read_on(client, page_after(client, page))}"
}

test "a swap between two pages has the reader start again, even after a restart" with scenarios {
  with_server(() => {
    Desk { eve, a, b, .. } = set_up_desk(c_date: "2040-01-07")
    page = first_page(eve)
    expect page.text_at("puzzles.0.title") == "A"
    expect post_swap(eve, a, b).status() == 204
    expect outcome(page_after(eve, page)) == "409 schedule_changed"

    kill()
    start([])
    expect outcome(page_after(eve, page)) == "409 schedule_changed"
    expect read_on(eve, first_page(eve)) == "B 2040-01-03, A 2040-01-05, C 2040-01-07"
  })
}

test "so does a date that's given, moved or taken away" with scenarios {
  change = each("give", "move", "take")
  with_server(() => {
    Desk { eve, c, d, .. } = set_up_desk(c_date: "2040-01-07")
    page = first_page(eve)
    changed = match change {
      "give" => put_date(eve, d, "2040-01-02")
      "move" => put_date(eve, c, "2040-01-08")
      else => eve.delete("/puzzles/{c}/date")
    }

    expect changed.status() == 204
    expect outcome(page_after(eve, page)) == "409 schedule_changed"
  })
}

test "a reader carries on past whatever changes no date" with scenarios {
  with_server(() => {
    Desk { ann, eve, b, d, .. } = set_up_desk(c_date: "2040-01-07")
    page = first_page(eve)
    id = accepted(eve, "Ring", ring_rows, by: ann)
    expect put_date(eve, b, "2040-01-05").status() == 204
    expect put_min_letters(eve, 9).status() == 204
    expect outcome(post_swap(eve, d, id)) == "409 not_scheduled"
    start([])
    expect read_on(eve, page) == "A 2040-01-03, B 2040-01-05, C 2040-01-07"
  })
}

test "a constructor starts again only for a puzzle of their own" with scenarios {
  with_server(() => {
    Desk { ann, eve, b, c, d, .. } = set_up_desk(c_date: "2040-01-07")
    page = first_page(ann)
    expect post_swap(eve, b, d).status() == 204
    expect read_on(ann, page) == "A 2040-01-03, C 2040-01-07"

    expect first_page(ann).body == page.body
    expect post_swap(eve, c, d).status() == 204
    expect outcome(page_after(ann, page)) == "409 schedule_changed"
  })
}

test "midnight between two pages loses none of the day that has ended" with scenarios {
  with_server(() => {
    Desk { eve, a, b, .. } = set_up_desk(c_date: "2040-01-07")
    for id in [a, b] { expect put_date(eve, id, "2027-03-01").status() == 204 }
    set_clock("2027-03-01T23:59:59Z")
    page = first_page(eve)
    set_clock("2027-03-02T00:00:01Z")
    expect read_on(eve, page) == "B 2027-03-01, A 2027-03-01, C 2040-01-07"
  })
}

test "someone who is appointed or dismissed between two pages starts again" with scenarios {
  with_server(() => {
    (ann, chief) = (set_up_desk(c_date: "2040-01-07").ann, logged_in("chief"))
    for method in ["PUT", "DELETE"] {
      page = first_page(ann)
      expect chief.call(method, "/editors/ann", "").status() == 204
      expect outcome(page_after(ann, page)) == "409 stale_cursor"
    }
  })
}

test "a cursor with no edition is refused, and one that can't be read gets the first page"
    with scenarios {
  with_server(() => {
    Desk { ann, eve, .. } = set_up_desk(c_date: "2040-01-07")
    for client in [ann, eve] {
      page = first_page(client)

      // The earlier program sent just the last part.
      earlier = page.text_at("next").cut_last('.').1 else panic("a cursor has several parts")
      expect outcome(client.get("/schedule?limit=1&cursor={earlier}")) == "409 stale_cursor"
      for junk in ["", "junk", "a.b.c.d"] {
        expect client.get("/schedule?limit=1&cursor={junk}").body == page.body
      }
    }
  })
}

// Gives Ann the puzzles A, B and C, on 2040-01-03, 2040-01-05 and 2040-01-07, and returns their
// ids.
fn three_of_anns(ann: TestClient, eve: TestClient) -> List<Text> {
  [("A", "2040-01-03"), ("B", "2040-01-05"), ("C", "2040-01-07")].map(((title, date)) => {
    scheduled(eve, title, ring_rows, date, by: ann)
  })
}

test "editors can follow each other's cursors, and anyone else's is stale, even if a date changed"
    with scenarios {
  with_server(() => {
    (ann, bob, eve, chief) = (sign_up("ann"), sign_up("bob"), new_editor("eve"), logged_in("chief"))
    ids = three_of_anns(ann, eve)
    (anns, eves) = (first_page(ann), first_page(eve))
    expect page_after(chief, eves).text_at("puzzles.0.title") == "B"
    for (client, page) in [(bob, anns), (eve, anns), (ann, eves)] {
      expect outcome(page_after(client, page)) == "409 stale_cursor"
    }

    expect chief.delete("/editors/eve").status() == 204
    expect post_swap(chief, ids[0], ids[1]).status() == 204
    expect outcome(page_after(eve, eves)) == "409 stale_cursor"
  })
}

test "a reader starts again even if the changes cancel out, or are all before their `from`"
    with scenarios {
  with_server(() => {
    eve = new_editor("eve")
    ids = three_of_anns(sign_up("ann"), eve)
    page = first_page(eve)
    for _ in 0..2 { expect post_swap(eve, ids[0], ids[1]).status() == 204 }
    expect outcome(page_after(eve, page)) == "409 schedule_changed"

    later = eve.get("/schedule?limit=1&from=2040-01-05")
    expect read_on(eve, later) == "B 2040-01-05, C 2040-01-07"
    expect put_date(eve, ids[0], "2040-01-02").status() == 204
    expect outcome(page_after(eve, later)) == "409 schedule_changed"
  })
}

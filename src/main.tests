// These tests run the real server on a simulated network, disk and clock.
import json
import server/scenarios { Reply, TestClient, anonymous, as_user, stored_rows }

fn with_server(scenario: fn()) { scenarios.run(main, scenario) }

fn sign_up(name: Str) -> TestClient {
  as_user(name).with_login(anonymous().post("/join", "name={name}&password={name}+password", :form))
}

fn submit(client: TestClient, title: Str, rows: List<Text>) -> Reply {
  client.post("/puzzles", json.object().put("title", title).put("grid", rows).finish())
}

test "a constructor submits a puzzle with their token" with scenarios {
  with_server(() => {
    ann = sign_up("ann")
    expect submit(anonymous(), "Ring", ["CAT", "O#O", "WAY"]).status() == 401
    expect submit(ann, "Ring", ["CAT", "O#O", "WAY"]).status() == 201
    expect ann.post("/logout", "").status() == 204
    expect submit(ann, "Ring", ["CAT", "O#O", "WAY"]).status() == 401
    expect stored_rows("submissions").size == 1
  })
}

test "a grid has to be a rectangle of capitals and black squares" with scenarios {
  with_server(() => {
    ann = sign_up("ann")
    unreadable: List<List<Text>> = [
      [],
      [""],
      ["CAT", "OO", "WAY"],
      ["cat"],
      ["C T"],
      ["CAFÉ"],
      ["A".repeat(51)],
      List.filled(51, "A"),
    ]

    for rows in unreadable {
      reply = submit(ann, "Ring", rows)
      expect reply.status() == 400 and reply.text_at("field").starts_with("grid")
    }

    expect submit(ann, " ", ["CAT"]).text_at("field") == "title"
  })
}

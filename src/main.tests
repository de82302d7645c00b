// These tests try every route of the server.
import server/access_test { Customer }
import server/request_search
import server/scenarios { Reply, TestClient, anonymous, as_user }
import server/two_worlds
import ./puzzle { Puzzle }
import ./samples { ring_rows }
import ./scenes/helpers {
  accept, accepted, logged_in, post_note, post_swap, put_date, put_password, put_puzzle, scheduled,
  sign_up, submit_grid, submit_ring, with_server,
}

test "the health check needs no token" with scenarios {
  with_server(() => { expect anonymous().get("/healthz").status() == 200 })
}

// The next three tests find each route by themselves. If one of them can't make a request work,
// send that route one here.
fn set_up_customer(name: Str) -> Customer {
  password = "{name} password"
  constructor = as_user(name).with_login(put_password(sign_up(name), password, password))
  spare = logged_in(name)
  chief = logged_in("chief")
  expect chief.put("/editors/{name}", "").status() == 204
  expect chief.delete("/editors/{name}").status() == 204
  waiting = submit_ring(constructor, "Waiting, by {name}").text_at("id")
  expect post_note(chief, waiting, "return", "Try again, {name}").status() == 204
  revision = Puzzle { ..samples.bat(), title: "Revised, by {name}" }
  expect put_puzzle(constructor, waiting, revision).status() == 200
  rejected = submit_ring(constructor, "Rejected, by {name}").text_at("id")
  expect post_note(chief, rejected, "reject", "Not this time, {name}").status() == 204
  id = scheduled(chief, "Accepted, by {name}", ring_rows, "2027-06-01", by: constructor)
  reserve = accepted(chief, "In reserve, by {name}", ring_rows, by: constructor)
  expect post_swap(chief, id, reserve).status() == 204
  Customer {
    people: [constructor],
    staff: [chief],
    staff_only: [
      "/editors/*", "/puzzles/:id/accept", "/puzzles/:id/reject", "/puzzles/:id/return",
      "/puzzles/:id/date", "/puzzles/:id/swap", "/long-answers", "/shut-out/*",
    ],
    leavers: [(spare, spare.new_request("POST", "/logout", ""))],
  }
}

test "each route keeps constructors apart" with scenarios {
  set_time_limit(5m)
  access_test.run(with_server, set_up_customer)
}

test "no sequence of requests breaks a rule" (seed: request_search.Seed) with scenarios {
  request_search.run(with_server, seed, set_up_customer)
}

test "no other constructor can tell that Ann has submitted a puzzle" with scenarios {
  two_worlds.run(with_server, worlds => {
    (ann, bo) = (set_up_customer("ann").people[0], set_up_customer("bo").people[0])
    _ = worlds.secretly(owner: ann, outsiders: [bo, anonymous()], () => submit_ring(ann, "Secret"))
  })
}

test "no other constructor can tell that Ann's puzzle has a note" with scenarios {
  verb = each("return", "reject")
  two_worlds.run(with_server, worlds => {
    (ann, bo, chief) = (sign_up("ann"), set_up_customer("bo").people[0], logged_in("chief"))
    id = submit_ring(ann, "Ring").text_at("id")
    _ = worlds.secretly(
      owner: ann,
      outsiders: [bo, anonymous()],
      () => post_note(chief, id, verb, "Secret"),
    )
  })
}

// Reads each list one puzzle at a time, so that every cursor is sent and then used.
fn read_every_page(client: TestClient) {
  lists = ["/schedule?", "/schedule?from=2027-06-02&", "/puzzles?", "/puzzles?status=scheduled&"]
  for list in lists {
    var page = client.get("{list}limit=1")
    while page.json_at("next") != "null" {
      page = client.get("{list}limit=1&cursor={page.text_at("next")}")
    }
  }
}

// Bo's puzzles run on June 1 and July 1. Ann's comes before, beside, between or after them, and
// has the same long answer as one that Bo has waiting.
test "no other constructor can tell that Ann has a puzzle on the schedule" with scenarios {
  set_time_limit(2m)
  date = each("2027-03-01", "2027-06-01", "2027-06-15", "2027-08-01")
  two_worlds.run(with_server, worlds => {
    (ann, bo, chief) = (sign_up("ann"), set_up_customer("bo").people[0], logged_in("chief"))
    _ = scheduled(chief, "For 2027-07-01", ["ELEPHANT"], "2027-07-01", by: bo)
    _ = worlds.secretly(owner: ann, outsiders: [bo, anonymous()], () => {
      receipt = submit_grid(ann, "For {date}", ["EIGHTEEN"])
      accept(chief, receipt.text_at("id"))
      expect put_date(chief, receipt.text_at("id"), date).status() == 204
      receipt
    })

    _ = submit_grid(bo, "Same answer", ["EIGHTEEN"])
    read_every_page(bo)
  })
}

// Replacing the chief.
import server/members
import server/saved_state
import server/scenarios { DiskFault, checkpoint, send_sigterm, set_disk_fault }
import ../main
import ./helpers {
  editors_seen_by, logged_in, new_editor, sign_up, start_with_chief, submit_ring, try_login,
  with_server,
}
import ../state/state { chief_role, database }

test "a new chief replaces the old one, and a name that's taken changes nothing" with scenarios {
  with_server(() => {
    (ann, eve, stolen) = (sign_up("ann"), new_editor("eve"), logged_in("chief"))
    id = submit_ring(stolen, "The old chief's").text_at("id")
    expect editors_seen_by(stolen) == ["chief", "eve"]
    for client in [ann, eve] { expect client.get("/editors").status() == 403 }

    start_with_chief("dana", "dana password")
    (former, dana) = (logged_in("chief"), logged_in("dana"))

    for taken in ["dana", "chief", "ann", "EVE"] {
      start_with_chief(taken, "another password")
      expect try_login(taken, "another password").status() == 401
      expect stolen.get("/puzzles").status() == 401
      for constructor in [ann, former, logged_in("chief")] {
        expect constructor.get("/long-answers").status() == 403
        expect constructor.delete("/editors/eve").status() == 403
      }

      expect former.get("/puzzles/{id}").status() == 200
      expect eve.get("/long-answers").status() == 200
      expect eve.put("/editors/ann", "").status() == 403
      expect dana.delete("/editors/chief").status() == 204
      expect editors_seen_by(dana) == ["dana", "eve"]
    }
  })
}

test "a start whose new chief is refused fails, replaces nobody, and can be tried again"
    with scenarios {
  (name, password, reason) = each(
    ("dana", "short", "CHIEF_PASSWORD: it has to be 8"),
    ("dana", "", "CHIEF_PASSWORD: it isn't set"),
    ("..", "a good password", "bad_name"),
  )

  with_server(() => {
    (_, chief) = (new_editor("eve"), logged_in("chief"))
    send_sigterm()
    since = checkpoint()
    start_with_chief(name, password)
    expect since.exit_codes() == [2] and since.output() == "" and since.was_logged(reason)

    for chief_password in ["chief password", "short"] {
      start_with_chief("chief", chief_password)
      expect editors_seen_by(chief) == ["chief", "eve"]
    }

    start_with_chief("dana", "dana password")
    expect chief.get("/long-answers").status() == 401
    expect logged_in("dana").get("/long-answers").status() == 200
  })
}

test "a server that serves has a member with its chief's name, and one that doesn't changed no role"
    with scenarios {
  name = each("dana", "EVE", "d@example.com", "Jose\u{301}", " ", "dana ", "a/b", "x".repeat(65))
  (password, disk) = each(
    ("a good password", DiskFault.ok),
    ("a good password", DiskFault.full),
    ("short", DiskFault.ok),
    ("password", DiskFault.ok),
  )

  with_server(() => {
    (eve, chief) = (new_editor("eve"), logged_in("chief"))
    send_sigterm()
    set_disk_fault(disk, optional: true)
    since = checkpoint()
    start_with_chief(name, password)
    set_disk_fault(:ok)
    if since.exit_codes().is_empty() {
      // Letting in is refused with 403 for an editor or a chief, and with 404 for nobody.
      expect eve.delete("/shut-out/{name.percent_encode()}").status() == 403
    } else {
      expect since.exit_codes()[0] != 0 and since.output() == ""
      start_with_chief("chief", "chief password")
      expect editors_seen_by(chief) == ["chief", "eve"]
    }
  })
}

test "whatever fails during the start, the server that serves has just the new chief"
    with scenarios {
  with_server(() => {
    stolen = logged_in("chief")
    simulate(() => start_with_chief("dana", "dana password"))
    expect try_login("dana", "dana password").status() == 200
    expect stolen.get("/long-answers").status() == 401
    expect logged_in("chief").get("/long-answers").status() == 403
  })
}

// Older data may have several chiefs, since a start used to add one and leave the others.
fn add_two_chiefs() {
  with saved_state.Store = database.open() {
    members.add_admin_from_env("FIRST", "FIRST_PASSWORD", database, role: chief_role)
    members.add_admin_from_env("SECOND", "SECOND_PASSWORD", database, role: chief_role)
    database.close()
  }
}

fn main_after_two_chiefs() -> u8 {
  add_two_chiefs() catch _ { return 1 }
  main.main()
}

test "a new chief replaces every earlier one" with scenarios {
  chiefs = ["FIRST=al", "FIRST_PASSWORD=al password", "SECOND=bea", "SECOND_PASSWORD=bea password"]
  scenarios.run(main_after_two_chiefs, settings: chiefs, () => {
    earlier = [logged_in("al"), logged_in("bea")]
    for chief in earlier { expect chief.get("/long-answers").status() == 200 }

    start_with_chief("dana", "dana password")
    for chief in earlier { expect chief.get("/puzzles").status() == 401 }
    for name in ["al", "bea"] { expect logged_in(name).get("/long-answers").status() == 403 }
  })
}

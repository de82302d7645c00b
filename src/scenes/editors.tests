// Appointing and dismissing editors.
import server/scenarios
import ./helpers { logged_in, new_editor, sign_up, submit_ring, with_server }

test "an editor sees every submission, until they're dismissed" with scenarios {
  with_server(() => {
    id = submit_ring(sign_up("ann"), "Ring").text_at("id")
    eve = new_editor("eve")
    expect eve.get("/puzzles/{id}").text_at("byline") == "ann"
    expect eve.get("/puzzles").text_at("puzzles.0.id") == id

    expect logged_in("chief").delete("/editors/eve").status() == 204
    expect eve.get("/puzzles/{id}").status() == 404
    expect eve.get("/puzzles").int_at("puzzles.size") == 0
  })
}

test "only the chief appoints and dismisses editors" with scenarios {
  with_server(() => {
    (ann, eve, chief) = (sign_up("ann"), new_editor("eve"), logged_in("chief"))
    for client in [ann, eve] {
      expect client.put("/editors/ann", "").status() == 403
      expect client.delete("/editors/eve").status() == 403
    }

    expect chief.put("/editors/nobody", "").status() == 404
    expect chief.delete("/editors/chief").status() == 403
  })
}

test "the chief can appoint and dismiss someone whose name is an email address" with scenarios {
  with_server(() => {
    id = submit_ring(sign_up("ann"), "Ring").text_at("id")
    (eve, chief) = (sign_up("eve@example.com"), logged_in("chief"))
    expect chief.put("/editors/eve@example.com", "").status() == 204
    expect eve.get("/puzzles/{id}").status() == 200

    expect chief.delete("/editors/eve@example.com").status() == 204
    expect eve.get("/puzzles/{id}").status() == 404
  })
}

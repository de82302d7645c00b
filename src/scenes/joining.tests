// Joining: the names that may, and the code that it can take.
import server/scenarios { Checkpoint, anonymous, checkpoint, start, write }
import ./helpers {
  logged_in, outcome, sign_up, start_with_chief, submit_ring, try_join, try_login, with_server,
}

// Cyrillic letters in "ann" and "chief", a full-width one in "ann", and a multiplication sign.
const false_names: List<Text> = ["\u{430}nn", "\u{441}hief", "\u{FF41}nn", "a\u{D7}b"]

test "a name from another alphabet can't join" with scenarios {
  with_server(() => {
    _ = sign_up("ann")
    for name in false_names {
      expect outcome(try_join(name)) == "400 bad_name"
      expect try_login(name, "{name} password").status() == 401
    }

    expect outcome(anonymous().post("/join", "name=%D0%B0nn&password=a+long+password", :form))
      == "400 bad_name"
    for name in ["José", "Mary O'Neil", "zed@example.com"] {
      expect try_join(name).text_at("name") == name
    }

    expect outcome(try_join("ANN")) == "409 taken"

    start(["JOIN_CODE=open-sesame"])
    expect outcome(try_join(false_names[0])) == "403 not_invited"
  })
}

test "a name can't be empty, two dots or over 64 bytes, or have a slash, a tab or an outer space"
    with scenarios {
  with_server(() => {
    for name in ["", "..", "a/b", " ann", "ann ", "a\tb", "x".repeat(65), "é".repeat(33)] {
      expect outcome(try_join(name)) == "400 bad_name"
    }
  })
}

test "of all the characters up to Cyrillic's last, just the listed ones may be in a name"
    with scenarios {
  listed = " !\"#$%&'()*+,-.0123456789:;<=>?@ABCDEFGHIJKLMNOPQRSTUVWXYZ[\\]^_`"
    + "abcdefghijklmnopqrstuvwxyz\{|\}~"  // A slash is printable, but no name may have one.
    + "ÀÁÂÃÄÅÆÇÈÉÊËÌÍÎÏÐÑÒÓÔÕÖØÙÚÛÜÝÞßàáâãäåæçèéêëìíîïðñòóôõöøùúûüýþÿ"
  with_server(() => {
    for number in 0..0x500 {
      letter = "{Char.of(u32(number)) else panic("these are all characters")}"
      expected = if listed.contains(letter) { "200" } else { "400 bad_name" }
      expect (letter, outcome(try_join("a{letter}{number}"))) == (letter, expected)
    }
  })
}

// A chief who has been replaced is the only way to get such a constructor today.
test "a member who has a name that couldn't join can do all that another can" with scenarios {
  with_server(() => {
    start_with_chief("田中", "田中 password")
    start_with_chief("dana", "dana password")
    (dana, in_path) = (logged_in("dana"), "田中".percent_encode())
    expect submit_ring(logged_in("田中"), "Ring").status() == 201

    expect dana.put("/shut-out/{in_path}", "").status() == 204
    expect outcome(try_login("田中", "田中 password")) == "403 shut_out"
    expect dana.delete("/shut-out/{in_path}").status() == 204
    expect dana.put("/editors/{in_path}", "").status() == 204
    expect logged_in("田中").get("/long-answers").status() == 200
  })
}

test "names that differ only in case are the same name, even with an accent" with scenarios {
  with_server(() => {
    expect try_join("jos\u{E9}").status() == 200
    expect outcome(try_join("JOS\u{C9}")) == "409 taken"
    expect try_login("JOS\u{C9}", "jos\u{E9} password").text_at("name") == "jos\u{E9}"
  })
}

test "a join that's retried under its key finds the name taken, though the first worked"
    with scenarios {
  with_server(() => {
    (cy, login) =
      (anonymous().with_header("idempotency-key", "key"), "name=cy&password=cy+password")
    expect cy.post("/join", login, :form).status() == 200
    expect outcome(cy.post("/join", login, :form)) == "409 taken"
    expect try_login("cy", "cy password").status() == 200
  })
}

// ## The join code

test "with a join code set, joining needs exactly that code, and logging in needs none"
    with scenarios {
  with_server(() => {
    _ = sign_up("ann")
    start(["JOIN_CODE=open-sesame"])
    for code in [none, some(""), some("Open-Sesame"), some("open"), some("open-sesame2")] {
      // Nor does the refusal tell a stranger which names are taken.
      for name in ["cy", "ann"] {
        refused = try_join(name, code)
        expect refused.status() == 403 and refused.text_at("error") == "not_invited"
      }
    }

    twice = "Join-Code: a guess\r\nJoin-Code: open-sesame\r\nContent-Length: 0"
    replies = write("cy", "POST /join HTTP/1.1\r\nHost: localhost\r\n{twice}\r\n\r\n", 2s)
    expect replies[0].text_at("error") == "not_invited"

    expect try_login("cy", "cy password").status() == 401
    expect try_join("cy", "open-sesame").status() == 200
    invited = anonymous().with_header("Join-Code", "open-sesame")
    expect invited.post("/join", "name=di&password=di+password", :form).status() == 200
    for name in ["ann", "cy", "di"] { expect logged_in(name).get("/puzzles").status() == 200 }
  })
}

test "with an empty join code, anyone may join" with scenarios {
  with_server(() => {
    start(["JOIN_CODE="])
    expect try_join("ann").status() == 200
    expect try_join("bo", "any code").status() == 200
  })
}

// How many of the lines that were logged name JOIN_CODE and say that anyone may join.
fn open_door_warnings(since: Checkpoint) -> Int {
  since.log_lines().count(line => line.contains("JOIN_CODE") and line.contains("anyone may join"))
}

test "a start with no join code warns once, and one with a code logs neither that nor the code"
    with scenarios {
  with_server(() => {
    settings: List<(List<Text>, Int)> = [
      ([], 1),
      (["JOIN_CODE="], 1),
      (["JOIN_CODE=open-sesame"], 0),
    ]
    for (changes, warnings) in settings {
      since = checkpoint()
      start(changes)
      expect open_door_warnings(since) == warnings and not since.was_logged("open-sesame")
    }
  })
}

test "whatever the join code is, the log warns exactly when a stranger can join" with scenarios {
  code = each("", " ", "\t", "0", "none", "\"\"", "$CODE", "é", "x".repeat(5_000))
  with_server(() => {
    since = checkpoint()
    start(["JOIN_CODE={code}"])
    is_open = [none, some("")].any(sent => try_join("cy", sent).status() == 200)
    expect open_door_warnings(since) == if is_open { 1 } else { 0 }
  })
}

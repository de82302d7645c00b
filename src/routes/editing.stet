// An editor's routes: deciding on puzzles, giving them dates, and saying which answers are long.
import error
import json { Json }
import time { Date }
import server/http { Request, Response, Staff }
import server/verbs { Verbs }
import ../state/state { AnswerSize, Clash, Clashing, NoteText, State, Version, database }

pub fn add_routes(edit router: http.Router<Text>) {
  router.write("POST /puzzles/:id/accept", accept)
  router.write("POST /puzzles/:id/reject", reject)
  router.write("POST /puzzles/:id/return", send_back)
  router.write("PUT /puzzles/:id/date", give_date)
  router.write("DELETE /puzzles/:id/date", remove_date)
  router.write("POST /puzzles/:id/swap", swap_dates)
  router.read("GET /long-answers", show_long_answers)

  // This checks every upcoming puzzle again, which takes about 20 ms for each year of them.
  router.with(http.Options { cpu: 1s }, group => group.write("PUT /long-answers", set_long_answers))
}

// The version that the editor read.
data Seen is http.Query { version: Version = 1 }

fn accept(caller: Staff<Text>, request: Request, id: Str, seen: Seen) -> Response {
  claim before State.accept(_, _, asked, version) { asked == id and version == seen.version }

  database.write(request, caller, (state, tx) => {
    state.accept(tx, id, seen.version)
    http.empty(204)
  })
}

data NewNote is Json { note: NoteText }

fn reject(caller: Staff<Text>, request: Request, id: Str, seen: Seen, new: NewNote) -> Response {
  claim before State.reject(_, _, asked, version, text) {
    asked == id and version == seen.version and text == new.note
  }

  database.write(request, caller, (state, tx) => {
    state.reject(tx, id, seen.version, new.note)
    http.empty(204)
  })
}

fn send_back(caller: Staff<Text>, request: Request, id: Str, seen: Seen, new: NewNote) -> Response {
  claim before State.send_back(_, _, asked, version, text) {
    asked == id and version == seen.version and text == new.note
  }

  database.write(request, caller, (state, tx) => {
    state.send_back(tx, id, seen.version, new.note)
    http.empty(204)
  })
}

data NewDate is Json { date: Date }

fn give_date(caller: Staff<Text>, request: Request, id: Str, new: NewDate) -> Response {
  set_date(caller, request, id, new.date)
}

fn remove_date(caller: Staff<Text>, request: Request, id: Str) -> Response {
  set_date(caller, request, id, none)
}

fn set_date(caller: Staff<Text>, request: Request, id: Str, date: Date?) -> Response {
  database.write(request, caller, (state, tx) => {
    state.set_date(tx, id, date) catch Clashing(found) { return refusal(found) }
    http.empty(204)
  })
}

data Swap { other_id: Text }
Swap is Json { other_id as "with" }

fn swap_dates(caller: Staff<Text>, request: Request, id: Str, asked: Swap) -> Response {
  claim before State.swap_dates(_, _, one, other) { one == id and other == asked.other_id }

  if asked.other_id == id {
    fail error.bad_request("a puzzle can't be swapped with itself")
  }

  database.write(request, caller, (state, tx) => {
    state.swap_dates(tx, id, asked.other_id) catch Clashing(found) { return refusal(found) }
    http.empty(204)
  })
}

data LongAnswers is Json { min_letters: AnswerSize }

fn show_long_answers(_: Staff<Text>) -> LongAnswers {
  LongAnswers { min_letters: database.state().long_answer_size }
}

fn set_long_answers(caller: Staff<Text>, request: Request, new: LongAnswers) -> Response {
  database.write(request, caller, (state, tx) => {
    state.set_long_answer_size(tx, new.min_letters) catch Clashing(found) { return refusal(found) }
    http.empty(204)
  })
}

data Refusal is Json { error: Text, message: Text, puzzle: Text, clashes: List<Clash> }

// It has the same `error` and `message` fields as every other refusal.
fn refusal(found: Clashing) -> Response {
  claim result.status == 409
  claim result.bytes() is some(body)
    and json.try_decode<Refusal>(body) is some(sent)
    and sent.error == "clash"
    and sent.puzzle == found.puzzle
    and sent.clashes == found.clashes

  first = found.clashes[0]
  message = if first.puzzle == found.puzzle {
    "{first.answer} is in {first.title} twice"
  } else {
    "{first.answer} would be within ninety days of its run in {first.title} on {first.date}"
  }

  http.json(409, json.encode(Refusal {
    error: "clash",
    message,
    puzzle: found.puzzle,
    clashes: found.clashes,
  }))
}

// The routes for sending puzzles in, revising and withdrawing them, and for reading one, a list of
// them or the schedule.
import format { Flat }
import json { Json }
import time { Date }
import server/http { Created, Reply, Request, Response, SignedIn }
import server/verbs { Verbs }
import ../clues { Clues }
import ../entries { Direction, entries_of }
import ../grid { Grid, Rows }
import ../puzzle { Puzzle, Title }
import ../sign_in
import ../state/state { database, Note, State, Status, Summary, Version, viewer_for }

pub fn add_routes(edit router: http.Router<Text>) {
  sign_in.add_large_write(edit router, "POST /puzzles", submit)
  sign_in.add_large_write(edit router, "PUT /puzzles/:id", revise)
  router.read("GET /puzzles", list)
  router.read("GET /puzzles/:id", show)
  router.write("DELETE /puzzles/:id", withdraw)
  router.read("GET /schedule", show_schedule)
}

data NewPuzzle is Json { title: Title, grid: Rows, clues: Clues }

fn NewPuzzle.puzzle(self) -> Puzzle {
  Puzzle { title: @title, grid: Grid { rows: @grid }, clues: @clues }
}

data Receipt is Json { id: Text }

fn submit(caller: SignedIn<Text>, request: Request, new: NewPuzzle) -> Response {
  claim before State.submit(_, _, puzzle) {
    puzzle.title == new.title and puzzle.grid.rows == new.grid and puzzle.clues == new.clues
  }

  sent = new.puzzle()
  database.write(request, caller, (state, tx) => {
    Created(Receipt { id: state.submit(edit tx, sent) }).respond()
  })
}

data Revised is Json { version: Version }

fn revise(caller: SignedIn<Text>, request: Request, id: Str, new: NewPuzzle) -> Response {
  claim before State.revise(_, _, asked, puzzle) {
    asked == id
      and puzzle.title == new.title
      and puzzle.grid.rows == new.grid
      and puzzle.clues == new.clues
  }

  sent = new.puzzle()
  database.write(request, caller, (state, tx) => {
    http.json_of(200, Revised { version: state.revise(tx, id, sent) })
  })
}

fn withdraw(caller: SignedIn<Text>, request: Request, id: Str) -> Response {
  database.write(request, caller, (state, tx) => {
    state.withdraw(tx, id)
    http.empty(204)
  })
}

type PageSize = Int where 1 <= it <= 200

// Both lists take these. As a parameter of its own, it would change which bad field a 400 names.
data Paging is http.Query { cursor: Text = "", limit: PageSize = 50 }

data Listing { puzzles: List<Summary>, next: Text? }
Listing is Json { writes_null = true }

data Wanted is http.Query { status: Status?, paging: Flat<Paging> }

fn list(caller: SignedIn<Text>, request: Request, wanted: Wanted) -> Listing {
  claim if succeeds {
    any State.list(_, viewer, status, cursor, limit) returned page {
      viewer == viewer_for(caller)
        and status == wanted.status
        and cursor == wanted.paging.value.cursor
        and limit == wanted.paging.value.limit
        and result.puzzles == page.items
        and result.next == page.next
    }
  }

  Paging { cursor, limit } = wanted.paging.value
  database.read(request, state => {
    page = state.list(viewer_for(caller), wanted.status, cursor, limit)
    Listing { puzzles: page.items, next: page.next }
  })
}

data Period is http.Query { from: Date?, paging: Flat<Paging> }

fn show_schedule(caller: SignedIn<Text>, request: Request, period: Period) -> Listing {
  claim if succeeds {
    any State.read_schedule(_, viewer, from, _, cursor, limit) returned page {
      viewer == viewer_for(caller)
        and from == period.from
        and cursor == period.paging.value.cursor
        and limit == period.paging.value.limit
        and result.puzzles == page.items
        and result.next == page.next
    }
  }

  today = time.date(Clock.now())
  Paging { cursor, limit } = period.paging.value
  database.read(request, state => {
    page = state.read_schedule(viewer_for(caller), period.from, today, cursor, limit)
    Listing { puzzles: page.items, next: page.next }
  })
}

data Answer is Json { number: Int, direction: Direction, answer: Text }

data Details {
  id: Text,
  constructor: Text,
  byline: Text,
  submitted_at: Moment,
  title: Text,
  version: Version,
  status: Status,
  date: Date?,
  grid: Rows,
  clues: Clues,
  answers: List<Answer>,
  notes: List<Note>,
}

Details is Json { writes_null = true }

fn show(caller: SignedIn<Text>, request: Request, id: Str) -> Details {
  claim if succeeds {
    any State.submission(_, viewer, asked) returned found {
      viewer == viewer_for(caller)
        and asked == id
        and result.title == found.puzzle.title
        and result.version == found.version
        and result.grid == found.puzzle.grid.rows
        and result.clues == found.puzzle.clues
        and result.notes == found.notes
    }
  }

  database.read(request, state => {
    found = state.submission(viewer_for(caller), id)
    Details {
      id,
      constructor: found.constructor,
      byline: found.byline,
      submitted_at: found.submitted_at,
      title: found.puzzle.title,
      version: found.version,
      status: found.status(),
      date: found.date,
      grid: found.puzzle.grid.rows,
      clues: found.puzzle.clues,
      answers: entries_of(found.puzzle.grid).map(entry => Answer {
        number: entry.number,
        direction: entry.direction,
        answer: entry.answer,
      }),
      notes: found.notes,
    }
  })
}

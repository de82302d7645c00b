// The routes for sending puzzles in.
import json { Json }
import server/http { Created, Reply, Request, Response, SignedIn }
import server/verbs { Verbs }
import ./grid { Grid, Rows }
import ./puzzle { Puzzle, Title }
import ./state { database }

pub fn add_routes(edit router: http.Router<Text>) { router.write("POST /puzzles", submit) }

data NewPuzzle is Json { title: Title, grid: Rows }
data Receipt is Json { id: Text }

fn submit(caller: SignedIn<Text>, request: Request, new: NewPuzzle) -> Response {
  sent = Puzzle { title: new.title, grid: Grid { rows: new.grid } }
  database.write(request, caller, (state, tx) => {
    Created(Receipt { id: state.submit(edit tx, sent) }).respond()
  })
}

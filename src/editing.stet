// The routes that only editors may use.
import server/http { Request, Response, Staff }
import server/verbs { Verbs }
import ./state { database }

pub fn add_routes(edit router: http.Router<Text>) {
  router.write("POST /puzzles/:id/accept", accept)
}

fn accept(caller: Staff<Text>, request: Request, id: Str) -> Response {
  database.write(request, caller, (state, tx) => {
    state.accept(tx, id)
    http.empty(204)
  })
}

// Who may see and do what. Handlers get their rows from these functions, and don't test the caller
// themselves.
part of state

// Who is asking. Only this module can make one, so a handler can't ask as someone else.
pub check Viewer { id: Text }

pub fn viewer_for(caller: http.SignedIn<Text>) -> Viewer {
  claim result.id == caller.id

  Viewer { id: caller.id }
}

fn Viewer.may_see(self, submission: Submission) -> Bool { submission.constructor == @id }

// Someone else's submission gets 404, as if it didn't exist.
pub fn State.submission(self, viewer: Viewer, id: Str) -> Submission {
  claim succeeds == (@submissions.row(id) is some(row) and row.constructor == viewer.id)
  claim if succeeds { @submissions.row(id) == result }

  found = error.found(@submissions.get(id))
  if not viewer.may_see(found) { fail error.not_found() }
  found
}

// What a list shows of a submission.
pub data Summary is Json { id: Text, constructor: Text, submitted_at: Moment, title: Text }

fn Viewer.summary(self, id: Str, submission: Submission) -> Summary? {
  if not @may_see(submission) { return none }
  Submission { constructor, submitted_at, puzzle } = submission
  Summary { id, constructor, submitted_at, title: puzzle.title }
}

// One page of the submissions that the viewer may see, oldest first.
pub fn State.list(self, viewer: Viewer, cursor: Str, limit: Int) -> store.Page<Summary> {
  claim every item in result.items { item.constructor == viewer.id }

  @submissions
    .all_with_key(it => it.constructor, viewer.id)
    .page(cursor, limit, (id, submission) => viewer.summary(id, submission))
}

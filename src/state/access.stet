// Who may see and do what. Handlers get their rows from these functions, and don't test the caller
// themselves.
part of state

// Whoever joins is a constructor, whose role is 0. The chief is an editor who appoints the others.
pub const constructor_role = 0
pub const editor_role = 1
pub const chief_role = 2

// Who is asking. Only this module can make one, so a handler can't ask as someone else.
pub check Viewer { id: Text, is_editor: Bool }

pub fn viewer_for(caller: http.SignedIn<Text>) -> Viewer {
  claim result.id == caller.id and result.is_editor == (caller.role >= 1)

  Viewer { id: caller.id, is_editor: caller.role >= editor_role }
}

// Who a change is made for.
fn writer_for(tx: Tx) -> Viewer { Viewer { id: tx.user_id, is_editor: tx.role >= editor_role } }

fn writer_name(tx: Tx) -> Text {
  tx.members.get(tx.user_id)?.name else panic("only a member can sign in")
}

fn permit_editor(tx: Tx) {
  if tx.role < editor_role { fail error.forbidden("only an editor may do that") }
}

fn Viewer.may_see(self, submission: Submission) -> Bool {
  @is_editor or submission.constructor == @id
}

// A constructor gets 404 for someone else's submission, as if it didn't exist.
pub fn State.submission(self, viewer: Viewer, id: Str) -> Submission {
  claim succeeds
    == (@submissions.row(id) is some(row) and (viewer.is_editor or row.constructor == viewer.id))
  claim if succeeds { @submissions.row(id) == result }

  // The refusal is always the same, so it can't tell a hidden puzzle from a missing one.
  claim succeeds or (fails error.Error(refusal) and identical(refusal, error.not_found()))

  found = error.found(@submissions.get(id))
  if not viewer.may_see(found) { fail error.not_found() }
  found
}

// Returns a submission that the writer sent. An editor, who can see anyone's, is told that they may
// not `verb` someone else's.
fn State.own_submission(self, tx: Tx, id: Str, verb: Literal) -> Submission {
  found = @submission(writer_for(tx), id)
  if found.constructor != tx.user_id {
    fail error.forbidden("only its constructor may {verb} a puzzle")
  }

  found
}

// An editor's answer to a puzzle. Each names the version that they read.
part of state

// Accepting a puzzle again changes nothing.
pub fn State.accept(edit self, tx: Tx, id: Text, version: Version) {
  claim succeeds
    == (tx.role >= editor_role
      and (old @submissions).row(id) is some(row)
      and row.version == version)
  claim if succeeds and (old @submissions).row(id) is some(row) {
    @submissions.row(id) == Submission { ..row, stage: :accepted }
  }

  claim @differs_only_at(old self, id)

  permit_editor(tx)
  found = error.found(@submissions.get(id))
  found.refuse_unless_at(version)
  @submissions.put(id, Submission { ..found, stage: :accepted })
}

fn Submission.refuse_if_accepted(self) {
  if @stage is :accepted {
    fail error.conflict("the puzzle has been accepted", code: "already_accepted")
  }
}

fn Submission.refuse_unless_at(self, version: Version) {
  if @version != version {
    fail error.conflict("the puzzle is at version {@version}", code: "wrong_version")
  }
}

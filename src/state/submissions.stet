// A constructor's changes: sending a puzzle in, revising it and withdrawing it.
part of state

// Returns the new submission's id.
pub fn State.submit(edit self, edit tx: Tx, take puzzle: Puzzle) -> Text {
  claim succeeds == puzzle.is_sound()
  claim if succeeds {
    (old @submissions).row(result) is none
      and @submissions.row(result) is some(saved)
      and saved.puzzle == puzzle
      and saved.constructor == (old tx).user_id
      and saved.version == 1
      and saved.stage is :submitted
      and @differs_only_at(old self, result)
  }

  if puzzle.fault() is some(fault) { fail fault.refusal() }
  byline = writer_name(tx)
  id = tx.new_id()
  @submissions.insert(id, Submission {
    constructor: tx.user_id,
    byline,
    submitted_at: tx.now,
    puzzle,
  })

  id
}

// Replaces a waiting puzzle for its constructor, and returns the new version.
pub fn State.revise(edit self, tx: Tx, id: Text, take puzzle: Puzzle) -> Version {
  claim succeeds
    == ((old @submissions).row(id) is some(row)
      and row.constructor == tx.user_id
      and row.stage is :submitted | :returned
      and puzzle.is_sound())
  claim if succeeds and (old @submissions).row(id) is some(row) {
    result == row.version + 1
      and @submissions.row(id) == Submission { ..row, puzzle, version: result, stage: :submitted }
  }

  claim @differs_only_at(old self, id)

  // A constructor can't find someone else's puzzle by trying to revise it.
  claim if tx.role < editor_role and (old @submissions).row(id)?.constructor != tx.user_id {
    fails error.Error(refusal) and identical(refusal, error.not_found())
  }

  found = @own_submission(tx, id, "revise")
  found.refuse_if_accepted()
  found.refuse_if_rejected()
  if puzzle.fault() is some(fault) { fail fault.refusal() }
  version = found.version + 1
  @submissions.put(id, Submission { ..found, puzzle, version, stage: :submitted })
  version
}

// Only its constructor can withdraw a puzzle, and not while it's accepted.
pub fn State.withdraw(edit self, tx: Tx, id: Text) {
  claim succeeds
    == ((old @submissions).row(id) is some(row)
      and row.constructor == tx.user_id
      and row.stage is not :accepted)
  claim if succeeds { @submissions.row(id) is none }
  claim @differs_only_at(old self, id)

  // A constructor can't find someone else's puzzle by trying to withdraw it.
  claim if tx.role < editor_role and (old @submissions).row(id)?.constructor != tx.user_id {
    fails error.Error(refusal) and identical(refusal, error.not_found())
  }

  found = @own_submission(tx, id, "withdraw")
  found.refuse_if_accepted()
  @submissions.remove(id)
}

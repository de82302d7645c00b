// An editor's answer to a puzzle. Each names the version that they read.
part of state

pub type Decision = returned | rejected
pub type NoteText = Text where 1 <= it.char_count() <= 2_000, "must have 1 to 2,000 characters"

// `editor` is their name.
pub data Note is Json {
  decision: Decision,
  version: Version,
  text: NoteText,
  editor: Text,
  at: Moment,
}

// Accepting a puzzle again changes nothing.
pub fn State.accept(edit self, tx: Tx, id: Text, version: Version) {
  claim succeeds
    == (tx.role >= editor_role
      and (old @submissions).row(id) is some(row)
      and row.stage is not :rejected
      and row.version == version)
  claim if succeeds and (old @submissions).row(id) is some(row) {
    @submissions.row(id) == Submission { ..row, stage: :accepted }
  }

  claim @differs_only_at(old self, id)

  permit_editor(tx)
  found = error.found(@submissions.get(id))
  found.refuse_if_rejected()
  found.refuse_unless_at(version)
  @submissions.put(id, Submission { ..found, stage: :accepted })
}

pub fn State.reject(edit self, tx: Tx, id: Text, version: Version, text: NoteText) {
  claim succeeds
    == (tx.role >= editor_role
      and (old @submissions).row(id) is some(row)
      and row.stage is :submitted | :returned
      and row.version == version)
  claim if succeeds and (old @submissions).row(id) is some(row) {
    @submissions.row(id) is some(saved)
      and saved == Submission { ..row, stage: :rejected, notes: saved.notes }
      and saved.adds_note(row, tx, :rejected, text)
  }

  claim @differs_only_at(old self, id)

  permit_editor(tx)
  var found = error.found(@submissions.get(id))
  found.refuse_if_accepted()
  found.refuse_if_rejected()
  found.refuse_unless_at(version)
  found.stage = :rejected
  found.notes.push(new_note(tx, :rejected, version, text))
  @submissions.put(id, found)
}

// Returns a puzzle to be revised, which ends its acceptance if it has one.
pub fn State.send_back(edit self, tx: Tx, id: Text, version: Version, text: NoteText) {
  claim succeeds
    == (tx.role >= editor_role
      and (old @submissions).row(id) is some(row)
      and row.stage is not :rejected
      and row.date is none
      and not is_shut_out(tx, row.constructor)
      and row.version == version)
  claim if succeeds and (old @submissions).row(id) is some(row) {
    @submissions.row(id) is some(saved)
      and saved == Submission { ..row, stage: :returned, notes: saved.notes }
      and saved.adds_note(row, tx, :returned, text)
  }

  claim @differs_only_at(old self, id)

  permit_editor(tx)
  var found = error.found(@submissions.get(id))
  found.refuse_if_rejected()
  found.refuse_if_run(today(tx))
  if found.date is not none {
    fail error.conflict("take the puzzle off the schedule first", code: "scheduled")
  }

  if is_shut_out(tx, found.constructor) {
    fail error.conflict("its constructor is shut out", code: "shut_out")
  }

  found.refuse_unless_at(version)
  found.stage = :returned
  found.notes.push(new_note(tx, :returned, version, text))
  @submissions.put(id, found)
}

fn new_note(tx: Tx, decision: Decision, version: Version, text: NoteText) -> Note {
  Note { decision, version, text, editor: writer_name(tx), at: tx.now }
}

// Whether it has the notes of `was`, and then this one, about that version and by this writer.
spec fn Submission.adds_note(
  self,
  was: Submission,
  tx: Tx,
  decision: Decision,
  text: NoteText,
) -> Bool {
  tx.members.get(tx.user_id) is some(editor)
    and @notes
      == was.notes
        + [Note { decision, version: was.version, text, editor: editor.name, at: tx.now }]
}

fn Submission.refuse_if_rejected(self) {
  if @stage is :rejected {
    fail error.conflict("the puzzle has been rejected", code: "already_rejected")
  }
}

fn Submission.refuse_if_accepted(self) {
  if @stage is :accepted {
    fail error.conflict("the puzzle has been accepted", code: "already_accepted")
  }
}

fn Submission.refuse_unless_at(self, version: Version) {
  if @version != version {
    fail error.conflict("the puzzle is at version {@version}", code: "wrong_version")
  }
}

// Shutting a constructor out, and letting them back in.
part of state

// Removes all but their accepted puzzles, and ends their tokens. They can't log in until they're
// let in.
pub fn State.shut_out(edit self, edit tx: Tx, member: Member, permission: Permission) {
  claim if succeeds {
    every id: Text {
      if (old @submissions).row(id) is some(row) and row.is_unaccepted_from(member.id) {
        @submissions.row(id) is none
      } else {
        @submissions.row(id) == (old @submissions).row(id)
      }
    }
  }

  claim @long_answer_size == old @long_answer_size
  claim if succeeds {
    (old tx).role >= editor_role > member.role and is_shut_out(tx, member.id)
  }

  permit_shutting_out(tx, member)
  tx.allow_when_full()
  members.disable(edit tx, member.id, permission, database)
  if not is_shut_out(tx, member.id) { panic("disabling a member shuts them out") }
  unaccepted = @submissions.all_with_key(it => it.unaccepted, member.id).keys()
  for done, id in unaccepted {
    invariant every other: Text {
      @submissions.row(other)
        == if unaccepted[..done].has(other) { none } else { (old @submissions).row(other) }
    }

    @submissions.remove(id)
  }
}

pub fn let_in(edit tx: Tx, member: Member, permission: Permission) {
  permit_shutting_out(tx, member)
  members.enable(edit tx, member.id, permission, database)
}

// The library alone would let the chief shut out an editor.
fn permit_shutting_out(tx: Tx, member: Member) {
  claim succeeds == (tx.role >= editor_role and member.role < editor_role)

  permit_editor(tx)
  if member.role >= editor_role { fail error.forbidden("only a constructor can be shut out") }
}

fn is_shut_out(tx: Tx, member_id: Str) -> Bool { tx.members.get(member_id)?.disabled == true }

spec fn Submission.is_unaccepted_from(self, member_id: Text) -> Bool {
  @constructor == member_id and @stage is not :accepted
}

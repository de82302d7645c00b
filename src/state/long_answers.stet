// Setting how many letters count as long, which the routes call `min_letters`.
part of state

// It's refused just when a puzzle that hasn't run yet would then have a clash.
pub fn State.set_long_answer_size(edit self, tx: Tx, size: AnswerSize) {
  claim if succeeds {
    @long_answer_size == size
  } else {
    @long_answer_size == old @long_answer_size
  }

  claim identical(@submissions, old @submissions)

  claim if tx.role >= editor_role {
    succeeds == every id: Text {
      not State { ..old self, long_answer_size: size }.has_upcoming_clash(id, today(tx))
    }
  }

  claim if tx.role >= editor_role {
    succeeds
      or (fails Clashing(refusal)
        and State { ..old self, long_answer_size: size }.is_upcoming_refusal(refusal, today(tx)))
  }

  permit_editor(tx)
  proposed = State { ..copy self, long_answer_size: size }
  if proposed.upcoming_clashes(today(tx)) is some(found) { fail found }
  @long_answer_size = size
}

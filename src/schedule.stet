// Giving puzzles their publication dates, and saying which answers count as long.
part of state

// A puzzle runs at the start of its date in UTC.
fn today(tx: Tx) -> Date {
  // The rules call this too, so they wouldn't notice if it were an hour out. Dates end with 9999.
  claim if Moment.epoch() <= tx.now and tx.now.seconds() < 253_402_300_800 {
    result.start_of_day() <= tx.now < result.start_of_day() + 24h
  }

  time.date(tx.now)
}

fn Submission.has_run(self, by_date: Date) -> Bool {
  claim result == (@date is some(date) and date.start_of_day() <= by_date.start_of_day())

  @date is some(date) and date <= by_date
}

fn Submission.refuse_if_run(self, by_date: Date) {
  if @has_run(by_date) {
    fail error.conflict("the puzzle has already run", code: "already_run")
  }
}

fn Submission.refuse_unless_accepted(self) {
  if @stage is not :accepted {
    fail error.conflict("the puzzle hasn't been accepted", code: "not_accepted")
  }
}

// Gives an accepted puzzle a date or moves it to another, or with none takes it off the schedule.
pub fn State.set_date(edit self, tx: Tx, id: Text, date: Date?) {
  claim if succeeds { @submissions.row(id) is some(saved) and saved.date == date }
  claim @submissions.row(id)?.stage == (old @submissions).row(id)?.stage

  // An editor can give any upcoming date to an accepted puzzle that hasn't run, unless it clashes.
  // Then the refusal names each clash, and nothing else.
  claim if tx.role >= editor_role
      and (old @submissions).row(id) is some(row)
      and row.stage is :accepted
      and not row.has_run(today(tx))
      and date is some(wanted)
      and wanted >= today(tx) {
    succeeds
      or (fails Clashing(refusal)
        and refusal.puzzle == id
        and not refusal.clashes.is_empty()
        and (old self).are_all_clashes(refusal.clashes, id, row.puzzle, wanted))
  }

  // An editor can take any puzzle that hasn't run off the schedule, and can always ask again for
  // the date that a puzzle has.
  claim if tx.role >= editor_role and (old @submissions).row(id) is some(row) {
    if date == row.date or (date is none and not row.has_run(today(tx))) { succeeds }
  }

  claim @differs_only_at(old self, id)

  permit_editor(tx)
  current = error.found(@submissions.get(id))
  if current.date == date { return }
  current.refuse_unless_accepted()
  current.refuse_if_run(today(tx))
  if date is some(wanted) and wanted < today(tx) {
    fail error.conflict("that date has passed", code: "date_passed")
  }

  @refuse_if_clashing(id, current.puzzle, date)
  @submissions.put(id, Submission { ..current, date })
}

// Has two accepted puzzles trade dates. If one has none, the other comes off the schedule.
pub fn State.swap_dates(edit self, tx: Tx, id: Text, other_id: Text) {
  permit_editor(tx)
  one = error.found(@submissions.get(id))
  other = error.found(@submissions.get(other_id))
  one.refuse_unless_accepted()
  other.refuse_unless_accepted()
  if one.date is none and other.date is none {
    fail error.conflict("neither puzzle has a date", code: "not_scheduled")
  }

  if one.date == other.date { return }
  one.refuse_if_run(today(tx))
  other.refuse_if_run(today(tx))

  // Both move before either is checked, so that neither clashes with a date that's being given up.
  var swapped = copy self
  swapped.submissions.put(id, Submission { ..one, date: other.date })
  swapped.submissions.put(other_id, Submission { ..other, date: one.date })
  swapped.refuse_if_clashing(id, one.puzzle, other.date)
  swapped.refuse_if_clashing(other_id, other.puzzle, one.date)
  self = swapped
}

fn State.refuse_if_clashing(self, id: Text, puzzle: Puzzle, date: Date?) {
  clashes = @clashes(id, puzzle, date else return)
  if not clashes.is_empty() { fail Clashing { puzzle: id, clashes } }
}

// It's refused just when a puzzle that hasn't run yet would then have a clash.
pub fn State.set_long_answer_size(edit self, tx: Tx, size: AnswerSize) {
  claim if succeeds {
    @long_answer_size == size
  } else {
    @long_answer_size == old @long_answer_size
  }

  claim identical(@submissions, old @submissions)

  claim if tx.role >= editor_role {
    succeeds == every id: Text {
      not State { ..old self, long_answer_size: size }.has_upcoming_clash(id, today(tx))
    }
  }

  claim if tx.role >= editor_role {
    succeeds
      or (fails Clashing(refusal)
        and State { ..old self, long_answer_size: size }.is_upcoming_refusal(refusal, today(tx)))
  }

  permit_editor(tx)
  proposed = State { submissions: copy @submissions, long_answer_size: size }
  if proposed.upcoming_clashes(today(tx)) is some(found) { fail found }
  @long_answer_size = size
}

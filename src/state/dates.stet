// Giving puzzles their publication dates, and swapping those.
part of state

// A puzzle runs at the start of its date in UTC.
fn today(tx: Tx) -> Date {
  // The rules call this too, so they wouldn't notice if it were an hour out. Dates end with 9999.
  claim if Moment.epoch() <= tx.now and tx.now.seconds() < 253_402_300_800 {
    result.start_of_day() <= tx.now < result.start_of_day() + 24h
  }

  time.date(tx.now)
}

fn Submission.has_run(self, by_date: Date) -> Bool {
  claim result == (@date is some(date) and date.start_of_day() <= by_date.start_of_day())

  @date is some(date) and date <= by_date
}

fn Submission.refuse_if_run(self, by_date: Date) {
  if @has_run(by_date) {
    fail error.conflict("the puzzle has already run", code: "already_run")
  }
}

fn Submission.refuse_unless_accepted(self) {
  if @stage is not :accepted {
    fail error.conflict("the puzzle hasn't been accepted", code: "not_accepted")
  }
}

// Gives an accepted puzzle a date or moves it to another, or with none takes it off the schedule.
pub fn State.set_date(edit self, tx: Tx, id: Text, date: Date?) {
  claim if succeeds { @submissions.row(id) is some(saved) and saved.date == date }
  claim @submissions.row(id)?.stage == (old @submissions).row(id)?.stage

  // An editor can give any upcoming date to an accepted puzzle that hasn't run, unless it clashes.
  // Then the refusal names each clash, and nothing else.
  claim if tx.role >= editor_role
      and (old @submissions).row(id) is some(row)
      and row.stage is :accepted
      and not row.has_run(today(tx))
      and date is some(wanted)
      and wanted >= today(tx) {
    succeeds
      or (fails Clashing(refusal)
        and refusal.puzzle == id
        and not refusal.clashes.is_empty()
        and (old self).are_all_clashes(refusal.clashes, id, row.puzzle, wanted))
  }

  // An editor can take any puzzle that hasn't run off the schedule, and can always ask again for
  // the date that a puzzle has.
  claim if tx.role >= editor_role and (old @submissions).row(id) is some(row) {
    if date == row.date or (date is none and not row.has_run(today(tx))) { succeeds }
  }

  claim @differs_only_at(old self, id)

  permit_editor(tx)
  current = error.found(@submissions.get(id))
  if current.date == date { return }
  current.refuse_unless_accepted()
  current.refuse_if_run(today(tx))
  if date is some(wanted) and wanted < today(tx) {
    fail error.conflict("that date has passed", code: "date_passed")
  }

  @refuse_if_clashing(id, current.puzzle, date)
  @submissions.put(id, Submission { ..current, date })
  @begin_editions(tx, current.constructor)
}

// Has two accepted puzzles trade dates. If one has none, the other comes off the schedule.
pub fn State.swap_dates(edit self, tx: Tx, id: Text, other_id: Text) {
  claim if fails { identical(self, old self) }
  claim if succeeds {
    (old @submissions).row(id) is some(row)
      and (old @submissions).row(other_id) is some(other_row)
      and @submissions.row(id) == Submission { ..row, date: other_row.date }
      and @submissions.row(other_id) == Submission { ..other_row, date: row.date }
  }

  claim @long_answer_size == old @long_answer_size
  claim every third: Text {
    if third != id and third != other_id {
      @submissions.row(third) == (old @submissions).row(third)
    }
  }

  // `State.rules` says this of every change, and its proof for a swap rests on this claim.
  claim adds_no_repeat(old self, self, today(tx))

  // An editor can make any swap that's open to them, unless it clashes. Then the refusal names each
  // clash of one of the two puzzles, and nothing else.
  spec is_open = tx.role >= editor_role and (old self).can_trade(id, other_id, today(tx))
  spec is_same_date = (old @submissions).row(id)?.date == (old @submissions).row(other_id)?.date
  claim if not is_open {
    fails
  } else if is_same_date {
    succeeds
  } else {
    succeeds
      or (fails Clashing(refusal)
        and ((old self).is_swap_refusal(refusal, id, other_id)
          or (old self).is_swap_refusal(refusal, other_id, id)))
  }

  permit_editor(tx)
  one = error.found(@submissions.get(id))
  other = error.found(@submissions.get(other_id))
  one.refuse_unless_accepted()
  other.refuse_unless_accepted()
  if one.date is none and other.date is none {
    fail error.conflict("neither puzzle has a date", code: "not_scheduled")
  }

  if one.date == other.date { return }
  one.refuse_if_run(today(tx))
  other.refuse_if_run(today(tx))

  // Both move before either is checked, so that neither clashes with a date that's being given up.
  var swapped = copy self
  swapped.submissions.put(id, Submission { ..one, date: other.date })
  swapped.submissions.put(other_id, Submission { ..other, date: one.date })
  swapped.refuse_if_clashing(id, one.puzzle, other.date)
  swapped.refuse_if_clashing(other_id, other.puzzle, one.date)
  self = swapped
  @begin_editions(tx, one.constructor)
  @begin_editions(tx, other.constructor)
}

// Whether nothing but a clash could stand in the way of a swap.
spec fn State.can_trade(self, id: Text, other_id: Text, last_run: Date) -> Bool {
  one = @submissions.row(id) else return false
  other = @submissions.row(other_id) else return false
  one.stage is :accepted
    and other.stage is :accepted
    and (one.date is not none or other.date is not none)
    and (one.date == other.date or not (one.has_run(last_run) or other.has_run(last_run)))
}

fn State.refuse_if_clashing(self, id: Text, puzzle: Puzzle, date: Date?) {
  clashes = @clashes(id, puzzle, date else return)
  if not clashes.is_empty() { fail Clashing { puzzle: id, clashes } }
}

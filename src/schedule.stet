// Giving puzzles their publication dates.
part of state

// A puzzle runs at the start of its date in UTC.
fn today(tx: Tx) -> Date { time.date(tx.now) }

fn Submission.has_run(self, by_date: Date) -> Bool { @date is some(date) and date <= by_date }

// A refusal because of these clashes, which `puzzle` would have.
pub data Clashing { puzzle: Text, clashes: List<Clash> }

// Gives an accepted puzzle a date or moves it to another, or with none takes it off the schedule.
pub fn State.set_date(edit self, tx: Tx, id: Text, date: Date?) {
  claim if succeeds { @submissions.row(id) is some(saved) and saved.date == date }

  // An editor can give any upcoming date to an accepted puzzle that hasn't run, unless it clashes.
  // Then the refusal names each clash, and nothing else.
  claim if tx.role >= editor_role
      and (old @submissions).row(id) is some(row)
      and row.is_accepted
      and not row.has_run(today(tx))
      and date is some(wanted)
      and wanted >= today(tx) {
    succeeds
      or (fails Clashing(refusal)
        and not refusal.clashes.is_empty()
        and (old self).are_all_clashes(refusal.clashes, id, row.puzzle.grid, wanted))
  }

  claim @submissions.differs_only_at(old @submissions, id)

  permit_editor(tx)
  current = error.found(@submissions.get(id))
  if current.date == date { return }
  if not current.is_accepted {
    fail error.conflict("the puzzle hasn't been accepted", code: "not_accepted")
  }

  if current.has_run(today(tx)) {
    fail error.conflict("the puzzle has already run", code: "already_run")
  }

  if date is some(wanted) {
    if wanted < today(tx) {
      fail error.conflict("that date has passed", code: "date_passed")
    }

    clashes = @clashes(id, current.puzzle, wanted)
    if not clashes.is_empty() { fail Clashing { puzzle: id, clashes } }
  }

  @submissions.put(id, Submission { ..current, date })
}

// Giving puzzles their publication dates.
part of state

// A puzzle runs at the start of its date in UTC.
fn today(tx: Tx) -> Date { time.date(tx.now) }

fn Submission.has_run(self, by_date: Date) -> Bool { @date is some(date) and date <= by_date }

// Gives an accepted puzzle a date or moves it to another, or with none takes it off the schedule.
pub fn State.set_date(edit self, tx: Tx, id: Str, date: Date?) {
  permit_editor(tx)
  current = error.found(@submissions.get(id))
  if current.date == date { return }
  if not current.is_accepted {
    fail error.conflict("the puzzle hasn't been accepted", code: "not_accepted")
  }

  if current.has_run(today(tx)) {
    fail error.conflict("the puzzle has already run", code: "already_run")
  }

  if date is some(wanted) and wanted < today(tx) {
    fail error.conflict("that date has passed", code: "date_passed")
  }

  @submissions.put(id, Submission { ..current, date })
}

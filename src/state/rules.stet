// The rules that every change to the data follows, whichever route makes it. Each is checked on
// every change, and `stet prove` shows that no route can break one that has a `proved require`.
part of state

pub State is saved_state.Stored {
  keeps_members = true

  // This runs after every change. If a rule is broken, nothing is saved.
  fn rules(before: State, after: State, edit tx: Tx) {
    keep_as_sent(before, after, edit tx)
    keep_puzzles_sound(before, after, edit tx)
    keep_decisions_to_editors(before, after, edit tx)
    keep_acceptances(before, after, edit tx)
    keep_rejections(before, after, edit tx)
    keep_notes(before, after, edit tx)
    keep_history(before, after, edit tx)
    keep_dates_clear(before, after, edit tx)
    keep_size_clear(before, after, edit tx)
    keep_editions_current(before, after, edit tx)
    keep_editions_rising(before, after, edit tx)
    keep_shut_out(before, after, edit tx)
    keep_within_quota(before, after, edit tx)

    // This is the harm that the rules on clashes are there to prevent. Only the tests that break a
    // rule on purpose skip it.
    if not tx.skips_proof {
      proved require adds_no_repeat(before, after, today(tx))
    }
  }
}

// ## Puzzles and decisions

fn keep_as_sent(before: State, after: State, edit tx: Tx) {
  kept = tx.keeps_rule(
    "a submission stays as its constructor sent it",
    after.submissions.all_changes(before.submissions, (_, was, now) => match (was, now) {
      (none, some(added)) => added.constructor == tx.user_id
      (some(earlier), some(later)) if later.version == earlier.version => later
        == Submission { ..earlier, stage: later.stage, date: later.date, notes: later.notes }
      (some(earlier), some(later)) =>
        earlier.constructor == tx.user_id and later.is_revision_of(earlier)
      (some(removed), none) => removed.constructor == tx.user_id
        or (is_by_editor(tx) and is_shut_out(tx, removed.constructor))
      (none, none) => true
    }),
  )
  proved require kept
}

fn Submission.is_revision_of(self, earlier: Submission) -> Bool {
  earlier.is_waiting()
    and @version - 1 == earlier.version
    and self == Submission { ..earlier, puzzle: @puzzle, version: @version, stage: :submitted }
}

fn keep_puzzles_sound(before: State, after: State, edit tx: Tx) {
  kept = tx.keeps_rule(
    "only a sound puzzle gets in",
    after.submissions.all_changes(before.submissions, (_, was, now) => {
      row = now else return true
      was?.version == row.version or row.puzzle.fault() is none
    }),
  )
  proved require kept
}

fn keep_decisions_to_editors(before: State, after: State, edit tx: Tx) {
  kept = tx.keeps_rule(
    "only an editor makes decisions",
    is_by_editor(tx)
      or (after.long_answer_size == before.long_answer_size
        and after.submissions.all_changes(before.submissions, (_, was, now) => {
          was?.stage != Stage.accepted and (now is none or now?.stage == Stage.submitted)
        })),
  )
  proved require kept
}

fn keep_acceptances(before: State, after: State, edit tx: Tx) {
  kept = tx.keeps_rule(
    "an acceptance ends only by a return, with no date",
    after.submissions.all_changes(before.submissions, (_, was, now) => {
      was?.stage != Stage.accepted
        or now?.stage == Stage.accepted
        or (now?.stage == Stage.returned and was?.date is none)
    }),
  )
  proved require kept
}

fn keep_rejections(before: State, after: State, edit tx: Tx) {
  kept = tx.keeps_rule(
    "a rejection is never undone",
    after.submissions.all_changes(before.submissions, (_, was, now) => {
      was?.stage != Stage.rejected or now is none or now?.stage == Stage.rejected
    }),
  )
  proved require kept
}

fn keep_notes(before: State, after: State, edit tx: Tx) {
  kept = tx.keeps_rule(
    "only an editor adds a note, and it stays as it is",
    after.submissions.all_changes(before.submissions, (_, was, now) => {
      later = now else return true
      earlier = was else return later.notes.is_empty()
      later.notes == earlier.notes
        or (is_by_editor(tx) and later.notes.first_items(earlier.notes.size) == earlier.notes)
    }),
  )
  proved require kept
}

// ## The schedule

fn keep_history(before: State, after: State, edit tx: Tx) {
  kept = tx.keeps_rule(
    "what has run can't be changed or added to",
    after.submissions.all_changes(before.submissions, (_, was, now) => {
      (old_date, new_date) = (was?.date, now?.date)
      old_date == new_date
        or ((not (old_date is some(ran) and ran <= today(tx)))
          and (not (new_date is some(given) and given < today(tx))))
    }),
  )
  proved require kept
}

fn keep_dates_clear(before: State, after: State, edit tx: Tx) {
  kept = tx.keeps_rule(
    "no puzzle is given a date on which it clashes",
    after.submissions.all_changes(before.submissions, (id, was, now) => {
      if now is some(row) and row.date is some(date) and was?.date != date {
        after.clashes(id, row.puzzle, date).is_empty()
      } else {
        true
      }
    }),
  )
  proved require kept
}

fn keep_size_clear(before: State, after: State, edit tx: Tx) {
  kept = tx.keeps_rule(
    "a new size leaves no upcoming puzzle with a clash",
    after.long_answer_size == before.long_answer_size or after.upcoming_clashes(today(tx)) is none,
  )
  proved require kept
}

fn keep_editions_current(before: State, after: State, edit tx: Tx) {
  kept = tx.keeps_rule(
    "a change of date begins a new edition",
    after.submissions.all_changes(before.submissions, (_, was, now) => {
      sender = was?.constructor else now?.constructor else return true
      was?.date == now?.date
        or (after.edition(editors_audience) > before.edition(editors_audience)
          and after.edition(sender) > before.edition(sender))
    }),
  )
  proved require kept
}

fn keep_editions_rising(before: State, after: State, edit tx: Tx) {
  kept = tx.keeps_rule(
    "an edition never comes back",
    after.editions.all_changes(
      before.editions,
      (_, was, now) => (now else 0) > (was else 0) or now == was,
    ),
  )
  proved require kept
}

// ## Rules that are checked, and not proved

// `submit` doesn't ask whether its sender is shut out. It needn't, since a shut-out ends their
// tokens, and the library refuses a change whose token has ended, even if its request was already
// under way. A proof can't see that, so this check backs it up.
fn keep_shut_out(before: State, after: State, edit tx: Tx) {
  tx.guard_rule(
    "someone who is shut out has only accepted puzzles",
    after.submissions.all_changes(before.submissions, (_, was, now) => {
      sender = was?.constructor else now?.constructor else return true
      not is_shut_out(tx, sender) or after.submissions.count_by(it => it.unaccepted, sender) == 0
    }),
  )
}

const max_waiting = 100

// This limits how much one account can send, and a request that breaks it gets 409. Returns can
// take someone over the limit, so it only applies to a new puzzle.
fn keep_within_quota(before: State, after: State, edit tx: Tx) {
  tx.guard_rule(
    "a constructor has a limited number of puzzles waiting",
    after.submissions.count_by(it => it.waiting, tx.user_id) <= max_waiting
      or after.submissions.all_changes(before.submissions, (_, was, _) => was is not none),
    message: "You have too many puzzles waiting. Withdraw one first.",
  )
}

// The routes have their own test in access.stet, so that one slip can't open both.
fn is_by_editor(tx: Tx) -> Bool { tx.role >= editor_role }

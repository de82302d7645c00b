// The stored data, and the rules that every change to it follows. access.stet says who may see it.
part access, clashes, decisions, editions, lists, schedule, shut_out

import error
import json { Json }
import time { Date }
import server/http
import server/members { Member, Permission }
import server/saved_state { Tx }
import server/store
import ./answers { answers_of, has_answer, has_answer_twice }
import ./grid { Grid }
import ./puzzle { Puzzle }

pub type Stage = submitted | returned | rejected | accepted

// Each revision adds one.
pub type Version = Int where it >= 1

// `constructor` is the id of the member who sent it, and `byline` is their name.
pub data Submission {
  constructor: Text,
  byline: Text,
  submitted_at: Moment,
  puzzle: Puzzle,
  version: Version = 1,
  stage: Stage = :submitted,
  date: Date? = none,
  notes: List<Note> = [],  // oldest first
} where stage is :accepted or date is none

pub Submission is store.Row {
  version = 2
  fn upgrade(take old: SubmissionV1) -> Submission {
    Submission {
      constructor: old.constructor,
      byline: old.byline,
      submitted_at: old.submitted_at,
      puzzle: old.puzzle,
      stage: if old.is_accepted { :accepted } else { :submitted },
      date: old.date,
    }
  }
}

// As it was saved when an editor could only accept.
data SubmissionV1 {
  constructor: Text,
  byline: Text,
  submitted_at: Moment,
  puzzle: Puzzle,
  is_accepted: Bool = false,
  date: Date? = none,
} where is_accepted or date is none

pub SubmissionV1 is store.Row

pub type Status = submitted | returned | rejected | accepted | scheduled

pub fn Submission.status(self) -> Status {
  match @stage {
    :submitted => :submitted
    :returned => :returned
    :rejected => :rejected
    :accepted => if @date is none { :accepted } else { :scheduled }
  }
}

fn Submission.is_waiting(self) -> Bool { @stage is :submitted | :returned }

data Indexes {
  constructor: store.Index<Text>,
  waiting: store.Index<Text>,     // by constructor, for the quota
  unaccepted: store.Index<Text>,  // by constructor, for a shut-out
  status: store.Index<Text>,
  day: store.Index<Int>,              // its date's day number
  own_day: store.Index<(Text, Int)>,  // the same, by constructor
  // short ones too, since editors may come to count them as long
  scheduled_answer: store.Index<Text>,
}

Indexes is store.Indexes<Text, Submission> {
  fn add_keys(edit self, _id: Text, submission: Submission) {
    claim every answer: Text {
      @scheduled_answer.has(answer)
        == ((old @scheduled_answer).has(answer)
          or (submission.date is not none and has_answer(submission.puzzle.grid, answer)))
    }

    claim every member_id: Text {
      @unaccepted.has(member_id)
        == ((old @unaccepted).has(member_id) or submission.is_unaccepted_from(member_id))
    }

    claim @constructor.has(submission.constructor)
    claim every status: Status {
      if has_status(submission, status) { @status.has(status.name) }
    }

    claim if submission.date is some(date) {
      @day.has(date.day_number()) and @own_day.has((submission.constructor, date.day_number()))
    }

    @constructor.add(submission.constructor)
    if submission.is_waiting() { @waiting.add(submission.constructor) }
    if submission.stage is not :accepted { @unaccepted.add(submission.constructor) }
    @status.add(submission.status().name)
    if submission.date is some(date) {
      @day.add(date.day_number())
      @own_day.add((submission.constructor, date.day_number()))
      for answer, _ in answers_of(submission.puzzle.grid) { @scheduled_answer.add(answer) }
    }
  }
}

pub type AnswerSize = Int where it >= 2

// The table is private, so a handler can only reach a row through this module's methods.
pub type State {
  submissions: store.Table<Text, Submission, store.InMemory, Indexes> = store.Table(),
  // An answer with at least this many letters is long.
  pub readonly long_answer_size: AnswerSize = 8,
  editions: store.Table<Text, Int> = store.Table(),  // of the schedule, by its audience
}

pub State is store.Tables

const max_waiting = 100

pub const database = saved_state.Database<State>.new()

pub State is saved_state.Stored {
  keeps_members = true

  // This runs after every change. If a rule is broken, nothing is saved.
  fn rules(before: State, after: State, edit tx: Tx) {
    State { submissions, long_answer_size, editions } = after
    is_editor = tx.role >= editor_role

    is_as_sent = submissions.all_changes(before.submissions, (_, was, now) => match (was, now) {
      (none, some(added)) => added.constructor == tx.user_id
      (some(earlier), some(later)) if later.version == earlier.version => later
        == Submission { ..earlier, stage: later.stage, date: later.date, notes: later.notes }
      (some(earlier), some(later)) =>
        earlier.constructor == tx.user_id and later.is_revision_of(earlier)
      (some(removed), none) =>
        removed.constructor == tx.user_id or (is_editor and is_shut_out(tx, removed.constructor))
      (none, none) => true
    })

    kept_as_sent = tx.keeps_rule("a submission stays as its constructor sent it", is_as_sent)
    proved require kept_as_sent

    are_sound = submissions.all_changes(before.submissions, (_, was, now) => {
      row = now else return true
      was?.version == row.version or row.puzzle.fault() is none
    })

    kept_sound = tx.keeps_rule("only a sound puzzle gets in", are_sound)
    proved require kept_sound

    is_size_unchanged = long_answer_size == before.long_answer_size
    are_undecided = submissions.all_changes(before.submissions, (_, was, now) => {
      was?.stage != Stage.accepted and (now is none or now?.stage == Stage.submitted)
    })

    kept_to_editors = tx.keeps_rule(
      "only an editor makes decisions",
      is_editor or (are_undecided and is_size_unchanged),
    )
    proved require kept_to_editors

    stay_accepted = submissions.all_changes(before.submissions, (_, was, now) => {
      was?.stage != Stage.accepted
        or now?.stage == Stage.accepted
        or (now?.stage == Stage.returned and was?.date is none)
    })

    kept_accepted =
      tx.keeps_rule("an acceptance ends only by a return, with no date", stay_accepted)
    proved require kept_accepted

    stay_rejected = submissions.all_changes(before.submissions, (_, was, now) => {
      was?.stage != Stage.rejected or now is none or now?.stage == Stage.rejected
    })

    kept_rejected = tx.keeps_rule("a rejection is never undone", stay_rejected)
    proved require kept_rejected

    are_notes_kept = submissions.all_changes(before.submissions, (_, was, now) => {
      later = now else return true
      earlier = was else return later.notes.is_empty()
      later.notes == earlier.notes
        or (is_editor and later.notes.first_items(earlier.notes.size) == earlier.notes)
    })

    kept_notes = tx.keeps_rule("only an editor adds a note, and it stays as it is", are_notes_kept)
    proved require kept_notes

    is_history_kept = submissions.all_changes(before.submissions, (_, was, now) => {
      (old_date, new_date) = (was?.date, now?.date)
      old_date == new_date
        or ((not (old_date is some(ran) and ran <= today(tx)))
          and (not (new_date is some(given) and given < today(tx))))
    })

    kept_history = tx.keeps_rule("what has run can't be changed or added to", is_history_kept)
    proved require kept_history

    are_dates_clear = submissions.all_changes(before.submissions, (id, was, now) => {
      if now is some(row) and row.date is some(date) and was?.date != date {
        after.clashes(id, row.puzzle, date).is_empty()
      } else {
        true
      }
    })

    kept_dates_clear =
      tx.keeps_rule("no puzzle is given a date on which it clashes", are_dates_clear)
    proved require kept_dates_clear

    is_size_clear = is_size_unchanged or after.upcoming_clashes(today(tx)) is none
    kept_size_clear =
      tx.keeps_rule("a new size leaves no upcoming puzzle with a clash", is_size_clear)
    proved require kept_size_clear

    are_editions_new = submissions.all_changes(before.submissions, (_, was, now) => {
      sender = was?.constructor else now?.constructor else return true
      was?.date == now?.date
        or (after.edition(editors_audience) > before.edition(editors_audience)
          and after.edition(sender) > before.edition(sender))
    })

    kept_editions_new = tx.keeps_rule("a change of date begins a new edition", are_editions_new)
    proved require kept_editions_new

    go_forward = editions.all_changes(
      before.editions,
      (_, was, now) => (now else 0) > (was else 0) or now == was,
    )
    kept_forward = tx.keeps_rule("an edition never comes back", go_forward)
    proved require kept_forward

    // The library ends a request whose token has ended, even one that's under way.
    are_kept_out = submissions.all_changes(before.submissions, (_, was, now) => {
      sender = was?.constructor else now?.constructor else return true
      not is_shut_out(tx, sender) or submissions.count_by(it => it.unaccepted, sender) == 0
    })

    tx.guard_rule("someone who is shut out has only accepted puzzles", are_kept_out)

    // This limits how much one account can send. A request may break it. Returns can take someone
    // over the limit, so it only applies to a new puzzle.
    within_quota = submissions.count_by(it => it.waiting, tx.user_id) <= max_waiting
      or submissions.all_changes(before.submissions, (_, was, _) => was is not none)
    tx.guard_rule(
      "a constructor has a limited number of puzzles waiting",
      within_quota,
      message: "You have too many puzzles waiting. Withdraw one first.",
    )

    // Only the tests that break a rule on purpose skip this.
    if not tx.skips_proof {
      proved require adds_no_repeat(before, after, today(tx))
    }
  }
}

fn Submission.is_revision_of(self, earlier: Submission) -> Bool {
  earlier.is_waiting()
    and @version - 1 == earlier.version
    and self == Submission { ..earlier, puzzle: @puzzle, version: @version, stage: :submitted }
}

// Whether the other submissions, and what counts as long, are as they were.
spec fn State.differs_only_at(self, was: State, id: Text) -> Bool {
  @submissions.differs_only_at(was.submissions, id) and @long_answer_size == was.long_answer_size
}

// Returns the new submission's id.
pub fn State.submit(edit self, edit tx: Tx, take puzzle: Puzzle) -> Text {
  claim succeeds == puzzle.is_sound()
  claim if succeeds {
    (old @submissions).row(result) is none
      and @submissions.row(result) is some(saved)
      and saved.puzzle == puzzle
      and saved.constructor == (old tx).user_id
      and saved.version == 1
      and saved.stage is :submitted
      and @differs_only_at(old self, result)
  }

  if puzzle.fault() is some(fault) { fail fault.refusal() }
  byline = writer_name(tx)
  id = tx.new_id()
  @submissions.insert(id, Submission {
    constructor: tx.user_id,
    byline,
    submitted_at: tx.now,
    puzzle,
  })

  id
}

// Replaces a waiting puzzle for its constructor, and returns the new version.
pub fn State.revise(edit self, tx: Tx, id: Text, take puzzle: Puzzle) -> Version {
  claim succeeds
    == ((old @submissions).row(id) is some(row)
      and row.constructor == tx.user_id
      and row.stage is :submitted | :returned
      and puzzle.is_sound())
  claim if succeeds and (old @submissions).row(id) is some(row) {
    result == row.version + 1
      and @submissions.row(id) == Submission { ..row, puzzle, version: result, stage: :submitted }
  }

  claim @differs_only_at(old self, id)

  // A constructor can't find someone else's puzzle by trying to revise it.
  claim if tx.role < editor_role and (old @submissions).row(id)?.constructor != tx.user_id {
    fails error.Error(refusal) and identical(refusal, error.not_found())
  }

  found = @submission(writer_for(tx), id)
  if found.constructor != tx.user_id {
    fail error.forbidden("only its constructor may revise a puzzle")
  }

  found.refuse_if_accepted()
  found.refuse_if_rejected()
  if puzzle.fault() is some(fault) { fail fault.refusal() }
  version = found.version + 1
  @submissions.put(id, Submission { ..found, puzzle, version, stage: :submitted })
  version
}

// Only its constructor can withdraw a puzzle, and not while it's accepted.
pub fn State.withdraw(edit self, tx: Tx, id: Text) {
  claim succeeds
    == ((old @submissions).row(id) is some(row)
      and row.constructor == tx.user_id
      and row.stage is not :accepted)
  claim if succeeds { @submissions.row(id) is none }
  claim @differs_only_at(old self, id)

  // A constructor can't find someone else's puzzle by trying to withdraw it.
  claim if tx.role < editor_role and (old @submissions).row(id)?.constructor != tx.user_id {
    fails error.Error(refusal) and identical(refusal, error.not_found())
  }

  found = @submission(writer_for(tx), id)
  if found.constructor != tx.user_id {
    fail error.forbidden("only its constructor may withdraw a puzzle")
  }

  found.refuse_if_accepted()
  @submissions.remove(id)
}

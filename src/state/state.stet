// The stored data. rules.stet says what every change to it follows, and access.stet who may see it.
part access, clashes, dates, decisions, editions, lists, long_answers, rules, schedule_pages
part shut_out, submissions

import error
import json { Json }
import time { Date }
import server/http
import server/members { Member, Permission }
import server/saved_state { Tx }
import server/store
import ../answers { answers_of, has_answer, has_answer_twice }
import ../grid { Grid }
import ../puzzle { Puzzle }

pub type Stage = submitted | returned | rejected | accepted

// Each revision adds one.
pub type Version = Int where it >= 1

// `constructor` is the id of the member who sent it, and `byline` is their name.
pub data Submission {
  constructor: Text,
  byline: Text,
  submitted_at: Moment,
  puzzle: Puzzle,
  version: Version = 1,
  stage: Stage = :submitted,
  date: Date? = none,
  notes: List<Note> = [],  // oldest first
} where stage is :accepted or date is none

pub Submission is store.Row {
  version = 2
  fn upgrade(take old: SubmissionV1) -> Submission {
    Submission {
      constructor: old.constructor,
      byline: old.byline,
      submitted_at: old.submitted_at,
      puzzle: old.puzzle,
      stage: if old.is_accepted { :accepted } else { :submitted },
      date: old.date,
    }
  }
}

// As it was saved when an editor could only accept.
data SubmissionV1 {
  constructor: Text,
  byline: Text,
  submitted_at: Moment,
  puzzle: Puzzle,
  is_accepted: Bool = false,
  date: Date? = none,
} where is_accepted or date is none

pub SubmissionV1 is store.Row

pub type Status = submitted | returned | rejected | accepted | scheduled

pub fn Submission.status(self) -> Status {
  match @stage {
    :submitted => :submitted
    :returned => :returned
    :rejected => :rejected
    :accepted => if @date is none { :accepted } else { :scheduled }
  }
}

fn Submission.is_waiting(self) -> Bool { @stage is :submitted | :returned }

data Indexes {
  constructor: store.Index<Text>,
  waiting: store.Index<Text>,     // by constructor, for the quota
  unaccepted: store.Index<Text>,  // by constructor, for a shut-out
  status: store.Index<Text>,
  day: store.Index<Int>,              // its date's day number
  own_day: store.Index<(Text, Int)>,  // the same, by constructor
  // short ones too, since editors may come to count them as long
  scheduled_answer: store.Index<Text>,
}

Indexes is store.Indexes<Text, Submission> {
  fn add_keys(edit self, _id: Text, submission: Submission) {
    claim every answer: Text {
      @scheduled_answer.has(answer)
        == ((old @scheduled_answer).has(answer)
          or (submission.date is not none and has_answer(submission.puzzle.grid, answer)))
    }

    claim every member_id: Text {
      @unaccepted.has(member_id)
        == ((old @unaccepted).has(member_id) or submission.is_unaccepted_from(member_id))
    }

    claim @constructor.has(submission.constructor)
    claim every status: Status {
      if has_status(submission, status) { @status.has(status.name) }
    }

    claim if submission.date is some(date) {
      @day.has(date.day_number()) and @own_day.has((submission.constructor, date.day_number()))
    }

    @constructor.add(submission.constructor)
    if submission.is_waiting() { @waiting.add(submission.constructor) }
    if submission.stage is not :accepted { @unaccepted.add(submission.constructor) }
    @status.add(submission.status().name)
    if submission.date is some(date) {
      @day.add(date.day_number())
      @own_day.add((submission.constructor, date.day_number()))
      for answer, _ in answers_of(submission.puzzle.grid) { @scheduled_answer.add(answer) }
    }
  }
}

pub type AnswerSize = Int where it >= 2

// The table is private, so a handler can only reach a row through this module's methods.
pub type State {
  submissions: store.Table<Text, Submission, store.InMemory, Indexes> = store.Table(),
  // An answer with at least this many letters is long.
  pub readonly long_answer_size: AnswerSize = 8,
  editions: store.Table<Text, Int> = store.Table(),  // of the schedule, by its audience
}

pub State is store.Tables

pub const database = saved_state.Database<State>.new()

// Whether the other submissions, and what counts as long, are as they were.
spec fn State.differs_only_at(self, was: State, id: Text) -> Bool {
  @submissions.differs_only_at(was.submissions, id) and @long_answer_size == was.long_answer_size
}

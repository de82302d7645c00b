// The stored data, and the rules that every change to it follows. access.stet says who may see it.
part access

import error
import json { Json }
import server/http
import server/saved_state { Tx }
import server/store
import ./puzzle { Puzzle }

// `constructor` is the id of the member who sent it, and `byline` is their name.
pub data Submission { constructor: Text, byline: Text, submitted_at: Moment, puzzle: Puzzle }

data Indexes { constructor: store.Index<Text> }

Indexes is store.Indexes<Text, Submission> {
  fn add_keys(edit self, _id: Text, submission: Submission) {
    @constructor.add(submission.constructor)
  }
}

// The table is private, so a handler can only reach a row through this module's methods.
pub type State {
  submissions: store.Table<Text, Submission, store.InMemory, Indexes> = store.Table(),
}

pub State is store.Tables

pub const database = saved_state.Database<State>.new()

pub State is saved_state.Stored {
  keeps_members = true

  // This runs after every change. If a rule is broken, nothing is saved.
  fn rules(before: State, after: State, edit tx: Tx) {
    State { submissions } = after

    is_as_sent = submissions.all_changes(before.submissions, (_, was, now) => match (was, now) {
      (none, some(added)) => added.constructor == tx.user_id
      (some(earlier), some(later)) => later == earlier
      (_, none) => true
    })

    kept_as_sent = tx.keeps_rule("a submission stays as its constructor sent it", is_as_sent)
    proved require kept_as_sent

    are_sound = submissions.all_changes(before.submissions, (_, was, now) => match (was, now) {
      (none, some(added)) => added.puzzle.fault() is none
      else => true
    })

    kept_sound = tx.keeps_rule("only a sound puzzle gets in", are_sound)
    proved require kept_sound
  }
}

// Returns the new submission's id.
pub fn State.submit(edit self, edit tx: Tx, take puzzle: Puzzle) -> Text {
  claim succeeds == puzzle.is_sound()

  if puzzle.fault() is some(fault) { fail fault.refusal() }
  byline = tx.members.get(tx.user_id)?.name else panic("only a member can sign in")
  id = tx.new_id()
  @submissions.insert(id, Submission {
    constructor: tx.user_id,
    byline,
    submitted_at: tx.now,
    puzzle,
  })

  id
}

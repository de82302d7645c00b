// These tests break each rule in rules.stet on purpose. The routes never do, so nothing else
// would notice if a rule were weakened or removed.
import ../samples

fn sent_by(constructor: Str) -> Submission {
  Submission {
    constructor,
    byline: constructor,
    submitted_at: Moment.epoch(),
    puzzle: samples.ring(),
  }
}

// The rules are tried on day 0.
fn day(number: Int) -> Date { time.date(Moment.epoch() + 24h * number) }

fn dated(day_number: Int) -> Submission {
  Submission { ..sent_by("ann"), stage: :accepted, date: day(day_number) }
}

fn note(text: NoteText) -> Note {
  Note { decision: :rejected, version: 1, text, editor: "eve", at: Moment.epoch() }
}

fn returned_to(constructor: Str) -> Submission {
  Submission { ..sent_by(constructor), stage: :returned }
}

fn rejected() -> Submission {
  Submission { ..sent_by("ann"), stage: :rejected, notes: [note("No")] }
}

// Returns the rule that stops `user_id` from making this edit, starting from a State in which Ann
// has sent the puzzles "ring", "rejected", "today" and "tomorrow". Eve is the only editor, and has
// accepted her own puzzle, "eve's". The change has already begun new editions for both of them.
fn broken_rule(user_id: Str, make_edit: fn(edit State)) -> Text? {
  var before = State {}
  before.editions.insert("bo", 5)
  before.submissions.insert("ring", sent_by("ann"))
  before.submissions.insert("rejected", rejected())
  before.submissions.insert("today", dated(0))
  before.submissions.insert("tomorrow", dated(1))
  before.submissions.insert("eve's", Submission { ..sent_by("eve"), stage: :accepted })
  role = if user_id == "eve" { editor_role } else { constructor_role }
  var after = copy before, tx = saved_state.fake_tx(user_id, Moment.epoch(), role)
  for constructor in ["ann", "eve"] { after.begin_editions(tx, constructor) }
  make_edit(edit after)
  saved_state.run_rules(before, after, edit tx)
  tx.broken_rule.map(broken => "{broken}")
}

test "a submission stays as its constructor sent it" {
  rule = "a submission stays as its constructor sent it"
  expect broken_rule("bo", state => state.submissions.put("new", sent_by("bo"))) is none
  expect broken_rule("bo", state => state.submissions.put("new", sent_by("ann"))) == rule
  expect broken_rule("bo", state => state.submissions.put("ring", sent_by("bo"))) == rule
  expect broken_rule("ann", state => state.submissions.remove("ring")) is none
  expect broken_rule("eve", state => state.submissions.remove("ring")) == rule

  var retitled = sent_by("ann")
  retitled.puzzle.title = "Loop"
  expect broken_rule("ann", state => state.submissions.put("ring", retitled)) == rule
}

fn revised(row: Submission) -> Submission {
  Submission { ..row, puzzle: samples.bat(), version: row.version + 1, stage: :submitted }
}

test "only its constructor revises a puzzle, while it waits, and to the next version" {
  rule = "a submission stays as its constructor sent it"
  bat = revised(sent_by("ann"))
  expect broken_rule("ann", state => state.submissions.put("ring", bat)) is none
  expect broken_rule("eve", state => state.submissions.put("ring", bat)) == rule
  expect broken_rule("eve", state => state.submissions.put("eve's", revised(sent_by("eve"))))
    == rule
  for bad in [
    Submission { ..bat, version: 3 },
    Submission { ..bat, stage: :accepted },
    Submission { ..bat, submitted_at: Moment.epoch() + 1s },
  ] {
    expect broken_rule("ann", state => state.submissions.put("ring", bad)) == rule
  }
}

test "only a sound puzzle gets in" {
  var lopsided = sent_by("bo")
  lopsided.puzzle = samples.with_grid(["CAT", "O#O", "WA#"])
  expect broken_rule("bo", state => state.submissions.put("new", lopsided))
    == "only a sound puzzle gets in"

  revision = Submission { ..revised(sent_by("ann")), puzzle: lopsided.puzzle }
  expect broken_rule("ann", state => state.submissions.put("ring", revision))
    == "only a sound puzzle gets in"
}

test "only an editor makes decisions" {
  rule = "only an editor makes decisions"
  accepted = Submission { ..sent_by("ann"), stage: :accepted }
  expect broken_rule("eve", state => state.submissions.put("ring", accepted)) is none
  expect broken_rule("ann", state => state.submissions.put("ring", accepted)) == rule
  expect broken_rule("ann", state => state.submissions.put("new", accepted)) == rule
  expect broken_rule("eve", state => state.submissions.put("ring", rejected())) is none
  expect broken_rule("ann", state => state.submissions.put("ring", rejected())) == rule
  expect broken_rule("ann", state => state.submissions.put("ring", returned_to("ann"))) == rule
  expect broken_rule("ann", state => state.submissions.put("tomorrow", dated(2))) == rule
  expect broken_rule("ann", state => state.submissions.remove("today")) == rule
  expect broken_rule("ann", state => { state.long_answer_size = 9 }) == rule
}

test "an acceptance ends only by a return, with no date" {
  rule = "an acceptance ends only by a return, with no date"
  unscheduled = Submission { ..dated(1), date: none }
  expect broken_rule("eve", state => state.submissions.put("tomorrow", unscheduled)) is none
  expect broken_rule("eve", state => state.submissions.put("tomorrow", sent_by("ann"))) == rule
  expect broken_rule("eve", state => state.submissions.put("tomorrow", returned_to("ann"))) == rule
  expect broken_rule("eve", state => state.submissions.put("eve's", returned_to("eve"))) is none
  for stage in [Stage.submitted, :rejected] {
    ended = Submission { ..sent_by("eve"), stage }
    expect broken_rule("eve", state => state.submissions.put("eve's", ended)) == rule
  }

  // No other rule stops an editor from removing a puzzle of her own.
  expect broken_rule("eve", state => state.submissions.remove("eve's")) == rule
}

test "a rejection is never undone" {
  expect broken_rule("ann", state => state.submissions.remove("rejected")) is none
  for stage in Stage.all.filter(stage => stage is not :rejected) {
    undone = Submission { ..rejected(), stage }
    expect broken_rule("eve", state => state.submissions.put("rejected", undone))
      == "a rejection is never undone"
  }
}

test "only an editor adds a note, and it stays as it is" {
  rule = "only an editor adds a note, and it stays as it is"
  forged = Submission { ..sent_by("ann"), notes: [note("Superb")] }
  for id in ["ring", "new"] {
    expect broken_rule("ann", state => state.submissions.put(id, forged)) == rule
  }

  altered: List<List<Note>> = [[], [note("Yes")], [note("Yes"), note("No")]]
  for notes in altered {
    row = Submission { ..rejected(), notes }
    expect broken_rule("eve", state => state.submissions.put("rejected", row)) == rule
  }
}

test "what has run can't be changed or added to" {
  rule = "what has run can't be changed or added to"
  expect broken_rule("eve", state => state.submissions.put("tomorrow", dated(0))) is none
  expect broken_rule("eve", state => state.submissions.put("tomorrow", dated(-1))) == rule
  expect broken_rule("eve", state => state.submissions.put("today", dated(1))) == rule
  expect broken_rule("eve", state => {
    state.submissions.put("today", Submission { ..dated(0), date: none })
  }) == rule
}

test "no puzzle is given a date on which it clashes" {
  rule = "no puzzle is given a date on which it clashes"
  long = samples.with_grid(["EIGHTEEN"])
  for (second_day, broken) in [(100, some(rule)), (101, none)] {
    expect broken_rule("eve", state => {
      for number in [10, second_day] {
        state.submissions.put("on {number}", Submission {
          ..dated(number),
          constructor: "eve",
          puzzle: long,
        })
      }
    }) == broken
  }
}

test "a new size leaves no upcoming puzzle with a clash" {
  expect broken_rule("eve", state => { state.long_answer_size = 4 }) is none
  expect broken_rule("eve", state => { state.long_answer_size = 3 })
    == "a new size leaves no upcoming puzzle with a clash"
}

test "a change of date begins a new edition, for the editors and for its constructor" {
  for row in [dated(2), Submission { ..dated(1), date: none }] {
    for audience in [editors_audience, "ann"] {
      expect broken_rule("eve", state => {
        state.submissions.put("tomorrow", row)
        state.editions.remove(audience)
      }) == "a change of date begins a new edition"
    }
  }
}

test "an edition never comes back" {
  rule = "an edition never comes back"
  expect broken_rule("eve", state => state.editions.put("bo", 6)) is none
  expect broken_rule("eve", state => state.editions.put("bo", 4)) == rule
  expect broken_rule("eve", state => state.editions.remove("bo")) == rule
}

// Returns the rule that stops someone of that role from removing these puzzles. Zed is shut out,
// and has "junk" waiting and "more junk" at that stage. Ann isn't, and has "ring".
fn rule_against_removing(role: Int, ids: [Str], stage: Stage = :submitted) -> Text? {
  var before = State {}, tx = saved_state.fake_tx("eve", Moment.epoch(), role)
  (ann, zed) = (add_member(edit tx, "ann"), add_member(edit tx, "zed"))
  members.disable(edit tx, zed, members.allowed_by_app(), database)
  before.submissions.insert("junk", sent_by(zed))
  before.submissions.insert("more junk", Submission { ..sent_by(zed), stage })
  before.submissions.insert("ring", sent_by(ann))
  var after = copy before
  for id in ids { after.submissions.remove(id) }
  saved_state.run_rules(before, after, edit tx)
  tx.broken_rule.map(broken => "{broken}")
}

fn add_member(edit tx: Tx, name: Str) -> Text {
  members.add_account(edit tx, name, members.no_password(), database).id
}

test "only an editor removes someone else's puzzle, and only if they're shut out" {
  rule = "a submission stays as its constructor sent it"
  expect rule_against_removing(editor_role, ["junk", "more junk"]) is none
  expect rule_against_removing(constructor_role, ["junk", "more junk"]) == rule
  expect rule_against_removing(editor_role, ["junk", "more junk", "ring"]) == rule
}

test "someone who is shut out has only accepted puzzles" {
  rule = "someone who is shut out has only accepted puzzles"
  for stage in Stage.all {
    expect rule_against_removing(editor_role, ["junk"], stage)
      == if stage is :accepted { none } else { some(rule) }
  }

  var tx = saved_state.fake_tx("", Moment.epoch())
  zed = add_member(edit tx, "zed")
  members.disable(edit tx, zed, members.allowed_by_app(), database)
  saved_state.act_as(edit tx, zed)
  before = State {}
  var after = copy before
  after.submissions.insert("late", sent_by(zed))
  saved_state.run_rules(before, after, edit tx)
  expect tx.broken_rule.map(broken => "{broken}") == rule
}

test "a puzzle that was saved before there were stages is read as it was" {
  for row in [sent_by("ann"), Submission { ..dated(1), date: none }, dated(1)] {
    saved = SubmissionV1 {
      constructor: "an id",
      byline: "ann",
      submitted_at: row.submitted_at,
      puzzle: row.puzzle,
      is_accepted: row.stage is :accepted,
      date: row.date,
    }

    expect Submission.upgrade(saved) == Submission { ..row, constructor: "an id" }
  }
}

// The rule that a long answer never runs twice within ninety days.
part of state

const clash_days = 90

// A long answer, and the puzzle that also has it. That's the puzzle being scheduled itself, if its
// own grid has the answer twice.
pub data Clash is Json { answer: Text, puzzle: Text, title: Text, date: Date }

// A refusal because of these clashes, which `puzzle` would have.
pub data Clashing { puzzle: Text, clashes: List<Clash> }

// Whether `answer` would run twice within ninety days, in the puzzles `id` and `other_id`, if the
// first had this grid and ran on this date.
spec fn State.would_clash(
  self,
  id: Text,
  grid: Grid,
  date: Date,
  answer: Text,
  other_id: Text,
) -> Bool {
  answer.size >= @long_answer_size
    and has_answer(grid, answer)
    and if other_id == id {
      has_answer_twice(grid, answer)
    } else {
      @runs_near(other_id, answer, date)
    }
}

spec fn State.runs_near(self, id: Text, answer: Text, date: Date) -> Bool {
  @submissions.row(id) is some(row)
    and row.date is some(its_date)
    and -90 <= time.days_between(date, its_date) <= 90
    and has_answer(row.puzzle.grid, answer)
}

spec fn is_named(listed: [Clash], answer: Text, id: Text) -> Bool {
  any clash in listed { clash.answer == answer and clash.puzzle == id }
}

// Whether the clash has the title and the date that its puzzle is saved with.
spec fn State.is_as_saved(self, clash: Clash) -> Bool {
  @submissions.row(clash.puzzle) is some(row)
    and clash.title == row.puzzle.title
    and row.date == clash.date
}

// Whether `listed` has each clash that the puzzle would have on that date and no others, with the
// right title and date. A puzzle that clashes with itself does so on the date that was asked for.
spec fn State.are_all_clashes(self, listed: [Clash], id: Text, puzzle: Puzzle, date: Date) -> Bool {
  @are_described(listed, id, puzzle, date) and every answer: Text {
    every other_id: Text {
      is_named(listed, answer, other_id) == @would_clash(id, puzzle.grid, date, answer, other_id)
    }
  }
}

spec fn State.are_described(self, listed: [Clash], id: Text, puzzle: Puzzle, date: Date) -> Bool {
  every clash in listed {
    if clash.puzzle == id {
      clash.title == puzzle.title and clash.date == date
    } else {
      @is_as_saved(clash)
    }
  }
}

// Whether the refusal is about a puzzle that's scheduled after `last_run`, and lists its clashes.
spec fn State.is_upcoming_refusal(self, refusal: Clashing, last_run: Date) -> Bool {
  @submissions.row(refusal.puzzle) is some(row)
    and row.date is some(date)
    and date > last_run
    and not refusal.clashes.is_empty()
    and @are_all_clashes(refusal.clashes, refusal.puzzle, row.puzzle, date)
}

// Whether the refusal is about `id`, and lists the clashes that it would have once it had traded
// dates with `partner_id`.
spec fn State.is_swap_refusal(self, refusal: Clashing, id: Text, partner_id: Text) -> Bool {
  row = @submissions.row(id) else return false
  partner = @submissions.row(partner_id) else return false
  date = partner.date else return false
  are_described = every clash in refusal.clashes {
    if clash.puzzle == id {
      clash.title == row.puzzle.title and clash.date == date
    } else if clash.puzzle == partner_id {
      clash.title == partner.puzzle.title and row.date == clash.date
    } else {
      @is_as_saved(clash)
    }
  }

  are_all_named = every answer: Text {
    every other_id: Text {
      is_named(refusal.clashes, answer, other_id)
        == if other_id == partner_id {
          // The two stay as far apart as they were.
          row.date is some(own) and @would_clash(id, row.puzzle.grid, own, answer, partner_id)
        } else {
          @would_clash(id, row.puzzle.grid, date, answer, other_id)
        }
    }
  }

  refusal.puzzle == id and not refusal.clashes.is_empty() and are_described and are_all_named
}

// Returns every clash that the puzzle would have on that date. Its present date, if it has one,
// doesn't count against it.
fn State.clashes(self, id: Text, puzzle: Puzzle, date: Date) -> List<Clash> {
  claim @are_all_clashes(result, id, puzzle, date)

  // This follows from the claim above, but without it the prover can't show `keep_dates_clear`.
  claim every clash in result {
    @would_clash(id, puzzle.grid, date, clash.answer, clash.puzzle)
  }

  var found = List<Clash>()
  in_grid = answers_of(puzzle.grid)
  for answer, is_repeated in in_grid {
    invariant @are_described(found, id, puzzle, date)
    invariant every seen: Text {
      every other_id: Text {
        is_named(found, seen, other_id)
          == (not _rest.has(seen) and @would_clash(id, puzzle.grid, date, seen, other_id))
      }
    }

    if answer.size < @long_answer_size { continue }
    if is_repeated {
      found.push(Clash { answer, puzzle: id, title: puzzle.title, date })
    }

    found.append(@other_runs(id, answer, date))
  }

  found
}

// The other puzzles that run `answer` within ninety days of `date`, before or after it.
fn State.other_runs(self, id: Text, answer: Text, date: Date) -> List<Clash> {
  claim every clash in result {
    clash.answer == answer and clash.puzzle != id and @is_as_saved(clash)
  }

  claim every other_id: Text {
    is_named(result, answer, other_id) == (other_id != id and @runs_near(other_id, answer, date))
  }

  var found = List<Clash>()
  sharing = @submissions.all_with_key(it => it.scheduled_answer, answer).keys()
  for done, other_id in sharing {
    invariant every seen: Text {
      is_named(found, answer, seen)
        == (sharing[..done].has(seen) and seen != id and @runs_near(seen, answer, date))
    }

    if other_id == id { continue }
    other = @submissions.get(other_id) else panic("an index only has saved rows")
    other_date = other.date else panic("that index only has scheduled puzzles")
    if time.days_between(date, other_date).abs() <= clash_days {
      found.push(Clash { answer, puzzle: other_id, title: other.puzzle.title, date: other_date })
    }
  }

  found
}

// Returns the clashes of one puzzle that's scheduled after `last_run`, if any such puzzle has some.
fn State.upcoming_clashes(self, last_run: Date) -> Clashing? {
  claim (result is none) == every id: Text { not @has_upcoming_clash(id, last_run) }
  claim if result is some(found) { @is_upcoming_refusal(found, last_run) }

  scheduled = @submissions.all_with_key(it => it.status, Status.scheduled.name).keys()
  for done, id in scheduled {
    invariant every seen in scheduled[..done] { not @has_upcoming_clash(seen, last_run) }

    submission = @submissions.get(id) else panic("an index only has saved rows")
    if submission.date is some(date) and date > last_run {
      clashes = @clashes(id, submission.puzzle, date)
      if not clashes.is_empty() {
        // These name a clash that exists, which the prover is slow to find by itself.
        prove @would_clash(id, submission.puzzle.grid, date, clashes[0].answer, clashes[0].puzzle)
        prove @has_upcoming_clash(id, last_run)
        return Clashing { puzzle: id, clashes }
      }
    }
  }

  none
}

spec fn State.has_upcoming_clash(self, id: Text, last_run: Date) -> Bool {
  @submissions.row(id) is some(row)
    and row.date is some(date)
    and date > last_run
    and any answer: Text {
      any other_id: Text { @would_clash(id, row.puzzle.grid, date, answer, other_id) }
    }
}

// ## The harm that the rule is there to prevent
// This describes the schedule as a solver would meet it, without the search above.

// Whether a long answer is on the schedule twice, in `first_id` and then in `second_id`, with at
// most ninety days between.
spec fn State.runs_twice(self, answer: Text, first_id: Text, second_id: Text) -> Bool {
  first = @submissions.row(first_id) else return false
  second = @submissions.row(second_id) else return false
  first_date = first.date else return false
  second_date = second.date else return false
  answer.size >= @long_answer_size
    and 0 <= second_date.day_number() - first_date.day_number() <= 90
    and has_answer(first.puzzle.grid, answer)
    and has_answer(second.puzzle.grid, answer)
    and (first_id != second_id or has_answer_twice(first.puzzle.grid, answer))
}

// Counting shorter answers as long may turn up a repeat in the past, which nobody can mend.
spec fn adds_no_repeat(before: State, after: State, last_run: Date) -> Bool {
  every answer: Text {
    every first_id: Text {
      every second_id: Text {
        if after.runs_twice(answer, first_id, second_id) {
          before.runs_twice(answer, first_id, second_id)
            or (after.long_answer_size < before.long_answer_size
              and before.submissions.row(second_id)?.date is some(date)
              and date <= last_run)
        }
      }
    }
  }
}

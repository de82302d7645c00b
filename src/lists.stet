// The lists of puzzles. Each chooses a walk over the rows, and the store cuts that into pages. A
// proof can't see how it does, so the claims say that the walk misses no puzzle.
part of state

// What a list shows of a submission.
pub data Summary {
  id: Text,
  constructor: Text,
  byline: Text,
  submitted_at: Moment,
  title: Text,
  status: Status,
  date: Date?,
}

pub Summary is Json { writes_null = true }

spec fn has_status(row: Submission, status: Status) -> Bool {
  match status {
    :submitted => not row.is_accepted
    :accepted => row.is_accepted and row.date is none
    :scheduled => row.date is not none
  }
}

// Whether the row belongs on the viewer's list of that status.
spec fn belongs(row: Submission, viewer: Viewer, status: Status?) -> Bool {
  (viewer.is_editor or row.constructor == viewer.id)
    and if status is some(wanted) { has_status(row, wanted) } else { true }
}

spec fn Summary.describes(self, row: Submission) -> Bool {
  @constructor == row.constructor
    and @byline == row.byline
    and @submitted_at == row.submitted_at
    and @title == row.puzzle.title
    and has_status(row, @status)
    and @date == row.date
}

// Whether each item is a saved puzzle that belongs on the list, and is shown as it's saved.
spec fn State.all_belong(self, items: [Summary], viewer: Viewer, status: Status?) -> Bool {
  every item in items {
    @submissions.row(item.id) is some(row) and belongs(row, viewer, status) and item.describes(row)
  }
}

// Returns none if the row doesn't belong on the list.
fn item_for(viewer: Viewer, status: Status?, id: Str, row: Submission) -> Summary? {
  claim (result is not none) == belongs(row, viewer, status)
  claim if result is some(item) { item.id == id and item.describes(row) }

  if not viewer.may_see(row) { return none }
  if status is some(wanted) and row.status() != wanted { return none }
  Submission { constructor, byline, submitted_at, puzzle, date, .. } = row
  Summary { id, constructor, byline, submitted_at, title: puzzle.title, status: row.status(), date }
}

// One page of the submissions that the viewer may see, oldest first. With no `status` it has all.
pub fn State.list(
  self,
  viewer: Viewer,
  status: Status?,
  cursor: Str,
  limit: Int,
) -> store.Page<Summary> {
  claim @all_belong(result.items, viewer, status)
  claim any State.page_of(_, _, by, wanted, from, size) returned page {
    by == viewer and wanted == status and from == cursor and size == limit and result == page
  }

  if not viewer.is_editor {
    own = @submissions.all_with_key(it => it.constructor, viewer.id)
    return @page_of(own, viewer, status, cursor, limit)
  }

  if status is some(wanted) {
    matching = @submissions.all_with_key(it => it.status, wanted.name)
    return @page_of(matching, viewer, status, cursor, limit)
  }

  @page_of(@submissions.all(), viewer, status, cursor, limit)
}

// The page is the one that the store cuts from the walk.
fn State.page_of<O: store.Order<Text, Submission, store.InMemory>>(
  self,
  take walk: store.Iter<Text, Submission, store.InMemory, O>,
  viewer: Viewer,
  status: Status?,
  cursor: Str,
  limit: Int,
) -> store.Page<Summary> {
  require not walk.has_started

  // The walk reaches each puzzle that belongs on the list, once, and in the order of their ids.
  proved require walk.plan.is_exact and not walk.plan.is_limited and not walk.plan.is_reversed
  proved require every id: Text {
    if @submissions.row(id) is some(row) and belongs(row, viewer, status) {
      walk.plan.rows.get(id) == row
    }
  }

  claim any store.Iter<Text, Submission, store.InMemory, O>.page<Summary>(
    _, from, size, _, _,
  ) returned page {
    from == cursor and size == limit and result == page
  }

  walk.page(cursor, limit, (id, row) => item_for(viewer, status, id, row))
}

// One page of the scheduled puzzles that the viewer may see, in order of date.
pub fn State.schedule(
  self,
  viewer: Viewer,
  first: Date,
  cursor: Str,
  limit: Int,
) -> store.Page<Summary> {
  claim @all_belong(result.items, viewer, :scheduled)

  dated = @submissions.all_by(it => it.date).from(first)
  dated.page(cursor, limit, (id, row) => item_for(viewer, :scheduled, id, row))
}

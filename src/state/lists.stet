// The list of puzzles, and what it shares with the schedule's. A list chooses a walk over the rows,
// and the store cuts that into pages. A proof can't see how it does, so the claims say that the
// walk misses no puzzle.
part of state

// What a list shows of a submission.
pub data Summary {
  id: Text,
  constructor: Text,
  byline: Text,
  submitted_at: Moment,
  title: Text,
  version: Version,
  status: Status,
  date: Date?,
}

pub Summary is Json { writes_null = true }

spec fn has_status(row: Submission, status: Status) -> Bool {
  match status {
    :submitted => row.stage is :submitted
    :returned => row.stage is :returned
    :rejected => row.stage is :rejected
    :accepted => row.stage is :accepted and row.date is none
    :scheduled => row.date is not none
  }
}

// Which of the puzzles that the viewer may see are wanted. A day is a date's `day_number`.
data Filter { status: Status?, first_day: Int? = none }

spec fn belongs(row: Submission, viewer: Viewer, filter: Filter) -> Bool {
  if filter.status is some(status) and not has_status(row, status) { return false }
  if filter.first_day is some(first)
      and not (row.date is some(date) and date.day_number() >= first) {
    return false
  }

  viewer.is_editor or row.constructor == viewer.id
}

spec fn Summary.describes(self, row: Submission) -> Bool {
  @constructor == row.constructor
    and @byline == row.byline
    and @submitted_at == row.submitted_at
    and @title == row.puzzle.title
    and @version == row.version
    and has_status(row, @status)
    and @date == row.date
}

// Whether each item is a saved puzzle that belongs on the list, and is shown as it's saved.
spec fn State.all_belong(self, items: [Summary], viewer: Viewer, filter: Filter) -> Bool {
  every item in items {
    @submissions.row(item.id) is some(row) and belongs(row, viewer, filter) and item.describes(row)
  }
}

// Returns none if the row doesn't belong on the list.
fn item_for(viewer: Viewer, filter: Filter, id: Str, row: Submission) -> Summary? {
  claim (result is not none) == belongs(row, viewer, filter)
  claim if result is some(item) { item.id == id and item.describes(row) }

  if not viewer.may_see(row) { return none }
  if filter.status is some(wanted) and row.status() != wanted { return none }
  if filter.first_day is some(first) and (try row.date).day_number() < first { return none }
  Submission { constructor, byline, submitted_at, puzzle, version, date, .. } = row
  Summary {
    id,
    constructor,
    byline,
    submitted_at,
    title: puzzle.title,
    version,
    status: row.status(),
    date,
  }
}

// One page of the submissions that the viewer may see, oldest first. With no `status` it has all.
pub fn State.list(
  self,
  viewer: Viewer,
  status: Status?,
  cursor: Str,
  limit: Int,
) -> store.Page<Summary> {
  claim @all_belong(result.items, viewer, Filter { status })
  claim is_page_for(result, viewer, Filter { status }, cursor, limit)

  filter = Filter { status }
  if not viewer.is_editor {
    own = @submissions.all_with_key(it => it.constructor, viewer.id)
    return @page_of(own, viewer, filter, cursor, limit)
  }

  if status is some(wanted) {
    matching = @submissions.all_with_key(it => it.status, wanted.name)
    return @page_of(matching, viewer, filter, cursor, limit)
  }

  @page_of(@submissions.all(), viewer, filter, cursor, limit)
}

// Whether `page` is what `page_of` returned for just these arguments.
spec fn is_page_for(
  page: store.Page<Summary>,
  viewer: Viewer,
  filter: Filter,
  cursor: Str,
  limit: Int,
) -> Bool {
  any State.page_of(_, _, by, wanted, from, size) returned found {
    by == viewer and wanted == filter and from == cursor and size == limit and page == found
  }
}

// Has the store cut a page from the walk.
fn State.page_of<O: store.Order<Text, Submission, store.InMemory>>(
  self,
  take walk: store.Iter<Text, Submission, store.InMemory, O>,
  viewer: Viewer,
  filter: Filter,
  cursor: Str,
  limit: Int,
) -> store.Page<Summary> {
  require not walk.has_started

  // The walk goes forward over all of its plan's rows, and those have every puzzle that belongs.
  proved require walk.plan.is_exact or walk.plan.entries is not none
  proved require not walk.plan.is_limited and not walk.plan.is_reversed
  proved require every id: Text {
    if @submissions.row(id) is some(row) and belongs(row, viewer, filter) {
      walk.plan.rows.get(id) == row
    }
  }

  claim any store.Iter<Text, Submission, store.InMemory, O>.page<Summary>(
    _, from, size, _, _,
  ) returned page {
    from == cursor and size == limit and result == page
  }

  walk.page(cursor, limit, (id, row) => item_for(viewer, filter, id, row))
}

// Reading the schedule. Its pages belong together, since a cursor is only good for the edition that
// it came from.
part of state

// What a schedule's cursor holds. `first` is the date that the reading began from, which outlasts
// midnight, and `place` is the store's own cursor.
data Bookmark { audience: Text, edition: Int, first: Date, place: Text }

fn Bookmark.cursor(self) -> Text { "{@audience}.{@edition}.{@first}.{@place}" }

fn bookmark_in(cursor: Str) -> Bookmark? {
  [audience, edition, first, place] = cursor.split('.').list() else return none
  Bookmark { audience, edition: try edition.to_int(), first: try Date.parse(first), place }
}

// One page of the viewer's schedule. With no `from`, a reading begins at `current_date`.
pub fn State.read_schedule(
  self,
  viewer: Viewer,
  from: Date?,
  current_date: Date,
  cursor: Str,
  limit: Int,
) -> store.Page<Summary> {
  // A bookmark is followed exactly when it's for this edition of the viewer's schedule.
  claim if bookmark_in(cursor) is some(held) {
    succeeds
      == (held.audience == (if viewer.is_editor { editors_audience } else { viewer.id })
        and held.edition == (@editions.row(held.audience) else 0))
  }

  claim if cursor.is_empty() { succeeds }
  claim if succeeds {
    any State.scheduled_page(_, by, start, place, size) returned found {
      by == viewer
        and start == (from else bookmark_in(cursor)?.first else current_date)
        and place == (bookmark_in(cursor)?.place else cursor)
        and size == limit
        and result.items == found.items
        and (result.next is none) == (found.next is none)
    }
  }

  audience = viewer.audience()
  edition = @edition(audience)
  bookmark = bookmark_in(cursor)
  if bookmark is some(held) {
    if held.audience != audience { fail stale_cursor() }
    if held.edition != edition {
      fail error.conflict("the schedule has changed, so start again", code: "schedule_changed")
    }
  }

  first = from else bookmark?.first else current_date
  page = @scheduled_page(viewer, first, bookmark?.place else cursor, limit)

  // The store takes a cursor that it can't read for the start. One that it can read, and that has
  // no edition, is from the program before there were editions.
  if bookmark is none
      and not cursor.is_empty()
      and page != @scheduled_page(viewer, first, "", limit) {
    fail stale_cursor()
  }

  next = page.next.map(place => Bookmark { audience, edition, first, place }.cursor())
  store.Page { items: page.items, next }
}

fn stale_cursor() -> error.Error {
  error.conflict("that cursor isn't for your schedule, so start again", code: "stale_cursor")
}

// One page of the scheduled puzzles that the viewer may see, in order of date. A constructor's walk
// has only their own, so the time that it takes doesn't count other people's.
fn State.scheduled_page(
  self,
  viewer: Viewer,
  first: Date,
  cursor: Str,
  limit: Int,
) -> store.Page<Summary> {
  spec from_first = Filter { status: :scheduled, first_day: first.day_number() }
  claim @all_belong(result.items, viewer, from_first)
  claim is_page_for(result, viewer, from_first, cursor, limit)

  first_day: Int = first.day_number()
  filter = Filter { status: :scheduled, first_day }
  if not viewer.is_editor {
    return @page_of(@own_dated_from(viewer.id, first_day), viewer, filter, cursor, limit)
  }

  @page_of(@submissions.all_by(it => it.day).from(first_day), viewer, filter, cursor, limit)
}

// This is apart from `scheduled_page` because its proof is slow.
fn State.own_dated_from(
  self,
  constructor: Text,
  first_day: Int,
) -> store.Iter<Text, Submission, store.InMemory, store.ByIndex<(Text, Int)>> {
  claim every id: Text {
    if @submissions.row(id) is some(row)
        and row.constructor == constructor
        and row.date is some(date)
        and date.day_number() >= first_day {
      result.plan.rows.get(id) == row
    }
  }

  @submissions.all_by(it => it.own_day).under(constructor).from((constructor, first_day))
}
